// What the bricklayer takes to the wall.
import icons { Icon }
import ./first_rows { FirstRows }
import ./gauge { Gauge }
import ./length { Units }
import ./schedules { BrickCount, BrokenBays, OpeningSchedule }
import ./survey { Survey }
import ./wording

pub view SiteSheet(survey: Survey, units: Units) {
  live misfits = survey.misfits()

  <article class="site-sheet" aria-label="Site sheet">
    <header>
      <hgroup>
        <h2>"Site sheet"</h2>
        <p class="particulars">{particulars(survey, units)}</p>
      </hgroup>
      <button on.click={Window.print()}><Icon name={icons.printer}/>"Print the sheet"</button>
    </header>
    if not @misfits.is_empty() {
      <section>
        <h3>"Off the bond"</h3>
        <ul class="misfits">
          for opening in @misfits {
            <li>{wording.diagnose(survey, opening.rect, whose: "{opening.name()}'s")}</li>
          }
        </ul>
      </section>
    }
    <section>
      <h3>"First two rows"</h3>
      <p class="hint">
        "Hook the tape on the left end. Each mark is where a brick begins, or where the row stops. "
        "A cut brick shows its length, and the dashed lines are the jambs."
      </p>
      <div class="strips"><FirstRows survey={survey} units={units}/></div>
    </section>
    if not survey.broken_bays().is_empty() {
      <section>
        <h3>"Broken bays"</h3>
        <p class="hint">
          "Each runs the wall's whole height, so look out for one over a door. "
          "In alternate rows, a pair of cut bricks begins at the running mark. In the rows between, one cut brick laps them both. "
          "The last two columns are the length of each brick."
        </p>
        <BrokenBays survey={survey} units={units}/>
      </section>
    }
    <div class="pair">
      <section>
        <h3>"Height gauge"</h3>
        <p class="hint">"Mark these on a rod that stands on the base. Each is the top of a row."</p>
        <Gauge survey={survey} units={units}/>
      </section>
      <div class="tables">
        <section>
          <h3>"Brick count"</h3>
          <p class="hint">
            "This is the face as it's drawn, with no backing or returns. One brick gives two halves."
          </p>
          <BrickCount survey={survey} units={units}/>
        </section>
        <section>
          <h3>"Openings"</h3>
          <OpeningSchedule survey={survey} units={units}/>
        </section>
      </div>
    </div>
  </article>
}

fn particulars(survey: Survey, units: Units) -> Text {
  (wall, brick) = (survey.wall, survey.wall.brick)
  [
    "{units.figure(wall.length)} × {units.text(wall.height)}",
    "{wall.bond.label} bond",
    "Bricks {units.figure(brick.length)} × {units.figure(brick.height)} × {units.text(brick.width)}",
    "Joints {units.range_text(wall.joints.least, wall.joints.most)}",
  ].join(" · ")
}
