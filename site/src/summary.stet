// The figures under the drawing, which are also its key.
import ./length { Units }
import ./survey { Survey }

pub view Summary(survey: Survey, units: Units) {
  live tally = survey.tally
  live cross = survey.cross_joints()
  live beds = survey.bed_joints()

  <dl class="summary">
    <Figure swatch="whole" label="Whole bricks" value={@tally.whole.with_commas()}/>
    <Figure
      swatch="bond-cut"
      label="Cut for the bond"
      value={(@tally.cut - @tally.awkward - @tally.broken_bond).with_commas()}
    />
    if survey.wall.breaks_bond() {
      <Figure
        swatch="broken-bond"
        label="Cut for broken bond"
        value={@tally.broken_bond.with_commas()}
      />
    }
    <Figure swatch="awkward" label="Awkward cuts" value={@tally.awkward.with_commas()}/>
    <Figure
      swatch="flag"
      label="Straight joints"
      value={
        if survey.wall.bond.forbids_straight_joints() {
          survey.straight_joints.size.with_commas()
        } else {
          "Allowed"
        }
      }
    />
    <Figure
      label="Vertical joints"
      value={@cross.map(it => units.range_text(it.least, it.most)) else "None"}
    />
    <Figure label="Bed joints" value={units.range_text(@beds.least, @beds.most)}/>
  </dl>
}

view Figure(label: Str, value: Str, swatch: Literal? = none) {
  <div>
    <dt>
      if swatch is some(name) { <span class="swatch {name}"></span> }
      {label}
    </dt>
    <dd>{value}</dd>
  </div>
}
