// The panel in which the builder describes the brick, the mortar, the bond and the wall.
import widgets/toasts
import ./bond { Bond }
import ./editor
import ./examples { Standard, brick_of }
import ./length_field { LengthField }
import ./masonry { Brick, JointRange, brick_heights, brick_lengths, brick_widths, joint_widths }
import ./preferences
import ./saved
import ./setting_out { has_whole_headers }
import ./span { Axis }
import ./wall { wall_heights, wall_lengths }
import ./wall_sizes { better_sizes }

pub view Settings() {
  <aside class="settings" aria-label="Settings">
    <BrickSettings brick={saved.wall.brick}/>
    <MortarSettings joints={saved.wall.joints}/>
    <BondSettings chosen={saved.wall.bond}/>
    <WallSettings length={saved.wall.length} height={saved.wall.height}/>
  </aside>
}

view BrickSettings(brick: Brick) {
  live standard = Standard.all.first_where(it => brick_of(it) == brick)

  <section>
    <header>
      <h2>"Brick"</h2>
      <select
        aria-label="Standard brick"
        value={@standard}
        on.change={if value is some(chosen) { editor.apply(:use_brick(brick_of(chosen))) }}
      >
        if @standard is none { <option value="">"Custom"</option> }
        for choice in Standard.all { <option value={choice.name}>{choice.label}</option> }
      </select>
    </header>
    <div class="fields">
      <LengthField
        label="Length"
        name="Brick length"
        length={brick.length}
        limits={brick_lengths}
        on.enter={editor.apply(:use_brick(Brick { ..brick, length: value }))}
      />
      <LengthField
        label="Height"
        name="Brick height"
        length={brick.height}
        limits={brick_heights}
        on.enter={editor.apply(:use_brick(Brick { ..brick, height: value }))}
      />
      <LengthField
        label="Width"
        name="Brick width"
        length={brick.width}
        limits={brick_widths}
        on.enter={editor.apply(:use_brick(Brick { ..brick, width: value }))}
      />
    </div>
  </section>
}

view MortarSettings(joints: JointRange) {
  fn allow(least: Int, most: Int) {
    if least > most {
      return toasts.show("The thinnest joint can't be more than the thickest.")
    }

    editor.apply(:use_joints(JointRange { least, most }))
  }

  <section>
    <h2>"Mortar joints"</h2>
    <div class="fields">
      <LengthField
        label="Thinnest"
        name="Thinnest joint"
        length={joints.least}
        limits={joint_widths}
        on.enter={allow(value, joints.most)}
      />
      <LengthField
        label="Thickest"
        name="Thickest joint"
        length={joints.most}
        limits={joint_widths}
        on.enter={allow(joints.least, value)}
      />
    </div>
  </section>
}

view BondSettings(chosen: Bond) {
  <section>
    <h2>"Bond"</h2>
    <div class="bonds" role="group" aria-label="Bond">
      for bond in Bond.all {
        <button
          class="plain"
          aria-pressed={bond == chosen}
          on.click={editor.apply(:use_bond(bond))}
        >
          <Swatch bond={bond}/>
          {bond.label}
        </button>
      }
    </div>
    <p class="hint">{chosen.about}</p>
    if chosen.has_headers and not has_whole_headers(saved.wall) {
      <p class="hint warning">
        "Two widths of this brick and a joint don't make its length, so half bricks stand in for the headers."
      </p>
    }
    <label class="broken-bond">
      <input
        type="checkbox"
        role="switch"
        checked={saved.wall.allows_broken_bond}
        disabled={chosen is not :stretcher}
        aria-describedby="about-broken-bond"
        on.change={editor.apply(:allow_broken_bond(checked))}
      />
      "Broken bond"
    </label>
    <p id="about-broken-bond" class="hint">
      if chosen is :stretcher {
        "Keeps the jambs clean, and puts the cuts mid-pier or under the window."
      } else {
        "Broken bond only works in stretcher bond."
      }
    </p>
  </section>
}

view Swatch(bond: Bond) {
  <svg viewBox="0 0 56 42" aria-hidden="true">
    <rect width="56" height="42"/>
    <path d={mortar_lines(bond)}/>
  </svg>
}

// Six rows of fourteen quarters are enough to tell every bond from the others.
fn mortar_lines(bond: Bond) -> Text {
  var path = ""
  for row in 0..6 {
    top = 35 - 7 * row
    if row < 5 { path.add("M0 {top}h56") }
    for quarter in 1..14 {
      if bond.has_joint(row, quarter) { path.add("M{4 * quarter} {top}v7") }
    }
  }

  path
}

view WallSettings(length: Int, height: Int) {
  <section>
    <h2>"Wall"</h2>
    <div class="fields">
      <LengthField
        label="Length"
        name="Wall length"
        length={length}
        limits={wall_lengths}
        on.enter={editor.apply(:resize(value, height))}
      />
      <LengthField
        label="Height"
        name="Wall height"
        length={height}
        limits={wall_heights}
        on.enter={editor.apply(:resize(length, value))}
      />
    </div>
    <BetterSizes axis={:across} name="length" on.choose={editor.apply(:resize(value, height))}/>
    <BetterSizes axis={:up} name="height" on.choose={editor.apply(:resize(length, value))}/>
  </section>
}

view BetterSizes(axis: Axis, name: Str, on.choose: Int) {
  live sizes = better_sizes(editor.survey, axis)

  if not @sizes.is_empty() {
    if axis is :across and saved.wall.breaks_bond() {
      <p class="hint">"Another length would leave fewer broken bays. Try:"</p>
    } else {
      <p class="hint warning">"This {name} doesn't suit the brick. Try:"</p>
    }
    <div class="fields" role="group" aria-label="Better {name}">
      for size in @sizes {
        <button class="small" on.click={on.choose(size)}>{preferences.units.text(size)}</button>
      }
    </div>
  }
}
