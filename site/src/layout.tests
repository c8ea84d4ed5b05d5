import ./helpers { plain_wall, rect, wall_with }
import ./length { Units, mm }
import ./odd_walls { Sketch, sketched_wall }

// The lengths of a row's bricks, with a bar for each opening.
fn lengths(row: Row) -> Text {
  row.runs
    .map(run => run.bricks.map(brick => Units.metric.figure(brick.size())).join(" "))
    .join(" | ")
}

fn door_wall(left: Int) -> Wall { wall_with(2240, 900, [rect(left, 0, 910, 600)]) }

test "a door on the bond needs only whole and half bricks" {
  rows = lay_wall(door_wall(665)).rows
  expect rows.size == 12
  expect lengths(rows[0]) == "215 215 215 | 215 215 215"
  expect lengths(rows[7]) == "102.5 215 215 102.5 | 102.5 215 215 102.5"
  expect lengths(rows[8]) == "215 215 215 215 215 215 215 215 215 215"
}

test "the joints take up a few millimeters" {
  row = lay_wall(door_wall(669)).rows[0]
  expect lengths(row) == "215 215 215 | 215 215 215"
  expect row.joints().map(joint => joint.size()) == [12 * mm, 12 * mm, 8 * mm, 8 * mm]
}

test "a door that's an inch out needs a cut in every row beside it, and in none above" {
  rows = lay_wall(door_wall(690)).rows
  expect lengths(rows[0]) == "215 215 127.5 102.5 | 190 215 215"
  expect lengths(rows[1]) == "102.5 215 215 127.5 | 102.5 190 215 102.5"
  expect lengths(rows[8]) == "215 215 215 215 215 215 215 215 215 215"
}

test "a bond with headers starts its second row with three quarters of a brick" {
  english = lay_wall(plain_wall(665, 600, bond: :english)).rows
  expect lengths(english[1]) == "158.8 102.5 102.5 102.5 158.8"
  flemish = lay_wall(plain_wall(890, 600, bond: :flemish)).rows
  expect lengths(flemish[0]) == "215 102.5 215 102.5 215"
  expect lengths(flemish[1]) == "158.8 215 102.5 215 158.8"
}

test "a height that isn't whole rows is made up at the top" {
  heights = lay_wall(plain_wall(665, 650)).rows.map(row => row.band.size() / mm)
  expect heights == [65, 65, 65, 65, 65, 65, 65, 65, 40]
}

test "every row is brick, mortar in range or opening from end to end" (sketch: Sketch) {
  wall = sketched_wall(sketch)
  var top = 0
  for row in lay_wall(wall).rows {
    expect wall.joints.least <= row.band.from - top <= wall.joints.most
    top = row.band.to
    var at = 0
    for brick in row.runs.flat_map(run => run.bricks) {
      between = Span { from: at, to: brick.from }
      is_opening =
        wall.openings.any(it => it.rect.across == between and it.rect.up.covers(row.band))
      is_joint = wall.joints.least <= between.size() <= wall.joints.most
      expect if at == 0 { brick.from == 0 } else { is_opening or is_joint }
      expect not wall.openings.any(
        it => it.rect.across.overlaps(brick) and it.rect.up.covers(row.band)
      )
      at = brick.to
    }

    expect at == wall.length
  }

  expect top == wall.height
}

test "the grid never proposes a joint that has to be refused for its width" (sketch: Sketch) {
  wall = sketched_wall(sketch)
  layout = lay_wall(wall)
  expect layout.up.bed_joints().all(joint => wall.joints.allows(joint.size()))
  for row in 0..6 {
    joints = layout.across.cross_joints(quarter => wall.bond.has_joint(row, quarter))
    expect joints.all(joint => wall.joints.allows(joint.size()))
  }
}
