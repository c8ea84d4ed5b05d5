import ./bond { Bond }
import ./helpers { rect, wall_with, with_broken_bond }
import ./layout { Row, lay_wall }
import ./length { Units, mm }
import ./odd_walls { odd_broken_wall }
import ./sample_walls { bought_frame_wall, pier_wall }
import ./survey { Survey }
import ./wall { Wall }

// The bricks that are neither whole nor half, by where they begin and how long they are.
fn odd_bricks(row: Row) -> List<(F64, F64)> {
  row.runs
    .flat_map(run => run.bricks)
    .filter(brick => not [215 * mm, 205 * mm / 2].has(brick.size()))
    .map(brick => (F64(brick.from) / F64(mm), F64(brick.size()) / F64(mm)))
}

// The window is 47.5 mm short of eleven half bricks, so the fourth to the seventh are cut.
test "the cuts go under the middle of a window, and its jambs stay clean" {
  rows = lay_wall(with_broken_bond(bought_frame_wall())).rows
  expect odd_bricks(rows[0]) == [(1125.0, 167.5)]
  expect odd_bricks(rows[1]) == [(1012.5, 191.25), (1213.75, 191.25)]
  expect rows[12..28].all(row => odd_bricks(row).is_empty())
  expect rows[31].runs == rows[1].runs
}

fn broken_bays(wall: Wall) -> List<(Int, Int)> {
  lay_wall(wall).across.broken_bays().map(bay => (bay.from / mm, bay.to / mm))
}

test "a pier of four half bricks can be broken, and one of three can't" {
  rows = lay_wall(pier_wall(350)).rows
  expect odd_bricks(rows[12]) == [(1575.0, 170.0), (1755.0, 170.0)]
  expect odd_bricks(rows[13]) == [(1687.5, 125.0)]
  expect broken_bays(pier_wall(330)) == [(1565, 1905)]
  expect broken_bays(pier_wall(329)).is_empty()

  // The door's jamb is the longer, so it's the window's that misses.
  expect broken_bays(pier_wall(310)) == [(1565, 2785)]
  expect broken_bays(pier_wall(160)) == [(1565, 2635)]
}

test "of two jambs that weigh the same, the one that needs no break is met" {
  wall = wall_with(2240, 2400, [rect(660, 300, 910, 600), rect(665, 1500, 910, 600)])
  expect lay_wall(with_broken_bond(wall)).rows == lay_wall(wall).rows
}

test "in any other bond, the setting does nothing" {
  var wall = bought_frame_wall()
  wall.apply(:use_bond(each(Bond.all.filter(bond => bond is not :stretcher))))
  expect lay_wall(with_broken_bond(wall)).rows == lay_wall(wall).rows
}

fn meets_every_side(survey: Survey) -> Bool {
  survey.layout.across.meets(survey.wall.length)
    and survey.wall.openings.all(it => survey.meets(it.rect, :across) == [true, true])
}

test "where every jamb and the end are met, no joints line up and no brick is under a half" (
  seed: u32,
  units: Units,
) {
  survey = Survey(odd_broken_wall(seed, units, largest: 5000 * mm))
  if not meets_every_side(survey) { return }
  (brick, joints) = (survey.wall.brick, survey.wall.joints)
  expect survey.straight_joints.is_empty()
  expect survey.pieces.all(it => 2 * it.rect.across.size() + joints.middle() >= brick.length)
}

// The rule as the bricklayer would follow it, a brick at a time. This is the length of the brick
// that begins at each half brick of a broken bay.
fn lengths_by_rule(length: Int, whole: Int, joint: Int) -> List<Int> {
  var halves = 0
  while halves * (whole + joint) / 2 < length { halves += 1 }
  excess = halves * (whole + joint) / 2 - length
  starts = List.filled_by(halves - 3, start => start)
  first = starts.min_by(start => ((2 * start + 4 - halves).abs(), start)) else panic("too short")
  List.filled_by(halves - 1, start => match start - first {
    0 | 2 => whole - excess / 2
    1 => whole - excess
    else => whole
  })
}

test "any broken bay is laid by the rule, with its joints at the middle of the range" (
  seed: u32,
  units: Units,
) {
  wall = odd_broken_wall(seed, units, largest: 5000 * mm)
  (layout, half) = (lay_wall(wall), (wall.brick.length - wall.joints.middle()) / 2)
  for bay in layout.across.broken_bays() {
    for i in 1..layout.rows.size {
      rows = layout.rows[i - 1..i + 1]
      if rows.any(row => row.runs.size > 1) { continue }
      bricks = rows.flat_map(row => row.runs[0].bricks).sorted_by(brick => brick.from)
      inside = bricks.filter(it => bay.covers(it) and it.size() != half)
      expect inside.map(brick => brick.size())
        == lengths_by_rule(bay.size(), wall.brick.length, wall.joints.middle())
      expect rows.flat_map(row => row.joints()).all(joint => {
        not bay.covers(joint) or joint.size() == wall.joints.middle()
      })
    }
  }
}
