import ./bond { Bond }
import ./helpers { plain_wall, rect, wall_with }
import ./layout { lay_wall }
import ./length { mm }

fn flagged(wall: Wall) -> List<StraightJoint> { straight_joints(wall, lay_wall(wall)) }

fn joint_at(from: Int) -> Span { Span { from: from * mm, to: (from + 10) * mm } }

test "joints line up within an eighth of a brick, to either side" {
  for (at, is_lined_up) in [(100, true), (126, true), (127, false), (74, true), (73, false)] {
    expect line_up(joint_at(100), joint_at(at), 215 * mm) == is_lined_up
  }
}

test "joints that are just an eighth of a brick apart don't line up, unless they touch" {
  expect not line_up(joint_at(100), joint_at(130), 240 * mm)
  expect line_up(joint_at(100), joint_at(130).shifted(-1), 240 * mm)

  wide = Span { from: 100 * mm, to: 125 * mm }
  expect line_up(wide, wide.shifted(25 * mm), 150 * mm)
  expect not line_up(wide, wide.shifted(25 * mm + 1), 150 * mm)
}

test "a door that's an inch out lines up a joint in each row beside it" {
  wall = wall_with(2240, 900, [rect(690, 0, 910, 600)])
  beside = flagged(wall).filter(found => found.upper.to < 690 * mm)
  expect beside.map(found => found.row) == [1, 2, 3, 4, 5, 6, 7]
  expect beside[0].lower.from == 1155 * mm / 2 and beside[0].upper.from == 1105 * mm / 2
}

test "stack bond is never flagged" {
  expect flagged(plain_wall(2240, 900, bond: :stack)).is_empty()
}

test "a plain wall in whole and half bricks is never flagged" {
  for bond in Bond.all {
    for halves in 6..30 {
      expect flagged(plain_wall((halves * 225 / 2) - 10, 600, bond)).is_empty()
    }
  }
}
