import ./helpers { plain_wall, rect }
import ./length { mm }

test "the widths of the joints are measured from the laid wall" {
  var wall = plain_wall(2240, 912)
  wall.apply(:add(:door, rect(669, 0, 910, 608)))
  survey = Survey(wall)
  expect survey.is_clean()
  expect survey.cross_joints() == Widths { least: 8 * mm, most: 12 * mm }
  expect survey.cross_joints_in(Span { from: 1579 * mm, to: 2240 * mm })?.least == 8 * mm
  expect survey.cross_joints_in(Span { from: 0, to: 100 * mm }) is none
  expect survey.bed_joints() == Widths { least: 11 * mm, most: 11 * mm }
}
