import ./helpers { rect, wall_with, with_all_pinned }
import ./length { Units, mm }
import ./odd_walls { odd_wall }

test "the widths of the joints are measured from the laid wall" {
  wall = wall_with(2240, 912, [rect(669, 0, 910, 608)])
  survey = Survey(wall)
  expect survey.is_clean()
  expect survey.cross_joints() == JointExtremes { least: 8 * mm, most: 12 * mm }
  expect survey.cross_joints_in(Span { from: 1579 * mm, to: 2240 * mm })?.least == 8 * mm
  expect survey.cross_joints_in(Span { from: 0, to: 100 * mm }) is none
  expect survey.bed_joints() == JointExtremes { least: 11 * mm, most: 11 * mm }
}

test "any wall has its joints measured, and they're in range" (seed: u32, units: Units) {
  wall = odd_wall(seed, units, largest: 3000 * mm)
  survey = Survey(wall)
  (beds, cross) = (survey.bed_joints(), survey.cross_joints())
  expect wall.joints.least <= beds.least <= beds.most <= wall.joints.most
  expect if cross is some(widths) {
    wall.joints.least <= widths.least <= widths.most <= wall.joints.most
  } else {
    survey.layout.rows.all(row => row.runs.all(run => run.bricks.size == 1))
  }
}

// This goes by the rows that were laid. The wider window holds them still, so the other's edges can
// fall in a row or in a bed.
test "the all-clear is given just when each sill and head is level with the top of a row" {
  (sill, head) = (each(897..=912), each(2097..=2112))
  wall = with_all_pinned(wall_with(4490, 2400, [
    rect(665, 900, 1135, 1200),
    rect(2465, sill, 910, head - sill),
  ]))

  survey = Survey(wall)
  tops = survey.layout.rows.map(row => row.band.to)
  expect survey.is_clean()
    == wall.openings.all(it => tops.has(it.rect.up.from) and tops.has(it.rect.up.to))
}

test "a split is counted however thin it is" {
  survey = Survey(with_all_pinned(wall_with(4490, 2400, [
    rect(665, 900, 1135, 1200), rect(2465, 911, 910, 1189),
  ])))
  splits = survey.pieces.filter(piece => piece.cut is :to_height)
  expect splits.size == 4 and survey.tally.awkward == 4
  expect splits.all(piece => piece.rect.up.from == 910 * mm)
}
