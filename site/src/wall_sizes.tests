import ./examples { cottage }
import ./helpers { plain_wall, rect }
import ./length { mm }

test "a wall that doesn't work is offered the sizes on each side" {
  survey = Survey(plain_wall(950, 650))
  expect better_sizes(survey, :across) == [890 * mm, 2005 * mm / 2]
  expect better_sizes(survey, :up) == [600 * mm, 675 * mm]
  expect better_sizes(Survey(cottage()), :across).is_empty()
}

test "a length that leaves the openings no slack is offered easier ones" {
  var wall = plain_wall(2256, 2400)
  expect better_sizes(Survey(wall), :across).is_empty()
  wall.apply(:add(:door, rect(690, 0, 910, 2100)))
  expect better_sizes(Survey(wall), :across) == [2240 * mm, 4705 * mm / 2]
}
