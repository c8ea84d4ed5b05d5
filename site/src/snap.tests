import ./helpers { plain_wall, rect }
import ./length { mm }

fn snapper(length: Int, axis: Axis, others: [Rect] = []) -> Snapper {
  Snapper(plain_wall(length, 2400), axis, others, :metric)
}

fn nearest(spans: [Span], count: Size) -> List<Text> {
  spans[..count].map(it => "{Units.metric.figure(it.from)}..{Units.metric.figure(it.to)}")
}

test "the places are half a brick apart, with the nearest first" {
  places = snapper(2240, :across).places(rect(690, 0, 910, 2100), :both)
  expect nearest(places, 3) == ["665..1575", "777.5..1687.5", "552.5..1462.5"]
}

test "in a wall whose joints are stretched, a place shares the stretch" {
  places = snapper(2246, :across).places(rect(690, 0, 910, 2100), :both)
  expect nearest(places, 1) == ["667..1577"]
}

test "a pier of one brick has no joint to stretch" {
  places = snapper(2246, :across).places(rect(200, 0, 910, 2100), :both)
  expect nearest(places, 1) == ["215..1125"]
}

test "one edge can snap by itself" {
  door = rect(665, 0, 1000, 2080)
  expect nearest(snapper(2240, :across).places(door, :far), 2) == ["665..1687.5", "665..1575"]
  expect nearest(snapper(2400, :up).places(door, :far), 1) == ["0..2100"]
}

test "a width that doesn't work has no place until it's changed" {
  door = rect(690, 0, 960, 2100)
  expect snapper(2240, :across).places(door, :both).is_empty()
  expect nearest(snapper(2240, :across).resized_places(door), 2) == ["665..1575", "777.5..1687.5"]
}

test "a head lines up with its neighbor's" {
  door = rect(215, 0, 910, 2103)
  places = snapper(4000, :up, others: [door]).places(rect(2000, 890, 910, 1200), :both)
  expect places[0].to == 2103 * mm
}

test "a place is accepted as far as the joints can stretch" {
  for left in 650..680 {
    expect snapper(2240, :across).accepts(rect(left, 0, 910, 2100)) == (661 <= left <= 669)
  }
}
