import ./examples { cottage }
import ./helpers { Sketch, plain_wall, rect, wall_from }
import ./odd_walls { odd_wall }
import ./survey { Survey }

fn drag(wall: Wall, id: Int, across: (Grip, Int), up: (Grip, Int), snaps: Bool = true) -> Rect? {
  (sideways, upward) =
    (Pull { grip: across.0, by: across.1 * mm }, Pull { grip: up.0, by: up.1 * mm })
  dragged(wall, try wall.opening(id), sideways, upward, snaps, :metric)
}

test "a dragged window snaps to half bricks and rows, unless snapping is off" {
  expect drag(cottage(), 3, (:both, 410), (:both, -160)) == rect(4040, 750, 1135, 1200)
  expect drag(cottage(), 3, (:both, 410), (:both, -160), snaps: false)
    == rect(4025, 740, 1135, 1200)
}

test "a dragged edge snaps, and leaves the other where it is" {
  expect drag(cottage(), 1, (:near, 210), (:neither, 99)) == rect(890, 900, 910, 1200)
  expect drag(cottage(), 1, (:neither, 0), (:far, -310)) == rect(665, 900, 1135, 900)
}

test "a drag stops at the wall's edges, and at the least size" {
  expect drag(cottage(), 1, (:both, -9000), (:both, 9000), snaps: false)
    == rect(50, 1350, 1135, 1200)
  expect drag(cottage(), 1, (:far, -9000), (:near, 9000), snaps: false) == rect(665, 1800, 300, 300)
}

test "an opening can't be dropped on another" {
  expect drag(cottage(), 1, (:both, 1500), (:both, 0)) is none
}

test "a width that works nowhere still snaps by its left jamb" {
  var wall = plain_wall(2240, 2400)
  wall.apply(:add(:door, rect(300, 0, 960, 2100)))
  expect drag(wall, 1, (:both, 350), (:neither, 0)) == rect(665, 0, 960, 2100)
}

test "a key steps to the very next place that works" {
  wall = cottage()
  expect stepped(wall, wall.openings[2], :across, -1, :metric) == rect(3590, 900, 1135, 1200)
  expect stepped(wall, wall.openings[0], :up, 1, :metric) == rect(665, 975, 1135, 1200)
}

test "a new opening goes on the bond, in the widest space" {
  var wall = cottage()
  wall.apply(:place(3, rect(3590, 900, 1135, 1200)))
  place = place_for_new(wall, :door, :metric) else panic("there's room")
  expect place == rect(5165, 0, 910, 2100)
  wall.apply(:add(:door, place))
  expect Survey(wall).is_clean() and place_for_new(wall, :door, :metric) is none
}

test "the wall always takes the place that's found for a new opening" (sketch: Sketch, kind: Kind) {
  var wall = wall_from(sketch)
  if place_for_new(wall, kind, :metric) is some(place) { wall.apply(:add(kind, place)) }
}

test "any wall takes the place that a drag ends at" (
  seed: u32,
  units: Units,
  across: (Grip, i16),
  up: (Grip, i16),
) {
  wall = odd_wall(seed, units)
  (sideways, upward) =
    (Pull { grip: across.0, by: Int(across.1) * mm }, Pull { grip: up.0, by: Int(up.1) * mm })
  for opening in wall.openings.filter(it => not it.is_pinned) {
    var moved = copy wall
    place = dragged(wall, opening, sideways, upward, true, units) else continue
    expect moved.apply(:place(opening.id, place)) succeeds
  }
}
