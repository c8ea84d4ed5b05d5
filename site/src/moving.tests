import ./examples { cottage }
import ./helpers { has_unbroken_side, rect, wall_with, with_broken_bond }
import ./odd_walls { Sketch, odd_broken_wall, odd_wall, sketched_wall }
import ./sample_walls { bought_frame_wall }
import ./survey { Survey }

fn drag(wall: Wall, id: Int, across: (Grip, Int), up: (Grip, Int), snaps: Bool = true) -> Rect? {
  (sideways, upward) =
    (Pull { grip: across.0, by: across.1 * mm }, Pull { grip: up.0, by: up.1 * mm })
  dragged(wall, try wall.opening(id), sideways, upward, snaps, :metric)
}

test "a dragged window snaps to half bricks and rows, unless snapping is off" {
  expect drag(cottage(), 3, (:both, 410), (:both, -160)) == rect(4040, 750, 1135, 1200)
  expect drag(cottage(), 3, (:both, 410), (:both, -160), snaps: false)
    == rect(4025, 740, 1135, 1200)
}

test "a dragged edge snaps, and leaves the other where it is" {
  expect drag(cottage(), 1, (:near, 210), (:neither, 99)) == rect(890, 900, 910, 1200)
  expect drag(cottage(), 1, (:neither, 0), (:far, -310)) == rect(665, 900, 1135, 900)
}

test "a drag stops at the wall's edges, and at the least size" {
  expect drag(cottage(), 1, (:both, -9000), (:both, 9000), snaps: false)
    == rect(50, 1350, 1135, 1200)
  expect drag(cottage(), 1, (:far, -9000), (:near, 9000), snaps: false) == rect(665, 1800, 300, 300)
}

test "an opening can't be dropped on another" {
  expect drag(cottage(), 1, (:both, 1500), (:both, 0)) is none
}

test "a width that works nowhere still snaps by its left jamb" {
  wall = wall_with(2240, 2400, [rect(300, 0, 960, 2100)])
  expect drag(wall, 1, (:both, 350), (:neither, 0)) == rect(665, 0, 960, 2100)
}

test "a key steps to the very next place that works" {
  wall = cottage()
  expect stepped(wall, wall.openings[2], :across, -1, :metric) == rect(3590, 900, 1135, 1200)
  expect stepped(wall, wall.openings[0], :up, 1, :metric) == rect(665, 975, 1135, 1200)
}

test "a new opening goes on the bond, in the widest space" {
  var wall = cottage()
  wall.apply(:place(3, rect(3590, 900, 1135, 1200)))
  place = place_for_new(wall, :door, :metric) else panic("there's room")
  expect place == rect(5165, 0, 910, 2100)
  wall.apply(:add(:door, place))
  expect Survey(wall).is_clean() and place_for_new(wall, :door, :metric) is none
}

test "the wall always takes the place that's found for a new opening" (sketch: Sketch, kind: Kind) {
  var wall = sketched_wall(sketch)
  if place_for_new(wall, kind, :metric) is some(place) { wall.apply(:add(kind, place)) }
}

test "any wall takes the place that a drag ends at" (
  seed: u32,
  units: Units,
  across: (Grip, i16),
  up: (Grip, i16),
) {
  wall = odd_wall(seed, units)
  (sideways, upward) =
    (Pull { grip: across.0, by: Int(across.1) * mm }, Pull { grip: up.0, by: Int(up.1) * mm })
  for opening in wall.openings.filter(it => not it.is_pinned) {
    var moved = copy wall
    place = dragged(wall, opening, sideways, upward, true, units) else continue
    expect moved.apply(:place(opening.id, place)) succeeds
  }
}

// The left pier is whole and half bricks with the window at 665, and the right one at 700.
fn two_kinds_of_place_wall(left: Int) -> Wall {
  with_broken_bond(wall_with(3240, 2400, [rect(left, 900, 1200, 1200)]))
}

fn left_of(place: Rect?) -> Text { Units.metric.figure(place?.across.from else 0) }

test "with broken bond, a drag snaps to the nearest place that suits either side" {
  wall = two_kinds_of_place_wall(665)
  expect [100, 140, 200].map(by => left_of(drag(wall, 1, (:both, by), (:both, 0))))
    == ["777.5", "812.5", "890"]
  expect drag(with_broken_bond(bought_frame_wall()), 1, (:both, 200), (:both, -160))
    == rect(890, 750, 1200, 1200)
}

test "with broken bond, the keys step through the places that suit each side in turn" {
  var wall = two_kinds_of_place_wall(680), lefts = List<Text>()
  for direction in [1, 1, 1, -1, -1, -1, -1] {
    place = stepped(wall, wall.openings[0], :across, direction, :metric)
    wall.apply(:place(1, place))
    lefts.push(left_of(place))
  }

  expect lefts == ["700", "777.5", "812.5", "777.5", "700", "665", "587.5"]
}

test "an unsteady hand leaves a window that suits one side, or that's in line with another" {
  expect left_of(drag(two_kinds_of_place_wall(662), 1, (:both, 30), (:both, 0))) == "662"
  expect left_of(drag(two_kinds_of_place_wall(680), 1, (:both, -5), (:both, 0))) == "665"
  var wall = two_kinds_of_place_wall(680)
  wall.apply(:add(:window, rect(680, 150, 1200, 450)))
  expect drag(wall, 2, (:both, -5), (:both, 70)) == rect(680, 225, 1200, 450)
}

test "with broken bond, a handle snaps to suit the pier or the opening" {
  wall = with_broken_bond(bought_frame_wall())
  expect [60, 120].map(by => drag(wall, 1, (:far, by), (:neither, 0))?.across.size())
    == [some(2495 * mm / 2), some(2625 * mm / 2)]
}

test "with nothing to break, the switch changes no snap" {
  var wall = cottage()
  wall.apply(:place(3, rect(3590, 900, 1135, 1200)))
  by = each(0..30) * 37 - 200
  expect drag(with_broken_bond(wall), 3, (:both, by), (:both, 0))
    == drag(wall, 3, (:both, by), (:both, 0))
}

test "in any wall, each place to snap to is met, and has no break on at least one side" (
  seed: u32,
  units: Units,
) {
  wall = odd_broken_wall(seed, units, largest: 4000 * mm)
  for opening in wall.openings.filter(it => not it.is_pinned) {
    others = wall.rects_besides(opening.id)

    // If the others can't all be met, the bond may choose afresh between them.
    var rest = copy wall
    rest.apply(:remove(opening.id))
    if others.any(other => Survey(rest).meets(other, :across).has(false)) { continue }
    for across in Snapper(wall, :across, others, units).places(opening.rect, :both) {
      place = Rect { ..opening.rect, across }
      survey = Survey(wall.placed(opening.id, place) else continue)
      expect (others + [place]).all(it => survey.meets(it, :across) == [true, true])
      expect has_unbroken_side(survey, place)
    }
  }
}

// Tries the narrowest window, with half a brick on each side, beside every jamb and at each 25 mm
// from the usual sill up.
fn has_room_for_window(wall: Wall) -> Bool {
  head = min(2100 * mm, wall.height * 7 / 8)
  usual = Span { from: head * 3 / 7, to: head }
  for rise in 0..=wall.height - head by 25 * mm {
    up = usual.shifted(rise)
    beside = wall.openings.map(it => it.rect).filter(it => it.up.gap_to(up) < 50 * mm)
    for from in beside.map(it => it.across.to) + [0] {
      across = Span { from, to: from + 300 * mm + wall.brick.length }
      if across.to <= wall.length and not beside.any(it => it.across.overlaps(across)) {
        return true
      }
    }
  }

  false
}

test "a window is only refused if it has no room at any height, and the wall takes each that's found" (
  seed: u32,
  units: Units,
) {
  var wall = odd_wall(seed, units, largest: 4500 * mm)
  while place_for_new(wall, :window, units) is some(place) { wall.apply(:add(:window, place)) }
  expect not has_room_for_window(wall)
}

test "new windows fill an upper story at one level, and stay on the bond" {
  var wall = wall_with(3815, 3750, [rect(215, 900, 3385, 1200)])
  while place_for_new(wall, :window, :metric) is some(place) { wall.apply(:add(:window, place)) }
  expect wall.openings[1..].map(it => it.rect.up) == List.filled(3, rect(0, 2175, 0, 1200).up)
  expect Survey(wall).is_clean()
}

// The 685 mm window that there's room for has no place that works.
test "a new window upstairs is made narrower, sooner than miss the bond" {
  across = Span { from: 683 * mm / 2, to: 1603 * mm / 2 }
  var wall = with_broken_bond(wall_with(904, 5100, [Rect { ..rect(0, 900, 0, 1200), across }]))
  wall.apply(:add(:window, place_for_new(wall, :window, :metric) else panic("there's room")))
  expect Survey(wall).is_clean() and wall.openings[1].rect.up.from == 2175 * mm
}
