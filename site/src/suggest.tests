import ./examples { cottage }
import ./helpers {
  has_unbroken_side, plain_wall, rect, wall_with, with_broken_bond, with_sizes_kept,
}
import ./length { mm }
import ./masonry { JointRange }
import ./odd_walls { Sketch, framed_wall, odd_broken_wall, odd_wall, sketched_wall }
import ./sample_walls { big_resize_wall, window_at_end_wall }
import ./span { Axis, Span }
import ./stuck { unworkable_axes }
import ./wall_sizes { better_sizes }
import ./wording { describe_move }

fn opening(wall: Wall, id: Int) -> Opening { wall.opening(id) else panic("no such opening") }

fn suggested_places(wall: Wall, opening: Opening, units: Units) -> List<Rect> {
  suggestions(Survey(wall), opening, units).map(suggestion => suggestion.place)
}

fn lefts(rects: [Rect]) -> List<Text> { rects.map(it => Units.metric.figure(it.across.from)) }

test "a window that's an inch out is offered that inch first" {
  wall = cottage()
  expect lefts(suggested_places(wall, opening(wall, 3), :metric)) == ["3590", "3702.5", "3477.5"]
}

test "a window that works is offered the next place on each side" {
  wall = cottage()
  expect lefts(suggested_places(wall, opening(wall, 1), :metric)).sorted() == ["552.5", "777.5"]
}

test "a window that's only too high isn't offered the same place twice" {
  var wall = cottage()
  wall.apply(:place(1, rect(665, 930, 1135, 1200)))
  expect lefts(suggested_places(wall, opening(wall, 1), :metric)).sorted()
    == ["552.5", "665", "777.5"]
}

test "a suggestion mends the size and the height too" {
  wall = wall_with(2240, 2400, [rect(690, 310, 960, 620)])
  expect suggested_places(wall, opening(wall, 1), :metric)[0] == rect(665, 300, 910, 600)
}

// A 29th row would be 20 mm high, so it's shared with the 28th, which no longer ends at 2100.
test "a head isn't offered a row that the wall's top has disturbed" {
  var wall = plain_wall(2240, 2130)
  wall.apply(:use_joints(JointRange { least: 10 * mm, most: 10 * mm }))
  wall.apply(:add(:door, rect(665, 0, 910, 2090)))
  expect suggested_places(wall, opening(wall, 1), :metric)[0] == rect(665, 0, 910, 2025)

  wall.apply(:place(1, rect(665, 0, 910, 2100)))
  expect Survey(wall).meets(opening(wall, 1).rect, :up) == [true, false]
}

test "taking a suggestion leaves no awkward cut and no straight joint" (sketch: Sketch) {
  drawn = sketched_wall(sketch)
  var wall = Wall(drawn.length, drawn.height, drawn.brick, drawn.joints, drawn.bond)
  for axis in Axis.all {
    size = better_sizes(Survey(wall), axis).last() else continue
    wall = wall.resized(axis, size) else panic("a suggested size is allowed")
  }

  expect Survey(wall).is_clean()

  // Each opening is tried in every suggested place, and left in the last for the next to meet.
  for wanted in drawn.openings {
    added = Opening { ..wanted, id: wall.next_id() }
    wall.apply(:add(added.kind, added.rect)) catch _ { continue }
    places = suggested_places(wall, added, :metric)
    if places.is_empty() { wall.apply(:remove(added.id)) }
    for place in places {
      wall.apply(:place(added.id, place))
      expect Survey(wall).is_clean()
    }
  }
}

test "any wall takes all that's suggested for it" (seed: u32, units: Units) {
  wall = odd_wall(seed, units, largest: 3000 * mm)
  for loose in wall.openings.filter(it => not it.is_pinned) {
    var moved = copy wall
    for place in suggested_places(wall, loose, units) {
      expect moved.apply(:place(loose.id, place)) succeeds
    }
  }

  for axis in Axis.all {
    expect better_sizes(Survey(wall), axis).all(size => wall.resized(axis, size) is not none)
  }
}

// This goes by the bricks that were laid, and asks nothing of the grid that proposed them.
fn check_what_works(wall: Wall, place: Rect) {
  survey = Survey(wall)
  tops = [0] + survey.layout.rows.map(row => row.band.to)
  expect survey.fits(place)
  expect tops.has(place.up.from) and tops.has(place.up.to)
  for pier in [place.across.from, wall.length - place.across.to] {
    expect 2 * pier + wall.joints.most >= wall.brick.length
  }
}

test "in any wall, a place that's said to work has whole rows, and no sliver at an end" (
  seed: u32,
  units: Units,
) {
  wall = odd_wall(seed, units, largest: 2000 * mm)
  for tried in wall.openings {
    if Survey(wall).fits(tried.rect) { check_what_works(wall, tried.rect) }
    if tried.is_pinned { continue }
    for place in suggested_places(wall, tried, units) {
      var moved = copy wall
      moved.apply(:place(tried.id, place))
      check_what_works(moved, place)
    }
  }
}

// What can't work for a lone opening that keeps its size, and the places that it's offered.
fn advice(place: Rect) -> (List<Axis>, List<Rect>) {
  wall = with_sizes_kept(wall_with(3140, 2400, [place]))
  (
    unworkable_axes(wall, opening(wall, 1), :metric),
    suggested_places(wall, opening(wall, 1), :metric),
  )
}

test "a width that can't work is left alone, and the sill is still mended" {
  expect advice(rect(690, 930, 1200, 1200)) == ([:across], [rect(690, 900, 1200, 1200)])
  expect advice(rect(690, 900, 1200, 1200)) == ([:across], [])
  expect advice(rect(690, 930, 1200, 640)) == ([:across, :up], [])
}

test "a height that can't work is left alone, and the jambs are still mended" {
  (axes, places) = advice(rect(690, 1460, 910, 640))
  expect axes == [:up] and places[0] == rect(665, 1460, 910, 640)
  expect advice(places[0]) == ([:up], [])
}

// Twenty-eight rows can reach 2150, but the 250 above them can't be filled.
test "a door's head stays where it is, even if it's the wall's top that it doesn't suit" {
  (axes, places) = advice(rect(690, 0, 910, 2150))
  expect axes == [:up] and places[0] == rect(665, 0, 910, 2150)
}

test "a size isn't blamed if it's another opening that's in the way" {
  wall =
    with_sizes_kept(wall_with(4490, 2400, [rect(690, 0, 910, 2105), rect(2465, 0, 1135, 2100)]))
  expect unworkable_axes(wall, opening(wall, 1), :metric).is_empty()
  expect suggested_places(wall, opening(wall, 1), :metric)[0] == rect(665, 0, 910, 2105)
}

test "in any wall, an opening that keeps its size is only offered moves" (seed: u32, units: Units) {
  wall = with_sizes_kept(odd_wall(seed, units, largest: 3000 * mm))
  for kept in wall.openings {
    for place in suggested_places(wall, kept, units) {
      expect Axis.all.all(axis => place.along(axis).size() == kept.rect.along(axis).size())
      for axis in unworkable_axes(wall, kept, units) {
        expect place.along(axis) == kept.rect.along(axis)
      }
    }
  }
}

test "with broken bond, a width that works is only changed to save a break" {
  var wall = with_broken_bond(wall_with(3140, 2400, [rect(665, 900, 1200, 1200)]))
  best = suggested_places(wall, opening(wall, 1), :metric)[0]
  expect best.across == Span { from: 665 * mm, to: 3825 * mm / 2 }
  wall.apply(:place(1, best))
  others = suggested_places(wall, opening(wall, 1), :metric)
  expect others.size == 2 and others.all(place => place.has_size_of(best))
}

test "with broken bond, a width that's too narrow to break can't work" {
  for (width, axes) in [(345, [Axis.across][..]), (346, []), (350, []), (1200, [])] {
    wall = with_broken_bond(with_sizes_kept(wall_with(3140, 2400, [rect(665, 900, width, 1200)])))
    expect unworkable_axes(wall, opening(wall, 1), :metric) == axes
  }
}

fn check_broken_suggestions(wall: Wall, units: Units) {
  before = Survey(wall)
  for loose in wall.openings.filter(it => not it.is_pinned) {
    stuck = stuck_axes(wall, loose, wall.rects_besides(loose.id), units)
    var counts = List<Int>()
    for Suggestion { place, broken_bays, .. } in suggestions(before, loose, units) {
      after = Survey(wall.placed(loose.id, place) else panic("the wall takes a suggestion"))
      for axis in Axis.all {
        expect if stuck.has(axis) {
          place.along(axis) == loose.rect.along(axis)
        } else {
          after.meets(place, axis) == [true, true]
        }
      }

      expect stuck.has(:across) or has_unbroken_side(after, place)
      expect broken_bays == after.broken_bays().size
      counts.push(after.broken_bays().size)
    }

    expect counts == counts.sorted()
    if before.fits(loose.rect) {
      expect counts.all(count => count <= before.broken_bays().size)
    }
  }

  for length in better_sizes(before, :across) {
    longer = wall.resized(:across, length) else panic("a suggested size is allowed")
    expect Survey(longer).broken_bays().size < before.broken_bays().size
  }
}

test "in any wall with broken bond, each suggestion does what the rules say" (
  seed: u32,
  units: Units,
) {
  wall = odd_broken_wall(seed, units, largest: 3000 * mm)
  check_broken_suggestions(if seed % 2 == 0 { with_sizes_kept(wall) } else { wall }, units)
  check_broken_suggestions(framed_wall(seed, true), units)
}

fn moves_for(wall: Wall) -> List<Text> {
  first = opening(wall, 1)
  suggested_places(wall, first, :metric).map(place => describe_move(first.rect, place, :metric))
}

test "a change of more than half a brick's width is still offered, but after the others" {
  expect moves_for(window_at_end_wall()) == [
    "97.5 mm left, 27.5 mm narrower",
    "127.5 mm right, 252.5 mm narrower",
    "15 mm right, 140 mm narrower",
  ]
  expect moves_for(big_resize_wall()) == ["223.5 mm right, 324 mm wider"]
}

test "in any wall, the fewest broken bays come first, and then the widths within half a brick" (
  seed: u32,
  units: Units,
) {
  for wall in [
    odd_wall(seed, units, largest: 3000 * mm),
    odd_broken_wall(seed, units, largest: 3000 * mm),
  ] {
    for loose in wall.openings.filter(it => not it.is_pinned) {
      ranks = suggested_places(wall, loose, units).map(
        place => (
          count_broken_bays_left(wall, loose.id, place) else 0,
          2 * (place.across.size() - loose.rect.across.size()).abs() > wall.brick.length,
        )
      )

      expect ranks == ranks.sorted()
    }
  }
}
