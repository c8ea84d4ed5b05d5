import random
import ./helpers { plain_wall, rect, wall_with, with_all_pinned, with_sizes_kept }
import ./sample_walls { uneven_heads_wall }
import ./wall { Kind }

// Each opening's sill and head, in millimeters.
fn levels(wall: Wall) -> List<(Int, Int)> {
  wall.openings.map(opening => (opening.rect.up.from / mm, opening.rect.up.to / mm))
}

fn held_ids(leveling: Leveling) -> List<Int> { leveling.held.map(it => it.opening.id) }

test "a window keeps its height, and a door stays on the base" {
  expect levels(level_heads(uneven_heads_wall(), 2175 * mm).wall)
    == [(975, 2175), (0, 2175), (1125, 2175)]
  expect levels(level_heads(uneven_heads_wall(), 2025 * mm).wall)
    == [(825, 2025), (0, 2025), (975, 2025)]
}

test "a story reaches just 300 mm each way, and the least difference is leveled" {
  door = uneven_heads_wall().openings[1]
  way = each(-1, 1)
  expect [0, 1, 300 * mm, 300 * mm + 1].map(by => is_out_of_level(door, 2100 * mm + way * by))
    == [false, true, true, false]
}

test "a window may come down to the base, but not below it" {
  wall = wall_with(5390, 2550, [rect(665, 75, 1135, 2100), rect(3590, 74, 1135, 2101)])
  leveling = level_heads(wall, 2100 * mm)
  expect levels(leveling.wall) == [(0, 2100), (74, 2175)] and leveling.changed == 1
  expect leveling.held == [Held { opening: wall.openings[1], refusal: :outside }]
}

test "a pinned opening stays, and is only named if it's out of level" {
  wall = with_all_pinned(uneven_heads_wall())
  leveling = level_heads(wall, 2100 * mm)
  expect leveling.wall == wall and leveling.changed == 0 and held_ids(leveling) == [1, 3]
}

test "Keep size holds a door back, but not a window" {
  leveling = level_heads(with_sizes_kept(uneven_heads_wall()), 2175 * mm)
  expect levels(leveling.wall) == [(975, 2175), (0, 2100), (1125, 2175)]
  expect leveling.held is [Held { refusal: :keeps_size(Opening { id: 2, .. }), .. }]
}

test "a door may grow to 50 mm from the window over it, but no nearer" {
  wall = wall_with(5390, 3000, [rect(2240, 0, 910, 2100), rect(2240, 2225, 910, 600)])
  expect levels(level_heads(wall, 2175 * mm).wall) == [(0, 2175), (2225, 2825)]
  expect level_heads(wall, 2175 * mm + 1).held
    == [Held { opening: wall.openings[0], refusal: :too_close(wall.openings[1]) }]
}

test "two on the story that are one over the other both stay, whichever came first" {
  places = [rect(665, 900, 910, 900), rect(665, 2100, 910, 300)]
  wall = wall_with(5390, 2550, each(places.map(it => it), places.reversed()))
  leveling = level_heads(wall, 2100 * mm)
  expect leveling.wall == wall and held_ids(leveling) == [1, 2]
}

// Small openings on a 25 mm grid, so that many are at a limit or in each other's way.
fn crowded_wall(seed: u32) -> Wall {
  var rng = random.new(seed), wall = plain_wall(3000, 1500)
  for _ in 0..40 {
    (kind, sill) = if rng.below(6) == 0 { (:door, 0) } else { (Kind.window, 25 * rng.below(48)) }
    id = wall.next_id()
    {
      wall.apply(:add(kind, rect(25 * rng.below(110), sill, 300, 300 + 25 * rng.below(16))))
      wall.apply(:keep_size(id, rng.below(3) == 0))
      wall.apply(:pin(id, rng.below(6) == 0))
    } catch _ {
      continue  // An opening that doesn't fit is left out.
    }
  }

  wall
}

// The model tries each opening by itself, on the wall as it was.
test "leveling agrees with moving each opening alone, and a second go changes nothing" (seed: u32) {
  wall = crowded_wall(seed)
  for chosen in wall.openings {
    level = chosen.rect.up.to
    var expected = copy wall.openings, stuck = List<Int>(), moved = 0
    for edit opening in expected {
      by = level - opening.rect.up.to
      if by == 0 or by < -300 * mm or by > 300 * mm { continue }
      var place = opening.rect
      place.up.to += by
      if opening.kind is :window { place.up.from += by }
      if wall.placed(opening.id, place) is none {
        stuck.push(opening.id)
      } else {
        (opening.rect, moved) = (place, moved + 1)
      }
    }

    leveling = level_heads(wall, level)
    expect leveling.wall.openings == expected
    expect leveling.changed == moved and held_ids(leveling) == stuck
    again = level_heads(leveling.wall, level)
    expect again.wall == leveling.wall and again.changed == 0 and held_ids(again) == stuck
  }
}
