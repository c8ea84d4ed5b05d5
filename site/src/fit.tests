import ./bond { Bond }
import ./examples { Standard, brick_of, cottage }
import ./helpers { Sketch, keeping_sizes, rect, wall_from, wall_with, with_bought_frame }
import ./length { mm }
import ./odd_walls { odd_wall }
import ./suggest { better_sizes, unworkable_axes }

test "fitting moves only what has to move" {
  (wall, fitted) = (cottage(), fit_all(cottage(), :metric))
  expect fitted.openings[..2] == wall.openings[..2]
  expect fitted.openings[2].rect == rect(3590, 900, 1135, 1200)
}

test "fitting leaves a pinned window out of place" {
  var wall = cottage()
  wall.apply(:pin(3, true))
  expect fit_all(wall, :metric) == wall
}

// The cottage, with all its windows on the bond and its pinned door this much bigger.
fn with_bigger_door(wider: Int, taller: Int) -> Wall {
  var wall = fit_all(cottage(), :metric)
  wall.apply(:pin(2, false))
  wall.apply(:place(2, rect(2240, 0, 910 + wider, 2100 + taller)))
  wall.apply(:pin(2, true))
  wall
}

test "loose windows give way to a pinned door" {
  wall = with_bigger_door(0, 10)
  expect Survey(wall).misfits() == [wall.openings[1]] and may_help(Survey(wall))
  expect Survey(fit_all(wall, :metric)).is_clean()
}

test "fitting is offered for a pinned door's head, though its width can never work" {
  wall = with_bigger_door(40, 12)
  expect Survey(wall).meets(wall.openings[1].rect, :up) == [true, false]
  expect Survey(fit_all(wall, :metric)).meets(wall.openings[1].rect, :up) == [true, true]
  expect may_help(Survey(wall))
}

test "fitting is offered whenever it would bring a pinned door's edge onto the bond" (
  wider: u8,
  taller: u8,
) {
  wall = with_bigger_door(wider, taller)
  (before, after, door) = (Survey(wall), Survey(fit_all(wall, :metric)), wall.openings[1].rect)
  for axis in Axis.all {
    if after.meets(door, axis).count(it => it) > before.meets(door, axis).count(it => it) {
      expect may_help(before)
    }
  }
}

test "the cottage can be fitted to every standard brick and bond" {
  var wall = cottage()
  wall.apply(:pin(2, false))
  wall.apply(:use_brick(brick_of(each(Standard.all))))
  wall.apply(:use_bond(each(Bond.all)))
  for axis in Axis.all {
    if better_sizes(Survey(wall), axis).last() is some(size) {
      wall = wall.resized(axis, size) else wall
    }
  }

  expect Survey(fit_all(wall, :metric)).is_clean()
}

test "fitting a second time changes nothing, if the first time worked" (sketch: Sketch) {
  fitted = fit_all(wall_from(sketch), :metric)
  if faults(fitted) == (0, 0) { expect fit_all(fitted, :metric) == fitted }
  expect faults(fitted) <= faults(wall_from(sketch))
}

test "fitting never makes any wall worse" (seed: u32, units: Units) {
  wall = odd_wall(seed, units, largest: 3000 * mm)
  expect faults(fit_all(wall, units)) <= faults(wall)
}

fn fitted_rects(wall: Wall) -> List<Rect> {
  fit_all(wall, :metric).openings.map(opening => opening.rect)
}

test "fitting widens a window, unless it keeps its size" {
  expect fitted_rects(with_bought_frame())[0].across.size() > 1240 * mm
  expect fitted_rects(keeping_sizes(with_bought_frame())) == [rect(665, 900, 1200, 1200)]
}

test "fitting leaves alone the direction that can't work, and mends the other" {
  (place, mended) = each(
    (rect(690, 930, 1200, 1200), rect(690, 900, 1200, 1200)),
    (rect(690, 1460, 910, 640), rect(665, 1460, 910, 640)),
    (rect(690, 0, 910, 2150), rect(665, 0, 910, 2150)),
  )

  expect fitted_rects(keeping_sizes(wall_with(3140, 2400, [place]))) == [mended]
}

test "a window gives way to a door that keeps its height" {
  var wall = wall_with(4490, 2400, [rect(665, 0, 910, 2107), rect(2465, 900, 1135, 1200)])
  wall.apply(:keep_size(1, true))
  fitted = fit_all(wall, :metric)
  expect Survey(fitted).is_clean() and fitted.openings[0] == wall.openings[0]
}

// Each frame is 6 mm over, so the four piers have to tighten by 18 mm between them.
test "the piers share what the frames take" {
  lefts = [690, 2200, 3900]
  wall = keeping_sizes(wall_with(5390, 2400, lefts.map(left => rect(left, 900, 916, 1200))))
  expect Survey(fit_all(wall, :metric)).is_clean()
}

test "in any wall, fitting only moves an opening that keeps its size" (
  seed: u32,
  units: Units,
  freed: u8,
) {
  var wall = keeping_sizes(odd_wall(seed, units, largest: 3000 * mm))
  if wall.openings.get(freed % 4) is some(opening) { wall.apply(:keep_size(opening.id, false)) }
  fitted = fit_all(wall, units)
  expect faults(fitted) <= faults(wall)
  for i, opening in wall.openings {
    (was, now) = (opening.rect, fitted.openings[i].rect)
    expect not opening.keeps_size or now.has_size_of(was)
    expect unworkable_axes(wall, opening, units).all(axis => now.along(axis) == was.along(axis))
  }
}
