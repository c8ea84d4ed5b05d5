import ./bond { Bond }
import ./examples { Standard, brick_of, cottage }
import ./helpers { Sketch, rect, wall_from }
import ./length { mm }
import ./odd_walls { odd_wall }
import ./suggest { better_sizes }

test "fitting moves only what has to move" {
  (wall, fitted) = (cottage(), fit_all(cottage(), :metric))
  expect fitted.openings[..2] == wall.openings[..2]
  expect fitted.openings[2].rect == rect(3590, 900, 1135, 1200)
}

test "fitting leaves a pinned window out of place" {
  var wall = cottage()
  wall.apply(:pin(3, true))
  expect fit_all(wall, :metric) == wall
}

// The cottage, with all its windows on the bond and its pinned door this much bigger.
fn with_bigger_door(wider: Int, taller: Int) -> Wall {
  var wall = fit_all(cottage(), :metric)
  wall.apply(:pin(2, false))
  wall.apply(:place(2, rect(2240, 0, 910 + wider, 2100 + taller)))
  wall.apply(:pin(2, true))
  wall
}

test "loose windows give way to a pinned door" {
  wall = with_bigger_door(0, 10)
  expect Survey(wall).misfits() == [wall.openings[1]] and may_help(Survey(wall))
  expect Survey(fit_all(wall, :metric)).is_clean()
}

test "fitting is offered for a pinned door's head, though its width can never work" {
  wall = with_bigger_door(40, 12)
  expect Survey(wall).meets(wall.openings[1].rect, :up) == [true, false]
  expect Survey(fit_all(wall, :metric)).meets(wall.openings[1].rect, :up) == [true, true]
  expect may_help(Survey(wall))
}

test "fitting is offered whenever it would bring a pinned door's edge onto the bond" (
  wider: u8,
  taller: u8,
) {
  wall = with_bigger_door(wider, taller)
  (before, after, door) = (Survey(wall), Survey(fit_all(wall, :metric)), wall.openings[1].rect)
  for axis in Axis.all {
    if after.meets(door, axis).count(it => it) > before.meets(door, axis).count(it => it) {
      expect may_help(before)
    }
  }
}

test "the cottage can be fitted to every standard brick and bond" {
  var wall = cottage()
  wall.apply(:pin(2, false))
  wall.apply(:use_brick(brick_of(each(Standard.all))))
  wall.apply(:use_bond(each(Bond.all)))
  for axis in Axis.all {
    if better_sizes(Survey(wall), axis).last() is some(size) {
      wall = wall.resized(axis, size) else wall
    }
  }

  expect Survey(fit_all(wall, :metric)).is_clean()
}

test "fitting a second time changes nothing, if the first time worked" (sketch: Sketch) {
  fitted = fit_all(wall_from(sketch), :metric)
  if faults(fitted) == (0, 0) { expect fit_all(fitted, :metric) == fitted }
  expect faults(fitted) <= faults(wall_from(sketch))
}

test "fitting never makes any wall worse" (seed: u32, units: Units) {
  wall = odd_wall(seed, units, largest: 3000 * mm)
  expect faults(fit_all(wall, units)) <= faults(wall)
}
