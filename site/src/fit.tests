import ./bond { Bond }
import ./examples { Standard, brick_of, cottage }
import ./faults { Faults }
import ./fit_button { may_help }
import ./helpers { rect, wall_with, with_all_pinned, with_broken_bond, with_sizes_kept }
import ./length { mm }
import ./odd_walls { Sketch, framed_wall, odd_broken_wall, odd_wall, sketched_wall }
import ./sample_walls {
  big_resize_wall, bought_frame_wall, rival_openings_wall, three_frames_wall, window_at_end_wall,
}
import ./setting_out { between_marks }
import ./span { Axis, Rect, Span }
import ./stuck { unworkable_axes }
import ./survey { Survey }
import ./wall { Change }
import ./wall_sizes { better_sizes }

fn only_broken(broken_bays: Int) -> Faults { Faults { cuts_and_flags: 0, misfits: 0, broken_bays } }

test "a cut or a flag is worse than any openings off the bond, and one of those than any broken bays" {
  misfits = Faults { cuts_and_flags: 0, misfits: 9, broken_bays: 9 }
  expect misfits < Faults { cuts_and_flags: 1, misfits: 0, broken_bays: 0 }
  expect only_broken(9) < Faults { cuts_and_flags: 0, misfits: 1, broken_bays: 0 }
}

test "fitting moves only what has to move" {
  (wall, fitted) = (cottage(), fit_wall(cottage(), :metric))
  expect fitted.openings[..2] == wall.openings[..2]
  expect fitted.openings[2].rect == rect(3590, 900, 1135, 1200)
}

test "fitting leaves a pinned window out of place" {
  var wall = cottage()
  wall.apply(:pin(3, true))
  expect fit_wall(wall, :metric) == wall
}

// The cottage, with all its windows on the bond and its pinned door this much bigger.
fn bigger_door_wall(wider: Int, taller: Int) -> Wall {
  var wall = fit_wall(cottage(), :metric)
  wall.apply(:pin(2, false))
  wall.apply(:place(2, rect(2240, 0, 910 + wider, 2100 + taller)))
  wall.apply(:pin(2, true))
  wall
}

test "loose windows give way to a pinned door" {
  wall = bigger_door_wall(0, 10)
  expect Survey(wall).misfits() == [wall.openings[1]] and may_help(Survey(wall))
  expect Survey(fit_wall(wall, :metric)).is_clean()
}

test "fitting is offered for a pinned door's head, though its width can never work" {
  wall = bigger_door_wall(40, 12)
  expect Survey(wall).meets(wall.openings[1].rect, :up) == [true, false]
  expect Survey(fit_wall(wall, :metric)).meets(wall.openings[1].rect, :up) == [true, true]
  expect may_help(Survey(wall))
}

test "fitting is offered whenever it would bring a pinned door's edge onto the bond" (
  wider: u8,
  taller: u8,
) {
  wall = bigger_door_wall(wider, taller)
  (before, after, door) = (Survey(wall), Survey(fit_wall(wall, :metric)), wall.openings[1].rect)
  for axis in Axis.all {
    if after.meets(door, axis).count(it => it) > before.meets(door, axis).count(it => it) {
      expect may_help(before)
    }
  }
}

test "the cottage can be fitted to every standard brick and bond" {
  var wall = cottage()
  wall.apply(:pin(2, false))
  wall.apply(:use_brick(brick_of(each(Standard.all))))
  wall.apply(:use_bond(each(Bond.all)))
  for axis in Axis.all {
    if better_sizes(Survey(wall), axis).last() is some(size) {
      wall = wall.resized(axis, size) else wall
    }
  }

  expect Survey(fit_wall(wall, :metric)).is_clean()
}

test "fitting a second time changes nothing, if the first time worked" (sketch: Sketch) {
  fitted = fit_wall(sketched_wall(sketch), :metric)
  if faults(fitted) == only_broken(0) { expect fit_wall(fitted, :metric) == fitted }
  expect faults(fitted) <= faults(sketched_wall(sketch))
}

test "fitting never makes any wall worse" (seed: u32, units: Units) {
  wall = odd_wall(seed, units, largest: 3000 * mm)
  expect faults(fit_wall(wall, units)) <= faults(wall)
}

fn fitted_rects(wall: Wall) -> List<Rect> {
  fit_wall(wall, :metric).openings.map(opening => opening.rect)
}

test "fitting widens a window, unless it keeps its size" {
  expect fitted_rects(bought_frame_wall())[0].across.size() > 1240 * mm
  expect fitted_rects(with_sizes_kept(bought_frame_wall())) == [rect(665, 900, 1200, 1200)]
}

test "fitting leaves alone the direction that can't work, and mends the other" {
  (place, mended) = each(
    (rect(690, 930, 1200, 1200), rect(690, 900, 1200, 1200)),
    (rect(690, 1460, 910, 640), rect(665, 1460, 910, 640)),
    (rect(690, 0, 910, 2150), rect(665, 0, 910, 2150)),
  )

  expect fitted_rects(with_sizes_kept(wall_with(3140, 2400, [place]))) == [mended]
}

test "a window gives way to a door that keeps its height" {
  var wall = wall_with(4490, 2400, [rect(665, 0, 910, 2107), rect(2465, 900, 1135, 1200)])
  wall.apply(:keep_size(1, true))
  fitted = fit_wall(wall, :metric)
  expect Survey(fitted).is_clean() and fitted.openings[0] == wall.openings[0]
}

// Each frame is 6 mm over, so the four piers have to tighten by 18 mm between them.
test "the piers share what the frames take" {
  lefts = [690, 2200, 3900]
  wall = with_sizes_kept(wall_with(5390, 2400, lefts.map(left => rect(left, 900, 916, 1200))))
  expect Survey(fit_wall(wall, :metric)).is_clean()
}

test "in any wall, fitting only moves an opening that keeps its size" (
  seed: u32,
  units: Units,
  freed: u8,
  breaks_bond: Bool,
) {
  drawn = if breaks_bond {
    odd_broken_wall(seed, units, largest: 3000 * mm)
  } else {
    odd_wall(seed, units, largest: 3000 * mm)
  }

  var wall = with_sizes_kept(drawn)
  if wall.openings.get(freed % 4) is some(opening) { wall.apply(:keep_size(opening.id, false)) }
  fitted = fit_wall(wall, units)
  expect faults(fitted) <= faults(wall)
  for i, opening in wall.openings {
    (was, now) = (opening.rect, fitted.openings[i].rect)
    expect not opening.keeps_size or now.has_size_of(was)
    expect unworkable_axes(wall, opening, units).all(axis => now.along(axis) == was.along(axis))
  }
}

// The fewest broken bays for a row of frames that keep their size: one for each width that can't be
// filled, and one more unless the piers can be, however the half bricks are shared between them.
fn fewest_broken(wall: Wall) -> Int {
  widths = wall.openings.map(opening => opening.rect.across.size() / mm)
  piers = wall.length / mm - widths.sum() + 10 * (widths.size + 1)
  widths.count(width => not can_fill(width - 10, 1))
    + if can_fill(piers, widths.size + 1) { 0 } else { 1 }
}

fn can_fill(length: Int, bays: Int) -> Bool {
  List
    .filled_by(100, halves => halves)
    .any(halves => (2 * length - 225 * halves).abs() <= 2 * 2 * ((halves - bays) / 2))
}

test "a row of frames is left with the fewest broken bays that it can have" (seed: u32) {
  wall = framed_wall(seed, false)
  expect faults(fit_wall(wall, :metric)) == only_broken(fewest_broken(wall))
}

test "three frames are left with a break across each, and one more if the length doesn't suit" {
  for (length, before, after) in [(7237, 7, 3), (7290, 7, 4)] {
    wall = three_frames_wall(length)
    fitted = fit_wall(wall, :metric)
    expect faults(wall) == only_broken(before) and faults(fitted) == only_broken(after)
    for i, opening in fitted.openings {
      expect opening.rect.up == wall.openings[i].rect.up
      expect opening.rect.across.size() == wall.openings[i].rect.across.size()
      expect Survey(fitted).broken_bays().has(between_marks(wall, :across, opening.rect.across))
    }
  }
}

test "mending broken bays leaves sills and heads that work where they are" {
  var wall = three_frames_wall(each(7225..7250))
  for (id, width) in [(2, 1200), (3, 1770)] {
    wall.apply(:keep_size(id, false))
    wall.apply(:place(id, rect(wall.openings[id - 1].rect.across.from / mm, 905, width, 1195)))
  }

  expect fitted_rects(wall).map(it => it.up) == wall.openings.map(it => it.rect.up)
}

test "fitting resizes a window to mend a broken bay, and moves only what has to move" {
  wall = with_broken_bond(wall_with(3140, 2400, [rect(665, 900, 1200, 1200)]))
  expect faults(fit_wall(wall, :metric)) == only_broken(0)
  expect fitted_rects(with_broken_bond(cottage())) == fitted_rects(cottage())
}

test "fitting isn't offered for broken bays that nothing could mend" {
  for wall in [
    with_broken_bond(with_all_pinned(rival_openings_wall())),
    with_broken_bond(bought_frame_wall()),
    with_broken_bond(wall_with(1400, 2400, [])),
    fit_wall(three_frames_wall(7237), :metric),
  ] {
    expect not Survey(wall).broken_bays().is_empty() and not may_help(Survey(wall))
  }
}

test "with broken bond, fitting is offered whenever it helps, and leaves nothing for a second go" (
  seed: u32,
  units: Units,
) {
  for wall in [framed_wall(seed, true), odd_broken_wall(seed, units, largest: 3000 * mm)] {
    fitted = fit_wall(wall, units)
    expect fitted == wall or faults(fitted) < faults(wall) and may_help(Survey(wall))

    // A second press may do more, since it can change each width by another half brick.
    expect run_rounds(run_rounds(Fitting(wall), units), units).wall == fitted
  }
}

// The left jamb and the width of each opening, once the wall is fitted.
fn fitted_jambs(wall: Wall) -> List<Text> {
  fitted_rects(wall)
    .map(it => "{Units.metric.figure(it.across.from)} {Units.metric.figure(it.across.size())}")
}

test "a window near the wall's end is moved, sooner than lose much of its width" {
  expect fitted_jambs(window_at_end_wall()) == ["3252.5 572.5"]
  expect Survey(fit_wall(window_at_end_wall(), :metric)).tally.awkward == 32
  expect fitted_jambs(wall_with(3100, 2400, [rect(1850, 900, 1200, 1200)])) == ["1790 1135"]
}

test "a width isn't changed by more than half a brick, though that would save cuts" {
  wall = big_resize_wall()
  for i, place in fitted_rects(wall) {
    expect 2 * (place.across.size() - wall.openings[i].rect.across.size()).abs() <= 215 * mm
  }

  // That's as few as the 1824 mm window leaves.
  expect faults(wall).cuts_and_flags == 88 and faults(fit_wall(wall, :metric)).cuts_and_flags == 56
}

test "a window that mayn't be resized enough still has its sill, its head and a jamb mended" {
  places = [rect(679, 922, 460, 1200), rect(2130, 0, 910, 2100), rect(3956, 904, 630, 1200)]
  var wall = wall_with(4768, 2400, places)
  wall.apply(:pin(3, true))
  survey = Survey(fit_wall(wall, :metric))
  place = survey.wall.openings[0].rect
  expect place.across.size() == 460 * mm and survey.meets(place, :up) == [true, true]
  expect survey.meets(place, :across).has(true)
}

test "a width can change by just half a brick, and by no more over several steps" {
  var fitting = Fitting(window_at_end_wall())
  for (width, is_allowed) in [
    (7076, false), (7075, true), (7100, false), (4925, true), (4924, false),
  ] {
    across = Span { from: 3000 * mm, to: 3000 * mm + width * mm / 10 }
    expect fitting.place(1, Rect { ..rect(0, 900, 0, 1200), across }) == is_allowed
  }
}

test "two matching windows are resized alike, and stay in line" {
  wall = wall_with(2362, 5100, [rect(934, 940, 900, 1200), rect(934, 3166, 900, 1200)])
  expect fitted_jambs(wall) == ["893.5 913.5", "893.5 913.5"]
  expect Survey(fit_wall(wall, :metric)).is_clean()
}

// The same wall twice as high, with a matching window over each.
fn with_upper_story(wall: Wall) -> Wall {
  var taller = wall.resized(:up, 2 * wall.height) else panic("it's a low wall")
  for opening in wall.openings {
    id = taller.next_id()
    {
      taller.apply(:add(:window, Rect { ..opening.rect, up: opening.rect.up.shifted(wall.height) }))
      taller.apply(:keep_size(id, opening.keeps_size))
    } catch _ {
      panic("the upper story is empty")
    }
  }

  taller
}

test "frames that are in pairs are still left with the fewest broken bays" (seed: u32) {
  wall = framed_wall(seed, false)
  fitted = fit_wall(with_upper_story(wall), :metric)
  expect faults(fitted) == only_broken(fewest_broken(wall))
  jambs = fitted.openings.map(it => it.rect.across)
  expect jambs[..wall.openings.size] == jambs[wall.openings.size..]
}

test "a pair goes to the next place if there's no room for one of them at the nearest" {
  places = [rect(690, 300, 910, 600), rect(690, 1500, 910, 600), rect(215, 1500, 410, 600)]
  var wall = wall_with(3140, 2400, places)
  wall.apply(:pin(3, true))
  expect fitted_jambs(wall)[..2] == ["777.5 910", "777.5 910"]
}

test "a window leaves the one over it if they differ in Pin or Keep size" {
  var wall = wall_with(3140, 2400, [rect(690, 300, 950, 600), rect(690, 1500, 950, 600)])
  wall.apply(each(Change.pin(2, true), Change.keep_size(2, true)))
  expect fitted_jambs(wall) == ["665 910", "690 950"]
}
