// Makes walls from all over what the page accepts, with each figure often at one of its limits.
import random { Rng }
import ./bond { Bond }
import ./helpers { rect, wall_with, with_broken_bond, with_sizes_kept }
import ./length { Units, mm }
import ./masonry { Brick, JointRange, brick_heights, brick_lengths, brick_widths, joint_widths }
import ./span { Rect, Span }
import ./wall { Wall, least_opening, least_pier, wall_heights, wall_lengths }

// A length within the limits that could be typed in these units.
fn pick(edit rng: Rng, limits: (Int, Int), units: Units) -> Int {
  (least, most) = (limits.0.ceil_div(units.finest), limits.1 / units.finest)
  if most < least { return limits.0 }
  units.finest * match rng.below(6) {
    0 => least
    1 => most
    else => least + rng.below(most - least + 1)
  }
}

fn pick_span(edit rng: Rng, within: Span, units: Units) -> Span {
  most = if rng.below(3) == 0 { within.size() } else { min(within.size(), 4 * least_opening) }
  size = pick(edit rng, (least_opening, most), units)
  from = pick(edit rng, (within.from, within.to - size), units)
  Span { from, to: from + size }
}

// The wall is no longer and no higher than `largest`, which keeps a slow test quick.
pub fn odd_wall(seed: u32, units: Units, largest: Int = wall_lengths.1) -> Wall {
  var rng = random.new(seed)
  least = pick(edit rng, joint_widths, units)
  joints = JointRange { least, most: pick(edit rng, (least, joint_widths.1), units) }

  // Half the time, the width is one that makes whole headers.
  length = pick(edit rng, brick_lengths, units)
  header_widths = ((length - joints.most) / 2, (length - joints.least) / 2)
  width = pick(edit rng, if rng.below(2) == 0 { header_widths } else { brick_widths }, units)
  var wall = Wall(
    pick(edit rng, (wall_lengths.0, min(wall_lengths.1, largest)), units),
    pick(edit rng, (wall_heights.0, min(wall_heights.1, largest)), units),
    Brick { length, height: pick(edit rng, brick_heights, units), width },
    joints,
    Bond.all[rng.below(Bond.all.size)],
  )

  for _ in 0..rng.below(8) {
    across = pick_span(edit rng, Span { from: least_pier, to: wall.length - least_pier }, units)
    up = pick_span(edit rng, Span { from: 0, to: wall.height }, units)
    id = wall.next_id()

    // An opening that doesn't fit is left out.
    wall.apply(:add(if up.from == 0 { :door } else { :window }, Rect { across, up })) catch _ {
      continue
    }

    wall.apply(:pin(id, rng.below(3) == 0)) catch _ { panic("it has just been added") }
  }

  wall
}

// An odd wall in stretcher bond, with Broken bond on.
pub fn odd_broken_wall(seed: u32, units: Units, largest: Int = wall_lengths.1) -> Wall {
  var wall = with_broken_bond(odd_wall(seed, units, largest))
  wall.apply(:use_bond(:stretcher)) catch _ { panic("any wall can have it") }
  wall
}

fn slip(edit rng: Rng) -> Int { rng.below(25) - 12 }

// Four windows, each within a few millimeters of working, so that they compete for the joints.
pub fn jostled_wall(seed: u32) -> Wall {
  var rng = random.new(seed)
  length = 4490 + slip(edit rng)
  var places = List<Rect>()
  for i in 0..4 {
    left = 440 + 900 * i + slip(edit rng)
    sill = 225 + rng.below(2) * slip(edit rng)
    width = 685 + rng.below(2) * slip(edit rng)
    height = 375 + 75 * rng.below(2) + rng.below(2) * slip(edit rng)
    places.push(rect(left, sill, width, height))
  }

  wall_with(length, 900, places)
}

const frame_widths = [460, 600, 630, 910, 932, 1200, 1770]

// Bought frames with piers of any width, in broken bond. Their sills and heads are on the gauge.
// If `is_mixed`, some are pinned or may be resized, and some have another frame over them.
pub fn framed_wall(seed: u32, is_mixed: Bool) -> Wall {
  var rng = random.new(seed)
  var places = List<Rect>(), left = 200 + rng.below(900)
  for _ in 0..1 + rng.below(4) {
    width = frame_widths[rng.below(frame_widths.size)]
    places.push(rect(left, 150, width, 450))
    if is_mixed and rng.below(4) == 0 {
      places.push(rect(left + rng.below(2) * rng.below(120), 750, width, 300))
    }

    left += width + 200 + rng.below(900)
  }

  var wall = with_broken_bond(with_sizes_kept(wall_with(left, 1200, places)))
  if not is_mixed { return wall }
  for id in 1..=places.size {
    {
      wall.apply(:keep_size(id, rng.below(2) == 0))
      wall.apply(:pin(id, rng.below(4) == 0))
    } catch _ {
      panic("it's in the wall")
    }
  }

  wall
}

// The plain values that a test generates, from which `sketched_wall` makes a wall.
pub data Sketch {
  length: u16,
  height: u16,
  brick: (u8, u8, u8),
  joints: (u8, u8),
  bond: Bond,
  openings: [(u16, u16, u16, u16); 4],
}

pub fn sketched_wall(sketch: Sketch) -> Wall {
  least = 2 + Int(sketch.joints.0) % 14
  joints = JointRange { least: least * mm, most: (least + Int(sketch.joints.1) % 11) * mm }
  length = 150 + Int(sketch.brick.0)

  // The width is near enough to half the length that it suits the joints some of the time.
  width = (length - Int(sketch.brick.2) % 30) * mm / 2
  brick = Brick { length: length * mm, height: (35 + Int(sketch.brick.1) % 196) * mm, width }
  (across, up) = (600 + scatter(sketch.length, 5000), 600 + scatter(sketch.height, 2000))
  var wall = Wall(across * mm, up * mm, brick, joints, sketch.bond)
  for (left, sill, wide, high) in sketch.openings {
    place = rect(
      scatter(left, across),
      scatter(sill, up - 299),
      300 + Int(wide) % 900,
      300 + Int(high) % 900,
    )

    // An opening that doesn't fit is left out.
    wall.apply(:add(if sill == 0 { :door } else { :window }, place)) catch _ { continue }
  }

  wall
}

// Generated numbers are mostly small, so this spreads them over the whole range.
fn scatter(number: u16, limit: Int) -> Int { Int(number) * 7919 % limit }
