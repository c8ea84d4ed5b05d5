// Builds walls for the tests, from figures in millimeters.
import ./bond { Bond }
import ./length { mm }
import ./masonry { Brick, JointRange }
import ./span { Rect, Span }
import ./survey { Survey }
import ./wall { Kind, Wall }

pub const standard_brick = Brick { length: 215 * mm, height: 65 * mm, width: 205 * mm / 2 }
pub const usual_joints = JointRange { least: 8 * mm, most: 12 * mm }

pub fn plain_wall(length: Int, height: Int, bond: Bond = :stretcher) -> Wall {
  Wall(length * mm, height * mm, standard_brick, usual_joints, bond)
}

pub fn rect(left: Int, sill: Int, width: Int, height: Int) -> Rect {
  Rect {
    across: Span { from: left * mm, to: (left + width) * mm },
    up: Span { from: sill * mm, to: (sill + height) * mm },
  }
}

// A wall of 4490 by 2400, with these openings pinned in it.
pub fn with_pinned(openings: [(Kind, Rect)]) -> Wall {
  var wall = plain_wall(4490, 2400)
  for i, (kind, place) in openings {
    wall.apply(:add(kind, place)) catch _ { panic("there's room") }
    wall.apply(:pin(i + 1, true)) catch _ { panic("it has just been added") }
  }

  wall
}

// The window's head is at 2105, in the bed over a row that ends at 2100.
pub fn with_head_in_bed() -> Wall {
  with_pinned([(:door, rect(665, 0, 910, 2100)), (:window, rect(2465, 900, 910, 1205))])
}

// Only Window 3 works, and the nearest place that suits the door doesn't suit that window.
pub fn with_rival_openings() -> Wall {
  var wall = plain_wall(7300, 2550)
  for (kind, place) in [
    (Kind.door, rect(550, 0, 932, 2100)),
    (Kind.window, rect(2482, 900, 910, 1200)),
    (Kind.window, rect(4042, 1050, 685, 1050)),
    (Kind.window, rect(5477, 1050, 685, 1050)),
  ] {
    wall.apply(:add(kind, place)) catch _ { panic("there's room") }
  }

  wall
}

// A wall with these openings in it, of which those on the base are doors.
pub fn wall_with(length: Int, height: Int, places: [Rect], bond: Bond = :stretcher) -> Wall {
  var wall = plain_wall(length, height, bond)
  for place in places {
    kind: Kind = if place.up.from == 0 { :door } else { :window }
    wall.apply(:add(kind, place)) catch _ { panic("there's room") }
  }

  wall
}

// The window's frame is 47.5 mm too narrow for the bond.
pub fn with_bought_frame() -> Wall { wall_with(3205, 2400, [rect(665, 900, 1200, 1200)]) }

// The wall's length misses the bond, and its window is too near the end to work.
pub fn with_window_at_end() -> Wall { wall_with(4000, 2400, [rect(3350, 900, 600, 1200)]) }

// The nearest place that works for Window 1 is 324 mm wider.
pub fn with_tight_joints() -> Wall {
  wall_with(6000, 2550, [rect(3850, 900, 1500, 1200), rect(2300, 0, 900, 2100)], bond: :english)
}

// Door 2's head is at 2100. Unless they're given other sills, the windows' are at 2175 and 2025.
pub fn with_uneven_heads(first: Int = 975, third: Int = 975) -> Wall {
  places = [rect(665, first, 1135, 1200), rect(2240, 0, 910, 2100), rect(3590, third, 1135, 1050)]
  wall_with(5390, 2550, places)
}

pub fn keeping_sizes(wall: Wall) -> Wall {
  var kept = copy wall
  for opening in wall.openings {
    kept.apply(:keep_size(opening.id, true)) catch _ { panic("it's in the wall") }
  }

  kept
}

pub fn with_broken_bond(wall: Wall) -> Wall {
  var broken = copy wall
  broken.apply(:allow_broken_bond(true)) catch _ { panic("any wall can have it") }
  broken
}

// The window's left jamb is `pier` from the door's right one, and both would work by themselves.
pub fn with_pier(pier: Int) -> Wall {
  places = [rect(665, 0, 910, 2100), rect(1575 + pier, 900, 910, 1200)]
  with_broken_bond(wall_with(3150 + pier, 2400, places))
}

// None of these three widths can be filled.
pub fn with_three_frames(length: Int, sill: Int = 900) -> Wall {
  places = [rect(700, 0, 932, 2100), rect(2450, sill, 1200, 1200), rect(4830, sill, 1770, 1200)]
  with_broken_bond(keeping_sizes(wall_with(length, 2550, places)))
}

pub fn all_pinned(wall: Wall) -> Wall {
  var pinned = copy wall
  for opening in wall.openings {
    pinned.apply(:pin(opening.id, true)) catch _ { panic("it's in the wall") }
  }

  pinned
}

// This goes by the broken bays that were laid, and asks nothing of the code that finds places.
pub fn has_unbroken_side(survey: Survey, place: Rect) -> Bool {
  (bays, joint) = (survey.broken_bays(), survey.wall.joints.middle())
  not (bays.any(bay => bay.to == place.across.from)
    and bays.any(bay => bay.from + joint == place.across.to))
}

// The plain values that a test generates, from which `wall_from` makes a wall.
pub data Sketch {
  length: u16,
  height: u16,
  brick: (u8, u8, u8),
  joints: (u8, u8),
  bond: Bond,
  openings: [(u16, u16, u16, u16); 4],
}

pub fn wall_from(sketch: Sketch) -> Wall {
  least = 2 + Int(sketch.joints.0) % 14
  joints = JointRange { least: least * mm, most: (least + Int(sketch.joints.1) % 11) * mm }
  length = 150 + Int(sketch.brick.0)

  // The width is near enough to half the length that it suits the joints some of the time.
  width = (length - Int(sketch.brick.2) % 30) * mm / 2
  brick = Brick { length: length * mm, height: (35 + Int(sketch.brick.1) % 196) * mm, width }
  (across, up) = (600 + scatter(sketch.length, 5000), 600 + scatter(sketch.height, 2000))
  var wall = Wall(across * mm, up * mm, brick, joints, sketch.bond)
  for (left, sill, wide, high) in sketch.openings {
    place = rect(
      scatter(left, across),
      scatter(sill, up - 299),
      300 + Int(wide) % 900,
      300 + Int(high) % 900,
    )

    // An opening that doesn't fit is left out.
    wall.apply(:add(if sill == 0 { :door } else { :window }, place)) catch _ { continue }
  }

  wall
}

// Generated numbers are mostly small, so this spreads them over the whole range.
fn scatter(number: u16, limit: Int) -> Int { Int(number) * 7919 % limit }

// Australian brick in English bond, where seven bricks come within a hair of a header's length.
pub fn with_near_headers() -> Wall {
  brick = Brick { length: 230 * mm, height: 76 * mm, width: 110 * mm }
  var wall =
    Wall(8300 * mm, 2400 * mm, brick, JointRange { least: 9 * mm, most: 11 * mm }, :english)

  // The sills and heights are in half millimeters.
  for (left, sill, width, height) in [
    (110, 1543, 1696, 2400), (2518, 1886, 491, 2400), (4687, 2229, 1697, 1885),
    (6614, 1886, 1215, 2400),
  ] {
    up = Span { from: sill * mm / 2, to: (sill + height) * mm / 2 }
    wall.apply(:add(:window, Rect { ..rect(left, 0, width, 0), up })) catch _ {
      panic("there's room")
    }
  }

  wall
}
