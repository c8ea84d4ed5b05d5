// Builds walls for the tests, from figures in millimeters.
//
// A helper that's named `…_wall` gives a finished wall, here or in any other file. One that begins
// `with_` takes a wall, and gives it back with a change.
import ./bond { Bond }
import ./length { mm }
import ./masonry { Brick, JointRange }
import ./span { Rect, Span }
import ./survey { Survey }
import ./wall { Change, Kind, Wall }

pub const standard_brick = Brick { length: 215 * mm, height: 65 * mm, width: 205 * mm / 2 }
pub const usual_joints = JointRange { least: 8 * mm, most: 12 * mm }

pub fn plain_wall(length: Int, height: Int, bond: Bond = :stretcher) -> Wall {
  Wall(length * mm, height * mm, standard_brick, usual_joints, bond)
}

pub fn rect(left: Int, sill: Int, width: Int, height: Int) -> Rect {
  Rect {
    across: Span { from: left * mm, to: (left + width) * mm },
    up: Span { from: sill * mm, to: (sill + height) * mm },
  }
}

// A plain wall with these openings in it.
pub fn wall_with(length: Int, height: Int, places: [Rect], bond: Bond = :stretcher) -> Wall {
  with_openings(plain_wall(length, height, bond), places)
}

// Those that stand on the base are doors.
pub fn with_openings(wall: Wall, places: [Rect]) -> Wall {
  var changed = copy wall
  for place in places {
    kind: Kind = if place.up.from == 0 { :door } else { :window }
    changed.apply(:add(kind, place)) catch _ { panic("there's room") }
  }

  changed
}

pub fn with_all_pinned(wall: Wall) -> Wall {
  with_changes(wall, wall.openings.map(opening => Change.pin(opening.id, true)))
}

pub fn with_sizes_kept(wall: Wall) -> Wall {
  with_changes(wall, wall.openings.map(opening => Change.keep_size(opening.id, true)))
}

pub fn with_broken_bond(wall: Wall) -> Wall { with_changes(wall, [:allow_broken_bond(true)]) }

fn with_changes(wall: Wall, changes: [Change]) -> Wall {
  var changed = copy wall
  for change in changes {
    changed.apply(change) catch _ { panic("the wall takes the change") }
  }

  changed
}

// This goes by the broken bays that were laid, and asks nothing of the code that finds places.
pub fn has_unbroken_side(survey: Survey, place: Rect) -> Bool {
  (bays, joint) = (survey.broken_bays(), survey.wall.joints.middle())
  not (bays.any(bay => bay.to == place.across.from)
    and bays.any(bay => bay.from + joint == place.across.to))
}
