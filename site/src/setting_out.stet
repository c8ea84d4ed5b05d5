// Turns a wall's brick, bond and openings into a grid along it and a grid up it.
import ./grid { Grid, Mark, Spacing }
import ./masonry { Sizes }
import ./span { Axis, Rect, Span }
import ./wall { Wall }

// Whole bricks can only be headers if two of them and an allowed joint are as long as a stretcher.
// Otherwise the bond is made with half bricks, which look the same.
pub fn has_whole_headers(wall: Wall) -> Bool {
  wall.bond.has_headers and wall.joints.allows(header_joint(wall))
}

fn header_joint(wall: Wall) -> Int { wall.brick.length - 2 * wall.brick.width }

pub fn sizes_of(wall: Wall, axis: Axis) -> Sizes {
  range = wall.joints
  if axis is :up {
    return Sizes { whole: wall.brick.height, joint: range.middle(), range }
  }

  joint = if has_whole_headers(wall) { header_joint(wall) } else { range.middle() }
  Sizes { whole: wall.brick.length, joint, range }
}

pub fn spacing_of(wall: Wall, axis: Axis) -> Spacing {
  sizes = sizes_of(wall, axis)
  match axis {
    :up => Spacing { sizes, step: sizes.whole + sizes.joint, stiff_steps: 0, steps_per_joint: 1 }
    :across => {
      // The rows that start with three quarters of a brick have one step less to stretch in.
      stiff_steps = if wall.bond.has_headers { 2 } else { 1 }
      may_break = wall.breaks_bond()
      Spacing { sizes, step: sizes.half_step(), stiff_steps, steps_per_joint: 2, may_break }
    }
  }
}

// How far before an opening's far edge its mark is. A mark is where a joint begins. Along the wall,
// the brick at a right jamb comes after a joint, but a head is level with the top of a row.
pub fn setback(wall: Wall, axis: Axis) -> Int {
  if axis is :across { sizes_of(wall, axis).joint } else { 0 }
}

// From the mark for an opening's near edge to the one for its far edge.
pub fn between_marks(wall: Wall, axis: Axis, edges: Span) -> Span {
  Span { from: edges.from, to: edges.to - setback(wall, axis) }
}

// The same two marks, each with the length of its edge for a weight.
pub fn marks_of(wall: Wall, axis: Axis, rect: Rect) -> List<Mark> {
  weight = if axis is :across { rect.up.size() } else { rect.across.size() }
  marks = between_marks(wall, axis, rect.along(axis))
  [Mark { at: marks.from, weight }, Mark { at: marks.to, weight }]
}

// The jambs or ends of the wall on the two sides of a bay, given their marks.
pub fn sides_of(wall: Wall, bay: Span) -> Span {
  (lefts, rights) =
    (wall.openings.map(it => it.rect.across.from), wall.openings.map(it => it.rect.across.to))
  joint = setback(wall, :across)
  Span {
    from: if bay.from < 0 or rights.has(bay.from + joint) { bay.from + joint } else { bay.from },
    to: if bay.to == wall.length or lefts.has(bay.to) { bay.to } else { bay.to + joint },
  }
}

pub fn size_of(wall: Wall, axis: Axis) -> Int {
  if axis is :across { wall.length } else { wall.height }
}

// The wall begins as if at the far edge of an opening.
pub fn grid_for(wall: Wall, axis: Axis, marks: [Mark]) -> Grid {
  Grid(spacing_of(wall, axis), Span { from: -setback(wall, axis), to: size_of(wall, axis) }, marks)
}

pub fn grid_of(wall: Wall, axis: Axis) -> Grid {
  grid_for(wall, axis, wall.openings.flat_map(opening => marks_of(wall, axis, opening.rect)))
}

// The grid as it would be with only the pinned openings.
pub fn pinned_grid(wall: Wall, axis: Axis) -> Grid {
  grid_for(wall, axis, wall.pinned_rects().flat_map(rect => marks_of(wall, axis, rect)))
}
