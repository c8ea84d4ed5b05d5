// Fit's fresh start, in which every bay has its fair share of the stretch.
import ./fit_rules { Fitting }
import ./length { Units }
import ./setting_out { between_marks, grid_for, grid_of, marks_of, setback }
import ./sharing { Sharing }
import ./span { Axis, Rect, Span }
import ./stuck { stuck_axes }
import ./wall { Opening, Wall }

// The openings that keep their size, or the others.
type Group = kept | resizable

fn group_of(opening: Opening) -> Group {
  if opening.keeps_size { :kept } else { :resizable }
}

// Moves every loose edge to its nearest step of the bond. The openings that keep their size go
// first, and the others are then spread round them.
pub fn spread_evenly(start: Fitting, units: Units) -> Fitting {
  claim identical(result.drawn, start.drawn)

  spread_group(spread_group(start, :kept, units), :resizable, units)
}

fn spread_group(start: Fitting, group: Group, units: Units) -> Fitting {
  claim identical(result.drawn, start.drawn)

  wall = start.wall
  across = even_spans(wall, :across, group, units)

  // A broken bay is no reason to disturb sills and heads that all work.
  keeps_levels = wall.breaks_bond() and meets_every_level(wall)
  up = if keeps_levels { Map<Int, Span>() } else { even_spans(wall, :up, group, units) }
  var spread = start
  for opening in wall.openings {
    if opening.is_pinned or group_of(opening) != group { continue }
    rect = Rect {
      across: across.get(opening.id) else opening.rect.across,
      up: up.get(opening.id) else opening.rect.up,
    }

    // One that can't go there is left for `place_in_turn`.
    spread.place(opening.id, rect)
  }

  spread
}

fn meets_every_level(wall: Wall) -> Bool {
  grid = grid_of(wall, :up)
  wall.openings.all(it => marks_of(wall, :up, it.rect).all(mark => grid.meets(mark.at)))
}

// Whether the opening stays put in this direction while a group is being spread.
fn is_fixed(wall: Wall, opening: Opening, axis: Axis, group: Group, units: Units) -> Bool {
  if opening.is_pinned { return true }
  opening.keeps_size
    and (group is not :kept
      or axis is :up and opening.kind is :door
      or stuck_axes(wall, opening, [], units).has(axis))
}

// Where the openings would go in one direction, by their ids. Those that are fixed are left out.
fn even_spans(wall: Wall, axis: Axis, group: Group, units: Units) -> Map<Int, Span> {
  fixed = wall.openings.filter(opening => is_fixed(wall, opening, axis, group, units))
  loose = wall.openings.filter(opening => not fixed.has(opening))
  grid = grid_for(wall, axis, fixed.flat_map(opening => marks_of(wall, axis, opening.rect)))
  marks = loose.flat_map(opening => marks_of(wall, axis, opening.rect)).map(mark => mark.at)
  rigid =
    loose.filter(it => it.keeps_size).map(it => between_marks(wall, axis, it.rect.along(axis)))
  sharing = Sharing(grid, marks, rigid, units.tape / 2)
  Map.of(loose, opening => (opening.id, even_span(wall, axis, opening, sharing)))
}

fn even_span(wall: Wall, axis: Axis, opening: Opening, sharing: Sharing) -> Span {
  span = opening.rect.along(axis)
  marks = between_marks(wall, axis, span)
  from = sharing.moved(marks.from)
  if opening.keeps_size { return span.shifted(from - span.from) }
  Span { from, to: sharing.moved(marks.to) + setback(wall, axis) }
}
