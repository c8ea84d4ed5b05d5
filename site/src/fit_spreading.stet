// Fit's fresh start, in which every bay has its fair share of the stretch.
import ./fit_rules { Fitting }
import ./length { Units }
import ./setting_out { between_marks, grid_for, grid_of, marks_of, setback }
import ./sharing { even_marks }
import ./span { Axis, Rect, Span }
import ./stuck { stuck_axes }
import ./wall { Opening, Wall }

// Moves every loose edge to its nearest step of the bond. The openings that keep their size go
// first, and the others are then spread round them.
pub fn spread_evenly(start: Fitting, units: Units) -> Fitting {
  claim identical(result.drawn, start.drawn)

  spread_some(spread_some(start, true, units), false, units)
}

fn spread_some(start: Fitting, moves_kept: Bool, units: Units) -> Fitting {
  claim identical(result.drawn, start.drawn)

  wall = start.wall
  across = even_spans(wall, :across, moves_kept, units)

  // A broken bay is no reason to disturb sills and heads that all work.
  keeps_levels = wall.breaks_bond() and meets_every_level(wall)
  up = if keeps_levels { Map<Int, Span>() } else { even_spans(wall, :up, moves_kept, units) }
  var spread = start
  for opening in wall.openings {
    if opening.is_pinned or opening.keeps_size != moves_kept { continue }
    rect = Rect {
      across: across.get(opening.id) else opening.rect.across,
      up: up.get(opening.id) else opening.rect.up,
    }

    // One that can't go there is left for `place_in_turn`.
    spread.place(opening.id, rect)
  }

  spread
}

fn meets_every_level(wall: Wall) -> Bool {
  grid = grid_of(wall, :up)
  wall.openings.all(it => marks_of(wall, :up, it.rect).all(mark => grid.meets(mark.at)))
}

fn is_fixed(wall: Wall, opening: Opening, axis: Axis, moves_kept: Bool, units: Units) -> Bool {
  if opening.is_pinned { return true }
  opening.keeps_size
    and (not moves_kept
      or axis is :up and opening.kind is :door
      or stuck_axes(wall, opening, [], units).has(axis))
}

// Where the openings would go in one direction, by their ids. Those that are fixed are left out.
fn even_spans(wall: Wall, axis: Axis, moves_kept: Bool, units: Units) -> Map<Int, Span> {
  fixed = wall.openings.filter(opening => is_fixed(wall, opening, axis, moves_kept, units))
  loose = wall.openings.filter(opening => not fixed.has(opening))
  grid = grid_for(wall, axis, fixed.flat_map(opening => marks_of(wall, axis, opening.rect)))
  marks = loose.flat_map(opening => marks_of(wall, axis, opening.rect)).map(mark => mark.at)
  rigid =
    loose.filter(it => it.keeps_size).map(it => between_marks(wall, axis, it.rect.along(axis)))
  moved = even_marks(grid, marks, rigid, units.tape / 2)
  var spans = Map<Int, Span>()
  for i, opening in loose {
    span = opening.rect.along(axis)
    spans[opening.id] = if opening.keeps_size {
      span.shifted(moved[2 * i] - span.from)
    } else {
      Span { from: moved[2 * i], to: moved[2 * i + 1] + setback(wall, axis) }
    }
  }

  spans
}
