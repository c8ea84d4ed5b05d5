// Fits all the openings that aren't pinned to the bond at once.
import ./fitting { Fitting, keeps_in_line, keeps_widths_near, moves_only_loose }
import ./length { Units }
import ./places { places_among }
import ./setting_out { between_marks, grid_for, grid_of, marks_of, pinned_grid, setback }
import ./sharing { even_marks }
import ./span { Axis, Rect, Span }
import ./stuck { stuck_axes }
import ./survey { Survey, misfits_of }
import ./wall { Opening, Wall }

// Gives the wall unchanged if it can't be improved.
pub fn fit_all(wall: Wall, units: Units) -> Wall {
  claim moves_only_loose(wall, result)
  claim keeps_widths_near(wall, result)
  claim keeps_in_line(wall, result)
  claim identical(result, wall) or faults(result) < faults(wall)

  fit_fully(Fitting(wall), units).wall
}

fn fit_fully(start: Fitting, units: Units) -> Fitting {
  claim identical(result.drawn, start.drawn)
  claim identical(result.wall, start.wall) or faults(result.wall) < faults(start.wall)

  // Mending one broken bay can make way for mending another.
  var best = fit_once(start, units)
  while best.wall.breaks_bond() and best.wall != start.wall {
    next = fit_once(best, units)
    if next.wall == best.wall { break }
    best = next
  }

  best
}

fn fit_once(start: Fitting, units: Units) -> Fitting {
  claim identical(result.drawn, start.drawn)
  claim identical(result.wall, start.wall) or faults(result.wall) < faults(start.wall)

  // Moving as little as possible can use up the slack that a later opening needs. Then it takes a
  // fresh start, in which every bay has its fair share.
  (gently, afresh) = (settle(start, units), settle(spread_evenly(start, units), units))
  best = if faults(afresh.wall) < faults(gently.wall) { afresh } else { gently }
  if faults(best.wall) < faults(start.wall) { best } else { start }
}

fn settle(start: Fitting, units: Units) -> Fitting {
  claim identical(result.drawn, start.drawn)

  mend_breaks(mend_partway(fit_in_turn(start, units), units), units)
}

// A pinned opening's edge can still be helped, if it's a loose opening that keeps it off the bond.
pub fn may_help(survey: Survey) -> Bool {
  may_mend_a_break(survey) or survey.misfits().any(opening => {
    not opening.is_pinned or Axis.all.any(axis => {
      (laid, unhindered) = (survey.layout.grid(axis), pinned_grid(survey.wall, axis))
      marks_of(survey.wall, axis, opening.rect)
        .any(mark => unhindered.meets(mark.at) and not laid.meets(mark.at))
    })
  })
}

// A stretch between pinned jambs that can't be filled needs one break, wherever that goes. So does
// a frame that keeps a width which can't be filled.
fn may_mend_a_break(survey: Survey) -> Bool {
  (wall, broken) = (survey.wall, survey.broken_bays())
  if broken.is_empty() { return false }
  frames = wall.openings
    .filter(it => it.keeps_size)
    .map(it => between_marks(wall, :across, it.rect.across))
  grid = pinned_grid(wall, :across)
  grid.bays().any(stretch => {
    inside = broken.filter(bay => bay.overlaps(stretch.span()))
    needed = if grid.is_broken(stretch) { 1 } else { 0 }
    inside.size > needed and inside.any(bay => not frames.has(bay))
  })
}

// With the worst kind first.
fn faults(wall: Wall) -> (Int, Int, Int) {
  survey = Survey(wall)
  (
    survey.tally.awkward + survey.straight_joints.size,
    survey.misfits().size,
    survey.broken_bays().size,
  )
}

// Each opening is fitted round the pinned ones and those before it. Any that work now go first,
// and otherwise those that keep their size, since they have less choice.
fn fit_in_turn(start: Fitting, units: Units) -> Fitting {
  claim identical(result.drawn, start.drawn)

  survey = Survey(start.wall)
  var fitted = start, settled = Set<Int>()
  for id in start.wall.openings
      .filter(it => not it.is_pinned)
      .sorted_by(it => (not survey.fits(it.rect), not it.keeps_size))
      .map(it => it.id) {
    opening = fitted.opening(id)
    others =
      fitted.wall.openings.filter(it => it.is_pinned or settled.has(it.id)).map(it => it.rect)
    places = places_among(fitted.wall, opening, others, units, fitted.width_limit(id))

    // A break can't be judged until the later openings are in, so jambs that work stay for now.
    if fitted.place_first(id, places.sorted_by(it => it.across != opening.rect.across)) {
      settled.add(id)
    }
  }

  fitted
}

// An opening that mayn't have the nearest place that works can still go partway there.
fn mend_partway(start: Fitting, units: Units) -> Fitting {
  claim identical(result.drawn, start.drawn)

  misfits = misfits_of(start.wall).filter(it => not it.is_pinned)
  others = start.wall.openings.filter(it => not misfits.has(it)).map(it => it.rect)
  var mended = start
  for id in misfits.map(it => it.id) {
    opening = mended.opening(id)
    nearest = places_among(mended.wall, opening, others, units).first() else continue
    if mended.with_place(id, nearest) is not none { continue }

    // Partway there, a width that it may have can come within reach.
    steps = partway(opening.rect, nearest)
    beyond = steps.filter_map(rect => {
      places_among(mended.wall, Opening { ..opening, rect }, others, units, mended.width_limit(id))
        .first()
    })

    tried = (steps + beyond).filter_map(rect => mended.with_place(id, rect))
    mended = ([copy mended] + tried).min_by(it => faults(it.wall)) else panic("it can stay")
  }

  mended
}

// Places with the sill and head of `to`, and either of its jambs or neither, but the width of
// `from`. The shortest move is first.
fn partway(from: Rect, to: Rect) -> List<Rect> {
  [0, to.across.from - from.across.from, to.across.to - from.across.to]
    .sorted_by(by => by.abs())
    .map(by => Rect { ..to, across: from.across.shifted(by) })
}

// Takes the best place for each opening that has a broken bay, beside all the others.
fn mend_breaks(start: Fitting, units: Units) -> Fitting {
  claim identical(result.drawn, start.drawn)

  wall = start.wall
  if not wall.breaks_bond() { return start }
  var mended = start, broken = grid_of(wall, :across).broken_bays()
  for id in wall.openings.filter(it => not it.is_pinned).map(it => it.id) {
    opening = mended.opening(id)
    marks = between_marks(wall, :across, opening.rect.across)
    if not broken.any(bay => bay.gap_to(marks) <= 0) { continue }
    places =
      places_among(mended.wall, opening, mended.rects_apart_from(id), units, mended.width_limit(id))
    if mended.place_first(id, places) and mended.opening(id) != opening {
      broken = grid_of(mended.wall, :across).broken_bays()
    }
  }

  if faults(mended.wall) < faults(wall) { mended } else { start }
}

// Moves every loose edge to its nearest step of the bond. The openings that keep their size go
// first, and the others are then spread round them.
fn spread_evenly(start: Fitting, units: Units) -> Fitting {
  claim identical(result.drawn, start.drawn)

  spread_some(spread_some(start, true, units), false, units)
}

fn spread_some(start: Fitting, moves_kept: Bool, units: Units) -> Fitting {
  claim identical(result.drawn, start.drawn)

  wall = start.wall
  across = even_spans(wall, :across, moves_kept, units)

  // A broken bay is no reason to disturb sills and heads that all work.
  keeps_levels = wall.breaks_bond() and meets_every_level(wall)
  up = if keeps_levels { Map<Int, Span>() } else { even_spans(wall, :up, moves_kept, units) }
  var spread = start
  for opening in wall.openings {
    if opening.is_pinned or opening.keeps_size != moves_kept { continue }
    rect = Rect {
      across: across.get(opening.id) else opening.rect.across,
      up: up.get(opening.id) else opening.rect.up,
    }

    // One that can't go there is left for `fit_in_turn`.
    spread.place(opening.id, rect)
  }

  spread
}

fn meets_every_level(wall: Wall) -> Bool {
  grid = grid_of(wall, :up)
  wall.openings.all(it => marks_of(wall, :up, it.rect).all(mark => grid.meets(mark.at)))
}

fn is_fixed(wall: Wall, opening: Opening, axis: Axis, moves_kept: Bool, units: Units) -> Bool {
  if opening.is_pinned { return true }
  opening.keeps_size
    and (not moves_kept
      or axis is :up and opening.kind is :door
      or stuck_axes(wall, opening, [], units).has(axis))
}

// Where the openings would go in one direction, by their ids. Those that are fixed are left out.
fn even_spans(wall: Wall, axis: Axis, moves_kept: Bool, units: Units) -> Map<Int, Span> {
  fixed = wall.openings.filter(opening => is_fixed(wall, opening, axis, moves_kept, units))
  loose = wall.openings.filter(opening => not fixed.has(opening))
  grid = grid_for(wall, axis, fixed.flat_map(opening => marks_of(wall, axis, opening.rect)))
  marks = loose.flat_map(opening => marks_of(wall, axis, opening.rect)).map(mark => mark.at)
  rigid =
    loose.filter(it => it.keeps_size).map(it => between_marks(wall, axis, it.rect.along(axis)))
  moved = even_marks(grid, marks, rigid, units.tape / 2)
  var spans = Map<Int, Span>()
  for i, opening in loose {
    span = opening.rect.along(axis)
    spans[opening.id] = if opening.keeps_size {
      span.shifted(moved[2 * i] - span.from)
    } else {
      Span { from: moved[2 * i], to: moved[2 * i + 1] + setback(wall, axis) }
    }
  }

  spans
}
