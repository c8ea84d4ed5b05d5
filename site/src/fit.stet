// Fits all the openings that aren't pinned to the bond at once.
import ./length { Units }
import ./setting_out { between_marks, grid_for, grid_of, marks_of, pinned_grid, setback }
import ./sharing { even_marks }
import ./span { Axis, Rect, Span }
import ./suggest { places_among, rects_besides, stuck_axes }
import ./survey { Survey }
import ./wall { Opening, Wall, has_same_keeps, has_same_openings, keeps_sizes }

// No opening is lost or added, and the same ones are pinned, in the same places. The same ones keep
// their size, and have kept it. The wall's size and the brickwork's rules are as they were.
spec fn moves_only_loose(before: Wall, after: Wall) -> Bool {
  (every opening in before.openings {
    if opening.is_pinned { after.openings.has(opening) }
  })
    and (every opening in after.openings {
      if opening.is_pinned { before.openings.has(opening) }
    })
    and has_same_openings(before, after)
    and has_same_keeps(before, after)
    and keeps_sizes(before, after)
    and (after.length, after.height) == (before.length, before.height)
    and (after.joints, after.brick, after.bond) == (before.joints, before.brick, before.bond)
    and after.allows_broken_bond == before.allows_broken_bond
}

// No width has changed by more than half the brick's length.
spec fn keeps_widths_near(before: Wall, after: Wall) -> Bool {
  before.openings.size == after.openings.size and every i in 0..before.openings.size {
    (was, now) = (before.openings[i].rect.across, after.openings[i].rect.across)
    -before.brick.length <= 2 * ((now.to - now.from) - (was.to - was.from)) <= before.brick.length
  }
}

proof fn in_two_goes(first: Wall, second: Wall, third: Wall) {
  require moves_only_loose(first, second) and moves_only_loose(second, third)
  claim moves_only_loose(first, third)
}

// Gives the wall unchanged if it can't be improved.
pub fn fit_all(wall: Wall, units: Units) -> Wall {
  claim moves_only_loose(wall, result)
  claim keeps_widths_near(wall, result)
  claim identical(result, wall) or faults(result) < faults(wall)

  // Mending one broken bay can make way for mending another.
  var best = fit_once(wall, units)
  while best.breaks_bond() and best != wall {
    next = fit_once(best, units)
    if next == best { break }
    best = next
  }

  best
}

fn fit_once(wall: Wall, units: Units) -> Wall {
  claim moves_only_loose(wall, result)
  claim identical(result, wall) or faults(result) < faults(wall)

  // Moving as little as possible can use up the slack that a later opening needs. Then it takes a
  // fresh start, in which every bay has its fair share.
  spread = spread_evenly(wall, units)
  (gently, afresh) = (settle(wall, units), settle(spread, units))
  proof in_two_goes(wall, spread, afresh)
  best = if faults(afresh) < faults(gently) { afresh } else { gently }
  if faults(best) < faults(wall) { best } else { wall }
}

fn settle(wall: Wall, units: Units) -> Wall {
  claim moves_only_loose(wall, result)

  mend_breaks(fit_in_turn(wall, units), units)
}

// A pinned opening's edge can still be helped, if it's a loose opening that keeps it off the bond.
pub fn may_help(survey: Survey) -> Bool {
  may_mend_a_break(survey) or survey.misfits().any(opening => {
    not opening.is_pinned or Axis.all.any(axis => {
      (laid, unhindered) = (survey.layout.grid(axis), pinned_grid(survey.wall, axis))
      marks_of(survey.wall, axis, opening.rect)
        .any(mark => unhindered.meets(mark.at) and not laid.meets(mark.at))
    })
  })
}

// A stretch between pinned jambs that can't be filled needs one break, wherever that goes. So does
// a frame that keeps a width which can't be filled.
fn may_mend_a_break(survey: Survey) -> Bool {
  (wall, broken) = (survey.wall, survey.broken_bays())
  if broken.is_empty() { return false }
  frames =
    wall.openings.filter(it => it.keeps_size).map(it => between_marks(wall, :across, it.rect))
  grid = pinned_grid(wall, :across)
  grid.bays().any(stretch => {
    inside = broken.filter(bay => bay.overlaps(stretch.span()))
    needed = if grid.is_broken(stretch) { 1 } else { 0 }
    inside.size > needed and inside.any(bay => not frames.has(bay))
  })
}

// With the worst kind first.
fn faults(wall: Wall) -> (Int, Int, Int) {
  survey = Survey(wall)
  (
    survey.tally.awkward + survey.straight_joints.size,
    survey.misfits().size,
    survey.broken_bays().size,
  )
}

// Each opening is fitted round the pinned ones and those before it. Any that work now go first,
// and otherwise those that keep their size, since they have less choice.
fn fit_in_turn(wall: Wall, units: Units) -> Wall {
  claim moves_only_loose(wall, result)

  survey = Survey(wall)
  var fitted = wall, settled = wall.pinned_rects()
  for opening in wall.openings
      .filter(it => not it.is_pinned)
      .sorted_by(it => (not survey.fits(it.rect), not it.keeps_size)) {
    places = places_among(fitted, opening, settled, units)

    // A break can't be judged until the later openings are in, so jambs that work stay for now.
    rect =
      places.first_where(it => it.across == opening.rect.across) else places.first() else continue
    fitted.apply(:place(opening.id, rect)) catch _ { panic("there was room for it") }
    settled.push(rect)
  }

  fitted
}

// Takes the best place for each opening that has a broken bay, beside all the others.
fn mend_breaks(wall: Wall, units: Units) -> Wall {
  claim moves_only_loose(wall, result)

  if not wall.breaks_bond() { return wall }
  var mended = wall, broken = grid_of(wall, :across).broken_bays()
  for opening in wall.openings.filter(it => not it.is_pinned) {
    marks = between_marks(wall, :across, opening.rect)
    if not broken.any(bay => bay.gap_to(marks) <= 0) { continue }
    rect =
      places_among(mended, opening, rects_besides(mended, opening.id), units).first() else continue
    if rect == opening.rect { continue }
    mended.apply(:place(opening.id, rect)) catch _ { panic("there was room for it") }
    broken = grid_of(mended, :across).broken_bays()
  }

  if faults(mended) < faults(wall) { mended } else { wall }
}

// Moves every loose edge to its nearest step of the bond. The openings that keep their size go
// first, and the others are then spread round them.
fn spread_evenly(wall: Wall, units: Units) -> Wall {
  claim moves_only_loose(wall, result)

  spread_some(spread_some(wall, true, units), false, units)
}

fn spread_some(wall: Wall, moves_kept: Bool, units: Units) -> Wall {
  claim moves_only_loose(wall, result)

  across = even_spans(wall, :across, moves_kept, units)

  // A broken bay is no reason to disturb sills and heads that all work.
  keeps_levels = wall.breaks_bond() and meets_every_level(wall)
  up = if keeps_levels { Map<Int, Span>() } else { even_spans(wall, :up, moves_kept, units) }
  var spread = wall
  for opening in wall.openings {
    if opening.is_pinned or opening.keeps_size != moves_kept { continue }
    rect = Rect {
      across: across.get(opening.id) else opening.rect.across,
      up: up.get(opening.id) else opening.rect.up,
    }

    // One that has no room there is left for `fit_in_turn`.
    spread.apply(:place(opening.id, rect)) catch _ { continue }
  }

  spread
}

fn meets_every_level(wall: Wall) -> Bool {
  grid = grid_of(wall, :up)
  wall.openings.all(it => marks_of(wall, :up, it.rect).all(mark => grid.meets(mark.at)))
}

fn is_fixed(wall: Wall, opening: Opening, axis: Axis, moves_kept: Bool, units: Units) -> Bool {
  if opening.is_pinned { return true }
  opening.keeps_size
    and (not moves_kept
      or axis is :up and opening.kind is :door
      or stuck_axes(wall, opening, [], units).has(axis))
}

// Where the openings would go in one direction, by their ids. Those that are fixed are left out.
fn even_spans(wall: Wall, axis: Axis, moves_kept: Bool, units: Units) -> Map<Int, Span> {
  fixed = wall.openings.filter(opening => is_fixed(wall, opening, axis, moves_kept, units))
  loose = wall.openings.filter(opening => not fixed.has(opening))
  grid = grid_for(wall, axis, fixed.flat_map(opening => marks_of(wall, axis, opening.rect)))
  marks = loose.flat_map(opening => marks_of(wall, axis, opening.rect)).map(mark => mark.at)
  rigid = loose.filter(it => it.keeps_size).map(it => between_marks(wall, axis, it.rect))
  moved = even_marks(grid, marks, rigid, units.tape / 2)
  var spans = Map<Int, Span>()
  for i, opening in loose {
    span = opening.rect.along(axis)
    spans[opening.id] = if opening.keeps_size {
      span.shifted(moved[2 * i] - span.from)
    } else {
      Span { from: moved[2 * i], to: moved[2 * i + 1] + setback(wall, axis) }
    }
  }

  spans
}
