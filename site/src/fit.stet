// Fits all the openings that aren't pinned to the bond at once.
import ./grid { Bay, Grid, Station }
import ./length { Units, round_to }
import ./setting_out { between_marks, grid_for, marks_of, pinned_grid, setback }
import ./span { Axis, Rect, Span }
import ./suggest { places_among, stuck_axes }
import ./survey { Survey }
import ./wall { Opening, Wall, has_same_keeps, has_same_openings, keeps_sizes }

// No opening is lost or added, and the same ones are pinned, in the same places. The same ones keep
// their size, and have kept it. The wall's size and the brickwork's rules are as they were.
spec fn moves_only_loose(before: Wall, after: Wall) -> Bool {
  (every opening in before.openings {
    if opening.is_pinned { after.openings.has(opening) }
  })
    and (every opening in after.openings {
      if opening.is_pinned { before.openings.has(opening) }
    })
    and has_same_openings(before, after)
    and has_same_keeps(before, after)
    and keeps_sizes(before, after)
    and (after.length, after.height) == (before.length, before.height)
    and (after.joints, after.brick, after.bond) == (before.joints, before.brick, before.bond)
    and after.allows_broken_bond == before.allows_broken_bond
}

// Gives the wall unchanged if it can't be improved.
pub fn fit_all(wall: Wall, units: Units) -> Wall {
  claim moves_only_loose(wall, result)

  // Moving as little as possible can use up the slack that a later opening needs. Then it takes a
  // fresh start, in which every bay has its fair share.
  gently = fit_in_turn(wall, units)
  afresh = fit_in_turn(spread_evenly(wall, units), units)
  best = if faults(afresh) < faults(gently) { afresh } else { gently }
  if faults(best) < faults(wall) { best } else { wall }
}

// A pinned opening's edge can still be helped, if it's a loose opening that keeps it off the bond.
pub fn may_help(survey: Survey) -> Bool {
  survey.misfits().any(opening => {
    not opening.is_pinned or Axis.all.any(axis => {
      (laid, unhindered) = (survey.layout.grid(axis), pinned_grid(survey.wall, axis))
      marks_of(survey.wall, axis, opening.rect)
        .any(mark => unhindered.meets(mark.at) and not laid.meets(mark.at))
    })
  })
}

fn faults(wall: Wall) -> (Int, Int) {
  survey = Survey(wall)
  (survey.tally.awkward + survey.straight_joints.size, survey.misfits().size)
}

// Each opening is fitted round the pinned ones and those before it. Any that work now go first,
// and otherwise those that keep their size, since they have less choice.
fn fit_in_turn(wall: Wall, units: Units) -> Wall {
  claim moves_only_loose(wall, result)

  survey = Survey(wall)
  var fitted = wall, settled = wall.pinned_rects()
  for opening in wall.openings
      .filter(it => not it.is_pinned)
      .sorted_by(it => (not survey.fits(it.rect), not it.keeps_size)) {
    places = places_among(fitted, opening, settled, units)
    rect = places.first() else continue
    fitted.apply(:place(opening.id, rect)) catch _ { panic("there was room for it") }
    settled.push(rect)
  }

  fitted
}

// Moves every loose edge to its nearest step of the bond. The openings that keep their size go
// first, and the others are then spread round them.
fn spread_evenly(wall: Wall, units: Units) -> Wall {
  claim moves_only_loose(wall, result)

  spread_some(spread_some(wall, true, units), false, units)
}

fn spread_some(wall: Wall, moves_kept: Bool, units: Units) -> Wall {
  claim moves_only_loose(wall, result)

  across = even_spans(wall, :across, moves_kept, units)
  up = even_spans(wall, :up, moves_kept, units)
  var spread = wall
  for opening in wall.openings {
    if opening.is_pinned or opening.keeps_size != moves_kept { continue }
    rect = Rect {
      across: across.get(opening.id) else opening.rect.across,
      up: up.get(opening.id) else opening.rect.up,
    }

    // One that has no room there is left for `fit_in_turn`.
    spread.apply(:place(opening.id, rect)) catch _ { continue }
  }

  spread
}

fn is_fixed(wall: Wall, opening: Opening, axis: Axis, moves_kept: Bool, units: Units) -> Bool {
  if opening.is_pinned { return true }
  opening.keeps_size
    and (not moves_kept
      or axis is :up and opening.kind is :door
      or stuck_axes(wall, opening, [], units).has(axis))
}

// Where the openings would go in one direction, by their ids. Those that are fixed are left out.
fn even_spans(wall: Wall, axis: Axis, moves_kept: Bool, units: Units) -> Map<Int, Span> {
  fixed = wall.openings.filter(opening => is_fixed(wall, opening, axis, moves_kept, units))
  loose = wall.openings.filter(opening => not fixed.has(opening))
  grid = grid_for(wall, axis, fixed.flat_map(opening => marks_of(wall, axis, opening.rect)))
  marks = loose.flat_map(opening => marks_of(wall, axis, opening.rect)).map(mark => mark.at)
  rigid = loose.filter(it => it.keeps_size).map(it => between_marks(wall, axis, it.rect))
  moved = even_marks(grid, marks, rigid, units.tape / 2)
  var spans = Map<Int, Span>()
  for i, opening in loose {
    span = opening.rect.along(axis)
    spans[opening.id] = if opening.keeps_size {
      span.shifted(moved[2 * i] - span.from)
    } else {
      Span { from: moved[2 * i], to: moved[2 * i + 1] + setback(wall, axis) }
    }
  }

  spans
}

// The `rigid` spans can't give, so each bay is shared out as if they'd been closed up.
fn even_marks(grid: Grid, marks: [Int], rigid: [Span], precision: Int) -> List<Int> {
  bays = grid.bays()
  free = Span { from: bays[0].from.at, to: bays[bays.size - 1].to.at }.without(rigid)
  closed = marks.map(at => length_before(at, free))
  List.filled_by(marks.size, i => {
    bay = bays.first_where(it => marks[i] <= it.to.at) else panic("a mark is inside the wall")
    (from, to) = (length_before(bay.from.at, free), length_before(bay.to.at, free))
    step = grid.spacing.step
    steps = grid.spacing.steps_in(to - from) else round_to(to - from, step) / step
    shorter = Bay { from: Station { at: from, steps: 0 }, to: Station { at: to, steps } }
    if from == to { return marks[i] }
    marks[i] + even_mark(grid, shorter, closed[i], closed, precision) - closed[i]
  })
}

fn length_before(at: Int, parts: [Span]) -> Int {
  parts.sum(part => at.clamp(part.from, part.to) - part.from)
}

// The marks divide a bay into parts, which share its stretch by how many joints each has.
fn even_mark(grid: Grid, bay: Bay, at: Int, marks: [Int], precision: Int) -> Int {
  inside = marks.filter(other => bay.from.at < other < bay.to.at)
  steps = (inside.map(other => nearest_step(bay, other)) + [bay.steps()]).sorted()
  var joints_before = 0, joints = 0, last = 0
  for step in steps {
    joints += grid.spacing.joints_in(step - last)
    if step <= nearest_step(bay, at) { joints_before = joints }
    last = step
  }

  stretch = if joints == 0 { 0 } else { grid.stretch_of(bay) * joints_before / joints }
  bay.from.at + nearest_step(bay, at) * grid.spacing.step + round_to(stretch, precision)
}

fn nearest_step(bay: Bay, at: Int) -> Int {
  length = bay.to.at - bay.from.at
  round_to((at - bay.from.at) * bay.steps(), length) / length
}
