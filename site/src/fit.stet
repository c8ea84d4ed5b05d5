// Fits all the openings that aren't pinned to the bond at once.
import ./grid { Bay, Grid }
import ./length { Units, round_to }
import ./setting_out { marks_of, pinned_grid, setback }
import ./span { Axis, Rect, Span }
import ./suggest { places_among }
import ./survey { Survey }
import ./wall { Wall, has_same_openings }

// No opening is lost or added, and the same ones are pinned, in the same places. The wall's size
// and the brickwork's rules are as they were.
spec fn moves_only_loose(before: Wall, after: Wall) -> Bool {
  (every opening in before.openings {
    if opening.is_pinned { after.openings.has(opening) }
  })
    and (every opening in after.openings {
      if opening.is_pinned { before.openings.has(opening) }
    })
    and has_same_openings(before, after)
    and (after.length, after.height) == (before.length, before.height)
    and (after.joints, after.brick, after.bond) == (before.joints, before.brick, before.bond)
}

// Gives the wall unchanged if it can't be improved.
pub fn fit_all(wall: Wall, units: Units) -> Wall {
  claim moves_only_loose(wall, result)

  // Moving as little as possible can use up the slack that a later opening needs. Then it takes a
  // fresh start, in which every bay has its fair share.
  gently = fit_in_turn(wall, units)
  afresh = fit_in_turn(spread_evenly(wall, units), units)
  best = if faults(afresh) < faults(gently) { afresh } else { gently }
  if faults(best) < faults(wall) { best } else { wall }
}

// A pinned opening's edge can still be helped, if it's a loose opening that keeps it off the bond.
pub fn may_help(survey: Survey) -> Bool {
  survey.misfits().any(opening => {
    not opening.is_pinned or Axis.all.any(axis => {
      (laid, unhindered) = (survey.layout.grid(axis), pinned_grid(survey.wall, axis))
      marks_of(survey.wall, axis, opening.rect)
        .any(mark => unhindered.meets(mark.at) and not laid.meets(mark.at))
    })
  })
}

fn faults(wall: Wall) -> (Int, Int) {
  survey = Survey(wall)
  (survey.tally.awkward + survey.straight_joints.size, survey.misfits().size)
}

// Each opening is fitted round the pinned ones and those before it. Any that work now go first.
fn fit_in_turn(wall: Wall, units: Units) -> Wall {
  claim moves_only_loose(wall, result)

  survey = Survey(wall)
  var fitted = wall, settled = wall.pinned_rects()
  for opening in wall.openings
      .filter(it => not it.is_pinned)
      .sorted_by(it => not survey.fits(it.rect)) {
    places = places_among(fitted, opening, settled, units)
    rect = places.first() else continue
    fitted.apply(:place(opening.id, rect)) catch _ { panic("there was room for it") }
    settled.push(rect)
  }

  fitted
}

// Moves every loose edge to its nearest step of the bond.
fn spread_evenly(wall: Wall, units: Units) -> Wall {
  claim moves_only_loose(wall, result)

  loose = wall.openings.filter(opening => not opening.is_pinned)
  rects = loose.map(opening => opening.rect)
  (across, up) = (even_spans(wall, :across, rects, units), even_spans(wall, :up, rects, units))
  var spread = wall
  for i, opening in loose {
    // One that has no room there is left for `fit_in_turn`.
    spread.apply(:place(opening.id, Rect { across: across[i], up: up[i] })) catch _ { continue }
  }

  spread
}

fn even_spans(wall: Wall, axis: Axis, rects: [Rect], units: Units) -> List<Span> {
  grid = pinned_grid(wall, axis)
  marks = rects.flat_map(rect => marks_of(wall, axis, rect)).map(mark => mark.at)
  moved = marks.map(at => even_mark(grid, at, marks, units.tape / 2))
  List.filled_by(rects.size, i => Span {
    from: moved[2 * i],
    to: moved[2 * i + 1] + setback(wall, axis),
  })
}

// The marks divide a bay into parts, which share its stretch by how many joints each has.
fn even_mark(grid: Grid, at: Int, marks: [Int], precision: Int) -> Int {
  bay = grid.bays().first_where(it => at <= it.to.at) else panic("a mark is inside the wall")
  inside = marks.filter(other => bay.from.at < other < bay.to.at)
  steps = (inside.map(other => nearest_step(bay, other)) + [bay.steps()]).sorted()
  var joints_before = 0, joints = 0, last = 0
  for step in steps {
    joints += grid.spacing.joints_in(step - last)
    if step <= nearest_step(bay, at) { joints_before = joints }
    last = step
  }

  stretch = if joints == 0 { 0 } else { grid.stretch_of(bay) * joints_before / joints }
  bay.from.at + nearest_step(bay, at) * grid.spacing.step + round_to(stretch, precision)
}

fn nearest_step(bay: Bay, at: Int) -> Int {
  length = bay.to.at - bay.from.at
  round_to((at - bay.from.at) * bay.steps(), length) / length
}
