// The passes that Fit makes over a wall, one opening at a time. fit.stet puts them in order.
import ./faults { faults }
import ./fit_rules { Fitting }
import ./length { Units }
import ./places { places_among }
import ./setting_out { between_marks, grid_of }
import ./span { Rect }
import ./survey { Survey, misfits_of }
import ./wall { Opening }

// Each opening is fitted round the pinned ones and those before it. Any that work now go first,
// and otherwise those that keep their size, since they have less choice.
pub fn place_in_turn(start: Fitting, units: Units) -> Fitting {
  claim identical(result.drawn, start.drawn)

  survey = Survey(start.wall)
  var fitted = start, settled = Set<Int>()
  for id in start.wall.openings
      .filter(it => not it.is_pinned)
      .sorted_by(it => (not survey.fits(it.rect), not it.keeps_size))
      .map(it => it.id) {
    opening = fitted.opening(id)
    others =
      fitted.wall.openings.filter(it => it.is_pinned or settled.has(it.id)).map(it => it.rect)
    places = places_among(fitted.wall, opening, others, units, fitted.width_limit(id))

    // A break can't be judged until the later openings are in, so jambs that work stay for now.
    if fitted.place_first(id, places.sorted_by(it => it.across != opening.rect.across)) {
      settled.add(id)
    }
  }

  fitted
}

// An opening that mayn't have the nearest place that works can still go partway there.
pub fn mend_partway(start: Fitting, units: Units) -> Fitting {
  claim identical(result.drawn, start.drawn)

  misfits = misfits_of(start.wall).filter(it => not it.is_pinned)
  others = start.wall.openings.filter(it => not misfits.has(it)).map(it => it.rect)
  var mended = start
  for id in misfits.map(it => it.id) {
    opening = mended.opening(id)
    nearest = places_among(mended.wall, opening, others, units).first() else continue
    if mended.with_place(id, nearest) is not none { continue }

    // Partway there, a width that it may have can come within reach.
    steps = partway(opening.rect, nearest)
    beyond = steps.filter_map(rect => {
      places_among(mended.wall, Opening { ..opening, rect }, others, units, mended.width_limit(id))
        .first()
    })

    tried = (steps + beyond).filter_map(rect => mended.with_place(id, rect))
    mended = ([copy mended] + tried).min_by(it => faults(it.wall)) else panic("it can stay")
  }

  mended
}

// Places with the sill and head of `to`, and either of its jambs or neither, but the width of
// `from`. The shortest move is first.
fn partway(from: Rect, to: Rect) -> List<Rect> {
  [0, to.across.from - from.across.from, to.across.to - from.across.to]
    .sorted_by(by => by.abs())
    .map(by => Rect { ..to, across: from.across.shifted(by) })
}

// Takes the best place for each opening that has a broken bay, beside all the others.
pub fn mend_breaks(start: Fitting, units: Units) -> Fitting {
  claim identical(result.drawn, start.drawn)

  wall = start.wall
  if not wall.breaks_bond() { return start }
  var mended = start, broken = grid_of(wall, :across).broken_bays()
  for id in wall.openings.filter(it => not it.is_pinned).map(it => it.id) {
    opening = mended.opening(id)
    marks = between_marks(wall, :across, opening.rect.across)
    if not broken.any(bay => bay.gap_to(marks) <= 0) { continue }
    places =
      places_among(mended.wall, opening, mended.rects_apart_from(id), units, mended.width_limit(id))
    if mended.place_first(id, places) and mended.opening(id) != opening {
      broken = grid_of(mended.wall, :across).broken_bays()
    }
  }

  if faults(mended.wall) < faults(wall) { mended } else { start }
}
