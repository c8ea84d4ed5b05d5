// Suggests better places for openings, and better sizes for the wall.
import ./fitting { near_widths }
import ./grid { Grid }
import ./length { Units }
import ./setting_out { between_marks, grid_of, pinned_grid, spacing_of }
import ./sides { has_clear_side }
import ./snap { Snapper }
import ./span { Axis, Rect, Span }
import ./survey { Survey, count_broken_bays, misfits_of }
import ./wall { Opening, Wall }

const most_suggestions = 3

pub fn rects_besides(wall: Wall, id: Int) -> List<Rect> {
  wall.openings.filter(other => other.id != id).map(other => other.rect)
}

// Other places where the opening would work in whole and half bricks, with the nearest first. Any
// that change its width by more than half a brick go last. With broken bond, those that leave the
// fewest broken bays come before all that.
pub fn suggestions(wall: Wall, opening: Opening, units: Units) -> List<Rect> {
  others = rects_besides(wall, opening.id)
  var found = places_among(wall, opening, others, units)

  // If one direction can't be mended, a move has to do some good in the other.
  stuck = stuck_axes(wall, opening, others, units)
  if not stuck.is_empty() and found.find(opening.rect) is some(present) { found.truncate(present) }
  var offers = if wall.breaks_bond() and not stuck.has(:across) {
    by_broken_bays(wall, opening, found)
  } else {
    found.map(place => (place, 0))
  }

  // They're chosen before their widths count, so a large change of width isn't crowded out.
  offers.truncate(most_suggestions)
  near = near_widths(wall, opening)
  offers
    .sorted_by(((place, broken)) => (broken, not near.includes(place.across.size())))
    .map(it => it.0)
    .filter(place => place != opening.rect)
}

// Each place comes with the broken bays that it leaves. This sets the whole wall out for each,
// since the bond may then choose afresh between edges that can't all be met.
fn by_broken_bays(wall: Wall, opening: Opening, places: [Rect]) -> List<(Rect, Int)> {
  works = not misfits_of(wall).has(opening)
  present = count_broken_bays(wall)
  places
    .filter_map(place => {
      grid = grid_of(try wall.placed(opening.id, place), :across)
      (marks, count) = (between_marks(wall, :across, place), grid.broken_bays().size)
      if works and count > present or not has_clear_side(grid, [marks.from, marks.to]) {
        return none
      }

      (place, count)
    })
    .sorted_by(it => it.1)
}

// The directions in which an opening that keeps its size has no place beside the `others`.
pub fn stuck_axes(wall: Wall, opening: Opening, others: [Rect], units: Units) -> List<Axis> {
  if not opening.keeps_size { return [] }
  Axis.all.filter(axis => is_stuck(opening, axis, Snapper(wall, axis, others, units)))
}

fn is_stuck(opening: Opening, axis: Axis, snapper: Snapper) -> Bool {
  if not opening.keeps_size or snapper.accepts(opening.rect) { return false }
  (axis is :up and opening.kind is :door)
    or snapper.places(opening.rect, :both).all(place => place.from < 0)
}

// The directions in which its size is at fault, and no other opening is to blame.
pub fn unworkable_axes(wall: Wall, opening: Opening, units: Units) -> List<Axis> {
  stuck_axes(wall, opening, [], units).filter(axis => {
    is_stuck(opening, axis, Snapper(wall, axis, rects_besides(wall, opening.id), units))
  })
}

// The other openings that work now, and wouldn't if this one were put in that place.
pub fn spoiled_by(survey: Survey, id: Int, place: Rect) -> List<Opening> {
  claim if survey.wall.placed(id, place) is some(moved) {
    if Survey(moved) returns after {
      result == after.misfits().filter(other => other.id != id and survey.fits(other.rect))
    }
  }

  moved = survey.wall.placed(id, place) else return []
  misfits_of(moved).filter(other => other.id != id and survey.fits(other.rect))
}

// How many broken bays the wall would have if this opening were put in that place.
pub fn count_broken_bays_left(wall: Wall, id: Int, place: Rect) -> Int? {
  claim if wall.placed(id, place) is some(moved) {
    if Survey(moved) returns after {
      result == if wall.breaks_bond() { some(after.broken_bays().size) } else { none }
    }
  }

  if not wall.breaks_bond() { return none }
  count_broken_bays(try wall.placed(id, place))
}

// The places that work beside the `others`, which may start with the one that the opening has.
// There is one for each position along the wall, at the nearest height that works there.
// A direction in which the opening is stuck is left as it is.
// If `widths` are given, it's only resized to one of them.
pub fn places_among(
  wall: Wall,
  opening: Opening,
  others: [Rect],
  units: Units,
  widths: Span? = none,
) -> List<Rect> {
  heights = spans_for(wall, opening, :up, Snapper(wall, :up, others, units), none)
  positions = spans_for(wall, opening, :across, Snapper(wall, :across, others, units), widths)
  positions.filter_map(across => {
    heights
      .map(up => Rect { across, up })
      .first_where(rect => wall.has_room_for(Opening { ..opening, rect }))
  })
}

// Frames come in set sizes, so a new size is only put first if it saves a move of a step or more.
fn spans_for(
  wall: Wall,
  opening: Opening,
  axis: Axis,
  snapper: Snapper,
  sizes: Span?,
) -> List<Span> {
  span = opening.rect.along(axis)
  step = spacing_of(wall, axis).step
  is_door_head = axis is :up and opening.kind is :door
  if opening.keeps_size and is_door_head or is_stuck(opening, axis, snapper) { return [span] }
  if axis is :across and wall.breaks_bond() {
    return broken_spans_for(opening, snapper, step, sizes)
  }

  moved = snapper.places(opening.rect, if is_door_head { :far } else { :both })
  if snapper.accepts(opening.rect) {
    return [span] + moved.filter(place => not is_same_step(place.to, span.to, step))
  }

  if is_door_head or opening.keeps_size { return moved }
  resized = snapper.resized_places(opening.rect, sizes).filter(place => {
    not moved.any(other => is_same_step(other.from, place.from, step))
  })

  (moved + resized).sorted_by(place => upset(span, place, step))
}

fn upset(span: Span, place: Span, step: Int) -> Int {
  (place.middle() - span.middle()).abs() + if place.size() == span.size() { 0 } else { step }
}

// A width that works is only changed to save a break.
fn broken_spans_for(opening: Opening, snapper: Snapper, step: Int, sizes: Span?) -> List<Span> {
  (span, present) = (opening.rect.across, snapper.breaks_at(opening.rect.across))
  var places = [span] + snapper.places(opening.rect, :both) + snapper.places_in_line(opening.rect)
  if not opening.keeps_size { places.append(snapper.resized_places(opening.rect, sizes)) }
  ranked = places
    .filter_map(place => (try snapper.breaks_at(place), upset(span, place, step), place))
    .sorted_by(it => (it.0, it.1))

  var spans = List<Span>()
  for (breaks, _, place) in ranked {
    is_resized = place.size() != span.size()
    if is_resized and present is some(most) and breaks >= most { continue }
    is_repeat = spans.any(other => {
      other == place
        or place != span
          and is_same_step(other.from, place.from, step)
          and (is_resized or other.size() == place.size() and snapper.suit_same_side(other, place))
    })

    if not is_repeat { spans.push(place) }
  }

  spans
}

fn is_same_step(a: Int, b: Int, step: Int) -> Bool { 2 * (a - b).abs() < step }

// Sizes on either side of the wall's own, if that's the cause of its cuts. Either the bond doesn't
// meet the wall's end, or meeting it leaves the joints too little slack to fit the openings.
// With broken bond, it's only a length that leaves fewer broken bays.
pub fn better_sizes(survey: Survey, axis: Axis) -> List<Int> {
  (wall, laid) = (survey.wall, survey.layout.grid(axis))
  if axis is :across and wall.breaks_bond() {
    return whole_step_ends(laid).filter(length => {
      wall.resized(axis, length) is some(other)
        and count_broken_bays(other) < survey.broken_bays().size
    })
  }

  grid = if laid.meets(laid.end) { pinned_grid(wall, axis) } else { laid }
  bay = grid.bays().last() else panic("a wall has a bay")
  if laid.meets(laid.end) {
    has_misfit =
      wall.openings.any(it => not it.is_pinned and survey.meets(it.rect, axis).has(false))
    is_strained = 4 * grid.stretch_of(bay).abs() > grid.spacing.reach(bay.steps()).size()
    if not (has_misfit and is_strained) { return [] }
  }

  whole_step_ends(grid).filter(size => wall.resized(axis, size) is not none)
}

// The ends on either side of the grid's own that would make its last bay a whole number of steps.
fn whole_step_ends(grid: Grid) -> List<Int> {
  bay = grid.bays().last() else panic("a wall has a bay")
  smaller = grid.end - (grid.end - bay.from.at) % grid.spacing.step
  [smaller, smaller + grid.spacing.step]
}
