// Suggests better places for openings, and better sizes for the wall.
import ./length { Units }
import ./setting_out { pinned_grid, spacing_of }
import ./snap { Snapper }
import ./span { Axis, Rect, Span }
import ./survey { Survey, misfits_of }
import ./wall { Opening, Wall }

const most_suggestions = 3

pub fn rects_besides(wall: Wall, id: Int) -> List<Rect> {
  wall.openings.filter(other => other.id != id).map(other => other.rect)
}

// Other places where the opening would work in whole and half bricks, with the nearest first.
pub fn suggestions(wall: Wall, opening: Opening, units: Units) -> List<Rect> {
  others = rects_besides(wall, opening.id)
  var found = places_among(wall, opening, others, units)

  // If one direction can't be mended, a move has to do some good in the other.
  is_partial = not stuck_axes(wall, opening, others, units).is_empty()
  if is_partial and found.find(opening.rect) is some(present) { found.truncate(present) }
  found.truncate(most_suggestions)
  found.retain(rect => rect != opening.rect)
  found
}

// The directions in which an opening that keeps its size has no place beside the `others`.
pub fn stuck_axes(wall: Wall, opening: Opening, others: [Rect], units: Units) -> List<Axis> {
  if not opening.keeps_size { return [] }
  Axis.all.filter(axis => is_stuck(opening, axis, Snapper(wall, axis, others, units)))
}

fn is_stuck(opening: Opening, axis: Axis, snapper: Snapper) -> Bool {
  if not opening.keeps_size or snapper.accepts(opening.rect) { return false }
  (axis is :up and opening.kind is :door)
    or snapper.places(opening.rect, :both).all(place => place.from < 0)
}

// The directions in which its size is at fault, and no other opening is to blame.
pub fn unworkable_axes(wall: Wall, opening: Opening, units: Units) -> List<Axis> {
  stuck_axes(wall, opening, [], units).filter(axis => {
    is_stuck(opening, axis, Snapper(wall, axis, rects_besides(wall, opening.id), units))
  })
}

// The other openings that work now, and wouldn't if this one were put in that place.
pub fn spoiled_by(survey: Survey, id: Int, place: Rect) -> List<Opening> {
  claim if survey.wall.placed(id, place) is some(moved) {
    if Survey(moved) returns after {
      result == after.misfits().filter(other => other.id != id and survey.fits(other.rect))
    }
  }

  moved = survey.wall.placed(id, place) else return []
  misfits_of(moved).filter(other => other.id != id and survey.fits(other.rect))
}

// The places that work beside the `others`, which may start with the one that the opening has.
// There is one for each position along the wall, at the nearest height that works there.
// A direction in which the opening is stuck is left as it is.
pub fn places_among(wall: Wall, opening: Opening, others: [Rect], units: Units) -> List<Rect> {
  heights = spans_for(wall, opening, :up, Snapper(wall, :up, others, units))
  positions = spans_for(wall, opening, :across, Snapper(wall, :across, others, units))
  positions.filter_map(across => {
    heights
      .map(up => Rect { across, up })
      .first_where(rect => wall.has_room_for(Opening { ..opening, rect }))
  })
}

// Frames come in set sizes, so a new size is only put first if it saves a move of a step or more.
fn spans_for(wall: Wall, opening: Opening, axis: Axis, snapper: Snapper) -> List<Span> {
  span = opening.rect.along(axis)
  step = spacing_of(wall, axis).step
  is_door_head = axis is :up and opening.kind is :door
  if opening.keeps_size and is_door_head or is_stuck(opening, axis, snapper) { return [span] }
  moved = snapper.places(opening.rect, if is_door_head { :far } else { :both })
  if snapper.accepts(opening.rect) {
    return [span] + moved.filter(place => not is_same_step(place.to, span.to, step))
  }

  if is_door_head or opening.keeps_size { return moved }
  resized = snapper.resized_places(opening.rect).filter(place => {
    not moved.any(other => is_same_step(other.from, place.from, step))
  })

  (moved + resized).sorted_by(place => {
    (place.middle() - span.middle()).abs() + if place.size() == span.size() { 0 } else { step }
  })
}

fn is_same_step(a: Int, b: Int, step: Int) -> Bool { 2 * (a - b).abs() < step }

// Sizes on either side of the wall's own, if that's the cause of its cuts. Either the bond doesn't
// meet the wall's end, or meeting it leaves the joints too little slack to fit the openings.
pub fn better_sizes(survey: Survey, axis: Axis) -> List<Int> {
  (wall, laid) = (survey.wall, survey.layout.grid(axis))
  grid = if laid.meets(laid.end) { pinned_grid(wall, axis) } else { laid }
  bay = grid.bays().last() else panic("a wall has a bay")
  if laid.meets(laid.end) {
    has_misfit =
      wall.openings.any(it => not it.is_pinned and survey.meets(it.rect, axis).has(false))
    is_strained = 4 * grid.stretch_of(bay).abs() > grid.spacing.reach(bay.steps()).size()
    if not (has_misfit and is_strained) { return [] }
  }

  smaller = grid.end - (grid.end - bay.from.at) % grid.spacing.step
  [smaller, smaller + grid.spacing.step].filter(size => wall.resized(axis, size) is not none)
}
