// An opening that keeps its size is stuck in a direction if no move nearby would make it work
// there.
import ./length { Units }
import ./snap { Snapper }
import ./span { Axis, Rect }
import ./wall { Opening, Wall }

// The directions in which an opening that keeps its size has no place beside the `others`.
pub fn stuck_axes(wall: Wall, opening: Opening, others: [Rect], units: Units) -> List<Axis> {
  if not opening.keeps_size { return [] }
  Axis.all.filter(axis => is_stuck(opening, axis, Snapper(wall, axis, others, units)))
}

pub fn is_stuck(opening: Opening, axis: Axis, snapper: Snapper) -> Bool {
  if not opening.keeps_size or snapper.accepts(opening.rect) { return false }
  (axis is :up and opening.kind is :door)
    or snapper.places(opening.rect, :both).all(place => place.from < 0)
}

// The directions in which its size is at fault, and no other opening is to blame.
pub fn unworkable_axes(wall: Wall, opening: Opening, units: Units) -> List<Axis> {
  stuck_axes(wall, opening, [], units).filter(axis => {
    is_stuck(opening, axis, Snapper(wall, axis, wall.rects_besides(opening.id), units))
  })
}
