// Suggests better places for an opening, and finds what taking each would do to the wall.
import ./length { Units }
import ./places { places_among }
import ./setting_out { between_marks, grid_of }
import ./sides { has_clear_side }
import ./span { Rect }
import ./stuck { stuck_axes }
import ./survey { Survey, count_broken_bays, misfits_of }
import ./wall { Opening, Wall }
import ./width_limit { WidthLimit }

const most_suggestions = 3

// A place, and what taking it would do. `spoils` names the other openings that it would put off the
// bond. `broken_bays` is how many it would leave, and is only counted in broken bond, since no
// other wall has any.
pub data Suggestion { place: Rect, spoils: List<Text>, broken_bays: Int? }

// Other places where the opening would work in whole and half bricks, with the nearest first. Any
// that change its width by more than half a brick go last. With broken bond, those that leave the
// fewest broken bays come before all that.
pub fn suggestions(survey: Survey, opening: Opening, units: Units) -> List<Suggestion> {
  limit = WidthLimit(survey.wall, opening)
  shortlist(survey.wall, opening, units)
    .filter(place => place != opening.rect)
    .map(place => Suggestion {
      place,
      spoils: spoiled_by(survey, opening.id, place).map(other => other.name()),
      broken_bays: count_broken_bays_left(survey.wall, opening.id, place),
    })
    .sorted_by(it => (it.broken_bays else 0, not limit.allows(it.place.across.size())))
}

// The best few places, of which the opening's own may be one. They're chosen before their widths
// count, so a large change of width isn't crowded out.
fn shortlist(wall: Wall, opening: Opening, units: Units) -> List<Rect> {
  others = wall.rects_besides(opening.id)
  var found = places_among(wall, opening, others, units)

  // If one direction can't be mended, a move has to do some good in the other.
  stuck = stuck_axes(wall, opening, others, units)
  if not stuck.is_empty() and found.find(opening.rect) is some(present) { found.truncate(present) }
  if wall.breaks_bond() and not stuck.has(:across) { found = by_broken_bays(wall, opening, found) }
  found.truncate(most_suggestions)
  found
}

// The places that broken bond allows, with those that leave the fewest broken bays first. This sets
// the whole wall out for each, since the bond may then choose afresh between edges that can't all
// be met.
fn by_broken_bays(wall: Wall, opening: Opening, places: [Rect]) -> List<Rect> {
  works = not misfits_of(wall).has(opening)
  present = count_broken_bays(wall)
  places
    .filter_map(place => {
      grid = grid_of(try wall.placed(opening.id, place), :across)
      (marks, count) = (between_marks(wall, :across, place.across), grid.broken_bays().size)
      if works and count > present or not has_clear_side(grid, marks.ends()) { return none }
      (place, count)
    })
    .sorted_by(((_, count)) => count)
    .map(((place, _)) => place)
}

// The other openings that work now, and wouldn't if this one were put in that place.
fn spoiled_by(survey: Survey, id: Int, place: Rect) -> List<Opening> {
  claim if survey.wall.placed(id, place) is some(moved) {
    if Survey(moved) returns after {
      result == after.misfits().filter(other => other.id != id and survey.fits(other.rect))
    }
  }

  moved = survey.wall.placed(id, place) else return []
  misfits_of(moved).filter(other => other.id != id and survey.fits(other.rect))
}

// How many broken bays the wall would have if this opening were put in that place.
fn count_broken_bays_left(wall: Wall, id: Int, place: Rect) -> Int? {
  claim if wall.placed(id, place) is some(moved) {
    if Survey(moved) returns after {
      result == if wall.breaks_bond() { some(after.broken_bays().size) } else { none }
    }
  }

  if not wall.breaks_bond() { return none }
  count_broken_bays(try wall.placed(id, place))
}
