// Suggests better places for an opening, and finds what taking each would do to the wall.
import ./length { Units }
import ./places { places_among }
import ./setting_out { between_marks, grid_of }
import ./sides { has_clear_side }
import ./span { Rect }
import ./stuck { stuck_axes }
import ./survey { Survey, count_broken_bays, misfits_of }
import ./wall { Opening, Wall }
import ./width_limit { WidthLimit }

const most_suggestions = 3

// Other places where the opening would work in whole and half bricks, with the nearest first. Any
// that change its width by more than half a brick go last. With broken bond, those that leave the
// fewest broken bays come before all that.
pub fn suggestions(wall: Wall, opening: Opening, units: Units) -> List<Rect> {
  others = wall.rects_besides(opening.id)
  var found = places_among(wall, opening, others, units)

  // If one direction can't be mended, a move has to do some good in the other.
  stuck = stuck_axes(wall, opening, others, units)
  if not stuck.is_empty() and found.find(opening.rect) is some(present) { found.truncate(present) }
  var offers = if wall.breaks_bond() and not stuck.has(:across) {
    by_broken_bays(wall, opening, found)
  } else {
    found.map(place => (place, 0))
  }

  // They're chosen before their widths count, so a large change of width isn't crowded out.
  offers.truncate(most_suggestions)
  limit = WidthLimit(wall, opening)
  offers
    .sorted_by(((place, broken)) => (broken, not limit.allows(place.across.size())))
    .map(it => it.0)
    .filter(place => place != opening.rect)
}

// Each place comes with the broken bays that it leaves. This sets the whole wall out for each,
// since the bond may then choose afresh between edges that can't all be met.
fn by_broken_bays(wall: Wall, opening: Opening, places: [Rect]) -> List<(Rect, Int)> {
  works = not misfits_of(wall).has(opening)
  present = count_broken_bays(wall)
  places
    .filter_map(place => {
      grid = grid_of(try wall.placed(opening.id, place), :across)
      (marks, count) = (between_marks(wall, :across, place), grid.broken_bays().size)
      if works and count > present or not has_clear_side(grid, [marks.from, marks.to]) {
        return none
      }

      (place, count)
    })
    .sorted_by(it => it.1)
}

// The other openings that work now, and wouldn't if this one were put in that place.
pub fn spoiled_by(survey: Survey, id: Int, place: Rect) -> List<Opening> {
  claim if survey.wall.placed(id, place) is some(moved) {
    if Survey(moved) returns after {
      result == after.misfits().filter(other => other.id != id and survey.fits(other.rect))
    }
  }

  moved = survey.wall.placed(id, place) else return []
  misfits_of(moved).filter(other => other.id != id and survey.fits(other.rect))
}

// How many broken bays the wall would have if this opening were put in that place.
pub fn count_broken_bays_left(wall: Wall, id: Int, place: Rect) -> Int? {
  claim if wall.placed(id, place) is some(moved) {
    if Survey(moved) returns after {
      result == if wall.breaks_bond() { some(after.broken_bays().size) } else { none }
    }
  }

  if not wall.breaks_bond() { return none }
  count_broken_bays(try wall.placed(id, place))
}
