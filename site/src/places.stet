// Finds whole places for an opening, from the spans that work in each direction. Suggestions, Fit
// and adding an opening all choose from these.
import ./grid { Spacing }
import ./length { Units }
import ./setting_out { spacing_of }
import ./snap { Snapper }
import ./span { Axis, Rect, Span }
import ./stuck { is_stuck }
import ./wall { Opening, Wall }
import ./width_limit { WidthLimit }

// The places that work beside the `others`, which may start with the one that the opening has.
// There is one for each position along the wall, at the nearest height that works there.
// A direction in which the opening is stuck is left as it is.
// If there's a `limit`, its width is only changed within that.
pub fn places_among(
  wall: Wall,
  opening: Opening,
  others: [Rect],
  units: Units,
  limit: WidthLimit? = none,
) -> List<Rect> {
  heights = spans_for(wall, opening, :up, Snapper(wall, :up, others, units), none)
  positions = spans_for(wall, opening, :across, Snapper(wall, :across, others, units), limit)
  positions.filter_map(across => {
    heights
      .map(up => Rect { across, up })
      .first_where(rect => wall.has_room_for(Opening { ..opening, rect }))
  })
}

// Frames come in set sizes, so a new size is only put first if it saves a move of a step or more.
fn spans_for(
  wall: Wall,
  opening: Opening,
  axis: Axis,
  snapper: Snapper,
  limit: WidthLimit?,
) -> List<Span> {
  span = opening.rect.along(axis)
  spacing = spacing_of(wall, axis)
  is_door_head = axis is :up and opening.kind is :door
  if opening.keeps_size and is_door_head or is_stuck(opening, axis, snapper) { return [span] }
  if axis is :across and wall.breaks_bond() {
    return broken_spans_for(opening, snapper, spacing, limit)
  }

  moved = snapper.places(opening.rect, if is_door_head { :far } else { :both })
  if snapper.accepts(opening.rect) {
    return [span] + moved.filter(place => not spacing.is_under_half_step(place.to - span.to))
  }

  if is_door_head or opening.keeps_size { return moved }
  resized = snapper.resized_places(opening.rect, limit).filter(place => {
    not moved.any(other => spacing.is_under_half_step(other.from - place.from))
  })

  (moved + resized).sorted_by(place => upset(span, place, spacing.step))
}

fn upset(span: Span, place: Span, step: Int) -> Int {
  (place.middle() - span.middle()).abs() + if place.size() == span.size() { 0 } else { step }
}

// A width that works is only changed to save a break.
fn broken_spans_for(
  opening: Opening,
  snapper: Snapper,
  spacing: Spacing,
  limit: WidthLimit?,
) -> List<Span> {
  (span, present) = (opening.rect.across, snapper.breaks_at(opening.rect.across))
  var places = [span] + snapper.places(opening.rect, :both) + snapper.places_in_line(opening.rect)
  if not opening.keeps_size { places.append(snapper.resized_places(opening.rect, limit)) }
  ranked = places
    .filter_map(place => (try snapper.breaks_at(place), upset(span, place, spacing.step), place))
    .sorted_by(it => (it.0, it.1))

  var spans = List<Span>()
  for (breaks, _, place) in ranked {
    is_resized = place.size() != span.size()
    if is_resized and present is some(most) and breaks >= most { continue }
    is_repeat = spans.any(other => {
      other == place
        or place != span
          and spacing.is_under_half_step(other.from - place.from)
          and (is_resized or other.size() == place.size() and snapper.suit_same_side(other, place))
    })

    if not is_repeat { spans.push(place) }
  }

  spans
}
