// Where an opening goes when it's dragged, stepped along by a key, or first added.
import ./length { Units, mm, round_to }
import ./places { places_among }
import ./setting_out { size_of, spacing_of }
import ./snap { Grip, Snapper }
import ./span { Axis, Rect, Span }
import ./wall { Kind, Opening, Wall, least_opening, least_pier }

// How far the pointer has gone in one direction, and which edges it took hold of.
pub data Pull { grip: Grip, by: Int }

// Gives none if the opening has been dragged onto another.
pub fn dragged(
  wall: Wall,
  opening: Opening,
  across: Pull,
  up: Pull,
  snaps: Bool,
  units: Units,
) -> Rect? {
  heights = pulled_spans(wall, opening, :up, up, snaps, units)
  for position in pulled_spans(wall, opening, :across, across, snaps, units) {
    for height in heights {
      rect = Rect { across: position, up: height }
      if wall.has_room_for(Opening { ..opening, rect }) { return rect }
    }
  }

  none
}

// The spans to try, from the best snap to where the pointer really is.
fn pulled_spans(
  wall: Wall,
  opening: Opening,
  axis: Axis,
  pull: Pull,
  snaps: Bool,
  units: Units,
) -> List<Span> {
  span = opening.rect.along(axis)
  by = held_inside(wall, axis, span, Pull { ..pull, by: round_to(pull.by, units.tape) })
  wanted = pull.grip.shift(span, by)
  if not snaps { return [wanted] }

  // An unsteady hand shouldn't disturb a direction that already works.
  snapper = Snapper(wall, axis, wall.rects_besides(opening.id), units)
  is_tremor = spacing_of(wall, axis).is_under_half_step(by) and snapper.holds(opening.rect)
  if is_tremor { return [span] }
  snapped(snapper, opening.rect.with_span(axis, wanted), axis, pull.grip) + [wanted]
}

// If the opening's size works nowhere, one clean edge is better than none.
fn snapped(snapper: Snapper, rect: Rect, axis: Axis, grip: Grip) -> List<Span> {
  places = snapper.places(rect, grip)
  if grip is not :both or not places.is_empty() { return places }
  span = rect.along(axis)
  snapper.resized_places(rect).map(place => span.shifted(place.from - span.from))
}

// As much of a pull as keeps the opening inside the wall, and big enough.
fn held_inside(wall: Wall, axis: Axis, span: Span, pull: Pull) -> Int {
  margin = if axis is :across { least_pier } else { 0 }
  (back, forth) = (margin - span.from, size_of(wall, axis) - margin - span.to)
  spare = span.size() - least_opening
  match pull.grip {
    :both => pull.by.clamp(back, forth)
    :near => pull.by.clamp(back, spare)
    :far => pull.by.clamp(-spare, forth)
    :neither => 0
  }
}

// The next place that works in a direction of 1 or -1, or else just one step on.
pub fn stepped(wall: Wall, opening: Opening, axis: Axis, direction: Int, units: Units) -> Rect {
  (span, step) = (opening.rect.along(axis), spacing_of(wall, axis).step)
  snapper = Snapper(wall, axis, wall.rects_besides(opening.id), units)
  works = snapper.accepts(opening.rect)
  next = snapped(snapper, opening.rect, axis, :both).first_where(place => {
    least_move = if works and snapper.suit_same_side(span, place) { step / 2 } else { 0 }
    (place.from - span.from) * direction > least_move
  })

  opening.rect.with_span(axis, next else span.shifted(direction * step))
}

// The widths to try for a new opening, from the usual one down.
const window_widths = [1135 * mm, 910 * mm, 685 * mm, 460 * mm, least_opening]
const door_widths = [910 * mm, 685 * mm]

// A place for a new opening in the middle of the widest space, on the bond if that's possible. A
// window that has no room at the usual height goes higher up, where each width is tried in turn.
pub fn place_for_new(wall: Wall, kind: Kind, units: Units) -> Rect? {
  head = min(2100 * mm, wall.height * 7 / 8)
  usual = Span { from: if kind is :door { 0 } else { head * 3 / 7 }, to: head }
  rects = match centered(wall, kind, usual, units).first() {
    some(rect) => [rect]
    none if kind is :door => return none
    none => heights_above(wall, usual).flat_map(up => centered(wall, kind, up, units))
  }

  for rect in rects {
    opening = Opening { id: wall.next_id(), kind, rect }
    places = places_among(wall, opening, wall.rects_besides(opening.id), units)
    if places.first() is some(place) { return place }
  }

  rects.first()
}

// More room only opens up as the sill clears another opening's head. The lowest is first.
fn heights_above(wall: Wall, usual: Span) -> List<Span> {
  var heights = List<Span>()
  for head in wall.openings.map(other => other.rect.up.to).sorted() {
    up = usual.shifted(head + least_pier - usual.from)
    if up.from > usual.from and up.to <= wall.height and not heights.has(up) { heights.push(up) }
  }

  heights
}

// Each width that there's room for at this height, with the widest first.
fn centered(wall: Wall, kind: Kind, up: Span, units: Units) -> List<Rect> {
  space = widest_space(wall, up)
  widths: List<Int> = if kind is :door { door_widths } else { window_widths }
  widths.filter(width => width + wall.brick.length <= space.size()).map(width => {
    from = round_to(space.middle() - width / 2, units.tape)
    Rect { across: Span { from, to: from + width }, up }
  })
}

fn widest_space(wall: Wall, up: Span) -> Span {
  in_the_way = wall.openings.filter(other => other.rect.up.gap_to(up) < least_pier)
  spaces = Span { from: 0, to: wall.length }.without(in_the_way.map(other => other.rect.across))
  spaces.max_by(space => space.size()) else panic("a wall begins with a pier")
}
