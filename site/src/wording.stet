// The sentences that the page builds from figures.
import ./length { Units }
import ./leveling { Held, Leveling }
import ./setting_out { between_marks, has_whole_headers }
import ./span { Axis, Rect }
import ./survey { Survey }
import ./wall { Opening, Refusal, Wall, least_opening, least_pier }

pub fn explain(refusal: Refusal, units: Units) -> Text {
  pier = at_least(least_pier, units)
  match refusal {
    :no_such_opening => "That opening has been removed."
    :pinned(opening) => "{opening.name()} is pinned. Unpin it first."
    :keeps_size(opening) => "{opening.name()} keeps its size. Switch Keep size off first."
    :misshapen => "An opening has to be at least {at_least(least_opening, units)} each way."
    :outside => "An opening has to be inside the wall, and {pier} from its ends."
    :too_close(other) => "That would be less than {pier} from {other.name()}."
    :would_lose(opening) => "{opening.name()} wouldn't fit in a wall of that size."
  }
}

// A limit is rounded toward what's allowed, so the figure that's shown can be typed.
fn at_least(limit: Int, units: Units) -> Text {
  units.text(limit.ceil_div(units.tape) * units.tape)
}

fn at_most(limit: Int, units: Units) -> Text { units.text(limit / units.tape * units.tape) }

pub fn explain_limits(name: Str, limits: (Int, Int), units: Units) -> Text {
  "{name} has to be from {at_least(limits.0, units)} to {at_most(limits.1, units)}."
}

pub fn explain_unreadable(typed: Str, units: Units) -> Text {
  example = if units is :metric { "215 or 2.4 m" } else { `7 5/8 or 3' 4"` }
  if typed.is_blank() {
    "Enter a length, such as {example}."
  } else {
    "“{typed}” isn't a length. Try {example}."
  }
}

// What would change, as in "25 mm left, 10 mm wider".
pub fn describe_move(from: Rect, to: Rect, units: Units) -> Text {
  differences = [
    (to.across.from - from.across.from, "left", "right"),
    (to.up.from - from.up.from, "down", "up"),
    (to.across.size() - from.across.size(), "narrower", "wider"),
    (to.up.size() - from.up.size(), "shorter", "taller"),
  ]

  differences
    .filter(it => it.0 != 0)
    .map(((by, less, more)) => {
      "{units.text(max(by.abs(), units.finest))} {if by < 0 { less } else { more }}"
    })
    .join(", ")
}

// As in "sill", or "left jamb, sill and head".
fn listed(names: [Text]) -> Text {
  if names.size < 2 { return names.join("") }
  "{names[..names.size - 1].join(", ")} and {names[names.size - 1]}"
}

// Which of an opening's edges the bond doesn't meet. `whose` is the word that they follow.
pub fn diagnose(survey: Survey, rect: Rect, whose: Str = "Its") -> Text {
  met = survey.meets(rect, :across) + survey.meets(rect, :up)
  var missed = List<Text>()
  for i, edge in ["left jamb", "right jamb", "sill", "head"] {
    if not met[i] { missed.push(edge) }
  }

  if missed.is_empty() {
    return if breaks_round(survey, rect) is none {
      "It works in whole and half bricks."
    } else {
      "It works."
    }
  }

  "{whose} {listed(missed)} {if missed.size == 1 { "misses" } else { "miss" }} the bond."
}

// The broken bays that are beside an opening or across it, if there are any.
pub fn breaks_round(survey: Survey, rect: Rect) -> Text? {
  (marks, bays) = (between_marks(survey.wall, :across, rect.across), survey.broken_bays())
  var parts = List<Text>()
  for (count, place) in [
    (bays.count(bay => bay.to == marks.from), "on its left"),
    (bays.count(bay => bay.overlaps(marks)), "across it"),
    (bays.count(bay => bay.from == marks.to), "on its right"),
  ] {
    if count > 0 {
      parts.push("{if parts.is_empty() { broken_bays_text(count) } else { "{count}" }} {place}")
    }
  }

  if parts.is_empty() { return none }
  "It has {listed(parts)}."
}

// Which of an opening's width and height can't work, if either.
pub fn warn_of_size(unworkable: [Axis]) -> Text? {
  if unworkable.is_empty() { return none }
  names: List<Text> = unworkable.map(axis => if axis is :across { "width" } else { "height" })
  "Its {listed(names)} can't work in this wall."
}

// What a suggestion would do to other openings, if anything.
pub fn warn_of_spoiling(names: [Text]) -> Text? {
  if names.is_empty() { return none }
  "Puts {listed(names)} off the bond"
}

// The openings that have another width or height, each with its new place.
pub fn resized_by(before: Wall, after: Wall) -> List<(Opening, Rect)> {
  before.openings.filter_map(opening => {
    now = (try after.opening(opening.id)).rect
    if now.has_size_of(opening.rect) { return none }
    (opening, now)
  })
}

pub fn describe_fit(before: Wall, after: Wall, units: Units) -> Text {
  resized = resized_by(before, after)
  moved = before.openings.count(opening => not after.openings.has(opening)) - resized.size
  var message = match (moved, resized.size) {
    (0, 0) =>
      "No better fit was found. Try unpinning an opening, or allowing a wider range of joints."
    (_, 0) => "Moved {moved.with_noun("opening", "openings")}."
    (0, _) => "Resized {resized.size.with_noun("opening", "openings")}."
    else => "Moved {moved.with_noun("opening", "openings")} and resized {resized.size}."
  }

  for (opening, now) in resized {
    message.add(
      " {opening.name()} was {size_text(opening.rect, units)}, and is now {size_text(now, units)}."
    )
  }

  message
}

fn size_text(rect: Rect, units: Units) -> Text {
  "{units.figure(rect.across.size())} × {units.text(rect.up.size())}"
}

// The uncut brick that this length would be read as, if it isn't quite that, and how much longer it
// is.
fn mistaken_for(wall: Wall, length: Int, units: Units) -> (Str, Int)? {
  var uncut: List<(Str, Int)> = [("a whole brick", wall.brick.length)]
  if has_whole_headers(wall) { uncut.push(("a header", wall.brick.width)) }
  (name, full) =
    try uncut.first_where(it => it.1 != length and units.figure(it.1) == units.figure(length))
  (name, length - full)
}

// A brick's length in the count, such as "110 mm" or "0.05 mm over a header".
pub fn brick_text(wall: Wall, length: Int, units: Units) -> Text {
  (name, extra) = mistaken_for(wall, length, units) else return units.text(length)
  "{units.fine_text(extra.abs())} {if extra > 0 { "over" } else { "under" }} {name}"
}

// The same where there's only room for a figure, such as 110 or 110+.
pub fn brick_figure(wall: Wall, length: Int, units: Units) -> Text {
  (_, extra) = mistaken_for(wall, length, units) else return units.figure(length)
  units.figure(length) + if extra > 0 { "+" } else { "−" }
}

pub fn describe_leveling(leveling: Leveling, units: Units) -> Text {
  var message = if leveling.changed == 0 {
    "No head was leveled."
  } else {
    "Leveled {leveling.changed.with_noun("head", "heads")}."
  }

  for held in leveling.held {
    message.add(" {held.opening.name()} {why_held(held, units)}.")
  }

  message
}

fn why_held(held: Held, units: Units) -> Text {
  match held.refusal {
    :pinned(_) => "is pinned"
    :keeps_size(_) => "keeps its size"
    :outside => "would go below the base"
    :too_close(other) => "would be less than {at_least(least_pier, units)} from {other.name()}"
    :no_such_opening | :misshapen | :would_lose(_) => panic("leveling is never refused for that")
  }
}

fn broken_bays_text(count: Int) -> Text { count.with_noun("broken bay", "broken bays") }

pub fn describe_broken_bays_left(count: Int) -> Text {
  if count == 0 { "Leaves no broken bay" } else { "Leaves {broken_bays_text(count)}" }
}

// One line on the whole wall, which names the first thing to put right.
pub fn verdict(survey: Survey) -> Text {
  if survey.is_clean() {
    broken = survey.broken_bays().size
    return if broken == 0 {
      "No awkward cuts"
    } else {
      "No awkward cuts, {broken_bays_text(broken)}"
    }
  }

  for (axis, name) in [(Axis.across, "length"), (Axis.up, "height")] {
    grid = survey.layout.grid(axis)
    if not grid.meets(grid.end) { return "The wall's {name} misses the bond" }
  }

  match survey.misfits() {
    [] => "Some bricks need awkward cuts"
    [opening] if opening.is_pinned => "{opening.name()} is pinned off the bond"
    [opening] => "{opening.name()} misses the bond"
    else => "{survey.misfits().size} openings miss the bond"
  }
}
