// Lengths, and how they're typed and shown.
//
// Every length is a whole number of ticks, so sums are exact and changing the units moves nothing.
// A tick is 1/1280 mm. That makes a tenth of a millimeter and a thirty-second of an inch both
// multiples of eight, so a brick and its joint always divide into exact quarters.
import json { Json }

pub const mm = 1280
pub const inch = 32_512

const foot = 12 * inch

// `finest` is the least length that can be typed or shown, and `tape` is a mark on a tape measure.
pub table Units | label: Str | finest: Int | tape: Int {
  metric        | "mm"       | mm / 10     | mm
  imperial      | "inches"   | inch / 32   | inch / 16
}

pub Units is Json

pub fn round_to(length: Int, step: Int) -> Int { (length + step / 2).floor_div(step) * step }

// A length as it's written on a drawing, such as 102.5 or 3' 4 1/2".
pub fn Units.figure(self, length: Int) -> Text {
  steps = round_to(length.abs(), @finest) / @finest
  match self {
    :metric => if steps % 10 == 0 { "{steps / 10}" } else { "{steps / 10}.{steps % 10}" }
    :imperial => feet_and_inches(steps)
  }
}

// A length as it's written in a sentence, where millimeters need their name.
pub fn Units.text(self, length: Int) -> Text {
  if self is :metric { "{@figure(length)} mm" } else { @figure(length) }
}

// A length that's too small for a figure, to its first digit that isn't 0, as in 0.05 mm or 0.004".
pub fn Units.fine_text(self, length: Int) -> Text {
  require length > 0

  (unit, name) = if self is :metric { (mm, " mm") } else { (inch, "\"") }
  var places = 1
  while length * 10.pow(places) < unit { places += 1 }
  "{(F64(length) / F64(unit)).to_fixed(places)}{name}"
}

// The nearest mark on a tape measure.
pub fn Units.mark(self, length: Int) -> Text { @figure(round_to(length, @tape)) }

// A range such as 8–12 mm, or one length if both ends read the same.
pub fn Units.range_text(self, low: Int, high: Int) -> Text {
  if @figure(low) == @figure(high) { @text(low) } else { "{@figure(low)}–{@text(high)}" }
}

fn feet_and_inches(thirty_seconds: Int) -> Text {
  (feet, rest) = (thirty_seconds / (12 * 32), thirty_seconds % (12 * 32))
  if feet == 0 { return inches(rest) }

  // Without its zero, 3' 0 3/4" is easily misread as 3' 3".
  if 0 < rest < 32 { "{feet}' 0 {inches(rest)}" } else { "{feet}' {inches(rest)}" }
}

fn inches(thirty_seconds: Int) -> Text {
  whole = thirty_seconds / 32
  var top = thirty_seconds % 32, bottom = 32
  if top == 0 { return "{whole}\"" }
  while top % 2 == 0 { (top, bottom) = (top / 2, bottom / 2) }
  if whole == 0 { "{top}/{bottom}\"" } else { "{whole} {top}/{bottom}\"" }
}

// Reads a length such as 215, 2.4 m, 7 5/8 or 3' 4". A bare number is in these units.
pub fn Units.read(self, typed: Str) -> Int? {
  text = with_plain_marks(typed)
  for (suffix, unit) in [("mm", mm), ("cm", 10 * mm), ("m", 1000 * mm)] {
    if text.strip_suffix(suffix) is some(number) { return read_metric(number, unit) }
  }

  if self is :metric and not text.has('"') and not text.has('\'') { return read_metric(text, mm) }
  round_to(try read_imperial(text), Units.imperial.finest)
}

// Phones type curly quotes, and people write ft and in.
fn with_plain_marks(typed: Str) -> Text {
  var text = typed.trim().lower_ascii()
  for mark in ["ft", "′", "’"] { text = text.replace(mark, "'") }
  for mark in ["in", "\u{2033}", "”"] { text = text.replace(mark, "\"") }
  text
}

fn read_metric(number: Str, unit: Int) -> Int? {
  round_to(try read_decimal(number.trim(), unit), Units.metric.finest)
}

fn read_imperial(text: Str) -> Int? {
  (before, after) = text.cut('\'')
  rest = (after else return read_inches(text)).trim()
  feet = try read_decimal(before.trim(), foot)
  if rest.is_empty() { feet } else { feet + try read_inches(rest.strip_prefix("-") else rest) }
}

fn read_inches(text: Str) -> Int? {
  number = (text.strip_suffix("\"") else text).trim()
  if not number.has('/') { return read_decimal(number, inch) }
  (whole, fraction) = number.cut(if number.has('-') { '-' } else { ' ' })
  if fraction is some(part) {
    return (try read_digits(whole.trim())) * inch + try read_fraction(part.trim())
  }

  read_fraction(number)
}

fn read_fraction(text: Str) -> Int? {
  (top, some(bottom)) = text.cut('/') else return none
  parts = try read_digits(bottom)
  if parts == 0 { return none }
  (try read_digits(top)) * inch / parts
}

fn read_decimal(text: Str, unit: Int) -> Int? {
  (whole, decimals) = text.cut('.')
  places = decimals else return (try read_digits(whole)) * unit
  units = if whole.is_empty() { 0 } else { try read_digits(whole) }
  units * unit + (try read_digits(places)) * unit / 10.pow(places.size)
}

// Seven digits are more than any wall needs, and keep the products above from overflowing.
fn read_digits(text: Str) -> Int? {
  if text.size > 7 { return none }
  text.parse_digits(10)
}
