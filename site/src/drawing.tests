// Measures the drawing and finds places on it, as someone with a scale rule would.
import test_tabs { BrowserTab, css }

// In tenths of a millimeter, from the wall's bottom left corner.
pub data Drawn { left: Int, bottom: Int, right: Int, top: Int }

// The rectangles of the path that matches, if one does.
pub fn drawn_in(tab: BrowserTab, selector: Str) -> List<Drawn> {
  if tab.count(css(selector)) == 0 { return [] }
  var path = tab.attribute(css(selector), "d") else ""
  for letter in ["M", "H", "V", "Z"] { path = path.replace(letter, " ") }
  numbers = path.words().list().map(word => word.to_int() else panic("a path has whole numbers"))
  var rects = List<Drawn>()
  for corners in numbers.chunks(5) {
    rects.push(Drawn { left: corners[0], bottom: corners[1], right: corners[2], top: corners[3] })
  }

  rects
}

pub fn drawn_bricks(tab: BrowserTab, within: Str = ".elevation") -> List<Drawn> {
  var bricks = List<Drawn>()
  for cut in [
    "stretcher", "header", "half", "three_quarter", "broken_bond", "to_length", "to_height",
  ] {
    for shade in 0..5 {
      bricks.append(drawn_in(tab, "{within} .shade-{shade}[data-cut={cut}]"))
    }
  }

  bricks.sorted_by(brick => (brick.bottom, brick.left))
}

// The example wall is 6515 by 2550 mm, and is drawn 876 units long.
const cottage_scale = 876.0 / 6515.0

// Points at a place on the example wall, given in millimeters.
pub fn point_at(tab: BrowserTab, across: Int, up: Int) {
  tab.point_at(
    css(".elevation"),
    72.0 + F64(across) * cottage_scale,
    26.0 + F64(2550 - up) * cottage_scale,
  )
}

// An opening's left, sill, width and height as they're drawn on the example wall, in millimeters.
pub fn drawn_opening(tab: BrowserTab, id: Int) -> List<Int> {
  [x, y, width, height] = ["x", "y", "width", "height"].map(name => {
    (tab.attribute(css("#opening-{id} .surround"), name) else "").to_float() else panic("no {name}")
  }) else panic("there are four")

  [x - 72.0, 26.0 + 2550.0 * cottage_scale - y - height, width, height].map(size => {
    (size / cottage_scale).round().to_int_clamped(-1, 9999)
  })
}
