// The figures have to be read as well as be there, so these tests measure where they fall.
import test_tabs { BoundingBox, BrowserTab, css }
import ./helpers { rect, wall_with, with_broken_bond, with_sizes_kept }
import ./length { Units }
import ./odd_walls { odd_wall }
import ./page_steps { open_wall }
import ./wall { Wall }

with test_tabs

// A sheet of A4 is this many pixels wide, inside its margins.
const a4_width = 703

fn print_on_a4(wall: Wall, units: Units) -> BrowserTab {
  tab = open_wall(wall, units)
  tab.resize(a4_width, 1000)
  tab.set_printing(true)
  tab
}

// In inches it's 16' 11 13/16" high, and its other figures are about as long.
fn long_figures_wall() -> Wall {
  wall_with(12_365, 5177, [rect(3631, 3326, 1217, 1522), rect(6683, 0, 3324, 2132)])
}

test "a height in inches keeps its feet, at the left of the drawing" {
  tab = print_on_a4(long_figures_wall(), :imperial)
  expect tab.bounding_box(css(".levels text", text: `16' 11 13/16"`)).x >= 0.0
}

test "a gauge in inches isn't printed over itself, and the openings' table stays on the paper" {
  tab = print_on_a4(long_figures_wall(), :imperial)
  expect not tab.overflows_horizontally(css(".gauge li"))
  expect not tab.overflows_horizontally(css(".openings"))
}

fn is_inside(inner: BoundingBox, outer: BoundingBox) -> Bool {
  outer.x <= inner.x
    and inner.x + inner.width <= outer.x + outer.width
    and outer.y <= inner.y
    and inner.y + inner.height <= outer.y + outer.height
}

// A drawing cuts off whatever is outside it.
fn check_figures(tab: BrowserTab) {
  for (drawing, figure) in [(".elevation", "text"), (".strip", ":is(.mark text, .size)")] {
    drawings = tab.bounding_boxes(css(drawing))
    for text in tab.bounding_boxes(css("{drawing} {figure}")) {
      expect drawings.any(it => is_inside(text, it))
    }
  }

  expect not tab.overflows_horizontally(css(".gauge li"))
  expect not tab.overflows_horizontally(css("html"))
}

test "every figure of any wall has room, on paper, on a desk and on a phone" {
  set_time_limit(120s)
  (seed, units) = (each(0..6), each(Units.all))

  // A wall that was entered in the other units has the longest figures.
  wall = match seed {
    0 => long_figures_wall()
    5 => with_broken_bond(with_sizes_kept(long_figures_wall()))
    else => odd_wall(u32(seed), :metric)
  }

  tab = print_on_a4(wall, units)
  check_figures(tab)
  expect not tab.overflows_horizontally(css(":is(.count, .openings, .bays, .summary)"))

  tab.set_printing(false)
  for width in [1280, 800, 360] {
    tab.resize(width, 800)
    check_figures(tab)
  }
}
