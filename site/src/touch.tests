// Fingers on the drawing of the cottage, on a phone.
import test_tabs { BrowserTab, css }
import ./drawing { drawn_opening, open_phone, saved_wall }

with test_tabs

// A place on the screen, in pixels from the board's corner, so that it stays put during a zoom.
data Spot { x: F64, y: F64 }

fn Spot.right(self, pixels: F64) -> Spot { Spot { ..self, x: @x + pixels } }

fn middle_of(tab: BrowserTab, selector: Str) -> Spot {
  (part, board) = (tab.bounding_box(css(selector)), tab.bounding_box(css(".board")))
  Spot { x: part.x + part.width / 2.0 - board.x, y: part.y + part.height / 2.0 - board.y }
}

fn on_opening(tab: BrowserTab, id: Int) -> Spot { middle_of(tab, "#opening-{id} .surround") }

// Right of Window 3.
fn on_bricks(tab: BrowserTab) -> Spot { on_opening(tab, 3).right(60.0) }

fn put_down(tab: BrowserTab, finger: Int, at: Spot) {
  tab.finger_down(css(".board"), at.x, at.y, finger: finger)
}

fn slide(tab: BrowserTab, finger: Int, to: Spot) {
  tab.finger_move(css(".board"), to.x, to.y, finger: finger)
}

// Moves fingers 1 and 2 apart by 24 pixels each, and lifts them.
fn spread(tab: BrowserTab, first: Spot, second: Spot) {
  outward = if first.x < second.x { 24.0 } else { -24.0 }
  slide(tab, 1, first.right(-outward))
  slide(tab, 2, second.right(outward))
  for finger in 1..=2 { tab.finger_up(finger: finger) }
}

fn scale(tab: BrowserTab) -> F64 {
  tab.bounding_box(css(".elevation")).width / tab.bounding_box(css(".zoomable-frame")).width
}

fn open_fitted() -> BrowserTab {
  tab = open_phone()
  tab.tap("Fit to the bricks")
  tab
}

test "a pinch with a finger on a window zooms, and leaves the window where it is" {
  tab = open_fitted()
  (window, bricks) = (on_opening(tab, 1), on_bricks(tab))
  (first, second) = each((window, bricks), (bricks, window))
  put_down(tab, 1, first)
  put_down(tab, 2, second)
  spread(tab, first, second)
  expect drawn_opening(tab, 1) == [665, 900, 1135, 1200] and scale(tab) > 1.1
  tab.reload()
  expect drawn_opening(tab, 1) == [665, 900, 1135, 1200]
}

test "a second finger takes back the drag that the first had begun" {
  tab = open_fitted()
  (start, bricks) = (on_opening(tab, 1), on_bricks(tab))
  put_down(tab, 1, start)
  slide(tab, 1, start.right(-20.0))
  expect drawn_opening(tab, 1)[0] < 665
  put_down(tab, 2, bricks)
  spread(tab, start.right(-20.0), bricks)
  expect drawn_opening(tab, 1)[0] == 665 and scale(tab) > 1.1
  tab.tap("Undo")
  expect drawn_opening(tab, 3)[0] == 3615 and tab.is_disabled("Undo")
}
