// Fingers on the drawing of the cottage, on a phone.
import test_tabs { BrowserTab, css, wait }
import ./drawing { drawn_opening }
import ./examples { cottage }
import ./helpers { rect }
import ./length { mm }
import ./page_steps { open_phone }
import ./page_text { notices, saved_wall, selected_name, verdict }

with test_tabs

// A place on the screen, in pixels from the board's corner, so that it stays put during a zoom.
data Spot { x: F64, y: F64 }

fn Spot.right(self, pixels: F64) -> Spot { Spot { ..self, x: @x + pixels } }

fn middle_of(tab: BrowserTab, selector: Str) -> Spot {
  (part, board) = (tab.bounding_box(css(selector)), tab.bounding_box(css(".board")))
  Spot { x: part.x + part.width / 2.0 - board.x, y: part.y + part.height / 2.0 - board.y }
}

fn on_opening(tab: BrowserTab, id: Int) -> Spot { middle_of(tab, "#opening-{id} .surround") }

// Right of Window 3.
fn on_bricks(tab: BrowserTab) -> Spot { on_opening(tab, 3).right(60.0) }

fn put_down(tab: BrowserTab, finger: Int, at: Spot) {
  tab.finger_down(css(".board"), at.x, at.y, finger: finger)
}

fn slide(tab: BrowserTab, finger: Int, to: Spot) {
  tab.finger_move(css(".board"), to.x, to.y, finger: finger)
}

// Moves fingers 1 and 2 apart by 24 pixels each, and lifts them.
fn spread(tab: BrowserTab, first: Spot, second: Spot) {
  outward = if first.x < second.x { 24.0 } else { -24.0 }
  slide(tab, 1, first.right(-outward))
  slide(tab, 2, second.right(outward))
  for finger in 1..=2 { tab.finger_up(finger: finger) }
}

fn scale(tab: BrowserTab) -> F64 {
  tab.bounding_box(css(".elevation")).width / tab.bounding_box(css(".zoomable-frame")).width
}

fn open_fitted() -> BrowserTab {
  tab = open_phone()
  tab.tap("Fit to the bricks")
  tab
}

test "a pinch with a finger on a window zooms, and leaves the window where it is" {
  tab = open_fitted()
  (window, bricks) = (on_opening(tab, 1), on_bricks(tab))
  (first, second) = each((window, bricks), (bricks, window))
  put_down(tab, 1, first)
  put_down(tab, 2, second)
  spread(tab, first, second)
  expect drawn_opening(tab, 1) == [665, 900, 1135, 1200] and scale(tab) > 1.1
  tab.reload()
  expect drawn_opening(tab, 1) == [665, 900, 1135, 1200]
}

test "a second finger takes back the drag that the first had begun" {
  tab = open_fitted()
  (start, bricks) = (on_opening(tab, 1), on_bricks(tab))
  put_down(tab, 1, start)
  slide(tab, 1, start.right(-20.0))
  expect drawn_opening(tab, 1)[0] < 665
  put_down(tab, 2, bricks)
  spread(tab, start.right(-20.0), bricks)
  expect drawn_opening(tab, 1)[0] == 665 and scale(tab) > 1.1
  tab.tap("Undo")
  expect drawn_opening(tab, 3)[0] == 3615 and tab.is_disabled("Undo")
}

// Every kind of thing that a finger can land on, with Window 1 selected.
fn landings(tab: BrowserTab) -> List<Spot> {
  [middle_of(tab, ".handle.left"), on_opening(tab, 1), on_opening(tab, 2), on_opening(tab, 3)]
    + [on_bricks(tab)]
}

fn distance(a: Spot, b: Spot) -> F64 {
  ((a.x - b.x) * (a.x - b.x) + (a.y - b.y) * (a.y - b.y)).sqrt()
}

// `lead` is how far the first finger has gone when the second lands.
test "two fingers zoom by as much as they spread, and change nothing, wherever they land" {
  set_time_limit(120s)
  (i, lead) = (each(0..5), each(0.0, -15.0))
  tab = open_fitted()
  tab.tap("Window 1")
  (fitted, spots) = (saved_wall(tab), landings(tab))
  for second in spots.filter(it => it != spots[i]) {
    first = spots[i].right(lead)
    put_down(tab, 1, spots[i])
    slide(tab, 1, first)
    put_down(tab, 2, second)
    expect drawn_opening(tab, 1) == [665, 900, 1135, 1200] and drawn_opening(tab, 3)[0] == 3590
    spread(tab, first, second)
    expect saved_wall(tab) == fitted
    outward = if first.x < second.x { 48.0 } else { -48.0 }
    expect (
      scale(tab) * distance(first, second) / distance(first, second.right(outward)) - 1.0
    ).abs() < 0.05
    tab.press_in(css(".zoomable-frame"), "0")
    tab.focus("Window 1")
    wait(1s)
  }

  tab.tap("Undo")
  expect drawn_opening(tab, 3)[0] == 3615 and tab.is_disabled("Undo")
}

// The drawing is small on a phone, so a finger can easily miss it.
test "a pinch changes nothing if one of its fingers is off the drawing" {
  tab = open_fitted()
  (fitted, window, outside) = (saved_wall(tab), on_opening(tab, 1), middle_of(tab, ".summary"))
  (first, second) = each((window, outside), (outside, window))
  put_down(tab, 1, first)
  put_down(tab, 2, second)
  spread(tab, first, second)
  expect saved_wall(tab) == fitted
}

test "the finger that's left after a pinch drags nothing, and nor does one that joins it" {
  tab = open_fitted()
  (fitted, window) = (saved_wall(tab), on_opening(tab, 1))
  put_down(tab, 1, window)
  put_down(tab, 2, on_bricks(tab))
  tab.finger_up(finger: 2)
  slide(tab, 1, window.right(-20.0))
  other = on_opening(tab, 3)
  put_down(tab, 2, other)
  spread(tab, window.right(-20.0), other)
  expect saved_wall(tab) == fitted
}

test "one finger drags a window or its handle, and the drawing only pans by its bricks" {
  tab = open_fitted()
  tab.tap("Zoom in")
  wait(1s)
  drawn = tab.bounding_box(css(".elevation"))
  for (part, expected) in [
    ("#opening-3 .surround", [3815, 900, 1135, 1200]),
    ("#opening-3 .handle.left", [4040, 900, 910, 1200]),
    ("#opening-2 .surround", [4040, 900, 910, 1200]),
  ] {
    start = middle_of(tab, part)
    put_down(tab, 1, start)
    slide(tab, 1, start.right(22.0))
    tab.finger_up()
    wait(1s)
    expect drawn_opening(tab, 3) == expected and tab.bounding_box(css(".elevation")) == drawn
  }

  pier = on_opening(tab, 2).right(70.0)
  put_down(tab, 1, pier)
  slide(tab, 1, pier.right(22.0))
  tab.finger_up()
  expect tab.bounding_box(css(".elevation")).x > drawn.x + 20.0
}

test "a double tap zooms on the bricks, and not on a window" {
  tab = open_fitted()
  for (spot, zooms) in [(on_opening(tab, 1), false), (on_bricks(tab), true)] {
    for _ in 0..2 {
      put_down(tab, 1, spot)
      tab.finger_up()
    }

    wait(1s)
    expect (scale(tab) > 1.1) == zooms
  }
}

// The figure is still in its field.
fn open_typing(field: Str, figure: Str) -> BrowserTab {
  tab = open_phone()
  tab.tap("Window 3")
  tab.tap(field)
  tab.type(field, figure)
  tab
}

test "a typed figure goes to its own window when another opening is tapped" {
  (name, tab) = (each("Window 1", "Door 2"), open_typing("From left", "3590"))
  tab.tap(name)
  expect drawn_opening(tab, 3)[0] == 3590 and drawn_opening(tab, 1)[0] == 665
  expect selected_name(tab) == name and tab.is_focused(name)
  expect verdict(tab) == "No awkward cuts"
  tab.tap("Undo")
  expect drawn_opening(tab, 3)[0] == 3615 and tab.is_disabled("Undo")
}

// "Window 3" is tapped, and "drag 3" is dragged far enough to move.
const ways_to_leave: List<Text> = [
  "Window 1", "Window 3", "drag 1", "drag 2", "drag 3", "handle", "pinch", "Width", "Wall length",
  "Pin", "Keep size", "Remove", "Add a window", "Fit to the bricks", "Flemish", "inches", "Help",
  "New wall", "Zoom in", css(".best"),
]

fn leave_by(tab: BrowserTab, way: Str) {
  start = match way {
    "drag 1" | "pinch" => on_opening(tab, 1)
    "drag 2" => on_opening(tab, 2)
    "drag 3" => on_opening(tab, 3)
    "handle" => middle_of(tab, ".handle.right")
    else => return tab.tap(way)
  }

  put_down(tab, 1, start)
  if way == "pinch" {
    bricks = on_bricks(tab)
    put_down(tab, 2, bricks)
    spread(tab, start, bricks)
  } else {
    slide(tab, 1, start.right(13.0))
    tab.finger_up()
  }
}

test "however a finger leaves a field, its figure is the first step that's saved" {
  set_time_limit(120s)
  tab = open_typing("Sill", "975")
  leave_by(tab, each(ways_to_leave))
  tab.press("escape")
  while tab.is_enabled("Undo") { tab.click("Undo") }
  tab.click("Redo")
  expect saved_wall(tab) == cottage().placed(3, rect(3615, 975, 1135, 1200))
}

test "however a finger leaves a field, a figure that can't be used gets its reason" {
  set_time_limit(120s)
  (figure, reason) = each(("3000", "less than 50 mm from Door 2"), ("35,90", "isn't a length"))
  tab = open_typing("From left", figure)
  leave_by(tab, each("Window 1", "drag 1", "drag 3", "pinch", "Add a window"))
  expect notices(tab).contains(reason)
}

test "a figure for the whole wall is saved before a finger drags an opening" {
  tab = open_typing("Wall height", "2400")
  leave_by(tab, "drag 3")
  expect saved_wall(tab)?.height == 2400 * mm
    and saved_wall(tab)?.opening(3) != cottage().opening(3)
}

test "a figure that's still in its field is saved when the page is left" {
  tab = open_typing("From left", "3590")
  if each(true, false) { tab.hide() } else { tab.reload() }
  expect saved_wall(tab)?.opening(3)?.rect == rect(3590, 900, 1135, 1200)
}
