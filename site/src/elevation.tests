import test_tabs { BrowserTab, css, open_tab }
import ./drawing { drawn_opening, point_at }
import ./page_steps { enter }
import ./page_text { listed_openings, notices, summary, verdict }

with test_tabs

fn hold(tab: BrowserTab, from: (Int, Int), to: (Int, Int)) {
  point_at(tab, from.0, from.1)
  tab.pointer_down()
  point_at(tab, to.0, to.1)
}

test "the wall is relaid while a window is dragged, and the drag is one step to undo" {
  tab = open_tab("/")
  hold(tab, (4000, 1200), (4200, 1200))
  expect drawn_opening(tab, 3) == [3815, 900, 1135, 1200] and summary(tab)[2] == "0"
  point_at(tab, 4420, 1040)
  tab.pointer_up()
  expect drawn_opening(tab, 3) == [4040, 750, 1135, 1200]
  tab.click("Undo")
  expect drawn_opening(tab, 3) == [3615, 900, 1135, 1200] and tab.is_disabled("Undo")
}

test "a handle resizes the window to whole bricks" {
  tab = open_tab("/")
  tab.click("Window 1")
  hold(tab, (665, 1500), (870, 1300))
  tab.pointer_up()
  expect drawn_opening(tab, 1) == [890, 900, 910, 1200]
}

test "a click selects, and doesn't snap" {
  tab = open_tab("/")
  hold(tab, (4000, 1200), (4005, 1200))
  tab.pointer_up()
  expect drawn_opening(tab, 3)[0] == 3615 and tab.is_disabled("Undo")
}

test "a pinned door says why it won't be dragged" {
  tab = open_tab("/")
  hold(tab, (2700, 1000), (2900, 1000))
  tab.pointer_up()
  expect drawn_opening(tab, 2) == [2240, 0, 910, 2100]
  expect notices(tab).contains("Door 2 is pinned.") and tab.count(css(".handle")) == 0
}

test "a window stays at its last good place while it's over the door" {
  tab = open_tab("/")
  hold(tab, (1000, 1200), (1225, 1200))
  point_at(tab, 2600, 1200)
  tab.pointer_up()
  expect drawn_opening(tab, 1)[0] == 890
}

test "Escape puts a dragged window back" {
  tab = open_tab("/")
  hold(tab, (4000, 1200), (4400, 1200))
  tab.press("escape")
  point_at(tab, 4600, 1200)
  tab.pointer_up()
  expect drawn_opening(tab, 3)[0] == 3615 and tab.is_disabled("Undo")
}

test "a touch that's interrupted moves nothing" {
  tab = open_tab("/")
  tab.finger_down(css(".elevation"), 630.0, 210.0)
  tab.finger_move(css(".elevation"), 700.0, 210.0)
  expect drawn_opening(tab, 3)[0] > 4000
  tab.cancel_touch()
  expect drawn_opening(tab, 3)[0] == 3615
}

test "a window that another tab pins is taken back from a drag" {
  (tab, other) = (open_tab("/"), open_tab("/"))
  hold(tab, (4000, 1200), (4400, 1200))
  other.click("Pin")
  tab.pointer_up()
  expect drawn_opening(tab, 3)[0] == 3615
}

test "a window follows the pointer when the drawing is zoomed in" {
  tab = open_tab("/")
  tab.click("Zoom in")
  hold(tab, (4000, 1200), (4420, 1200))
  tab.pointer_up()
  expect drawn_opening(tab, 3)[0] == 4040
}

test "each handle moves its own edge" {
  (from, to, expected) = each(
    ((1800, 1500), (1570, 1500), [665, 900, 910, 1200]),
    ((1232, 2100), (1232, 2255), [665, 900, 1135, 1350]),
    ((1232, 900), (1232, 745), [665, 750, 1135, 1350]),
  )

  tab = open_tab("/")
  tab.click("Window 1")
  hold(tab, from, to)
  tab.pointer_up()
  expect drawn_opening(tab, 1) == expected
}

test "holding Alt drags without snapping" {
  tab = open_tab("/")
  tab.key_down("alt")
  hold(tab, (4000, 1200), (4145, 1200))
  tab.pointer_up()
  expect 3752 <= drawn_opening(tab, 3)[0] <= 3768
}

test "a suggestion's pointer and outline are where it puts the window" {
  tab = open_tab("/")
  tab.hover(css(".suggestions button:nth-child(2)"))
  (pointer, outline) =
    (tab.bounding_boxes(css(".suggested"))[1], tab.attribute(css(".preview"), "x"))
  tab.click(css(".suggestions button:nth-child(2)"))
  expect tab.attribute(css("#opening-3 .surround"), "x") == outline
  window = tab.bounding_box(css("#opening-3 .surround"))
  expect (pointer.x + pointer.width / 2.0 - window.x).abs() < 1.5
}

test "a handle that's let go outside the drawing, after a press of Tab, has its change saved" {
  tab = open_tab("/")
  tab.click("Window 1")
  hold(tab, (665, 1500), (870, 1500))
  tab.press("tab")
  point_at(tab, 870, 3500)
  tab.pointer_up()
  expect drawn_opening(tab, 1) == [890, 900, 910, 1200]
  tab.reload()
  expect drawn_opening(tab, 1) == [890, 900, 910, 1200]
}

test "whatever interrupts a drag, the wall that shows once it's let go is the one that's saved" {
  set_time_limit(120s)
  (from, to) = each(((1000, 1200), (1225, 1200)), ((1232, 900), (1232, 745)))
  tab = open_tab("/")
  tab.click("Window 1")
  tab.press("shift+right")
  hold(tab, from, to)
  match each("tab", "enter", "escape", "p", "right", "ctrl+z", "finger") {
    "finger" => tab.tap("Window 3")
    key => tab.press(key)
  }

  point_at(tab, to.0, 3500)
  tab.pointer_up()
  point_at(tab, 1400, 400)
  shown = listed_openings(tab)
  tab.reload()
  expect shown.size == 3 and listed_openings(tab) == shown
}

test "a window that keeps its size is relaid in broken bond as it's dragged" {
  tab = open_tab("/")
  enter(tab, "Width", "1200")
  for button in ["Keep size", "Broken bond"] { tab.click(button) }
  expect verdict(tab) == "No awkward cuts, 3 broken bays"

  // The press is on the right jamb, where a handle would be. At 3815 the left pier needs no break.
  hold(tab, (4810, 1500), (5010, 1500))
  expect drawn_opening(tab, 3) == [3815, 900, 1200, 1200]
  expect tab.texts(css(".bays td:first-child")) == ["3815", "5015"]
  tab.pointer_up()
  tab.press("right")
  expect drawn_opening(tab, 3) == [3863, 900, 1200, 1200]
  expect tab.texts(css(".bays td:first-child")) == ["3150", "3862.5"]
}
