import test_tabs { css, open_tab }
import ./drawing { enter }

with test_tabs

test "the first two rows have a mark at each brick, and stop at the door" {
  tab = open_tab("/")
  first = tab.texts(css(".row-1 .mark"))
  expect first[..3] == ["0", "225", "450"] and first[9..13] == ["2025", "2240", "3150", "3375"]
  expect first.size == 25 + 2 and first.last() == "6515"
  second = tab.texts(css(".row-2 .mark"))
  expect second[..3] == ["0", "113", "338"] and second.size == 27 + 2
  expect tab.texts(css(".row-2 .size")) == ["102.5", "102.5", "102.5", "102.5"]
  expect tab.texts(css(".jamb"))
    == ["Window 1", "Window 1", "Door 2", "Door 2", "Window 3", "Window 3"]
}

test "the marks follow the joints as they stretch, and read in inches too" {
  tab = open_tab("/")
  tab.click("Window 1")
  enter(tab, "From left", "667")
  expect tab.texts(css(".row-1 .mark"))[..4] == ["0", "226", "452", "677"]
  tab.click("inches")
  expect tab.texts(css(".row-1 .mark"))[..3] == [`0"`, `8 7/8"`, `1' 5 13/16"`]
}

test "a printout has the drawing and the sheet, and none of the controls" {
  tab = open_tab("/")
  expect tab.is_visible("Brick length") and tab.is_visible("Zoom in")
  tab.set_printing(true)
  expect tab.is_visible(css(".elevation")) and tab.is_visible("First two rows")
  expect tab.texts(css(".particulars"))
    == ["6515 × 2550 mm · Stretcher bond · Bricks 215 × 65 × 102.5 mm · Joints 8–12 mm"]
  expect not tab.is_visible(css("button")) and not tab.is_visible(css("input"))
}
