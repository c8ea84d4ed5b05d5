import test_tabs { css, open_tab }
import ./page_steps { enter }

with test_tabs

test "the drawing gives the width of each pier and opening, and each level" {
  tab = open_tab("/")
  expect tab.texts(css(".widths text")) == ["665", "1135", "440", "910", "465", "1135", "1765"]
  expect tab.texts(css(".levels text")) == ["900", "2100", "2550"]
}

test "the bar shows which bays have been opened and which tightened" {
  tab = open_tab("/")
  tab.click("Window 1")
  enter(tab, "From left", "667")
  expect tab.texts(css(".bay")) == ["11", "10", "8", "10", "10"]
  expect tab.texts(css(".bay.open")) == ["11"] and tab.texts(css(".bay.tight")) == ["8"]
}
