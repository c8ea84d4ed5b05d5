import test_tabs { css, open_tab }
import ./drawing { summary }

with test_tabs

test "a new wall has no awkward cuts, and can be undone" {
  (example, openings) =
    each(("Blank, in this brick", 0), ("Town house", 6), ("Garage, in inches", 3))
  tab = open_tab("/")
  tab.click("New wall")
  tab.click(example)
  expect summary(tab)[2..4] == ["0", "0"] and tab.count(css(".opening")) == openings
  tab.click("Undo")
  expect summary(tab)[2] == "32"
}
