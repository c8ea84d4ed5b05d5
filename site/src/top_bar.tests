import test_tabs { css, open_tab }
import ./drawing { choose_new_wall, enter, is_asking, open_wall, saved_wall, shown_units, summary }
import ./examples { Example }
import ./helpers { with_head_in_bed }

with test_tabs

test "a new wall has no awkward cuts, and can be undone" {
  (example, openings) =
    each(("Blank, in this brick", 0), ("Town house", 6), ("Garage, in inches", 3))
  tab = open_tab("/")
  tab.click("New wall")
  tab.click(example)
  expect summary(tab)[2..4] == ["0", "0"] and tab.count(css(".opening")) == openings
  tab.click("Undo")
  expect summary(tab)[2] == "32"
}

test "New wall asks before it replaces a wall of my own, and Cancel keeps that" {
  mine = with_head_in_bed()
  tab = open_wall(mine)
  choose_new_wall(tab, "Garage, in inches")
  expect saved_wall(tab) == mine and is_asking(tab)
  expect tab.has_text(css("dialog"), "can't be brought back once the page is reloaded or closed")
  tab.click("Cancel")
  tab.reload()
  expect tab.value("Wall length") == "4490" and shown_units(tab) == "mm"
  expect saved_wall(tab) == mine and tab.count(css(".opening.pinned")) == 2

  choose_new_wall(tab, "Garage, in inches")
  tab.click("Replace the wall")
  expect saved_wall(tab) == Example.garage.wall(mine) and shown_units(tab) == "inches"
}

test "New wall doesn't ask about an example, until that's been changed" {
  tab = open_tab("/")
  for (example, length) in [("Town house", "6290"), ("Cottage", "6515")] {
    choose_new_wall(tab, example)
    expect not is_asking(tab) and tab.value("Wall length") == length
  }

  enter(tab, "From left", "3590")
  choose_new_wall(tab, "Town house")
  expect is_asking(tab) and saved_wall(tab)?.openings.size == 3
}
