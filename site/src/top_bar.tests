import test_tabs { BrowserTab, css, open_tab }
import ./examples { Example, Standard, brick_of, cottage }
import ./length { Units, mm }
import ./masonry { JointRange }
import ./page_steps { choose_new_wall, enter, open_wall }
import ./page_text { is_asking, notices, saved_wall, shown_units, summary }
import ./sample_walls { head_in_bed_wall }
import ./wall { Change }

with test_tabs

test "a new wall has no awkward cuts, and can be undone" {
  (example, openings) =
    each(("Blank, in this brick", 0), ("Town house", 6), ("Garage, in inches", 3))
  tab = open_tab("/")
  tab.click("New wall")
  tab.click(example)
  expect summary(tab)[2..4] == ["0", "0"] and tab.count(css(".opening")) == openings
  tab.click("Undo")
  expect summary(tab)[2] == "32"
}

test "New wall asks before it replaces a wall of my own, and Cancel keeps that" {
  mine = head_in_bed_wall()
  tab = open_wall(mine)
  choose_new_wall(tab, "Garage, in inches")
  expect saved_wall(tab) == mine and is_asking(tab)
  expect tab.has_text(css("dialog"), "can't be brought back once the page is reloaded or closed")
  tab.click("Cancel")
  tab.reload()
  expect tab.value("Wall length") == "4490" and shown_units(tab) == "mm"
  expect saved_wall(tab) == mine and tab.count(css(".opening.pinned")) == 2

  choose_new_wall(tab, "Garage, in inches")
  tab.click("Replace the wall")
  expect saved_wall(tab) == Example.garage.wall(mine) and shown_units(tab) == "inches"
}

test "Undo of the garage gives a metric wall back in mm, and Redo the garage in inches" {
  mine = head_in_bed_wall()
  tab = open_wall(mine)
  choose_new_wall(tab, "Garage, in inches")
  tab.click("Replace the wall")
  tab.click("Undo")
  expect saved_wall(tab) == mine and not is_asking(tab)
  expect shown_units(tab) == "mm" and tab.value("Wall length") == "4490"
  tab.click("Redo")
  expect saved_wall(tab) == Example.garage.wall(mine) and not is_asking(tab)
  expect shown_units(tab) == "inches" and tab.value("Wall length") == `22' 10 1/2"`
}

test "New wall doesn't ask about an example, until that's been changed" {
  tab = open_tab("/")
  for (example, length) in [("Town house", "6290"), ("Cottage", "6515")] {
    choose_new_wall(tab, example)
    expect not is_asking(tab) and tab.value("Wall length") == length
  }

  enter(tab, "From left", "3590")
  choose_new_wall(tab, "Town house")
  expect is_asking(tab) and saved_wall(tab)?.openings.size == 3
}

test "New wall asks about an example that differs in any one way, and not about one that doesn't" {
  example = each(Example.cottage, Example.townhouse, Example.garage).wall(cottage())
  changes: List<Change> = [
    :pin(3, true),
    :remove(3),
    :resize(example.length, example.height + mm),
    :use_brick(brick_of(Standard.block)),
    :use_joints(JointRange { ..example.joints, most: 13 * mm }),
    :use_bond(:stack),
  ]

  var wall = copy example
  if changes.get(each(0..=changes.size)) is some(change) { wall.apply(change) }
  tab = open_wall(wall)
  choose_new_wall(tab, "Blank, in this brick")
  expect is_asking(tab) == (wall != example) and (saved_wall(tab) == wall) == is_asking(tab)
}

// A step back and a step forward are waiting, so the question could disturb either.
fn open_between_steps(units: Units) -> BrowserTab {
  tab = open_wall(head_in_bed_wall(), units)
  for button in ["Flemish", "English", "Undo"] { tab.click(button) }
  tab
}

test "turning the question down changes nothing, even what Undo and Redo will do" {
  (example, units) = each(
    (Example.blank, Units.metric),
    (Example.cottage, Units.imperial),
    (Example.townhouse, Units.imperial),
    (Example.garage, Units.metric),
  )

  tab = open_between_steps(units)
  before = tab.screen()
  choose_new_wall(tab, example.label)
  expect is_asking(tab)
  tab.press("ctrl+z")
  if each(true, false) { tab.click("Cancel") } else { tab.press("escape") }
  expect tab.screen() == before
  for (button, bond) in [("Redo", "english"), ("Undo", "flemish"), ("Undo", "stretcher")] {
    tab.click(button)
    expect saved_wall(tab)?.bond.name == bond and shown_units(tab) == units.label
  }

  expect saved_wall(tab) == head_in_bed_wall() and tab.is_disabled("Undo")
}

test "agreeing doesn't replace what another tab has saved since the question was asked" {
  (tab, other) = (open_wall(head_in_bed_wall()), open_tab("/"))
  choose_new_wall(tab, "Garage, in inches")
  other.click("Flemish")
  theirs = saved_wall(other)
  tab.click("Replace the wall")
  expect saved_wall(tab) == theirs and shown_units(tab) == "mm"
  expect notices(tab) == "Another tab has changed the wall, so that wasn't done. ×"
}
