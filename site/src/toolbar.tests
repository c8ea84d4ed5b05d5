import test_tabs { css, open_tab, wait }
import ./drawing { drawn_opening, point_at }
import ./helpers { rect, wall_with, with_all_pinned }
import ./page_steps { enter, open_wall }
import ./page_text {
  is_green, listed_openings, notices, saved_wall, selected_name, sheet_misfits, summary, verdict,
}
import ./sample_walls { head_in_bed_wall, window_at_end_wall }
import ./wall { Wall }

with test_tabs

test "one press fits the wall, and says what it did" {
  tab = open_tab("/")
  expect verdict(tab) == "Window 3 misses the bond"
  tab.click("Fit to the bricks")
  expect verdict(tab) == "No awkward cuts" and notices(tab).contains("Moved 1 opening.")
  expect drawn_opening(tab, 3)[0] == 3590 and tab.is_disabled("Fit to the bricks")
}

test "a press says which window it resized, from what to what, for long enough to read" {
  tab = open_wall(window_at_end_wall())
  tab.click("Fit to the bricks")
  expect tab.value("From left") == "3252.5" and tab.value("Width") == "572.5"
  expect summary(tab)[2] == "32"
  wait(7s)
  expect notices(tab)
    == "Resized 1 opening. Window 1 was 600 × 1200 mm, and is now 572.5 × 1200 mm. ×"
}

test "two windows that are one over the other are fitted in line" {
  places = [rect(3200, 900, 900, 1200), rect(3200, 3450, 900, 1200)]
  tab = open_wall(wall_with(4800, 5100, places, bond: :flemish))
  tab.click("Fit to the bricks")
  expect listed_openings(tab) == ["Window 1 3234 905 900 2100", "Window 2 3234 905 3450 4650"]
  expect verdict(tab) == "No awkward cuts"
  expect notices(tab).contains("Window 1 was 900") and notices(tab).contains("Window 2 was 900")
}

test "the button that fits the wall warns that it may resize" {
  tab = open_tab("/")
  tab.hover("Fit to the bricks")
  wait(1s)
  expect tab.is_visible("Moves the unpinned openings, and resizes them if it must")
}

test "fitting to a new brick leaves the pinned door where it is" {
  tab = open_tab("/")
  tab.type("Standard brick", "Dutch Waal")
  before = summary(tab)[2].to_int() else 0
  tab.click("Fit to the bricks")
  expect drawn_opening(tab, 2) == [2240, 0, 910, 2100]
  expect (summary(tab)[2].to_int() else before) < before
}

test "there's nothing to fit if what's out of place is pinned" {
  tab = open_tab("/")
  tab.click("Pin")
  expect verdict(tab) == "Window 3 is pinned off the bond" and tab.is_disabled("Fit to the bricks")
}

test "a new door is selected, and another is refused when there's no room" {
  tab = open_tab("/")
  tab.click("Fit to the bricks")
  tab.click("Add a door")
  expect selected_name(tab) == "Door 4" and verdict(tab) == "No awkward cuts"
  tab.click("Add a door")
  expect notices(tab).contains("no room for another door") and tab.count(css(".opening")) == 4
}

fn full_ground_floor_wall(height: Int) -> Wall {
  wall_with(5390, height, [
    rect(440, 900, 1135, 1200), rect(2015, 0, 910, 2100), rect(3365, 900, 1585, 1200),
  ])
}

test "a new window goes upstairs if the ground floor is full" {
  wall = full_ground_floor_wall(5100)
  tab = open_wall(wall)
  tab.click("Add a window")
  expect selected_name(tab) == "Window 4" and tab.value("Sill") == "2175"
  expect saved_wall(tab) is some(saved) and saved.openings[..3] == wall.openings
  expect verdict(tab) == "No awkward cuts"
}

test "there's no room for a door beside a full ground floor, or for a window if it's all there is" {
  (height, kind) = each((5100, "door"), (2400, "window"))
  tab = open_wall(full_ground_floor_wall(height))
  tab.click("Add a {kind}")
  expect notices(tab).contains("no room for another {kind}") and tab.count(css(".opening")) == 3
}

test "a length that doesn't suit the brick is offered better ones" {
  tab = open_tab("/")
  tab.click("Fit to the bricks")
  enter(tab, "Thinnest joint", "10")
  enter(tab, "Thickest joint", "10")
  enter(tab, "Wall length", "6550")
  expect verdict(tab) == "The wall's length misses the bond"
  expect tab.texts(css("[aria-label='Better length'] button")) == ["6515 mm", "6627.5 mm"]
  tab.click("6627.5 mm")
  expect verdict(tab) == "No awkward cuts"
}

test "with snapping off, a window stays where it's dropped" {
  tab = open_tab("/")
  tab.click("Snap as I drag")
  point_at(tab, 4000, 1200)
  tab.pointer_down()
  point_at(tab, 4145, 1200)
  tab.pointer_up()
  expect 3752 <= drawn_opening(tab, 3)[0] <= 3768 and summary(tab)[2] != "0"
}

test "a head that falls in a bed gets a warning, and is named on the sheet and on paper" {
  tab = open_wall(head_in_bed_wall())
  expect summary(tab)[..4] == ["426", "76", "0", "0"]
  expect verdict(tab) == "Window 2 is pinned off the bond" and not is_green(tab)
  expect sheet_misfits(tab) == ["Window 2's head misses the bond."]
  tab.set_printing(true)
  expect sheet_misfits(tab) == ["Window 2's head misses the bond."]
}

test "a sill that falls in a bed gets a warning, and is named on the sheet" {
  tab = open_wall(with_all_pinned(wall_with(4490, 2400, [
    rect(665, 900, 910, 1200), rect(2465, 905, 910, 1195),
  ])))
  expect summary(tab)[..4] == ["480", "64", "0", "0"]
  expect verdict(tab) == "Window 2 is pinned off the bond" and not is_green(tab)
  expect sheet_misfits(tab) == ["Window 2's sill misses the bond."]
}

test "the all-clear comes once a head is taken out of its bed" {
  tab = open_tab("/")
  enter(tab, "From left", "3590")
  enter(tab, "Height", "1205")
  expect verdict(tab) == "Window 3 misses the bond" and not is_green(tab)
  expect sheet_misfits(tab) == ["Window 3's head misses the bond."]
  expect tab.texts(css(".best")) == ["5 mm shorter 3590 mm from left"]
  tab.click(css(".best"))
  expect verdict(tab) == "No awkward cuts" and is_green(tab)
  expect not tab.has_text(css(".site-sheet"), "the bond")
}
