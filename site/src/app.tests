import json
import test_tabs { css, open_tab }
import ./drawing { drawn_bricks, drawn_in }
import ./helpers { rect, wall_with }
import ./page_text { summary }

with test_tabs

// Worked by hand, for each pair of rows:
//    6 pairs beside the door alone, with 48 whole bricks and 4 halves
//    8 pairs beside the windows, with 23 whole, 8 halves and 4 awkward cuts
//    3 pairs over the top, with 57 whole and 2 halves
// A joint lines up between each of the 16 rows beside the window and the row below it.
test "the first screen counts the bricks that it draws" {
  tab = open_tab("/")
  expect summary(tab) == ["643", "94", "32", "16", "10 mm", "10 mm"]
  bricks = drawn_bricks(tab)
  expect bricks.count(it => it.right - it.left == 2150) == 643
  expect bricks.count(it => it.right - it.left == 1025) == 94
  expect bricks.size == 643 + 94 + 32
  expect drawn_in(tab, ".flags").size == 16
}

test "the page fits a phone" {
  tab = open_tab("/")
  tab.resize(360, 740)
  tab.click("inches")
  expect not tab.overflows_horizontally(css("html"))
}

test "clicking and typing at random breaks nothing" {
  set_time_limit(120s)
  open_tab("/").run_random_steps(60)
}

// The piers are 200 mm wide and stack bond doesn't halve them, so each row is two lone bricks.
test "a wall with no vertical joints still has its figures" {
  wall = wall_with(1310, 600, [rect(200, 0, 910, 600)], bond: :stack)
  tab = open_tab("/")
  tab.store(:local, "wall", json.encode(wall))
  expect summary(tab) == ["0", "0", "16", "Allowed", "None", "10 mm"]
}
