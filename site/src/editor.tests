import json
import test_tabs { BrowserTab, css, open_tab }
import ./drawing { drawn_opening, enter, notices }

with test_tabs

fn saved_wall(tab: BrowserTab) -> Wall? { json.try_decode<Wall>(try tab.stored(:local, "wall")) }

test "a tab that missed another's pin can't move that window, or lose the pin" {
  tab = open_tab("/")
  enter(tab, "From left", "3640")
  var pinned = saved_wall(tab) else panic("the move was saved")
  pinned.apply(:pin(3, true))
  tab.store(:local, "wall", json.encode(pinned), is_heard: false)
  match each("move", "Undo", "Fit to the bricks", "Remove", "English", "New wall") {
    "move" => enter(tab, "From left", "3800")
    "New wall" => {
      tab.click("New wall")
      tab.click("Garage, in inches")
    }
    button => tab.click(button)
  }

  expect saved_wall(tab) == pinned and drawn_opening(tab, 3) == [3640, 900, 1135, 1200]
  expect tab.is_visible("Pinned") and tab.is_disabled("Undo")
  expect notices(tab) == "Another tab has changed the wall, so that wasn't done. ×"

  // Now that it has caught up, it can carry on.
  tab.click("Flemish")
  pinned.apply(:use_bond(:flemish))
  expect saved_wall(tab) == pinned
}

test "a window can still be unpinned and moved when nothing can be saved" {
  tab = open_tab("/")
  tab.click("Pin")
  tab.set_storage_full(true)
  tab.click("Pinned")
  enter(tab, "From left", "3700")
  expect drawn_opening(tab, 3)[0] == 3700
  tab.click("Undo")
  expect drawn_opening(tab, 3)[0] == 3615
}
