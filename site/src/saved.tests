import json
import test_tabs { BrowserTab, open_blank_tab, open_tab, wait }
import ./drawing { drawn_opening }
import ./length { mm }
import ./page_steps { choose_new_wall, enter }
import ./page_text { notices, saved_wall, shown_units }
import ./sample_walls { head_in_bed_wall }

with test_tabs

test "a tab that missed another's pin can't move that window, or lose the pin" {
  tab = open_tab("/")
  enter(tab, "From left", "3640")
  var pinned = saved_wall(tab) else panic("the move was saved")
  pinned.apply(:pin(3, true))
  tab.store(:local, "wall", json.encode(pinned), is_heard: false)
  match each("move", "Undo", "Fit to the bricks", "Remove", "English", "New wall") {
    "move" => enter(tab, "From left", "3800")
    "New wall" => {
      choose_new_wall(tab, "Garage, in inches")
      tab.click("Replace the wall")
    }
    button => tab.click(button)
  }

  expect saved_wall(tab) == pinned and drawn_opening(tab, 3) == [3640, 900, 1135, 1200]
  expect tab.is_visible("Pinned") and tab.is_disabled("Undo")
  expect notices(tab) == "Another tab has changed the wall, so that wasn't done. ×"

  // Now that it has caught up, it can carry on.
  tab.click("Flemish")
  pinned.apply(:use_bond(:flemish))
  expect saved_wall(tab) == pinned
}

test "a tab that missed another's Keep size can't resize that window" {
  tab = open_tab("/")
  enter(tab, "Width", "1200")
  var kept = saved_wall(tab) else panic("the width was saved")
  kept.apply(:keep_size(3, true))
  tab.store(:local, "wall", json.encode(kept), is_heard: false)
  match each("type", "Undo", "Fit to the bricks") {
    "type" => enter(tab, "Width", "910")
    button => tab.click(button)
  }

  expect saved_wall(tab) == kept and tab.value("Width") == "1200" and tab.is_disabled("Width")
}

test "a window can still be unpinned and moved when nothing can be saved" {
  tab = open_tab("/")
  tab.click("Pin")
  tab.set_storage_full(true)
  tab.click("Pinned")
  enter(tab, "From left", "3700")
  expect drawn_opening(tab, 3)[0] == 3700
  tab.click("Undo")
  expect drawn_opening(tab, 3)[0] == 3615
}

fn open_saved_text(text: Str) -> BrowserTab {
  tab = open_blank_tab()
  tab.store(:local, "wall", text)
  tab.visit("/")
  tab
}

fn cut_short() -> Text { json.encode(head_in_bed_wall()).first_bytes(200) }

fn says_unreadable(tab: BrowserTab) -> Bool {
  notices(tab).contains("The saved wall couldn't be read, so this is an example.")
}

test "a saved wall that's cut short gets a notice, until the wall is changed" {
  expect notices(open_tab("/", browser: "new")) == ""
  tab = open_saved_text(cut_short())
  expect tab.value("Wall length") == "6515" and says_unreadable(tab)
  wait(5m)
  expect says_unreadable(tab)
  enter(tab, "From left", "3590")
  expect notices(tab) == ""
  tab.reload()
  expect drawn_opening(tab, 3)[0] == 3590 and notices(tab) == ""
}

// Each is nothing like a wall, is missing a part, or breaks one of a wall's rules.
fn damaged_texts() -> List<Text> {
  whole = json.encode(head_in_bed_wall())
  ["", "null", `{}`, "[1]", `{"length": -5}`, cut_short(), whole.first_bytes(whole.size - 1)] + [
    whole.replace("stretcher", "herringbone"),
    whole.replace("{4490 * mm}", "{3000 * mm}"),
    whole.replace("{2465 * mm}", "{1500 * mm}"),
  ]
}

test "the page says so whenever it shows the example in place of what's saved, and only then" {
  text = each(damaged_texts())
  tab = open_saved_text(text)
  expect tab.value("Wall length") == "6515" and says_unreadable(tab)

  // Another tab can mend the text. If it's damaged again, this tab keeps its wall until a reload.
  tab.store(:local, "wall", json.encode(head_in_bed_wall()))
  expect tab.value("Wall length") == "4490" and notices(tab) == ""
  tab.store(:local, "wall", text)
  expect tab.value("Wall length") == "4490" and notices(tab) == ""
  tab.reload()
  expect tab.value("Wall length") == "6515" and says_unreadable(tab)
}

test "the notice outlasts whatever leaves the wall as it is, until it's dismissed" {
  tab = open_saved_text(cut_short())
  for button in ["inches", "Snap as I drag", "Window 1"] { tab.click(button) }
  choose_new_wall(tab, "Cottage")
  tab.press("ctrl+z")
  for refused in ["3000", "x", "-", "?"] { enter(tab, "From left", refused) }
  wait(1m)
  expect says_unreadable(tab)
  tab.click(each("OK", "Dismiss"))
  wait(1m)
  expect notices(tab) == "" and tab.stored(:local, "wall") == cut_short()
}

test "any change to the wall ends the notice for good, even one that can't be saved" {
  tab = open_saved_text(cut_short())
  expect says_unreadable(tab)
  tab.set_storage_full(each(false, true))
  match each("Pin", "Fit to the bricks", "Flemish", "New wall") {
    "New wall" => choose_new_wall(tab, "Town house")
    button => tab.click(button)
  }

  expect not says_unreadable(tab)
  tab.click("Undo")
  expect not says_unreadable(tab)
}

test "the notice isn't printed" {
  tab = open_saved_text(cut_short())
  expect says_unreadable(tab)
  tab.set_printing(true)
  expect not tab.screen().contains("couldn't be read")
}

test "a New wall that changes only the units can be undone, and isn't a change to the wall" {
  tab = open_saved_text(cut_short())
  tab.click("inches")
  choose_new_wall(tab, "Cottage")
  expect tab.is_enabled("Undo")
  for (button, units) in [("Undo", "inches"), ("Redo", "mm")] {
    tab.click(button)
    expect shown_units(tab) == units and says_unreadable(tab)
  }
}
