// Opens the page, and takes the steps that many tests share.
import json
import test_tabs { BrowserTab, open_blank_tab }
import ./length { Units }
import ./wall { Wall }

pub fn open_wall(wall: Wall, units: Units = :metric) -> BrowserTab {
  tab = open_blank_tab()
  tab.store(:local, "wall", json.encode(wall))
  tab.store(:local, "preferences", "\{\"units\":{json.encode(units)}}")
  tab.visit("/")
  expect tab.value("Wall length") == units.figure(wall.length)
  tab
}

// A first visit, on a phone.
pub fn open_phone() -> BrowserTab {
  tab = open_blank_tab()
  tab.add_touch_screen()
  tab.resize(390, 800)
  tab.visit("/")
  tab
}

pub fn enter(tab: BrowserTab, field: Str, text: Str) {
  tab.type(field, text)
  tab.press("enter")
}

pub fn choose_new_wall(tab: BrowserTab, example: Str) {
  tab.click("New wall")
  tab.click(example)
}
