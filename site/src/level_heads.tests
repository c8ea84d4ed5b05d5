// The Level heads button. The first six tests are the owner's own cases.
import json
import test_tabs { BrowserTab, css, open_blank_tab, wait }
import ./helpers { rect, wall_with, with_all_pinned }
import ./length { Units, mm }
import ./page_steps { open_wall }
import ./page_text { saved_wall, selected_name, summary, verdict }
import ./sample_walls { uneven_heads_wall }
import ./span { Rect }
import ./wall { Change }

with test_tabs

fn level_to(tab: BrowserTab, name: Str) {
  tab.focus(name)
  tab.click("Level heads")
}

// The newest notice.
fn message(tab: BrowserTab) -> Text { (tab.texts(css(".toast")).first() else "").replace(" ×", "") }

// Each opening's sill and head, as the sheet lists them.
fn levels(tab: BrowserTab) -> List<Text> {
  heads = tab.texts(css(".openings td:nth-child(5)"))
  sills = tab.texts(css(".openings td:nth-child(4)"))
  List.filled_by(heads.size, i => "{sills[i]} to {heads[i]}")
}

test "the windows come level with the door, in one step that's saved" {
  tab = open_wall(uneven_heads_wall())
  level_to(tab, "Door 2")
  expect saved_wall(tab) == uneven_heads_wall(900, 1050) and message(tab) == "Leveled 2 heads."
  expect tab.texts(css(".gauge .noted")).last() == "28 2100 Head of 1, 2, 3"
  expect summary(tab)[..2] == ["508", "92"]
  expect selected_name(tab) == "Door 2" and tab.is_disabled("Level heads")
  tab.click("Undo")
  expect saved_wall(tab) == uneven_heads_wall() and tab.is_disabled("Undo")
  expect tab.is_enabled("Level heads")
  tab.click("Redo")
  tab.reload()
  expect levels(tab) == ["900 to 2100", "0 to 2100", "1050 to 2100"]
}

test "a door gets taller to come level with a window" {
  tab = open_wall(uneven_heads_wall())
  level_to(tab, "Window 1")
  expect levels(tab) == ["975 to 2175", "0 to 2175", "1125 to 2175"]
  expect message(tab) == "Leveled 2 heads." and summary(tab)[..2] == ["504", "92"]
}

test "a head that's 300 mm off is on the story, and one that's 301 off isn't" {
  tab = open_wall(uneven_heads_wall(1200, 749))
  level_to(tab, "Door 2")
  expect saved_wall(tab) == uneven_heads_wall(900, 749) and message(tab) == "Leveled 1 head."
  expect tab.is_disabled("Level heads")
}

test "nothing is snapped, though the new level misses the bond" {
  tab = open_wall(uneven_heads_wall(930, 1050))
  expect tab.is_checked("Snap as I drag")
  level_to(tab, "Window 1")
  expect levels(tab) == ["930 to 2130", "0 to 2130", "1080 to 2130"]
  expect verdict(tab) == "3 openings miss the bond" and summary(tab)[2] == "24"
}

test "a window that would go below the base is named each time, and adds no step to undo" {
  var wall = uneven_heads_wall()
  wall.apply(:place(1, rect(665, 75, 1135, 2250)))
  tab = open_wall(wall)
  level_to(tab, "Door 2")
  expect levels(tab) == ["75 to 2325", "0 to 2100", "1050 to 2100"]
  expect message(tab) == "Leveled 1 head. Window 1 would go below the base."
  tab.click("Level heads")
  expect message(tab) == "No head was leveled. Window 1 would go below the base."
  tab.click("Undo")
  expect saved_wall(tab) == wall and tab.is_disabled("Undo")
}

test "leveling upstairs leaves the heads downstairs alone" {
  tab = open_wall(wall_with(5390, 5100, [
    rect(665, 975, 1135, 1200), rect(2240, 0, 910, 2100),
    rect(665, 3600, 1135, 1050), rect(3590, 3675, 1135, 1050),
  ]))
  level_to(tab, "Window 3")
  expect levels(tab) == ["975 to 2175", "0 to 2100", "3600 to 4650", "3600 to 4650"]
  expect message(tab) == "Leveled 1 head."
}

test "the message gives each reason in the units in use, and stays long enough to read" {
  var wall = wall_with(7000, 3000, [
    rect(200, 975, 910, 1200), rect(1300, 900, 910, 1200), rect(2400, 0, 910, 2100),
    rect(3500, 0, 910, 2100), rect(3500, 2200, 910, 600), rect(4600, 900, 910, 1200),
  ])
  for change in [Change.pin(1, true), :pin(2, true), :keep_size(3, true)] { wall.apply(change) }
  (units, pier) = each((Units.metric, "50 mm"), (Units.imperial, `2"`))
  tab = open_wall(wall, units)
  level_to(tab, "Window 1")
  wait(13s)
  expect message(tab)
    == "Leveled 1 head. Window 2 is pinned. Door 3 keeps its size. Door 4 would be less than {pier} from Window 5."
  wall.apply(:place(6, rect(4600, 975, 910, 1200)))
  expect saved_wall(tab) == wall
  wait(2s)
  expect message(tab) == ""
}

test "in inches, heads that read the same are still made exactly level" {
  var wall = uneven_heads_wall(900, 1050)
  up = wall.openings[0].rect.up.shifted(mm / 10)
  wall.apply(:place(1, wall.openings[0].rect.with_span(:up, up)))
  tab = open_wall(wall, :imperial)
  level_to(tab, "Door 2")
  expect saved_wall(tab) == uneven_heads_wall(900, 1050) and message(tab) == "Leveled 1 head."
  expect tab.texts(css(".leveling .hint")) == [`Brings this story's heads to 6' 10 11/16".`]
}

test "the button is disabled for an opening that's alone on its story, but not by pins" {
  tab = open_wall(with_all_pinned(uneven_heads_wall(1200, 749)))
  for (name, is_enabled) in [("Window 1", true), ("Door 2", true), ("Window 3", false)] {
    tab.focus(name)
    expect tab.is_enabled("Level heads") == is_enabled
  }
}

// The page picks Window 3 for missing the bond, and afterward Window 1 misses it too.
test "an opening that the page had picked stays selected" {
  tab = open_wall(uneven_heads_wall(900, 1080))
  expect selected_name(tab) == "Window 3"
  tab.click("Level heads")
  expect verdict(tab) == "3 openings miss the bond" and selected_name(tab) == "Window 3"
}

test "a press that changes nothing leaves Redo as it was" {
  tab = open_wall(with_all_pinned(uneven_heads_wall()))
  tab.click("Flemish")
  tab.click("Undo")
  level_to(tab, "Door 2")
  expect message(tab) == "No head was leveled. Window 1 is pinned. Window 3 is pinned."
  expect tab.is_disabled("Undo") and tab.is_enabled("Redo")
}

test "a height that's half typed is sent first, and the others come level with that" {
  tab = open_wall(uneven_heads_wall())
  tab.focus("Door 2")
  tab.type("Height", "2250")
  tab.click("Level heads")
  expect levels(tab) == ["1050 to 2250", "0 to 2250", "1200 to 2250"]
}

test "a tab that missed another's pin levels nothing, and says just that" {
  var pinned = uneven_heads_wall()
  pinned.apply(:pin(1, true))
  tab = open_wall(uneven_heads_wall())
  tab.store(:local, "wall", json.encode(pinned), is_heard: false)
  level_to(tab, "Door 2")
  expect saved_wall(tab) == pinned and tab.count(css(".toast")) == 1
  expect message(tab) == "Another tab has changed the wall, so that wasn't done."
}

test "on a phone, a tap levels the heads, and the longest message can be scrolled and dismissed" {
  set_time_limit(120s)

  // These pairs are each other's obstacles, and they fill the longest wall.
  var places: List<Rect> = [rect(50, 900, 300, 1200), rect(400, 975, 300, 1200)]
  for i in 2..57 {
    places.extend([rect(50 + 350 * i, 900, 300, 900), rect(50 + 350 * i, 2100, 300, 300)])
  }

  tab = open_blank_tab()
  tab.add_touch_screen()
  tab.resize(360, 740)
  tab.store(:local, "wall", json.encode(wall_with(20_000, 2550, places)))
  tab.visit("/")
  tab.focus("Window 1")
  tab.tap("Level heads")
  expect message(tab)
    .starts_with("Leveled 1 head. Window 3 would be less than 50 mm from Window 4.")
  expect message(tab).ends_with("Window 112 would be less than 50 mm from Window 111.")
  expect not tab.overflows_horizontally(css("html"))

  // The text's first line is inside the notice to begin with, and its last once it's scrolled.
  notice = tab.bounding_box(css(".toast"))
  bottom = notice.y + notice.height
  expect 0.0 <= notice.y <= tab.bounding_box(css(".toast > :first-child")).y and bottom <= 740.0
  tab.scroll_by(css(".toast"), 0.0, 9000.0)
  text = tab.bounding_box(css(".toast > :first-child"))
  expect text.y < notice.y and text.y + text.height <= bottom
  expect notice.y <= tab.bounding_box("Dismiss").y < bottom
  tab.tap("Dismiss")
  expect message(tab) == ""
}
