import test_tabs { BrowserTab, css, open_tab }
import ./drawing { drawn_opening }
import ./examples { Example, cottage }
import ./page_steps { enter, open_wall }
import ./page_text { notices, saved_wall, selected_name, summary }
import ./sample_walls { uneven_heads_wall }

with test_tabs

test "the arrows step a window from one good place to the next, and Shift nudges it" {
  tab = open_tab("/")
  tab.click("Window 3")
  tab.press("left")
  expect drawn_opening(tab, 3)[0] == 3590 and summary(tab)[2] == "0"
  tab.press("shift+right")
  tab.press("down")
  expect drawn_opening(tab, 3) == [3591, 825, 1135, 1200]
  tab.press("ctrl+z")
  tab.press("ctrl+z")
  tab.press("ctrl+shift+z")
  expect drawn_opening(tab, 3) == [3591, 900, 1135, 1200]
}

test "no key moves or removes a pinned window" {
  tab = open_tab("/")
  tab.press_in("Window 3", "p")
  for key in ["left", "up", "shift+right", "delete"] { tab.press(key) }
  expect drawn_opening(tab, 3) == [3615, 900, 1135, 1200]
  expect notices(tab).contains("Window 3 is pinned.")
  tab.press("p")
  tab.press("delete")
  expect tab.count(css(".opening")) == 2
}

test "the help lists the keys, and closes" {
  tab = open_tab("/")
  tab.click("Help")
  expect tab.is_visible("Pin or unpin")
  tab.press("escape")
  expect not tab.is_visible("Pin or unpin")
}

// Presses Tab until this control has the focus.
fn tab_to(tab: BrowserTab, target: Str) {
  for _ in 0..20 {
    if tab.is_focused(target) { return }
    tab.press("tab")
  }

  panic("Tab doesn't lead to {target}")
}

test "a door between two windows can be resized with no mouse" {
  tab = open_tab("/")
  tab.press_in("Door 2", "p")
  tab.press("enter")
  tab_to(tab, "Height")
  enter(tab, "Height", "2025")
  expect drawn_opening(tab, 2) == [2240, 0, 910, 2025]
  expect drawn_opening(tab, 3) == [3615, 900, 1135, 1200]
}

test "heads can be leveled with no mouse, and the focus keeps its place" {
  tab = open_wall(uneven_heads_wall())
  tab.press_in("Door 2", "enter")
  tab_to(tab, "Level heads")
  tab.press(each("enter", "space"))
  expect saved_wall(tab) == uneven_heads_wall(900, 1050) and tab.is_focused(css(".leveling"))
  tab.press("ctrl+z")
  expect saved_wall(tab) == uneven_heads_wall()
  tab.press("tab")
  expect tab.is_focused("Level heads")
}

// An opening is a button, so Enter and Space both press it.
test "every control that a click brings up for an opening can be reached by keys" {
  set_time_limit(120s)
  wall = each(Example.cottage, Example.townhouse).wall(cottage())
  tab = open_wall(wall)
  for i, opening in wall.openings {
    tab.click(opening.name())
    controls = ".inspector :is(button, input):enabled"
    count = tab.count(css(controls))

    tab.press_in(opening.name(), if i % 2 == 0 { "enter" } else { "space" })
    tab_to(tab, css(".inspector h2 + [aria-pressed]"))
    for _ in 0..count {
      expect selected_name(tab) == opening.name()
      expect tab.count(css("{controls}:focus")) == 1
      tab.press("tab")
    }
  }
}
