import test_tabs { BrowserTab, css, open_tab }
import ./drawing { drawn_opening }
import ./helpers { rect, wall_with, with_sizes_kept }
import ./odd_walls { framed_wall, jostled_wall }
import ./page_steps { enter, open_wall }
import ./page_text {
  diagnosis, listed_openings, notices, saved_wall, selected_name, sheet_misfits, summary,
}
import ./sample_walls { bought_frame_wall, rival_openings_wall }

with test_tabs

fn offered(tab: BrowserTab) -> List<Text> { tab.texts(css(".suggestions strong")) }

test "the first suggestion mends the window that's an inch out" {
  tab = open_tab("/")
  expect tab.has_text(css(".diagnosis"), "Its left jamb and right jamb miss the bond.")
  expect offered(tab) == ["25 mm left", "87.5 mm right", "137.5 mm left"]
  expect tab.count(css(".suggested")) == 3
  tab.hover(css(".best"))
  expect tab.count(css(".preview")) == 1
  tab.click(css(".best"))
  expect tab.value("From left") == "3590" and drawn_opening(tab, 3) == [3590, 900, 1135, 1200]

  // Each of the 8 pairs of rows beside the window now has 3 more whole bricks.
  expect summary(tab)[..4] == ["667", "94", "0", "0"]
  expect selected_name(tab) == "Window 3"
  expect tab.has_text(css(".diagnosis"), "It works in whole and half bricks.")
}

test "typed figures aren't snapped, and the joints take up what they can" {
  tab = open_tab("/")
  enter(tab, "From left", "3592")
  expect summary(tab)[2] == "0" and summary(tab)[4] == "9.7–12 mm"
  enter(tab, "Sill", "940")
  enter(tab, "Width", "1180")
  enter(tab, "Height", "1160")
  expect drawn_opening(tab, 3) == [3592, 940, 1180, 1160]
  expect tab.has_text(css(".diagnosis"), "Its right jamb and sill miss the bond.")
}

test "a figure that would hit the door is refused" {
  tab = open_tab("/")
  enter(tab, "From left", "3000")
  expect notices(tab).contains("less than 50 mm from Door 2") and tab.value("From left") == "3615"
}

test "a half-typed figure goes to its own window when another is clicked" {
  tab = open_tab("/")
  tab.type("Width", "910")
  tab.click("Window 1")
  expect drawn_opening(tab, 3)[2] == 910 and tab.value("Width") == "1135"
}

test "a pinned window can't be edited, and stays put when the brick changes" {
  tab = open_tab("/")
  tab.click("Pin")
  expect tab.is_disabled("From left") and tab.is_disabled("Remove") and offered(tab).is_empty()
  tab.type("Standard brick", "US modular")
  tab.click("English")
  expect drawn_opening(tab, 3) == [3615, 900, 1135, 1200]
  tab.click("Pinned")
  expect tab.is_enabled("From left") and not offered(tab).is_empty()
}

test "every opening can be removed" {
  tab = open_tab("/")
  tab.click("Remove")
  tab.click("Remove")
  tab.click("Pinned")
  tab.click("Remove")
  expect tab.has_text(css(".inspector"), "This wall has no openings.")
  expect summary(tab)[..4] == ["{17 * 29 + 17 * 28}", "34", "0", "0"]
}

test "a double click takes one suggestion, and removes one opening" {
  tab = open_tab("/")
  tab.double_click(css(".best"))
  expect tab.value("From left") == "3590"
  tab.double_click("Remove")
  expect tab.count(css(".opening")) == 2
}

// Pressing the button sends the figure, and the suggestions are worked out afresh before it's let
// go.
test "a press on a suggestion, with a figure half typed, doesn't take another in its place" {
  tab = open_tab("/")
  tab.type("From left", "3590")
  expect offered(tab)[0] == "25 mm left"
  tab.hover(css(".suggestions button:first-child"))
  tab.pointer_down()
  tab.pointer_up()
  expect tab.value("From left") == "3590"
}

test "a press on a suggestion leaves the window where that one said, or else where it was typed" {
  set_time_limit(120s)
  (left, place) = (each("3590", "3640", "3900"), each(1..=3))
  tab = open_tab("/")
  tab.type("From left", left)
  button = ".suggestions button:nth-child({place})"
  [said] = tab.texts(css("{button} small")) else panic("there are three suggestions")
  tab.hover(css(button))
  tab.pointer_down()
  tab.pointer_up()
  expect tab.value("From left") == left or said == "{tab.value("From left")} mm from left"
}

// The openings that the sheet has as missing the bond.
fn misfits(tab: BrowserTab) -> List<Text> { sheet_misfits(tab).map(line => line.cut('\'').0) }

test "a suggestion says which window it would put off the bond" {
  tab = open_wall(rival_openings_wall())
  expect misfits(tab) == ["Door 1", "Window 2", "Window 4"]
  expect offered(tab)[0] == "6.5 mm right, 16 mm narrower"
  expect tab.texts(css(".best .warning")) == ["Puts Window 3 off the bond"]
  tab.click(css(".best"))
  expect misfits(tab) == ["Window 3", "Window 4"]
}

// Takes each suggestion in turn, and gives the most openings that any one of them spoiled.
fn check_warnings(tab: BrowserTab, name: Str) -> Int {
  tab.focus(name)
  var most = 0
  for place in 1..=offered(tab).size {
    button = ".suggestions button:nth-child({place})"
    (said, before) = (tab.texts(css("{button} .warning")), misfits(tab))
    tab.click(css(button))
    spoiled = misfits(tab).filter(other => other != name and not before.has(other))
    expect said.map(it => it.replace(" and ", ", "))
      == if spoiled.is_empty() { [] } else { ["Puts {spoiled.join(", ")} off the bond"] }
    most = max(most, spoiled.size)
    tab.click("Undo")
  }

  most
}

// These walls were picked for having a suggestion that spoils a jamb, a sill or a head.
test "each suggestion names just the other openings that taking it puts off the bond" {
  set_time_limit(120s)
  wall = jostled_wall(each(1, 52, 109, 121))
  tab = open_wall(wall)
  expect wall.openings.map(opening => check_warnings(tab, opening.name())).max() == 1
}

test "with broken bond, a suggestion still names the openings that it puts off the bond" {
  set_time_limit(120s)
  (seed, name) = each((37, "Window 4"), (57, "Window 2"))
  expect check_warnings(open_wall(framed_wall(u32(seed), true)), name) >= 1
}

test "a suggestion that spoils two windows names both, pinned or not" {
  var wall = rival_openings_wall()
  wall.apply(:place(3, rect(4042, 1050, 685, 450)))
  wall.apply(:add(:window, rect(4042, 1650, 685, 450)))
  wall.apply(:pin(5, true))
  tab = open_wall(wall)
  expect check_warnings(tab, "Door 1") == 2
  expect tab.texts(css(".best .warning")) == ["Puts Window 3 and Window 5 off the bond"]
}

// With the door at 560, Window 3 misses already. The press sends the 550, which mends that window.
test "a press on a suggestion doesn't take it if its warning has only just appeared" {
  tab = open_wall(rival_openings_wall())
  enter(tab, "From left", "560")
  tab.type("From left", "550")
  expect tab.texts(css(".best small")) == ["556.5 mm from left"]
  expect tab.count(css(".best .warning")) == 0
  tab.hover(css(".best"))
  tab.pointer_down()
  tab.pointer_up()
  expect tab.value("From left") == "550" and not misfits(tab).has("Window 3")
}

fn keeps_size(tab: BrowserTab) -> Bool { tab.attribute("Keep size", "aria-pressed") == "true" }

test "a window that keeps its size can be moved, but nothing on the page resizes it" {
  tab = open_wall(bought_frame_wall())
  expect tab.count(css(".handle")) == 4 and offered(tab).has("47.5 mm wider")
  tab.click("Keep size")
  expect tab.count(css(".handle")) == 0 and tab.is_disabled("Width") and tab.is_disabled("Height")
  expect diagnosis(tab) == "Its right jamb misses the bond. Its width can't work in this wall."
  expect offered(tab).is_empty()
  tab.click("Fit to the bricks")
  expect saved_wall(tab) == with_sizes_kept(bought_frame_wall())

  enter(tab, "From left", "700")
  expect saved_wall(tab)?.opening(1)?.rect == rect(700, 900, 1200, 1200)
  tab.click("Undo")
  expect tab.value("From left") == "665" and keeps_size(tab)
  tab.click("Undo")
  expect saved_wall(tab) == bought_frame_wall() and not keeps_size(tab)
  expect tab.count(css(".handle")) == 4 and tab.is_enabled("Width")
}

test "Keep size is switched while a window is pinned, is saved, and is marked in both places" {
  tab = open_wall(bought_frame_wall())
  tab.click("Pin")
  tab.click("Keep size")
  tab.reload()
  expect keeps_size(tab) and tab.count(css("#opening-1 :is(.pin, .padlock)")) == 2
  expect listed_openings(tab) == ["Window 1, pinned, keeps its size 665 1200 900 2100"]
  expect diagnosis(tab).ends_with("can't work in this wall. It's pinned, so it never moves.")
  tab.click("Keep size")
  expect not keeps_size(tab) and tab.count(css(".padlock")) == 0 and tab.is_visible("Pinned")
}

test "a move that mends only one direction isn't said to work" {
  tab = open_wall(with_sizes_kept(wall_with(3140, 2400, [rect(690, 1460, 910, 640)])))
  expect diagnosis(tab).ends_with("Its height can't work in this wall. These would help:")
  expect offered(tab)[0] == "25 mm left"
}

test "a width that's half typed is sent before Keep size takes hold, and can be undone after it" {
  tab = open_wall(bought_frame_wall())
  tab.type("Width", "910")
  tab.click("Keep size")
  expect tab.value("Width") == "910" and keeps_size(tab)
  for button in ["Undo", "Undo"] { tab.click(button) }
  expect saved_wall(tab) == bought_frame_wall()
  for button in ["Redo", "Redo"] { tab.click(button) }
  expect tab.value("Width") == "910" and keeps_size(tab) and notices(tab) == ""
}
