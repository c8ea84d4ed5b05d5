// The owner's worked cases, each from a press or a key to what the page then says. The first is the
// example in README.md.
import test_tabs { BrowserTab, css, open_tab, wait }
import ./helpers { plain_wall, rect, wall_with, with_sizes_kept }
import ./length { mm }
import ./masonry { JointRange }
import ./page_steps { open_wall }
import ./page_text { is_green, listed_openings, notices, saved_wall, summary, verdict }
import ./sample_walls { big_resize_wall, bought_frame_wall, window_at_end_wall }
import ./span { Rect, Span }

with test_tabs

test "the cottage's window is moved 25 mm, which saves nine bricks on the order" {
  tab = open_tab("/")
  expect verdict(tab) == "Window 3 misses the bond" and summary(tab)[2..4] == ["32", "16"]
  expect tab.texts(css(".totals dd")).last() == "759"
  tab.click(css(".suggestions strong", text: "25 mm left"))
  expect verdict(tab) == "No awkward cuts"
  expect tab.texts(css(".count tbody tr")) == ["Whole 215 mm 667", "Half 102.5 mm 94"]
  expect tab.texts(css(".totals dd")) == ["667", "94", "714", "750"]
}

test "Fit moves a door and the window over it together, and mends that window's sill" {
  tab = open_wall(wall_with(4490, 5100, [rect(690, 0, 910, 2100), rect(690, 3470, 910, 1200)]))
  tab.click("Fit to the bricks")
  expect listed_openings(tab) == ["Door 1 665 910 0 2100", "Window 2 665 910 3450 4650"]
  expect notices(tab) == "Moved 2 openings. ×" and verdict(tab) == "No awkward cuts"
}

test "a second press of Fit does more, and a third finds nothing" {
  tab = open_wall(big_resize_wall())
  tab.click("Fit to the bricks")
  expect listed_openings(tab)[0].starts_with("Window 1 4300.5 1597 ") and summary(tab)[2] == "56"
  tab.click("Fit to the bricks")
  expect listed_openings(tab)[1].starts_with("Door 2 2259.5 916.5 ") and summary(tab)[2] == "44"
  twice_fitted = saved_wall(tab)
  wait(1m)
  tab.click("Fit to the bricks")
  expect saved_wall(tab) == twice_fitted and notices(tab).starts_with("No better fit was found.")
}

test "Fit says that it spares a kept size, and adds no step to undo if it changes nothing" {
  wall = with_sizes_kept(bought_frame_wall())
  tab = open_wall(wall)
  tab.hover("Fit to the bricks")
  wait(1s)
  expect tab.is_visible(
    "Moves the unpinned openings, and may resize those that don't keep their size"
  )
  tab.click("Fit to the bricks")
  expect saved_wall(tab) == wall and tab.is_disabled("Undo")
}

test "a door ignores Up, and Left takes a step though no place there works" {
  across = Span { from: 1111 * mm / 2, to: 2263 * mm / 2 }
  places = [rect(0, 0, 0, 2100), rect(0, 3450, 0, 1200)].map(it => Rect { ..it, across })
  wall = wall_with(3950, 5100, places)
  tab = open_wall(wall)
  expect is_green(tab)
  for key in ["up", "shift+up"] { tab.press_in("Door 1", key) }
  expect saved_wall(tab) == wall and notices(tab) == ""
  tab.press("left")
  expect tab.value("From left") == "443" and verdict(tab) == "2 openings miss the bond"
}

test "a height that misses the bond is in the verdict, but isn't named on the sheet" {
  var wall = plain_wall(4490, 2430)
  wall.apply(:use_joints(JointRange { least: 10 * mm, most: 10 * mm }))
  tab = open_wall(wall)
  expect verdict(tab) == "The wall's height misses the bond"
  expect tab.texts(css("[aria-label='Better height'] button")) == ["2400 mm", "2475 mm"]
  expect tab.texts(css(".count tbody tr")).has("Split or notched To suit 41")
  expect not tab.has_text(css(".site-sheet"), "Off the bond")
}

test "snapping and the units outlast a reload, and aren't steps to undo" {
  tab = open_tab("/")
  for button in ["Snap as I drag", "inches"] { tab.click(button) }
  expect tab.is_disabled("Undo")
  tab.reload()
  expect not tab.is_checked("Snap as I drag") and tab.value("Wall length") == `21' 4 1/2"`
}

test "Fit works in inches, and gives its sizes in them" {
  tab = open_tab("/")
  for button in ["inches", "Fit to the bricks"] { tab.click(button) }
  expect notices(tab) == "Moved 1 opening. ×" and verdict(tab) == "No awkward cuts"
  tab.close()

  other = open_wall(window_at_end_wall(), :imperial)
  other.click("Fit to the bricks")
  expect notices(other)
    == `Resized 1 opening. Window 1 was 1' 11 5/8" × 3' 11 1/4", and is now 1' 10 9/16" × 3' 11 1/4". ×`
}
