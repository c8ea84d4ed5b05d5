// What the page shows of a wall in broken bond.
import json
import test_tabs { BrowserTab, css, open_blank_tab, open_tab }
import ./drawing { drawn_bricks }
import ./helpers { rect, wall_with, with_all_pinned, with_broken_bond, with_sizes_kept }
import ./page_steps { choose_new_wall, enter, open_wall }
import ./page_text {
  diagnosis, is_asking, is_green, notices, saved_wall, selected_name, sheet_misfits, summary,
  verdict,
}
import ./sample_walls { bought_frame_wall, pier_wall, rival_openings_wall, three_frames_wall }

with test_tabs

fn count_lines(tab: BrowserTab) -> List<Text> { tab.texts(css(".count tbody tr")) }

fn listed_bays(tab: BrowserTab) -> List<Text> { tab.texts(css(".site-sheet .bays tbody tr")) }

// The wall with the bought frame, as it was saved before there was Keep size or Broken bond.
const saved_before = `{"length":4102400,"height":3072000,"brick":{"length":275200,"height":83200,"width":131200},"joints":{"least":10240,"most":15360},"bond":"stretcher","openings":[{"id":1,"kind":"window","rect":{"across":{"from":851200,"to":2387200},"up":{"from":1152000,"to":2688000}},"is_pinned":false}]}`

test "a wall that was saved before opens as it was, and Broken bond clears its awkward cuts" {
  tab = open_blank_tab()
  tab.store(:local, "wall", saved_before)
  tab.visit("/")
  expect not tab.is_checked("Broken bond") and tab.attribute("Keep size", "aria-pressed") == "false"
  expect summary(tab).size == 6 and summary(tab)[2] == "48"
  tab.click("Broken bond")
  for _ in 0..2 {
    expect verdict(tab) == "No awkward cuts, 1 broken bay" and is_green(tab)
    expect tab.texts(css(".summary div"))[..4]
      == ["Whole bricks 328", "Cut for the bond 48", "Cut for broken bond 24", "Awkward cuts 0"]
    expect count_lines(tab) == [
      "Whole 215 mm 328",
      "Half 102.5 mm 48",
      "Cut for broken bond 191.3 mm 16",
      "Cut for broken bond 167.5 mm 8",
    ]
    expect tab.texts(css(".totals dd")) == ["328", "72", "376", "395"]
    expect listed_bays(tab) == ["665 1865 1013 191.3 167.5"]
    expect tab.texts(css(".row-2 .size")) == ["102.5", "191.3", "191.3"]
    expect tab.texts(css(".row-2 .mark"))[5..7] == ["1013", "1214"]
    expect tab.texts(css(".row-1 .size")) == ["167.5", "102.5"]
    expect tab.texts(css(".row-1 .mark"))[5] == "1125"
    expect tab.count(css(".strip [data-cut=broken_bond]")) == 3
    tab.reload()
  }
}

test "in another bond the switch is disabled, says why, does nothing and keeps its setting" {
  tab = open_wall(bought_frame_wall())
  tab.click("Flemish")
  (bricks, figures) = (drawn_bricks(tab), summary(tab))
  tab.click("Stretcher")
  tab.click("Broken bond")
  tab.click("Flemish")
  expect tab.is_disabled("Broken bond") and tab.is_checked("Broken bond")
  expect tab.is_visible("Broken bond only works in stretcher bond.")
  expect drawn_bricks(tab) == bricks and summary(tab) == figures
  tab.click("Stretcher")
  expect tab.is_enabled("Broken bond") and verdict(tab) == "No awkward cuts, 1 broken bay"
}

test "four pinned openings are built round with no awkward cut, until that's undone" {
  tab = open_wall(with_all_pinned(rival_openings_wall()))
  expect summary(tab)[2..4] == ["88", "30"]
  tab.click("Broken bond")
  expect summary(tab)[..5] == ["650", "106", "162", "0", "0"]
  expect verdict(tab) == "No awkward cuts, 4 broken bays"
  tab.set_printing(true)
  expect listed_bays(tab) == [
    "550 1482 785 169.8 124.5",
    "3392 4042 3505 207.5 200",
    "4727 5477 4840 201.3 187.5",
    "6162 7300 6500 170.3 125.5",
  ]
  tab.set_printing(false)
  tab.press("ctrl+z")
  expect not tab.has_text(css(".site-sheet"), "Broken bays")
  expect summary(tab)[2..4] == ["88", "30"] and not tab.is_checked("Broken bond")
}

test "a pier of 350 is broken, and one of 160 puts the window's jamb off the bond" {
  tab = open_wall(pier_wall(350))
  expect verdict(tab) == "No awkward cuts, 1 broken bay" and summary(tab)[4] == "0"
  expect count_lines(tab)[2..] == ["Cut for broken bond 170 mm 32", "Cut for broken bond 125 mm 16"]
  expect listed_bays(tab) == ["1575 1925 1575 170 125"]
  tab.focus("Window 2")
  enter(tab, "From left", "1735")
  enter(tab, "Wall length", "3310")
  expect listed_bays(tab).map(line => line.first_bytes(9)) == ["1575 2645"]
  expect diagnosis(tab).starts_with("Its left jamb misses the bond. It has 1 broken bay across it.")
  tab.focus("Door 1")
  expect diagnosis(tab).starts_with("It works. It has 1 broken bay on its right.")
  expect sheet_misfits(tab) == ["Window 2's left jamb misses the bond."]
  expect verdict(tab) == "Window 2 misses the bond" and not is_green(tab)
}

test "one window over another shares its broken bay" {
  tab = open_wall(wall_with(3205, 5100, [rect(665, 900, 1200, 1200), rect(665, 3450, 1200, 1200)]))
  tab.click("Broken bond")
  expect verdict(tab) == "No awkward cuts, 1 broken bay"
  expect count_lines(tab) == [
    "Whole 215 mm 706",
    "Half 102.5 mm 100",
    "Cut for broken bond 191.3 mm 36",
    "Cut for broken bond 167.5 mm 18",
  ]
}

test "an example with Broken bond on is a wall of your own, and a blank wall keeps the setting" {
  tab = open_tab("/")
  tab.click("Broken bond")
  for (example, is_on) in [("Blank, in this brick", true), ("Cottage", false)] {
    choose_new_wall(tab, example)
    expect is_asking(tab)
    tab.click("Replace the wall")
    expect tab.is_checked("Broken bond") == is_on
  }
}

test "a diagnosis names the broken bays beside an opening and across it, and no others" {
  tab = open_wall(with_broken_bond(wall_with(3205, 2400, [rect(700, 900, 1200, 1200)])))
  expect diagnosis(tab)
    .starts_with("It works. It has 1 broken bay on its left, 1 across it and 1 on its right.")
  expect listed_bays(tab)[0] == "0 700 113 176.3 137.5"

  cottage = open_tab("/", browser: "other")
  cottage.click("Broken bond")
  cottage.focus("Window 1")
  expect diagnosis(cottage) == "It works in whole and half bricks. So would these:"
}

fn best_offer(tab: BrowserTab) -> List<Text> {
  tab.texts(css(".suggestions button:first-child > *"))
}

test "a window that works is offered the move that leaves no broken bay" {
  tab = open_tab("/")
  tab.click("Broken bond")
  tab.click("Keep size")
  expect selected_name(tab) == "Window 3" and summary(tab)[..3] == ["582", "94", "102"]
  expect listed_bays(tab).map(line => line.first_bytes(9)) == ["3150 3615", "4750 6515"]
  expect best_offer(tab) == ["25 mm left", "3590 mm from left", "Leaves no broken bay"]
  tab.click(css(".suggestions button:first-child"))
  bricks = drawn_bricks(tab)
  expect verdict(tab) == "No awkward cuts"
  tab.click("Broken bond")
  expect drawn_bricks(tab) == bricks and tab.count(css(".leaves")) == 0
}

test "a window whose height can't work is still offered fewer broken bays" {
  wall = with_sizes_kept(wall_with(3205, 2400, [rect(700, 1460, 1200, 640)]))
  tab = open_wall(with_broken_bond(wall))
  expect listed_bays(tab).size == 3
  expect diagnosis(tab).ends_with("Its height can't work in this wall. These would help:")
  expect best_offer(tab) == ["35 mm left", "665 mm from left", "Leaves 1 broken bay"]
  tab.click(css(".best"))
  expect saved_wall(tab)?.opening(1)?.rect == rect(665, 1460, 1200, 640)
  expect listed_bays(tab).size == 1
}

fn better_lengths(tab: BrowserTab) -> List<Text> {
  tab.texts(css("[aria-label='Better length'] button"))
}

test "another length is offered only if it leaves fewer broken bays" {
  expect better_lengths(open_wall(with_broken_bond(bought_frame_wall()))).is_empty()
  tab = open_wall(with_broken_bond(with_all_pinned(rival_openings_wall())))
  expect better_lengths(tab) == ["7277 mm", "7389.5 mm"]
  tab.click("7277 mm")
  expect verdict(tab) == "No awkward cuts, 3 broken bays" and better_lengths(tab).is_empty()
}

test "Fit can be pressed under the all-clear, and leaves a broken bay across each frame" {
  tab = open_wall(three_frames_wall(7237))
  expect verdict(tab) == "No awkward cuts, 7 broken bays"
  tab.click("Fit to the bricks")
  expect verdict(tab) == "No awkward cuts, 3 broken bays"
    and notices(tab).contains("Moved 3 openings.")
  expect tab.texts(css(".bays td:first-child")) == tab.texts(css(".openings td:nth-child(2)"))
  expect tab.is_disabled("Fit to the bricks")
}

test "the help explains both settings, and Level heads" {
  tab = open_tab("/")
  tab.click("Help")
  expect tab.texts(css("dialog p strong")) == ["Keep size", "Broken bond", "Level heads"]
}

test "clicking and typing at random breaks nothing with both settings on" {
  set_time_limit(120s)
  open_wall(three_frames_wall(7237)).run_random_steps(40)
}

test "the switch stays off if another tab has changed the wall meanwhile" {
  tab = open_wall(bought_frame_wall())
  tab.store(:local, "wall", json.encode(with_sizes_kept(bought_frame_wall())), is_heard: false)
  tab.click("Broken bond")
  expect not tab.is_checked("Broken bond")
    and saved_wall(tab) == with_sizes_kept(bought_frame_wall())
}
