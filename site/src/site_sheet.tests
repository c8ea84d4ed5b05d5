import json
import test_tabs { BoundingBox, css, open_tab }
import ./drawing { drawn_bricks }
import ./examples { Standard, brick_of }
import ./helpers { plain_wall, rect, wall_with, with_openings }
import ./length { mm }
import ./masonry { JointRange }
import ./page_steps { enter, open_wall }
import ./page_text { listed_openings, summary }
import ./span { Rect, Span }
import ./survey { Survey }
import ./wall { Wall }

with test_tabs

test "the first two rows have a mark at each brick, and stop at the door" {
  tab = open_tab("/")
  first = tab.texts(css(".row-1 .mark"))
  expect first[..3] == ["0", "225", "450"] and first[9..13] == ["2025", "2240", "3150", "3375"]
  expect first.size == 25 + 2 and first.last() == "6515"
  second = tab.texts(css(".row-2 .mark"))
  expect second[..3] == ["0", "113", "338"] and second.size == 27 + 2
  expect tab.texts(css(".row-2 .size")) == ["102.5", "102.5", "102.5", "102.5"]
  expect tab.texts(css(".jamb"))
    == ["Window 1", "Window 1", "Door 2", "Door 2", "Window 3", "Window 3"]
}

test "the marks follow the joints as they stretch, and read in inches too" {
  tab = open_tab("/")
  tab.click("Window 1")
  enter(tab, "From left", "667")
  expect tab.texts(css(".row-1 .mark"))[..4] == ["0", "226", "452", "677"]
  tab.click("inches")
  expect tab.texts(css(".row-1 .mark"))[..3] == [`0"`, `8 7/8"`, `1' 5 13/16"`]
}

test "a printout has the drawing and the sheet, and none of the controls" {
  tab = open_tab("/")
  expect tab.is_visible("Brick length") and tab.is_visible("Zoom in")
  tab.set_printing(true)
  expect tab.is_visible(css(".elevation")) and tab.is_visible("First two rows")
  expect tab.texts(css(".particulars"))
    == ["6515 × 2550 mm · Stretcher bond · Bricks 215 × 65 × 102.5 mm · Joints 8–12 mm"]
  expect not tab.is_visible(css("button")) and not tab.is_visible(css("input"))
}

test "the gauge gives the top of every row, and the sills and heads" {
  tab = open_tab("/")
  expect tab.texts(css(".gauge .height")) == List.filled_by(34, row => "{75 * (row + 1)}")
  expect tab.texts(css(".noted .number")) == ["12", "28"]
  expect tab.texts(css(".noted .note")) == ["Sill of 1, 3", "Head of 1, 2, 3"]
}

test "the gauge stretches to meet a sill, or else says where it falls" {
  tab = open_tab("/")
  enter(tab, "Sill", "940")
  expect tab.texts(css(".noted .note"))
    == ["Sill of 1", "Sill of 3 at 940", "Head of 1, 2", "Head of 3 at 2140"]
  tab.click("Remove")
  enter(tab, "Sill", "912")
  enter(tab, "Height", "1188")
  expect tab.texts(css(".gauge .height"))[10..13] == ["836", "912", "986"]
}

test "the count has a line for each size, and its totals add up" {
  tab = open_tab("/")
  expect tab.texts(css(".count tbody tr")) == [
    "Whole 215 mm 643",
    "Half 102.5 mm 94",
    "Cut to length 190 mm 16",
    "Cut to length 127.5 mm 16",
  ]

  // The halves take 47 bricks, and 5% on 722 is 758.1.
  expect tab.texts(css(".totals dd")) == ["643", "126", "722", "759"]
  expect listed_openings(tab) == [
    "Window 1 665 1135 900 2100",
    "Door 2, pinned 2240 910 0 2100",
    "Window 3 3615 1135 900 2100",
  ]
}

test "a long table has all its lines" {
  wall = wall_with(15_000, 1200, List.filled_by(30, i => rect(215 + 450 * i, 300, 347, 600)))
  tab = open_tab("/")
  tab.store(:local, "wall", json.encode(wall))
  expect tab.count(css(".openings tbody tr")) == 30
}

test "each mark is drawn at the start of its brick" {
  tab = open_tab("/")
  (bricks, ticks) =
    (tab.bounding_boxes(css(".row-2 .piece")), tab.bounding_boxes(css(".row-2 .mark")))
  for i in 0..10 {
    expect (ticks[i].x + ticks[i].width / 2.0 - bricks[i].x).abs() < 1.5
  }
}

test "a top row that has to be cut says so on the gauge, until the height is mended" {
  tab = open_tab("/")
  for field in ["Thinnest joint", "Thickest joint"] { enter(tab, field, "10") }
  enter(tab, "Wall height", "2600")
  expect tab.texts(css(".gauge .cut .number")) == ["35"]
  expect tab.texts(css(".gauge .cut .note")) == ["Cut to 40"]
  tab.click("2625 mm")
  expect tab.value("Wall height") == "2625" and tab.count(css(".gauge .cut")) == 0
}

// Whether this brick is what's painted last at a point, which is given as shares of its face from
// the bottom left corner.
fn shows_at(brick: BoundingBox, painted: [BoundingBox], across: F64, up: F64) -> Bool {
  (x, y) = (brick.x + across * brick.width, brick.y + (1.0 - up) * brick.height)
  painted.last_where(it => it.x <= x <= it.x + it.width and it.y <= y <= it.y + it.height) == brick
}

// The second row is from 85 to 150 mm up, and the second brick that's cut is wholly under the
// window.
test "a window whose sill is in the second row bites into that row on the sheet" {
  tab = open_tab("/")
  enter(tab, "Sill", "110")
  brick = tab.bounding_boxes(css(".row-2 .piece[data-cut=to_height]"))[1]
  painted = tab.bounding_boxes(css(".strip rect"))
  expect shows_at(brick, painted, 0.5, 0.2) and not shows_at(brick, painted, 0.5, 0.7)
}

fn is_within(span: Span, share: F64, other: Span) -> Bool {
  F64(other.from) < F64(span.from) + share * F64(span.size()) < F64(other.to)
}

// The openings are 300 mm high, so with blocks a head falls in the second row too.
test "each brick of the first two rows shows just where no opening is" {
  var wall = plain_wall(5390, 1350)
  wall.apply(:use_brick(brick_of(each(Standard.british, Standard.block))))
  for i, sill in [0, 35, 75, 120, 300] {
    wall.apply(:add(:window, rect(190 + 1010 * i, sill, 730, 300)))
  }

  (tab, survey) = (open_wall(wall), Survey(wall))
  painted = tab.bounding_boxes(css(".strip rect"))
  for i, row in survey.layout.rows[..2] {
    drawn = tab.bounding_boxes(css(".row-{i + 1} .piece"))
    for at, brick in row.runs.flat_map(run => run.bricks) {
      for (across, up) in [(0.1, 0.1), (0.1, 0.9), (0.5, 0.25), (0.9, 0.1), (0.9, 0.9)] {
        is_in_opening = wall.openings.any(it => {
          is_within(brick, across, it.rect.across) and is_within(row.band, up, it.rect.up)
        })

        expect shows_at(drawn[at], painted, across, up) != is_in_opening
      }
    }
  }
}

// Australian brick in English bond, where seven bricks come within a hair of a header's length.
fn near_headers_wall() -> Wall {
  joints = JointRange { least: 9 * mm, most: 11 * mm }

  // The sills and heights are in half millimeters.
  places = [
    (110, 1543, 1696, 2400), (2518, 1886, 491, 2400), (4687, 2229, 1697, 1885),
    (6614, 1886, 1215, 2400),
  ].map(((left, sill, width, height)) => {
    up = Span { from: sill * mm / 2, to: (sill + height) * mm / 2 }
    Rect { ..rect(left, 0, width, 0), up }
  })

  with_openings(Wall(8300 * mm, 2400 * mm, brick_of(:australian), joints, :english), places)
}

test "a brick that's a hair longer than a header isn't listed at a header's length" {
  tab = open_wall(near_headers_wall())
  lines = tab.texts(css(".count tbody tr"))
  expect lines.any(line => line.starts_with("Whole, end on 110 mm"))
  expect not lines.any(line => line.starts_with("Cut to length 110 mm"))
  expect lines.has("Cut to length 0.05 mm over a header 7")
  expect tab.texts(css(".count td:last-child")).sum(count => count.to_int() else 0) == 1030
  expect drawn_bricks(tab).size == 1030 and summary(tab)[4..] == ["10–11 mm", "9.5–10 mm"]
}

test "a hair's difference shows in the first two rows too, and in inches" {
  door = Rect { ..rect(0, 0, 0, 900), across: Span { from: 2149 * mm / 10, to: 1125 * mm } }
  tab = open_wall(wall_with(1565, 900, [door]))
  expect tab.texts(css(".row-1 .size")) == ["214.9"]
  tab.click("inches")
  expect tab.texts(css(".row-1 .size")) == [`8 15/32"−`]
  expect tab.texts(css(".count tbody tr")).has(`Cut to length 0.004" under a whole brick 12`)
}
