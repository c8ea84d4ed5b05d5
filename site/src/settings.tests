import test_tabs { css, open_tab }
import ./drawing { drawn_bricks }
import ./page_steps { enter }
import ./page_text { notices, summary }

with test_tabs

test "a new brick relays the wall" {
  tab = open_tab("/")
  tab.type("Standard brick", "German NF")
  expect tab.value("Brick length") == "240" and tab.value("Brick height") == "71"
  expect drawn_bricks(tab)[0].right == 2400
  enter(tab, "Brick length", "25 cm")
  expect tab.value("Brick length") == "250" and tab.value("Standard brick") == ""
  expect drawn_bricks(tab)[0].right == 2500
}

test "the joints that are drawn follow the range that's entered" {
  tab = open_tab("/")
  enter(tab, "Thickest joint", "14")
  enter(tab, "Thinnest joint", "14")
  expect summary(tab)[4..] == ["14 mm", "14 mm"]
  [first, second, ..] = drawn_bricks(tab) else panic("the wall has bricks")
  expect first.bottom == 140 and second.left - first.right == 140
}

test "an entry that's refused is explained, and changes nothing" {
  (field, typed, notice) = each(
    ("Brick length", "big", "“big” isn't a length."),
    ("Brick length", "", "Enter a length"),
    ("Brick height", "34", "Brick height has to be from 35 mm to 230 mm."),
    ("Thinnest joint", "13", "can't be more than the thickest"),
    ("Wall length", "4000", "Window 3 wouldn't fit"),
  )

  tab = open_tab("/")
  before = tab.value(field)
  enter(tab, field, typed)
  expect notices(tab).contains(notice)
  expect tab.value(field) == before and tab.is_disabled("Undo")
}

test "stack bond isn't flagged" {
  tab = open_tab("/")
  tab.click("Stack")
  expect summary(tab)[3] == "Allowed" and tab.attribute(css(".flags"), "d") == ""
}

test "the page says when the brick is the wrong width for headers" {
  tab = open_tab("/")
  tab.click("Flemish")
  expect not tab.has_text(css(".settings"), "half bricks stand in")
  enter(tab, "Brick width", "90")
  expect tab.has_text(css(".settings"), "half bricks stand in")
}

test "inches change how lengths read, and not the wall" {
  tab = open_tab("/")
  before = drawn_bricks(tab)
  tab.click("inches")
  expect tab.value("Wall length") == `21' 4 1/2"` and drawn_bricks(tab) == before
  enter(tab, "Wall length", "18'")
  tab.click("mm")
  expect tab.value("Wall length") == "5486.4"
}
