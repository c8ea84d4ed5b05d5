// Measures what's drawn, with none of the page's own rules, and compares that with what it says.
import json
import test_tabs { BrowserTab, css, open_tab }
import ./bond { Bond }
import ./drawing { Drawn, drawn_bricks, drawn_in, summary }
import ./helpers { plain_wall, rect }

with test_tabs

// The left, sill, width and height of openings that mostly miss the bond, in millimeters.
const awkward_openings = [(240, 0, 700, 1050), (1203, 340, 650, 500), (1170, 1010, 460, 333)]

fn open_awkward_wall(bond: Bond) -> BrowserTab {
  var wall = plain_wall(2475, 1510, bond)
  for (left, sill, width, height) in awkward_openings {
    wall.apply(:add(:window, rect(left, sill, width, height)))
  }

  tab = open_tab("/")
  tab.store(:local, "wall", json.encode(wall))
  tab
}

fn is_in_opening(drawn: Drawn) -> Bool {
  awkward_openings.any(((left, sill, width, height)) => {
    drawn.left < 10 * (left + width)
      and 10 * left < drawn.right
      and drawn.bottom < 10 * (sill + height)
      and 10 * sill < drawn.top
  })
}

// The gaps between the bricks of each row that are too narrow to be openings.
fn joints_between(bricks: [Drawn]) -> List<Drawn> {
  var joints = List<Drawn>()
  for i in 1..bricks.size {
    (before, after) = (bricks[i - 1], bricks[i])
    if before.bottom == after.bottom and after.left - before.right < 3000 {
      joints.push(Drawn { ..before, left: before.right, right: after.left })
    }
  }

  joints
}

test "the counts of whole and cut bricks match the drawing" {
  bond = each(Bond.all)
  tab = open_awkward_wall(bond)
  bricks = drawn_bricks(tab)
  whole = bricks.count(brick => {
    length = brick.right - brick.left
    is_full_length = length == 2150 or (length == 1025 and bond.has_headers)
    is_full_length and brick.top - brick.bottom == 650 and not is_in_opening(brick)
  })

  expect tab.texts(css(".totals dd"))[..2] == ["{whole}", "{bricks.size - whole}"]
  figures = summary(tab)[..3].map(text => text.to_int() else -1)
  expect figures[0] == whole and figures.sum() == bricks.size and figures[2] > 0
  expect tab.texts(css(".count tbody td:last-child")).sum(text => text.to_int() else -1)
    == bricks.size
}

test "every joint that's drawn is within the range" {
  bricks = drawn_bricks(open_awkward_wall(each(Bond.all)))
  expect joints_between(bricks).all(joint => 80 <= joint.right - joint.left <= 120)
  var top = 0
  for brick in bricks.filter(it => it.left == 0) {
    expect 80 <= brick.bottom - top <= 120
    top = brick.top
  }

  expect top == 15_100
}

test "a flag is drawn on each pair of joints that line up, and nowhere else" {
  var flags_seen = 0
  for bond in Bond.all.filter(it => it is not :stack) {
    tab = open_awkward_wall(bond)
    (joints, flags) = (joints_between(drawn_bricks(tab)), drawn_in(tab, ".flags"))
    var pairs = 0
    for lower in joints {
      for upper in joints.filter(it => 0 < it.bottom - lower.top <= 120) {
        if (lower.left + lower.right - upper.left - upper.right).abs() / 2 >= 2150 / 8 { continue }
        pairs += 1
        expect flags.any(flag => {
          flag.left <= upper.left
            and upper.right <= flag.right
            and flag.bottom < lower.top < flag.top
        })
      }
    }

    expect flags.size == pairs and summary(tab)[3] == "{pairs}"
    flags_seen += pairs
    tab.close()
  }

  expect flags_seen > 0
}
