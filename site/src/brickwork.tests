// Measures what's drawn, with none of the page's own rules, and compares that with what it says.
import test_tabs { BrowserTab, css }
import ./bond { Bond }
import ./drawing { Drawn, drawn_bricks, drawn_in }
import ./examples { Standard, brick_of }
import ./helpers { plain_wall, rect }
import ./length { Units, inch, mm }
import ./masonry { JointRange }
import ./page_steps { open_wall }
import ./page_text { summary }

with test_tabs

// The modular brick needs a joint of 3/8" to make headers, and the British one a joint of 10 mm. So
// in the last two jobs, half bricks stand in for them.
table Job   | brick: Standard | joints: (Int, Int)   | units: Units | has_headers: Bool {
  usual     | :british        | (8 * mm, 12 * mm)    | :metric      | true
  inches    | :modular        | (inch / 4, inch / 2) | :imperial    | true
  one_width | :british        | (10 * mm, 10 * mm)   | :metric      | true
  thin      | :modular        | (inch / 8, inch / 4) | :imperial    | false
  thick     | :british        | (14 * mm, 14 * mm)   | :metric      | false
}

// The left, sill, width and height of openings that mostly miss the bond, in millimeters.
const awkward_openings = [(240, 0, 700, 1050), (1203, 340, 650, 500), (1170, 1010, 460, 333)]

fn open_awkward_wall(job: Job, bond: Bond) -> BrowserTab {
  var wall = plain_wall(2475, 1510, bond)
  wall.apply(:use_brick(brick_of(job.brick)))
  wall.apply(:use_joints(JointRange { least: job.joints.0, most: job.joints.1 }))
  for (left, sill, width, height) in awkward_openings {
    wall.apply(:add(:window, rect(left, sill, width, height)))
  }

  open_wall(wall, job.units)
}

// The drawing is in tenths of a millimeter, so a length in inches may be drawn as the tenth on
// either side of it. One in millimeters has to be exact.
fn is_between(drawn: Int, limits: (Int, Int)) -> Bool {
  limits.0 / (mm / 10) <= drawn <= limits.1.ceil_div(mm / 10)
}

fn measures(drawn: Int, length: Int) -> Bool { is_between(drawn, (length, length)) }

fn is_in_opening(drawn: Drawn) -> Bool {
  awkward_openings.any(((left, sill, width, height)) => {
    drawn.left < 10 * (left + width)
      and 10 * left < drawn.right
      and drawn.bottom < 10 * (sill + height)
      and 10 * sill < drawn.top
  })
}

// The gaps between the bricks of each row that are too narrow to be openings.
fn joints_between(bricks: [Drawn]) -> List<Drawn> {
  var joints = List<Drawn>()
  for i in 1..bricks.size {
    (before, after) = (bricks[i - 1], bricks[i])
    if before.bottom == after.bottom and after.left - before.right < 3000 {
      joints.push(Drawn { ..before, left: before.right, right: after.left })
    }
  }

  joints
}

test "the counts of whole and cut bricks match the drawing" {
  (job, bond) = (each(Job.all), each(Bond.all))
  tab = open_awkward_wall(job, bond)
  (bricks, size) = (drawn_bricks(tab), brick_of(job.brick))
  whole = bricks.count(brick => {
    length = brick.right - brick.left
    is_header = measures(length, size.width) and bond.has_headers and job.has_headers
    (measures(length, size.length) or is_header)
      and measures(brick.top - brick.bottom, size.height)
      and not is_in_opening(brick)
  })

  expect tab.texts(css(".totals dd"))[..2] == ["{whole}", "{bricks.size - whole}"]
  figures = summary(tab)[..3].map(text => text.to_int() else -1)
  expect figures[0] == whole and figures.sum() == bricks.size and figures[2] > 0
  expect tab.texts(css(".count tbody td:last-child")).sum(text => text.to_int() else -1)
    == bricks.size
}

test "every joint that's drawn is within the range" {
  job = each(Job.all)
  bricks = drawn_bricks(open_awkward_wall(job, each(Bond.all)))
  expect joints_between(bricks).all(joint => is_between(joint.right - joint.left, job.joints))
  var top = 0
  for brick in bricks.filter(it => it.left == 0) {
    expect is_between(brick.bottom - top, job.joints)
    top = brick.top
  }

  expect top == 15_100
}

test "a flag is drawn on each pair of joints that line up, and nowhere else" {
  set_time_limit(120s)
  job = each(Job.all)
  eighth = brick_of(job.brick).length / (mm / 10) / 8
  var flags_seen = 0
  for bond in Bond.all.filter(it => it is not :stack) {
    tab = open_awkward_wall(job, bond)
    (joints, flags) = (joints_between(drawn_bricks(tab)), drawn_in(tab, ".flags"))
    var pairs = 0
    for lower in joints {
      for upper in joints.filter(it => is_between(it.bottom - lower.top, job.joints)) {
        if (lower.left + lower.right - upper.left - upper.right).abs() / 2 >= eighth { continue }
        pairs += 1
        expect flags.any(flag => {
          flag.left <= upper.left
            and upper.right <= flag.right
            and flag.bottom < lower.top < flag.top
        })
      }
    }

    expect flags.size == pairs and summary(tab)[3] == "{pairs}"
    flags_seen += pairs
    tab.close()
  }

  expect flags_seen > 0
}
