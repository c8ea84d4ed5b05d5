// The proofs stop at the survey. These tests read the page back for odd walls, and check that it
// shows just what their surveys say.
import test_tabs { BrowserTab, css }
import ./drawing { Drawn, drawn_in }
import ./examples { brick_of }
import ./helpers { plain_wall, rect, wall_with, with_broken_bond, with_openings, with_sizes_kept }
import ./length { Units, mm }
import ./odd_walls { framed_wall, odd_broken_wall, odd_wall }
import ./page_steps { open_wall }
import ./page_text { sheet_misfits, summary }
import ./pieces { Cut }
import ./span { Rect, Span }
import ./survey { Survey }
import ./wall { Wall }

with test_tabs

// To the nearest tenth of a millimeter.
fn as_drawn(rect: Rect) -> Drawn {
  [left, bottom, right, top] = [rect.across.from, rect.up.from, rect.across.to, rect.up.to].map(
    at => (20 * at + mm) / (2 * mm)
  ) else panic("there are four")
  Drawn { left, bottom, right, top }
}

fn check_bricks(tab: BrowserTab, survey: Survey) {
  var paths = 0
  for cut in Cut.all {
    var drawn = List<Drawn>()
    for shade in 0..5 {
      bricks = drawn_in(tab, ".elevation .shade-{shade}[data-cut={cut.name}]")
      if not bricks.is_empty() { paths += 1 }
      drawn.append(bricks)
    }

    expect drawn.sorted_by(brick => (brick.bottom, brick.left))
      == survey.pieces.filter(piece => piece.cut == cut).map(piece => as_drawn(piece.rect))
  }

  expect tab.count(css(".elevation .brick")) == paths
}

// A flag is as wide as its two joints, and reaches into both of their rows.
fn check_flags(tab: BrowserTab, survey: Survey) {
  flags = drawn_in(tab, ".flags")
  expect flags.size == survey.straight_joints.size
  for i, found in survey.straight_joints {
    lower = as_drawn(Rect { across: found.lower, up: survey.layout.rows[found.row - 1].band })
    upper = as_drawn(Rect { across: found.upper, up: survey.layout.rows[found.row].band })
    expect flags[i].left == min(lower.left, upper.left)
    expect flags[i].right == max(lower.right, upper.right)
    expect lower.bottom < flags[i].bottom < lower.top and upper.bottom < flags[i].top < upper.top
  }
}

// Whatever comes later in the drawing is painted on top.
fn check_flags_show(tab: BrowserTab, survey: Survey) {
  flags = drawn_in(tab, ".flags")
  for opening in survey.wall.openings {
    if tab.count(css(".flags ~ #opening-{opening.id}")) == 0 { continue }
    over = as_drawn(opening.rect)
    expect flags.all(flag => {
      flag.right <= over.left
        or over.right <= flag.left
        or flag.top <= over.bottom
        or over.top <= flag.bottom
    })
  }
}

fn number_in(text: Str) -> F64 { text.to_float() else panic("{text} isn't a number") }

// The paths are measured before their transform, so that has to put them where the openings are.
fn check_openings(tab: BrowserTab, survey: Survey) {
  var transform = tab.attribute(css(".bricks"), "transform") else ""
  expect tab.attribute(css(".flags"), "transform") == transform
  for mark in ["translate(", "scale(", ")"] { transform = transform.replace(mark, " ") }
  [left, base, across, up] = transform.words().list().map(number_in) else panic("there are four")
  expect across > 0.0 and up == -across

  expect tab.count(css(".opening")) == survey.wall.openings.size
  for opening in survey.wall.openings {
    [x, y, width, height] = ["x", "y", "width", "height"].map(name => {
      number_in(tab.attribute(css("#opening-{opening.id} .surround"), name) else "")
    }) else panic("there are four")

    for (drawn, edge) in [
      (x - left, opening.rect.across.from),
      (x + width - left, opening.rect.across.to),
      (base - y - height, opening.rect.up.from),
      (base - y, opening.rect.up.to),
    ] {
      expect (drawn / across * F64(mm / 10) - F64(edge)).abs() < 1.0
    }
  }
}

fn check_counts(tab: BrowserTab, survey: Survey, units: Units) {
  (pieces, flags) = (survey.pieces, survey.straight_joints.size)
  whole = pieces.count(piece => piece.cut is :stretcher | :header)
  awkward = pieces.count(piece => piece.cut is :to_length | :to_height)
  broken = pieces.count(piece => piece.cut is :broken_bond)
  var figures: List<Int> = [whole, pieces.size - whole - broken - awkward, awkward]
  if survey.wall.breaks_bond() { figures.insert(2, broken) } else { expect broken == 0 }
  expect summary(tab).size == figures.size + 3
  expect summary(tab)[..figures.size] == figures.map(n => n.with_commas())
  expect summary(tab)[figures.size]
    == if survey.wall.bond is :stack { "Allowed" } else { flags.with_commas() }
  expect tab.texts(css(".totals dd"))[..2] == [whole, pieces.size - whole].map(n => n.with_commas())

  var lines = Map<Text, Int>()
  for piece in pieces {
    size = if piece.cut is :to_height { "To suit" } else { units.text(piece.rect.across.size()) }
    lines.get_or_insert("{piece.cut.label} {size}", 0) += 1
  }

  expect tab.texts(css(".count tbody tr")).sorted()
    == lines.map((line, count) => "{line} {count}").sorted()
}

fn range_of(widths: [Int], units: Units) -> Text {
  units.range_text(widths.min() else return "None", widths.max() else return "None")
}

fn check_joints(tab: BrowserTab, survey: Survey, units: Units) {
  var cross = List<Int>(), beds = List<Int>(), top = 0
  for row in survey.layout.rows {
    beds.push(row.band.from - top)
    top = row.band.to
    for run in row.runs {
      for i in 1..run.bricks.size { cross.push(run.bricks[i].from - run.bricks[i - 1].to) }
    }
  }

  expect summary(tab)[summary(tab).size - 2..] == [range_of(cross, units), range_of(beds, units)]
}

fn check_marks(tab: BrowserTab, survey: Survey, units: Units) {
  rows = survey.layout.rows
  expect tab.texts(css(".gauge .height")) == rows.map(row => units.mark(row.band.to))
  for i in 0..2 {
    marks = rows[i].runs.flat_map(run => run.bricks.map(brick => brick.from) + [run.span.to])
    expect tab.texts(css(".row-{i + 1} .mark")) == marks.map(at => units.mark(at))
    expect tab.count(css(".row-{i + 1} .piece")) == rows[i].runs.sum(run => run.bricks.size)
  }
}

fn check_misfits(tab: BrowserTab, survey: Survey) {
  (lines, misfits) = (sheet_misfits(tab), survey.misfits())
  expect lines.size == misfits.size
  for i, opening in misfits {
    expect lines[i].starts_with("{opening.name()}'s ")
    expect ["left jamb", "right jamb", "sill", "head"].map(edge => not lines[i].contains(edge))
      == survey.meets(opening.rect, :across) + survey.meets(opening.rect, :up)
  }

  is_clear = misfits.is_empty() and survey.tally.awkward == 0 and survey.straight_joints.is_empty()
  expect (tab.count(css(".verdict.clean")) == 1) == is_clear
  all_clear = match survey.broken_bays().size {
    0 => "No awkward cuts"
    count => "No awkward cuts, {count.with_noun("broken bay", "broken bays")}"
  }

  expect (tab.texts(css(".verdict")) == [all_clear]) == is_clear
}

// Each side is a jamb or an end, and any brick that's drawn as cut for the bay has a listed length.
fn check_broken_bays(tab: BrowserTab, survey: Survey, units: Units) {
  (wall, bays) = (survey.wall, survey.broken_bays())
  jambs = wall.openings.flat_map(opening => [opening.rect.across.from, opening.rect.across.to])
  cells = tab.texts(css(".bays td"))
  expect cells.size == 5 * bays.size
  for i, bay in bays {
    [from, to, mark, pair, lapping] = cells[5 * i..5 * i + 5] else panic("there are five")
    for (said, at) in [(from, bay.from), (to, bay.to)] {
      expect (jambs + [0, wall.length]).any(side => {
        0 <= side - at <= wall.joints.most and units.figure(side) == said
      })
    }

    for piece in survey.pieces.filter(it => it.cut is :broken_bond and bay.covers(it.rect.across)) {
      length = units.figure(piece.rect.across.size())
      expect length == pair or length == lapping and units.mark(piece.rect.across.from) != mark
    }
  }
}

fn check_page(wall: Wall, units: Units) {
  (tab, survey) = (open_wall(wall, units), Survey(wall))
  check_bricks(tab, survey)
  check_flags(tab, survey)
  check_flags_show(tab, survey)
  check_openings(tab, survey)
  check_counts(tab, survey, units)
  check_joints(tab, survey, units)
  check_marks(tab, survey, units)
  check_misfits(tab, survey)
  check_broken_bays(tab, survey, units)
}

test "the drawing and the sheet show an odd wall as it was surveyed" {
  (seed, units) = (each(0..20), each(Units.all))
  check_page(odd_wall(u32(2 * seed + Int(units)), units, largest: 4000 * mm), units)
}

test "the drawing and the sheet show a wall in broken bond as it was surveyed" {
  set_time_limit(120s)
  (seed, units) = (u32(each(0..10)), each(Units.all))
  wall = if seed < 3 {
    framed_wall(seed, true)
  } else {
    odd_broken_wall(seed, units, largest: 4000 * mm)
  }

  check_page(wall, units)
}

test "the largest wall is shown in full in broken bond" {
  set_time_limit(120s)
  places = List.filled_by(16, i => rect(690 + 1200 * i, 300 + 300 * i, 700, 900))
  check_page(with_broken_bond(with_sizes_kept(wall_with(20_000, 6000, places))), :metric)
}

test "the largest wall is shown in full" {
  set_time_limit(120s)
  var wall = plain_wall(20_000, 6000, bond: :flemish)
  for i in 0..16 {
    wall.apply(:add(:window, rect(690 + 1200 * i, 310 * i, 700, 1000)))
  }

  check_page(wall, :metric)
}

// The window is so low that it notches two rows of blocks, and leaves no row between them. The
// wall's end has the joints behind it line up.
fn low_window_wall(length: Int, sill: Int) -> Wall {
  var wall = plain_wall(length, 1350)
  wall.apply(:use_brick(brick_of(:block)))
  with_openings(wall, [rect(length - 700, sill, 600, 300)])
}

test "a flag between two rows that a window notches isn't hidden by that window" {
  tab = open_wall(low_window_wall(1360, 300))
  flags = drawn_in(tab, ".flags")
  expect summary(tab)[3] == "5" and flags.size == 5
  expect flags.any(it => 6600 < it.left and it.right < 12_600 and 3000 < it.bottom < it.top < 6000)
  expect tab.count(css(".flags ~ #opening-1")) == 0
}

test "a wall of blocks is shown as it was surveyed, wherever a low window notches it" {
  check_page(low_window_wall(each(1360, 1580), each(80, 300, 380, 520)), :metric)
}
