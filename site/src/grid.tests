import ./helpers { usual_joints }
import ./length { mm }

const half_bricks = Spacing {
  sizes: Sizes { whole: 215 * mm, joint: 10 * mm, range: usual_joints },
  step: 225 * mm / 2,
  stiff_steps: 1,
  steps_per_joint: 2,
}

const rows = Spacing {
  sizes: Sizes { whole: 65 * mm, joint: 10 * mm, range: usual_joints },
  step: 75 * mm,
  stiff_steps: 0,
  steps_per_joint: 1,
}

fn grid_of(spacing: Spacing, end: Int, marks: [(Int, Int)]) -> Grid {
  weighed = marks.map(((at, weight)) => Mark { at: at * mm, weight })
  Grid(spacing, Span { from: 0, to: end * mm }, weighed)
}

fn stations(grid: Grid) -> List<(Int, Int)> {
  grid.stations.map(station => (station.at / mm, station.steps))
}

fn in_mm(joints: [Span]) -> List<(Int, Int)> {
  joints.map(joint => (joint.from / mm, joint.to / mm))
}

test "four bricks have three joints to stretch, and one brick has none" {
  for (distance, steps) in [(894, 8), (900, 8), (906, 8), (225, 2), (0, 0)] {
    expect half_bricks.steps_in(distance * mm) == steps
  }

  for distance in [893, 907, 224, 226, 1, -225] {
    expect half_bricks.steps_in(distance * mm) is none
  }
}

test "a mark that's an inch out isn't met" {
  expect stations(grid_of(half_bricks, 2700, [(900, 1), (1825, 1)]))
    == [(0, 0), (900, 8), (2700, 24)]
}

test "of two marks that can't both be met, the heavier is" {
  expect stations(grid_of(rows, 2400, [(900, 1), (910, 2)])) == [(0, 0), (910, 12), (2400, 32)]
  expect stations(grid_of(rows, 2400, [(900, 1), (910, 3), (900, 3)]))
    == [(0, 0), (900, 12), (2400, 32)]
}

test "the wall's end counts for more than any mark" {
  expect stations(grid_of(rows, 1000, [(960, 999)])) == [(0, 0), (1000, 13)]
}

test "the joints of a bay share its stretch" {
  expect in_mm(grid_of(rows, 304, [(154, 1)]).bed_joints())
    == [(0, 12), (77, 89), (154, 164), (229, 239)]
  whole_bricks = grid_of(half_bricks, 903, []).cross_joints(quarter => quarter % 4 == 0)
  expect in_mm(whole_bricks) == [(225, 236), (451, 462), (677, 688), (903, 913)]
}

test "past the last station, the joints keep their plain width" {
  expect in_mm(grid_of(rows, 190, [(77, 1)]).bed_joints()) == [(0, 12), (77, 87), (152, 162)]
}

test "no other choice of marks has more weight" (sizes: [(u8, u8); 5]) {
  marks = sizes.map(((at, weight)) => (Int(at) * 7, Int(weight))).sorted()
  grid = grid_of(rows, 1800, marks)
  met = marks.filter(((at, _)) => grid.meets(at * mm)).sum(mark => mark.1)
  for choice in 0..32 {
    var last = 0, weight = 0, works = true
    for i, (at, heft) in marks {
      if (choice >> i) % 2 == 0 { continue }
      works = works and is_whole_rows(at - last)
      (last, weight) = (at, weight + heft)
    }

    if works and is_whole_rows(1800 - last) { expect weight <= met }
  }
}

fn is_whole_rows(height: Int) -> Bool {
  List.filled_by(30, count => count).any(count => 73 * count <= height <= 77 * count)
}
