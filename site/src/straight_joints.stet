// Finds the vertical joints that line up in neighboring rows.
import ./layout { Layout, joints_in }
import ./span { Span }
import ./wall { Wall }

// `row` is the upper of the two rows, counted from 0.
pub data StraightJoint { row: Int, lower: Span, upper: Span }

// Two joints line up if they touch, or their middles are less than an eighth of a brick apart,
// which is half the least lap of any bond.
spec fn are_in_line(a: Span, b: Span, brick_length: Int) -> Bool {
  twice_the_distance = ((a.from + a.to) - (b.from + b.to)).abs()
  (a.from <= b.to and b.from <= a.to) or 8 * twice_the_distance < 2 * brick_length
}

pub fn line_up(a: Span, b: Span, brick_length: Int) -> Bool {
  claim result == are_in_line(a, b, brick_length)

  a.gap_to(b) <= 0 or 4 * (a.from - b.from + a.to - b.to).abs() < brick_length
}

spec fn count_in_line(below: [Span], above: [Span], brick_length: Int) -> Int {
  below.sum(lower => above.count(upper => are_in_line(lower, upper, brick_length)))
}

// `joints` has a list for each row.
spec fn misses_none(flags: [StraightJoint], joints: [[Span]], brick_length: Int) -> Bool {
  every row in 1..joints.size {
    every lower in joints[row - 1] {
      every upper in joints[row] {
        if are_in_line(lower, upper, brick_length) {
          flags.has(StraightJoint { row, lower, upper })
        }
      }
    }
  }
}

spec fn is_true_alarm(flag: StraightJoint, joints: [[Span]], brick_length: Int) -> Bool {
  1 <= flag.row < joints.size
    and joints[flag.row - 1].has(flag.lower)
    and joints[flag.row].has(flag.upper)
    and are_in_line(flag.lower, flag.upper, brick_length)
}

// In any bond but stack, there's one flag for each pair of joints that line up, and no other.
pub spec fn are_flags_of(flags: [StraightJoint], wall: Wall, layout: Layout) -> Bool {
  if wall.bond is :stack { return flags.size == 0 }
  (joints, length) = (layout.rows.map(row => joints_in(row)), wall.brick.length)
  pairs = range_list(1, joints.size).sum(row => count_in_line(joints[row - 1], joints[row], length))
  misses_none(flags, joints, length)
    and (every flag in flags { is_true_alarm(flag, joints, length) })
    and flags.size == pairs
}

pub fn straight_joints(wall: Wall, layout: Layout) -> List<StraightJoint> {
  claim are_flags_of(result, wall, layout)

  if not wall.bond.forbids_straight_joints() { return [] }
  rows = layout.rows.map(row => row.joints())
  spec joints = layout.rows.map(row => joints_in(row))
  var found = List<StraightJoint>()
  for row in 1..rows.size {
    invariant every flag in found { is_true_alarm(flag, joints, wall.brick.length) }

    found.append(between(row, rows[row - 1], rows[row], wall.brick.length))
  }

  found
}

fn between(row: Int, below: [Span], above: [Span], brick_length: Int) -> List<StraightJoint> {
  claim every lower in below {
    every upper in above {
      if are_in_line(lower, upper, brick_length) { result.has(StraightJoint { row, lower, upper }) }
    }
  }

  claim every found in result {
    found.row == row
      and below.has(found.lower)
      and above.has(found.upper)
      and are_in_line(found.lower, found.upper, brick_length)
  }

  claim result.size == count_in_line(below, above, brick_length)

  below.flat_map(lower => {
    above
      .filter(upper => line_up(lower, upper, brick_length))
      .map(upper => StraightJoint { row, lower, upper })
  })
}
