// Finds the vertical joints that line up in neighboring rows.
import ./layout { Layout }
import ./span { Span }
import ./wall { Wall }

// `row` is the upper of the two rows, counted from 0.
pub data StraightJoint { row: Int, lower: Span, upper: Span }

// Two joints line up if they touch, or their middles are less than an eighth of a brick apart,
// which is half the least lap of any bond.
pub fn line_up(a: Span, b: Span, brick_length: Int) -> Bool {
  claim if a.from <= b.to and b.from <= a.to { result }

  a.gap_to(b) <= 0 or (a.middle() - b.middle()).abs() < brick_length / 8
}

pub fn straight_joints(wall: Wall, layout: Layout) -> List<StraightJoint> {
  spec joints = layout.rows.map(row => row.joints())

  // None is missed in any bond but stack.
  claim if wall.bond is not :stack {
    every row in 1..joints.size {
      every lower in joints[row - 1] {
        every upper in joints[row] {
          if line_up(lower, upper, wall.brick.length) {
            result.has(StraightJoint { row, lower, upper })
          }
        }
      }
    }
  }

  // There are no false alarms.
  claim every found in result {
    wall.bond is not :stack
      and 1 <= found.row < joints.size
      and joints[found.row - 1].has(found.lower)
      and joints[found.row].has(found.upper)
      and line_up(found.lower, found.upper, wall.brick.length)
  }

  if not wall.bond.forbids_straight_joints() { return [] }
  rows = layout.rows.map(row => row.joints())
  var found = List<StraightJoint>()
  for row in 1..rows.size {
    found.append(between(row, rows[row - 1], rows[row], wall.brick.length))
  }

  found
}

fn between(row: Int, below: [Span], above: [Span], brick_length: Int) -> List<StraightJoint> {
  claim every lower in below {
    every upper in above {
      if line_up(lower, upper, brick_length) { result.has(StraightJoint { row, lower, upper }) }
    }
  }

  claim every found in result {
    found.row == row
      and below.has(found.lower)
      and above.has(found.upper)
      and line_up(found.lower, found.upper, brick_length)
  }

  below.flat_map(lower => {
    above
      .filter(upper => line_up(lower, upper, brick_length))
      .map(upper => StraightJoint { row, lower, upper })
  })
}
