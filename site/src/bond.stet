// The patterns in which bricks overlap. A pattern is counted in quarters of a brick from the left
// end of the wall, and in rows from 0 at the base.
import json { Json }

pub table Bond | label: Str    | has_headers: Bool | about: Str {
  stretcher    | "Stretcher"   | false             | "Each brick laps half of the one below."
  english      | "English"     | true              | "Rows of stretchers and rows of headers take turns."
  flemish      | "Flemish"     | true              | "Headers and stretchers take turns in every row."
  header       | "Header"      | true              | "Every brick is laid end on."
  garden       | "Garden wall" | true              | "Three rows of stretchers, and then one of headers."
  common       | "Common"      | true              | "Five rows of stretchers, and then one of headers."
  sussex       | "Sussex"      | true              | "Three stretchers and then a header, in every row."
  stack        | "Stack"       | false             | "The joints line up on purpose, so the wall needs reinforcing."
}

pub Bond is Json

pub fn Bond.forbids_straight_joints(self) -> Bool { self is not :stack }

pub fn Bond.has_joint(self, row: Size, quarter: Size) -> Bool {
  is_even_row = row % 2 == 0
  in_stretchers = quarter % 4 == if is_even_row { 0 } else { 2 }
  in_headers = quarter % 2 == 1
  match self {
    :stretcher => in_stretchers
    :english => if is_even_row { in_stretchers } else { in_headers }
    :flemish => if is_even_row { quarter % 6 is 0 | 4 } else { quarter % 6 is 1 | 3 }
    :header => if is_even_row { not in_headers } else { in_headers }
    :garden => if row % 4 == 3 { in_headers } else { in_stretchers }
    :common => if row % 6 == 5 { in_headers } else { in_stretchers }
    :sussex => if is_even_row {
      quarter % 14 is 0 | 4 | 8 | 12
    } else {
      quarter % 14 is 1 | 5 | 7 | 11
    }
    :stack => quarter % 4 == 0
  }
}

// A straight joint is never the pattern's own fault.
pub proof fn patterns_lap(bond: Bond, row: u16, quarter: u16) {
  claim bond is :stack
    or not (bond.has_joint(row, quarter) and bond.has_joint(Int(row) + 1, quarter))
}
