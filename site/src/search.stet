// There are two searches for places, and this is the only file that chooses between them. Each
// question is about marks that might be added to a grid.
import ./broken_search
import ./grid { Grid, Mark, Spacing }
import ./plain_search
import ./sides

pub type Search = plain | broken

pub fn search_for(spacing: Spacing) -> Search {
  if spacing.may_break { :broken } else { :plain }
}

// Whether the marks can be met, along with all that the grid already meets.
pub fn Search.can_meet(self, grid: Grid, marks: [Int]) -> Bool {
  match self {
    :plain => plain_search.can_meet(grid, marks)
    :broken => broken_search.can_meet(grid, marks)
  }
}

// Whether they're at a place that a snap needn't move them from.
pub fn Search.holds(self, grid: Grid, marks: [Int]) -> Bool {
  match self {
    :plain => plain_search.can_meet(grid, marks)
    :broken => broken_search.holds(grid, marks)
  }
}

// The shifts that take them, all together, to the places nearby that they could snap to.
pub fn Search.working_shifts(self, grid: Grid, moving: [Int], precision: Int) -> List<Int> {
  match self {
    :plain => plain_search.working_shifts(grid, moving, precision)
    :broken => broken_search.working_shifts(grid, moving, precision)
  }
}

// How many broken bays they'd add in a place that works.
pub fn Search.breaks_added(self, grid: Grid, marks: [Int]) -> Int? {
  match self {
    :plain => 0
    :broken => sides.breaks_added(grid, marks)
  }
}

// A plain place suits both sides. With broken bond, a step can have two: one that suits each side.
pub fn Search.suit_same_side(self, grid: Grid, a: [Int], b: [Int]) -> Bool {
  match self {
    :plain => true
    :broken => sides.share_clear_side(grid, a, b)
  }
}

// Of the marks that a grid was made for, those to keep when it's made again with another. Broken
// bond hardly ever has to choose between them, so it leaves out any that miss, which is quicker.
pub fn Search.marks_to_keep(self, grid: Grid, marks: [Mark]) -> List<Mark> {
  match self {
    :plain => marks
    :broken => grid.stations.map(station => Mark { at: station.at, weight: 2 })
  }
}
