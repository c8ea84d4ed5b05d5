// The search for places where no bay may be broken, so the joints have to fill every one.
//
// Two bays that work also work as one. So a set of marks can all be met just if every pair of them
// is a working distance apart, and none leaves a sliver at the wall's end.
import ./grid { Grid }
import ./length { round_to }
import ./shifts { shifted, shifts_near, step_lines }

pub fn can_meet(grid: Grid, marks: [Int]) -> Bool {
  everything = grid.stations.map(station => station.at) + marks
  marks.all(at => {
    grid.spacing.leaves_no_sliver(at, grid.end)
      and everything.all(other => grid.spacing.steps_in((at - other).abs()) is not none)
  })
}

// The first mark is tried at each step near it, and keeps the shift that leaves the joints most
// even.
pub fn working_shifts(grid: Grid, moving: [Int], precision: Int) -> List<Int> {
  step_lines(grid, near: moving[0]).filter_map(line => {
    shifts_near(grid.spacing, grid.stations, moving, round_to(line, precision) - moving[0])
      .first_where(shift => can_meet(grid, shifted(moving, shift)))
  })
}
