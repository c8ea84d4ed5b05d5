// The search for places along a wall in broken bond.
//
// There, nearly any place can be met. So the places to snap to are those where the bay on at least
// one side needs no break.
import ./grid { Grid }
import ./length { round_to }
import ./shifts { shifted, shifts_near, step_lines }
import ./sides { breaks_added, has_clear_side, share_clear_side, side_stretches, stations_up_to }

pub fn can_meet(grid: Grid, marks: [Int]) -> Bool { breaks_added(grid, marks) is not none }

// Whether the marks are at a place to snap to, or else are all in line with other openings'.
pub fn holds(grid: Grid, marks: [Int]) -> Bool {
  can_meet(grid, marks) and (has_clear_side(grid, marks) or marks.all(at => grid.meets(at)))
}

// A shift, how many broken bays it adds, and how far it strays from keeping the joints even.
data Trial { shift: Int, breaks: Int, strain: Int }

// Each moving mark is tried at each step near it. Of the shifts that suit the same side at the same
// step, only the best is kept.
pub fn working_shifts(grid: Grid, moving: [Int], precision: Int) -> List<Int> {
  trials = moving.flat_map(at => {
    step_lines(grid, near: at)
      .filter_map(line => trial_near(grid, moving, round_to(line, precision) - at))
  })

  var kept = List<Int>()
  for trial in trials.sorted_by(trial => (trial.breaks, trial.strain)) {
    is_repeat = kept.any(other => {
      grid.spacing.is_under_half_step(other - trial.shift)
        and share_clear_side(grid, shifted(moving, other), shifted(moving, trial.shift))
    })

    if not is_repeat { kept.push(trial.shift) }
  }

  kept.sorted_by(shift => shift.abs())
}

fn trial_near(grid: Grid, moving: [Int], ideal: Int) -> Trial? {
  // A mark can pass one station within half a step, and only makes bays with those beside it.
  stations = moving.flat_map(at => {
    next = stations_up_to(grid, at + ideal)
    grid.stations[max(next - 2, 0)..min(next + 2, grid.stations.size)]
  })

  best = try shifts_near(grid.spacing, stations, moving, ideal)
    .filter_map(shift => trial_at(grid, moving, shift, ideal))
    .min_by(trial => trial.breaks)

  // If the other side is broken anyway, this one needn't be stretched.
  plain = match side_stretches(grid, shifted(moving, best.shift)) {
    (some(before), none) => best.shift - before
    (none, some(after)) => best.shift + after
    else => return best
  }

  if trial_at(grid, moving, plain, plain) is some(eased) and eased.breaks <= best.breaks {
    eased
  } else {
    best
  }
}

fn trial_at(grid: Grid, moving: [Int], shift: Int, ideal: Int) -> Trial? {
  marks = shifted(moving, shift)
  if not has_clear_side(grid, marks) { return none }
  Trial { shift, breaks: try breaks_added(grid, marks), strain: (shift - ideal).abs() }
}
