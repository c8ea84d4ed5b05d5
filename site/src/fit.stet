// The plan for one press of Fit, which brings the openings that aren't pinned onto the bond.
//
// A press is one round, or several in broken bond. A round runs the passes twice: from where the
// openings are, and from an even spread of them. It keeps whichever wall has the fewest faults.
import ./faults { faults }
import ./fit_passes { mend_breaks, mend_partway, place_in_turn }
import ./fit_rules { Fitting, keeps_in_line, keeps_widths_near, moves_only_loose }
import ./fit_spreading { spread_evenly }
import ./length { Units }
import ./wall { Wall }

// Gives the wall unchanged if it can't be improved.
pub fn fit_wall(wall: Wall, units: Units) -> Wall {
  claim moves_only_loose(wall, result)
  claim keeps_widths_near(wall, result)
  claim keeps_in_line(wall, result)
  claim identical(result, wall) or faults(result) < faults(wall)

  run_rounds(Fitting(wall), units).wall
}

fn run_rounds(start: Fitting, units: Units) -> Fitting {
  claim identical(result.drawn, start.drawn)
  claim identical(result.wall, start.wall) or faults(result.wall) < faults(start.wall)

  // Mending one broken bay can make way for mending another.
  var best = best_of_two_starts(start, units)
  while best.wall.breaks_bond() and best.wall != start.wall {
    next = best_of_two_starts(best, units)
    if next.wall == best.wall { break }
    best = next
  }

  best
}

// One round. Moving as little as possible can use up the slack that a later opening needs, and then
// it takes a fresh start.
fn best_of_two_starts(start: Fitting, units: Units) -> Fitting {
  claim identical(result.drawn, start.drawn)
  claim identical(result.wall, start.wall) or faults(result.wall) < faults(start.wall)

  (gently, afresh) = (run_passes(start, units), run_passes(spread_evenly(start, units), units))
  best = if faults(afresh.wall) < faults(gently.wall) { afresh } else { gently }
  if faults(best.wall) < faults(start.wall) { best } else { start }
}

fn run_passes(start: Fitting, units: Units) -> Fitting {
  claim identical(result.drawn, start.drawn)

  placed = place_in_turn(start, units)
  mend_breaks(mend_partway(placed, units), units)
}
