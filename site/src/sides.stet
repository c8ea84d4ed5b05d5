// What more marks would do to the bays of a grid in broken bond. A side of them is clear if the bay
// there needs no break.
import ./grid { Grid }

pub fn stations_up_to(grid: Grid, at: Int) -> Size {
  grid.stations.partition_point(station => station.at <= at)
}

// How many more broken bays there'd be with these marks, which are in order, if all can be met.
pub fn breaks_added(grid: Grid, marks: [Int]) -> Int? {
  var added = 0
  for i, at in marks {
    next = stations_up_to(grid, at)
    if next == 0 or not grid.spacing.leaves_no_sliver(at, grid.end) { return none }
    station = grid.stations[next - 1].at
    before = if i == 0 { station } else { max(station, marks[i - 1]) }
    added += try breaks_in(grid, at - before)
    after = grid.stations.get(next)?.at else continue
    added += (try breaks_in(grid, after - at)) - (try breaks_in(grid, after - before))
  }

  added
}

fn breaks_in(grid: Grid, distance: Int) -> Int? {
  if (try grid.spacing.filling(distance)).is_broken { 1 } else { 0 }
}

// How far the bay before these marks is stretched, and the one after them. A broken bay gives none.
pub fn side_stretches(grid: Grid, marks: [Int]) -> (Int?, Int?) {
  (first, last) = (marks[0], marks[marks.size - 1])
  (earlier, next) = (stations_up_to(grid, first - 1), stations_up_to(grid, last))
  (
    if earlier == 0 { none } else { stretch_in(grid, first - grid.stations[earlier - 1].at) },
    if next == grid.stations.size { 0 } else { stretch_in(grid, grid.stations[next].at - last) },
  )
}

fn stretch_in(grid: Grid, distance: Int) -> Int? {
  distance - (try grid.spacing.steps_in(distance)) * grid.spacing.step
}

pub fn has_clear_side(grid: Grid, marks: [Int]) -> Bool {
  side_stretches(grid, marks) is not (none, none)
}

pub fn share_clear_side(grid: Grid, a: [Int], b: [Int]) -> Bool {
  match (side_stretches(grid, a), side_stretches(grid, b)) {
    ((some(_), _), (some(_), _)) | ((_, some(_)), (_, some(_))) => true
    else => false
  }
}
