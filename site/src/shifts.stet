// The shifts that are worth trying for some marks. Both searches begin from these.
import ./grid { Grid, Spacing, Station }
import ./length { round_to }

// How many steps away a place can be, and still count as nearby.
pub const reach = 3

// Where the steps fall if each bay is divided evenly, with the nearest first. In a broken bay,
// they're measured from both of its sides.
pub fn step_lines(grid: Grid, near: Int) -> List<Int> {
  var lines: List<Int> = [grid.stations[0].at]
  for bay in grid.bays() {
    if grid.is_broken(bay) {
      for step in 1..bay.steps() { lines.push(bay.from.at + step * grid.spacing.step) }
      for step in 0..bay.steps() { lines.push(bay.to.at - step * grid.spacing.step) }
      continue
    }

    for step in 1..=bay.steps() {
      lines.push(bay.from.at + (bay.to.at - bay.from.at) * step / bay.steps())
    }
  }

  lines.retain(line => (line - near).abs() <= reach * grid.spacing.step)
  lines.sorted_by(line => (line - near).abs())
}

// The shifts to try within half a step of the ideal one, with the nearest first. If the ideal
// doesn't work, the nearest that does has some bay at the end of its reach, so only those are
// tried.
pub fn shifts_near(spacing: Spacing, stations: [Station], moving: [Int], ideal: Int) -> List<Int> {
  var shifts: List<Int> = [ideal]
  for station in stations {
    for at in moving {
      distance = at + ideal - station.at
      ends = spacing.reach(round_to(distance.abs(), spacing.step) / spacing.step)
      side = if distance < 0 { -1 } else { 1 }
      shifts.extend([station.at + side * ends.from - at, station.at + side * ends.to - at])
    }
  }

  shifts.retain(shift => spacing.is_under_half_step(shift - ideal))
  shifts.sorted_by(shift => (shift - ideal).abs())
}

pub fn shifted(marks: [Int], by: Int) -> List<Int> { marks.map(at => at + by) }
