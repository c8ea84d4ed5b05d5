// Finds the places near an opening where its edges would meet the bond, in one direction at a time.
//
// Two bays that work also work as one. So a set of marks can all be met just if every pair of them
// is a working distance apart, and none leaves a sliver at the wall's end.
import ./grid { Grid, Mark }
import ./length { Units, round_to }
import ./setting_out { grid_for, marks_of, setback }
import ./span { Axis, Rect, Span }
import ./wall { Wall }

// Which of an opening's two edges move. The near one is the left jamb or the sill.
pub type Grip = both | near | far | neither

pub fn Grip.shift(self, span: Span, by: Int) -> Span {
  match self {
    :both => span.shifted(by)
    :near => Span { ..span, from: span.from + by }
    :far => Span { ..span, to: span.to + by }
    :neither => span
  }
}

// How many steps away a place can be, and still count as nearby.
const reach = 3

// The bond as it's set out for the openings that are staying where they are.
pub type Snapper { wall: Wall, axis: Axis, others: List<Rect>, precision: Int }

pub fn Snapper.new(wall: Wall, axis: Axis, others: [Rect], units: Units) -> Snapper {
  Snapper { wall, axis, others, precision: units.tape / 2 }
}

// Whether the opening can stay as it is without spoiling any other.
pub fn Snapper.accepts(self, rect: Rect) -> Bool {
  can_meet(@grid_with([]), marks_of(@wall, @axis, rect).map(mark => mark.at))
}

// The places that work if the gripped edges move together, with the nearest first. There's one to
// each step of the bond, and it's the one that keeps the joints most even.
pub fn Snapper.places(self, rect: Rect, grip: Grip) -> List<Span> {
  span = rect.along(@axis)
  (near, far) = (span.from, span.to - setback(@wall, @axis))
  (moving, still): (List<Int>, List<Int>) = match grip {
    :both => ([near, far], [])
    :near => ([near], [far])
    :far => ([far], [near])
    :neither => return [span]
  }

  grid = @grid_with(still)
  var shifts = List<Int>()
  for line in step_lines(grid, near: moving[0]) {
    shift = shift_near(grid, moving, round_to(line, @precision) - moving[0]) else continue
    if not shifts.has(shift) { shifts.push(shift) }
  }

  shifts.sorted_by(shift => shift.abs()).map(shift => grip.shift(span, shift))
}

// The places that work if the size may change too. Each has the nearest size that works there.
pub fn Snapper.resized_places(self, rect: Rect) -> List<Span> {
  grid = @grid_with([])
  span = rect.along(@axis)
  step_lines(grid, near: span.from).filter_map(line => {
    shift = try shift_near(grid, [span.from], round_to(line, @precision) - span.from)
    try @places(rect.with_span(@axis, span.shifted(shift)), :far).first()
  })
}

// An edge of this opening that stays still gives way to the other openings.
fn Snapper.grid_with(self, still: [Int]) -> Grid {
  marks = @others.flat_map(rect => marks_of(@wall, @axis, rect))
  grid_for(@wall, @axis, marks + still.map(at => Mark { at, weight: 1 }))
}

// Where the steps fall if each bay is divided evenly, with the nearest first.
fn step_lines(grid: Grid, near: Int) -> List<Int> {
  var lines: List<Int> = [grid.stations[0].at]
  for bay in grid.bays() {
    for step in 1..=bay.steps() {
      lines.push(bay.from.at + (bay.to.at - bay.from.at) * step / bay.steps())
    }
  }

  lines.retain(line => (line - near).abs() <= reach * grid.spacing.step)
  lines.sorted_by(line => (line - near).abs())
}

// The working shift that's nearest to the ideal one, within half a step. If the ideal doesn't work,
// the nearest that does has some bay at the end of its reach, so only those have to be tried.
fn shift_near(grid: Grid, moving: [Int], ideal: Int) -> Int? {
  var shifts: List<Int> = [ideal]
  for station in grid.stations {
    for at in moving {
      distance = at + ideal - station.at
      ends = grid.spacing.reach(round_to(distance.abs(), grid.spacing.step) / grid.spacing.step)
      side = if distance < 0 { -1 } else { 1 }
      shifts.extend([station.at + side * ends.from - at, station.at + side * ends.to - at])
    }
  }

  shifts.retain(shift => 2 * (shift - ideal).abs() < grid.spacing.step)
  shifts.sort_by(shift => (shift - ideal).abs())
  shifts.first_where(shift => can_meet(grid, moving.map(at => at + shift)))
}

fn can_meet(grid: Grid, marks: [Int]) -> Bool {
  everything = grid.stations.map(station => station.at) + marks
  marks.all(at => {
    grid.spacing.leaves_no_sliver(at, grid.end)
      and everything.all(other => grid.spacing.steps_in((at - other).abs()) is not none)
  })
}
