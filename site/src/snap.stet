// Finds the places near an opening where its edges would meet the bond, in one direction at a time.
//
// Two bays that work also work as one. So a set of marks can all be met just if every pair of them
// is a working distance apart, and none leaves a sliver at the wall's end.
//
// With broken bond, nearly any place can be met. So the places to snap to are those where the bay
// on at least one side needs no break.
import ./grid { Grid, Mark, Spacing, Station }
import ./length { Units, round_to }
import ./setting_out { between_marks, grid_for, marks_of }
import ./sides { breaks_added, has_clear_side, share_clear_side, side_stretches, stations_up_to }
import ./span { Axis, Rect, Span }
import ./wall { Wall }
import ./width_limit { WidthLimit }

// Which of an opening's two edges move. The near one is the left jamb or the sill.
pub type Grip = both | near | far | neither

pub fn Grip.shift(self, span: Span, by: Int) -> Span {
  match self {
    :both => span.shifted(by)
    :near => Span { ..span, from: span.from + by }
    :far => Span { ..span, to: span.to + by }
    :neither => span
  }
}

// How many steps away a place can be, and still count as nearby.
const reach = 3

// The bond as it's set out for the openings that are staying where they are.
pub type Snapper { wall: Wall, axis: Axis, others: List<Rect>, grid: Grid, precision: Int }

pub fn Snapper.new(wall: Wall, axis: Axis, others: [Rect], units: Units) -> Snapper {
  grid = grid_for(wall, axis, others.flat_map(rect => marks_of(wall, axis, rect)))
  Snapper { wall, axis, others, grid, precision: units.tape / 2 }
}

fn Snapper.marks(self, span: Span) -> List<Int> { between_marks(@wall, @axis, span).ends() }

// Whether the opening can stay as it is without spoiling any other.
pub fn Snapper.accepts(self, rect: Rect) -> Bool { can_meet(@grid, @marks(rect.along(@axis))) }

// Whether it's at a place to snap to, or else has both its edges in line with other openings'.
pub fn Snapper.holds(self, rect: Rect) -> Bool {
  marks = @marks(rect.along(@axis))
  @accepts(rect) and (has_clear_side(@grid, marks) or marks.all(at => @grid.meets(at)))
}

// How many broken bays the opening would add in a place that works.
pub fn Snapper.breaks_at(self, span: Span) -> Int? {
  if @grid.spacing.may_break { breaks_added(@grid, @marks(span)) } else { 0 }
}

// With broken bond, a step can have two places: one that suits each side.
pub fn Snapper.suit_same_side(self, a: Span, b: Span) -> Bool {
  share_clear_side(@grid, @marks(a), @marks(b))
}

// The places that work if the gripped edges move together, with the nearest first. There's one to
// each step of the bond, and it's the one that keeps the joints most even.
pub fn Snapper.places(self, rect: Rect, grip: Grip) -> List<Span> {
  span = rect.along(@axis)
  Span { from: near, to: far } = between_marks(@wall, @axis, span)
  (moving, still): (List<Int>, List<Int>) = match grip {
    :both => ([near, far], [])
    :near => ([near], [far])
    :far => ([far], [near])
    :neither => return [span]
  }

  shifts = if still.is_empty() {
    @shifts(@grid, moving)
  } else {
    @shifts(@grid_with(still), moving)
  }

  var places = List<Span>()
  for shift in shifts.sorted_by(shift => shift.abs()) {
    if not places.has(grip.shift(span, shift)) { places.push(grip.shift(span, shift)) }
  }

  places
}

// The places nearby where one of its edges would be in line with another opening's. With broken
// bond that saves a bay, even if neither side is clear.
pub fn Snapper.places_in_line(self, rect: Rect) -> List<Span> {
  span = rect.along(@axis)
  @marks(span)
    .flat_map(at => @grid.stations.map(station => station.at - at))
    .filter(shift => shift.abs() <= reach * @grid.spacing.step)
    .map(shift => span.shifted(shift))
    .filter(place => can_meet(@grid, @marks(place)))
}

// The places that work if the size may change too. Each has the nearest size that works there,
// of those that need the fewest breaks. A `limit` is only given along the wall.
pub fn Snapper.resized_places(self, rect: Rect, limit: WidthLimit? = none) -> List<Span> {
  span = rect.along(@axis)
  @shifts(@grid, [span.from]).filter_map(shift => {
    @places(rect.with_span(@axis, span.shifted(shift)), :far)
      .filter(place => limit?.allows(place.size()) else true)
      .min_by(place => @breaks_at(place) else Int.max_value())
  })
}

fn Snapper.shifts(self, grid: Grid, moving: [Int]) -> List<Int> {
  if grid.spacing.may_break { return broken_shifts(grid, moving, @precision) }
  step_lines(grid, near: moving[0]).filter_map(line => {
    shifts_near(grid.spacing, grid.stations, moving, round_to(line, @precision) - moving[0])
      .first_where(shift => can_meet(grid, shifted(moving, shift)))
  })
}

// An edge of this opening that stays still gives way to the other openings. With broken bond it
// hardly ever has to choose between them, so the marks that miss are left out, which is quicker.
fn Snapper.grid_with(self, still: [Int]) -> Grid {
  marks = if @grid.spacing.may_break {
    @grid.stations.map(station => Mark { at: station.at, weight: 2 })
  } else {
    @others.flat_map(rect => marks_of(@wall, @axis, rect))
  }

  grid_for(@wall, @axis, marks + still.map(at => Mark { at, weight: 1 }))
}

// Where the steps fall if each bay is divided evenly, with the nearest first. In a broken bay,
// they're measured from both of its sides.
fn step_lines(grid: Grid, near: Int) -> List<Int> {
  var lines: List<Int> = [grid.stations[0].at]
  for bay in grid.bays() {
    if grid.is_broken(bay) {
      for step in 1..bay.steps() { lines.push(bay.from.at + step * grid.spacing.step) }
      for step in 0..bay.steps() { lines.push(bay.to.at - step * grid.spacing.step) }
      continue
    }

    for step in 1..=bay.steps() {
      lines.push(bay.from.at + (bay.to.at - bay.from.at) * step / bay.steps())
    }
  }

  lines.retain(line => (line - near).abs() <= reach * grid.spacing.step)
  lines.sorted_by(line => (line - near).abs())
}

// The shifts to try within half a step of the ideal one, with the nearest first. If the ideal
// doesn't work, the nearest that does has some bay at the end of its reach, so only those are
// tried.
fn shifts_near(spacing: Spacing, stations: [Station], moving: [Int], ideal: Int) -> List<Int> {
  var shifts: List<Int> = [ideal]
  for station in stations {
    for at in moving {
      distance = at + ideal - station.at
      ends = spacing.reach(round_to(distance.abs(), spacing.step) / spacing.step)
      side = if distance < 0 { -1 } else { 1 }
      shifts.extend([station.at + side * ends.from - at, station.at + side * ends.to - at])
    }
  }

  shifts.retain(shift => spacing.is_under_half_step(shift - ideal))
  shifts.sorted_by(shift => (shift - ideal).abs())
}

fn shifted(marks: [Int], by: Int) -> List<Int> { marks.map(at => at + by) }

fn can_meet(grid: Grid, marks: [Int]) -> Bool {
  if grid.spacing.may_break { return breaks_added(grid, marks) is not none }
  everything = grid.stations.map(station => station.at) + marks
  marks.all(at => {
    grid.spacing.leaves_no_sliver(at, grid.end)
      and everything.all(other => grid.spacing.steps_in((at - other).abs()) is not none)
  })
}

// A shift, how many broken bays it adds, and how far it strays from keeping the joints even.
data Trial { shift: Int, breaks: Int, strain: Int }

// Each moving mark is tried at each step near it. Of the shifts that suit the same side at the same
// step, only the best is kept.
fn broken_shifts(grid: Grid, moving: [Int], precision: Int) -> List<Int> {
  trials = moving.flat_map(at => {
    step_lines(grid, near: at)
      .filter_map(line => trial_near(grid, moving, round_to(line, precision) - at))
  })

  var shifts = List<Int>()
  for trial in trials.sorted_by(trial => (trial.breaks, trial.strain)) {
    is_repeat = shifts.any(other => {
      grid.spacing.is_under_half_step(other - trial.shift)
        and share_clear_side(grid, shifted(moving, other), shifted(moving, trial.shift))
    })

    if not is_repeat { shifts.push(trial.shift) }
  }

  shifts.sorted_by(shift => shift.abs())
}

fn trial_near(grid: Grid, moving: [Int], ideal: Int) -> Trial? {
  // A mark can pass one station within half a step, and only makes bays with those beside it.
  stations = moving.flat_map(at => {
    next = stations_up_to(grid, at + ideal)
    grid.stations[max(next - 2, 0)..min(next + 2, grid.stations.size)]
  })

  best = try shifts_near(grid.spacing, stations, moving, ideal)
    .filter_map(shift => trial_at(grid, moving, shift, ideal))
    .min_by(trial => trial.breaks)

  // If the other side is broken anyway, this one needn't be stretched.
  plain = match side_stretches(grid, shifted(moving, best.shift)) {
    (some(before), none) => best.shift - before
    (none, some(after)) => best.shift + after
    else => return best
  }

  if trial_at(grid, moving, plain, plain) is some(eased) and eased.breaks <= best.breaks {
    eased
  } else {
    best
  }
}

fn trial_at(grid: Grid, moving: [Int], shift: Int, ideal: Int) -> Trial? {
  marks = shifted(moving, shift)
  if not has_clear_side(grid, marks) { return none }
  Trial { shift, breaks: try breaks_added(grid, marks), strain: (shift - ideal).abs() }
}
