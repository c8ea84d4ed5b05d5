// Moves marks to their nearest steps of the bond, so that every part of a bay has its fair share of
// the stretch.
import ./grid { Bay, Grid, Spacing, Station }
import ./length { round_to }
import ./span { Span }

// `free` is the parts of the bays that can give. `closed` is where the marks would be if the rest
// were closed up, which is how each bay is shared out.
pub type Sharing {
  grid: Grid,
  bays: List<Bay>,
  free: List<Span>,
  closed: List<Int>,
  precision: Int,
}

// The `rigid` spans can't give.
pub fn Sharing.new(take grid: Grid, marks: [Int], rigid: [Span], precision: Int) -> Sharing {
  bays = grid.bays()
  free = Span { from: bays[0].from.at, to: bays[bays.size - 1].to.at }.without(rigid)
  closed = marks.map(at => length_before(at, free))
  Sharing { grid, bays, free, closed, precision }
}

// Where one of the marks goes.
pub fn Sharing.moved(self, mark: Int) -> Int {
  bay = @bays.first_where(it => mark <= it.to.at) else panic("a mark is inside the wall")
  (from, to) = (length_before(bay.from.at, @free), length_before(bay.to.at, @free))
  if from == to { return mark }
  step = @grid.spacing.step
  steps = @grid.spacing.steps_in(to - from) else round_to(to - from, step) / step
  shorter = Bay { from: Station { at: from, steps: 0 }, to: Station { at: to, steps } }
  at = length_before(mark, @free)
  mark + even_mark(@grid, shorter, at, @closed, @precision) - at
}

fn length_before(at: Int, parts: [Span]) -> Int {
  parts.sum(part => at.clamp(part.from, part.to) - part.from)
}

// The marks divide a bay into parts, which share its stretch by how many joints each has. If that's
// too much for them and the bond can be broken, the longest part takes it all.
fn even_mark(grid: Grid, bay: Bay, at: Int, marks: [Int], precision: Int) -> Int {
  (spacing, stretch) = (grid.spacing, grid.stretch_of(bay))
  inside = marks.filter(other => bay.from.at < other < bay.to.at)
  nearest = (inside.map(other => nearest_step(bay, other)) + [0, bay.steps()]).sorted()
  own = nearest.find(nearest_step(bay, at)) else panic("it's one of the marks")
  steps = if needs_break(spacing, nearest, stretch) {
    with_odd_parts(nearest)
  } else {
    copy nearest
  }

  if needs_break(spacing, steps, stretch) {
    parts = parts_between(nearest)
    is_past_break = parts[..own].max() == parts.max()
    return bay.from.at + nearest[own] * spacing.step + if is_past_break { stretch } else { 0 }
  }

  joints = joints_between(spacing, steps)
  share = if joints == 0 { 0 } else { stretch * joints_between(spacing, steps[..own + 1]) / joints }
  bay.from.at + steps[own] * spacing.step + round_to(share, precision)
}

fn parts_between(steps: [Int]) -> List<Int> {
  List.filled_by(steps.size - 1, i => steps[i + 1] - steps[i])
}

fn joints_between(spacing: Spacing, steps: [Int]) -> Int {
  parts_between(steps).sum(part => spacing.joints_in(part))
}

fn needs_break(spacing: Spacing, steps: [Int], stretch: Int) -> Bool {
  slack = spacing.sizes.range.most - spacing.sizes.joint
  spacing.may_break and stretch.abs() > slack * joints_between(spacing, steps)
}

// Two parts of an odd number of half bricks have one more joint to stretch than two even ones.
fn with_odd_parts(steps: [Int]) -> List<Int> {
  var moved: List<Int> = [0]
  for i in 1..steps.size {
    part = steps[i] - moved[i - 1]
    moved.push(
      if steps[i] == steps[i - 1] {
        moved[i - 1]
      } else if part % 2 == 1 or steps[i] == steps[steps.size - 1] {
        steps[i]
      } else {
        steps[i] + if part > 2 { -1 } else { 1 }
      }
    )
  }

  moved
}

fn nearest_step(bay: Bay, at: Int) -> Int {
  length = bay.to.at - bay.from.at
  round_to((at - bay.from.at) * bay.steps(), length) / length
}
