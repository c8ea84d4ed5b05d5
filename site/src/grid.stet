// Fits the bond to the openings, in one direction at a time.
//
// A bricklayer marks each jamb on the first row, and opens or tightens the joints between one mark
// and the next until whole and half bricks fill that bay. A mark that can be met in this way is a
// station. The bond runs straight past any other, and bricks have to be cut there. The height is
// set out likewise, with rows between the sills and heads.
//
// With broken bond, a bay that the joints can't fill has its cuts in the middle, so its marks are
// still met.
import ./breaking { can_break, cuts_in, joint_at }
import ./masonry { Sizes }
import ./span { Span }

// A step is half a brick along the wall, or a row up it, with its share of mortar. Every row of a
// bay has at least one joint that can stretch for each `steps_per_joint`, after its `stiff_steps`.
pub data Spacing {
  sizes: Sizes,
  step: Int,
  stiff_steps: Int,
  steps_per_joint: Int,
  may_break: Bool = false,
}

pub fn Spacing.joints_in(self, steps: Int) -> Int {
  max(steps - @stiff_steps, 0) / @steps_per_joint
}

// Two places that are this far apart, either way, are at the same step.
pub fn Spacing.is_under_half_step(self, distance: Int) -> Bool { 2 * distance.abs() < @step }

// The shortest and longest that a bay of this many steps can be.
pub fn Spacing.reach(self, steps: Int) -> Span {
  joints = @joints_in(steps)
  Span {
    from: steps * @step + joints * (@sizes.range.least - @sizes.joint),
    to: steps * @step + joints * (@sizes.range.most - @sizes.joint),
  }
}

// How many steps fill a bay with the least stretching, if any number does.
pub fn Spacing.steps_in(self, distance: Int) -> Int? {
  if distance < 0 { return none }
  fewer = distance / @step
  is_nearer_fewer = distance % @step <= @step / 2
  choices = if is_nearer_fewer { [fewer, fewer + 1] } else { [fewer + 1, fewer] }
  choices.first_where(steps => @reach(steps).from <= distance <= @reach(steps).to)
}

// The steps that make up a bay, and whether it has to be broken for that.
pub data Filling { steps: Int, is_broken: Bool }

pub fn Spacing.filling(self, distance: Int) -> Filling? {
  if @steps_in(distance) is some(steps) { return Filling { steps, is_broken: false } }
  if not (@may_break and can_break(distance, @sizes)) { return none }
  Filling { steps: distance.ceil_div(@step), is_broken: true }
}

// No sliver is laid, so a joint needs half a brick between it and the wall's end.
pub fn Spacing.leaves_no_sliver(self, at: Int, end: Int) -> Bool {
  at == end or end - at >= @sizes.joint + @sizes.half()
}

// A place where a joint ought to begin. Its weight is the length of edge that's cut if none does.
pub data Mark { at: Int, weight: Int }

// A mark that the bond meets, and how many steps it is from the start of the wall.
pub data Station { at: Int, steps: Int }

pub data Grid { spacing: Spacing, stations: List<Station>, end: Int }

// The best way to reach a mark from the start, by bays that all work.
data Chain { weight: Int, breaks: Int = 0, stations: List<Station> }

// Meets the wall's end if that's possible at all, and as much of the marks' weight as it can. Of
// the ways to do that, it takes one with the fewest broken bays.
pub fn Grid.new(spacing: Spacing, extent: Span, marks: [Mark]) -> Grid {
  end = Mark { at: extent.to, weight: marks.sum(mark => mark.weight) + 1 }
  var chains: List<Chain> = [Chain { weight: 0, stations: [Station { at: extent.from, steps: 0 }] }]
  for mark in merged(marks) + [end] {
    if not spacing.leaves_no_sliver(mark.at, end.at) { continue }
    if best_chain_to(mark, chains, spacing) is some(chain) { chains.push(chain) }
  }

  best =
    chains.max_by(chain => (chain.weight, -chain.breaks)) else panic("the start is always a chain")
  Grid { spacing, stations: best.stations, end: extent.to }
}

// In order, with one for each place. Openings that are in line share their marks.
fn merged(marks: [Mark]) -> List<Mark> {
  var weights = Map<Int, Int>()
  for mark in marks { weights.get_or_insert(mark.at, 0) += mark.weight }
  weights.map((at, weight) => Mark { at, weight }).sorted_by(mark => mark.at)
}

fn Chain.last(self) -> Station { @stations[@stations.size - 1] }

fn best_chain_to(mark: Mark, chains: [Chain], spacing: Spacing) -> Chain? {
  var best: (Size, Int, Int)? = none

  // The later chains tend to weigh more, and rule out most of the others. The earliest wins a tie.
  for index, chain in reverse chains {
    if best is some((rival, _, _)) and chains[rival].weight > chain.weight { continue }
    filling = spacing.filling(mark.at - chain.last().at) else continue
    breaks = chain.breaks + if filling.is_broken { 1 } else { 0 }
    if best is some((rival, _, fewest))
        and chains[rival].weight == chain.weight
        and fewest < breaks {
      continue
    }

    best = (index, filling.steps, breaks)
  }

  (chosen, steps, breaks) = try best
  var chain = chains[chosen]
  chain.weight += mark.weight
  chain.breaks = breaks
  if steps > 0 {
    chain.stations.push(Station { at: mark.at, steps: chain.last().steps + steps })
  }

  chain
}

pub fn Grid.meets(self, at: Int) -> Bool { @stations.any(station => station.at == at) }

pub data Bay { from: Station, to: Station }

pub fn Bay.steps(self) -> Int { @to.steps - @from.steps }

pub fn Bay.span(self) -> Span { Span { from: @from.at, to: @to.at } }

// If the wall's end isn't a station, the last bay runs on past it with no stretching.
pub fn Grid.bays(self) -> List<Bay> {
  var bays =
    List.filled_by(@stations.size - 1, i => Bay { from: @stations[i], to: @stations[i + 1] })
  last = @stations[@stations.size - 1]
  if last.at < @end {
    steps = (@end - last.at).ceil_div(@spacing.step)
    beyond = Station { at: last.at + steps * @spacing.step, steps: last.steps + steps }
    bays.push(Bay { from: last, to: beyond })
  }

  bays
}

pub fn Grid.is_broken(self, bay: Bay) -> Bool { @spacing.steps_in(bay.span().size()) is none }

// The marks on the two sides of each broken bay.
pub fn Grid.broken_bays(self) -> List<Span> {
  @bays().filter(bay => @is_broken(bay)).map(bay => bay.span())
}

// The bricks that are cut for them, in one row or the next.
pub fn Grid.broken_cuts(self) -> List<Span> {
  @broken_bays().flat_map(bay => {
    cuts = cuts_in(bay, @spacing.sizes)
    [cuts.left, cuts.lapping, cuts.right]
  })
}

pub fn Grid.stretch_of(self, bay: Bay) -> Int {
  bay.to.at - bay.from.at - bay.steps() * @spacing.step
}

// How much the first `count` of `joints` take, when they share a stretch as evenly as can be.
fn share(stretch: Int, count: Int, joints: Int) -> Int {
  if joints == 0 { 0 } else { (stretch * count).floor_div(joints) }
}

// The bed joint under each row.
pub fn Grid.bed_joints(self) -> List<Span> {
  var joints = List<Span>()
  for bay in @bays() {
    for row in 0..bay.steps() {
      at = bay.from.at + row * @spacing.step
      joints.push(Span {
        from: at + share(@stretch_of(bay), row, bay.steps()),
        to: at + @spacing.sizes.joint + share(@stretch_of(bay), row + 1, bay.steps()),
      })
    }
  }

  joints
}

// The vertical joints of a row whose pattern has one at each quarter for which `has_joint` is true.
pub fn Grid.cross_joints(self, has_joint: fn(Size) -> Bool) -> List<Span> {
  var joints = List<Span>()
  for bay in @bays() {
    (first, last) = (2 * bay.from.steps, 2 * bay.to.steps)
    var quarters = List<Int>()
    for quarter in first + 1..=last {
      if has_joint(quarter) { quarters.push(quarter - first) }
    }

    joints.append(@lay_out(bay, quarters))
  }

  joints
}

// A joint within a quarter of a station keeps its plain width. That way, a brick that's cut to meet
// a jamb is an exact half or three quarters, and the joints are plumb above and below the opening.
fn Grid.lay_out(self, bay: Bay, quarters: [Int]) -> List<Span> {
  if @is_broken(bay) {
    return quarters.map(quarter => joint_at(quarter / 2, bay.span(), @spacing.sizes))
  }

  free = Span { from: 2, to: 2 * bay.steps() - 2 }
  stretchy = quarters.count(quarter => free.from <= quarter <= free.to)
  var joints = List<Span>(), stretched = 0
  for quarter in quarters {
    at = bay.from.at + quarter * @spacing.sizes.quarter_step()
    from = at + share(@stretch_of(bay), stretched, stretchy)
    if free.from <= quarter <= free.to { stretched += 1 }
    to = at + @spacing.sizes.joint + share(@stretch_of(bay), stretched, stretchy)
    joints.push(Span { from, to })
  }

  joints
}
