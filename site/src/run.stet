// Lays one unbroken run of bricks.
//
// Other code proposes where the joints should go, and may be as clever or as wrong as it likes.
// This file has the last word, and is proved to keep the joints in range whatever it's given.
import ./masonry { JointRange, Sizes }
import ./span { Span }

// The bricks fill the run from end to end, none is longer than a whole brick, and every joint
// between them is within the range.
pub spec fn is_laid(bricks: [Span], run: Span, whole: Int, range: JointRange) -> Bool {
  bricks.size > 0
    and bricks[0].from == run.from
    and bricks[bricks.size - 1].to == run.to
    and (every brick in bricks { 0 < brick.to - brick.from <= whole })
    and every i in 1..bricks.size {
      range.least <= bricks[i].from - bricks[i - 1].to <= range.most
    }
}

// Keeps each proposed joint that's in range and leaves at least half a brick on both sides. Where
// that leaves too much for one brick, the cut goes as far as it can from the `avoided` joints.
pub fn lay_run(run: Span, proposed: [Span], avoided: [Span], sizes: Sizes) -> List<Span> {
  require run.from < run.to
  claim is_laid(result, run, sizes.whole, sizes.range)

  // Nobody has to lay a sliver, unless the whole run is one.
  claim every brick in result { brick.size() >= min(sizes.half(), run.size()) }

  var bricks = List<Span>(), from = run.from
  for joint in proposed {
    has_room = joint.from - from >= sizes.half() and run.to - joint.to >= sizes.half()
    if has_room and sizes.range.allows(joint.size()) {
      bricks.append(fill(Span { from, to: joint.from }, avoided, sizes))
      from = joint.to
    }
  }

  bricks.append(fill(Span { from, to: run.to }, avoided, sizes))
  bricks
}

// Fills a stretch that has no proposed joints with as few bricks as it can.
fn fill(stretch: Span, avoided: [Span], sizes: Sizes) -> List<Span> {
  require stretch.from < stretch.to
  claim is_laid(result, stretch, sizes.whole, sizes.range)
  claim every brick in result { brick.size() >= min(sizes.half(), stretch.size()) }

  var bricks = List<Span>(), rest = stretch
  while rest.size() > sizes.whole {
    to = rest.from + first_length(rest, avoided, sizes)
    bricks.push(Span { from: rest.from, to })
    rest.from = to + sizes.joint
  }

  bricks.push(rest)
  bricks
}

// How long to make the first brick of a stretch that needs more than one.
fn first_length(stretch: Span, avoided: [Span], sizes: Sizes) -> Int {
  require stretch.size() > sizes.whole
  claim sizes.half() <= result <= sizes.whole
  claim stretch.size() - sizes.joint - result >= sizes.half()

  shared = stretch.size() - sizes.joint
  if shared - sizes.whole > sizes.half() { return sizes.whole }

  // Two bricks will do. One is a standard cut, and the other takes what's left.
  var best = sizes.half()
  for length in [shared - sizes.half(), sizes.three_quarters(), shared - sizes.three_quarters()] {
    is_possible = sizes.half() <= length <= sizes.whole and shared - length >= sizes.half()
    is_better = clearance(stretch.from + length, avoided) > clearance(stretch.from + best, avoided)
    if is_possible and is_better { best = length }
  }

  best
}

fn clearance(at: Int, joints: [Span]) -> Int {
  joints.map(joint => (joint.from - at).abs()).min() else 0
}

// The mortar between each brick of a run and the next.
pub fn joints_of(bricks: [Span]) -> List<Span> {
  claim result.size == max(bricks.size - 1, 0)
  claim every i in 0..result.size {
    result[i] == Span { from: bricks[i].to, to: bricks[i + 1].from }
  }

  List.filled_by(max(bricks.size - 1, 0), i => Span { from: bricks[i].to, to: bricks[i + 1].from })
}
