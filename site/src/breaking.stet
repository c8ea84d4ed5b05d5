// Where the joints and the cuts go in a broken bay, which is one that the joints can't fill.
//
// The bay is given by the marks on its two sides. It's rounded up to whole steps of half a brick,
// and the excess comes out of the four steps nearest its middle.
import ./masonry { Sizes, brick_lengths }
import ./span { Span }
import ./straight_joints { line_up }

const cut_steps = 4

pub fn can_break(length: Int, sizes: Sizes) -> Bool { length > (cut_steps - 1) * sizes.half_step() }

// On a tie, the left four are cut.
fn steps_before_cuts(bay: Span, sizes: Sizes) -> Int {
  (bay.size().ceil_div(sizes.half_step()) - cut_steps) / 2
}

// The joint that's this many steps into the bay. Rows take turns at having it.
pub fn joint_at(step: Int, bay: Span, sizes: Sizes) -> Span {
  excess = (-bay.size()).floor_mod(sizes.half_step())
  middle = steps_before_cuts(bay, sizes) + cut_steps / 2
  lost = if step < middle { 0 } else if step == middle { excess / 2 } else { excess }
  from = bay.from + step * sizes.half_step() - lost
  Span { from, to: from + sizes.joint }
}

// `left` and `right` are side by side in alternate rows, and `lapping` is in the rows between.
pub data Cuts { left: Span, right: Span, lapping: Span }

pub fn cuts_in(bay: Span, sizes: Sizes) -> Cuts {
  // The cuts are inside the bay, and none is shorter than a half or longer than a whole brick.
  claim if can_break(bay.size(), sizes) and is_exact(sizes) {
    every cut in [result.left, result.right, result.lapping] {
      bay.from < cut.from and cut.to <= bay.to and sizes.half() < cut.to - cut.from <= sizes.whole
    }
  }

  first = steps_before_cuts(bay, sizes)
  Cuts {
    left: brick_at(first, bay, sizes),
    right: brick_at(first + 2, bay, sizes),
    lapping: brick_at(first + 1, bay, sizes),
  }
}

// A brick and its joint divide into quarters, as they do for any figures that can be typed.
spec fn is_exact(sizes: Sizes) -> Bool { (sizes.whole + sizes.joint) % 4 == 0 }

// Neighboring rows have their joints at neighboring steps.
pub proof fn joints_never_line_up(step: u16, bay: Span, sizes: Sizes) {
  require sizes.whole >= brick_lengths.0
  claim not line_up(joint_at(step, bay, sizes), joint_at(Int(step) + 1, bay, sizes), sizes.whole)
}

fn brick_at(step: Int, bay: Span, sizes: Sizes) -> Span {
  Span { from: joint_at(step, bay, sizes).to, to: joint_at(step + 2, bay, sizes).from }
}
