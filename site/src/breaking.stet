// Where the joints and the cuts go in a broken bay, which is one that the joints can't fill.
//
// The bay is given by the marks on its two sides. It's rounded up to whole steps of half a brick,
// and the excess comes out of the four steps nearest its middle.
import ./masonry { Sizes }
import ./span { Span }

const cut_steps = 4

pub fn can_break(length: Int, sizes: Sizes) -> Bool { length > (cut_steps - 1) * sizes.half_step() }

// On a tie, the left four are cut.
fn steps_before_cuts(bay: Span, sizes: Sizes) -> Int {
  (bay.size().ceil_div(sizes.half_step()) - cut_steps) / 2
}

// The joint that's this many steps into the bay. Rows take turns at having it.
pub fn joint_at(step: Int, bay: Span, sizes: Sizes) -> Span {
  excess = (-bay.size()).floor_mod(sizes.half_step())
  middle = steps_before_cuts(bay, sizes) + cut_steps / 2
  lost = if step < middle { 0 } else if step == middle { excess / 2 } else { excess }
  from = bay.from + step * sizes.half_step() - lost
  Span { from, to: from + sizes.joint }
}

// `left` and `right` are side by side in alternate rows, and `lapping` is in the rows between.
pub data Cuts { left: Span, right: Span, lapping: Span }

pub fn cuts_in(bay: Span, sizes: Sizes) -> Cuts {
  first = steps_before_cuts(bay, sizes)
  Cuts {
    left: brick_at(first, bay, sizes),
    right: brick_at(first + 2, bay, sizes),
    lapping: brick_at(first + 1, bay, sizes),
  }
}

fn brick_at(step: Int, bay: Span, sizes: Sizes) -> Span {
  Span { from: joint_at(step, bay, sizes).to, to: joint_at(step + 2, bay, sizes).from }
}
