// The brick and the mortar, as the builder enters them.
import json { Json }
import ./length { mm }

pub const brick_lengths = (150 * mm, 450 * mm)
pub const brick_heights = (35 * mm, 230 * mm)
pub const brick_widths = (50 * mm, 230 * mm)
pub const joint_widths = (2 * mm, 25 * mm)

pub type BrickLength = Int where brick_lengths.0 <= it <= brick_lengths.1
pub type BrickHeight = Int where brick_heights.0 <= it <= brick_heights.1
pub type BrickWidth = Int where brick_widths.0 <= it <= brick_widths.1
pub type JointWidth = Int where joint_widths.0 <= it <= joint_widths.1

// `width` runs into the wall, so it's only seen where a brick is laid end on.
pub data Brick { length: BrickLength, height: BrickHeight, width: BrickWidth }
pub Brick is Json

pub data JointRange { least: JointWidth, most: JointWidth } where least <= most
pub JointRange is Json

pub fn JointRange.allows(self, width: Int) -> Bool { @least <= width <= @most }

pub fn JointRange.middle(self) -> Int { (@least + @most) / 2 }

// The brickwork in one direction: a whole brick, the joint to aim for, and what's allowed.
pub data Sizes { whole: Int, joint: Int, range: JointRange }
  where range.least <= joint <= range.most and brick_heights.0 <= whole <= brick_lengths.1

// Two halves and a joint make a whole brick.
pub fn Sizes.half(self) -> Int { (@whole - @joint) / 2 }

pub fn Sizes.three_quarters(self) -> Int { @whole - @quarter_step() }

// A quarter of a brick with its joint, which is the step that every bond's pattern is made of.
pub fn Sizes.quarter_step(self) -> Int { (@whole + @joint) / 4 }

pub fn Sizes.half_step(self) -> Int { 2 * @quarter_step() }
