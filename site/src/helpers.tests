// Builds walls for the tests, from figures in millimeters.
import ./bond { Bond }
import ./length { mm }
import ./masonry { Brick, JointRange }
import ./span { Rect, Span }
import ./wall { Wall }

pub const standard_brick = Brick { length: 215 * mm, height: 65 * mm, width: 205 * mm / 2 }
pub const usual_joints = JointRange { least: 8 * mm, most: 12 * mm }

pub fn plain_wall(length: Int, height: Int, bond: Bond = :stretcher) -> Wall {
  Wall(length * mm, height * mm, standard_brick, usual_joints, bond)
}

pub fn rect(left: Int, sill: Int, width: Int, height: Int) -> Rect {
  Rect {
    across: Span { from: left * mm, to: (left + width) * mm },
    up: Span { from: sill * mm, to: (sill + height) * mm },
  }
}
