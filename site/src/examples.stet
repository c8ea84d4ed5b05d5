// Standard bricks, and walls to start from.
import ./length { Units, inch, mm }
import ./masonry { Brick, JointRange }
import ./span { Rect, Span }
import ./wall { Kind, Wall }

pub table Standard | label: Str {
  british          | "British"
  australian       | "Australian"
  german           | "German NF"
  dutch            | "Dutch Waal"
  modular          | "US modular"
  norman           | "US Norman"
  block            | "Concrete block"
}

const eighth = inch / 8

pub table brick_of(standard: Standard) -> Brick {
  :british    => Brick { length: 215 * mm, height: 65 * mm, width: 205 * mm / 2 }
  :australian => Brick { length: 230 * mm, height: 76 * mm, width: 110 * mm }
  :german     => Brick { length: 240 * mm, height: 71 * mm, width: 115 * mm }
  :dutch      => Brick { length: 210 * mm, height: 50 * mm, width: 100 * mm }
  :modular    => Brick { length: 61 * eighth, height: 18 * eighth, width: 29 * eighth }
  :norman     => Brick { length: 93 * eighth, height: 18 * eighth, width: 29 * eighth }
  :block      => Brick { length: 440 * mm, height: 215 * mm, width: 100 * mm }
}

table usual_joints(units: Units) -> JointRange {
  :metric   => JointRange { least: 8 * mm, most: 12 * mm }
  :imperial => JointRange { least: inch / 4, most: inch / 2 }
}

pub table Example | label: Str             | units: Units? {
  blank           | "Blank, in this brick" | none
  cottage         | "Cottage"              | :metric
  townhouse       | "Town house"           | :metric
  garage          | "Garage, in inches"    | :imperial
}

pub fn Example.wall(self, current: Wall) -> Wall {
  match self {
    :blank => Wall(
      current.length,
      current.height,
      current.brick,
      current.joints,
      current.bond,
      allows_broken_bond: current.allows_broken_bond,
    )
    :cottage => cottage()
    :townhouse => townhouse()
    :garage => garage()
  }
}

// Any other wall is the builder's own, even a blank one, since it has their brick and their size.
pub fn is_example(wall: Wall) -> Bool {
  wall == cottage() or wall == townhouse() or wall == garage()
}

// The first visit shows a window that's an inch out of place, so there's something to mend.
pub fn cottage() -> Wall {
  var wall = Wall(6515 * mm, 2550 * mm, brick_of(:british), usual_joints(:metric), :stretcher)
  add(edit wall, :window, (665, 1800), (900, 2100), mm)
  add(edit wall, :door, (2240, 3150), (0, 2100), mm, is_pinned: true)
  add(edit wall, :window, (3615, 4750), (900, 2100), mm)
  wall
}

fn townhouse() -> Wall {
  var wall = Wall(6290 * mm, 5100 * mm, brick_of(:british), usual_joints(:metric), :flemish)
  add(edit wall, :door, (2690, 3600), (0, 2175), mm, is_pinned: true)
  for across in [(665, 1575), (4715, 5625)] { add(edit wall, :window, across, (675, 2175), mm) }
  for across in [(665, 1575), (2690, 3600), (4715, 5625)] {
    add(edit wall, :window, across, (3150, 4350), mm)
  }

  wall
}

// In eighths of an inch. The joints stretch to take the frames, which are whole inches wide.
fn garage() -> Wall {
  var wall = Wall(2196 * eighth, 896 * eighth, brick_of(:modular), usual_joints(:imperial), :common)
  add(edit wall, :door, (189, 1053), (0, 672), eighth, is_pinned: true)
  add(edit wall, :door, (1242, 1530), (0, 672), eighth)
  add(edit wall, :window, (1719, 2007), (336, 672), eighth)
  wall
}

fn add(
  edit wall: Wall,
  kind: Kind,
  across: (Int, Int),
  up: (Int, Int),
  unit: Int,
  is_pinned: Bool = false,
) {
  id = wall.next_id()
  rect = Rect {
    across: Span { from: across.0 * unit, to: across.1 * unit },
    up: Span { from: up.0 * unit, to: up.1 * unit },
  }

  {
    wall.apply(:add(kind, rect))
    wall.apply(:pin(id, is_pinned))
  } catch _ {
    panic("an example's openings fit its wall")
  }
}
