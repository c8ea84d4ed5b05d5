// The wall as the builder has described it, and every way in which it can be changed.
import json { Json }
import ./bond { Bond }
import ./length { mm }
import ./masonry { Brick, JointRange }
import ./span { Axis, Rect }

pub const wall_lengths = (600 * mm, 20_000 * mm)
pub const wall_heights = (600 * mm, 6000 * mm)
pub const least_opening = 300 * mm

// The least brickwork between two openings, or between an opening and an end of the wall.
pub const least_pier = 50 * mm

pub type WallLength = Int where wall_lengths.0 <= it <= wall_lengths.1
pub type WallHeight = Int where wall_heights.0 <= it <= wall_heights.1

pub table Kind | label: Str {
  door         | "Door"
  window       | "Window"
}

pub Kind is Json

pub data Opening {
  key id: Int,
  kind: Kind,
  rect: Rect,
  is_pinned: Bool = false,
  keeps_size: Bool = false,
}

pub Opening is Json

pub fn Opening.name(self) -> Text { "{@kind.label} {@id}" }

// Only this file can write the fields, and `apply` and `adopt` are its only ways of changing them.
pub type Wall {
  pub readonly length: WallLength,
  pub readonly height: WallHeight,
  pub readonly brick: Brick,
  pub readonly joints: JointRange,
  pub readonly bond: Bond,
  pub readonly openings: List<Opening>,
  pub readonly allows_broken_bond: Bool = false,
}
  claim every opening in @openings {
    is_inside(opening.rect, @length, @height) and has_shape(opening.kind, opening.rect)
  }
  // allow(slow-guard): a wall has room for few openings, and comes from this browser alone.
  claim every later in 0..@openings.size {
    every earlier in 0..later {
      @openings[earlier].id < @openings[later].id
        and are_apart(@openings[earlier].rect, @openings[later].rect)
    }
  }
  claim every method { keeps_pinned(old self, self) }
  claim every method { keeps_sizes(old self, self) }

pub Wall is Json

pub fn Wall.new(
  length: WallLength,
  height: WallHeight,
  brick: Brick,
  joints: JointRange,
  bond: Bond,
  allows_broken_bond: Bool = false,
) -> Wall {
  Wall { length, height, brick, joints, bond, openings: [], allows_broken_bond }
}

// In any other bond the setting is kept, and does nothing.
pub fn Wall.breaks_bond(self) -> Bool { @allows_broken_bond and @bond is :stretcher }

fn is_inside(rect: Rect, length: WallLength, height: WallHeight) -> Bool {
  least_pier <= rect.across.from <= rect.across.to <= length - least_pier
    and 0 <= rect.up.from <= rect.up.to <= height
}

// An opening is big enough to be one, and a door stands on the base.
fn has_shape(kind: Kind, rect: Rect) -> Bool {
  rect.across.size() >= least_opening
    and rect.up.size() >= least_opening
    and (kind is :window or rect.up.from == 0)
}

fn are_apart(a: Rect, b: Rect) -> Bool {
  a.across.gap_to(b.across) >= least_pier or a.up.gap_to(b.up) >= least_pier
}

pub type Change =
  | add(Kind, Rect)
  | place(id: Int, Rect)
  | pin(id: Int, Bool)
  | keep_size(id: Int, Bool)
  | remove(id: Int)
  | resize(WallLength, WallHeight)
  | use_brick(Brick)
  | use_joints(JointRange)
  | use_bond(Bond)
  | allow_broken_bond(Bool)

pub type Refusal =
  | no_such_opening
  | pinned(Opening)
  | keeps_size(Opening)
  | misshapen
  | outside
  | too_close(to: Opening)
  | would_lose(Opening)

pub fn Wall.opening(self, id: Int) -> Opening? {
  @openings.first_where(opening => opening.id == id)
}

pub fn Wall.pinned_rects(self) -> List<Rect> {
  @openings.filter(opening => opening.is_pinned).map(opening => opening.rect)
}

pub fn Wall.rects_besides(self, id: Int) -> List<Rect> {
  @openings.filter(other => other.id != id).map(other => other.rect)
}

// The id that the next opening to be added will have.
pub fn Wall.next_id(self) -> Int { (@openings.last()?.id else 0) + 1 }

// Why this opening can't be in the wall, in place of any that has the same id.
fn Wall.objection_to(self, opening: Opening) -> Refusal? {
  if not has_shape(opening.kind, opening.rect) { return :misshapen }
  if not is_inside(opening.rect, @length, @height) { return :outside }
  :too_close(try @openings.first_where(other => {
    other.id != opening.id and not are_apart(other.rect, opening.rect)
  }))
}

pub fn Wall.has_room_for(self, opening: Opening) -> Bool { @objection_to(opening) is none }

// Every opening that was pinned is still there, in the same place and at the same size.
pub spec fn keeps_pinned(before: Wall, after: Wall) -> Bool {
  every pinned in before.openings {
    if pinned.is_pinned {
      any opening in after.openings { opening.id == pinned.id and opening.rect == pinned.rect }
    }
  }
}

// Neither the step from one wall to the other nor the step back moves a pinned opening.
pub spec fn agree_on_pins(a: Wall, b: Wall) -> Bool { keeps_pinned(a, b) and keeps_pinned(b, a) }

// No opening that kept its size has another width or height, though it may have moved or gone.
pub spec fn keeps_sizes(before: Wall, after: Wall) -> Bool {
  every kept in before.openings {
    every opening in after.openings {
      if kept.keeps_size and opening.id == kept.id {
        (was, now) = (kept.rect, opening.rect)
        now.across.to - now.across.from == was.across.to - was.across.from
          and now.up.to - now.up.from == was.up.to - was.up.from
      }
    }
  }
}

// The same openings keep their size.
pub spec fn has_same_keeps(a: Wall, b: Wall) -> Bool {
  a.openings.size == b.openings.size
    and every i in 0..a.openings.size { a.openings[i].keeps_size == b.openings[i].keeps_size }
}

// The same doors and windows, wherever they are and whatever their sizes.
pub spec fn has_same_openings(a: Wall, b: Wall) -> Bool {
  a.openings.size == b.openings.size and every i in 0..a.openings.size {
    a.openings[i].id == b.openings[i].id and a.openings[i].kind == b.openings[i].kind
  }
}

spec fn names(change: Change, id: Int) -> Bool {
  match change {
    :place(named, _) | :pin(named, _) | :keep_size(named, _) | :remove(named) => named == id
    else => false
  }
}

// Whether an opening keeps its size is all that can change while it's pinned.
spec fn kept_as(opening: Opening, change: Change) -> Opening {
  if change is :keep_size(id, keeps_size) and id == opening.id {
    Opening { ..opening, keeps_size }
  } else {
    opening
  }
}

// Two openings never share any of the wall, and none runs off it.
pub proof fn openings_are_clear(wall: Wall) {
  claim every a in wall.openings {
    0 < a.rect.across.from < a.rect.across.to < wall.length
      and 0 <= a.rect.up.from < a.rect.up.to <= wall.height
      and every b in wall.openings {
        a.id == b.id
          or a.rect.across.to < b.rect.across.from
          or b.rect.across.to < a.rect.across.from
          or a.rect.up.to < b.rect.up.from
          or b.rect.up.to < a.rect.up.from
      }
  }
}

pub fn Wall.apply(edit self, change: Change) {
  claim agree_on_pins(old self, self)

  // A pin goes in or comes out just when that very opening is pinned or unpinned.
  claim every opening in old @openings {
    if opening.is_pinned and change != :pin(opening.id, false) {
      @openings.has(kept_as(opening, change))
    }
  }

  claim every opening in @openings {
    if opening.is_pinned and change != :pin(opening.id, true) {
      any before in old @openings { kept_as(before, change) == opening }
    }
  }

  claim if change is :pin(id, is_pinned) {
    every opening in old @openings {
      if opening.id == id { succeeds and @openings.has(Opening { ..opening, is_pinned }) }
    }
  }

  // Keep size goes on or off when it's asked for, pinned or not, and at no other time.
  claim if change is :keep_size(id, keeps_size) {
    every opening in old @openings {
      if opening.id == id {
        succeeds and @openings.has(Opening { ..opening, keeps_size })
      }
    }
  }

  claim if change is not :add(_, _) | :remove(_) | :keep_size(_, _) {
    has_same_keeps(old self, self)
  }

  // An edit leaves alone every opening but the one that it names, and only removing loses that.
  claim every opening in old @openings { names(change, opening.id) or @openings.has(opening) }
  claim if change is not :add(_, _) | :remove(_) { has_same_openings(old self, self) }
  claim change is :resize(_, _) or (@length == old @length and @height == old @height)

  claim if fails { identical(self, old self) }
  claim if succeeds and change is :place(id, rect) {
    any opening in @openings { opening.id == id and opening.rect == rect }
  }

  // The range that the joints are kept to is the one that the builder last entered.
  claim @joints == if change is :use_joints(joints) { joints } else { old @joints }
  claim @brick == if change is :use_brick(brick) { brick } else { old @brick }
  claim @bond == if change is :use_bond(bond) { bond } else { old @bond }
  claim @allows_broken_bond
    == if change is :allow_broken_bond(allows) { allows } else { old @allows_broken_bond }

  match change {
    :add(kind, rect) => {
      opening = Opening { id: @next_id(), kind, rect }
      if @objection_to(opening) is some(refusal) { fail refusal }
      @openings.push(opening)
    }
    :place(id, rect) => {
      at = @position_of_unpinned(id)
      if @openings[at].keeps_size and not rect.has_size_of(@openings[at].rect) {
        fail Refusal.keeps_size(@openings[at])
      }

      opening = Opening { ..@openings[at], rect }
      if @objection_to(opening) is some(refusal) { fail refusal }
      @openings[at] = opening
    }
    :pin(id, is_pinned) => @openings[@position_of(id)].is_pinned = is_pinned
    :keep_size(id, keeps_size) => @openings[@position_of(id)].keeps_size = keeps_size
    :remove(id) => _ = @openings.remove(@position_of_unpinned(id))
    :resize(length, height) => {
      lost = @openings.first_where(opening => not is_inside(opening.rect, length, height))
      if lost is some(opening) { fail Refusal.would_lose(opening) }
      (@length, @height) = (length, height)
    }
    :use_brick(brick) => @brick = brick
    :use_joints(joints) => @joints = joints
    :use_bond(bond) => @bond = bond
    :allow_broken_bond(allows) => @allows_broken_bond = allows
  }
}

// Takes another version of this wall in its place, unless that would disturb a pinned opening,
// or resize one that keeps its size.
pub fn Wall.adopt(edit self, version: Wall) {
  claim succeeds == (keeps_pinned(old self, version) and keeps_sizes(old self, version))
  claim identical(self, if succeeds { version } else { old self })

  disturbed = @openings.first_where(opening => {
    opening.is_pinned and version.opening(opening.id)?.rect != opening.rect
  })

  if disturbed is some(opening) { fail Refusal.pinned(opening) }
  resized = @openings.first_where(opening => {
    opening.keeps_size
      and version.opening(opening.id) is some(other)
      and not other.rect.has_size_of(opening.rect)
  })

  if resized is some(opening) { fail Refusal.keeps_size(opening) }
  self = version
}

// This wall with one opening in another place, if it can go there.
pub fn Wall.placed(self, id: Int, rect: Rect) -> Wall? {
  var wall = self
  wall.apply(:place(id, rect)) catch _ { return none }
  wall
}

// This wall with another length or height, if it can have it.
pub fn Wall.resized(self, axis: Axis, size: Int) -> Wall? {
  length = try WallLength.of(if axis is :across { size } else { @length })
  height = try WallHeight.of(if axis is :up { size } else { @height })
  var wall = self
  wall.apply(:resize(length, height)) catch _ { return none }
  wall
}

fn Wall.position_of(self, id: Int) -> Size {
  @openings.find_where(opening => opening.id == id) else fail Refusal.no_such_opening
}

fn Wall.position_of_unpinned(self, id: Int) -> Size {
  at = @position_of(id)
  if @openings[at].is_pinned { fail Refusal.pinned(@openings[at]) }
  at
}
