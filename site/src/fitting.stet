// What one press of Fit may do to a wall. The search can only change the wall through here, so it
// keeps to these rules however many passes it makes.
import ./span { Rect, Span }
import ./wall { Opening, Wall, has_same_keeps, has_same_openings, keeps_sizes }

// No opening is lost or added, and the same ones are pinned, in the same places. The same ones keep
// their size, and have kept it. The wall's size and the brickwork's rules are as they were.
pub spec fn moves_only_loose(before: Wall, after: Wall) -> Bool {
  (every opening in before.openings {
    if opening.is_pinned { after.openings.has(opening) }
  })
    and (every opening in after.openings {
      if opening.is_pinned { before.openings.has(opening) }
    })
    and has_same_openings(before, after)
    and has_same_keeps(before, after)
    and keeps_sizes(before, after)
    and (after.length, after.height) == (before.length, before.height)
    and (after.joints, after.brick, after.bond) == (before.joints, before.brick, before.bond)
    and after.allows_broken_bond == before.allows_broken_bond
}

// No width has changed by more than half the brick's length.
pub spec fn keeps_widths_near(before: Wall, after: Wall) -> Bool {
  before.openings.size == after.openings.size and every i in 0..before.openings.size {
    (was, now) = (before.openings[i].rect.across, after.openings[i].rect.across)
    -before.brick.length <= 2 * ((now.to - now.from) - (was.to - was.from)) <= before.brick.length
  }
}

// Openings that shared both jambs still do, unless they differ in Pin or Keep size.
pub spec fn keeps_in_line(before: Wall, after: Wall) -> Bool {
  before.openings.size == after.openings.size and every i in 0..before.openings.size {
    every j in 0..before.openings.size {
      (a, b) = (before.openings[i], before.openings[j])
      if a.rect.across == b.rect.across
          and a.is_pinned == b.is_pinned
          and a.keeps_size == b.keeps_size {
        after.openings[i].rect.across == after.openings[j].rect.across
      }
    }
  }
}

// The widths that are within half a brick of the opening's own, from the least to the most.
pub fn near_widths(wall: Wall, opening: Opening) -> Span {
  (width, half) = (opening.rect.across.size(), wall.brick.length / 2)
  Span { from: width - half, to: width + half }
}

// `drawn` is the wall as it was when Fit was pressed.
pub type Fitting { pub readonly drawn: Wall, pub readonly wall: Wall }
  claim moves_only_loose(@drawn, @wall)
  claim keeps_widths_near(@drawn, @wall)
  claim keeps_in_line(@drawn, @wall)

pub fn Fitting.new(wall: Wall) -> Fitting { Fitting { drawn: wall, wall } }

fn Fitting.as_drawn(self, id: Int) -> Opening {
  @drawn.opening(id) else panic("no opening is added")
}

pub fn Fitting.widths_for(self, id: Int) -> Span { near_widths(@drawn, @as_drawn(id)) }

// Returns false, and changes nothing, if the opening can't go there.
pub fn Fitting.place(edit self, id: Int, rect: Rect) -> ignorable Bool {
  claim identical(@drawn, old @drawn)

  if not @widths_for(id).includes(rect.across.size()) { return false }
  @wall.apply(:place(id, rect)) catch _ { return false }
  true
}

pub fn Fitting.with_place(self, id: Int, rect: Rect) -> Fitting? {
  var next = self
  if next.place(id, rect) { next } else { none }
}
