// What one press of Fit may do to a wall. The search can only change the wall through here, so it
// keeps to these rules however many passes it makes.
import ./span { Rect }
import ./wall { Opening, Wall, has_same_keeps, has_same_openings, keeps_sizes }
import ./width_limit { WidthLimit }

// No opening is lost or added, and the same ones are pinned, in the same places. The same ones keep
// their size, and have kept it. The wall's size and the brickwork's rules are as they were.
pub spec fn moves_only_loose(before: Wall, after: Wall) -> Bool {
  (every opening in before.openings {
    if opening.is_pinned { after.openings.has(opening) }
  })
    and (every opening in after.openings {
      if opening.is_pinned { before.openings.has(opening) }
    })
    and has_same_openings(before, after)
    and has_same_keeps(before, after)
    and keeps_sizes(before, after)
    and (after.length, after.height) == (before.length, before.height)
    and (after.joints, after.brick, after.bond) == (before.joints, before.brick, before.bond)
    and after.allows_broken_bond == before.allows_broken_bond
}

// No width has changed by more than half the brick's length.
pub spec fn keeps_widths_near(before: Wall, after: Wall) -> Bool {
  before.openings.size == after.openings.size and every i in 0..before.openings.size {
    (was, now) = (before.openings[i].rect.across, after.openings[i].rect.across)
    -before.brick.length <= 2 * ((now.to - now.from) - (was.to - was.from)) <= before.brick.length
  }
}

// Openings that shared both jambs still do, unless they differ in Pin or Keep size.
pub spec fn keeps_in_line(before: Wall, after: Wall) -> Bool {
  before.openings.size == after.openings.size and every i in 0..before.openings.size {
    every j in 0..before.openings.size {
      (a, b) = (before.openings[i], before.openings[j])
      if a.rect.across == b.rect.across
          and a.is_pinned == b.is_pinned
          and a.keeps_size == b.keeps_size {
        after.openings[i].rect.across == after.openings[j].rect.across
      }
    }
  }
}

fn goes_with(a: Opening, b: Opening) -> Bool {
  (a.rect.across, a.is_pinned, a.keeps_size) == (b.rect.across, b.is_pinned, b.keeps_size)
}

// `drawn` is the wall as it was when Fit was pressed.
pub type Fitting { pub readonly drawn: Wall, pub readonly wall: Wall }
  claim moves_only_loose(@drawn, @wall)
  claim keeps_widths_near(@drawn, @wall)
  claim keeps_in_line(@drawn, @wall)

pub fn Fitting.new(wall: Wall) -> Fitting { Fitting { drawn: wall, wall } }

fn Fitting.as_drawn(self, id: Int) -> Opening {
  @drawn.opening(id) else panic("no opening is added")
}

// The opening as it is now.
pub fn Fitting.opening(self, id: Int) -> Opening {
  @wall.opening(id) else panic("no opening is lost")
}

pub fn Fitting.width_limit(self, id: Int) -> WidthLimit { WidthLimit(@drawn, @as_drawn(id)) }

// The openings that don't go with this one when it's moved.
pub fn Fitting.rects_apart_from(self, id: Int) -> List<Rect> {
  lead = @as_drawn(id)
  @drawn.openings.filter(it => not goes_with(it, lead)).map(it => @opening(it.id).rect)
}

// Puts an opening in a place, and gives its jambs to those that go with it. Returns false, and
// changes nothing, if that can't be done.
pub fn Fitting.place(edit self, id: Int, rect: Rect) -> ignorable Bool {
  claim identical(@drawn, old @drawn)

  lead = @as_drawn(id)
  if not @width_limit(id).allows(rect.across.size()) { return false }
  var moved = copy @wall
  for at, drawn in @drawn.openings {
    invariant moves_only_loose(@drawn, moved)
    invariant every i in 0..@drawn.openings.size {
      has_moved = i < at and goes_with(@drawn.openings[i], lead)
      moved.openings[i].rect.across
        == if has_moved { rect.across } else { @wall.openings[i].rect.across }
    }

    if not goes_with(drawn, lead) { continue }
    up = if drawn.id == id { rect.up } else { moved.openings[at].rect.up }
    moved.apply(:place(drawn.id, Rect { across: rect.across, up })) catch _ { return false }
  }

  @wall = moved
  true
}

pub fn Fitting.with_place(self, id: Int, rect: Rect) -> Fitting? {
  var next = self
  if next.place(id, rect) { next } else { none }
}

// Returns false if the opening can have none of these places.
pub fn Fitting.place_first(edit self, id: Int, places: [Rect]) -> Bool {
  claim identical(@drawn, old @drawn)

  for rect in places {
    if @place(id, rect) { return true }
  }

  false
}
