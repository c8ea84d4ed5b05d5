// Brings the heads on one story to the same height.
import ./length { mm }
import ./span { Rect, Span }
import ./wall { Opening, Refusal, Wall, agree_on_pins, keeps_sizes }

// An opening is on a story if its head is no farther than this from that story's level.
const story_reach = 300 * mm

// An opening that couldn't be leveled, and why.
pub data Held { opening: Opening, refusal: Refusal }

// `changed` counts the heads that were moved.
pub data Leveling { wall: Wall, changed: Int, held: List<Held> }

spec fn is_on_story(opening: Opening, level: Int) -> Bool {
  level - 300 * mm <= opening.rect.up.to <= level + 300 * mm
}

// Whether the opening is on the story whose heads are to be at `level`, and its own isn't yet.
pub fn is_out_of_level(opening: Opening, level: Int) -> Bool {
  claim result == (is_on_story(opening, level) and opening.rect.up.to != level)

  0 < (opening.rect.up.to - level).abs() <= story_reach
}

fn with_head_at(opening: Opening, level: Int) -> Rect {
  sill = if opening.kind is :door { 0 } else { level - opening.rect.up.size() }
  Rect { ..opening.rect, up: Span { from: sill, to: level } }
}

// All that can happen to an opening: a window goes up or down, or a door's head does.
spec fn is_brought_level(was: Opening, now: Opening, level: Int) -> Bool {
  rise = if was.kind is :window { level - was.rect.up.to } else { 0 }
  now.rect.up.to == level
    and now.rect.up.from == was.rect.up.from + rise
    and now.rect.across == was.rect.across
    and (now.id, now.kind, now.is_pinned, now.keeps_size)
      == (was.id, was.kind, was.is_pinned, was.keeps_size)
}

// The reason is true of the wall as it was.
spec fn is_rightly_held(held: Held, wall: Wall, level: Int) -> Bool {
  (opening, rect) = (held.opening, held.opening.rect)
  sill = if opening.kind is :window { rect.up.from + level - rect.up.to } else { 0 }
  wall.openings.has(opening) and is_out_of_level(opening, level) and match held.refusal {
    :pinned(_) => opening.is_pinned
    :keeps_size(_) => opening.keeps_size and opening.kind is :door
    :outside => sill < 0
    :too_close(named) => any other in wall.openings {
      other.id == named.id
        and other.id != opening.id
        and other.rect.across.from - 50 * mm < rect.across.to
        and rect.across.from < other.rect.across.to + 50 * mm
        and other.rect.up.from - 50 * mm < level
        and sill < other.rect.up.to + 50 * mm
    }
    else => false
  }
}

// One that's out of level is either leveled, or held and left as it was. No other changes.
spec fn is_dealt_with(was: Opening, now: Opening, held: [Held], level: Int) -> Bool {
  if is_out_of_level(was, level) and not held.any(it => it.opening.id == was.id) {
    is_brought_level(was, now, level)
  } else {
    now == was
  }
}

spec fn heads_at(wall: Wall, level: Int) -> Int {
  wall.openings.count(opening => opening.rect.up.to == level)
}

spec fn differs_only_in_openings(a: Wall, b: Wall) -> Bool {
  (a.length, a.height, a.brick, a.joints, a.bond, a.allows_broken_bond)
      == (b.length, b.height, b.brick, b.joints, b.bond, b.allows_broken_bond)
    and a.openings.size == b.openings.size
}

// The order makes no difference. Two openings on a story that are one over the other are in each
// other's way wherever either has got to, and no other two ever are.
pub fn level_heads(wall: Wall, level: Int) -> Leveling {
  proved require any chosen in wall.openings { chosen.rect.up.to == level }

  claim differs_only_in_openings(wall, result.wall) and every i in 0..wall.openings.size {
    is_dealt_with(wall.openings[i], result.wall.openings[i], result.held, level)
  }

  claim every it in result.held { is_rightly_held(it, wall, level) }
  claim result.changed == heads_at(result.wall, level) - heads_at(wall, level)

  // It spoils nothing that was right: a pin, a frame's size, a jamb, or a head that was level or is
  // on another story.
  claim agree_on_pins(wall, result.wall) and keeps_sizes(wall, result.wall)
  claim every i in 0..wall.openings.size {
    (was, now) = (wall.openings[i], result.wall.openings[i])
    now.rect.across == was.rect.across
      and (now == was or is_on_story(was, level) and was.rect.up.to != level)
  }

  var leveled = wall, changed = 0, held = List<Held>()
  for at, opening in wall.openings {
    invariant differs_only_in_openings(wall, leveled)
    invariant every i in 0..at {
      is_dealt_with(wall.openings[i], leveled.openings[i], held, level)
    }

    invariant every i in at..wall.openings.size { leveled.openings[i] == wall.openings[i] }
    invariant every it in held {
      any i in 0..at { wall.openings[i] == it.opening }
    }

    invariant every it in held { is_rightly_held(it, wall, level) }
    invariant changed == heads_at(leveled, level) - heads_at(wall, level)

    if not is_out_of_level(opening, level) { continue }
    leveled.apply(:place(opening.id, with_head_at(opening, level))) catch refusal {
      held.push(Held { opening, refusal })
      continue
    }

    changed += 1
  }

  Leveling { wall: leveled, changed, held }
}
