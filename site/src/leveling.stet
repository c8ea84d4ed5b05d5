// Brings the heads on one story to the same height.
import ./length { mm }
import ./span { Rect, Span }
import ./wall { Opening, Refusal, Wall }

// An opening is on a story if its head is no farther than this from that story's level.
const story_reach = 300 * mm

// An opening that couldn't be leveled, and why.
pub data Held { opening: Opening, refusal: Refusal }

// `changed` counts the heads that were moved.
pub data Leveling { wall: Wall, changed: Int, held: List<Held> }

// Whether the opening is on the story whose heads are to be at `level`, and its own isn't yet.
pub fn is_out_of_level(opening: Opening, level: Int) -> Bool {
  0 < (opening.rect.up.to - level).abs() <= story_reach
}

fn with_head_at(opening: Opening, level: Int) -> Rect {
  sill = if opening.kind is :door { 0 } else { level - opening.rect.up.size() }
  Rect { ..opening.rect, up: Span { from: sill, to: level } }
}

// The order makes no difference. Two openings on a story that are one over the other are in each
// other's way wherever either has got to, and no other two ever are.
pub fn level_heads(wall: Wall, level: Int) -> Leveling {
  var leveled = wall, changed = 0, held = List<Held>()
  for opening in wall.openings {
    if not is_out_of_level(opening, level) { continue }
    leveled.apply(:place(opening.id, with_head_at(opening, level))) catch refusal {
      held.push(Held { opening, refusal })
      continue
    }

    changed += 1
  }

  Leveling { wall: leveled, changed, held }
}
