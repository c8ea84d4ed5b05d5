// The drag that's under way, if there is one. The page shows it as it goes, but nothing is saved
// until it ends.
import widgets/toasts
import ./editor
import ./moving { Pull }
import ./preferences
import ./saved
import ./selection
import ./snap { Grip }
import ./span { Rect }
import ./wall { Opening, Wall, keeps_pinned, keeps_sizes }
import ./wording

// `opening` is as it was when the pointer took hold of it at `start`, and `rect` is where it's
// shown.
data Drag {
  opening: Opening,
  across: Grip,
  up: Grip,
  pointer: Int,
  start: (F64, F64),
  rect: Rect? = none,
}

// A press that moves fewer pixels than this is a click.
const least_drag = 4.0

var drag: Drag? = none

pub live held_id = @drag?.opening.id
pub live shown_wall = with_drag(saved.wall, @drag)

fn with_drag(wall: Wall, drag: Drag?) -> Wall {
  claim keeps_pinned(wall, result) and keeps_sizes(wall, result)

  var shown = wall
  if drag is some(Drag { opening, rect: some(rect), .. }) {
    // Another tab may have just changed the wall, and the drag is then about to be forgotten.
    shown.apply(:place(opening.id, rect)) catch _ { return wall }
  }

  shown
}

pub fn begin(id: Int, across: Grip, up: Grip, event: PointerEvent) {
  if event.button != 0 or @drag is some(other) and other.pointer != event.id { return }
  opening = saved.wall.opening(id) else return
  selection.choose(id)
  @drag = Drag { opening, across, up, pointer: event.id, start: (event.client_x, event.client_y) }
}

// `pixel` is the length of wall that one pixel of the screen covers.
pub fn follow(event: PointerEvent, pixel: F64) {
  held = @drag else return
  (right, up) = (event.client_x - held.start.0, held.start.1 - event.client_y)
  if held.pointer != event.id or held.rect is none and max(right.abs(), up.abs()) < least_drag {
    return
  }

  if held.opening.is_pinned {
    toasts.show(wording.explain(:pinned(held.opening), preferences.units))
    return cancel()
  }

  sideways = Pull { grip: held.across, by: (right * pixel).to_int() else return }
  upward = Pull { grip: held.up, by: (up * pixel).to_int() else return }
  rect = moving.dragged(
    saved.wall,
    held.opening,
    sideways,
    upward,
    preferences.snaps and not event.alt,
    preferences.units,
  ) else return
  @drag = Drag { ..held, rect }
}

pub fn end(event: PointerEvent) {
  held = @drag else return
  if held.pointer != event.id { return }
  @drag = none
  if held.rect is some(rect) { editor.apply(:place(held.opening.id, rect)) }
}

pub fn cancel() { @drag = none }
