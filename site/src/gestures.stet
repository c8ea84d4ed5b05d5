// Decides whether a press drags an opening, pans the drawing or is half of a pinch.
//
// A press is heard from the inside out:
//
// 1. If it's on an opening or a handle, `grab` begins a drag, unless it's a second finger.
// 2. The drawing's `<svg>` notes the zoom if a drag has begun, and otherwise lets go of it.
// 3. The zoomable frame pans for one pointer, and zooms for two. It has to hear every finger, since
//    any may turn out to be half of a pinch. So during a drag, each of its pans is undone.
// 4. Wherever it is on the page, `press_on_page` takes the drag back if it's a second finger.
//
// So a pinch zooms whatever its fingers land on, and never changes the wall.
import browser
import extra/zoomable { Zoom, Zoomable }
import ./dragging
import ./paper { Paper, paper_width }
import ./snap { Grip }
import ./wall { Opening }

// Whether this is a finger that came down while another was on the screen.
fn is_second_finger(event: PointerEvent) -> Bool {
  event.touch and browser.event_of(event.handle)?.as<browser.PointerEvent>()?.is_primary == false
}

// A mouse's press is kept from the frame, which would otherwise pan. A finger's goes on to it.
pub fn grab(opening: Opening, across: Grip, up: Grip, event: PointerEvent) {
  if not event.touch { event.stop_propagation() }
  if not is_second_finger(event) { dragging.begin(opening.id, across, up, event) }
}

// An `<svg>` that can be zoomed and panned, and that follows the drag of an opening inside it.
pub view ZoomableDrawing(paper: Paper, children: view(), ...svg) {
  var zoom = Zoom.new()
  var held_zoom: Zoom? = none

  fn hold_still() {
    if @held_zoom is some(zoom) { @zoom = zoom }
  }

  // These handlers come after the frame's. With a pointerdown among them, they'd take its fingers.
  <Zoomable
    label="Drawing"
    zoom={edit @zoom}
    on.pointermove={
      hold_still()
      dragging.follow(event, paper_width / (event.width * @zoom.scale) / paper.scale)
    }
    on.pointerup={
      hold_still()
      @held_zoom = none
      dragging.end(event)
    }
    on.pointercancel={
      @held_zoom = none
      dragging.cancel()
    }
  >
    <svg
      on.pointerdown={
        is_dragging = dragging.held_id is not none and not is_second_finger(event)
        @held_zoom = if is_dragging { @zoom } else { none }
      }
      ...
    >
      children()
    </svg>
  </Zoomable>
}

pub fn press_on_page(event: PointerEvent) {
  if is_second_finger(event) { dragging.cancel() }
}
