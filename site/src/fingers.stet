// Tells a pinch from a drag.
import browser

// Whether this is a finger that came down while another was on the screen.
pub fn is_second(event: PointerEvent) -> Bool {
  event.touch and browser.event_of(event.handle)?.as<browser.PointerEvent>()?.is_primary == false
}
