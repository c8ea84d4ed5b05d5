// A figure is sent when its field loses the focus, and is lost if the field goes first. These take
// the focus away in good time, where the browser doesn't.
import browser

// A mouse leaves a field before its press is heard, but a finger or a pen doesn't. The listener
// captures, so the figure has been sent by the time that any handler on this element runs.
pub fn send_before_press(element: Element) {
  element.on_pointerdown(_ => leave_field(), capture: true)
}

// A reload doesn't leave a field, and nor need a phone's switch to another app.
pub fn send_when_hidden() {
  document.on_visibilitychange(_ => if document.hidden { leave_field() })
}

fn leave_field() { document.active_element?.as<HTMLInputElement>()?.blur() }
