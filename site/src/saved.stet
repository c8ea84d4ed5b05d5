// The wall that's saved in the browser, which every tab shares. `update` and `swap` are the only
// ways of changing it.
import storage
import widgets/toasts
import ./examples
import ./history
import ./preferences
import ./wall { Wall, keeps_pinned, keeps_sizes }
import ./wording

pub const changed_elsewhere = "Another tab has changed the wall, so that wasn't done."

live slot = storage.slot("wall", examples.cottage(), on.outside_change: history.forget())

pub live wall = @slot.value

// The notice goes when it's dismissed, or when this task stops. The saved text may stay unreadable
// after the page has a wall of its own, as when the storage is full.
task report_unreadable_wall {
  run while @slot.is_unreadable and @slot.found is none

  _ = await toasts.show_with_button(
    "The saved wall couldn't be read, so this is an example.",
    "OK",
    kind: :warning,
    duration: 0s,
  )
}

// Saves another version of this wall, which is held to its pins and the sizes that it keeps.
// Otherwise it says why not, and returns false.
pub fn update(next: Wall) -> ignorable Bool {
  if not check_other_tabs() { return false }
  var after = copy @wall
  after.adopt(next) catch refusal {
    toasts.show(wording.explain(refusal, preferences.units))
    history.forget()
    return false
  }

  store(after)
  true
}

fn store(after: Wall) {
  proved require keeps_pinned(@wall, after) and keeps_sizes(@wall, after)

  @slot.set(after)
}

// Saves a different wall. That has its own openings, so the pins of this one don't hold it back.
pub fn swap(next: Wall) -> Bool {
  if not check_other_tabs() { return false }

  // A step that changes only the units mustn't save the example over a wall that can't be read.
  if next != @wall { @slot.set(next) }
  true
}

// Returns false if this tab has slept through another's change, which may have been a pin. It has
// then caught up, and said so.
fn check_other_tabs() -> Bool {
  seen = copy @wall
  @slot.read_again()
  if @wall == seen { return true }
  toasts.show(changed_elsewhere)
  false
}
