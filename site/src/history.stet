// The steps that can be undone and redone. Every change that this tab makes to the wall is one.
import extra/undo
import ./dragging
import ./length { Units }
import ./preferences
import ./saved
import ./selection
import ./wall { Wall }

pub data UnitsChange { from: Units, to: Units }

// The New wall that a wall began with. `number` goes up at each, so two versions of one wall have
// the same.
data Origin { number: Int, units_change: UnitsChange? = none }

// A wall that Undo or Redo can bring back.
data Version { wall: Wall, origin: Origin }

var steps = undo.History<Version>.new()
var origin = Origin { number: 0 }

pub live can_undo = @steps.can_undo()
pub live can_redo = @steps.can_redo()

fn current() -> Version { Version { wall: saved.wall, origin: @origin } }

// Saves a change to this wall as one step, or as none if nothing differs. Returns false if it's
// refused.
pub fn commit(next: Wall) -> ignorable Bool {
  if next == saved.wall { return true }
  before = current()
  leave_version()
  if not saved.update(next) { return false }
  @steps.record(before)
  true
}

// The same for New wall.
pub fn commit_new_wall(next: Wall, units_change: UnitsChange?) -> Bool {
  if next == saved.wall and units_change is none { return true }
  before = current()
  leave_version()
  if not saved.swap(next) { return false }
  @origin = Origin { number: @origin.number + 1, units_change }
  @steps.record(before)
  true
}

pub fn undo() {
  var next = current()
  if @steps.undo(edit next) { bring_back(next) }
}

pub fn redo() {
  var next = current()
  if @steps.redo(edit next) { bring_back(next) }
}

fn bring_back(version: Version) {
  leave_version()
  if version.origin == @origin {
    saved.update(version.wall)
    return
  }

  is_undo = version.origin.number < @origin.number
  restored = if is_undo { @origin.units_change?.from } else { version.origin.units_change?.to }
  if not saved.swap(version.wall) { return }
  @origin = version.origin
  if restored is some(units) { preferences.use_units(units) }
}

// A drag that's under way began on the version that's about to go, so it ends here.
fn leave_version() {
  dragging.cancel()
  selection.hold()
}

// After another tab has changed the wall, undoing here or finishing a drag would erase its work.
pub fn forget() {
  @steps.clear()
  dragging.cancel()
}
