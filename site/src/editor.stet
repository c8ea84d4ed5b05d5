// The page's state. Every change to the wall goes through here, and is saved in the browser.
import json { Json }
import storage
import extra/undo
import widgets/toasts
import ./examples
import ./length { Units }
import ./survey { Survey }
import ./wall { Change, Wall }
import ./wording

data Preferences { units: Units = :metric }
Preferences is Json

// After another tab has changed the wall, undoing here would erase its work.
live saved = storage.slot("wall", examples.cottage(), on.outside_change: @history.clear())
live preferences = storage.slot("preferences", Preferences {})

var history = undo.History<Wall>.new()

pub live wall = @saved.value
pub live units = @preferences.value.units
pub live survey = Survey(@wall)
pub live can_undo = @history.can_undo()
pub live can_redo = @history.can_redo()

pub fn use_units(units: Units) { @preferences.change(it => it.units = units) }

// Makes a change, or says why it can't be made and returns false.
pub fn apply(change: Change) -> ignorable Bool {
  var next = copy @wall
  next.apply(change) catch refusal {
    toasts.show(wording.explain(refusal, @units))
    return false
  }

  commit(next)
  true
}

fn commit(next: Wall) {
  if next == @wall { return }
  @history.record(@wall)
  @saved.set(next)
}

pub fn undo() {
  var next = copy @wall
  if @history.undo(edit next) { @saved.set(next) }
}

pub fn redo() {
  var next = copy @wall
  if @history.redo(edit next) { @saved.set(next) }
}
