// The page's state. Every change to the wall goes through here, and is saved in the browser.
import json { Json }
import storage
import extra/undo
import widgets/dialog
import widgets/toasts
import ./dragging
import ./examples
import ./fit
import ./length { Units }
import ./leveling
import ./moving
import ./selection
import ./survey { Survey }
import ./wall { Change, Kind, Opening, Wall, keeps_pinned, keeps_sizes }
import ./wording

data Preferences { units: Units = :metric, snaps: Bool = true }
Preferences is Json

data UnitsChange { from: Units, to: Units }

// The New wall that a wall began with. `number` goes up at each, so two versions of one wall have
// the same.
data Origin { number: Int, units_change: UnitsChange? = none }

// A wall that Undo or Redo can bring back.
data Version { wall: Wall, origin: Origin }

const changed_elsewhere = "Another tab has changed the wall, so that wasn't done."

live saved = storage.slot("wall", examples.cottage(), on.outside_change: forget_edits())
live preferences = storage.slot("preferences", Preferences {})

var history = undo.History<Version>.new()
var origin = Origin { number: 0 }

pub live wall = @saved.value
pub live units = @preferences.value.units
pub live snaps = @preferences.value.snaps
pub live can_undo = @history.can_undo()
pub live can_redo = @history.can_redo()

// What the views show, which includes any drag that's under way.
pub live survey = Survey(dragging.shown_wall)

// The notice goes when it's dismissed, or when this task stops. The saved text may stay unreadable
// after the page has a wall of its own, as when the storage is full.
task report_unreadable_wall {
  run while @saved.is_unreadable and @saved.found is none

  _ = await toasts.show_with_button(
    "The saved wall couldn't be read, so this is an example.",
    "OK",
    kind: :warning,
    duration: 0s,
  )
}

// After another tab has changed the wall, undoing here would erase its work.
fn forget_edits() {
  @history.clear()
  dragging.cancel()
}

pub fn use_units(units: Units) { @preferences.change(it => it.units = units) }

pub fn use_snapping(snaps: Bool) { @preferences.change(it => it.snaps = snaps) }

// Makes a change, or says why it can't be made and returns false.
pub fn apply(change: Change) -> ignorable Bool {
  var next = copy @wall
  next.apply(change) catch refusal {
    toasts.show(wording.explain(refusal, @units))
    return false
  }

  commit(next)
}

fn current() -> Version { Version { wall: @wall, origin: @origin } }

fn commit(next: Wall) -> ignorable Bool {
  if next == @wall { return true }
  before = current()
  if not save_version(next) { return false }
  @history.record(before)
  true
}

// Every change to this wall comes here, and is held to its pins and the sizes that it keeps.
fn save_version(next: Wall) -> ignorable Bool {
  if not begin_save() { return false }
  var after = copy @wall
  after.adopt(next) catch refusal {
    toasts.show(wording.explain(refusal, @units))
    forget_edits()
    return false
  }

  store(after)
  true
}

fn store(after: Wall) {
  proved require keeps_pinned(@wall, after) and keeps_sizes(@wall, after)

  @saved.set(after)
}

// A different wall has its own openings, so the pins of this one don't hold it back.
fn swap_wall(next: Version) -> ignorable Bool {
  if not begin_save() { return false }
  @origin = next.origin

  // A step that changes only the units mustn't save the example over a wall that can't be read.
  if next.wall != @wall { @saved.set(next.wall) }
  true
}

// Returns false if this tab has slept through another's change, which may have been a pin.
fn begin_save() -> Bool {
  // A drag that's under way began on the old wall, so it ends here.
  dragging.cancel()
  selection.hold()

  seen = copy @wall
  @saved.read_again()
  if @wall == seen { return true }
  toasts.show(changed_elsewhere)
  false
}

pub fn add(kind: Kind) {
  id = @wall.next_id()
  rect = moving.place_for_new(@wall, kind, @units) else return toasts.show(
    "There's no room for another {kind.name}. Lengthen the wall, or move the others."
  )

  if apply(:add(kind, rect)) { selection.choose(id) }
}

pub fn fit_openings() {
  fitted = fit.fit_wall(@wall, @units)
  (notice, named) =
    (wording.describe_fit(@wall, fitted, @units), wording.resized_by(@wall, fitted).size)
  if commit(fitted) { report(notice, named) }
}

// Each opening that's named adds a sentence to read.
fn report(message: Str, named: Size) { toasts.show(message, duration: 5s + 3s * named) }

pub fn level_heads(id: Int) {
  chosen = @wall.opening(id) else return
  leveled = leveling.level_heads(@wall, chosen.rect.up.to)
  if commit(leveled.wall) {
    report(wording.describe_leveling(leveled, @units), leveled.held.size)
  }
}

pub action new_wall(example: examples.Example) {
  skip if running

  seen = copy @wall
  agrees = examples.is_example(seen)
    or await dialog.confirm(
      "Replace this wall?",
      detail: "The present wall can't be brought back once the page is reloaded or closed.",
      accept: "Replace the wall",
      is_destructive: true,
    )

  if not agrees { return }

  // The answer was about the wall that showed when the question was asked.
  if @wall == seen { start_from(example) } else { toasts.show(changed_elsewhere) }
}

fn start_from(example: examples.Example) {
  (before, next) = (current(), example.wall(@wall))
  units_change = if example.units is some(to) and to != @units {
    UnitsChange { from: @units, to }
  } else {
    none
  }

  if next != @wall or units_change is not none {
    started = Origin { number: @origin.number + 1, units_change }
    if not swap_wall(Version { wall: next, origin: started }) { return }
    if next != before.wall {
      toasts.show("This is a new wall. Undo brings back the last one.")
    }

    @history.record(before)
  }

  selection.clear()
  if example.units is some(units) { use_units(units) }
}

pub fn undo() {
  var next = current()
  if @history.undo(edit next) { bring_back(next) }
}

pub fn redo() {
  var next = current()
  if @history.redo(edit next) { bring_back(next) }
}

fn bring_back(version: Version) {
  if version.origin == @origin {
    save_version(version.wall)
    return
  }

  is_undo = version.origin.number < @origin.number
  restored = if is_undo { @origin.units_change?.from } else { version.origin.units_change?.to }
  if swap_wall(version) and restored is some(units) { use_units(units) }
}
