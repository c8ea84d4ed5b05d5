// The page's state. Every change to the wall goes through here, and is saved in the browser.
import json { Json }
import storage
import extra/undo
import widgets/dialog
import widgets/toasts
import ./examples
import ./fit
import ./length { Units }
import ./leveling
import ./moving { Pull }
import ./snap { Grip }
import ./span { Rect }
import ./suggest { Suggestion }
import ./survey { Survey }
import ./wall { Change, Kind, Opening, Wall, keeps_pinned, keeps_sizes }
import ./wording

data Preferences { units: Units = :metric, snaps: Bool = true }
Preferences is Json

// `opening` is as it was when the pointer took hold of it at `start`, and `rect` is where it's
// shown.
data Drag {
  opening: Opening,
  across: Grip,
  up: Grip,
  pointer: Int,
  start: (F64, F64),
  rect: Rect? = none,
}

data UnitsChange { from: Units, to: Units }

// The New wall that a wall began with. `number` goes up at each, so two versions of one wall have
// the same.
data Origin { number: Int, units_change: UnitsChange? = none }

// A wall that Undo or Redo can bring back.
data Version { wall: Wall, origin: Origin }

// A press that moves fewer pixels than this is a click.
const least_drag = 4.0

const changed_elsewhere = "Another tab has changed the wall, so that wasn't done."

live saved = storage.slot("wall", examples.cottage(), on.outside_change: forget_edits())
live preferences = storage.slot("preferences", Preferences {})

var history = undo.History<Version>.new()
var origin = Origin { number: 0 }
var drag: Drag? = none
var selected_id: Int? = none

pub live wall = @saved.value
pub live units = @preferences.value.units
pub live snaps = @preferences.value.snaps
pub live is_dragging = @drag is not none
pub live can_undo = @history.can_undo()
pub live can_redo = @history.can_redo()

// The page shows a drag as it goes, but nothing is saved until it ends.
live shown_wall = with_drag(@wall, @drag)
pub live survey = Survey(@shown_wall)

// An opening stays selected while it's held, or its handles would go and the drag would never end.
// Until one is chosen, the opening that needs attention is selected.
pub live selected = @survey.wall.opening(@drag?.opening.id else @selected_id else 0)
  else @survey.wall.openings.min_by(opening => @survey.fits(opening.rect))

pub live can_level = @selected is some(chosen)
  and @survey.wall.openings.any(other => leveling.is_out_of_level(other, chosen.rect.up.to))

pub live suggestions: List<Suggestion> =
  @selected.map(it => suggest.suggestions(@survey, it, @units)) else []

// The suggestion that's being pointed at is outlined on the drawing.
var previewed: Size? = none
pub live preview = if @previewed is some(index) { @suggestions.get(index)?.place } else { none }

// The notice goes when it's dismissed, or when this task stops. The saved text may stay unreadable
// after the page has a wall of its own, as when the storage is full.
task report_unreadable_wall {
  run while @saved.is_unreadable and @saved.found is none

  _ = await toasts.show_with_button(
    "The saved wall couldn't be read, so this is an example.",
    "OK",
    kind: :warning,
    duration: 0s,
  )
}

fn with_drag(wall: Wall, drag: Drag?) -> Wall {
  claim keeps_pinned(wall, result) and keeps_sizes(wall, result)

  var shown = wall
  if drag is some(Drag { opening, rect: some(rect), .. }) {
    // Another tab may have just changed the wall, and the drag is then about to be forgotten.
    shown.apply(:place(opening.id, rect)) catch _ { return wall }
  }

  shown
}

// After another tab has changed the wall, undoing here would erase its work.
fn forget_edits() {
  @history.clear()
  @drag = none
}

pub fn use_units(units: Units) { @preferences.change(it => it.units = units) }

pub fn use_snapping(snaps: Bool) { @preferences.change(it => it.snaps = snaps) }

pub fn select(id: Int) { @selected_id = id }

pub fn show_preview(index: Size?) { @previewed = index }

// Makes a change, or says why it can't be made and returns false.
pub fn apply(change: Change) -> ignorable Bool {
  var next = copy @wall
  next.apply(change) catch refusal {
    toasts.show(wording.explain(refusal, @units))
    return false
  }

  commit(next)
}

fn current() -> Version { Version { wall: @wall, origin: @origin } }

fn commit(next: Wall) -> ignorable Bool {
  if next == @wall { return true }
  before = current()
  if not save_version(next) { return false }
  @history.record(before)
  true
}

// Every change to this wall comes here, and is held to its pins and the sizes that it keeps.
fn save_version(next: Wall) -> ignorable Bool {
  if not begin_save() { return false }
  var after = copy @wall
  after.adopt(next) catch refusal {
    toasts.show(wording.explain(refusal, @units))
    forget_edits()
    return false
  }

  store(after)
  true
}

fn store(after: Wall) {
  proved require keeps_pinned(@wall, after) and keeps_sizes(@wall, after)

  @saved.set(after)
}

// A different wall has its own openings, so the pins of this one don't hold it back.
fn swap_wall(next: Version) -> ignorable Bool {
  if not begin_save() { return false }
  @origin = next.origin

  // A step that changes only the units mustn't save the example over a wall that can't be read.
  if next.wall != @wall { @saved.set(next.wall) }
  true
}

// Returns false if this tab has slept through another's change, which may have been a pin.
fn begin_save() -> Bool {
  // A drag that's under way began on the old wall, so it ends here.
  (@drag, @previewed) = (none, none)
  @selected_id = @selected?.id

  seen = copy @wall
  @saved.read_again()
  if @wall == seen { return true }
  toasts.show(changed_elsewhere)
  false
}

pub fn add(kind: Kind) {
  id = @wall.next_id()
  rect = moving.place_for_new(@wall, kind, @units) else return toasts.show(
    "There's no room for another {kind.name}. Lengthen the wall, or move the others."
  )

  if apply(:add(kind, rect)) { @selected_id = id }
}

pub fn fit_openings() {
  fitted = fit.fit_wall(@wall, @units)
  (notice, named) =
    (wording.describe_fit(@wall, fitted, @units), wording.resized_by(@wall, fitted).size)
  if commit(fitted) { report(notice, named) }
}

// Each opening that's named adds a sentence to read.
fn report(message: Str, named: Size) { toasts.show(message, duration: 5s + 3s * named) }

pub fn level_heads(id: Int) {
  chosen = @wall.opening(id) else return
  leveled = leveling.level_heads(@wall, chosen.rect.up.to)
  if commit(leveled.wall) {
    report(wording.describe_leveling(leveled, @units), leveled.held.size)
  }
}

pub action new_wall(example: examples.Example) {
  skip if running

  seen = copy @wall
  agrees = examples.is_example(seen)
    or await dialog.confirm(
      "Replace this wall?",
      detail: "The present wall can't be brought back once the page is reloaded or closed.",
      accept: "Replace the wall",
      is_destructive: true,
    )

  if not agrees { return }

  // The answer was about the wall that showed when the question was asked.
  if @wall == seen { start_from(example) } else { toasts.show(changed_elsewhere) }
}

fn start_from(example: examples.Example) {
  (before, next) = (current(), example.wall(@wall))
  units_change = if example.units is some(to) and to != @units {
    UnitsChange { from: @units, to }
  } else {
    none
  }

  if next != @wall or units_change is not none {
    started = Origin { number: @origin.number + 1, units_change }
    if not swap_wall(Version { wall: next, origin: started }) { return }
    if next != before.wall {
      toasts.show("This is a new wall. Undo brings back the last one.")
    }

    @history.record(before)
  }

  @selected_id = none
  if example.units is some(units) { use_units(units) }
}

pub fn undo() {
  var next = current()
  if @history.undo(edit next) { bring_back(next) }
}

pub fn redo() {
  var next = current()
  if @history.redo(edit next) { bring_back(next) }
}

fn bring_back(version: Version) {
  if version.origin == @origin {
    save_version(version.wall)
    return
  }

  is_undo = version.origin.number < @origin.number
  restored = if is_undo { @origin.units_change?.from } else { version.origin.units_change?.to }
  if swap_wall(version) and restored is some(units) { use_units(units) }
}

pub fn begin_drag(id: Int, across: Grip, up: Grip, event: PointerEvent) {
  if event.button != 0 or @drag is some(other) and other.pointer != event.id { return }
  opening = @wall.opening(id) else return
  @selected_id = id
  @drag = Drag { opening, across, up, pointer: event.id, start: (event.client_x, event.client_y) }
}

// `pixel` is the length of wall that one pixel of the screen covers.
pub fn continue_drag(event: PointerEvent, pixel: F64) {
  held = @drag else return
  (right, up) = (event.client_x - held.start.0, held.start.1 - event.client_y)
  if held.pointer != event.id or held.rect is none and max(right.abs(), up.abs()) < least_drag {
    return
  }

  if held.opening.is_pinned {
    toasts.show(wording.explain(:pinned(held.opening), @units))
    return cancel_drag()
  }

  sideways = Pull { grip: held.across, by: (right * pixel).to_int() else return }
  upward = Pull { grip: held.up, by: (up * pixel).to_int() else return }
  rect = moving.dragged(@wall, held.opening, sideways, upward, @snaps and not event.alt, @units)
    else return
  @drag = Drag { ..held, rect }
}

pub fn end_drag(event: PointerEvent) {
  held = @drag else return
  if held.pointer != event.id { return }
  @drag = none
  if held.rect is some(rect) { apply(:place(held.opening.id, rect)) }
}

pub fn cancel_drag() { @drag = none }
