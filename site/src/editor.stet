// What the page's controls do to the wall, and the survey that its views show.
//
// An edit works out the next wall here, and hands it to `history.commit`. That has `saved.update`
// check and save it, and records the step to undo.
import widgets/dialog
import widgets/toasts
import ./dragging
import ./examples
import ./fit
import ./history { UnitsChange }
import ./leveling
import ./moving
import ./preferences
import ./saved
import ./selection
import ./survey { Survey }
import ./wall { Change, Kind }
import ./wording

// This includes any drag that's under way.
pub live survey = Survey(dragging.shown_wall)

// Makes a change, or says why it can't be made and returns false.
pub fn apply(change: Change) -> ignorable Bool {
  var next = copy saved.wall
  next.apply(change) catch refusal {
    toasts.show(wording.explain(refusal, preferences.units))
    return false
  }

  history.commit(next)
}

pub fn add(kind: Kind) {
  id = saved.wall.next_id()
  rect = moving.place_for_new(saved.wall, kind, preferences.units) else return toasts.show(
    "There's no room for another {kind.name}. Lengthen the wall, or move the others."
  )

  if apply(:add(kind, rect)) { selection.choose(id) }
}

pub fn fit_openings() {
  fitted = fit.fit_wall(saved.wall, preferences.units)
  (notice, named) = (
    wording.describe_fit(saved.wall, fitted, preferences.units),
    wording.resized_by(saved.wall, fitted).size,
  )
  if history.commit(fitted) { report(notice, named) }
}

// Each opening that's named adds a sentence to read.
fn report(message: Str, named: Size) { toasts.show(message, duration: 5s + 3s * named) }

pub fn level_heads(id: Int) {
  chosen = saved.wall.opening(id) else return
  leveled = leveling.level_heads(saved.wall, chosen.rect.up.to)
  if history.commit(leveled.wall) {
    report(wording.describe_leveling(leveled, preferences.units), leveled.held.size)
  }
}

pub action new_wall(example: examples.Example) {
  skip if running

  seen = copy saved.wall
  agrees = examples.is_example(seen)
    or await dialog.confirm(
      "Replace this wall?",
      detail: "The present wall can't be brought back once the page is reloaded or closed.",
      accept: "Replace the wall",
      is_destructive: true,
    )

  if not agrees { return }

  // The answer was about the wall that showed when the question was asked.
  if saved.wall == seen { start_from(example) } else { toasts.show(saved.changed_elsewhere) }
}

fn start_from(example: examples.Example) {
  next = example.wall(saved.wall)
  is_different = next != saved.wall
  units_change = if example.units is some(to) and to != preferences.units {
    UnitsChange { from: preferences.units, to }
  } else {
    none
  }

  if not history.commit_new_wall(next, units_change) { return }
  if is_different {
    toasts.show("This is a new wall. Undo brings back the last one.")
  }

  selection.clear()
  if example.units is some(units) { preferences.use_units(units) }
}
