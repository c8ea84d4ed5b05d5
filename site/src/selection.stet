// The selected opening, and what's on offer for it.
import ./dragging
import ./editor
import ./leveling
import ./preferences
import ./suggest { Suggestion }

var chosen_id: Int? = none
var previewed: Size? = none

// An opening stays selected while it's held, or its handles would go and the drag would never end.
live wanted_id: Int? = dragging.held_id else @chosen_id

// Until one is chosen, the opening that needs attention is selected.
pub live opening = editor.survey.wall.openings.first_where(it => it.id == @wanted_id)
  else editor.survey.wall.openings.min_by(it => editor.survey.fits(it.rect))

pub live can_level = @opening is some(chosen)
  and editor.survey.wall.openings.any(other => leveling.is_out_of_level(other, chosen.rect.up.to))

pub live suggestions: List<Suggestion> =
  @opening.map(it => suggest.suggestions(editor.survey, it, preferences.units)) else []

// The suggestion that's being pointed at is outlined on the drawing.
pub live preview = if @previewed is some(index) { @suggestions.get(index)?.place } else { none }

pub fn choose(id: Int) { @chosen_id = id }

// Leaves the choice to the page again.
pub fn clear() { @chosen_id = none }

pub fn show_preview(index: Size?) { @previewed = index }

// The wall is about to change. The same opening stays selected, even if it was the page that picked
// it, but its suggestions won't be the same.
pub fn hold() {
  @previewed = none
  @chosen_id = @opening?.id
}
