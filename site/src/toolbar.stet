// The buttons over the drawing, and the verdict on the wall.
import icons { Icon }
import ./editor
import ./fit_button
import ./preferences
import ./saved
import ./wording

pub view Toolbar() {
  live is_clean = editor.survey.is_clean()
  live can_fit = fit_button.may_help(editor.survey)

  <div class="toolbar">
    <button class="small" aria-label="Add a window" on.click={editor.add(:window)}>
      <Icon name={icons.plus}/>
      "Window"
    </button>
    <button class="small" aria-label="Add a door" on.click={editor.add(:door)}>
      <Icon name={icons.plus}/>
      "Door"
    </button>
    <label class="snap">
      <input
        type="checkbox"
        role="switch"
        checked={preferences.snaps}
        on.change={preferences.use_snapping(checked)}
      />
      "Snap as I drag"
    </label>
    <p class="verdict" class.clean={@is_clean} role="status">
      <Icon name={if @is_clean { icons.circle_check } else { icons.triangle_alert }}/>
      {wording.verdict(editor.survey)}
    </p>
    <button
      class="small"
      class.primary={@can_fit}
      data-tip={
        if saved.wall.openings.any(opening => opening.keeps_size) {
          "Moves the unpinned openings, and may resize those that don't keep their size"
        } else {
          "Moves the unpinned openings, and resizes them if it must"
        }
      }
      disabled={not @can_fit}
      on.click={editor.fit_openings()}
    >
      "Fit to the bricks"
    </button>
  </div>
}
