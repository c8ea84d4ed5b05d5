import icons { Icon }
import widgets/menus
import ./editor
import ./examples { Example }
import ./help { Help }
import ./history
import ./length { Units }
import ./preferences

pub view TopBar() {
  var shows_help = false

  <header class="top">
    <hgroup>
      <h1>"Brick Wall Setting Out"</h1>
      <p>"Drag the doors and windows until the bricks fit."</p>
    </hgroup>
    <div class="row end">
      <button
        class="ghost icon"
        aria-label="Undo"
        data-tip="Undo"
        disabled={not history.can_undo}
        on.click={history.undo()}
      >
        <Icon name={icons.undo_2}/>
      </button>
      <button
        class="ghost icon"
        aria-label="Redo"
        data-tip="Redo"
        disabled={not history.can_redo}
        on.click={history.redo()}
      >
        <Icon name={icons.redo_2}/>
      </button>
      <button
        class="ghost icon"
        aria-label="Help"
        data-tip="How it works"
        on.click={@shows_help = true}
      >
        <Icon name={icons.circle_question_mark}/>
      </button>
      <menus.Menu class="ghost">
        view label() { "New wall" }
        for example in Example.all {
          <menus.MenuItem on.click={editor.new_wall(example)}>{example.label}</menus.MenuItem>
        }
      </menus.Menu>
      <div class="segmented" role="group" aria-label="Units">
        for units in Units.all {
          <button aria-pressed={units == preferences.units} on.click={preferences.use_units(units)}>
            {units.label}
          </button>
        }
      </div>
      <button class="wide-only" on.click={Window.print()}>
        <Icon name={icons.printer}/>"Print"
      </button>
    </div>
  </header>
  if @shows_help { <Help on.close={@shows_help = false}/> }
}
