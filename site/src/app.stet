import icons { Icon }
import widgets/toasts
import ./editor
import ./elevation { Elevation }
import ./inspector { Inspector }
import ./length { Units }
import ./settings { Settings }
import ./summary { Summary }
import ./toolbar { Toolbar }

view Page() {
  <div class="app" on.keydown.escape={editor.cancel_drag()}>
    <TopBar/>
    <main class="bench">
      <section class="board" aria-label="The wall">
        <Toolbar/>
        <Elevation survey={editor.survey}/>
        <Summary survey={editor.survey} units={editor.units}/>
      </section>
      <Inspector/>
      <Settings/>
    </main>
    <toasts.ToastList/>
  </div>
}

view TopBar() {
  <header class="top">
    <h1>"Brick Wall Setting Out"</h1>
    <div class="row end">
      <button
        class="ghost icon"
        aria-label="Undo"
        disabled={not editor.can_undo}
        on.click={editor.undo()}
      >
        <Icon name={icons.undo_2}/>
      </button>
      <button
        class="ghost icon"
        aria-label="Redo"
        disabled={not editor.can_redo}
        on.click={editor.redo()}
      >
        <Icon name={icons.redo_2}/>
      </button>
      <div class="segmented" role="group" aria-label="Units">
        for units in Units.all {
          <button aria-pressed={units == editor.units} on.click={editor.use_units(units)}>
            {units.label}
          </button>
        }
      </div>
    </div>
  </header>
}
