import widgets/dialog
import widgets/shortcuts
import widgets/toasts
import widgets/tooltips
import ./editor
import ./elevation { Elevation }
import ./examples
import ./gestures
import ./history
import ./inspector { Inspector }
import ./keys
import ./preferences
import ./saved
import ./settings { Settings }
import ./site_sheet { SiteSheet }
import ./summary { Summary }
import ./toolbar { Toolbar }
import ./top_bar { TopBar }
import ./typing

// Whatever the handler, a wall is only saved once it has been held to the pins, unless New wall, or
// an Undo or Redo of that, is swapping it for another.
claim never uses Storage.set except [
  saved.store,
  saved.swap,
  preferences.use_units,
  preferences.use_snapping,
]

claim never uses saved.store except [saved.update]
claim never uses saved.swap except [history.commit_new_wall, history.bring_back]
claim never uses history.commit_new_wall except [editor.start_from]
claim never uses history.bring_back except [history.undo, history.redo]

// New wall never replaces a wall of the builder's own until they've agreed.
claim before editor.start_from(_) {
  examples.is_example(saved.wall) returned true or dialog.confirm returned true
}

view Page() {
  var listener = shortcuts.Listener()

  <div
    class="app"
    on.mount={typing.send_when_hidden()}
    on.pointerdown={gestures.press_on_page(event)}
    on.keydown={
      if @listener.press(event, keys.page_commands) is some(key) { keys.run_page_key(key) }
    }
  >
    <TopBar/>
    <main class="bench">
      <section class="board" aria-label="The wall">
        <Toolbar/>
        <Elevation survey={editor.survey}/>
        <Summary survey={editor.survey} units={preferences.units}/>
      </section>
      <Inspector/>
      <Settings/>
      <SiteSheet survey={editor.survey} units={preferences.units}/>
    </main>
    <dialog.ConfirmDialog/>
    <toasts.ToastList/>
    <tooltips.Tooltips/>
  </div>
}
