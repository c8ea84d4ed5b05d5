import widgets/shortcuts
import widgets/toasts
import widgets/tooltips
import ./editor
import ./elevation { Elevation }
import ./inspector { Inspector }
import ./keys
import ./settings { Settings }
import ./site_sheet { SiteSheet }
import ./summary { Summary }
import ./toolbar { Toolbar }
import ./top_bar { TopBar }

view Page() {
  var listener = shortcuts.Listener()

  <div
    class="app"
    on.keydown={
      if @listener.press(event, keys.page_commands) is some(key) { keys.run_page_key(key) }
    }
  >
    <TopBar/>
    <main class="bench">
      <section class="board" aria-label="The wall">
        <Toolbar/>
        <Elevation survey={editor.survey}/>
        <Summary survey={editor.survey} units={editor.units}/>
      </section>
      <Inspector/>
      <Settings/>
      <SiteSheet survey={editor.survey} units={editor.units}/>
    </main>
    <toasts.ToastList/>
    <tooltips.Tooltips/>
  </div>
}
