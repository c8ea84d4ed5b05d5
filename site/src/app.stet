import ./elevation { Elevation }
import ./examples
import ./summary { Summary }
import ./survey { Survey }

live survey = Survey(examples.cottage())

view Page() {
  <div class="app">
    <header class="top">
      <h1>"Brick Wall Setting Out"</h1>
    </header>
    <main>
      <section class="board">
        <Elevation survey={@survey}/>
        <Summary survey={@survey} units={:metric}/>
      </section>
    </main>
  </div>
}
