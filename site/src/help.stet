import widgets/dialog
import widgets/shortcuts
import ./keys

pub view Help(on.close) {
  <dialog.Dialog class="help" aria-label="How it works" on.close={on.close()}>
    <h2 tabindex="-1" autofocus>"How it works"</h2>
    <p>
      "Between one jamb and the next, the joints open or tighten within your range until whole and half bricks fit. "
      "Where they can't, bricks have to be cut, and those are drawn in yellow. "
      "Joints that line up in neighboring rows are flagged in blue."
    </p>
    <p>
      "Drag an opening to move it, or its handles to resize it. Hold Alt to drag without snapping. "
      "The green pointers over the wall mark the suggested places for its left jamb. "
      "Pin an opening that mustn't move. On a touch screen, two fingers zoom."
    </p>
    <p>
      "One press of Fit changes no width by more than half a brick. "
      "It keeps openings that share both jambs in line, unless they differ in Pin or Keep size."
    </p>
    <p>
      <strong>"Keep size"</strong>
      " is for a frame that you've bought. The opening gets a padlock and can still be moved, but nothing resizes it. "
      "If its width or its height can't work, the page says which, and suggestions and Fit only mend the other direction."
    </p>
    <p>
      <strong>"Broken bond"</strong>
      " keeps the jambs clean, in stretcher bond. A bay runs from one jamb or end of the wall to the next. "
      "If the joints can't fill it, it's broken: the cuts go in its middle, all the way up, and are drawn in purple. "
      "A bay of three half bricks or less can't be broken. "
      "Openings snap to places where at least one side needs no break, and suggestions and Fit look for the fewest broken bays."
    </p>
    <p>
      <strong>"Level heads"</strong>
      " brings the other heads on a story to exactly the height of the selected opening's, with no snapping. "
      "That's every head within 300 mm of it, which is just under a foot. "
      "A window goes up or down, and a door gets taller or shorter. "
      "Any that can't, such as one that's pinned, stays as it is, and the page says why."
    </p>
    <h3>"After clicking an opening, or tabbing to it"</h3>
    <shortcuts.Sheet commands={keys.opening_commands}/>
    <h3>"For the whole wall"</h3>
    <shortcuts.Sheet commands={keys.page_commands}/>
    <footer><button on.click={on.close()}>"Close"</button></footer>
  </dialog.Dialog>
}
