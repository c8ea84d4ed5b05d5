// The drawing of the wall.
import extra/zoomable { Zoomable }
import ./brickwork { Bricks, Flags }
import ./dimensions { Levels, Stretch, Widths }
import ./editor
import ./joinery { Outline }
import ./opening_view { OpeningView }
import ./paper { Paper }
import ./span { Rect, Span }
import ./survey { Survey }

pub view Elevation(survey: Survey) {
  live wall = survey.wall
  live sheet = paper.for_elevation(@wall, editor.units)
  live face = Rect {
    across: Span { from: 0, to: @wall.length },
    up: Span { from: 0, to: @wall.height },
  }

  <Zoomable label="Drawing">
    <svg
      class="elevation"
      viewBox="0 0 {paper.width} {@sheet.base + 68.0}"
      role="group"
      aria-label="Elevation"
      on.pointermove={editor.continue_drag(event, paper.width / event.width / @sheet.scale)}
      on.pointerup={editor.end_drag(event)}
      on.pointercancel={editor.cancel_drag()}
    >
      <Bricks
        pieces={survey.pieces}
        area={[@face]}
        brick_length={@wall.brick.length}
        paper={@sheet}
      />
      <line class="ground" x1="12" x2={paper.width - 12.0} y1={@sheet.base} y2={@sheet.base}/>
      <Widths wall={@wall} paper={@sheet} units={editor.units}/>
      <Levels wall={@wall} paper={@sheet} units={editor.units}/>
      <Stretch survey={survey} paper={@sheet} units={editor.units}/>
      for opening in @wall.openings { <OpeningView opening={opening} paper={@sheet}/> }
      // These come after the openings, since a low one can notch both rows of a straight joint.
      <Flags survey={survey} paper={@sheet}/>
      if editor.selected is some(opening) and not opening.is_pinned { <Suggested sheet={@sheet}/> }
    </svg>
  </Zoomable>
}

// A pointer over the wall marks where each suggestion would put the left jamb.
view Suggested(sheet: Paper) {
  for i, rect in editor.suggestions key i {
    <path
      class="suggested"
      d="M{sheet.x(rect.across.from)} {sheet.y(editor.wall.height) - 3.0}l-5 -10h10z"
    />
  }
  if editor.preview is some(rect) { <Outline class="preview" frame={sheet.frame(rect)}/> }
}
