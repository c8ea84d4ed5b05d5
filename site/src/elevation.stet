// The drawing of the wall.
import ./brickwork { Bricks, Flags }
import ./dimensions { Levels, Stretch, Widths }
import ./gestures { ZoomableDrawing }
import ./joinery { Outline }
import ./opening_view { OpeningView }
import ./paper { Paper, elevation_paper, paper_width }
import ./preferences
import ./saved
import ./selection
import ./span { Rect, Span }
import ./survey { Survey }

pub view Elevation(survey: Survey) {
  live wall = survey.wall
  live paper = elevation_paper(@wall, preferences.units)
  live face = Rect {
    across: Span { from: 0, to: @wall.length },
    up: Span { from: 0, to: @wall.height },
  }

  <ZoomableDrawing
    paper={@paper}
    class="elevation"
    viewBox="0 0 {paper_width} {@paper.base + 68.0}"
    role="group"
    aria-label="Elevation"
  >
    <Bricks pieces={survey.pieces} area={[@face]} brick_length={@wall.brick.length} paper={@paper}/>
    <line class="ground" x1="12" x2={paper_width - 12.0} y1={@paper.base} y2={@paper.base}/>
    <Widths wall={@wall} paper={@paper} units={preferences.units}/>
    <Levels wall={@wall} paper={@paper} units={preferences.units}/>
    <Stretch survey={survey} paper={@paper} units={preferences.units}/>
    for opening in @wall.openings { <OpeningView opening={opening} paper={@paper}/> }
    // These come after the openings, since a low one can notch both rows of a straight joint.
    <Flags survey={survey} paper={@paper}/>
    if selection.opening is some(opening) and not opening.is_pinned {
      <Suggested paper={@paper}/>
    }
  </ZoomableDrawing>
}

// A pointer over the wall marks where each suggestion would put the left jamb.
view Suggested(paper: Paper) {
  for i, suggestion in selection.suggestions key i {
    <path
      class="suggested"
      d="M{paper.x(suggestion.place.across.from)} {paper.y(saved.wall.height) - 3.0}l-5 -10h10z"
    />
  }
  if selection.preview is some(rect) { <Outline class="preview" frame={paper.frame(rect)}/> }
}
