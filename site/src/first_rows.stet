// The first two rows, drawn in lengths that fit a sheet of paper, with a running mark at each
// brick.
import ./dimensions { edges }
import ./joinery { Outline }
import ./layout { Row }
import ./length { Units }
import ./paper { Paper, paper_width }
import ./pieces { pieces_in }
import ./span { Rect, Span }
import ./survey { Survey }
import ./wall { Wall }
import ./wording { brick_figure }

const bricks_to_a_strip = 10

pub view FirstRows(survey: Survey, units: Units) {
  live module = survey.wall.brick.length + survey.wall.joints.middle()
  live count = survey.wall.length.ceil_div(bricks_to_a_strip * @module)
  live length = survey.wall.length.ceil_div(@count)

  for i in 0..@count {
    <Strip
      survey={survey}
      part={Span { from: i * @length, to: (i + 1) * @length }}
      module={@module}
      units={units}
    />
  }
}

// A strip has the bricks that begin within its part of the wall, so the last may stick out.
view Strip(survey: Survey, part: Span, module: Int, units: Units) {
  live scale = 910.0 / F64((bricks_to_a_strip + 1) * module)
  live height = survey.layout.rows[1].band.to
  live broken_cuts = survey.layout.across.broken_cuts()
  live margin = if units is :metric { 24.0 } else { 84.0 }
  live top = 22.0 + @margin
  live paper = Paper {
    scale: @scale,
    left: 66.0 - @scale * F64(part.from),
    base: @top + @scale * F64(@height),
  }

  <svg
    class="strip"
    viewBox="0 0 {paper_width} {@paper.base + @margin}"
    role="img"
    aria-label="The first two rows, from {units.text(part.from)}"
  >
    <Gaps
      wall={survey.wall}
      area={Rect { across: part, up: Span { from: 0, to: @height } }}
      paper={@paper}
    />
    for jamb in edges(survey.wall, :across) {
      names = names_at(survey.wall, jamb)
      if names.is_empty() or not (part.from <= jamb < part.to) { continue }
      <g class="jamb">
        <path d="M{@paper.x(jamb)} 15V{@paper.base}"/>
        <text x={@paper.x(jamb)} y="11">{names}</text>
      </g>
    }
    <StripRow
      wall={survey.wall}
      broken_cuts={@broken_cuts}
      row={survey.layout.rows[0]}
      number={1}
      part={part}
      paper={@paper}
      units={units}
    />
    <StripRow
      wall={survey.wall}
      broken_cuts={@broken_cuts}
      row={survey.layout.rows[1]}
      number={2}
      part={part}
      paper={@paper}
      units={units}
    />
  </svg>
}

// As much of each opening as is within this area.
view Gaps(wall: Wall, area: Rect, paper: Paper) {
  for opening in wall.openings {
    if opening.rect.overlaps(area) {
      <Outline class="gap" frame={paper.frame(opening.rect.within(area))}/>
    }
  }
}

fn names_at(wall: Wall, jamb: Int) -> Text {
  here = wall.openings.filter(it => it.rect.across.from == jamb or it.rect.across.to == jamb)
  here.map(opening => opening.name()).join(", ")
}

// The first row's marks hang below it, and the second's stand above.
view StripRow(
  wall: Wall,
  broken_cuts: [Span],
  row: Row,
  number: Int,
  part: Span,
  paper: Paper,
  units: Units,
) {
  live edge = paper.y(if number == 1 { row.band.from } else { row.band.to })

  <g class="row-{number}">
    <text class="name" x="0" y={paper.y(row.band.middle()) + 4.0}>"Row {number}"</text>
    for i, piece in pieces_in(wall, row, broken_cuts) key i {
      across = piece.rect.across
      if not (part.from <= across.from < part.to) { continue }
      <Outline class="piece" data-cut={piece.cut.name} frame={paper.frame(piece.rect)}/>
      <Gaps wall={wall} area={piece.rect} paper={paper}/>
      if not piece.cut.is_whole {
        <text class="size" x={paper.x(across.middle())} y={paper.y(row.band.middle()) + 3.5}>
          {brick_figure(wall, across.size(), units)}
        </text>
      }
      <Mark
        at={across.from}
        x={paper.x(across.from)}
        y={@edge}
        is_below={number == 1}
        units={units}
      />
      if row.runs.any(run => run.span.to == across.to) {
        <Mark at={across.to} x={paper.x(across.to)} y={@edge} is_below={number == 1} units={units}/>
      }
    }
  </g>
}

// Feet and inches are too long to lie side by side, so they're turned on end.
view Mark(at: Int, x: F64, y: F64, is_below: Bool, units: Units) {
  <g
    class="mark"
    class.below={is_below}
    class.turned={units is :imperial}
    transform="translate({x} {y})"
  >
    <path d="M0 0v{if is_below { 7 } else { -7 }}"/>
    <text>{units.mark(at)}</text>
  </g>
}
