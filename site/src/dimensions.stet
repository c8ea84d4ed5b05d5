// The figures round the elevation.
import ./length { Units }
import ./paper { Paper }
import ./setting_out { size_of }
import ./span { Axis, Span }
import ./survey { Survey }
import ./wall { Wall }

// The wall's two ends and every edge of an opening between them, in order.
pub fn edges(wall: Wall, axis: Axis) -> List<Int> {
  var all = Set.of([0, size_of(wall, axis)])
  for opening in wall.openings {
    all.add(opening.rect.along(axis).from)
    all.add(opening.rect.along(axis).to)
  }

  var sorted = List<Int>()
  for edge in all { sorted.push(edge) }
  sorted.sorted()
}

fn has_room(text: Str, width: F64) -> Bool { F64(text.char_count()) * 6.6 + 4.0 <= width }

// The width of each pier and opening, in a chain under the wall.
pub view Widths(wall: Wall, paper: Paper, units: Units) {
  live marks = edges(wall, :across)
  live y = paper.base + 26.0

  <g class="widths">
    <path d="M{paper.x(0)} {@y}H{paper.x(wall.length)}"/>
    for i, edge in @marks key i {
      <path d="M{paper.x(edge)} {@y - 20.0}v25m-4 -1l8 -8"/>
      part = Span { from: edge, to: @marks.get(i + 1) else continue }
      figure = units.figure(part.size())
      if has_room(figure, paper.size(part.size())) {
        <text x={paper.x(part.middle())} y={@y - 5.0}>{figure}</text>
      }
    }
  </g>
}

// The height of each sill and head, at the left. One that's too near the next to read is left bare.
pub view Levels(wall: Wall, paper: Paper, units: Units) {
  live marks = edges(wall, :up)

  <g class="levels">
    for i, edge in @marks key i {
      if edge == 0 { continue }
      <path d="M{paper.left - 3.0} {paper.y(edge)}h-8"/>
      if @marks.get(i + 1) is some(next) and paper.size(next - edge) < 13.0 { continue }
      <text x={paper.left - 14.0} y={paper.y(edge) + 4.0}>{units.figure(edge)}</text>
    }
  </g>
}

// A bar for each bay, which shows how far its joints have been tightened or opened.
pub view Stretch(survey: Survey, paper: Paper, units: Units) {
  live plain = survey.layout.across.spacing.sizes.joint
  live y = paper.base + 38.0

  <g class="stretch">
    <text class="caption" x={paper.left - 14.0} y={@y + 13.0}>"Joints"</text>
    for i, bay in survey.layout.across.bays() key i {
      part = Span { from: max(bay.from.at, 0), to: min(bay.to.at, survey.wall.length) }
      widths = survey.cross_joints_in(part) else continue
      furthest = if widths.least < @plain { widths.least } else { widths.most }
      figure = units.figure(furthest)
      is_plain = figure == units.figure(@plain)
      <g
        class="bay"
        class.tight={not is_plain and furthest < @plain}
        class.open={not is_plain and furthest > @plain}
      >
        <rect
          x={paper.x(part.from) + 1.0}
          y={@y}
          width={max(paper.size(part.size()) - 2.0, 1.0)}
          height="18"
          rx="3"
        />
        if has_room(figure, paper.size(part.size())) {
          <text x={paper.x(part.middle())} y={@y + 13.0}>{figure}</text>
        }
      </g>
    }
  </g>
}
