// The doors and windows themselves, drawn to fill their openings.
import ./length { mm }
import ./paper { Frame, Paper }
import ./wall { Opening }

pub view Joinery(opening: Opening, paper: Paper) {
  live frame = paper.frame(opening.rect)
  live timber = paper.size(45 * mm)
  live inside = inset(@frame, @timber)

  <g class="joinery">
    <Outline class="surround" frame={@frame}/>
    match opening.kind {
      :window => {
        columns = max(opening.rect.across.size() / (420 * mm), 1)
        rows = max(opening.rect.up.size() / (380 * mm), 1)
        <Panes class="glass" area={@inside} columns={columns} rows={rows} bar={@timber * 0.6}/>
      }
      :door => {
        leaf = Frame { ..@inside, height: @inside.height + @timber }
        columns = max(opening.rect.across.size() / (420 * mm), 1)
        rows = max(opening.rect.up.size() / (650 * mm), 1)
        <Outline class="leaf" frame={leaf}/>
        <Panes
          class="panel"
          area={inset(leaf, @timber * 2.2)}
          columns={columns}
          rows={rows}
          bar={@timber * 1.8}
        />
        <circle
          class="knob"
          cx={leaf.x + leaf.width - @timber * 1.1}
          cy={leaf.y + leaf.height * 0.52}
          r={@timber * 0.6}
        />
      }
    }
  </g>
}

fn inset(frame: Frame, by: F64) -> Frame {
  Frame {
    x: frame.x + by,
    y: frame.y + by,
    width: frame.width - 2.0 * by,
    height: frame.height - 2.0 * by,
  }
}

view Panes(area: Frame, columns: Int, rows: Int, bar: F64, ...g) {
  live width = (area.width + bar) / F64(columns)
  live height = (area.height + bar) / F64(rows)

  <g ...>
    for pane in 0..columns * rows {
      <rect
        x={area.x + F64(pane % columns) * @width}
        y={area.y + F64(pane / columns) * @height}
        width={@width - bar}
        height={@height - bar}
      />
    }
  </g>
}

pub view Outline(frame: Frame, ...rect) {
  <rect x={frame.x} y={frame.y} width={frame.width} height={frame.height} .../>
}
