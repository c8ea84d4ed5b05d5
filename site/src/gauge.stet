// The height gauge: a rod with a mark at the top of each row, drawn in lengths side by side.
import ./length { Units }
import ./survey { Survey }
import ./wall { Wall }

const rows_to_a_rod = 18
const most_rods = 3

pub view Gauge(survey: Survey, units: Units) {
  live rows = survey.layout.rows
  live rods = min(@rows.size.ceil_div(rows_to_a_rod), most_rods)
  live length = @rows.size.ceil_div(@rods)

  <div class="gauge" class.in-inches={units is :imperial}>
    for rod in 0..@rods {
      <ol>
        for i in rod * @length..min((rod + 1) * @length, @rows.size) {
          band = @rows[i].band
          notes = notes_between(
            survey.wall,
            if i == 0 { 0 } else { @rows[i - 1].band.to },
            band.to,
            units,
          )
          is_cut = band.size() != survey.wall.brick.height
          <li class.noted={not notes.is_empty()} class.cut={is_cut}>
            <span class="number">"{i + 1}"</span>
            <span class="height">{units.mark(band.to)}</span>
            <span class="note">
              {(if is_cut { ["Cut to {units.figure(band.size())}"] + notes } else { notes }).join(
                "; "
              )}
            </span>
          </li>
        }
      </ol>
    }
  </div>
}

// The sills and heads within one row. One that isn't level with the row's top gives its own height.
fn notes_between(wall: Wall, bottom: Int, top: Int, units: Units) -> List<Text> {
  var ids = Map<(Text, Int), List<Text>>()
  for opening in wall.openings {
    for (edge, level) in [("Sill", opening.rect.up.from), ("Head", opening.rect.up.to)] {
      if bottom < level <= top { ids.get_or_insert((edge, level), []).push("{opening.id}") }
    }
  }

  ids.map(((edge, level), here) => {
    "{edge} of {here.join(", ")}{if level == top { "" } else { " at {units.mark(level)}" }}"
  })
}
