// The sheet's tables.
import fields
import extra/data_table { Query, column }
import ./breaking { cuts_in }
import ./length { Units }
import ./pieces { Cut, pile, spare_percent }
import ./setting_out { sides_of, sizes_of }
import ./survey { Survey }
import ./wording { brick_figure, brick_text }

// An unpaged table draws only the rows that are in view, and a printout needs them all.
fn one_page(lines: Size) -> Query { Query { page_size: max(lines, 1) } }

data CountLine { piece: Text, size: Text, count: Int }
CountLine is fields.Fields

// A line for each size in each pile. Split and notched bricks are marked on the wall, so have none.
fn count_lines(survey: Survey, units: Units) -> List<CountLine> {
  var lines = List<CountLine>()
  for cut in Cut.all {
    var counts = Map<Text, Int>()
    for piece in pile(survey.pieces, cut).sorted_by(piece => -piece.rect.across.size()) {
      length = piece.rect.across.size()
      size = if cut is :to_height { "To suit" } else { brick_text(survey.wall, length, units) }
      counts.get_or_insert(size, 0) += 1
    }

    for size, count in counts { lines.push(CountLine { piece: cut.label, size, count }) }
  }

  lines
}

pub view BrickCount(survey: Survey, units: Units) {
  live tally = survey.tally
  live columns = [
    column("piece", "Brick", sortable: false),
    column("size", "Length", sortable: false, numeric: true),
    column("count", "Count", sortable: false),
  ]
  live lines = count_lines(survey, units)
  live table =
    data_table.table(@lines, line => "{line.piece} {line.size}", @columns, one_page(@lines.size))

  <data_table.Table class="count" table={@table} label="Brick count" cards={false}/>
  <dl class="totals">
    <div><dt>"Whole"</dt><dd>{@tally.whole.with_commas()}</dd></div>
    <div><dt>"Cut"</dt><dd>{@tally.cut.with_commas()}</dd></div>
    <div><dt>"Bricks used"</dt><dd>{@tally.bricks_used().with_commas()}</dd></div>
    <div>
      <dt>"Order, with {spare_percent}% spare"</dt><dd>{@tally.bricks_to_order().with_commas()}</dd>
    </div>
  </dl>
}

data OpeningLine { name: Text, left: Text, width: Text, sill: Text, head: Text }
OpeningLine is fields.Fields

pub view OpeningSchedule(survey: Survey, units: Units) {
  live lines = survey.wall.openings.map(opening => OpeningLine {
    name: opening.name()
      + (if opening.is_pinned { ", pinned" } else { "" })
      + (if opening.keeps_size { ", keeps its size" } else { "" }),
    left: units.figure(opening.rect.across.from),
    width: units.figure(opening.rect.across.size()),
    sill: units.figure(opening.rect.up.from),
    head: units.figure(opening.rect.up.to),
  })

  live columns = [
    column("name", "Opening", sortable: false),
    column("left", "Left jamb", sortable: false, numeric: true),
    column("width", "Width", sortable: false, numeric: true),
    column("sill", "Sill", sortable: false, numeric: true),
    column("head", "Head", sortable: false, numeric: true),
  ]
  live table = data_table.table(@lines, line => line.name, @columns, one_page(@lines.size))

  <data_table.Table
    class="openings"
    table={@table}
    label="Openings"
    empty="There are no openings."
    cards={false}
  />
}

data BayLine { from: Text, to: Text, mark: Text, pair: Text, lapping: Text }
BayLine is fields.Fields

pub view BrokenBays(survey: Survey, units: Units) {
  live lines = survey.broken_bays().map(bay => {
    (sides, cuts) = (sides_of(survey.wall, bay), cuts_in(bay, sizes_of(survey.wall, :across)))
    BayLine {
      from: units.figure(sides.from),
      to: units.figure(sides.to),
      mark: units.mark(cuts.left.from),
      pair: brick_figure(survey.wall, cuts.left.size(), units),
      lapping: brick_figure(survey.wall, cuts.lapping.size(), units),
    }
  })

  live columns = [
    column("from", "From", sortable: false, numeric: true),
    column("to", "To", sortable: false, numeric: true),
    column("mark", "Cuts begin at", sortable: false, numeric: true),
    column("pair", "Pair", sortable: false, numeric: true),
    column("lapping", "Lapping", sortable: false, numeric: true),
  ]
  live table = data_table.table(@lines, line => line.mark, @columns, one_page(@lines.size))

  <data_table.Table class="bays" table={@table} label="Broken bays" cards={false}/>
}
