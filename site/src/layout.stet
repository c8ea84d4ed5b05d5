// Lays the whole wall, row by row.
import ./grid { Grid }
import ./run { is_laid, joints_of, lay_run }
import ./setting_out { grid_of, sizes_of }
import ./span { Axis, Span, are_in_order, neighbors_give_order }
import ./wall { Wall, least_opening }

// The bricks of one row between two jambs, or a jamb and an end of the wall.
pub data Run { span: Span, bricks: List<Span> }

// `band` is the height of the row's bricks, without their mortar.
pub data Row { band: Span, runs: List<Run> }

pub data Layout { rows: List<Row>, across: Grid, up: Grid }

pub fn Layout.grid(self, axis: Axis) -> read Grid {
  if axis is :across { @across } else { @up }
}

// The mortar between each brick of the row and the next one in its run.
pub spec fn joints_in(row: Row) -> [Span] {
  row.runs.flat_map(run => {
    range_list(1, run.bricks.size)
      .map(i => Span { from: run.bricks[i - 1].to, to: run.bricks[i].from })
  })
}

pub fn Row.joints(self) -> List<Span> {
  claim result == joints_in(self)

  @runs.flat_map(run => joints_of(run.bricks))
}

// Every point of a row is in a run of bricks or else in an opening, so no wide joint can pass for
// the space between two runs.
spec fn stops_only_at_openings(row: Row, wall: Wall) -> Bool {
  every at in 0..wall.length {
    is_in_run = any run in row.runs { run.span.from <= at < run.span.to }
    is_in_opening = any opening in wall.openings {
      opening.rect.up.from <= row.band.from
        and row.band.to <= opening.rect.up.to
        and opening.rect.across.from <= at < opening.rect.across.to
    }

    is_in_run != is_in_opening
  }
}

// The runs are inside the wall, in order and an opening's width apart. So none is laid twice or
// over another, and no dry joint can pass for the space between two runs.
spec fn has_runs_apart(row: Row, wall: Wall) -> Bool {
  (every run in row.runs { 0 <= run.span.from and run.span.to <= wall.length })
    and every i in 1..row.runs.size {
      row.runs[i].span.from - row.runs[i - 1].span.to >= least_opening
    }
}

// Every vertical joint of the row is within the builder's range.
spec fn is_row_of(row: Row, wall: Wall) -> Bool {
  (every run in row.runs {
    is_laid(run.bricks, run.span, wall.brick.length, wall.joints)
  })
    and stops_only_at_openings(row, wall)
    and has_runs_apart(row, wall)
}

// The rows reach the top of the wall, none is higher than a brick, and the bed under each is
// within the builder's range.
spec fn are_bedded(rows: [Row], wall: Wall) -> Bool {
  rows.size > 0
    and wall.joints.least <= rows[0].band.from <= wall.joints.most
    and rows[rows.size - 1].band.to == wall.height
    and (every row in rows { 0 < row.band.to - row.band.from <= wall.brick.height })
    and every i in 1..rows.size {
      wall.joints.least <= rows[i].band.from - rows[i - 1].band.to <= wall.joints.most
    }
}

pub spec fn is_layout_of(layout: Layout, wall: Wall) -> Bool {
  are_bedded(layout.rows, wall) and every row in layout.rows { is_row_of(row, wall) }
}

// A brick that was hidden by another, or by an opening, would be counted and never seen.
pub proof fn every_brick_shows(layout: Layout, wall: Wall) {
  require is_layout_of(layout, wall)
  claim are_in_order(layout.rows.map(row => row.band))
  claim every row in layout.rows { shows_every_brick(row, wall) } by { row_shows(row, wall) }
}

spec fn shows_every_brick(row: Row, wall: Wall) -> Bool {
  are_in_order(row.runs.map(run => run.span)) and every run in row.runs {
    are_in_order(run.bricks) and every brick in run.bricks {
      run.span.from <= brick.from and brick.to <= run.span.to and every opening in wall.openings {
        not (opening.rect.up.covers(row.band) and opening.rect.across.covers(brick))
      }
    }
  }
}

proof fn row_shows(row: Row, wall: Wall) {
  require is_row_of(row, wall)
  claim shows_every_brick(row, wall)

  prove every run in row.runs { are_in_order(run.bricks) } by { neighbors_give_order(run.bricks) }
}

pub fn lay_wall(wall: Wall) -> Layout {
  claim is_layout_of(result, wall)
  claim identical(result.across, grid_of(wall, :across))
    and identical(result.up, grid_of(wall, :up))

  (across, up) = (grid_of(wall, :across), grid_of(wall, :up))
  bands = lay_bands(wall, up.bed_joints())
  patterns = List.filled_by(bands.size + 1, row => {
    across.cross_joints(quarter => wall.bond.has_joint(row, quarter))
  })

  var rows = List<Row>()
  for index, band in bands {
    below = rows.last()?.joints() else []
    rows.push(lay_row(wall, band, patterns[index], below + patterns[index + 1]))
  }

  Layout { rows, across, up }
}

// The rows are laid just as a run of bricks is, but upward from the first bed.
fn lay_bands(wall: Wall, beds: [Span]) -> List<Span> {
  claim result.size > 0 and wall.joints.allows(result[0].from)
  claim is_laid(
    result,
    Span { from: result[0].from, to: wall.height },
    wall.brick.height,
    wall.joints,
  )

  sizes = sizes_of(wall, :up)
  base = if beds.first() is some(bed) and wall.joints.allows(bed.to) { bed.to } else { sizes.joint }
  lay_run(Span { from: base, to: wall.height }, beds, [], sizes)
}

// Only an opening that takes a row's whole height interrupts it. One that takes part of it leaves
// the bricks in their bond, to be notched round it.
fn lay_row(wall: Wall, band: Span, proposed: [Span], avoided: [Span]) -> Row {
  claim result.band == band
  claim is_row_of(result, wall)

  sizes = sizes_of(wall, :across)
  gaps = wall.openings.filter(opening => opening.rect.up.covers(band)).map(it => it.rect.across)
  runs = Span { from: 0, to: wall.length }.without(gaps).map(span => {
    Run { span, bricks: lay_run(span, proposed, avoided, sizes) }
  })

  Row { band, runs }
}
