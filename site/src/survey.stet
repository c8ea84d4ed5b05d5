// All that the page works out from a wall. Every view reads this one value.
import ./grid { Grid }
import ./layout { Layout, is_layout_of, joints_in, lay_wall }
import ./masonry { JointRange }
import ./pieces { Piece, Tally, are_pieces_of, is_tally_of, pieces_of, tally }
import ./setting_out { grid_of, marks_of }
import ./span { Axis, Rect, Span }
import ./straight_joints { StraightJoint, are_flags_of, straight_joints }
import ./wall { Opening, Wall }

pub type Survey {
  pub readonly wall: Wall,
  pub readonly layout: Layout,
  pub readonly pieces: List<Piece>,
  pub readonly tally: Tally,
  pub readonly straight_joints: List<StraightJoint>,
}
  // However a survey is made, its parts belong to its own wall and to each other.
  claim is_layout_of(@layout, @wall)
  claim are_pieces_of(@pieces, @wall, @layout)
  claim is_tally_of(@tally, @pieces)
  claim are_flags_of(@straight_joints, @wall, @layout)

pub fn Survey.new(wall: Wall) -> Survey {
  claim identical(result.wall, wall) and identical(result.layout, lay_wall(wall))

  layout = lay_wall(wall)
  pieces = pieces_of(wall, layout)
  Survey {
    wall,
    layout,
    pieces,
    tally: tally(pieces),
    straight_joints: straight_joints(wall, layout),
  }
}

pub fn Survey.is_clean(self) -> Bool {
  claim result
    == (@straight_joints.size == 0
      and (every piece in @pieces { not piece.cut.is_awkward })
      and every opening in @wall.openings { @fits(opening.rect) })

  @tally.awkward == 0 and @straight_joints.is_empty() and @misfits().is_empty()
}

fn edges_met(wall: Wall, axis: Axis, grid: Grid, rect: Rect) -> List<Bool> {
  marks_of(wall, axis, rect).map(mark => grid.meets(mark.at))
}

fn fits_on(wall: Wall, across: Grid, up: Grid, rect: Rect) -> Bool {
  not (edges_met(wall, :across, across, rect) + edges_met(wall, :up, up, rect)).has(false)
}

fn misfits_on(wall: Wall, across: Grid, up: Grid) -> List<Opening> {
  wall.openings.filter(opening => not fits_on(wall, across, up, opening.rect))
}

// Whether the bond meets an opening's near edge and its far one.
pub fn Survey.meets(self, rect: Rect, axis: Axis) -> List<Bool> {
  edges_met(@wall, axis, @layout.grid(axis), rect)
}

pub fn Survey.fits(self, rect: Rect) -> Bool { fits_on(@wall, @layout.across, @layout.up, rect) }

pub fn Survey.broken_bays(self) -> List<Span> { @layout.across.broken_bays() }

pub fn Survey.misfits(self) -> List<Opening> { misfits_on(@wall, @layout.across, @layout.up) }

// This lays no bricks, so it's quick enough to ask of each suggestion during a drag.
pub fn misfits_of(wall: Wall) -> List<Opening> {
  claim if Survey(wall) returns survey { result == survey.misfits() }

  misfits_on(wall, grid_of(wall, :across), grid_of(wall, :up))
}

pub fn count_broken_bays(wall: Wall) -> Int {
  claim if Survey(wall) returns survey { result == survey.broken_bays().size }

  grid_of(wall, :across).broken_bays().size
}

// The thinnest and the thickest of some joints.
pub data JointExtremes { least: Int, most: Int }

spec fn is_within(widths: JointExtremes, range: JointRange) -> Bool {
  range.least <= widths.least <= widths.most <= range.most
}

fn extremes_of(joints: [Span]) -> JointExtremes? {
  claim (result is none) == joints.is_empty()
  claim if result is some(widths) {
    (every joint in joints { widths.least <= joint.to - joint.from <= widths.most })
      and (any joint in joints { joint.to - joint.from == widths.least })
      and (any joint in joints { joint.to - joint.from == widths.most })
  }

  widths = joints.map(joint => joint.size())
  JointExtremes { least: try widths.min(), most: try widths.max() }
}

// The vertical joints that lie within this part of the wall's length, if there are any.
pub fn Survey.cross_joints_in(self, part: Span) -> JointExtremes? {
  claim if result is some(widths) { is_within(widths, @wall.joints) }

  prove every row in @layout.rows {
    every joint in joints_in(row) {
      @wall.joints.least <= joint.to - joint.from <= @wall.joints.most
    }
  }

  extremes_of(@layout.rows.flat_map(row => row.joints().filter(joint => part.covers(joint))))
}

// There are none if a doorway leaves only piers that are one brick wide.
pub fn Survey.cross_joints(self) -> JointExtremes? {
  @cross_joints_in(Span { from: 0, to: @wall.length })
}

pub fn Survey.bed_joints(self) -> JointExtremes {
  claim is_within(result, @wall.joints)

  rows = @layout.rows
  beds = List.filled_by(rows.size, i => {
    Span { from: if i == 0 { 0 } else { rows[i - 1].band.to }, to: rows[i].band.from }
  })

  extremes_of(beds) else panic("a wall has a row")
}
