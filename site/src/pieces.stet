// Every brick of a laid wall, and how it has to be cut. The drawing and the count are both made
// from the same piles, so they can't disagree.
import ./layout { Layout, Row }
import ./setting_out { has_whole_headers, sizes_of }
import ./span { Rect, Span }
import ./wall { Wall }

// Halves and three quarters belong to the bond, and so do the cuts in the middle of a broken bay.
// An awkward cut is one that a better place avoids.
pub table Cut   | label: Str            | is_whole: Bool | is_awkward: Bool {
  stretcher     | "Whole"               | true           | false
  header        | "Whole, end on"       | true           | false
  half          | "Half"                | false          | false
  three_quarter | "Three-quarter"       | false          | false
  broken_bond   | "Cut for broken bond" | false          | false
  to_length     | "Cut to length"       | false          | true
  to_height     | "Split or notched"    | false          | true
}

pub data Piece { rect: Rect, cut: Cut }

// A brick is whole just if it shows a full face or a full end, and no opening bites into it. An end
// only counts in a bond with headers, if two of them and an allowed joint make a stretcher.
spec fn is_uncut(wall: Wall, rect: Rect) -> Bool {
  length = rect.across.to - rect.across.from
  shows_end = wall.bond.has_headers
    and length == wall.brick.width
    and wall.joints.least <= wall.brick.length - 2 * length <= wall.joints.most
  (length == wall.brick.length or shows_end)
    and rect.up.to - rect.up.from == wall.brick.height
    and every opening in wall.openings {
      opening.rect.across.to <= rect.across.from
        or rect.across.to <= opening.rect.across.from
        or opening.rect.up.to <= rect.up.from
        or rect.up.to <= opening.rect.up.from
    }
}

// The order allows one brick for two halves, so two have to come out of one. A brick that's split
// or notched never passes as a broken bay's.
spec fn is_in_right_pile(wall: Wall, piece: Piece) -> Bool {
  piece.cut.is_whole == is_uncut(wall, piece.rect)
    and (piece.cut is not :half
      or 2 * (piece.rect.across.to - piece.rect.across.from) < wall.brick.length)
    and (piece.cut is not :broken_bond
      or piece.rect.up.to - piece.rect.up.from == wall.brick.height
        and every opening in wall.openings { not opening.rect.overlaps(piece.rect) })
}

// The face of each brick that was laid in a row, from the left.
spec fn faces_in(row: Row) -> [Rect] {
  row.runs.flat_map(run => run.bricks).map(across => Rect { across, up: row.band })
}

// The pieces are the bricks that were laid, one for one, and each is in the right pile.
pub spec fn are_pieces_of(pieces: [Piece], wall: Wall, layout: Layout) -> Bool {
  pieces.map(piece => piece.rect) == layout.rows.flat_map(row => faces_in(row))
    and pieces.size == layout.rows.sum(row => row.runs.sum(run => run.bricks.size))
    and every piece in pieces { is_in_right_pile(wall, piece) }
}

pub fn cut_of(wall: Wall, rect: Rect, broken_cuts: [Span]) -> Cut {
  claim is_in_right_pile(wall, Piece { rect, cut: result })

  // One of a broken bay's that has to be cut again at a jamb is awkward.
  claim if result is :broken_bond { broken_cuts.has(rect.across) }

  is_notched = wall.openings.any(opening => opening.rect.overlaps(rect))
  if is_notched or rect.up.size() != wall.brick.height { return :to_height }
  (length, sizes) = (rect.across.size(), sizes_of(wall, :across))
  if length == sizes.whole { return :stretcher }
  if length == sizes.half() {
    return if has_whole_headers(wall) { :header } else { :half }
  }

  if length == sizes.three_quarters() and wall.bond.has_headers {
    :three_quarter
  } else if broken_cuts.has(rect.across) {
    :broken_bond
  } else {
    :to_length
  }
}

pub fn pieces_in(wall: Wall, row: Row, broken_cuts: [Span]) -> List<Piece> {
  claim result.map(piece => piece.rect) == faces_in(row)
  claim result.size == row.runs.sum(run => run.bricks.size)
  claim every piece in result { is_in_right_pile(wall, piece) }

  row.runs.flat_map(run => run.bricks).map(across => piece_at(wall, across, row.band, broken_cuts))
}

fn piece_at(wall: Wall, across: Span, up: Span, broken_cuts: [Span]) -> Piece {
  Piece { rect: Rect { across, up }, cut: cut_of(wall, Rect { across, up }, broken_cuts) }
}

pub fn pieces_of(wall: Wall, layout: Layout) -> List<Piece> {
  claim are_pieces_of(result, wall, layout)

  broken_cuts = layout.across.broken_cuts()
  layout.rows.flat_map(row => pieces_in(wall, row, broken_cuts))
}

// The bricks that are drawn in one color, and counted on one line.
pub fn pile(pieces: [Piece], cut: Cut) -> List<Piece> { pieces.filter(piece => piece.cut == cut) }

pub data Tally { whole: Int, cut: Int, awkward: Int, halves: Int, broken_bond: Int = 0 }

// Each brick is in just one pile, so none is missed or counted twice.
pub spec fn is_tally_of(counted: Tally, pieces: [Piece]) -> Bool {
  counted.whole == pieces.count(piece => piece.cut.is_whole)
    and counted.cut == pieces.count(piece => not piece.cut.is_whole)
    and counted.awkward == pieces.count(piece => piece.cut.is_awkward)
    and counted.halves == pieces.count(piece => piece.cut is :half)
    and counted.broken_bond == pieces.count(piece => piece.cut is :broken_bond)
    and counted.whole + counted.cut == pieces.size
}

pub fn tally(pieces: [Piece]) -> Tally {
  claim is_tally_of(result, pieces)

  halves = pile(pieces, :half).size
  broken_bond = pile(pieces, :broken_bond).size
  awkward = pile(pieces, :to_length).size + pile(pieces, :to_height).size
  Tally {
    whole: pile(pieces, :stretcher).size + pile(pieces, :header).size,
    cut: halves + pile(pieces, :three_quarter).size + broken_bond + awkward,
    awkward,
    halves,
    broken_bond,
  }
}

// One brick gives two halves, and any other cut uses up a brick.
pub fn Tally.bricks_used(self) -> Int { @whole + @cut - @halves / 2 }

pub const spare_percent = 5

pub fn Tally.bricks_to_order(self) -> Int {
  // The bricklayer never runs short, and has 5% to spare, rounded up to a brick.
  spec needed = @whole + (@cut - @halves) + (@halves + 1) / 2
  claim if @halves >= 0 { 0 <= 100 * result - 105 * needed < 100 }

  (@bricks_used() * (100 + spare_percent)).ceil_div(100)
}
