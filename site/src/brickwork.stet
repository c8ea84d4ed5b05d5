// Draws bricks, and the flags on straight joints.
import ./paper { Paper, outlines }
import ./pieces { Cut, Piece, pile }
import ./span { Rect, Span }
import ./survey { Survey }

const shades = 5

// No two bricks come out of the kiln alike. The shade goes by a brick's rough place, so that it
// doesn't flicker as the joints stretch.
fn shade_of(piece: Piece, brick_length: Int) -> Int {
  column = piece.rect.across.middle() * 3 / brick_length
  row = piece.rect.up.middle() / piece.rect.up.size()
  seed = (column * 7919 + row * 104_729) % 65_521
  seed * seed % 65_521 % shades
}

// `area` is filled with mortar, which shows between the bricks.
pub view Bricks(pieces: [Piece], area: [Rect], brick_length: Int, paper: Paper) {
  <g class="bricks" transform={paper.transform()}>
    <path class="mortar" d={outlines(area)}/>
    for cut in Cut.all {
      bricks = pile(pieces, cut)
      for shade in 0..shades {
        rects = bricks.filter(piece => shade_of(piece, brick_length) == shade).map(it => it.rect)
        if not rects.is_empty() {
          <path class="brick shade-{shade}" data-cut={cut.name} d={outlines(rects)}/>
        }
      }
    }
  </g>
}

// A flag runs through both rows, so the flags on one long straight joint join up.
pub view Flags(survey: Survey, paper: Paper) {
  live rects = survey.straight_joints.map(found => Rect {
    across: Span {
      from: min(found.lower.from, found.upper.from),
      to: max(found.lower.to, found.upper.to),
    },
    up: Span {
      from: survey.layout.rows[found.row - 1].band.middle(),
      to: survey.layout.rows[found.row].band.middle(),
    },
  })

  <path class="flags" transform={paper.transform()} d={outlines(@rects)}/>
}
