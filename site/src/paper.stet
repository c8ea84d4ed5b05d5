// Where things go on a drawing, whose own units are a thousandth of its width.
import ./length { Units, mm, round_to }
import ./span { Rect, Span }
import ./wall { Wall }

pub const paper_width = 1000.0

// `left` and `base` are where the wall's bottom left corner is drawn.
pub data Paper { scale: F64, left: F64, base: F64 }

pub data Frame { x: F64, y: F64, width: F64, height: F64 }

// Fits the elevation in, with room for its dimensions at the left and below, and for the zoom
// buttons at the right. A height in inches can be as long as 10' 10 15/16".
pub fn elevation_paper(wall: Wall, units: Units) -> Paper {
  margin = if units is :metric { 72.0 } else { 100.0 }
  room = paper_width - margin - 52.0
  scale = min(room / F64(wall.length), 430.0 / F64(wall.height))
  Paper {
    scale,
    left: margin + (room - scale * F64(wall.length)) / 2.0,
    base: 26.0 + max(scale * F64(wall.height), 200.0),
  }
}

pub fn Paper.x(self, across: Int) -> F64 { @left + @size(across) }

pub fn Paper.y(self, up: Int) -> F64 { @base - @size(up) }

pub fn Paper.size(self, length: Int) -> F64 { @scale * F64(length) }

pub fn Paper.frame(self, rect: Rect) -> Frame {
  Frame {
    x: @x(rect.across.from),
    y: @y(rect.up.to),
    width: @size(rect.across.size()),
    height: @size(rect.up.size()),
  }
}

// A wall has thousands of bricks, so they're drawn many to a path. A path is written in tenths of a
// millimeter from the wall's corner, and this transform puts it on the paper.
const path_unit = mm / 10

pub fn Paper.transform(self) -> Text {
  "translate({@left} {@base}) scale({@size(path_unit)} {-@size(path_unit)})"
}

pub fn outlines(rects: [Rect]) -> Text {
  var path = ""
  for rect in rects {
    ((left, right), (bottom, top)) = (in_path_units(rect.across), in_path_units(rect.up))
    path.add("M{left} {bottom}H{right}V{top}H{left}Z")
  }

  path
}

fn in_path_units(span: Span) -> (Int, Int) {
  (round_to(span.from, path_unit) / path_unit, round_to(span.to, path_unit) / path_unit)
}
