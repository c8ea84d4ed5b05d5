// How far a width may stray. One press of Fit keeps within this, and suggestions that do come
// first.
import ./wall { Opening, Wall }

pub data WidthLimit { least: Int, most: Int }

// The widths that are within half a brick of the opening's own.
pub fn WidthLimit.new(wall: Wall, opening: Opening) -> WidthLimit {
  (width, half) = (opening.rect.across.size(), wall.brick.length / 2)
  WidthLimit { least: width - half, most: width + half }
}

pub fn WidthLimit.allows(self, width: Int) -> Bool { @least <= width <= @most }
