// Finds the places near an opening where its edges would meet the bond, in one direction at a time.
// It turns edges into marks and back, and leaves the search itself to search.stet.
import ./grid { Grid, Mark }
import ./length { Units }
import ./search { Search, search_for }
import ./setting_out { between_marks, grid_for, marks_of }
import ./shifts { reach }
import ./span { Axis, Rect, Span }
import ./wall { Wall }
import ./width_limit { WidthLimit }

// Which of an opening's two edges move. The near one is the left jamb or the sill.
pub type Grip = both | near | far | neither

pub fn Grip.shift(self, span: Span, by: Int) -> Span {
  match self {
    :both => span.shifted(by)
    :near => Span { ..span, from: span.from + by }
    :far => Span { ..span, to: span.to + by }
    :neither => span
  }
}

// The bond as it's set out for the openings that are staying where they are.
pub type Snapper {
  wall: Wall,
  axis: Axis,
  other_marks: List<Mark>,
  grid: Grid,
  search: Search,
  precision: Int,
}

pub fn Snapper.new(wall: Wall, axis: Axis, others: [Rect], units: Units) -> Snapper {
  other_marks = others.flat_map(rect => marks_of(wall, axis, rect))
  grid = grid_for(wall, axis, other_marks)
  search = search_for(grid.spacing)
  Snapper { wall, axis, other_marks, grid, search, precision: units.tape / 2 }
}

fn Snapper.marks(self, span: Span) -> List<Int> { between_marks(@wall, @axis, span).ends() }

// Whether the opening can stay as it is without spoiling any other.
pub fn Snapper.accepts(self, rect: Rect) -> Bool {
  @search.can_meet(@grid, @marks(rect.along(@axis)))
}

// Whether it's at a place to snap to, or else has both its edges in line with other openings'.
pub fn Snapper.holds(self, rect: Rect) -> Bool { @search.holds(@grid, @marks(rect.along(@axis))) }

// How many broken bays the opening would add in a place that works.
pub fn Snapper.breaks_at(self, span: Span) -> Int? { @search.breaks_added(@grid, @marks(span)) }

// Whether there's a side on which neither place needs a break.
pub fn Snapper.suit_same_side(self, a: Span, b: Span) -> Bool {
  @search.suit_same_side(@grid, @marks(a), @marks(b))
}

// The places that work if the gripped edges move together, with the nearest first. There's one to
// each step of the bond, and it's the one that keeps the joints most even.
pub fn Snapper.places(self, rect: Rect, grip: Grip) -> List<Span> {
  span = rect.along(@axis)
  Span { from: near, to: far } = between_marks(@wall, @axis, span)
  (moving, still): (List<Int>, List<Int>) = match grip {
    :both => ([near, far], [])
    :near => ([near], [far])
    :far => ([far], [near])
    :neither => return [span]
  }

  shifts = if still.is_empty() {
    @search.working_shifts(@grid, moving, @precision)
  } else {
    @search.working_shifts(@grid_with(still), moving, @precision)
  }

  var places = List<Span>()
  for shift in shifts.sorted_by(shift => shift.abs()) {
    if not places.has(grip.shift(span, shift)) { places.push(grip.shift(span, shift)) }
  }

  places
}

// The places nearby where one of its edges would be in line with another opening's. With broken
// bond that saves a bay, even if neither side is clear.
pub fn Snapper.places_in_line(self, rect: Rect) -> List<Span> {
  span = rect.along(@axis)
  @marks(span)
    .flat_map(at => @grid.stations.map(station => station.at - at))
    .filter(shift => shift.abs() <= reach * @grid.spacing.step)
    .map(shift => span.shifted(shift))
    .filter(place => @search.can_meet(@grid, @marks(place)))
}

// The places that work if the size may change too. Each has the nearest size that works there,
// of those that need the fewest breaks. A `limit` is only given along the wall.
pub fn Snapper.resized_places(self, rect: Rect, limit: WidthLimit? = none) -> List<Span> {
  span = rect.along(@axis)
  @search.working_shifts(@grid, [span.from], @precision).filter_map(shift => {
    @places(rect.with_span(@axis, span.shifted(shift)), :far)
      .filter(place => limit?.allows(place.size()) else true)
      .min_by(place => @breaks_at(place) else Int.max_value())
  })
}

// An edge of this opening that stays still gives way to the other openings.
fn Snapper.grid_with(self, still: [Int]) -> Grid {
  kept = @search.marks_to_keep(@grid, @other_marks)
  grid_for(@wall, @axis, kept + still.map(at => Mark { at, weight: 1 }))
}
