// Stretches along the wall or up it, and the rectangles that they make.
import json { Json }

pub data Span { from: Int, to: Int }
pub Span is Json

pub fn Span.size(self) -> Int { @to - @from }

pub fn Span.middle(self) -> Int { (@from + @to) / 2 }

pub fn Span.ends(self) -> List<Int> { [@from, @to] }

pub fn Span.shifted(self, by: Int) -> Span { Span { from: @from + by, to: @to + by } }

// The clear distance between two spans, which is negative if they overlap.
pub fn Span.gap_to(self, other: Span) -> Int { max(other.from - @to, @from - other.to) }

pub fn Span.overlaps(self, other: Span) -> Bool { @from < other.to and other.from < @to }

pub fn Span.covers(self, other: Span) -> Bool { @from <= other.from and other.to <= @to }

// The part that two spans share, given that they overlap.
pub fn Span.within(self, other: Span) -> Span {
  Span { from: max(@from, other.from), to: min(@to, other.to) }
}

pub spec fn is_in_any(at: Int, spans: [Span]) -> Bool {
  any span in spans { span.from <= at < span.to }
}

// Each span ends before any later one begins, so no two touch.
pub spec fn are_in_order(spans: [Span]) -> Bool {
  every later in 0..spans.size {
    every earlier in 0..later { spans[earlier].to < spans[later].from }
  }
}

pub proof fn neighbors_give_order(spans: [Span]) {
  require every span in spans { span.from <= span.to }
  require every i in 1..spans.size { spans[i - 1].to < spans[i].from }
  claim are_in_order(spans)

  if spans.size > 0 { neighbors_give_order(spans[..spans.size - 1]) }
}

// What's left of this span once the gaps, which are inside it, have been taken out.
pub fn Span.without(self, gaps: [Span]) -> List<Span> {
  claim every at in @from..@to { is_in_any(at, result) != is_in_any(at, gaps) }

  // The parts come in order, and there's a whole gap between each and the next.
  claim if every gap in gaps { @from <= gap.from <= gap.to <= @to } {
    (every part in result { @from <= part.from < part.to <= @to }) and every i in 1..result.size {
      any gap in gaps { result[i - 1].to <= gap.from and gap.to <= result[i].from }
    }
  }

  var left = List<Span>(), from = @from
  sorted = gaps.sorted_by(gap => gap.from)
  for i, gap in sorted {
    invariant from >= @from and every done in 0..i { sorted[done].to <= from }
    invariant every at in @from..from { is_in_any(at, left) or is_in_any(at, sorted) }

    if from < gap.from { left.push(Span { from, to: gap.from }) }
    from = max(from, gap.to)
  }

  if from < @to { left.push(Span { from, to: @to }) }
  left
}

pub type Axis = across | up

// `across` is measured from the wall's left end, and `up` from its base.
pub data Rect { across: Span, up: Span }
pub Rect is Json

pub fn Rect.along(self, axis: Axis) -> Span {
  if axis is :across { @across } else { @up }
}

pub fn Rect.with_span(self, axis: Axis, span: Span) -> Rect {
  if axis is :across { Rect { ..self, across: span } } else { Rect { ..self, up: span } }
}

pub fn Rect.has_size_of(self, other: Rect) -> Bool {
  @across.size() == other.across.size() and @up.size() == other.up.size()
}

pub fn Rect.overlaps(self, other: Rect) -> Bool {
  @across.overlaps(other.across) and @up.overlaps(other.up)
}

pub fn Rect.within(self, other: Rect) -> Rect {
  Rect { across: @across.within(other.across), up: @up.within(other.up) }
}
