// Stretches of time, counted in whole seconds.
pub module

// Seconds since 1970 began in UTC, for the years 0 to 9999.
pub type Time = Int where -62_167_219_200 <= it <= 253_402_300_799

// A span includes its start and not its end, so two that only touch don't overlap.
pub data Span { start: Time, end: Time } where start < end

pub fn Span.seconds(self) -> Int { @end - @start }

pub fn Span.contains(self, other: Span) -> Bool { @start <= other.start and other.end <= @end }

pub fn Span.seconds_shared_with(self, other: Span) -> Int {
  max(min(@end, other.end) - max(@start, other.start), 0)
}

pub spec fn Span.covers(self, time: Int) -> Bool { @start <= time < @end }

pub spec fn Span.overlaps(self, other: Span) -> Bool { @start < other.end and other.start < @end }

pub spec fn Span.is_within(self, other: Span) -> Bool {
  other.start <= @start and @end <= other.end
}

pub spec fn Span.is_covered_by(self, others: [Span]) -> Bool {
  every time in @start..@end {
    any other in others { other.covers(time) }
  }
}

pub spec fn Span.has_edge(self, time: Int) -> Bool { @start == time or @end == time }

pub spec fn are_apart(spans: [Span]) -> Bool {
  every j in 0..spans.size {
    every i in 0..j { not spans[i].overlaps(spans[j]) }
  }
}

pub proof fn apart_in_any_order(spans: [Span], reordered: [Span]) {
  require is_permutation(spans, reordered)
  claim are_apart(spans) == are_apart(reordered)
}

// Each span ends before any later one starts.
pub spec fn are_in_order(spans: [Span]) -> Bool {
  every j in 0..spans.size {
    every i in 0..j { spans[i].end <= spans[j].start }
  }
}

// The pieces run from `start` to `end`, with no gap and no overlap.
pub spec fn fill(pieces: [Span], start: Int, end: Int) -> Bool {
  if pieces.size == 0 { return start == end }

  pieces[0].start == start
    and pieces[pieces.size - 1].end == end
    and are_in_order(pieces)
    and (every piece in pieces { start <= piece.start and piece.end <= end })
    and every i in 1..pieces.size { pieces[i - 1].end == pieces[i].start }
}

pub proof fn fill_joins(first: [Span], second: [Span], start: Int, middle: Int, end: Int) {
  require fill(first, start, middle), fill(second, middle, end)
  claim fill(first + second, start, end)
}

// Returns the earliest time that two of the spans cover.
internal fn first_overlap(spans: [Span]) -> Time? {
  claim (result is none) == are_apart(spans)

  sorted = spans.sorted_by(span => span.start)
  for i in 1..sorted.size {
    invariant are_in_order(sorted[..min(i, sorted.size)])

    if sorted[i].start < sorted[i - 1].end { return sorted[i].start }
  }

  none
}

// Returns the span's earliest time that none of the others covers. They may overlap each other.
internal fn Span.first_gap(self, others: [Span]) -> Time? {
  claim (result is none) == @is_covered_by(others)

  sorted = others.filter(other => @seconds_shared_with(other) > 0).sorted_by(other => other.start)
  var gap = @start
  for index, other in sorted {
    invariant @start <= gap and every done in sorted[..index] { done.end <= gap }
    invariant every time in @start..gap {
      any cover in others { cover.covers(time) }
    }

    if gap < other.start { break }
    gap = max(gap, other.end)
  }

  if gap < @end { gap } else { none }
}

// Returns the pieces in order. The times may be in any order, repeated or outside the span.
internal fn Span.cut_at(self, times: [Time]) -> List<Span> {
  claim result.sum(piece => piece.seconds()) == @seconds()
  claim fill(result, @start, @end)
  claim every piece in result {
    (piece.end == @end or times.has(piece.end))
      and every time in times { time <= piece.start or piece.end <= time }
  }

  var pieces = List<Span>(), start = @start
  cuts = times.sorted()
  for index, cut in cuts {
    invariant fill(pieces, @start, start) and start < @end
    invariant every time in cuts[..index] { time <= start or @end <= time }
    invariant every piece in pieces {
      times.has(piece.end) and every time in cuts { time <= piece.start or piece.end <= time }
    }

    if start < cut < @end {
      pieces.push(Span { start, end: cut })
      start = cut
    }
  }

  pieces.push(Span { start, end: @end })
  pieces
}

test "a span is cut once at each time inside it" {
  pieces = Span { start: 10, end: 20 }.cut_at([17, 20, 12, 5, 12, 10, 30])
  expect pieces.map(piece => (piece.start, piece.end)) == [(10, 12), (12, 17), (17, 20)]
}
