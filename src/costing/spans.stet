// Stretches of time, counted in whole seconds.

// Seconds since 1970 began in UTC, for the years 0 to 9999.
pub type Time = Int where -62_167_219_200 <= it <= 253_402_300_799

// A span includes its start and not its end, so two that only touch don't overlap.
pub data Span { start: Time, end: Time } where start < end

pub fn Span.seconds(self) -> Int { @end - @start }

pub fn Span.contains(self, other: Span) -> Bool { @start <= other.start and other.end <= @end }

pub fn Span.seconds_shared_with(self, other: Span) -> Int {
  max(min(@end, other.end) - max(@start, other.start), 0)
}

// Returns the earliest time that two of the spans cover.
pub fn first_overlap(spans: [Span]) -> Time? {
  sorted = spans.sorted_by(span => span.start)
  for i in 1..sorted.size {
    if sorted[i].start < sorted[i - 1].end { return sorted[i].start }
  }

  none
}

// Returns the pieces in order. The times may be in any order, repeated or outside the span.
pub fn Span.cut_at(self, times: [Time]) -> List<Span> {
  claim result.sum(piece => piece.seconds()) == @seconds()

  var pieces = List<Span>(), start = @start
  for cut in times.sorted() {
    if start < cut < @end {
      pieces.push(Span { start, end: cut })
      start = cut
    }
  }

  pieces.push(Span { start, end: @end })
  pieces
}

test "a span is cut once at each time inside it" {
  pieces = Span { start: 10, end: 20 }.cut_at([17, 20, 12, 5, 12, 10, 30])
  expect pieces.map(piece => (piece.start, piece.end)) == [(10, 12), (12, 17), (17, 20)]
}
