// Sets of positions along a line, kept as lists of spans.

// The positions from start up to, but not including, end.
pub data Span { start: Int, end: Int }

// The Int that no span can hold, since a span leaves out its end.
pub const beyond = Int.max_value()

pub spec fn covers(spans: [Span], at: Int) -> Bool {
  any span in spans { span.start <= at < span.end }
}

pub spec fn Span.meets(self, other: Span) -> Bool { @start < other.end and other.start < @end }

// No span is empty, they're in order, and no two of them touch.
pub spec fn is_tidy(spans: [Span]) -> Bool {
  every i, span in spans {
    span.start < span.end and every j in 0..i { spans[j].end < span.start }
  }
}

// Returns all that the spans leave uncovered. They may overlap, and be in any order.
pub fn gaps(take spans: List<Span>) -> List<Span> {
  claim is_tidy(result)
  claim every at: Int {
    covers(result, at) == (at < beyond and not covers(old spans, at))
  }

  spans.sort_by_int(span => span.start)
  var found = List<Span>(), reached = Int.min_value()
  for i, span in spans {
    invariant is_tidy(found), every gap in found { gap.end < reached }
    invariant every at: Int {
      covers(found, at) == (at < reached and not covers(spans[..i], at))
    }

    invariant every j in 0..i { spans[j].end <= reached or spans[j].end <= spans[j].start }
    invariant every gap in found {
      every j in i..spans.size { gap.end <= spans[j].start }
    }

    if span.end <= span.start { continue }
    if reached < span.start { found.push(Span { start: reached, end: span.start }) }
    reached = max(reached, span.end)
  }

  if reached < beyond { found.push(Span { start: reached, end: beyond }) }
  found
}

// Returns what's covered by kept and not by dropped.
pub fn difference(take kept: List<Span>, take dropped: List<Span>) -> List<Span> {
  claim is_tidy(result)
  claim every at: Int {
    covers(result, at) == (covers(old kept, at) and not covers(old dropped, at))
  }

  gaps(gaps(kept) + dropped)
}

// Returns the first of some tidy spans that shares a position with another span.
pub fn first_meeting(spans: [Span], other: Span) -> Span? {
  proved require is_tidy(spans)

  claim (result is none) == every span in spans { not span.meets(other) }
  claim if result is some(found) {
    found.meets(other) and any span in spans { span == found }
  }

  first = try spans.get(spans.partition_point(span => span.end <= other.start))
  if first.start < other.end { first } else { none }
}

// Whether one of some tidy spans holds all of another span.
pub fn encloses(spans: [Span], inner: Span) -> Bool {
  proved require is_tidy(spans)

  claim result == any span in spans { span.start <= inner.start and inner.end <= span.end }
  claim if inner.start < inner.end {
    result == every at: Int {
      if inner.start <= at < inner.end { covers(spans, at) }
    }
  }

  prove every span in spans { not covers(spans, span.end) }
  prove covers(spans, inner.start) == any span in spans { span.start <= inner.start < span.end }
  first = spans.partition_point(span => span.end < inner.end)
  spans.get(first) is some(span) and span.start <= inner.start
}
