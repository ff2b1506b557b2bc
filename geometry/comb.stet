// Evenly spaced spans along one axis. Lines, points and frames are all made from these.

import ./spans { Span, is_tidy }

pub const max_period = 1 << 60

// The distance from the start of one tooth to the start of the next.
pub type Period = Int where 1 <= it <= max_period

// Tooth number 0 starts at offset, and the teeth go on for ever in both directions.
pub data Comb { offset: Int, period: Period, width: Period }
  where 0 <= offset < period and width <= period

pub spec fn Comb.start(self, tooth: Int) -> Int { @offset + tooth * @period }

pub spec fn Comb.holds(self, tooth: Int, at: Int) -> Bool {
  @offset + tooth * @period <= at < @offset + tooth * @period + @width
}

pub spec fn Comb.has(self, at: Int) -> Bool {
  any tooth: Int { @holds(tooth, at) }
}

pub fn Comb.tooth(self, tooth: Int) -> Span {
  claim every at: Int { (result.start <= at < result.end) == @holds(tooth, at) }

  start = @offset + tooth * @period
  Span { start, end: start + @width }
}

// Returns the number of the tooth that holds a position, or none if it's between teeth.
pub fn Comb.tooth_at(self, at: Int) -> Int? {
  claim every tooth: Int { (result == tooth) == @holds(tooth, at) }
  claim if @width == @period { result is not none }

  tooth = (at - @offset).floor_div(@period)
  if at < @tooth(tooth).end { tooth } else { none }
}

// Returns the numbers of the teeth that share a position with a span.
pub fn Comb.teeth_meeting(self, span: Span) -> Span {
  require span.start < span.end

  claim every tooth: Int {
    (result.start <= tooth < result.end) == @meets(tooth, span.start, span.end)
  }

  Span {
    start: (span.start - @offset - @width).floor_div(@period) + 1,
    end: (span.end - 1 - @offset).floor_div(@period) + 1,
  }
}

// The same for several spans, in order. A tooth that meets more than one is listed once.
pub fn Comb.teeth_meeting_any(self, spans: [Span]) -> List<Int> {
  proved require is_tidy(spans)

  claim result.strictly_sorted((a, b) => a < b)
  claim every tooth: Int { result.has(tooth) == @meets_any(tooth, spans) }

  var found = List<Int>(), next = Int.min_value()
  for i, span in spans {
    invariant found.strictly_sorted((a, b) => a < b), every tooth in found { tooth < next }
    invariant if i == 0 {
      next == Int.min_value()
    } else {
      @start(next - 1) < spans[i - 1].end <= @start(next)
    }

    teeth = @teeth_meeting(span)
    prove every tooth in teeth.start..next {
      i > 0 and @meets(tooth, spans[i - 1].start, spans[i - 1].end)
    }

    for tooth in max(teeth.start, next)..teeth.end {
      invariant found.strictly_sorted((a, b) => a < b), every each in found { each < tooth }
      invariant every each: Int {
        found.has(each) == (@meets_any(each, spans[..i]) or teeth.start <= each < tooth)
      }

      found.push(tooth)
    }

    next = teeth.end
  }

  found
}

pub spec fn Comb.meets_any(self, tooth: Int, spans: [Span]) -> Bool {
  any span in spans { @meets(tooth, span.start, span.end) }
}

pub spec fn Comb.meets(self, tooth: Int, start: Int, end: Int) -> Bool {
  @offset + tooth * @period < end and start < @offset + tooth * @period + @width
}
