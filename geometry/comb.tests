const gappy = Comb { offset: 3, period: 10, width: 4 }

test "a tooth holds its start and not its end, on both sides of zero" {
  expect [2, 3, 6, 7].map(at => gappy.tooth_at(at)) == [none, some(0), some(0), none]
  expect [-8, -7, -4, -3].map(at => gappy.tooth_at(at)) == [none, some(-1), some(-1), none]
}

test "a border between teeth that touch goes to the later one" {
  tiling = Comb { offset: 0, period: 10, width: 10 }
  expect tiling.tooth_at(-10) == -1 and tiling.tooth_at(0) == 0 and tiling.tooth_at(9) == 0
}

test "a span meets the teeth that it shares a position with" {
  expect gappy.teeth_meeting(Span { start: -4, end: 14 }) == Span { start: -1, end: 2 }
  expect gappy.teeth_meeting(Span { start: -3, end: 13 }) == Span { start: 0, end: 1 }
  expect gappy.teeth_meeting(Span { start: 7, end: 13 }) == Span { start: 1, end: 1 }
}
