const span = Span { poorest: 10_000, richest: 30_000 }

fn line(at_poorest: Int, at_richest: Int) -> Line { Line { at_poorest, at_richest } }

expect line(4_000, 44_000).height(span, 15_000) == 14_000
expect line(-2_000, 18_000).height(span, 10_500) == -1_500

test "lines that only touch at an end, or never meet, don't cross" {
  other =
    each(line(10_000, 35_000), line(5_000, 30_000), line(11_000, 31_000), line(10_000, 30_000))
  expect crossing(line(10_000, 30_000), other, span) is none
}

test "lines cross if they meet at zero, and not if they meet a few kg/ha below it" {
  (meeting, tilt) = (each(-5, 0, 5), each(-1, 1))
  lines = [1_000, 3_000].map(rise => line(meeting - tilt * rise, meeting + tilt * 2 * rise))
  expect crossings(lines, span).size == if meeting < 0 { 0 } else { 1 }
  expect any_change_places(lines, span)
}

test "a variety can lead in the middle, and a crossing below the leader changes nothing" {
  lines = [line(4_000, 44_000), line(16_000, 20_000), line(14_000, 34_000), line(6_000, 30_000)]
  expect crossings(lines, span) == [
    Crossing { average: 12_500, on_poorer: 1, on_richer: 2 },
    Crossing { average: 12_500, on_poorer: 3, on_richer: 0 },
    Crossing { average: 16_666, on_poorer: 1, on_richer: 0 },
    Crossing { average: 20_000, on_poorer: 1, on_richer: 3 },
    Crossing { average: 20_000, on_poorer: 2, on_richer: 0 },
  ]
  expect stretches(lines, span) == [
    Stretch { from: 10_000, to: 12_499, leaders: [1] },
    Stretch { from: 12_500, to: 12_500, leaders: [1, 2] },
    Stretch { from: 12_501, to: 19_999, leaders: [2] },
    Stretch { from: 20_000, to: 20_000, leaders: [0, 2] },
    Stretch { from: 20_001, to: 30_000, leaders: [0] },
  ]
}

test "varieties with the same line lead together" {
  lines = [line(12_000, 32_000), line(6_000, 26_000), line(12_000, 32_000)]
  expect stretches(lines, span) == [Stretch { from: 10_000, to: 30_000, leaders: [0, 2] }]
}

test "a line that only reaches the point where two others cross ties with them there" {
  lines = [line(15_000, 25_000), line(10_000, 30_000), line(5_000, 35_000)]
  expect stretches(lines, span).map(it => it.leaders) == [[0], [0, 1, 2], [2]]
}

test "a line that's highest at the poorest farm alone still leads there" {
  expect stretches([line(9_999, 50_000), line(10_000, 10_000)], span) == [
    Stretch { from: 10_000, to: 10_000, leaders: [1] },
    Stretch { from: 10_001, to: 30_000, leaders: [0] },
  ]
}

test "the ranking puts the higher of two lines first, even if both round to the same figure" {
  lines = [line(10_000, 30_000), line(9_000, 20_000), line(10_000, 30_001)]
  expect lines[0].height(span, 11_000) == lines[2].height(span, 11_000)
  expect ranking(lines, span, 11_000) == [2, 0, 1]
}

test "the stretches cover the span, and agree with comparing the lines at every point" (
  first: (i8, i8),
  others: List<(i8, i8)>,
) {
  lines = ([first] + others[..min(others.size, 7)]).map(((poor, rich)) => line(poor, rich))
  narrow = Span { poorest: 50, richest: 250 }
  found = stretches(lines, narrow)
  expect found[0].from == 50 and found[found.size - 1].to == 250
  for i in 1..found.size {
    expect found[i].from == found[i - 1].to + 1 and found[i].leaders != found[i - 1].leaders
  }

  for stretch in found {
    for average in stretch.from..=stretch.to {
      heights =
        lines.map(it => it.at_poorest * 200 + (it.at_richest - it.at_poorest) * (average - 50))
      expect stretch.leaders.size == heights.count(height => height == heights.max())
      expect stretch.leaders.all(leader => heights[leader] == heights.max())
    }
  }
}
