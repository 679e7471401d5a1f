// The varieties' fitted lines: where they cross, and which is highest. Everything is in whole
// kg/ha, so comparisons are exact. A variety is known by its line's position in the list.
import ../../../share/harvest { Yield }

// The averages of the poorest and the richest farm. No line says anything outside them.
pub data Span { poorest: Yield, richest: Yield } where poorest < richest

// A line that's fitted to failed plots can dip below zero. It would take millions of farms to fit
// one that ends outside this range.
pub type Height = Int where -1_000_000_000 <= it <= 1_000_000_000

pub data Line { at_poorest: Height, at_richest: Height }

pub fn Span.width(self) -> Int { @richest - @poorest }

// The line's height times the span's width, which needs no rounding.
fn Line.scaled_height(self, span: Span, average: Int) -> Int {
  claim result
    == @at_poorest * span.width() + (@at_richest - @at_poorest) * (average - span.poorest)

  @at_poorest * (span.richest - average) + @at_richest * (average - span.poorest)
}

// The yield that the line gives for a farm with this average.
pub fn Line.height(self, span: Span, average: Int) -> Int {
  (@scaled_height(span, average) + span.width() / 2).floor_div(span.width())
}

// Returns the farm average at which two lines change places, rounded down.
pub fn crossing(a: Line, b: Line, span: Span) -> Int? {
  claim (result is not none)
    == ((a.at_poorest > b.at_poorest and a.at_richest < b.at_richest)
      or (a.at_poorest < b.at_poorest and a.at_richest > b.at_richest))
  claim if result is some(average) { span.poorest <= average < span.richest }

  // The line that starts higher isn't behind yet, and is 1 kg/ha further on.
  spec first = if a.at_poorest > b.at_poorest { a } else { b }
  spec second = if a.at_poorest > b.at_poorest { b } else { a }
  claim if result is some(average) {
    first.scaled_height(span, average) >= second.scaled_height(span, average)
      and first.scaled_height(span, average + 1) < second.scaled_height(span, average + 1)
  }

  (poor_gap, rich_gap) = (a.at_poorest - b.at_poorest, a.at_richest - b.at_richest)
  if not ((poor_gap > 0 and rich_gap < 0) or (poor_gap < 0 and rich_gap > 0)) { return none }
  span.poorest + span.width() * poor_gap.abs() / (poor_gap.abs() + rich_gap.abs())
}

// The varieties whose lines are highest at this farm average.
pub fn leaders_at(lines: [Line], span: Span, average: Int) -> List<Size> {
  claim every i in 0..lines.size {
    result.has(i) == every other in lines {
      other.scaled_height(span, average) <= lines[i].scaled_height(span, average)
    }
  }

  var leaders = List<Size>()
  for i, line in lines {
    height = line.scaled_height(span, average)
    if lines.all(other => other.scaled_height(span, average) <= height) { leaders.push(i) }
  }

  leaders
}

// `on_poorer` is ahead of `on_richer` on farms whose average is below this one.
pub data Crossing { average: Int, on_poorer: Size, on_richer: Size }

// Every pair of lines that change places, from the poorest farm to the richest.
pub fn crossings(lines: [Line], span: Span) -> List<Crossing> {
  var found = List<Crossing>()
  for on_poorer, first in lines {
    for on_richer, second in lines {
      if first.at_poorest <= second.at_poorest { continue }
      average = crossing(first, second, span) else continue
      found.push(Crossing { average, on_poorer, on_richer })
    }
  }

  found.sorted_by(it => it.average)
}

// A range of farm averages with the same leader. There are several only if their lines coincide.
pub data Stretch { from: Int, to: Int, leaders: List<Size> }

// Divides the span by who leads.
pub fn stretches(lines: [Line], span: Span) -> List<Stretch> {
  var found = List<Stretch>()
  ends = piece_ends(lines, span)
  for i in 1..ends.size {
    (from, to) = (ends[i - 1], ends[i])
    leaders = leaders_at(lines, span, (from + to) / 2)
    if found.last()?.leaders == leaders {
      found[found.size - 1].to = to
    } else {
      found.push(Stretch { from, to, leaders })
    }
  }

  found
}

// The order of the lines changes only at a crossing. Those that rounding alone could have set apart
// count as one, so that the middle of each piece is clear of them.
fn piece_ends(lines: [Line], span: Span) -> List<Int> {
  var ends: List<Int> = [span.poorest]
  for Crossing { average, .. } in crossings(lines, span) {
    if ends[ends.size - 1] + 2 < average < span.richest - 2 { ends.push(average) }
  }

  ends.push(span.richest)
  ends
}
