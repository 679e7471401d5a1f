// The varieties' fitted lines: where they cross, and which is highest. Everything is in whole
// kg/ha, so comparisons are exact. A variety is known by its line's position in the list.
part lines_proofs

import ../../../share/harvest { Yield }

// The averages of the poorest and the richest farm. No line says anything outside them.
pub data Span { poorest: Yield, richest: Yield } where poorest < richest

// A line that's fitted to failed plots can dip below zero. It would take millions of farms to fit
// one that ends outside this range.
pub type Height = Int where -1_000_000_000 <= it <= 1_000_000_000

pub data Line { at_poorest: Height, at_richest: Height }

pub fn Span.width(self) -> Int { @richest - @poorest }

// What the claims mean by a line's height. It's times the span's width, and so needs no rounding.
pub spec fn Line.exact_height(self, span: Span, average: Int) -> Int {
  @at_poorest * (span.richest - span.poorest)
    + (@at_richest - @at_poorest) * (average - span.poorest)
}

fn Line.scaled_height(self, span: Span, average: Int) -> Int {
  claim result == @exact_height(span, average)

  @at_poorest * (span.richest - average) + @at_richest * (average - span.poorest)
}

// The yield that the line gives for a farm with this average.
pub fn Line.height(self, span: Span, average: Int) -> Int {
  // It's to the nearest kg per hectare.
  spec width = span.richest - span.poorest
  claim -width <= 2 * (result * width - @exact_height(span, average)) <= width

  (@scaled_height(span, average) + span.width() / 2).floor_div(span.width())
}

// Returns the farm average at which two lines change places, rounded down.
pub fn crossing(a: Line, b: Line, span: Span) -> Int? {
  claim (result is not none)
    == ((a.at_poorest > b.at_poorest and a.at_richest < b.at_richest)
      or (a.at_poorest < b.at_poorest and a.at_richest > b.at_richest))
  claim if result is some(average) { span.poorest <= average < span.richest }

  // The line that starts higher isn't behind yet, and is 1 kg/ha further on.
  spec first = if a.at_poorest > b.at_poorest { a } else { b }
  spec second = if a.at_poorest > b.at_poorest { b } else { a }
  claim if result is some(average) {
    first.scaled_height(span, average) >= second.scaled_height(span, average)
      and first.scaled_height(span, average + 1) < second.scaled_height(span, average + 1)
  }

  (poor_gap, rich_gap) = (a.at_poorest - b.at_poorest, a.at_richest - b.at_richest)
  if not ((poor_gap > 0 and rich_gap < 0) or (poor_gap < 0 and rich_gap > 0)) { return none }
  span.poorest + span.width() * poor_gap.abs() / (poor_gap.abs() + rich_gap.abs())
}

// Whether two lines meet at this height or above. `first` starts higher, and ends lower.
spec fn meet_at_or_above(first: Line, second: Line, height: Int) -> Bool {
  (poor_gap, rich_gap) =
    (first.at_poorest - second.at_poorest, second.at_richest - first.at_richest)
  first.at_poorest * rich_gap + first.at_richest * poor_gap >= height * (poor_gap + rich_gap)
}

// Lines that meet right at zero may seem to meet a little below it, since their ends are rounded.
// This allows for that, though never by enough to show in a figure.
fn meet_from_zero_up(first: Line, second: Line) -> Bool {
  proved require first.at_poorest > second.at_poorest and first.at_richest < second.at_richest
  claim if meet_at_or_above(first, second, 0) { result }
  claim if result { meet_at_or_above(first, second, -49) }

  // They meet at scaled_height / scale. The ends' rounding can move that by rounding / scale.
  scaled_height = first.at_poorest * second.at_richest - first.at_richest * second.at_poorest
  scale = first.at_poorest - second.at_poorest + second.at_richest - first.at_richest
  rounding = (first.ends_size() + second.ends_size()) / 2 + 1
  scaled_height >= -min(rounding, 49 * scale)
}

fn Line.ends_size(self) -> Int { @at_poorest.abs() + @at_richest.abs() }

// Whether any two lines change places, even below zero.
pub fn any_change_places(lines: [Line], span: Span) -> Bool {
  claim result == any a in lines {
    any b in lines { a.at_poorest > b.at_poorest and a.at_richest < b.at_richest }
  }

  lines.any(a => lines.any(b => crossing(a, b, span) is not none))
}

pub spec fn is_highest(lines: [Line], span: Span, variety: Int, average: Int) -> Bool {
  every other in lines {
    other.exact_height(span, average) <= lines[variety].exact_height(span, average)
  }
}

// Whether `named` has every variety whose line is highest at this farm average, and no other.
pub spec fn are_leaders(named: [Size], lines: [Line], span: Span, average: Int) -> Bool {
  (every variety in named { variety < lines.size }) and every variety in 0..lines.size {
    named.has(variety) == is_highest(lines, span, variety, average)
  }
}

// The varieties whose lines are highest at this farm average.
pub fn leaders_at(lines: [Line], span: Span, average: Int) -> List<Size> {
  claim are_leaders(result, lines, span, average)
  claim every i in 1..result.size { result[i - 1] < result[i] }

  var leaders = List<Size>()
  for i, line in lines {
    height = line.scaled_height(span, average)
    if lines.all(other => other.scaled_height(span, average) <= height) { leaders.push(i) }
  }

  leaders
}

// The varieties from the highest line at this farm average to the lowest. Two lines that round to
// the same figure are still put in their true order.
pub fn ranking(lines: [Line], span: Span, average: Int) -> List<Size> {
  claim result.size == lines.size
  claim every variety in 0..lines.size { result.has(variety) }
  claim every variety in result { variety < lines.size }
  claim every i in 1..result.size {
    lines[result[i - 1]].exact_height(span, average) >= lines[result[i]].exact_height(span, average)
  }

  // Whoever is at the top is a leader.
  claim if result.first() is some(top) { is_highest(lines, span, top, average) }

  heights = lines.map(line => line.scaled_height(span, average))
  List.filled_by(lines.size, i => Size(i)).sorted_by(i => -heights[i])
}

// `on_poorer` is ahead of `on_richer` on farms whose average is below this one.
pub data Crossing { average: Int, on_poorer: Size, on_richer: Size }

spec fn must_be_listed(first: Line, second: Line) -> Bool {
  first.at_poorest > second.at_poorest
    and first.at_richest < second.at_richest
    and meet_at_or_above(first, second, 0)
}

// Every pair of lines that change places at zero or above, from the poorest farm to the richest.
pub fn crossings(lines: [Line], span: Span) -> List<Crossing> {
  claim every it in result {
    it.on_poorer < lines.size
      and it.on_richer < lines.size
      and lines[it.on_poorer].at_poorest > lines[it.on_richer].at_poorest
      and crossing(lines[it.on_poorer], lines[it.on_richer], span) == it.average
  }

  claim every a in 0..lines.size {
    every b in 0..lines.size {
      if must_be_listed(lines[a], lines[b]) {
        any it in result { it.on_poorer == a and it.on_richer == b }
      }
    }
  }

  // No crossing is listed where the lines' figures would read "below 0".
  claim every it in result {
    meet_at_or_above(lines[it.on_poorer], lines[it.on_richer], -49)
  }

  claim result.all_distinct(it => (it.on_poorer, it.on_richer))
  claim every i in 1..result.size { result[i - 1].average <= result[i].average }

  var found = List<Crossing>()
  for on_poorer, first in lines {
    invariant found.all_distinct(it => (it.on_poorer, it.on_richer))
    invariant every it in found { it.on_poorer < on_poorer }

    for on_richer, second in lines {
      invariant found.all_distinct(it => (it.on_poorer, it.on_richer))
      invariant every it in found {
        it.on_poorer < on_poorer or (it.on_poorer == on_poorer and it.on_richer < on_richer)
      }

      invariant every b in 0..on_richer {
        if must_be_listed(first, lines[b]) {
          any it in found { it.on_poorer == on_poorer and it.on_richer == b }
        }
      }

      if first.at_poorest <= second.at_poorest { continue }
      average = crossing(first, second, span) else continue
      if not meet_from_zero_up(first, second) { continue }
      found.push(Crossing { average, on_poorer, on_richer })
    }
  }

  found.sorted_by(it => it.average)
}

// A range of farm averages with the same leaders, which includes both its ends. Lines that meet
// at just one average tie there, so that's a stretch of its own.
pub data Stretch { from: Int, to: Int, leaders: List<Size> }

pub spec fn Stretch.is_true_of(self, lines: [Line], span: Span) -> Bool {
  @from <= @to and every average in @from..=@to { are_leaders(@leaders, lines, span, average) }
}

// Divides the span by who leads.
pub fn stretches(lines: [Line], span: Span) -> List<Stretch> {
  claim every stretch in result { stretch.is_true_of(lines, span) }

  // Each farm average is in just one stretch, and a stretch ends only where the leaders change.
  claim result.first()?.from == span.poorest and result.last()?.to == span.richest
  claim every i in 1..result.size {
    result[i].from == result[i - 1].to + 1 and result[i].leaders != result[i - 1].leaders
  }

  var found = List<Stretch>(), from: Int = span.poorest
  while from <= span.richest {
    stretch = stretch_from(lines, span, from)
    from = stretch.to + 1
    found.push(stretch)
  }

  found
}

// Leaders that have lost the lead never regain it, so a binary search finds where it ends.
fn stretch_from(lines: [Line], span: Span, from: Int) -> Stretch {
  require span.poorest <= from <= span.richest
  claim result.from == from and result.to <= span.richest and result.is_true_of(lines, span)
  claim result.leaders == leaders_at(lines, span, from)
  claim result.to == span.richest or leaders_at(lines, span, result.to + 1) != result.leaders

  leaders = leaders_at(lines, span, from)
  var to = from, beyond: Int = span.richest + 1
  while to + 1 < beyond {
    invariant from <= to < beyond <= span.richest + 1 and leaders_at(lines, span, to) == leaders
    invariant beyond > span.richest or leaders_at(lines, span, beyond) != leaders

    middle = (to + beyond) / 2
    if leaders_at(lines, span, middle) == leaders { to = middle } else { beyond = middle }
  }

  prove every average in from..=to { are_leaders(leaders, lines, span, average) } by {
    leaders_last(leaders, lines, span, from, average, to)
  }

  Stretch { from, to, leaders }
}
