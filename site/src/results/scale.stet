// Where yields go on the chart. Places are percentages, so the chart fits any width and its text
// keeps its size.

// An axis in kg/ha.
pub data Axis { low: Int, high: Int } where low < high

// Returns an axis that has these values, with a little room around them that doesn't pass zero.
pub fn axis(least: Int, most: Int) -> Axis {
  require 0 <= least <= most
  claim result.low <= least and most < result.high

  room = max((most - least) / 25, 100)
  Axis { low: max(0, least - room), high: most + room }
}

const steps = [100, 200, 500, 1_000, 2_000, 5_000, 10_000, 20_000, 50_000]
const most_steps = 8

pub fn Axis.ticks(self) -> List<Int> {
  step = steps.first_where(it => @high - @low <= it * most_steps) else 100_000
  first = @low.ceil_div(step)
  List.filled_by(@high / step - first + 1, i => (first + i) * step)
}

pub fn Axis.from_left(self, kg: Int) -> F64 { 100.0 * F64(kg - @low) / F64(@high - @low) }
pub fn Axis.from_top(self, kg: Int) -> F64 { 100.0 - @from_left(kg) }

pub data Frame { x: Axis, y: Axis }

pub fn Frame.left(self, average: Int) -> Text { percent(@x.from_left(average)) }
pub fn Frame.top(self, kg: Int) -> Text { percent(@y.from_top(kg)) }

fn percent(place: F64) -> Text { "{place.to_fixed(2)}%" }

// Moves labels that would overlap, keeping them in order and above the bottom of the chart.
pub fn spread_out(tops: [F64], gap: F64) -> List<F64> {
  var placed = copy tops
  order = List.filled_by(tops.size, i => i).sorted_by(i => tops[i])
  for i in 1..order.size {
    placed[order[i]] = max(placed[order[i]], placed[order[i - 1]] + gap)
  }

  for i, label in order {
    placed[label] = min(placed[label], 100.0 - gap * F64(order.size - 1 - i))
  }

  placed
}

expect axis(4_000, 23_000).ticks() == [5_000, 10_000, 15_000, 20_000]
expect axis(12_040, 12_260).ticks() == [12_000, 12_100, 12_200, 12_300]
expect axis(0, 0).ticks() == [0, 100]
expect spread_out([50.0, 10.0, 48.0], 5.0) == [53.0, 10.0, 48.0]
expect spread_out([99.0, 100.0, 98.0], 5.0) == [95.0, 100.0, 90.0]
