// The margin of a gap between two lines, and how many farms that takes.
import ../../../share/harvest { FarmYields }
import ./fits { against_average, min_span, span_of }

// The 95% margin of the gap between two varieties' lines. The plots grew side by side, so it's the
// scatter of their differences that matters. Where both failed, the difference is bound to be zero,
// and so says nothing of that scatter.
pub fn margin_between(farms: [FarmYields], leader: Size, rival: Size, average: Int) -> Int? {
  claim (result is none)
    == (farms.count(farm => farm.yields[leader] > 0 or farm.yields[rival] > 0) < 5
      or not can_spare_any(farms))

  differences = against_average(farms, farm => farm.yields[leader] - farm.yields[rival])
  measured = farms.count(farm => farm.yields[leader] > 0 or farm.yields[rival] > 0)
  if rests_on_one_farm(farms) { return none }
  differences.margin_at(F64(average), measured).map(whole_margin)
}

// Only a margin of nothing is rounded to zero. Two lines that all but meet can round to 1 kg/ha
// apart, which would be beyond it.
fn whole_margin(kg: F64) -> Int {
  if 0.0 < kg < 1.0 { 1 } else { kg.round().to_int() else panic("a margin is finite") }
}

// Whichever farm is left out, two of the rest have averages that differ by 0.1 t/ha.
pub spec fn can_spare_any(farms: [FarmYields]) -> Bool {
  every left_out in 0..farms.size {
    any a in 0..farms.size {
      any b in 0..farms.size {
        a != left_out and b != left_out and farms[a].average - farms[b].average >= 100
      }
    }
  }
}

// Whether leaving out some farm would leave no slope to fit.
pub fn rests_on_one_farm(farms: [FarmYields]) -> Bool {
  claim result == not can_spare_any(farms)

  span = span_of(farms) else return not farms.is_empty()
  not (has_two(farms, farm => farm.average >= span.poorest + min_span)
    and has_two(farms, farm => farm.average <= span.richest - min_span))
}

fn has_two(farms: [FarmYields], is_wanted: fn(FarmYields) -> Bool) -> Bool {
  farms.find_where(is_wanted) != farms.find_last_where(is_wanted)
}
