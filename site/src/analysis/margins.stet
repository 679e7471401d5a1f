// The margin of a gap between two lines, and how many farms that takes.
import ../../../share/harvest { FarmYields }
import ./fits { against_average, min_span, span_of }

// The 95% margin of the gap between two varieties' lines. The plots grew side by side, so it's the
// scatter of their differences that matters. Where both failed, the difference is bound to be zero,
// and so says nothing of that scatter.
pub fn margin_between(farms: [FarmYields], leader: Size, rival: Size, average: Int) -> Int? {
  claim (result is none)
    == (farms.count(farm => farm.yields[leader] > 0 or farm.yields[rival] > 0) < 5
      or not can_spare_any(farms))

  measured = farms.count(farm => farm.yields[leader] > 0 or farm.yields[rival] > 0)
  if not are_enough(farms, measured) { return none }
  differences = against_average(farms, farm => farm.yields[leader] - farm.yields[rival])
  whole_margin(differences.margin_at(F64(average), measured))
}

// Only a margin of nothing is rounded to zero. Two lines that all but meet can round to 1 kg/ha
// apart, which would be beyond it.
fn whole_margin(kg: F64) -> Int {
  if 0.0 < kg < 1.0 { 1 } else { kg.round().to_int() else panic("a margin is finite") }
}

// ## Enough farms

// With fewer farms than this, their scatter says too little to give a margin.
const min_farms = 5

// This alone says how many farms a margin takes. `measured` is how many of them count toward it.
fn are_enough(farms: [FarmYields], measured: Int) -> Bool {
  measured >= min_farms and not rests_on_one_farm(farms)
}

// Takes a lead's margin against each rival. If all the varieties tie there are no rivals, and so no
// margins to be missing, but it still takes enough farms to say that it's close.
pub fn can_judge_lead(farms: [FarmYields], margins: [Int?]) -> Bool {
  are_enough(farms, farms.size) and margins.all(margin => margin is not none)
}

// Whichever farm is left out, two of the rest have averages that differ by 0.1 t/ha.
pub spec fn can_spare_any(farms: [FarmYields]) -> Bool {
  every left_out in 0..farms.size {
    any a in 0..farms.size {
      any b in 0..farms.size {
        a != left_out and b != left_out and farms[a].average - farms[b].average >= 100
      }
    }
  }
}

// Whether leaving out some farm would leave no slope to fit. A slope survives any such loss if two
// farms are far enough from the poorest, and two from the richest.
fn rests_on_one_farm(farms: [FarmYields]) -> Bool {
  claim result == not can_spare_any(farms)

  span = span_of(farms) else return not farms.is_empty()
  farms.count(farm => farm.average >= span.poorest + min_span) < 2
    or farms.count(farm => farm.average <= span.richest - min_span) < 2
}
