pub fn harvested(area: Area, weight: Weight) -> Outcome { :harvested(Harvest { area, weight }) }

// A plot of 200 m² that gave this yield in t/ha. One that gave 0 has failed.
pub fn plot_yielding(tonnes: Measure) -> Outcome {
  if tonnes == 0 { :failed(:flooding) } else { harvested(200, tonnes * 20) }
}

// Reads a farm's yields in t/ha, such as "12 0 -", where a dash is an unreported plot.
pub fn plots_yielding(yields: Str) -> List<Outcome> {
  yields.words().list().map(word => {
    if word == "-" { :missing } else { plot_yielding(Measure.read(word) else panic("not a yield")) }
  })
}

expect harvested(25, 50).per_hectare() == 20_000
expect harvested(30, 50).per_hectare() == 16_667
expect harvested(12.5, 0.75).per_hectare() == 600
expect harvested(10_000, 200_000).per_hectare() == max_yield

test "a failed plot counts as zero in its farm's average" {
  farm = farm_yields([harvested(25, 30), :failed(:drought), harvested(25, 15)])
  expect farm == FarmYields { yields: [12_000, 0, 6_000], average: 6_000 }
}

test "a farm where every plot failed is complete, with an average of zero" {
  expect farm_yields([:failed(:pests), :failed(:other)])
    == FarmYields { yields: [0, 0], average: 0 }
}

test "one unreported plot leaves its farm without an average" {
  var outcomes: List<Outcome> = [harvested(25, 30), :failed(:drought), harvested(25, 15)]
  outcomes[each(0..3)] = :missing
  expect farm_yields(outcomes) is none
}

test "a larger plot doesn't count for more" {
  expect farm_yields([harvested(10, 10), harvested(90, 270)])?.average == 20_000
}
