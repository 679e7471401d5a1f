// What became of a plot, and the yields that follow from that.

// The best farm crops come to about half of this, so any more is a slip, such as grams for kg.
pub const max_yield = 200_000

// Fresh roots, in kg per hectare.
pub type Yield = Int where 0 <= it <= max_yield

pub type Measure = Decimal(2)
pub type Area = Measure where 1 <= it <= 10_000, "Enter an area from 1 to 10,000 m²."

pub type Weight = Measure
  where 0 < it <= 200_000, "Enter the roots' weight in kg. If there were none, choose Failed."

const square_meters_per_hectare = 10_000

pub data Harvest { area: Area, weight: Weight }
  where weight.units * square_meters_per_hectare <= area.units * max_yield,
    "That's over 200 t/ha. Check that the area is in m² and the weight is in kg."

pub table Cause | label: Str {
  drought       | "Drought"
  flooding      | "Flooding"
  disease       | "Disease or rot"
  pests         | "Pests"
  no_sprouting  | "Didn't sprout"
  other         | "Another cause"
}

pub type Outcome = missing | harvested(Harvest) | failed(Cause)

pub type Note = Text where it.char_count() <= 300, "Keep the note to 300 characters."

// All that an officer says about a plot.
pub data Finding { outcome: Outcome = :missing, note: Note = "" }

pub fn Harvest.per_hectare(self) -> Yield {
  // It's the weight over the area, to within half a kg per hectare.
  spec error = result * @area.units - @weight.units * 10_000
  claim -@area.units <= 2 * error <= @area.units

  (@weight.units * square_meters_per_hectare + @area.units / 2) / @area.units
}

pub fn Outcome.per_hectare(self) -> Yield? {
  claim (result is none) == (self is :missing)
  claim if self is :failed(_) { result == 0 }
  claim if self is :harvested(harvest) { result == harvest.per_hectare() }

  match self {
    :missing => none
    :harvested(harvest) => harvest.per_hectare()
    :failed(_) => 0
  }
}

// A farm as the chart has it. There's a yield for each variety, in the trial's order.
pub data FarmYields { yields: List<Yield>, average: Yield }

// Takes the outcome of each of a farm's plots, and returns none unless they've all been reported.
pub fn farm_yields(outcomes: [Outcome]) -> FarmYields? {
  claim (result is none) == (outcomes.is_empty() or outcomes.any(outcome => outcome is :missing))

  // No plot is left out, made up or credited to another variety.
  claim if result is some(farm) {
    farm.yields.size == outcomes.size
      and farm.average == average(farm.yields)
      and every i in 0..outcomes.size { outcomes[i].per_hectare() == farm.yields[i] }
  }

  if outcomes.is_empty() { return none }
  var yields = List<Yield>()
  for outcome in outcomes { yields.push(try outcome.per_hectare()) }
  FarmYields { average: average(yields), yields }
}

pub fn average(yields: [Yield]) -> Yield {
  require not yields.is_empty()

  // Every yield counts equally, including the zeros, and the mean is to the nearest kg per hectare.
  spec error = result * yields.size - yields.sum(it => Int(it))
  claim -yields.size <= 2 * error <= yields.size

  (yields.sum(it => Int(it)) + yields.size / 2) / yields.size
}

pub fn are_all_reported(outcomes: [Outcome]) -> Bool {
  claim result == (farm_yields(outcomes) is not none)

  not outcomes.is_empty() and not outcomes.any(outcome => outcome is :missing)
}

// "Complete" always means that a farm is in the chart: it's fully reported, and isn't set aside.
pub table Progress | label: Str {
  not_started      | "Not started"
  under_way        | "Part reported"
  complete         | "Complete"
  set_aside        | "Set aside"
}

pub fn progress(outcomes: [Outcome], is_set_aside: Bool) -> Progress {
  // A farm is called complete exactly when it's in the chart.
  claim (result is :complete) == (farm_yields(outcomes) is not none and not is_set_aside)
  claim (result is :set_aside) == is_set_aside

  if is_set_aside { return :set_aside }
  if outcomes.all(outcome => outcome is :missing) { return :not_started }
  if are_all_reported(outcomes) { :complete } else { :under_way }
}
