// Which harvests are worth a second look.
import ./harvest { Harvest, Outcome }

// Few farms yield more than this, in kg/ha.
const unusual_yield = 60_000

pub type Oddity = unusually_high | far_above_the_rest | far_below_the_rest

// Rounded yields could make 30 kg seem over three times 10 kg from the same area.
fn is_over_thrice(a: Harvest, b: Harvest) -> Bool {
  a.weight.units * b.area.units > 3 * b.weight.units * a.area.units
}

// Whether the plot at `position` is odd among its farm's, in the words of NOTES.md.
pub spec fn is_odd(outcomes: [Outcome], position: Int) -> Bool {
  :harvested(own) = outcomes[position] else return false
  has_other = any i in 0..outcomes.size { i != position and outcomes[i] is :harvested(_) }
  is_far_above = every i in 0..outcomes.size {
    if i != position and outcomes[i] is :harvested(other) {
      own.weight.units * other.area.units > 3 * other.weight.units * own.area.units
    }
  }

  is_far_below = every i in 0..outcomes.size {
    if i != position and outcomes[i] is :harvested(other) {
      3 * own.weight.units * other.area.units < other.weight.units * own.area.units
    }
  }

  own.per_hectare() > 60_000 or (has_other and (is_far_above or is_far_below))
}

// Why the plot at `position` is odd among its farm's, or none if it isn't.
pub fn oddity(outcomes: [Outcome], position: Size) -> Oddity? {
  require position < outcomes.size
  claim (result is not none) == is_odd(outcomes, position)

  // Nobody is asked to doubt a believable harvest that another on its farm equals.
  claim if outcomes[position] is :harvested(it) and it.per_hectare() <= 60_000 {
    every i in 0..outcomes.size {
      if i != position and outcomes[i] == outcomes[position] { result is none }
    }
  }

  :harvested(own) = outcomes[position] else return none
  if own.per_hectare() > unusual_yield { return :unusually_high }
  var others = List<Harvest>()
  for i, outcome in outcomes {
    invariant every j in 0..i {
      if j != position and outcomes[j] is :harvested(it) { others.has(it) }
    }

    invariant every it in others {
      any j in 0..i { j != position and outcomes[j] == Outcome.harvested(it) }
    }

    if i != position and outcome is :harvested(other) { others.push(other) }
  }

  if others.is_empty() { return none }
  if others.all(other => is_over_thrice(own, other)) { return :far_above_the_rest }
  if others.all(other => is_over_thrice(other, own)) { :far_below_the_rest } else { none }
}
