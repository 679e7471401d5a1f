// Where each plot stands in its breeder's checks.
import ../share/oddness
import ./access { FarmOutcomes }

// The Checks tab lists them in this order.
pub table Status | label: Str {
  answered       | "Answered"
  odd            | "Odd"
  queried        | "Queried"
}

// There's one for each of the farm's plots, which is none if there's nothing to say of it.
pub fn of_farm(row: FarmOutcomes) -> List<Status?> {
  List.filled_by(row.outcomes.size, position => {
    is_odd = oddness.oddity(row.outcomes, position) is not none
    if is_odd and not row.is_set_aside { some(Status.odd) } else { none }
  })
}

pub fn count_listed(row: FarmOutcomes) -> Int { of_farm(row).count(status => status is not none) }
