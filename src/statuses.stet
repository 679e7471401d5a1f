// Where each plot stands in its breeder's checks.
import ../share/oddness
import ../share/plan { Variety }
import ./access { FarmOutcomes }
import ./state { Stage, State }

// The Checks tab has those that are listed, in this order.
pub table Status | label: Str | is_listed: Bool {
  answered       | "Answered" | true
  odd            | "Odd"      | true
  queried        | "Queried"  | true
  accepted       | "Accepted" | false
}

table status_for(stage: Stage, is_odd: Bool, is_set_aside: Bool) -> Status? {
  :answered  | _    | _     => :answered
  :queried   | _    | _     => :queried
  :accepted  | _    | _     => :accepted
  :unchecked | true | false => :odd
  :unchecked | _    | _     => none
}

// There's one for each of the farm's plots, which is none if there's nothing to say of it.
pub fn of_farm(db: State, varieties: [Variety], row: FarmOutcomes) -> List<Status?> {
  claim result.size == varieties.size
  claim every i in 0..result.size {
    stage = db.stage(row.id, varieties[i].id)
    (result[i] == Status.answered) == (stage is :answered)
      and (result[i] == Status.queried) == (stage is :queried)
      and (result[i] == Status.accepted) == (stage is :accepted)
      and (result[i] == Status.odd)
        == (stage is :unchecked and oddness.is_odd(row.outcomes, i) and not row.is_set_aside)
  }

  // No odd harvest on a farm that counts is passed over, unless that very report was accepted.
  claim every i in 0..result.size {
    if oddness.is_odd(row.outcomes, i) and not row.is_set_aside {
      result[i]?.is_listed == true or db.stage(row.id, varieties[i].id) is :accepted
    }
  }

  List.filled_by(varieties.size, position => {
    is_odd = oddness.oddity(row.outcomes, position) is not none
    status_for(db.stage(row.id, varieties[position].id), is_odd, row.is_set_aside)
  })
}

pub fn count_listed(db: State, varieties: [Variety], row: FarmOutcomes) -> Int {
  of_farm(db, varieties, row).count(status => status?.is_listed == true)
}
