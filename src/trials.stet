// Starting trials, and listing them.
import calls
import unicode
import server/backend { Staff, Tx, User }
import ../share/harvest
import ../share/plan { Plan, Variety }
import ./access
import ./account
import ./state { State, Trial }

pub data Summary {
  key id: Text,
  plan: Plan,
  breeder: Text,
  farm_count: Int,
  complete_count: Int,
  is_sample: Bool,
  may_change: Bool,
}

export query list(user: User, db: State) -> List<Summary> {
  access.trials(db, user).map(((id, trial)) => summary(db, user, id, trial))
}

export query one(user: User, db: State, id: Text) -> Summary {
  summary(db, user, id, access.trial(db, user, id))
}

fn summary(db: State, user: User, id: Str, trial: Trial) -> Summary {
  farms = access.pooled(db, user, id)
  Summary {
    id,
    plan: trial.plan,
    breeder: account.name_of(db, trial.breeder_id),
    farm_count: farms.size,
    complete_count: farms.count(farm => harvest.progress(farm.outcomes) is :complete),
    is_sample: trial.is_sample,
    may_change: access.runs(user, trial),
  }
}

// Returns the new trial's id.
export mutation start(_: Staff, edit db: State, edit tx: Tx, plan: Plan) -> Text {
  check_names_differ(plan.varieties)
  id = tx.new_id()
  db.trials.insert(id, Trial { breeder_id: tx.user_id, plan })
  id
}

// An officer tells plots apart by nothing but these names.
fn check_names_differ(varieties: [Variety]) {
  var names = Set<Text>()
  for position, variety in varieties {
    if not names.add(unicode.name_key(variety.name)) {
      fail calls.invalid("That variety is listed twice.", field: "varieties[{position}].name")
    }
  }
}
