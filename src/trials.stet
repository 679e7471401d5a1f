// Starting trials, and listing them.
import calls
import unicode
import server/backend { Staff, Tx, User }
import ../share/plan { Plan, Variety }
import ./access
import ./account
import ./state { State, Trial }

pub data ListedTrial { key id: Text, name: Text, breeder: Text, varieties: List<Variety> }

export query list(user: User, db: State) -> List<ListedTrial> {
  access.trials(db, user).map(((id, trial)) => ListedTrial {
    id,
    name: trial.plan.name,
    breeder: account.name_of(db, trial.breeder_id),
    varieties: trial.plan.varieties,
  })
}

// Returns the new trial's id.
export mutation start(_: Staff, edit db: State, edit tx: Tx, plan: Plan) -> Text {
  check_names_differ(plan.varieties)
  id = tx.new_id()
  db.trials.insert(id, Trial { breeder_id: tx.user_id, plan })
  id
}

// An officer tells plots apart by nothing but these names.
fn check_names_differ(varieties: [Variety]) {
  var names = Set<Text>()
  for position, variety in varieties {
    if not names.add(unicode.name_key(variety.name)) {
      fail calls.invalid("That variety is listed twice.", field: "varieties[{position}].name")
    }
  }
}
