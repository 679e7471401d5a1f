// Giving an officer's farms to someone else in one step.
import calls { Seen }
import extra/text_order
import server/backend { Staff, Tx, User }
import ./access
import ./account
import ./farms
import ./state { Farm, State }

// The ids of an officer's farms: those that a breeder may change, and the rest. It's all that a
// confirmation depends on, so a new report or a new name doesn't stop one.
pub data Holdings { officer_id: Text, passing: List<Text>, staying: List<Text> }

fn holdings_of(db: State, user: User, officer_id: Str) -> Holdings {
  ids = db.farms.all_with_key(it => it.officer, officer_id).keys()
  Holdings {
    officer_id,
    passing: ids.filter(id => access.may_change_farm(db, user, id)),
    staying: ids.filter(id => not access.may_change_farm(db, user, id)),
  }
}

pub data NamedFarm { key id: Text, name: Text }

pub data TrialFarms {
  key id: Text,
  name: Text,
  breeder: Text,
  is_closed: Bool,
  farms: List<NamedFarm>,
}

pub data Preview { holdings: Holdings, passing: List<TrialFarms>, staying: List<TrialFarms> }

export query preview(breeder: Staff, db: State, officer_id: Text) -> Preview {
  user = User.of_staff(breeder)
  holdings = holdings_of(db, user, officer_id)
  Preview {
    holdings,
    passing: by_trial(db, user, holdings.passing),
    staying: by_trial(db, user, holdings.staying),
  }
}

// The trials are in the order of their names, and so are each one's farms.
fn by_trial(db: State, user: User, farm_ids: [Text]) -> List<TrialFarms> {
  var groups = Map<Text, List<NamedFarm>>()
  for id in farm_ids {
    farm = access.farm(db, user, id)
    groups.get_or_insert(farm.trial_id, []).push(NamedFarm { id, name: farm.name })
  }

  var trials = groups.map((id, group) => {
    trial = access.trial(db, user, id)
    breeder = account.name_of(db, trial.breeder_id)
    TrialFarms { id, name: trial.plan.name, breeder, is_closed: trial.is_closed, farms: group }
  })

  text_order.sort_by(edit trials, trial => copy trial.name)
  for edit trial in trials { text_order.sort_by(edit trial.farms, farm => copy farm.name) }
  trials
}

pub data Receipt { giver: Text, taker: Text, passed_count: Int, staying_count: Int }

// `officer_id` is the farms' new officer.
export mutation confirm(
  breeder: Staff,
  edit db: State,
  edit tx: Tx,
  seen: Seen<Holdings>,
  officer_id: Text?,
) -> Receipt {
  // Every farm that was listed as passing has the new officer, and nothing else changes.
  claim if succeeds {
    every id: Text {
      if seen.value.passing.has(id) {
        (old db).farms.row(id) is some(was)
          and was.officer_id == seen.value.officer_id
          and db.farms.row(id) == Farm { ..was, officer_id }
      } else {
        db.farms.row(id) == (old db).farms.row(id)
      }
    }
  }

  claim identical(db, State { ..old db, farms: db.farms })

  // No farm is left with nobody, or with someone who can't sign in.
  claim if succeeds {
    officer_id is some(id) and (old tx).members.get(id)?.disabled == false
  }

  // No farm is missed: any that the officer still has was listed as staying, and had to stay.
  claim if succeeds {
    every id: Text {
      if db.farms.row(id) is some(kept) and kept.officer_id == seen.value.officer_id {
        seen.value.staying.has(id)
          and (db.trials.row(kept.trial_id) is not some(trial)
            or trial.is_closed
            or not access.runs(User.of_staff(breeder), trial))
      }
    }
  }

  giver_id = seen.value.officer_id
  giver = account.name_of(db, giver_id)
  taker_id = officer_id else fail calls.invalid("Choose who takes the farms.", field: "officer_id")
  if taker_id == giver_id {
    fail calls.invalid("They have these farms already. Choose someone else.", field: "officer_id")
  }

  farms.check_officer(tx, officer_id)
  holdings = holdings_of(db, User.of_staff(breeder), giver_id)
  seen.check_unchanged(
    holdings,
    message: "{giver}'s farms have changed since you looked. Read the list, and try again.",
  )

  if holdings.passing.is_empty() {
    fail calls.invalid("They have no farms that you can hand over.")
  }

  for id in holdings.passing {
    saved = access.farm_to_change(db, tx, id)
    db.farms.put(id, Farm { ..saved, officer_id })
  }

  Receipt {
    giver,
    taker: account.name_of(db, taker_id),
    passed_count: holdings.passing.size,
    staying_count: holdings.staying.size,
  }
}
