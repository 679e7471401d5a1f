// Who may see and do what. Queries and mutations get their rows from these functions, and don't
// test the user themselves.
import calls
import server/backend { Tx, User }
import server/private_rows { Private }
import ../share/harvest { Finding, Outcome }
import ../share/plan { Plan, Variety }
import ./roles { Role }
import ./state { Author, Contact, Farm, State, Trial }

pub fn is_breeder(user: User) -> Bool { user.role >= Role.breeder.rank() }
pub fn is_admin(user: User) -> Bool { user.role >= Role.admin.rank() }

// ## Trials

// These are the same whether a row is hidden or gone, so that a stranger can't tell what exists.
const no_such_trial = "That trial doesn't exist, or you don't have a farm in it."
const no_such_farm = "That farm doesn't exist, or it isn't assigned to you."

fn has_farm_in(db: State, user: User, trial_id: Str) -> Bool {
  claim result == any id: Text {
    db.farms.row(id) is some(own) and own.trial_id == trial_id and own.officer_id == user.id
  }

  own_farms = db.farms.all_with_key(it => it.officer, user.id).values()
  own_farms.any(own => own.trial_id == trial_id)
}

fn may_see_trial(db: State, user: User, trial_id: Str) -> Bool {
  claim result == (user.role >= Role.breeder.rank() or has_farm_in(db, user, trial_id))

  is_breeder(user) or has_farm_in(db, user, trial_id)
}

// The trials that the user may see, with their ids, newest first.
pub fn trials(db: State, user: User) -> List<(Text, Trial)> {
  claim every (id, _) in result { may_see_trial(db, user, id) }

  db.trials.all().reversed().to_list().filter(((id, _)) => may_see_trial(db, user, id))
}

pub fn trials_to_report_in(db: State, user: User) -> List<(Text, Trial)> {
  trials(db, user).filter(((id, saved)) => not saved.is_closed and has_farm_in(db, user, id))
}

pub fn trial(db: State, user: User, id: Str) -> Trial {
  claim succeeds == (db.trials.row(id) is not none and may_see_trial(db, user, id))

  if not may_see_trial(db, user, id) { fail calls.not_found(no_such_trial) }
  db.trials.get(id) else fail calls.not_found(no_such_trial)
}

pub fn runs(user: User, saved: Trial) -> Bool {
  Author { id: user.id, rank: user.role }.runs(saved)
}

// The mutations that call this take `Staff`, and a breeder may know that any trial exists.
pub fn own_trial(db: State, tx: Tx, id: Str) -> Trial {
  saved = db.trials.get(id) else fail calls.not_found("That trial has been deleted.")
  if not (Author { id: tx.user_id, rank: tx.role }).runs(saved) {
    fail calls.forbidden("Only this trial's breeder or an admin can change it.")
  }

  saved
}

pub fn trial_to_change(db: State, tx: Tx, id: Str) -> Trial {
  saved = own_trial(db, tx, id)
  if saved.is_closed {
    fail calls.invalid("This trial is closed. Reopen it to change it.")
  }

  saved
}

pub fn may_change(user: User, saved: Trial) -> Bool { runs(user, saved) and not saved.is_closed }

// ## Farms

fn may_see_farm(user: User, saved: Farm) -> Bool { is_breeder(user) or saved.officer_id == user.id }

pub fn farm(db: State, user: User, id: Str) -> Farm {
  claim succeeds
    == (db.farms.row(id) is some(saved)
      and (user.role >= Role.breeder.rank() or saved.officer_id == user.id))

  if db.farms.get(id) is some(saved) and may_see_farm(user, saved) { return saved }
  fail calls.not_found(no_such_farm)
}

pub fn contact(db: State, user: User, farm_id: Str) -> Contact {
  claim if succeeds {
    user.role >= Role.breeder.rank() or db.farms.row(farm_id)?.officer_id == user.id
  }

  _ = farm(db, user, farm_id)
  stored = db.contacts.get(farm_id) else return Contact {}
  stored.read(private_rows.read_as(farm_id)) else panic("a contact's owner is its farm")
}

// Looks inside a part of a farm's history.
pub fn open<T: Copy + Owned>(db: State, user: User, farm_id: Str, stored: Private<T>) -> T {
  claim if succeeds {
    user.role >= Role.breeder.rank() or db.farms.row(farm_id)?.officer_id == user.id
  }

  claim if succeeds { stored.owner == farm_id }

  _ = farm(db, user, farm_id)
  stored.read(private_rows.read_as(farm_id)) else panic("its owner is its farm")
}

pub fn may_change_farm(db: State, user: User, id: Str) -> Bool {
  db.farms.get(id) is some(it)
    and db.trials.get(it.trial_id) is some(saved)
    and may_change(user, saved)
}

pub fn farm_to_change(db: State, tx: Tx, id: Str) -> Farm {
  saved = db.farms.get(id) else fail calls.not_found("That farm has been removed.")
  _ = trial_to_change(db, tx, saved.trial_id)
  saved
}

// ## Reports

pub fn is_assigned(user: User, saved: Farm) -> Bool { saved.officer_id == user.id }

pub fn farm_to_report_on(db: State, user: User, id: Str, doing: Str = "report on it") -> Farm {
  // A farm's own officer is never turned away while its trial is open.
  claim succeeds
    == (db.farms.row(id) is some(it)
      and it.officer_id == user.id
      and db.trials.row(it.trial_id)?.is_closed == false)

  saved = farm(db, user, id)
  if not is_assigned(user, saved) {
    fail calls.forbidden("Only the officer who is assigned to this farm can {doing}.")
  }

  if trial(db, user, saved.trial_id).is_closed {
    fail calls.invalid("This trial has been closed. Ask its breeder to reopen it.")
  }

  saved
}

pub fn finding(db: State, user: User, farm_id: Str, variety_id: Int) -> Finding {
  claim if succeeds {
    user.role >= Role.breeder.rank() or db.farms.row(farm_id)?.officer_id == user.id
  }

  claim if succeeds { db.is_current(farm_id, variety_id, result) }

  _ = farm(db, user, farm_id)
  db.current_finding(private_rows.read_as(farm_id), variety_id)
}

// A farm, and the outcome that counts for each of its plots, in the trial's order.
pub data FarmOutcomes { id: Text, farm: Farm, outcomes: List<Outcome>, is_set_aside: Bool }

// Whether this is the farm as it's saved, with what each of its plots' newest reports says.
pub spec fn FarmOutcomes.is_current(self, db: State, plan: Plan) -> Bool {
  db.farms.row(@id) == @farm
    and @is_set_aside == db.is_set_aside(@id)
    and @outcomes.size == plan.varieties.size
    and every i in 0..@outcomes.size {
      any found: Finding {
        db.is_current(@id, plan.varieties[i].id, found) and found.outcome == @outcomes[i]
      }
    }
}

// `finding_for` takes a variety's id, and is how the caller opens this farm's reports.
fn gather_outcomes<E>(
  db: State,
  id: Str,
  saved: Farm,
  varieties: [Variety],
  finding_for: fn(Int) -> Finding fails E,
) -> FarmOutcomes fails E {
  outcomes = varieties.map(variety => finding_for(variety.id).outcome)
  FarmOutcomes { id, farm: saved, outcomes, is_set_aside: db.is_set_aside(id) }
}

// One farm that the user may open.
pub fn farm_outcomes(db: State, user: User, id: Str) -> FarmOutcomes {
  saved = farm(db, user, id)
  varieties = trial(db, user, saved.trial_id).plan.varieties
  gather_outcomes(db, id, saved, varieties, variety_id => finding(db, user, id, variety_id))
}

// Every farm of a trial, for its results. It has no notes, since the other officers get it too.
pub fn pooled(db: State, user: User, trial_id: Str) -> List<FarmOutcomes> {
  claim if succeeds { may_see_trial(db, user, trial_id) }
  claim if succeeds {
    db.trials.row(trial_id) is some(it) and every row in result { row.is_current(db, it.plan) }
  }

  // Each of the trial's farms is there once, and no other.
  claim if succeeds {
    every row in result { row.farm.trial_id == trial_id }
  }

  claim if succeeds {
    every id: Text {
      if db.farms.row(id)?.trial_id == trial_id {
        any row in result { row.id == id }
      }
    }
  }

  claim if succeeds { result.all_distinct(row => row.id) }

  varieties = trial(db, user, trial_id).plan.varieties
  db.farms.all_with_key(it => it.trial, trial_id).to_list().map(((id, saved)) => {
    reader = private_rows.read_as(id)
    gather_outcomes(db, id, saved, varieties, variety_id => db.current_finding(reader, variety_id))
  })
}

// Those of a trial's farms that the user may open.
pub fn farms_in(db: State, user: User, trial_id: Str) -> List<FarmOutcomes> {
  claim if succeeds and user.role < Role.breeder.rank() {
    every row in result { row.farm.officer_id == user.id }
  }

  pooled(db, user, trial_id).filter(row => may_see_farm(user, row.farm))
}
