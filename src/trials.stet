// Starting a trial, changing its plan, and closing or deleting it.
import calls { Edit, Seen }
import server/backend { Staff, Tx, User }
import ../share/harvest
import ../share/plan { Plan, Variety }
import ./access
import ./account
import ./state { State, Trial, have_same_name }

// `former_names` has only those of varieties that have reports.
pub data Summary {
  key id: Text,
  plan: Plan,
  former_names: List<Variety> = [],
  breeder: Text,
  farm_count: Int,
  complete_count: Int,
  set_aside_count: Int = 0,
  is_sample: Bool,
  is_closed: Bool,
  reopenings: Int,
  is_own: Bool,
  may_change: Bool,
  may_delete: Bool,
}

export query list(user: User, db: State) -> List<Summary> {
  access.trials(db, user).map(((id, trial)) => summary(db, user, id, trial))
}

export query one(user: User, db: State, id: Text) -> Summary {
  summary(db, user, id, access.trial(db, user, id))
}

fn summary(db: State, user: User, id: Str, trial: Trial) -> Summary {
  farms = access.pooled(db, user, id)
  Summary {
    id,
    plan: trial.plan,
    former_names: trial.former_names.filter(former => db.is_reported(id, former.id)),
    breeder: account.name_of(db, trial.breeder_id),
    farm_count: farms.size,
    complete_count: farms.count(
      farm => harvest.progress(farm.outcomes, farm.is_set_aside) is :complete
    ),
    set_aside_count: farms.count(farm => farm.is_set_aside),
    is_sample: trial.is_sample,
    is_closed: trial.is_closed,
    reopenings: trial.reopenings,
    is_own: access.runs(user, trial),
    may_change: access.may_change(user, trial),
    may_delete: access.may_change(user, trial) and not has_real_reports(db, id, trial),
  }
}

// Returns the new trial's id.
export mutation start(_: Staff, edit db: State, edit tx: Tx, plan: Plan) -> Text {
  check_names_differ(plan.varieties)
  id = tx.new_id()
  db.trials.insert(id, Trial { breeder_id: tx.user_id, plan })
  id
}

export mutation change_plan(
  _: Staff,
  edit db: State,
  edit tx: Tx,
  id: Text,
  change: Edit<Plan>,
) -> Plan {
  saved = access.trial_to_change(db, tx, id)
  plan = change.over(saved.plan)
  check_names_differ(plan.varieties)
  for variety in saved.plan.varieties {
    if db.is_reported(id, variety.id) and not plan.varieties.any(kept => kept.id == variety.id) {
      fail calls.invalid(
        "{variety.name} has reports, so it stays in the trial. Undo your changes to bring it back."
      )
    }
  }

  check_names_stay(db, id, saved, plan)
  former_names: List<Variety> = if db.has_any_report(id, saved.plan) {
    saved.used_names().filter(used => not plan.varieties.any(it => have_same_name(it, used)))
  } else {
    []
  }

  db.trials.put(id, Trial { ..saved, plan, former_names })
  plan
}

export mutation close(breeder: Staff, edit db: State, edit tx: Tx, seen: Seen<Summary>) {
  id = seen.value.id
  saved = access.own_trial(db, tx, id)
  seen.check_unchanged(summary(db, User.of_staff(breeder), id, saved))
  if not saved.is_closed { db.trials.put(id, Trial { ..saved, is_closed: true }) }
}

export mutation reopen(breeder: Staff, edit db: State, edit tx: Tx, seen: Seen<Summary>) {
  id = seen.value.id
  saved = access.own_trial(db, tx, id)
  seen.check_unchanged(summary(db, User.of_staff(breeder), id, saved))
  if saved.is_closed { db.trials.put(id, saved.reopened()) }
}

export mutation delete(breeder: Staff, edit db: State, edit tx: Tx, seen: Seen<Summary>) {
  id = seen.value.id
  saved = access.trial_to_change(db, tx, id)
  if has_real_reports(db, id, saved) {
    fail calls.invalid("This trial has reports, so it can't be deleted. You can close it instead.")
  }

  seen.check_unchanged(summary(db, User.of_staff(breeder), id, saved))
  if saved.is_sample { remove_reports(edit db, id, saved.plan.varieties) }
  for farm_id in db.farms.all_with_key(it => it.trial, id).keys() {
    invariant every key: state.CheckKey {
      identical(db.checks.row(key), (old db).checks.row(key))
        or (db.checks.row(key) is none
          and db.farms.row(key.0) is none
          and (old db).farms.row(key.0)?.trial_id == id)
    }

    invariant every key: state.AsideKey {
      identical(db.asides.row(key), (old db).asides.row(key))
        or (db.asides.row(key) is none
          and db.farms.row(key.0) is none
          and (old db).farms.row(key.0)?.trial_id == id)
    }

    db.contacts.remove(farm_id)
    db.remove_checks_and_asides(farm_id)
    db.farms.remove(farm_id)
  }

  db.trials.remove(id)
}

// In a sample, those are the ones that anyone but its breeder made.
fn has_real_reports(db: State, id: Str, trial: Trial) -> Bool {
  if not trial.is_sample { return db.has_any_report(id, trial.plan) }
  trial.plan.varieties.any(variety => is_reported_by_others(db, id, variety.id, trial.breeder_id))
}

fn is_reported_by_others(db: State, trial_id: Str, variety_id: Int, author_id: Str) -> Bool {
  claim result == any key: state.ReportKey {
    key.1 == variety_id
      and db.reports.row(key) is some(report)
      and report.trial_id == trial_id
      and report.author_id != author_id
  }

  for row in db.reports.all_with_key(it => it.variety, (trial_id, variety_id)) {
    if row.value().author_id != author_id { return true }
  }

  false
}

fn remove_reports(edit db: State, trial_id: Str, varieties: [Variety]) {
  for variety in varieties {
    for key in db.reports.all_with_key(it => it.variety, (trial_id, variety.id)).keys() {
      db.reports.remove(key)
    }
  }
}

// An officer tells plots apart by nothing but these names.
fn check_names_differ(varieties: [Variety]) {
  var names = Set<Text>()
  for position, variety in varieties {
    if not names.add(state.name_key(variety.name)) {
      fail calls.invalid("That variety is listed twice.", field: "varieties[{position}].name")
    }
  }
}

// Harvests would be credited to the wrong variety if their own took another's name, or gave one up
// to it. A variety can always keep its name, even if an older release let another have one like it.
fn check_names_stay(db: State, id: Str, saved: Trial, plan: Plan) {
  claim succeeds == every variety in plan.varieties {
    saved.plan.varieties.has(variety) or every used in saved.used_names() {
      used.id == variety.id
        or not have_same_name(variety, used)
        or not (db.is_reported(id, variety.id) or db.is_reported(id, used.id))
    }
  }

  for position, variety in plan.varieties {
    if saved.plan.varieties.has(variety) { continue }
    for used in saved.used_names() {
      if used.id == variety.id or not have_same_name(variety, used) { continue }
      if db.is_reported(id, variety.id) or db.is_reported(id, used.id) {
        fail calls.invalid(
          "Another variety in this trial has had that name, so using it would mix up their reports.",
          field: "varieties[{position}].name",
        )
      }
    }
  }
}
