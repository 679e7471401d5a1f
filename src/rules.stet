// The rules that every change to the State has to follow.
part of state

pub State is saved_state.Stored {
  keeps_members = true
  keeps_jobs = true
  staff_role = Role.breeder.rank()  // The lowest rank for an export that takes `Staff`.

  // This runs after every change, whichever mutation, job or sign-up made it. If a rule is broken,
  // nothing is saved. `stet prove` shows that no mutation can break one that has a `proved` line.
  fn rules(before: State, after: State, edit tx: saved_state.Tx) {
    // A new table won't compile until it's listed here.
    State { names, trials, farms, contacts, reports, checks, asides } = after
    author = Author { id: tx.user_id, rank: tx.role }

    // ## People

    only_own_name = names.all_changes(before.names, (member_id, _, _) => member_id == author.id)
    tx.guard_rule(
      "only a breeder can set someone else's name",
      only_own_name or author.rank >= Role.breeder.rank(),
    )

    // ## Trials

    only_own_trials = trials.all_old_rows(before.trials, trial => author.runs(trial))
      and trials.all_new_values(before.trials, trial => trial, trial => author.runs(trial))
    kept_trials = tx.keeps_rule("only its breeder or an admin changes a trial", only_own_trials)
    proved require kept_trials

    stays_real = trials.all_changes(before.trials, (_, old_trial, new_trial) => {
      old_trial?.is_sample != false or new_trial?.is_sample != true
    })

    kept_real = tx.keeps_rule("a real trial never becomes a sample", stays_real)
    proved require kept_real

    names_stay = trials.all_changes(before.trials, (id, old_trial, new_trial) => {
      old_trial is not some(was) or new_trial is not some(now) or before.keeps_names(id, was, now)
    })

    kept_names =
      tx.keeps_rule("a name never passes to or from a variety that has reports", names_stay)
    proved require kept_names

    // ## Farms

    only_own_farms = farms.all_old_rows(before.farms, farm => before.is_run_by(author, farm))
      and farms.all_new_values(before.farms, farm => farm, farm => after.is_run_by(author, farm))
    kept_farms =
      tx.keeps_rule("only a trial's breeder or an admin sets up its farms", only_own_farms)
    proved require kept_farms

    only_own_contacts = contacts.all_changes(before.contacts, (farm_id, _, _) => {
      (farms.get(farm_id) is some(farm) and after.is_run_by(author, farm))
        or (before.farms.get(farm_id) is some(removed) and before.is_run_by(author, removed))
    })

    kept_contacts =
      tx.keeps_rule("only a trial's breeder or an admin sets its farmers", only_own_contacts)
    proved require kept_contacts

    stays_in_trial = farms.all_changes(before.farms, (_, old_farm, new_farm) => {
      old_farm is none or new_farm is none or old_farm?.trial_id == new_farm?.trial_id
    })

    kept_in_trial = tx.keeps_rule("a farm never moves to another trial", stays_in_trial)
    proved require kept_in_trial

    has_own_name = farms.all_new_values(
      before.farms,
      farm => (farm.trial_id, name_key(farm.name)),
      key => farms.count_by(it => it.name, key) == 1,
    )

    tx.guard_rule("a trial's farms have different names", has_own_name)

    // ## Reports

    only_assigned = reports.all_changes(before.reports, ((farm_id, _, _), _, report) => {
      report is none or farms.get(farm_id)?.officer_id == author.id
    })

    kept_assigned = tx.keeps_rule("only a farm's officer reports on it", only_assigned)
    proved require kept_assigned

    is_signed = reports.all_new_values(
      before.reports,
      report => (report.author_id, report.at),
      signature => signature == (author.id, tx.now),
    )
    kept_signed = tx.keeps_rule("a report says who made it, and when", is_signed)
    proved require kept_signed

    is_named = reports.all_changes(before.reports, ((_, variety_id, _), _, new_report) => {
      new_report is not some(report)
        or (trials.get(report.trial_id) is some(trial)
          and trial.plan.varieties.all(it => it.id != variety_id or report.variety_name == it.name))
    })

    kept_named = tx.keeps_rule("a report names the variety that it's for", is_named)
    proved require kept_named

    // A proof doesn't know that later ids sort after earlier ones, so this is only checked.
    is_newest = reports.all_changes(before.reports, (key, old_report, _) => {
      old_report is not none or before.newest_key(key.0, key.1) is not some(newest) or newest < key
    })

    tx.guard_rule("a new report is its plot's newest", is_newest)

    stays_on_record = reports.all_changes(before.reports, (_, old_report, new_report) => {
      old_report is not some(report) or (new_report is none and before.may_erase(report))
    })

    kept_on_record = tx.keeps_rule("a real report is never changed or erased", stays_on_record)
    proved require kept_on_record

    // ## Checks: a plot's queries, replies and acceptances

    only_own_checks = checks.all_changes(before.checks, ((farm_id, _, _), _, new_check) => {
      new_check is not some(check)
        or (farms.get(farm_id) is some(farm) and after.may_take(author, farm, check.step))
    })

    kept_checkers =
      tx.keeps_rule("a trial's breeder checks a plot, and its officer replies", only_own_checks)
    proved require kept_checkers

    is_up_to_date = checks.all_changes(before.checks, ((farm_id, variety_id, _), _, new_check) => {
      new_check is not some(check)
        or before.newest_key(farm_id, variety_id) == (farm_id, variety_id, check.report_id)
    })

    kept_up_to_date = tx.keeps_rule("a check is of its plot's newest report", is_up_to_date)
    proved require kept_up_to_date

    take_turns = checks.all_changes(before.checks, ((farm_id, variety_id, _), _, check) => {
      match check?.step {
        some(:query(_)) => before.stage(farm_id, variety_id) is not :queried
        some(:reply(_)) => before.stage(farm_id, variety_id) is :queried
        else => true
      }
    })

    kept_turns = tx.keeps_rule("a query waits for an answer, and a reply for a query", take_turns)
    proved require kept_turns

    checks_are_signed = checks.all_new_values(
      before.checks,
      check => (check.author_id, check.at),
      signature => signature == (author.id, tx.now),
    )
    kept_checks_signed = tx.keeps_rule("a check says who made it, and when", checks_are_signed)
    proved require kept_checks_signed

    checks_stay = checks.all_changes(before.checks, ((farm_id, _, _), old_check, new_check) => {
      old_check is none or (new_check is none and not farms.has(farm_id))
    })

    kept_checks = tx.keeps_rule("a check stays as it is for as long as its farm", checks_stay)
    proved require kept_checks

    checks_are_newest = checks.all_changes(before.checks, (key, old_check, _) => {
      old_check is not none or before.newest_check(key.0, key.1) is not some(newest) or newest < key
    })

    tx.guard_rule("a new check is its plot's newest", checks_are_newest)

    // ## Asides: setting a farm aside, and restoring it

    only_own_asides = asides.all_changes(before.asides, ((farm_id, _), _, aside) => {
      aside is none or (farms.get(farm_id) is some(farm) and after.is_run_by(author, farm))
    })

    kept_own_asides =
      tx.keeps_rule("only a trial's breeder or an admin sets its farms aside", only_own_asides)
    proved require kept_own_asides

    asides_are_signed = asides.all_new_values(
      before.asides,
      aside => (aside.author_id, aside.at),
      signature => signature == (author.id, tx.now),
    )
    kept_asides_signed = tx.keeps_rule("an aside says who made it, and when", asides_are_signed)
    proved require kept_asides_signed

    asides_stay = asides.all_changes(before.asides, ((farm_id, _), old_aside, new_aside) => {
      old_aside is none or (new_aside is none and not farms.has(farm_id))
    })

    kept_asides = tx.keeps_rule("an aside stays as it is for as long as its farm", asides_stay)
    proved require kept_asides

    asides_are_newest = asides.all_changes(before.asides, (key, old_aside, _) => {
      old_aside is not none or before.newest_aside(key.0) is not some(newest) or newest < key
    })

    tx.guard_rule("a new aside is its farm's newest", asides_are_newest)

    // ## Closed trials

    is_only_reopened = trials.all_changes(before.trials, (_, old_trial, new_trial) => {
      old_trial is not some(closed) or not closed.is_closed or new_trial == closed.reopened()
    })

    // `stays_on_record` covers the reports that a closed trial already has.
    rows_are_open = farms.all_old_rows(before.farms, farm => before.is_open(farm.trial_id))
      and farms.all_new_values(before.farms, farm => farm.trial_id, id => after.is_open(id))
      and contacts.all_changes(
        before.contacts,
        (id, _, _) => before.farms.get(id) is not some(farm) or before.is_open(farm.trial_id),
      )
      and reports.all_new_values(before.reports, report => report.trial_id, id => after.is_open(id))
      and checks.all_changes(
        before.checks,
        ((id, _, _), _, _) => before.farms.get(id) is not some(farm)
          or before.is_open(farm.trial_id),
      )
      and asides.all_changes(
        before.asides,
        ((id, _), _, _) => before.farms.get(id) is not some(farm) or before.is_open(farm.trial_id),
      )
    kept_closed =
      tx.keeps_rule("nothing in a closed trial changes", is_only_reopened and rows_are_open)
    proved require kept_closed
  }

  fn invariants(before: State, after: State, edit guards: saved_state.Checks) {
    guards.guard_rule("a farm's trial exists", farms_have_trials(before, after))
    guards.guard_rule("a report's farm exists", reports_have_farms(before, after))
    guards.guard_rule("a report's variety is in its trial", reports_have_varieties(before, after))
    guards.guard_rule("a check's farm exists", checks_have_farms(before, after))
    guards.guard_rule("an aside's farm exists", asides_have_farms(before, after))
  }
}

// Whoever is making a change.
pub data Author { id: Text, rank: Int }

pub fn Author.runs(self, trial: Trial) -> Bool {
  // The rules and the mutations both call this, so only these claims would notice a mistake in it.
  // The first also covers a breeder who has been made an officer.
  claim if @rank <= Role.officer.rank() { not result }
  claim if result and @id != trial.breeder_id { @rank >= Role.admin.rank() }
  claim if @rank == Role.admin.rank()
      or (@rank == Role.breeder.rank() and @id == trial.breeder_id) {
    result
  }

  @rank >= Role.admin.rank() or (@rank >= Role.breeder.rank() and @id == trial.breeder_id)
}

fn State.is_run_by(self, author: Author, farm: Farm) -> Bool {
  @trials.get(farm.trial_id) is some(trial) and author.runs(trial)
}

fn State.may_take(self, author: Author, farm: Farm, step: Step) -> Bool {
  if step is :reply(_) { farm.officer_id == author.id } else { @is_run_by(author, farm) }
}

// A sample's made-up reports are in its breeder's name. Anyone else's may be real.
fn State.may_erase(self, report: Report) -> Bool {
  @trials.get(report.trial_id) is some(trial)
    and trial.is_sample
    and not trial.is_closed
    and report.author_id == trial.breeder_id
}

fn State.is_open(self, trial_id: Str) -> Bool { @trials.get(trial_id)?.is_closed == false }

// Every name stays on the books, or two could be swapped in several steps.
fn State.keeps_names(self, trial_id: Str, was: Trial, now: Trial) -> Bool {
  if was.plan == now.plan and was.former_names == now.former_names { return true }
  not @has_any_report(trial_id, was.plan) or was.used_names().all(used => {
    is_remembered =
      now.former_names.has(used) or now.plan.varieties.any(it => have_same_name(it, used))
    is_remembered
      and now.plan.varieties.all(
        it => it.id == used.id
          or was.plan.varieties.has(it)
          or not have_same_name(it, used)
          or not (@is_reported(trial_id, it.id) or @is_reported(trial_id, used.id))
      )
  })
}

pub fn Trial.reopened(self) -> Trial {
  claim not result.is_closed and result.plan == @plan and result.breeder_id == @breeder_id

  Trial { ..self, is_closed: false, reopenings: @reopenings + 1 }
}

// ## References
// Each can be broken from either end, so it takes two tests.

fn farms_have_trials(before: State, after: State) -> Bool {
  are_found =
    after.farms.all_new_values(before.farms, farm => farm.trial_id, id => after.trials.has(id))
  are_kept = after.trials.all_changes(before.trials, (id, _, trial) => {
    trial is not none or after.farms.count_by(it => it.trial, id) == 0
  })

  are_found and are_kept
}

fn reports_have_farms(before: State, after: State) -> Bool {
  are_found = after.reports.all_changes(before.reports, ((farm_id, _, _), _, report) => {
    report is none or after.farms.get(farm_id)?.trial_id == report?.trial_id
  })

  are_kept = after.farms.all_changes(before.farms, (id, _, farm) => {
    farm is not none or not after.has_reports(id)
  })

  are_found and are_kept
}

fn checks_have_farms(before: State, after: State) -> Bool {
  are_found = after.checks.all_changes(before.checks, ((farm_id, _, _), _, check) => {
    check is none or after.farms.has(farm_id)
  })

  are_kept = after.farms.all_changes(before.farms, (id, _, farm) => {
    farm is not none or after.checks.count_under(id) == 0
  })

  are_found and are_kept
}

fn asides_have_farms(before: State, after: State) -> Bool {
  are_found = after.asides.all_changes(before.asides, ((farm_id, _), _, aside) => {
    aside is none or after.farms.has(farm_id)
  })

  are_kept = after.farms.all_changes(before.farms, (id, _, farm) => {
    farm is not none or after.asides.count_under(id) == 0
  })

  are_found and are_kept
}

fn reports_have_varieties(before: State, after: State) -> Bool {
  are_found = after.reports.all_changes(before.reports, ((_, variety_id, _), _, report) => {
    report is not some(saved) or grows(after, saved.trial_id, variety_id)
  })

  are_kept = after.trials.all_changes(before.trials, (id, old_trial, _) => {
    previous = old_trial else return true
    previous.plan.varieties.all(it => grows(after, id, it.id) or not after.is_reported(id, it.id))
  })

  are_found and are_kept
}

fn grows(db: State, trial_id: Str, variety_id: Int) -> Bool {
  db.trials.get(trial_id) is some(trial) and trial.plan.varieties.any(it => it.id == variety_id)
}
