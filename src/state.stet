// What the server saves, and the rules that it follows. Rows are held in memory, and each change is
// synced to a log on disk before the reply is sent.
import unicode
import server/members
import server/private_rows { Private }
import server/saved_state
import server/store
import ../share/harvest { Finding }
import ../share/nigeria { Region }
import ../share/plan { Plan }
import ./roles { Role }

// A form shows the message that follows each `where`.
pub type UserName = Text
  where not it.is_blank() and it.char_count() <= 100, "Enter a name of up to 100 characters."

pub type FarmName = Text
  where not it.is_blank() and it.char_count() <= 60, "Enter a name of up to 60 characters."

pub type FarmerName = Text where it.char_count() <= 100, "Keep the name to 100 characters."
pub type Phone = Text where it.char_count() <= 30, "Keep the number to 30 characters."

pub data Trial { breeder_id: Text, plan: Plan, is_sample: Bool = false }

// A farm belongs to one trial. If the same land is in a later trial too, that's another row.
pub data Farm { trial_id: Text, name: FarmName, region: Region, officer_id: Text? }

pub data FarmIndexes {
  trial: store.Index<Text>,
  officer: store.Index<Text>,
  name: store.Index<(Text, Text)>,  // by trial and `unicode.name_key`
}

pub FarmIndexes is store.Indexes<Text, Farm> {
  fn add_keys(edit self, _id: Text, farm: Farm) {
    @trial.add(farm.trial_id)
    if farm.officer_id is some(officer_id) { @officer.add(officer_id) }
    @name.add_unique((farm.trial_id, unicode.name_key(farm.name)))
  }
}

pub data Contact { farmer: FarmerName = "", phone: Phone = "" }

// A plot is one variety on one farm, and its newest report is the one that counts. The finding's
// owner is the farm.
pub data Report { trial_id: Text, author_id: Text, at: Moment, finding: Private<Finding> }

// The ids of the farm, the variety and the report. A later report's id sorts after an earlier
// one's.
pub type ReportKey = (Text, Int, Text)

pub data ReportIndexes { variety: store.Index<(Text, Int)> }  // by the ids of trial and variety

pub ReportIndexes is store.Indexes<ReportKey, Report> {
  fn add_keys(edit self, key: ReportKey, report: Report) { @variety.add((report.trial_id, key.1)) }
}

pub type State {
  // By user id. Show these to others, and not email addresses.
  pub names: store.Table<Text, UserName> = store.Table(),
  pub trials: store.Table<Text, Trial> = store.Table(),                             // by id
  pub farms: store.Table<Text, Farm, store.InMemory, FarmIndexes> = store.Table(),  // by id

  // By farm id, which is also the row's owner.
  pub contacts: store.Table<Text, Private<Contact>> = store.Table(),
  pub reports: store.Table<ReportKey, Report, store.InMemory, ReportIndexes> = store.Table(),
}

pub State is store.Tables

pub const database = saved_state.Database<State>.new()

// Users sign in with an email address that they've shown is theirs. Their session is in a cookie.
pub const store_options: saved_state.Options = saved_state.Options {
  members: members.Options {
    token_transport: :cookie,
    names: :confirmed_emails,
    // So that an admin who leaves can be removed by another. Any admin can then demote or disable
    // the rest, so say that in your README.
    top_role: Role.admin.rank(),
  },
}

pub State is saved_state.Stored {
  keeps_members = true
  keeps_jobs = true
  staff_role = Role.breeder.rank()  // The lowest rank for an export that takes `Staff`.

  // This runs after every change, whichever mutation, job or sign-up made it. If a rule is broken,
  // nothing is saved. `stet prove` shows that no mutation can break one that has a `proved` line.
  fn rules(before: State, after: State, edit tx: saved_state.Tx) {
    // A new table won't compile until it's listed here.
    State { names, trials, farms, contacts, reports } = after
    author = Author { id: tx.user_id, rank: tx.role }

    only_own_name = names.all_changes(before.names, (member_id, _, _) => member_id == author.id)
    tx.guard_rule(
      "only a breeder can set someone else's name",
      only_own_name or author.rank >= Role.breeder.rank(),
    )

    only_own_trials = trials.all_old_rows(before.trials, trial => author.runs(trial))
      and trials.all_new_values(before.trials, trial => trial, trial => author.runs(trial))
    kept_trials = tx.keeps_rule("only its breeder or an admin changes a trial", only_own_trials)
    proved require kept_trials

    only_own_farms = farms.all_old_rows(before.farms, farm => before.is_run_by(author, farm))
      and farms.all_new_values(before.farms, farm => farm, farm => after.is_run_by(author, farm))
    kept_farms =
      tx.keeps_rule("only a trial's breeder or an admin sets up its farms", only_own_farms)
    proved require kept_farms

    only_own_contacts = contacts.all_changes(before.contacts, (farm_id, _, _) => {
      (farms.get(farm_id) is some(farm) and after.is_run_by(author, farm))
        or (before.farms.get(farm_id) is some(removed) and before.is_run_by(author, removed))
    })

    kept_contacts =
      tx.keeps_rule("only a trial's breeder or an admin sets its farmers", only_own_contacts)
    proved require kept_contacts

    stays_in_trial = farms.all_changes(before.farms, (_, old_farm, new_farm) => {
      old_farm is none or new_farm is none or old_farm?.trial_id == new_farm?.trial_id
    })

    kept_in_trial = tx.keeps_rule("a farm never moves to another trial", stays_in_trial)
    proved require kept_in_trial

    only_assigned = reports.all_changes(before.reports, ((farm_id, _, _), _, report) => {
      report is none or farms.get(farm_id)?.officer_id == author.id
    })

    kept_assigned = tx.keeps_rule("only a farm's officer reports on it", only_assigned)
    proved require kept_assigned

    is_signed = reports.all_new_values(
      before.reports,
      report => (report.author_id, report.at),
      signature => signature == (author.id, tx.now),
    )
    kept_signed = tx.keeps_rule("a report says who made it, and when", is_signed)
    proved require kept_signed

    stays_on_record = reports.all_old_rows(before.reports, _ => false)
    kept_on_record = tx.keeps_rule("a report is never changed or erased", stays_on_record)
    proved require kept_on_record
  }

  // A reference can be broken from either end, so each takes two tests.
  fn invariants(before: State, after: State, edit checks: saved_state.Checks) {
    State { trials, farms, reports, .. } = after

    farms_have_trials = farms.all_new_values(
      before.farms,
      farm => farm.trial_id,
      id => trials.has(id),
    )
      and trials.all_changes(before.trials, (id, _, _) => {
        trials.has(id) or farms.count_by(it => it.trial, id) == 0
      })

    checks.guard_rule("a farm's trial exists", farms_have_trials)

    reports_have_farms = reports.all_changes(before.reports, ((farm_id, _, _), _, report) => {
      report is none or farms.get(farm_id)?.trial_id == report?.trial_id
    }) and farms.all_changes(before.farms, (id, _, _) => farms.has(id) or not after.has_reports(id))

    checks.guard_rule("a report's farm exists", reports_have_farms)

    reports_have_varieties = reports.all_changes(
      before.reports,
      ((_, variety_id, _), _, report) => {
        report is not some(saved) or after.grows(saved.trial_id, variety_id)
      },
    )
      and trials.all_changes(before.trials, (id, old_trial, _) => {
        previous = old_trial else return true
        previous.plan.varieties.all(
          it => after.grows(id, it.id) or not after.is_reported(id, it.id)
        )
      })

    checks.guard_rule("a report's variety is in its trial", reports_have_varieties)
  }
}

// Whoever is making a change.
pub data Author { id: Text, rank: Int }

pub fn Author.runs(self, trial: Trial) -> Bool {
  // The rules and the mutations both call this, so only these claims would notice a mistake in it.
  // The first also covers a breeder who has been made an officer.
  claim if @rank <= Role.officer.rank() { not result }
  claim if result and @id != trial.breeder_id { @rank >= Role.admin.rank() }

  @rank >= Role.admin.rank() or (@rank >= Role.breeder.rank() and @id == trial.breeder_id)
}

fn State.is_run_by(self, author: Author, farm: Farm) -> Bool {
  @trials.get(farm.trial_id) is some(trial) and author.runs(trial)
}

fn State.grows(self, trial_id: Str, variety_id: Int) -> Bool {
  @trials.get(trial_id) is some(trial) and trial.plan.varieties.any(it => it.id == variety_id)
}

// These two count a report even if it has been withdrawn, since it's still in the farm's history.
pub fn State.has_reports(self, farm_id: Str) -> Bool { @reports.count_under(farm_id) > 0 }

pub fn State.is_reported(self, trial_id: Str, variety_id: Int) -> Bool {
  @reports.count_by(it => it.variety, (trial_id, variety_id)) > 0
}

pub fn State.newest_report(self, farm_id: Str, variety_id: Int) -> Report? {
  @reports.all().under((farm_id, variety_id)).reversed().limit(1).values().first()
}
