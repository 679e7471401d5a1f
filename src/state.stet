// What the server saves. Rows are held in memory, and each change is synced to a log on disk before
// the reply is sent.
part rules

import unicode
import server/members
import server/private_rows { Private, Reader }
import server/saved_state
import server/store
import ../share/harvest { Finding }
import ../share/nigeria { Region }
import ../share/plan { Plan, Variety }
import ./roles { Role }

// A form shows the message that follows each `where`.
pub type UserName = Text
  where not it.is_blank() and it.char_count() <= 100, "Enter a name of up to 100 characters."

pub type FarmName = Text
  where not it.is_blank() and it.char_count() <= 60, "Enter a name of up to 60 characters."

pub type FarmerName = Text where it.char_count() <= 100, "Keep the name to 100 characters."
pub type Phone = Text where it.char_count() <= 30, "Keep the number to 30 characters."

// A question, a reply or a reason.
pub type Remark = Text
  where not it.is_blank() and it.char_count() <= 300, "Enter 1 to 300 characters."

// `former_names` has each name that has left the plan since the trial's first report, with the id
// that last had it. `reopenings` lets a late request to close a trial be told from a new one.
pub data Trial {
  breeder_id: Text,
  plan: Plan,
  former_names: List<Variety> = [],
  is_sample: Bool = false,
  is_closed: Bool = false,
  reopenings: Int = 0,
}

pub fn Trial.used_names(self) -> List<Variety> { @plan.varieties + @former_names }

// Names are the same if they differ only in case, in how their spaces and accents were typed, or in
// characters that aren't drawn.
pub fn name_key(name: Str) -> Text {
  var drawn = ""
  for c in name.chars {
    if not unicode.is_default_ignorable(c) { drawn.push_char(c) }
  }

  unicode.name_key(unicode.words(drawn).join(" "))
}

pub fn have_same_name(a: Variety, b: Variety) -> Bool { name_key(a.name) == name_key(b.name) }

// A farm belongs to one trial. If the same land is in a later trial too, that's another row.
pub data Farm { trial_id: Text, name: FarmName, region: Region, officer_id: Text? }

pub data FarmIndexes {
  trial: store.Index<Text>,
  officer: store.Index<Text>,

  // By trial and `name_key`. It isn't unique, since older releases told more names apart.
  name: store.Index<(Text, Text)>,
}

pub FarmIndexes is store.Indexes<Text, Farm> {
  fn add_keys(edit self, _id: Text, farm: Farm) {
    @trial.add(farm.trial_id)
    if farm.officer_id is some(officer_id) { @officer.add(officer_id) }
    @name.add((farm.trial_id, name_key(farm.name)))
  }
}

pub data Contact { farmer: FarmerName = "", phone: Phone = "" }

// A plot is one variety on one farm, and its newest report is the one that counts. The finding's
// owner is the farm. `variety_name` is what the officer knew the variety as, and is none in a
// report from before that was saved.
pub data Report {
  trial_id: Text,
  variety_name: Text? = none,
  author_id: Text,
  at: Moment,
  finding: Private<Finding>,
}

// The ids of the farm, the variety and the report. A later report's id sorts after an earlier
// one's.
pub type ReportKey = (Text, Int, Text)

pub data ReportIndexes { variety: store.Index<(Text, Int)> }  // by the ids of trial and variety

pub ReportIndexes is store.Indexes<ReportKey, Report> {
  fn add_keys(edit self, key: ReportKey, report: Report) { @variety.add((report.trial_id, key.1)) }
}

// A remark's owner is the farm.
pub type Step = query(Private<Remark>) | reply(Private<Remark>) | acceptance

// One step in checking a plot. `report_id` is that of the plot's newest report at the time.
pub data Check { step: Step, report_id: Text, author_id: Text, at: Moment }

// The ids of the farm, the variety and the check.
pub type CheckKey = (Text, Int, Text)

// A farm was set aside, for a reason whose owner is the farm. If there's none, it was restored.
pub data Aside { author_id: Text, at: Moment, reason: Private<Remark>? }

// The ids of the farm and the row. A farm's newest row says whether it's set aside.
pub type AsideKey = (Text, Text)

pub type State {
  // By user id. Show these to others, and not email addresses.
  pub names: store.Table<Text, UserName> = store.Table(),
  pub trials: store.Table<Text, Trial> = store.Table(),                             // by id
  pub farms: store.Table<Text, Farm, store.InMemory, FarmIndexes> = store.Table(),  // by id

  // By farm id, which is also the row's owner.
  pub contacts: store.Table<Text, Private<Contact>> = store.Table(),
  pub reports: store.Table<ReportKey, Report, store.InMemory, ReportIndexes> = store.Table(),
  pub checks: store.Table<CheckKey, Check> = store.Table(),
  pub asides: store.Table<AsideKey, Aside> = store.Table(),
}

pub State is store.Tables

pub const database = saved_state.Database<State>.new()

// Users sign in with an email address that they've shown is theirs. Their session is in a cookie.
pub const store_options: saved_state.Options = saved_state.Options {
  members: members.Options {
    token_transport: :cookie,
    names: :confirmed_emails,
    // So that an admin who leaves can be removed by another. Any admin can then demote or disable
    // the rest.
    top_role: Role.admin.rank(),
  },
}

// These three count a report even if it has been withdrawn, since it's still in the farm's history.
pub fn State.has_reports(self, farm_id: Str) -> Bool { @reports.count_under(farm_id) > 0 }

pub fn State.is_reported(self, trial_id: Str, variety_id: Int) -> Bool {
  // The rules and the mutations both call this, so only this claim would notice a wrong index.
  claim result == any key: ReportKey {
    key.1 == variety_id and @reports.row(key)?.trial_id == trial_id
  }

  @reports.count_by(it => it.variety, (trial_id, variety_id)) > 0
}

pub fn State.has_any_report(self, trial_id: Str, plan: Plan) -> Bool {
  plan.varieties.any(variety => @is_reported(trial_id, variety.id))
}

// ## The report that counts

spec fn State.is_unreported(self, farm_id: Str, variety_id: Int) -> Bool {
  every id: Text { @reports.row((farm_id, variety_id, id)) is none }
}

// Whether this is the key of a report, and its plot has no later one.
pub spec fn State.is_newest(self, key: ReportKey) -> Bool {
  @reports.row(key) is not none
    and every id: Text { id <= key.2 or @reports.row((key.0, key.1, id)) is none }
}

pub fn State.newest_key(self, farm_id: Str, variety_id: Int) -> ReportKey? {
  claim if result is some(key) { key.0 == farm_id and key.1 == variety_id and @is_newest(key) }
  claim if result is none { @is_unreported(farm_id, variety_id) }

  @reports.all().under((farm_id, variety_id)).reversed().limit(1).keys().first()
}

// Whether `finding` is what the plot's newest report says, or is blank if it has no report.
pub spec fn State.is_current(self, farm_id: Str, variety_id: Int, finding: Finding) -> Bool {
  match @newest_key(farm_id, variety_id) {
    some(key) => @reports.row(key)?.finding == Private(farm_id, finding)
    none => finding == Finding { outcome: :missing, note: "" }
  }
}

// The chart, the farm's page and corrections all get a plot's finding here. The reader's owner is
// the farm.
pub fn State.current_finding(self, reader: Reader, variety_id: Int) -> Finding {
  claim @is_current(reader.owner, variety_id, result)

  key = @newest_key(reader.owner, variety_id) else return Finding {}
  @reports.get(key)?.finding.read(reader) else panic("a finding's owner is its farm")
}

// ## Checks

pub fn State.newest_check(self, farm_id: Str, variety_id: Int) -> CheckKey? {
  claim if result is some(key) {
    key.0 == farm_id and key.1 == variety_id and @checks.row(key) is not none
  }

  claim every id: Text {
    @checks.row((farm_id, variety_id, id)) is none or (result is some(key) and id <= key.2)
  }

  @checks.all().under((farm_id, variety_id)).reversed().limit(1).keys().first()
}

// How far a plot's checks have got.
pub type Stage = unchecked | queried | answered | accepted

pub fn State.stage(self, farm_id: Str, variety_id: Int) -> Stage {
  // A plot is accepted, or waiting for an answer, just while its newest check is of that kind and
  // is of the report that counts.
  spec last = if @newest_check(farm_id, variety_id) is some(found) {
    @checks.row(found)
  } else {
    none
  }

  spec is_current = last is some(it) and @is_newest((farm_id, variety_id, it.report_id))
  claim (result is :accepted) == (is_current and last?.step is some(:acceptance))
  claim (result is :queried) == (is_current and last?.step is some(:query(_)))

  // Only an acceptance ends a query.
  claim (result is :queried | :answered) == (last?.step is some(:query(_) | :reply(_)))

  key = @newest_check(farm_id, variety_id) else return :unchecked
  check = @checks.get(key) else panic("it was just found")
  stage_after(
    check.step,
    @newest_key(farm_id, variety_id) != (farm_id, variety_id, check.report_id),
  )
}

// A new report answers a query, and isn't covered by an earlier acceptance.
table stage_after(last: Step, is_reported_since: Bool) -> Stage {
  :query(_)   | false => :queried
  :query(_)   | true  => :answered
  :reply(_)   | _     => :answered
  :acceptance | false => :accepted
  :acceptance | true  => :unchecked
}

// ## Asides

pub fn State.newest_aside(self, farm_id: Str) -> AsideKey? {
  claim if result is some(key) { key.0 == farm_id and @asides.row(key) is not none }
  claim every id: Text {
    @asides.row((farm_id, id)) is none or (result is some(key) and id <= key.1)
  }

  @asides.all().under(farm_id).reversed().limit(1).keys().first()
}

pub fn State.is_set_aside(self, farm_id: Str) -> Bool {
  claim result == (@newest_aside(farm_id) is some(key) and @asides.row(key)?.reason is not none)

  @newest_aside(farm_id) is some(key) and @asides.get(key)?.reason is not none
}

// ## Removing a farm

// Only for a farm that's being removed.
pub fn State.remove_checks_and_asides(edit self, farm_id: Str) {
  claim identical(self, State { ..old self, checks: @checks, asides: @asides })
  claim every key: CheckKey {
    identical(@checks.row(key), (old self).checks.row(key))
      or (key.0 == farm_id and @checks.row(key) is none)
  }

  claim every key: AsideKey {
    identical(@asides.row(key), (old self).asides.row(key))
      or (key.0 == farm_id and @asides.row(key) is none)
  }

  _ = @checks.remove_range(:under(farm_id))
  _ = @asides.remove_range(:under(farm_id))
}
