// These tests break each rule on purpose. The mutations never do, so nothing else would notice if
// a rule were weakened or removed.
import ../share/plan { Variety }
import ./trials { plan_of }

// Bisi and Chidi are breeders. Everyone else but the admin is an officer.
table role_of(user_id: Str) -> Role {
  "admin"           => :admin
  "bisi" or "chidi" => :breeder
  _                 => :officer
}

fn trial_of(breeder_id: Str) -> Trial { Trial { breeder_id, plan: plan_of(["Hardy", "Bounty"]) } }

fn report_by(author_id: Str, at: Moment = Moment.epoch()) -> Report {
  Report {
    trial_id: "t",
    variety_name: "Hardy",
    author_id,
    at,
    finding: Private("f", Finding { outcome: :failed(:pests) }),
  }
}

fn farm_of(name: Str, officer_id: Str) -> Farm {
  Farm { trial_id: "t", name, region: :benue, officer_id }
}

// Bisi runs the trial "t", and has assigned its farm "f" to Ada.
fn sample_state() -> State {
  var sample = State {}
  sample.trials.insert("t", trial_of("bisi"))
  sample.farms.insert("f", farm_of("Otukpo", "ada"))
  sample
}

// The same, once Ada has reported on the first variety.
fn reported_state() -> State {
  var sample = sample_state()
  sample.reports.insert(("f", 1, "r1"), report_by("ada"))
  sample
}

// Returns the name of the rule that stops this edit, or none if it's allowed.
fn refusal(user_id: Str, before: State = sample_state(), make_edit: fn(edit State)) -> Text? {
  var after = copy before
  var tx = saved_state.fake_tx(user_id, Moment.epoch(), role_of(user_id).rank())
  make_edit(edit after)
  saved_state.run_rules(before, after, edit tx)
  tx.broken_rule.map(broken => "{broken.text()}")
}

test "only a breeder can set someone else's name" {
  expect refusal(each("ada", "bisi"), db => db.names.put("ada", "Ada")) is none
  expect refusal("musa", db => db.names.put("ada", "Ada"))
    == "only a breeder can set someone else's name"
}

test "only its breeder or an admin changes a trial" {
  rule = "only its breeder or an admin changes a trial"
  expect refusal("chidi", db => db.trials.put("new", trial_of("chidi"))) is none
  expect refusal(each("bisi", "admin"), db => {
    db.farms.remove("f")
    db.trials.remove("t")
  }) is none

  expect refusal("ada", db => db.trials.put("new", trial_of("ada"))) == rule
  expect refusal("chidi", db => db.trials.put("new", trial_of("bisi"))) == rule
  expect refusal("chidi", db => db.trials.put("t", trial_of("chidi"))) == rule
  expect refusal("chidi", db => db.trials.remove("t")) == rule
}

test "only a trial's breeder or an admin sets up its farms" {
  rule = "only a trial's breeder or an admin sets up its farms"
  (user_id, expected): (Str, Text?) =
    each(("bisi", none), ("admin", none), ("chidi", rule), ("ada", rule))
  expect refusal(user_id, db => db.farms.put("new", farm_of("Uromi", "ada"))) == expected
  expect refusal(user_id, db => db.farms.put("f", farm_of("Otukpo", user_id + "2"))) == expected
  expect refusal(user_id, db => db.farms.remove("f")) == expected
}

test "only a trial's breeder or an admin sets its farmers" {
  contact = Private("f", Contact { farmer: "Ene" })
  expect refusal("bisi", db => db.contacts.put("f", contact)) is none
  expect refusal(each("ada", "chidi"), db => db.contacts.put("f", contact))
    == "only a trial's breeder or an admin sets its farmers"
}

test "a farm never moves to another trial" {
  expect refusal("bisi", db => {
    db.trials.put("other", trial_of("bisi"))
    db.farms.put("f", Farm { ..farm_of("Otukpo", "ada"), trial_id: "other" })
  }) == "a farm never moves to another trial"
}

test "a trial's farms have different names" {
  expect refusal("bisi", db => db.farms.put("new", farm_of("OTUKPO", "ada")))
    == "a trial's farms have different names"
}

test "only a farm's officer reports on it" {
  expect refusal("ada", db => db.reports.put(("f", 1, "r1"), report_by("ada"))) is none
  user_id = each("musa", "bisi", "admin", "")
  expect refusal(user_id, db => db.reports.put(("f", 1, "r1"), report_by(user_id)))
    == "only a farm's officer reports on it"
}

test "a report says who made it, and when" {
  forged = each(report_by("musa"), report_by("ada", Moment.epoch() + 1h))
  expect refusal("ada", db => db.reports.put(("f", 1, "r1"), forged))
    == "a report says who made it, and when"
}

test "a report names the variety that it's for" {
  (variety_id, variety_name): (Int, Text?) = each((1, "Bounty"), (1, none), (2, "Hardy"))
  report = Report { ..report_by("ada"), variety_name }
  expect refusal("ada", db => db.reports.put(("f", variety_id, "r1"), report))
    == "a report names the variety that it's for"
}

test "a new report is its plot's newest" {
  on_bounty = Report { ..report_by("ada"), variety_name: "Bounty" }
  expect refusal("ada", reported_state(), db => db.reports.put(("f", 2, "r0"), on_bounty)) is none
  expect refusal("ada", reported_state(), db => db.reports.put(("f", 1, "r0"), report_by("ada")))
    == "a new report is its plot's newest"
}

test "a real report is never changed or erased" {
  rule = "a real report is never changed or erased"
  blank = Report { ..report_by("ada"), finding: Private("f", Finding {}) }
  expect refusal("ada", reported_state(), db => db.reports.put(("f", 1, "r2"), blank)) is none
  expect refusal("ada", reported_state(), db => db.reports.put(("f", 1, "r1"), blank)) == rule
  expect refusal(each("ada", "admin"), reported_state(), db => db.reports.remove(("f", 1, "r1")))
    == rule
}

test "nothing is left without its trial, its farm or its variety" {
  expect refusal("bisi", db => db.trials.remove("t")) == "a farm's trial exists"
  expect refusal("bisi", reported_state(), db => db.farms.remove("f")) == "a report's farm exists"

  rule = "a report's variety is in its trial"
  expect refusal("ada", db => db.reports.put(("f", 3, "r1"), report_by("ada"))) == rule
  var changed = trial_of("bisi")
  changed.plan.varieties = [Variety { id: 2, name: "Bounty" }, Variety { id: 3, name: "Local" }]
  changed.former_names = [Variety { id: 1, name: "Hardy" }]
  expect refusal("bisi", db => db.trials.put("t", changed)) is none
  expect refusal("bisi", reported_state(), db => db.trials.put("t", changed)) == rule
}

// Ada has reported on the first variety, which was Hardy. Each former name comes with its id.
fn renaming(to: [Str], former: [(Int, Str)], before: State = reported_state()) -> Text? {
  former_names = former.map(((id, name)) => Variety { id, name })
  refusal("bisi", before, db => db.trials.put("t", Trial {
    breeder_id: "bisi",
    plan: plan_of(to),
    former_names,
  }))
}

test "a name never passes to or from a variety that has reports" {
  rule = "a name never passes to or from a variety that has reports"
  expect renaming(["Bounty", "Hardy"], [], before: sample_state()) is none
  expect renaming(["Hardy 7", "Bounty"], [(1, "Hardy")]) is none
  expect renaming(["Hardy", "Local", "Bounty"], []) is none

  expect renaming(["Bounty", "Hardy"], []) == rule
  expect renaming(["Hardy 7", "HARDY"], [(1, "Hardy"), (2, "Bounty")]) == rule
  expect renaming(["Bounty", "Local"], [(1, "Hardy"), (2, "Bounty")]) == rule

  // Forgetting a name, or whose it was, would let it pass in the next change.
  expect renaming(["Hardy 7", "Bounty"], []) == rule
  expect renaming(["Hardy 7", "Bounty"], [(2, "Hardy")]) == rule
}

test "two varieties that an older release let have the same name can be told apart again" {
  var before = reported_state()
  before.trials.put("t", Trial { breeder_id: "bisi", plan: plan_of(["TME 419", "TME  419"]) })
  expect renaming(["TME 419", "Local"], [], before: before) is none
}

test "nothing in a closed trial changes" {
  rule = "nothing in a closed trial changes"
  closed = Trial { ..trial_of("bisi"), is_closed: true }
  var before = sample_state()
  before.trials.put("t", closed)
  expect refusal("bisi", before, db => db.trials.put("t", closed.reopened())) is none
  expect refusal("bisi", before, db => db.trials.put("t", Trial {
    ..closed,
    plan: plan_of(["A", "B"]),
  })) == rule

  expect refusal("admin", before, db => db.farms.put(each("f", "new"), farm_of("Uromi", "musa")))
    == rule
  expect refusal("bisi", before, db => db.farms.remove("f")) == rule
  expect refusal("bisi", before, db => db.contacts.put("f", Private("f", Contact {}))) == rule
  expect refusal("ada", before, db => db.reports.put(("f", 1, "r1"), report_by("ada"))) == rule
  expect refusal("bisi", before, db => db.asides.put(("f", "a1"), aside_by("bisi"))) == rule
}

test "only a trial that began as a sample can lose its reports" {
  sample = Trial { ..trial_of("bisi"), is_sample: true }
  expect refusal("bisi", db => db.trials.put("t", sample)) == "a real trial never becomes a sample"
  var before = reported_state()
  before.trials.put("t", sample)
  before.reports.put(("f", 1, "r2"), report_by("bisi"))
  expect refusal("bisi", before, db => db.reports.remove(("f", 1, "r2"))) is none

  // Even there, only those that its breeder made.
  expect refusal(each("bisi", "admin"), before, db => db.reports.remove(("f", 1, "r1")))
    == "a real report is never changed or erased"
}

test "even a sample keeps its reports while it's closed" {
  var before = reported_state()
  before.trials.put("t", Trial { ..trial_of("bisi"), is_sample: true, is_closed: true })
  before.reports.put(("f", 1, "r1"), report_by("bisi"))
  expect refusal("bisi", before, db => db.reports.remove(("f", 1, "r1")))
    == "a real report is never changed or erased"
}

// ## Checks

const question = Step.query(Private("f", Remark("Sure?")))
const answer = Step.reply(Private("f", Remark("Yes")))

fn check_by(author_id: Str, step: Step, report_id: Str = "r1") -> Check {
  Check { step, report_id, author_id, at: Moment.epoch() }
}

// Bisi has queried Ada's report.
fn queried_state() -> State {
  var sample = reported_state()
  sample.checks.insert(("f", 1, "c1"), check_by("bisi", question))
  sample
}

fn checking(user_id: Str, before: State, check: Check, id: Str = "c2") -> Text? {
  refusal(user_id, before, db => db.checks.put(("f", 1, id), check))
}

test "a trial's breeder checks a plot, and its officer replies" {
  rule = some(Text("a trial's breeder checks a plot, and its officer replies"))
  user_id = each("bisi", "admin", "chidi", "ada", "musa")
  expect checking(user_id, reported_state(), check_by(user_id, each(question, :acceptance)))
    == if user_id is "bisi" | "admin" { none } else { rule }
  expect checking(user_id, queried_state(), check_by(user_id, answer))
    == if user_id == "ada" { none } else { rule }
}

test "a check is of its plot's newest report" {
  rule = "a check is of its plot's newest report"
  var before = reported_state()
  before.reports.insert(("f", 1, "r2"), report_by("ada"))
  expect checking("bisi", before, check_by("bisi", :acceptance, report_id: "r2")) is none
  expect checking("bisi", each(before, sample_state()), check_by("bisi", :acceptance)) == rule
}

test "a query waits for an answer, and a reply for a query" {
  rule = "a query waits for an answer, and a reply for a query"
  expect checking("bisi", queried_state(), check_by("bisi", question)) == rule
  expect checking("ada", reported_state(), check_by("ada", answer)) == rule
}

test "a plot's check is signed, is its newest, and stays for as long as its farm" {
  (before, acceptance) = (queried_state(), check_by("bisi", :acceptance))
  expect checking("admin", before, acceptance) == "a check says who made it, and when"
  expect checking("bisi", before, acceptance, id: "c0") == "a new check is its plot's newest"
  rule = "a check stays as it is for as long as its farm"
  expect checking("bisi", before, acceptance, id: "c1") == rule
  expect refusal("bisi", before, db => db.checks.remove(("f", 1, "c1"))) == rule
}

test "a farm's checks go with the farm" {
  var before = sample_state()
  before.checks.insert(("f", 1, "c1"), check_by("bisi", question))
  expect refusal("bisi", before, db => db.farms.remove("f")) == "a check's farm exists"
  expect refusal("bisi", before, db => {
    db.farms.remove("f")
    db.remove_checks_and_asides("f")
  }) is none
}

test "nothing is checked in a closed trial" {
  var before = queried_state()
  before.trials.put("t", Trial { ..trial_of("bisi"), is_closed: true })
  (user_id, step) = each(("bisi", Step.acceptance), ("ada", answer))
  expect checking(user_id, before, check_by(user_id, step)) == "nothing in a closed trial changes"
}

// ## Asides

fn aside_by(author_id: Str, at: Moment = Moment.epoch()) -> Aside {
  Aside { author_id, at, reason: Private("f", Remark("Flooded")) }
}

// Bisi has set the farm aside.
fn set_aside_state() -> State {
  var sample = sample_state()
  sample.asides.insert(("f", "a1"), aside_by("bisi"))
  sample
}

test "only a trial's breeder or an admin sets its farms aside" {
  rule = "only a trial's breeder or an admin sets its farms aside"
  (user_id, expected): (Str, Text?) =
    each(("bisi", none), ("admin", none), ("chidi", rule), ("ada", rule))
  expect refusal(user_id, db => db.asides.put(("f", "a1"), aside_by(user_id))) == expected
}

test "setting a farm aside is signed, and is the newest of its farm's steps" {
  forged = each(aside_by("admin"), aside_by("bisi", Moment.epoch() + 1h))
  expect refusal("bisi", db => db.asides.put(("f", "a1"), forged))
    == "an aside says who made it, and when"
  expect refusal("bisi", set_aside_state(), db => db.asides.put(("f", "a0"), aside_by("bisi")))
    == "a new aside is its farm's newest"
}

test "a farm's having been set aside stays on record, and goes with the farm" {
  (before, rule) = (set_aside_state(), "an aside stays as it is for as long as its farm")
  expect refusal("admin", before, db => db.asides.put(("f", "a1"), aside_by("admin"))) == rule
  expect refusal("bisi", before, db => db.asides.remove(("f", "a1"))) == rule
  expect refusal("bisi", before, db => db.farms.remove("f")) == "an aside's farm exists"
  expect refusal("bisi", before, db => {
    db.farms.remove("f")
    db.remove_checks_and_asides("f")
  }) is none
}
