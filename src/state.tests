// These tests break each rule on purpose. The mutations never do, so nothing else would notice if
// a rule were weakened or removed.
import ./trials { plan_of }

// Bisi and Chidi are breeders. Everyone else but the admin is an officer.
table role_of(user_id: Str) -> Role {
  "admin"           => :admin
  "bisi" or "chidi" => :breeder
  _                 => :officer
}

fn trial_of(breeder_id: Str) -> Trial { Trial { breeder_id, plan: plan_of(["Hardy", "Bounty"]) } }

// Bisi runs the trial "t".
fn sample_state() -> State {
  var sample = State {}
  sample.trials.insert("t", trial_of("bisi"))
  sample
}

// Returns the name of the rule that stops this edit, or none if it's allowed.
fn refusal(user_id: Str, before: State = sample_state(), make_edit: fn(edit State)) -> Text? {
  var after = copy before
  var tx = saved_state.fake_tx(user_id, Moment.epoch(), role_of(user_id).rank())
  make_edit(edit after)
  saved_state.run_rules(before, after, edit tx)
  tx.broken_rule.map(broken => "{broken.text()}")
}

test "only a breeder can set someone else's name" {
  expect refusal(each("ada", "bisi"), db => db.names.put("ada", "Ada")) is none
  expect refusal("musa", db => db.names.put("ada", "Ada"))
    == "only a breeder can set someone else's name"
}

test "only its breeder or an admin changes a trial" {
  rule = "only its breeder or an admin changes a trial"
  expect refusal("chidi", db => db.trials.put("new", trial_of("chidi"))) is none
  expect refusal(each("bisi", "admin"), db => db.trials.remove("t")) is none
  expect refusal("ada", db => db.trials.put("new", trial_of("ada"))) == rule
  expect refusal("chidi", db => db.trials.put("new", trial_of("bisi"))) == rule
  expect refusal("chidi", db => db.trials.put("t", trial_of("chidi"))) == rule
  expect refusal("chidi", db => db.trials.remove("t")) == rule
}
