// A trial's farms, which its breeder sets up and assigns to officers.
import calls { Edit, Seen }
import extra/text_order
import server/backend { Staff, Tx, User }
import server/private_rows { Private }
import ../share/harvest { Outcome, Progress }
import ../share/nigeria { Region }
import ../share/plan { Plan, Variety }
import ./access { FarmOutcomes }
import ./account
import ./asides { AsideState }
import ./checks
import ./state { Contact, Farm, FarmName, FarmerName, Phone, State }
import ./statuses { Status }

// What a breeder enters for a farm.
pub data Details {
  name: FarmName,
  region: Region,
  officer_id: Text? = none,
  farmer: FarmerName = "",
  phone: Phone = "",
}

fn Details.farm_in(self, trial_id: Str) -> Farm {
  Farm { trial_id, name: @name, region: @region, officer_id: @officer_id }
}

fn Details.contact(self) -> Contact { Contact { farmer: @farmer, phone: @phone } }

pub data FarmSetup { key id: Text, details: Details }

// The outcomes and the statuses are in the order of the trial's varieties.
pub data ListedFarm {
  key id: Text,
  name: Text,
  region: Region,
  officer: Text?,
  outcomes: List<Outcome>,
  statuses: List<Status?>,
  progress: Progress,
}

// An officer gets only their own.
export query in_trial(user: User, db: State, trial_id: Text) -> List<ListedFarm> {
  plan = access.trial(db, user, trial_id).plan
  access.farms_in(db, user, trial_id).map(row => listed(db, plan, row))
}

// A query that's waiting for its officer.
pub data OpenQuery { farm_id: Text, farm: Text, variety: Variety, question: Text }

// The farms that someone has in one trial, by name.
pub data Assignment {
  key trial_id: Text,
  plan: Plan,
  farms: List<ListedFarm>,
  queries: List<OpenQuery>,
}

export query mine(user: User, db: State) -> List<Assignment> {
  access.trials_to_report_in(db, user).map(((trial_id, trial)) => {
    var own = access.farms_in(db, user, trial_id).filter(row => access.is_assigned(user, row.farm))
    text_order.sort_by(edit own, row => copy row.farm.name)
    Assignment {
      trial_id,
      plan: trial.plan,
      farms: own.map(row => listed(db, trial.plan, row)),
      queries: own.flat_map(row => open_queries(db, user, trial.plan, row)),
    }
  })
}

fn open_queries(db: State, user: User, plan: Plan, row: FarmOutcomes) -> List<OpenQuery> {
  plan.varieties.filter_map(variety => {
    question = try checks.question_on(db, user, row.id, variety.id)
    if question.is_answered { return none }
    OpenQuery { farm_id: row.id, farm: row.farm.name, variety, question: question.text }
  })
}

pub fn listed(db: State, plan: Plan, row: FarmOutcomes) -> ListedFarm {
  ListedFarm {
    id: row.id,
    name: row.farm.name,
    region: row.farm.region,
    officer: officer_name(db, row.farm),
    outcomes: row.outcomes,
    statuses: statuses.of_farm(db, plan.varieties, row),
    progress: harvest.progress(row.outcomes, row.is_set_aside),
  }
}

pub data FarmCard {
  setup: FarmSetup,
  trial_id: Text,
  plan: Plan,
  officer: Text?,
  aside: AsideState,
  is_closed: Bool,
  may_change: Bool,
  has_reports: Bool,
}

export query one(user: User, db: State, id: Text) -> FarmCard {
  farm = access.farm(db, user, id)
  trial = access.trial(db, user, farm.trial_id)
  FarmCard {
    setup: setup_of(db, user, id),
    trial_id: farm.trial_id,
    plan: trial.plan,
    officer: officer_name(db, farm),
    aside: asides.state_of(db, user, id),
    is_closed: trial.is_closed,
    may_change: access.may_change(user, trial),
    has_reports: db.has_reports(id),
  }
}

fn officer_name(db: State, farm: Farm) -> Text? {
  farm.officer_id.map(id => account.name_of(db, id))
}

fn setup_of(db: State, user: User, id: Str) -> FarmSetup {
  Farm { name, region, officer_id, .. } = access.farm(db, user, id)
  Contact { farmer, phone } = access.contact(db, user, id)
  FarmSetup { id, details: Details { name, region, officer_id, farmer, phone } }
}

// Returns the new farm's id.
export mutation add(
  _: Staff,
  edit db: State,
  edit tx: Tx,
  trial_id: Text,
  details: Details,
) -> Text {
  _ = access.trial_to_change(db, tx, trial_id)
  check_officer(tx, details.officer_id)
  id = tx.new_id()
  check_name_is_free(db, id, trial_id, details.name)
  db.farms.insert(id, details.farm_in(trial_id))
  db.contacts.insert(id, Private(id, details.contact()))
  id
}

export mutation update(
  breeder: Staff,
  edit db: State,
  edit tx: Tx,
  id: Text,
  change: Edit<Details>,
) -> Details {
  saved = access.farm_to_change(db, tx, id)
  details = change.over(setup_of(db, User.of_staff(breeder), id).details)
  if details.officer_id != saved.officer_id { check_officer(tx, details.officer_id) }
  check_name_is_free(db, id, saved.trial_id, details.name)
  db.farms.put(id, details.farm_in(saved.trial_id))
  db.contacts.put(id, Private(id, details.contact()))
  details
}

export mutation remove(breeder: Staff, edit db: State, edit tx: Tx, seen: Seen<FarmSetup>) {
  id = seen.value.id
  _ = access.farm_to_change(db, tx, id)
  seen.check_unchanged(setup_of(db, User.of_staff(breeder), id))
  if db.has_reports(id) {
    fail calls.invalid("This farm has reports, so it stays in the trial.")
  }

  db.farms.remove(id)
  db.contacts.remove(id)
  db.remove_checks_and_asides(id)
}

pub fn check_officer(tx: Tx, officer_id: Text?) {
  id = officer_id else return
  if tx.members.get(id)?.disabled != false {
    fail calls.invalid(
      "That person can't sign in any more. Choose someone else.",
      field: "officer_id",
    )
  }
}

fn check_name_is_free(db: State, id: Str, trial_id: Str, name: Str) {
  namesakes = db.farms.all_with_key(it => it.name, (trial_id, state.name_key(name))).keys()
  if namesakes.any(other_id => other_id != id) {
    fail calls.invalid("This trial already has a farm with that name.", field: "name")
  }
}
