// The plots that a breeder should look at before trusting the chart, and the questions about them.
import calls { Seen }
import extra/text_order
import server/backend { Staff, Tx, User }
import server/private_rows { Private }
import ../share/harvest { Finding }
import ../share/plan { Variety }
import ./access
import ./farms { ListedFarm }
import ./state { Check, Remark, State, Step }
import ./statuses { Status }

// The ids of a plot's newest report and check. A report that's changed and then changed back has
// another id, so this shows whether someone has seen all that has been said of the plot.
pub data Revision { farm_id: Text, variety_id: Int, report_id: Text?, check_id: Text? }

// Whether the plot has no report or check that's later than these.
pub spec fn Revision.is_latest(self, db: State) -> Bool {
  every id: Text {
    (db.reports.row((@farm_id, @variety_id, id)) is none
        or (@report_id is some(last) and id <= last))
      and (db.checks.row((@farm_id, @variety_id, id)) is none
        or (@check_id is some(last) and id <= last))
  }
}

pub fn revision_of(db: State, farm_id: Str, variety_id: Int) -> Revision {
  claim result.farm_id == farm_id and result.variety_id == variety_id and result.is_latest(db)

  Revision {
    farm_id,
    variety_id,
    report_id: db.newest_key(farm_id, variety_id).map(key => copy key.2),
    check_id: db.newest_check(farm_id, variety_id).map(key => copy key.2),
  }
}

// A query that hasn't been ended by an acceptance. If it's answered but has no reply, a new report
// answered it.
pub data Question { text: Text, as_queried: Finding, is_answered: Bool, reply: Text? }

pub fn question_on(db: State, user: User, farm_id: Str, variety_id: Int) -> Question? {
  stage = db.stage(farm_id, variety_id)
  if stage is :unchecked | :accepted { return none }
  var reply: Text? = none
  for row in db.checks.all().under((farm_id, variety_id)).reversed() {
    match row.value().step {
      :reply(answer) => reply = Text(access.open(db, user, farm_id, answer))
      :query(question) => {
        report = db.reports.get((farm_id, variety_id, row.value().report_id))
          else panic("a check is of a report")
        return Question {
          text: access.open(db, user, farm_id, question),
          as_queried: access.open(db, user, farm_id, report.finding),
          is_answered: stage is :answered,
          reply,
        }
      }
      :acceptance => break
    }
  }

  panic("a reply follows a query")
}

// `position` is the plot's place among the trial's varieties, and so among its farm's outcomes.
pub data ListedPlot {
  farm: ListedFarm,
  position: Size,
  status: Status,
  finding: Finding,
  revision: Revision,
  question: Question?,
}

pub data Checklist { varieties: List<Variety>, plots: List<ListedPlot>, may_change: Bool }

export query in_trial(breeder: Staff, db: State, trial_id: Text) -> Checklist {
  user = User.of_staff(breeder)
  trial = access.trial(db, user, trial_id)
  varieties = trial.plan.varieties
  var plots = List<ListedPlot>()
  for row in access.farms_in(db, user, trial_id) {
    farm = farms.listed(db, trial.plan, row)
    for position, given in farm.statuses {
      status = given else continue
      if not status.is_listed { continue }
      variety_id = varieties[position].id
      plots.push(ListedPlot {
        farm,
        position,
        status,
        finding: access.finding(db, user, farm.id, variety_id),
        revision: revision_of(db, farm.id, variety_id),
        question: question_on(db, user, farm.id, variety_id),
      })
    }
  }

  text_order.sort_by(edit plots, plot => copy plot.farm.name)
  plots.sort_by(plot => Int(plot.status))
  Checklist { varieties, plots, may_change: access.may_change(user, trial) }
}

// How many plots are on that list, or none for someone who doesn't have it.
export query count(user: User, db: State, trial_id: Text) -> Int? {
  varieties = access.trial(db, user, trial_id).plan.varieties
  if not access.is_breeder(user) { return none }
  access.farms_in(db, user, trial_id).sum(row => statuses.count_listed(db, varieties, row))
}

// ## Steps

export mutation ask(
  breeder: Staff,
  edit db: State,
  edit tx: Tx,
  seen: Seen<Revision>,
  question: Remark,
) {
  claim if succeeds { seen.value.is_latest(old db) }
  claim identical(db.reports, old db.reports)

  Revision { farm_id, variety_id, .. } = seen.value
  _ = access.farm_to_change(db, tx, farm_id)
  check_unchanged(db, seen)
  if access.finding(db, User.of_staff(breeder), farm_id, variety_id).outcome is :missing {
    fail calls.invalid("This plot isn't reported, so there's nothing to query.")
  }

  if db.stage(farm_id, variety_id) is :queried {
    fail calls.invalid("This plot already has a query that's waiting for an answer.")
  }

  record(edit db, edit tx, seen.value, :query(Private(farm_id, question)))
}

export mutation reply(
  user: User,
  edit db: State,
  edit tx: Tx,
  seen: Seen<Revision>,
  answer: Remark,
) {
  claim if succeeds { seen.value.is_latest(old db) }
  claim identical(db.reports, old db.reports)

  Revision { farm_id, variety_id, .. } = seen.value
  _ = access.farm_to_report_on(db, user, farm_id, doing: "answer its queries")
  check_unchanged(db, seen)
  if db.stage(farm_id, variety_id) is not :queried {
    fail calls.invalid("This plot has no query that's waiting for an answer.")
  }

  record(edit db, edit tx, seen.value, :reply(Private(farm_id, answer)))
}

export mutation accept(breeder: Staff, edit db: State, edit tx: Tx, seen: Seen<Revision>) {
  claim if succeeds { seen.value.is_latest(old db) }
  claim identical(db.reports, old db.reports)

  Revision { farm_id, variety_id, .. } = seen.value
  _ = access.farm_to_change(db, tx, farm_id)
  check_unchanged(db, seen)
  if not is_listed(db, User.of_staff(breeder), farm_id, variety_id) {
    fail calls.invalid("This plot isn't waiting to be checked.")
  }

  record(edit db, edit tx, seen.value, :acceptance)
}

fn check_unchanged(db: State, seen: Seen<Revision>) {
  current = revision_of(db, seen.value.farm_id, seen.value.variety_id)
  what = if current.report_id == seen.value.report_id {
    "This plot has been queried, answered or accepted"
  } else {
    "This plot's report has changed"
  }

  seen.check_unchanged(current, message: "{what} since you looked. Read it, and try again.")
}

fn is_listed(db: State, user: User, farm_id: Str, variety_id: Int) -> Bool {
  row = access.farm_outcomes(db, user, farm_id)
  varieties = access.trial(db, user, row.farm.trial_id).plan.varieties
  position = varieties.find_where(it => it.id == variety_id) else return false
  statuses.of_farm(db, varieties, row)[position]?.is_listed == true
}

fn record(edit db: State, edit tx: Tx, plot: Revision, step: Step) {
  report_id = plot.report_id else panic("only a plot that has a report is checked")
  check = Check { step, report_id, author_id: tx.user_id, at: tx.now }
  db.checks.insert((plot.farm_id, plot.variety_id, tx.new_id()), check)
}
