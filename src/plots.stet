// A farm's plots, and its officer's reports on them.
import calls { Edit }
import server/backend { Tx, User }
import server/private_rows { Private }
import ../share/harvest { Finding }
import ../share/plan { Variety }
import ./access { OpenReport }
import ./account
import ./checks { Question, Revision }
import ./state { Report, State }

pub data Plot { variety: Variety, finding: Finding, revision: Revision, question: Question? }

pub type Event =
  | reported(Finding)
  | queried(question: Text)
  | replied(answer: Text)
  | accepted
  | set_aside(reason: Text)
  | restored

// One line of a farm's history. It has a variety if it's about one plot. In a report, `reported_as`
// is the variety's name at the time, if that has changed.
pub data Entry {
  key id: Text,
  variety: Text? = none,
  reported_as: Text? = none,
  event: Event,
  author: Text,
  at: Moment,
}

// The plots are in the trial's order, and the history is newest first.
pub data FieldBook { plots: List<Plot>, history: List<Entry>, has_earlier: Bool, may_report: Bool }

const history_page_size = 100

// For the history's next page, pass the id of its last entry as `before`.
export query field_book(user: User, db: State, farm_id: Text, before: Text? = none) -> FieldBook {
  claim if succeeds {
    db.farms.row(farm_id) is some(farm)
      and db.trials.row(farm.trial_id)?.plan.varieties == result.plots.map(plot => plot.variety)
  }

  claim if succeeds {
    every plot in result.plots { db.is_current(farm_id, plot.variety.id, plot.finding) }
  }

  // No number of corrections makes the farm's page too large to open.
  claim if succeeds { result.history.size <= 100 }

  farm = access.farm(db, user, farm_id)
  trial = access.trial(db, user, farm.trial_id)
  varieties = trial.plan.varieties
  limit = history_page_size + 1
  reports = access.reports(db, user, farm_id, before, limit)
  entries = reports.map(report => entry_for(db, varieties, report))
    + varieties.flat_map(variety => check_entries(db, user, farm_id, variety, before, limit))
    + aside_entries(db, user, farm_id, before, limit)
  var history = entries.sorted_by(entry => entry.id[..]).reversed()
  history.truncate(history_page_size)
  FieldBook {
    plots: varieties.map(variety => Plot {
      variety,
      finding: access.finding(db, user, farm_id, variety.id),
      revision: checks.revision_of(db, farm_id, variety.id),
      question: checks.question_on(db, user, farm_id, variety.id),
    }),
    history,
    has_earlier: entries.size > history_page_size,
    may_report: access.is_assigned(user, farm) and not trial.is_closed,
  }
}

fn entry_for(db: State, varieties: [Variety], report: OpenReport) -> Entry {
  // No change of plan takes the officer's name for a variety out of the history.
  claim if report.variety_name is some(name) { (result.reported_as else result.variety) == name }

  variety = varieties.first_where(it => it.id == report.variety_id)
    else panic("a report's variety is in its trial")
  Entry {
    id: report.id,
    variety: variety.name,
    reported_as: if report.variety_name == variety.name { none } else { report.variety_name },
    event: :reported(report.finding),
    author: account.name_of(db, report.author_id),
    at: report.at,
  }
}

// The plot's last `limit` checks before the given id.
fn check_entries(
  db: State,
  user: User,
  farm_id: Str,
  variety: Variety,
  before: Text?,
  limit: Size,
) -> List<Entry> {
  on_plot = db.checks.all().under((farm_id, variety.id))
  earlier = on_plot.before(before.map(id => (farm_id, variety.id, id)))
  earlier.reversed().limit(limit).to_list().map((((_, _, id), check)) => Entry {
    id,
    variety: variety.name,
    event: match check.step {
      :query(question) => :queried(access.open(db, user, farm_id, question))
      :reply(answer) => :replied(access.open(db, user, farm_id, answer))
      :acceptance => :accepted
    },
    author: account.name_of(db, check.author_id),
    at: check.at,
  })
}

// The last `limit` times that the farm was set aside or restored, before the given id.
fn aside_entries(db: State, user: User, farm_id: Str, before: Text?, limit: Size) -> List<Entry> {
  earlier = db.asides.all().under(farm_id).before(before.map(id => (farm_id, id)))
  earlier.reversed().limit(limit).to_list().map((((_, id), aside)) => Entry {
    id,
    event: match aside.reason {
      some(reason) => :set_aside(access.open(db, user, farm_id, reason))
      none => :restored
    },
    author: account.name_of(db, aside.author_id),
    at: aside.at,
  })
}

// Reports a plot, corrects its report or withdraws it. This takes the whole variety as the officer
// saw it, so that a harvest isn't credited to another that has taken its place since.
export mutation report(
  user: User,
  edit db: State,
  edit tx: Tx,
  farm_id: Text,
  variety: Variety,
  change: Edit<Finding>,
) -> Finding {
  // A server that refused every report would keep all of its rules, so this says that it doesn't.
  claim if (old db).farms.row(farm_id) is some(farm)
      and farm.officer_id == user.id
      and (old db).trials.row(farm.trial_id) is some(trial)
      and not trial.is_closed
      and trial.plan.varieties.has(variety) {
    if access.finding(old db, user, farm_id, variety.id) returns seen {
      if change.over(seen) returns _ { succeeds }
    }
  }

  // It saves only over the finding that the officer saw, and returns what they entered.
  claim if succeeds {
    any seen: Finding {
      (old db).is_current(farm_id, variety.id, seen)
        and change.over(seen) returns entered
        and entered == result
    }
  }

  // That's saved as one report for this plot, unless it's on record already.
  claim if succeeds {
    (identical(db.reports, old db.reports) and db.is_current(farm_id, variety.id, result))
      or any id: Text {
        db.reports.differs_only_at(old db.reports, (farm_id, variety.id, id))
          and db.reports.row((farm_id, variety.id, id))?.finding == Private(farm_id, result)
      }
  }

  trial_id = access.farm_to_report_on(db, user, farm_id).trial_id
  if not access.trial(db, user, trial_id).plan.varieties.has(variety) {
    fail calls.invalid(
      "The breeder has changed this variety. Check the plot's label, and try again."
    )
  }

  current = access.finding(db, user, farm_id, variety.id)
  finding = change.over(current)
  if finding != current {
    report = Report {
      trial_id,
      variety_name: variety.name,
      author_id: user.id,
      at: tx.now,
      finding: Private(farm_id, finding),
    }

    db.reports.insert((farm_id, variety.id, tx.new_id()), report)
  }

  finding
}
