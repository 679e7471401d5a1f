// A farm's plots, and its officer's reports on them.
import calls { Edit }
import server/backend { Tx, User }
import server/private_rows { Private }
import ../share/harvest { Finding }
import ../share/plan { Variety }
import ./access
import ./checks { Question, Revision }
import ./history { Entry }
import ./state { Report, State }

pub data Plot { variety: Variety, finding: Finding, revision: Revision, question: Question? }

// The plots are in the trial's order, and the history is newest first.
pub data FieldBook { plots: List<Plot>, history: List<Entry>, has_earlier: Bool, may_report: Bool }

// For the history's next page, pass the id of its last entry as `before`.
export query field_book(user: User, db: State, farm_id: Text, before: Text? = none) -> FieldBook {
  claim if succeeds {
    db.farms.row(farm_id) is some(farm)
      and db.trials.row(farm.trial_id)?.plan.varieties == result.plots.map(plot => plot.variety)
  }

  claim if succeeds {
    every plot in result.plots { db.is_current(farm_id, plot.variety.id, plot.finding) }
  }

  // No number of corrections makes the farm's page too large to open.
  claim if succeeds { result.history.size <= 100 }

  farm = access.farm(db, user, farm_id)
  trial = access.trial(db, user, farm.trial_id)
  page = history.page(db, user, farm_id, before)
  FieldBook {
    plots: trial.plan.varieties.map(variety => Plot {
      variety,
      finding: access.finding(db, user, farm_id, variety.id),
      revision: checks.revision_of(db, farm_id, variety.id),
      question: checks.question_on(db, user, farm_id, variety.id),
    }),
    history: page.entries,
    has_earlier: page.has_earlier,
    may_report: access.is_assigned(user, farm) and not trial.is_closed,
  }
}

// Reports a plot, corrects its report or withdraws it. This takes the whole variety as the officer
// saw it, so that a harvest isn't credited to another that has taken its place since.
export mutation report(
  user: User,
  edit db: State,
  edit tx: Tx,
  farm_id: Text,
  variety: Variety,
  change: Edit<Finding>,
) -> Finding {
  // A server that refused every report would keep all of its rules, so this says that it doesn't.
  claim if (old db).farms.row(farm_id) is some(farm)
      and farm.officer_id == user.id
      and (old db).trials.row(farm.trial_id) is some(trial)
      and not trial.is_closed
      and trial.plan.varieties.has(variety) {
    if access.finding(old db, user, farm_id, variety.id) returns seen {
      if change.over(seen) returns _ { succeeds }
    }
  }

  // It saves only over the finding that the officer saw, and returns what they entered.
  claim if succeeds {
    any seen: Finding {
      (old db).is_current(farm_id, variety.id, seen)
        and change.over(seen) returns entered
        and entered == result
    }
  }

  // That's saved as one report for this plot, unless it's on record already.
  claim if succeeds {
    (identical(db.reports, old db.reports) and db.is_current(farm_id, variety.id, result))
      or any id: Text {
        db.reports.differs_only_at(old db.reports, (farm_id, variety.id, id))
          and db.reports.row((farm_id, variety.id, id))?.finding == Private(farm_id, result)
      }
  }

  trial_id = access.farm_to_report_on(db, user, farm_id).trial_id
  if not access.trial(db, user, trial_id).plan.varieties.has(variety) {
    fail calls.invalid(
      "The breeder has changed this variety. Check the plot's label, and try again."
    )
  }

  current = access.finding(db, user, farm_id, variety.id)
  finding = change.over(current)
  if finding != current {
    report = Report {
      trial_id,
      variety_name: variety.name,
      author_id: user.id,
      at: tx.now,
      finding: Private(farm_id, finding),
    }

    db.reports.insert((farm_id, variety.id, tx.new_id()), report)
  }

  finding
}
