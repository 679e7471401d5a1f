// The harvests that a trial's chart is drawn from. The page fits the lines itself.
import server/backend { User }
import ../share/harvest { FarmYields }
import ../share/nigeria { Region }
import ../share/plan { Variety }
import ./access { FarmOutcomes }
import ./state { State }
import ./statuses

// `has_failed` is in the order of the varieties, as the yields are.
pub data ChartedFarm { key name: Text, region: Region, harvest: FarmYields, has_failed: List<Bool> }

// Every officer in the trial gets this, so it has no reason.
pub data SetAsideFarm { name: Text, region: Region }

pub data Results {
  varieties: List<Variety>,
  farms: List<ChartedFarm>,
  waiting: List<Region>,  // of each farm that has a plot still to report, and isn't set aside
  set_aside: List<SetAsideFarm>,

  // What `farms` would be with none set aside, in the order that it would have, since that can
  // affect a line's rounding. It's empty unless one is.
  if_restored: List<ChartedFarm>,

  // The region of each plot that's both in the chart and on the Checks tab. Only breeders get any.
  to_check: List<Region>,
}

export query of_trial(user: User, db: State, trial_id: Text) -> Results {
  claim if succeeds { db.trials.row(trial_id)?.plan.varieties == result.varieties }

  // Each of the trial's farms is charted, waiting or set aside, in its own region.
  claim if succeeds and access.pooled(db, user, trial_id) returns rows {
    kept = rows.filter(row => not row.is_set_aside)
    are_drawn_from(result.farms, kept.filter(row => not has_missing_plot(row)))
      and result.waiting == kept.filter(row => has_missing_plot(row)).map(row => row.farm.region)
      and result.set_aside == rows
        .filter(row => row.is_set_aside)
        .map(row => SetAsideFarm { name: row.farm.name, region: row.farm.region })
  }

  claim if succeeds and access.pooled(db, user, trial_id) returns rows {
    result.set_aside.is_empty()
      or are_drawn_from(result.if_restored, rows.filter(row => not has_missing_plot(row)))
  }

  claim if succeeds and not access.is_breeder(user) { result.to_check.is_empty() }

  // No farm is lost, or counted twice.
  claim if succeeds and access.pooled(db, user, trial_id) returns rows {
    result.farms.size + result.waiting.size + result.set_aside.size == rows.size
  }

  varieties = access.trial(db, user, trial_id).plan.varieties
  pooled = access.pooled(db, user, trial_id)
  (set_aside, counted) =
    (pooled.filter(row => row.is_set_aside), pooled.filter(row => not row.is_set_aside))
  proof set_aside_or_not(pooled)
  Results {
    varieties,
    farms: charted(counted),
    waiting: waiting(counted),
    set_aside: set_aside.map(row => SetAsideFarm { name: row.farm.name, region: row.farm.region }),
    if_restored: if set_aside.is_empty() { [] } else { charted(pooled) },
    to_check: if access.is_breeder(user) {
      plots_to_check(db, varieties, counted.filter(is_fully_reported))
    } else {
      []
    },
  }
}

proof fn set_aside_or_not(rows: [FarmOutcomes]) {
  claim rows.filter(row => row.is_set_aside).size + rows.filter(row => not row.is_set_aside).size
    == rows.size

  if rows.size > 0 { set_aside_or_not(rows[..rows.size - 1]) }
}

// A farm that's set aside can be fully reported, though it isn't in the chart and so isn't
// complete.
fn is_fully_reported(row: FarmOutcomes) -> Bool { harvest.are_all_reported(row.outcomes) }

fn waiting(rows: [FarmOutcomes]) -> List<Region> {
  proved require every row in rows { not row.outcomes.is_empty() }
  claim result == rows.filter(row => has_missing_plot(row)).map(row => row.farm.region)
  claim result.size + rows.count(is_fully_reported) == rows.size

  rows.filter(row => not is_fully_reported(row)).map(row => row.farm.region)
}

fn plots_to_check(db: State, varieties: [Variety], rows: [FarmOutcomes]) -> List<Region> {
  rows.flat_map(row => List.filled(statuses.count_listed(db, varieties, row), row.farm.region))
}

spec fn has_missing_plot(row: FarmOutcomes) -> Bool {
  row.outcomes.any(outcome => outcome is :missing)
}

spec fn are_drawn_from(farms: [ChartedFarm], rows: [FarmOutcomes]) -> Bool {
  farms.size == rows.size and every i in 0..rows.size { farms[i].is_drawn_from(rows[i]) }
}

spec fn ChartedFarm.is_drawn_from(self, row: FarmOutcomes) -> Bool {
  @name == row.farm.name
    and @region == row.farm.region
    and harvest.farm_yields(row.outcomes) == @harvest
    and @has_failed.size == row.outcomes.size
    and every i in 0..row.outcomes.size { @has_failed[i] == (row.outcomes[i] is :failed(_)) }
}

fn charted(pooled: [FarmOutcomes]) -> List<ChartedFarm> {
  // It has each farm whose plots are all reported, once, with its own yields, region and failures.
  claim are_drawn_from(result, pooled.filter(is_fully_reported))

  // That's in the words of `of_trial`'s claims, for farms that have plots.
  claim if pooled.all(row => not row.outcomes.is_empty()) {
    are_drawn_from(result, pooled.filter(row => not has_missing_plot(row)))
  }

  // A plot that's counted as failed adds nothing to its variety's yield.
  claim every farm in result {
    every i in 0..farm.has_failed.size {
      if farm.has_failed[i] { farm.harvest.yields[i] == 0 }
    }
  }

  pooled.filter_map(row => ChartedFarm {
    name: row.farm.name,
    region: row.farm.region,
    harvest: try harvest.farm_yields(row.outcomes),
    has_failed: row.outcomes.map(outcome => outcome is :failed(_)),
  })
}
