// The harvests that a trial's chart is drawn from. The page fits the lines itself.
import server/backend { User }
import ../share/harvest { FarmYields }
import ../share/nigeria { Region }
import ../share/plan { Variety }
import ./access { FarmOutcomes }
import ./state { State }

// `has_failed` is in the order of the varieties, as the yields are.
pub data ChartedFarm { key name: Text, region: Region, harvest: FarmYields, has_failed: List<Bool> }

// `waiting` has the region of each farm that isn't in the chart yet.
pub data Results { varieties: List<Variety>, farms: List<ChartedFarm>, waiting: List<Region> }

export query of_trial(user: User, db: State, trial_id: Text) -> Results {
  claim if succeeds { db.trials.row(trial_id)?.plan.varieties == result.varieties }

  // Each of the trial's farms is either charted or waiting, in its own region.
  claim if succeeds and access.pooled(db, user, trial_id) returns rows {
    are_drawn_from(result.farms, rows.filter(row => not has_missing_plot(row)))
      and result.waiting == rows.filter(row => has_missing_plot(row)).map(row => row.farm.region)
  }

  pooled = access.pooled(db, user, trial_id)
  Results {
    varieties: access.trial(db, user, trial_id).plan.varieties,
    farms: charted(pooled),
    waiting: pooled.filter(row => not is_complete(row)).map(row => row.farm.region),
  }
}

spec fn has_missing_plot(row: FarmOutcomes) -> Bool {
  row.outcomes.any(outcome => outcome is :missing)
}

spec fn are_drawn_from(farms: [ChartedFarm], rows: [FarmOutcomes]) -> Bool {
  farms.size == rows.size and every i in 0..rows.size { farms[i].is_drawn_from(rows[i]) }
}

spec fn ChartedFarm.is_drawn_from(self, row: FarmOutcomes) -> Bool {
  @name == row.farm.name
    and @region == row.farm.region
    and harvest.farm_yields(row.outcomes) == @harvest
    and @has_failed.size == row.outcomes.size
    and every i in 0..row.outcomes.size { @has_failed[i] == (row.outcomes[i] is :failed(_)) }
}

fn is_complete(row: FarmOutcomes) -> Bool { harvest.progress(row.outcomes) is :complete }

fn charted(pooled: [FarmOutcomes]) -> List<ChartedFarm> {
  // Each farm in the chart has a report for every plot, and is drawn with its own yields.
  claim every farm in result {
    any row in pooled {
      row.farm.name == farm.name
        and not row.outcomes.any(outcome => outcome is :missing)
        and harvest.farm_yields(row.outcomes) == farm.harvest
    }
  }

  // No complete farm is left out, or counted twice.
  claim result.size == pooled.count(is_complete)
  claim every row in pooled {
    if is_complete(row) {
      any farm in result { farm.name == row.farm.name }
    }
  }

  // It has its own region and failed plots too.
  claim are_drawn_from(result, pooled.filter(is_complete))

  // A plot that's counted as failed adds nothing to its variety's yield.
  claim every farm in result {
    every i in 0..farm.has_failed.size {
      if farm.has_failed[i] { farm.harvest.yields[i] == 0 }
    }
  }

  pooled.filter_map(row => ChartedFarm {
    name: row.farm.name,
    region: row.farm.region,
    harvest: try harvest.farm_yields(row.outcomes),
    has_failed: row.outcomes.map(outcome => outcome is :failed(_)),
  })
}
