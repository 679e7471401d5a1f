// A trial's farms, with what has been reported on each.
import browser
import fields
import icons { Icon }
import extra/data_table { Column, DataTable, FilterOption }
import ../../share/harvest { Outcome, Progress }
import ../../src/farms { ListedFarm }
import ../../src/trials
import ./figures { tonnes }
import ./new_farm_dialog { NewFarmDialog }
import ./plot_parts { PlotYield, ProgressBadge }
import ./plot_sheet
import ./trial_layout { TrialLayout }
import ./variety_columns

data Row { id: Text, name: Text, state: Text, officer: Text, average: Int?, progress: Progress }

Row is fields.Fields

fn Row.new(farm: ListedFarm) -> Row {
  Row {
    id: farm.id,
    name: farm.name,
    state: farm.region.label,
    officer: farm.officer else "Unassigned",
    average: harvest.farm_yields(farm.outcomes)?.average,
    progress: farm.progress,
  }
}

fn farm_columns() -> List<Column> {
  statuses = Progress.all.map(it => FilterOption { value: it.name, label: it.label })
  [
    data_table.column("name", "Farm"),
    data_table.column("state", "State", filter: true),
    data_table.column("officer", "Officer", filter: true),
    data_table.column("progress", "Status", options: statuses),
    data_table.column("average", "Average", searchable: false),
  ]
}

view FarmsScreen(id: Text) at "/trials/{id}/farms" in TrialLayout {
  live trial = await Server.trials.one(id)
  live listed = await Server.farms.in_trial(id)
  live outcomes = Map.of(@listed, farm => (farm.id, farm.outcomes))
  live columns = farm_columns() + variety_columns.columns_for(@trial.plan.varieties)
  live table =
    data_table.table(@listed.map(farm => Row(farm)), row => row.id, @columns, default_sort: "name")
  var is_adding = false

  fn download() {
    sheet = plot_sheet.write(@trial.plan.varieties, @trial.former_names, @listed)
    Files.download(File([sheet], "{@trial.plan.name}.csv"))
  }

  <div class="row">
    <p class="muted">
      "Yields are in t/ha. A failed plot counts as zero, and a dash is one that isn't reported yet."
      if @listed.size < @trial.farm_count { " Only the farms that are assigned to you are listed." }
    </p>
    <div class="row end">
      if not @listed.is_empty() {
        <button on.click={download()}><Icon name={icons.download}/>"Download CSV"</button>
      }
      if @trial.may_change {
        <button class="primary" on.click={@is_adding = true}>
          <Icon name={icons.plus}/>"Add farms"
        </button>
      }
    </div>
  </div>
  <DataTable
    table={@table}
    label="Farms"
    class="farm-table pin-first"
    empty="This trial has no farms yet."
  >
    view cell(row, field) {
      <FarmCell row={row} field={field} outcomes={@outcomes.get(row.id) else []}/>
    }
  </DataTable>
  if @is_adding {
    <NewFarmDialog trial_id={id} on.close={@is_adding = false}/>
  }
}

view FarmCell(row: Row, field: Str, outcomes: [Outcome]) {
  match field {
    "name" => <a class="row-link" href="/farms/{row.id}">{row.name}</a>
    "state" => "{row.state}"
    "officer" => "{row.officer}"
    "average" => if row.average is some(average) {
      <strong>{tonnes(average)}</strong>
    } else {
      <span class="muted">"–"</span>
    }
    "progress" => <ProgressBadge progress={row.progress}/>
    else => {
      position = variety_columns.position_of(field) else return
      if outcomes.get(position) is some(outcome) { <PlotYield outcome={outcome}/> }
    }
  }
}
