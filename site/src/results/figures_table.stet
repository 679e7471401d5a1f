// What the chart's marks say, for someone who can't point at them.
import fields
import extra/data_table { Column, DataTable }
import ../../../src/results { ChartedFarm, Results }
import ../figures { tonnes }
import ../variety_columns

data Row { name: Text, state: Text, average: Int }

Row is fields.Fields

fn Row.new(farm: ChartedFarm) -> Row {
  Row { name: farm.name, state: farm.region.label, average: farm.harvest.average }
}

fn farm_columns() -> List<Column> {
  [
    data_table.column("name", "Farm"),
    data_table.column("state", "State"),
    data_table.column("average", "Average", searchable: false),
  ]
}

pub view FiguresTable(results: Results) {
  var is_open = false

  <div>
    <button aria-expanded={@is_open} on.click={@is_open = not @is_open}>
      "The chart's figures"
    </button>
  </div>
  if @is_open { <Figures results={results}/> }
}

view Figures(results: Results) {
  live by_name = Map.of(results.farms, farm => (farm.name, farm))
  live rows = results.farms.map(farm => Row(farm))
  live columns = farm_columns() + variety_columns.columns_for(results.varieties)
  live table = data_table.table(@rows, row => row.name, @columns, default_sort: "average")

  <DataTable table={@table} label="Yields in t/ha" class="figures farm-table pin-first">
    view cell(row, field) {
      if @by_name.get(row.name) is some(farm) { <FigureCell farm={farm} field={field}/> }
    }
  </DataTable>
}

view FigureCell(farm: ChartedFarm, field: Str) {
  match field {
    "name" => "{farm.name}"
    "state" => "{farm.region.label}"
    "average" => <strong>{tonnes(farm.harvest.average)}</strong>
    else => {
      position = variety_columns.position_of(field) else return
      kg = farm.harvest.yields.get(position) else return
      if farm.has_failed[position] { <span class="danger">"Failed"</span> } else { "{tonnes(kg)}" }
    }
  }
}
