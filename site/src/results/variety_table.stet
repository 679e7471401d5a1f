// The varieties' figures, side by side.
import fields
import extra/data_table { Column }
import ../../../share/harvest
import ../../../src/results { Results }
import ../analysis/stability { Analysis }
import ../analysis/verdicts { Verdict }
import ../figures { fitted_tonnes, tonnes }
import ./series { VarietyTag }

data Row {
  name: Text,
  position: Size,
  verdict: Verdict,
  at_poorest: Int,
  mean: Int,
  at_richest: Int,
  slope: F64,
  r_squared: F64?,
  failures: Int,
}

Row is fields.Fields

fn row_for(results: Results, analysis: Analysis, position: Size) -> Row {
  // A variety's name is beside its own verdict and its own failures.
  claim result.name == results.varieties[position].name
  claim result.verdict == analysis.fits[position].verdict
  claim result.failures == results.farms.count(farm => farm.has_failed[position])

  fit = analysis.fits[position]
  Row {
    name: results.varieties[position].name,
    position,
    verdict: fit.verdict,
    at_poorest: fit.line.at_poorest,
    mean: harvest.average(results.farms.map(farm => farm.harvest.yields[position])),
    at_richest: fit.line.at_richest,
    slope: fit.slope,
    r_squared: fit.r_squared,
    failures: results.farms.count(farm => farm.has_failed[position]),
  }
}

pub view VarietyTable(results: Results, analysis: Analysis) {
  live rows =
    List.filled_by(results.varieties.size, position => row_for(results, analysis, position))
  live columns = [
    data_table.column("name", "Variety"),
    data_table.column("verdict", "Against the farm's average"),
    data_table.column("at_poorest", "Poorest farm"),
    data_table.column("mean", "Mean"),
    data_table.column("at_richest", "Richest farm"),
    data_table.column("slope", "Slope"),
    data_table.column("r_squared", "R²"),
    data_table.column("failures", "Failed plots"),
  ]
  live table =
    data_table.table(@rows, row => "{row.position}", @columns, default_sort: "-at_poorest")

  <section>
    <h2>"The varieties compared"</h2>
    <data_table.Table table={@table} label="Varieties">
      view cell(row, field) { <Cell row={row} field={field}/> }
    </data_table.Table>
    <small class="muted">
      "Yields are in t/ha, and those for the poorest and the richest farm are read from the line. A slope above 1 gains more than the others do from better land, and loses more on worse. The nearer R² is to 1, the closer the harvests lie to the line. A lead's ± is its 95% margin, which allows for how far single farms sway the lead. A lead is clear if it's beyond that against every rival, and its variety averaged more than every rival on the farms that its headline counts. A margin takes five farms where the two didn't both fail, and averages that still differ when any one farm is left out. “Harvests disagree” means that a lead is beyond its margins, but a rival averaged as much or more on those farms. A straight line can flatter a variety that levels off, so look at the chart's marks."
    </small>
  </section>
}

view Cell(row: Row, field: Str) {
  match field {
    "name" => <VarietyTag position={row.position} name={row.name}/>
    "verdict" => <span
      class="badge"
      class.success={row.verdict is :holds_up | :does_well}
      class.warning={row.verdict is :needs_good_land}
    >
      {row.verdict.label}
    </span>
    "at_poorest" => "{fitted_tonnes(row.at_poorest)}"
    "mean" => "{tonnes(row.mean)}"
    "at_richest" => "{fitted_tonnes(row.at_richest)}"
    "slope" => "{row.slope.to_fixed(2)}"
    "r_squared" => "{row.r_squared?.to_fixed(2) else "–"}"
    else => "{row.failures}"
  }
}
