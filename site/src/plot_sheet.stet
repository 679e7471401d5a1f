// A trial's plots as a spreadsheet, for analysis elsewhere.
import csv
import ../../share/harvest { Outcome }
import ../../share/plan { Variety }
import ../../src/farms { ListedFarm }

const header: List<Text> = [
  "farm", "state", "zone", "variety", "outcome", "cause", "area_m2", "weight_kg", "yield_t_ha",
  "farm_average_t_ha", "variety_former_names", "check", "set_aside",
]

const formats: List<csv.ColumnFormat> = [
  :words, :words, :words, :words, :words, :words, :general, :general, :general, :general, :words,
  :words, :words,
]

// Excel needs this to read letters outside ASCII.
const byte_order_mark = "\u{feff}"

// There's a row for each plot. A failed one has a yield of zero, and a missing one has a blank.
pub fn write(varieties: [Variety], former_names: [Variety], farms: [ListedFarm]) -> Text {
  var sheet = csv.Writer.for_people(',', formats)
  sheet.write_row(header)
  for farm in farms {
    average = exact_tonnes(harvest.farm_yields(farm.outcomes)?.average)
    set_aside = if farm.progress is :set_aside { "yes" } else { "" }
    for position, variety in varieties {
      outcome = farm.outcomes[position]
      plot: List<Text> = [farm.name, farm.region.label, farm.region.zone.label, variety.name]
      yields: List<Text> = [exact_tonnes(outcome.per_hectare()), average]
      former = variety.names_in(former_names).join("; ")
      checking: List<Text> = [farm.statuses[position]?.name else "", set_aside]
      sheet.write_row(plot + cells_for(outcome) + yields + [former] + checking)
    }
  }

  "{byte_order_mark}{sheet.take_text()}"
}

fn cells_for(outcome: Outcome) -> List<Text> {
  match outcome {
    :missing => ["missing", "", "", ""]
    :harvested(harvest) => ["harvested", "", "{harvest.area}", "{harvest.weight}"]
    :failed(cause) => ["failed", cause.label, "", ""]
  }
}

fn exact_tonnes(kg: Int?) -> Text {
  kg.map(it => "{it / 1_000}.{(it % 1_000).zero_pad(3)}") else ""
}
