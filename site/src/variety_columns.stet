// A data table's columns for a trial's varieties. A table's row has no field for a variety, so each
// of these columns goes by its variety's position instead.
import extra/data_table { Column }
import ../../share/plan { Variety }

pub fn columns_for(varieties: [Variety]) -> List<Column> {
  List.filled_by(varieties.size, position => {
    data_table.column("{position}", varieties[position].name, numeric: true, has_data: false)
  })
}

// Returns none for any other column's field.
pub fn position_of(field: Str) -> Int? { field.to_int() }
