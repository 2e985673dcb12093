// Gives each field at most one column, and each column to at most one field, so that the total gain
// is as high as it can be. Fields and columns are only positions here.

import graph

const max_gain = 100

// What a field gains from a column, compared with staying empty.
pub type Gain = Int where -1000 <= it <= max_gain

// Has a row for each field, and in it a gain for each column.
pub data Gains { column_count: Size, rows: List<List<Gain>> }
  where every row in rows { row.size == column_count }

// A field's column, or none if it stays empty.
pub type Choice = Int?

// Returns a choice for each field. If several assignments tie, it's any one of them.
pub fn best_assignment(gains: Gains) -> List<Choice> {
  // The solver makes as many pairs as it can. So a pair that gains nothing is priced like an empty
  // field, and dropped afterward.
  costs = gains.rows.flat_map(row => row.map(gain => u32(max_gain - max(gain, 0))))
  paired = graph.min_cost_assignment(gains.rows.size, gains.column_count, costs)

  List.filled_by(gains.rows.size, field => {
    column = Int(try paired[field])
    if gains.rows[field][column] > 0 { some(column) } else { none }
  })
}
