// A slow model for the tests to compare with. It tries every assignment, and calls nothing of the
// package's.

// Lists every way to give each field a column of its own, or none.
pub fn all_assignments(field_count: Int, column_count: Int) -> List<List<Int?>> {
  var assignments: List<List<Int?>> = [[]]
  for _ in 0..field_count {
    var longer = List<List<Int?>>()
    for start in assignments {
      longer.push(start + [none])
      for column in 0..column_count {
        if not start.has(column) { longer.push(start + [some(column)]) }
      }
    }

    assignments = longer
  }

  assignments
}

expect all_assignments(0, 3).size == 1
expect all_assignments(3, 0).size == 1
expect all_assignments(3, 3).size == 34
