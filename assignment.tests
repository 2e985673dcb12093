import random
import ./exhaustive { all_assignments }

type Few = Int where 0 <= it <= 5

fn gains_of(take rows: List<List<Gain>>) -> Gains { Gains { column_count: rows[0].size, rows } }

// A narrow spread of gains makes many ties, and a wide one makes few.
fn random_gains(seed: Int, field_count: Size, column_count: Size) -> Gains {
  var rng = random.new(seed), rows = List<List<Gain>>()
  spread = [2, 15, 100][rng.below(3)]
  for _ in 0..field_count {
    rows.push(List.filled_by(column_count, _ => Gain(rng.between(-spread / 2, spread))))
  }

  Gains { column_count, rows }
}

fn added_up(gains: Gains, choices: [Choice]) -> Int {
  var sum = 0
  for field, choice in choices {
    if choice is some(column) { sum += gains.rows[field][column] }
  }

  sum
}

test "a field gives up its favorite column when another needs it more" {
  expect best_assignment(gains_of([[50, 40], [45, 5]])) == [some(1), some(0)]
}

test "one strong match beats two weak ones" {
  expect best_assignment(gains_of([[50, 10], [10, -20]])) == [some(0), none]
}

test "a field stays empty if no column gains anything" {
  expect best_assignment(gains_of([[0, -1000]])) == [none]
}

test "no assignment beats the best one" (seed: Int, field_count: Few, column_count: Few) {
  gains = random_gains(seed, field_count, column_count)
  best = best_assignment(gains)
  all = all_assignments(field_count, column_count)
  expect all.has(best)
  expect all.map(other => added_up(gains, other)).max() == added_up(gains, best)
}
