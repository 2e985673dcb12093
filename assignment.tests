import random
import ./exhaustive { all_assignments }

type Few = Int where 0 <= it <= 5

fn gains_of(take rows: List<List<Gain>>) -> Gains { Gains { column_count: rows[0].size, rows } }

// A narrow spread of gains makes many ties, and a wide one makes few.
fn random_gains(seed: Int, field_count: Size, column_count: Size) -> Gains {
  var rng = random.new(seed), rows = List<List<Gain>>()
  spread = [2, 15, 100][rng.below(3)]
  for _ in 0..field_count {
    rows.push(List.filled_by(column_count, _ => Gain(rng.between(-spread / 2, spread))))
  }

  Gains { column_count, rows }
}

fn added_up(gains: Gains, choices: [Choice]) -> Int {
  var sum = 0
  for field, choice in choices {
    if choice is some(column) { sum += gains.rows[field][column] }
  }

  sum
}

test "a field gives up its favorite column when another needs it more" {
  expect best_assignment(gains_of([[50, 40], [45, 5]])) == [some(1), some(0)]
}

test "one strong match beats two weak ones" {
  expect best_assignment(gains_of([[50, 10], [10, -20]])) == [some(0), none]
}

test "a field takes a column that breaks even, but not one that loses" {
  expect best_assignment(gains_of([[-1, 0]])) == [some(1)]
  expect best_assignment(gains_of([[-1, -1000]])) == [none]
}

test "no assignment beats the best one" (seed: Int, field_count: Few, column_count: Few) {
  gains = random_gains(seed, field_count, column_count)
  best = best_assignment(gains)
  all = all_assignments(field_count, column_count)
  expect all.has(best)
  expect all.map(other => added_up(gains, other)).max() == added_up(gains, best)
}

test "a swap that costs exactly the margin contends, and one that costs more doesn't" {
  gains = gains_of([[50, 45], [45, 50]])
  held = Contender { choice: 0, shortfall: 0 }
  expect solve(gains, 10).contenders[0] == [held, Contender { choice: 1, shortfall: 10 }]
  expect solve(gains, 9).contenders[0] == [held]
}

test "a field's close second doesn't contend if another field needs that column" {
  expect solve(gains_of([[50, 49], [-50, 50]]), 10).contenders[0].size == 1
}

test "a rotation of three columns contends though no swap of two does" {
  solution = solve(gains_of([[50, 49, -50], [-50, 50, 49], [49, -50, 50]]), 10)
  expect solution.contenders[0].has(Contender { choice: 1, shortfall: 3 })
}

test "the contenders are the choices of the assignments within the margin" (
  seed: Int,
  field_count: Few,
  column_count: Few,
  margin: u8,
) {
  gains = random_gains(seed, field_count, column_count)
  solution = solve(gains, margin)
  all = all_assignments(field_count, column_count).map(other => (other, added_up(gains, other)))
  top = all.map(each => each.1).max() else panic("the empty assignment is always there")

  for field in 0..field_count {
    var expected = List<Contender>()
    for choice in List.filled_by(column_count, column => some(Int(column))) + [none] {
      reached = all.filter_map(((other, sum)) => if other[field] == choice { sum } else { none })
      shortfall = top - (reached.max() else panic("a field can make any choice"))
      if shortfall <= margin { expected.push(Contender { choice, shortfall }) }
    }

    expect solution.contenders[field] == expected
  }
}

// These tables are too large to try every assignment of, and have longer chains of moves.
test "a shortfall is what solving again with that choice forced loses" {
  (field_count, column_count) = each((14, 14), (10, 16), (16, 10))
  gains = random_gains(each(0..6), field_count, column_count)
  solution = solve(gains, 1000)
  top = added_up(gains, solution.best)

  for field, contenders in solution.contenders {
    expect contenders.size == column_count + 1
    for contender in contenders {
      var others = copy gains.rows, forced = 0
      _ = others.remove(field)
      if contender.choice is some(column) {
        forced = gains.rows[field][column]
        for edit row in others { row[column] = 0 }
      }

      rest = Gains { column_count, rows: others }
      expect contender.shortfall == top - forced - added_up(rest, best_assignment(rest))
    }
  }
}

// The one panic that's left is for an answer that fails its check, or a chain that gains too much.
// Gains at the ends of their range come closest to that, and ties give the longest chains.
test "the search passes its check on larger tables" (seed: Int) {
  var rng = random.new(seed)
  pool: List<Gain> = [-1000, -101, -1, 0, 1, 99, 100]
  values = rng.sample(pool, rng.between(1, pool.size))
  (field_count, column_count) = (rng.between(1, 30), rng.between(1, 30))
  rows = List.filled_by(field_count, _ => {
    List.filled_by(column_count, _ => values[rng.below(values.size)])
  })

  solution = solve(gains_of(rows), 0)
  for field, choice in solution.best {
    expect solution.contenders[field].has(Contender { choice, shortfall: 0 })
  }
}

test "the checks turn down a shared column, and an assignment that isn't the best" {
  gains = gains_of([[50, 40], [45, 5]])
  expect not check_assignment(gains, [some(0), some(0)])
  expect check_prices(gains, [some(1), some(0)], [10, 0])
  expect not check_prices(gains, [some(0), some(1)], [each(0..=50), each(0..=5)])
}
