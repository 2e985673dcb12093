// Gives each field at most one column, and each column to at most one field, so that the total gain
// is as high as it can be, and finds the choices that do nearly as well. Fields and columns are
// only positions here.

import graph

const max_gain = 100

// What a field gains from a column, compared with staying empty.
pub type Gain = Int where -1000 <= it <= max_gain

// Has a row for each field, and in it a gain for each column.
pub data Gains { column_count: Size, rows: List<List<Gain>> }
  where every row in rows { row.size == column_count }

// A field's column, or none if it stays empty.
pub type Choice = Int?

// The shortfall is how far the best assignment that makes this choice is behind the best of all.
pub data Contender { choice: Choice, shortfall: Int }

// Both lists have an item for each field. A field's contenders include its choice in `best`. Which
// of several tied assignments is `best` depends on the order of the columns, but the contenders
// don't.
pub data Solution { best: List<Choice>, contenders: List<List<Contender>> }

// Finds a best assignment, and for each field every choice whose shortfall is at most `margin`.
pub fn solve(gains: Gains, margin: Size) -> Solution {
  best = best_assignment(gains)
  losses = chain_losses(gains, best)
  contenders = List.filled_by(best.size, field => {
    prices = prices_for(field, best, losses, gains.column_count)
    contenders_at(prices, gains.rows[field], best[field], margin)
  })

  Solution { best, contenders }
}

fn best_assignment(gains: Gains) -> List<Choice> {
  // The solver makes as many pairs as it can. So a pair that loses is priced like an empty field,
  // and dropped afterward. An empty field costs a little more than a pair that breaks even, to
  // favor the pair in a tie. The scale keeps those extras from adding up to a whole point.
  scale = gains.rows.size + 1
  costs = gains.rows.flat_map(row => {
    row.map(gain => u32(if gain >= 0 { (max_gain - gain) * scale } else { max_gain * scale + 1 }))
  })

  paired = graph.min_cost_assignment(gains.rows.size, gains.column_count, costs)

  List.filled_by(gains.rows.size, field => {
    column = Int(try paired[field])
    if gains.rows[field][column] >= 0 { some(column) } else { none }
  })
}

// Returns a square table, with a row and a column for each field and a last one for the pool of
// unused columns. Item [a][b] is the least that the total falls if a gives up its column and b's is
// there to be taken. Field a may take b's itself, or take that of a third field, which moves on in
// turn. The pool loses nothing by handing out a column or by getting one back.
fn chain_losses(gains: Gains, best: [Choice]) -> List<List<Int>> {
  var is_unused = List.filled(gains.column_count, true)
  for choice in best {
    if choice is some(column) { is_unused[column] = false }
  }

  var losses = List<List<Int>>()
  for field, row in gains.rows {
    var from_pool = 0
    for column, gain in row {
      if is_unused[column] { from_pool = max(from_pool, gain) }
    }

    held = value_of(row, best[field])
    losses.push(best.map(choice => held - value_of(row, choice)) + [held - from_pool])
  }

  losses.push(List.filled(best.size + 1, 0))
  shorten_paths(edit losses)
  losses
}

// Floyd and Warshall's algorithm. No cycle is negative, since that would improve on the best
// assignment.
fn shorten_paths(edit distances: List<List<Int>>) {
  for via in 0..distances.size {
    onward = copy distances[via]
    for edit row in distances {
      to_via = row[via]
      for to in 0..row.size { row[to] = min(row[to], to_via + onward[to]) }
    }
  }
}

// Prices each column at what the other fields would lose in all if `field` had it, compared with
// `field` staying empty. An unused column is free.
fn prices_for(field: Size, best: [Choice], losses: [List<Int>], column_count: Size) -> List<Int> {
  pool = best.size
  var prices = List.filled(column_count, 0)
  for holder, choice in best {
    if choice is some(column) { prices[column] = losses[holder][field] - losses[pool][field] }
  }

  prices
}

// Since the prices stand for all the other fields, a choice's shortfall is how much less this one
// field is left with after paying.
fn contenders_at(prices: [Int], row: [Gain], held: Choice, margin: Size) -> List<Contender> {
  surplus = value_of(row, held) - price_of(prices, held)
  var contenders = List<Contender>()
  for column, gain in row {
    shortfall = surplus - (gain - prices[column])
    if shortfall <= margin { contenders.push(Contender { choice: column, shortfall }) }
  }

  if surplus <= margin {
    contenders.push(Contender { choice: none, shortfall: surplus })
  }

  contenders
}

fn value_of(row: [Gain], choice: Choice) -> Int {
  if choice is some(column) { row[column] } else { 0 }
}

fn price_of(prices: [Int], choice: Choice) -> Int {
  if choice is some(column) { prices[column] } else { 0 }
}
