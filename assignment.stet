// Gives each field at most one column, and each column to at most one field, so that the total gain
// is as high as it can be, and finds the choices that do nearly as well. Fields and columns are
// only positions here.

part proofs/assignment, proofs/chains

import graph

const max_gain = 100

// The search takes costs of 32 bits, which grow with the number of fields, and 2^30 columns.
pub const max_fields = (1 << 32) / max_gain - 1
pub const max_columns = 1 << 30

// What a field gains from a column, compared with staying empty.
pub type Gain = Int where -1000 <= it <= max_gain

// What the total falls by in a move, or in the cheapest chain of them. One move changes it by 1,100
// at most. A chain that gained more could be closed by one more move, and improve on the best.
type Loss = Int where -1100 <= it <= 1100

// The difference of two losses.
type Price = Int where -2200 <= it <= 2200

// Has a row for each field, and in it a gain for each column.
pub data Gains { column_count: Size, rows: List<List<Gain>> }
  where every row in rows { row.size == column_count },
    rows.size <= max_fields and column_count <= max_columns

// A field's column, or none if it stays empty.
pub type Choice = Int?

// The shortfall is how far the best assignment that makes this choice is behind the best of all.
pub data Contender { choice: Choice, shortfall: Int }

// Both lists have an item for each field. A field's contenders include its choice in `best`. Which
// of several tied assignments is `best` depends on the order of the columns, but the contenders
// don't.
pub data Solution { best: List<Choice>, contenders: List<List<Contender>> }

// There's a choice for each field, every column exists, and none is chosen twice.
pub spec fn is_assignment(gains: Gains, choices: [Choice]) -> Bool {
  choices.size == gains.rows.size and are_distinct_columns(choices, gains.column_count)
}

pub spec fn is_choice(choice: Choice, column_count: Int) -> Bool {
  if choice is some(column) { 0 <= column < column_count }
}

pub spec fn are_distinct_columns(choices: [Choice], column_count: Int) -> Bool {
  every at, choice in choices {
    if choice is some(column) {
      0 <= column < column_count and every earlier in 0..at { choices[earlier] != choice }
    }
  }
}

pub spec fn gain_of(gains: Gains, field: Int, choice: Choice) -> Int {
  if choice is some(column) and 0 <= field < gains.rows.size and 0 <= column < gains.column_count {
    gains.rows[field][column]
  } else {
    0
  }
}

pub spec fn total(gains: Gains, choices: [Choice]) -> Int {
  if choices.size == 0 { return 0 }
  last = choices.size - 1
  total(gains, choices[..last]) + gain_of(gains, last, choices[last])
}

// Finds a best assignment, and for each field every choice whose shortfall is at most `margin`.
//
// The search itself isn't proved. The prices are checked, and the claims follow from that.
pub fn solve(gains: Gains, margin: Size) -> Solution {
  claim is_solution(gains, margin, result)

  best = best_assignment(gains)
  if not check_assignment(gains, best) { solver_fault() }
  holders = holders_in(best)
  moves = move_losses(gains, best, holders)
  spec direct = moves
  losses = chain_losses(moves)

  // All the empty fields see the same prices, so a large catalog costs little.
  prices_by_node =
    List.filled_by(holders.size + 1, node => prices_for(gains, best, holders, losses, node))

  var contenders = List<List<Contender>>()
  for field in 0..best.size {
    invariant contenders.size == field
      and every done, known in contenders { are_contenders(gains, margin, best, done, known) }

    node = holders.find(field) else holders.size
    prices = prices_by_node[node]
    found = contenders_at(gains, best, prices, field, margin)
    prove every each in found { is_reached(gains, best, field, each) } by {
      contender_is_reached(gains, best, holders, direct, losses, prices, field, node, each)
    }

    // This keeps the search short for a user's program, which proves it again without our files.
    prove are_contenders(gains, margin, best, field, found)
    contenders.push(found)
  }

  Solution { best, contenders }
}

// Only a bug in the search, or in the pricing that checks it, can lead here.
fn solver_fault() -> never { panic("the solver's answer failed its check") }

pub spec fn is_solution(gains: Gains, margin: Int, solution: Solution) -> Bool {
  best = solution.best
  is_assignment(gains, best)
    and solution.contenders.size == best.size
    and every field, contenders in solution.contenders {
      are_contenders(gains, margin, best, field, contenders)
    }
}

// A pairing that loses is never chosen, and only contends if it loses no more than the margin.
pub spec fn are_contenders(
  gains: Gains,
  margin: Int,
  best: [Choice],
  field: Int,
  contenders: [Contender],
) -> Bool {
  require 0 <= field < best.size

  gain_of(gains, field, best[field]) >= 0
    and (every each in contenders {
      is_choice(each.choice, gains.column_count)
        and gain_of(gains, field, each.choice) >= -margin
        and each.shortfall <= margin
        and is_reached(gains, best, field, each)
    })
    and are_distinct_choices(contenders)
    and accounts_for_rivals(gains, best, field, contenders, margin)
}

// Nothing beats the best, and whatever comes within the margin is made of contenders.
pub spec fn accounts_for_rivals(
  gains: Gains,
  best: [Choice],
  field: Int,
  contenders: [Contender],
  margin: Int,
) -> Bool {
  every rival: List<Choice> {
    if is_assignment(gains, rival) and 0 <= field < rival.size {
      behind = total(gains, best) - total(gains, rival)
      behind >= 0
        and (behind > margin
          or any each in contenders { each.choice == rival[field] and each.shortfall <= behind })
    }
  }
}

// The contender is the choice of an assignment that's just its shortfall behind.
pub spec fn is_reached(gains: Gains, best: [Choice], field: Int, contender: Contender) -> Bool {
  any rival: List<Choice> {
    is_assignment(gains, rival)
      and 0 <= field < rival.size
      and rival[field] == contender.choice
      and total(gains, best) - total(gains, rival) == contender.shortfall
  }
}

pub spec fn are_distinct_choices(contenders: [Contender]) -> Bool {
  every at, each in contenders {
    every earlier in 0..at { contenders[earlier].choice != each.choice }
  }
}

fn best_assignment(gains: Gains) -> List<Choice> {
  // The solver makes as many pairs as it can. So a pair that loses is priced like an empty field,
  // and dropped afterward. An empty field costs a little more than a pair that breaks even, to
  // favor the pair in a tie. The scale keeps those extras from adding up to a whole point.
  scale = gains.rows.size + 1
  costs = gains.rows.flat_map(row => {
    row.map(gain => u32(if gain >= 0 { (max_gain - gain) * scale } else { max_gain * scale + 1 }))
  })

  paired = graph.min_cost_assignment(gains.rows.size, gains.column_count, costs)

  List.filled_by(gains.rows.size, field => {
    column = Int(try paired[field])
    gain = gains.rows[field].get(column) else solver_fault()
    if gain >= 0 { some(column) } else { none }
  })
}

// Returns the fields that have a column.
fn holders_in(best: [Choice]) -> List<Size> {
  claim are_holders(best, result)

  var holders = List<Size>()
  for field, choice in best {
    if choice is not none { holders.push(field) }
  }

  holders
}

// Returns a square table, with a row and a column for each holder and a last one for the pool of
// unused columns and empty fields. Item [a][b] is what the total falls by if a gives up its column
// for b's. The pool loses nothing by handing out a column, and gives one that it gets back to the
// empty field that gains the most.
fn move_losses(gains: Gains, best: [Choice], holders: [Size]) -> List<List<Loss>> {
  proved require is_assignment(gains, best), are_holders(best, holders)
  claim lists_moves(gains, best, holders, result)

  var is_unused = List.filled(gains.column_count, true)
  for at, choice in best {
    invariant every column, is_free in is_unused { is_free == not best[..at].has(column) }

    if choice is some(column) { is_unused[column] = false }
  }

  var losses = List<List<Loss>>()
  for node, field in holders {
    invariant losses.size == node and every done in losses { done.size == holders.size + 1 }

    row = gains.rows[field]
    var from_pool: Gain = 0
    for column, gain in row {
      invariant from_pool == gain_of(gains, field, best_unused(gains, best, field, column))

      if is_unused[column] { from_pool = max(from_pool, gain) }
    }

    held = value_of(row, best[field])
    to_holders = holders.map(other => Loss(held - value_of(row, best[other])))
    losses.push(to_holders + [Loss(held - from_pool)])
  }

  losses.push(holders.map(other => Loss(-pool_gain(gains, best, best[other]))) + [Loss(0)])
  losses
}

// The most that an empty field would gain from this choice.
fn pool_gain(gains: Gains, best: [Choice], choice: Choice) -> Gain {
  proved require is_assignment(gains, best), is_choice(choice, gains.column_count)
  claim result == gain_of(gains, keenest_empty(gains, best, choice, best.size), choice)

  var most: Gain = 0
  for field, row in gains.rows {
    if best[field] is none { most = max(most, value_of(row, choice)) }
  }

  most
}

// Item [a][b] is the least that the total falls if a gives up its column and b's is there to be
// taken. Field a may take b's itself, or take that of a third field, which moves on in turn. This
// is Floyd and Warshall's algorithm. No cycle is negative, since that would improve on the best
// assignment.
fn chain_losses(take moves: List<List<Loss>>) -> List<List<Loss>> {
  proved require is_square(moves, moves.size)
  claim lists_chains(moves, moves.size, result)

  spec direct = moves
  var losses = take moves
  for via in 0..losses.size {
    // So far, a chain may only pass through the nodes before `via`.
    invariant lists_chains(direct, via, losses)

    onward = copy losses[via]
    for from, edit row in losses {
      invariant every a in 0..direct.size {
        every b in 0..direct.size {
          losses[a][b] == least_loss(direct, if a < from { via + 1 } else { via }, a, b)
        }
      }

      to_via = row[via]
      for to in 0..row.size {
        invariant every b, loss in row {
          loss == least_loss(direct, if b < to { via + 1 } else { via }, from, b)
        }

        row[to] = Loss.of(min(row[to], to_via + onward[to])) else solver_fault()
      }
    }
  }

  losses
}

// Prices each column at what the other fields would lose in all if a field at this node had it,
// compared with that field staying empty. An unused column is free.
fn prices_for(
  gains: Gains,
  best: [Choice],
  holders: [Size],
  losses: [List<Loss>],
  node: Size,
) -> List<Price> {
  proved require is_assignment(gains, best), are_holders(best, holders)
  proved require node <= holders.size and is_square(losses, holders.size + 1)
  claim are_chain_prices(best, holders, losses, node, result)
  claim is_equilibrium(gains, best, result)

  pool = holders.size
  var prices = List.filled(gains.column_count, Price(0))
  for at, holder in holders {
    if best[holder] is some(column) { prices[column] = losses[at][node] - losses[pool][node] }
  }

  if not check_prices(gains, best, prices) { solver_fault() }
  prices
}

fn check_assignment(gains: Gains, choices: [Choice]) -> Bool {
  claim result == is_assignment(gains, choices)

  if choices.size != gains.rows.size { return false }
  for at, choice in choices {
    column = choice else continue
    if not (0 <= column < gains.column_count) or choices[..at].has(choice) { return false }
  }

  true
}

// Checks that at these prices no field would rather have another column or none, and that only
// chosen columns cost anything. Such prices only exist for a best assignment.
fn check_prices(gains: Gains, best: [Choice], prices: [Price]) -> Bool {
  proved require is_assignment(gains, best)
  claim if result { is_equilibrium(gains, best, prices) }

  if prices.size != gains.column_count { return false }
  for column, price in prices {
    if price < 0 or (price > 0 and not best.has(column)) { return false }
  }

  for field, row in gains.rows {
    surplus = value_of(row, best[field]) - price_of(prices, best[field])
    if surplus < 0 { return false }
    for column, gain in row {
      if gain - prices[column] > surplus { return false }
    }
  }

  true
}

// Since the prices stand for all the other fields, a choice's shortfall is how much less this one
// field is left with after paying.
fn contenders_at(
  gains: Gains,
  best: [Choice],
  prices: [Price],
  field: Size,
  margin: Size,
) -> List<Contender> {
  proved require is_assignment(gains, best) and is_equilibrium(gains, best, prices)
  proved require field < best.size
  claim accounts_for_rivals(gains, best, field, result, margin)
  claim every each in result { is_choice(each.choice, gains.column_count) }
  claim are_distinct_choices(result)
  claim every each in result {
    each.shortfall == net_gap(gains, best, prices, field, each.choice) <= margin
  }

  claim every each in result { gain_of(gains, field, each.choice) >= -margin }

  row = gains.rows[field]
  surplus = value_of(row, best[field]) - price_of(prices, best[field])
  var contenders = List<Contender>()
  for column, gain in row {
    shortfall = surplus - (gain - prices[column])
    if shortfall <= margin { contenders.push(Contender { choice: column, shortfall }) }
  }

  if surplus <= margin {
    contenders.push(Contender { choice: none, shortfall: surplus })
  }

  proof rivals_are_accounted_for(gains, best, prices, field, contenders, margin)
  contenders
}

fn value_of(row: [Gain], choice: Choice) -> Gain {
  proved require is_choice(choice, row.size)

  if choice is some(column) { row[column] } else { 0 }
}

fn price_of(prices: [Price], choice: Choice) -> Price {
  proved require is_choice(choice, prices.size)

  if choice is some(column) { prices[column] } else { 0 }
}
