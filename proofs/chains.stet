// Why every contender is real. A column's price is the loss of a chain of moves, in which each
// field takes the next one's column. Making those moves frees the column, and gives an assignment
// that's behind by just the contender's shortfall.
//
// A node is a field, or the pool of unused columns, which comes after the last field.

part of assignment

spec fn is_square(rows: [List<Loss>], size: Int) -> Bool {
  rows.size == size and every row in rows { row.size == size }
}

// The pool holds no one column.
spec fn held_by(best: [Choice], node: Int) -> Choice {
  if 0 <= node < best.size { best[node] } else { none }
}

spec fn is_in_pool(gains: Gains, best: [Choice], choice: Choice) -> Bool {
  if choice is some(column) { 0 <= column < gains.column_count and not best.has(choice) }
}

// What a field would take from the pool, among the first `count` columns.
spec fn best_unused(gains: Gains, best: [Choice], field: Int, count: Int) -> Choice {
  decreases count
  claim is_in_pool(gains, best, result)

  if count <= 0 { return none }
  earlier = best_unused(gains, best, field, count - 1)
  last = count - 1
  is_better = gain_of(gains, field, last) > gain_of(gains, field, earlier)
  if is_in_pool(gains, best, last) and is_better { last } else { earlier }
}

// What node a takes from node b.
spec fn taken(gains: Gains, best: [Choice], a: Int, b: Int) -> Choice {
  if 0 <= b < best.size { best[b] } else { best_unused(gains, best, a, gains.column_count) }
}

spec fn move_loss(gains: Gains, best: [Choice], a: Int, b: Int) -> Int {
  gain_of(gains, a, held_by(best, a)) - gain_of(gains, a, taken(gains, best, a, b))
}

spec fn lists_moves(gains: Gains, best: [Choice], moves: [List<Loss>]) -> Bool {
  is_square(moves, best.size + 1) and every a in 0..=best.size {
    every b in 0..=best.size { moves[a][b] == move_loss(gains, best, a, b) }
  }
}

spec fn item(moves: [List<Loss>], a: Int, b: Int) -> Int {
  if 0 <= a < moves.size and 0 <= b < moves[a].size { moves[a][b] } else { 0 }
}

// The loss of the cheapest chain from a to b that goes by way of the first `count` nodes.
spec fn least_loss(moves: [List<Loss>], count: Int, a: Int, b: Int) -> Int {
  decreases count
  claim result <= item(moves, a, b)

  if count <= 0 { return item(moves, a, b) }
  via = count - 1
  min(least_loss(moves, via, a, b), least_loss(moves, via, a, via) + least_loss(moves, via, via, b))
}

spec fn lists_chains(moves: [List<Loss>], count: Int, losses: [List<Loss>]) -> Bool {
  is_square(losses, moves.size) and every a in 0..moves.size {
    every b in 0..moves.size { losses[a][b] == least_loss(moves, count, a, b) }
  }
}

spec fn are_chain_prices(best: [Choice], losses: [List<Loss>], field: Int, prices: [Int]) -> Bool {
  every holder, choice in best {
    if choice is some(column) {
      cost(prices, column) == item(losses, holder, field) - item(losses, best.size, field)
    }
  }
}

// A chain lists its nodes, and may visit one twice.
spec fn is_chain(chain: [Int], pool: Int, end: Int) -> Bool {
  chain.size > 0 and chain[chain.size - 1] == end and every node in chain { 0 <= node <= pool }
}

spec fn chain_loss(moves: [List<Loss>], chain: [Int]) -> Int {
  if chain.size < 2 {
    0
  } else {
    item(moves, chain[0], chain[1]) + chain_loss(moves, chain[1..])
  }
}

proof fn joined_losses_add_up(moves: [List<Loss>], first: [Int], second: [Int]) {
  require first.size > 0, second.size > 0, first[first.size - 1] == second[0]
  decreases first.size
  claim chain_loss(moves, first + second[1..])
    == chain_loss(moves, first) + chain_loss(moves, second)

  if first.size > 1 { joined_losses_add_up(moves, first[1..], second) }
}

spec fn cheapest_chain(moves: [List<Loss>], count: Int, a: Int, b: Int) -> [Int] {
  require count <= moves.size, 0 <= a < moves.size, 0 <= b < moves.size
  decreases count
  claim is_chain(result, moves.size - 1, b) and result[0] == a
  claim chain_loss(moves, result) == least_loss(moves, count, a, b)

  if count <= 0 { return [a, b] }
  via = count - 1
  if least_loss(moves, count, a, b) == least_loss(moves, via, a, b) {
    return cheapest_chain(moves, via, a, b)
  }

  first = cheapest_chain(moves, via, a, via)
  second = cheapest_chain(moves, via, via, b)
  proof joined_losses_add_up(moves, first, second)
  first + second[1..]
}

// No move loses less than it saves in price. So a chain gains nothing by coming back to a node.
proof fn detour_gains_nothing(
  gains: Gains,
  best: [Choice],
  moves: [List<Loss>],
  prices: [Int],
  chain: [Int],
  length: Int,
) {
  require is_assignment(gains, best),
    is_equilibrium(gains, best, prices),
    lists_moves(gains, best, moves)
  require 0 <= length < chain.size, every node in chain { 0 <= node <= best.size }
  decreases length
  claim chain_loss(moves, chain) - chain_loss(moves, chain[length..])
    >= cost(prices, held_by(best, chain[0])) - cost(prices, held_by(best, chain[length]))

  if length > 0 {
    detour_gains_nothing(gains, best, moves, prices, chain[1..], length - 1)
  }
}

proof fn one_choice_changes(gains: Gains, choices: [Choice], field: Int, choice: Choice) {
  require 0 <= field < choices.size
  decreases choices.size
  claim total(gains, choices.with_item_at(field, choice))
    == total(gains, choices) - gain_of(gains, field, choices[field]) + gain_of(gains, field, choice)

  last = choices.size - 1
  if field < last { one_choice_changes(gains, choices[..last], field, choice) }
}

// Whatever the node had is there to be taken.
spec fn is_vacated(best: [Choice], choices: [Choice], node: Int) -> Bool {
  every choice in choices {
    if choice is not none {
      if node == best.size { best.has(choice) } else { choice != held_by(best, node) }
    }
  }
}

// Empties `field`, which ends the chain, and then makes the chain's moves from last to first.
spec fn after_chain(
  gains: Gains,
  best: [Choice],
  moves: [List<Loss>],
  prices: [Int],
  field: Int,
  chain: [Int],
) -> [Choice] {
  require is_assignment(gains, best),
    is_equilibrium(gains, best, prices),
    lists_moves(gains, best, moves)
  require 0 <= field < best.size, is_chain(chain, best.size, field)
  decreases chain.size
  claim is_assignment(gains, result) and result[field] is none
  claim every other in 0..best.size { chain.has(other) or result[other] == best[other] }
  claim is_vacated(best, result, chain[0])
  claim chain.has(best.size) or is_vacated(best, result, best.size)
  claim total(gains, best) - total(gains, result)
    <= gain_of(gains, field, best[field]) + chain_loss(moves, chain)

  if chain.size == 1 {
    proof one_choice_changes(gains, best, field, none)
    return best.with_item_at(field, none)
  }

  if chain[1..].find(chain[0]) is some(again) {
    proof detour_gains_nothing(gains, best, moves, prices, chain, again + 1)
    return after_chain(gains, best, moves, prices, field, chain[again + 1..])
  }

  rest = after_chain(gains, best, moves, prices, field, chain[1..])
  if chain[0] == best.size { return rest }
  choice = taken(gains, best, chain[0], chain[1])
  prove rest[chain[0]] == best[chain[0]]
  prove choice is none or not rest.has(choice)
  proof one_choice_changes(gains, rest, chain[0], choice)
  rest.with_item_at(chain[0], choice)
}

proof fn contender_is_reached(
  gains: Gains,
  best: [Choice],
  moves: [List<Loss>],
  losses: [List<Loss>],
  prices: [Int],
  field: Int,
  contender: Contender,
) {
  require is_assignment(gains, best), is_equilibrium(gains, best, prices), 0 <= field < best.size
  require lists_moves(gains, best, moves), lists_chains(moves, moves.size, losses)
  require are_chain_prices(best, losses, field, prices),
    is_choice(contender.choice, gains.column_count)
  require contender.shortfall == net_gap(gains, best, prices, field, contender.choice)
  claim is_reached(gains, best, field, contender)

  choice = contender.choice
  holder = if choice is none { best.size } else { best.find(choice) else best.size }
  chain = cheapest_chain(moves, moves.size, holder, field)
  vacated = after_chain(gains, best, moves, prices, field, chain)
  rival = vacated.with_item_at(field, choice)
  one_choice_changes(gains, vacated, field, choice)
  rival_is_behind(gains, best, rival, prices, field)

  // The prices say that the rival is at least the shortfall behind, and the chain says at most.
  prove item(losses, field, field) <= 0 and item(losses, best.size, field) <= 0
  prove total(gains, best) - total(gains, rival) == contender.shortfall
}
