// Why every contender is real. A column's price is the loss of a chain of moves, in which each
// field takes the next one's column. Making those moves frees the column, and gives an assignment
// that's behind by just the contender's shortfall.
//
// A node is a place in the list of holders, which are the fields that have a column. The pool comes
// after the last of them, and stands for the unused columns and the empty fields.

part of assignment

spec fn is_square(rows: [List<Loss>], size: Int) -> Bool {
  rows.size == size and every row in rows { row.size == size }
}

spec fn are_holders(best: [Choice], holders: [Int]) -> Bool {
  (every node, field in holders {
    0 <= field < best.size
      and best[field] is not none
      and every earlier in 0..node { holders[earlier] != field }
  }) and every field, choice in best { choice is none or holders.has(field) }
}

// The field is this node's holder, or else it's empty and the node is the pool.
spec fn is_at(best: [Choice], holders: [Int], field: Int, node: Int) -> Bool {
  0 <= field < best.size
    and if 0 <= node < holders.size {
      holders[node] == field
    } else {
      node == holders.size and best[field] is none
    }
}

// The pool holds no one column.
spec fn held_by(best: [Choice], holders: [Int], node: Int) -> Choice {
  if 0 <= node < holders.size and 0 <= holders[node] < best.size {
    best[holders[node]]
  } else {
    none
  }
}

spec fn is_in_pool(gains: Gains, best: [Choice], choice: Choice) -> Bool {
  if choice is some(column) { 0 <= column < gains.column_count and not best.has(choice) }
}

// What a field would take from the pool, among the first `count` columns.
spec fn best_unused(gains: Gains, best: [Choice], field: Int, count: Int) -> Choice {
  decreases count
  claim is_in_pool(gains, best, result)

  if count <= 0 { return none }
  earlier = best_unused(gains, best, field, count - 1)
  last = count - 1
  is_better = gain_of(gains, field, last) > gain_of(gains, field, earlier)
  if is_in_pool(gains, best, last) and is_better { last } else { earlier }
}

// The empty field that gains the most from a choice, among the first `count`, or -1 if none gains.
spec fn keenest_empty(gains: Gains, best: [Choice], choice: Choice, count: Int) -> Int {
  decreases count
  claim result == -1 or (0 <= result < best.size and best[result] is none)

  if count <= 0 { return -1 }
  earlier = keenest_empty(gains, best, choice, count - 1)
  last = count - 1
  is_better = gain_of(gains, last, choice) > gain_of(gains, earlier, choice)
  if last < best.size and best[last] is none and is_better { last } else { earlier }
}

// The field that moves when node a takes from node b, or -1 if none does.
spec fn mover(gains: Gains, best: [Choice], holders: [Int], a: Int, b: Int) -> Int {
  if 0 <= a < holders.size { return holders[a] }
  keenest_empty(gains, best, held_by(best, holders, b), best.size)
}

// What node a takes from node b.
spec fn taken(gains: Gains, best: [Choice], holders: [Int], a: Int, b: Int) -> Choice {
  if 0 <= a < holders.size and b == holders.size {
    best_unused(gains, best, holders[a], gains.column_count)
  } else {
    held_by(best, holders, b)
  }
}

spec fn move_loss(gains: Gains, best: [Choice], holders: [Int], a: Int, b: Int) -> Int {
  field = mover(gains, best, holders, a, b)
  gain_of(gains, field, held_by(best, holders, a))
    - gain_of(gains, field, taken(gains, best, holders, a, b))
}

spec fn lists_moves(gains: Gains, best: [Choice], holders: [Int], moves: [List<Loss>]) -> Bool {
  is_square(moves, holders.size + 1) and every a in 0..=holders.size {
    every b in 0..=holders.size { moves[a][b] == move_loss(gains, best, holders, a, b) }
  }
}

spec fn item(moves: [List<Loss>], a: Int, b: Int) -> Int {
  if 0 <= a < moves.size and 0 <= b < moves[a].size { moves[a][b] } else { 0 }
}

// The loss of the cheapest chain from a to b that goes by way of the first `count` nodes.
spec fn least_loss(moves: [List<Loss>], count: Int, a: Int, b: Int) -> Int {
  decreases count
  claim result <= item(moves, a, b)

  if count <= 0 { return item(moves, a, b) }
  via = count - 1
  min(least_loss(moves, via, a, b), least_loss(moves, via, a, via) + least_loss(moves, via, via, b))
}

spec fn lists_chains(moves: [List<Loss>], count: Int, losses: [List<Loss>]) -> Bool {
  is_square(losses, moves.size) and every a in 0..moves.size {
    every b in 0..moves.size { losses[a][b] == least_loss(moves, count, a, b) }
  }
}

spec fn are_chain_prices(
  best: [Choice],
  holders: [Int],
  losses: [List<Loss>],
  end: Int,
  prices: [Int],
) -> Bool {
  every node in 0..holders.size {
    cost(prices, held_by(best, holders, node))
      == item(losses, node, end) - item(losses, holders.size, end)
  }
}

// A chain lists its nodes, and may visit one twice.
spec fn is_chain(chain: [Int], pool: Int, end: Int) -> Bool {
  chain.size > 0 and chain[chain.size - 1] == end and every node in chain { 0 <= node <= pool }
}

spec fn chain_loss(moves: [List<Loss>], chain: [Int]) -> Int {
  if chain.size < 2 {
    0
  } else {
    item(moves, chain[0], chain[1]) + chain_loss(moves, chain[1..])
  }
}

proof fn joined_losses_add_up(moves: [List<Loss>], first: [Int], second: [Int]) {
  require first.size > 0, second.size > 0, first[first.size - 1] == second[0]
  decreases first.size
  claim chain_loss(moves, first + second[1..])
    == chain_loss(moves, first) + chain_loss(moves, second)

  if first.size > 1 { joined_losses_add_up(moves, first[1..], second) }
}

spec fn cheapest_chain(moves: [List<Loss>], count: Int, a: Int, b: Int) -> [Int] {
  require count <= moves.size, 0 <= a < moves.size, 0 <= b < moves.size
  decreases count
  claim is_chain(result, moves.size - 1, b) and result[0] == a
  claim chain_loss(moves, result) == least_loss(moves, count, a, b)

  if count <= 0 { return [a, b] }
  via = count - 1
  if least_loss(moves, count, a, b) == least_loss(moves, via, a, b) {
    return cheapest_chain(moves, via, a, b)
  }

  first = cheapest_chain(moves, via, a, via)
  second = cheapest_chain(moves, via, via, b)
  proof joined_losses_add_up(moves, first, second)
  first + second[1..]
}

// No move loses less than it saves in price. So a chain gains nothing by coming back to a node.
proof fn detour_gains_nothing(
  gains: Gains,
  best: [Choice],
  holders: [Int],
  moves: [List<Loss>],
  prices: [Int],
  chain: [Int],
  length: Int,
) {
  require is_assignment(gains, best),
    is_equilibrium(gains, best, prices),
    are_holders(best, holders),
    lists_moves(gains, best, holders, moves)
  require 0 <= length < chain.size, every node in chain { 0 <= node <= holders.size }
  decreases length
  claim chain_loss(moves, chain) - chain_loss(moves, chain[length..])
    >= cost(prices, held_by(best, holders, chain[0]))
      - cost(prices, held_by(best, holders, chain[length]))

  if length > 0 {
    detour_gains_nothing(gains, best, holders, moves, prices, chain[1..], length - 1)
  }
}

proof fn one_choice_changes(gains: Gains, choices: [Choice], field: Int, choice: Choice) {
  require 0 <= field < choices.size
  decreases choices.size
  claim total(gains, choices.with_item_at(field, choice))
    == total(gains, choices) - gain_of(gains, field, choices[field]) + gain_of(gains, field, choice)

  last = choices.size - 1
  if field < last { one_choice_changes(gains, choices[..last], field, choice) }
}

// Whatever the node had is there to be taken.
spec fn is_vacated(best: [Choice], holders: [Int], choices: [Choice], node: Int) -> Bool {
  every choice in choices {
    if choice is not none {
      if node == holders.size { best.has(choice) } else { choice != held_by(best, holders, node) }
    }
  }
}

// Empties `field`, which ends the chain, and then makes the chain's moves from last to first.
spec fn after_chain(
  gains: Gains,
  best: [Choice],
  holders: [Int],
  moves: [List<Loss>],
  prices: [Int],
  field: Int,
  end: Int,
  chain: [Int],
) -> [Choice] {
  require is_assignment(gains, best),
    is_equilibrium(gains, best, prices),
    are_holders(best, holders),
    lists_moves(gains, best, holders, moves)
  require is_at(best, holders, field, end), is_chain(chain, holders.size, end)
  decreases chain.size
  claim is_assignment(gains, result) and result[field] is none
  claim every node, other in holders { chain.has(node) or result[other] == best[other] }
  claim chain.has(holders.size)
    or every other, choice in best { choice is not none or result[other] is none }
  claim is_vacated(best, holders, result, chain[0])
  claim chain.has(holders.size) or is_vacated(best, holders, result, holders.size)
  claim total(gains, best) - total(gains, result)
    <= gain_of(gains, field, best[field]) + chain_loss(moves, chain)

  if chain.size == 1 {
    proof one_choice_changes(gains, best, field, none)
    return best.with_item_at(field, none)
  }

  if chain[1..].find(chain[0]) is some(again) {
    proof detour_gains_nothing(gains, best, holders, moves, prices, chain, again + 1)
    return after_chain(gains, best, holders, moves, prices, field, end, chain[again + 1..])
  }

  rest = after_chain(gains, best, holders, moves, prices, field, end, chain[1..])
  moving = mover(gains, best, holders, chain[0], chain[1])
  if moving == -1 { return rest }
  choice = taken(gains, best, holders, chain[0], chain[1])
  prove moving != field
  prove rest[moving] == held_by(best, holders, chain[0])
  prove choice is none or not rest.has(choice)
  proof one_choice_changes(gains, rest, moving, choice)
  rest.with_item_at(moving, choice)
}

proof fn contender_is_reached(
  gains: Gains,
  best: [Choice],
  holders: [Int],
  moves: [List<Loss>],
  losses: [List<Loss>],
  prices: [Int],
  field: Int,
  end: Int,
  contender: Contender,
) {
  require is_assignment(gains, best),
    is_equilibrium(gains, best, prices),
    is_at(best, holders, field, end)
  require are_holders(best, holders),
    lists_moves(gains, best, holders, moves),
    lists_chains(moves, moves.size, losses)
  require are_chain_prices(best, holders, losses, end, prices),
    is_choice(contender.choice, gains.column_count)
  require contender.shortfall == net_gap(gains, best, prices, field, contender.choice)
  claim is_reached(gains, best, field, contender)

  choice = contender.choice
  holder = best.find(choice) else -1
  start = if choice is none { holders.size } else { holders.find(holder) else holders.size }
  prove if start < holders.size {
    held_by(best, holders, start) == choice
  } else {
    is_in_pool(gains, best, choice)
  }

  chain = cheapest_chain(moves, moves.size, start, end)
  vacated = after_chain(gains, best, holders, moves, prices, field, end, chain)
  rival = vacated.with_item_at(field, choice)
  one_choice_changes(gains, vacated, field, choice)
  rival_is_behind(gains, best, rival, prices, field)

  // The prices say that the rival is at least the shortfall behind, and the chain says at most.
  prove item(losses, end, end) <= 0

  // So it's exactly that far behind.
  prove total(gains, best) - total(gains, rival) == contender.shortfall
}
