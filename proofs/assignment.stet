// Why prices show that an assignment is the best. Any assignment's total is what its fields are
// left with, plus what they pay. At an equilibrium, the chosen one leaves each field with as much
// as it could have, and pays every price there is.

part of assignment

spec fn cost(prices: [Int], choice: Choice) -> Int {
  if choice is some(column) and 0 <= column < prices.size { prices[column] } else { 0 }
}

spec fn net(gains: Gains, field: Int, choice: Choice, prices: [Int]) -> Int {
  gain_of(gains, field, choice) - cost(prices, choice)
}

// How much less a field is left with if it makes this choice.
spec fn net_gap(gains: Gains, best: [Choice], prices: [Int], field: Int, choice: Choice) -> Int {
  require 0 <= field < best.size

  net(gains, field, best[field], prices) - net(gains, field, choice, prices)
}

spec fn paid(prices: [Int], choices: [Choice]) -> Int {
  if choices.size == 0 { return 0 }
  paid(prices, choices[..choices.size - 1]) + cost(prices, choices[choices.size - 1])
}

spec fn is_content(gains: Gains, field: Int, choice: Choice, prices: [Int]) -> Bool {
  net(gains, field, choice, prices) >= 0 and every column in 0..gains.column_count {
    net(gains, field, column, prices) <= net(gains, field, choice, prices)
  }
}

spec fn is_equilibrium(gains: Gains, best: [Choice], prices: [Int]) -> Bool {
  prices.size == gains.column_count
    and (every column, price in prices { price == 0 or (price > 0 and best.has(column)) })
    and every field, choice in best { is_content(gains, field, choice, prices) }
}

proof fn each_price_is_paid_once(prices: [Int], choices: [Choice]) {
  require are_distinct_columns(choices, prices.size), every price in prices { price >= 0 }
  decreases choices.size
  claim paid(prices, choices) <= prices.sum()
  claim if (every column, price in prices { price == 0 or choices.has(column) }) {
    paid(prices, choices) == prices.sum()
  }

  if choices.size > 0 {
    earlier = choices[..choices.size - 1]
    if choices[choices.size - 1] is some(column) {
      each_price_is_paid_once(prices.with_item_at(column, 0), earlier)
    } else {
      each_price_is_paid_once(prices, earlier)
    }
  }
}

// After paying, a rival is behind by at least what it costs any one field.
proof fn net_gaps_add_up(gains: Gains, best: [Choice], rival: [Choice], prices: [Int], field: Int) {
  require best.size == rival.size
  require every at in 0..best.size {
    net(gains, at, rival[at], prices) <= net(gains, at, best[at], prices)
  }

  decreases best.size
  claim (total(gains, best) - paid(prices, best)) - (total(gains, rival) - paid(prices, rival))
    >= if 0 <= field < best.size {
      net(gains, field, best[field], prices) - net(gains, field, rival[field], prices)
    } else {
      0
    }

  if best.size > 0 {
    net_gaps_add_up(gains, best[..best.size - 1], rival[..best.size - 1], prices, field)
  }
}

proof fn rival_is_behind(gains: Gains, best: [Choice], rival: [Choice], prices: [Int], field: Int) {
  require is_assignment(gains, best), is_assignment(gains, rival), 0 <= field < best.size
  require is_equilibrium(gains, best, prices)
  claim total(gains, best) - total(gains, rival)
    >= net(gains, field, best[field], prices) - net(gains, field, rival[field], prices)

  claim total(gains, best) >= total(gains, rival)

  each_price_is_paid_once(prices, best)
  each_price_is_paid_once(prices, rival)
  net_gaps_add_up(gains, best, rival, prices, field)
}

proof fn rivals_are_accounted_for(
  gains: Gains,
  best: [Choice],
  prices: [Int],
  field: Int,
  contenders: [Contender],
  margin: Int,
) {
  require is_assignment(gains, best), is_equilibrium(gains, best, prices), 0 <= field < best.size
  require net(gains, field, best[field], prices) > margin
    or any each in contenders { each.choice is none }

  require every column in 0..gains.column_count {
    net(gains, field, best[field], prices) - net(gains, field, column, prices) > margin
      or any each in contenders { each.choice == column }
  }

  require every each in contenders {
    each.shortfall == net_gap(gains, best, prices, field, each.choice)
  }

  claim accounts_for_rivals(gains, best, field, contenders, margin)

  prove every rival: List<Choice> {
    if is_assignment(gains, rival) {
      behind = total(gains, best) - total(gains, rival)
      behind >= 0
        and (behind > margin
          or any each in contenders { each.choice == rival[field] and each.shortfall <= behind })
    }
  } by {
    if is_assignment(gains, rival) { rival_is_behind(gains, best, rival, prices, field) }
  }
}

// Leaving the field empty is a rival too.
pub proof fn weak_choice_is_contested(gains: Gains, margin: Int, solution: Solution, field: Int) {
  require is_solution(gains, margin, solution), 0 <= field < solution.best.size
  claim gain_of(gains, field, solution.best[field]) > margin
    or any each in solution.contenders[field] { each.choice is none }

  // This rival is behind by just the field's gain.
  one_choice_changes(gains, solution.best, field, none)
}

// Trading the field's column for one that no field has costs just the difference in their gains.
pub proof fn unused_column_is_a_rival(
  gains: Gains,
  margin: Int,
  solution: Solution,
  field: Int,
  column: Int,
) {
  require is_solution(gains, margin, solution), 0 <= field < solution.best.size
  require 0 <= column < gains.column_count, not solution.best.has(column)
  claim gain_of(gains, field, solution.best[field]) - gain_of(gains, field, column) > margin
    or any each in solution.contenders[field] { each.choice == column }

  one_choice_changes(gains, solution.best, field, column)
}
