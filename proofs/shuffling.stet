// Why the order of the columns doesn't matter. Scores and exclusions move with their columns, so
// each assignment has a twin in the shuffled table with the same total. And match_columns's claims
// say what it returns in terms of those totals alone.

part of proved

spec fn are_inverses(order: [Int], inverse: [Int]) -> Bool {
  order.size == inverse.size
    and (every to, from in order { inverse.get(from) == to })
    and every from, to in inverse { order.get(to) == from }
}

spec fn inverse_of(order: [Int]) -> [Int] {
  require is_permutation(order, range_list(0, order.size))
  claim are_inverses(order, result)

  positions = range_list(0, order.size)
  proof permutation_has_same_items(order, positions)
  proof permutation_distinct(order, positions, column => column)
  positions.map(from => order.find(from) else 0)
}

spec fn PinnedTable.contest(self, fields: [Field], options: Options) -> Contest {
  survey = scoring.survey(fields, @headings, @rows)
  columnmatch.contest_of(fields, @headings.size, survey, @pins, options)
}

// `second` is `first` with its columns shuffled.
spec fn are_twins(first: Contest, second: Contest, order: [Int], inverse: [Int]) -> Bool {
  are_inverses(order, inverse)
    and first.fields == second.fields
    and first.options == second.options
    and first.column_count == order.size
    and second.column_count == order.size
    and order.size <= 1 << 48
    and are_moved_pins(first.pins, second.pins, order)
    and every at in 0..first.fields.size {
      every to, from in order { second.score(at, to) == first.score(at, from) }
    }
    and every at in 0..first.fields.size {
      every to, from in order { second.excludes(at, to) == first.excludes(at, from) }
    }
}

proof fn twins_are_mutual(first: Contest, second: Contest, order: [Int], inverse: [Int]) {
  require are_twins(first, second, order, inverse)
  claim are_twins(second, first, inverse, order)
}

spec fn moved_back(choice: Choice, order: [Int]) -> Choice { order.get(try choice) }

proof fn totals_are_equal(first: Contest, second: Contest, ours: [Choice], theirs: [Choice]) {
  require ours.size == theirs.size,
    every at in 0..ours.size { first.score(at, ours[at]) == second.score(at, theirs[at]) }
  decreases ours.size
  claim first.total(ours) == second.total(theirs)

  if ours.size > 0 {
    totals_are_equal(first, second, ours[..ours.size - 1], theirs[..ours.size - 1])
  }
}

// Turns an assignment for `second` into one for `first`.
spec fn twin(
  first: Contest,
  second: Contest,
  order: [Int],
  inverse: [Int],
  choices: [Choice],
) -> [Choice] {
  require are_twins(first, second, order, inverse), second.allows(choices)
  claim first.allows(result) and first.total(result) == second.total(choices)
  claim every at, choice in choices { result[at] == moved_back(choice, order) }

  moved = choices.map(choice => moved_back(choice, order))
  prove every at, choice in moved {
    every i, pin in first.pins { columnmatch.permits(pin, first.fields[at].name, choice) }
  } by {
    prove columnmatch.permits(second.pins[i], second.fields[at].name, choices[at])
  }

  proof totals_are_equal(first, second, moved, choices)
  moved
}

proof fn twin_is_as_near(
  first: Contest,
  second: Contest,
  order: [Int],
  inverse: [Int],
  margin: Int,
  at: Int,
  choice: Choice,
) {
  require are_twins(first, second, order, inverse)
  claim if second.comes_within(margin, at, choice) {
    assignment.is_choice(choice, order.size)
      and first.comes_within(margin, at, moved_back(choice, order))
  }

  twins_are_mutual(first, second, order, inverse)
  prove every near: List<Choice> {
    if second.is_within(margin, near) and 0 <= at < near.size and near[at] == choice {
      first.comes_within(margin, at, moved_back(choice, order))
    }
  } by {
    moved = twin(first, second, order, inverse, near)
    prove every rival: List<Choice> {
      if first.allows(rival) { first.total(rival) - first.total(moved) <= margin }
    } by {
      other = twin(second, first, inverse, order, rival)
      prove second.allows(other) and second.total(other) - second.total(near) <= margin
    }

    prove first.is_within(margin, moved) and moved[at] == moved_back(choice, order)
  }
}

proof fn contests_are_twins(
  fields: [Field],
  original: PinnedTable,
  shuffled: PinnedTable,
  order: [Int],
  options: Options,
) {
  require is_shuffle(original, shuffled, order)
  require scoring.survey(fields, original.headings, original.rows) returns _
  require scoring.survey(fields, shuffled.headings, shuffled.rows) returns _
  claim are_twins(
    original.contest(fields, options),
    shuffled.contest(fields, options),
    order,
    inverse_of(order),
  )

  inverse = inverse_of(order)
  first = original.contest(fields, options)
  second = shuffled.contest(fields, options)
  prove every at, field in fields {
    every to, from in order { second.score(at, to) == first.score(at, from) }
  } by {
    cells.same_cells_give_same_samples(shuffled.rows, to, original.rows, from)
    prove first.score(at, from)
      == scoring.pair_score(field, original.headings[from], cells.samples(original.rows, from))
  }
}

// What match_columns claims about one field.
spec fn decides(contest: Contest, at: Int, matching: Matching) -> Bool {
  require 0 <= at < contest.fields.size

  field = contest.fields[at]
  (every column: Int {
    (matching.column_for(field.name) == column) == contest.is_agreed(at, column)
  })
    and (if matching.mapping.get(field.name) is some(found) {
      0 <= found.column < contest.column_count
        and found.score == contest.score(at, found.column)
        and found.is_pinned == contest.pins.has(:pair(field.name, found.column))
    })
    and matching.missing.has(field.name)
      == (field.is_required and not matching.mapping.has(field.name))
    and matching.close_calls.count(call => call.field == field.name)
      == (if contest.is_in_doubt(at) { 1 } else { 0 })
    and every call in matching.close_calls {
      call.field != field.name or contest.has_candidates(at, call.candidates)
    }
}

proof fn plausible_choices_carry_over(
  first: Contest,
  second: Contest,
  order: [Int],
  inverse: [Int],
  at: Int,
) {
  require are_twins(first, second, order, inverse)
  claim if second.is_in_doubt(at) { first.is_in_doubt(at) }
  claim every column: Int {
    if second.is_agreed(at, column) {
      0 <= column < order.size and first.is_agreed(at, order[column])
    }
  }

  prove every choice: Choice {
    if second.is_plausible(at, choice) {
      assignment.is_choice(choice, order.size) and first.is_plausible(at, moved_back(choice, order))
    }
  } by {
    twin_is_as_near(first, second, order, inverse, first.options.margin, at, choice)
  }

  prove every choice: Choice {
    if first.is_plausible(at, choice) {
      assignment.is_choice(choice, order.size)
        and second.is_plausible(at, moved_back(choice, inverse))
    }
  } by {
    twin_is_as_near(second, first, inverse, order, first.options.margin, at, choice)
  }
}

proof fn offer_is_determined(
  contest: Contest,
  at: Int,
  matching: Matching,
  column: Int,
  shortfall: Int,
) {
  require 0 <= at < contest.fields.size, decides(contest, at, matching), 0 <= column < 1 << 48
  claim offers(matching, contest.fields[at].name, column, shortfall)
    == (contest.is_in_doubt(at)
      and contest.is_plausible(at, column)
      and contest.comes_within(shortfall, at, column)
      and not contest.comes_within(shortfall - 1, at, column))

  name = contest.fields[at].name
  if matching.close_calls.first_where(each => each.field == name) is some(call) {
    prove contest.is_in_doubt(at) and contest.has_candidates(at, call.candidates)
  }
}

proof fn twins_are_decided_alike(
  first: Contest,
  second: Contest,
  order: [Int],
  inverse: [Int],
  at: Int,
  before: Matching,
  after: Matching,
) {
  require are_twins(first, second, order, inverse), 0 <= at < first.fields.size
  require decides(first, at, before), decides(second, at, after)
  claim is_treated_alike(first.fields[at].name, before, after, order)

  name = first.fields[at].name
  plausible_choices_carry_over(first, second, order, inverse, at)
  plausible_choices_carry_over(second, first, inverse, order, at)

  prove every to, from in order {
    every shortfall: Int {
      offers(before, name, from, shortfall) == offers(after, name, to, shortfall)
    }
  } by {
    offer_is_determined(first, at, before, from, shortfall)
    offer_is_determined(second, at, after, to, shortfall)
    twins_are_as_near(first, second, order, inverse, first.options.margin, at, to)
    twins_are_as_near(first, second, order, inverse, shortfall, at, to)
    twins_are_as_near(first, second, order, inverse, shortfall - 1, at, to)
  }
}

proof fn twins_are_as_near(
  first: Contest,
  second: Contest,
  order: [Int],
  inverse: [Int],
  margin: Int,
  at: Int,
  to: Int,
) {
  require are_twins(first, second, order, inverse), 0 <= to < order.size
  claim second.comes_within(margin, at, to) == first.comes_within(margin, at, order[to])

  twin_is_as_near(first, second, order, inverse, margin, at, to)
  twin_is_as_near(second, first, inverse, order, margin, at, order[to])
}

proof fn call_decides_each_field(
  fields: [Field],
  original: PinnedTable,
  options: Options,
  at: Int,
) {
  require 0 <= at < fields.size
  claim if match_columns(
    fields, original.headings, original.rows, original.pins, options,
  ) returns matching {
    scoring.survey(fields, original.headings, original.rows) returns _
      and decides(original.contest(fields, options), at, matching)
  }
}
