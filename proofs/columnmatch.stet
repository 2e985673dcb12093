// Why the solver's answer, which is about gains, gives a matching that keeps the rules.
//
// The solver leaves each pinned field empty. Filling those in turns an assignment of its kind into
// one that keeps the pins, and adds the same amount to every total.

part of columnmatch

spec fn lists_contenders(
  candidates: [Candidate],
  contenders: [Contender],
  scores: [Score],
) -> Bool {
  (every candidate in candidates {
    scores.get(candidate.column) == candidate.score and any each in contenders {
      each.choice == candidate.column and each.shortfall == candidate.shortfall
    }
  })
    and (every each in contenders {
      each.choice is none or any candidate in candidates { each.choice == candidate.column }
    })
    and are_ranked(candidates)
}

// There's a row of scores for each field, with every column that a pin or the solution names.
spec fn can_report(
  fields: [Field],
  pins: [Pin],
  scores: [List<Score>],
  solution: Solution,
) -> Bool {
  scores.size == fields.size
    and solution.best.size == fields.size
    and solution.contenders.size == fields.size
    and every at, row in scores {
      assignment.is_choice(solution.best[at], row.size)
        and assignment.are_distinct_choices(solution.contenders[at])
        and (every each in solution.contenders[at] { assignment.is_choice(each.choice, row.size) })
        and every pin in pins { assignment.is_choice(pin.column(), row.size) }
    }
}

spec fn is_settled_match(
  field: Str,
  pins: [Pin],
  choice: Choice,
  contenders: [Contender],
  scores: [Score],
  found: Match?,
) -> Bool {
  pinned = pinned_choice(pins, field)
  is_open = any each in contenders { each.choice != choice }
  found?.column == (if pinned is not none { pinned } else if is_open { none } else { choice })
    and if found is some(settled) {
      settled.is_pinned == (pinned is not none) and scores.get(settled.column) == settled.score
    }
}

// The mapping has what's settled for the first `count` fields, and nothing else.
spec fn reports_matches(
  fields: [Field],
  pins: [Pin],
  scores: [List<Score>],
  solution: Solution,
  count: Int,
  mapping: Map<Text, Match>,
) -> Bool {
  require can_report(fields, pins, scores, solution), count <= fields.size

  (every name, _ in mapping {
    any at in 0..count { fields[at].name == name }
  })
    and every at in 0..count {
      is_settled_match(
        fields[at].name,
        pins,
        solution.best[at],
        solution.contenders[at],
        scores[at],
        mapping.get(fields[at].name),
      )
    }
}

spec fn is_left_open(field: Str, pins: [Pin], choice: Choice, contenders: [Contender]) -> Bool {
  pinned_choice(pins, field) is none and any each in contenders { each.choice != choice }
}

// There's a close call for each of the first `count` fields that's left open, and no other.
spec fn reports_close_calls(
  fields: [Field],
  pins: [Pin],
  scores: [List<Score>],
  solution: Solution,
  count: Int,
  calls: [CloseCall],
) -> Bool {
  require can_report(fields, pins, scores, solution), count <= fields.size

  (every call in calls {
    any at in 0..count {
      call.field == fields[at].name
        and call.suggestion == solution.best[at]
        and is_left_open(fields[at].name, pins, solution.best[at], solution.contenders[at])
        and lists_contenders(call.candidates, solution.contenders[at], scores[at])
    }
  })
    and every at, field in fields {
      is_open =
        at < count and is_left_open(field.name, pins, solution.best[at], solution.contenders[at])
      calls.count(call => call.field == field.name) == if is_open { 1 } else { 0 }
    }
}

spec fn Contest.is_reported(self, solution: Solution, matching: Matching) -> Bool {
  can_report(@fields, @pins, @scores, solution)
    and reports_matches(@fields, @pins, @scores, solution, @fields.size, matching.mapping)
    and reports_close_calls(@fields, @pins, @scores, solution, @fields.size, matching.close_calls)
}

spec fn pinned_choice(pins: [Pin], field: Str) -> Choice {
  (try pins.first_where(pin => pin.field() == field)).column()
}

spec fn Contest.is_field_pinned(self, at: Int) -> Bool {
  0 <= at < @fields.size and any pin in @pins { pin.field() == @fields[at].name }
}

spec fn Contest.is_column_pinned(self, column: Int) -> Bool {
  any pin in @pins { pin.column() == column }
}

spec fn Contest.pinned_choice(self, at: Int) -> Choice {
  require 0 <= at < @fields.size

  pinned_choice(@pins, @fields[at].name)
}

spec fn Contest.has_gains(self, gains: Gains) -> Bool {
  are_names_distinct(@fields)
    and can_keep(@pins, @fields, @column_count)
    and gains.column_count == @column_count
    and gains.rows.size == @fields.size
    and @scores.size == @fields.size
    and (every row in @scores { row.size == @column_count })
    and every at in 0..@fields.size {
      every column in 0..@column_count {
        is_barred = @is_field_pinned(at) or @is_column_pinned(column) or @excludes(at, column)
        gains.rows[at][column]
          == if is_barred { barred } else { @scores[at][column] - @options.empty_score }
      }
    }
}

spec fn Contest.is_solved(self, gains: Gains, solution: Solution) -> Bool {
  @has_gains(gains) and assignment.is_solution(gains, @options.margin, solution)
}

// `full` keeps the pins, and `free` is the same assignment as the solver sees it.
spec fn Contest.are_alike(self, gains: Gains, full: [Choice], free: [Choice]) -> Bool {
  full.size == free.size and every at, choice in free {
    assignment.is_choice(choice, @column_count)
      and assignment.gain_of(gains, at, choice) > barred
      and full[at] == if @is_field_pinned(at) { @pinned_choice(at) } else { choice }
  }
}

// What the first `count` fields score if only the pinned ones have columns.
spec fn Contest.base(self, count: Int) -> Int {
  decreases count

  if count <= 0 { return 0 }
  last = count - 1
  @base(last) + @score(last, if @is_field_pinned(last) { @pinned_choice(last) } else { none })
}

proof fn totals_differ_by_base(contest: Contest, gains: Gains, full: [Choice], free: [Choice]) {
  require contest.has_gains(gains),
    contest.are_alike(gains, full, free),
    full.size <= contest.fields.size
  decreases full.size
  claim contest.total(full) == assignment.total(gains, free) + contest.base(full.size)

  if full.size > 0 {
    totals_differ_by_base(contest, gains, full[..full.size - 1], free[..full.size - 1])
  }
}

spec fn Contest.unless_pinned(self, choices: [Choice], at: Int) -> Choice {
  if 0 <= at < choices.size and not @is_field_pinned(at) { choices[at] } else { none }
}

spec fn Contest.without_pins(self, gains: Gains, full: [Choice]) -> [Choice] {
  require @has_gains(gains), @allows(full)
  claim assignment.is_assignment(gains, result) and @are_alike(gains, full, result)
  claim @total(full) == assignment.total(gains, result) + @base(full.size)

  free = range_list(0, full.size).map(at => @unless_pinned(full, at))
  prove every at, choice in full {
    if @is_field_pinned(at) { choice == @pinned_choice(at) }
  }

  prove every at, choice in full {
    if choice is some(column) and @is_column_pinned(column) { @is_field_pinned(at) }
  }

  prove @are_alike(gains, full, free)
  proof totals_differ_by_base(self, gains, full, free)
  free
}

spec fn Contest.with_pins(self, gains: Gains, free: [Choice]) -> [Choice] {
  require @has_gains(gains), assignment.is_assignment(gains, free)
  require every at, choice in free { assignment.gain_of(gains, at, choice) > barred }
  claim @allows(result) and @are_alike(gains, result, free)
  claim @total(result) == assignment.total(gains, free) + @base(free.size)

  full = range_list(0, free.size)
    .map(at => if @is_field_pinned(at) { @pinned_choice(at) } else { free[at] })
  prove @are_alike(gains, full, free)
  prove assignment.are_distinct_columns(full, @column_count)
  proof totals_differ_by_base(self, gains, full, free)
  full
}

// The best total around the pins.
spec fn Contest.top(self, gains: Gains, solution: Solution) -> Int {
  assignment.total(gains, solution.best) + @base(@fields.size)
}

proof fn nothing_beats_top(contest: Contest, gains: Gains, solution: Solution, rival: [Choice]) {
  require contest.is_solved(gains, solution), contest.allows(rival)
  claim contest.total(rival) <= contest.top(gains, solution)
  claim every at, choice in rival {
    behind = contest.top(gains, solution) - contest.total(rival)
    if behind <= contest.options.margin and not contest.is_field_pinned(at) {
      any each in solution.contenders[at] { each.choice == choice and each.shortfall <= behind }
    }
  }

  claim every at, choice in rival {
    if contest.is_field_pinned(at) { choice == contest.pinned_choice(at) }
  }

  free = contest.without_pins(gains, rival)
  if rival.size > 0 {
    prove assignment.accounts_for_rivals(
      gains,
      solution.best,
      0,
      solution.contenders[0],
      contest.options.margin,
    )
    prove assignment.total(gains, free) <= assignment.total(gains, solution.best)
  }
}

proof fn within_means_near_top(
  contest: Contest,
  gains: Gains,
  solution: Solution,
  margin: Int,
  choices: [Choice],
) {
  require contest.is_solved(gains, solution), contest.allows(choices)
  claim contest.is_within(margin, choices)
    == (contest.top(gains, solution) - contest.total(choices) <= margin)

  best = contest.with_pins(gains, solution.best)
  prove contest.allows(best) and contest.total(best) == contest.top(gains, solution)
  prove every rival: List<Choice> {
    if contest.allows(rival) { contest.total(rival) <= contest.top(gains, solution) }
  } by {
    if contest.allows(rival) { nothing_beats_top(contest, gains, solution, rival) }
  }
}

// Some allowed assignment makes this choice, and has this total.
spec fn Contest.reaches(self, at: Int, choice: Choice, total: Int) -> Bool {
  any full: List<Choice> {
    @allows(full) and 0 <= at < full.size and full[at] == choice and @total(full) == total
  }
}

proof fn contender_keeps_pins(
  contest: Contest,
  gains: Gains,
  solution: Solution,
  at: Int,
  contender: Contender,
) {
  require contest.is_solved(gains, solution), 0 <= at < contest.fields.size
  require not contest.is_field_pinned(at), solution.contenders[at].has(contender)
  claim contest.reaches(at, contender.choice, contest.top(gains, solution) - contender.shortfall)

  prove assignment.is_reached(gains, solution.best, at, contender)
  prove every free: List<Choice> {
    if assignment.is_assignment(gains, free)
        and free[at] == contender.choice
        and assignment.total(gains, solution.best) - assignment.total(gains, free)
          == contender.shortfall {
      contest.reaches(at, contender.choice, contest.top(gains, solution) - contender.shortfall)
    }
  } by {
    prove every other, choice in free { assignment.gain_of(gains, other, choice) > barred } by {
      prove assignment.accounts_for_rivals(
        gains,
        solution.best,
        other,
        solution.contenders[other],
        contest.options.margin,
      )
    }

    full = contest.with_pins(gains, free)
    prove contest.allows(full) and full[at] == contender.choice
  }
}

// A pinned field has only its pin to choose, and any other has just its contenders.
spec fn Contest.has_contenders(self, at: Int, chosen: Choice, contenders: [Contender]) -> Bool {
  if @is_field_pinned(at) {
    @is_agreed(at, @pinned_choice(at))
      and chosen is none
      and every each in contenders { each.choice is none }
  } else {
    @is_plausible(at, chosen) and every choice: Choice {
      @is_plausible(at, choice) == any each in contenders { each.choice == choice }
    }
  }
}

proof fn contenders_are_plausible(contest: Contest, gains: Gains, solution: Solution, at: Int) {
  require contest.is_solved(gains, solution), 0 <= at < contest.fields.size
  claim contest.has_contenders(at, solution.best[at], solution.contenders[at])

  margin = contest.options.margin
  prove every near: List<Choice> {
    if contest.allows(near) {
      contest.is_within(margin, near)
        == (contest.top(gains, solution) - contest.total(near) <= margin)
    }
  } by {
    if contest.allows(near) {
      within_means_near_top(contest, gains, solution, margin, near)
    }
  }

  best = contest.with_pins(gains, solution.best)
  prove contest.is_plausible(at, best[at])
  prove every near: List<Choice> {
    if contest.is_within(margin, near) {
      if contest.is_field_pinned(at) {
        near[at] == contest.pinned_choice(at)
      } else {
        any each in solution.contenders[at] { each.choice == near[at] }
      }
    }
  } by {
    nothing_beats_top(contest, gains, solution, near)
  }

  if not contest.is_field_pinned(at) {
    prove every each in solution.contenders[at] { contest.is_plausible(at, each.choice) } by {
      contender_keeps_pins(contest, gains, solution, at, each)
    }
  }
}

proof fn settled_match_is_agreed(
  contest: Contest,
  at: Int,
  chosen: Choice,
  contenders: [Contender],
  found: Match?,
) {
  require 0 <= at < contest.fields.size,
    at < contest.scores.size,
    contest.has_contenders(at, chosen, contenders)
  require is_settled_match(
    contest.fields[at].name,
    contest.pins,
    chosen,
    contenders,
    contest.scores[at],
    found,
  )
  claim every column: Int { (found?.column == column) == contest.is_agreed(at, column) }
}

proof fn mapping_is_agreed(contest: Contest, gains: Gains, solution: Solution, matching: Matching) {
  require contest.is_solved(gains, solution), contest.is_reported(solution, matching)
  claim contest.maps_what_is_agreed(matching)
  claim feeds_each_column_once(matching.mapping, contest.column_count)
  claim keeps_all(matching.mapping, contest.pins)
  claim marks_just(matching.mapping, contest.pins)

  prove every at, field in contest.fields {
    every column: Int {
      (matching.column_for(field.name) == column) == contest.is_agreed(at, column)
    }
  } by {
    contenders_are_plausible(contest, gains, solution, at)
    settled_match_is_agreed(
      contest,
      at,
      solution.best[at],
      solution.contenders[at],
      matching.mapping.get(field.name),
    )
    prove matching.column_for(field.name) == matching.mapping.get(field.name)?.column
  }

  best = contest.with_pins(gains, solution.best)
  prove every at, field in contest.fields {
    if matching.mapping.get(field.name) is some(found) { best[at] == found.column }
  }
}

proof fn matches_are_strong(
  contest: Contest,
  gains: Gains,
  solution: Solution,
  matching: Matching,
) {
  require contest.is_solved(gains, solution), contest.is_reported(solution, matching)
  claim are_pinned_or_above(matching.mapping, contest.options.empty_score + contest.options.margin)

  prove every at, field in contest.fields {
    if matching.mapping.get(field.name) is some(found) {
      found.is_pinned or found.score > contest.options.empty_score + contest.options.margin
    }
  } by {
    assignment.weak_choice_is_contested(gains, contest.options.margin, solution, at)
  }
}

// A barred pairing loses more than any margin, so it's neither chosen nor a contender.
proof fn exclusions_are_kept(
  contest: Contest,
  gains: Gains,
  solution: Solution,
  matching: Matching,
) {
  require contest.is_solved(gains, solution), contest.is_reported(solution, matching)
  claim every at, field in contest.fields {
    every column in 0..contest.column_count {
      if contest.excludes(at, column) { keeps_apart(matching, field.name, column, contest.pins) }
    }
  }
}

// If the field has a confident match and the column is free and not excluded, the match is more
// than the margin ahead.
spec fn Contest.outscores_if_free(self, matching: Matching, at: Int, column: Int) -> Bool {
  require 0 <= at < @fields.size

  if matching.mapping.get(@fields[at].name) is some(found)
      and not found.is_pinned
      and not @excludes(at, column)
      and is_free_for(@fields[at].name, column, @pins, matching) {
    @score(at, found.column) - @score(at, column) > @options.margin
  }
}

// Otherwise the field could take the free column instead, and do nearly as well.
proof fn free_column_is_far_behind(
  contest: Contest,
  gains: Gains,
  solution: Solution,
  matching: Matching,
  at: Int,
  column: Int,
) {
  require contest.is_solved(gains, solution), contest.is_reported(solution, matching)
  require 0 <= at < contest.fields.size, 0 <= column < contest.column_count
  claim contest.outscores_if_free(matching, at, column)

  name = contest.fields[at].name
  if matching.mapping.get(name) is some(found)
      and not found.is_pinned
      and not contest.excludes(at, column)
      and is_free_for(name, column, contest.pins, matching) {
    prove not contest.is_column_pinned(column) by {
      mapping_is_agreed(contest, gains, solution, matching)
    }

    prove every other, choice in solution.best { choice != column } by {
      if choice == column {
        prove is_left_open(
          contest.fields[other].name,
          contest.pins,
          choice,
          solution.contenders[other],
        )
        prove any call in matching.close_calls { call.field == contest.fields[other].name }
      }
    }

    assignment.unused_column_is_a_rival(gains, contest.options.margin, solution, at, column)
  }
}

proof fn free_columns_are_far_behind(
  contest: Contest,
  gains: Gains,
  solution: Solution,
  matching: Matching,
) {
  require contest.is_solved(gains, solution), contest.is_reported(solution, matching)
  claim every at in 0..contest.fields.size {
    every column in 0..contest.column_count { contest.outscores_if_free(matching, at, column) }
  }

  prove every at in 0..contest.fields.size {
    every column in 0..contest.column_count { contest.outscores_if_free(matching, at, column) }
  } by {
    free_column_is_far_behind(contest, gains, solution, matching, at, column)
  }
}

proof fn shortfall_is_exact(
  contest: Contest,
  gains: Gains,
  solution: Solution,
  at: Int,
  contender: Contender,
) {
  require contest.is_solved(gains, solution), 0 <= at < contest.fields.size
  require not contest.is_field_pinned(at), solution.contenders[at].has(contender)
  claim contest.comes_within(contender.shortfall, at, contender.choice)
  claim not contest.comes_within(contender.shortfall - 1, at, contender.choice)

  contender_keeps_pins(contest, gains, solution, at, contender)
  prove every near: List<Choice> {
    if contest.allows(near) and near[at] == contender.choice {
      behind = contest.top(gains, solution) - contest.total(near)
      contest.is_within(contender.shortfall, near) == (behind <= contender.shortfall)
        and not contest.is_within(contender.shortfall - 1, near)
    }
  } by {
    within_means_near_top(contest, gains, solution, contender.shortfall, near)
    nothing_beats_top(contest, gains, solution, near)
  }
}

proof fn candidates_are_real(
  contest: Contest,
  gains: Gains,
  solution: Solution,
  at: Int,
  candidates: [Candidate],
) {
  require contest.is_solved(gains, solution),
    0 <= at < contest.fields.size,
    not contest.is_field_pinned(at)
  require lists_contenders(candidates, solution.contenders[at], contest.scores[at])
  claim contest.has_candidates(at, candidates)

  contenders_are_plausible(contest, gains, solution, at)
  prove every each in solution.contenders[at] {
    contest.comes_within(each.shortfall, at, each.choice)
      and not contest.comes_within(each.shortfall - 1, at, each.choice)
  } by {
    shortfall_is_exact(contest, gains, solution, at, each)
  }
}

proof fn close_calls_are_real(
  contest: Contest,
  gains: Gains,
  solution: Solution,
  matching: Matching,
) {
  require contest.is_solved(gains, solution), contest.is_reported(solution, matching)
  claim contest.asks_what_is_in_doubt(matching)
  claim contest.offers_what_is_plausible(matching)

  prove every at, field in contest.fields {
    is_left_open(field.name, contest.pins, solution.best[at], solution.contenders[at])
        == contest.is_in_doubt(at)
      and not (contest.is_in_doubt(at) and contest.is_field_pinned(at))
  } by {
    contenders_are_plausible(contest, gains, solution, at)
  }

  prove every call in matching.close_calls {
    every at in 0..contest.fields.size {
      if not contest.is_field_pinned(at)
          and lists_contenders(call.candidates, solution.contenders[at], contest.scores[at]) {
        contest.has_candidates(at, call.candidates)
      }
    }
  } by {
    candidates_are_real(contest, gains, solution, at, call.candidates)
  }
}

proof fn suggestions_are_best(
  contest: Contest,
  gains: Gains,
  solution: Solution,
  matching: Matching,
) {
  require contest.is_solved(gains, solution), contest.is_reported(solution, matching)
  claim contest.proposes_a_best(matching)

  best = contest.with_pins(gains, solution.best)
  within_means_near_top(contest, gains, solution, 0, best)
  prove every at, field in contest.fields {
    call = matching.close_calls.first_where(each => each.field == field.name)
    best[at] == if call is some(open) { open.suggestion } else { matching.column_for(field.name) }
  }
}
