// Why fields with the same survey get the same matching, down to its order and its suggestions.

part of columnmatch

// The mapping's keys for the first `count` fields, in order.
spec fn matched_names(
  fields: [Field],
  pins: [Pin],
  scores: [List<Score>],
  solution: Solution,
  count: Int,
) -> [Text] {
  require can_report(fields, pins, scores, solution), 0 <= count <= fields.size
  decreases count

  if count == 0 { return [] }
  last = count - 1
  name = fields[last].name
  earlier = matched_names(fields, pins, scores, solution, last)
  found = settled_match(name, pins, solution.best[last], solution.contenders[last], scores[last])
  if found is none { earlier } else { earlier + [name] }
}

// The close calls of the first `count` fields, in order.
spec fn listed_calls(
  fields: [Field],
  pins: [Pin],
  scores: [List<Score>],
  solution: Solution,
  count: Int,
) -> [CloseCall] {
  require can_report(fields, pins, scores, solution), 0 <= count <= fields.size
  decreases count

  if count == 0 { return [] }
  last = count - 1
  (name, choice, contenders) = (fields[last].name, solution.best[last], solution.contenders[last])
  earlier = listed_calls(fields, pins, scores, solution, last)
  if not is_left_open(name, pins, choice, contenders) { return earlier }
  earlier + [close_call(name, choice, contenders, scores[last])]
}

spec fn missing_names(fields: [Field], matched: [Text]) -> [Text] {
  field = fields.last() else return []
  earlier = missing_names(fields[..fields.size - 1], matched)
  if field.is_required and not matched.has(field.name) { earlier + [field.name] } else { earlier }
}

// Once the table is surveyed, this is all that's read of the fields.
internal spec fn have_same_names_and_needs(fields: [Field], others: [Field]) -> Bool {
  others.size == fields.size and every at, field in fields {
    others[at].name == field.name and others[at].is_required == field.is_required
  }
}

proof fn same_fields_are_missing(fields: [Field], others: [Field], matched: [Text]) {
  require have_same_names_and_needs(fields, others)
  decreases fields.size
  claim missing_names(fields, matched) == missing_names(others, matched)

  if fields.size > 0 {
    same_fields_are_missing(fields[..fields.size - 1], others[..fields.size - 1], matched)
  }
}

proof fn same_fields_are_listed(
  fields: [Field],
  others: [Field],
  pins: [Pin],
  scores: [List<Score>],
  solution: Solution,
  count: Int,
) {
  require have_same_names_and_needs(fields, others)
  require can_report(fields, pins, scores, solution), 0 <= count <= fields.size
  decreases count
  claim matched_names(fields, pins, scores, solution, count)
    == matched_names(others, pins, scores, solution, count)
  claim listed_calls(fields, pins, scores, solution, count)
    == listed_calls(others, pins, scores, solution, count)

  if count > 0 {
    same_fields_are_listed(fields, others, pins, scores, solution, count - 1)
  }
}

proof fn reports_are_alike(
  fields: [Field],
  others: [Field],
  pins: [Pin],
  scores: [List<Score>],
  solution: Solution,
) {
  require have_same_names_and_needs(fields, others)
  require are_names_distinct(fields), can_report(fields, pins, scores, solution)
  claim report(fields, pins, scores, solution) == report(others, pins, scores, solution)
  claim report(fields, pins, scores, solution).mapping.keys()
    == report(others, pins, scores, solution).mapping.keys()

  same_fields_are_listed(fields, others, pins, scores, solution, fields.size)
  same_fields_are_missing(
    fields,
    others,
    matched_names(fields, pins, scores, solution, fields.size),
  )
}

internal proof fn same_survey_gives_same_matching(
  fields: [Field],
  others: [Field],
  headings: [Text],
  rows: [List<Text>],
  pins: [Pin],
  options: Options,
) {
  require have_same_names_and_needs(fields, others)
  claim if match_columns(fields, headings, rows, pins, options) returns before
      and match_columns(others, headings, rows, pins, options) returns after
      and scoring.survey(fields, headings, rows) == scoring.survey(others, headings, rows) {
    before == after and before.mapping.keys() == after.mapping.keys()
  }

  if match_columns(fields, headings, rows, pins, options) returns before
      and match_columns(others, headings, rows, pins, options) returns after
      and scoring.survey(fields, headings, rows) == scoring.survey(others, headings, rows) {
    survey = scoring.survey(fields, headings, rows)
    gains = gains_around_pins(fields, headings.size, survey, pins, options.empty_score)
    prove gains == gains_around_pins(others, headings.size, survey, pins, options.empty_score)
    solution = assignment.solve(gains, options.margin)
    reports_are_alike(fields, others, pins, survey.scores, solution)
    prove identical(before, report(fields, pins, survey.scores, solution))
    prove identical(after, report(others, pins, survey.scores, solution))
  }
}
