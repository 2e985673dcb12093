// Builds what a caller gets from the solver's answer.

part of columnmatch

fn report(fields: [Field], pins: [Pin], scores: [List<Score>], solution: Solution) -> Matching {
  proved require are_names_distinct(fields), can_report(fields, pins, scores, solution)
  claim reports_matches(fields, pins, scores, solution, fields.size, result.mapping)
  claim reports_close_calls(fields, pins, scores, solution, fields.size, result.close_calls)
  claim result.missing == missing_fields(fields, result.mapping)
  claim result.mapping.keys() == matched_names(fields, pins, scores, solution, fields.size)
  claim result.close_calls == listed_calls(fields, pins, scores, solution, fields.size)

  var mapping = Map<Text, Match>(), close_calls = List<CloseCall>()
  for at, field in fields {
    invariant reports_matches(fields, pins, scores, solution, at, mapping)
    invariant reports_close_calls(fields, pins, scores, solution, at, close_calls)

    // These fix the order too, so that two calls' results can be compared.
    invariant mapping.keys() == matched_names(fields, pins, scores, solution, at)
    invariant close_calls == listed_calls(fields, pins, scores, solution, at)

    (choice, contenders) = (solution.best[at], solution.contenders[at])
    if settled_match(field.name, pins, choice, contenders, scores[at]) is some(found) {
      mapping[field.name] = found
    } else if is_contested(choice, contenders) {
      close_calls.push(close_call(field.name, choice, contenders, scores[at]))
    }
  }

  missing = missing_fields(fields, mapping)
  Matching { mapping, close_calls, missing }
}

fn settled_match(
  field: Str,
  pins: [Pin],
  choice: Choice,
  contenders: [Contender],
  scores: [Score],
) -> Match? {
  proved require assignment.is_choice(choice, scores.size)
  proved require every pin in pins { assignment.is_choice(pin.column(), scores.size) }
  claim is_settled_match(field, pins, choice, contenders, scores, result)

  if pinning.pinned_column(pins, field) is some(column) {
    return Match { column, score: scores[column], is_pinned: true }
  }

  if is_contested(choice, contenders) { return none }
  column = try choice
  Match { column, score: scores[column] }
}

fn is_contested(choice: Choice, contenders: [Contender]) -> Bool {
  contenders.any(contender => contender.choice != choice)
}

fn close_call(
  field: Str,
  suggestion: Choice,
  contenders: [Contender],
  scores: [Score],
) -> CloseCall {
  proved require every each in contenders { assignment.is_choice(each.choice, scores.size) }
  proved require assignment.are_distinct_choices(contenders)
  claim result.field == field and result.suggestion == suggestion
  claim lists_contenders(result.candidates, contenders, scores)

  var candidates = contenders.filter_map(contender => {
    column = try contender.choice
    Candidate { column, score: scores[column], shortfall: contender.shortfall }
  })

  candidates.sort_by(each => (each.shortfall, each.column != suggestion, -each.score))
  CloseCall { field, suggestion, candidates }
}

fn missing_fields(fields: [Field], mapping: Map<Text, Match>) -> List<Text> {
  claim result == missing_names(fields, mapping.keys())
  claim every name in result {
    any field in fields { field.name == name and field.is_required } and not mapping.has(name)
  }

  claim every field in fields {
    if field.is_required and not mapping.has(field.name) { result.has(field.name) }
  }

  fields.filter(field => field.is_required and not mapping.has(field.name)).map(field => field.name)
}

// Marks the matches that came from a memory as remembered, and not as pinned.
fn marked(take matching: Matching, recalled: Recalled) -> MatchingWithMemory {
  claim is_marked(old matching, recalled.pins, result) and result.set_aside == recalled.set_aside

  var remembered = List<Text>()
  for name, edit found in matching.mapping {
    if recalled.pins.has(:pair(name, found.column)) {
      found.is_pinned = false
      remembered.push(name)
    }
  }

  MatchingWithMemory { matching, remembered, set_aside: recalled.set_aside }
}
