// The terms that match_columns's claims use. None of this is ever run.

part of columnmatch

// What a call has to decide, once its pairings are scored. An assignment is a list of choices, with
// a column or none for each field.
pub spec data Contest {
  fields: List<Field>,
  column_count: Int,
  scores: List<List<Score>>,
  excluded: List<List<Bool>>,
  pins: List<Pin>,
  options: Options,
}

internal spec fn contest_of(
  fields: [Field],
  column_count: Int,
  survey: Survey,
  pins: [Pin],
  options: Options,
) -> Contest {
  Contest { fields, column_count, scores: survey.scores, excluded: survey.excluded, pins, options }
}

// The assignment uses no column twice, keeps every pin, and has no excluded pairing that isn't
// pinned.
pub spec fn Contest.allows(self, choices: [Choice]) -> Bool {
  choices.size == @fields.size
    and assignment.are_distinct_columns(choices, @column_count)
    and every at, choice in choices {
      every pin in @pins { permits(pin, @fields[at].name, choice) }
    }
    and every at, choice in choices {
      if choice is some(column) and @excludes(at, column) {
        @pins.has(:pair(@fields[at].name, column))
      }
    }
}

pub spec fn Contest.excludes(self, at: Int, column: Int) -> Bool {
  0 <= at < @excluded.size and 0 <= column < @excluded[at].size and @excluded[at][column]
}

pub spec fn permits(pin: Pin, field: Text, choice: Choice) -> Bool {
  match pin {
    :pair(name, column) => name != field or choice == column
    :skip_field(name) => name != field or choice is none
    :skip_column(column) => choice != column
  }
}

pub spec fn Contest.score(self, at: Int, choice: Choice) -> Int {
  if choice is some(column) and 0 <= at < @scores.size and 0 <= column < @scores[at].size {
    @scores[at][column]
  } else {
    @options.empty_score
  }
}

pub spec fn Contest.total(self, choices: [Choice]) -> Int {
  if choices.size == 0 { return 0 }
  last = choices.size - 1
  @total(choices[..last]) + @score(last, choices[last])
}

// The assignment is allowed, and no other that's allowed beats it by more than the margin.
pub spec fn Contest.is_within(self, margin: Int, choices: [Choice]) -> Bool {
  @allows(choices) and every rival: List<Choice> {
    if @allows(rival) { @total(rival) - @total(choices) <= margin }
  }
}

// Some assignment within this margin makes this choice for the field.
pub spec fn Contest.comes_within(self, margin: Int, at: Int, choice: Choice) -> Bool {
  any near: List<Choice> {
    @is_within(margin, near) and 0 <= at < near.size and near[at] == choice
  }
}

// The best assignment makes this choice for the field, or one that does nearly as well.
pub spec fn Contest.is_plausible(self, at: Int, choice: Choice) -> Bool {
  @comes_within(@options.margin, at, choice)
}

pub spec fn Contest.is_in_doubt(self, at: Int) -> Bool {
  any choice: Choice {
    @is_plausible(at, choice) and any other: Choice { other != choice and @is_plausible(at, other) }
  }
}

// These are the field's plausible columns, once each, with the least shortfall first. A shortfall
// is the narrowest margin that its column comes within.
pub spec fn Contest.has_candidates(self, at: Int, candidates: [Candidate]) -> Bool {
  (every column: Int {
    @is_plausible(at, column) == any each in candidates { each.column == column }
  })
    and (every each in candidates {
      @comes_within(each.shortfall, at, each.column)
        and not @comes_within(each.shortfall - 1, at, each.column)
    })
    and are_ranked(candidates)
}

pub spec fn are_ranked(candidates: [Candidate]) -> Bool {
  every place, each in candidates {
    every earlier in 0..place {
      candidates[earlier].column != each.column and candidates[earlier].shortfall <= each.shortfall
    }
  }
}

// The mapping and the suggestions together are this assignment.
pub spec fn Contest.is_proposed(self, matching: Matching, choices: [Choice]) -> Bool {
  choices.size == @fields.size and every at, field in @fields {
    call = matching.close_calls.first_where(each => each.field == field.name)
    choices[at]
      == if call is some(open) { open.suggestion } else { matching.column_for(field.name) }
  }
}

pub spec fn Contest.is_agreed(self, at: Int, choice: Choice) -> Bool {
  @is_plausible(at, choice)
    and every other: Choice { other == choice or not @is_plausible(at, other) }
}

internal spec fn Contest.maps_what_is_agreed(self, matching: Matching) -> Bool {
  every at, field in @fields {
    every column: Int {
      (matching.column_for(field.name) == column) == @is_agreed(at, column)
    }
  }
}

// A field that's in doubt has one close call, and any other has none.
internal spec fn Contest.asks_what_is_in_doubt(self, matching: Matching) -> Bool {
  every at, field in @fields {
    matching.close_calls.count(call => call.field == field.name)
      == if @is_in_doubt(at) { 1 } else { 0 }
  }
}

internal spec fn Contest.offers_what_is_plausible(self, matching: Matching) -> Bool {
  every call in matching.close_calls {
    any at, field in @fields {
      field.name == call.field and @has_candidates(at, call.candidates)
    }
  }
}

internal spec fn Contest.proposes_a_best(self, matching: Matching) -> Bool {
  any best: List<Choice> { @is_proposed(matching, best) and @is_within(0, best) }
}

pub spec fn is_acceptable(fields: [Field], column_count: Int, pins: [Pin]) -> Bool {
  are_names_distinct(fields)
    and can_keep(pins, fields, column_count)
    and is_within_limits(fields.size, column_count)
}

pub spec fn has_problem(fields: [Field], column_count: Int, pins: [Pin], problem: Problem) -> Bool {
  match problem {
    :duplicate_field(name) => is_repeated(fields, name)
    :unknown_field(name) => (any pin in pins { pin.field() == name })
      and every field in fields { field.name != name }
    :unknown_column(column) =>
      (any pin in pins { pin.column() == column }) and not (0 <= column < column_count)
    :conflicting_pins(a, b) =>
      pins.has(a) and pins.has(b) and (pinning.rules_out(a, b) or pinning.rules_out(b, a))
    :too_large => not is_within_limits(fields.size, column_count)
  }
}

pub spec fn is_repeated(fields: [Field], name: Text) -> Bool {
  any at, field in fields {
    field.name == name and any earlier in 0..at { fields[earlier].name == name }
  }
}

pub spec fn is_within_limits(field_count: Int, column_count: Int) -> Bool {
  field_count <= 42_949_671 and column_count <= 1 << 30
}

pub spec fn are_names_distinct(fields: [Field]) -> Bool {
  every at, field in fields {
    every earlier in 0..at { fields[earlier].name != field.name }
  }
}

pub spec fn can_keep(pins: [Pin], fields: [Field], column_count: Int) -> Bool {
  every at, pin in pins {
    (if pin.field() is some(name) {
      any field in fields { field.name == name }
    })
      and (if pin.column() is some(column) { 0 <= column < column_count })
      and every earlier in 0..at { not pins[earlier].conflicts_with(pin) }
  }
}

internal spec fn maps_only(mapping: Map<Text, Match>, fields: [Field]) -> Bool {
  every name, _ in mapping {
    any field in fields { field.name == name }
  }
}

pub spec fn feeds_each_column_once(mapping: Map<Text, Match>, column_count: Int) -> Bool {
  every name, found in mapping {
    0 <= found.column < column_count
      and every other_name, other in mapping { other_name == name or other.column != found.column }
  }
}

// No field is offered a column whose heading it excludes, or has one unless a pin pairs them.
pub spec fn keeps_exclusions(
  matching: Matching,
  fields: [Field],
  headings: [Text],
  pins: [Pin],
) -> Bool {
  every field in fields {
    every column, heading in headings {
      if scoring.is_excluded(field, heading) { keeps_apart(matching, field.name, column, pins) }
    }
  }
}

pub spec fn keeps_apart(matching: Matching, field: Text, column: Int, pins: [Pin]) -> Bool {
  (if matching.mapping.get(field) is some(found) and found.column == column {
    pins.has(:pair(field, found.column))
  })
    and every call in matching.close_calls {
      if call.field == field {
        call.suggestion != column and every each in call.candidates { each.column != column }
      }
    }
}

internal spec fn are_pinned_or_above(mapping: Map<Text, Match>, score: Int) -> Bool {
  every _, found in mapping { found.is_pinned or found.score > score }
}

// The field has a match that nobody pinned, with a column that isn't named for it.
internal spec fn has_unnamed_match(
  mapping: Map<Text, Match>,
  field: Field,
  headings: [Text],
) -> Bool {
  mapping.get(field.name) is some(found)
    and not found.is_pinned
    and not (0 <= found.column < headings.size and scoring.is_named(field, headings[found.column]))
}

// These are the kinds whose cells say little about which field they belong to.
internal spec fn has_no_plain_lookalike(
  mapping: Map<Text, Match>,
  fields: [Field],
  headings: [Text],
) -> Bool {
  every field in fields {
    if field.kind is :text | :integer | :number | :boolean {
      not has_unnamed_match(mapping, field, headings)
    }
  }
}

internal spec fn passes_over_no_named_column(
  matching: Matching,
  fields: [Field],
  headings: [Text],
  pins: [Pin],
) -> Bool {
  every field in fields {
    if has_unnamed_match(matching.mapping, field, headings) {
      every column, heading in headings {
        not (scoring.is_named(field, heading) and is_free_for(field.name, column, pins, matching))
      }
    }
  }
}

// The column isn't skipped, isn't in the mapping, and isn't the suggestion for another field.
pub spec fn is_free_for(field: Text, column: Int, pins: [Pin], matching: Matching) -> Bool {
  not pins.has(:skip_column(column))
    and (every _, found in matching.mapping { found.column != column })
    and every call in matching.close_calls { call.field == field or call.suggestion != column }
}

pub spec fn keeps(mapping: Map<Text, Match>, pin: Pin) -> Bool {
  match pin {
    :pair(name, column) =>
      mapping.get(name) is some(found) and found.column == column and found.is_pinned
    :skip_field(name) => not mapping.has(name)
    :skip_column(column) => every _, found in mapping { found.column != column }
  }
}

internal spec fn keeps_all(mapping: Map<Text, Match>, pins: [Pin]) -> Bool {
  every pin in pins { keeps(mapping, pin) }
}

internal spec fn marks_just(mapping: Map<Text, Match>, pins: [Pin]) -> Bool {
  every name, found in mapping { found.is_pinned == pins.has(:pair(name, found.column)) }
}

internal spec fn lists_what_is_missing(matching: Matching, fields: [Field]) -> Bool {
  (every field in fields {
    matching.missing.has(field.name) == (field.is_required and not matching.mapping.has(field.name))
  })
    and every name in matching.missing {
      any field in fields { field.name == name }
    }
}

// The column exists, and this is what it scores for the field.
internal spec fn is_score_of(
  score: Int,
  field: Field,
  column: Int,
  headings: [Text],
  rows: [List<Text>],
) -> Bool {
  0 <= column < headings.size
    and score == scoring.pair_score(field, headings[column], cells.samples(rows, column))
}

internal spec fn scores_each_match(
  mapping: Map<Text, Match>,
  fields: [Field],
  headings: [Text],
  rows: [List<Text>],
) -> Bool {
  every field in fields {
    if mapping.get(field.name) is some(found) {
      is_score_of(found.score, field, found.column, headings, rows)
    }
  }
}

internal spec fn scores_each_candidate(
  calls: [CloseCall],
  fields: [Field],
  headings: [Text],
  rows: [List<Text>],
) -> Bool {
  every field in fields {
    every call in calls {
      if call.field == field.name {
        every each in call.candidates {
          is_score_of(each.score, field, each.column, headings, rows)
        }
      }
    }
  }
}

// `found` is the plain matching, with the applied pins' matches marked as remembered and not
// pinned.
pub spec fn is_marked(plain: Matching, applied: [Pin], found: MatchingWithMemory) -> Bool {
  found.matching.close_calls == plain.close_calls
    and found.matching.missing == plain.missing
    and every name: Text {
      if plain.mapping.get(name) is some(each) {
        is_remembered = applied.has(:pair(name, each.column))
        found.remembered.has(name) == is_remembered
          and found.matching.mapping.get(name)
            == Match { ..each, is_pinned: each.is_pinned and not is_remembered }
      } else {
        not found.remembered.has(name) and not found.matching.mapping.has(name)
      }
    }
}
