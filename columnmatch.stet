// Decides which columns of an uploaded table supply which expected fields, from their headings and
// some sample rows, and leaves the doubtful matches open for a person to settle.

pub module

must only panic explicitly

part rules, proofs/columnmatch, proofs/reporting

import ./assignment { Choice, Contender, Gain, Gains, Solution, max_columns, max_fields }
import ./cells
import ./pinning
import ./remembering { Recalled, Upload }
import ./scoring

pub type Field = scoring.Field
pub type Kind = cells.Kind
pub type Pin = pinning.Pin
pub type Memory = remembering.Memory
pub type RememberedChoice = remembering.RememberedChoice
pub type SetAside = remembering.SetAside
pub type Reason = remembering.Reason
pub type UnreadableMemory = remembering.Unreadable

// Up to 50 points for the heading's wording, and up to 50 for the share of cells that fit. The sum
// is adjusted to keep a lookalike from getting far ahead of a column that's named for the field.
pub type Score = scoring.Score

// The gain of a pairing that a pin or an exclusion rules out. It loses more than the widest margin.
const barred = -101

pub data Options {
  // What a field scores by staying empty, and so what a column has to beat.
  empty_score: Score = 50,

  // An assignment does nearly as well as the best if its total is at most this far behind.
  margin: Score = scoring.default_margin,
}

// A column is always given by its position among the headings, from 0.
pub data Match { column: Int, score: Score, is_pinned: Bool = false }

// The shortfall is how far the best assignment with this match is behind the best of all.
pub data Candidate { column: Int, score: Score, shortfall: Int }

// A field that was left open.
pub data CloseCall {
  field: Text,

  // The field's column in a best assignment, or none if that leaves it empty. All the suggestions
  // come from one assignment, so they can be accepted together.
  suggestion: Int?,

  // The columns that it has in the assignments that do nearly as well, with the likeliest first.
  candidates: List<Candidate>,
}

// Everything here is in the order of the fields.
pub data Matching {
  // The pinned and the confident matches, by the field's name.
  mapping: Map<Text, Match>,
  close_calls: List<CloseCall>,

  // The required fields that aren't in the mapping, including those with a close call.
  missing: List<Text>,
}

// A new field in Matching or Match would break a caller's pattern that lists them all, so what a
// memory adds is kept here.
pub data MatchingWithMemory {
  matching: Matching,

  // The fields whose matches came from the memory, in the order of the fields. They aren't pinned.
  remembered: List<Text>,

  // The choices that weren't applied, in the memory's order.
  set_aside: List<SetAside>,
}

pub type Problem =
  | duplicate_field(Text)
  | unknown_field(Text)
  | unknown_column(Int)
  | conflicting_pins(Pin, Pin)
  | too_large

Problem is Shown {
  fn text(self) -> Text {
    match self {
      :duplicate_field(name) => "two fields are named \"{name}\""
      :unknown_field(name) => "a pin names the field \"{name}\", which isn't declared"
      :unknown_column(column) => "a pin names column {column}, which the table doesn't have"
      :conflicting_pins(a, b) => "the pins {a} and {b} can't both be kept"
      :too_large => "there are over {max_fields} fields or {max_columns} columns"
    }
  }
}

// Returns the column that feeds a field, or none if the field isn't in the mapping.
pub fn Matching.column_for(self, field: Str) -> Int? {
  claim if @mapping.get(field) is some(found) { result == found.column } else { result is none }

  @mapping.get(field)?.column
}

// Matches a table's columns to the fields. `rows` are samples, and don't include the headings.
pub fn match_columns(
  fields: [Field],
  headings: [Text],
  rows: [List<Text>],
  pins: [Pin] = [],
  options: Options = Options {},
) -> Matching fails Problem {
  spec contest = Contest {
    fields,
    column_count: headings.size,
    scores: scoring.survey(fields, headings, rows).scores,
    excluded: scoring.survey(fields, headings, rows).excluded,
    pins,
    options,
  }

  claim never panics except [assignment.solver_fault]
  claim terminates
  claim succeeds == is_acceptable(fields, headings.size, pins)
  claim if fails problem { has_problem(fields, headings.size, pins, problem) }
  claim if succeeds {
    every name, _ in result.mapping {
      any field in fields { field.name == name }
    }
  }

  claim if succeeds { feeds_each_column_once(result.mapping, headings.size) }
  claim if succeeds {
    every pin in pins { keeps(result.mapping, pin) }
  }

  claim if succeeds {
    every name, found in result.mapping { found.is_pinned == pins.has(:pair(name, found.column)) }
  }

  claim if succeeds { keeps_exclusions(result, fields, headings, pins) }

  // A required field is missing exactly if it has no column.
  claim if succeeds {
    every field in fields {
      result.missing.has(field.name) == (field.is_required and not result.mapping.has(field.name))
    }
  }

  claim if succeeds {
    every name in result.missing {
      any field in fields { field.name == name }
    }
  }

  // Each score is that pairing's, which depends on just the field, the heading and its cells.
  claim if succeeds {
    every field in fields {
      if result.mapping.get(field.name) is some(found) {
        found.score
          == scoring.pair_score(field, headings[found.column], cells.samples(rows, found.column))
      }
    }
  }

  claim if succeeds {
    every field in fields {
      every call in result.close_calls {
        if call.field == field.name {
          every each in call.candidates {
            0 <= each.column < headings.size
              and each.score == scoring.pair_score(
                field,
                headings[each.column],
                cells.samples(rows, each.column),
              )
          }
        }
      }
    }
  }

  // A field has a column exactly if the best assignment around the pins gives it that column, and
  // so does every one that does nearly as well.
  claim if succeeds {
    every at, field in fields {
      every column: Int {
        (result.column_for(field.name) == column) == contest.is_agreed(at, column)
      }
    }
  }

  // A field has a close call, and just one, exactly if those assignments disagree about it.
  claim if succeeds {
    every at, field in fields {
      result.close_calls.count(call => call.field == field.name)
        == if contest.is_in_doubt(at) { 1 } else { 0 }
    }
  }

  claim if succeeds {
    every call in result.close_calls {
      any at, field in fields {
        field.name == call.field and contest.has_candidates(at, call.candidates)
      }
    }
  }

  // However few its rivals, a weak column is never matched unless a person chose it.
  claim if succeeds {
    every _, found in result.mapping {
      found.is_pinned or found.score > options.empty_score + options.margin
    }
  }

  // With the default margin or a wider one, a lookalike is never confident while a column that's
  // named for its field is free.
  claim if succeeds and options.margin >= scoring.default_margin {
    every field in fields {
      if result.mapping.get(field.name) is some(found) and not found.is_pinned {
        scoring.is_named(field, headings[found.column]) or every column, heading in headings {
          not (scoring.is_named(field, heading) and is_free_for(field.name, column, pins, result))
        }
      }
    }
  }

  // With the default options or stricter ones, a field whose cells say little about it is only
  // confident of a column that's named for it.
  claim if succeeds and options.empty_score + options.margin >= 60 {
    every field in fields {
      if field.kind is :text | :integer | :number | :boolean
          and result.mapping.get(field.name) is some(found) {
        found.is_pinned or scoring.is_named(field, headings[found.column])
      }
    }
  }

  // Accepting every suggestion gives an assignment that keeps the pins, and that nothing beats.
  claim if succeeds {
    any best: List<Choice> {
      contest.is_proposed(result, best) and contest.is_within(0, best)
    }
  }

  check_input(fields, headings.size, pins)
  survey = scoring.survey(fields, headings, rows)
  match_scored(fields, headings.size, survey.scores, survey.excluded, pins, options)
}

// Matches as `match_columns` does, with each of the memory's choices as one more pin, unless it's
// set aside.
pub fn match_with_memory(
  fields: [Field],
  headings: [Text],
  rows: [List<Text>],
  memory: Memory,
  pins: [Pin] = [],
  options: Options = Options {},
) -> MatchingWithMemory fails Problem {
  claim never panics except [assignment.solver_fault]
  claim terminates

  // No memory makes a match fail, overrides a pin, or has a column feed two fields.
  claim succeeds == is_acceptable(fields, headings.size, pins)
  claim if fails problem { has_problem(fields, headings.size, pins, problem) }
  claim if succeeds {
    every pin in pins { keeps(result.matching.mapping, pin) }
  }

  claim if succeeds {
    feeds_each_column_once(result.matching.mapping, headings.size)
  }

  // Only today's pins get past an exclusion, and a remembered choice doesn't.
  claim if succeeds { keeps_exclusions(result.matching, fields, headings, pins) }

  // Each choice is either set aside for the first reason that holds, or is one of the applied pins.
  // Apart from its marks, the result is what those would give if they were passed as pins.
  claim if succeeds {
    today = Upload(fields, headings, rows, pins)
    applied = today.recall(memory).pins
    today.recalls(memory, applied, result.set_aside)
      and is_marked(match_columns(fields, headings, rows, pins + applied, options), applied, result)
  }

  // The calls in that claim return, so it covers every match.
  claim if succeeds {
    Upload(fields, headings, rows, pins) returns _
      and Upload(fields, headings, rows, pins).recall(memory) returns _
  }

  claim if succeeds {
    together = pins + Upload(fields, headings, rows, pins).recall(memory).pins
    together.size <= Size.max_items()
      and match_columns(fields, headings, rows, together, options) returns _
  }

  check_input(fields, headings.size, pins)
  upload = Upload(fields, headings, rows, pins)
  recalled = upload.recall(memory)
  all_pins = pins + recalled.pins
  plain = match_scored(
    fields, headings.size, upload.survey.scores, upload.survey.excluded, all_pins, options,
  )

  // Marking leaves today's pins alone, since none of them is also an applied one.
  prove every at, pin in pins { all_pins[at] == pin and keeps(plain.mapping, pin) }
  prove every pin in pins { not recalled.pins.has(pin) }

  // Those pins can all be kept, so `match_columns` would take the same steps.
  prove match_columns(fields, headings, rows, all_pins, options) returns _
  prove identical(match_columns(fields, headings, rows, all_pins, options), plain)
  marked(plain, recalled)
}

// Marks the matches that came from a memory as remembered, and not as pinned.
fn marked(take matching: Matching, recalled: Recalled) -> MatchingWithMemory {
  claim is_marked(old matching, recalled.pins, result) and result.set_aside == recalled.set_aside

  var remembered = List<Text>()
  for name, edit found in matching.mapping {
    if recalled.pins.has(:pair(name, found.column)) {
      found.is_pinned = false
      remembered.push(name)
    }
  }

  MatchingWithMemory { matching, remembered, set_aside: recalled.set_aside }
}

// Returns the earlier memory with these pins in it, each in place of any choice about its field or
// its column's heading. A pin on a blank or a repeated heading only removes those.
pub fn remember(
  fields: [Field],
  headings: [Text],
  rows: [List<Text>],
  pins: [Pin],
  earlier: Memory = Memory(),
) -> Memory fails Problem {
  claim never panics
  claim terminates
  claim succeeds == is_acceptable(fields, headings.size, pins)
  claim if fails problem { has_problem(fields, headings.size, pins, problem) }
  claim if succeeds { Upload(fields, headings, rows, pins).turns(earlier, result) }

  check_input(fields, headings.size, pins)
  Upload(fields, headings, rows, pins).remember(earlier)
}

fn match_scored(
  fields: [Field],
  column_count: Size,
  scores: [List<Score>],
  excluded: [List<Bool>],
  pins: [Pin],
  options: Options,
) -> Matching {
  spec contest = Contest { fields, column_count, scores, excluded, pins, options }

  proved require are_names_distinct(fields), can_keep(pins, fields, column_count)
  proved require is_within_limits(fields.size, column_count)
  proved require scores.size == fields.size and every row in scores { row.size == column_count }
  proved require excluded.size == fields.size and every row in excluded { row.size == column_count }

  gains = gains_around_pins(fields, column_count, scores, excluded, pins, options.empty_score)
  solution = assignment.solve(gains, options.margin)

  matching = report(fields, pins, scores, solution)

  proof mapping_is_agreed(contest, gains, solution, matching)
  proof matches_are_strong(contest, gains, solution, matching)
  proof close_calls_are_real(contest, gains, solution, matching)
  proof suggestions_are_best(contest, gains, solution, matching)
  proof exclusions_are_kept(contest, gains, solution, matching)
  proof free_columns_are_far_behind(contest, gains, solution, matching)
  matching
}

fn report(fields: [Field], pins: [Pin], scores: [List<Score>], solution: Solution) -> Matching {
  proved require are_names_distinct(fields), can_report(fields, pins, scores, solution)
  claim reports_matches(fields, pins, scores, solution, fields.size, result.mapping)
  claim reports_close_calls(fields, pins, scores, solution, fields.size, result.close_calls)
  claim result.missing == missing_fields(fields, result.mapping)
  claim result.mapping.keys() == matched_names(fields, pins, scores, solution, fields.size)
  claim result.close_calls == listed_calls(fields, pins, scores, solution, fields.size)

  var mapping = Map<Text, Match>(), close_calls = List<CloseCall>()
  for at, field in fields {
    invariant reports_matches(fields, pins, scores, solution, at, mapping)
    invariant reports_close_calls(fields, pins, scores, solution, at, close_calls)

    // These fix the order too, so that two calls' results can be compared.
    invariant mapping.keys() == matched_names(fields, pins, scores, solution, at)
    invariant close_calls == listed_calls(fields, pins, scores, solution, at)

    (choice, contenders) = (solution.best[at], solution.contenders[at])
    if settled_match(field.name, pins, choice, contenders, scores[at]) is some(found) {
      mapping[field.name] = found
    } else if is_contested(choice, contenders) {
      close_calls.push(close_call(field.name, choice, contenders, scores[at]))
    }
  }

  missing = missing_fields(fields, mapping)
  Matching { mapping, close_calls, missing }
}

fn settled_match(
  field: Str,
  pins: [Pin],
  choice: Choice,
  contenders: [Contender],
  scores: [Score],
) -> Match? {
  proved require assignment.is_choice(choice, scores.size)
  proved require every pin in pins { assignment.is_choice(pin.column(), scores.size) }
  claim is_settled_match(field, pins, choice, contenders, scores, result)

  if pinning.pinned_column(pins, field) is some(column) {
    return Match { column, score: scores[column], is_pinned: true }
  }

  if is_contested(choice, contenders) { return none }
  column = try choice
  Match { column, score: scores[column] }
}

fn is_contested(choice: Choice, contenders: [Contender]) -> Bool {
  contenders.any(contender => contender.choice != choice)
}

fn check_input(fields: [Field], column_count: Size, pins: [Pin]) fails Problem {
  check_size(fields.size, column_count)
  check_names(fields)
  check_pins(pins, fields, column_count)
}

fn check_size(field_count: Size, column_count: Size) fails Problem {
  if field_count > max_fields or column_count > max_columns { fail :too_large }
}

fn check_names(fields: [Field]) fails Problem {
  claim succeeds == are_names_distinct(fields)
  claim if fails problem {
    problem is :duplicate_field(name) and is_repeated(fields, name)
  }

  var seen = Set<Text>()
  for at, field in fields {
    invariant every name: Text {
      seen.has(name) == any earlier in 0..at { fields[earlier].name == name }
    }

    if not seen.add(field.name) { fail :duplicate_field(field.name) }
  }
}

// A pin that can't be kept is refused, since dropping it would override a person's choice.
fn check_pins(pins: [Pin], fields: [Field], column_count: Size) fails Problem {
  claim succeeds == can_keep(pins, fields, column_count)
  claim if fails problem { has_problem(fields, column_count, pins, problem) }

  for at, pin in pins {
    if pin.field() is some(name) and not fields.any(field => field.name == name) {
      fail :unknown_field(name)
    }

    if pin.column() is some(column) and not (0 <= column < column_count) {
      fail :unknown_column(column)
    }

    for earlier in pins[..at] {
      if earlier.conflicts_with(pin) { fail :conflicting_pins(earlier, pin) }
    }
  }
}

// Pinned fields and columns are out of the running, so the solver leaves them all unmatched. An
// excluded pairing is too, but its field and its column may each be matched to another.
fn gains_around_pins(
  fields: [Field],
  column_count: Size,
  scores: [List<Score>],
  excluded: [List<Bool>],
  pins: [Pin],
  empty_score: Score,
) -> Gains {
  proved require is_within_limits(fields.size, column_count)
  proved require scores.size == fields.size and every row in scores { row.size == column_count }
  proved require excluded.size == fields.size and every row in excluded { row.size == column_count }
  claim result.column_count == column_count and result.rows.size == fields.size
  claim every at, field in fields {
    every column in 0..column_count {
      is_pinned = any pin in pins { pin.field() == field.name or pin.column() == column }
      result.rows[at][column]
        == if is_pinned or excluded[at][column] { barred } else { scores[at][column] - empty_score }
    }
  }

  is_taken = List.filled_by(column_count, column => pinning.is_column_pinned(pins, column))
  rows = List.filled_by(fields.size, at => {
    is_settled = pinning.is_field_pinned(pins, fields[at].name)
    List.filled_by(column_count, column => {
      is_barred = is_settled or is_taken[column] or excluded[at][column]
      Gain(if is_barred { barred } else { scores[at][column] - empty_score })
    })
  })

  Gains { column_count, rows }
}

fn close_call(
  field: Str,
  suggestion: Choice,
  contenders: [Contender],
  scores: [Score],
) -> CloseCall {
  proved require every each in contenders { assignment.is_choice(each.choice, scores.size) }
  proved require assignment.are_distinct_choices(contenders)
  claim result.field == field and result.suggestion == suggestion
  claim lists_contenders(result.candidates, contenders, scores)

  var candidates = contenders.filter_map(contender => {
    column = try contender.choice
    Candidate { column, score: scores[column], shortfall: contender.shortfall }
  })

  candidates.sort_by(each => (each.shortfall, each.column != suggestion, -each.score))
  CloseCall { field, suggestion, candidates }
}

fn missing_fields(fields: [Field], mapping: Map<Text, Match>) -> List<Text> {
  claim result == missing_names(fields, mapping.keys())
  claim every name in result {
    any field in fields { field.name == name and field.is_required } and not mapping.has(name)
  }

  claim every field in fields {
    if field.is_required and not mapping.has(field.name) { result.has(field.name) }
  }

  fields.filter(field => field.is_required and not mapping.has(field.name)).map(field => field.name)
}
