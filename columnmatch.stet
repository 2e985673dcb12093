// Decides which columns of an uploaded table supply which expected fields, from their headings and
// some sample rows, and leaves the doubtful matches open for a person to settle.

pub module

must only panic explicitly

part checking, matching, report, rules, proofs/columnmatch, proofs/reporting

import ./assignment { Choice, Contender, Gain, Gains, Solution, max_columns, max_fields }
import ./cells
import ./pinning
import ./remembering { Recalled, Upload }
import ./scoring { Survey }

pub type Field = scoring.Field
pub type Kind = cells.Kind
pub type Pin = pinning.Pin
pub type Memory = remembering.Memory
pub type RememberedChoice = remembering.RememberedChoice
pub type SetAside = remembering.SetAside
pub type Reason = remembering.Reason
pub type UnreadableMemory = remembering.Unreadable

// Up to 50 points for the heading's wording, and up to 50 for the share of cells that fit. The sum
// is adjusted to keep a lookalike from getting far ahead of a column that's named for the field.
pub type Score = scoring.Score

pub data Options {
  // What a field scores by staying empty, and so what a column has to beat.
  empty_score: Score = 50,

  // An assignment does nearly as well as the best if its total is at most this far behind.
  margin: Score = scoring.default_margin,
}

// A column is always given by its position among the headings, from 0.
pub data Match { column: Int, score: Score, is_pinned: Bool = false }

// The shortfall is how far the best assignment with this match is behind the best of all.
pub data Candidate { column: Int, score: Score, shortfall: Int }

// A field that was left open.
pub data CloseCall {
  field: Text,

  // The field's column in a best assignment, or none if that leaves it empty. All the suggestions
  // come from one assignment, so they can be accepted together.
  suggestion: Int?,

  // The columns that it has in the assignments that do nearly as well, with the likeliest first.
  candidates: List<Candidate>,
}

// Everything here is in the order of the fields.
pub data Matching {
  // The pinned and the confident matches, by the field's name.
  mapping: Map<Text, Match>,
  close_calls: List<CloseCall>,

  // The required fields that aren't in the mapping, including those with a close call.
  missing: List<Text>,
}

// A new field in Matching or Match would break a caller's pattern that lists them all, so what a
// memory adds is kept here.
pub data MatchingWithMemory {
  matching: Matching,

  // The fields whose matches came from the memory, in the order of the fields. They aren't pinned.
  remembered: List<Text>,

  // The choices that weren't applied, in the memory's order.
  set_aside: List<SetAside>,
}

pub type Problem =
  | duplicate_field(Text)
  | unknown_field(Text)
  | unknown_column(Int)
  | conflicting_pins(Pin, Pin)
  | too_large

Problem is Shown {
  fn text(self) -> Text {
    match self {
      :duplicate_field(name) => "two fields are named \"{name}\""
      :unknown_field(name) => "a pin names the field \"{name}\", which isn't declared"
      :unknown_column(column) => "a pin names column {column}, which the table doesn't have"
      :conflicting_pins(a, b) => "the pins {a} and {b} can't both be kept"
      :too_large => "there are over {max_fields} fields or {max_columns} columns"
    }
  }
}

// Returns the column that feeds a field, or none if the field isn't in the mapping.
pub fn Matching.column_for(self, field: Str) -> Int? {
  claim if @mapping.get(field) is some(found) { result == found.column } else { result is none }

  @mapping.get(field)?.column
}

// Matches a table's columns to the fields. `rows` are samples, and don't include the headings.
//
// The claims follow the list in README.md, and rules.stet defines their terms.
pub fn match_columns(
  fields: [Field],
  headings: [Text],
  rows: [List<Text>],
  pins: [Pin] = [],
  options: Options = Options {},
) -> Matching fails Problem {
  spec contest =
    contest_of(fields, headings.size, scoring.survey(fields, headings, rows), pins, options)

  // The mapping has only the declared fields, and no column feeds two of them.
  claim if succeeds { maps_only(result.mapping, fields) }
  claim if succeeds { feeds_each_column_once(result.mapping, headings.size) }

  // It keeps every pin, and marks just the pinned matches as pinned.
  claim if succeeds {
    keeps_all(result.mapping, pins) and marks_just(result.mapping, pins)
  }

  // A field is never offered a column that it excludes, and is only matched to one by a pin.
  claim if succeeds { keeps_exclusions(result, fields, headings, pins) }

  // A field has a column exactly if every near assignment gives it that column.
  claim if succeeds { contest.maps_what_is_agreed(result) }

  // It has a close call exactly if they disagree about it, and is offered just their columns.
  claim if succeeds { contest.asks_what_is_in_doubt(result) }
  claim if succeeds { contest.offers_what_is_plausible(result) }

  // The mapping and the suggestions together are a best assignment.
  claim if succeeds { contest.proposes_a_best(result) }

  // However few its rivals, a weak column is never matched unless a person chose it.
  claim if succeeds {
    are_pinned_or_above(result.mapping, options.empty_score + options.margin)
  }

  // A lookalike is never confident for a text, an integer, a number or a boolean.
  claim if succeeds and options.empty_score + options.margin >= 60 {
    has_no_plain_lookalike(result.mapping, fields, headings)
  }

  // A lookalike is never confident while a column that's named for its field is free.
  claim if succeeds and options.margin >= scoring.default_margin {
    passes_over_no_named_column(result, fields, headings, pins)
  }

  // The missing fields are just the required ones that aren't in the mapping.
  claim if succeeds { lists_what_is_missing(result, fields) }

  // Each score is that pairing's, which depends on just the field, the heading and its cells.
  claim if succeeds { scores_each_match(result.mapping, fields, headings, rows) }
  claim if succeeds {
    scores_each_candidate(result.close_calls, fields, headings, rows)
  }

  // The call fails exactly if the input has a problem, and names one that it has.
  claim succeeds == is_acceptable(fields, headings.size, pins)
  claim if fails problem { has_problem(fields, headings.size, pins, problem) }

  // It ends, and can only panic if the search fails its check.
  claim terminates
  claim never panics except [assignment.solver_fault]

  check_input(fields, headings.size, pins)
  survey = scoring.survey(fields, headings, rows)
  match_scored(fields, headings.size, survey, pins, options)
}

// Matches as `match_columns` does, with each of the memory's choices as one more pin, unless it's
// set aside.
pub fn match_with_memory(
  fields: [Field],
  headings: [Text],
  rows: [List<Text>],
  memory: Memory,
  pins: [Pin] = [],
  options: Options = Options {},
) -> MatchingWithMemory fails Problem {
  claim never panics except [assignment.solver_fault]
  claim terminates

  // No memory makes a match fail, overrides a pin, or has a column feed two fields.
  claim succeeds == is_acceptable(fields, headings.size, pins)
  claim if fails problem { has_problem(fields, headings.size, pins, problem) }
  claim if succeeds { keeps_all(result.matching.mapping, pins) }
  claim if succeeds {
    feeds_each_column_once(result.matching.mapping, headings.size)
  }

  // Only today's pins get past an exclusion, and a remembered choice doesn't.
  claim if succeeds { keeps_exclusions(result.matching, fields, headings, pins) }

  // Each choice is either set aside for the first reason that holds, or is one of the applied pins.
  // Apart from its marks, the result is what those would give if they were passed as pins.
  claim if succeeds {
    today = Upload(fields, headings, rows, pins)
    applied = today.recall(memory).pins
    today.recalls(memory, applied, result.set_aside)
      and is_marked(match_columns(fields, headings, rows, pins + applied, options), applied, result)
  }

  // The calls in that claim return, so it covers every match.
  claim if succeeds {
    Upload(fields, headings, rows, pins) returns _
      and Upload(fields, headings, rows, pins).recall(memory) returns _
  }

  claim if succeeds {
    together = pins + Upload(fields, headings, rows, pins).recall(memory).pins
    together.size <= Size.max_items()
      and match_columns(fields, headings, rows, together, options) returns _
  }

  check_input(fields, headings.size, pins)
  upload = Upload(fields, headings, rows, pins)
  recalled = upload.recall(memory)
  all_pins = pins + recalled.pins
  plain = match_scored(fields, headings.size, upload.survey, all_pins, options)

  // Marking leaves today's pins alone, since none of them is also an applied one.
  prove every at, pin in pins { all_pins[at] == pin and keeps(plain.mapping, pin) }
  prove every pin in pins { not recalled.pins.has(pin) }

  // Those pins can all be kept, so `match_columns` would take the same steps.
  prove match_columns(fields, headings, rows, all_pins, options) returns _
  prove identical(match_columns(fields, headings, rows, all_pins, options), plain)
  marked(plain, recalled)
}

// Returns the earlier memory with these pins in it, each in place of any choice about its field or
// its column's heading. A pin on a blank or a repeated heading only removes those.
pub fn remember(
  fields: [Field],
  headings: [Text],
  rows: [List<Text>],
  pins: [Pin],
  earlier: Memory = Memory(),
) -> Memory fails Problem {
  claim never panics
  claim terminates
  claim succeeds == is_acceptable(fields, headings.size, pins)
  claim if fails problem { has_problem(fields, headings.size, pins, problem) }
  claim if succeeds { Upload(fields, headings, rows, pins).turns(earlier, result) }

  check_input(fields, headings.size, pins)
  Upload(fields, headings, rows, pins).remember(earlier)
}
