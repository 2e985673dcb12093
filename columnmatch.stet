// Decides which columns of an uploaded table supply which expected fields, from their headings and
// some sample rows, and leaves the doubtful matches open for a person to settle.

pub module

import ./assignment { Choice, Contender, Gain, Gains }
import ./cells
import ./scoring

pub type Field = scoring.Field
pub type Kind = cells.Kind

// Up to 50 points for the heading's wording, and up to 50 for the share of cells that fit.
pub type Score = scoring.Score

pub data Options {
  // What a field scores by staying empty, and so what a column has to beat.
  empty_score: Score = 50,

  // An assignment does nearly as well as the best if its total is at most this far behind.
  margin: Score = 10,
}

// A column is always given by its position among the headings, from 0.
pub data Match { column: Int, score: Score }

// The shortfall is how far the best assignment with this match is behind the best of all.
pub data Candidate { column: Int, score: Score, shortfall: Int }

// A field that was left open.
pub data CloseCall {
  field: Text,

  // The field's column in a best assignment, or none if that leaves it empty. All the suggestions
  // come from one assignment, so they can be accepted together.
  suggestion: Int?,

  // The columns that it has in the assignments that do nearly as well, with the likeliest first.
  candidates: List<Candidate>,
}

// Everything here is in the order of the fields.
pub data Matching {
  // The settled matches, by the field's name.
  mapping: Map<Text, Match>,
  close_calls: List<CloseCall>,

  // The required fields that aren't in the mapping, including those with a close call.
  missing: List<Text>,
}

pub type Problem = duplicate_field(Text)

Problem is Shown {
  fn text(self) -> Text {
    match self {
      :duplicate_field(name) => "two fields are named \"{name}\""
    }
  }
}

// Returns the column that feeds a field, or none if the field isn't in the mapping.
pub fn Matching.column_for(self, field: Str) -> Int? { @mapping.get(field)?.column }

// Matches a table's columns to the fields. `rows` are samples, and don't include the headings.
pub fn match_columns(
  fields: [Field],
  headings: [Text],
  rows: [List<Text>],
  options: Options = Options {},
) -> Matching fails Problem {
  check_names(fields)
  scores = scoring.score_table(fields, headings, rows)
  gains = Gains {
    column_count: headings.size,
    rows: scores.map(row => row.map(score => Gain(score - options.empty_score))),
  }

  solution = assignment.solve(gains, options.margin)

  var mapping = Map<Text, Match>(), close_calls = List<CloseCall>()
  for at, field in fields {
    (choice, contenders) = (solution.best[at], solution.contenders[at])
    if contenders.any(contender => contender.choice != choice) {
      close_calls.push(close_call(field.name, choice, contenders, scores[at]))
    } else if choice is some(column) {
      mapping[field.name] = Match { column, score: scores[at][column] }
    }
  }

  missing = missing_fields(fields, mapping)
  Matching { mapping, close_calls, missing }
}

fn check_names(fields: [Field]) fails Problem {
  var seen = Set<Text>()
  for field in fields {
    if not seen.add(field.name) { fail :duplicate_field(field.name) }
  }
}

fn close_call(
  field: Str,
  suggestion: Choice,
  contenders: [Contender],
  scores: [Score],
) -> CloseCall {
  var candidates = contenders.filter_map(contender => {
    column = try contender.choice
    Candidate { column, score: scores[column], shortfall: contender.shortfall }
  })

  candidates.sort_by(each => (each.shortfall, each.column != suggestion, -each.score))
  CloseCall { field, suggestion, candidates }
}

fn missing_fields(fields: [Field], mapping: Map<Text, Match>) -> List<Text> {
  fields.filter(field => field.is_required and not mapping.has(field.name)).map(field => field.name)
}
