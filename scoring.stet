// Scores every pairing of a field and a column, half on wording and half on cells. A score depends
// on nothing but that field and that column, which is why the order of the columns doesn't matter.

// Headings and cells come from strangers' files, and only this module and its imports read them.
must not panic

part scoring_rules

import ./cells { Fit, Judge, Kind, Verdict }
import ./wording { Phrase }

// Something that the importing program expects. The name identifies it, and is compared with the
// headings as each alias is.
pub data Field {
  name: Text,
  aliases: List<Text> = [],
  kind: Kind = :text,
  is_required: Bool = false,

  // Headings that the field doesn't take unless a person pins it to one. Each rules out whatever it
  // would name as an alias, even the field's own name.
  exclusions: List<Text> = [],
}

pub type Score = Int where 0 <= it <= 100

pub const default_margin = 10

// A lookalike's points above this count a quarter, which brings the best down from 82 to 70. To
// keep up with more than 70, a named column in which nothing fits would need a confident score.
const damped_above = 66

// What comparing the fields with the columns found. Each list has an item for each field, and each
// row an item for each column. A memory needs more than the scores, and comparing again to get it
// would double the time that a match takes.
pub data Survey {
  scores: List<List<Score>>,
  fits: List<List<Fit>>,
  excluded: List<List<Bool>>,
  has_named_column: List<Bool>,
}

pub fn survey(fields: [Field], headings: [Text], rows: [List<Text>]) -> Survey {
  claim terminates
  claim result.has_size(fields.size, headings.size)
  claim result.describes(fields, headings, rows)
  claim every at, field in fields { are_scores_of(field, headings, rows, result.scores[at]) }

  phrases = headings.map(heading => Phrase(heading))
  excluded = fields.map(field => excluded_columns(field, phrases))

  // This keeps the search short, here and in a user's program that proves it again.
  prove every at, field in fields { are_excluded_by(field, headings, excluded[at]) }

  samples = cells.samples_by_column(rows, headings.size)
  var verdicts_by_kind = Map<Kind, List<Verdict>>()
  var scores = List<List<Score>>(), fits = List<List<Fit>>(), has_named_column = List<Bool>()
  for done, field in fields {
    invariant every kind, known in verdicts_by_kind { are_verdicts_on(samples, kind, known) }
    invariant scores.size == done and fits.size == done and has_named_column.size == done

    // The lines below imply this, but a user's program proves the sizes without them.
    invariant every at in 0..done {
      scores[at].size == headings.size and fits[at].size == headings.size
    }

    invariant every at in 0..done { are_scores_of(fields[at], headings, rows, scores[at]) }
    invariant every at in 0..done { are_fits_of(fields[at], headings.size, rows, fits[at]) }
    invariant every at in 0..done { has_named_column[at] == has_named(fields[at], headings) }

    // Reading the cells is the slow part, so fields of one type share it.
    verdicts = verdicts_by_kind.get_or_insert_by(field.kind, () => verdicts_on(samples, field.kind))
    wordings = wordings_for(field, phrases)

    scores.push(scores_from(field.kind, wordings, verdicts))
    fits.push(verdicts.map(verdict => verdict.fit))
    has_named_column.push(is_any_named(wordings, excluded[done]))
  }

  Survey { scores, fits, excluded, has_named_column }
}

fn verdicts_on(samples: [List<Text>], kind: Kind) -> List<Verdict> {
  claim are_verdicts_on(samples, kind, result)

  judge = Judge(kind)
  samples.map(column => judge.verdict(column))
}

fn wordings_for(field: Field, headings: [Phrase]) -> List<wording.Points> {
  claim result.size == headings.size and every column, heading in headings {
    result[column] == best_wording(heading, names_of(field))
  }

  names = names_of(field)
  headings.map(heading => best_wording(heading, names))
}

fn scores_from(kind: Kind, wordings: [wording.Points], verdicts: [Verdict]) -> List<Score> {
  require wordings.size == verdicts.size

  List.filled_by(wordings.size, at => combined(kind, wordings[at], verdicts[at].points))
}

fn is_any_named(wordings: [wording.Points], excluded: [Bool]) -> Bool {
  require wordings.size == excluded.size
  claim result == any at, found in wordings { means_same_words(found) and not excluded[at] }

  for at, found in wordings {
    if wording.says_the_same(found) and not excluded[at] { return true }
  }

  false
}

fn excluded_columns(field: Field, headings: [Phrase]) -> List<Bool> {
  claim result.size == headings.size and every column, heading in headings {
    result[column] == any exclusion in field.exclusions {
      means_same_words(wording.points(heading, Phrase(exclusion)))
    }
  }

  exclusions = field.exclusions.map(exclusion => Phrase(exclusion))
  headings.map(
    heading => exclusions.any(each => wording.says_the_same(wording.points(heading, each)))
  )
}

// Adds the points, and keeps the sum between the limits below. A named column's floor is never more
// than the default margin under a lookalike's ceiling, so the lookalike can't beat it unasked.
fn combined(kind: Kind, for_wording: wording.Points, for_cells: cells.Points) -> Score {
  total = for_wording + for_cells
  if wording.says_the_same(for_wording) { return max(total, named_floor(kind)) }
  min(damped(total), lookalike_ceiling(kind))
}

// The most that a lookalike scores. One column of numbers or booleans looks like any other, so its
// cells can't tell a real abbreviation from a chance one. It's held to the highest score that isn't
// confident by default. For the other kinds, this is just what the best points come to.
pub table lookalike_ceiling(kind: Kind) -> Score {
  :text                           => 57
  :integer or :number or :boolean => 60
  :date or :email or :phone or :url or :one_of(_) => 70
}

// The least that a named column scores, since its cells may be in a format that isn't recognized.
// It's the default margin under the best that a lookalike's points come to. For numbers and
// booleans that best is 62, before their ceiling cuts it. Going by the ceiling would give 50, which
// only ties with staying empty. Any cell fits a text, so a named one never scores under 70 anyway.
table named_floor(kind: Kind) -> Score {
  :text                           => 70
  :integer or :number or :boolean => 52
  :date or :email or :phone or :url or :one_of(_) => 60
}

fn damped(score: Score) -> Score {
  if score <= damped_above { score } else { damped_above + (score - damped_above).ceil_div(4) }
}

fn names_of(field: Field) -> List<Phrase> {
  ([field.name] + field.aliases).map(name => Phrase(name))
}

fn best_wording(heading: Phrase, names: [Phrase]) -> wording.Points {
  claim result >= wording.same_words or result <= wording.similar_words

  var best: wording.Points = 0
  for name in names { best = max(best, wording.points(heading, name)) }
  best
}
