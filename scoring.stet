// Scores every pairing of a field and a column, half on wording and half on cells. A score depends
// on nothing but that field and that column, which is why the order of the columns doesn't matter.

// Headings and cells come from strangers' files, and only this module and its imports read them.
must not panic

import ./cells { Fit, Judge, Kind, Verdict }
import ./wording { Phrase }

// Something that the importing program expects. The name identifies it, and is compared with the
// headings as each alias is.
pub data Field {
  name: Text,
  aliases: List<Text> = [],
  kind: Kind = :text,
  is_required: Bool = false,

  // Headings that the field doesn't take unless a person pins it to one. Each rules out whatever it
  // would name as an alias, even the field's own name.
  exclusions: List<Text> = [],
}

pub type Score = Int where 0 <= it <= 100

pub const default_margin = 10

// A lookalike's points above this count a quarter, which brings the best down from 82 to 70. To
// keep up with more than 70, a named column in which nothing fits would need a confident score.
const damped_above = 66

// What one pairing scores, given the cells of its column.
pub spec fn pair_score(field: Field, heading: Text, samples: [Text]) -> Int {
  fit = Judge(field.kind).verdict(samples).points
  combined(field.kind, best_wording(Phrase(heading), names_of(field)), fit)
}

// The heading doesn't have the same words as the field's name, or as any of its aliases.
pub spec fn is_lookalike(field: Field, heading: Text) -> Bool {
  not means_same_words(best_wording(Phrase(heading), names_of(field)))
}

// The heading has the same words as the field's name or an alias, and the field doesn't exclude it.
// So an excluded heading may be neither named nor a lookalike.
pub spec fn is_named(field: Field, heading: Text) -> Bool {
  not is_lookalike(field, heading) and not is_excluded(field, heading)
}

// The heading has the same words as one of the field's exclusions.
pub spec fn is_excluded(field: Field, heading: Text) -> Bool {
  any exclusion in field.exclusions { excludes(exclusion, heading) }
}

pub spec fn excludes(exclusion: Text, heading: Text) -> Bool {
  means_same_words(wording.points(Phrase(heading), Phrase(exclusion)))
}

// The code asks `wording.says_the_same`. The claims have their own test, so that they check that
// one.
pub spec fn means_same_words(points: Int) -> Bool { points >= wording.same_words }

pub spec fn pair_fit(field: Field, samples: [Text]) -> Fit {
  Judge(field.kind).verdict(samples).fit
}

// What comparing the fields with the columns found. Each list has an item for each field, and each
// row an item for each column. A memory needs more than the scores, and comparing again to get it
// would double the time that a match takes.
pub data Survey {
  scores: List<List<Score>>,
  fits: List<List<Fit>>,
  excluded: List<List<Bool>>,
  has_named_column: List<Bool>,
}

// The survey says what a memory needs to know of this table.
pub spec fn Survey.describes(self, fields: [Field], headings: [Text], rows: [List<Text>]) -> Bool {
  @fits.size == fields.size
    and @excluded.size == fields.size
    and @has_named_column.size == fields.size
    and every at, field in fields {
      are_fits_of(field, headings.size, rows, @fits[at])
        and are_excluded_by(field, headings, @excluded[at])
        and @has_named_column[at] == any heading in headings { is_named(field, heading) }
    }
}

spec fn are_fits_of(field: Field, column_count: Int, rows: [List<Text>], fits: [Fit]) -> Bool {
  fits.size == column_count
    and every column, fit in fits { fit == pair_fit(field, cells.samples(rows, column)) }
}

spec fn are_excluded_by(field: Field, headings: [Text], excluded: [Bool]) -> Bool {
  excluded.size == headings.size
    and every column, heading in headings { excluded[column] == is_excluded(field, heading) }
}

spec fn are_scores_of(field: Field, headings: [Text], rows: [List<Text>], scores: [Score]) -> Bool {
  scores.size == headings.size and every column, heading in headings {
    scores[column] == pair_score(field, heading, cells.samples(rows, column))
      and if is_lookalike(field, heading) {
        scores[column] <= lookalike_ceiling(field.kind)
      } else {
        scores[column] >= lookalike_ceiling(field.kind) - default_margin
      }
  }
}

pub fn survey(fields: [Field], headings: [Text], rows: [List<Text>]) -> Survey {
  claim result.scores.size == fields.size
    and every row in result.scores { row.size == headings.size }
  claim result.excluded.size == fields.size
    and every row in result.excluded { row.size == headings.size }
  claim terminates
  claim result.describes(fields, headings, rows)
  claim every at, field in fields {
    every column, heading in headings {
      result.scores[at][column] == pair_score(field, heading, cells.samples(rows, column))
    }
  }

  // No lookalike is more than the default margin ahead of a named column, whatever their cells.
  claim every at, field in fields {
    every column, heading in headings {
      if is_lookalike(field, heading) {
        result.scores[at][column] <= lookalike_ceiling(field.kind)
      } else {
        result.scores[at][column] >= lookalike_ceiling(field.kind) - default_margin
      }
    }
  }

  phrases = headings.map(heading => Phrase(heading))
  samples = cells.samples_by_column(rows, headings.size)
  excluded = fields.map(field => excluded_columns(field, phrases))

  // This keeps the search short, here and in a user's program that proves it again.
  prove every at, field in fields { are_excluded_by(field, headings, excluded[at]) }

  // Reading the cells is the slow part, so fields of one type share it.
  var verdicts_by_kind = Map<Kind, List<Verdict>>()
  var scores = List<List<Score>>(), fits = List<List<Fit>>(), has_named_column = List<Bool>()
  for done, field in fields {
    invariant every kind, known in verdicts_by_kind {
      known.size == headings.size and every column in 0..headings.size {
        known[column] == Judge(kind).verdict(samples[column])
          and known[column].points <= cells.full_fit(kind)
      }
    }

    invariant scores.size == done and every row in scores { row.size == headings.size }
    invariant every at in 0..done { are_scores_of(fields[at], headings, rows, scores[at]) }
    invariant fits.size == done
      and every at in 0..done { are_fits_of(fields[at], headings.size, rows, fits[at]) }
    invariant has_named_column.size == done and every at in 0..done {
      has_named_column[at] == any heading in headings { is_named(fields[at], heading) }
    }

    verdicts = verdicts_by_kind.get_or_insert_by(field.kind, () => {
      judge = Judge(field.kind)
      samples.map(column => judge.verdict(column))
    })

    names = names_of(field)
    wordings = phrases.map(phrase => best_wording(phrase, names))
    row = List.filled_by(
      headings.size,
      at => combined(field.kind, wordings[at], verdicts[at].points),
    )
    prove are_scores_of(field, headings, rows, row)

    named = List.filled_by(
      headings.size,
      at => wording.says_the_same(wordings[at]) and not excluded[done][at],
    )
    prove every column, heading in headings { named[column] == is_named(field, heading) }

    scores.push(row)
    fits.push(verdicts.map(verdict => verdict.fit))
    has_named_column.push(named.has(true))
  }

  Survey { scores, fits, excluded, has_named_column }
}

fn excluded_columns(field: Field, headings: [Phrase]) -> List<Bool> {
  claim result.size == headings.size and every column, heading in headings {
    result[column] == any exclusion in field.exclusions {
      means_same_words(wording.points(heading, Phrase(exclusion)))
    }
  }

  exclusions = field.exclusions.map(exclusion => Phrase(exclusion))
  headings.map(
    heading => exclusions.any(each => wording.says_the_same(wording.points(heading, each)))
  )
}

// Adds the points, and keeps the sum between the limits below. A named column's floor is never more
// than the default margin under a lookalike's ceiling, so the lookalike can't beat it unasked.
fn combined(kind: Kind, for_wording: wording.Points, for_cells: cells.Points) -> Score {
  total = for_wording + for_cells
  if wording.says_the_same(for_wording) { return max(total, named_floor(kind)) }
  min(damped(total), lookalike_ceiling(kind))
}

// The most that a lookalike scores. One column of numbers or booleans looks like any other, so its
// cells can't tell a real abbreviation from a chance one. It's held to the highest score that isn't
// confident by default. For the other kinds, this is just what the best points come to.
pub table lookalike_ceiling(kind: Kind) -> Score {
  :text                           => 57
  :integer or :number or :boolean => 60
  :date or :email or :phone or :url or :one_of(_) => 70
}

// The least that a named column scores, since its cells may be in a format that isn't recognized.
// Each floor is over the default empty score, so a named column that has no rival is suggested. For
// numbers and booleans that takes more than the 50 that the margin would. Any cell fits a text, so
// its floor is just what the worst points come to.
table named_floor(kind: Kind) -> Score {
  :text                           => 70
  :integer or :number or :boolean => 52
  :date or :email or :phone or :url or :one_of(_) => 60
}

fn damped(score: Score) -> Score {
  if score <= damped_above { score } else { damped_above + (score - damped_above).ceil_div(4) }
}

fn names_of(field: Field) -> List<Phrase> {
  ([field.name] + field.aliases).map(name => Phrase(name))
}

fn best_wording(heading: Phrase, names: [Phrase]) -> wording.Points {
  claim result >= wording.same_words or result <= wording.similar_words

  var best: wording.Points = 0
  for name in names { best = max(best, wording.points(heading, name)) }
  best
}
