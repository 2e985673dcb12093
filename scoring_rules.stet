// The terms that the claims about scores use. None of this is ever run.

part of scoring

// What one pairing scores, given the cells of its column.
pub spec fn pair_score(field: Field, heading: Text, samples: [Text]) -> Int {
  fit = Judge(field.kind).verdict(samples).points
  combined(field.kind, best_wording(Phrase(heading), names_of(field)), fit)
}

pub spec fn pair_fit(field: Field, samples: [Text]) -> Fit {
  Judge(field.kind).verdict(samples).fit
}

// The heading doesn't have the same words as the field's name, or as any of its aliases.
pub spec fn is_lookalike(field: Field, heading: Text) -> Bool {
  not means_same_words(best_wording(Phrase(heading), names_of(field)))
}

// The heading has the same words as the field's name or an alias, and the field doesn't exclude it.
// So an excluded heading may be neither named nor a lookalike.
pub spec fn is_named(field: Field, heading: Text) -> Bool {
  not is_lookalike(field, heading) and not is_excluded(field, heading)
}

// The heading has the same words as one of the field's exclusions.
pub spec fn is_excluded(field: Field, heading: Text) -> Bool {
  any exclusion in field.exclusions { excludes(exclusion, heading) }
}

pub spec fn excludes(exclusion: Text, heading: Text) -> Bool {
  means_same_words(wording.points(Phrase(heading), Phrase(exclusion)))
}

// The code asks `wording.says_the_same`. The claims have their own test, so that they check that
// one.
pub spec fn means_same_words(points: Int) -> Bool { points >= wording.same_words }

// Each table has a row for each field, and each row an item for each column.
pub spec fn Survey.has_size(self, field_count: Int, column_count: Int) -> Bool {
  @scores.size == field_count
    and @fits.size == field_count
    and @excluded.size == field_count
    and @has_named_column.size == field_count
    and (every row in @scores { row.size == column_count })
    and (every row in @fits { row.size == column_count })
    and every row in @excluded { row.size == column_count }
}

// The survey says what a memory needs to know of this table.
pub spec fn Survey.describes(self, fields: [Field], headings: [Text], rows: [List<Text>]) -> Bool {
  @fits.size == fields.size
    and @excluded.size == fields.size
    and @has_named_column.size == fields.size
    and every at, field in fields {
      are_fits_of(field, headings.size, rows, @fits[at])
        and are_excluded_by(field, headings, @excluded[at])
        and @has_named_column[at] == has_named(field, headings)
    }
}

spec fn has_named(field: Field, headings: [Text]) -> Bool {
  any heading in headings { is_named(field, heading) }
}

spec fn are_fits_of(field: Field, column_count: Int, rows: [List<Text>], fits: [Fit]) -> Bool {
  fits.size == column_count
    and every column, fit in fits { fit == pair_fit(field, cells.samples(rows, column)) }
}

spec fn are_excluded_by(field: Field, headings: [Text], excluded: [Bool]) -> Bool {
  excluded.size == headings.size
    and every column, heading in headings { excluded[column] == is_excluded(field, heading) }
}

// Each score is its pairing's. No lookalike is more than the default margin ahead of a named
// column, whatever their cells.
pub spec fn are_scores_of(
  field: Field,
  headings: [Text],
  rows: [List<Text>],
  scores: [Score],
) -> Bool {
  scores.size == headings.size and every column, heading in headings {
    scores[column] == pair_score(field, heading, cells.samples(rows, column))
      and if is_lookalike(field, heading) {
        scores[column] <= lookalike_ceiling(field.kind)
      } else {
        scores[column] >= lookalike_ceiling(field.kind) - default_margin
      }
  }
}

spec fn are_verdicts_on(samples: [List<Text>], kind: Kind, verdicts: [Verdict]) -> Bool {
  verdicts.size == samples.size and every column, verdict in verdicts {
    verdict == Judge(kind).verdict(samples[column]) and verdict.points <= cells.full_fit(kind)
  }
}
