// Scores every pairing of a field and a column, half on wording and half on cells. A score depends
// on nothing but that field and that column, which is why the order of the columns doesn't matter.

// Headings and cells come from strangers' files, and only this module and its imports read them.
must not panic

import ./cells { Judge, Kind }
import ./wording { Phrase }

// Something that the importing program expects. The name identifies it, and is compared with the
// headings as each alias is.
pub data Field {
  name: Text,
  aliases: List<Text> = [],
  kind: Kind = :text,
  is_required: Bool = false,
}

pub type Score = Int where 0 <= it <= 100

// What one pairing scores, given the cells of its column.
pub spec fn pair_score(field: Field, heading: Text, samples: [Text]) -> Int {
  best_wording(Phrase(heading), names_of(field)) + Judge(field.kind).points(samples)
}

// The heading is the field's name or an alias, or has the same words. Any other is a lookalike.
pub spec fn is_named(field: Field, heading: Text) -> Bool {
  best_wording(Phrase(heading), names_of(field)) >= wording.same_words
}

// Returns a row for each field, and in it a score for each column.
pub fn score_table(fields: [Field], headings: [Text], rows: [List<Text>]) -> List<List<Score>> {
  claim result.size == fields.size and every row in result { row.size == headings.size }
  claim terminates
  claim every at, field in fields {
    every column, heading in headings {
      result[at][column] == pair_score(field, heading, cells.samples(rows, column))
    }
  }

  phrases = headings.map(heading => Phrase(heading))
  samples = cells.samples_by_column(rows, headings.size)

  // Reading the cells is the slow part, so fields of one type share it.
  var fits_by_kind = Map<Kind, List<cells.Points>>(), scores = List<List<Score>>()
  for done, field in fields {
    invariant every kind, known in fits_by_kind {
      known.size == headings.size and every column in 0..headings.size {
        known[column] == Judge(kind).points(samples[column])
      }
    }

    invariant scores.size == done and every row in scores { row.size == headings.size }

    fits = fits_by_kind.get_or_insert_by(field.kind, () => {
      judge = Judge(field.kind)
      samples.map(column => judge.points(column))
    })

    names = names_of(field)
    scores.push(List.filled_by(headings.size, at => best_wording(phrases[at], names) + fits[at]))
  }

  scores
}

fn names_of(field: Field) -> List<Phrase> {
  ([field.name] + field.aliases).map(name => Phrase(name))
}

fn best_wording(heading: Phrase, names: [Phrase]) -> wording.Points {
  var best: wording.Points = 0
  for name in names { best = max(best, wording.points(heading, name)) }
  best
}
