// Scores every pairing of a field and a column, half on wording and half on cells. A score depends
// on nothing but that field and that column, which is why the order of the columns doesn't matter.

// Headings and cells come from strangers' files, and only this module and its imports read them.
must not panic

import ./cells { Kind }
import ./wording { Phrase }

// Something that the importing program expects. The name identifies it, and is compared with the
// headings as each alias is.
pub data Field {
  name: Text,
  aliases: List<Text> = [],
  kind: Kind = :text,
  is_required: Bool = false,
}

pub type Score = Int where 0 <= it <= 100

// Returns a row for each field, and in it a score for each column.
pub fn score_table(fields: [Field], headings: [Text], rows: [List<Text>]) -> List<List<Score>> {
  claim result.size == fields.size and every row in result { row.size == headings.size }
  claim terminates

  phrases = headings.map(heading => Phrase(heading))
  samples = List.filled_by(headings.size, column => cells.samples(rows, column))

  // Reading the cells is the slow part, so fields of one type share it.
  var fits_by_kind = Map<Kind, List<cells.Points>>(), scores = List<List<Score>>()
  for field in fields {
    invariant every _, known in fits_by_kind { known.size == headings.size }

    fits = fits_by_kind.get_or_insert_by(field.kind, () => {
      samples.map(column => cells.points(field.kind, column))
    })

    names = ([field.name] + field.aliases).map(name => Phrase(name))
    scores.push(List.filled_by(headings.size, at => best_wording(phrases[at], names) + fits[at]))
  }

  scores
}

fn best_wording(heading: Phrase, names: [Phrase]) -> wording.Points {
  var best: wording.Points = 0
  for name in names { best = max(best, wording.points(heading, name)) }
  best
}
