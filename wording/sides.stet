// Notices when two phrases have their words on opposite sides of "to" or "per".

import ./likeness

// Words that trade sides of one of these turn a rate into its inverse.
const pivots: List<Text> = ["to", "per"]

// A word's side is the number of pivots before it.
type Sided { word: Text, side: Size }

// The sides that one word has in the two phrases.
type Move { from: Size, to: Size }

// Two words have traded sides of a pivot, as in "EUR to USD" and "USD to EUR".
pub fn is_inverted(heading: [Str], name: [Str]) -> Bool {
  pivots.any(pivot => {
    if not (name.has(pivot) and heading.has(pivot)) { return false }
    var ours = sided(heading, pivot)
    var theirs = sided(name, pivot)
    same = pair_in_order(edit ours, edit theirs, likeness.is_same_word)
    moves = same + pair_in_order(edit ours, edit theirs, likeness.is_similar_word)
    moves.any(a => moves.any(b => a.from < b.from and a.to > b.to))
  })
}

fn sided(all: [Str], pivot: Str) -> List<Sided> {
  var found = List<Sided>(), side: Size = 0
  for word in all {
    if word == pivot { side += 1 } else { found.push(Sided { word, side }) }
  }

  found
}

// Pairs off words that match, and removes them from both lists. Going in order keeps a repeated
// word from seeming to move, as in "door to door".
fn pair_in_order(
  edit ours: List<Sided>,
  edit theirs: List<Sided>,
  matches: fn(Str, Str) -> Bool,
) -> List<Move> {
  var moves = List<Move>(), unpaired = List<Sided>()
  for other in theirs {
    if ours.find_where(each => matches(each.word, other.word)) is some(partner) {
      moves.push(Move { from: ours.remove(partner).side, to: other.side })
    } else {
      unpaired.push(other)
    }
  }

  theirs = unpaired
  moves
}
