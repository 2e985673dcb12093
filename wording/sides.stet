// Notices when two phrases have their words on opposite sides of "to" or "per".

import ./likeness

// Words that trade sides of one of these turn a rate into its inverse.
const pivots: List<Text> = ["to", "per"]

// A word's side is the number of pivots before it.
type Sided { word: Text, side: Size }

// The sides that one word has in the two phrases.
type Move { from: Size, to: Size }

// Two words have traded sides of a pivot, as in "EUR to USD" and "USD to EUR".
pub fn is_inverted(heading: [Str], name: [Str]) -> Bool {
  pivots.any(pivot => {
    if not (name.has(pivot) and heading.has(pivot)) { return false }
    moves = moves_between(sided(heading, pivot), sided(name, pivot))
    moves.any(a => moves.any(b => a.from < b.from and a.to > b.to))
  })
}

fn sided(all: [Str], pivot: Str) -> List<Sided> {
  var found = List<Sided>(), side: Size = 0
  for word in all {
    if word == pivot { side += 1 } else { found.push(Sided { word, side }) }
  }

  found
}

fn moves_between(take ours: List<Sided>, take theirs: List<Sided>) -> List<Move> {
  // This has both paired from their first word on, which keeps a repeated word from seeming to
  // move, as in "door to door".
  theirs.reverse()

  var moves = List<Move>()
  _ = likeness.pair_off(
    edit ours,
    edit theirs,
    each => each.word,
    (a, b) => { moves.push(Move { from: a.side, to: b.side }) },
  )

  moves
}
