const alphabet: List<Char> = ['a', 'b', 'я']

fn all_edits(word: [Char]) -> List<List<Char>> {
  var edited = List<List<Char>>()
  for at in 0..=word.size {
    (before, after) = (copy word[..at], copy word[at..])
    for letter in alphabet { edited.push(before + [letter] + after) }
    if after.size >= 1 {
      edited.push(before + after[1..])
      for letter in alphabet { edited.push(before + [letter] + after[1..]) }
    }

    if after.size >= 2 { edited.push(before + [after[1], after[0]] + after[2..]) }
  }

  edited
}

test "two short words are one edit apart exactly if some edit turns one into the other" {
  var all: List<List<Char>> = [[]]
  for at in 0..40 {
    for letter in alphabet { all.push(all[at] + [letter]) }
  }

  for a in all {
    edited = all_edits(a)
    for b in all { expect is_one_edit_apart(a, b) == (a != b and edited.has(b)) }
  }
}
