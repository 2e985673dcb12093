// Says whether two single words are the same, or only similar.

import ./plurals
import ./words { is_numeral }

// Anything shorter is too likely to be another word.
pub const shortest_prefix = 3
const shortest_misspelled_word = 5

pub fn is_alike(a: Str, b: Str) -> Bool { is_same_word(a, b) or is_similar_word(a, b) }

// A plural starts as its singular does, so the first byte is only tested for speed. It rules out
// most pairs, and every word of every heading is compared with every word of every name.
pub fn is_same_word(a: Str, b: Str) -> Bool {
  a.get(0) == b.get(0) and (a == b or plurals.is_plural(a, b) or plurals.is_plural(b, a))
}

// An abbreviation or a typo has to keep the first letter. Numbers are never similar, since "2024"
// and "2025" are different columns.
fn is_similar_word(a: Str, b: Str) -> Bool {
  if a.get(0) != b.get(0) or is_numeral(a) { return false }
  is_abbreviation(a, b) or is_abbreviation(b, a) or is_typo(a, b)
}

// An abbreviation is the start of the word, as in "desc", or some of its consonants, as in "qty".
fn is_abbreviation(short: Str, word: Str) -> Bool {
  if word.starts_with(short) { return short.char_count() >= shortest_prefix }
  if short.size < 2 or not short.is_ascii() { return false }

  var rest = word.bytes
  for at, letter in short.bytes {
    if at > 0 and "aeiou".bytes.has(letter) { return false }
    found = rest.find(letter) else return false
    rest = rest[found + 1..]
  }

  true
}

// Both ends have to be right, which keeps "employer" from passing for "employee".
fn is_typo(a: Str, b: Str) -> Bool {
  a.chars.first() == b.chars.first()
    and a.chars.last() == b.chars.last()
    and max(a.char_count(), b.char_count()) >= shortest_misspelled_word
    and is_one_edit_apart(a.char_list(), b.char_list())
}

// An edit adds, drops or changes a letter, or swaps two neighbors.
fn is_one_edit_apart(a: [Char], b: [Char]) -> Bool {
  var ours = a, theirs = b
  while not ours.is_empty() and ours.first() == theirs.first() {
    ours = ours[1..]
    theirs = theirs[1..]
  }

  while not ours.is_empty() and ours.last() == theirs.last() {
    ours = ours[..ours.size - 1]
    theirs = theirs[..theirs.size - 1]
  }

  max(ours.size, theirs.size) == 1 or (ours.size == 2 and ours.reversed() == theirs)
}

// How many pairs of each sort two phrases have.
pub data Pairs { same: Size, similar: Size }

// Pairs off the items whose words are the same, and then those whose words are similar. Each pair
// is removed from the lists, and passed to `on_pair`.
pub fn pair_off<T>(
  edit ours: List<T>,
  edit theirs: List<T>,
  word_of: fn(T) -> Str,
  on_pair: fn(T, T),
) -> Pairs {
  claim ours.size == old ours.size - result.same - result.similar
  claim theirs.size == old theirs.size - result.same - result.similar

  same =
    remove_pairs(edit ours, edit theirs, (a, b) => is_same_word(word_of(a), word_of(b)), on_pair)
  similar =
    remove_pairs(edit ours, edit theirs, (a, b) => is_similar_word(word_of(a), word_of(b)), on_pair)
  Pairs { same, similar }
}

// Each of theirs, from the last to the first, takes the first of ours that it matches.
fn remove_pairs<T>(
  edit ours: List<T>,
  edit theirs: List<T>,
  matches: fn(T, T) -> Bool,
  on_pair: fn(T, T),
) -> Int {
  claim result >= 0
    and ours.size == old ours.size - result
    and theirs.size == old theirs.size - result

  size_before = theirs.size
  for at in reverse 0..theirs.size {
    partner = ours.find_where(each => matches(each, theirs[at])) else continue
    on_pair(ours.remove(partner), theirs.remove(at))
  }

  size_before - theirs.size
}
