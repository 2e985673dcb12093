// Scores how much a heading reads like a field's name or alias.

import unicode
import ./wording/letters { Letters }
import ./wording/plurals
import ./wording/words

pub type Points = Int where 0 <= it <= 50

// The bands are far enough apart that, with the default margin, a heading that says the same thing
// beats one that only resembles it. Extra words stay low enough that a column of numbers or
// booleans can't make them confident, since "Tax amount" isn't the amount.
const same_spelling = 50
pub const same_words = 45
pub const similar_words = 32
const least_extra_words = 17
const most_extra_words = 30
const most_disagreement = 10

// What a pair of words adds to the overlap of two phrases, in percent of a word.
const same_word_weight = 100
const similar_word_weight = 80

// Anything shorter is too likely to be another word.
const shortest_prefix = 3
const shortest_misspelled_word = 5

// How many neighbors may be read as one word, as "zip code" is. "D.O.B." takes more, which is only
// allowed where it makes all the words the same. Otherwise `dob` would take "Spouse's D.O.B.".
const usual_parts = 2
const any_parts = Size.max_items()

const fillers: List<Text> = ["of", "the"]

// Words that trade sides of one of these turn a rate into its inverse.
const pivots: List<Text> = ["to", "per"]

// A heading or a name, prepared once so that it can be compared many times.
pub type Phrase {
  words: List<Text>,
  spelling: Text,

  // The spelling with nothing spelled out, since "ORDERNO" doesn't show that "no" is a word.
  typed_spelling: Text,
  letters: Letters,
  initials: Text,

  // Phrases with the same words in any order have the same key. Most others don't.
  anagram_key: List<u8>,

  // The words with each run of numbers made into one, as in "Q1.2", or none if there's no run.
  dotted: List<Text>?,
  numbering: Numbering,
}

// "Number of orders" is a count, and "Order number" is an identifier.
type Numbering = count | identifier | neither

pub fn Phrase.new(text: Str) -> Phrase {
  typed = words.split(text)
  stems = typed.filter(word => not word.is_ending).map(word => word.text)
  all = stems.map(word => words.spelled_out(word))
  kept = all.filter(word => not fillers.has(word))
  Phrase {
    dotted: with_runs_joined(kept),
    numbering: numbering_of(all),
    anagram_key: plurals.fixed_letters(kept.join("")).sorted(),
    words: kept,
    spelling: run_together(typed.map(word => words.spelled_out(word.text))),
    typed_spelling: run_together(typed.map(word => word.text)),
    letters: Letters(run_together(stems, " ")),
    initials: all.map(word => copy unicode.first_graphemes(word, 1)).join(""),
  }
}

// Keeps "E-mail" and "Email" the same, but "Q1.1" and "Q11" apart.
fn run_together(all: [Text], joint: Str = "") -> Text {
  var joined = ""
  for at, word in all {
    if at > 0 and is_number(all[at - 1]) and is_number(word) { joined.add(".") }
    if at > 0 { joined.add(joint) }
    joined.add(word)
  }

  joined
}

fn numbering_of(all: [Text]) -> Numbering {
  for at, word in all {
    if says_number(word) and all.get(at + 1) == "of" { return :count }
  }

  last = all.last() else return :neither
  if last.ends_with("number") or last.ends_with("numbers") { :identifier } else { :neither }
}

fn says_number(word: Str) -> Bool { word is "number" | "numbers" }

fn with_runs_joined(all: [Text]) -> List<Text>? {
  var joined = List<Text>()
  for word in all {
    if is_number(word) and edit joined.last() is some(previous) and is_number(previous) {
      previous.add(".{word}")
    } else {
      joined.push(word)
    }
  }

  if joined.size < all.size { joined } else { none }
}

pub fn points(heading: Phrase, name: Phrase) -> Points {
  claim result >= same_words or result <= similar_words

  if heading.spelling.is_empty() or name.spelling.is_empty() { return 0 }
  if heading.spelling == name.spelling { return same_spelling }
  if heading.typed_spelling == name.typed_spelling { return same_spelling }
  if letters.are_same(heading.letters, name.letters) { return same_words }
  if heading.anagram_key == name.anagram_key
      and points_joining(heading, name, any_parts) == same_words {
    return same_words
  }

  if is_acronym(heading, name) or is_acronym(name, heading) { return similar_words }
  points_joining(heading, name, usual_parts)
}

fn points_joining(heading: Phrase, name: Phrase, most_parts: Size) -> Points {
  claim result >= same_words or result <= similar_words

  ours = compared_words(heading, name, most_parts)
  theirs = compared_words(name, heading, most_parts)
  found = word_points(ours, theirs)
  if found >= most_disagreement and (is_renumbered(ours, theirs) or is_inverted(ours, theirs)) {
    return most_disagreement - 1
  }

  min(found, most_points(heading.numbering, name.numbering))
}

table most_points(heading: Numbering, name: Numbering) -> Points {
  :count      | :identifier => similar_words
  :identifier | :count      => similar_words
  _           | _           => same_words
}

// Words may come in any order, but "Q1.2" isn't "Q2.1". A run on just one side may be chance, as in
// "Q1 2024" and "2024 Q1".
fn compared_words(phrase: Phrase, other: Phrase, most_parts: Size) -> List<Str> {
  if phrase.dotted is some(ours) and other.dotted is some(theirs) {
    compounded(ours, theirs, most_parts)
  } else {
    compounded(phrase.words, other.words, most_parts)
  }
}

// A word's side is the number of pivots before it.
type Sided { word: Text, side: Size }

// The sides that one word has in the two phrases.
type Move { from: Size, to: Size }

// Two words have traded sides of a pivot, as in "EUR to USD" and "USD to EUR".
fn is_inverted(heading: [Str], name: [Str]) -> Bool {
  pivots.any(pivot => {
    if not (name.has(pivot) and heading.has(pivot)) { return false }
    var ours = sided(heading, pivot)
    var theirs = sided(name, pivot)
    same = pair_in_order(edit ours, edit theirs, is_same_word)
    moves = same + pair_in_order(edit ours, edit theirs, is_similar_word)
    moves.any(a => moves.any(b => a.from < b.from and a.to > b.to))
  })
}

fn sided(all: [Str], pivot: Str) -> List<Sided> {
  var found = List<Sided>(), side: Size = 0
  for word in all {
    if word == pivot { side += 1 } else { found.push(Sided { word, side }) }
  }

  found
}

// Pairs off words that match, and removes them from both lists. Going in order keeps a repeated
// word from seeming to move, as in "door to door".
fn pair_in_order(
  edit ours: List<Sided>,
  edit theirs: List<Sided>,
  matches: fn(Str, Str) -> Bool,
) -> List<Move> {
  var moves = List<Move>(), unpaired = List<Sided>()
  for other in theirs {
    if ours.find_where(each => matches(each.word, other.word)) is some(partner) {
      moves.push(Move { from: ours.remove(partner).side, to: other.side })
    } else {
      unpaired.push(other)
    }
  }

  theirs = unpaired
  moves
}

// A word and the number that belongs to it, as in "Row #1" or "2 Bed".
type Numbered { word: Text, number: Text }

// Some word has a different number on each side, as in "Row 1 col 2" and "Row 2 col 1".
fn is_renumbered(heading: [Str], name: [Str]) -> Bool {
  if not (name.any(is_number) and heading.any(is_number)) { return false }
  (ours, theirs) = (numbered_words(heading), numbered_words(name))
  only_theirs = without_shared(theirs, ours)
  without_shared(ours, theirs).any(a => only_theirs.any(b => is_alike(a.word, b.word)))
}

fn numbered_words(all: [Str]) -> List<Numbered> {
  kept = all.filter(word => not says_number(word))
  cardinal = without_ordinal_endings(kept)

  // Backward, "1 Adult 2 Child" has each number after its word.
  ordered = if do_numbers_lead(cardinal) { cardinal.reversed() } else { kept }
  var numbered = List<Numbered>()
  for at, word in ordered {
    if not is_number(word) and ordered.get(at + 1) is some(number) and is_number(number) {
      numbered.push(Numbered { word, number })
    }
  }

  numbered
}

// A larger number is likely a year, as in "2024 Q1 Sales".
fn do_numbers_lead(all: [Str]) -> Bool {
  all.first() is some(first)
    and is_below_100(first)
    and all.last() is some(last)
    and not is_number(last)
}

// The digits may be in any script. A run such as "1.5" goes by its first number.
fn is_below_100(word: Str) -> Bool {
  digits = word.cut('.').0.chars.filter_map(c => unicode.digit_value(c))
  is_number(word) and digits.first_items(max(digits.size - 2, 0)).all(digit => digit == 0)
}

fn without_ordinal_endings(all: [Str]) -> List<Str> {
  var kept = List<Str>()
  for at, word in all {
    if all.get(at - 1) is some(number) and is_number(number) and word == ordinal_ending(number) {
      continue
    }

    kept.push(word)
  }

  kept
}

fn ordinal_ending(number: Str) -> Str {
  if number.last_bytes(2) is "11" | "12" | "13" { return "th" }
  match number.last_bytes(1) {
    "1" => "st"
    "2" => "nd"
    "3" => "rd"
    else => "th"
  }
}

fn without_shared(ours: [Numbered], theirs: [Numbered]) -> List<Numbered> {
  ours.filter(a => not theirs.any(b => a.number == b.number and is_alike(a.word, b.word)))
}

fn is_alike(a: Str, b: Str) -> Bool { is_same_word(a, b) or is_similar_word(a, b) }

fn word_points(take ours: List<Str>, take theirs: List<Str>) -> Points {
  claim result >= same_words or result <= similar_words

  word_count = ours.size + theirs.size
  same = remove_pairs(edit ours, edit theirs, is_same_word)
  similar = remove_pairs(edit ours, edit theirs, is_similar_word)
  if same + similar == 0 { return 0 }
  if ours.is_empty() and theirs.is_empty() {
    return if similar == 0 { same_words } else { similar_words }
  }

  // "Work email" says more than "email" does, but it contradicts "home email".
  overlap = 2 * (same * same_word_weight + similar * similar_word_weight) / word_count
  if ours.is_empty() or theirs.is_empty() {
    least_extra_words + (most_extra_words - least_extra_words) * overlap / 100
  } else {
    most_disagreement * overlap / 100
  }
}

// Wherever the other phrase writes some neighbors as one word, as in "zip code", uses that word.
fn compounded(ours: [Text], theirs: [Text], most_parts: Size) -> List<Str> {
  var joined = List<Str>(), at = 0
  while at < ours.size {
    decreases ours.size - at

    run = ours[at..].first_items(most_parts)
    var longest = ours[at][..], count = 1
    for word in theirs {
      if word.size <= ours[at].size or word.get(0) != ours[at].get(0) { continue }
      parts = parts_of(word, run)
      if parts > count { (longest, count) = (word, parts) }
    }

    joined.push(longest)
    at += count
  }

  joined
}

// How many of the run's first words make up the word, or 0 if they don't. Each has to supply some
// of it, or "Qty S" would be a plural of "qty".
fn parts_of(word: Str, run: [Text]) -> Size {
  claim result <= run.size

  var rest = word, count: Size = 0
  for at, part in run {
    if at > 0 and is_same_word(word, run[..at + 1].join("")) { count = at + 1 }
    rest = rest.strip_prefix(part) else break
    if rest.is_empty() or is_number(word) { break }
  }

  count
}

// Pairs off words that match, removes them from both lists, and returns the number of pairs.
fn remove_pairs(
  edit ours: List<Str>,
  edit theirs: List<Str>,
  matches: fn(Str, Str) -> Bool,
) -> Int {
  claim result >= 0
    and ours.size == old ours.size - result
    and theirs.size == old theirs.size - result

  size_before = theirs.size
  for at in reverse 0..theirs.size {
    partner = ours.find_where(word => matches(word, theirs[at])) else continue
    _ = ours.remove(partner)
    _ = theirs.remove(at)
  }

  size_before - theirs.size
}

fn is_same_word(a: Str, b: Str) -> Bool {
  a.get(0) == b.get(0) and (a == b or plurals.is_plural(a, b) or plurals.is_plural(b, a))
}

// Numbers are never similar, since "2024" and "2025" are different columns.
fn is_similar_word(a: Str, b: Str) -> Bool {
  if a.get(0) != b.get(0) or is_number(a) { return false }
  is_abbreviation(a, b) or is_abbreviation(b, a) or is_typo(a, b)
}

// An abbreviation is the start of the word, as in "desc", or some of its consonants, as in "qty".
fn is_abbreviation(short: Str, word: Str) -> Bool {
  if word.starts_with(short) { return short.char_count() >= shortest_prefix }
  if short.size < 2 or not short.is_ascii() { return false }

  var rest = word.bytes
  for at, letter in short.bytes {
    if at > 0 and "aeiou".bytes.has(letter) { return false }
    found = rest.find(letter) else return false
    rest = rest[found + 1..]
  }

  true
}

// Both ends have to be right, which keeps "employer" from passing for "employee".
fn is_typo(a: Str, b: Str) -> Bool {
  a.chars.first() == b.chars.first()
    and a.chars.last() == b.chars.last()
    and max(a.char_count(), b.char_count()) >= shortest_misspelled_word
    and is_one_edit_apart(a.char_list(), b.char_list())
}

// An edit adds, drops or changes a letter, or swaps two neighbors.
fn is_one_edit_apart(a: [Char], b: [Char]) -> Bool {
  var ours = a, theirs = b
  while not ours.is_empty() and ours.first() == theirs.first() {
    ours = ours[1..]
    theirs = theirs[1..]
  }

  while not ours.is_empty() and ours.last() == theirs.last() {
    ours = ours[..ours.size - 1]
    theirs = theirs[..theirs.size - 1]
  }

  max(ours.size, theirs.size) == 1 or (ours.size == 2 and ours.reversed() == theirs)
}

fn is_acronym(short: Phrase, long: Phrase) -> Bool {
  short.spelling == long.initials
    and short.spelling.char_count() >= shortest_prefix
    and not long.words.any(word => is_number(word))
}

fn is_number(word: Str) -> Bool { word.chars.first() is some(c) and unicode.is_digit(c) }
