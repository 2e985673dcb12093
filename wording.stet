// Scores how much a heading reads like a field's name or alias.

import unicode
import ./wording/letters { Letters }
import ./wording/likeness { Pairs }
import ./wording/numerals
import ./wording/plurals
import ./wording/sides
import ./wording/words { is_numeral }

pub type Points = Int where 0 <= it <= 50

// The bands are far enough apart that, with the default margin, a heading that says the same thing
// beats one that only resembles it. Extra words stay low enough that a column of numbers or
// booleans can't make them confident, since "Tax amount" isn't the amount.
const same_spelling = 50
pub const same_words = 45
pub const similar_words = 32
const least_extra_words = 17
const most_extra_words = 30
const most_disagreement = 10

// What a pair of words adds to the overlap of two phrases, in percent of a word.
const same_word_weight = 100
const similar_word_weight = 80

// How many neighbors may be read as one word, as "zip code" is. "D.O.B." takes more.
const usual_parts = 2
const any_parts = Size.max_items()

const fillers: List<Text> = ["of", "the"]

// A heading or a name, prepared once so that it can be compared many times.
pub type Phrase {
  words: List<Text>,
  spelling: Text,

  // The spelling with nothing spelled out, since "ORDERNO" doesn't show that "no" is a word.
  typed_spelling: Text,
  initials: Text,

  // For comparing phrases whose words are in the same order.
  letters: Letters,

  // Phrases with the same words in any order have the same key. Most others don't.
  anagram_key: List<u8>,

  // The words with each run of numbers made into one, as in "Q1.2", or none if there's no run.
  dotted: List<Text>?,
  numbering: Numbering,
}

// "Number of orders" is a count, and "Order number" is an identifier.
type Numbering = count | identifier | neither

pub fn Phrase.new(text: Str) -> Phrase {
  typed = words.split(text)
  stems = typed.filter(word => not word.is_ending).map(word => word.text)
  all = stems.map(word => words.spelled_out(word))
  kept = all.filter(word => not fillers.has(word))
  Phrase {
    dotted: with_runs_joined(kept),
    numbering: numbering_of(all),
    anagram_key: plurals.fixed_letters(kept.join("")).sorted(),
    words: kept,
    spelling: run_together(typed.map(word => words.spelled_out(word.text))),
    typed_spelling: run_together(typed.map(word => word.text)),
    letters: Letters(run_together(stems, " ")),
    initials: all.map(word => copy unicode.first_graphemes(word, 1)).join(""),
  }
}

// Keeps "E-mail" and "Email" the same, but "Q1.1" and "Q11" apart.
fn run_together(all: [Text], joint: Str = "") -> Text {
  var joined = ""
  for at, word in all {
    if at > 0 and is_numeral(all[at - 1]) and is_numeral(word) { joined.add(".") }
    if at > 0 { joined.add(joint) }
    joined.add(word)
  }

  joined
}

fn numbering_of(all: [Text]) -> Numbering {
  for at, word in all {
    if words.says_number(word) and all.get(at + 1) == "of" { return :count }
  }

  last = all.last() else return :neither
  if last.ends_with("number") or last.ends_with("numbers") { :identifier } else { :neither }
}

fn with_runs_joined(all: [Text]) -> List<Text>? {
  var joined = List<Text>()
  for word in all {
    if is_numeral(word) and edit joined.last() is some(previous) and is_numeral(previous) {
      previous.add(".{word}")
    } else {
      joined.push(word)
    }
  }

  if joined.size < all.size { joined } else { none }
}

// Tries the bands from the highest down. There are three ways to have the same words, and each
// catches headings that the other two miss.
pub fn points(heading: Phrase, name: Phrase) -> Points {
  claim result >= same_words or result <= similar_words

  if heading.spelling.is_empty() or name.spelling.is_empty() { return 0 }
  if heading.spelling == name.spelling { return same_spelling }
  if heading.typed_spelling == name.typed_spelling { return same_spelling }

  // The words are in the same order, but may break anywhere, as in "MANAGERSEMAIL".
  if letters.are_same(heading.letters, name.letters) { return same_words }

  // The words are in any order, and one may be in many pieces, as in "D.O.B. of spouse".
  if are_same_in_any_order(heading, name) { return same_words }

  if is_acronym(heading, name) or is_acronym(name, heading) { return similar_words }

  // This gives the lower bands. It also finds the same words in the rare case that the way above
  // misses, by joining three neighbors that were meant as two words.
  points_joining(heading, name, usual_parts)
}

// The points are those of a heading that has the name's words, however it's spelled.
pub fn says_the_same(found: Points) -> Bool { found >= same_words }

// The keys only save time. A lower score doesn't count here, or `dob` would have a word in common
// with "Spouse's D.O.B.".
fn are_same_in_any_order(heading: Phrase, name: Phrase) -> Bool {
  heading.anagram_key == name.anagram_key and points_joining(heading, name, any_parts) == same_words
}

// Compares word with word, in any order, after joining up to so many neighbors into one.
fn points_joining(heading: Phrase, name: Phrase, most_parts: Size) -> Points {
  claim result >= same_words or result <= similar_words

  ours = compared_words(heading, name, most_parts)
  theirs = compared_words(name, heading, most_parts)
  found = word_points(ours, theirs)
  if found >= most_disagreement
      and (numerals.is_renumbered(ours, theirs) or sides.is_inverted(ours, theirs)) {
    return most_disagreement - 1
  }

  min(found, most_points(heading.numbering, name.numbering))
}

table most_points(heading: Numbering, name: Numbering) -> Points {
  :count      | :identifier => similar_words
  :identifier | :count      => similar_words
  _           | _           => same_words
}

// Words may come in any order, but "Q1.2" isn't "Q2.1". A run on just one side may be chance, as in
// "Q1 2024" and "2024 Q1".
fn compared_words(phrase: Phrase, other: Phrase, most_parts: Size) -> List<Str> {
  if phrase.dotted is some(ours) and other.dotted is some(theirs) {
    compounded(ours, theirs, most_parts)
  } else {
    compounded(phrase.words, other.words, most_parts)
  }
}

fn word_points(take ours: List<Str>, take theirs: List<Str>) -> Points {
  claim result >= same_words or result <= similar_words

  word_count = ours.size + theirs.size
  Pairs { same, similar } = likeness.pair_off(edit ours, edit theirs, word => word, (_, _) => {})
  if same + similar == 0 { return 0 }
  if ours.is_empty() and theirs.is_empty() {
    return if similar == 0 { same_words } else { similar_words }
  }

  // "Work email" says more than "email" does, but it contradicts "home email".
  overlap = 2 * (same * same_word_weight + similar * similar_word_weight) / word_count
  if ours.is_empty() or theirs.is_empty() {
    least_extra_words + (most_extra_words - least_extra_words) * overlap / 100
  } else {
    most_disagreement * overlap / 100
  }
}

// Wherever the other phrase writes some neighbors as one word, as in "zip code", uses that word.
fn compounded(ours: [Text], theirs: [Text], most_parts: Size) -> List<Str> {
  var joined = List<Str>(), at = 0
  while at < ours.size {
    decreases ours.size - at

    run = ours[at..].first_items(most_parts)
    var longest = ours[at][..], count = 1
    for word in theirs {
      if word.size <= ours[at].size or word.get(0) != ours[at].get(0) { continue }
      parts = parts_of(word, run)
      if parts > count { (longest, count) = (word, parts) }
    }

    joined.push(longest)
    at += count
  }

  joined
}

// How many of the run's first words make up the word, or 0 if they don't. Each has to supply some
// of it, or "Qty S" would be a plural of "qty".
fn parts_of(word: Str, run: [Text]) -> Size {
  claim result <= run.size

  var rest = word, count: Size = 0
  for at, part in run {
    if at > 0 and likeness.is_same_word(word, run[..at + 1].join("")) { count = at + 1 }
    rest = rest.strip_prefix(part) else break
    if rest.is_empty() or is_numeral(word) { break }
  }

  count
}

fn is_acronym(short: Phrase, long: Phrase) -> Bool {
  short.spelling == long.initials
    and short.spelling.char_count() >= likeness.shortest_prefix
    and not long.words.any(word => is_numeral(word))
}
