// Finds which word each number in a phrase belongs to, and notices when two phrases disagree.

import unicode
import ./likeness
import ./words { is_numeral }

// A word and the number that belongs to it, as in "Row #1" or "2 Bed".
type Numbered { word: Text, number: Text }

// Some word has a different number on each side, as in "Row 1 col 2" and "Row 2 col 1".
pub fn is_renumbered(heading: [Str], name: [Str]) -> Bool {
  if not (name.any(is_numeral) and heading.any(is_numeral)) { return false }
  (ours, theirs) = (numbered_words(heading), numbered_words(name))
  only_theirs = without_shared(theirs, ours)
  without_shared(ours, theirs).any(a => only_theirs.any(b => likeness.is_alike(a.word, b.word)))
}

fn numbered_words(all: [Str]) -> List<Numbered> {
  kept = all.filter(word => not words.says_number(word))
  cardinal = without_ordinal_endings(kept)

  // Backward, "1 Adult 2 Child" has each number after its word.
  ordered = if do_numbers_lead(cardinal) { cardinal.reversed() } else { kept }
  var numbered = List<Numbered>()
  for at, word in ordered {
    if not is_numeral(word) and ordered.get(at + 1) is some(number) and is_numeral(number) {
      numbered.push(Numbered { word, number })
    }
  }

  numbered
}

// A larger number is likely a year, as in "2024 Q1 Sales".
fn do_numbers_lead(all: [Str]) -> Bool {
  all.first() is some(first)
    and is_below_100(first)
    and all.last() is some(last)
    and not is_numeral(last)
}

// The digits may be in any script. A run such as "1.5" goes by its first number.
fn is_below_100(word: Str) -> Bool {
  digits = word.cut('.').0.chars.filter_map(c => unicode.digit_value(c))
  is_numeral(word) and digits.first_items(max(digits.size - 2, 0)).all(digit => digit == 0)
}

fn without_ordinal_endings(all: [Str]) -> List<Str> {
  var kept = List<Str>()
  for at, word in all {
    if all.get(at - 1) is some(number) and is_numeral(number) and word == ordinal_ending(number) {
      continue
    }

    kept.push(word)
  }

  kept
}

fn ordinal_ending(number: Str) -> Str {
  if number.last_bytes(2) is "11" | "12" | "13" { return "th" }
  match number.last_bytes(1) {
    "1" => "st"
    "2" => "nd"
    "3" => "rd"
    else => "th"
  }
}

fn without_shared(ours: [Numbered], theirs: [Numbered]) -> List<Numbered> {
  ours.filter(a => not theirs.any(b => a.number == b.number and likeness.is_alike(a.word, b.word)))
}
