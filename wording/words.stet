// Splits a heading or a field's name into words, in a form that ignores how it was styled.

import text_search
import unicode
import ./plurals

type Class = upper | lower | digit | mark | symbol | separator | apostrophe

const sign_spellings: List<(Text, Text)> = [
  ("<=", "≤"),
  ("≦", "≤"),
  ("⩽", "≤"),
  (">=", "≥"),
  ("≧", "≥"),
  ("⩾", "≥"),
  ("!=", "≠"),
  ("<>", "≠"),
]

// An ending is a plural's "s" or "es" that's set off from its word, as in "Email(s)".
pub data Word { text: Text, is_ending: Bool }

// A word as it was typed, with the spaces and punctuation on each side of it.
type Piece { before: Text, text: Text = "", after: Text = "" }

// Returns the words in lower case and without accents. A word ends at a space or punctuation, where
// camelCase starts another, and where letters meet digits.
pub fn split(text: Str) -> List<Word> {
  // Normalizing would turn "´" into a space, but it's often typed for an apostrophe.
  pieces = pieces_of(with_single_signs(unicode.nfkc(with_numbers_apart(text.replace("´", "`")))))

  var words = List<Word>()
  for at, piece in pieces {
    folded = text_search.fold(piece.text)
    if folded.is_empty() { continue }
    is_ending = pieces.get(at - 1) is some(stem) and is_ending_of(stem, piece)
    words.push(Word { text: folded, is_ending })
  }

  words
}

fn pieces_of(text: Str) -> List<Piece> {
  chars = text.char_list().filter(c => not unicode.is_default_ignorable(c))
  classes = chars.map(class_of)

  var pieces = List<Piece>(), previous = Class.separator, gap = ""
  for at, c in chars {
    class = classes[at]
    if class is :separator | :apostrophe {
      gap.push_char(c)
      if edit pieces.last() is some(piece) { piece.after.push_char(c) }
    } else {
      next = classes[at + 1..].first_where(each => each is not :apostrophe)
      if is_boundary(previous, class, next == :lower) { pieces.push(Piece { before: gap }) }
      if edit pieces.last() is some(piece) {
        piece.text.push_char(c)
        piece.after.clear()
      }

      gap.clear()
    }

    if class is not :apostrophe { previous = class }
  }

  pieces
}

// Any other "s" or "es" is a word, such as the size in "Qty (S)" or the country in "Sales ES".
fn is_ending_of(stem: Piece, piece: Piece) -> Bool {
  if not plurals.is_ending(piece.text, stem.text) { return false }

  // The point is an abbreviation's own, as in "No.(s)".
  match piece.before.trim_prefix(".") {
    "(" => piece.after.starts_with(")")
    "[" => piece.after.starts_with("]")
    "\{" => piece.after.starts_with("}")
    "'" | "’" | "ʼ" | "‘" | "`" => true
    "" => stem.text is "#" | "%" or (piece.text == "s" and ends_abbreviation(stem))
    else => false
  }
}

// Its point doesn't end the word, as in "No.s" and "I.D.s".
fn ends_abbreviation(piece: Piece) -> Bool {
  piece.text.equals_no_case_ascii("no")
    or (piece.before == "." and piece.text.size == 1 and piece.text.bytes[0] is 'A'..='Z')
}

// Puts a space at each end of a number. Otherwise "Q1'24" would become "Q124" as it lost its
// apostrophe, and "10²" would become "102".
fn with_numbers_apart(text: Str) -> Text {
  var spaced = "", is_in_number = false
  for c in text.chars {
    if unicode.is_default_ignorable(c) { continue }
    if unicode.is_digit(c) != is_in_number { spaced.push(' ') }
    is_in_number = unicode.is_digit(c)
    spaced.push_char(c)
  }

  spaced
}

// Writes each comparison in one way, and as one character.
fn with_single_signs(text: Str) -> Text {
  var written = copy text
  for (spelling, sign) in sign_spellings {
    if written.contains(spelling) { written = written.replace(spelling, sign) }
  }

  written
}

fn class_of(c: Char) -> Class {
  if c is '\'' | '’' | 'ʼ' { return :apostrophe }

  // These symbols and the currencies tell columns apart, as in "Discount %" and "Discount $".
  if c is '%' | '#' | '&' | '+' | '<' | '>' | '≤' | '≥' | '≠' { return :symbol }
  match unicode.category(c) {
    :uppercase_letter | :titlecase_letter => :upper
    :lowercase_letter | :modifier_letter | :other_letter => :lower
    :decimal_number | :letter_number | :other_number => :digit
    :nonspacing_mark | :spacing_mark | :enclosing_mark => :mark
    :currency_symbol => :symbol
    else => :separator
  }
}

table is_boundary(previous: Class, current: Class, is_lower_next: Bool) -> Bool {
  :separator or :symbol | _       | _    => true
  _                     | :symbol | _    => true
  :digit                | :digit  | _    => false
  :digit                | _       | _    => true
  _                     | :digit  | _    => true
  :lower                | :upper  | _    => true
  :upper                | :upper  | true => true  // As in "VATNumber".
  _                     | _       | _    => false
}

pub table spelled_out(word: Str) -> Text {
  "#" or "no" or "nr" or "num" => "number"
  "nos" or "nrs" or "nums"     => "numbers"
  "%" or "pct"                 => "percent"
  "pcts"                       => "percents"
  "&"                          => "and"
  else                         => word
}

// The word is written in digits. A word never mixes those with letters, so its first one tells.
pub fn is_numeral(word: Str) -> Bool { word.chars.first() is some(c) and unicode.is_digit(c) }

// Takes a word that has been spelled out.
pub fn says_number(word: Str) -> Bool { word is "number" | "numbers" }
