// Splits a heading or a field's name into words, in a form that ignores how it was styled.

import text_search
import unicode

type Class = upper | lower | digit | mark | symbol | separator | invisible

const sign_spellings: List<(Text, Text)> = [
  ("<=", "≤"),
  ("≦", "≤"),
  ("⩽", "≤"),
  (">=", "≥"),
  ("≧", "≥"),
  ("⩾", "≥"),
  ("!=", "≠"),
  ("<>", "≠"),
]

// Returns the words in lower case and without accents. A word ends at a space or punctuation, where
// camelCase starts another, and where letters meet digits.
pub fn split(text: Str) -> List<Text> {
  normal = with_single_signs(unicode.nfkc(with_numbers_apart(text)))
  chars = normal.char_list().filter(c => class_of(c) is not :invisible)
  classes = chars.map(class_of)

  var words = List<Text>()
  for at, c in chars {
    if classes[at] is :separator { continue }
    if starts_word(classes, at) { words.push("") }
    words[words.size - 1].push_char(c)
  }

  words.map(word => text_search.fold(word)).filter(word => not word.is_empty())
}

// Puts a space at each end of a number. Otherwise "Q1'24" would become "Q124" as it lost its
// apostrophe, and "10²" would become "102".
fn with_numbers_apart(text: Str) -> Text {
  var spaced = "", is_in_number = false
  for c in text.chars {
    if unicode.is_default_ignorable(c) { continue }
    if unicode.is_digit(c) != is_in_number { spaced.push(' ') }
    is_in_number = unicode.is_digit(c)
    spaced.push_char(c)
  }

  spaced
}

// Writes each comparison in one way, and as one character.
fn with_single_signs(text: Str) -> Text {
  var written = copy text
  for (spelling, sign) in sign_spellings { written = written.replace(spelling, sign) }
  written
}

fn class_of(c: Char) -> Class {
  if unicode.is_default_ignorable(c) or c is '\'' | '’' { return :invisible }

  // These symbols and the currencies tell columns apart, as in "Discount %" and "Discount $".
  if c is '%' | '#' | '&' | '+' | '<' | '>' | '≤' | '≥' | '≠' { return :symbol }
  match unicode.category(c) {
    :uppercase_letter | :titlecase_letter => :upper
    :lowercase_letter | :modifier_letter | :other_letter => :lower
    :decimal_number | :letter_number | :other_number => :digit
    :nonspacing_mark | :spacing_mark | :enclosing_mark => :mark
    :currency_symbol => :symbol
    else => :separator
  }
}

fn starts_word(classes: [Class], at: Size) -> Bool {
  require at < classes.size

  previous = classes.get(at - 1) else return true
  is_boundary(previous, classes[at], classes.get(at + 1) == :lower)
}

table is_boundary(previous: Class, current: Class, is_lower_next: Bool) -> Bool {
  :separator or :symbol | _       | _    => true
  _                     | :symbol | _    => true
  :digit                | :digit  | _    => false
  :digit                | _       | _    => true
  _                     | :digit  | _    => true
  :lower                | :upper  | _    => true
  :upper                | :upper  | true => true  // As in "VATNumber".
  _                     | _       | _    => false
}

pub table spelled_out(word: Str) -> Text {
  "#" or "no" or "nr" or "num" => "number"
  "%" or "pct"                 => "percent"
  "&"                          => "and"
  else                         => word
}
