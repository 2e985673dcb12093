// Scores how well a column's sample cells fit a field's type.

import text_search
import unicode
import ./dates
import ./numbers

// The type of a field's values. `one_of` lists them, and ignores their case and accents.
pub type Kind = text | integer | number | boolean | date | email | phone | url | one_of(List<Text>)

pub type Points = Int where 0 <= it <= 50

// What a column gets when its cells say nothing either way.
const no_evidence = 25

// What it gets when half of them fit.
const half_fit = 10

// What it gets when all of them fit. That says more for a type that few columns would fit by
// chance.
pub table full_fit(kind: Kind) -> Points {
  :text                           => no_evidence
  :integer or :number or :boolean => 30
  :date or :email or :phone or :url or :one_of(_) => 50
}

const placeholders: List<Text> = ["", "-", "n/a", "#n/a", "null"]
const booleans: List<Text> = ["true", "false", "yes", "no", "t", "f", "y", "n", "1", "0", "x"]

// A column's cells that hold something, made plain. A row may be too short to have one. Only claims
// use this, but it isn't a spec function, since they pass its answer to ordinary code.
pub fn samples(rows: [List<Text>], column: Size) -> List<Text> {
  rows.filter_map(row => sample_of(try row.get(column)))
}

// Goes row by row, so that the cells that a short row lacks cost nothing.
pub fn samples_by_column(rows: [List<Text>], column_count: Size) -> List<List<Text>> {
  claim result.size == column_count
  claim every column, found in result { found == samples(rows, column) }

  var columns = List.filled(column_count, List<Text>())
  for done, row in rows {
    invariant columns.size == column_count
    invariant every column, found in columns { found == samples(rows[..done], column) }

    for at, cell in row.first_items(column_count) {
      invariant columns.size == column_count
      invariant every column, found in columns {
        found == samples(rows[..if column < at { done + 1 } else { done }], column)
      }

      if sample_of(cell) is some(sample) { columns[at].push(sample) }
    }
  }

  columns
}

fn sample_of(cell: Str) -> Text? {
  claim if cell == "" { result is none }

  sample = plain(cell)
  if is_among(sample, placeholders) { none } else { sample }
}

// Returns the cell trimmed, with ordinary spaces and dashes, and without what can't be seen.
fn plain(cell: Str) -> Text {
  if cell.is_ascii() { return unicode.trim(cell) }

  var typed = ""
  for c in cell.chars {
    invariant typed.size + _rest.size <= cell.size

    if unicode.category(c) is :space_separator {
      typed.push(' ')
    } else if c is '\u{2010}'..='\u{2015}' | '−' {
      typed.push('-')
    } else if not unicode.is_default_ignorable(c) {
      typed.push_char(c)
    }
  }

  unicode.trim(typed)
}

// A short row's absent cells are blank.
pub spec fn cell_at(row: [Text], column: Int) -> Text { row.get(column) else "" }

pub proof fn same_cells_give_same_samples(
  rows: [List<Text>],
  column: Size,
  others: [List<Text>],
  other_column: Size,
) {
  require rows.size == others.size
  require every at, row in rows { cell_at(row, column) == cell_at(others[at], other_column) }
  decreases rows.size
  claim samples(rows, column) == samples(others, other_column)

  if rows.size > 0 {
    last = rows.size - 1
    same_cells_give_same_samples(rows[..last], column, others[..last], other_column)
  }
}

// A type, prepared once so that it can judge many columns.
pub type Judge {
  kind: Kind,

  // The values of a `one_of`, in the form that's compared.
  keys: Set<Text>,
}

pub fn Judge.new(kind: Kind) -> Judge {
  :one_of(values) = kind else return Judge { kind, keys: Set() }
  Judge { kind, keys: Set.of(values.map(value => text_search.fold(plain(value)))) }
}

// The points don't tell these apart, since one fitting cell among many earns none.
pub type Fit = no_cells | none_fit | some_fit

pub data Verdict { points: Points, fit: Fit }

pub fn Judge.verdict(self, cells: [Text]) -> Verdict {
  claim result.points <= full_fit(@kind)

  if cells.is_empty() { return Verdict { points: no_evidence, fit: :no_cells } }
  fitting = @count_fitting(cells)
  Verdict {
    points: points_for_share(@kind, 100 * fitting / cells.size),
    fit: if fitting == 0 { :none_fit } else { :some_fit },
  }
}

// The points rise slowly up to a half, since a column that mostly doesn't fit is probably another.
fn points_for_share(kind: Kind, percent: Int) -> Points {
  require 0 <= percent <= 100
  claim result <= full_fit(kind)

  if percent <= 50 { return half_fit * percent / 50 }
  half_fit + (full_fit(kind) - half_fit) * (percent - 50) / 50
}

fn Judge.count_fitting(self, cells: [Text]) -> Size {
  match @kind {
    :text => cells.size
    :integer => cells.count(cell => numbers.is_integer(cell))
    :number => cells.count(cell => numbers.is_number(cell))
    :boolean => cells.count(cell => is_among(cell, booleans))
    :date => cells.count(cell => dates.is_date(cell))
    :email => cells.count(cell => is_email(cell))
    :phone => cells.count(cell => is_phone(cell))
    :url => cells.count(cell => is_url(cell))
    :one_of(_) => cells.count(cell => @keys.has(text_search.fold(cell)))
  }
}

fn is_among(cell: Str, spellings: [Text]) -> Bool {
  spellings.any(spelling => cell.equals_no_case_ascii(spelling))
}

fn is_email(cell: Str) -> Bool {
  (user, rest) = cell.cut('@')
  domain = rest else return false
  not user.is_empty() and not user.chars.any(c => c.is_space() or c == ':') and is_domain(domain)
}

// The scheme may be left out, as in "example.com/shop".
fn is_url(cell: Str) -> Bool {
  if cell.chars.any(c => c.is_space()) { return false }
  lower = cell.lower_ascii()
  if (lower.strip_prefix("https://") else lower.strip_prefix("http://")) is some(rest) {
    return not rest.is_empty()
  }

  authority = unicode.split_prefix_where(lower, c => c is not '/' | '?' | '#').0
  (domain, port_number) = authority.cut(':')
  is_domain(domain) and port_number.map(digits => numbers.is_digits(digits)) != false
}

fn is_domain(text: Str) -> Bool {
  ending = text.cut_last('.').1 else return false
  ending.size >= 2
    and ending.chars.first() is some(first)
    and unicode.is_letter(first)
    and text.split('.').all(label => not label.is_empty())
    and text.chars.all(c => c is '.' | '-' or unicode.is_letter(c) or c.is_digit() or is_mark(c))
}

// Some scripts write their vowels with these.
fn is_mark(c: Char) -> Bool { unicode.category(c) is :nonspacing_mark | :spacing_mark }

// A whole number has 7 digits in a local call, and at most 15 by the international standard.
fn is_phone(cell: Str) -> Bool {
  number = cell.trim_prefix("+")
  7 <= number.bytes.count(b => b.is_digit()) <= 15
    and number.chars.all(
      c => c.is_digit() or c.is_space() or c is '-' | '.' | '(' | ')' | '/' | '+'
    )
    and not number.starts_with("-")
    and number.count(".") != 1  // That would be a decimal.
    and not dates.is_date(cell)
}
