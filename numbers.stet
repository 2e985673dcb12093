// Recognizes numbers as spreadsheets show them. The table's locale isn't known, so either a point
// or a comma may be the decimal mark.

import unicode

const digits = ascii_set("0123456789")

// A fraction of zeros is allowed, since some programs export 12 as "12.0".
pub fn is_integer(cell: Str) -> Bool {
  has_reading(unsigned(cell), fraction => fraction.bytes.all(digit => digit == '0'))
}

// This includes amounts of money, percentages and scientific notation.
pub fn is_number(cell: Str) -> Bool {
  // The sign may be on either side of the currency, as in "-$5" and "$-5".
  bare = unicode.trim_where(unsigned(cell), is_unit)
  amount = if unsigned(cell) == cell { unsigned(bare) } else { bare }

  lower = amount.lower_ascii()
  (mantissa, exponent) = lower.cut('e')
  if exponent is some(power) and power.to_int() is none { return false }
  has_reading(mantissa, _ => true)
}

pub fn is_digits(text: Str) -> Bool { not text.is_empty() and text.bytes.all(b => digits.has(b)) }

fn is_unit(c: Char) -> Bool {
  c == '%' or c.is_space() or unicode.category(c) is :currency_symbol
}

// Accountants write a negative amount in parentheses.
fn unsigned(text: Str) -> Str {
  if text.strip_prefix("(")?.strip_suffix(")") is some(inside) { return inside }
  text.strip_prefix("-") else text.strip_prefix("−") else text.trim_prefix("+")
}

// Returns whether the text is a number under some choice of decimal mark.
fn has_reading(text: Str, allows_fraction: fn(Str) -> Bool) -> Bool {
  if is_whole(text) { return true }
  mark = text.bytes.find_last_where(b => b == '.' or b == ',') else return false
  (whole, fraction) = (text[..mark], text[mark + 1..])
  (whole.is_empty() or is_whole(whole))
    and not whole.bytes.has(text[mark])
    and is_digits(fraction)
    and allows_fraction(fraction)
}

const group_separators: List<Text> = [",", ".", " ", "\u{a0}", "\u{202f}", "'", "’"]

fn is_whole(text: Str) -> Bool {
  is_digits(text) or group_separators.any(separator => is_grouped(text, separator))
}

// Groups of two are Indian, as in "12,34,567".
fn is_grouped(text: Str, separator: Str) -> Bool {
  if not text.contains(separator) or text.starts_with("0") { return false }
  groups = text.split_text(separator).list()
  groups.all(group => is_digits(group) and group.size <= 3)
    and groups[1..].all(group => group.size >= 2)
    and groups[groups.size - 1].size == 3
}
