// Recognizes dates as spreadsheets show them. The table's locale isn't known, so a date counts if
// it exists with the day and the month in either order.

import time
import unicode
import ./numbers { is_digits }

const separators = ascii_set(" -/.,")
const gaps = ascii_set(" ,")
const clock_characters = ascii_set("0123456789:,+- ")
const ordinal_endings: List<Text> = ["st", "nd", "rd", "th"]
const time_words: List<Text> = ["am", "pm", "z", "utc", "gmt"]
const longest_zone = 5

const weekdays: List<Text> = [
  "monday", "tuesday", "wednesday", "thursday", "friday", "saturday", "sunday",
]

// A weekday may come before the date, and a time of day after it.
pub fn is_date(cell: Str) -> Bool {
  lower = (without_time(cell) else return false).lower_ascii()
  date = without_weekday(lower.trim_suffix(" at")).trim_chars(gaps)
  if date.size == 8 and is_digits(date) {
    // Without this test, many serial numbers would pass for dates.
    is_recent = date[..2] is "19" | "20"
    return is_recent and exists(date[..4], date[4..6], date[6..])
  }

  [a, b, c] = date.split_in(separators).filter(part => not part.is_empty()) else return false
  (a.size == 4 and exists(a, b, c)) or exists(c, b, a) or exists(c, a, b)
}

fn without_weekday(text: Str) -> Str {
  (word, rest) = unicode.split_prefix_where(text, c => c is 'a'..='z')
  is_weekday = word.size >= 3 and weekdays.any(name => name.starts_with(word))
  if is_weekday { rest.trim_prefix(".") } else { text }
}

// Returns none if the text has a colon that isn't part of a time at its end.
fn without_time(text: Str) -> Str? {
  colon = text.find(':') else return text
  gap = try text.bytes[..colon].find_last_where(b => b is ' ' | 't' | 'T')
  if is_time(text[gap + 1..]) { text[..gap] } else { none }
}

fn is_time(text: Str) -> Bool {
  (hour, after_hour) = text.cut(':')
  rest = after_hour else return false
  minute = rest.first_bytes(2)
  undotted = rest.trim_suffix("Z").replace(".", "")
  words = undotted.split_in(clock_characters)
  hour.parse_digits(10) is some(h)
    and h < 24
    and minute.size == 2
    and minute.parse_digits(10) is some(m)
    and m < 60
    and words.all(word => word.is_empty() or is_time_word(word))
}

// There are too many zones to list, so their capitals are what tells them from a remark.
fn is_time_word(word: Str) -> Bool {
  time_words.any(known => word.equals_no_case_ascii(known))
    or (word.size <= longest_zone and word.bytes.all(b => b is 'A'..='Z'))
}

fn exists(year: Str, month: Str, day: Str) -> Bool {
  year_number(year) is some(y)
    and month_number(month) is some(m)
    and day_number(day) is some(d)
    and time.Date.of(y, m, d) is not none
}

fn year_number(text: Str) -> Int? {
  if not is_digits(text) { return none }
  match text.size {
    2 => 2000 + try text.to_int()
    4 => text.to_int()
    else => none
  }
}

fn month_number(text: Str) -> Int? {
  if text.size < 3 { return short_number(text) }
  1 + try time.month_names.find_where(name => name.lower_ascii().starts_with(text))
}

fn day_number(text: Str) -> Int? {
  short_number(ordinal_endings.filter_map(ending => text.strip_suffix(ending)).first() else text)
}

fn short_number(text: Str) -> Int? {
  if text.size <= 2 and is_digits(text) { text.to_int() } else { none }
}
