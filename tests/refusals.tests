// Fields and pins that a call refuses, and what it says about them.

import columnmatch { Pin, Problem, match_columns }
import ./helpers/fields { email, last_name, quantity }

test "two fields can't share a name" {
  expect match_columns([email, last_name, email], [], []) fails :duplicate_field("email")
}

test "pins that contradict each other are refused" {
  first = Pin.pair("email", 0)
  second: Pin = each(:pair("email", 1), :pair("quantity", 0), :skip_field("email"), :skip_column(0))
  expect match_columns([email, quantity], ["A", "B"], [], [first, second]) fails :conflicting_pins(
    _, _,
  )
}

test "a pin on a field or a column that isn't there is refused" {
  expect match_columns([email], ["A"], [], [:pair("Email", 0)]) fails :unknown_field("Email")
  expect match_columns([email], ["A"], [], [:skip_field("fax")]) fails :unknown_field("fax")
  expect match_columns([email], ["A"], [], [:pair("email", 1)]) fails :unknown_column(1)
  expect match_columns([email], ["A"], [], [:skip_column(-1)]) fails :unknown_column(-1)
}

test "a refusal says which pins conflict" {
  problem = Problem.conflicting_pins(:pair("email", 0), :skip_column(0))
  expect "{problem}" == `the pins pair("email", 0) and skip_column(0) can't both be kept`
}

test "a refusal names the field or the column that's wrong" {
  expect "{Problem.duplicate_field("email")}" == `two fields are named "email"`
  expect "{Problem.unknown_field("fax")}" == `a pin names the field "fax", which isn't declared`
  expect "{Problem.unknown_column(7)}" == "a pin names column 7, which the table doesn't have"
}
