// The choices that a person has pinned.

import columnmatch { Match, Options, Pin, match_columns }
import ./helpers/fields { email, first_name, last_name, quantity }
import ./helpers/outcomes { outcome }

test "a pin settles a close call" {
  matching =
    match_columns([first_name, last_name], ["Name", "Surname"], [], [:pair("first_name", 0)])
  expect outcome(matching) == ["first_name=0 at 50 pinned", "last_name=1 at 75"]
  expect matching.missing.is_empty()
}

test "a pin holds against a perfect match, which isn't offered either" {
  matching = match_columns(
    [email, quantity],
    ["Email", "Quantity"],
    [["a@b.co", "3"]],
    [:pair("quantity", 0)],
    Options { margin: each(10, 100) },
  )

  expect matching.mapping.keys() == ["quantity"] and matching.column_for("quantity") == 0
  expect matching.missing == ["email"]
  expect matching.close_calls.all(call => call.candidates.all(each => each.column == 1))
}

test "skipping a column settles a tie" {
  matching = match_columns([last_name], ["Surname", "Surname"], [], [:skip_column(0)])
  expect matching.mapping.get("last_name") == Match { column: 1, score: 75 }
}

test "a skipped field stays empty, and is missing if it's required" {
  matching = match_columns([email], ["Email"], [], [:skip_field("email")])
  expect matching.mapping.is_empty() and matching.close_calls.is_empty()
  expect matching.missing == ["email"]
}

test "a pin may be repeated" {
  pins: List<Pin> = [:pair("email", 0), :pair("email", 0)]
  expect outcome(match_columns([email], ["A"], [], pins)) == ["email=0 at 25 pinned"]
}
