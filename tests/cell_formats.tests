// Cells that have to be recognized, or another column would take their field.

import columnmatch { Field, Kind, match_columns }
import ./helpers/outcomes { outcome }

test "a date's weekday or time doesn't hand its field to another column" {
  field = Field { name: "order_date", kind: :date }
  cell = each("Friday, January 5, 2024", "2024-01-05 09:30:00 EST", "1/5/24 9:30 a.m.")
  matching = match_columns([field], ["Order date", "Previous order date"], [[cell, "2023-12-01"]])
  expect outcome(matching) == ["order_date=0 at 100"]
}

test "a web address without its scheme doesn't hand its field to another column" {
  field = Field { name: "website", kind: :url }
  cell = each("example.com?ref=1", "example.com:8080/shop")
  matching = match_columns([field], ["Website", "Old website"], [[cell, "example.org"]])
  expect outcome(matching) == ["website=0 at 100"]
}

test "characters that a person can't tell from plain ones don't hand a field to another column" {
  (kind, cell, other) = each(
    (Kind.phone, "\u{202a}+1 555 010 0199\u{202c}", "555 010 0100"),
    (Kind.phone, "555\u{2011}010\u{2011}0199", "555 010 0100"),
    (Kind.date, "1/5/2024, 9:30:00\u{202f}AM", "2023-12-01"),
  )

  matching = match_columns([Field { name: "call", kind }], ["Call", "Last call"], [[cell, other]])
  expect outcome(matching) == ["call=0 at 100"]
}
