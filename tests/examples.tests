// Tables as customers send them, matched through the public interface.

import columnmatch {
  Candidate, CloseCall, Field, Kind, Match, Matching, Options, Pin, Problem, match_columns,
}
import ./helpers/fields { email, first_name, last_name, quantity }
import ./helpers/outcomes { outcome }

test "names and aliases are matched, an abbreviation is offered, and other columns are left alone" {
  matching = match_columns(
    [email, first_name, last_name, quantity],
    ["Qty", "SURNAME", "Comments", "E-mail Address", "Given Name"],
    [["3", "Lee", "rush", "ann@example.com", "Ann"], ["1,200", "Roy", "", "N/A", "Bo"]],
  )

  expect outcome(matching)
    == ["email=3 at 69", "first_name=4 at 75", "last_name=1 at 75", "quantity? 0 at 60"]
  expect matching.column_for("last_name") == 1
  expect matching.missing.is_empty()
}

test "two columns that suit a field about equally are a close call" {
  matching = match_columns([email], ["Second work email", "Home email"], [["a@b.co", "c@d.co"]])
  candidates: List<Candidate> = [
    Candidate { column: 1, score: 69, shortfall: 0 },
    Candidate { column: 0, score: 68, shortfall: 1 },
  ]

  expect matching.close_calls == [CloseCall { field: "email", suggestion: 1, candidates }]
  expect matching.column_for("email") is none
  expect matching.missing == ["email"]
}

test "two fields that want one column are both close calls, and it's suggested for one" {
  matching = match_columns([first_name, last_name], ["Name"], [["Ann Lee"]])
  expect outcome(matching) == ["first_name? 0 at 50", "last_name? 0 at 50"]
  expect matching.close_calls.filter_map(call => call.suggestion) == [0]
}

test "a repeated heading is a tie, even with no margin" {
  matching = match_columns([last_name], ["Surname", "Surname"], [], options: Options { margin: 0 })
  expect matching.mapping.is_empty() and matching.close_calls[0].candidates.size == 2
}

test "the cells decide between two columns with one heading" {
  expect outcome(match_columns([email], ["Email", "Email"], [["yes", "a@b.co"]]))
    == ["email=1 at 100"]
}

test "a column stops being a rival once it's clearly another field's" {
  headings: List<Text> = ["Email address", "Billing email"]
  rows: List<List<Text>> = [["a@b.co", "c@d.co"]]
  billing = Field { name: "billing_email", kind: :email }
  expect match_columns([email], headings, rows).mapping.is_empty()
  expect outcome(match_columns([email, billing], headings, rows))
    == ["email=0 at 69", "billing_email=1 at 100"]
}

test "cells alone only make a suggestion" {
  matching = match_columns([email], [each("Referrer", "")], [["ann@example.com"]])
  expect matching.mapping.is_empty() and matching.close_calls[0].suggestion == 0
}

test "the right heading over cells of which half don't fit only makes a suggestion" {
  matching = match_columns([email], ["Email"], [["ann@example.com"], ["yes"]])
  expect outcome(matching) == ["email? 0 at 60"]
}

test "a lookalike heading is never a confident match" {
  (field, heading, cell) = each(
    (Field { name: "country" }, "County", "Kent"),
    (Field { name: "name" }, "Company name", "Acme"),
    (Field { name: "order_date", kind: :date }, "Ship date", "2026-01-05"),
    (Field { name: "billing_address_line" }, "Shipping address line", "1 High St"),
    (email, "Email opt-in", "yes"),
    (quantity, "ID", "17"),
    (Field { name: "amount", kind: :number }, "Tax amount", "3.50"),
    (Field { name: "order_id", kind: :integer }, "Parent order ID", "17"),
    (Field { name: "q2_1" }, "Q1.2", "Agree"),
    (Field { name: "active", kind: :boolean }, "Not active", "yes"),
  )

  expect match_columns([field], [heading], [[cell]]).mapping.is_empty()
}

test "a date's weekday or time doesn't hand its field to another column" {
  field = Field { name: "order_date", kind: :date }
  cell = each("Friday, January 5, 2024", "2024-01-05 09:30:00 EST", "1/5/24 9:30 a.m.")
  matching = match_columns([field], ["Order date", "Previous order date"], [[cell, "2023-12-01"]])
  expect outcome(matching) == ["order_date=0 at 100"]
}

test "a web address without its scheme doesn't hand its field to another column" {
  field = Field { name: "website", kind: :url }
  cell = each("example.com?ref=1", "example.com:8080/shop")
  matching = match_columns([field], ["Website", "Old website"], [[cell, "example.org"]])
  expect outcome(matching) == ["website=0 at 100"]
}

test "characters that a person can't tell from plain ones don't hand a field to another column" {
  (kind, cell, other) = each(
    (Kind.phone, "\u{202a}+1 555 010 0199\u{202c}", "555 010 0100"),
    (Kind.phone, "555\u{2011}010\u{2011}0199", "555 010 0100"),
    (Kind.date, "1/5/2024, 9:30:00\u{202f}AM", "2023-12-01"),
  )

  matching = match_columns([Field { name: "call", kind }], ["Call", "Last call"], [[cell, other]])
  expect outcome(matching) == ["call=0 at 100"]
}

test "a heading whose numbers have traded places isn't the field" {
  field = Field { name: "child_2_phone_1", kind: :phone }
  expect match_columns([field], ["Child 1 phone 2"], [["555 010 0199"]]).mapping.is_empty()
  expect match_columns([Field { name: "row_2_col_1" }], ["Row 1 col 2"], []).mapping.is_empty()
}

test "a rate isn't matched to its inverse, or offered for it" {
  (name, heading) = each(
    ("usd_to_eur", "EUR to USD"),
    ("units_per_case", "Cases per unit"),
    ("net_debt_to_total_assets", "Total assets to net debt"),
  )

  matching = match_columns([Field { name, kind: :number }], [heading], [["1.08"], ["1.09"]])
  expect matching.mapping.is_empty() and matching.close_calls.is_empty()
}

test "a rate and its inverse each get their own column" {
  fields = [
    Field { name: "usd_to_eur", kind: :number },
    Field { name: "eur_to_usd", kind: :number },
  ]
  rows: List<List<Text>> = [["1.08", "0.93"], ["1.09", "0.92"]]
  matching = match_columns(fields, ["EUR to USD", "USD to EUR"], rows)
  expect outcome(matching) == ["usd_to_eur=1 at 80", "eur_to_usd=0 at 80"]
}

test "any other change of order is harmless" {
  (field, heading, first, second) = each(
    (Field { name: "ship_to_city" }, "City (ship to)", "Leeds", "York"),
    (Field { name: "usd_to_eur_rate", kind: :number }, "Rate, USD to EUR", "0.93", "0.92"),
    (Field { name: "birth_date", kind: :date }, "Date of birth", "1990-01-02", "1985-12-31"),
  )

  expect match_columns([field], [heading], [[first], [second]]).column_for(field.name) == 0
}

test "a heading with the opposite comparison isn't the field" {
  field = Field { name: "seniors", aliases: ["Age ≥ 65"], kind: :integer }
  expect match_columns([field], ["Age ≤ 65"], [["120"]]).mapping.is_empty()
}

test "an apostrophe keeps two numbers apart" {
  fields = [Field { name: "q1_24" }, Field { name: "q124" }]
  expect outcome(match_columns(fields, ["Q1'24"], [])) == ["q1_24=0 at 75"]
}

test "a name in capitals with no spaces is matched" {
  (name, heading) = each(("order_no", "ORDERNO"), ("num_items", "NUMITEMS"), ("noshow", "No-show"))
  expect match_columns([Field { name }], [heading], []).column_for(name) == 0
}

test "only required fields are missing" {
  matching = match_columns([email, last_name, first_name], ["Colour"], [["red"]])
  expect matching.missing == ["email", "first_name"] and matching.close_calls.is_empty()
}

test "there may be no rows, no columns or no fields" {
  expect outcome(match_columns([email], ["Email"], [])) == ["email=0 at 75"]
  expect match_columns([email], [], [["a@b.co"]]).missing == ["email"]
  expect match_columns([], ["Email"], []).mapping.is_empty()
}

test "by default a column has to beat 50, and 10 points behind is nearly as well" {
  expect Options {} == Options { empty_score: 50, margin: 10 }
}

test "a lower empty score lets cells alone decide" {
  options = Options { empty_score: 35 }
  expect outcome(match_columns([email], [""], [["a@b.co"]], options: options)) == ["email=0 at 50"]
}

test "two fields can't share a name" {
  expect match_columns([email, last_name, email], [], []) fails :duplicate_field("email")
}

test "a pin settles a close call" {
  matching =
    match_columns([first_name, last_name], ["Name", "Surname"], [], [:pair("first_name", 0)])
  expect outcome(matching) == ["first_name=0 at 50 pinned", "last_name=1 at 75"]
  expect matching.missing.is_empty()
}

test "a pin holds against a perfect match, which isn't offered either" {
  matching = match_columns(
    [email, quantity],
    ["Email", "Quantity"],
    [["a@b.co", "3"]],
    [:pair("quantity", 0)],
    Options { margin: each(10, 100) },
  )

  expect matching.mapping.keys() == ["quantity"] and matching.column_for("quantity") == 0
  expect matching.missing == ["email"]
  expect matching.close_calls.all(call => call.candidates.all(each => each.column == 1))
}

test "skipping a column settles a tie" {
  matching = match_columns([last_name], ["Surname", "Surname"], [], [:skip_column(0)])
  expect matching.mapping.get("last_name") == Match { column: 1, score: 75 }
}

test "a skipped field stays empty, and is missing if it's required" {
  matching = match_columns([email], ["Email"], [], [:skip_field("email")])
  expect matching.mapping.is_empty() and matching.close_calls.is_empty()
  expect matching.missing == ["email"]
}

test "a pin may be repeated" {
  pins: List<Pin> = [:pair("email", 0), :pair("email", 0)]
  expect outcome(match_columns([email], ["A"], [], pins)) == ["email=0 at 25 pinned"]
}

test "pins that contradict each other are refused" {
  first = Pin.pair("email", 0)
  second: Pin = each(:pair("email", 1), :pair("quantity", 0), :skip_field("email"), :skip_column(0))
  expect match_columns([email, quantity], ["A", "B"], [], [first, second]) fails :conflicting_pins(
    _, _,
  )
}

test "a pin on a field or a column that isn't there is refused" {
  expect match_columns([email], ["A"], [], [:pair("Email", 0)]) fails :unknown_field("Email")
  expect match_columns([email], ["A"], [], [:skip_field("fax")]) fails :unknown_field("fax")
  expect match_columns([email], ["A"], [], [:pair("email", 1)]) fails :unknown_column(1)
  expect match_columns([email], ["A"], [], [:skip_column(-1)]) fails :unknown_column(-1)
}

test "a refusal says which pins conflict" {
  problem = Problem.conflicting_pins(:pair("email", 0), :skip_column(0))
  expect "{problem}" == `the pins pair("email", 0) and skip_column(0) can't both be kept`
}

test "a refusal names the field or the column that's wrong" {
  expect "{Problem.duplicate_field("email")}" == `two fields are named "email"`
  expect "{Problem.unknown_field("fax")}" == `a pin names the field "fax", which isn't declared`
  expect "{Problem.unknown_column(7)}" == "a pin names column 7, which the table doesn't have"
}
