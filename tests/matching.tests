// What a match returns: its mapping, its close calls and its missing fields.

import columnmatch { Candidate, CloseCall, Field, Options, match_columns }
import ./helpers/fields { email, first_name, last_name, quantity }
import ./helpers/outcomes { outcome }

test "names and aliases are matched, an abbreviation is offered, and other columns are left alone" {
  matching = match_columns(
    [email, first_name, last_name, quantity],
    ["Qty", "SURNAME", "Comments", "E-mail Address", "Given Name"],
    [["3", "Lee", "rush", "ann@example.com", "Ann"], ["1,200", "Roy", "", "N/A", "Bo"]],
  )

  expect outcome(matching)
    == ["email=3 at 69", "first_name=4 at 75", "last_name=1 at 75", "quantity? 0 at 60"]
  expect matching.column_for("last_name") == 1
  expect matching.missing.is_empty()
}

test "two columns that suit a field about equally are a close call" {
  matching = match_columns([email], ["Second work email", "Home email"], [["a@b.co", "c@d.co"]])
  candidates: List<Candidate> = [
    Candidate { column: 1, score: 69, shortfall: 0 },
    Candidate { column: 0, score: 68, shortfall: 1 },
  ]

  expect matching.close_calls == [CloseCall { field: "email", suggestion: 1, candidates }]
  expect matching.column_for("email") is none
  expect matching.missing == ["email"]
}

test "two fields that want one column are both close calls, and it's suggested for one" {
  matching = match_columns([first_name, last_name], ["Name"], [["Ann Lee"]])
  expect outcome(matching) == ["first_name? 0 at 50", "last_name? 0 at 50"]
  expect matching.close_calls.filter_map(call => call.suggestion) == [0]
}

test "a repeated heading is a tie, even with no margin" {
  matching = match_columns([last_name], ["Surname", "Surname"], [], options: Options { margin: 0 })
  expect matching.mapping.is_empty() and matching.close_calls[0].candidates.size == 2
}

test "the cells decide between two columns with one heading" {
  expect outcome(match_columns([email], ["Email", "Email"], [["yes", "a@b.co"]]))
    == ["email=1 at 100"]
}

test "a column stops being a rival once it's clearly another field's" {
  headings: List<Text> = ["Email address", "Billing email"]
  rows: List<List<Text>> = [["a@b.co", "c@d.co"]]
  billing = Field { name: "billing_email", kind: :email }
  expect match_columns([email], headings, rows).mapping.is_empty()
  expect outcome(match_columns([email, billing], headings, rows))
    == ["email=0 at 69", "billing_email=1 at 100"]
}

test "cells alone only make a suggestion" {
  matching = match_columns([email], [each("Referrer", "")], [["ann@example.com"]])
  expect matching.mapping.is_empty() and matching.close_calls[0].suggestion == 0
}

test "the right heading over cells of which half don't fit only makes a suggestion" {
  matching = match_columns([email], ["Email"], [["ann@example.com"], ["yes"]])
  expect outcome(matching) == ["email? 0 at 60"]
}

test "only a blank column is confident for an empty list of values" {
  plan = Field { name: "plan", kind: :one_of([]) }
  expect outcome(match_columns([plan], ["Plan"], [["free"]])) == ["plan? 0 at 60"]
  expect outcome(match_columns([plan], ["Plan"], [["N/A"]])) == ["plan=0 at 75"]
}

test "only required fields are missing" {
  matching = match_columns([email, last_name, first_name], ["Colour"], [["red"]])
  expect matching.missing == ["email", "first_name"] and matching.close_calls.is_empty()
}

test "there may be no rows, no columns or no fields" {
  expect outcome(match_columns([email], ["Email"], [])) == ["email=0 at 75"]
  expect match_columns([email], [], [["a@b.co"]]).missing == ["email"]
  expect match_columns([], ["Email"], []).mapping.is_empty()
}

test "by default a column has to beat 50, and 10 points behind is nearly as well" {
  expect Options {} == Options { empty_score: 50, margin: 10 }
}

test "a lower empty score lets cells alone decide" {
  options = Options { empty_score: 35 }
  expect outcome(match_columns([email], [""], [["a@b.co"]], options: options)) == ["email=0 at 50"]
}
