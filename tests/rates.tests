// Headings with "to" or "per", where the order of the words can matter.

import columnmatch { Field, match_columns }
import ./helpers/outcomes { outcome }

test "a rate isn't matched to its inverse, or offered for it" {
  (name, heading) = each(
    ("usd_to_eur", "EUR to USD"),
    ("units_per_case", "Cases per unit"),
    ("net_debt_to_total_assets", "Total assets to net debt"),
  )

  matching = match_columns([Field { name, kind: :number }], [heading], [["1.08"], ["1.09"]])
  expect matching.mapping.is_empty() and matching.close_calls.is_empty()
}

test "a rate and its inverse each get their own column" {
  fields = [
    Field { name: "usd_to_eur", kind: :number },
    Field { name: "eur_to_usd", kind: :number },
  ]
  rows: List<List<Text>> = [["1.08", "0.93"], ["1.09", "0.92"]]
  matching = match_columns(fields, ["EUR to USD", "USD to EUR"], rows)
  expect outcome(matching) == ["usd_to_eur=1 at 80", "eur_to_usd=0 at 80"]
}

test "any other change of order is harmless" {
  (field, heading, first, second) = each(
    (Field { name: "ship_to_city" }, "City (ship to)", "Leeds", "York"),
    (Field { name: "usd_to_eur_rate", kind: :number }, "Rate, USD to EUR", "0.93", "0.92"),
    (Field { name: "birth_date", kind: :date }, "Date of birth", "1990-01-02", "1985-12-31"),
  )

  expect match_columns([field], [heading], [[first], [second]]).column_for(field.name) == 0
}
