// Columns that a field mustn't take without asking, beside those that it should.

import columnmatch { Field, Kind, match_columns }

fn integer(name: Str) -> Field { Field { name, kind: :integer } }

fn number(name: Str) -> Field { Field { name, kind: :number } }

table fitting_cell(kind: Kind) -> Text {
  :date  => "2026-01-05"
  :email => "ann@example.com"
  :phone => "555 010 0199"
  else   => "1"
}

// Lists each match, and then each close call. Every cell is `cell`, or else fits the first field.
fn outcome(fields: [Field], headings: [Text], cell: Text? = none) -> List<Text> {
  row = List.filled(headings.size, cell else fitting_cell(fields[0].kind))
  matching = match_columns(fields, headings, [row])
  settled = matching.mapping.map((field, found) => {
    "{field} has {headings[found.column]} at {found.score}"
  })

  settled + matching.close_calls.map(call => {
    offers = call.candidates.map(each => "{headings[each.column]} at {each.score}")
    "{call.field}? {offers.sorted().join(", ")}"
  })
}

test "a chance resemblance is only a close call for a column of numbers" {
  expect outcome([number("price_with_vat")], ["Price without VAT", "Price incl. VAT"])
    == ["price_with_vat? Price without VAT at 60"]

  (field, heading): (Field, Text) = each(
    (integer("order_id"), "Orders invoiced"),
    (number("dose_mg"), "Dose (mcg)"),
    (number("tax"), "TAXRATE"),
    (integer("quantity"), "Qty"),
    (Field { name: "active", kind: :boolean }, "Actv"),
  )

  expect outcome([field], [heading]) == ["{field.name}? {heading} at 60"]
}

test "an alias, a named column, an extra word and a date aren't held to the limit on numbers" {
  quantity = Field { ..integer("quantity"), aliases: ["qty"] }
  expect outcome([quantity], ["Qty"]) == ["quantity has Qty at 80"]
  expect outcome([quantity], ["Quantity"], "abc") == ["quantity? Quantity at 52"]
  expect outcome([number("tax")], ["TAX RATE"]) == ["tax? TAX RATE at 55"]
  expect outcome([Field { name: "order_date", kind: :date }], ["Order Dt"])
    == ["order_date has Order Dt at 70"]
}
