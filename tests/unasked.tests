// Columns that a field mustn't take without asking, beside those that it should.

import columnmatch { Field, Kind, match_columns }

fn integer(name: Str) -> Field { Field { name, kind: :integer } }

fn number(name: Str) -> Field { Field { name, kind: :number } }

table fitting_cell(kind: Kind) -> Text {
  :date  => "2026-01-05"
  :email => "ann@example.com"
  :phone => "555 010 0199"
  else   => "1"
}

// Lists each match, and then each close call. Every cell is `cell`, or else fits the first field.
fn outcome(fields: [Field], headings: [Text], cell: Text? = none) -> List<Text> {
  row = List.filled(headings.size, cell else fitting_cell(fields[0].kind))
  matching = match_columns(fields, headings, [row])
  settled = matching.mapping.map((field, found) => {
    "{field} has {headings[found.column]} at {found.score}"
  })

  settled + matching.close_calls.map(call => {
    offers = call.candidates.map(each => "{headings[each.column]} at {each.score}")
    "{call.field}? {offers.sorted().join(", ")}"
  })
}

test "a chance resemblance is only a close call for a column of numbers" {
  expect outcome([number("price_with_vat")], ["Price without VAT", "Price incl. VAT"])
    == ["price_with_vat? Price without VAT at 60"]

  (field, heading): (Field, Text) = each(
    (integer("order_id"), "Orders invoiced"),
    (number("dose_mg"), "Dose (mcg)"),
    (number("tax"), "TAXRATE"),
    (integer("quantity"), "Qty"),
    (Field { name: "active", kind: :boolean }, "Actv"),
  )

  expect outcome([field], [heading]) == ["{field.name}? {heading} at 60"]
}

test "an alias, a named column, an extra word and a date aren't held to the limit on numbers" {
  quantity = Field { ..integer("quantity"), aliases: ["qty"] }
  expect outcome([quantity], ["Qty"]) == ["quantity has Qty at 80"]
  expect outcome([quantity], ["Quantity"], "abc") == ["quantity? Quantity at 52"]
  expect outcome([number("tax")], ["TAX RATE"]) == ["tax? TAX RATE at 55"]
  expect outcome([Field { name: "order_date", kind: :date }], ["Order Dt"])
    == ["order_date has Order Dt at 70"]
}

test "a size or a country isn't a plural" {
  expect outcome([integer("qty")], ["Qty S", "Qty M", "Qty L"])
    == ["qty? Qty L at 55, Qty M at 55, Qty S at 55"]
  expect outcome([integer("qty")], ["Qty (S)", "Qty (M)", "Qty (L)"])
    == ["qty? Qty (L) at 55, Qty (M) at 55, Qty (S) at 55"]
  expect outcome([number("sales")], ["Sales ES", "Sales FR", "Sales DE"])
    == ["sales? Sales DE at 55, Sales ES at 55, Sales FR at 55"]
}

test "excluding the total doesn't exclude a size" {
  fields = ["qty_s", "qty_m"].map(name => Field { ..integer(name), exclusions: ["qty"] })
  expect outcome(fields, ["Qty S", "Qty M", "Qty"])
    == ["qty_s has Qty S at 80", "qty_m has Qty M at 80"]
}

test "an \"s\" in a word, or in brackets straight after it, is a plural" {
  (field, heading, score): (Field, Text, Int) = each(
    (Field { name: "email", kind: :email }, "Email(s)", 95),
    (Field { name: "address" }, "Address(es)", 70),
    (Field { name: "sku" }, "SKUs", 70),
    (Field { name: "customer_name" }, "Customer's name", 70),
    (number("us_sales"), "Sales U.S.", 75),
  )

  expect outcome([field], [heading]) == ["{field.name} has {heading} at {score}"]
}

test "a count is only a close call for an identifier, and an identifier for a count" {
  (name, heading): (Text, Text) = each(
    ("order_number", "Number of orders"),
    ("order_number", "No. of orders"),
    ("order_number", "# of orders"),
    ("number_of_rooms", "Room No"),
  )

  expect outcome([integer(name)], [heading]) == ["{name}? {heading} at 60"]
}

test "excluding a count doesn't exclude the identifier" {
  field = Field { ..integer("order_number"), exclusions: ["number of orders"] }
  expect outcome([field], ["Number of orders", "Order number"])
    == ["order_number has Order number at 80"]
}

test "a count and an identifier each get their own column" {
  fields = [integer("room_number"), integer("number_of_rooms")]
  expect outcome(fields, ["Room number", "Number of rooms"])
    == ["room_number has Room number at 80", "number_of_rooms has Number of rooms at 80"]
  expect outcome([integer("num_orders")], ["Number of orders"])
    == ["num_orders has Number of orders at 75"]
}

test "numbers that come before their words don't swap two fields" {
  rates = [number("adult_1_child_2"), number("adult_2_child_1")]
  expect outcome(rates, ["1 Adult 2 Child", "2 Adult 1 Child"])
    == ["adult_1_child_2 has 1 Adult 2 Child at 75", "adult_2_child_1 has 2 Adult 1 Child at 75"]

  phones = ["parent_1_phone_2", "parent_2_phone_1"].map(name => Field { name, kind: :phone })
  expect outcome(phones, ["1st Parent 2nd Phone", "2nd Parent 1st Phone"]) == [
    "parent_1_phone_2 has 1st Parent 2nd Phone at 69",
    "parent_2_phone_1 has 2nd Parent 1st Phone at 69",
  ]

  expect outcome([number("bed_2_bath_1")], ["2 Bed 1 Bath"])
    == ["bed_2_bath_1 has 2 Bed 1 Bath at 75"]
  expect outcome([number("bed_2_bath_1")], ["1 Bed 2 Bath"]) == []
}

test "after a year or a word, numbers go with the word before them" {
  (name, heading): (Text, Text) =
    each(("sales_2024_q1", "2024 Q1 Sales"), ("q1_2024", "2024 Q1"), ("row_2_col_1", "Col 1 row 2"))

  expect outcome([number(name)], [heading]) == ["{name} has {heading} at 75"]
  expect outcome([number("row_2_col_1")], ["Row 1 col 2"]) == []
}

test "a heading that differs from an exclusion in both punctuation and plurals is excluded" {
  email = Field { name: "email", kind: :email, exclusions: ["manager email"] }
  heading: Text =
    each("Manager E-mail(s)", "Manager Email(s)", "Manager E-mails", "Managerʼs email")
  expect outcome([email], [heading]) == []

  dob = Field { name: "dob", kind: :date, exclusions: ["spouse dob"] }
  expect outcome([dob], ["Spouse's D.O.B."]) == []
}

test "a heading that differs from a name in both punctuation and plurals is named for it" {
  expect outcome([Field { name: "email", kind: :email }], ["E-mail(s)", "Work email"])
    == ["email has E-mail(s) at 95"]
  expect outcome([Field { name: "vat_number" }], ["V.A.T. Numbers"])
    == ["vat_number has V.A.T. Numbers at 70"]
  expect outcome([integer("order_no")], ["Order Nos"]) == ["order_no has Order Nos at 75"]
}
