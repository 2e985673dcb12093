// Columns that a field mustn't take without asking, beside those that it should.

import columnmatch { Field, match_columns }
import ./helpers/fields { integer, match_headings, number }
import ./helpers/outcomes { outcome }

test "a chance resemblance is only a close call for a column of numbers" {
  expect outcome(
    match_headings([number("price_with_vat")], ["Price without VAT", "Price incl. VAT"])
  ) == ["price_with_vat? 0 at 60"]

  (field, heading): (Field, Text) = each(
    (integer("order_id"), "Orders invoiced"),
    (number("dose_mg"), "Dose (mcg)"),
    (number("tax"), "TAXRATE"),
    (integer("quantity"), "Qty"),
    (Field { name: "active", kind: :boolean }, "Actv"),
  )

  expect outcome(match_headings([field], [heading])) == ["{field.name}? 0 at 60"]
}

test "an alias, a named column, an extra word and a date aren't held to the limit on numbers" {
  quantity = Field { ..integer("quantity"), aliases: ["qty"] }
  expect outcome(match_headings([quantity], ["Qty"])) == ["quantity=0 at 80"]
  expect outcome(match_columns([quantity], ["Quantity"], [["abc"]])) == ["quantity? 0 at 52"]
  expect outcome(match_headings([number("tax")], ["TAX RATE"])) == ["tax? 0 at 55"]
  expect outcome(match_headings([Field { name: "order_date", kind: :date }], ["Order Dt"]))
    == ["order_date=0 at 70"]
}

test "a size or a country isn't a plural" {
  expect outcome(match_headings([integer("qty")], ["Qty S", "Qty M", "Qty L"]))
    == ["qty? 0 at 55, 1 at 55, 2 at 55"]
  expect outcome(match_headings([integer("qty")], ["Qty (S)", "Qty (M)", "Qty (L)"]))
    == ["qty? 0 at 55, 1 at 55, 2 at 55"]
  expect outcome(match_headings([number("sales")], ["Sales ES", "Sales FR", "Sales DE"]))
    == ["sales? 0 at 55, 1 at 55, 2 at 55"]
}

test "excluding the total doesn't exclude a size" {
  fields = ["qty_s", "qty_m"].map(name => Field { ..integer(name), exclusions: ["qty"] })
  expect outcome(match_headings(fields, ["Qty S", "Qty M", "Qty"]))
    == ["qty_s=0 at 80", "qty_m=1 at 80"]
}

test "an \"s\" in a word, or in brackets straight after it, is a plural" {
  (field, heading, score): (Field, Text, Int) = each(
    (Field { name: "email", kind: :email }, "Email(s)", 95),
    (Field { name: "address" }, "Address(es)", 70),
    (Field { name: "sku" }, "SKUs", 70),
    (Field { name: "customer_name" }, "Customer's name", 70),
    (number("us_sales"), "Sales U.S.", 75),
  )

  expect outcome(match_headings([field], [heading])) == ["{field.name}=0 at {score}"]
}

test "a count is only a close call for an identifier, and an identifier for a count" {
  (name, heading): (Text, Text) = each(
    ("order_number", "Number of orders"),
    ("order_number", "No. of orders"),
    ("order_number", "# of orders"),
    ("number_of_rooms", "Room No"),
  )

  expect outcome(match_headings([integer(name)], [heading])) == ["{name}? 0 at 60"]
}

test "excluding a count doesn't exclude the identifier" {
  field = Field { ..integer("order_number"), exclusions: ["number of orders"] }
  expect outcome(match_headings([field], ["Number of orders", "Order number"]))
    == ["order_number=1 at 80"]
}

test "a count and an identifier each get their own column" {
  fields = [integer("room_number"), integer("number_of_rooms")]
  expect outcome(match_headings(fields, ["Room number", "Number of rooms"]))
    == ["room_number=0 at 80", "number_of_rooms=1 at 80"]
  expect outcome(match_headings([integer("num_orders")], ["Number of orders"]))
    == ["num_orders=0 at 75"]
}

test "numbers that come before their words don't swap two fields" {
  rates = [number("adult_1_child_2"), number("adult_2_child_1")]
  expect outcome(match_headings(rates, ["1 Adult 2 Child", "2 Adult 1 Child"]))
    == ["adult_1_child_2=0 at 75", "adult_2_child_1=1 at 75"]

  phones = ["parent_1_phone_2", "parent_2_phone_1"].map(name => Field { name, kind: :phone })
  expect outcome(match_headings(phones, ["1st Parent 2nd Phone", "2nd Parent 1st Phone"]))
    == ["parent_1_phone_2=0 at 69", "parent_2_phone_1=1 at 69"]

  expect outcome(match_headings([number("bed_2_bath_1")], ["2 Bed 1 Bath"]))
    == ["bed_2_bath_1=0 at 75"]
  expect outcome(match_headings([number("bed_2_bath_1")], ["1 Bed 2 Bath"])) == []
}

test "after a year or a word, numbers go with the word before them" {
  (name, heading): (Text, Text) =
    each(("sales_2024_q1", "2024 Q1 Sales"), ("q1_2024", "2024 Q1"), ("row_2_col_1", "Col 1 row 2"))

  expect outcome(match_headings([number(name)], [heading])) == ["{name}=0 at 75"]
  expect outcome(match_headings([number("row_2_col_1")], ["Row 1 col 2"])) == []
}

test "a heading that differs from an exclusion in both punctuation and plurals is excluded" {
  email = Field { name: "email", kind: :email, exclusions: ["manager email"] }
  heading: Text =
    each("Manager E-mail(s)", "Manager Email(s)", "Manager E-mails", "Managerʼs email")
  expect outcome(match_headings([email], [heading])) == []

  dob = Field { name: "dob", kind: :date, exclusions: ["spouse dob"] }
  expect outcome(match_headings([dob], ["Spouse's D.O.B."])) == []
}

test "a heading that differs from a name in both punctuation and plurals is named for it" {
  expect outcome(
    match_headings([Field { name: "email", kind: :email }], ["E-mail(s)", "Work email"])
  ) == ["email=0 at 95"]
  expect outcome(match_headings([Field { name: "vat_number" }], ["V.A.T. Numbers"]))
    == ["vat_number=0 at 70"]
  expect outcome(match_headings([integer("order_no")], ["Order Nos"])) == ["order_no=0 at 75"]
}
