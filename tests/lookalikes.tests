// Columns whose headings only look like a field's name, alone or beside one that's named for it.

import columnmatch { Field, Kind, Match, Matching, Options, match_columns }
import ./helpers/fields { email, integer, match_headings, number, quantity }
import ./helpers/outcomes { outcome }

const order_date = Field { name: "order_date", kind: :date, is_required: true }
const order_headings: List<Text> = ["Order date", "Previous order date"]
const serial_rows: List<List<Text>> = [["46027", "2025-11-03"], ["46028", "2025-12-01"]]

// Expects the only field to be left open, with just these columns as its candidates.
fn expect_open(matching: Matching, columns: [Int]) {
  expect matching.mapping.is_empty() and matching.close_calls.size == 1
  expect matching.close_calls[0].candidates.map(each => each.column).sorted() == columns
}

test "a date field is left open if its named column holds serial numbers" {
  matching = if each(false, true) {
    match_columns([order_date], order_headings.reversed(), serial_rows.map(row => row.reversed()))
  } else {
    match_columns([order_date], order_headings, serial_rows)
  }

  expect_open(matching, [0, 1])
  expect matching.missing == ["order_date"]
}

test "a named column in a format that isn't recognized is offered beside the lookalike" {
  (field, named, lookalike) = each(
    (
      Field { name: "phone", aliases: ["telephone"], kind: :phone },
      ["Telephone", "555 0100 x12", "555 0101 x7"],
      ["Emergency phone", "555 010 0199", "555 010 0198"],
    ),
    (
      Field { name: "contract_date", kind: :date },
      ["Date of contract", "46027", "46028"],
      ["Contact date", "2026-01-05", "2026-01-06"],
    ),
    (
      Field { name: "price", kind: :number },
      ["Price", "USD 9.50", "USD 12.00"],
      ["Prize", "100", "250"],
    ),
    (
      email,
      ["Email", "Ann <ann@example.com>", "Bo <bo@example.com>"],
      ["Manager email", "cy@example.com", "di@example.com"],
    ),
  )

  lines: List<List<Text>> = List.filled_by(3, at => [copy named[at], copy lookalike[at]])
  expect_open(match_columns([field], lines[0], lines[1..]), [0, 1])
}

test "skipping the named column lets the lookalike be confident" {
  matching = match_columns([order_date], order_headings, serial_rows, [:skip_column(0)])
  expect matching.mapping.get("order_date") is some(Match { column: 1, is_pinned: false, .. })
  expect matching.close_calls.is_empty()
}

test "pinning the named column settles the field" {
  matching = match_columns([order_date], order_headings, serial_rows, [:pair("order_date", 0)])
  expect matching.mapping.get("order_date") is some(Match { column: 0, is_pinned: true, .. })
  expect matching.close_calls.is_empty()
}

test "a named column of dates beats the lookalike" {
  rows: List<List<Text>> = [["2026-01-05", "2025-11-03"], ["2026-01-06", "2025-12-01"]]
  matching = match_columns([order_date], order_headings, rows)
  expect matching.column_for("order_date") == 0 and matching.close_calls.is_empty()
}

test "a lookalike beats an unrelated heading" {
  rows: List<List<Text>> = [["a@b.co", "c@d.co"], ["e@f.co", "g@h.co"]]
  expect match_columns([email], ["Work email", "Referrer"], rows).column_for("email") == 0
}

test "a named column in which nothing fits is only a candidate" {
  expect_open(match_columns([email], ["Email"], [["yes"], ["no"]]), [0])
}

test "a lookalike heading is never a confident match" {
  (field, heading, cell) = each(
    (Field { name: "country" }, "County", "Kent"),
    (Field { name: "name" }, "Company name", "Acme"),
    (Field { name: "order_date", kind: :date }, "Ship date", "2026-01-05"),
    (Field { name: "billing_address_line" }, "Shipping address line", "1 High St"),
    (email, "Email opt-in", "yes"),
    (quantity, "ID", "17"),
    (Field { name: "amount", kind: :number }, "Tax amount", "3.50"),
    (Field { name: "order_id", kind: :integer }, "Parent order ID", "17"),
    (Field { name: "q2_1" }, "Q1.2", "Agree"),
    (Field { name: "active", kind: :boolean }, "Not active", "yes"),
  )

  expect match_columns([field], [heading], [[cell]]).mapping.is_empty()
}

test "a chance resemblance is only a close call for a column of numbers" {
  expect outcome(
    match_headings([number("price_with_vat")], ["Price without VAT", "Price incl. VAT"])
  ) == ["price_with_vat? 0 at 60"]

  (field, heading): (Field, Text) = each(
    (integer("order_id"), "Orders invoiced"),
    (number("dose_mg"), "Dose (mcg)"),
    (number("tax"), "TAXRATE"),
    (quantity, "Qty"),
    (Field { name: "active", kind: :boolean }, "Actv"),
  )

  expect outcome(match_headings([field], [heading])) == ["{field.name}? 0 at 60"]
}

test "an alias, a named column, an extra word and a date aren't held to the limit on numbers" {
  aliased = Field { ..quantity, aliases: ["qty"] }
  expect outcome(match_headings([aliased], ["Qty"])) == ["quantity=0 at 80"]
  expect outcome(match_columns([aliased], ["Quantity"], [["abc"]])) == ["quantity? 0 at 52"]
  expect outcome(match_headings([number("tax")], ["TAX RATE"])) == ["tax? 0 at 55"]
  expect outcome(match_headings([Field { name: "order_date", kind: :date }], ["Order Dt"]))
    == ["order_date=0 at 70"]
}

test "a lookalike for a number is confident if the empty score and the margin add up to under 60" {
  (options, expected): (Options, Text) = each(
    (Options { empty_score: 50, margin: 9 }, "quantity=0 at 60"),
    (Options { empty_score: 49, margin: 10 }, "quantity=0 at 60"),
    (Options { empty_score: 60, margin: 0 }, "quantity? 0 at 60"),
  )

  expect outcome(match_columns([quantity], ["Qty"], [["1"]], options: options)) == [expected]
}

// Each type with a cell that fits it. Few columns would fit these by chance.
const telling_kinds: List<(Kind, Text)> = [
  (:date, "2026-01-05"),
  (:email, "ann@example.com"),
  (:phone, "555 010 0199"),
  (:url, "example.com"),
  (:one_of(["red"]), "red"),
]

const other_kinds: List<(Kind, Text)> = [
  (:text, "Ann"),
  (:integer, "12"),
  (:number, "1.5"),
  (:boolean, "yes"),
]

// These are for a field named "main_contact_detail", with the alias "reach".
const named_headings: List<Text> = ["MAIN CONTACT DETAIL", "Details of the main contact", "Reach"]

const lookalike_headings: List<Text> = [
  "Main contract detail",
  "MCD",
  "Old main contact detail",
  "Detail",
  "Reach of our last big ad",
]

const row_count = 8

// A heading over cells of which so many fit, or over blanks if that's none.
data Sample { heading: Text, fitting: Int? }

fn columns_headed(headings: [Text]) -> List<Sample> {
  counts: List<Int?> = [none, 0, 1, 4, 5, 6, 7, row_count]
  headings.flat_map(heading => counts.map(fitting => Sample { heading, fitting }))
}

fn match_one(kind: Kind, cell: Text, columns: [Sample]) -> Matching {
  rows = List.filled_by(row_count, at => columns.map(column => match column.fitting {
    some(count) => if at < count { copy cell } else { copy "?" }
    none => copy ""
  }))

  field = Field { name: "main_contact_detail", aliases: ["reach"], kind }
  match_columns([field], columns.map(column => column.heading), rows)
}

fn Matching.winner(self) -> Int? { @column_for("main_contact_detail") }

test "whatever the type and the cells, a lookalike never beats the named column unasked" {
  (kind, cell) = each(telling_kinds + other_kinds)
  for named in columns_headed(named_headings) {
    is_named_weak = match_one(kind, cell, [named]).winner() is none
    for lookalike in columns_headed(lookalike_headings) {
      matching = match_one(kind, cell, [named, lookalike])
      expect matching.winner() != 1
      if is_named_weak and match_one(kind, cell, [lookalike]).winner() == 0 {
        expect_open(matching, [0, 1])
      }
    }
  }
}

test "a named column whose cells all fit a telling type beats every lookalike" {
  (kind, cell) = each(telling_kinds)
  named = Sample { heading: each(named_headings), fitting: row_count }
  expect match_one(kind, cell, [named] + columns_headed(lookalike_headings)).winner() == 0
}

test "a named column is never confident if none of its cells fits" {
  (kind, cell) = each((telling_kinds + other_kinds).filter(pair => pair.0 != :text))
  expect_open(match_one(kind, cell, [Sample { heading: each(named_headings), fitting: 0 }]), [0])
}

test "a lookalike whose cells all fit a telling type beats every unrelated heading" {
  (kind, cell) = each(telling_kinds)
  lookalike = Sample { heading: each(lookalike_headings), fitting: row_count }
  expect match_one(kind, cell, [lookalike] + columns_headed(["Referrer", ""])).winner() == 0
}
