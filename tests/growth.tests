// Large inputs that are little work. They're sized so that work that grows much faster than the
// input runs past a test's time limit.

import columnmatch { Field, Memory, Pin, match_columns, match_with_memory, remember }

test "a few columns are matched to a large catalog of fields" {
  fields = List.filled_by(4_000, at => Field { name: "attribute_{at}" })
  matching = match_columns(fields, List.filled_by(20, at => "Attribute {at}"), [])
  expect matching.mapping.size == 20
}

test "a wide sheet with many empty rows is matched" {
  headings = List.filled_by(16_384, at => if at == 7 { copy "Email" } else { "" })
  rows = List.filled(1_000_000, List<Text>())
  expect match_columns([Field { name: "email", kind: :email }], headings, rows).mapping.size == 1
}

test "a wide sheet is matched to a long list of values" {
  field = Field { name: "sku", kind: :one_of(List.filled_by(100_000, at => "SKU-{at}")) }
  headings = List.filled_by(16_384, at => if at == 7 { copy "SKU" } else { "" })
  expect match_columns([field], headings, [List.filled(16_384, copy "sku-5")]).mapping.size == 1
}

test "a heading that's full of \"to\" is compared with a rate" {
  headings: List<Text> = ["USD to EUR to ".repeat(25_000), "USD to EUR"]
  matching = match_columns([Field { name: "usd_to_eur", kind: :number }], headings, [])
  expect matching.column_for("usd_to_eur") == 1
}

test "a heading that's full of possible plurals is compared with a name" {
  headings: List<Text> = [each("ss ", "s", "yes(s) ").repeat(50_000) + "sizes", "Sizes"]
  expect match_columns([Field { name: "s_size" }, Field { name: "size" }], headings, [])
      .column_for("size")
    == 1
}

data Sizes { fields: Size = 2, aliases: Size = 2, columns: Size = 2, heading_words: Size = 2 }

// Each name has to be compared with each heading. No other two sizes should multiply, so here all
// the rest are large at once.
test "only the names and the headings multiply the work" {
  many = 100_000
  sizes =
    each(Sizes { fields: 20_000, aliases: 20_000 }, Sizes { columns: many, heading_words: many })

  // The other fields tie for the dates, so none of them can be set aside.
  var fields = List.filled_by(sizes.fields, at => Field { name: "date {at}", kind: :date })
  fields[0] = Field {
    name: "sku",
    aliases: List.filled_by(sizes.aliases, at => "item {at}"),
    kind: :one_of(List.filled_by(many, at => "SKU-{at}")),
    exclusions: List.filled_by(sizes.aliases, at => "old item {at}"),
  }

  var headings = List.filled(sizes.columns, copy "")
  headings[0] = "SKU"
  headings[1] = "note 1 ".repeat(sizes.heading_words / 2)

  var rows: List<List<Text>> = List.filled(many, ["sku-5"])
  rows[0] = ["1,".repeat(many)] + List.filled(sizes.columns - 1, copy "2024-01-05")

  matching = match_columns(fields, headings, rows)
  expect matching.mapping.keys() == ["sku"] and matching.close_calls.size == sizes.fields - 1
}

test "a large memory is made, saved and used on a sheet with many empty rows" {
  fields = List.filled_by(300, at => Field { name: "field {at}", kind: :number })
  headings = List.filled_by(1_000, at => "Column {at}")
  rows = List.filled(1_000_000, List<Text>()) + [List.filled(1_000, copy "12")]
  pins = List.filled_by(1_000, at => if at < 300 {
    Pin.pair("field {at}", at)
  } else {
    Pin.skip_column(at)
  })

  memory = Memory.from_text(remember(fields, headings, rows, pins).to_text())
  result = match_with_memory(fields, headings.reversed(), rows, memory)
  expect result.remembered.size == 300 and result.set_aside.is_empty()
}
