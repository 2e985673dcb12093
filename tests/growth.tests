// Large inputs that are little work. They're sized so that work that grows much faster than the
// input runs past a test's time limit.

import columnmatch { Field, match_columns }

test "a few columns are matched to a large catalog of fields" {
  fields = List.filled_by(4_000, at => Field { name: "attribute_{at}" })
  matching = match_columns(fields, List.filled_by(20, at => "Attribute {at}"), [])
  expect matching.mapping.size == 20
}

test "a wide sheet with many empty rows is matched" {
  headings = List.filled_by(16_384, at => if at == 7 { copy "Email" } else { "" })
  rows = List.filled(1_000_000, List<Text>())
  expect match_columns([Field { name: "email", kind: :email }], headings, rows).mapping.size == 1
}

test "a wide sheet is matched to a long list of values" {
  field = Field { name: "sku", kind: :one_of(List.filled_by(100_000, at => "SKU-{at}")) }
  headings = List.filled_by(16_384, at => if at == 7 { copy "SKU" } else { "" })
  expect match_columns([field], headings, [List.filled(16_384, copy "sku-5")]).mapping.size == 1
}
