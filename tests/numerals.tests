// Numbers in headings, and the words and signs that they belong to.

import columnmatch { Field, match_columns }
import ./helpers/fields { integer, match_headings, number }
import ./helpers/outcomes { outcome }

test "a heading whose numbers have traded places isn't the field" {
  field = Field { name: "child_2_phone_1", kind: :phone }
  expect match_columns([field], ["Child 1 phone 2"], [["555 010 0199"]]).mapping.is_empty()
  expect match_columns([Field { name: "row_2_col_1" }], ["Row 1 col 2"], []).mapping.is_empty()
}

test "numbers that come before their words don't swap two fields" {
  rates = [number("adult_1_child_2"), number("adult_2_child_1")]
  expect outcome(match_headings(rates, ["1 Adult 2 Child", "2 Adult 1 Child"]))
    == ["adult_1_child_2=0 at 75", "adult_2_child_1=1 at 75"]

  phones = ["parent_1_phone_2", "parent_2_phone_1"].map(name => Field { name, kind: :phone })
  expect outcome(match_headings(phones, ["1st Parent 2nd Phone", "2nd Parent 1st Phone"]))
    == ["parent_1_phone_2=0 at 69", "parent_2_phone_1=1 at 69"]

  expect outcome(match_headings([number("bed_2_bath_1")], ["2 Bed 1 Bath"]))
    == ["bed_2_bath_1=0 at 75"]
  expect outcome(match_headings([number("bed_2_bath_1")], ["1 Bed 2 Bath"])) == []
}

test "after a year or a word, numbers go with the word before them" {
  (name, heading): (Text, Text) =
    each(("sales_2024_q1", "2024 Q1 Sales"), ("q1_2024", "2024 Q1"), ("row_2_col_1", "Col 1 row 2"))

  expect outcome(match_headings([number(name)], [heading])) == ["{name}=0 at 75"]
  expect outcome(match_headings([number("row_2_col_1")], ["Row 1 col 2"])) == []
}

test "an apostrophe keeps two numbers apart" {
  fields = [Field { name: "q1_24" }, Field { name: "q124" }]
  expect outcome(match_columns(fields, ["Q1'24"], [])) == ["q1_24=0 at 75"]
}

test "a heading with the opposite comparison isn't the field" {
  field = Field { name: "seniors", aliases: ["Age ≥ 65"], kind: :integer }
  expect match_columns([field], ["Age ≤ 65"], [["120"]]).mapping.is_empty()
}

test "words between numbers can hide a column, unless an alias spells its heading" {
  days = number("days_31_to_60")
  expect outcome(match_headings([days], ["31 to 60 Days"])) == []
  expect outcome(match_headings([integer("prints_8x10")], ["8x10 Prints"])) == []
  expect outcome(match_headings([integer("age_18_to_24")], ["18 to 24 Age"])) == []

  aliased = Field { ..days, aliases: ["31 to 60 days"] }
  expect outcome(match_headings([aliased], ["31 to 60 Days"])) == ["days_31_to_60=0 at 80"]
  expect outcome(match_headings([number("days_31_60")], ["31-60 Days"])) == ["days_31_60=0 at 75"]
}

test "a decimal without its leading zero is read as a whole number" {
  expect outcome(match_headings([integer("qty_5_mg")], ["Qty .5 mg"])) == ["qty_5_mg=0 at 80"]
}
