// Fields for the tests to declare, and a match in which only the headings differ.

import columnmatch { Field, Kind, Matching, match_columns }

pub const email = Field { name: "email", kind: :email, is_required: true }
pub const first_name = Field { name: "first_name", aliases: ["given name"], is_required: true }
pub const last_name = Field { name: "last_name", aliases: ["surname"] }
pub const quantity = Field { name: "quantity", kind: :integer }

pub fn integer(name: Str) -> Field { Field { name, kind: :integer } }

pub fn number(name: Str) -> Field { Field { name, kind: :number } }

// Matches a table with one row, whose cells all fit the first field.
pub fn match_headings(fields: [Field], headings: [Text]) -> Matching {
  match_columns(fields, headings, [List.filled(headings.size, fitting_cell(fields[0].kind))])
}

table fitting_cell(kind: Kind) -> Text {
  :date  => "2026-01-05"
  :email => "ann@example.com"
  :phone => "555 010 0199"
  else   => "1"
}
