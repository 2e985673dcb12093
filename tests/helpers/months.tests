// The upload that the tests of a memory start from, and ways to change it for a later month.

import columnmatch {
  Field, Matching, MatchingWithMemory, Memory, Pin, match_columns, match_with_memory, remember,
}

pub data Column { heading: Text, cells: List<Text> }

pub data Month { fields: List<Field>, columns: List<Column> }

pub const addresses: List<Text> = ["ann@example.com", "bo@example.com"]

pub const january = Month {
  fields: [
    Field { name: "email", kind: :email, is_required: true },
    Field { name: "amount", kind: :number, is_required: true },
    Field { name: "phone", kind: :phone },
    Field { name: "city" },
  ],
  columns: [
    Column { heading: "Work E-mail", cells: addresses },
    Column { heading: "Home E-mail", cells: ["ann@example.org", "bo@example.org"] },
    Column { heading: "Amount (GBP)", cells: ["10.00", "20.00"] },
    Column { heading: "Emergency phone", cells: ["555 010 0199", "555 010 0198"] },
    Column { heading: "City", cells: ["Leeds", "York"] },
  ],
}

pub const january_pins: List<Pin> = [:pair("email", 0), :pair("amount", 2), :skip_field("phone")]

pub fn january_memory() -> Memory { january.remembered(january_pins) }

pub fn Month.headings(self) -> List<Text> { @columns.map(column => column.heading) }

// A column that's shorter than the others ends in blanks.
pub fn Month.rows(self) -> List<List<Text>> {
  row_count = @columns.map(column => column.cells.size).max() else 0
  List.filled_by(row_count, at => @columns.map(column => copy (column.cells.get(at) else "")))
}

pub fn Month.remembered(self, pins: [Pin], earlier: Memory = Memory()) -> Memory {
  remember(@fields, @headings(), @rows(), pins, earlier)
}

pub fn Month.matched(self, pins: [Pin] = []) -> Matching {
  match_columns(@fields, @headings(), @rows(), pins)
}

pub fn Month.matched_with(self, memory: Memory, pins: [Pin] = []) -> MatchingWithMemory {
  match_with_memory(@fields, @headings(), @rows(), memory, pins)
}

pub fn Month.adding(take self, heading: Str, cells: [Text]) -> Month {
  @columns.push(Column { heading, cells })
  self
}

pub fn Month.dropping(take self, column: Size) -> Month {
  _ = @columns.remove(column)
  self
}

pub fn Month.renaming(take self, column: Size, heading: Str) -> Month {
  @columns[column].heading = heading
  self
}

pub fn Month.refilling(take self, column: Size, cells: [Text]) -> Month {
  @columns[column].cells = cells
  self
}
