// Times the matching of large tables. Each heading shares words with many fields, which is the slow
// case for both the scoring and the search.

import columnmatch { Field, Kind, Pin, match_columns, match_with_memory, remember }

const kinds: List<Kind> = [:text, :integer, :number, :boolean, :date, :email, :phone, :url]

const values: List<Text> = [
  "Ann", "1,200", "$3.50", "yes", "5 Jan 2026", "ann@example.com", "555 010 0199", "example.com",
]

fn sample_table(
  field_count: Size,
  column_count: Size,
  row_count: Size,
) -> (List<Field>, List<Text>, List<List<Text>>) {
  fields = List.filled_by(field_count, at => Field {
    name: "survey_answer_{at}",
    aliases: ["question {at}", "answer {at}"],
    kind: kinds[at % kinds.size],
  })

  headings = List.filled_by(column_count, at => "Survey Answer {at}")
  rows = List.filled(row_count, List.filled_by(column_count, at => values[at % values.size]))
  (fields, headings, rows)
}

fn time_table(field_count: Size, column_count: Size, row_count: Size) {
  (fields, headings, rows) = sample_table(field_count, column_count, row_count)
  start = Clock.monotonic()
  matching = match_columns(fields, headings, rows)
  elapsed = Clock.monotonic() - start
  Console.print(
    "{field_count} fields, {column_count} columns, {row_count} rows: "
      + "{matching.mapping.size} matched in {elapsed.ms()} ms"
  )
}

// An exclusion should cost about as much as an alias. Each field excludes the next one's heading.
fn time_exclusions(field_count: Size, column_count: Size) {
  (plain, headings, rows) = sample_table(field_count, column_count, 100)
  fields = List.filled_by(field_count, at => {
    Field { ..plain[at], exclusions: ["survey answer {at + 1}"] }
  })

  start = Clock.monotonic()
  matching = match_columns(fields, headings, rows)
  elapsed = Clock.monotonic() - start
  Console.print(
    "{field_count} fields with an exclusion each, {column_count} columns: "
      + "{matching.mapping.size} matched in {elapsed.ms()} ms"
  )
}

// A memory should cost little more than the pins that it was made from.
fn time_memory(label: Str, pins: [Pin]) {
  (fields, headings, rows) = sample_table(pins.size, pins.size, 100)
  memory = remember(fields, headings, rows, pins)

  start = Clock.monotonic()
  _ = match_columns(fields, headings, rows, pins)
  middle = Clock.monotonic()
  result = match_with_memory(fields, headings, rows, memory)
  end = Clock.monotonic()
  Console.print(
    "{pins.size} {label}: {(middle - start).ms()} ms as pins, "
      + "{(end - middle).ms()} ms as a memory, with {result.set_aside.size} set aside"
  )
}

fn main() {
  time_table(30, 50, 100)
  time_table(30, 50, 10_000)
  time_table(200, 300, 100)
  time_table(100, 16_384, 100)  // As wide as an Excel sheet can be.
  time_table(1_000, 1_000, 100)
  time_table(10_000, 50, 100)
  time_exclusions(1_000, 1_000)
  time_memory("pairs", List.filled_by(1_000, at => Pin.pair("survey_answer_{at}", at)))
  time_memory("skipped fields", List.filled_by(1_000, at => Pin.skip_field("survey_answer_{at}")))
  time_memory("skipped columns", List.filled_by(1_000, at => Pin.skip_column(at)))
}
