// Uploads that nobody would mean to send.

import columnmatch { Field, Kind, match_columns }
import random

const kinds: List<Kind> = [:text, :integer, :number, :boolean, :date, :email, :phone, :url]

// Pieces of every format that's recognized, with characters of each width between them.
const pieces = "0|12|2024|999999999999999999999|.|,|:|-|+|/|(|)|@|$|%| |t|e|s|ies|jan|pm|http://"
  + "|Ab|é|\u{301}|−|€|٣|日|😀|\u{a0}|\u{feff}|\u{0}|İ|ß"

fn jumble(edit rng: random.Rng) -> Text {
  all = pieces.split('|').list()
  List.filled_by(rng.below(8), _ => all[rng.below(all.size)]).join("")
}

test "a jumble of headings and cells still gets an answer for every required field" (seed: Int) {
  var rng = random.new(seed)
  fields = kinds.map(kind => {
    Field { name: "{kind}", aliases: [jumble(edit rng)], kind, is_required: true }
  })

  headings = List.filled_by(10, _ => jumble(edit rng))
  rows = List.filled_by(10, _ => List.filled_by(rng.below(13), _ => jumble(edit rng)))
  matching = match_columns(fields, headings, rows)
  expect matching.mapping.size + matching.missing.size == fields.size
}

test "when every pairing ties, every column is a candidate for every field" {
  fields = List.filled_by(60, at => Field { name: "field {at}", aliases: ["value"] })
  matching = match_columns(fields, List.filled(60, copy "Value"), [])
  expect matching.mapping.is_empty()
  expect matching.close_calls.count(call => call.candidates.size == 60) == 60
  expect Set.of(matching.close_calls.filter_map(call => call.suggestion)).size == 60
}

test "a very long heading or cell doesn't hide the column beside it" {
  long = "email 1,".repeat(20_000)
  matching = match_columns([Field { name: "email", kind: :email }], [long, "Email"], [[long, ""]])
  expect matching.column_for("email") == 1
}
