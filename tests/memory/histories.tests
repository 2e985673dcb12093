// The rules for a memory, tried on random runs of uploads against a plain model. The model knows
// its few headings and cells from tables, so it shares no judgment with the package.

import columnmatch {
  Field, Kind, MatchingWithMemory, Memory, Pin, Reason, RememberedChoice, SetAside,
}
import random
import ../helpers/drawing { moved_pins, pick, random_order, random_pins }
import ../helpers/months { Column, Month }

const known_headings: List<Text> = [
  "Email",
  " EMAIL\u{200b}",
  "E-mail",
  "Work email",
  "Amount",
  "amount ",
  "Total",
  "City",
  "",
  " ",
]

const known_cells: List<Text> = ["ann@example.com", "12", "Leeds", "", "N/A"]

const known_exclusions: List<Text> = ["emails", "work email", "total", ""]

const no_upload = Month { fields: [], columns: [] }

table plain(heading: Str) -> Text {
  " EMAIL\u{200b}" => "Email"
  "amount "        => "Amount"
  " "              => ""
  else             => heading
}

table is_named(field: Str, plain_heading: Str) -> Bool {
  "email"  | "Email" or "E-mail" => true
  "amount" | "Amount" or "Total" => true
  "city"   | "City"              => true
  _        | _                   => false
}

table excludes(exclusion: Str, plain_heading: Str) -> Bool {
  "emails"     | "Email" or "E-mail" => true
  "work email" | "Work email"        => true
  "total"      | "Total"             => true
  _            | _                   => false
}

table fits(kind: Kind, cell: Str) -> Bool {
  _       | "" or "N/A"       => false
  :text   | _                 => true
  :email  | "ann@example.com" => true
  :number | "12"              => true
  _       | _                 => false
}

// Keeps most of the last upload's headings, in a new order and with new cells.
fn next_month(edit rng: random.Rng, last: Month) -> Month {
  fields = [
    Field { name: "email", kind: :email, is_required: true },
    Field {
      name: "amount",
      aliases: ["total"],
      kind: if rng.chance(0.8) { :number } else { :text },
    },
    Field { name: "city" },
  ]

  var headings = last.headings().filter(_ => rng.chance(0.75))
  for _ in 0..rng.below(4) { headings.push(pick(edit rng, known_headings)) }
  rng.shuffle(edit headings)

  Month {
    fields: rng.sample(fields, if rng.chance(0.8) { 3 } else { 2 }).map(field => {
      Field { ..field, exclusions: known_exclusions.filter(_ => rng.chance(0.2)) }
    }),
    columns: headings.map(heading => Column {
      heading,
      cells: List.filled_by(rng.below(4), _ => pick(edit rng, known_cells)),
    }),
  }
}

// A person may make the same choice twice.
fn pins_with_repeats(edit rng: random.Rng, month: Month) -> List<Pin> {
  pins = random_pins(edit rng, month.fields, month.columns.size, rarity: 2)
  pins + rng.sample(pins, min(pins.size, rng.below(2)))
}

// The model keeps the whole upload that a choice was made on.
data Past { choice: RememberedChoice, month: Month }

fn columns_headed(month: Month, heading: Str) -> List<Int> {
  List
    .filled_by(month.columns.size, at => Int(at))
    .filter(at => plain(month.columns[at].heading) == plain(heading))
}

fn has_fitting_cell(month: Month, name: Str, heading: Str) -> Bool {
  cells = month.columns[columns_headed(month, heading)[0]].cells
  month.fields.any(field => field.name == name and cells.any(cell => fits(field.kind, cell)))
}

fn is_excluded(month: Month, name: Str, heading: Str) -> Bool {
  month.fields.any(field => {
    field.name == name and field.exclusions.any(exclusion => excludes(exclusion, plain(heading)))
  })
}

fn has_named_column(month: Month, name: Str) -> Bool {
  month.headings().any(heading => {
    is_named(name, plain(heading)) and not is_excluded(month, name, heading)
  })
}

fn is_about(pin: Pin, month: Month, choice: RememberedChoice) -> Bool {
  (choice.field() is some(name) and pin.field() == name)
    or (choice.heading() is some(heading)
      and columns_headed(month, heading).any(column => pin.column() == column))
}

fn after_pins(history: [Past], month: Month, pins: [Pin]) -> List<Past> {
  var kept = history.filter(past => not pins.any(pin => is_about(pin, month, past.choice)))
  for pin in pins {
    choice: RememberedChoice = match pin {
      :pair(field, column) => :pair(field, month.columns[column].heading)
      :skip_field(field) => :skip_field(field)
      :skip_column(column) => :skip_heading(month.columns[column].heading)
    }

    if choice.heading() is some(heading) {
      if plain(heading) == "" or columns_headed(month, heading).size > 1 { continue }
    }

    kept.push_unique(Past { choice, month })
  }

  kept
}

fn reason_against(past: Past, month: Month, pins: [Pin]) -> Reason? {
  if past.choice.field() is some(name) and not month.fields.any(field => field.name == name) {
    return :field_not_declared
  }

  if past.choice.heading() is some(heading) {
    if columns_headed(month, heading).size == 0 { return :heading_absent }
    if columns_headed(month, heading).size > 1 { return :heading_repeated }
  }

  if pins.any(pin => is_about(pin, month, past.choice)) { return :pinned_today }
  if past.choice is :pair(name, heading)
      and has_fitting_cell(past.month, name, heading)
      and month.columns[columns_headed(month, heading)[0]].cells.any(cell => fits(:text, cell))
      and not has_fitting_cell(month, name, heading) {
    return :cells_changed
  }

  if past.choice is :skip_field(name)
      and has_named_column(month, name)
      and not has_named_column(past.month, name) {
    return :named_column_appeared
  }

  if past.choice is :pair(name, heading) and is_excluded(month, name, heading) {
    return :heading_excluded
  }

  none
}

fn modeled(history: [Past], month: Month, pins: [Pin]) -> MatchingWithMemory {
  var all_pins = copy pins, set_aside = List<SetAside>()
  for past in history {
    if reason_against(past, month, pins) is some(reason) {
      set_aside.push(SetAside { choice: past.choice, reason })
    } else {
      all_pins.push(match past.choice {
        :pair(field, heading) => :pair(field, columns_headed(month, heading)[0])
        :skip_field(field) => :skip_field(field)
        :skip_heading(heading) => :skip_column(columns_headed(month, heading)[0])
      })
    }
  }

  var matching = month.matched(all_pins), remembered = List<Text>()
  for name in matching.mapping.keys() {
    edit found = matching.mapping[name]
    if found.is_pinned and not pins.has(:pair(name, found.column)) {
      found.is_pinned = false
      remembered.push(name)
    }
  }

  MatchingWithMemory { matching, remembered, set_aside }
}

test "month after month, the memory and the match are the model's" (seed: Int) {
  var rng = random.new(seed), memory = Memory(), history = List<Past>(), month = no_upload
  for _ in 0..12 {
    month = next_month(edit rng, month)
    pins = pins_with_repeats(edit rng, month)
    expect month.matched_with(memory, pins) == modeled(history, month, pins)

    memory = Memory.from_text(month.remembered(pins, memory).to_text())
    history = after_pins(history, month, pins)
    expect memory.choices() == history.map(past => past.choice)
  }
}

// Returns the memory of a few uploads, and the upload that comes next.
fn random_run(edit rng: random.Rng) -> (Memory, Month) {
  var memory = Memory(), month = no_upload
  for _ in 0..4 {
    month = next_month(edit rng, month)
    memory = month.remembered(pins_with_repeats(edit rng, month), memory)
  }

  (memory, next_month(edit rng, month))
}

test "shuffling the columns changes no applied choice, and no match" (seed: Int) {
  var rng = random.new(seed)
  (memory, month) = random_run(edit rng)
  pins = pins_with_repeats(edit rng, month)
  order = random_order(edit rng, month.columns.size)
  shuffled = Month { ..month, columns: order.map(column => month.columns[column]) }
  before = month.matched_with(memory, pins)
  after = shuffled.matched_with(memory, moved_pins(pins, order))
  expect after.set_aside == before.set_aside and after.remembered == before.remembered
  expect after.matching.mapping.map((field, found) => "{field}={order[found.column]}")
    == before.matching.mapping.map((field, found) => "{field}={found.column}")
}

test "with a memory too, an exclusion that excludes none of the headings changes nothing" (
  seed: Int,
) {
  var rng = random.new(seed)
  (memory, month) = random_run(edit rng)
  pins = pins_with_repeats(edit rng, month)
  fields = month.fields.map(field => {
    exclusions = field.exclusions.filter(
      each => month.headings().any(heading => excludes(each, plain(heading)))
    )
    Field { ..field, exclusions }
  })

  trimmed = Month { ..month, fields }
  expect trimmed.matched_with(memory, pins) == month.matched_with(memory, pins)
  expect trimmed.remembered(pins, memory) == month.remembered(pins, memory)
}

test "the random uploads have remembered matches, and meet every reason" {
  var rng = random.new(1)
  results = List.filled_by(1_000, _ => {
    (memory, month) = random_run(edit rng)
    month.matched_with(memory, pins_with_repeats(edit rng, month))
  })

  expect results.count(each => not each.remembered.is_empty()) >= 50
  for reason in Reason.all {
    expect results.count(each => each.set_aside.any(item => item.reason == reason)) >= 10
  }
}
