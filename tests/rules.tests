// The rules in NOTES.md, tried on random uploads. The headings come from a short list, so that ties
// and rivals are common.

import columnmatch { Field, Matching, Options, Pin, match_columns }
import random
import ../exhaustive { all_assignments }
import ./helpers/drawing { moved_pins, pick, random_order, random_pins }

const known_fields: List<Field> = [
  Field { name: "email", kind: :email, is_required: true },
  Field { name: "work_email", kind: :email },
  Field { name: "first_name", aliases: ["name"], is_required: true },
  Field { name: "last_name", aliases: ["surname"] },
  Field { name: "quantity", kind: :integer, is_required: true },
  Field { name: "order_date", kind: :date },
]

const known_headings: List<Text> =
  "Email|E-mails|Work email|Name|First name|Surname|Qty|Quantity|Date|Order date|".split('|')
    .map(heading => copy heading)

const known_cells: List<Text> = ["ann@example.com", "Ann", "12", "2026-01-05", ""]

const known_exclusions: List<Text> = ["email", "email of work", "name", "dates", "qty", "fax", ""]

table excludes(exclusion: Str, heading: Str) -> Bool {
  "email"         | "Email" or "E-mails" => true
  "email of work" | "Work email"         => true
  "name"          | "Name"               => true
  "dates"         | "Date"               => true
  "qty"           | "Qty"                => true
  _               | _                    => false
}

fn is_excluded(field: Field, heading: Str) -> Bool {
  field.exclusions.any(exclusion => excludes(exclusion, heading))
}

// All the arguments of one call.
data Input {
  fields: List<Field>,
  headings: List<Text>,
  rows: List<List<Text>>,
  pins: List<Pin>,
  options: Options,
}

fn random_input(edit rng: random.Rng, max_fields: Int, max_columns: Int) -> Input {
  fields = rng.sample(known_fields, random_size(edit rng, max_fields)).map(field => {
    Field { ..field, exclusions: known_exclusions.filter(_ => rng.chance(0.15)) }
  })

  headings = List.filled_by(random_size(edit rng, max_columns), _ => pick(edit rng, known_headings))
  usual = headings.map(_ => pick(edit rng, known_cells))
  rows = List.filled_by(rng.below(4), _ => {
    usual.map(cell => if rng.chance(0.8) { cell } else { pick(edit rng, known_cells) })
  })

  options = if rng.chance(0.6) {
    Options {}
  } else {
    Options { empty_score: rng.between(0, 100), margin: [0, 3, 25, 100][rng.below(4)] }
  }

  pins = random_pins(edit rng, fields, headings.size, rarity: 3)
  Input { fields, headings, rows, pins, options }
}

// Leans toward the limit, since a tiny table has no rivals.
fn random_size(edit rng: random.Rng, limit: Int) -> Size {
  if rng.chance(0.7) { limit } else { rng.between(0, limit) }
}

fn Input.matched(self) -> Matching { match_columns(@fields, @headings, @rows, @pins, @options) }

// Column `order[i]` moves to position i, and its pins move with it.
fn Input.shuffled(self, order: [Int]) -> Input {
  Input {
    ..self,
    headings: order.map(column => @headings[column]),
    rows: @rows.map(row => order.map(column => row[column])),
    pins: moved_pins(@pins, order),
  }
}

// Pinning a pair is how a caller can learn its score.
fn Input.score(self, field: Field, column: Int) -> Int {
  matching = match_columns([field], @headings, @rows, [:pair(field.name, column)])
  matching.mapping.get(field.name)?.score else panic("the pin was dropped")
}

fn Input.keeps_pins(self, choices: [Int?]) -> Bool {
  by_name = Map.of_pairs(List.filled_by(choices.size, at => (@fields[at].name, choices[at])))
  @pins.all(pin => match pin {
    :pair(field, column) => by_name[field] == column
    :skip_field(field) => by_name[field] is none
    :skip_column(column) => not choices.has(column)
  })
}

// Only a pin gives a field a column whose heading it excludes.
fn Input.keeps_exclusions(self, choices: [Int?]) -> Bool {
  for at, field in @fields {
    column = choices[at] else continue
    if is_excluded(field, @headings[column]) and not @pins.has(:pair(field.name, column)) {
      return false
    }
  }

  true
}

// Returns each assignment that keeps the pins and the exclusions, with its total score.
fn Input.scored_assignments(self) -> List<(List<Int?>, Int)> {
  scores = @fields.map(field => List.filled_by(@headings.size, column => @score(field, column)))
  all = all_assignments(@fields.size, @headings.size)
  all.filter(each => @keeps_pins(each) and @keeps_exclusions(each)).map(choices => {
    var total = 0
    for at, choice in choices {
      total += if choice is some(column) { scores[at][column] } else { @options.empty_score }
    }

    (choices, total)
  })
}

fn expect_agrees_with_trying_everything(input: Input) {
  matching = input.matched()
  all = input.scored_assignments()
  top = all.map(each => each.1).max() else panic("the pins can be kept")
  near = all.filter(each => top - each.1 <= input.options.margin)

  var suggested = List<Int?>(), missing = List<Text>()
  for at, field in input.fields {
    is_agreed = near.all(each => each.0[at] == near[0].0[at])
    column = if is_agreed { near[0].0[at] } else { none }
    expect matching.column_for(field.name) == column
    if field.is_required and column is none { missing.push(field.name) }

    call = matching.close_calls.first_where(each => each.field == field.name)
    expect (call is none) == is_agreed
    if call is some(open) {
      likeliest_first = near.sorted_by(each => -each.1)
      var expected = Map<Int, Int>()
      for (choices, total) in likeliest_first {
        if choices[at] is some(offered) { _ = expected.get_or_insert(offered, top - total) }
      }

      expect Map.of(open.candidates, each => (each.column, each.shortfall)) == expected
      expect open.candidates.map(each => each.shortfall) == expected.values()
      suggested.push(open.suggestion)
    } else {
      suggested.push(column)
    }
  }

  expect all.has((suggested, top))
  expect matching.missing == missing
}

test "the result is what trying every assignment gives" (seed: Int) {
  var rng = random.new(seed)
  expect_agrees_with_trying_everything(random_input(edit rng, 4, 5))
}

// Says all that the result does but its suggestions, with each column in its original position.
fn unshuffled(matching: Matching, order: [Int]) -> List<Text> {
  settled = matching.mapping.map((field, found) => "{field}={order[found.column]} at {found.score}")
  open = matching.close_calls.map(call => {
    "{call.field}? {call.candidates.map(each => (order[each.column], each.shortfall)).sorted()}"
  })

  settled + open + matching.missing
}

test "shuffling the columns changes no match, candidate or missing field" (seed: Int) {
  var rng = random.new(seed)
  input = random_input(edit rng, 6, 12)
  order = random_order(edit rng, input.headings.size)
  expect unshuffled(input.shuffled(order).matched(), order)
    == unshuffled(input.matched(), order.sorted())
}

test "shuffling the fields, rows and pins changes no match" (seed: Int) {
  var rng = random.new(seed)
  var input = random_input(edit rng, 6, 12)
  before = input.matched().mapping
  rng.shuffle(edit input.fields)
  rng.shuffle(edit input.rows)
  rng.shuffle(edit input.pins)
  expect input.matched().mapping == before
}

test "results follow the fields' order, and ties go to the suggestion and then the score" (
  seed: Int,
) {
  var rng = random.new(seed)
  input = random_input(edit rng, 6, 12)
  matching = input.matched()
  names = input.fields.map(field => field.name)
  for listed in [
    matching.mapping.keys(),
    matching.close_calls.map(call => call.field),
    matching.missing,
  ] {
    expect listed == names.filter(name => listed.has(name))
  }

  for call in matching.close_calls {
    if call.suggestion is some(column) { expect call.candidates[0].column == column }
    others = call.candidates.filter(each => each.column != call.suggestion)
    expect others.map(each => (each.shortfall, -each.score)).is_sorted()
  }
}

test "accepting a suggestion never disturbs a settled match" (seed: Int) {
  var rng = random.new(seed)
  var input = random_input(edit rng, 6, 12)
  before = input.matched()
  for call in before.close_calls {
    input.pins.push(match call.suggestion {
      some(column) => :pair(call.field, column)
      none => :skip_field(call.field)
    })

    after = input.matched()
    expect before.mapping.all((field, found) => after.mapping.get(field) == found)
  }

  expect input.matched().close_calls.is_empty()
}

table is_named(field: Str, heading: Str) -> Bool {
  "email"      | "Email" or "E-mails"   => true
  "work_email" | "Work email"           => true
  "first_name" | "First name" or "Name" => true
  "last_name"  | "Surname"              => true
  "quantity"   | "Quantity"             => true
  "order_date" | "Order date"           => true
  _            | _                      => false
}

test "a lookalike is only confident if each column that's named for its field is spoken for" (
  seed: Int,
) {
  var rng = random.new(seed)
  input = Input { ..random_input(edit rng, 6, 12), options: Options {} }
  matching = input.matched()
  for field in input.fields {
    found = matching.mapping.get(field.name) else continue
    if found.is_pinned or is_named(field.name, input.headings[found.column]) { continue }
    for column, heading in input.headings {
      expect not is_named(field.name, heading)
        or is_excluded(field, heading)
        or input.pins.has(:skip_column(column))
        or matching.mapping.any((_, other) => other.column == column)
        or matching.close_calls.any(call => call.suggestion == column)
    }
  }
}

fn Input.keeping_exclusions(take self, is_kept: fn(Text) -> Bool) -> Input {
  for edit field in @fields { field.exclusions.retain(is_kept) }
  self
}

test "an exclusion that excludes none of the headings changes nothing" (seed: Int) {
  var rng = random.new(seed)
  input = random_input(edit rng, 6, 12)
  trimmed = input.keeping_exclusions(each => input.headings.any(heading => excludes(each, heading)))
  expect trimmed.matched() == input.matched()
}

test "exclusions change the result of many random uploads, and leave many alone" {
  var rng = random.new(1)
  inputs = List.filled_by(200, _ => random_input(edit rng, 4, 5))
  changed = inputs.count(each => each.matched() != each.keeping_exclusions(_ => false).matched())
  expect 20 <= changed <= 100
}

test "the random uploads have confident matches, close calls and pins together" {
  var rng = random.new(1)
  matchings = List.filled_by(200, _ => random_input(edit rng, 4, 5).matched())
  with_rivals = matchings.filter(each => not each.close_calls.is_empty())
  expect with_rivals.count(each => each.mapping.any((_, found) => found.is_pinned)) >= 10
  expect with_rivals.count(each => each.mapping.any((_, found) => not found.is_pinned)) >= 10
}
