// A customer's choices, kept by heading so that they still mean the same once the columns move.

part memory_rules

import json { Json }
import unicode
import ./cells { Fit }
import ./pinning { Pin }
import ./scoring { Field, Survey }

// A field is given by its name, and a column by its heading as it was typed.
pub type RememberedChoice = pair(field: Text, heading: Text) | skip_field(Text) | skip_heading(Text)

pub fn RememberedChoice.field(self) -> Str? {
  claim every name: Text {
    (result == name) == (self == :skip_field(name) or (self is :pair(field, _) and field == name))
  }

  match self {
    :pair(field, _) | :skip_field(field) => field
    :skip_heading(_) => none
  }
}

pub fn RememberedChoice.heading(self) -> Str? {
  claim every text: Text {
    (result == text)
      == (self == :skip_heading(text) or (self is :pair(_, heading) and heading == text))
  }

  match self {
    :pair(_, heading) | :skip_heading(heading) => heading
    :skip_field(_) => none
  }
}

// A choice, and what a later upload needs to know of the table that it was made on. The first flag
// is only set for a pair, and the second for a skipped field.
pub data Entry { choice: RememberedChoice, had_fitting_cell: Bool, had_named_column: Bool }

pub type Memory { entries: List<Entry> }
  claim are_consistent(@entries)

pub Memory is Equal

// Returns a memory with no choices.
pub fn Memory.new() -> Memory { Memory { entries: [] } }

// Returns the choices, oldest first.
pub fn Memory.choices(self) -> List<RememberedChoice> { @entries.map(entry => entry.choice) }

// The text is one JSON object, so no part of it is a memory by itself.
data Saved { remembered_choices: List<Entry> }

Saved is Json { is_saved = true }

// Why a text can't be read as a memory.
pub type Unreadable = not_a_memory | repeated_field(Text) | repeated_heading(Text)

pub Unreadable is Shown {
  fn text(self) -> Text {
    match self {
      :not_a_memory => "the text isn't a memory, or is cut short"
      :repeated_field(name) => "the memory has two choices about the field \"{name}\""
      :repeated_heading(heading) => "the memory has two choices about the heading \"{heading}\""
    }
  }
}

// Returns one line of text, which `from_text` reads back.
pub fn Memory.to_text(self) -> Text { json.encode(Saved { remembered_choices: @entries }) }

pub fn Memory.from_text(text: Str) -> Memory fails Unreadable {
  saved = json.decode_strict<Saved>(text) catch _ { fail :not_a_memory }
  check_entries(saved.remembered_choices)
  Memory { entries: saved.remembered_choices }
}

// Otherwise a match could give one field two columns, or go by a heading that names nothing.
fn check_entries(entries: [Entry]) fails Unreadable {
  claim succeeds == are_consistent(entries)

  var names = Set<Text>(), keys = Set<Text>()
  for at, entry in entries {
    invariant are_consistent(entries[..at])
    invariant every name: Text {
      names.has(name) == any earlier in 0..at { entries[earlier].choice.field() == name }
    }

    invariant every key: Text {
      keys.has(key) == any earlier in 0..at {
        entries[earlier].choice.heading() is some(heading) and key_of(heading) == key
      }
    }

    if entry.choice.field() is some(name) and not names.add(name) { fail :repeated_field(name) }
    if entry.choice.heading() is some(heading) {
      key = key_of(heading)
      if key.is_empty() { fail :not_a_memory }
      if not keys.add(key) { fail :repeated_heading(heading) }
    }
  }
}

// Headings are the same if their keys are, and a blank heading's key is empty. This is far stricter
// than scoring, since a choice is applied without a second look.
pub fn key_of(heading: Str) -> Text {
  claim never panics
  claim terminates

  var visible = ""
  for c in heading.chars {
    if not unicode.is_default_ignorable(c) { visible.push_char(c) }
  }

  unicode.name_key(visible)
}

// The upload that a memory is made from, or used on. Its methods are `internal`, since a `pub` one
// with a `proved require` has every user's release prove this package's claims again.
pub type Upload {
  pub readonly fields: [Field],
  pub readonly headings: [Text],
  pub readonly pins: [Pin],
  pub readonly survey: Survey,
  keys: List<Text>,
}
  claim are_keys(@keys, @headings)

pub fn Upload.new(fields: [Field], headings: [Text], rows: [List<Text>], pins: [Pin]) -> Upload {
  claim result.is_of(fields, headings, rows, pins)

  survey = scoring.survey(fields, headings, rows)
  Upload { fields, headings, pins, survey, keys: headings.map(heading => key_of(heading)) }
}

// Returns the earlier choices that no pin is about, and then a choice for each pin.
internal fn Upload.remember(self, earlier: Memory) -> Memory {
  proved require @is_sound()
  claim @turns(earlier, result)

  kept = @kept_from(earlier)
  var added = List<Entry>()
  for at, pin in @pins {
    invariant @records_all(@pins[..at], added) and are_consistent(added)

    if @pins[..at].has(pin) { continue }
    if pin.column() is some(column) and not @is_identified(column) { continue }
    added.push(@entry_for(pin))
  }

  Memory { entries: kept + added }
}

fn Upload.kept_from(self, earlier: Memory) -> List<Entry> {
  proved require @is_sound()
  claim are_consistent(result) and @keeps_just(earlier.entries, result)

  var kept = List<Entry>()
  for at, entry in earlier.entries {
    invariant are_consistent(kept) and @keeps_just(earlier.entries[..at], kept)

    if not @has_pin_for(entry.choice) { kept.push(entry) }
  }

  kept
}

fn Upload.has_pin_for(self, choice: RememberedChoice) -> Bool {
  proved require @is_sound()
  claim result == @has_pin_about(choice)

  if choice.field() is some(name) and pinning.is_field_pinned(@pins, name) { return true }
  key = key_of(choice.heading() else return false)
  @pins.any(pin => pin.column() is some(column) and @keys[column] == key)
}

// The column's heading isn't blank, and no other column has it.
fn Upload.is_identified(self, column: Int) -> Bool {
  proved require 0 <= column < @headings.size
  claim result == (key_of(@headings[column]) != "" and not @is_repeated(@headings[column]))

  key = @keys[column]
  not key.is_empty() and not @keys[..column].has(key) and not @keys[column + 1..].has(key)
}

fn Upload.entry_for(self, pin: Pin) -> Entry {
  proved require @is_sound()
  proved require if pin is :pair(_, column) | :skip_column(column) { 0 <= column < @headings.size }
  claim if @pins.has(pin) and @is_memorable(pin) { @records(pin, result) }

  choice: RememberedChoice = match pin {
    :pair(field, column) => :pair(field, @headings[column])
    :skip_field(field) => :skip_field(field)
    :skip_column(column) => :skip_heading(@headings[column])
  }

  Entry {
    choice,
    had_fitting_cell: @fit_of(pin) == :some_fit,
    had_named_column: @is_named_skip(pin),
  }
}

// How the column's cells fit the field, if the pin pairs the two.
fn Upload.fit_of(self, pin: Pin) -> Fit? {
  proved require @is_sound(), if pin is :pair(_, column) { 0 <= column < @headings.size }
  claim every choice: RememberedChoice {
    if @stands_for(pin, choice) and @reason_not_found(choice) is none {
      every fit: Fit { @has_fit(choice, fit) == (result == fit) }
    }
  }

  :pair(name, column) = pin else return none
  at = try @position_of(name)
  prove every other, field in @fields {
    if field.name == name { other == at }
  }

  prove every choice: RememberedChoice {
    if @stands_for(pin, choice) and @reason_not_found(choice) is none {
      choice is :pair(field, heading)
        and field == name
        and not @is_repeated(heading)
        and every other: Int { @is_headed(other, heading) == (other == column) }
    }
  }

  @survey.fits[at][column]
}

// The pin skips a field that a column is named for.
fn Upload.is_named_skip(self, pin: Pin) -> Bool {
  proved require @is_sound()
  claim every choice: RememberedChoice {
    if @stands_for(pin, choice) { result == @skips_named(choice) }
  }

  pin is :skip_field(name) and @position_of(name) is some(at) and @survey.has_named_column[at]
}

// The pin pairs a field with a column whose heading it excludes.
fn Upload.is_excluded_pair(self, pin: Pin) -> Bool {
  proved require @is_sound(), if pin is :pair(_, column) { 0 <= column < @headings.size }
  claim result == not @admits(pin)
  claim every choice: RememberedChoice {
    if @stands_for(pin, choice) and @reason_not_found(choice) is none {
      result == @pairs_excluded(choice)
    }
  }

  pin is :pair(name, column) and @position_of(name) is some(at) and @survey.excluded[at][column]
}

fn Upload.position_of(self, name: Str) -> Size? { @fields.find_where(field => field.name == name) }

// Why a choice wasn't applied. If several hold, it's the first of them.
pub type Reason =
  | field_not_declared
  | heading_absent
  | heading_repeated
  | pinned_today
  | cells_changed
  | named_column_appeared
  | heading_excluded

pub data SetAside { choice: RememberedChoice, reason: Reason }

// Each of a memory's choices is in one of these lists, which keep the memory's order.
pub data Recalled { pins: List<Pin>, set_aside: List<SetAside> }

// Turns each choice into a pin on this table, or sets it aside.
internal fn Upload.recall(self, memory: Memory) -> Recalled {
  proved require @is_sound()
  claim @recalls(memory, result.pins, result.set_aside)
  claim @has_room_for(result.pins)
  claim every pin in result.pins { @admits(pin) }

  var pins = List<Pin>(), set_aside = List<SetAside>()
  for done, entry in memory.entries {
    invariant @sorts(memory.entries[..done], pins, set_aside)
    invariant every pin in pins {
      any at in 0..done { @stands_for(pin, memory.entries[at].choice) }
    }

    pin = @pin_for(entry) catch reason {
      set_aside.push(SetAside { choice: entry.choice, reason })
      continue
    }

    pins.push(pin)
  }

  Recalled { pins, set_aside }
}

fn Upload.pin_for(self, entry: Entry) -> Pin fails Reason {
  proved require @is_sound()
  claim if fails reason { @reason_against(entry) == reason }
  claim if succeeds {
    @reason_against(entry) is none and @stands_for(result, entry.choice)
  }

  claim if succeeds { @has_room_for([result]) }
  claim if succeeds { @admits(result) }

  pin = @located(entry.choice)
  if @has_pin_for(entry.choice) { fail :pinned_today }
  if entry.had_fitting_cell and @fit_of(pin) == :none_fit { fail :cells_changed }
  if not entry.had_named_column and @is_named_skip(pin) { fail :named_column_appeared }
  if @is_excluded_pair(pin) { fail :heading_excluded }
  pin
}

// Finds the choice's field and column in this table.
fn Upload.located(self, choice: RememberedChoice) -> Pin fails Reason {
  claim if fails reason { @reason_not_found(choice) == reason }
  claim if succeeds {
    @reason_not_found(choice) is none and @stands_for(result, choice)
  }

  if choice.field() is some(name) and @position_of(name) is none { fail :field_not_declared }
  match choice {
    :pair(name, heading) => :pair(name, @column_of(heading))
    :skip_field(name) => :skip_field(name)
    :skip_heading(heading) => :skip_column(@column_of(heading))
  }
}

fn Upload.column_of(self, heading: Str) -> Size fails Reason {
  claim if succeeds {
    not @is_repeated(heading)
      and every column: Int { @is_headed(column, heading) == (column == result) }
  }

  claim if succeeds { @is_headed(result, heading) }
  claim if fails reason {
    if @has_heading(heading) {
      @is_repeated(heading) and reason is :heading_repeated
    } else {
      reason is :heading_absent
    }
  }

  key = key_of(heading)
  column = @keys.find(key) else fail :heading_absent
  if @keys[column + 1..].has(key) { fail :heading_repeated }
  column
}
