// A customer's choices, kept by heading so that they still mean the same once the columns move.

import json { Json }
import unicode
import ./pinning { Pin }
import ./scoring { Field, Survey }

// A field is given by its name, and a column by its heading as it was typed.
pub type Choice = pair(field: Text, heading: Text) | skip_field(Text) | skip_heading(Text)

pub fn Choice.field(self) -> Str? {
  match self {
    :pair(field, _) | :skip_field(field) => field
    :skip_heading(_) => none
  }
}

pub fn Choice.heading(self) -> Str? {
  match self {
    :pair(_, heading) | :skip_heading(heading) => heading
    :skip_field(_) => none
  }
}

// A choice, and what a later upload needs to know of the table that it was made on. The first flag
// is only set for a pair, and the second for a skipped field.
pub data Entry { choice: Choice, had_fitting_cell: Bool, had_named_column: Bool }

// No two choices are about one field or one heading, and no heading is blank.
pub type Memory { entries: List<Entry> }

pub Memory is Equal

// Returns a memory with no choices.
pub fn Memory.new() -> Memory { Memory { entries: [] } }

// Returns the choices, oldest first.
pub fn Memory.choices(self) -> List<Choice> { @entries.map(entry => entry.choice) }

// The text is one JSON object, so no part of it is a memory by itself.
data Saved { remembered_choices: List<Entry> }

Saved is Json { is_saved = true }

// Why a text can't be read as a memory.
pub type Unreadable = not_a_memory | repeated_field(Text) | repeated_heading(Text)

pub Unreadable is Shown {
  fn text(self) -> Text {
    match self {
      :not_a_memory => "the text isn't a memory, or is cut short"
      :repeated_field(name) => "the memory has two choices about the field \"{name}\""
      :repeated_heading(heading) => "the memory has two choices about the heading \"{heading}\""
    }
  }
}

// Returns one line of text, which `from_text` reads back.
pub fn Memory.to_text(self) -> Text { json.encode(Saved { remembered_choices: @entries }) }

pub fn Memory.from_text(text: Str) -> Memory fails Unreadable {
  saved = json.decode_strict<Saved>(text) catch _ { fail :not_a_memory }
  check_entries(saved.remembered_choices)
  Memory { entries: saved.remembered_choices }
}

// Otherwise a match could give one field two columns, or go by a heading that names nothing.
fn check_entries(entries: [Entry]) fails Unreadable {
  var names = Set<Text>(), keys = Set<Text>()
  for entry in entries {
    if entry.choice.field() is some(name) and not names.add(name) { fail :repeated_field(name) }
    if entry.choice.heading() is some(heading) {
      key = key_of(heading)
      if key.is_empty() { fail :not_a_memory }
      if not keys.add(key) { fail :repeated_heading(heading) }
    }
  }
}

// Headings are the same if their keys are, and a blank heading's key is empty. This is far stricter
// than scoring, since a choice is applied without a second look.
pub fn key_of(heading: Str) -> Text {
  var visible = ""
  for c in heading.chars {
    if not unicode.is_default_ignorable(c) { visible.push_char(c) }
  }

  unicode.name_key(visible)
}

// Returns the earlier choices that no pin is about, and then a choice for each pin.
pub fn updated(
  earlier: Memory,
  fields: [Field],
  headings: [Text],
  survey: Survey,
  pins: [Pin],
) -> Memory {
  keys = headings.map(heading => key_of(heading))
  pinned_keys = Set.of(pins.filter_map(pin => keys[try pin.column()]))
  var entries = earlier.entries.filter(entry => {
    not (entry.choice.field() is some(name) and pinning.is_field_pinned(pins, name))
      and not (entry.choice.heading() is some(heading) and pinned_keys.has(key_of(heading)))
  })

  for at, pin in pins {
    if pins[..at].has(pin) { continue }
    if pin.column() is some(column) and not identifies_column(keys, keys[column]) { continue }
    entries.push(entry_for(pin, fields, headings, survey))
  }

  Memory { entries }
}

fn identifies_column(keys: [Text], key: Str) -> Bool {
  not key.is_empty() and keys.count(other => other == key) == 1
}

fn entry_for(pin: Pin, fields: [Field], headings: [Text], survey: Survey) -> Entry {
  choice: Choice = match pin {
    :pair(field, column) => :pair(field, headings[column])
    :skip_field(field) => :skip_field(field)
    :skip_column(column) => :skip_heading(headings[column])
  }

  position = fields.find_where(field => pin.field() == field.name)
  Entry {
    choice,
    had_fitting_cell: pin is :pair(_, column)
      and position is some(at)
      and survey.fits[at][column] is :some_fit,
    had_named_column: pin is :skip_field(_)
      and position is some(at)
      and survey.has_named_column[at],
  }
}

// Why a choice wasn't applied. If several hold, it's the first of them.
pub type Reason =
  | field_not_declared
  | heading_absent
  | heading_repeated
  | pinned_today
  | cells_changed
  | named_column_appeared

pub data SetAside { choice: Choice, reason: Reason }

// Each of a memory's choices is in one of these lists, which keep the memory's order.
pub data Recalled { pins: List<Pin>, set_aside: List<SetAside> }

// Turns each choice into a pin on today's table, or sets it aside.
pub fn recall(
  memory: Memory,
  fields: [Field],
  headings: [Text],
  survey: Survey,
  pins: [Pin],
) -> Recalled {
  keys = headings.map(heading => key_of(heading))
  var applied = List<Pin>(), set_aside = List<SetAside>()
  for entry in memory.entries {
    applied.push(pin_for(entry, fields, keys, survey, pins) catch reason {
      set_aside.push(SetAside { choice: entry.choice, reason })
      continue
    })
  }

  Recalled { pins: applied, set_aside }
}

fn pin_for(entry: Entry, fields: [Field], keys: [Text], survey: Survey, pins: [Pin]) -> Pin
    fails Reason {
  match entry.choice {
    :pair(name, heading) => {
      at = position_of(fields, name)
      column = column_of(keys, heading)
      if pinning.is_field_pinned(pins, name) or pinning.is_column_pinned(pins, column) {
        fail :pinned_today
      }

      if entry.had_fitting_cell and survey.fits[at][column] is :none_fit { fail :cells_changed }
      :pair(name, column)
    }
    :skip_field(name) => {
      at = position_of(fields, name)
      if pinning.is_field_pinned(pins, name) { fail :pinned_today }
      if survey.has_named_column[at] and not entry.had_named_column { fail :named_column_appeared }
      :skip_field(name)
    }
    :skip_heading(heading) => {
      column = column_of(keys, heading)
      if pinning.is_column_pinned(pins, column) { fail :pinned_today }
      :skip_column(column)
    }
  }
}

fn position_of(fields: [Field], name: Str) -> Size fails Reason {
  fields.find_where(field => field.name == name) else fail :field_not_declared
}

fn column_of(keys: [Text], heading: Str) -> Size fails Reason {
  key = key_of(heading)
  column = keys.find(key) else fail :heading_absent
  if keys[column + 1..].has(key) { fail :heading_repeated }
  column
}
