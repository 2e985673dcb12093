// The terms that the claims about a memory use. None of this is ever run.

part of remembering

pub spec fn is_same_heading(a: Str, b: Str) -> Bool { key_of(a) == key_of(b) }

// No heading is blank, and no two choices are about one field or one heading.
pub spec fn are_consistent(entries: [Entry]) -> Bool {
  every at, entry in entries {
    (if entry.choice.heading() is some(heading) { key_of(heading) != "" })
      and every earlier in 0..at { not overlap(entries[earlier].choice, entry.choice) }
  }
}

pub spec fn overlap(a: RememberedChoice, b: RememberedChoice) -> Bool {
  (a.field() is some(name) and b.field() == name)
    or (a.heading() is some(ours) and b.heading() is some(theirs) and is_same_heading(ours, theirs))
}

pub spec fn entries_of(memory: Memory) -> [Entry] { memory.entries }

pub spec fn Upload.is_of(
  self,
  fields: [Field],
  headings: [Text],
  rows: [List<Text>],
  pins: [Pin],
) -> Bool {
  @fields == fields
    and @headings == headings
    and @pins == pins
    and @survey.describes(fields, headings, rows)
}

// The survey is the table's size, the fields' names differ, and the pins can all be kept.
pub spec fn Upload.is_sound(self) -> Bool {
  @survey.fits.size == @fields.size
    and @survey.excluded.size == @fields.size
    and @survey.has_named_column.size == @fields.size
    and (every row in @survey.fits { row.size == @headings.size })
    and (every row in @survey.excluded { row.size == @headings.size })
    and (every at, field in @fields {
      every earlier in 0..at { @fields[earlier].name != field.name }
    })
    and every pin in @pins {
      (if pin is :pair(name, _) | :skip_field(name) { @declares(name) })
        and (if pin is :pair(_, column) | :skip_column(column) { 0 <= column < @headings.size })
        and every other in @pins { not pinning.rules_out(pin, other) }
    }
}

pub spec fn Upload.declares(self, name: Str) -> Bool {
  opaque
  any field in @fields { field.name == name }
}

pub spec fn Upload.is_headed(self, column: Int, heading: Str) -> Bool {
  0 <= column < @headings.size and is_same_heading(@headings[column], heading)
}

pub spec fn Upload.has_heading(self, heading: Str) -> Bool {
  opaque
  any column in 0..@headings.size { @is_headed(column, heading) }
}

pub spec fn Upload.is_repeated(self, heading: Str) -> Bool {
  opaque
  any column in 0..@headings.size {
    @is_headed(column, heading) and any earlier in 0..column { @is_headed(earlier, heading) }
  }
}

// Some pin is about the choice's field, or about a column with its heading.
pub spec fn Upload.has_pin_about(self, choice: RememberedChoice) -> Bool {
  opaque
  any pin in @pins {
    (choice.field() is some(name) and pin.field() == name)
      or (choice.heading() is some(heading)
        and pin.column() is some(column)
        and @is_headed(column, heading))
  }
}

// The choice pairs a field with a column whose cells fit it like this.
pub spec fn Upload.has_fit(self, choice: RememberedChoice, fit: Fit) -> Bool {
  opaque
  choice is :pair(name, heading) and any at, field in @fields {
    field.name == name
      and at < @survey.fits.size
      and any column, found in @survey.fits[at] { @is_headed(column, heading) and found == fit }
  }
}

// The choice skips a field that a column is named for.
pub spec fn Upload.skips_named(self, choice: RememberedChoice) -> Bool {
  opaque
  choice is :skip_field(name) and any at, field in @fields {
    field.name == name and @survey.has_named_column.get(at) == true
  }
}

// The choice pairs a field with a column whose heading it excludes.
pub spec fn Upload.pairs_excluded(self, choice: RememberedChoice) -> Bool {
  opaque
  choice is :pair(name, heading) and any at, field in @fields {
    field.name == name
      and at < @survey.excluded.size
      and any column, is_excluded in @survey.excluded[at] {
        @is_headed(column, heading) and is_excluded
      }
  }
}

pub spec fn Upload.is_memorable(self, pin: Pin) -> Bool {
  if pin.column() is some(column) {
    0 <= column < @headings.size
      and key_of(@headings[column]) != ""
      and not @is_repeated(@headings[column])
  }
}

// The entry says what the pin does, and how the table was.
pub spec fn Upload.records(self, pin: Pin, entry: Entry) -> Bool {
  entry.choice.field() == pin.field()
    and (if pin.column() is some(column) {
      0 <= column < @headings.size and entry.choice.heading() == @headings[column]
    } else {
      entry.choice.heading() is none
    })
    and entry.had_fitting_cell == @has_fit(entry.choice, :some_fit)
    and entry.had_named_column == @skips_named(entry.choice)
}

// The new memory has the earlier choices that no pin is about, a choice for each pin that can be
// remembered, and nothing else.
pub spec fn Upload.turns(self, earlier: Memory, later: Memory) -> Bool {
  (every entry in earlier.entries { @has_pin_about(entry.choice) or later.entries.has(entry) })
    and (every pin in @pins {
      if @is_memorable(pin) {
        any entry in later.entries { @records(pin, entry) }
      }
    })
    and every entry in later.entries {
      (earlier.entries.has(entry) and not @has_pin_about(entry.choice))
        or any pin in @pins { @is_memorable(pin) and @records(pin, entry) }
    }
}

pub spec fn Upload.reason_against(self, entry: Entry) -> Reason? {
  choice = entry.choice
  if @reason_not_found(choice) is some(reason) { return reason }
  if @has_pin_about(choice) { return :pinned_today }
  if entry.had_fitting_cell and @has_fit(choice, :none_fit) { return :cells_changed }
  if not entry.had_named_column and @skips_named(choice) { return :named_column_appeared }
  if @pairs_excluded(choice) { return :heading_excluded }
  none
}

pub spec fn Upload.reason_not_found(self, choice: RememberedChoice) -> Reason? {
  if choice.field() is some(name) and not @declares(name) { return :field_not_declared }
  heading = try choice.heading()
  if not @has_heading(heading) { return :heading_absent }
  if @is_repeated(heading) { return :heading_repeated }
  none
}

// The pin says of today's table what the choice does.
pub spec fn Upload.stands_for(self, pin: Pin, choice: RememberedChoice) -> Bool {
  pin.field() == choice.field()
    and if choice.heading() is some(heading) {
      pin.column() is some(column) and @is_headed(column, heading)
    } else {
      pin.column() is none
    }
}

// Each of the entries, in order, is the next pin if there's no reason against it, and otherwise the
// next that's set aside.
pub spec fn Upload.sorts(self, entries: [Entry], pins: [Pin], set_aside: [SetAside]) -> Bool {
  decreases entries.size

  entry = entries.last() else return pins.size == 0 and set_aside.size == 0
  earlier = entries[..entries.size - 1]
  if @reason_against(entry) is some(reason) {
    set_aside.last() is some(last)
      and last.choice == entry.choice
      and last.reason == reason
      and @sorts(earlier, pins, set_aside[..set_aside.size - 1])
  } else {
    pins.last() is some(pin)
      and @stands_for(pin, entry.choice)
      and @sorts(earlier, pins[..pins.size - 1], set_aside)
  }
}

pub spec fn Upload.recalls(self, memory: Memory, pins: [Pin], set_aside: [SetAside]) -> Bool {
  @sorts(memory.entries, pins, set_aside)
}

// The pins name declared fields and real columns, and share none with each other or with today's.
pub spec fn Upload.has_room_for(self, pins: [Pin]) -> Bool {
  every at, pin in pins {
    (if pin.field() is some(name) { @declares(name) })
      and (if pin.column() is some(column) { 0 <= column < @headings.size })
      and (every other in @pins { are_apart(pin, other) })
      and every earlier in 0..at { are_apart(pin, pins[earlier]) }
  }
}

// The pin doesn't pair a field with a column whose heading it excludes.
pub spec fn Upload.admits(self, pin: Pin) -> Bool {
  if pin is :pair(name, column) {
    every at, field in @fields {
      if field.name == name and at < @survey.excluded.size {
        @survey.excluded[at].get(column) != true
      }
    }
  }
}

pub spec fn are_apart(a: Pin, b: Pin) -> Bool {
  (a.field() is none or a.field() != b.field()) and (a.column() is none or a.column() != b.column())
}

spec fn are_keys(keys: [Text], headings: [Text]) -> Bool {
  keys.size == headings.size
    and every column, heading in headings { keys[column] == key_of(heading) }
}

// There's an entry for each of these pins that can be remembered, and no other.
spec fn Upload.records_all(self, pins: [Pin], entries: [Entry]) -> Bool {
  (every pin in pins {
    if @is_memorable(pin) {
      any entry in entries { @records(pin, entry) }
    }
  })
    and every entry in entries {
      any pin in pins { @is_memorable(pin) and @records(pin, entry) }
    }
}

// These are the earlier entries that no pin is about.
spec fn Upload.keeps_just(self, earlier: [Entry], kept: [Entry]) -> Bool {
  (every entry in earlier { @has_pin_about(entry.choice) or kept.has(entry) })
    and every entry in kept { earlier.has(entry) and not @has_pin_about(entry.choice) }
}
