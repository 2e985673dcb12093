// Refuses the fields and pins that a match can't work with.

part of columnmatch

fn check_input(fields: [Field], column_count: Size, pins: [Pin]) fails Problem {
  check_size(fields.size, column_count)
  check_names(fields)
  check_pins(pins, fields, column_count)
}

fn check_size(field_count: Size, column_count: Size) fails Problem {
  if field_count > max_fields or column_count > max_columns { fail :too_large }
}

fn check_names(fields: [Field]) fails Problem {
  claim succeeds == are_names_distinct(fields)
  claim if fails problem {
    problem is :duplicate_field(name) and is_repeated(fields, name)
  }

  var seen = Set<Text>()
  for at, field in fields {
    invariant every name: Text {
      seen.has(name) == any earlier in 0..at { fields[earlier].name == name }
    }

    if not seen.add(field.name) { fail :duplicate_field(field.name) }
  }
}

// A pin that can't be kept is refused, since dropping it would override a person's choice.
fn check_pins(pins: [Pin], fields: [Field], column_count: Size) fails Problem {
  claim succeeds == can_keep(pins, fields, column_count)
  claim if fails problem { has_problem(fields, column_count, pins, problem) }

  for at, pin in pins {
    if pin.field() is some(name) and not fields.any(field => field.name == name) {
      fail :unknown_field(name)
    }

    if pin.column() is some(column) and not (0 <= column < column_count) {
      fail :unknown_column(column)
    }

    for earlier in pins[..at] {
      if earlier.conflicts_with(pin) { fail :conflicting_pins(earlier, pin) }
    }
  }
}
