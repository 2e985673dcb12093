// The terms that match_columns's claims use. None of this is ever run.

part of columnmatch

pub spec fn has_problem(fields: [Field], column_count: Int, pins: [Pin], problem: Problem) -> Bool {
  match problem {
    :duplicate_field(name) => is_repeated(fields, name)
    :unknown_field(name) => (any pin in pins { pin.field() == name })
      and every field in fields { field.name != name }
    :unknown_column(column) =>
      (any pin in pins { pin.column() == column }) and not (0 <= column < column_count)
    :conflicting_pins(a, b) =>
      pins.has(a) and pins.has(b) and (pinning.rules_out(a, b) or pinning.rules_out(b, a))
    :too_large => not is_within_limits(fields.size, column_count)
  }
}

pub spec fn is_repeated(fields: [Field], name: Text) -> Bool {
  any at, field in fields {
    field.name == name and any earlier in 0..at { fields[earlier].name == name }
  }
}

pub spec fn is_within_limits(field_count: Int, column_count: Int) -> Bool {
  field_count <= 42_949_671 and column_count <= 1 << 30
}

pub spec fn are_names_distinct(fields: [Field]) -> Bool {
  every at, field in fields {
    every earlier in 0..at { fields[earlier].name != field.name }
  }
}

pub spec fn can_keep(pins: [Pin], fields: [Field], column_count: Int) -> Bool {
  every at, pin in pins {
    (if pin.field() is some(name) {
      any field in fields { field.name == name }
    })
      and (if pin.column() is some(column) { 0 <= column < column_count })
      and every earlier in 0..at { not pins[earlier].conflicts_with(pin) }
  }
}

pub spec fn feeds_each_column_once(mapping: Map<Text, Match>, column_count: Int) -> Bool {
  every name, found in mapping {
    0 <= found.column < column_count
      and every other_name, other in mapping { other_name == name or other.column != found.column }
  }
}

pub spec fn keeps(mapping: Map<Text, Match>, pin: Pin) -> Bool {
  match pin {
    :pair(name, column) =>
      mapping.get(name) is some(found) and found.column == column and found.is_pinned
    :skip_field(name) => not mapping.has(name)
    :skip_column(column) => every _, found in mapping { found.column != column }
  }
}
