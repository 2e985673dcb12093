// The choices that a person has made, which the matching has to work around.

// A field is given by its name, and a column by its position.
pub type Pin = pair(Text, Int) | skip_field(Text) | skip_column(Int)

pub fn Pin.field(self) -> Str? {
  claim every name: Text {
    (result == name) == (self == :skip_field(name) or (self is :pair(field, _) and field == name))
  }

  match self {
    :pair(field, _) | :skip_field(field) => field
    :skip_column(_) => none
  }
}

pub fn Pin.column(self) -> Int? {
  claim every at: Int {
    (result == at) == (self == :skip_column(at) or (self is :pair(_, column) and column == at))
  }

  match self {
    :pair(_, column) | :skip_column(column) => column
    :skip_field(_) => none
  }
}

// Two pins conflict if they say different things about one field or one column.
pub fn Pin.conflicts_with(self, other: Pin) -> Bool {
  claim result == (rules_out(self, other) or rules_out(other, self))

  shares_field = @field() is not none and @field() == other.field()
  shares_column = @column() is not none and @column() == other.column()
  self != other and (shares_field or shares_column)
}

pub fn is_field_pinned(pins: [Pin], field: Str) -> Bool { pins.any(pin => pin.field() == field) }

pub fn is_column_pinned(pins: [Pin], column: Int) -> Bool {
  pins.any(pin => pin.column() == column)
}

pub fn pinned_column(pins: [Pin], field: Str) -> Int? {
  (try pins.first_where(pin => pin.field() == field)).column()
}

pub spec fn rules_out(pin: Pin, other: Pin) -> Bool {
  :pair(field, column) = pin else return false
  match other {
    :pair(other_field, other_column) => (other_field == field) != (other_column == column)
    :skip_field(skipped) => skipped == field
    :skip_column(skipped) => skipped == column
  }
}
