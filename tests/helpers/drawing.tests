// What the tests on random uploads all draw.

import columnmatch { Field, Pin }
import random

pub fn pick(edit rng: random.Rng, texts: [Text]) -> Text { texts[rng.below(texts.size)] }

// A shuffle of the columns, in which column `order[i]` moves to position i.
pub fn random_order(edit rng: random.Rng, size: Size) -> List<Int> {
  var order = List.filled_by(size, at => Int(at))
  rng.shuffle(edit order)
  order
}

// Returns pins that can all be kept. About one field in `rarity` adds a pin.
pub fn random_pins(
  edit rng: random.Rng,
  fields: [Field],
  column_count: Size,
  rarity: Size,
) -> List<Pin> {
  var free = random_order(edit rng, column_count), pins = List<Pin>()
  for field in fields {
    match rng.below(4 * rarity) {
      0 | 1 => if free.pop() is some(column) { pins.push(:pair(field.name, column)) }
      2 => if free.pop() is some(column) { pins.push(:skip_column(column)) }
      3 => pins.push(:skip_field(field.name))
      else => {}
    }
  }

  pins
}

// Moves each pin to where the shuffle has put its column.
pub fn moved_pins(pins: [Pin], order: [Int]) -> List<Pin> {
  pins.map(pin => match pin {
    :pair(field, column) => Pin.pair(field, order.find(column) else panic("not a column"))
    :skip_column(column) => Pin.skip_column(order.find(column) else panic("not a column"))
    :skip_field(_) => pin
  })
}
