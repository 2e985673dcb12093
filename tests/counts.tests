// A count such as "Number of orders", beside an identifier such as "Order number".

import columnmatch { Field }
import ./helpers/fields { integer, match_headings }
import ./helpers/outcomes { outcome }

test "a count is only a close call for an identifier, and an identifier for a count" {
  (name, heading): (Text, Text) = each(
    ("order_number", "Number of orders"),
    ("order_number", "No. of orders"),
    ("order_number", "# of orders"),
    ("number_of_rooms", "Room No"),
  )

  expect outcome(match_headings([integer(name)], [heading])) == ["{name}? 0 at 60"]
}

test "a count and an identifier each get their own column" {
  fields = [integer("room_number"), integer("number_of_rooms")]
  expect outcome(match_headings(fields, ["Room number", "Number of rooms"]))
    == ["room_number=0 at 80", "number_of_rooms=1 at 80"]
  expect outcome(match_headings([integer("num_orders")], ["Number of orders"]))
    == ["num_orders=0 at 75"]
}

test "excluding a count doesn't exclude the identifier" {
  field = Field { ..integer("order_number"), exclusions: ["number of orders"] }
  expect outcome(match_headings([field], ["Number of orders", "Order number"]))
    == ["order_number=1 at 80"]
}

test "\"number of\" is always a count, so it gets past the exclusion of an identifier" {
  field = Field { name: "phone_number", kind: :phone, exclusions: ["manager phone number"] }
  expect outcome(match_headings([field], ["Phone number of manager"])) == ["phone_number=0 at 69"]
  expect outcome(match_headings([field], ["Manager's phone no."])) == []
}
