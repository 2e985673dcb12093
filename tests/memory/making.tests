// Making a memory from an upload's pins.

import columnmatch { Memory, Pin, Problem, RememberedChoice }
import ../helpers/months { Month, addresses, january, january_memory, january_pins }

const email: RememberedChoice = :pair("email", "Work E-mail")
const amount: RememberedChoice = :pair("amount", "Amount (GBP)")
const no_phone: RememberedChoice = :skip_field("phone")

fn after(pin: Pin) -> List<RememberedChoice> {
  january.remembered([pin], january_memory()).choices()
}

test "each pin becomes one choice, and a match that nobody pinned doesn't" {
  expect january.matched(january_pins).column_for("city") == 4
  expect january_memory().choices() == [email, amount, no_phone]
  expect january.remembered([:skip_column(1)]).choices() == [:skip_heading("Home E-mail")]
  expect january.remembered(january_pins + january_pins) == january_memory()
  expect january.remembered([]) == Memory()
}

test "a pin removes the earlier choices about its field and its heading" {
  expect after(:pair("email", 1)) == [amount, no_phone, :pair("email", "Home E-mail")]
  expect after(:pair("phone", 0)) == [amount, :pair("phone", "Work E-mail")]
  expect after(:skip_field("amount")) == [email, no_phone, :skip_field("amount")]
  expect after(:skip_column(2)) == [email, no_phone, :skip_heading("Amount (GBP)")]
}

test "the other choices stay as they were, even if the upload couldn't use them" {
  expect Month { fields: [], columns: [] }.remembered([], january_memory()) == january_memory()
  expect january.refilling(2, ["paid"]).remembered([], january_memory()) == january_memory()
}

test "a pin on a blank heading removes a choice, and isn't remembered" {
  month = january.adding(each("", " \t", "\u{200b}\u{a0}"), addresses)
  expect month.remembered([:pair("email", 5)], january_memory()).choices() == [amount, no_phone]
  expect month.remembered([:skip_column(5)], january_memory()) == january_memory()
}

test "a pin on a repeated heading removes choices, and isn't remembered" {
  month = january.adding("work e-mail ", addresses)
  expect month.remembered([:pair("phone", 5)], january_memory()).choices() == [amount]
  expect month.remembered([:skip_column(0)], january_memory()).choices() == [amount, no_phone]
}

test "whatever a match refuses is refused" {
  twice = Month { ..january, fields: january.fields + january.fields }
  expect twice.remembered([]) fails Problem.duplicate_field("email")
  expect january.remembered([:pair("email", 9)]) fails Problem.unknown_column(9)
  expect january.remembered([:skip_field("fax")]) fails Problem.unknown_field("fax")
  expect january.remembered([:pair("email", 0), :skip_column(0)]) fails Problem.conflicting_pins(
    :pair("email", 0),
    :skip_column(0),
  )
}
