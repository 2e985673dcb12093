// A memory as text.

import columnmatch { Memory, UnreadableMemory }
import ../helpers/months { addresses, january, january_memory, january_pins }

// Customers' memories are stored like this, so later versions have to go on reading it.
const january_text = `{"remembered_choices":[`
  + `{"choice":{"pair":["email","Work E-mail"]},"had_fitting_cell":true,"had_named_column":false},`
  + `{"choice":{"pair":["amount","Amount (GBP)"]},"had_fitting_cell":true,"had_named_column":false},`
  + `{"choice":{"skip_field":"phone"},"had_fitting_cell":false,"had_named_column":false}]}`

test "a memory's text is read back, and has no cell in it" {
  text = january_memory().to_text()
  expect text == january_text
  expect Memory.from_text(text) == january_memory()
  expect not text.contains("ann@example.com") and not text.contains("10.00")
}

test "an empty memory is read back" { expect Memory.from_text(Memory().to_text()) == Memory() }

test "a memory is read back whatever its headings contain" (paired: Text, skipped: Text) {
  month = january.adding(paired, addresses).adding(skipped, []).adding("Phone", [])
  memory = month.remembered([:pair("email", 5), :skip_column(6), :skip_field("phone")])
  expect Memory.from_text(memory.to_text()) == memory
}

test "a text that's cut short anywhere is refused" {
  text = january.renaming(0, "Work\"\\,\t\n€}]}E-mail").remembered(january_pins).to_text()
  for size in 0..text.size {
    expect Memory.from_text(text.first_bytes(size)) fails UnreadableMemory.not_a_memory
  }
}

test "a text that isn't a memory is refused" {
  text = each(
    "hello",
    "",
    "null",
    "[]",
    `{}`,
    `{"remembered_choices":null}`,
    january_text + january_text,
    january_text.replace("skip_field", "skip_row"),
    january_text.replace(`"had_fitting_cell":true,`, ""),
    january_text.replace("Work E-mail", " \u{200b}"),
  )

  expect Memory.from_text(text) fails UnreadableMemory.not_a_memory
}

test "a text with two choices about one field or one heading is refused" {
  expect Memory.from_text(
    january_text.replace("phone", "email")
  ) fails UnreadableMemory.repeated_field("email")
  expect Memory.from_text(
    january_text.replace("Amount (GBP)", " WORK E-MAIL")
  ) fails UnreadableMemory.repeated_heading(" WORK E-MAIL")
  expect Memory.from_text(
    january_text.replace(`field":"phone`, `heading":"Work E-mail`)
  ) fails UnreadableMemory.repeated_heading("Work E-mail")
}

test "a refusal says what's wrong with the text" {
  expect "{UnreadableMemory.not_a_memory}" == "the text isn't a memory, or is cut short"
  expect "{UnreadableMemory.repeated_field("fax")}"
    == `the memory has two choices about the field "fax"`
  expect "{UnreadableMemory.repeated_heading("Fax")}"
    == `the memory has two choices about the heading "Fax"`
}
