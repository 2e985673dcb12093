// Matching a later upload with a memory.

import columnmatch {
  Candidate, CloseCall, Field, Match, Matching, MatchingWithMemory, Memory, Options, Pin, Problem,
  Reason, RememberedChoice, SetAside, match_with_memory,
}
import ../helpers/months { Month, addresses, january, january_memory, january_pins }
import ../helpers/outcomes { outcome_with_memory }

const email: RememberedChoice = :pair("email", "Work E-mail")
const amount: RememberedChoice = :pair("amount", "Amount (GBP)")
const no_phone: RememberedChoice = :skip_field("phone")
const phones: List<Text> = ["555 010 0100", "555 010 0101"]

fn aside(choice: RememberedChoice, reason: Reason) -> SetAside { SetAside { choice, reason } }

test "choices follow their headings when the columns move" {
  month = Month { ..january, columns: january.columns.reversed() }.renaming(4, " WORK E-MAIL ")
  result = month.matched_with(Memory.from_text(january_memory().to_text()))
  expect outcome_with_memory(result)
    == ["email=4 at 69 remembered", "amount=2 at 55 remembered", "city=0 at 75"]
  expect result.matching.missing == [] and result.set_aside == []
}

test "a renamed column isn't followed" {
  result = january.renaming(2, "Amount (EUR)").matched_with(january_memory())
  expect result.set_aside == [aside(amount, :heading_absent)]
  expect outcome_with_memory(result)
    == ["email=0 at 69 remembered", "city=4 at 75", "amount? 2 at 55"]
  expect result.matching.missing == ["amount"]
}

test "a choice that's set aside can give way to the column that was turned down" {
  first = Month { fields: [january.fields[0]], columns: [] }
    .adding("Work email", addresses)
    .adding("Home email", addresses)

  result = first.dropping(0).matched_with(first.remembered([:pair("email", 0)]))
  expect result.set_aside == [aside(:pair("email", "Work email"), :heading_absent)]
  expect outcome_with_memory(result) == ["email=0 at 69"] and result.remembered == []
}

test "a heading isn't followed into Turkish capitals" {
  first = Month { fields: [Field { name: "note" }], columns: [] }.adding("Açıklama", ["Acil"])
  result = first.renaming(0, "AÇIKLAMA").matched_with(first.remembered([:pair("note", 0)]))
  expect result.set_aside == [aside(:pair("note", "Açıklama"), :heading_absent)]
  expect outcome_with_memory(result) == []
}

test "a repeated heading is left to a person" {
  result = january.adding("Work E-mail", addresses).matched_with(january_memory())
  expect result.set_aside == [aside(email, :heading_repeated)]
  expect outcome_with_memory(result)
    == ["amount=2 at 55 remembered", "city=4 at 75", "email? 0 at 69, 1 at 69, 5 at 69"]
}

test "a choice is set aside once its field is gone" {
  month = Month { ..january, fields: january.fields.filter(field => field.name != "amount") }
  result = month.matched_with(january_memory())
  expect result.set_aside == [aside(amount, :field_not_declared)]
  expect outcome_with_memory(result) == ["email=0 at 69 remembered", "city=4 at 75"]
}

test "today's pin beats a choice, and takes its place in the next memory" {
  month = january.dropping(2)
  result = month.matched_with(january_memory(), [:pair("email", 1)])
  expect outcome_with_memory(result) == ["email=1 at 69 pinned", "city=3 at 75"]
  expect result.set_aside == [aside(email, :pinned_today), aside(amount, :heading_absent)]

  later = january.matched_with(month.remembered([:pair("email", 1)], january_memory()))
  expect outcome_with_memory(later)
    == ["email=1 at 69 remembered", "amount=2 at 55 remembered", "city=4 at 75"]
  expect later.set_aside == []
}

test "any pin about a choice's field or column sets it aside, even one that agrees" {
  pin: Pin = each(:pair("email", 0), :pair("city", 0), :skip_field("email"), :skip_column(0))
  result = january.matched_with(january_memory(), [pin])
  expect result.set_aside == [aside(email, :pinned_today)] and result.remembered == ["amount"]
  expect january.matched_with(january_memory(), january_pins).matching
    == january.matched(january_pins)
}

test "a choice is set aside when its cells stop fitting" {
  result = january.refilling(2, ["paid", "due"]).matched_with(january_memory())
  expect result.set_aside == [aside(amount, :cells_changed)]
  expect result.matching.missing == ["amount"] and result.matching.close_calls == []
}

test "a choice is applied if its cells are blank, if one still fits, or if none ever did" {
  one_in_many = List.filled(200, copy "paid") + ["1"]
  (before, now): (List<Text>, List<Text>) = each(
    (["10.00", "20.00"], ["", "N/A"]),
    (["10.00", "20.00"], one_in_many),
    (["10.00 DR", "20.00 CR"], ["5.00 DR", "7.00 CR"]),
    (["", "N/A"], ["paid", "due"]),
  )

  memory = january.refilling(2, before).remembered(january_pins)
  result = january.refilling(2, now).matched_with(memory)
  expect result.set_aside == [] and result.remembered == ["email", "amount"]
}

test "one fitting cell among many is enough to notice a change" {
  memory = january.refilling(2, List.filled(200, copy "paid") + ["1"]).remembered(january_pins)
  expect january.refilling(2, ["paid"]).matched_with(memory).set_aside
    == [aside(amount, :cells_changed)]
}

test "a column that's newly named for a field ends its skip, but not its pair" {
  result = january.adding("Phone", phones).adding("Email", addresses).matched_with(january_memory())
  expect result.set_aside == [aside(no_phone, :named_column_appeared)]
  expect outcome_with_memory(result)
    == ["email=0 at 69 remembered", "amount=2 at 55 remembered", "phone=5 at 100", "city=4 at 75"]
}

test "a named column that's spoken for ends a skip too, until the field is skipped again" {
  month = january.adding("Phone", phones)
  pin: Pin = each(:pair("city", 5), :skip_column(5))
  result = month.matched_with(january_memory(), [pin])
  expect result.set_aside == [aside(no_phone, :named_column_appeared)]
  expect result.matching.column_for("phone") == 3

  later = month.matched_with(month.remembered([pin, :skip_field("phone")], january_memory()))
  expect later.set_aside == [] and later.matching.column_for("phone") is none
}

test "a field stays skipped if its named column was there, or if a mere lookalike appears" {
  with_phone = january.adding("Phone", phones)
  result = each(
    with_phone.adding("Email", addresses).matched_with(with_phone.remembered(january_pins)),
    january.adding("Work phone", phones).matched_with(january_memory()),
  )

  expect outcome_with_memory(result)
    == ["email=0 at 69 remembered", "amount=2 at 55 remembered", "city=4 at 75"]
  expect result.set_aside == []
}

test "a skipped heading stays skipped until it's pinned" {
  first = Month { fields: [january.fields[0]], columns: [] }.adding("Manager Email", addresses)
  memory = first.remembered([:skip_column(0)])
  next = Month { ..first, columns: [january.columns[4], first.columns[0]] }
  result = next.matched_with(memory)
  expect outcome_with_memory(result) == [] and result.set_aside == []
  expect result.matching.missing == ["email"]

  pinned = next.matched_with(memory, [:pair("email", 1)])
  expect outcome_with_memory(pinned) == ["email=1 at 69 pinned"]
  expect pinned.set_aside == [aside(:skip_heading("Manager Email"), :pinned_today)]
}

test "a field that was last pinned to a blank heading is open again" {
  memory = january.adding("", addresses).remembered([:pair("email", 5)], january_memory())
  expect outcome_with_memory(january.matched_with(memory))
    == ["amount=2 at 55 remembered", "city=4 at 75", "email? 0 at 69, 1 at 69"]
}

test "a heading that's full of marks is saved, and followed" {
  month = january.renaming(0, "a\"b\\c,d\te\nf€g")
  memory = month.remembered([:pair("email", 0)])
  expect Memory.from_text(memory.to_text()) == memory
  expect outcome_with_memory(month.matched_with(Memory.from_text(memory.to_text())))
    .has("email=0 at 50 remembered")
}

test "a match with an empty memory is a match with none" {
  pins: List<Pin> = each([], january_pins)
  expect january.matched_with(Memory(), pins)
    == MatchingWithMemory { matching: january.matched(pins), remembered: [], set_aside: [] }
}

test "the options apply to the other fields, and not to a remembered choice" {
  month = Month { fields: [january.fields[0], january.fields[3]], columns: [] }
    .adding("Contact", ["ann@example.com"])
    .adding("City", ["Leeds"])

  memory = month.remembered([:pair("email", 0)])
  options = Options { empty_score: 100, margin: 25 }
  result = match_with_memory(month.fields, month.headings(), month.rows(), memory, [], options)
  expect outcome_with_memory(result) == ["email=0 at 50 remembered", "city? 1 at 75"]
  expect result.set_aside == []

  candidates: List<Candidate> = [Candidate { column: 1, score: 75, shortfall: 25 }]
  expect result.matching.close_calls == [CloseCall { field: "city", suggestion: none, candidates }]
}

test "a bad pin is still refused" {
  expect january.matched_with(january_memory(), [:pair("email", 9)]) fails Problem.unknown_column(9)
}

test "a caller with no memory can still list every part of a result, and every problem" {
  Matching { mapping, close_calls: _, missing: _ } = january.matched(january_pins) catch problem {
    match problem {
      :duplicate_field(_)
        | :unknown_field(_)
        | :unknown_column(_)
        | :conflicting_pins(_, _)
        | :too_large => fail problem
    }
  }

  expect mapping["city"] is Match { column: 4, score: 75, is_pinned: false }
}
