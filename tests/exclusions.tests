// Fields that rule out some headings.

import columnmatch { Candidate, Field, Match, Matching, Options, SetAside, match_columns }
import ./helpers/months { Column, Month, addresses }

const email = Field {
  name: "email",
  kind: :email,
  is_required: true,
  exclusions: ["manager email"],
}

const unmatched = Matching { mapping: Map(), close_calls: [], missing: ["email"] }

fn excluding(exclusions: [Text]) -> Field { Field { ..email, exclusions } }

// Each column has two addresses.
fn sheet(fields: [Field], headings: [Text]) -> Month {
  Month { fields, columns: headings.map(heading => Column { heading, cells: addresses }) }
}

test "an excluded column is neither matched nor offered, whatever the options" {
  month = sheet([email], ["Manager Email"])
  options = each(Options {}, Options { empty_score: 0, margin: 100 })
  expect match_columns(month.fields, month.headings(), month.rows(), [], options) == unmatched
  expect sheet([excluding([])], ["Manager Email"]).matched().column_for("email") == 0
}

test "an exclusion ignores case, spacing, plurals and word order" {
  heading: Text = each("MANAGER_EMAIL", "ManagerEmail", "Manager E-mail", "Emails of the manager")
  expect sheet([email], [heading]).matched() == unmatched
}

test "a heading that only resembles an exclusion is matched as usual" {
  (heading, score): (Text, Int) =
    each(("Line manager email", 68), ("Mgr email", 69), ("Email", 100))
  expect sheet([email], [heading]).matched().mapping.get("email") == Match { column: 0, score }
}

test "the field is matched among the other columns" {
  month = sheet([email], ["Manager Email", "Work email"])
  expect month.matched().mapping.get("email") == Match { column: 1, score: 69 }

  open = month.adding("Home email", addresses).matched()
  expect open.missing == ["email"] and open.close_calls.size == 1
  expect open.close_calls[0].candidates.map(each => (each.column, each.shortfall)).sorted()
    == [(1, 0), (2, 0)]
}

test "another field can take the excluded column" {
  approver = Field { name: "approver", aliases: ["email"], kind: :email }
  matching = sheet([email, approver], ["Manager Email"]).matched()
  expect matching.column_for("approver") == 0
  expect matching.missing == ["email"] and matching.close_calls == []

  without = sheet([excluding([]), approver], ["Manager Email"]).matched()
  expect without.close_calls.map(call => call.field) == ["email", "approver"]
}

test "an unrelated heading can be excluded, but a blank one can't" {
  field = excluding(["referrer", each("", " \u{200b}")])
  expect sheet([field], ["Referrer"]).matched() == unmatched
  expect sheet([field], [""]).matched().close_calls.map(call => call.candidates)
    == [[Candidate { column: 0, score: 50, shortfall: 0 }]]
}

test "an exclusion wins over the field's own name and aliases" {
  (field, heading): (Field, Text) = each(
    (excluding(["email"]), "Email"),
    (Field { ..excluding(["contact"]), aliases: ["contact"] }, "Contact"),
  )

  expect sheet([field], [heading, "Work email"]).matched().column_for("email") == 1
}

test "a pin on an excluded heading is kept" {
  matching = sheet([email], ["Manager Email", "Email"]).matched([:pair("email", 0)])
  expect matching.mapping.get("email") == Match { column: 0, score: 69, is_pinned: true }
}

test "an exclusion holds beside a remembered choice" {
  amount = Field { name: "amount", kind: :number, is_required: true }
  month = sheet([email, amount], ["Manager Email"]).adding("Amount (GBP)", ["10.00", "20.00"])
  result = month.matched_with(month.remembered([:pair("amount", 1)]))
  expect result.matching.column_for("amount") == 1 and result.remembered == ["amount"]
  expect result.matching.missing == ["email"] and result.matching.close_calls == []
  expect result.set_aside == []
}

test "a choice of an excluded heading is set aside, even if it was made despite the exclusion" {
  earlier = sheet([each(excluding([]), email)], ["Manager Email"])
  memory = earlier.remembered([:pair("email", 0)])
  month = sheet([email], ["Manager Email", "Work email"])

  result = month.matched_with(memory)
  expect result.set_aside
    == [SetAside { choice: :pair("email", "Manager Email"), reason: :heading_excluded }]
  expect result.matching == month.matched() and result.remembered == []

  pinned = month.matched_with(memory, [:pair("email", 0)])
  expect pinned.matching.column_for("email") == 0
  expect pinned.set_aside.map(item => item.reason) == [:pinned_today]
}

// These are one heading to a memory, but only the first shows where its words end.
test "a choice is excluded by today's heading, and not by the one that was remembered" {
  (split, joined) = (sheet([email], ["EmailManager"]), sheet([email], ["EMAILMANAGER"]))
  expect split.matched_with(joined.remembered([:pair("email", 0)])).matching == unmatched
  expect joined.matched_with(split.remembered([:pair("email", 0)])).remembered == ["email"]
}

test "an excluded column neither ends a field's skip, nor keeps a named one from ending it" {
  field = Field { ..excluding(["email"]), aliases: ["contact"] }
  month = sheet([field], ["Email", "Work email"])
  skipped = month.matched_with(month.dropping(0).remembered([:skip_field("email")]))
  expect skipped.matching == unmatched and skipped.set_aside == []

  ended = month.adding("Contact", addresses).matched_with(month.remembered([:skip_field("email")]))
  expect ended.set_aside.map(item => item.reason) == [:named_column_appeared]
  expect ended.matching.column_for("email") == 2
}
