// When an "s" makes a plural, and when it's a word.

import columnmatch { Field }
import ./helpers/fields { integer, match_headings, number }
import ./helpers/outcomes { outcome }

test "an \"s\" in a word, or in brackets straight after it, is a plural" {
  (field, heading, score): (Field, Text, Int) = each(
    (Field { name: "email", kind: :email }, "Email(s)", 95),
    (Field { name: "address" }, "Address(es)", 70),
    (Field { name: "sku" }, "SKUs", 70),
    (Field { name: "customer_name" }, "Customer's name", 70),
    (number("us_sales"), "Sales U.S.", 75),
  )

  expect outcome(match_headings([field], [heading])) == ["{field.name}=0 at {score}"]
}

test "a size or a country isn't a plural" {
  expect outcome(match_headings([integer("qty")], ["Qty S", "Qty M", "Qty L"]))
    == ["qty? 0 at 55, 1 at 55, 2 at 55"]
  expect outcome(match_headings([integer("qty")], ["Qty (S)", "Qty (M)", "Qty (L)"]))
    == ["qty? 0 at 55, 1 at 55, 2 at 55"]
  expect outcome(match_headings([number("sales")], ["Sales ES", "Sales FR", "Sales DE"]))
    == ["sales? 0 at 55, 1 at 55, 2 at 55"]
}

test "excluding the total doesn't exclude a size" {
  fields = ["qty_s", "qty_m"].map(name => Field { ..integer(name), exclusions: ["qty"] })
  expect outcome(match_headings(fields, ["Qty S", "Qty M", "Qty"]))
    == ["qty_s=0 at 80", "qty_m=1 at 80"]
}

test "an \"s\" that only seems to be a plural is taken for one" {
  (name, heading, score): (Text, Text, Int) =
    each(("units", "Unit S", 80), ("qty", "Qty(S)", 75), ("https_port", "HTTP port", 75))

  expect outcome(match_headings([integer(name)], [heading])) == ["{name}=0 at {score}"]
}

test "two fields that differ by a last \"s\" are both left open, each with its own column first" {
  fields = [integer("http_port"), integer("https_port")]
  matching = match_headings(fields, ["HTTP port", "HTTPS port"])
  expect outcome(matching) == ["http_port? 0 at 80, 1 at 75", "https_port? 0 at 75, 1 at 80"]
  expect matching.close_calls.map(call => call.candidates[0].column) == [0, 1]
}
