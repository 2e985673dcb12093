// Matches a customer's CSV file to a contact's fields, and then again once a person has settled the
// close calls.

import columnmatch { Field, Matching, Pin, match_columns }
import csv

const fields: List<Field> = [
  Field { name: "full_name", aliases: ["name", "contact"], is_required: true },
  Field { name: "email", kind: :email, is_required: true },
  Field { name: "phone", aliases: ["telephone", "mobile"], kind: :phone },
  Field { name: "plan", kind: :one_of(["free", "team"]) },
  Field { name: "birth_date", kind: :date },
]

const upload = """
  Contact,Work E-mail,Home E-mail,Tel.,Tier,Date of Birth,Comments
  Ann Lee,ann@example.com,ann@example.org,+1 555 010 0199,Team,5 Jan 1990,
  Bo Roy,bo@example.com,,020 7946 0958,Free,31/12/1985,Call first
  """

fn print_matching(matching: Matching, headings: [Text]) {
  for field, found in matching.mapping {
    reason = if found.is_pinned { "pinned" } else { "score {found.score}" }
    Console.print("  {field} <- {headings[found.column]} ({reason})")
  }

  for call in matching.close_calls {
    candidates = call.candidates.map(candidate => headings[candidate.column])
    Console.print("  {call.field} <- {candidates.join(" or ")}?")
  }

  if not matching.missing.is_empty() { Console.print("  missing: {matching.missing.join(", ")}") }
}

fn main() {
  lines = csv.rows(upload, ',')
  (headings, rows) = (lines[0], lines[1..])

  Console.print("At first:")
  print_matching(match_columns(fields, headings, rows), headings)

  Console.print("After a person has chosen:")
  pins: List<Pin> = [:pair("email", 1), :pair("plan", 4)]
  print_matching(match_columns(fields, headings, rows, pins), headings)
}
