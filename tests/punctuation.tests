// Headings that differ from a name or an exclusion in punctuation, and perhaps in plurals too.

import columnmatch { Field, Options, match_columns }
import random
import unicode
import ./helpers/drawing { pick }
import ./helpers/fields { integer, match_headings }
import ./helpers/outcomes { outcome }

test "a name in capitals with no spaces is matched" {
  (name, heading) = each(("order_no", "ORDERNO"), ("num_items", "NUMITEMS"), ("noshow", "No-show"))
  expect match_columns([Field { name }], [heading], []).column_for(name) == 0
}

test "a heading that differs from a name in both punctuation and plurals is named for it" {
  expect outcome(
    match_headings([Field { name: "email", kind: :email }], ["E-mail(s)", "Work email"])
  ) == ["email=0 at 95"]
  expect outcome(match_headings([Field { name: "vat_number" }], ["V.A.T. Numbers"]))
    == ["vat_number=0 at 70"]
  expect outcome(match_headings([integer("order_no")], ["Order Nos"])) == ["order_no=0 at 75"]
}

test "a heading that differs from an exclusion in both punctuation and plurals is excluded" {
  email = Field { name: "email", kind: :email, exclusions: ["manager email"] }
  heading: Text =
    each("Manager E-mail(s)", "Manager Email(s)", "Manager E-mails", "Managerʼs email")
  expect outcome(match_headings([email], [heading])) == []

  dob = Field { name: "dob", kind: :date, exclusions: ["spouse dob"] }
  expect outcome(match_headings([dob], ["Spouse's D.O.B."])) == []
}

// A word's singular and plural forms. Punctuation may come at each "·".
const vocabulary: List<List<Text>> = [
  ["manager", "managers", "manager's", "manager’s", "managerʼs", "managers'", "manager(s)"],
  ["e·mail", "e·mails", "e·mail(s)", "e·mail[s]"],
  ["d·o·b", "d·o·bs", "d·o·b's", "d·o·b(s)", "d·o·b.(s)"],
  ["s·s·n", "s·s·ns"],
  ["ad·dress", "ad·dresses", "ad·dress(es)", "ad·dress's"],
  ["com·pany", "com·panies", "com·pany's", "com·pany(s)"],
  ["tax", "taxes", "tax(es)"],
  ["sale", "sales"],
  ["es·ti·mate", "es·ti·mates"],
  ["no", "nos", "no(s)"],
  ["of"],
  ["7"],
]

const inner_marks: List<Text> = ["", "", "-", ".", " "]
const outer_marks: List<Text> = [" ", "_", "-", ". ", " / "]

// Writes each word in one of its forms, and runs it into the next unless `is_parted` says not to.
fn restyled(edit rng: random.Rng, words: [List<Text>], is_parted: [Bool]) -> Text {
  var text = ""
  for at, forms in words {
    var form = pick(edit rng, forms)

    // Otherwise the word before would take these letters for its plural, as in "TAXS.S.N".
    if at > 0 and not is_parted[at - 1] {
      for start in ["s", "es"] {
        if form.starts_with("{start}·") { form = start + form.trim_prefix("{start}·") }
      }
    }

    text.add(form.replace("·", pick(edit rng, inner_marks)))
    if is_parted[at] { text.add(pick(edit rng, outer_marks)) }
  }

  if rng.chance(0.5) { unicode.upper(text) } else { text }
}

// Each word's end shows in at least one of the two, or nothing would say that it's a word.
fn two_styles(edit rng: random.Rng) -> (Text, Text) {
  words = rng.sample(vocabulary, rng.between(1, 4))
  ours = words.map(_ => rng.chance(0.7))
  theirs = ours.map(is_parted => not is_parted or rng.chance(0.7))
  (restyled(edit rng, words, ours), restyled(edit rng, words, theirs))
}

test "a field is never given or offered an exclusion in another style" (seed: Int) {
  var rng = random.new(seed)
  for _ in 0..20 {
    (exclusion, heading) = two_styles(edit rng)
    field = Field { name: heading, exclusions: [exclusion] }
    matching = match_columns([field], [heading], [], [], Options { empty_score: 0, margin: 100 })
    expect (exclusion, heading, matching.mapping.size, matching.close_calls.size)
      == (exclusion, heading, 0, 0)
  }
}

test "a name or an alias in another style is a confident match" (seed: Int) {
  var rng = random.new(seed)
  for _ in 0..20 {
    (name, heading) = two_styles(edit rng)
    for field in [Field { name }, Field { name: "x", aliases: [name] }] {
      matching = match_columns([field], [heading], [])
      expect (name, heading, matching.column_for(field.name)) == (name, heading, some(0))
    }
  }
}
