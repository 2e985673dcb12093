import random

fn compare(heading: Str, name: Str) -> Int { points(Phrase(heading), Phrase(name)) }

test "the same letters score in full, however they're spaced" {
  (heading, name) = each(
    ("E-mail", "email"),
    ("FIRSTNAME", "first_name"),
    ("Address1", "address 1"),
    ("Order #", "order_number"),
    ("The", "the"),
  )

  expect compare(heading, name) == 50
}

const vocabulary: List<Text> = [
  "Order", "No", "Nr", "Num", "Pct", "Of", "The", "Ids", "Été", "A", "7",
]

const joints: List<Text> = ["", " ", "_", "-", ". ", "'"]

// Two numbers always have something between them, or they'd be another number.
fn styled(edit rng: random.Rng, parts: [Text]) -> Text {
  var text = ""
  for part in parts {
    joint = joints[rng.below(joints.size)]
    text.add(if joint.is_empty() and part == "7" { " " } else { joint })
    text.add([part, unicode.upper(part), unicode.lower(part)][rng.below(3)])
  }

  text
}

test "any words score in full against themselves in another case and spacing" (seed: Int) {
  var rng = random.new(seed)
  parts = List.filled_by(rng.between(1, 4), _ => vocabulary[rng.below(vocabulary.size)])
  expect compare(styled(edit rng, parts), styled(edit rng, parts)) == 50
}

test "word order, plurals and filler words cost little" {
  (heading, name) = each(
    ("Date of Birth", "birth_date"),
    ("Notes", "note"),
    ("Categories", "category"),
    ("Addresses", "address"),
    ("Taxes", "tax"),
    ("Batches", "batch"),
    ("Name of the owner", "owner_name"),
    ("Customer IDs", "customer_id"),
    ("Zip code (billing)", "billing_zipcode"),
  )

  expect compare(heading, name) == 45
}

const nouns: List<Text> = ["qty", "sales", "tax", "address", "batch", "email", "units"]

test "an \"s\" or \"es\" that stands apart scores as any other word does" {
  (noun, ending) = (each(nouns), each("S", "s", "ES", "es"))
  for layout in [" _", "-_", "._", "/_", ", _", " (_)", " [_]", " '_'", "(_ only)", " _ total"] {
    for other in [noun, "{noun} total", "total {noun}"] {
      (ours, plain) = (noun + layout.replace("_", ending), noun + layout.replace("_", "FR"))
      expect (ours, other, compare(ours, other)) == (ours, other, compare(plain, other))
      expect (other, ours, compare(other, ours)) == (other, ours, compare(other, plain))
    }
  }
}

test "an \"s\" that belongs to its word makes a plural, wherever the word is" {
  (singular, plural) = each(
    ("email", "Email(s)"),
    ("email", "EMAIL[S]"),
    ("email", "Email（s）"),
    ("tax", "Tax(es)"),
    ("sku", "SKUs"),
    ("id", "I.D.s"),
    ("id", "I.D.'s"),
    ("number", "No.(s)"),
    ("number", "No.s"),
    ("number", "#s"),
    ("owner", "Owner'S"),
    ("owner", "Owner´s"),
    ("owner", "Owner`s"),
    ("owner", "Owner‘s"),
  )

  for other in ["{singular} total", "total {singular}"] {
    expect compare("{plural} total", other) == 45 and compare(other, "Total {plural}") == 45
  }
}

test "punctuation, plurals and order can all differ at once" {
  (heading, name) = each(
    ("D.O.B. of the spouses", "spouse_dob"),
    ("E-mail-addresses (work)", "work_emailaddress"),
    ("V.A.T. Nos.", "vat_number"),
    ("Customer IDs", "customer I.D."),
    ("Rates, U.S.D. to E.U.R.", "usd_to_eur_rate"),
    ("Discount pcts", "discount %"),
  )

  expect compare(heading, name) == 45 and compare(name, heading) == 45
}

test "each way of having the same words catches a heading that the other two miss" {
  (heading, name, ways) = each(
    ("MANAGERSEMAIL", "manager_email", [true, false, false]),
    ("D.O.B. of spouse", "spouse_dob", [false, true, false]),
    ("Sub-total due (subtotaldue)", "due_subtotaldue_subtotal", [false, false, true]),
  )

  (ours, theirs) = (Phrase(heading), Phrase(name))
  expect points(ours, theirs) == 45
  expect letters.are_same(ours.letters, theirs.letters) == ways[0]
  expect are_same_in_any_order(ours, theirs) == ways[1]
  expect (points_joining(ours, theirs, usual_parts) == 45) == ways[2]
}

test "ignoring punctuation doesn't make other words the same" {
  (heading, name, expected) = each(
    ("Qty XS", "qty_x", 5),
    ("AS400", "a400", 5),
    ("Items sold", "items_old", 5),
    ("Class S", "classes", 25),
    ("Cost", "cot", 0),
    ("Qty X L S", "qty_xl", 27),
    ("Q1.1 totals", "q11_total", 5),
    ("Spouse's D.O.B.", "dob", 0),
    ("E.U.R. to U.S.D.", "usd_to_eur", 2),
    ("D.O.B. 1 P.I.N. 2", "dob_2_pin_1", 3),
  )

  expect compare(heading, name) == expected and compare(name, heading) == expected
}

test "a typo or an abbreviation only resembles the name" {
  (heading, name) = each(
    ("Adress", "address"),
    ("Emial", "email"),
    ("Горад", "город"),
    ("Emal", "email"),
    ("Qty", "quantity"),
    ("Wt", "weight"),
    ("Amt", "amount"),
    ("Description", "desc"),
    ("DOB", "date of birth"),
    ("County", "country"),
    ("Planes", "plan"),
  )

  expect compare(heading, name) == 32
}

test "a heading of filler words isn't part of every name" { expect compare("Of the", "email") == 0 }

test "words that are too short or too far apart don't resemble each other" {
  (heading, name) = each(
    ("Sate", "site"),    // A typo needs five letters.
    ("Style", "state"),  // It's also just one edit.
    ("Cat", "contact"),  // An abbreviation that skips letters has no vowels after the first.
    ("Cost", "customer"),
    ("Pay", "priority_a"),
    ("Qtz", "quantity"),
    ("Гд", "город"),
    ("Q", "quantity"),
    ("As", "a"),           // One letter has no plural.
    ("FN", "first name"),  // An acronym needs three letters.
  )

  expect compare(heading, name) == 0
}

test "each extra word lowers the resemblance" {
  expect compare("E-mail address", "email") == 25
  expect compare("Main contact email", "email") == 23
  expect compare("Name", "first name") == 25
}

test "headings that disagree on a word score little" {
  (heading, name) = each(
    ("Last name", "first name"),
    ("Address 2", "address 1"),
    ("Sales 10000", "sales 1000"),
    ("Discount %", "discount $"),
    ("Max quantity", "min quantity"),
    ("Employer phone", "employee phone"),
  )

  expect compare(heading, name) == 5
}

test "two numbers don't run together into one" {
  expect compare("Q1.1", "Q11") == 4 and compare("1.2", "12") == 0
}

test "the parts of a number don't match in another order" {
  expect compare("Q1.2", "q2_1") == 5
  expect compare("Size 1.5", "size 5.1") == 5
  expect compare("Q1.2.3", "q2_3_1") == 5
}

test "another number always counts as a disagreement" (a: u16, b: u16) {
  expect compare("Sales {a}", "sales_{b}") == if a == b { 50 } else { 5 }
  expect compare("Q{a}.{b}", "q{b}_{a}") == if a == b { 50 } else { 5 }
}

test "a number stays with the word before it, wherever the two move" {
  (child, phone) = (each(1..=3), each(1..=3))
  (ours, theirs) = (each("Child ", "Child #", "Children "), each("phone ", "phone no. ", "phones "))
  heading = each("{ours}{child} {theirs}{phone}", "{theirs}{phone} of the {ours}{child}")
  score = compare(heading, each("child_1_phone_2", "phone_2_child_1"))
  expect (score < 10) == (child != 1 or phone != 2)
}

// Each has the ways that a heading may write it. A name uses the first.
const counted_things: List<List<Text>> = [
  ["adult", "Adults"],
  ["child", "of the child"],
  ["bedroom", "Bed room"],
  ["email", "E-mail"],
]

const amounts: List<Text> = ["1", "2", "3", "12", "99", "1.5", "1.2"]

// Gives each thing its amount, in a random order, with all the amounts first or all last.
fn tally(edit rng: random.Rng, things: [Text], numbers: [Text]) -> Text {
  is_number_first = rng.chance(0.5)
  var parts = List.filled_by(things.size, at => {
    if is_number_first { "{numbers[at]} {things[at]}" } else { "{things[at]} {numbers[at]}" }
  })

  rng.shuffle(edit parts)
  parts.join(" ")
}

test "two tallies agree exactly if each thing has the same number in both" (seed: Int) {
  var rng = random.new(seed)
  things = rng.sample(counted_things, rng.between(2, 4))
  ours = things.map(_ => amounts[rng.below(amounts.size)])
  var theirs = copy ours
  rng.shuffle(edit theirs)

  heading = tally(edit rng, things.map(forms => forms[rng.below(forms.size)]), ours)
  name = tally(edit rng, things.map(forms => forms[0]), theirs)
  for score in [compare(heading, name), compare(name, heading)] {
    expect if ours == theirs { score >= 45 } else { score < 10 }
  }
}

test "an ordinal belongs to the word after its ending" {
  ordinals = [(1, "st"), (2, "nd"), (3, "rd"), (4, "th"), (11, "th"), (12, "th"), (21, "ST")]
  ((parent, first), (phone, second)) = (each(ordinals), each(ordinals))
  heading = "{parent}{first} Parent {phone}{second} Phone"
  expect compare(heading, "parent_{parent}_phone_{phone}") == 27
  expect (compare(heading, "parent_{phone}_phone_{parent}") < 10) == (parent != phone)
}

test "numbers only lead in a heading that starts with one below 100, and doesn't end with one" {
  (heading, agreeing, disagreeing) = each(
    ("99 Adult 2 Child", "adult_99_child_2", "adult_2_child_99"),
    ("007 Adult 2 Child", "adult_007_child_2", "adult_2_child_007"),
    ("٩٩ Adult ٢ Child", "adult_٩٩_child_٢", "adult_٢_child_٩٩"),
    ("#1 Adult #2 Child", "adult_no_1_child_no_2", "adult_no_2_child_no_1"),
    ("2 St 1 Rd", "st_2_rd_1", "st_1_rd_2"),
    ("100 Adult 2 Child", "adult_2_child_100", "adult_100_child_2"),
    ("1 Adult 2 Child 3", "adult_2_child_3_1", "adult_1_child_2_3"),
    ("Rate 1 Adult 2 Child", "rate_adult_2_child_1", "rate_adult_1_child_2"),
  )

  expect compare(heading, agreeing) == 45 and compare(heading, disagreeing) == 9
}

test "whole numbers can move about in a heading" {
  expect compare("Q1.2 Age", "age_q1_2") == 45
  expect compare("Q1 2024", "2024 Q1") == 45
  expect compare("Q1 2024 sales", "sales_2024_q1") == 45
  expect compare("Sales Q1 and Q2", "q1_and_q2_sales") == 45
}

// Each word, and then the other ways that a heading may write it.
const rate_words: List<List<Text>> = [
  ["case", "Cases"],
  ["quantity", "Qty", "quantitiy"],
  ["headcount", "head count"],
  ["usd", "the USD"],
  ["usdt"],
]

// Joins the words with the pivot among them, each at its own side.
fn around(pivot: Str, parts: [Text], is_after: [Bool], order: [Int]) -> Text {
  before = order.filter(at => not is_after[at]).map(at => parts[at])
  after = order.filter(at => is_after[at]).map(at => parts[at])
  "{before.join(" ")} {pivot} {after.join(" ")}"
}

test "words disagree exactly if one crosses \"to\" or \"per\" in each direction" (seed: Int) {
  var rng = random.new(seed)
  pivot = ["to", "per", "by"][rng.below(3)]
  chosen = rng.sample(rate_words, rng.between(2, 5))
  ours = chosen.map(_ => rng.chance(0.5))
  theirs = chosen.map(_ => rng.chance(0.5))

  var order = List.filled_by(chosen.size, at => Int(at))
  name = around(pivot, chosen.map(forms => forms[0]), theirs, order)
  rng.shuffle(edit order)
  heading = around(pivot, chosen.map(forms => forms[rng.below(forms.size)]), ours, order)

  have_traded =
    order.any(at => ours[at] and not theirs[at]) and order.any(at => theirs[at] and not ours[at])

  score = compare(heading, name)
  expect if have_traded and pivot != "by" { score < 10 } else { score >= 32 }
}

test "an inverse disagrees despite extra or repeated words" {
  (heading, name) = each(
    ("Daily EUR to USD", "usd_to_eur"),
    ("Net sales to gross sales", "gross_sales_to_net_sales"),
    ("Unit cost, cases per unit", "unit_cost_units_per_case"),
    ("Year to date, EUR to USD", "usd_to_eur"),
    ("EUR to USD, year to date", "usd_to_eur_year_to_date"),
    ("Cost per day, EUR to USD", "cost_per_day_usd_to_eur"),
    ("Cost per day per unit", "cost_per_unit_per_day"),
    ("Qty per case", "cases_per_quantity"),
    ("5.1 to 1.5", "1_5_to_5_1"),
  )

  expect compare(heading, name) < 10 and compare(name, heading) < 10
}

test "a word that's on both sides hasn't traded, and nor has one with no shared pivot" {
  (heading, name, expected) = each(
    ("Door to door price", "price_door_to_door", 45),
    ("Total net debts to total net assets", "total_net_debt_to_total_net_assets", 45),
    ("Costs per unit per day", "cost_per_unit_per_day", 45),
    ("To date, cost per mile", "cost_per_mile_to_date", 45),
    ("EUR/USD", "usd_eur", 45),
    ("EUR/USD", "usd_to_eur", 27),
  )

  expect compare(heading, name) == expected
}

const ways_to_write_number: List<Text> = [
  "Number", "Numbers", "Number(s)", "No.", "Nos.", "No(s)", "#", "#s", "Nr", "Nrs", "Num", "Nums",
  "№",
]

test "a count only resembles an identifier, however each writes \"number\"" {
  (things, thing) = each(("orders", "Order"), ("the sales orders", "Sales order"))
  for ours in ways_to_write_number {
    for theirs in ways_to_write_number {
      identifier = "{thing} {theirs}"
      for count in ["{ours} of {things}", "{things}, {ours} of"] {
        expect (count, identifier, compare(count, identifier)) == (count, identifier, 32)
        expect compare(identifier, count) == 32

        // Two counts, or two identifiers, still have the same words.
        expect compare(count, "{theirs} of {things}") >= 45
        expect compare(count, "{theirs} {things}") == 45
        expect compare(identifier, "{things} {ours}") >= 45
      }
    }
  }
}

test "being a count raises no score, and two counts may both end in \"number\"" {
  expect compare("Number of rooms", "order_number") == 5
  expect compare("Number of phone numbers", "the_number_of_phone_numbers") == 45
  expect compare("Order, number of", "ordernumber") == 32
}

const comparisons: List<List<Text>> = [
  ["<"],
  [">"],
  ["≤", "<=", "≦", "⩽"],
  ["≥", ">=", "≧", "⩾"],
  ["≠", "!=", "<>"],
]

test "two comparisons agree exactly if they mean the same" {
  (ours, theirs) = (each(0..comparisons.size), each(0..comparisons.size))
  for a in comparisons[ours] {
    expect compare("Age {a} 65", "age_65") < 30
    for b in comparisons[theirs] {
      score = compare("Age {a} 65", "age{b}65")
      expect if ours == theirs { score == 50 } else { score < 10 }
    }
  }
}

test "unrelated or blank headings score nothing" {
  (heading, name) =
    each(("City", "email"), ("Date", "data"), ("Idea", "id"), ("", "email"), ("", ""), ("--", "?"))

  expect compare(heading, name) == 0
}

// "Ship date" over a column of dates would be a confident match if it got 11.
test "however much else they share, headings that disagree stay under 10 and extra words under 30" {
  shared = "word ".repeat(200)
  expect compare("{shared} ship", "{shared} order") == 9
  expect compare("{shared} ship", shared) == 29
}

test "any two texts can be compared, and a text with words matches itself" (a: Text, b: Text) {
  expect compare(a, b) <= compare(a, a)
  expect compare(a, a) == if words.split(a).is_empty() { 0 } else { 50 }
}
