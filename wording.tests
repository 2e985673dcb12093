fn compare(heading: Str, name: Str) -> Int { points(Phrase(heading), Phrase(name)) }

test "the same letters score in full, however they're spaced" {
  (heading, name) = each(
    ("E-mail", "email"),
    ("FIRSTNAME", "first_name"),
    ("Address1", "address 1"),
    ("Order #", "order_number"),
    ("The", "the"),
  )

  expect compare(heading, name) == 50
}

test "word order, plurals and filler words cost little" {
  (heading, name) = each(
    ("Date of Birth", "birth_date"),
    ("Notes", "note"),
    ("Categories", "category"),
    ("Addresses", "address"),
    ("Customer IDs", "customer_id"),
    ("Zip code (billing)", "billing_zipcode"),
  )

  expect compare(heading, name) == 45
}

test "a typo or an abbreviation only resembles the name" {
  (heading, name) = each(
    ("Adress", "address"),
    ("Emial", "email"),
    ("Горад", "город"),
    ("Qty", "quantity"),
    ("Description", "desc"),
    ("DOB", "date of birth"),
    ("County", "country"),
    ("Planes", "plan"),
  )

  expect compare(heading, name) == 32
}

test "each extra word lowers the resemblance" {
  expect compare("E-mail address", "email") == 25
  expect compare("Main contact email", "email") == 23
  expect compare("Name", "first name") == 25
}

test "headings that disagree on a word score little" {
  (heading, name) = each(
    ("Last name", "first name"),
    ("Address 2", "address 1"),
    ("Sales 10000", "sales 1000"),
    ("Discount %", "discount $"),
    ("Max quantity", "min quantity"),
    ("Employer phone", "employee phone"),
  )

  expect compare(heading, name) == 5
}

test "two numbers don't run together into one" { expect compare("Q1.1", "Q11") == 4 }

test "the parts of a number don't match in another order" {
  expect compare("Q1.2", "q2_1") == 5
  expect compare("Size 1.5", "size 5.1") == 5
  expect compare("Q1.2.3", "q2_3_1") == 5
  expect compare("1.2", "12") == 0
}

test "whole numbers can move about in a heading" {
  expect compare("Q1.2 Age", "age_q1_2") == 45
  expect compare("Q1 2024", "2024 Q1") == 45
}

test "unrelated or blank headings score nothing" {
  (heading, name) =
    each(("City", "email"), ("Date", "data"), ("Idea", "id"), ("", "email"), ("", ""), ("--", "?"))

  expect compare(heading, name) == 0
}

test "any two texts can be compared, and a text with words matches itself" (a: Text, b: Text) {
  expect compare(a, b) <= compare(a, a)
  expect compare(a, a) == if words.split(a).is_empty() { 0 } else { 50 }
}

const alphabet: List<Char> = ['a', 'b', 'я']

fn all_edits(word: [Char]) -> List<List<Char>> {
  var edited = List<List<Char>>()
  for at in 0..=word.size {
    (before, after) = (copy word[..at], copy word[at..])
    for letter in alphabet { edited.push(before + [letter] + after) }
    if after.size >= 1 {
      edited.push(before + after[1..])
      for letter in alphabet { edited.push(before + [letter] + after[1..]) }
    }

    if after.size >= 2 { edited.push(before + [after[1], after[0]] + after[2..]) }
  }

  edited
}

test "two short words are one edit apart exactly if some edit turns one into the other" {
  var all: List<List<Char>> = [[]]
  for at in 0..40 {
    for letter in alphabet { all.push(all[at] + [letter]) }
  }

  for a in all {
    edited = all_edits(a)
    for b in all { expect is_one_edit_apart(a, b) == (a != b and edited.has(b)) }
  }
}
