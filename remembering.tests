test "headings are the same apart from case, invisible characters and spaces at the ends" {
  (ours, theirs) = each(
    ("Work E-mail", " WORK E-MAIL "),
    ("Work E-mail", "\u{feff} Work E-\u{ad}mail\u{a0}\u{200b}\t\r\n"),
    ("Straße", "STRASSE"),
    ("Οδός", "ΟΔΌΣ"),
    ("Café", "CAFE\u{200d}\u{301}"),
  )

  expect key_of(ours) == key_of(theirs)
}

test "any other difference makes another heading" {
  headings: List<Text> = [
    "Work E-mail", "Work Email", "Work  E-mail", "Work\tE-mail", "Work E-mails", "Wörk E-mail",
    "Work E-mail.", "10²", "102", "-", "N/A", "",
  ]

  expect Set.of(headings.map(heading => key_of(heading))).size == headings.size
}
