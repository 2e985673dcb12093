fn fits(kind: Kind, cell: Str) -> Bool { Judge(kind).count_fitting([cell]) == 1 }

fn points(kind: Kind, cells: [Text]) -> Points { Judge(kind).verdict(cells).points }

fn emails_among(fitting: Size, total: Size) -> Int {
  points(:email, List.filled_by(total, at => if at < fitting { "a@example.com" } else { "a" }))
}

test "email addresses" {
  expect fits(:email, each("ann@example.com", "a.b+c@mail.example.co.uk", "zoë@bücher.example"))
  expect not fits(:email, each("ann", "@ann.lee", "a@b", "a b@c.com", "a@b@c.com", "2@3.50"))
}

test "web addresses" {
  expect fits(:url, each("https://example.com/a?b", "HTTP://intranet", "www.example.com/shop"))
  expect not fits(:url, each("https://", "ann@example.com", "3.50", "see example.com", "a..com"))
  expect not fits(:url, each("https://example.com is down", "example.com/a b"))
  expect not fits(:url, each("example.com:", "example.com:shop", "a.b:1@example.com", "?a.com"))
}

test "a web address on a domain fits with or without its scheme" {
  domain = each("example.com", "a-1.example.co.uk", "bu\u{308}cher.example", "उदाहरण.भारत")
  rest = each("", ":8080") + each("", "/", "/a.b:c") + each("", "?to=a@b/c") + each("", "#top")
  expect fits(:url, "{each("", "http://", "HTTPS://")}{domain}{rest}")
}

test "phone numbers" {
  expect fits(:phone, each("+1 (555) 010-0199", "555.010.0199", "020 7946 0958", "5550100"))
  expect not fits(:phone, each("12345", "2024-01-05", "12345.67", "-5550100", "INV-5550100"))
}

test "a phone number has 7 to 15 digits, however it's punctuated" {
  count = each(1..=20)
  expect fits(:phone, "5".repeat(count)) == (7 <= count <= 15)
  expect fits(:phone, each("030/5550100", "(+44) 20 7946 0958"))
}

test "booleans" {
  expect fits(:boolean, each("TRUE", "False", "yes", "no", "t", "F", "Y", "n", "1", "0", "x"))
  expect not fits(:boolean, each("maybe", "2"))
}

test "listed values, whatever their case and accents" {
  kind = Kind.one_of(["Café", "A+"])
  expect fits(kind, each("CAFE", "a+"))
  expect not fits(kind, each("tea", "A-"))
}

test "blank cells, placeholders and short rows give no samples" {
  rows: List<List<Text>> = [["a", " 1\u{a0}"], ["b", " "], ["c", "N/A"], ["d"], [], ["e", "2", "z"]]
  expect samples_by_column(rows, 2)[1] == ["1", "2"]
}

test "each placeholder is blank, in any case" {
  expect samples_by_column([[each("-", "n/a", "#N/A", " NULL ")], ["none"]], 1)[0] == ["none"]
}

test "the points follow the share of cells that fit" {
  expect [0, 5, 10, 15, 19, 20].map(count => emails_among(count, 20)) == [0, 5, 10, 30, 46, 50]
  expect [49, 50, 52, 99].map(count => emails_among(count, 100)) == [9, 10, 11, 49]
}

test "numbers say less than addresses do, and text says nothing" {
  expect points(:integer, ["1", "2"]) == 30
  expect points(:text, ["1", "2"]) == 25
  expect points(:email, []) == 25
}

test "each type gets its own points when every cell fits" {
  (kind, cell, expected) = each(
    (Kind.number, "1.5", 30),
    (Kind.boolean, "yes", 30),
    (Kind.date, "2026-01-05", 50),
    (Kind.phone, "555 010 0199", 50),
    (Kind.url, "example.com", 50),
    (Kind.one_of(["red"]), "red", 50),
  )

  expect points(kind, [cell]) == expected and points(kind, ["?"]) == 0
}

fn points_for(kind: Kind, cell: Text) -> Int { points(kind, samples_by_column([[cell]], 1)[0]) }

test "a cell scores the same with other spaces, other dashes or invisible marks" {
  (kind, cell) = each(
    (Kind.integer, "-1 234"),
    (Kind.number, "1 234,5e-3"),
    (Kind.boolean, "yes"),
    (Kind.date, "05-Jan-24 9:30 AM"),
    (Kind.email, "ann@my-shop.example"),
    (Kind.phone, "+1 555 010-0199"),
    (Kind.url, "my-shop.example"),
    (Kind.one_of(["Part-time job"]), "part-time job"),
    (Kind.one_of(["Part\u{2011}time\u{a0}job\u{200b}"]), "part-time job"),
    (Kind.date, "-"),
    (Kind.date, " "),
  )

  space = each(" ", "\u{a0}", "\u{202f}")
  dash = each("-", "\u{2011}", "–", "−")
  mark = each("", "\u{200b}", "\u{202c}", "\u{feff}")
  typeset = "{mark}{space}{cell.replace(" ", space).replace("-", dash)}{mark}"
  expect points_for(kind, typeset) == points_for(kind, cell) >= no_evidence
}

test "the order of the cells doesn't matter" (kind: Kind, cells: List<Text>) {
  expect points(kind, cells) == points(kind, cells.reversed())
}

test "one fitting cell is a fit, even if it earns no points" {
  misfits = List.filled(200, copy "paid")
  expect Judge(:number).verdict(misfits + ["1"]) == Verdict { points: 0, fit: :some_fit }
  expect Judge(:number).verdict(misfits) == Verdict { points: 0, fit: :none_fit }
  expect Judge(:text).verdict(misfits).fit == :some_fit
  expect Judge(each(Kind.number, Kind.text)).verdict([]).fit == :no_cells
}
