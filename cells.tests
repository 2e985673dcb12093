fn fits(kind: Kind, cell: Str) -> Bool { count_fitting(kind, [cell]) == 1 }

fn emails_among(fitting: Size, total: Size) -> Int {
  points(:email, List.filled_by(total, at => if at < fitting { "a@example.com" } else { "a" }))
}

test "email addresses" {
  expect fits(:email, each("ann@example.com", "a.b+c@mail.example.co.uk", "zoë@bücher.example"))
  expect not fits(:email, each("ann", "@ann.lee", "a@b", "a b@c.com", "a@b@c.com", "2@3.50"))
}

test "web addresses" {
  expect fits(:url, each("https://example.com/a?b", "HTTP://intranet", "www.example.com/shop"))
  expect not fits(:url, each("https://", "ann@example.com", "3.50", "see example.com", "a..com"))
}

test "phone numbers" {
  expect fits(:phone, each("+1 (555) 010-0199", "555.010.0199", "020 7946 0958", "5550100"))
  expect not fits(:phone, each("12345", "2024-01-05", "12345.67", "-5550100", "INV-5550100"))
}

test "booleans" {
  expect fits(:boolean, each("TRUE", "no", "Y", "0"))
  expect not fits(:boolean, each("maybe", "2"))
}

test "listed values, whatever their case and accents" {
  kind = Kind.one_of(["Café", "A+"])
  expect fits(kind, each("CAFE", "a+"))
  expect not fits(kind, each("tea", "A-"))
}

test "blank cells, placeholders and short rows give no samples" {
  rows: List<List<Text>> = [["a", " 1\u{a0}"], ["b", " "], ["c", "N/A"], ["d"], [], ["e", "2", "z"]]
  expect samples(rows, 1) == ["1", "2"]
}

test "the points follow the share of cells that fit" {
  expect [0, 5, 10, 15, 19, 20].map(count => emails_among(count, 20)) == [0, 5, 10, 30, 46, 50]
}

test "numbers say less than addresses do, and text says nothing" {
  expect points(:integer, ["1", "2"]) == 30
  expect points(:text, ["1", "2"]) == 25
  expect points(:email, []) == 25
}

test "the order of the cells doesn't matter" (kind: Kind, cells: List<Text>) {
  sampled = cells.map(cell => cell[..])
  expect points(kind, sampled) == points(kind, sampled.reversed())
}
