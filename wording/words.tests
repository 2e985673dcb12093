fn texts(text: Str) -> List<Text> { split(text).map(word => word.text) }

test "the style of a name doesn't change its words" {
  name = each("First Name", "first_name", "firstName", "FIRST-NAME", " first\u{a0}\nname: *")
  expect texts(name) == ["first", "name"]
}

test "an acronym and a number are words of their own" {
  expect texts("VATNumber") == ["vat", "number"]
  expect texts("customerID") == ["customer", "id"]
  expect texts("address12b") == ["address", "12", "b"]
}

test "accents, wide letters and invisible characters are ignored" {
  expect texts(each("Prénom", "Pre\u{301}nom", "\u{feff}prenom", "ＰＲＥＮＯＭ")) == ["prenom"]
  expect texts("Straße") == ["strasse"]
  expect texts("Owner’s name") == ["owners", "name"]
}

test "other scripts keep their words" {
  expect texts("Дата рождения") == ["дата", "рождения"]
  expect texts("ग्राहक नाम") == ["ग्राहक", "नाम"]
  expect texts("氏名") == ["氏名"]
  expect texts("メール").size == 1  // Its long vowel mark looks like a dash.
}

fn in_full(text: Str) -> List<Text> { texts(text).map(word => spelled_out(word)) }

test "a symbol that means something is a word" {
  expect in_full(each("Order #", "Order No.", "order_nr")) == ["order", "number"]
  expect in_full("Order num") == ["order", "number"]
  expect in_full(each("Discount%", "discount_pct")) == ["discount", "percent"]
  expect in_full("R&D") == ["r", "and", "d"]
  expect texts("<18 >65 65+") == ["<", "18", ">", "65", "65", "+"]
  expect texts("Price (€)") == ["price", "€"]
}

test "a number ends at anything visible that isn't a digit" {
  for code in 0..0x2_0000 {
    c = Char.of(u32(code)) else continue
    if unicode.is_digit(c) or unicode.is_default_ignorable(c) { continue }
    found = texts("1{c}2")
    expect (c, found.first(), found.last()) == (c, some("1"), some("2"))
  }
}

test "punctuation alone has no words" { expect texts(each("", "  ", "--", "?")).is_empty() }

test "no word is blank" (text: Text) { expect texts(text).all(word => not word.is_blank()) }
