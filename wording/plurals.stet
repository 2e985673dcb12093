// The English plurals that a heading may use. The rest of the package asks here for their endings.

// An ending goes after the singular, in place of its last letter if that's dropped.
table Ending | added: Str | dropped: Str {
  s          | "s"        | ""
  es         | "es"       | ""
  ies        | "ies"      | "y"
}

// Which endings a singular takes, by its last letter.
table takes(last: u8, ending: Ending) -> Bool {
  _                 | :s   => true
  's' or 'x' or 'h' | :es  => true
  'y'               | :ies => true
  _                 | _    => false
}

const changing_letters =
  ascii_set_where(c => Ending.all.any(ending => ending.added.has(c) or ending.dropped.has(c)))

// One letter has no plural, so a plural always starts as its singular does.
pub fn is_plural(word: Str, singular: Str) -> Bool {
  if singular.size < 2 or word.size <= singular.size { return false }
  Ending.all.any(ending => {
    word.strip_suffix(ending.added) is some(stem)
      and singular.strip_suffix(ending.dropped) == stem
      and takes(singular[singular.size - 1], ending)
  })
}

// The text, in any case, would make a plural if it were added to the singular as that stands.
pub fn is_ending(text: Str, singular: Str) -> Bool {
  last = singular.bytes.last() else return false
  Ending.all.any(ending => {
    ending.dropped.is_empty()
      and text.equals_no_case_ascii(ending.added)
      and takes(last.lower_ascii(), ending)
  })
}

// A singular and each of its plurals, from the singular's last letter on.
pub fn tails_of(last: u8) -> List<List<u8>> {
  var tails: List<List<u8>> = [[last]]
  for ending in Ending.all {
    if not takes(last, ending) { continue }
    tails.push(
      if ending.dropped.is_empty() {
        concat([[last], ending.added])
      } else {
        copy ending.added.bytes
      }
    )
  }

  tails
}

// A singular that ends in this letter may lose it in the plural.
pub fn may_drop(last: u8) -> Bool { Ending.all.any(ending => ending.dropped.has(last)) }

// Returns the letters that no plural or spacing changes, so a word and its plural have the same.
pub fn fixed_letters(text: Str) -> List<u8> {
  text.bytes.filter(letter => letter != ' ' and not changing_letters.has(letter))
}
