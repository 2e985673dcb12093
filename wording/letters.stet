// Compares the letters of two headings apart from plurals, wherever each of them breaks its words.
// Neither's words will do alone, since "E-mails" has too many and "MANAGERSEMAIL" too few.

import ./plurals

pub type Letters {
  // The words, with a space on each side of each.
  spaced: Text,

  // These have to be equal, and comparing them first rules out most headings quickly.
  fixed: List<u8>,
}

// Takes the words with a space between them.
pub fn Letters.new(text: Str) -> Letters {
  Letters { spaced: " {text} ", fixed: plurals.fixed_letters(text) }
}

// How far a heading has been read.
type Place { done: [u8], rest: [u8] }

fn Letters.place(self, left: Size) -> Place {
  rest = @spaced.bytes.last_items(left)
  Place { done: @spaced.bytes[..@spaced.size - rest.size], rest }
}

// An "s" may end one word or start the next, so this follows each reading.
pub fn are_same(ours: Letters, theirs: Letters) -> Bool {
  if ours.fixed != theirs.fixed { return false }

  // For each number of bytes left in ours, those left in theirs after reading the same.
  var reached = Map<Size, List<Size>>()
  reached[left_after(ours.spaced, 0)] = [left_after(theirs.spaced, 0)]
  for left in reverse 1..ours.spaced.size {
    for their_left in reached.swap_remove(left) else [] {
      (here, there) = (ours.place(left), theirs.place(their_left))
      for (a, b) in steps(here, there) {
        reached.get_or_insert(left_after(here.rest, a), []).push_unique(left_after(there.rest, b))
      }
    }
  }

  reached.get(0) is some(ends) and ends.has(0)
}

// How many bytes are left after so many letters, and any space that follows them.
fn left_after(text: [u8], count: Size) -> Size {
  text[text.first_items(count).size..].trim_start().size
}

// How many letters of each can be read as the same: one letter, or two forms of a word's end. That
// end has to show in at least one of them.
fn steps(here: Place, there: Place) -> List<(Size, Size)> {
  ours = here.rest.first() else return []
  theirs = there.rest.first() else return []

  var found: List<(Size, Size)> = if ours == theirs { [(1, 1)] } else { [] }

  // One letter has no plural, so "Qty XS" isn't "Qty X".
  if here.starts_word() and there.starts_word() { return found }

  // Only the singular still has its last letter, as in "city" and "cities".
  tails = plurals.tails_of(if plurals.may_drop(theirs) { theirs } else { ours })
  for a in here.tail_sizes(tails) {
    for b in there.tail_sizes(tails) {
      if a != b and (here.rest.get(a) == ' ' or there.rest.get(b) == ' ') { found.push((a, b)) }
    }
  }

  found
}

// The sizes of the tails that come next.
fn Place.tail_sizes(self, tails: [List<u8>]) -> List<Size> {
  // An "s" that stands apart is no part of the word before it, so "Class S" isn't "Classes".
  if @starts_word() and @rest.starts_with("s ") { return [] }

  // A word keeps its own ending, so "Items old" isn't read as "Item sold".
  sizes: List<Size> = tails.filter(tail => @rest.starts_with(tail)).map(tail => tail.size)
  if sizes.first_where(size => @rest.get(size) == ' ') is some(whole) { [whole] } else { sizes }
}

// Initials such as "I.D." are one word.
fn Place.starts_word(self) -> Bool {
  @done.ends_with(" ") and @done.last_items(3) is not [' ', 'a'..='z', ' ']
}
