// Why the order of the columns doesn't matter to a memory. Each reason to set a choice aside asks
// only whether some column is a certain way, and the same is then true of the column's twin.

part of proved

// `second` is `first` with its columns shuffled.
spec fn are_twin_uploads(first: Upload, second: Upload, order: [Int], inverse: [Int]) -> Bool {
  are_inverses(order, inverse)
    and first.fields == second.fields
    and first.headings.size == order.size
    and second.headings.size == order.size
    and (every to, from in order { second.headings[to] == first.headings[from] })
    and are_moved_pins(first.pins, second.pins, order)
    and first.survey.has_named_column == second.survey.has_named_column
    and first.survey.fits.size == first.fields.size
    and second.survey.fits.size == first.fields.size
    and every at in 0..first.fields.size {
      first.survey.fits[at].size == order.size
        and second.survey.fits[at].size == order.size
        and every to, from in order { second.survey.fits[at][to] == first.survey.fits[at][from] }
    }
    and first.survey.excluded.size == first.fields.size
    and second.survey.excluded.size == first.fields.size
    and every at in 0..first.fields.size {
      first.survey.excluded[at].size == order.size
        and second.survey.excluded[at].size == order.size
        and every to, from in order {
          second.survey.excluded[at][to] == first.survey.excluded[at][from]
        }
    }
}

proof fn uploads_are_twins(
  fields: [Field],
  original: PinnedTable,
  shuffled: PinnedTable,
  order: [Int],
  first: Upload,
  second: Upload,
) {
  require is_shuffle(original, shuffled, order)
  require first.is_of(fields, original.headings, original.rows, original.pins)
  require second.is_of(fields, shuffled.headings, shuffled.rows, shuffled.pins)
  claim are_twin_uploads(first, second, order, inverse_of(order))

  inverse = inverse_of(order)
  prove every from, to in inverse { shuffled.headings[to] == original.headings[from] }

  prove every at in 0..fields.size {
    every to, from in order { second.survey.fits[at][to] == first.survey.fits[at][from] }
  } by {
    cells.same_cells_give_same_samples(shuffled.rows, to, original.rows, from)
  }
}

proof fn twin_uploads_are_mutual(first: Upload, second: Upload, order: [Int], inverse: [Int]) {
  require are_twin_uploads(first, second, order, inverse)
  claim are_twin_uploads(second, first, inverse, order)
}

proof fn headings_carry_over(
  first: Upload,
  second: Upload,
  order: [Int],
  inverse: [Int],
  heading: Str,
) {
  require are_twin_uploads(first, second, order, inverse)
  claim every to, from in order {
    second.is_headed(to, heading) == first.is_headed(from, heading)
  }

  claim if second.has_heading(heading) { first.has_heading(heading) }
  claim if second.is_repeated(heading) { first.is_repeated(heading) }
}

proof fn facts_carry_over(
  first: Upload,
  second: Upload,
  order: [Int],
  inverse: [Int],
  choice: RememberedChoice,
) {
  require are_twin_uploads(first, second, order, inverse)
  claim if second.has_pin_about(choice) { first.has_pin_about(choice) }
  claim if second.has_fit(choice, :none_fit) { first.has_fit(choice, :none_fit) }
  claim if second.skips_named(choice) { first.skips_named(choice) }
  claim if second.pairs_excluded(choice) { first.pairs_excluded(choice) }
  claim if choice.field() is some(name) and second.declares(name) { first.declares(name) }
}

proof fn reasons_are_alike(
  first: Upload,
  second: Upload,
  order: [Int],
  inverse: [Int],
  entry: Entry,
) {
  require are_twin_uploads(first, second, order, inverse)
  claim first.reason_against(entry) == second.reason_against(entry)

  // Each fact carries over in both directions, so it's true of both uploads or of neither.
  twin_uploads_are_mutual(first, second, order, inverse)
  facts_carry_over(first, second, order, inverse, entry.choice)
  facts_carry_over(second, first, inverse, order, entry.choice)
  if entry.choice.heading() is some(heading) {
    headings_carry_over(first, second, order, inverse, heading)
    headings_carry_over(second, first, inverse, order, heading)  // And the other way.
  }
}

proof fn applied_pin_moves(
  first: Upload,
  second: Upload,
  order: [Int],
  inverse: [Int],
  entry: Entry,
  ours: Pin,
  theirs: Pin,
) {
  require are_twin_uploads(first, second, order, inverse), first.reason_against(entry) is none
  require first.stands_for(ours, entry.choice), second.stands_for(theirs, entry.choice)
  claim are_moved_pins([ours], [theirs], order)
}

proof fn twins_sort_alike(
  first: Upload,
  second: Upload,
  order: [Int],
  inverse: [Int],
  entries: [Entry],
  our_pins: [Pin],
  our_rest: [SetAside],
  their_pins: [Pin],
  their_rest: [SetAside],
) {
  require are_twin_uploads(first, second, order, inverse)
  require first.sorts(entries, our_pins, our_rest), second.sorts(entries, their_pins, their_rest)
  decreases entries.size
  claim our_rest == their_rest and are_moved_pins(our_pins, their_pins, order)

  if entries.last() is some(entry) {
    earlier = entries[..entries.size - 1]
    reasons_are_alike(first, second, order, inverse, entry)
    if first.reason_against(entry) is none {
      twins_sort_alike(
        first,
        second,
        order,
        inverse,
        earlier,
        our_pins[..our_pins.size - 1],
        our_rest,
        their_pins[..their_pins.size - 1],
        their_rest,
      )
      applied_pin_moves(
        first,
        second,
        order,
        inverse,
        entry,
        our_pins[our_pins.size - 1],
        their_pins[their_pins.size - 1],
      )
    } else {
      twins_sort_alike(
        first,
        second,
        order,
        inverse,
        earlier,
        our_pins,
        our_rest[..our_rest.size - 1],
        their_pins,
        their_rest[..their_rest.size - 1],
      )
    }
  }
}

proof fn twins_are_marked_alike(
  field: Text,
  order: [Int],
  inverse: [Int],
  our_plain: Matching,
  our_pins: [Pin],
  ours: MatchingWithMemory,
  their_plain: Matching,
  their_pins: [Pin],
  theirs: MatchingWithMemory,
) {
  require are_inverses(order, inverse), are_moved_pins(our_pins, their_pins, order)
  require is_treated_alike(field, our_plain, their_plain, order)
  require columnmatch.is_marked(our_plain, our_pins, ours),
    columnmatch.is_marked(their_plain, their_pins, theirs)
  claim is_treated_alike(field, ours.matching, theirs.matching, order)
  claim ours.remembered.has(field) == theirs.remembered.has(field)
}
