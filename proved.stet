// The rules that compare two calls: shuffling the columns changes no confident match, an exclusion
// that excludes no heading changes nothing, and a memory that's saved is read back.

part proofs/shuffling, proofs/recalling, proofs/excluding

import ./assignment { Choice }
import ./cells
import ./columnmatch {
  Contest, Field, Match, Matching, MatchingWithMemory, Memory, Options, Pin, SetAside, can_keep,
  match_columns, match_with_memory,
}
import ./remembering { Entry, RememberedChoice, Upload }
import ./scoring

// What a call is given, apart from the fields and the options.
pub data PinnedTable { headings: List<Text>, rows: List<List<Text>>, pins: List<Pin> }

// Only the suggestions, and the order of tied candidates, are left out.
pub proof fn shuffling_changes_no_match(
  fields: [Field],
  original: PinnedTable,
  shuffled: PinnedTable,
  order: [Int],
  options: Options,
) {
  require is_shuffle(original, shuffled, order)
  claim if match_columns(
    fields, original.headings, original.rows, original.pins, options,
  ) returns before
      and match_columns(
        fields, shuffled.headings, shuffled.rows, shuffled.pins, options,
      ) returns after {
    every field in fields { is_treated_alike(field.name, before, after, order) }
  }

  if match_columns(fields, original.headings, original.rows, original.pins, options) returns before
      and match_columns(
        fields, shuffled.headings, shuffled.rows, shuffled.pins, options,
      ) returns after {
    first = original.contest(fields, options)
    second = shuffled.contest(fields, options)
    prove every at, field in fields { is_treated_alike(field.name, before, after, order) } by {
      call_decides_each_field(fields, original, options, at)
      call_decides_each_field(fields, shuffled, options, at)
      contests_are_twins(fields, original, shuffled, order, options)
      twins_are_decided_alike(first, second, order, inverse_of(order), at, before, after)
    }
  }
}

// Whether a call succeeds depends on the order of the columns only by way of `can_keep`.
pub proof fn shuffling_causes_no_refusal(
  fields: [Field],
  original: PinnedTable,
  shuffled: PinnedTable,
  order: [Int],
) {
  require is_shuffle(original, shuffled, order)
  claim can_keep(shuffled.pins, fields, shuffled.headings.size)
    == can_keep(original.pins, fields, original.headings.size)

  inverse = inverse_of(order)
  prove every at, pin in original.pins { shuffled.pins[at].field() == pin.field() }
}

pub proof fn shuffling_changes_no_choice(
  fields: [Field],
  original: PinnedTable,
  shuffled: PinnedTable,
  order: [Int],
  memory: Memory,
  options: Options,
) {
  require is_shuffle(original, shuffled, order)
  claim if match_with_memory(
    fields, original.headings, original.rows, memory, original.pins, options,
  ) returns before
      and match_with_memory(
        fields, shuffled.headings, shuffled.rows, memory, shuffled.pins, options,
      ) returns after {
    before.set_aside == after.set_aside and every field in fields {
      is_treated_alike(field.name, before.matching, after.matching, order)
        and before.remembered.has(field.name) == after.remembered.has(field.name)
    }
  }

  if match_with_memory(
    fields, original.headings, original.rows, memory, original.pins, options,
  ) returns before
      and match_with_memory(
        fields, shuffled.headings, shuffled.rows, memory, shuffled.pins, options,
      ) returns after {
    first = Upload(fields, original.headings, original.rows, original.pins)
    second = Upload(fields, shuffled.headings, shuffled.rows, shuffled.pins)
    ours = first.recall(memory).pins
    theirs = second.recall(memory).pins
    uploads_are_twins(fields, original, shuffled, order, first, second)
    twins_sort_alike(
      first,
      second,
      order,
      inverse_of(order),
      remembering.entries_of(memory),
      ours,
      before.set_aside,
      theirs,
      after.set_aside,
    )

    pinned = PinnedTable { ..original, pins: original.pins + ours }
    moved = PinnedTable { ..shuffled, pins: shuffled.pins + theirs }
    shuffling_changes_no_match(fields, pinned, moved, order, options)

    // Each match is the plain one for its applied pins, so it's enough to compare those.
    prove match_columns(fields, original.headings, original.rows, pinned.pins, options) returns _

    // The shuffled table's plain match returns for the same reason.
    prove match_columns(fields, shuffled.headings, shuffled.rows, moved.pins, options) returns _
    if match_columns(
      fields, original.headings, original.rows, pinned.pins, options,
    ) returns our_plain
        and match_columns(
          fields, shuffled.headings, shuffled.rows, moved.pins, options,
        ) returns their_plain {
      prove every field in fields {
        is_treated_alike(field.name, before.matching, after.matching, order)
          and before.remembered.has(field.name) == after.remembered.has(field.name)
      } by {
        twins_are_marked_alike(
          field.name,
          order,
          inverse_of(order),
          our_plain,
          ours,
          before,
          their_plain,
          theirs,
          after,
        )
      }
    }
  }
}

pub proof fn idle_exclusions_change_nothing(
  fields: [Field],
  others: [Field],
  original: PinnedTable,
  options: Options,
) {
  require differ_by_idle_exclusions(fields, others, original.headings)
  claim if match_columns(
    fields, original.headings, original.rows, original.pins, options,
  ) returns before
      and match_columns(
        others, original.headings, original.rows, original.pins, options,
      ) returns after {
    before == after and before.mapping.keys() == after.mapping.keys()
  }

  surveys_are_alike(fields, others, original.headings, original.rows)
  columnmatch.same_survey_gives_same_matching(
    fields, others, original.headings, original.rows, original.pins, options,
  )
}

pub proof fn memory_is_read_back(memory: Memory) {
  claim Memory.from_text(memory.to_text()) == memory
}

// An `is_shuffle` that asked too much would leave the rules above true, but about less.
pub proof fn rotation_is_a_shuffle(a: Text, b: Text, c: Text, cell: Text) {
  claim is_shuffle(
    PinnedTable {
      headings: [a, b, c],
      rows: [[cell]],
      pins: [:pair(a, 0), :skip_column(1), :skip_field(b)],
    },
    PinnedTable {
      headings: [b, c, a],
      rows: [["", "", cell]],
      pins: [:pair(a, 2), :skip_column(0), :skip_field(b)],
    },
    [1, 2, 0],
  )
}

// `others` are the same fields, perhaps with more exclusions, but none that excludes a heading.
pub spec fn differ_by_idle_exclusions(fields: [Field], others: [Field], headings: [Text]) -> Bool {
  others.size == fields.size and every at, field in fields {
    other = others[at]
    other == Field { ..field, exclusions: other.exclusions }
      and (every exclusion in field.exclusions { other.exclusions.has(exclusion) })
      and every exclusion in other.exclusions {
        field.exclusions.has(exclusion)
          or every heading in headings { not scoring.excludes(exclusion, heading) }
      }
  }
}

// Column `order[i]` has moved to position i, and its heading, cells and pins have moved with it.
pub spec fn is_shuffle(original: PinnedTable, shuffled: PinnedTable, order: [Int]) -> Bool {
  is_permutation(order, range_list(0, original.headings.size))
    and shuffled.headings.size == order.size
    and shuffled.rows.size == original.rows.size
    and are_moved_pins(original.pins, shuffled.pins, order)
    and every to, from in order {
      original.headings.get(from) == shuffled.headings[to] and every at, row in original.rows {
        cells.cell_at(shuffled.rows[at], to) == cells.cell_at(row, from)
      }
    }
}

pub spec fn are_moved_pins(pins: [Pin], moved: [Pin], order: [Int]) -> Bool {
  moved.size == pins.size and every at, pin in pins {
    match moved[at] {
      :pair(field, to) => pin is :pair(name, from) and name == field and order.get(to) == from
      :skip_column(to) => pin is :skip_column(from) and order.get(to) == from
      :skip_field(_) => pin == moved[at]
    }
  }
}

pub spec fn is_treated_alike(field: Text, before: Matching, after: Matching, order: [Int]) -> Bool {
  is_moved_match(before.mapping.get(field), after.mapping.get(field), order)
    and before.missing.has(field) == after.missing.has(field)
    and before.close_calls.count(call => call.field == field)
      == after.close_calls.count(call => call.field == field)
    and every to, from in order {
      every shortfall: Int {
        offers(before, field, from, shortfall) == offers(after, field, to, shortfall)
      }
    }
}

pub spec fn is_moved_match(before: Match?, after: Match?, order: [Int]) -> Bool {
  moved = after else return before is none
  before is some(found)
    and order.get(moved.column) == found.column
    and moved.score == found.score
    and moved.is_pinned == found.is_pinned
}

pub spec fn offers(matching: Matching, field: Text, column: Int, shortfall: Int) -> Bool {
  any call in matching.close_calls {
    call.field == field
      and any each in call.candidates { each.column == column and each.shortfall == shortfall }
  }
}
