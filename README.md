# columnmatch

A Stet package that decides which columns of an uploaded table supply which of your fields. It goes
by headings, aliases and sample cells, and leaves doubtful matches open for a person to settle.

Add it to your program with `stet add PATH/TO/THIS/FOLDER acme/columnmatch`.

```
import acme/columnmatch { Field, match_columns }

fn main() {
  fields: List<Field> = [
    Field { name: "last_name", aliases: ["surname"], is_required: true },
    Field { name: "email", kind: :email, is_required: true },
  ]

  headings: List<Text> = ["Work E-mail", "SURNAME", "Home E-mail"]
  rows: List<List<Text>> = [["ann@example.com", "Lee", "ann@example.org"]]

  first = match_columns(fields, headings, rows)
  Console.print("{first.mapping.keys()}")  // ["last_name"]
  Console.print("{first.missing}")  // ["email"]
  for call in first.close_calls {
    choices = call.candidates.map(candidate => headings[candidate.column])
    Console.print("{call.field}: {choices.join(" or ")}?")  // email: Home E-mail or Work E-mail?
  }

  // The person picks column 0, so match again with that pinned.
  second = match_columns(fields, headings, rows, [:pair("email", 0)])
  if second.column_for("email") is some(column) {
    Console.print(rows[0][column])  // ann@example.com
  }
}
```

[demo/main.stet](demo/main.stet) does the same for a CSV file.

## The call

`match_columns(fields, headings, rows, pins, options)` can do without its last two arguments. A
column is always its position among the headings, from 0.

| You pass | |
|-|-|
| `Field` | A `name`, and optionally `aliases`, `is_required` and a `kind`: `:text` (the default), `:integer`, `:number`, `:boolean`, `:date`, `:email`, `:phone`, `:url` or `:one_of(values)`. |
| `Pin` | `:pair(field, column)`, `:skip_field(field)` or `:skip_column(column)`. |
| `Options` | `empty_score` (50) is what a column has to beat. `margin` (10) is how near "nearly as well" is. |

| You get | |
|-|-|
| `mapping` | The pinned and the confident matches, by field name. Each has its `column`, `score` and `is_pinned`. |
| `close_calls` | The fields left open. Each has its `candidates`, likeliest first, and perhaps a `suggestion`. All the suggestions can be accepted together. |
| `missing` | The required fields that aren't in the mapping, including those left open. |

It fails with a `Problem` if two fields share a name, if a pin names a field or a column that isn't
there, or if two pins contradict each other. It also refuses more than 2^30 columns or about 43
million fields, though memory would usually run out first.

## How it decides

Each pairing of a field and a column scores up to 100, and a field that stays empty scores 50.

| The heading, against the closest of the name and aliases | Points |
|-|-|
| The same, apart from case, accents, spacing and punctuation | 50 |
| The same words, apart from order, plurals, "of" and "the" | 45 |
| A typo, an abbreviation or an acronym | 32 |
| Extra words on one side, as in "Work email" for `email` | 17 to 29 |
| Some words disagree, as in "Ship date" for `order_date` | 0 to 9 |

| The column's cells, apart from blanks | Points |
|-|-|
| All fit a date, an email, a phone, a URL or a list of values | 50 |
| All fit an integer, a number or a boolean | 30 |
| The field is text, or there are no cells to go by | 25 |
| Half fit | 10 |
| None fit | 0 |

The package finds the assignment with the highest total around the pins. A match is confident if every
assignment without it is more than 10 points behind. That includes leaving the field empty, so a
confident match scores over 60.

Scores are a guess from spelling, and know nothing of meaning. If "Manager email" is a table's only
column of addresses, it's a confident match for `email`. Use aliases for synonyms and other languages,
and show people the mapping before you import. Fitting a type isn't validation either, so parse the
cells yourself.

On one core, 30 fields, 50 columns and 100 rows take about a millisecond. 1,000 fields and 1,000
columns take under two seconds, as do 100 fields and 16,384 columns
([bench/main.stet](bench/main.stet)).

## What's proved

These hold for every input, whenever the call returns a matching:
- No column in the mapping feeds two fields.
- The mapping keeps every pin, and marks just the pinned matches as pinned.
- `missing` names the required fields that aren't in the mapping, and no others.
- A match's or a candidate's `score` is that pairing's, and depends only on the field, the heading and
  that column's cells.
- A field has a column exactly if every assignment that keeps the pins, and whose total score is
  within the margin of the best such, gives it that column.
- A match that isn't pinned scores more than `empty_score` plus `margin`.
- A field has a close call exactly if those assignments disagree about it. Its candidates are just the
  columns that they give it, each with its exact shortfall, least first.
- The mapping and the suggestions together keep the pins, and no assignment that does scores more.
- Shuffling the columns changes no match, close call, candidate or missing field.

It's also proved that the call fails only for the problems listed above, and never accepts one. The
`Problem` that it returns is one that the input has.

The search itself isn't proved. **Its answer is checked on every call,** and the proofs rest on that
check, which is proved to pass only a best assignment with no column used twice. A wrong answer would
panic.

## What's only tested

- The scores: how headings are compared, and which cells fit a type.
- That the search passes its check. The call is proved to end, and to have no other way to panic.
