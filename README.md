# columnmatch

Every customer's spreadsheet names its columns differently. This Stet package decides which columns of
an uploaded table supply which of your program's fields. It goes by headings, aliases and sample cells,
and it leaves doubtful matches open for a person to settle.

## A first import

In your program's folder, run `stet add PATH/TO/THIS/FOLDER acme/columnmatch`. Then put this in
src/main.stet, and run it with `stet run src/main.stet`. The comments show what it prints.

```
import acme/columnmatch { Field, match_columns }

fn main() {
  fields: List<Field> = [
    Field { name: "last_name", aliases: ["surname"], is_required: true },
    Field { name: "email", kind: :email, is_required: true, exclusions: ["manager email"] },
  ]

  headings: List<Text> = ["Work E-mail", "SURNAME", "Home E-mail", "Manager Email"]
  rows: List<List<Text>> = [["ann@example.com", "Lee", "ann@example.org", "bo@example.com"]]

  first = match_columns(fields, headings, rows)
  Console.print("{first.mapping.keys()}")  // ["last_name"]
  Console.print("{first.missing}")  // ["email"]
  for call in first.close_calls {
    choices = call.candidates.map(candidate => headings[candidate.column])
    Console.print("{call.field}: {choices.join(" or ")}?")  // email: Home E-mail or Work E-mail?
  }

  // The person picks column 0, so match again with that pinned.
  second = match_columns(fields, headings, rows, [:pair("email", 0)])
  if second.column_for("email") is some(column) {
    Console.print(rows[0][column])  // ann@example.com
  }
}
```

An import takes four steps:
1. Declare your fields, and pass them to `match_columns` with the table's headings and some of its rows.
2. Look at the result. Here "SURNAME" is a *confident* match for `last_name`, which means that no other
   choice came near it. Two columns suit `email` equally, so that field is left open as a *close call*.
3. Ask a person about each close call, and match again with their answers. Each answer is a *pin*, which
   the package never overrides.
4. Once no required field is `missing`, show the person the mapping, and read each field from its
   column. A cell that fits a field's kind hasn't been validated, so parse the cells yourself.

[demo/main.stet](demo/main.stet) matches a CSV file in the same way. To try it, run
`stet run demo/main.stet` in this folder.

That's all that a first import needs. Read the [limits](#limits) before you rely on one.

## The call

You can leave out the last two arguments of `match_columns(fields, headings, rows, pins, options)`. A
column is always given by its position among the headings, from 0.

| You pass | |
|-|-|
| `Field` | It has a `name`, and may have `aliases`, `exclusions`, `is_required` and a `kind`. The kinds are `:text` (the default), `:integer`, `:number`, `:boolean`, `:date`, `:email`, `:phone`, `:url` and `:one_of(values)`. Use aliases for synonyms and other languages. |
| `Pin` | It's `:pair(field, column)`, `:skip_field(field)` or `:skip_column(column)`. |
| `Options` | A column has to beat `empty_score`, which is 50 by default. A rival makes a close call if it comes within `margin`, which is 10 by default. |

| You get | |
|-|-|
| `mapping` | It holds the pinned and the confident matches, by field name. Each has its `column`, `score` and `is_pinned`. |
| `close_calls` | These are the fields that were left open. Each has its `candidates`, likeliest first, and perhaps a `suggestion`. All the suggestions can be accepted together. |
| `missing` | These are the required fields that aren't in the mapping, including those left open. |

It fails with a `Problem` if two fields share a name, if a pin names a field or a column that isn't
there, or if two pins contradict each other. It also fails if the table is too large for its search
(see [Size and speed](#size-and-speed)).

## Named columns and lookalikes

The rest of this page sorts a field's columns by their headings. A heading has the *same words* as a name
if they differ only in case, accents, spacing, punctuation, order, plurals, "of" and "the". There are
[a few exceptions](#fine-points-of-reading-a-heading), such as "EUR to USD" for `usd_to_eur`.
- A column is *named* for a field if its heading has the same words as the field's name or one of its
  aliases, and the field doesn't exclude it. "E-mails" is named for `email`.
- A column is a *lookalike* for a field if its heading doesn't have the same words as any of those,
  however much or little it resembles them. "Work email" and "Emial" are lookalikes for `email`.

With the default options, a lookalike is never confident for a text, an integer, a number or a boolean.
So "Qty" is only a close call for `quantity`, unless you make it an alias.

## Excluding headings

A field's `exclusions` are headings that it shouldn't take. Above, `email` has
`exclusions: ["manager email"]`, so it isn't given or offered "Manager Email", even if that's the only
column. It's matched among the other columns as usual, and other fields can still take that one.
- A heading is *excluded* if it has the same words as an exclusion. So "MANAGER_EMAIL",
  "Manager E-mail(s)" and "Emails of the manager" are excluded too. A blank exclusion excludes nothing.
- An exclusion wins over the field's own name and aliases.
- No score, option or memory gets past an exclusion. **A pin does,** since a person's pin is never
  overridden, but only for that upload. A remembered choice of an excluded heading is set aside.
- Exclusions change no score, so a pin on an excluded heading scores what it would without them.

## Remembering a customer's choices

Pins go by position, so they're only good for one upload. A `Memory` keeps them as choices by heading.
Keep one for each customer.

```
import acme/columnmatch { Field, Memory, match_columns, match_with_memory, remember }

const fields: List<Field> = [
  Field { name: "email", kind: :email, is_required: true },
  Field { name: "amount", kind: :number, is_required: true },
]

// Returns the text to store for this customer.
fn january() -> Text {
  headings: List<Text> = ["Work E-mail", "Home E-mail", "Amount (GBP)"]
  rows: List<List<Text>> = [["ann@example.com", "ann@example.org", "10.00"]]

  first = match_columns(fields, headings, rows)
  Console.print("{first.close_calls.map(call => call.field)}")  // ["email", "amount"]

  // The customer settles both.
  remember(fields, headings, rows, [:pair("email", 0), :pair("amount", 2)]).to_text()
}

// The columns have moved, and one has been renamed.
fn february(stored: Text) -> Text {
  headings: List<Text> = ["Amount (EUR)", "Home E-mail", "WORK E-MAIL"]
  rows: List<List<Text>> = [["12.00", "bo@example.org", "bo@example.com"]]
  memory = Memory.from_text(stored)

  first = match_with_memory(fields, headings, rows, memory)
  Console.print("{first.remembered}")  // ["email"]
  for each in first.set_aside {
    if each.choice.heading() is some(heading) {
      Console.print("{heading}: {each.reason}")  // Amount (GBP): heading_absent
    }
  }

  // The customer settles just that one.
  second = match_with_memory(fields, headings, rows, memory, [:pair("amount", 0)])
  for field, found in second.matching.mapping {
    Console.print("{field}: {rows[0][found.column]}")  // email: bo@example.com, then amount: 12.00
  }

  remember(fields, headings, rows, [:pair("amount", 0)], memory).to_text()
}

fn main() {
  stored = february(january())
  for choice in Memory.from_text(stored).choices() {
    if choice is :pair(field, heading) {
      Console.print("{field} <- {heading}")  // email <- Work E-mail, then amount <- Amount (EUR)
    }
  }
}
```

`remember(fields, headings, rows, pins, earlier)` returns a new memory, and refuses whatever a match
would. You can leave out the earlier memory.
- Each pin becomes a `RememberedChoice`: `:pair(field, heading)`, `:skip_field(field)` or
  `:skip_heading(heading)`. Matches that nobody pinned aren't remembered.
- A pin removes every earlier choice about its field or its column's heading. The others stay, even
  those that this upload couldn't use.
- A pin on a blank heading, or on one that several columns have, removes those choices too, but isn't
  remembered.
- Headings are the same if they differ only in case, in invisible characters, or in spaces at either end.

`Memory()` is an empty memory, and `choices()` lists what one has. It never holds a cell's contents.
`to_text()` gives one line of JSON, which `Memory.from_text` reads back. That fails with an
`UnreadableMemory` if the text is cut short, isn't a memory, or has two choices about one field or heading.

You can leave out the last two arguments of `match_with_memory(fields, headings, rows, memory, pins, options)`.

| You get | |
|-|-|
| `matching` | It's what `match_columns` would give with each applied choice as one more pin, except that only today's pins are marked `is_pinned`. So an applied choice is kept however badly it scores. |
| `remembered` | These are the fields whose matches came from the memory. |
| `set_aside` | It lists each `choice` that wasn't applied, in the memory's order, with the first `reason` below that holds. Such a choice has no effect on the match. |

| `Reason` | |
|-|-|
| `:field_not_declared` | Its field is no longer declared. |
| `:heading_absent` | No column has its heading. |
| `:heading_repeated` | Several columns have its heading. |
| `:pinned_today` | One of today's pins is about its field or its column, even a pin that agrees. |
| `:cells_changed` | It's a pair, and some cells fitted the field's kind when it was chosen. Now there are cells, and none fits. Blanks don't count. |
| `:named_column_appeared` | It skips a field, and a column is now named for that field, though none was when it was chosen. |
| `:heading_excluded` | It's a pair, and its field excludes the column's heading, as that's written today. |

A newly named column ends a field's skip even if that column is spoken for, as when it's pinned to
another field. The field may then take a lookalike. Skipping the field again settles it.

## How it decides

Each pairing of a field and a column scores up to 100, half for the heading and half for the cells. With
the default options, which this section assumes, a field that stays empty scores 50.

| The heading, against the closest of the name and aliases | Points |
|-|-|
| The same, apart from case, accents, spacing and punctuation | 50 |
| The same words, apart from punctuation, order, plurals, "of" and "the" | 45 |
| A typo, an abbreviation or an acronym | 32 |
| One has "number of", and the other ends in "number" instead | At most 32 |
| Extra words on one side, as in "Work email" for `email` | 17 to 29 |
| Some words disagree, as in "Ship date" for `order_date` | 0 to 9 |

| The column's cells, apart from blanks | Points |
|-|-|
| All fit a date, an email, a phone, a URL or a list of values | 50 |
| All fit an integer, a number or a boolean | 30 |
| The field is text, or there are no cells to go by | 25 |
| Half fit | 10 |
| None fit | 0 |

The points from the two tables are added, and then adjusted. The top two rows of the first table are the
headings that have the same words, and any other row is a lookalike.

| The pairing | Its score |
|-|-|
| A named column, for a date, an email, a phone, a URL or a list of values | At least 60 |
| A named column, for an integer, a number or a boolean | At least 52 |
| A lookalike | Points above 66 count a quarter, rounded up, so at most 70 |
| A lookalike, for an integer, a number or a boolean | At most 60 |

The package finds the assignment with the highest total around the pins and the exclusions. A match is
confident if every assignment without it is more than 10 points behind. That includes leaving the field
empty, so a confident match scores over 60.

A lookalike is never more than 10 points ahead of a named column. If "Order date" holds serial day
numbers and "Previous order date" holds dates, `order_date` is left open, with both as candidates. The
suggestion may be the lookalike. A named column is never confident if it has cells and none of them fits.

### Fine points of reading a heading

Names, aliases and exclusions are all read in the same way. A heading may differ from one in both
punctuation and plurals, so "V.A.T. Numbers" has the same words as `vat_number`.

An "s" or "es" makes a plural only as part of its word, or in brackets straight after it, as in
"Email(s)". In "Qty S", "Qty (S)" and "Sales ES" it's a word like any other.

"Number of orders" is a count, so it only resembles `order_number`, as "Room No" does `number_of_rooms`.
That goes for "No.", "#", "Nr" and "Num" too, and for their plurals.

A number belongs to the word before it. But if a heading or a name starts with a number below 100, and
doesn't end with a number, each of its numbers belongs to the word after it, past an ordinal's ending
such as "nd". A word that has a different number on each side is a disagreement. So "2 Bed 1 Bath" is
`bed_2_bath_1`, and "1 Bed 2 Bath" isn't.

The words also disagree if the heading and the name both have "to", or both have "per", and two
different words have traded sides of it. So "EUR to USD" isn't `usd_to_eur`, but "City (ship to)" is
`ship_to_city`.

[NOTES.md](NOTES.md) has the remaining details, and the formats of cells that fit each kind.

## Limits

Scores are a guess from spelling, and know nothing of meaning. So show people the mapping before you
import. The examples here use the default options.

### A lookalike can be confident
This can happen for a date, an email, a phone, a URL or a list of values. For the other kinds, the same
mistakes only make a close call, though the wrong column may be its suggestion.
- A heading may only resemble the name, as "Contact date" does `contract_date`. With no "Email" beside
  it, a column of addresses headed "Manager email" is a confident match for `email`, unless you exclude it.
- A heading may have just the name's most general word. A bare "Date" can be confident for `birth_date`,
  and so can "Number" or "#" for `phone_number`.
- An ordinary word can pass for an abbreviation, and initials can match by chance. "Date of booking" is
  confident for the date `dob`, and "Price without VAT" is suggested for the number `price_with_vat`.
- In a heading without spaces, as is usual in German or Chinese, an extra or a different word can pass for
  an abbreviation or a typo. "TAXRATE" is suggested for the number `tax`, and "第二季度日期" (second
  quarter's date) is confident for a date named "第一季度日期" (first quarter's).
- A named column that's suggested for another field, however weakly, doesn't hold a lookalike back. If
  "Order date" holds serial day numbers and is suggested for a text `order_date_note`, then "Previous
  order date" is confident for `order_date`.

### A different heading can pass for the same words
These can be confident for a field of any kind.
- A word's last "s" always makes a plural, if there are two letters before it. So "HTTP port" matches
  `https_port`. If `http_port` is declared too and both columns are there, both are left open.
- Spacing is ignored, so "Unit S" is spelled the same as `units`. "Qty(S)" is a plural of `qty`.
- A decimal needs its leading zero. "Qty .5 mg" is read as 5, so it matches `qty_5_mg`, and excluding it
  would exclude "Qty 5 mg" too.
- A dash is never a minus, "no" is never a denial, and "=>" is read as ">". So "Day -1" matches `day_1`,
  "No phone" matches a text named `phone_number`, and "Age => 18" matches `age > 18`.
- Apart from numbers, the order of words only matters if two trade sides of "to" or "per". So "EUR/USD"
  matches `usd_eur`, "To USD from EUR" matches `from_usd_to_eur`, and "Budget > Actual" matches
  `actual > budget`.
- A word with two meanings isn't noticed, so "Cost (hrs)" matches `hr_cost`. "Thẻ", which is Vietnamese
  for "card", is dropped as "the". So "Mã thẻ" matches `mã`, and excluding it would exclude "Mã" too.
- In a heading that starts with a word, such as "Rate 1 Adult 2 Child", numbers go with the word before
  them. So that one matches `rate_adult_2_child_1`, and isn't offered for `rate_adult_1_child_2`.

### The right column can be missed
- Words between numbers can mislead the package, since each leading number belongs to the word after it.
  "31 to 60 Days" isn't offered for `days_31_to_60`, nor "18 to 24 Age" for `age_18_to_24`, nor "8x10
  Prints" for `prints_8x10`. **An alias cures this.** Reports of overdue debts are often headed so, and
  need aliases such as "31 to 60 days". "31-60 Days" matches `days_31_60` without one.
- A few little-used letters, such as Cherokee's, don't match in another case.
- A Japanese or Korean cell whose letters are decomposed doesn't fit its `one_of` value. A named column of
  such cells is only a close call.

### An exclusion is easily passed
- A heading that merely resembles an exclusion isn't excluded. Despite "manager email", any of "Line
  manager email", "Mgr email", "Manager Email 2" and "Manager Emial" can be confident for `email`. So
  list each one that you know of.
- "Number of" is always a count. So "Phone number of manager" only resembles `manager_phone_number`, and
  isn't excluded by "manager phone number".

### A memory can lose a choice, or keep it too long
- A renamed column isn't followed. Its choice is set aside, and its field is matched as usual.
- A memory doesn't follow Turkish case, so "AÇIKLAMA" is a new heading after "Açıklama".
- A choice that's set aside can give way to a column that the customer turned down. If they chose "Work
  email" over "Home email", and only "Home email" comes next time, that's a confident match. The same can
  follow a pin on an excluded heading. Only `set_aside` shows it, so show that to the customer too.
- A pin on a blank or a repeated heading isn't remembered, and nothing reports that. So of two columns
  headed "Email", the one that was turned down can be confident next time.
- A pair that was chosen on an empty column is never set aside for its cells. One fitting cell among many
  is enough to keep any pair.
- A skipped field stays skipped when a mere lookalike appears. A new "Phone" ends the skip of `phone`,
  but a new "Work phone" doesn't.

### Size and speed
On one core, 30 fields, 50 columns and 100 rows take a few milliseconds. 1,000 fields and 1,000
columns take about two seconds, as do 100 fields and 16,384 columns. 10,000 fields and 50 columns take
about half a second ([bench/main.stet](bench/main.stet)). A match with a memory of 1,000 choices takes
about as long as one with 1,000 pins. `remember` scores the table as a match does, but does no search.
An exclusion costs about as much as an alias.
- Thousands of fields with a column each can take minutes. 4,000 of each took about three.
- Many different `one_of` lists over many rows can take minutes too, since every cell is read again for
  each list. 300 lists, 300 columns and 10,000 rows took between three and four.
- Nothing limits a call's time or memory, so limit the size of an upload yourself. More than 2^30 columns
  or about 43 million fields are refused, though memory would usually run out first.

### Claims of your own
A claim of your own on a function that calls this package may not prove, since Stet then proves the
package again inside your program, and doesn't get through all of it. A simple claim about
`match_columns` does prove, such as that a matched column exists. One about its pins or exclusions, or
about `match_with_memory`, may not.

## What's proved

The claims are on the three calls in [columnmatch.stet](columnmatch.stet), and those that compare two calls
are in [proved.stet](proved.stet). [rules.stet](rules.stet), [scoring_rules.stet](scoring_rules.stet) and
[memory_rules.stet](memory_rules.stet) define their terms. In this folder, `stet prove --thorough` proves
them, and `stet test --thorough --scripts` runs the tests.

**How headings and cells are read is only tested.** That covers the scores, which cells fit, and which
headings count as named, excluded, blank or the same. The rules below take those as given, so they don't
promise that a confident match is the right column.

An *assignment* gives each field one column or none. It keeps the pins, uses no column twice, and gives
no field an excluded column unless it's pinned. It's *near* if its total score is within the margin of
the best.

These hold for every input, whenever `match_columns` returns a matching:
- The mapping has only your fields, and no column in it feeds two of them.
- The mapping keeps every pin, and marks just the pinned matches as pinned.
- A field is never offered a column that it excludes, and is only matched to one by a pin.
- A field has a column exactly if every near assignment gives it that column.
- A field has a close call exactly if the near assignments disagree about it. Its candidates are just
  the columns that they give it, with the least `shortfall` first. That's exactly how many points the
  best total would lose if the field took that column.
- The mapping and the suggestions together are a best assignment.
- A match that isn't pinned scores more than `empty_score` plus `margin`.
- If those add up to 60 or more, as they do by default, a lookalike is never a confident match for a
  text, an integer, a number or a boolean.
- With a margin of 10 or more, a lookalike is never a confident match for a field while a column that's
  named for it is *free*: not skipped, not in the mapping, and not another field's suggestion. Even a
  weak suggestion for another field is enough to lift this rule.
- `missing` names the required fields that aren't in the mapping, and no others.
- A match's or a candidate's `score` is that pairing's, and depends only on the field, the heading
  and that column's cells.
- Adding or removing exclusions that exclude none of the headings changes nothing in the matching, not
  even its order or its suggestions.
- Shuffling the columns, along with their cells and pins, changes no match, candidate or missing
  field, and causes no refusal. Where there's a tie, it may change the suggestions and the order of
  the candidates.

It's also proved that:
- The call fails exactly if the input has one of the problems under [The call](#the-call). The `Problem`
  that it returns is one that the input has.
- The call ends, and can panic only if the search fails its check. Scoring a heading or a cell can't
  panic at all.

These are proved of a memory:
- Each choice is either applied, or listed as set aside with the first reason that holds, in the
  memory's order.
- The matching is what `match_columns` gives with the applied choices as pins on today's columns. The one
  difference is that their matches aren't marked `is_pinned`. `remembered` names just those fields.
- A memory never overrides a pin, makes a column feed two fields, or gets past an exclusion.
- Shuffling the columns changes no match, and nothing that's remembered or set aside.
- `remember` keeps just the earlier choices that no pin is about, unchanged. It adds a choice for each
  pin that isn't on a blank or a repeated heading, and nothing else.
- No memory has a blank heading, or two choices about one field or one heading.
- A memory that's turned into text is read back as the same memory.
- `match_with_memory` and `remember` fail for just the inputs that `match_columns` does, whatever the
  memory. Both end. `remember` can't panic, and a match can only if the search fails its check.

The proofs rely on the claims of Stet's libraries, and say nothing about time or memory.

## What's checked at run time

The search for the best assignment isn't proved. **Its answer is checked on every call,** and the
proofs rest on that check, which is proved to pass only a best assignment with no column used twice.
A wrong answer would panic. That's the one `panic` that `stet add` reports.

## What's only tested

- The search passes its check, on random tables of up to 30 fields and 30 columns and on one of 60 by 60.
- Headings are compared, cells fit a kind, and points are given as [How it decides](#how-it-decides) says.
- A heading is excluded if it differs from an exclusion only in punctuation and plurals.
- The results are in the order of the fields, and tied candidates are in the order that NOTES.md gives.
- Shuffling the fields, the rows or the pins changes no match.
- Pinning a suggestion disturbs no other match.
- The message of each `Problem` and `UnreadableMemory` says what's wrong.
- A memory's choices are oldest first, and `remembered` is in the order of the fields.
- An exclusion that excludes none of the headings changes nothing in `match_with_memory` or `remember`.
- A text that's cut short or isn't a memory is refused, for the right reason.
- A call stays quick with thousands of fields and a few columns, with many empty rows, or with one long
  list of `one_of` values.
- The two examples above can be released in a program of their own, and print what they say.
- A program with a claim of its own about `match_columns` can be released.

The tests of the public calls are in [tests/](tests), in a file for each subject. A module's own tests are
beside it.
