# Notes

## Open questions
The first four are ways that a wrong column can be matched with no close call.
- **May a lookalike beat the exact heading if that column's cells don't fit?** Taken as yes, since an
  "Email" column of yes and no isn't the address. But no list of formats is complete. If "Order date"
  holds serial day numbers, "Previous order date" gets `order_date`. The same goes for "Ann <a@b.co>"
  as an email and "555 0100 x12" as a phone. The other way is to leave such a field open.
- **May a heading that only resembles the name be confident?** Taken as yes, if its cells fit and it
  has no rival. That matches "Work email" and "Qty". It also matches "Manager email" to `email`, "Date"
  to `birth_date`, "Contact date" to `contract_date` and "Prize" to a number named `price`. The other
  way is to leave them all open, at the cost of more questions.
- **Does the order of a heading's words ever matter?** Taken as no, apart from numbers. So if it's the
  only such column, "EUR to USD" is a confident match for `usd_to_eur`. The other way would leave "Date
  of birth" open for `birth_date`.
- **Is a dash in a heading ever a minus, or "no" ever a denial?** Taken as no, since "Address -1" and
  "No. of items" are common. So "Day -1" matches `day_1`, and "No phone" a text named `phone_number`.
- **Is a required field with a close call "still missing"?** Taken as yes. It has no column yet, and
  a caller that only looks at `missing` mustn't start an import without it.
- **How near is "nearly as well"?** Taken as 10 points of the assignment's total or fewer, where one
  pairing scores up to 100. The caller can change that.
- **Can a column's cells make a confident match without help from its heading?** Taken as no, with
  the default options. A column of addresses headed "Referrer" is only suggested for `email`.

## Rules that must always hold
1. No column feeds two fields.
2. What a person pinned is never overridden. Pins that can't all be kept are refused.
3. Around the pins, no other assignment scores better than the one that's chosen.
4. A match is left open exactly when an assignment without it scores nearly as well.
5. Shuffling the columns doesn't change which confident matches are made.
6. Every required field that has no column is reported as missing, and no other is.
7. A refusal names a problem that the input has.
8. Nothing in a heading or a cell makes the call panic or run forever.

## Other rules that a user would notice
- When assignments tie exactly, which one supplies the suggestions may depend on the columns' order.
- Of candidates with the same shortfall, the suggestion comes first, and then the higher score.
- A close call has no suggestion if the best assignment leaves its field empty.
- A pin names its field exactly, case included. Repeating a pin is harmless.
- A pinned match is kept however badly it scores. A required field that's skipped is missing.
- The headings say how many columns there are. A short row's absent cells are blank, and a long row's
  extra cells are ignored. A table with no heading row is passed with blank headings.
- A cell is trimmed. Its invisible characters are ignored, and so is the kind of each space or dash.
  "-", "N/A", "#N/A" and "null", in any case, count as blank.
- In headings, "#", "no", "nr" and "num" mean "number", "%" and "pct" mean "percent", and "&" means
  "and". Currency signs, "+", "<", ">", "≤", "≥" and "≠" count as words. "<=" is "≤", and so on.
- A number in a heading ends at anything visible that isn't a digit, so "Q1'24" has two.
- A typo is one edit inside a word of five letters or more. Numbers in headings match exactly or not
  at all. Where both sides have numbers in a row, each such run is one number, so "Q1.2" isn't `q2_1`.
- A word that's followed by a different number on each side is a disagreement, so "Row 1 col 2" isn't
  `row_2_col_1`.
- No locale is assumed. A point or a comma may be the decimal mark, and a day may come before or after
  its month. Month names, booleans and plurals are English.
- A number may have a currency sign, a percent sign or an exponent. An integer may have none of them.
- A boolean is true, false, yes, no, their first letters, 1, 0 or x.
- A date may have a weekday before it and a time after it. The time has a colon, and may have a zone
  such as "+01:00" or "EST". A spreadsheet's serial day number isn't a date.
- A phone number has 7 to 15 digits. A URL is http or https, and may leave out its scheme before a
  domain name.
- `one_of` ignores case and accents.
