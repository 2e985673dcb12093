# Notes

## Rules that must always hold
README.md defines *confident*, *named*, *lookalike* and *free*.

1. No column feeds two fields.
2. What a person pinned is never overridden, however badly it scores. Pins that can't all be kept are
   refused.
3. Around the pins, no other assignment scores better than the one that's chosen.
4. A match is left open exactly when an assignment without it scores nearly as well.
5. Shuffling the columns doesn't change which confident matches are made, or which remembered choices
   are applied.
6. Every required field that has no column is reported as missing, even if it was skipped, and no other
   field is.
7. A refusal names a problem that the input has.
8. Nothing in a heading or a cell makes the call panic or run forever.
9. With the default options, a lookalike is never a confident match for a text, an integer, a number or
   a boolean. Nor is it for any other field while a column that's named for that field is free.
10. A field is never offered a column whose heading it excludes, which covers any heading that differs
    from an exclusion only in punctuation and plurals. It's never matched to one either, unless one of
    today's pins pairs them. An exclusion that excludes none of an upload's headings has no effect on it.
11. Every remembered choice is either applied, just as the same pin on today's column would be, or
    reported as set aside. None is dropped silently, overrides a pin, gets past an exclusion or makes a
    match fail. In rules 1 to 9, an applied choice counts as a pin.
12. A memory that's saved as text and read back is the same memory, whatever its headings contain.
13. A memory never holds a cell's contents, or two choices about one field or one heading.

## Other rules that a user would notice
- Cells alone never make a confident match by default. Addresses headed "Referrer" are only suggested
  for `email`.
- Of candidates with the same shortfall, the suggestion comes first, and then the higher score.
- A close call has no suggestion if the best assignment leaves its field empty.
- A pin names its field exactly, case included. Repeating a pin is harmless.
- The headings say how many columns there are. A short row's absent cells are blank, and a long row's
  extra cells are ignored. A table with no heading row is passed with blank headings.
- A cell is trimmed. Its invisible characters are ignored, and so is the kind of each space or dash.
  "-", "N/A", "#N/A" and "null", in any case, count as blank.
- In headings, "#", "no", "nr" and "num" mean "number", "%" and "pct" mean "percent", and "&" means
  "and". Currency signs, "+", "<", ">", "≤", "≥" and "≠" count as words. "<=" is "≤", and so on.
- A number in a heading ends at anything visible that isn't a digit, so "Q1'24" has two.
- An "s" is part of its word after an apostrophe, and in "#s", "No.s" and "I.D.s". Brackets may be round,
  square or curly, and may follow an abbreviation's point. "es" only makes a plural after s, x or h, so
  "Name(ES)" has two words. A number has no plural.
- A plural has to end a word in the heading or in the name, so "MANAGERSEMAIL" is `manager_email` but not
  `manageremail`. One letter has no plural, so "Qty XS" isn't `qty_x`, but initials such as "I.D." do.
- Three or more neighbors are only read as one word if all the words are then the same. So "D.O.B. of
  spouse" is `spouse_dob`, but has no word in common with `dob`.
- A typo is one edit inside a word of five letters or more. Numbers in headings match exactly or not
  at all. Where both sides have numbers in a row, each such run is one number, so "Q1.2" isn't `q2_1`.
- "Of", "the" and "number" are passed over in finding a number's word, so "#1 Adult #2 Child" starts with
  a number. An ordinal's ending is English and has to suit its number, so the "St" in "2 St" is a word.
  The ending still counts as an extra word.
- A word that trades sides of "to" or "per" may be a plural, a typo or an abbreviation, so "Qty per case"
  isn't `cases_per_quantity`. A repeated word is paired in order, so "Door to door price" is
  `price_door_to_door`.
- If there are several "to"s or "per"s, any of them counts. So "Cost per day per unit" isn't
  `cost_per_unit_per_day`.
- No locale is assumed. A point or a comma may be the decimal mark, and a day may come before or after
  its month. Month names, booleans and plurals are English.
- A number may have a currency sign, a percent sign or an exponent. An integer may have none of them.
- A boolean is true, false, yes, no, their first letters, 1, 0 or x.
- A date may have a weekday before it and a time after it. The time has a colon, and may have a zone
  such as "+01:00" or "EST". A spreadsheet's serial day number isn't a date.
- A phone number has 7 to 15 digits. A URL is http or https, and may leave out its scheme before a
  domain name.
- `one_of` ignores case and accents.
- A memory lists the earlier choices that stay, and then the new ones in the order of their pins. A
  choice has its heading as it was typed, and names its field exactly.
- To a memory, "Straße" is "STRASSE", and an accented letter is the same whether it's typed as one
  character or two. Accents, punctuation and the spaces inside a heading count.
- A heading is blank if it has only spaces and invisible characters. "-" and "N/A" aren't blank headings.
  Text with a choice about a blank heading isn't a memory.
- If a field's kind changes, its column's cells are judged by the kind that it had at each time.
  Whether a column was named for a skipped field likewise goes by the exclusions that it had at each time,
  and by how headings were read then.
