# Notes

## Open questions
- **Is a required field with a close call "still missing"?** Taken as yes. It has no column yet, and
  a caller that only looks at `missing` mustn't start an import without it.
- **How near is "nearly as well"?** Taken as 10 points of the assignment's total or fewer, where one
  pairing scores up to 100. The caller can change that.
- **Can a column's cells make a confident match without help from its heading?** Taken as no, with
  the default options. A column of addresses headed "Referrer" is only suggested for `email`.

## Rules that must always hold
1. No column feeds two fields.
2. What a person pinned is never overridden. Pins that can't all be kept are refused.
3. Around the pins, no other assignment scores better than the one that's chosen.
4. A match is left open exactly when an assignment without it scores nearly as well.
5. Shuffling the columns doesn't change which confident matches are made.
6. Every required field that has no column is reported as missing, and no other is.
