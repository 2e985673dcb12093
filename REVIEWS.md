# Reviews

## 2027-01-07, at 018f718

I called the package from a program of my own, and tried:
- About 130 pairs of a name and a heading, with plurals, punctuation, numbers and other scripts, and
  about 60 formats of cells.
- 3,000 random tables of up to 90 fields and 90 columns, with exclusions, many ties and extreme options,
  each shuffled too. None panicked, changed a match when shuffled, or gave or offered an excluded column.
- Memories with odd headings, damaged text, and columns that are renamed or repeated the next month.
- Tables of up to 2,000 by 2,000, which take 13 s, and of up to 10,000 rows.

I found no fault in the assignment, the pins or the saving of a memory. All cases below use the default
options.

### Bugs, worst first

**1. A separate "S" or "ES" in a heading counts as a plural, so a wrong column is confident.**
- Input: `qty` is an integer. The columns are the sizes "Qty S", "Qty M" and "Qty L", with 3, 5 and 7.
- Right: a close call among the three. Each has one extra word, which README.md scores at 17 to 29.
  With just "Qty M" and "Qty L", it is a close call, at 55 each.
- Got: `qty` confidently has "Qty S", at 75, with no close call.
- Likewise, the number `sales` confidently has "Sales ES" beside "Sales FR" and "Sales DE". And the
  integer `qty_s` confidently has a total headed "Qty".
- Exclusions go wrong with it. `qty_s` and `qty_m` are required integers that each exclude "qty", and the
  columns are "Qty S", "Qty M" and "Qty". Each should have its own column. `qty_m` does, but `qty_s` is
  missing, with no close call.

**2. An exclusion misses a heading that differs from it only in punctuation and a plural.**
- Input: `email` is an email that excludes "manager email". The only column is "Manager E-mail(s)", with
  an address.
- Right: no match and no close call, as for "Manager Email(s)" and "Manager E-mails". README.md says that
  the words are the same apart from punctuation and plurals, so the heading is excluded.
- Got: `email` confidently has the manager's address, at 68.
- Likewise, a date `dob` that excludes "spouse dob" is offered "Spouse's D.O.B.", but not "Spouse's DOB".
- Names are missed in the same way. "E-mail(s)" only ties with "Work email" for `email`, where "Email(s)"
  wins at 95. "V.A.T. Numbers" isn't even offered for the text `vat_number`, nor "Order Nos" for the
  integer `order_no`.

**3. Many `one_of` fields with different lists take minutes.**
- Input: a survey of 300 fields, 300 columns and 10,000 rows. Field i and column i are "Question i", the
  field is `:one_of(["Полностью согласен", "opt i"])`, and every cell is "Полностью согласен".
- Right: seconds. It takes 1.8 s if all the fields have the same list.
- Got: the right mapping, after 210 s.
- With 1,000 fields, 1,000 columns and 100 rows, it takes 24 s, where README.md says about two. That's
  6.5 s with "Très satisfait", and 4.2 s with "Strongly agree".

**4. A memory doesn't follow a Turkish heading that only changes its case.**
- Input: remember a pin of the text `note` to "Açıklama". The next upload has "AÇIKLAMA".
- Right: the choice is applied, since README.md says that headings that differ only in case are the same.
- Got: it's set aside as `:heading_absent`. "İl" and "il" differ too. The caller is told, so the harm is small.

### For the owner to decide

The documents or the claims allow each of these. I saw each, and it could hurt a user.
- **A lookalike is confident if the named column is a mere suggestion for another field.** "Order date"
  holds 45000, and "Previous order date" holds 2024-01-05. Alone, the date `order_date` is left open. Add a
  text field `order_date_note`, and `order_date` confidently has "Previous order date", while "Order date"
  is only suggested for the note, at 52. An integer `order_id` with the alias "order" does the same.
- **A choice that's set aside can give way to the column that the customer turned down.** They pinned
  `email` to "Work email" and not "Home email". If "Work email" is then absent, or its cells stop fitting,
  `email` confidently has "Home email". Only `set_aside` shows it.
- **A pin on an excluded heading is kept, but just for one upload,** as NOTES.md asks about. A customer
  pins `email` to "Manager Email" beside "Work email". Next month, `email` confidently has "Work email".
- **"Number of orders" is named for `order_number`,** and is a confident match at 75. An exclusion can't
  cure that, since "number of orders" excludes "Order number" too, and the field then gets neither.
- **An exclusion is easily passed.** With "manager email" excluded and the alias "email address", `email`
  confidently has "Manager Email Address", "Manager Email 2" or "Manager Emial".
- **A choice that's made on an empty column is never set aside for its cells.** Pin `email` to an empty
  "Contact". Next month it holds phone numbers, and is applied at a score of 0, beside a full "Email".
- **Spelling can reverse or change the meaning.** Each of these is confident: "To USD from EUR" for
  `from_usd_to_eur`, "EUR/USD" for `usd_eur`, "Day -1" for `day_1`, "No phone" for a text `phone_number`,
  "Contact date" for `contract_date`, "Cost (hrs)" for `hr_cost`, and "Age => 18" for `age > 18`.
