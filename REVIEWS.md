# Reviews

## 2027-01-07, at 018f718

I called the package from a program of my own, and tried:
- About 130 pairs of a name and a heading, with plurals, punctuation, numbers and other scripts, and
  about 60 formats of cells.
- 3,000 random tables of up to 90 fields and 90 columns, with exclusions, many ties and extreme options,
  each shuffled too. None panicked, changed a match when shuffled, or gave or offered an excluded column.
- Memories with odd headings, damaged text, and columns that are renamed or repeated the next month.
- Tables of up to 2,000 by 2,000, which take 13 s, and of up to 10,000 rows.

I found no fault in the assignment, the pins or the saving of a memory. All cases below use the default
options.

### Bugs, worst first

**1. A separate "S" or "ES" in a heading counts as a plural, so a wrong column is confident.**
- Input: `qty` is an integer. The columns are the sizes "Qty S", "Qty M" and "Qty L", with 3, 5 and 7.
- Right: a close call among the three. Each has one extra word, which README.md scores at 17 to 29.
  With just "Qty M" and "Qty L", it is a close call, at 55 each.
- Got: `qty` confidently has "Qty S", at 75, with no close call.
- Likewise, the number `sales` confidently has "Sales ES" beside "Sales FR" and "Sales DE". And the
  integer `qty_s` confidently has a total headed "Qty".
- Exclusions go wrong with it. `qty_s` and `qty_m` are required integers that each exclude "qty", and the
  columns are "Qty S", "Qty M" and "Qty". Each should have its own column. `qty_m` does, but `qty_s` is
  missing, with no close call.

**2. An exclusion misses a heading that differs from it only in punctuation and a plural.**
- Input: `email` is an email that excludes "manager email". The only column is "Manager E-mail(s)", with
  an address.
- Right: no match and no close call, as for "Manager Email(s)" and "Manager E-mails". README.md says that
  the words are the same apart from punctuation and plurals, so the heading is excluded.
- Got: `email` confidently has the manager's address, at 68.
- Likewise, a date `dob` that excludes "spouse dob" is offered "Spouse's D.O.B.", but not "Spouse's DOB".
- Names are missed in the same way. "E-mail(s)" only ties with "Work email" for `email`, where "Email(s)"
  wins at 95. "V.A.T. Numbers" isn't even offered for the text `vat_number`, nor "Order Nos" for the
  integer `order_no`.

**3. Many `one_of` fields with different lists take minutes.**
- Input: a survey of 300 fields, 300 columns and 10,000 rows. Field i and column i are "Question i", the
  field is `:one_of(["Полностью согласен", "opt i"])`, and every cell is "Полностью согласен".
- Right: seconds. It takes 1.8 s if all the fields have the same list.
- Got: the right mapping, after 210 s.
- With 1,000 fields, 1,000 columns and 100 rows, it takes 24 s, where README.md says about two. That's
  6.5 s with "Très satisfait", and 4.2 s with "Strongly agree".

**4. A memory doesn't follow a Turkish heading that only changes its case.**
- Input: remember a pin of the text `note` to "Açıklama". The next upload has "AÇIKLAMA".
- Right: the choice is applied, since README.md says that headings that differ only in case are the same.
- Got: it's set aside as `:heading_absent`. "İl" and "il" differ too. The caller is told, so the harm is small.

### For the owner to decide

The documents or the claims allow each of these. I saw each, and it could hurt a user.
- **A lookalike is confident if the named column is a mere suggestion for another field.** "Order date"
  holds 45000, and "Previous order date" holds 2024-01-05. Alone, the date `order_date` is left open. Add a
  text field `order_date_note`, and `order_date` confidently has "Previous order date", while "Order date"
  is only suggested for the note, at 52. An integer `order_id` with the alias "order" does the same.
- **A choice that's set aside can give way to the column that the customer turned down.** They pinned
  `email` to "Work email" and not "Home email". If "Work email" is then absent, or its cells stop fitting,
  `email` confidently has "Home email". Only `set_aside` shows it.
- **A pin on an excluded heading is kept, but just for one upload,** as NOTES.md asks about. A customer
  pins `email` to "Manager Email" beside "Work email". Next month, `email` confidently has "Work email".
- **"Number of orders" is named for `order_number`,** and is a confident match at 75. An exclusion can't
  cure that, since "number of orders" excludes "Order number" too, and the field then gets neither.
- **An exclusion is easily passed.** With "manager email" excluded and the alias "email address", `email`
  confidently has "Manager Email Address", "Manager Email 2" or "Manager Emial".
- **A choice that's made on an empty column is never set aside for its cells.** Pin `email` to an empty
  "Contact". Next month it holds phone numbers, and is applied at a score of 0, beside a full "Email".
- **Spelling can reverse or change the meaning.** Each of these is confident: "To USD from EUR" for
  `from_usd_to_eur`, "EUR/USD" for `usd_eur`, "Day -1" for `day_1`, "No phone" for a text `phone_number`,
  "Contact date" for `contract_date`, "Cost (hrs)" for `hr_cost`, and "Age => 18" for `age > 18`.

## 2027-01-07, second review, at 2d39f3d

The code is as it was in the review above, so its four bugs stand. From a caller of my own, I tried:
- About 170 more pairs of a name and a heading, with numbers before words, abbreviations, units, decimals,
  and languages that are written without spaces.
- Each letter from U+0080 to U+21FF in upper case, in lower case and decomposed, as a heading, as a
  `one_of` cell and in a memory. Scoring tells the two cases apart only for little-used letters, such as
  Cherokee and ancient Greek ones. Also about 130 formats of cells.
- A memory's text with a line ending, a byte-order mark, sorted keys, a repeated key, two copies, and a
  million open brackets. Each was rightly read or refused.
- 1,000 fields and columns that all tie, 300 long survey questions, 16,384 pins or remembered choices,
  100,000 rows, a 900 KB heading and 200,000 accents on one letter. Each took under 6 s.

Nothing panicked. All cases below use the default options, and each column's cells fit its field unless
it says otherwise.

### Bugs, worst first

**1. Where numbers come before their words, two fields confidently get each other's columns.**
- Input: the numbers `adult_1_child_2` and `adult_2_child_1`. The columns of a rate sheet are
  "1 Adult 2 Child" and "2 Adult 1 Child".
- Right: each field has the column that says the same thing, or else both are left open.
- Got: `adult_1_child_2` has "2 Adult 1 Child", and `adult_2_child_1` has "1 Adult 2 Child". Both are
  confident, at 75, with no close call.
- Likewise, the phones `parent_1_phone_2` and `parent_2_phone_1` are confidently swapped, at 69, between
  "1st Parent 2nd Phone" and "2nd Parent 1st Phone". And the number `bed_2_bath_1` isn't even offered
  a lone "2 Bed 1 Bath".
- NOTES.md's rule on a word that's followed by a number doesn't say that this can happen.

**2. An ordinary word passes for an abbreviation of its opposite, or of an unrelated word.**
- Input: `price_with_vat` is a number. The columns are "Price without VAT" and "Price incl. VAT".
- Right: no confident match with "Price without VAT". "With" isn't short for "without", so the words
  disagree, which README.md scores at 0 to 9.
- Got: `price_with_vat` confidently has "Price without VAT", at 62, so every price is imported without
  its tax. `price_without_vat` takes "Price with VAT" in the same way.
- Likewise, each of these is confident at 62:

  | Field | Column |
  |-|-|
  | the integer `order_id` | "Orders invoiced", beside "Order No" |
  | the integer `item_id` | "Items issued", beside "Item No" |
  | the number `paid_amount` | a lone "Paid at", which holds 1704448800 |
  | the number `dose_mg` | "Dose (mcg)" |
  | the integer `qty_xl` | "Qty XXL" |

**3. In a heading without spaces, an extra or a different word counts as an abbreviation or a typo.**
- Input: `tax` is a number. The only column is "TAXRATE", with 20.
- Right: a close call, as for "TAX RATE" and "TaxRate", which score 55. README.md gives an extra word
  17 to 29 points, and says that case and spacing are ignored.
- Got: `tax` confidently has the rate, at 62.
- That's how German and Chinese are always written. The number `umsatz` (revenue) confidently has
  "Umsatzsteuer" (VAT), and `销售额` (sales) has "销售额增长率" (sales growth rate).
- A number with the alias "第一季度销售额" (first quarter's sales) confidently has "第二季度销售额" (the
  second's), though NOTES.md says that numbers match exactly or not at all. With the digits 1 and 2, it's
  rightly not offered. `最高销售价格` (highest price) has "最低销售价格" (lowest price).

**4. A decimal without its leading zero is read as a whole number.**
- Input: the integers `qty_5_mg` and `qty_0_5_mg`. The only column is "Qty .5 mg".
- Right: `qty_0_5_mg` has it, as it does "Qty 0.5 mg", or else neither is confident. NOTES.md says that
  numbers match exactly or not at all.
- Got: `qty_5_mg` confidently has it, at 80, as if it were spelled the same.
- An exclusion can't cure it. If `qty_5_mg` excludes "qty .5 mg", it loses its own "Qty 5 mg" too.

**5. A few thousand fields that each have a column take minutes.**
- Input: 4,000 fields, 4,000 columns and 10 rows. Field i is the number `attr_i`, column i is "Attr i",
  and every cell is 1. Each field has one exact heading, and no rival is near.
- Right: seconds. README.md lists as tested that a call stays quick with thousands of fields. With every
  pair pinned, the same table takes 3.5 s.
- Got: the right mapping, after 179 s. It's 1.7 s for 1,000 and 12 s for 2,000.

**6. The apostrophe ʼ (U+02BC) isn't ignored as ' and ’ are.** Ukrainian is often typed with it.
- Input: the text `first_name` has the alias "Ім'я". The only column is "Імʼя".
- Right: a confident match, as for "Ім’я", since README.md says that punctuation is ignored.
- Got: no match and no close call.
- It gets past an exclusion too. `email` excludes "manager's email", but confidently has
  "Managerʼs email", at 69.

**7. `one_of` misses Japanese and Korean cells whose letters are decomposed.**
- Input: `c` is `:one_of(["ブルー"])`. The column "c" holds "ブルー" with its ブ as U+30D5 U+3099.
- Right: a confident match at 100. It's the same text, and a decomposed "Très" does fit "Très".
- Got: a close call at 60, since no cell fits. "서울" does the same. A person is asked, so the harm is small.

### For the owner to decide

The documents or the claims allow each of these. I saw each, and it could hurt a user.
- **A choice between repeated headings is dropped with no word, and the rejected column comes back.**
  There are two "Email" columns. The customer skips the first, which has addresses, and pins `email` to
  the second, which is empty. On the same file next month, `email` confidently has the first, and
  `set_aside` is empty. `remember` doesn't say that it left a pin out.
- **One fitting cell keeps a remembered pair.** `email` was pinned to "Contact". Next month that holds 99
  phone numbers and one address, beside a full "Email". The choice is applied, at a score of 0.
- **A heading with only the name's most general word is confident.** The date `birth_date` has "Date"
  beside "Born", and the phone `phone_number` has a "Number" or "#" of eight-digit ids beside "Mobile".
  README.md's example of a lone lookalike shows only a heading that adds a word.
- **A last "s" always counts as a plural.** The integer `https_port` confidently has "HTTP port". And with
  `http_port` declared too and both headings exact, both are left open.
- **"Thẻ", Vietnamese for "card", is dropped as "the".** So `mã` (code) confidently has "Mã thẻ" (card
  code), and if it excludes that heading, it loses "Mã" too.
- **Initials match by chance, and a comparison can be reversed.** The number `vat` confidently has
  "Value after tax", and the boolean `actual > budget` has "Budget > Actual".
