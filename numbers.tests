test "whole numbers, grouped in any locale's way" {
  cell = each(
    "0",
    "007",
    "-12",
    "+3",
    "−4",
    "(15)",
    "12.0",
    "12,00",
    "1,234,567",
    "1.234",
    "1 234",
    "1\u{202f}234",
    "1\u{a0}234",
    "1'234",
    "1’234",
    "12,34,567",
    "123456789012345678901234567890",
  )

  expect is_integer(cell) and is_number(cell)
}

test "fractions, money, percentages and exponents are numbers but not integers" {
  cell = each(
    "1.5",
    "1,5",
    ".5",
    "12.50",
    "0.125",
    "1,234.56",
    "1.234,56",
    "$5",
    "-$5.10",
    "$-5",
    "($1,200.00)",
    "12,50 €",
    "15%",
    "1.2E+10",
    "3e-4",
  )

  expect is_number(cell) and not is_integer(cell)
}

test "other things with digits aren't numbers" {
  cell = each(
    "",
    "-",
    "$",
    ".",
    "()",
    "--5",
    "1.2.3",
    "1,23,4",
    "1.234.5",
    "1,2,345",
    "1,2,34,567",
    "1 23",
    "1234 567",
    "2024-01-05",
    "05.01.2024",
    "A12",
    "12 High St",
    "555 0100",
    "1e",
    "e5",
    "NaN",
  )

  expect not is_number(cell) and not is_integer(cell)
}

test "every Int is recognized, plain or with commas" (n: Int) {
  expect is_integer("{n}") and is_integer(n.with_commas())
}

test "whatever is an integer is a number" (cell: Text) {
  expect is_number(cell) or not is_integer(cell)
}
