test "dates in figures, in any usual order" {
  expect is_date(each("2024-02-29", "2024/1/5", "31/12/2024", "12/31/24", "5.1.2024", "20240105"))
}

test "dates with an English month" {
  expect is_date(each("5 Jan 2024", "05-JAN-24", "January 5th, 2024", "Sept. 1, 2024"))
}

test "dates with a time of day" {
  expect is_date(each("2024-01-05T09:30:00Z", "2024-01-05 09:30:00.250+01:00", "1/5/24 9:30 PM"))
}

test "days and times that don't exist" {
  expect not is_date(each("2023-02-29", "13/13/2024", "0/1/2024", "31 Apr 2024", "1/5/24 25:00"))
}

test "other things with digits" {
  expect not is_date(each("", "2024", "1.2.3", "12345678", "10010101", "555-010-0199", "9:30"))
  expect not is_date(each("10.0.0.1", "1/5/24 note: late", "1/5/24 9:30 or so", "é:é"))
}

test "every date is recognized" (day: time.DayNumber) {
  date = time.Date.from_day_number(day)
  expect is_date("{date}") and is_date("{date.day}/{date.month}/{date.year.zero_pad(4)}")
}

test "a date with another part after it isn't one" (rest: Text) {
  expect not is_date("2024-01-05 x{rest}")
}
