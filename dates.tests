import random

test "dates in figures, in any usual order" {
  expect is_date(each("2024-02-29", "2024/1/5", "31/12/2024", "12/31/24", "5.1.2024", "20240105"))
}

test "dates with an English month" {
  expect is_date(each("5 Jan 2024", "05-JAN-24", "January 5th, 2024", "Sept. 1, 2024"))
}

test "a day may be an ordinal" {
  expect is_date("{each("1st", "2nd", "3rd", "4th")} May 2024")
}

test "eight digits are a date only if it exists, from 1900 to 2099" {
  expect is_date(each("19991231", "20241010"))
  expect not is_date(each("18991231", "21000101", "20241301", "20240132", "20230229"))
}

test "a year of two digits has its leap day" {
  expect is_date("29/02/44") and not is_date("29/02/43")
}

test "dates with a time of day" {
  expect is_date(each("2024-01-05T09:30:00Z", "2024-01-05 09:30:00.250+01:00", "1/5/24 9:30 PM"))
}

test "a time is from 0:00 to 23:59, and may have a half of the day or a zone" {
  expect is_date("2024-01-05 {each("0:00", "23:59", "9:30am", "09:30 UTC", "09:30 GMT")}")
  expect not is_date("2024-01-05 {each("24:00", "9:60", "9:5", "9:", ":30")}")
}

test "a spreadsheet's serial day number isn't a date" {
  expect not is_date(each("45296", "45296.5"))
}

test "days and times that don't exist" {
  expect not is_date(each("2023-02-29", "13/13/2024", "0/1/2024", "31 Apr 2024", "1/5/24 25:00"))
}

test "other things with digits" {
  expect not is_date(each("", "2024", "1.2.3", "12345678", "10010101", "555-010-0199", "9:30"))
  expect not is_date(each("10.0.0.1", "1/5/24 note: late", "1/5/24 9:30 or so", "é:é"))
  expect not is_date(each("001/5/2024", "+1/5/2024", "1/5/+4", "1/5/024"))
}

test "other words don't pass for a weekday or a zone" {
  expect not is_date("{each("Due", "Mo", "Fridays")} 5 Jan 2024")
  expect not is_date("5 Jan 2024 9:30 {each("late", "Late", "CLOSED")}")
}

test "every date is recognized" (day: time.DayNumber) {
  date = time.Date.from_day_number(day)
  expect is_date("{date}") and is_date("{date.day}/{date.month}/{date.year.zero_pad(4)}")
}

const weekday_forms: List<Text> = ["", "Friday, ", "Sat ", "tues. ", "WED, "]
const time_joints: List<Text> = [" ", "T", ", ", " at "]
const clocks: List<Text> = ["9:30", "09:30:00", "11:59:59.250", "11:59:59,250"]
const day_halves: List<Text> = ["", "am", " PM", " a.m.", " P.M."]
const zones: List<Text> = ["", "Z", " utc", " EST", " AEDT", "+01:00", " -0800 PST", " GMT+1"]

test "a weekday or a time doesn't change whether something is a date" (seed: Int) {
  var rng = random.new(seed)
  [weekday, joint, clock, half, zone] = [weekday_forms, time_joints, clocks, day_halves, zones].map(
    forms => forms[rng.below(forms.size)]
  ) else panic("there are five lists")

  date = each("2024-02-29", "5 August 2024", "Oct 5, 2024", "1/5/24", "20240105", "2023-02-29", "5")
  expect is_date("{weekday}{date}") == is_date(date)
  expect is_date("{weekday}{date}{joint}{clock}{half}{zone}") == is_date(date)
}

test "a date with another part after it isn't one" (rest: Text) {
  expect not is_date("2024-01-05 x{rest}")
}
