import ./samples { day }

expect "{day("2027-01-08")}" == "2027-01-08"
expect Day.read("2027-02-29") is none
expect day("2027-01-01").eve().in_words() == "Thursday, December 31, 2026"
expect day("2027-01-08").next_sabbath() == day("2027-01-09")
expect day("2027-01-09").next_sabbath() == day("2027-01-16")
expect day("1969-12-31").sabbath_on_or_before() == day("1969-12-27")

test "weekdays agree with the library's" (date: time.Date) {
  expect Int(day_of(date).weekday()) == date.weekday() % 7
}
