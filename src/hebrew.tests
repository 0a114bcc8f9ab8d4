import ./samples { day, hebrew_date }

expect "{hebrew_date(" 14  adar 2 5784")}" == "14 Adar II 5784"
expect "{hebrew_date("30 Adar 1")}" == "30 Adar I"
expect "{hebrew_date("15 Sh'vat")}" == "15 Shevat"

test "a date that no year has, or that has a civil year, isn't read" {
  text = each(
    "",
    "5784",
    "3",
    "3 5784",
    "Av",
    "0 Av",
    "31 Av",
    "30 Tevet",
    "30 Adar II",
    "3 Av 1998",
    "3 May",
  )
  expect HebrewDate.read(text) is none
}

test "a date reads back as it's printed" (date: HebrewDate) {
  expect HebrewDate.read("{date}") == date
}

test "the festivals of 5784 fall where they did" {
  year = Year { number: 5784, first_day: day("2023-09-16"), length: :deficient }
  expect year.day_of(MonthDay { day: 10, month: :tishrei }) == day("2023-09-25")
  expect year.day_of(MonthDay { day: 14, month: :adar_2 }) == day("2024-03-24")
  expect year.day_of(MonthDay { day: 15, month: :nisan }) == day("2024-04-23")
  expect year.last_day() == day("2024-10-02")
}

test "each day of a year has a date that leads back to it" {
  year = Year { number: each(5784, 5785), first_day: 0, length: each(YearLength.all) }
  for civil_day in year.first_day..=year.last_day() {
    expect year.date_of(civil_day) is some(date) and year.day_of(date) == civil_day
  }

  expect year.date_of(-1) is none and year.date_of(year.last_day() + 1) is none
}
