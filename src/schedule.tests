import ./samples { DaysAfter2011, day, example_office, hebrew_date }

fn scheduled(died: Str) -> Schedule {
  office = example_office()
  evidence = Evidence { hebrew_date: hebrew_date(died) }
  schedule_of(evidence, office.synagogue.rules, office.calendar, day("2027-01-08"))
}

fn first_three(died: Str) -> Text {
  scheduled(died).observances[..3].map(observance => "{observance.day}").join(" ")
}

// These are the days of Purim.
expect first_three("14 Adar 5783") == "2024-03-24 2025-03-14 2026-03-03"
expect first_three("30 Cheshvan 5780") == "2020-11-16 2021-11-04 2022-11-24"

test "a death with no year is observed in every year" {
  expect scheduled("3 Av").observances.size == 31
}

test "a rule that turns on the first year can't be applied without it" {
  expect scheduled(each("30 Kislev", "30 Kislev 5710")) == Schedule { doubt: :first_year_unknown }
}

// A correction looks half as far for the right date, so that it always finds one.
test "no two yahrzeits in a row are more than 385 days apart" (died: MonthDay, custom: Custom) {
  office = example_office()
  evidence = Evidence { ruling: HebrewDate { month_day: died, year: none } }
  observances = schedule_of(evidence, custom, office.calendar, day("2027-01-08")).observances
  for index in 1..observances.size {
    expect observances[index].day - observances[index - 1].day <= 385
  }
}

type Shift = Int where -30 <= it <= 30

test "however a death is recorded and ruled on, its first yahrzeit is about a year later" (
  days: DaysAfter2011,
  shift: Shift,
  custom: Custom,
) {
  years = example_office().calendar
  died = day("2011-01-01") + Day(days)
  date = years.date_of(died) else panic("the table has that day")
  yearless = HebrewDate { ..date, year: none }
  on_record = died + Day(shift)
  evidence = each(
    Evidence { civil_date: on_record, ruling: date },
    Evidence { civil_date: on_record, ruling: yearless },
    Evidence { hebrew_date: years.date_of(on_record), ruling: yearless },
    Evidence { hebrew_date: yearless, civil_date: died },
  )
  first = schedule_of(evidence, custom, years, day("2027-01-08")).observances[0]
  expect 350 <= first.day - died <= 386
}
