import ./samples { day, hebrew_date, months }

fn mistake_in(text: Str) -> Text {
  _ = parse(text) catch e { return e.message }
  "none"
}

test "every row of the table is the first of its month" {
  calendar = parse(months)
  for line in months.lines()[1..] {
    [year, month, first_day] = line.split(',').list() else panic("a row has three cells")
    expect calendar.date_of(day(first_day)) == hebrew_date("1 {month} {year}")
  }
}

test "each day of the table is within the bounds that are worked out without it" {
  for year in parse(months).years {
    for civil_day in year.first_day..=year.last_day() {
      date = year.date_of(civil_day) else panic("each day of a year has a date")
      (earliest, latest) = date.bounds_in(year.number)
      expect earliest <= civil_day <= latest <= earliest + 4
    }
  }
}

test "nothing outside the table has a date" {
  calendar = parse(months)
  expect calendar.date_of(calendar.last_day()) == hebrew_date("29 Elul 5800")
  expect calendar.date_of(each(calendar.first_day() - 1, calendar.last_day() + 1)) is none
  expect calendar.year(5787)?.first_day == day("2026-09-12")
  expect calendar.year(each(5769, 5801)) is none
}

test "a mistyped row is refused" {
  (right, wrong, message) = each(
    ("5770,Tishrei,2009-09-19\n", "", "line 2: the table has to begin with a Tishrei"),
    ("5770,Tevet,2009-12-18\n", "", "line 5: Tevet 5770 should come next"),
    ("5770,Tevet", "5771,Tevet", "line 5: Tevet 5770 should come next"),
    ("5770,Adar", "5770,Adar I", "line 7: Adar 5770 should come next"),
    ("5770,Adar", "5770,March", "line 7: \"March\" isn't a Hebrew month"),
    ("2010-01-16", "2010-01-17", "line 6: Tevet 5770 can't have 30 days"),
    ("5770,Tishrei", "5769,Tishrei", "line 2: the year 5769 begins in 2008"),
    ("2021-11-05", "2021-11-06", "5782 can't have both a Cheshvan of 30 days and a Kislev of 29"),
    ("first_day", "start", "the first line has to name the column first_day"),
    (
      "2009-09-19",
      "2009-09-18",
      "line 2: 1 Tishrei can't be Friday, September 18, 2009. Give the day, not the evening before",
    ),
  )
  expect mistake_in(months.replace(right, wrong)) == message
}

expect mistake_in(months.lines()[..each(1, 2, 14)].join("\n"))
  == "the table has to end with an Elul"

expect mistake_in(months.replace("2009-09-19", "9/19/09")).contains("must be a date such as")

// The advice on the candle relies on this.
test "a table that would put Yom Kippur on a Friday or a Sunday is refused" {
  year = Year { number: 5787, first_day: day("2026-09-12") + Day(each(0..7)), length: :complete }
  var text = "year,month,first_day\n"
  for month in Month.all {
    if month.is_in(year.number) {
      text += "{year.number},{month.title},{year.start_of(month)}\n"
    }
  }

  is_beside_sabbath = year.day_of(hebrew.yom_kippur).weekday() is :friday | :sunday
  if is_beside_sabbath or year.first_day.weekday() is :sunday {
    expect mistake_in(text).starts_with("line 2: 1 Tishrei can't be")
  } else {
    expect parse(text).years == [year]
  }
}

test "a spreadsheet's export is read" {
  exported =
    "\u{feff}" + months.replace("year", "Year").replace(",", ", ").replace("\n", "\r\n") + ",,\r\n"
  expect parse(exported) == parse(months)
}
