// The office's table of month starts, by which every date is converted.
import csv
import ./civil { Day }
import ./hebrew { Month, MonthDay, Year, YearLength, YearNumber }
import ./sheets { BadRow, Mistake }

pub const file = "months.csv"

// Whole years, in order and with no gaps.
pub type Calendar { pub readonly years: List<Year> }
  where years.size > 0,
    every year in years {
      year.first_day.weekday() is not :sunday | :wednesday | :friday
    },
    every i in 0..years.size { years[i].number == years[0].number + i },
    every i in 1..years.size {
      Int(years[i].first_day) == Int(years[i - 1].first_day) + years[i - 1].day_count()
    }

// Whether the table has this date, year and all, on this day.
pub spec fn Calendar.has_on(self, date: hebrew.HebrewDate, day: Int) -> Bool {
  any year in @years {
    date.year == year.number and year.has_on(date.month_day, day)
  }
}

pub fn Calendar.first_day(self) -> Day { @years[0].first_day }

pub fn Calendar.last_day(self) -> Day { @years[@years.size - 1].last_day() }

pub fn Calendar.year(self, number: Int) -> Year? {
  claim if result is some(year) { @years.has(year) and year.number == number }
  claim every year in @years {
    if year.number == number { result == year }
  }

  @years.get(number - @years[0].number)
}

// Returns none for a day that's outside the table.
pub fn Calendar.date_of(self, day: Day) -> hebrew.HebrewDate? {
  claim if result is some(date) { @has_on(date, Int(day)) }
  claim if @first_day() <= day <= @last_day() { result is not none }

  year = try @years.last_where(each_year => each_year.first_day <= day)
  hebrew.HebrewDate { month_day: try year.date_of(day), year: year.number }
}

data Row { year: YearNumber, month: Text, first_day: Day }
Row is csv.Csv

data MonthStart { year: YearNumber, month: Month, first_day: Day }

// One wrong row would move many yahrzeits, so the table has to fit what's fixed in the calendar.
pub fn parse(text: Str) -> Calendar {
  var starts = List<MonthStart>()
  sheets.each_row<Row>(file, text, row => {
    month = hebrew.month_named(row.month)
      else fail BadRow { message: "\"{row.month}\" isn't a Hebrew month" }
    start = MonthStart { year: row.year, month, first_day: row.first_day }
    if starts.last() is some(previous) {
      check_follows(previous, start)
    } else if month is not :tishrei {
      fail BadRow { message: "the table has to begin with a Tishrei" }
    }

    if month is :tishrei { check_new_year(start) }
    starts.push(start)
  })

  if starts.last()?.month != Month.elul {
    fail Mistake { file, message: "the table has to end with an Elul" }
  }

  Calendar { years: starts.chunks_by(start => start.year).map(year_of) }
}

fn check_follows(previous: MonthStart, next: MonthStart) {
  later_month =
    Month.all[Int(previous.month) + 1..].first_where(month => month.is_in(previous.year))
  month = later_month else Month.tishrei
  year = if month is :tishrei { previous.year + 1 } else { previous.year }
  if next.month != month or next.year != year {
    fail BadRow { message: "{month.title} {year} should come next" }
  }

  days = Int(next.first_day - previous.first_day)
  if not YearLength.all.any(length => hebrew.days_in(previous.month, length) == days) {
    fail BadRow { message: "{previous.month.title} {previous.year} can't have {days} days" }
  }
}

fn check_new_year(start: MonthStart) {
  civil_year = start.year - 3761
  if start.first_day.date().year != civil_year {
    fail BadRow { message: "the year {start.year} begins in {civil_year}" }
  }

  // This is how a table of evenings, which would make every letter a day early, gives itself away.
  if start.first_day.weekday() is :sunday | :wednesday | :friday {
    fail BadRow {
      message: "1 Tishrei can't be {start.first_day.in_words()}. Give the day, not the evening before",
    }
  }
}

// `starts` has all of one year's months.
fn year_of(starts: [MonthStart]) -> Year {
  for length in YearLength.all {
    year = Year { number: starts[0].year, first_day: starts[0].first_day, length }
    if starts.all(start => year.start_of(start.month) == start.first_day) { return year }
  }

  fail Mistake {
    file,
    message: "{starts[0].year} can't have both a Cheshvan of 30 days and a Kislev of 29",
  }
}
