import server/scenarios
import ./commands { Relative, change, previewed, remember_only }
import ./main { in_office }
import ./record { Record }
import ./samples { DaysAfter2011, day, hebrew_date, months }
import ./series { notices_in, run_on }

const years = calendar.parse(months)

// An empty text is a date that isn't recorded.
fn evidence(hebrew_text: Str, civil_text: Str = "", sunset: Sunset = :unknown) -> Evidence {
  Evidence { hebrew_date: HebrewDate.read(hebrew_text), civil_date: Day.read(civil_text), sunset }
}

fn Evidence.found(self) -> Finding { @finding(years, day("2027-01-08")) }

fn settled(text: Str) -> Finding { :settled(hebrew_date(text)) }

test "a death after sunset belongs to the next Hebrew day, even in the next year" {
  expect evidence("", "2020-09-18", :before).found() == settled("29 Elul 5780")
  expect evidence("", "2020-09-18", :after).found() == settled("1 Tishrei 5781")
  expect evidence("", "2020-09-18").found() == :uncertain(:sunset_unknown)
  expect evidence("", "2020-09-18").candidates(years)
    == [hebrew_date("29 Elul 5780"), hebrew_date("1 Tishrei 5781")]
}

test "two recorded dates have to agree" {
  expect evidence(each("1 Tishrei", "1 Tishrei 5781"), "2020-09-18").found()
    == settled("1 Tishrei 5781")
  expect evidence("1 Tishrei 5781", "2020-09-18", :before).found() == :uncertain(:dates_disagree)
  expect evidence("1 Tishrei 5780", "2020-09-18").found() == :uncertain(:dates_disagree)
}

test "a death before the table begins needs its Hebrew date" {
  expect evidence("", "1950-07-17", :before).found() == :uncertain(:outside_table)
  expect evidence("3 Av 5710", "1950-07-17").found() == settled("3 Av 5710")
  expect evidence("3 Av 5720", "1950-07-17").found() == :uncertain(:dates_disagree)
}

test "a year from before the table has to overlap the civil year" {
  expect evidence("1 Tishrei 5711", "1950-09-12").found() == settled("1 Tishrei 5711")
  expect evidence(each("3 Av 5709", "3 Av 5712"), "1950-07-17").found()
    == :uncertain(:dates_disagree)
}

test "two dates from before the table can't be months apart" {
  (hebrew_text, civil_text) = each(
    ("4 Shevat 5755", "1995-07-04"),
    ("4 Shevat 5755", "1995-05-01"),  // 1995-01-05, with its day and month swapped.
    ("3 Av 5711", "1950-07-17"),
    ("6 Shevat", "1960-08-01"),
  )
  expect evidence(hebrew_text, civil_text).found() == :uncertain(:dates_disagree)
}

const recent_years = calendar.parse(samples.months_of(5787, 5788))

type Slip = Int where -400 <= it <= 400

// The whole table is the judge of what a short one makes of the same two dates.
test "two dates from before the table pass if they agree, and never if they're a week apart" (
  days: DaysAfter2011,
  slip: Slip,
  sunset: Sunset,
  has_year: Bool,
) {
  died = day("2011-01-01") + Day(days)
  date = years.date_of(died) else panic("the whole table has that day")
  recorded = if has_year { date } else { HebrewDate { ..date, year: none } }
  for civil_date in [died - 1, died, died + Day(slip % 10), died + Day(slip)] {
    both = Evidence { hebrew_date: recorded, civil_date, sunset }
    found = both.finding(recent_years, day("2027-01-08"))
    if both.found() is :settled(_) { expect found is :settled(_) | :uncertain(:which_adar) }

    is_near = List
      .filled_by(13, index => index - 6)
      .any(
        shift => Evidence { ..both, civil_date: civil_date + Day(shift), sunset: :before }.found()
          is :settled(_)
      )
    if not is_near { expect found is :uncertain(_) }
  }
}

test "a Hebrew date in the table has to agree with a civil date from before it" {
  expect evidence("3 Av 5770", "2009-03-01", :before).found() == :uncertain(:dates_disagree)
  expect evidence("1 Tishrei 5770", "2009-09-18", :before).found() == :uncertain(:dates_disagree)
  expect evidence("2 Tishrei 5770", "2009-09-18").found() == :uncertain(:dates_disagree)
  expect evidence("1 Tishrei 5770", "2009-09-18", each(:after, :unknown)).found()
    == settled("1 Tishrei 5770")
}

test "a date that its year didn't have is uncertain" {
  text = each("30 Cheshvan 5784", "7 Adar 5784", "7 Adar II 5783", "7 Adar I 5710")
  expect evidence(text).found() == :uncertain(:no_such_date)
}

test "a date that hasn't come yet is uncertain" {
  expect evidence(each("2 Shevat 5787", "3 Av 5877")).found() == :uncertain(:in_the_future)
  expect evidence("", "2027-01-09", :before).found() == :uncertain(:in_the_future)
  expect evidence("1 Shevat 5787").found() == settled("1 Shevat 5787")
}

test "only Adar needs its year" {
  expect evidence("3 Av").found() == settled("3 Av")
  expect evidence("3 Adar").found() == :uncertain(:which_adar)
  expect evidence("").found() == :uncertain(:no_date)
}

test "a doubt stands until the rabbi rules" {
  doubted = Evidence { ..evidence("3 Av 5780"), doubt: "The plaque says 4 Av" }
  expect doubted.found() == :uncertain(:raised_by_office("The plaque says 4 Av"))
  expect Evidence { ..doubted, ruling: hebrew_date("3 Adar") }.found() == settled("3 Adar")
  expect Evidence { ..doubted, ruling: hebrew_date("3 Adar 5784") }.found()
    == :uncertain(:no_such_date)
}

test "a ruling with no year takes the one on record, unless the record is far from it" {
  (hebrew_text, civil_text, ruling, finding) = each(
    ("", "2021-01-27", "15 Shevat", settled("15 Shevat 5781")),
    ("29 Elul 5780", "", "1 Tishrei", settled("1 Tishrei 5781")),
    ("", "2021-01-27", "15 Av", settled("15 Av")),
    ("15 Shevat 5780", "2021-01-27", "15 Shevat", settled("15 Shevat")),
    ("", "1950-07-17", "3 Av", settled("3 Av 5710")),
    ("", "1995-03-09", "7 Adar II", settled("7 Adar II 5755")),
    ("3 Av 5877", "", "3 Av", settled("3 Av")),
    ("", "0001-01-01", "3 Av", settled("3 Av")),
    ("", "9999-12-31", "3 Av", settled("3 Av")),
    ("", "2024-03-17", "7 Adar", Finding.uncertain(:no_such_date)),
  )
  expect Evidence { ..evidence(hebrew_text, civil_text), ruling: hebrew_date(ruling) }.found()
    == finding
}

test "a date that was once in the future keeps a reason that the rabbi can act on" {
  (hebrew_text, civil_text, note, doubt): (Str, Str, Text?, Doubt) = each(
    ("1 Tevet 5787", "", none, :recorded_too_soon),
    ("", "2027-01-08", none, :recorded_too_soon),
    ("3 Av", "2027-01-08", none, :recorded_too_soon),
    ("", "2027-01-09", none, :in_the_future),
    ("30 Cheshvan 5789", "", none, :no_such_date),
    ("1 Tevet 5787", "", "Unsure", :raised_by_office("Unsure")),
  )
  expect Evidence { ..evidence(hebrew_text, civil_text), doubt: note, hold: :premature }.found()
    == :uncertain(doubt)
}

// Where the death is in the short table, just before it, or long before it.
type TableStart = Int where 5772 <= it <= 5787

test "a ruling with no year takes the same one, however far back the table reaches" (
  days: DaysAfter2011,
  slip: Slip,
  start: TableStart,
) {
  short = calendar.parse(samples.months_of(start, 5800))
  died = day("2011-01-01") + Day(days)
  date = years.date_of(died) else panic("the whole table has that day")
  for on_record in [died, died + Day(slip % 70), died + Day(slip)] {
    dated = each(
      Evidence { civil_date: on_record },
      Evidence { hebrew_date: years.date_of(on_record) },
      Evidence { hebrew_date: date, civil_date: on_record },
    )
    for month_day in [date.month_day, MonthDay { day: 7, month: :adar }] {
      ruled = Evidence { ..dated, ruling: HebrewDate { month_day, year: none } }
      expect ruled.candidates(short) == ruled.candidates(years)

      // Only the table knows whether a month had a 30th.
      if month_day.day < 30 {
        expect ruled.finding(short, day("2027-01-08")) == ruled.found()
      }

      if on_record == died and month_day == date.month_day {
        expect ruled.finding(short, day("2027-01-08")) == :settled(date)
      }
    }
  }
}

test "a ruling with no year doesn't make a yahrzeit of the day of the death" {
  died: (Str, Str) = ("2019-01-17,after,,", "2027-01-10,unknown,,")
  answered: (Str, Str) = ("2019-01-17,after,,", "2027-01-10,unknown,,2 Shevat")
  var record = Record(day("2027-01-10"))
  _ = run_on(edit record, "2027-01-11", [died])
  outcome = run_on(edit record, "2027-01-12", [answered])
  expect notices_in(outcome.mailing).is_empty()
  expect not outcome.readings[0].entries.any(entry => entry.deceased == "miriam")
  expect notices_in(run_on(edit record, "2028-01-10", [answered]).mailing)
    .has("cohen miriam 2028-01-30")
}

test "a ruling of plain Adar for a leap year before months.csv goes back to the rabbi"
    with scenarios {
  in_office(() => {
    remember_only([Relative("Aaron", civil_date: "1995-03-09", sunset: "before", ruling: "7 Adar")])
    change("synagogue.json", "adar_2", "adar_1")
    pages = previewed("2027-02-08")
    expect pages.size == 2
    (list, sheet) = (pages[0], pages[1])
    expect list.ends_with("No yahrzeits fall in this week.\n")
    expect sheet.ends_with("""
      deceased.csv.

      Aaron Katz (aaron)
      That Hebrew year had no such date.
        Civil date: Thursday, March 9, 1995 (sunset: before)
        Hebrew date: 7 Adar 5755
        Could begin: the evening of Saturday, February 13, 2027
        Family: Ann Katz

      """)
  })
}
