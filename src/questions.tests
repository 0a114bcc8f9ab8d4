import server/scenarios
import ./commands { Relative, previewed, remember_only }
import ./customs { LeapAdar, Missing30th, MissingAdar30th }
import ./hebrew { MonthDay }
import ./main { in_office }
import ./samples { day, example_office }

const today = day("2027-01-08")

fn asked(edits: [(Str, Str)]) -> List<Question> {
  open_questions(example_office(edits), Backlog { since: today }, today)
}

test "the sheet gives the rabbi the choices, and whom to ask" {
  expect sheet(asked([]), example_office(), today).ends_with("""
    Samuel Levy (samuel)
    It isn't known whether the death was before or after sunset.
      Civil date: Wednesday, January 27, 2021 (sunset: unknown)
      Hebrew date: 14 Shevat 5781 or 15 Shevat 5781
      Could begin: the evening of Thursday, January 21, 2027
      Family: Sarah Levy

    """)
}

test "the most pressing question comes first, even if nobody is listed as a mourner" {
  questions = asked([("4 Shevat 5755", ""), ("6 Shevat,,,,", "6 Shevat,,,The plaque is worn,")])
  expect questions.map(question => "{question.deceased}") == ["golda", "samuel", "abraham"]
}

test "a question stays pressing after its day has passed" {
  later = day("2027-03-01")
  backlog = Backlog { since: today }.after_run(later, ["samuel"])
  expect open_questions(example_office(), backlog, later)[0].earliest == day("2027-01-22")
}

test "in a closure, a question whose day has passed is urgent, and one with no day isn't" {
  later = day("2027-03-01")
  office = example_office([("4 Shevat 5755", "")])
  text = sheet(open_questions(office, Backlog { since: today }, later), office, later, later)
  expect text.contains("January 21, 2027\n  Urgent: the office is closed through Monday, March 1")
  expect text.contains("(abraham)") and text.count("Urgent") == 1
}

test "a ruling closes a question" {
  expect asked([("unknown,,", "unknown,,15 Shevat 5781")]).is_empty()
}

test "a family's own custom can spare it a question" {
  expect asked([("30 Cheshvan 5780", "30 Cheshvan")]).size == 1
  expect asked([("30 Cheshvan 5780", "30 Cheshvan"), ("next_month", "")])[1].doubt
    is :first_year_unknown
}

// Golda's row, from its Hebrew date on.
fn with_dates(cells: Str) -> List<(Str, Str)> { [("6 Shevat,,,,", cells)] }

test "each kind of doubt reaches the sheet, beside the other questions" {
  (cells, words) = each(
    ("6 Shevat,,,The plaque is worn,", "The office asks: The plaque is worn"),
    (",,,,", "No date of death is recorded."),
    (",2020-02-01,,,", "It isn't known whether the death was before or after sunset."),
    ("6 Shevat,2020-02-03,before,,", "The Hebrew and civil dates on record disagree."),
    (",1950-07-17,before,,", "Only a civil date is recorded"),
    ("6 Shevat,,,,7 Adar 5784", "That Hebrew year had no such date.\n  Hebrew date: 7 Adar 5784\n"),
    ("6 Shevat 5787,,,,", "The date of death on record hasn't come yet."),
    ("6 Adar,,,,", "With no year on record"),
    ("30 Kislev,,,,", "The custom goes by the year after the death"),
  )
  text = sheet(asked(with_dates(cells)), example_office(with_dates(cells)), today)
  expect text.contains("Golda Weiss (golda)\n{words}") and text.contains("Samuel Levy (samuel)")
}

test "a question is as pressing as the earliest day that any custom could give" {
  (cells, since, earliest) = each(
    ("6 Shevat,,,Unsure,", "2027-01-14", "2027-01-14"),
    ("7 Adar,,,,", "2027-01-08", "2027-02-14"),
    ("7 Adar,,,,", "2027-02-15", "2027-03-16"),
    ("30 Adar I,,,Unsure,", "2028-01-01", "2028-02-27"),
    ("30 Cheshvan,,,,", "2028-01-01", "2028-11-18"),
    ("30 Adar I,,,Unsure,", "2028-03-10", "2028-03-27"),
    ("30 Adar I,,,Unsure,", "2028-03-28", "2028-03-28"),
    ("30 Cheshvan,,,,", "2028-11-19", "2028-11-19"),
  )
  questions =
    open_questions(example_office(with_dates(cells)), Backlog { since: day(since) }, day(since))
  expect questions.first_where(question => question.deceased == "golda")?.earliest == day(earliest)
}

test "the day of a recent death isn't given as its first yahrzeit" {
  office = example_office(with_dates(",2027-01-04,unknown,,"))
  questions = open_questions(office, Backlog { since: day("2027-01-01") }, today)
  expect questions.map(question => "{question.deceased}") == ["samuel", "golda"]
  expect questions[1].earliest == day("2028-01-24")
}

test "a date that hasn't come yet is as pressing as if its year were mistyped" {
  expect asked(with_dates("6 Shevat 5787,,,,"))[0].earliest == day("2027-01-14")
}

type DaysAgo = Int where 0 <= it <= 800

test "a question's day is the first on which its date, once confirmed, would be kept by any custom" (
  date: MonthDay,
  ago: DaysAgo,
) {
  years = example_office().calendar
  since = today - Day(ago)
  for year in years.years {
    if year.number < 5784 or not year.has(date) or year.day_of(date) > today { continue }
    died = HebrewDate { month_day: date, year: year.number }
    var kept = List<Day>()
    for leap_adar in LeapAdar.all {
      for missing_30th in Missing30th.all {
        for missing_adar_30th in MissingAdar30th.all {
          custom = Custom { leap_adar, missing_30th, missing_adar_30th }
          scheduled = schedule.schedule_of(Evidence { ruling: died }, custom, years, today)
          kept += scheduled.observances.map(observance => observance.day)
        }
      }
    }

    office = example_office(with_dates("{died},,,Unsure,"))
    questions = open_questions(office, Backlog { since }, today)
    expect questions.first_where(question => question.deceased == "golda")?.earliest
      == kept.filter(observed => observed >= since).min()
  }
}

test "the sheet gives each question's reason, and those with no day come last" with scenarios {
  in_office(() => {
    remember_only([
      Relative("Aaron"),
      Relative("Boaz", civil_date: "1995-01-13", sunset: "before"),
      Relative("Caleb", "30 Kislev 5750"),
      Relative("Dov", "7 Adar"),
      Relative("Eli", civil_date: "2021-01-27", sunset: "unknown"),
    ])
    [list, sheet] = previewed("2027-01-08") else panic("there's no letter")
    expect list.ends_with("No yahrzeits fall in this week.\n")
    expect sheet.ends_with("""
      deceased.csv.

      Eli Katz (eli)
      It isn't known whether the death was before or after sunset.
        Civil date: Wednesday, January 27, 2021 (sunset: unknown)
        Hebrew date: 14 Shevat 5781 or 15 Shevat 5781
        Could begin: the evening of Thursday, January 21, 2027
        Family: Ann Katz

      Dov Katz (dov)
      With no year on record, this could be Adar, Adar I or Adar II.
        Hebrew date: 7 Adar
        Could begin: the evening of Saturday, February 13, 2027
        Family: Ann Katz

      Caleb Katz (caleb)
      The custom goes by the year after the death, which isn't known or isn't
      in months.csv. Supply that year, or record another custom in
      customs.csv.
        Hebrew date: 30 Kislev 5750
        Could begin: the evening of Wednesday, December 29, 2027
        Family: Ann Katz

      Aaron Katz (aaron)
      No date of death is recorded.
        Family: Ann Katz

      Boaz Katz (boaz)
      Only a civil date is recorded, and months.csv doesn't reach back to it.
        Civil date: Friday, January 13, 1995 (sunset: before)
        Family: Ann Katz

      """)
  })
}
