// The days on which one person's yahrzeit is observed.
import ./calendar { Calendar }
import ./civil { Day }
import ./customs { Custom }
import ./deaths { Doubt, Evidence }
import ./hebrew { HebrewDate }

pub data Observance { day: Day, date: HebrewDate }

pub data Schedule { observances: List<Observance> = [], doubt: Doubt? = none }

// Covers every year of the table after the year of the death.
pub fn schedule_of(evidence: Evidence, custom: Custom, calendar: Calendar, today: Day) -> Schedule {
  // Nothing is scheduled on a guess.
  claim if evidence.finding(calendar, today) is :uncertain(doubt) { result.doubt == doubt }
  claim if result.doubt is not none { result.observances.is_empty() }

  died = match evidence.finding(calendar, today) {
    :settled(date) => date
    :uncertain(doubt) => return Schedule { doubt }
  }

  first_year = if died.year is some(number) { calendar.year(number + 1) } else { none }
  if first_year is none and custom.needs_first_year(died.month_day) {
    return Schedule { doubt: :first_year_unknown }
  }

  var observances = List<Observance>()
  for year in calendar.years {
    if died.year is some(number) and year.number <= number { continue }
    for month_day in custom.dates_in(year, died.month_day, first_year) {
      date = HebrewDate { month_day, year: year.number }
      observances.push(Observance { day: year.day_of(month_day), date })
    }
  }

  Schedule { observances }
}
