// The days on which one person's yahrzeit is observed.
import ./calendar { Calendar }
import ./civil { Day }
import ./customs { Custom }
import ./deaths { Doubt, Evidence }
import ./hebrew { HebrewDate, MonthDay, Year }

pub data Observance { day: Day, date: HebrewDate }

pub data Schedule { observances: List<Observance> = [], doubt: Doubt? = none }

// Covers every year of the table after the year of the death.
pub fn schedule_of(evidence: Evidence, custom: Custom, calendar: Calendar, today: Day) -> Schedule {
  // Nothing is scheduled on a guess.
  claim if evidence.finding(calendar, today) is :uncertain(doubt) { result.doubt == doubt }
  claim if result.doubt is not none { result.observances.is_empty() }

  // A settled date is held up only if its custom goes by a year that the table doesn't have.
  claim if evidence.finding(calendar, today) is :settled(died) {
    (result.doubt is not none)
      == (custom.needs_first_year(died.month_day) and year_after(died, calendar) is none)
  }

  // Each year after the death has the dates that the custom gives it, and there are no others.
  claim if evidence.finding(calendar, today) is :settled(died) and result.doubt is none {
    every year in calendar.years {
      has_year(result.observances, year, died, custom, year_after(died, calendar))
    }
  }

  claim if evidence.finding(calendar, today) is :settled(died) {
    every observance in result.observances {
      any year in calendar.years {
        observance.date.year == year.number
          and is_kept(year, observance.date.month_day, died, custom, year_after(died, calendar))
      }
    }
  }

  // Each is on the day that the table has for its date, and no day comes twice.
  claim every observance in result.observances {
    calendar.has_on(observance.date, Int(observance.day))
  }

  claim is_in_order(result.observances)

  died = match evidence.finding(calendar, today) {
    :settled(date) => date
    :uncertain(doubt) => return Schedule { doubt }
  }

  first_year = if died.year is some(number) { calendar.year(number + 1) } else { none }
  if first_year is none and custom.needs_first_year(died.month_day) {
    return Schedule { doubt: :first_year_unknown }
  }

  var observances = List<Observance>()
  for index, year in calendar.years {
    invariant every observance in observances {
      index > 0 and Int(observance.day) < calendar.years[index - 1].end()
    }

    invariant every done in calendar.years[..index] {
      has_year(observances, done, died, custom, first_year)
    }

    if died.year is some(number) and year.number <= number { continue }
    add_dates(edit observances, year, custom.dates_in(year, died.month_day, first_year))
  }

  Schedule { observances }
}

fn add_dates(edit observances: List<Observance>, year: Year, dates: [MonthDay]) {
  proved require every date in dates { year.has(date) }
  proved require every i in 1..dates.size {
    year.day_number(dates[i - 1]) < year.day_number(dates[i])
  }

  proved require is_in_order(observances)
  proved require every observance in observances { observance.day < year.first_day }

  claim is_in_order(observances)
  claim every observance in old observances { observances.has(observance) }
  claim every date in dates {
    any observance in observances {
      observance.date.year == year.number and observance.date.month_day == date
    }
  }

  claim every observance in observances { Int(observance.day) < year.end() }
  claim every observance in observances {
    (old observances).has(observance)
      or (observance.date.year == year.number
        and dates.has(observance.date.month_day)
        and year.has_on(observance.date.month_day, Int(observance.day)))
  }

  for index, month_day in dates {
    invariant every observance in observances {
      if index == 0 {
        observance.day < year.first_day
      } else {
        Int(observance.day) <= year.day_number(dates[index - 1])
      }
    }

    date = HebrewDate { month_day, year: year.number }
    observances.push(Observance { day: year.day_of(month_day), date })
  }
}

// Half of the longest Hebrew year.
pub const half_year = 192

// The observance that was meant by one that has moved. This goes by distance and not by Hebrew
// year, because a correction of one day can cross the new year. But a date that's kept in both
// Adars has two observances, and each stays in its own month, even if the other is nearer.
pub fn replacement(observances: [Observance], wrong: Observance) -> Observance? {
  claim (result is not none)
    == any observance in observances { is_within_half_a_year(observance, wrong) }
  claim if result is some(right) {
    observances.has(right) and is_within_half_a_year(right, wrong)
  }

  claim if result is some(right) {
    every other in observances { matches_as_well(right, other, wrong) }
  }

  near = observances.filter(observance => days_apart(observance, wrong) <= half_year)
  month = wrong.date.month_day.month
  same_adar = near.filter(
    observance => month is :adar_1 | :adar_2 and observance.date.month_day.month == month
  )
  (if same_adar.is_empty() { near } else { same_adar }).min_by(
    observance => days_apart(observance, wrong)
  )
}

fn days_apart(a: Observance, b: Observance) -> Int { Int(a.day - b.day).abs() }

spec fn distance(a: Observance, b: Observance) -> Int {
  max(Int(a.day) - Int(b.day), Int(b.day) - Int(a.day))
}

pub spec fn is_within_half_a_year(a: Observance, b: Observance) -> Bool {
  2 * distance(a, b) <= 385
}

// Whether both are in the Adar I of one year, or both in its Adar II.
pub spec fn is_in_same_adar(a: Observance, b: Observance) -> Bool {
  is_within_half_a_year(a, b) and match (a.date.month_day.month, b.date.month_day.month) {
    (:adar_1, :adar_1) | (:adar_2, :adar_2) => true
    else => false
  }
}

// One in the same Adar as the wrong day is the better match, and otherwise the nearer one is.
pub spec fn matches_as_well(right: Observance, other: Observance, wrong: Observance) -> Bool {
  if is_in_same_adar(other, wrong) == is_in_same_adar(right, wrong) {
    distance(right, wrong) <= distance(other, wrong)
  } else {
    is_in_same_adar(right, wrong)
  }
}

pub spec fn is_in_order(observances: [Observance]) -> Bool {
  every i in 0..observances.size {
    every j in 0..i { observances[j].day < observances[i].day }
  }
}

spec fn year_after(died: HebrewDate, calendar: Calendar) -> Year? {
  number = try died.year
  calendar.years.first_where(year => year.number == number + 1)
}

spec fn is_kept(
  year: Year,
  date: MonthDay,
  died: HebrewDate,
  custom: Custom,
  first_year: Year?,
) -> Bool {
  year.number > (died.year else 0) and custom.keeps(year, died.month_day, date, first_year)
}

spec fn has_year(
  observances: [Observance],
  year: Year,
  died: HebrewDate,
  custom: Custom,
  first_year: Year?,
) -> Bool {
  every date: MonthDay {
    if is_kept(year, date, died, custom, first_year) {
      any observance in observances {
        observance.date.year == year.number and observance.date.month_day == date
      }
    }
  }
}
