// Where a yahrzeit goes in a year that doesn't have the date of the death.
import ./hebrew { MonthDay, Year }

// For a death in the Adar of a common year, in a leap year.
pub type LeapAdar = adar_1 | adar_2 | both

// For a death on 30 Cheshvan or 30 Kislev, in a year when that month has 29 days. `by_first_year`
// is `next_month` if the year after the death had the 30th, and otherwise `day_29`.
pub type Missing30th = day_29 | next_month | by_first_year

// For a death on 30 Adar I, in a common year.
pub type MissingAdar30th = shevat_30 | adar_29 | nisan_1

pub data Custom {
  leap_adar: LeapAdar,
  missing_30th: Missing30th,
  missing_adar_30th: MissingAdar30th,
}

// A family may have recorded its own answer to any of the questions.
pub data FamilyCustom {
  leap_adar: LeapAdar? = none,
  missing_30th: Missing30th? = none,
  missing_adar_30th: MissingAdar30th? = none,
}

pub fn Custom.overridden_by(self, family: FamilyCustom) -> Custom {
  Custom {
    leap_adar: family.leap_adar else @leap_adar,
    missing_30th: family.missing_30th else @missing_30th,
    missing_adar_30th: family.missing_adar_30th else @missing_adar_30th,
  }
}

pub fn Custom.needs_first_year(self, died: MonthDay) -> Bool {
  @missing_30th is :by_first_year and died.day == 30 and died.month is :cheshvan | :kislev
}

// The dates in `year` on which a death is observed. `first_year` is the year after the death.
pub fn Custom.dates_in(self, year: Year, died: MonthDay, first_year: Year?) -> List<MonthDay> {
  require first_year is not none or not @needs_first_year(died)

  // No year goes without a yahrzeit, and nobody is sent to a date that doesn't exist.
  claim result.size
    == if died.month is :adar and hebrew.is_leap(year.number) and @leap_adar is :both {
      2
    } else {
      1
    }

  claim every date in result { year.has(date) }

  // No custom moves a date that the year has.
  claim if year.has(died) { result == [died] }

  // It gives the dates that the custom names, each once.
  claim every date: MonthDay { result.has(date) == @keeps(year, died, date, first_year) }
  claim every i in 1..result.size { Int(result[i - 1].month) < Int(result[i].month) }

  // No custom takes the 30th of Cheshvan or Kislev more than a day from the 29th.
  claim if died.day == 30 and died.month is :cheshvan | :kislev {
    every date in result {
      year.days_before(date.month) + date.day - year.days_before(died.month) is 29 | 30
    }
  }

  if year.has(died) { return [died] }
  day = died.day
  match died.month {
    :adar => match @leap_adar {
      :adar_1 => [MonthDay { day, month: :adar_1 }]
      :adar_2 => [MonthDay { day, month: :adar_2 }]
      :both => [MonthDay { day, month: :adar_1 }, MonthDay { day, month: :adar_2 }]
    }
    :adar_1 if day == 30 => [in_place_of_adar_30th(@missing_adar_30th)]
    :adar_1 | :adar_2 => [MonthDay { day, month: :adar }]
    else => [in_place_of_30th(@missing_30th, died, first_year)]
  }
}

// The table of customs in README.md: whether a death is observed on `date` in `year`.
pub spec fn Custom.keeps(
  self,
  year: Year,
  died: MonthDay,
  date: MonthDay,
  first_year: Year?,
) -> Bool {
  opaque

  if year.has(died) { return date == died }
  keeps_next_month = @missing_30th is :next_month
    or (@missing_30th is :by_first_year and first_year is some(first) and first.has(died))
  match (died.month, date.month) {
    (:adar, :adar_1) => date.day == died.day and @leap_adar is :adar_1 | :both
    (:adar, :adar_2) => date.day == died.day and @leap_adar is :adar_2 | :both
    (:adar_1 | :adar_2, _) if died.day < 30 => date.day == died.day and date.month is :adar
    (:adar_1, :shevat) => date.day == 30 and @missing_adar_30th is :shevat_30
    (:adar_1, :adar) => date.day == 29 and @missing_adar_30th is :adar_29
    (:adar_1, :nisan) => date.day == 1 and @missing_adar_30th is :nisan_1
    (:cheshvan, :cheshvan) | (:kislev, :kislev) => date.day == 29 and not keeps_next_month
    (:cheshvan, :kislev) | (:kislev, :tevet) => date.day == 1 and keeps_next_month
    else => false
  }
}

table in_place_of_adar_30th(rule: MissingAdar30th) -> MonthDay {
  :shevat_30 => MonthDay { day: 30, month: :shevat }
  :adar_29   => MonthDay { day: 29, month: :adar }
  :nisan_1   => MonthDay { day: 1, month: :nisan }
}

fn in_place_of_30th(rule: Missing30th, died: MonthDay, first_year: Year?) -> MonthDay {
  proved require died.month is :cheshvan | :kislev

  is_in_next_month = match rule {
    :day_29 => false
    :next_month => true
    :by_first_year => (first_year else panic("this custom needs the first year")).has(died)
  }

  if not is_in_next_month { return MonthDay { day: 29, month: died.month } }
  MonthDay { day: 1, month: if died.month is :cheshvan { :kislev } else { :tevet } }
}

// Whether the family has answered the question that this date raises.
spec fn FamilyCustom.covers(self, died: MonthDay) -> Bool {
  match died.month {
    :adar => @leap_adar is not none
    :adar_1 => @missing_adar_30th is not none
    :cheshvan | :kislev => @missing_30th is not none
    else => true
  }
}

// Once a family has recorded its custom, no change to the default moves its yahrzeit.
pub proof fn default_is_ignored(
  family: FamilyCustom,
  a: Custom,
  b: Custom,
  year: Year,
  died: MonthDay,
  first_year: Year?,
) {
  require family.covers(died)
  require first_year is not none or not a.overridden_by(family).needs_first_year(died)

  claim a.overridden_by(family).dates_in(year, died, first_year)
    == b.overridden_by(family).dates_in(year, died, first_year)
}
