// Decides whether what's on record settles the Hebrew date of a death.
import ./calendar { Calendar }
import ./civil { Day }
import ./hebrew { HebrewDate, MonthDay, YearNumber }

pub type Sunset = before | after | unknown

pub data Evidence {
  hebrew_date: HebrewDate? = none,
  civil_date: Day? = none,
  sunset: Sunset = :unknown,
  doubt: Text? = none,         // Why the office doesn't trust these dates.
  ruling: HebrewDate? = none,  // The rabbi's answer, which overrides the rest.
  hold: Hold? = none,          // This comes from the program's record, and not from the row.
}

// Why these very dates stay with the rabbi, whatever they look like today. See holds.stet.
pub type Hold =
  | premature                  // A run has found them to be in the future.
  | year_dropped(Uncertainty)  // The table no longer has the year that raised this.

// Why a date is in question, and the Hebrew dates that it could be.
pub data Uncertainty { doubt: Doubt, candidates: List<HebrewDate> }

// Why a date goes to the rabbi.
pub type Doubt =
  | raised_by_office(Text)
  | no_date
  | sunset_unknown
  | dates_disagree
  | outside_table
  | no_such_date
  | in_the_future
  | recorded_too_soon
  | which_adar
  | first_year_unknown

pub type Finding = settled(HebrewDate) | uncertain(Doubt)

pub fn Evidence.finding(self, calendar: Calendar, today: Day) -> Finding {
  // A recorded Hebrew date is never replaced by another, except by the rabbi.
  claim if result is :settled(date) and @ruling is some(ruled) {
    date.month_day == ruled.month_day and (ruled.year is none or date.year == ruled.year)
  }

  claim if result is :settled(date) and @ruling is none and @hebrew_date is some(recorded) {
    date.month_day == recorded.month_day and (recorded.year is none or date.year == recorded.year)
  }

  // Only the rabbi settles a date that's doubted, or that turns on a time that nobody knows.
  claim if result is :settled(_) and @ruling is none {
    @doubt is none
      and (@hebrew_date is not none or (@civil_date is not none and @sunset is not :unknown))
  }

  // A date that was once in the future isn't trusted on any day.
  claim if @hold is some(:premature) { result is :uncertain(_) }

  // A question that has outlasted its year is still open, for the same reason.
  claim if @hold is some(:year_dropped(held)) { result == :uncertain(held.doubt) }

  // A death after sunset belongs to the next day, and one before sunset to its own.
  claim if result is :settled(date) and @ruling is none and @civil_date is some(day) {
    if calendar.first_day() <= day < calendar.last_day()
        or (date.year is some(number) and number >= calendar.years[0].number) {
      @agrees_with(date, calendar)
    }
  }

  // The rabbi isn't asked about a civil date that the table can convert, if its sunset is known.
  claim if @is_undisputed()
      and @hebrew_date is none
      and @sunset is not :unknown
      and @civil_date is some(day) {
    if calendar.first_day() <= day < calendar.last_day() {
      (result is :settled(_)) == (day <= today)
    }
  }

  // Nor about two forms of a date that agree.
  claim if @is_undisputed() and @hebrew_date is some(date) and @civil_date is some(day) {
    if calendar.first_day() <= day < calendar.last_day() and day <= today {
      if (@sunset is not :after and calendar.date_of(day) == date)
          or (@sunset is not :before and calendar.date_of(day + 1) == date) {
        result == :settled(date)
      }
    }
  }

  // A ruling, or a lone Hebrew date, is accepted just when someone could have died on it.
  claim if @ruling is some(date) and @hold is none {
    (result is :settled(_)) == has_come(@with_year(date, calendar), calendar, today)
  }

  claim if @is_undisputed() and @civil_date is none and @hebrew_date is some(date) {
    (result is :settled(_))
      == (has_come(date, calendar, today)
        and (date.year is not none or date.month_day.month is not :adar))
  }

  match @hold {
    none => @at_face_value(calendar, today)
    some(:year_dropped(held)) => :uncertain(held.doubt)
    some(:premature) => {
      found = @at_face_value(calendar, today)
      if found is :uncertain(:in_the_future | :no_such_date | :raised_by_office(_)) { return found }
      :uncertain(:recorded_too_soon)
    }
  }
}

fn Evidence.at_face_value(self, calendar: Calendar, today: Day) -> Finding {
  if @ruling is some(ruled) {
    return if_possible(@with_year(ruled, calendar), calendar, today)
  }

  if @doubt is some(note) { return :uncertain(:raised_by_office(note)) }
  if @civil_date is some(day) and day > today { return :uncertain(:in_the_future) }
  if @hebrew_date is some(recorded) { return @confirm(recorded, calendar, today) }
  if @civil_date is none { return :uncertain(:no_date) }
  converted = @converted(calendar) else return :uncertain(:outside_table)
  if @sunset is :unknown { :uncertain(:sunset_unknown) } else { :settled(converted[0]) }
}

spec fn Evidence.is_undisputed(self) -> Bool {
  @doubt is none and @ruling is none and @hold is none
}

spec fn Evidence.agrees_with(self, date: HebrewDate, calendar: Calendar) -> Bool {
  day = @civil_date else return true
  (@sunset is not :after and calendar.has_on(date, Int(day)))
    or (@sunset is not :before and calendar.has_on(date, Int(day) + 1))
}

// Whether there was such a date, and it began by this evening, as far as the table can tell.
spec fn has_come(date: HebrewDate, calendar: Calendar, today: Day) -> Bool {
  number = date.year else return true
  if number < calendar.years[0].number { return date.month_day.month.is_in(number) }
  any year in calendar.years {
    year.number == number
      and year.has(date.month_day)
      and year.day_number(date.month_day) <= Int(today) + 1
  }
}

// A date with no year is observed in every year, even that of the death. So a ruling that has none
// takes the year that puts it within two months of each date on record, if there is one. That year
// may be from before the table, but not from after it.
fn Evidence.with_year(self, ruled: HebrewDate, calendar: Calendar) -> HebrewDate {
  claim result.month_day == ruled.month_day
  claim if ruled.year is not none or (@civil_date is none and @hebrew_date is none) {
    result == ruled
  }

  days = @days_on_record()
  if ruled.year is not none or days.is_empty() { return ruled }
  year = years_overlapping(days[0]).first_where(number => {
    (ruled_day, _) = ruled.month_day.bounds_in(number)
    number <= calendar.years[calendar.years.size - 1].number
      and days.all(day => Int(day - ruled_day).abs() <= 60)
  })

  HebrewDate { ..ruled, year }
}

// The Hebrew years that overlap this day's civil year. They reach over two months past each end.
fn years_overlapping(day: Day) -> List<YearNumber> {
  [3760, 3761].filter_map(offset => YearNumber.of(day.date().year + offset))
}

// Roughly when the death was, by each form of its date that has a year.
fn Evidence.days_on_record(self) -> List<Day> {
  var days = List<Day>()
  if @civil_date is some(day) { days.push(day) }
  if @hebrew_date is some(date) and date.year is some(number) {
    days.push(date.month_day.bounds_in(number).0)
  }

  days
}

// Checks the recorded Hebrew date against the civil one, as far as the table allows.
fn Evidence.confirm(self, recorded: HebrewDate, calendar: Calendar, today: Day) -> Finding {
  if @converted(calendar) is some(converted) {
    same = converted.first_where(
      date => date.month_day == recorded.month_day
        and (recorded.year is none or recorded.year == date.year)
    )
    return if same is some(date) { :settled(date) } else { :uncertain(:dates_disagree) }
  }

  if recorded.year is none and recorded.month_day.month is :adar { return :uncertain(:which_adar) }
  if @rules_out(recorded, calendar) { return :uncertain(:dates_disagree) }
  if_possible(recorded, calendar, today)
}

// Even a civil date that's outside the table can show that a Hebrew date is wrong.
fn Evidence.rules_out(self, recorded: HebrewDate, calendar: Calendar) -> Bool {
  day = @civil_date else return false
  if recorded.year is some(number) { return not @fits(day, recorded.month_day, number, calendar) }
  not years_overlapping(day).any(number => @fits(day, recorded.month_day, number, calendar))
}

// Whether a death on this civil day could have had this date in this year.
fn Evidence.fits(self, day: Day, date: MonthDay, number: YearNumber, calendar: Calendar) -> Bool {
  if calendar.year(number) is some(year) {
    return year.has(date) and can_differ_by(Int(year.day_of(date) - day), @sunset)
  }

  (earliest, latest) = date.bounds_in(number)
  date.month.is_in(number)
    and [0, 1].any(days => can_differ_by(days, @sunset) and earliest <= day + Day(days) <= latest)
}

// How far the Hebrew day of a death can be ahead of its civil day.
table can_differ_by(days: Int, sunset: Sunset) -> Bool {
  0 | :before or :unknown => true
  1 | :after or :unknown  => true
  _ | _                   => false
}

fn if_possible(date: HebrewDate, calendar: Calendar, today: Day) -> Finding {
  number = date.year else return :settled(date)
  if not date.month_day.month.is_in(number) { return :uncertain(:no_such_date) }
  if number < calendar.years[0].number { return :settled(date) }
  year = calendar.year(number) else return :uncertain(:in_the_future)
  if not year.has(date.month_day) { return :uncertain(:no_such_date) }
  if year.day_of(date.month_day).eve() > today { return :uncertain(:in_the_future) }
  :settled(date)
}

// The Hebrew dates that the civil date may stand for, if there is one and the table has it.
fn Evidence.converted(self, calendar: Calendar) -> List<HebrewDate>? {
  day = try @civil_date
  match @sunset {
    :before => [try calendar.date_of(day)]
    :after => [try calendar.date_of(day + 1)]
    :unknown => [try calendar.date_of(day), try calendar.date_of(day + 1)]
  }
}

// Every Hebrew date that the record points to, for the rabbi to choose from.
pub fn Evidence.candidates(self, calendar: Calendar) -> List<HebrewDate> {
  if @hold is some(:year_dropped(held)) { return held.candidates }
  if @ruling is some(ruled) { return [@with_year(ruled, calendar)] }
  var dates = @converted(calendar) else []
  if @hebrew_date is some(recorded) { dates.push_unique(recorded) }
  dates
}

// The years of the table by which these dates are judged.
pub fn Evidence.years_consulted(self, calendar: Calendar) -> List<YearNumber> {
  var years = @candidates(calendar).filter_map(date => date.year)
  if years.is_empty() and @civil_date is some(day) { years = years_overlapping(day) }
  years.filter(number => calendar.year(number) is not none)
}
