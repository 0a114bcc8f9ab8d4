// Days of the civil calendar.
import time
import zone

// Days since January 1, 1970. A Hebrew day is known by the civil day that shares its daylight.
pub type Day = distinct Int

pub fn day_of(date: time.Date) -> Day { Day(date.day_number()) }

pub fn Day.date(self) -> time.Date { time.Date.from_day_number(Int(self)) }

pub Day is Shown {
  fn text(self) -> Text { "{@date()}" }
}

pub Day is FromText {
  misfit = "must be a date such as 2027-01-31"

  fn read(text: Str) -> Day? { day_of(try time.Date.parse(text)) }
}

// As in "Friday, January 8, 2027".
pub fn Day.in_words(self) -> Text { zone.format("%A, %B %-d, %Y", @date().start_of_day()) }

// The civil day at whose sunset this Hebrew day begins.
pub fn Day.eve(self) -> Day { self - 1 }

pub type Weekday = sunday | monday | tuesday | wednesday | thursday | friday | saturday

pub fn Day.weekday(self) -> Weekday { Weekday.all[(Int(self) + 4).floor_mod(7)] }

pub fn Day.sabbath_on_or_before(self) -> Day {
  claim result.weekday() is :saturday and result <= self < result + 7

  self - Day((Int(self) + 5).floor_mod(7))
}

pub fn Day.next_sabbath(self) -> Day {
  claim result.weekday() is :saturday and self < result <= self + 7

  @sabbath_on_or_before() + 7
}
