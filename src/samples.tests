// Helpers that the tests share.
import ./civil { Day }
import ./hebrew { HebrewDate }

// The years 5770 to 5800.
pub const months: Str = embed "../example/months.csv"

pub fn day(text: Str) -> Day { Day.read(text) else panic("a test has a bad civil date") }

pub fn hebrew_date(text: Str) -> HebrewDate {
  HebrewDate.read(text) else panic("a test has a bad Hebrew date")
}
