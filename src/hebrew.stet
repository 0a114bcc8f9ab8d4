// Hebrew months, dates and years.
import ./civil { Day }

// A common year has Adar, and a leap year has Adar I and Adar II in its place. Spellings are
// written as `spelling_key` leaves them.
pub table Month | title: Str | other_spellings: Str {
  tishrei       | "Tishrei"  | "tishri"
  cheshvan      | "Cheshvan" | "heshvan marcheshvan marheshvan"
  kislev        | "Kislev"   | ""
  tevet         | "Tevet"    | "teves tebet"
  shevat        | "Shevat"   | "shvat shebat"
  adar          | "Adar"     | ""
  adar_1        | "Adar I"   | "adar1 adaraleph adarrishon"
  adar_2        | "Adar II"  | "adar2 adarbet adarsheni veadar"
  nisan         | "Nisan"    | "nissan"
  iyar          | "Iyar"     | "iyyar"
  sivan         | "Sivan"    | ""
  tammuz        | "Tammuz"   | "tamuz"
  av            | "Av"       | "ab menachemav"
  elul          | "Elul"     | ""
}

fn spelling_key(name: Str) -> Text {
  name.lower_ascii().replace(" ", "").replace("'", "").replace("’", "")
}

pub fn month_named(name: Str) -> Month? {
  key = spelling_key(name)
  Month.all.first_where(
    month => spelling_key(month.title) == key or month.other_spellings.words().has(key)
  )
}

// The lower bound keeps a civil year from being taken for a Hebrew one.
pub type YearNumber = Int where 4000 <= it <= 9999
pub type DayOfMonth = Int where 1 <= it <= 30

// Years 3, 6, 8, 11, 14, 17 and 19 of each cycle of nineteen are leap years.
pub fn is_leap(year: YearNumber) -> Bool { year % 19 is 3 | 6 | 8 | 11 | 14 | 17 | 0 }

pub fn Month.is_in(self, year: YearNumber) -> Bool {
  match self {
    :adar => not is_leap(year)
    :adar_1 | :adar_2 => is_leap(year)
    else => true
  }
}

// Cheshvan and Kislev are the only months whose lengths vary.
pub type YearLength = deficient | regular | complete

pub table days_in(month: Month, length: YearLength) -> DayOfMonth {
  :cheshvan | :complete  => 30
  :cheshvan | _          => 29
  :kislev   | :deficient => 29
  :kislev   | _          => 30
  :tishrei or :shevat or :adar_1 or :nisan or :sivan or :av | _ => 30
  :tevet or :adar or :adar_2 or :iyar or :tammuz or :elul | _ => 29
}

// A day of a month that at least some years have.
pub data MonthDay { day: DayOfMonth, month: Month } where day <= days_in(month, :complete)

pub MonthDay is Shown {
  fn text(self) -> Text { "{@day} {@month.title}" }
}

pub const yom_kippur = MonthDay { day: 10, month: :tishrei }

// The days on which work is forbidden, as they're kept outside Israel.
pub fn MonthDay.is_holiday(self) -> Bool {
  match @month {
    :tishrei => @day is 1 | 2 | 10 | 15 | 16 | 22 | 23
    :nisan => @day is 15 | 16 | 21 | 22
    :sivan => @day is 6 | 7
    else => false
  }
}

// No holiday is the last day of its month.
pub fn MonthDay.follows_holiday(self) -> Bool {
  @day > 1 and MonthDay { day: @day - 1, month: @month }.is_holiday()
}

// A date as it's recorded. An old plaque may not give the year.
pub data HebrewDate { month_day: MonthDay, year: YearNumber? }

pub HebrewDate is Shown {
  fn text(self) -> Text {
    if @year is some(year) { "{@month_day} {year}" } else { "{@month_day}" }
  }
}

pub HebrewDate is FromText {
  misfit = "must be a Hebrew date such as 14 Adar II 5784, or 3 Av"

  fn read(text: Str) -> HebrewDate? {
    var words = text.words().list(), year: YearNumber? = none
    if (try words.last()).to_int() is some(number) and YearNumber.of(number) is some(given) {
      year = given
      _ = words.pop()
    }

    day = try DayOfMonth.of(try (try words.first()).to_int())
    month = try month_named(words[1..].join(" "))
    if day > days_in(month, :complete) { return none }
    HebrewDate { month_day: MonthDay { day, month }, year }
  }
}

pub data Year { number: YearNumber, first_day: Day, length: YearLength }

// The first and last day on which a date could fall, for a year that months.csv doesn't have. A
// year begins on the day of its mean new moon, or up to two days later.
pub fn MonthDay.bounds_in(self, number: YearNumber) -> (Day, Day) {
  months = (235 * number - 234) / 19

  // A mean month has 765,433 parts, and a day has 25,920. The rest places the first new moon.
  new_moon = Day((months * 765_433 + 12_084) / 25_920 - 2_092_590)
  earliest = Year { number, first_day: new_moon, length: :deficient }
  latest = Year { number, first_day: new_moon + 2, length: :complete }
  (earliest.start_of(@month) + Day(@day - 1), latest.start_of(@month) + Day(@day - 1))
}

pub fn Year.has(self, date: MonthDay) -> Bool { date.day <= @days_in(date.month) }

// This is 0 for an Adar that the year doesn't have.
pub fn Year.days_in(self, month: Month) -> Int {
  if month.is_in(@number) { days_in(month, @length) } else { 0 }
}

pub spec fn Year.days_before(self, month: Month) -> Int {
  tevet = match @length {
    :deficient => 88
    :regular => 89
    :complete => 90
  }

  nisan = tevet + if is_leap(@number) { 118 } else { 88 }
  match month {
    :tishrei => 0
    :cheshvan => 30
    :kislev => if @length is :complete { 60 } else { 59 }
    :tevet => tevet
    :shevat => tevet + 29
    :adar => tevet + 59
    :adar_1 => if is_leap(@number) { tevet + 59 } else { nisan }
    :adar_2 => if is_leap(@number) { tevet + 89 } else { nisan }
    :nisan => nisan
    :iyar => nisan + 30
    :sivan => nisan + 59
    :tammuz => nisan + 89
    :av => nisan + 118
    :elul => nisan + 148
  }
}

pub spec fn Year.day_number(self, date: MonthDay) -> Int {
  Int(@first_day) + @days_before(date.month) + date.day - 1
}

// The first day of the next year.
pub spec fn Year.end(self) -> Int { Int(@first_day) + @days_before(:elul) + 29 }

// Whether the year has this date, and has it on this day.
pub spec fn Year.has_on(self, date: MonthDay, day: Int) -> Bool {
  @has(date) and day == @day_number(date)
}

pub fn Year.start_of(self, month: Month) -> Day {
  claim Int(result) == Int(@first_day) + @days_before(month)

  @first_day
    + Day(Month.all.sum(other => if Int(other) < Int(month) { @days_in(other) } else { 0 }))
}

pub fn Year.day_count(self) -> Int {
  claim result == @days_before(:elul) + 29

  Month.all.sum(month => @days_in(month))
}

pub fn Year.last_day(self) -> Day {
  claim Int(result) == @end() - 1

  @day_of(MonthDay { day: 29, month: :elul })
}

pub fn Year.day_of(self, date: MonthDay) -> Day {
  proved require @has(date)
  claim @has_on(date, Int(result))

  @start_of(date.month) + Day(date.day - 1)
}

// Returns none for a day that's in another year.
pub fn Year.date_of(self, day: Day) -> MonthDay? {
  claim if result is some(date) { @has(date) and @day_of(date) == day }
  claim if result is some(date) { @has_on(date, Int(day)) }
  claim (result is not none) == (Int(@first_day) <= Int(day) < @end())

  for month in Month.all {
    number = Int(day - @start_of(month)) + 1
    if 1 <= number <= @days_in(month) { return MonthDay { day: number, month } }
  }

  none
}
