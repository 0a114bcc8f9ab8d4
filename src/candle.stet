// When and how to light the memorial candle.
import ./calendar { Calendar }
import ./civil { Day, Weekday }
import ./hebrew { HebrewDate, MonthDay, yom_kippur }

pub table Advice             | sentence: Str {
  before_sunset              | "It is customary to light a memorial candle before it begins."
  before_sabbath             | "Light the memorial candle before the Sabbath candles."
  before_holiday             | "Light the memorial candle before the holiday candles."
  after_sabbath              | "Light the memorial candle once the Sabbath has ended."
  after_holiday              | "Light the memorial candle once the holiday has ended."
  from_flame_before_sabbath  | "Light the memorial candle before the Sabbath candles, from a flame that is already burning."
  from_flame_after_nightfall | "Light the memorial candle after nightfall, from a flame that is already burning."
}

// For a yahrzeit that's observed on `day`, whose Hebrew date is `date`.
pub fn advice_for(day: Day, date: MonthDay) -> Advice {
  // The calendar keeps Yom Kippur off Fridays and Sundays, and a months.csv that doesn't is
  // refused.
  claim every eve: MonthDay {
    if can_precede(eve, date) and can_fall_on(eve, day - 1) and can_fall_on(date, day) {
      result.is_permitted(day, date, eve)
    }
  }

  choose(day.eve().weekday(), date.is_holiday(), date.follows_holiday())
}

table choose(evening: Weekday, is_holiday: Bool, follows_holiday: Bool) -> Advice {
  :friday   | _    | true => :from_flame_before_sabbath
  :saturday | true | _    => :from_flame_after_nightfall
  _         | true | true => :from_flame_after_nightfall
  _         | true | _    => :before_holiday
  _         | _    | true => :after_holiday
  :friday   | _    | _    => :before_sabbath
  :saturday | _    | _    => :after_sabbath
  _         | _    | _    => :before_sunset
}

// The advice is permitted on each day of any table of months, and so for every observance.
pub proof fn advice_is_permitted(calendar: Calendar, date: HebrewDate, day: Day, eve: MonthDay) {
  require calendar.has_on(date, Int(day)), can_precede(eve, date.month_day)

  claim advice_for(day, date.month_day).is_permitted(day, date.month_day, eve)

  // No year of a Calendar begins on a Wednesday or a Friday, which is what `advice_for` needs.
  prove can_fall_on(date.month_day, day) and can_fall_on(eve, day - 1)
}

spec fn Advice.is_permitted(self, day: Day, date: MonthDay, eve: MonthDay) -> Bool {
  if @is_after_nightfall() { @is_permitted_on(day, date) } else { @is_permitted_on(day - 1, eve) }
}

// Nothing is lit during the Sabbath or Yom Kippur, and no new flame is struck during a holiday.
spec fn Advice.is_permitted_on(self, day: Day, date: MonthDay) -> Bool {
  if day.weekday() is :saturday or date == yom_kippur { return false }
  not date.is_holiday() or self is :from_flame_before_sabbath | :from_flame_after_nightfall
}

spec fn Advice.is_after_nightfall(self) -> Bool {
  match self {
    :before_sunset | :before_sabbath | :before_holiday | :from_flame_before_sabbath => false
    :after_sabbath | :after_holiday | :from_flame_after_nightfall => true
  }
}

spec fn can_precede(eve: MonthDay, date: MonthDay) -> Bool {
  if date.day == 1 { eve.day >= 29 } else { eve.month == date.month and eve.day == date.day - 1 }
}

spec fn can_fall_on(date: MonthDay, day: Day) -> Bool {
  not (date == yom_kippur and day.weekday() is :friday | :sunday)
}
