import ./hebrew { Year, YearLength }
import ./notices { Notice, Particulars }
import ./samples { day, hebrew_date }

const address: List<Text> = ["Sarah Levy", "40 Lake Avenue"]

fn notice_for(civil_text: Str, hebrew_text: Str = "4 Shevat 5787") -> Notice {
  Notice {
    observance: Observance { day: day(civil_text), date: hebrew_date(hebrew_text) },
    particulars: Particulars { deceased_name: "Abraham Cohen", address },
  }
}

fn written(
  notices: List<Notice>,
  withdrawn: List<Notice> = [],
  is_with_rabbi: Bool = false,
) -> Text {
  section = Section {
    deceased: "abraham",
    name: "Abraham Cohen",
    relationships: ["father of Sarah"],
    news: News { notices, withdrawn },
    confirmed: [],
    is_with_rabbi,
  }

  letter = Letter { household: "levy", address, sections: [section] }
  page.text_of(letter.lines("Beth Shalom", day("2027-01-08")))
}

fn says(letter: Str, sentence: Str) -> Bool { letter.words().list().join(" ").contains(sentence) }

test "a correction names the wrong evening and the right one" {
  expect written([notice_for("2027-01-12")], [notice_for("2027-01-11", "3 Shevat 5787")]) == """
    Beth Shalom
    Friday, January 8, 2027

    Sarah Levy
    40 Lake Avenue

    YAHRZEIT NOTICE: CORRECTION

    Dear Sarah Levy,

    Please set aside our earlier notice of the yahrzeit of Abraham Cohen,
    which said that it begins
        on the evening of Sunday, January 10, 2027

    The yahrzeit of Abraham Cohen, father of Sarah, begins at sunset
        on the evening of Monday, January 11, 2027
    and ends at nightfall on Tuesday, January 12, 2027 (4 Shevat 5787). It
    is customary to light a memorial candle before it begins.

    May the memory of those you love be a blessing.

    Beth Shalom

    """
}

test "nobody is told to light a candle on the Sabbath" {
  expect says(written([notice_for("2027-01-09")]), "before the Sabbath candles")
  expect says(written([notice_for("2027-01-10")]), "once the Sabbath has ended")
}

const holidays: List<Str> = [
  "1 Tishrei", "2 Tishrei", "10 Tishrei", "15 Tishrei", "16 Tishrei", "22 Tishrei", "23 Tishrei",
  "15 Nisan", "16 Nisan", "21 Nisan", "22 Nisan", "6 Sivan", "7 Sivan",
]

// The synagogue's rules for the candle, worked out from civil days alone.
fn expected_advice(yahrzeit: Day, holiday_days: [Day]) -> Str {
  is_holiday = holiday_days.has(yahrzeit)
  follows_holiday = holiday_days.has(yahrzeit - 1)
  if yahrzeit.weekday() is :saturday and follows_holiday {
    "Light the memorial candle before the Sabbath candles, from a flame that is already burning."
  } else if is_holiday and (yahrzeit.weekday() is :sunday or follows_holiday) {
    "Light the memorial candle after nightfall, from a flame that is already burning."
  } else if is_holiday {
    "Light the memorial candle before the holiday candles."
  } else if follows_holiday {
    "Light the memorial candle once the holiday has ended."
  } else if yahrzeit.weekday() is :saturday {
    "Light the memorial candle before the Sabbath candles."
  } else if yahrzeit.weekday() is :sunday {
    "Light the memorial candle once the Sabbath has ended."
  } else {
    "It is customary to light a memorial candle before it begins."
  }
}

test "a letter has the right advice, and no other, on each day of every kind of year" {
  // A year can begin on a Monday, a Tuesday, a Thursday or a Saturday.
  first_day = day(each("2027-09-27", "2027-09-28", "2027-09-30", "2027-10-02"))
  year = Year { number: each(5787, 5788), first_day, length: each(YearLength.all) }
  holiday_days = holidays.map(holiday => year.day_of(hebrew_date(holiday).month_day))
  for yahrzeit in year.first_day..=year.last_day() {
    date = year.date_of(yahrzeit) else panic("each day of a year has a date")
    letter = written([notice_for("{yahrzeit}", "{date}")])
    expect says(letter, "({date}). {expected_advice(yahrzeit, holiday_days)} May the memory")
  }
}

test "a correction has the advice for the right date" {
  letter = written(
    [notice_for("2027-10-12", "11 Tishrei 5788")],
    [notice_for("2027-10-11", "10 Tishrei 5788")],
  )
  expect says(letter, "once the holiday has ended") and letter.count("candle") == 1
}

test "a late notice has no advice, even around a holiday" {
  letter = written([notice_for("2026-09-22", "11 Tishrei 5787")])
  expect says(letter, "comes late") and not says(letter, "candle")
}

test "a notice is late once its evening has passed" {
  expect says(written([notice_for("2027-01-07")]), "January 6, 2027 and ended")
  expect says(written([notice_for("2027-01-08")]), "began at sunset on the evening of Thursday")
  expect says(written([notice_for(each("2027-01-07", "2027-01-08"))]), "comes late")
  expect not says(written([notice_for("2027-01-09")]), "comes late")
}

test "a yahrzeit that begins or ends tonight isn't spoken of as past" {
  expect says(written([notice_for("2027-01-09")]), "begins at sunset on the evening of Friday")
  expect says(written([notice_for("2027-01-08")]), "and ends at nightfall on Friday")
}

test "a withdrawal with no new date says why" {
  expect says(written([], [notice_for("2027-01-12")], is_with_rabbi: true), "The rabbi is looking")
  expect says(written([], [notice_for("2027-01-12")]), "no longer show this observance")
}

test "a correction that keeps the date says so" {
  letter = written([notice_for("2027-01-12")], [notice_for("2027-01-12")])
  expect says(letter, "The date has not changed") and not says(letter, "set aside")
}
