import server/scenarios
import ./commands { Relative, contents, output_of, passover_deaths, remember_only, restore_record }
import ./main { in_office }
import ./samples { day, hebrew_date }

fn advice_on(civil_text: Str, hebrew_text: Str) -> Advice {
  advice_for(day(civil_text), hebrew_date(hebrew_text).month_day)
}

test "Rosh Hashanah begins on a Sabbath, and Yom Kippur is a Monday" {
  expect advice_on("2027-10-01", "29 Elul 5787") == :before_sunset
  expect advice_on("2027-10-02", "1 Tishrei 5788") == :before_holiday
  expect advice_on("2027-10-03", "2 Tishrei 5788") == :from_flame_after_nightfall
  expect advice_on("2027-10-04", "3 Tishrei 5788") == :after_holiday
  expect advice_on("2027-10-11", "10 Tishrei 5788") == :before_holiday
  expect advice_on("2027-10-12", "11 Tishrei 5788") == :after_holiday
}

test "Sukkot and Shemini Atzeret begin on a Sabbath" {
  expect advice_on("2027-10-16", "15 Tishrei 5788") == :before_holiday
  expect advice_on("2027-10-17", "16 Tishrei 5788") == :from_flame_after_nightfall
  expect advice_on("2027-10-18", "17 Tishrei 5788") == :after_holiday
  expect advice_on("2027-10-23", "22 Tishrei 5788") == :before_holiday
  expect advice_on("2027-10-24", "23 Tishrei 5788") == :from_flame_after_nightfall
  expect advice_on("2027-10-25", "24 Tishrei 5788") == :after_holiday
}

test "the first days of Passover run into a Sabbath" {
  expect advice_on("2027-04-22", "15 Nisan 5787") == :before_holiday
  expect advice_on("2027-04-23", "16 Nisan 5787") == :from_flame_after_nightfall
  expect advice_on("2027-04-24", "17 Nisan 5787") == :from_flame_before_sabbath
  expect advice_on("2027-04-25", "18 Nisan 5787") == :after_sabbath
  expect advice_on("2027-04-26", "19 Nisan 5787") == :before_sunset
}

test "the last days of Passover end a day short of a Sabbath" {
  expect advice_on("2027-04-28", "21 Nisan 5787") == :before_holiday
  expect advice_on("2027-04-29", "22 Nisan 5787") == :from_flame_after_nightfall
  expect advice_on("2027-04-30", "23 Nisan 5787") == :after_holiday
  expect advice_on("2027-05-01", "24 Nisan 5787") == :before_sabbath
}

test "the second day of Shavuot is a Sabbath" {
  expect advice_on("2027-06-11", "6 Sivan 5787") == :before_holiday
  expect advice_on("2027-06-12", "7 Sivan 5787") == :from_flame_before_sabbath
  expect advice_on("2027-06-13", "8 Sivan 5787") == :after_holiday
}

test "Passover begins as a Sabbath ends" {
  expect advice_on("2025-04-12", "14 Nisan 5785") == :before_sabbath
  expect advice_on("2025-04-13", "15 Nisan 5785") == :from_flame_after_nightfall
}

test "a yahrzeit that begins as Yom Kippur ends has its candle lit afterward" with scenarios {
  in_office(() => {
    remember_only([Relative("Aaron", "11 Tishrei 5775")])
    (letter, _) = output_of("preview shul --today 2027-09-27").cut_text("\n---")
    expect letter == """
      Beth El
      Monday, September 27, 2027

      Ann Katz
      5 Elm Street

      YAHRZEIT NOTICE

      Dear Ann Katz,

      The yahrzeit of Aaron Katz, father of Ann, begins at sunset
          on the evening of Monday, October 11, 2027
      and ends at nightfall on Tuesday, October 12, 2027 (11 Tishrei 5788).
      Light the memorial candle once the holiday has ended.

      May the memory of those you love be a blessing.

      Beth El

      """
  })
}

const passover_letter = """
  Beth El
  Monday, March 24, 2025

  Ann Katz
  5 Elm Street

  YAHRZEIT NOTICE

  Dear Ann Katz,

  The yahrzeit of Aaron Katz, father of Ann, begins at sunset
      on the evening of Friday, April 11, 2025
  and ends at nightfall on Saturday, April 12, 2025 (14 Nisan 5785). Light
  the memorial candle before the Sabbath candles.

  The yahrzeit of Boaz Katz, father of Ann, begins at sunset
      on the evening of Saturday, April 12, 2025
  and ends at nightfall on Sunday, April 13, 2025 (15 Nisan 5785). Light
  the memorial candle after nightfall, from a flame that is already
  burning.

  May the memory of those you love be a blessing.

  Beth El

  """

test "a run and its reprint allow for a holiday" with scenarios {
  in_office(() => {
    remember_only(passover_deaths)
    expect output_of("run shul --today 2025-03-24") == """
      2025-03-24: 1 new letter, 0 with a correction
      outbox/letters-0001.txt: print and mail
      outbox/sabbath-2025-03-29.txt: 0 yahrzeits
      outbox/rabbi.txt: 0 questions

      """
    expect contents("outbox/letters-0001.txt") == passover_letter
    expect output_of("reprint shul 1") == passover_letter
  })
}

// The record is of that same run, from a version of the program that gave other advice for Boaz.
test "new advice shows in an earlier mailing's reprint, and brings no letter" with scenarios {
  in_office(() => {
    remember_only(passover_deaths)
    restore_record("notices-in-nisan")
    expect output_of("reprint shul 1") == passover_letter
    sent = output_of("history shul")
    expect output_of("run shul --today 2025-03-25").starts_with("2025-03-25: 0 new letters")
    expect output_of("history shul") == sent
  })
}
