import ./samples { day, hebrew_date }

fn advice_on(civil_text: Str, hebrew_text: Str) -> Advice {
  advice_for(day(civil_text), hebrew_date(hebrew_text).month_day)
}

test "Rosh Hashanah begins on a Sabbath, and Yom Kippur is a Monday" {
  expect advice_on("2027-10-01", "29 Elul 5787") == :before_sunset
  expect advice_on("2027-10-02", "1 Tishrei 5788") == :before_holiday
  expect advice_on("2027-10-03", "2 Tishrei 5788") == :from_flame_after_nightfall
  expect advice_on("2027-10-04", "3 Tishrei 5788") == :after_holiday
  expect advice_on("2027-10-11", "10 Tishrei 5788") == :before_holiday
  expect advice_on("2027-10-12", "11 Tishrei 5788") == :after_holiday
}

test "Sukkot and Shemini Atzeret begin on a Sabbath" {
  expect advice_on("2027-10-16", "15 Tishrei 5788") == :before_holiday
  expect advice_on("2027-10-17", "16 Tishrei 5788") == :from_flame_after_nightfall
  expect advice_on("2027-10-18", "17 Tishrei 5788") == :after_holiday
  expect advice_on("2027-10-23", "22 Tishrei 5788") == :before_holiday
  expect advice_on("2027-10-24", "23 Tishrei 5788") == :from_flame_after_nightfall
  expect advice_on("2027-10-25", "24 Tishrei 5788") == :after_holiday
}

test "the first days of Passover run into a Sabbath" {
  expect advice_on("2027-04-22", "15 Nisan 5787") == :before_holiday
  expect advice_on("2027-04-23", "16 Nisan 5787") == :from_flame_after_nightfall
  expect advice_on("2027-04-24", "17 Nisan 5787") == :from_flame_before_sabbath
  expect advice_on("2027-04-25", "18 Nisan 5787") == :after_sabbath
  expect advice_on("2027-04-26", "19 Nisan 5787") == :before_sunset
}

test "the last days of Passover end a day short of a Sabbath" {
  expect advice_on("2027-04-28", "21 Nisan 5787") == :before_holiday
  expect advice_on("2027-04-29", "22 Nisan 5787") == :from_flame_after_nightfall
  expect advice_on("2027-04-30", "23 Nisan 5787") == :after_holiday
  expect advice_on("2027-05-01", "24 Nisan 5787") == :before_sabbath
}

test "the second day of Shavuot is a Sabbath" {
  expect advice_on("2027-06-11", "6 Sivan 5787") == :before_holiday
  expect advice_on("2027-06-12", "7 Sivan 5787") == :from_flame_before_sabbath
  expect advice_on("2027-06-13", "8 Sivan 5787") == :after_holiday
}

test "Passover begins as a Sabbath ends" {
  expect advice_on("2025-04-12", "14 Nisan 5785") == :before_sabbath
  expect advice_on("2025-04-13", "15 Nisan 5785") == :from_flame_after_nightfall
}
