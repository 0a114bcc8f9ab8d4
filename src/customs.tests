import server/scenarios
import ./calendar
import ./commands { Relative, change, previewed, record_custom, remember_only }
import ./main { in_office }
import ./samples { hebrew_date, months }

const usual = Custom {
  leap_adar: :adar_2,
  missing_30th: :by_first_year,
  missing_adar_30th: :shevat_30,
}

fn observed(died: Str, year: Int, family: FamilyCustom = FamilyCustom {}) -> Text {
  years = calendar.parse(months)
  date = hebrew_date(died)
  first_year = years.year((date.year else panic("the test gives a year")) + 1)
  in_year = years.year(year) else panic("the table has this year")
  usual.overridden_by(family)
    .dates_in(in_year, date.month_day, first_year)
    .map(kept => "{kept}")
    .join(", ")
}

test "a death in Adar, in a leap year" {
  expect observed("7 Adar 5783", 5787) == "7 Adar II"
  expect observed("7 Adar 5783", 5787, FamilyCustom { leap_adar: :adar_1 }) == "7 Adar I"
  expect observed("7 Adar 5783", 5787, FamilyCustom { leap_adar: :both }) == "7 Adar I, 7 Adar II"
  expect observed("7 Adar 5783", 5788, FamilyCustom { leap_adar: :both }) == "7 Adar"
}

test "a death in a leap year stays in its own Adar, whatever the custom" {
  family = FamilyCustom { leap_adar: each(LeapAdar.all) }
  expect observed("7 Adar I 5784", 5787, family) == "7 Adar I"
  expect observed("7 Adar II 5784", 5787, family) == "7 Adar II"
  expect observed(each("7 Adar I 5784", "7 Adar II 5784"), 5788, family) == "7 Adar"
}

test "a death on 30 Adar I, in a common year" {
  died = "30 Adar I 5784"
  expect observed(died, 5786) == "30 Shevat"
  expect observed(died, 5786, FamilyCustom { missing_adar_30th: :adar_29 }) == "29 Adar"
  expect observed(died, 5786, FamilyCustom { missing_adar_30th: :nisan_1 }) == "1 Nisan"
}

test "a death on a 30th, in a year without it" {
  earlier = FamilyCustom { missing_30th: :day_29 }
  later = FamilyCustom { missing_30th: :next_month }
  expect observed("30 Cheshvan 5779", 5784, earlier) == "29 Cheshvan"
  expect observed("30 Cheshvan 5780", 5784, later) == "1 Kislev"
  expect observed("30 Kislev 5779", 5784, earlier) == "29 Kislev"
  expect observed("30 Kislev 5780", 5784, later) == "1 Tevet"
}

test "the first year decides: 5780 had both 30ths, and 5781 had neither" {
  expect observed("30 Cheshvan 5779", 5784) == "1 Kislev"
  expect observed("30 Kislev 5779", 5784) == "1 Tevet"
  expect observed("30 Cheshvan 5780", 5784) == "29 Cheshvan"
  expect observed("30 Kislev 5780", 5784) == "29 Kislev"
  expect observed("30 Cheshvan 5780", 5785) == "30 Cheshvan"
}

test "three families keep 30 Adar I by the rabbi's, the household's and the relative's custom"
    with scenarios {
  in_office(() => {
    remember_only([Relative("Aaron", "30 Adar I 5784")])
    change("synagogue.json", `"notice_days": 30`, `"notice_days": 40`)
    change("households.csv", "Street\n", "Street\nroth,Ann Roth,9 Oak\nstern,Ann Stern,3 Pine\n")
    change("mourners.csv", "Ann\n", "Ann\nroth,aaron,father,Ann\nstern,aaron,father,Ann\n")
    for row in ["roth,,,,adar_29", "stern,,,,adar_29", "stern,aaron,,,nisan_1"] {
      record_custom(row)
    }

    [to_katz, to_roth, to_stern, list, sheet] =
      previewed("2026-02-10") else panic("there are three letters")
    for (letter, name, evening, date) in [
      (to_katz, "Katz", "Monday, February 16", "Tuesday, February 17, 2026 (30 Shevat 5786)"),
      (to_roth, "Roth", "Tuesday, March 17", "Wednesday, March 18, 2026 (29 Adar 5786)"),
      (to_stern, "Stern", "Wednesday, March 18", "Thursday, March 19, 2026 (1 Nisan 5786)"),
    ] {
      expect letter.contains("Dear Ann {name},")
      expect letter.contains("the evening of {evening}, 2026\nand ends at nightfall on {date}.")
    }

    expect list.ends_with("\n\nAaron Katz  30 Shevat  evening of Monday, February 16, 2026\n")
    expect sheet.ends_with("No dates are in question.\n")
  })
}
