// These tests run the whole command on a simulated machine.
import server/scenarios { read_file, remove_file, run_command, write_file }
import ./commands {
  Relative, change, contents, mark_notices, output_of, passover_deaths, previewed, record_custom,
  refused, remember_only, restore_record,
}
import ./samples { day }

// The example is in the folder `shul`, and it's noon on Friday, January 8, 2027.
pub fn in_office(scene: fn()) {
  scenarios.run(main, autostart: false, settings: ["TZ=UTC"], () => {
    for (name, text) in samples.example_files { write_file("shul/{name}", text) }
    scenarios.move_clock(day("2027-01-08").date().start_of_day() + 12h - Clock.now())
    scene()
  })
}

test "a run fills the outbox, and a second one sends nothing" with scenarios {
  in_office(() => {
    expect output_of("run shul") == """
      2027-01-08: 2 new letters, 0 with a correction
      outbox/letters-0001.txt: print and mail
      outbox/sabbath-2027-01-09.txt: 2 yahrzeits
      outbox/rabbi.txt: 1 question

      """
    pages = contents("outbox/letters-0001.txt").split('\u{c}').map(page => Text(page))
    expect pages.size == 2
      and pages.all(page => page.contains("evening of Monday, January 11, 2027"))
    expect contents("outbox/sabbath-2027-01-09.txt").contains("Golda Weiss")
    expect contents("outbox/rabbi.txt").contains("Samuel Levy")

    remove_file("shul/outbox/letters-0001.txt")
    expect output_of("run shul").starts_with("2027-01-08: 0 new letters")
    expect read_file("shul/outbox/letters-0001.txt") is none
  })
}

test "a new address or a mended name brings a correction" with scenarios {
  in_office(() => {
    _ = output_of("run shul")
    change("households.csv", "40 Lake", "44 Lake")
    expect output_of("run shul").contains("1 new letter, 1 with a correction")
    expect contents("outbox/letters-0002.txt").contains("44 Lake Avenue")
    change("deceased.csv", "Abraham", "Avraham")
    expect output_of("run shul").contains("2 new letters, 2 with a correction")
  })
}

test "today is the office's own date" with scenarios {
  in_office(() => {
    expect output_of("TZ=NZDT-13 run shul").starts_with("2027-01-09")
  })
}

test "a preview shows the letters and uses none of them up" with scenarios {
  in_office(() => {
    shown = output_of("preview shul")
    expect output_of("preview shul --today 2028-01-08").contains("Saturday, January 15, 2028")
    expect output_of("run shul").contains("2 new letters")
    for name in ["letters-0001.txt", "sabbath-2027-01-09.txt", "rabbi.txt"] {
      expect contents("outbox/{name}").split('\u{c}').all(page => shown.contains(page))
    }

    expect not output_of("preview shul").contains("Dear")
  })
}

test "what was sent can be looked up, whatever has changed since" with scenarios {
  in_office(() => {
    expect run_command("history shul") == refused("no run is on record in that folder")
    _ = output_of("run shul")
    change("deceased.csv", "4 Shevat", "5 Shevat")
    _ = output_of("run shul")
    expect output_of("history shul --household levy") == """
      Mailing  Sent        Household  Kind        In memory of   Evening     Hebrew date
      1        2027-01-08  levy       notice      Abraham Cohen  2027-01-11  4 Shevat 5787
      2        2027-01-08  levy       withdrawal  Abraham Cohen  2027-01-11  4 Shevat 5787
      2        2027-01-08  levy       correction  Abraham Cohen  2027-01-12  5 Shevat 5787

      """
    expect output_of("reprint shul 1") == contents("outbox/letters-0001.txt")
    expect run_command("reprint shul 3") == refused("there's no mailing 3")
  })
}

test "a yahrzeit that begins as Yom Kippur ends has its candle lit afterward" with scenarios {
  in_office(() => {
    remember_only([Relative("Aaron", "11 Tishrei 5775")])
    (letter, _) = output_of("preview shul --today 2027-09-27").cut_text("\n---")
    expect letter == """
      Beth El
      Monday, September 27, 2027

      Ann Katz
      5 Elm Street

      YAHRZEIT NOTICE

      Dear Ann Katz,

      The yahrzeit of Aaron Katz, father of Ann, begins at sunset
          on the evening of Monday, October 11, 2027
      and ends at nightfall on Tuesday, October 12, 2027 (11 Tishrei 5788).
      Light the memorial candle once the holiday has ended.

      May the memory of those you love be a blessing.

      Beth El

      """
  })
}

const passover_letter = """
  Beth El
  Monday, March 24, 2025

  Ann Katz
  5 Elm Street

  YAHRZEIT NOTICE

  Dear Ann Katz,

  The yahrzeit of Aaron Katz, father of Ann, begins at sunset
      on the evening of Friday, April 11, 2025
  and ends at nightfall on Saturday, April 12, 2025 (14 Nisan 5785). Light
  the memorial candle before the Sabbath candles.

  The yahrzeit of Boaz Katz, father of Ann, begins at sunset
      on the evening of Saturday, April 12, 2025
  and ends at nightfall on Sunday, April 13, 2025 (15 Nisan 5785). Light
  the memorial candle after nightfall, from a flame that is already
  burning.

  May the memory of those you love be a blessing.

  Beth El

  """

test "a run and its reprint allow for a holiday" with scenarios {
  in_office(() => {
    remember_only(passover_deaths)
    expect output_of("run shul --today 2025-03-24") == """
      2025-03-24: 1 new letter, 0 with a correction
      outbox/letters-0001.txt: print and mail
      outbox/sabbath-2025-03-29.txt: 0 yahrzeits
      outbox/rabbi.txt: 0 questions

      """
    expect contents("outbox/letters-0001.txt") == passover_letter
    expect output_of("reprint shul 1") == passover_letter
  })
}

// The record is of that same run, from a version of the program that gave other advice for Boaz.
test "new advice shows in an earlier mailing's reprint, and brings no letter" with scenarios {
  in_office(() => {
    remember_only(passover_deaths)
    restore_record("notices-in-nisan")
    expect output_of("reprint shul 1") == passover_letter
    sent = output_of("history shul")
    expect output_of("run shul --today 2025-03-25").starts_with("2025-03-25: 0 new letters")
    expect output_of("history shul") == sent
  })
}

test "a ruling of plain Adar for a leap year before months.csv goes back to the rabbi"
    with scenarios {
  in_office(() => {
    remember_only([Relative("Aaron", civil_date: "1995-03-09", sunset: "before", ruling: "7 Adar")])
    change("synagogue.json", "adar_2", "adar_1")
    pages = previewed("2027-02-08")
    expect pages.size == 2
    (list, sheet) = (pages[0], pages[1])
    expect list.ends_with("No yahrzeits fall in this week.\n")
    expect sheet.ends_with("""
      deceased.csv.

      Aaron Katz (aaron)
      That Hebrew year had no such date.
        Civil date: Thursday, March 9, 1995 (sunset: before)
        Hebrew date: 7 Adar 5755
        Could begin: the evening of Saturday, February 13, 2027
        Family: Ann Katz

      """)
  })
}

test "a date that's corrected past the end of months.csv is said to have changed" with scenarios {
  in_office(() => {
    remember_only([Relative("Aaron", "3 Tishrei 5775")])
    write_file("shul/months.csv", samples.months_of(5785, 5787))
    restore_record("notice-in-elul")  // This is for 20 Elul 5787.
    letter = previewed("2027-08-27")[0]
    expect letter == """
      Beth El
      Friday, August 27, 2027

      Ann Katz
      5 Elm Street

      YAHRZEIT NOTICE: CORRECTION

      Dear Ann Katz,

      Please set aside our earlier notice of the yahrzeit of Aaron Katz, which
      said that it begins
          on the evening of Tuesday, September 21, 2027

      The date has changed. We will write again before the next yahrzeit.

      May the memory of those you love be a blessing.

      Beth El

      """
    _ = output_of("run shul --today 2027-08-27 --allow-future")
    expect output_of("reprint shul 2") == letter

    write_file("shul/months.csv", samples.months)
    expect output_of("run shul --today 2027-09-02 --allow-future").contains("0 new letters")
    expect output_of("run shul --today 2027-09-03 --allow-future").contains("1 new letter, 0 with")
    expect contents("outbox/letters-0003.txt").contains("evening of Sunday, October 3, 2027")
  })
}

test "one run can correct one household's address, and withdraw another's notice" with scenarios {
  in_office(() => {
    remember_only([Relative("Aaron", "4 Shevat 5775")])
    change("mourners.csv", "Ann\n", "Ann\nroth,aaron,father,Ann\n")
    mark_notices("")
    expect output_of("run shul --today 2026-12-28") == """
      2026-12-28: 2 new letters, 0 with a correction
      outbox/letters-0001.txt: print and mail
      outbox/sabbath-2027-01-02.txt: 0 yahrzeits
      outbox/rabbi.txt: 0 questions

      """

    change("households.csv", "5 Elm Street", "7 Birch Road")
    change("mourners.csv", "roth,aaron,father,Ann\n", "")
    expect output_of("run shul --today 2027-01-04") == """
      2027-01-04: 2 new letters, 2 with a correction
      outbox/letters-0002.txt: print and mail
      outbox/sabbath-2027-01-09.txt: 1 yahrzeit
      outbox/rabbi.txt: 0 questions

      """
    expect output_of("reprint shul 2") == """
      Beth El
      Monday, January 4, 2027

      Ann Katz
      7 Birch Road

      YAHRZEIT NOTICE: CORRECTION

      Dear Ann Katz,

      This corrects a name or an address in our earlier notice for 4 Shevat
      5787. The date has not changed.

      The yahrzeit of Aaron Katz, father of Ann, begins at sunset
          on the evening of Monday, January 11, 2027
      and ends at nightfall on Tuesday, January 12, 2027 (4 Shevat 5787). It
      is customary to light a memorial candle before it begins.

      May the memory of those you love be a blessing.

      Beth El
      \u{c}Beth El
      Monday, January 4, 2027

      Ann Roth
      9 Oak Lane

      YAHRZEIT NOTICE: CORRECTION

      Dear Ann Roth,

      Please set aside our earlier notice of the yahrzeit of Aaron Katz, which
      said that it begins
          on the evening of Monday, January 11, 2027

      Our records no longer show this observance for your household. Please
      call the office if they should.

      May the memory of those you love be a blessing.

      Beth El

      """
    expect output_of("history shul") == """
      Mailing  Sent        Household  Kind        In memory of  Evening     Hebrew date
      1        2026-12-28  katz       notice      Aaron Katz    2027-01-11  4 Shevat 5787
      1        2026-12-28  roth       notice      Aaron Katz    2027-01-11  4 Shevat 5787
      2        2027-01-04  katz       withdrawal  Aaron Katz    2027-01-11  4 Shevat 5787
      2        2027-01-04  katz       correction  Aaron Katz    2027-01-11  4 Shevat 5787
      2        2027-01-04  roth       withdrawal  Aaron Katz    2027-01-11  4 Shevat 5787

      """
    expect run_command("run shul --today 2027-01-03")
      == refused("the last run was on 2027-01-04, and this one can't be earlier")
  })
}

test "three families keep 30 Adar I by the rabbi's, the household's and the relative's custom"
    with scenarios {
  in_office(() => {
    remember_only([Relative("Aaron", "30 Adar I 5784")])
    change("synagogue.json", `"notice_days": 30`, `"notice_days": 40`)
    change("households.csv", "Street\n", "Street\nroth,Ann Roth,9 Oak\nstern,Ann Stern,3 Pine\n")
    change("mourners.csv", "Ann\n", "Ann\nroth,aaron,father,Ann\nstern,aaron,father,Ann\n")
    for row in ["roth,,,,adar_29", "stern,,,,adar_29", "stern,aaron,,,nisan_1"] {
      record_custom(row)
    }

    [to_katz, to_roth, to_stern, list, sheet] =
      previewed("2026-02-10") else panic("there are three letters")
    for (letter, name, evening, date) in [
      (to_katz, "Katz", "Monday, February 16", "Tuesday, February 17, 2026 (30 Shevat 5786)"),
      (to_roth, "Roth", "Tuesday, March 17", "Wednesday, March 18, 2026 (29 Adar 5786)"),
      (to_stern, "Stern", "Wednesday, March 18", "Thursday, March 19, 2026 (1 Nisan 5786)"),
    ] {
      expect letter.contains("Dear Ann {name},")
      expect letter.contains("the evening of {evening}, 2026\nand ends at nightfall on {date}.")
    }

    expect list.ends_with("\n\nAaron Katz  30 Shevat  evening of Monday, February 16, 2026\n")
    expect sheet.ends_with("No dates are in question.\n")
  })
}

test "the sheet gives each question's reason, and those with no day come last" with scenarios {
  in_office(() => {
    remember_only([
      Relative("Aaron"),
      Relative("Boaz", civil_date: "1995-01-13", sunset: "before"),
      Relative("Caleb", "30 Kislev 5750"),
      Relative("Dov", "7 Adar"),
      Relative("Eli", civil_date: "2021-01-27", sunset: "unknown"),
    ])
    [list, sheet] = previewed("2027-01-08") else panic("there's no letter")
    expect list.ends_with("No yahrzeits fall in this week.\n")
    expect sheet.ends_with("""
      deceased.csv.

      Eli Katz (eli)
      It isn't known whether the death was before or after sunset.
        Civil date: Wednesday, January 27, 2021 (sunset: unknown)
        Hebrew date: 14 Shevat 5781 or 15 Shevat 5781
        Could begin: the evening of Thursday, January 21, 2027
        Family: Ann Katz

      Dov Katz (dov)
      With no year on record, this could be Adar, Adar I or Adar II.
        Hebrew date: 7 Adar
        Could begin: the evening of Saturday, February 13, 2027
        Family: Ann Katz

      Caleb Katz (caleb)
      The custom goes by the year after the death, which isn't known or isn't
      in months.csv. Supply that year, or record another custom in
      customs.csv.
        Hebrew date: 30 Kislev 5750
        Could begin: the evening of Wednesday, December 29, 2027
        Family: Ann Katz

      Aaron Katz (aaron)
      No date of death is recorded.
        Family: Ann Katz

      Boaz Katz (boaz)
      Only a civil date is recorded, and months.csv doesn't reach back to it.
        Civil date: Friday, January 13, 1995 (sunset: before)
        Family: Ann Katz

      """)
  })
}
