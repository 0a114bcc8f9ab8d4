// A household that's marked `no` gets only corrections, and nobody else loses by it.
import server/scenarios { read_file, run_command, write_file }
import ./commands {
  Relative, change, contents, list_for, mark_notices, output_of, previewed, record_custom, refused,
  remember_only, restore_record,
}
import ./main { in_office }
import ./model { Files, Visit }
import ./office_files
import ./record { Record }
import ./samples { date_on, day, example_office, simple_30th }
import ./series { Move, names_in, notices_in }

test "a household's notices stop while it's marked no, and resume from the last run"
    with scenarios {
  in_office(() => {
    remember_only([
      Relative("Aaron", "19 Cheshvan 5775"),
      Relative("Boaz", "25 Kislev 5775"),
      Relative("Caleb", "18 Tevet 5775"),
      Relative("Dov", "2 Shevat 5775"),
    ])
    change("mourners.csv", "katz,dov", "roth,aaron,father,Ann\nkatz,dov")
    mark_notices("no")
    [to_roth, first_list, _] = previewed("2025-11-03") else panic("there's one letter")
    expect to_roth.contains("Dear Ann Roth,\n\nThe yahrzeit of Aaron Katz")
    expect first_list
      == list_for("November 8", "Aaron Katz  19 Cheshvan  evening of Sunday, November 9, 2025")
    expect output_of("run shul --today 2025-11-03") == """
      2025-11-03: 1 new letter, 0 with a correction
      outbox/letters-0001.txt: print and mail
      outbox/sabbath-2025-11-08.txt: 1 yahrzeit
      outbox/rabbi.txt: 0 questions

      """
    sent = output_of("history shul --household roth")

    mark_notices("no", "no")
    for (today, list) in [
      ("2025-11-05", "2025-11-08.txt: 1 yahrzeit"),
      ("2026-01-05", "2026-01-10.txt: 2 yahrzeits"),
    ] {
      expect output_of("run shul --today {today}") == """
        {today}: 0 new letters, 0 with a correction
        outbox/sabbath-{list}
        outbox/rabbi.txt: 0 questions

        """
    }

    expect output_of("history shul --household roth") == sent and sent.contains("Aaron Katz")
    expect output_of("reprint shul 1") == to_roth
    expect run_command("reprint shul 2") == refused("there's no mailing 2")

    mark_notices("yes", "no")
    [to_katz, last_list, _] = previewed("2026-01-09") else panic("there's one letter")
    expect to_katz.ends_with("""
      Dear Ann Katz,

      The yahrzeit of Caleb Katz, father of Ann, began at sunset
          on the evening of Tuesday, January 6, 2026
      and ended at nightfall on Wednesday, January 7, 2026 (18 Tevet 5786). We
      are sorry that this notice comes late.

      The yahrzeit of Dov Katz, father of Ann, begins at sunset
          on the evening of Monday, January 19, 2026
      and ends at nightfall on Tuesday, January 20, 2026 (2 Shevat 5786). It
      is customary to light a memorial candle before it begins.

      May the memory of those you love be a blessing.

      Beth El

      """)
    expect last_list.ends_with("""
      From earlier weeks, and not yet read:

      Boaz Katz   25 Kislev  evening of Sunday, December 14, 2025
      Caleb Katz  18 Tevet   evening of Tuesday, January 6, 2026

      """)
  })
}

test "a household marked no keeps its custom, and is named to the rabbi" with scenarios {
  in_office(() => {
    remember_only([
      Relative("Aaron", "12 Adar 5775"),
      Relative("Boaz", "5 Nisan 5775", doubt: "The stone says 6 Nisan"),
    ])
    record_custom("katz,,adar_1,,")
    mark_notices("no")
    [list, sheet] = previewed("2024-02-14") else panic("there's no letter")
    expect list == """
      Beth El
      Yahrzeits to be read on Saturday, February 17, 2024

      Aaron Katz  12 Adar I  evening of Tuesday, February 20, 2024

      """
    expect sheet.ends_with("""
      Boaz Katz (boaz)
      The office asks: The stone says 6 Nisan
        Hebrew date: 5 Nisan 5775
        Could begin: the evening of Friday, April 12, 2024
        Family: Ann Katz

      """)
  })
}

test "a closure brings no notice to a household marked no, and a mistyped mark is refused"
    with scenarios {
  in_office(() => {
    remember_only([
      Relative("Aaron", "14 Tishrei 5775"),
      Relative("Boaz", "21 Tishrei 5775"),
      Relative("Caleb", "20 Cheshvan 5775"),
    ])
    mark_notices("never")
    expect run_command("run shul --today 2025-10-03")
      == refused("households.csv: notices: must be one of the allowed values (yes, no), on line 2")
    expect read_file("shul/record.json") is none and read_file("shul/outbox/rabbi.txt") is none

    mark_notices("no")
    expect output_of("run shul --today 2025-10-03 --closed-through 2025-10-12") == """
      2025-10-03: 0 new letters, 0 with a correction
      outbox/sabbath-2025-10-04.txt: 1 yahrzeit
      outbox/sabbath-2025-10-11.txt: 1 yahrzeit
      outbox/sabbath-2025-10-18.txt: 0 yahrzeits
      outbox/rabbi.txt: 0 questions

      """
  })
}

test "a household marked no is corrected only about a yahrzeit that's still ahead" with scenarios {
  in_office(() => {
    (file, before, after, correction): (Str, Str, Str, Str?) = each(
      ("deceased.csv", "19 Cheshvan", "20 Cheshvan", "(20 Cheshvan 5786)"),
      ("deceased.csv", "Aaron", "Aharon", "The yahrzeit of Aharon"),
      ("deceased.csv", "5775,,,", "5775,,,Unsure", "The rabbi is looking"),
      ("mourners.csv", "katz,aaron,father,Ann", "", "no longer show"),
      ("households.csv", "5 Elm", "7 Elm", none),
      ("households.csv", "Ann Katz", "Anne Katz", none),
    )
    remember_only([Relative("Aaron", "19 Cheshvan 5775"), Relative("Boaz", "15 Kislev 5775")])
    _ = output_of("run shul --today 2025-11-03")
    mark_notices("no")
    change(file, before, after)
    expect previewed("2025-11-11").size == 2

    said = output_of("run shul --today 2025-11-10")
    if correction is some(words) {
      letter = contents("outbox/letters-0002.txt")
      expect said.contains("1 new letter, 1 with a correction")
      expect letter.contains(words) and not letter.contains("Boaz")
    } else {
      expect said.contains("0 new letters")
    }

    expect output_of("run shul --today 2025-11-10").contains("0 new letters")
  })
}

test "a withdrawal promises nothing to a household marked no, and nothing follows" with scenarios {
  in_office(() => {
    (aaron, reason) = each(
      (Relative("Aaron", "3 Tishrei 5775"), "The date has changed."),
      (Relative("Aaron", "20 Elul 5775", doubt: "Unsure"), "The rabbi is looking into this date."),
    )
    remember_only([aaron])
    write_file("shul/months.csv", samples.months_of(5785, 5787))
    restore_record("notice-in-elul")  // This is for 20 Elul 5787.
    mark_notices("no")
    _ = output_of("run shul --today 2027-08-27 --allow-future")
    letter = contents("outbox/letters-0002.txt")
    expect letter.contains("September 21, 2027\n\n{reason}\n\nMay the memory")

    write_file("shul/months.csv", samples.months)
    change("deceased.csv", "Unsure", "")
    expect output_of("run shul --today 2027-09-03 --allow-future").contains("0 new letters")
    mark_notices("yes")
    expect output_of("reprint shul 2") == letter
  })
}

test "wherever a yahrzeit is moved, stopping its notices changes no list and nobody else's letter" (
  move: Move,
) {
  date = date_on(day("2027-01-20") + Day(move))

  // Only the Cohens mourn Miriam, until the Levys are added along with her new date.
  doubt = "after,{each("", "Unsure")},"
  answer = "after,,{date.month_day}"
  steps: List<(Str, List<(Str, Str)>)> = [
    ("2027-01-04", []),
    ("2027-01-05", [("after,,", doubt)]),
    (
      each("2027-01-06", "2027-02-01"),
      [
        ("2019-01-17", ""),
        ("after,,", answer),
        simple_30th,
        ("cohen,miriam", "levy,miriam,aunt,Sarah\ncohen,miriam"),
      ],
    ),
  ]

  (first_stopped, last_stopped) = each((0, 2), (1, 2), (2, 2), (0, 1))
  var told = Record(day("2027-01-04")), stopped = Record(day("2027-01-04"))
  for turn, (today, edits) in steps {
    var current = example_office(edits)
    usual = told.run(current, day(today))
    current.households["cohen"].wants_notices = not (first_stopped <= turn <= last_stopped)
    outcome = stopped.run(current, day(today))
    expect outcome.readings == usual.readings
    expect outcome.mailing.letters.filter(letter => letter.household != "cohen")
      == usual.mailing.letters.filter(letter => letter.household != "cohen")
  }
}

test "whatever else is edited, stopping notices loses no reading and no other household's notice" (
  visits: [Visit; 12],
) {
  var today = day("2027-01-20"), files = Files()
  var told = Record(today), stopped = Record(today)
  files.apply(:stop_or_resume(:katz))
  for visit in visits {
    if visit.first is some(change) { files.apply(change) }
    if visit.second is some(change) { files.apply(change) }
    today += Day(visit.pause.days)
    var current = office_files.parse(name => files.text_of(name))
    if edit current.households.get("stern") is some(stern) { stern.wants_notices = true }
    _ = stopped.run(current, today)
    for _, edit household in current.households { household.wants_notices = true }
    _ = told.run(current, today)

    names = stopped.readings.flat_map(names_in)
    expect told.readings.flat_map(names_in).all(name => names.has(name))
    notices = stopped.mailings.flat_map(notices_in)
    for notice in told.mailings.flat_map(notices_in) {
      expect notice.starts_with("katz") or notices.has(notice)
    }
  }
}
