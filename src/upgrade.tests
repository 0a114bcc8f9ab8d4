// A record.json from this version, or from an earlier one, carries on.
import server/scenarios { write_file }
import ./commands {
  Relative, contents, late_list, mark_notices, output_of, passover_deaths, previewed, remember_only,
  restore_record,
}
import ./deaths { Evidence }
import ./main { in_office }
import ./samples { Cohens, day, kept_on, miriam_office }
import ./series { names_in }

test "record.json is written back with every field, under the name that it had" {
  saved = samples.saved_record("every-field")
  written = json.encode(json.decode_saved<Record>(saved))
  expect json.equals(written, saved)
}

test "a record with every field carries on, and a note that's added after its year doesn't show"
    with scenarios {
  in_office(() => {
    remember_only([
      Relative("Aaron", "12 Tevet 5775"),
      Relative("Boaz", "30 Cheshvan 5773", doubt: "The plaque differs."),
      Relative("Caleb", "28 Tevet 5787"),
    ])
    mark_notices("no")
    write_file("shul/months.csv", samples.months_of(5786, 5788))
    restore_record("every-field")
    [list, sheet] = previewed("2027-01-08") else panic("there's no letter")
    expect list == late_list("January 9", "12 Tevet  evening of Monday, December 21, 2026")
    expect sheet.ends_with("""
      deceased.csv.

      Caleb Katz (caleb)
      The date of death was on record before it had come.
        Hebrew date: 28 Tevet 5787
        Could begin: the evening of Wednesday, January 6, 2027
        Urgent: the office is closed through Friday, January 8, 2027
        Family: Ann Katz

      Boaz Katz (boaz)
      That Hebrew year had no such date.
        Hebrew date: 30 Cheshvan 5773
        Could begin: the evening of Monday, November 29, 2027
        Family: Ann Katz

      """)
  })
}

// The program used to record only that a date was waiting, and not why.
test "a date that hadn't come at an earlier version's last run stays with the rabbi"
    with scenarios {
  in_office(() => {
    remember_only([Relative("Aaron", "12 Shevat 5787"), Relative("Boaz", "13 Shevat 5787")])
    restore_record("waiting-date")

    // Boaz has died since that run.
    for today in ["2027-01-22", "2027-01-29"] {
      expect output_of("run shul --today {today} --allow-future").ends_with(": 1 question\n")
      expect contents("outbox/rabbi.txt")
        .contains("(aaron)\nThe date of death was on record before")
    }
  })
}

test "a withdrawal that an earlier version made is reprinted as it was mailed" with scenarios {
  in_office(() => {
    restore_record("withdrawal-in-elul")
    expect output_of("reprint shul 1").contains("Our records no longer show this observance")
  })
}

test "an earlier version's record can be prepared for a closure, with no letter repeated"
    with scenarios {
  in_office(() => {
    remember_only(passover_deaths)
    restore_record("notices-in-nisan")
    expect output_of("run shul --today 2025-03-25 --closed-through 2025-04-05") == """
      2025-03-25: 0 new letters, 0 with a correction
      outbox/sabbath-2025-03-29.txt: 0 yahrzeits
      outbox/sabbath-2025-04-05.txt: 0 yahrzeits
      outbox/sabbath-2025-04-12.txt: 2 yahrzeits
      outbox/rabbi.txt: 0 questions

      """
  })
}

test "an earlier version's record still owes each yahrzeit that's unread, and no other" {
  cohens = each(Cohens.notified, :marked_no)
  (before_upgrade, count) = each(
    (kept_on(day("2027-01-20")), 1),
    (Evidence { doubt: "Unsure" }, 1),
    (kept_on(day("2026-12-20")), 0),  // This is read on January 16.
  )
  var record = Record(day("2027-01-08"))
  _ = record.run(miriam_office(kept_on(day("2027-01-20")), cohens), day("2027-01-08"))
  today = if count == 0 { day("2027-01-11") } else { day("2027-01-08") }
  _ = record.run(miriam_office(before_upgrade, cohens), today)

  record.unread = none
  record.letter_backlog = none
  outcome = record.run(miriam_office(kept_on(day("2027-01-04")), :taken_out), day("2027-01-22"))
  expect names_in(outcome.readings[0]).count(name => name == "miriam 2027-01-04") == count
}
