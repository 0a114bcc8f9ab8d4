// Preparing for a closure, and saying when one of its lists has to be printed again.
import server/scenarios {
  check_concurrent, read_file, remove_file, run_command, start_command, write_file,
}
import ./commands {
  Relative, change, contents, dated, list_for, output_of, previewed, refused, remember_only,
}
import ./main { in_office }
import ./record { Record }
import ./samples { date_on, day, example_office, simple_30th }
import ./series { Move }

// The office as it's about to close for the holidays of October 2025.
fn before_closing(scene: fn()) {
  in_office(() => {
    remember_only([
      Relative("Aaron", "14 Tishrei 5775"),
      Relative("Boaz", "25 Tishrei 5775"),
      Relative("Caleb", "26 Tishrei 5775"),
      Relative("Dov", "12 Cheshvan 5775"),
      Relative("Eli", "13 Cheshvan 5775"),
      Relative("Felix", "5 Cheshvan 5775"),
      Relative("Gad", "3 Cheshvan 5775", doubt: "The plaque differs."),
      Relative("Hillel", "4 Cheshvan 5775", doubt: "The plaque differs."),
    ])
    change("mourners.csv", "katz,felix,father,Ann\n", "")
    change("synagogue.json", `"notice_days": 30`, `"notice_days": 14`)
    write_file("shul/months.csv", samples.months_of(5786, 5786))
    scene()
  })
}

const closing = "shul --today 2025-10-03 --closed-through 2025-10-19"

test "a run remembers a closure and can extend it, but a preview doesn't" with scenarios {
  before_closing(() => {
    expect output_of("preview {closing}").contains("The yahrzeit of Dov")
    expect not output_of("preview shul --today 2025-10-03").contains("The yahrzeit of Dov")
    _ = output_of("run {closing}")
    letter = contents("outbox/letters-0001.txt")
    expect letter.contains("Dov Katz") and not letter.contains("Eli Katz")

    change("mourners.csv", "katz,gad", "katz,felix")
    for option in ["", " --closed-through 2025-10-04"] {
      expect output_of("preview shul --today 2025-10-04{option}").contains("The yahrzeit of Felix")
    }

    _ = output_of("run shul --today 2025-10-04 --closed-through 2025-10-20")
    letter_after = contents("outbox/letters-0002.txt")
    expect letter_after.contains("Eli Katz") and not letter_after.contains("Dov Katz")
  })
}

test "the letters and every Sabbath's list are prepared before the office closes" with scenarios {
  before_closing(() => {
    pages = previewed("2025-10-03", closed_through: "2025-10-19")
    expect pages.size == 6
    expect pages[0] == """
      Beth El
      Friday, October 3, 2025

      Ann Katz
      5 Elm Street

      YAHRZEIT NOTICE

      Dear Ann Katz,

      The yahrzeit of Aaron Katz, father of Ann, begins at sunset
          on the evening of Sunday, October 5, 2025
      and ends at nightfall on Monday, October 6, 2025 (14 Tishrei 5786). It
      is customary to light a memorial candle before it begins.

      The yahrzeit of Boaz Katz, father of Ann, begins at sunset
          on the evening of Thursday, October 16, 2025
      and ends at nightfall on Friday, October 17, 2025 (25 Tishrei 5786). It
      is customary to light a memorial candle before it begins.

      The yahrzeit of Caleb Katz, father of Ann, begins at sunset
          on the evening of Friday, October 17, 2025
      and ends at nightfall on Saturday, October 18, 2025 (26 Tishrei 5786).
      Light the memorial candle before the Sabbath candles.

      The yahrzeit of Dov Katz, father of Ann, begins at sunset
          on the evening of Sunday, November 2, 2025
      and ends at nightfall on Monday, November 3, 2025 (12 Cheshvan 5786). It
      is customary to light a memorial candle before it begins.

      May the memory of those you love be a blessing.

      Beth El

      """
    expect pages[1..5] == [
      list_for("October 4", "Aaron Katz  14 Tishrei  evening of Sunday, October 5, 2025"),
      list_for("October 11", "Boaz Katz  25 Tishrei  evening of Thursday, October 16, 2025"),
      list_for("October 18", "Caleb Katz  26 Tishrei  evening of Friday, October 17, 2025"),
      list_for("October 25", "Felix Katz  5 Cheshvan  evening of Sunday, October 26, 2025"),
    ]
    expect output_of("run {closing}") == """
      2025-10-03: 1 new letter, 0 with a correction
      outbox/letters-0001.txt: print and mail
      outbox/sabbath-2025-10-04.txt: 1 yahrzeit
      outbox/sabbath-2025-10-11.txt: 1 yahrzeit
      outbox/sabbath-2025-10-18.txt: 1 yahrzeit
      outbox/sabbath-2025-10-25.txt: 1 yahrzeit
      outbox/rabbi.txt: 2 questions

      """
    for index, date in ["04", "11", "18", "25"] {
      expect contents("outbox/sabbath-2025-10-{date}.txt") == pages[index + 1]
    }
  })
}

test "the rabbi is told which questions can't wait, until the closure is over" with scenarios {
  before_closing(() => {
    sheet = previewed("2025-10-03", closed_through: "2025-10-19")[5]
    expect sheet == """
      Yahrzeit questions for the rabbi
      Friday, October 3, 2025

      Notices and readings wait for your answers. The office enters each
      answer, a Hebrew date of death, in the ruling column of deceased.csv.

      Gad Katz (gad)
      The office asks: The plaque differs.
        Hebrew date: 3 Cheshvan 5775
        Could begin: the evening of Friday, October 24, 2025
        Urgent: the office is closed through Sunday, October 19, 2025
        Family: Ann Katz

      Hillel Katz (hillel)
      The office asks: The plaque differs.
        Hebrew date: 4 Cheshvan 5775
        Could begin: the evening of Saturday, October 25, 2025
        Family: Ann Katz

      """
    _ = output_of("run {closing}")
    expect contents("outbox/rabbi.txt") == sheet

    urgent = "Urgent: the office is closed through Sunday, October 19, 2025"
    visits: List<(Str, Str?)> = [("2025-10-12", "2025-10-13"), ("2025-10-19", none)]
    for (today, closed_through) in visits {
      expect previewed(today, closed_through).join("").count(urgent) == 1
      _ = output_of("run {dated(today, closed_through)}")
      expect contents("outbox/rabbi.txt").count(urgent) == 1
    }

    expect not previewed("2025-10-20").join("").contains("Urgent")
    _ = output_of("run shul --today 2025-10-20")
    expect not contents("outbox/rabbi.txt").contains("Urgent")
  })
}

test "a run writes every list that it names, even one that hasn't changed" with scenarios {
  before_closing(() => {
    (first, today, dates): (Str, Str, Str) = each(
      ("shul --today 2025-10-02", "2025-10-03", "04"),
      (closing, "2025-10-03", "04 11 18 25"),
      (closing, "2025-10-12", "18 25"),
      (closing, "2025-10-20", "25"),
    )
    _ = output_of("run {first}")
    files = dates.words().map(date => "outbox/sabbath-2025-10-{date}.txt")
    printed = files.map(file => contents(file))
    is_cleared = each(true, false)
    for file in files {
      if is_cleared { remove_file("shul/{file}") } else { write_file("shul/{file}", "") }
    }

    said = output_of("run shul --today {today}")
    expect said.count("sabbath-") == files.size and files.all(file => said.contains(file))
    expect not said.contains("changed")
    expect files.map(file => contents(file)) == printed
  })
}

test "a list that changes in a closure, or after it, has to be printed again" with scenarios {
  before_closing(() => {
    _ = output_of("run {closing}")
    for date in ["04", "11", "18", "25"] { remove_file("shul/outbox/sabbath-2025-10-{date}.txt") }
    change("deceased.csv", "25 Tishrei", "27 Tishrei")
    change("households.csv", "Street\n", "Street\nroth,Ann Roth,9 Oak Lane\n")
    change("mourners.csv", "katz,eli", "roth,dov,father,Ann\nkatz,eli")
    expect output_of("run shul --today 2025-10-10") == """
      2025-10-10: 2 new letters, 1 with a correction
      outbox/letters-0002.txt: print and mail
      outbox/sabbath-2025-10-11.txt: 0 yahrzeits, changed: print it again
      outbox/sabbath-2025-10-18.txt: 2 yahrzeits, changed: print it again
      outbox/sabbath-2025-10-25.txt: 1 yahrzeit
      outbox/rabbi.txt: 2 questions

      """

    change("deceased.csv", "5 Cheshvan", "5 Tishrei")
    expect output_of("run shul --today 2025-10-12 --closed-through 2025-10-13") == """
      2025-10-12: 0 new letters, 0 with a correction
      outbox/sabbath-2025-10-18.txt: 3 yahrzeits, changed: print it again
      outbox/sabbath-2025-10-25.txt: 0 yahrzeits, changed: print it again
      outbox/rabbi.txt: 2 questions

      """

    change("deceased.csv", "differs.,\nhillel", "differs.,24 Tishrei 5775\nhillel")
    expect output_of("preview shul --today 2025-10-20") == """
      Beth El
      Monday, October 20, 2025

      Ann Katz
      5 Elm Street

      YAHRZEIT NOTICE

      Dear Ann Katz,

      The yahrzeit of Gad Katz, father of Ann, began at sunset
          on the evening of Wednesday, October 15, 2025
      and ended at nightfall on Thursday, October 16, 2025 (24 Tishrei 5786).
      We are sorry that this notice comes late.

      The yahrzeit of Eli Katz, father of Ann, begins at sunset
          on the evening of Monday, November 3, 2025
      and ends at nightfall on Tuesday, November 4, 2025 (13 Cheshvan 5786).
      It is customary to light a memorial candle before it begins.

      May the memory of those you love be a blessing.

      Beth El

      ------------------------------------------------------------------------

      Beth El
      Yahrzeits to be read on Saturday, October 25, 2025

      No yahrzeits fall in this week.

      From earlier weeks, and not yet read:

      Gad Katz  24 Tishrei  evening of Wednesday, October 15, 2025

      ------------------------------------------------------------------------

      Yahrzeit questions for the rabbi
      Monday, October 20, 2025

      Notices and readings wait for your answers. The office enters each
      answer, a Hebrew date of death, in the ruling column of deceased.csv.

      Hillel Katz (hillel)
      The office asks: The plaque differs.
        Hebrew date: 4 Cheshvan 5775
        Could begin: the evening of Saturday, October 25, 2025
        Family: Ann Katz

      """
    expect run_command("run shul --today 2025-10-20 --closed-through 2026-01-19")
      == refused("--closed-through has to be from today to 90 days later")
    expect output_of("run shul --today 2025-10-20") == """
      2025-10-20: 1 new letter, 0 with a correction
      outbox/letters-0003.txt: print and mail
      outbox/sabbath-2025-10-25.txt: 1 yahrzeit, changed: print it again
      outbox/rabbi.txt: 1 question

      """
    expect not output_of("run shul --today 2025-10-21").contains("changed")
    change("deceased.csv", "Gad Katz", "Gad Kats")
    expect output_of("run shul --today 2025-10-22").contains("changed: print it again")
  })
}

test "only a name or a date changes a list" with scenarios {
  before_closing(() => {
    (file, before, after, count) = each(
      ("deceased.csv", "Felix Katz", "Feivel Katz", 1),
      ("deceased.csv", "5 Cheshvan", "6 Cheshvan", 1),
      ("deceased.csv", "5 Cheshvan 5775", "5 Cheshvan 5774", 0),
      ("deceased.csv", "felix", "feivel", 0),
      ("synagogue.json", "Beth El", "Bethel", 0),
    )
    _ = output_of("run {closing}")
    change(file, before, after)
    expect output_of("run {closing}").count("print it again") == count
  })
}

test "a closure is in force on its last day" with scenarios {
  before_closing(() => {
    _ = output_of("run shul --today 2025-10-02 --closed-through 2025-10-02")
    change("deceased.csv", "Aaron", "Aharon")
    expect output_of("run shul --today 2025-10-03").contains("changed: print it again")
  })
}

test "a list from before a closure is made afresh without a word" with scenarios {
  before_closing(() => {
    _ = output_of("run shul --today 2025-10-02")
    change("deceased.csv", "Aaron", "Aharon")
    expect not output_of("run {each(closing, "shul --today 2025-10-03")}").contains("changed")
  })
}

test "wherever a name on a closure's later list is moved, it's read once, as soon as it's due" (
  move: Move,
) {
  // Golda has no mourners, so no letter follows her date. She's on the list for January 9.
  var record = Record(day("2026-12-10"))
  _ = record.run(example_office(), day("2026-12-10"), day("2027-01-10"))
  right = day("2027-01-14") + Day(move)
  date = date_on(right)
  cell = "{date.month_day}"
  for today in ["2026-12-15", "2026-12-16", "2027-03-15", "2027-04-10"] {
    current = example_office([simple_30th, ("6 Shevat", cell)])
    _ = record.run(current, day(today), day(today) + 90)
  }

  lists = record.readings.filter(list => list.entries.any(entry => entry.deceased == "golda"))
  expect lists.map(list => list.sabbath) == [max(right.sabbath_on_or_before(), day("2026-12-19"))]
}

test "a change whose summary was lost is told by the next run, unless its Sabbath has come"
    with scenarios {
  before_closing(() => {
    _ = output_of("run {closing}")
    change("deceased.csv", "Felix", "Feivel")
    unheard = start_command("run shul --today 2025-10-10", has_piped_output: true)
    unheard.close_output()
    expect unheard.wait_for_exit(10s) == 1

    (today, count) = each(("2025-10-10", 1), ("2025-10-24", 1), ("2025-10-25", 0))
    expect output_of("run shul --today {today}").count("print it again") == count
    expect not output_of("run shul --today {today}").contains("changed")
  })
}

test "two runs at once, for different closures, act as one after the other" with scenarios {
  before_closing(() => {
    shorter = "run shul --today 2025-10-03 --closed-through 2025-10-04"
    _ = output_of(shorter)
    change("deceased.csv", "Aaron", "Aharon")
    check_concurrent(shorter, "run {closing}")
  })
}

test "whatever stops a run, a list that it changed has to be printed again" with scenarios {
  before_closing(() => {
    _ = output_of("run shul --today 2025-10-03 --closed-through 2025-10-04")
    printed = contents("outbox/sabbath-2025-10-11.txt")
    change("deceased.csv", "5 Cheshvan", "20 Tishrei")
    var said = ""
    simulate(() => { said = run_command("run shul --today 2025-10-05").stdout })
    was_rewritten = contents("outbox/sabbath-2025-10-11.txt") != printed

    is_undone = each(false, true)
    if is_undone { change("deceased.csv", "20 Tishrei", "5 Cheshvan") }
    said += output_of("run shul --today 2025-10-06")
    if was_rewritten or not is_undone { expect said.contains("changed: print it again") }
    expect not output_of("run shul --today 2025-10-07").contains("changed")
  })
}

test "whatever stops a closure's first run, a list that it wrote is kept up to date"
    with scenarios {
  before_closing(() => {
    simulate(() => {
      _ = run_command("run shul --today 2025-10-03 --closed-through 2025-10-04")
    })

    was_written = read_file("shul/outbox/sabbath-2025-10-11.txt") is not none
    change("deceased.csv", "5 Cheshvan", "20 Tishrei")
    said = output_of("run shul --today 2025-10-03")
    if was_written {
      expect said.contains("10-11.txt: 2 yahrzeits, changed: print it again")
    }

    expect output_of("history shul").count("Aaron Katz") == 1
  })
}
