// A yahrzeit that was announced, withheld or listed is read wherever it moves, and keeps its Adar.
import server/scenarios
import ./commands {
  Relative, change, contents, late_list, output_of, previewed, record_custom, remember_only,
  restore_record,
}
import ./deaths { Evidence }
import ./main { in_office }
import ./record { Record }
import ./samples {
  Cohens, date_on, day, example_office, hebrew_date, kept_on, miriam_office, simple_30th,
}
import ./series { Gap, Move, names_in, notices_in, readings_of, reopen_and_run, run_on, started }

test "a yahrzeit that's corrected into the past is still read" {
  var record = started()
  expect names_in(run_on(edit record, "2027-01-11", [("2019-01-17", "2018-12-17")]).readings[0])
    == ["miriam 2026-12-20"]
}

test "a listed name that's corrected into the past is read, though it has no mourners" {
  var record = started()
  expect names_in(run_on(edit record, "2027-01-08", [("6 Shevat", "20 Tevet")]).readings[0])
    == ["golda 2026-12-30", "abraham 2027-01-12"]
}

test "a missed name that's pulled from the list by a doubt comes back with the answer" {
  var record = started()
  doubted = [("after,,", "after,Ruth isn't sure,")]
  expect names_in(run_on(edit record, "2027-01-25").readings[0]) == ["miriam 2027-01-20"]
  expect names_in(run_on(edit record, "2027-01-26", doubted).readings[0]).is_empty()
  expect names_in(run_on(edit record, "2027-02-01").readings[0]) == ["miriam 2027-01-20"]
}

test "a yahrzeit whose row is taken out is read if that comes back within half a year" {
  (last_run_without, count) = each(("2027-07-31", 1), ("2027-08-01", 0))
  var record = started(), without = miriam_office(Evidence {}, :untied)
  _ = without.deceased.swap_remove("miriam")
  _ = record.run(without, day(last_run_without))
  _ = record.run(miriam_office(kept_on(day("2027-01-04")), :notified), day("2027-08-09"))
  expect readings_of(record, "miriam").size == count
}

test "a yahrzeit that a family's custom moves into the past is read, whoever keeps its old day" {
  var record = Record(day("2027-02-26"))
  adar_2: (Str, Str) = ("toledano,,both", "toledano,,adar_2")
  stopped = each(true, false)
  for (today, edits) in [("2027-02-26", adar_2), ("2027-03-19", (adar_2.0, "toledano,,adar_1"))] {
    var current = example_office([edits])
    current.households["toledano"].wants_notices = not stopped
    _ = reopen_and_run(edit record, current, day(today))
  }

  sabbath = day("2027-03-20")
  expect readings_of(record, "esther")
    == [(sabbath, day("2027-02-14")), (sabbath, day("2027-03-16"))]
}

test "an announced yahrzeit that's corrected after its day, and wasn't read, is on the next list"
    with scenarios {
  in_office(() => {
    remember_only([Relative("Aaron", "26 Tevet 5775")])

    // January 20 was announced, and the last run was on the 8th.
    restore_record("notice-in-shevat")
    pages = previewed("2027-01-22")
    expect pages.size == 2
    expect pages[0] == late_list("January 23", "26 Tevet  evening of Monday, January 4, 2027")
  })
}

test "a listed name that's corrected into the past is read, whichever household keeps that day"
    with scenarios {
  in_office(() => {
    remember_only([Relative("Aaron", "10 Adar 5775")])
    change("synagogue.json", `"notice_days": 30`, `"notice_days": 1`)
    change("households.csv", "Street\n", "Street\nstern,Ann Stern,9 Oak Lane\n")
    change("mourners.csv", "Ann\n", "Ann\nstern,aaron,father,Ann\n")
    record_custom("{each("stern", "katz")},,adar_1,,")
    expect output_of("run shul --today 2027-02-09 --allow-future").contains("0 new letters")
    expect contents("outbox/sabbath-2027-02-13.txt").contains("10 Adar I")

    change("deceased.csv", "10 Adar", "1 Adar")
    expect previewed("2027-02-10")[0] == """
      Beth El
      Yahrzeits to be read on Saturday, February 13, 2027

      No yahrzeits fall in this week.

      From earlier weeks, and not yet read:

      Aaron Katz  1 Adar I  evening of Sunday, February 7, 2027

      """
  })
}

test "a listed name that a doubt takes off is read, if the rabbi moves it into the past"
    with scenarios {
  in_office(() => {
    remember_only([Relative("Aaron", "12 Shevat 5775", doubt: "The plaque differs.")])
    change("mourners.csv", "katz,aaron,father,Ann\n", "")
    restore_record("listed-name")  // He's on the list for January 16.
    expect output_of("run shul --today 2027-01-12 --allow-future") == """
      2027-01-12: 0 new letters, 0 with a correction
      outbox/sabbath-2027-01-16.txt: 0 yahrzeits
      outbox/rabbi.txt: 1 question

      """

    change("deceased.csv", "differs.,", "differs.,12 Tevet 5775")
    pages = previewed("2027-01-13")
    expect pages.size == 2
    expect pages[0] == late_list("January 16", "12 Tevet  evening of Monday, December 21, 2026")
  })
}

type Route = direct | by_rabbi | without_mourners

test "wherever an announced or listed yahrzeit is moved, and by whom, it's kept that year" (
  move: Move,
) {
  route = each(Route.all)
  id = if route is :without_mourners { "golda" } else { "abraham" }
  right = day("2027-01-12") + Day(move)
  date = date_on(right)
  cells = if route is :without_mourners { "6 Shevat,,,," } else { "4 Shevat 5755,,,," }
  answer = if route is :by_rabbi { ",,,Unsure,{date.month_day}" } else { "{date.month_day},,,," }

  var record = started()
  if route is :by_rabbi {
    _ = run_on(edit record, "2027-01-08", [simple_30th, (cells, ",,,Unsure,")])
  }

  for today in ["2027-01-08", "2027-07-01"] {
    _ = run_on(edit record, today, [simple_30th, (cells, answer)])
  }

  expect record.readings.flat_map(names_in).count(name => name == "{id} {right}") == 1
  if route is not :without_mourners {
    expect record.mailings.flat_map(notices_in).has("levy {id} {right}")
  }
}

test "wherever and whenever an announced or withheld yahrzeit is moved, it's read as soon as it's due" (
  move: Move,
  was_withheld: Bool,
  cohens: Cohens,
  doubted_after: Gap?,
  gap: Gap,
) {
  (wrong, right) = (day("2027-01-20"), day("2027-01-20") + Day(move))
  var today = day("2027-01-08")
  var record = Record(today)
  _ = record.run(
    miriam_office(kept_on(wrong), if was_withheld { :marked_no } else { :notified }),
    today,
  )
  if doubted_after is some(days) {
    today += Day(days / 2)
    _ = reopen_and_run(edit record, miriam_office(Evidence { doubt: "Unsure" }, cohens), today)
  }

  today += Day(gap / 2)
  current = miriam_office(kept_on(right), cohens)
  _ = reopen_and_run(edit record, current, today)
  sabbath = max(right.sabbath_on_or_before(), today.next_sabbath())
  for later in [sabbath - 1, sabbath + 6] { _ = reopen_and_run(edit record, current, later) }
  expect readings_of(record, "miriam") == [(sabbath, right)]
}

type Days = Int where 0 <= it <= 3

test "however long the rabbi takes, a listed name that a doubt took off is read with his answer" (
  move: Move,
  cohens: Cohens,
  doubted_after: Days,
  gaps: [Gap; 4],
) {
  // With a day's notice, she's listed for January 16 before anything is announced or withheld.
  (wrong, right) = (day("2027-01-20"), day("2027-01-20") + Day(move))
  var current = miriam_office(kept_on(wrong), cohens), today = day("2027-01-11")
  current.synagogue.notice_days = 1
  var record = Record(today)
  _ = record.run(current, today)

  current.deceased["miriam"].evidence.doubt = "Unsure"
  for days in [doubted_after, gaps[0], gaps[1], gaps[2]] {
    today += Day(days)
    _ = reopen_and_run(edit record, current, today)
  }

  current.deceased["miriam"].evidence.ruling = kept_on(right).hebrew_date
  today += Day(gaps[3])
  sabbath = max(right.sabbath_on_or_before(), today.next_sabbath())
  for later in [today, sabbath - 1, sabbath + 6] { _ = reopen_and_run(edit record, current, later) }

  // Later years are caught up too, if he took that long.
  expect readings_of(record, "miriam").filter(read => read.1 < right + 300) == [(sabbath, right)]

  // The letters look back no further for it.
  for sent in record.mailings {
    for told in announced(sent) { expect told.observance.day >= day("2027-01-11") }
  }
}

test "a family that keeps both Adars is told of its corrected day in Adar I, and it's read"
    with scenarios {
  in_office(() => {
    remember_only([Relative("Aaron", "7 Adar 5775")])
    record_custom("katz,,both,,")
    restore_record("notice-in-adar")  // This is for 25 Adar I.
    [letter, list, _] = previewed("2027-02-26") else panic("there's one letter")
    expect letter.ends_with("""
      YAHRZEIT NOTICE: CORRECTION

      Dear Ann Katz,

      Please set aside our earlier notice of the yahrzeit of Aaron Katz, which
      said that it begins
          on the evening of Wednesday, March 3, 2027

      The yahrzeit of Aaron Katz, father of Ann, began at sunset
          on the evening of Saturday, February 13, 2027
      and ended at nightfall on Sunday, February 14, 2027 (7 Adar I 5787). We
      are sorry that this notice comes late.

      The yahrzeit of Aaron Katz, father of Ann, begins at sunset
          on the evening of Monday, March 15, 2027
      and ends at nightfall on Tuesday, March 16, 2027 (7 Adar II 5787). It is
      customary to light a memorial candle before it begins.

      May the memory of those you love be a blessing.

      Beth El

      """)
    expect list == late_list("February 27", "7 Adar I  evening of Saturday, February 13, 2027")
  })
}

test "a day in Adar II that has passed is set aside when a later one is announced" with scenarios {
  in_office(() => {
    remember_only([Relative("Aaron", "2 Adar 5783")])
    record_custom("katz,,both,,")
    for today in ["02-19", "03-12"] {
      _ = output_of("run shul --today 2027-{today} --allow-future")
    }

    change("deceased.csv", "2 Adar", "22 Adar")
    expect output_of("run shul --today 2027-03-19 --allow-future").contains("1 with a correction")
    letter = contents("outbox/letters-0002.txt")
    expect letter.contains("that it begins\n    on the evening of Wednesday, March 10, 2027")
    expect letter.contains("(22 Adar II 5787)")
  })
}

type AdarDay = Int where 1 <= it <= 29

type DaysToEndOfAdar = Int where 0 <= it <= 59

test "however a date in both Adars is corrected, each yahrzeit that's unread stays in its own Adar" (
  wrong: AdarDay,
  right: AdarDay,
  gap: DaysToEndOfAdar,
) {
  (cohens, is_ruled) = (each(Cohens.notified, :marked_no, :taken_out), each(false, true))

  // A closure has both yahrzeits listed, and announced or withheld if she has mourners.
  died = Evidence { hebrew_date: hebrew_date("{wrong} Adar 5783") }
  var current = miriam_office(died, cohens, [("adar_2", "both")]), today = day("2027-02-01")
  var record = Record(today)
  _ = record.run(current, today, today + 70)

  for days in [gap, 7] {
    today += Day(days)
    _ = record.run(current, today)
  }

  if is_ruled {
    current.deceased["miriam"].evidence.doubt = "Unsure"
    _ = reopen_and_run(edit record, current, today)
  }

  current.deceased["miriam"].evidence.ruling = hebrew_date("{right} Adar 5783")
  for later in [today, day("2027-05-01")] { _ = reopen_and_run(edit record, current, later) }

  weeks_read = readings_of(record, "miriam").map(read => read.1.sabbath_on_or_before())
  told = record.mailings.flat_map(notices_in)
  for first_day in [day("2027-02-08"), day("2027-03-10")] {
    (was, now) = (first_day + Day(wrong - 1), first_day + Day(right - 1))
    if was.sabbath_on_or_before() > today { expect weeks_read.has(now.sabbath_on_or_before()) }
    if cohens is :notified and was >= today { expect told.has("cohen miriam {now}") }
  }
}
