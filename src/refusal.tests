import server/scenarios { read_file, run_command, write_file }
import ./commands { Relative, change, output_of, refused, remember_only }
import ./main { in_office }
import ./samples { day, example_office }
import ./series { names_in, ruled, run_on, started }

test "a run that's refused writes nothing" with scenarios {
  in_office(() => {
    expect run_command("run shul --today 2028-01-08")
      == refused("that date hasn't come yet. To record its letters as sent, add --allow-future")
    expect run_command("run shul --today 2001-01-08")
      == refused("months.csv has to reach back to 2001-01-08")
    expect run_command("run shul --today tomorrow").exit_code == 2
    change("mourners.csv", "miriam", "mirian")
    expect run_command("run shul") == refused("mourners.csv: line 4: mirian isn't in deceased.csv")
    expect read_file("shul/record.json") is none and read_file("shul/outbox/rabbi.txt") is none
  })
}

test "a run can't be dated tomorrow, or before the last, or beyond the table" with scenarios {
  in_office(() => {
    _ = output_of("run shul")
    expect run_command("run shul --today 2027-01-09")
      == refused("that date hasn't come yet. To record its letters as sent, add --allow-future")
    expect run_command("run shul --today 2027-01-07")
      == refused("the last run was on 2027-01-08, and this one can't be earlier")
    expect run_command("run shul --today 2040-09-01 --allow-future")
      == refused("months.csv ends on 2040-09-07, and this run looks further ahead. Add more years")
  })
}

test "a run can't go back in time, or beyond the table" {
  var record = started()
  expect run_on(edit record, "2027-01-07") fails Refusal.before_last_run(_)
  expect run_on(edit record, "2040-08-17") fails Refusal.table_ends_too_soon(_)
  expect run_on(edit record, "2027-01-08", [
    (": 21", ": {Int.max_value()}"),
  ]) fails Refusal.table_ends_too_soon(_)
  expect record == started()
  _ = run_on(edit record, "2040-08-16")

  var early = Record(day("2009-09-18"))
  expect run_on(edit early, "2009-09-18") fails Refusal.table_begins_after(_)
}

test "the table has to cover the whole week of the list, however short the notice" {
  short_notice = (": 21", ": 1")

  // The example's table ends on a Friday, which is the last day of a list's week.
  var record = Record(day("2040-08-31"))
  _ = run_on(edit record, "2040-08-31", [short_notice])
  expect run_on(edit record, "2040-09-01", [short_notice]) fails Refusal.table_ends_too_soon(_)

  // This one ends on Wednesday, September 20, 2028.
  months = samples.months_of(5770, 5788)
  edits = [short_notice, (samples.months, months[..])]
  record = Record(day("2028-09-08"))
  _ = run_on(edit record, "2028-09-08", edits)
  expect run_on(edit record, "2028-09-09", edits) fails Refusal.table_ends_too_soon(_)
}

test "the table can't drop a year while the coming list has a missed name from it" {
  in_elul: List<(Str, Str)> = [ruled[0], ("6 Shevat", "20 Elul")]
  months = samples.months_of(5788, 5800)
  shortened = in_elul + [(samples.months, months[..])]
  var record = Record(day("2027-09-01"))
  _ = run_on(edit record, "2027-09-01", in_elul)
  expect names_in(run_on(edit record, "2027-10-04", in_elul).readings[0]) == ["golda 2027-09-22"]
  expect run_on(edit record, "2027-10-05", shortened) fails Refusal.table_begins_after(_)

  // Once that list has been read, the year isn't needed.
  expect names_in(run_on(edit record, "2027-10-09", shortened).readings[0]).is_empty()
}

test "a closure may end from today to 90 days later" with scenarios {
  in_office(() => {
    command = each("run", "preview")
    for date in ["2027-01-07", "2027-04-09", "0001-01-01", "9999-12-31"] {
      expect run_command("{command} shul --closed-through {date}")
        == refused("--closed-through has to be from today to 90 days later")
    }

    expect run_command("{command} shul --closed-through 2027-02-30").exit_code == 2
    expect read_file("shul/record.json") is none and read_file("shul/outbox/rabbi.txt") is none
    for date in ["2027-01-08", "2027-04-08"] {
      _ = output_of("{command} shul --closed-through {date}")
    }
  })
}

test "a closure is refused if months.csv ends in its last list's week" with scenarios {
  in_office(() => {
    remember_only([Relative("Aaron", "14 Elul 5775")])
    change("synagogue.json", `"notice_days": 30`, `"notice_days": 3`)
    write_file("shul/months.csv", samples.months_of(5785, 5785))
    expect run_command("run shul --today 2025-09-01 --closed-through 2025-09-13")
      == refused("months.csv ends on 2025-09-22, and this run looks further ahead. Add more years")
  })
}

test "the table has to cover a closure's notice period, and the week after it" {
  // The example's table ends on Friday, September 7, 2040.
  (notice, last) = each((": 21", "2040-08-16"), (": 1", "2040-08-31"))
  current = example_office([(": 21", notice)])
  today = day("2040-08-01")
  var record = Record(today)
  expect record.run(current, today, day(last) + 1) fails Refusal.table_ends_too_soon(_)
  expect record == Record(today)
  _ = record.run(current, today, day(last))
  expect run_on(edit record, "2040-08-02", [(": 21", ": 22")]) fails Refusal.table_ends_too_soon(_)
}
