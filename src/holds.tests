// A date that was in the future, or whose year has been dropped, stays with the rabbi.
import server/scenarios { write_file }
import ./commands { Relative, change, output_of, previewed, remember_only }
import ./main { in_office }
import ./questions
import ./record { Record }
import ./samples { Cohens, DaysAfter2011, date_on, day, hebrew_date, kept_on, miriam_office }
import ./series { Gap, names_in, notices_in, reopened }

// None of these answers the rabbi's question.
type Meddling = nothing | doubt | other_sunset | new_name | row_removed

// Makes a run with this evidence for Miriam, and returns her entry on the rabbi's sheet.
fn ask_about_miriam(
  edit record: Record,
  today: Day,
  evidence: Evidence,
  meddling: Meddling = :nothing,
  months: Str = samples.months,
) -> Text? {
  cohens: Cohens = if meddling is :row_removed { :untied } else { :notified }
  var current = miriam_office(evidence, cohens, [(samples.months, months)])
  match meddling {
    :nothing => {}
    :doubt => current.deceased["miriam"].evidence.doubt = "Unsure"
    :other_sunset => current.deceased["miriam"].evidence.sunset = :unknown
    :new_name => current.deceased["miriam"].name = "Miryam Adler"
    :row_removed => _ = current.deceased.swap_remove("miriam")
  }

  asked = record.run(current, today).questions.filter(question => question.deceased == "miriam")
  record = reopened(record)
  Text(try questions.sheet(asked, current, today).cut_text("(miriam)\n").1)
}

fn months_from(first: Int) -> Text { samples.months_of(first, 5790) }

test "a date that hadn't come stays with the rabbi, and is caught up once it's mended"
    with scenarios {
  in_office(() => {
    remember_only([
      Relative("Aaron", "12 Shevat 5787"),
      Relative("Boaz", civil_date: "2027-01-18", sunset: "before"),
    ])
    for (today, sabbath) in [("2027-01-08", "2027-01-09"), ("2027-01-22", "2027-01-23")] {
      expect output_of("run shul --today {today} --allow-future") == """
        {today}: 0 new letters, 0 with a correction
        outbox/sabbath-{sabbath}.txt: 0 yahrzeits
        outbox/rabbi.txt: 2 questions

        """
    }

    change("deceased.csv", "5787", "5778")
    [letter, list, sheet] = previewed("2027-01-25") else panic("there's one letter")
    expect letter == """
      Beth El
      Monday, January 25, 2027

      Ann Katz
      5 Elm Street

      YAHRZEIT NOTICE

      Dear Ann Katz,

      The yahrzeit of Aaron Katz, father of Ann, began at sunset
          on the evening of Tuesday, January 19, 2027
      and ended at nightfall on Wednesday, January 20, 2027 (12 Shevat 5787).
      We are sorry that this notice comes late.

      May the memory of those you love be a blessing.

      Beth El

      """
    expect list.ends_with(
      "not yet read:\n\nAaron Katz  12 Shevat  evening of Tuesday, January 19, 2027\n"
    )
    expect sheet.ends_with("""
      deceased.csv.

      Boaz Katz (boaz)
      The date of death was on record before it had come.
        Civil date: Monday, January 18, 2027 (sunset: before)
        Hebrew date: 10 Shevat 5787
        Could begin: the evening of Sunday, January 17, 2027
        Family: Ann Katz

      """)
  })
}

// How a date of death is entered.
type Form = hebrew | civil | both | ruling | ruling_with_no_year

fn Form.evidence(self, died: Day) -> Evidence {
  date = date_on(died)
  match self {
    :hebrew => Evidence { hebrew_date: date, sunset: :before }
    :civil => Evidence { civil_date: died, sunset: :before }
    :both => Evidence { hebrew_date: date, civil_date: died, sunset: :before }
    :ruling => Evidence { ruling: date, sunset: :before }
    :ruling_with_no_year => Evidence {
      civil_date: died,
      sunset: :before,
      ruling: kept_on(died).hebrew_date,
    }
  }
}

type Ahead = Int where 1 <= it <= 400

test "a date that hadn't come stays with the rabbi until it's changed, whatever else happens" (
  form: Form,
  ahead: Ahead,
  visits: [(Gap, Meddling); 4],
) {
  // A Hebrew day begins on the evening before, and so it has come a day sooner.
  first_run = day("2027-01-08")
  died = first_run + Day(ahead + Int(form is not :civil | :both))
  evidence = form.evidence(died)
  var record = Record(first_run)
  first = ask_about_miriam(edit record, first_run, evidence) else ""
  expect first.starts_with("The date of death on record hasn't come yet.\n")

  for (gap, meddling) in visits {
    today = record.last_run() + Day(gap)
    entry = ask_about_miriam(edit record, today, evidence, meddling)
    expect (entry is none) == (meddling is :row_removed)
  }

  later = max(record.last_run(), died + 400)
  entry = ask_about_miriam(edit record, later, evidence) else ""
  expect entry.starts_with("The date of death was on record before it had come.\n")
  if visits.all(visit => visit.1 is not :row_removed) {
    expect entry.lines()[1..] == first.lines()[1..]
  }

  expect not record.mailings.flat_map(notices_in).any(notice => notice.contains("miriam"))
  expect not record.readings.flat_map(names_in).any(name => name.contains("miriam"))

  // Another date is judged afresh, even if it too was in the future at the first run.
  expect ask_about_miriam(edit record, later, form.evidence(died + 1)) is none
  expect ask_about_miriam(edit record, later, evidence) is none
}

test "a question stays as it was when the year that raised it is dropped" with scenarios {
  in_office(() => {
    remember_only([
      Relative("Aaron", "11 Shevat 5772", civil_date: "2012-02-04", sunset: "after"),
      Relative("Boaz", "30 Cheshvan 5773"),
    ])
    change("synagogue.json", "by_first_year", "day_29")
    expect output_of("run shul") == """
      2027-01-08: 0 new letters, 0 with a correction
      outbox/sabbath-2027-01-09.txt: 0 yahrzeits
      outbox/rabbi.txt: 2 questions

      """

    write_file("shul/months.csv", samples.months_of(5786, 5790))
    pages = previewed("2027-01-15")
    expect pages.size == 2
    expect pages[0].ends_with("January 16, 2027\n\nNo yahrzeits fall in this week.\n")
    expect pages[1].ends_with("""
      deceased.csv.

      Aaron Katz (aaron)
      The Hebrew and civil dates on record disagree.
        Civil date: Saturday, February 4, 2012 (sunset: after)
        Hebrew date: 12 Shevat 5772 or 11 Shevat 5772
        Could begin: the evening of Monday, January 18, 2027
        Family: Ann Katz

      Boaz Katz (boaz)
      That Hebrew year had no such date.
        Hebrew date: 30 Cheshvan 5773
        Could begin: the evening of Monday, November 29, 2027
        Family: Ann Katz

      """)
  })
}

// How a row of deceased.csv may be at odds with the table. Some of these turn out to be sound.
type Flaw = two_dates | two_dates_no_year | lone_civil_date | thirtieth | ruled_thirtieth

type Slip = Int where -3 <= it <= 3

type FirstYear = Int where 5770 <= it <= 5787

fn Flaw.evidence(self, died: Day, slip: Slip, sunset: deaths.Sunset) -> Evidence {
  date = date_on(died)
  thirtieth = hebrew_date("30 {if slip < 0 { "Kislev" } else { "Cheshvan" }} {date.year else 0}")
  match self {
    :two_dates => Evidence { hebrew_date: date, civil_date: died + Day(slip), sunset }
    :two_dates_no_year => Evidence { ..kept_on(died), civil_date: died + Day(slip), sunset }
    :lone_civil_date => Evidence { civil_date: died, sunset }
    :thirtieth => Evidence { hebrew_date: thirtieth }
    :ruled_thirtieth => Evidence { ruling: thirtieth }
  }
}

test "whichever years are dropped, a question stays as it was until its dates are changed" (
  flaw: Flaw,
  days: DaysAfter2011,
  slip: Slip,
  sunset: deaths.Sunset,
  visits: [(FirstYear, Meddling); 3],
) {
  today = day("2027-01-08")
  evidence = flaw.evidence(day("2011-01-01") + Day(days), slip, sunset)
  var record = Record(today)
  asked = ask_about_miriam(edit record, today, evidence, months: months_from(5770)) else return

  for (first, drawn) in visits {
    // Another sunset may answer one of these questions, so that's among the changes below.
    meddling = if drawn is :other_sunset { Meddling.nothing } else { drawn }
    entry = ask_about_miriam(edit record, today, evidence, meddling, months_from(first))
    expect (entry is none) == (meddling is :row_removed)
    expect ask_about_miriam(edit record, today, evidence, months: months_from(first)) == asked
  }

  months = months_from(5787)
  expect ask_about_miriam(edit record, today, evidence, :doubt, months) is not none
  expect ask_about_miriam(edit record, today, evidence, months: months) == asked

  // After a change to any of the four cells, it's judged as if it were new.
  for changed in [
    Evidence { ..evidence, hebrew_date: hebrew_date("3 Av 5771") },
    Evidence { ..evidence, civil_date: day("2010-07-14") },
    Evidence { ..evidence, sunset: :before },
    Evidence { ..evidence, ruling: hebrew_date("3 Av 5771") },
  ] {
    if changed == evidence { continue }
    var later = copy record, fresh = Record(today)
    expect ask_about_miriam(edit later, today, changed, months: months)
      == ask_about_miriam(edit fresh, today, changed, months: months)
  }
}

test "a question is judged afresh when its year comes back" {
  today = day("2027-01-08")
  evidence = Evidence { hebrew_date: hebrew_date("30 Cheshvan 5773") }
  var record = Record(today)
  for first in [5770, 5786, 5773] {
    expect ask_about_miriam(edit record, today, evidence, months: months_from(first)) is not none
  }

  for first in [5773, 5786] {
    // In this table 5773 begins two days sooner, and has that date.
    longer = months_from(first)
      .replace("2012-09-17", "2012-09-15")
      .replace("2012-10-17", "2012-10-15")
      .replace("2012-11-15", "2012-11-14")
    expect ask_about_miriam(edit record, today, evidence, months: longer) is none
  }
}

test "a question that's behind the office's note outlasts its year, and the note" {
  today = day("2027-01-08")
  evidence = Evidence {
    hebrew_date: hebrew_date("11 Shevat 5772"),
    civil_date: day("2012-02-04"),
    sunset: :after,
  }

  var record = Record(today)
  noted = ask_about_miriam(edit record, today, evidence, :doubt, months_from(5770)) else ""
  expect noted.starts_with("The office asks: Unsure")
  expect ask_about_miriam(edit record, today, evidence, :doubt, months_from(5786)) == noted
  expect ask_about_miriam(edit record, today, evidence, months: months_from(5786))
    == noted.replace("The office asks: Unsure", "The Hebrew and civil dates on record disagree.")
}

test "a question outlasts a year at either end of the table, or just after its civil date" {
  today = day("2027-01-08")
  new_year = hebrew_date("1 Tishrei")
  (evidence, first, last) = each(
    (Evidence { hebrew_date: hebrew_date("30 Cheshvan 5789") }, 5770, 5788),
    (
      Evidence { hebrew_date: hebrew_date("3 Adar II 5790"), ruling: hebrew_date("7 Adar") },
      5770,
      5788,
    ),
    (
      Evidence { hebrew_date: new_year, civil_date: day("2009-09-18"), sunset: :before },
      5771,
      5800,
    ),
  )
  var record = Record(today)
  asked = ask_about_miriam(edit record, today, evidence)
  expect asked is not none
  expect ask_about_miriam(edit record, today, evidence, months: samples.months_of(first, last))
    == asked
}
