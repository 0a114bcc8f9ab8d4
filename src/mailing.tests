import server/scenarios { run_command, write_file }
import ./backlog { Backlog }
import ./commands {
  Relative, change, contents, mark_notices, output_of, previewed, refused, remember_only,
  restore_record,
}
import ./main { in_office }
import ./samples { day, example_office }

// Adds a mailing to `sent`, and describes it: + is a notice, - a withdrawal and = a confirmation.
fn mail(edit sent: List<Mailing>, today: Str, edits: [(Str, Str)] = []) -> List<Text> {
  backlog = LetterBacklog { dates: Backlog { since: sent.last()?.date else day(today) } }
  office = example_office(edits)
  mailing = LetterRun { office, backlog, today: day(today), horizon: day(today) }.prepare(sent)
  sent.push(mailing)
  mailing.letters.map(letter => "{letter.household}: {letter.sections.map(outline).join(", ")}")
}

fn outline(section: Section) -> Text {
  var text = "{section.deceased}"
  for notice in section.news.withdrawn { text += " -{notice.observance.day}" }
  for notice in section.news.notices { text += " +{notice.observance.day}" }
  for observance in section.confirmed { text += " ={observance.day}" }
  if section.is_with_rabbi { text += " (rabbi)" }
  text
}

test "a household gets one letter, in order of date, however many mourners it has" {
  var sent = List<Mailing>()
  edits = [("4 Shevat", "20 Shevat")]
  expect mail(edit sent, "2027-01-08", edits)
    == ["cohen: miriam +2027-01-20, abraham +2027-01-28", "levy: abraham +2027-01-28"]
  expect mail(edit sent, "2027-01-11", edits).is_empty()
}

test "a notice is due when its evening is 21 days away" {
  var sent = List<Mailing>()
  expect mail(edit sent, "2026-12-20").is_empty()
  expect mail(edit sent, "2026-12-21")
    == ["cohen: abraham +2027-01-12", "levy: abraham +2027-01-12"]
}

test "two families keep one yahrzeit by their own customs" {
  var sent = List<Mailing>()
  expect mail(edit sent, "2027-02-01") == ["toledano: esther +2027-02-14"]
  expect mail(edit sent, "2027-03-01")
    == ["levy: esther +2027-03-16", "toledano: esther +2027-03-16"]
  expect mail(edit sent, "2027-03-02", [("both", "adar_1")])
    == ["toledano: esther -2027-03-16 =2027-02-14"]
}

test "a correction can cross the new year, and be corrected back" {
  var sent = List<Mailing>()
  before = [("2019-01-17,after", "2020-09-18,before")]
  after = [("2019-01-17,after", "2020-09-18,after")]
  expect mail(edit sent, "2027-09-20", before) == ["cohen: miriam +2027-10-01"]
  expect mail(edit sent, "2027-09-21", after) == ["cohen: miriam -2027-10-01 +2027-10-02"]
  expect mail(edit sent, "2027-09-22", before) == ["cohen: miriam -2027-10-02 +2027-10-01"]
  expect mail(edit sent, "2027-09-23", before).is_empty()
}

test "a notice is withdrawn if its date falls into doubt, or it went to the wrong family" {
  var sent = List<Mailing>()
  _ = mail(edit sent, "2027-01-08")
  edits = [("after,,", "after,Ruth isn't sure,"), ("levy,abraham,father,Sarah", "")]
  expect mail(edit sent, "2027-01-10", edits)
    == ["cohen: miriam -2027-01-20 (rabbi)", "levy: abraham -2027-01-12"]
}

test "a notice to the wrong family is withdrawn up to its own day, and no later" {
  (today, letters) = each(("2027-01-12", "levy: abraham -2027-01-12"), ("2027-01-13", ""))
  var sent = List<Mailing>()
  _ = mail(edit sent, "2027-01-08")
  expect mail(edit sent, today, [("levy,abraham,father,Sarah", "")]).join("; ") == letters
}

test "a date that was announced in time isn't apologized for when it's repeated" {
  var sent = List<Mailing>()
  for today in ["2027-02-01", "2027-03-01"] { _ = mail(edit sent, today) }
  _ = mail(edit sent, "2027-03-02", [("both", "adar_1")])
  expect sent[2].text().contains("February 13, 2027") and not sent[2].text().contains("sorry")
}

type DaysAgo = Int where 0 <= it <= 800
type LastYear = Int where 5787 <= it <= 5788

test "a withdrawal gives a new date or the true reason, wherever the date and the table end up" (
  ago: DaysAgo,
  last_year: LastYear,
) {
  (is_mourned, is_doubted) = (each(true, false), each(true, false))
  var sent = List<Mailing>()
  _ = mail(edit sent, "2027-08-25", [("2019-01-17,after", "2020-09-01,before")])

  months = samples.months_of(5780, last_year)
  cells = "{day("2027-08-26") - Day(ago)},before,{if is_doubted { "Unsure" } else { "" }}"
  var edits: List<(Str, Str)> = [
    (samples.months, months),
    ("2019-01-17,after,", cells),
    samples.simple_30th,
  ]
  if not is_mourned { edits.push(("cohen,miriam,mother,Ruth", "")) }
  if mail(edit sent, "2027-08-27", edits).is_empty() { return }  // It's the same yahrzeit.

  text = sent[1].text().words().list().join(" ")
  expect text.contains("no longer show") == not is_mourned
  expect text.contains("The rabbi is looking") == (is_mourned and is_doubted)
  expect text.contains("The date has changed. We will write again before the next yahrzeit.")
    == (is_mourned and not is_doubted and not text.contains("at sunset"))
}

test "a new address or a mended name brings a correction" with scenarios {
  in_office(() => {
    _ = output_of("run shul")
    change("households.csv", "40 Lake", "44 Lake")
    expect output_of("run shul").contains("1 new letter, 1 with a correction")
    expect contents("outbox/letters-0002.txt").contains("44 Lake Avenue")
    change("deceased.csv", "Abraham", "Avraham")
    expect output_of("run shul").contains("2 new letters, 2 with a correction")
  })
}

test "one run can correct one household's address, and withdraw another's notice" with scenarios {
  in_office(() => {
    remember_only([Relative("Aaron", "4 Shevat 5775")])
    change("mourners.csv", "Ann\n", "Ann\nroth,aaron,father,Ann\n")
    mark_notices("")
    expect output_of("run shul --today 2026-12-28") == """
      2026-12-28: 2 new letters, 0 with a correction
      outbox/letters-0001.txt: print and mail
      outbox/sabbath-2027-01-02.txt: 0 yahrzeits
      outbox/rabbi.txt: 0 questions

      """

    change("households.csv", "5 Elm Street", "7 Birch Road")
    change("mourners.csv", "roth,aaron,father,Ann\n", "")
    expect output_of("run shul --today 2027-01-04") == """
      2027-01-04: 2 new letters, 2 with a correction
      outbox/letters-0002.txt: print and mail
      outbox/sabbath-2027-01-09.txt: 1 yahrzeit
      outbox/rabbi.txt: 0 questions

      """
    expect output_of("reprint shul 2") == """
      Beth El
      Monday, January 4, 2027

      Ann Katz
      7 Birch Road

      YAHRZEIT NOTICE: CORRECTION

      Dear Ann Katz,

      This corrects a name or an address in our earlier notice for 4 Shevat
      5787. The date has not changed.

      The yahrzeit of Aaron Katz, father of Ann, begins at sunset
          on the evening of Monday, January 11, 2027
      and ends at nightfall on Tuesday, January 12, 2027 (4 Shevat 5787). It
      is customary to light a memorial candle before it begins.

      May the memory of those you love be a blessing.

      Beth El
      \u{c}Beth El
      Monday, January 4, 2027

      Ann Roth
      9 Oak Lane

      YAHRZEIT NOTICE: CORRECTION

      Dear Ann Roth,

      Please set aside our earlier notice of the yahrzeit of Aaron Katz, which
      said that it begins
          on the evening of Monday, January 11, 2027

      Our records no longer show this observance for your household. Please
      call the office if they should.

      May the memory of those you love be a blessing.

      Beth El

      """
    expect output_of("history shul") == """
      Mailing  Sent        Household  Kind        In memory of  Evening     Hebrew date
      1        2026-12-28  katz       notice      Aaron Katz    2027-01-11  4 Shevat 5787
      1        2026-12-28  roth       notice      Aaron Katz    2027-01-11  4 Shevat 5787
      2        2027-01-04  katz       withdrawal  Aaron Katz    2027-01-11  4 Shevat 5787
      2        2027-01-04  katz       correction  Aaron Katz    2027-01-11  4 Shevat 5787
      2        2027-01-04  roth       withdrawal  Aaron Katz    2027-01-11  4 Shevat 5787

      """
    expect run_command("run shul --today 2027-01-03")
      == refused("the last run was on 2027-01-04, and this one can't be earlier")
  })
}

test "a date that's corrected past the end of months.csv is said to have changed" with scenarios {
  in_office(() => {
    remember_only([Relative("Aaron", "3 Tishrei 5775")])
    write_file("shul/months.csv", samples.months_of(5785, 5787))
    restore_record("notice-in-elul")  // This is for 20 Elul 5787.
    letter = previewed("2027-08-27")[0]
    expect letter == """
      Beth El
      Friday, August 27, 2027

      Ann Katz
      5 Elm Street

      YAHRZEIT NOTICE: CORRECTION

      Dear Ann Katz,

      Please set aside our earlier notice of the yahrzeit of Aaron Katz, which
      said that it begins
          on the evening of Tuesday, September 21, 2027

      The date has changed. We will write again before the next yahrzeit.

      May the memory of those you love be a blessing.

      Beth El

      """
    _ = output_of("run shul --today 2027-08-27 --allow-future")
    expect output_of("reprint shul 2") == letter

    write_file("shul/months.csv", samples.months)
    expect output_of("run shul --today 2027-09-02 --allow-future").contains("0 new letters")
    expect output_of("run shul --today 2027-09-03 --allow-future").contains("1 new letter, 0 with")
    expect contents("outbox/letters-0003.txt").contains("evening of Sunday, October 3, 2027")
  })
}
