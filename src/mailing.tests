import ./backlog { Backlog }
import ./samples { day, example_office }

// Adds a mailing to `sent`, and describes it: + is a notice, - a withdrawal and = a confirmation.
fn mail(edit sent: List<Mailing>, today: Str, edits: [(Str, Str)] = []) -> List<Text> {
  backlog = LetterBacklog { dates: Backlog { since: sent.last()?.date else day(today) } }
  office = example_office(edits)
  mailing = LetterRun { office, backlog, today: day(today), horizon: day(today) }.prepare(sent)
  sent.push(mailing)
  mailing.letters.map(letter => "{letter.household}: {letter.sections.map(outline).join(", ")}")
}

fn outline(section: Section) -> Text {
  var text = "{section.deceased}"
  for notice in section.news.withdrawn { text += " -{notice.observance.day}" }
  for notice in section.news.notices { text += " +{notice.observance.day}" }
  for observance in section.confirmed { text += " ={observance.day}" }
  if section.is_with_rabbi { text += " (rabbi)" }
  text
}

test "a household gets one letter, in order of date, however many mourners it has" {
  var sent = List<Mailing>()
  edits = [("4 Shevat", "20 Shevat")]
  expect mail(edit sent, "2027-01-08", edits)
    == ["cohen: miriam +2027-01-20, abraham +2027-01-28", "levy: abraham +2027-01-28"]
  expect mail(edit sent, "2027-01-11", edits).is_empty()
}

test "a notice is due when its evening is 21 days away" {
  var sent = List<Mailing>()
  expect mail(edit sent, "2026-12-20").is_empty()
  expect mail(edit sent, "2026-12-21")
    == ["cohen: abraham +2027-01-12", "levy: abraham +2027-01-12"]
}

test "two families keep one yahrzeit by their own customs" {
  var sent = List<Mailing>()
  expect mail(edit sent, "2027-02-01") == ["toledano: esther +2027-02-14"]
  expect mail(edit sent, "2027-03-01")
    == ["levy: esther +2027-03-16", "toledano: esther +2027-03-16"]
  expect mail(edit sent, "2027-03-02", [("both", "adar_1")])
    == ["toledano: esther -2027-03-16 =2027-02-14"]
}

test "a correction can cross the new year, and be corrected back" {
  var sent = List<Mailing>()
  before = [("2019-01-17,after", "2020-09-18,before")]
  after = [("2019-01-17,after", "2020-09-18,after")]
  expect mail(edit sent, "2027-09-20", before) == ["cohen: miriam +2027-10-01"]
  expect mail(edit sent, "2027-09-21", after) == ["cohen: miriam -2027-10-01 +2027-10-02"]
  expect mail(edit sent, "2027-09-22", before) == ["cohen: miriam -2027-10-02 +2027-10-01"]
  expect mail(edit sent, "2027-09-23", before).is_empty()
}

test "a notice is withdrawn if its date falls into doubt, or it went to the wrong family" {
  var sent = List<Mailing>()
  _ = mail(edit sent, "2027-01-08")
  edits = [("after,,", "after,Ruth isn't sure,"), ("levy,abraham,father,Sarah", "")]
  expect mail(edit sent, "2027-01-10", edits)
    == ["cohen: miriam -2027-01-20 (rabbi)", "levy: abraham -2027-01-12"]
}

test "a notice to the wrong family is withdrawn up to its own day, and no later" {
  (today, letters) = each(("2027-01-12", "levy: abraham -2027-01-12"), ("2027-01-13", ""))
  var sent = List<Mailing>()
  _ = mail(edit sent, "2027-01-08")
  expect mail(edit sent, today, [("levy,abraham,father,Sarah", "")]).join("; ") == letters
}

test "a date that was announced in time isn't apologized for when it's repeated" {
  var sent = List<Mailing>()
  for today in ["2027-02-01", "2027-03-01"] { _ = mail(edit sent, today) }
  _ = mail(edit sent, "2027-03-02", [("both", "adar_1")])
  expect sent[2].text().contains("February 13, 2027") and not sent[2].text().contains("sorry")
}

type DaysAgo = Int where 0 <= it <= 800
type LastYear = Int where 5787 <= it <= 5788

test "a withdrawal gives a new date or the true reason, wherever the date and the table end up" (
  ago: DaysAgo,
  last_year: LastYear,
) {
  (is_mourned, is_doubted) = (each(true, false), each(true, false))
  var sent = List<Mailing>()
  _ = mail(edit sent, "2027-08-25", [("2019-01-17,after", "2020-09-01,before")])

  months = samples.months_of(5780, last_year)
  cells = "{day("2027-08-26") - Day(ago)},before,{if is_doubted { "Unsure" } else { "" }}"
  var edits: List<(Str, Str)> = [
    (samples.months, months),
    ("2019-01-17,after,", cells),
    samples.simple_30th,
  ]
  if not is_mourned { edits.push(("cohen,miriam,mother,Ruth", "")) }
  if mail(edit sent, "2027-08-27", edits).is_empty() { return }  // It's the same yahrzeit.

  text = sent[1].text().words().list().join(" ")
  expect text.contains("no longer show") == not is_mourned
  expect text.contains("The rabbi is looking") == (is_mourned and is_doubted)
  expect text.contains("The date has changed. We will write again before the next yahrzeit.")
    == (is_mourned and not is_doubted and not text.contains("at sunset"))
}
