import ./customs
import ./deaths { Evidence }
import ./letters { Letter }
import ./model { Files, Model, Visit }
import ./office_files
import ./runs {
  DaysClosed, Gap, Move, names_in, notices_in, readings_of, reopen_and_run, reopened, ruled, run_on,
  started,
}
import ./samples {
  Cohens, date_on, day, example_office, hebrew_date, kept_on, miriam_office, simple_30th,
}

test "a ruling that comes after the day still brings a notice and a reading" {
  var record = started()
  for today in ["2027-01-15", "2027-01-25", "2027-02-01"] { _ = run_on(edit record, today) }
  outcome = run_on(edit record, "2027-02-02", ruled)
  expect notices_in(outcome.mailing) == ["levy samuel 2027-01-23"]
  expect names_in(outcome.readings[0]) == ["samuel 2027-01-23"]
  expect run_on(edit record, "2027-02-03", ruled).readings[0] == outcome.readings[0]
  expect names_in(run_on(edit record, "2027-02-08", ruled).readings[0]) == ["esther 2027-02-14"]
}

test "a ruling with no year doesn't make a yahrzeit of the day of the death" {
  died: (Str, Str) = ("2019-01-17,after,,", "2027-01-10,unknown,,")
  answered: (Str, Str) = ("2019-01-17,after,,", "2027-01-10,unknown,,2 Shevat")
  var record = Record(day("2027-01-10"))
  _ = run_on(edit record, "2027-01-11", [died])
  outcome = run_on(edit record, "2027-01-12", [answered])
  expect notices_in(outcome.mailing).is_empty()
  expect not outcome.readings[0].entries.any(entry => entry.deceased == "miriam")
  expect notices_in(run_on(edit record, "2028-01-10", [answered]).mailing)
    .has("cohen miriam 2028-01-30")
}

test "a yahrzeit that's corrected into the past is still read" {
  var record = started()
  expect names_in(run_on(edit record, "2027-01-11", [("2019-01-17", "2018-12-17")]).readings[0])
    == ["miriam 2026-12-20"]
}

test "a yahrzeit that the rabbi corrects into the past is still told and read" {
  var record = started()
  _ = run_on(edit record, "2027-01-11", [("after,,", "after,Ruth isn't sure,")])
  outcome = run_on(edit record, "2027-01-13", [("after,,", "after,Ruth isn't sure,25 Tevet 5779")])
  expect notices_in(outcome.mailing) == ["cohen miriam 2027-01-04"]
  expect names_in(outcome.readings[0]) == ["miriam 2027-01-04"]
}

test "a listed name that's corrected into the past is read, though it has no mourners" {
  var record = started()
  expect names_in(run_on(edit record, "2027-01-08", [("6 Shevat", "20 Tevet")]).readings[0])
    == ["golda 2026-12-30", "abraham 2027-01-12"]
}

test "a missed name that's pulled from the list by a doubt comes back with the answer" {
  var record = started()
  doubted = [("after,,", "after,Ruth isn't sure,")]
  expect names_in(run_on(edit record, "2027-01-25").readings[0]) == ["miriam 2027-01-20"]
  expect names_in(run_on(edit record, "2027-01-26", doubted).readings[0]).is_empty()
  expect names_in(run_on(edit record, "2027-02-01").readings[0]) == ["miriam 2027-01-20"]
}

// The example's yahrzeits from January 2027 to April 2028, worked out by hand from months.csv.
const expected: List<(Str, Str)> = [
  ("abraham 2027-01-12", "cohen levy"),
  ("golda 2027-01-14", ""),
  ("miriam 2027-01-20", "cohen"),
  ("samuel 2027-01-23", "levy"),
  ("esther 2027-02-14", "toledano"),
  ("esther 2027-03-16", "levy toledano"),
  ("isaac 2027-11-30", "levy"),
  ("abraham 2028-02-01", "cohen levy"),
  ("golda 2028-02-03", ""),
  ("miriam 2028-02-09", "cohen"),
  ("samuel 2028-02-12", "levy"),
  ("esther 2028-03-05", "levy toledano"),
]

type Turn = Int where 0 <= it <= 10

test "whenever the office runs it, and whenever the rabbi rules, each yahrzeit is told and read once" (
  gaps: List<Gap>,
  ruling_turn: Turn,
) {
  last_day = day("2028-04-01")
  var record = started()
  for turn, gap in gaps {
    today = min(record.last_run() + Day(gap), last_day)
    _ = record.run(if turn < ruling_turn { example_office() } else { example_office(ruled) }, today)
  }

  _ = record.run(example_office(ruled), last_day)
  notices =
    expected.flat_map(((yahrzeit, households)) => households.words().map(id => "{id} {yahrzeit}"))
  expect record.mailings.flat_map(notices_in).sorted() == notices.sorted()
  expect record.readings.flat_map(names_in).sorted() == expected.map(row => Text(row.0)).sorted()
}

test "however often the office closes, and whoever comes in, each yahrzeit is on time, once" (
  closures: [(DaysClosed, DaysClosed?); 8],
) {
  current = example_office(ruled)
  last_day = day("2028-04-01")
  var today = day("2027-01-08")
  var record = Record(today), turn = 0
  while today <= last_day {
    (days, visit) = closures.get(turn) else (90, none)
    through = min(today + Day(days), last_day)
    _ = record.run(current, today, through)
    if visit is some(after) { _ = record.run(current, min(today + Day(after), through)) }
    today = through + 1
    turn += 1
  }

  notices =
    expected.flat_map(((yahrzeit, households)) => households.words().map(id => "{id} {yahrzeit}"))
  expect record.mailings.flat_map(notices_in).sorted() == notices.sorted()
  expect record.readings.flat_map(names_in).sorted() == expected.map(row => Text(row.0)).sorted()
  for sent in record.mailings[1..] {
    expect unread.announced(sent).all(told => told.observance.day - 1 >= sent.date + 21)
  }

  for week, list in record.readings {
    expect list.sabbath == day("2027-01-09") + Day(7 * week)
    expect list.entries.all(entry => list.sabbath <= entry.observance.day < list.sabbath + 7)
  }
}

type Route = direct | by_rabbi | without_mourners

test "wherever an announced or listed yahrzeit is moved, and by whom, it's kept that year" (
  move: Move,
) {
  route = each(Route.all)
  id = if route is :without_mourners { "golda" } else { "abraham" }
  right = day("2027-01-12") + Day(move)
  date = date_on(right)
  cells = if route is :without_mourners { "6 Shevat,,,," } else { "4 Shevat 5755,,,," }
  answer = if route is :by_rabbi { ",,,Unsure,{date.month_day}" } else { "{date.month_day},,,," }

  var record = started()
  if route is :by_rabbi {
    _ = run_on(edit record, "2027-01-08", [simple_30th, (cells, ",,,Unsure,")])
  }

  for today in ["2027-01-08", "2027-07-01"] {
    _ = run_on(edit record, today, [simple_30th, (cells, answer)])
  }

  expect record.readings.flat_map(names_in).count(name => name == "{id} {right}") == 1
  if route is not :without_mourners {
    expect record.mailings.flat_map(notices_in).has("levy {id} {right}")
  }
}

test "wherever and whenever an announced or withheld yahrzeit is moved, it's read as soon as it's due" (
  move: Move,
  was_withheld: Bool,
  cohens: Cohens,
  doubted_after: Gap?,
  gap: Gap,
) {
  (wrong, right) = (day("2027-01-20"), day("2027-01-20") + Day(move))
  var today = day("2027-01-08")
  var record = Record(today)
  _ = record.run(
    miriam_office(kept_on(wrong), if was_withheld { :marked_no } else { :notified }),
    today,
  )
  if doubted_after is some(days) {
    today += Day(days / 2)
    _ = reopen_and_run(edit record, miriam_office(Evidence { doubt: "Unsure" }, cohens), today)
  }

  today += Day(gap / 2)
  current = miriam_office(kept_on(right), cohens)
  _ = reopen_and_run(edit record, current, today)
  sabbath = max(right.sabbath_on_or_before(), today.next_sabbath())
  for later in [sabbath - 1, sabbath + 6] { _ = reopen_and_run(edit record, current, later) }
  expect readings_of(record, "miriam") == [(sabbath, right)]
}

type Days = Int where 0 <= it <= 3

test "however long the rabbi takes, a listed name that a doubt took off is read with his answer" (
  move: Move,
  cohens: Cohens,
  doubted_after: Days,
  gaps: [Gap; 4],
) {
  // With a day's notice, she's listed for January 16 before anything is announced or withheld.
  (wrong, right) = (day("2027-01-20"), day("2027-01-20") + Day(move))
  var current = miriam_office(kept_on(wrong), cohens), today = day("2027-01-11")
  current.synagogue.notice_days = 1
  var record = Record(today)
  _ = record.run(current, today)

  current.deceased["miriam"].evidence.doubt = "Unsure"
  for days in [doubted_after, gaps[0], gaps[1], gaps[2]] {
    today += Day(days)
    _ = reopen_and_run(edit record, current, today)
  }

  current.deceased["miriam"].evidence.ruling = kept_on(right).hebrew_date
  today += Day(gaps[3])
  sabbath = max(right.sabbath_on_or_before(), today.next_sabbath())
  for later in [today, sabbath - 1, sabbath + 6] { _ = reopen_and_run(edit record, current, later) }

  // Later years are caught up too, if he took that long.
  expect readings_of(record, "miriam").filter(read => read.1 < right + 300) == [(sabbath, right)]

  // The letters look back no further for it.
  for sent in record.mailings {
    for told in unread.announced(sent) { expect told.observance.day >= day("2027-01-11") }
  }
}

test "a yahrzeit whose row is taken out is read if that comes back within half a year" {
  (last_run_without, count) = each(("2027-07-31", 1), ("2027-08-01", 0))
  var record = started(), without = miriam_office(Evidence {}, :untied)
  _ = without.deceased.swap_remove("miriam")
  _ = record.run(without, day(last_run_without))
  _ = record.run(miriam_office(kept_on(day("2027-01-04")), :notified), day("2027-08-09"))
  expect readings_of(record, "miriam").size == count
}

test "a yahrzeit that a family's custom moves into the past is read, whoever keeps its old day" {
  var record = Record(day("2027-02-26"))
  adar_2: (Str, Str) = ("toledano,,both", "toledano,,adar_2")
  stopped = each(true, false)
  for (today, edits) in [("2027-02-26", adar_2), ("2027-03-19", (adar_2.0, "toledano,,adar_1"))] {
    var current = example_office([edits])
    current.households["toledano"].wants_notices = not stopped
    _ = reopen_and_run(edit record, current, day(today))
  }

  sabbath = day("2027-03-20")
  expect readings_of(record, "esther")
    == [(sabbath, day("2027-02-14")), (sabbath, day("2027-03-16"))]
}

type AdarDay = Int where 1 <= it <= 29
type DaysToEndOfAdar = Int where 0 <= it <= 59

test "however a date in both Adars is corrected, each yahrzeit that's unread stays in its own Adar" (
  wrong: AdarDay,
  right: AdarDay,
  gap: DaysToEndOfAdar,
) {
  (cohens, is_ruled) = (each(Cohens.notified, :marked_no, :taken_out), each(false, true))

  // A closure has both yahrzeits listed, and announced or withheld if she has mourners.
  died = Evidence { hebrew_date: hebrew_date("{wrong} Adar 5783") }
  var current = miriam_office(died, cohens, [("adar_2", "both")]), today = day("2027-02-01")
  var record = Record(today)
  _ = record.run(current, today, today + 70)

  for days in [gap, 7] {
    today += Day(days)
    _ = record.run(current, today)
  }

  if is_ruled {
    current.deceased["miriam"].evidence.doubt = "Unsure"
    _ = reopen_and_run(edit record, current, today)
  }

  current.deceased["miriam"].evidence.ruling = hebrew_date("{right} Adar 5783")
  for later in [today, day("2027-05-01")] { _ = reopen_and_run(edit record, current, later) }

  weeks_read = readings_of(record, "miriam").map(read => read.1.sabbath_on_or_before())
  told = record.mailings.flat_map(notices_in)
  for first_day in [day("2027-02-08"), day("2027-03-10")] {
    (was, now) = (first_day + Day(wrong - 1), first_day + Day(right - 1))
    if was.sabbath_on_or_before() > today { expect weeks_read.has(now.sabbath_on_or_before()) }
    if cohens is :notified and was >= today { expect told.has("cohen miriam {now}") }
  }
}

// The Levys' custom for Isaac may need a year that the table doesn't have. The Cohens' never does.
type Happening =
  | ask_or_answer_levy
  | mark_cohen
  | mark_levy
  | tie_or_untie_cohen
  | change_cohen_custom
  | doubt
  | rule(Ruling)

table Ruling  | date: Str {
  cheshvan_30 | "30 Cheshvan 5750"
  kislev_30   | "30 Kislev 5750"
  cheshvan_1  | "1 Cheshvan 5750"
  elul_20     | "20 Elul 5750"
}

table Wait  | days: Int {
  same_day  | 0
  week      | 7
  fortnight | 14
  year      | 350
}

fn switch_custom(edit household: office.Household, other: customs.Missing30th) {
  now = household.custom?.missing_30th
  household.custom = customs.FamilyCustom {
    missing_30th: if now == other { :next_month } else { other },
  }
}

fn Happening.apply_to(self, edit current: Office) {
  edit evidence = current.deceased["isaac"].evidence
  match self {
    :ask_or_answer_levy => switch_custom(edit current.households["levy"], :by_first_year)
    :change_cohen_custom => switch_custom(edit current.households["cohen"], :day_29)
    :mark_cohen | :mark_levy => {
      edit household = current.households[if self is :mark_cohen { "cohen" } else { "levy" }]
      household.wants_notices = not household.wants_notices
    }
    :tie_or_untie_cohen => {
      edit ties = current.households["cohen"].remembers
      if ties.swap_remove("isaac") is none { ties["isaac"] = office.Tie {} }
    }
    :doubt => evidence = Evidence { doubt: "Unsure" }
    :rule(ruling) => evidence.ruling = hebrew_date(ruling.date)
  }
}

fn isaac_office() -> Office {
  example_office([
    ("30 Cheshvan 5780", "30 Cheshvan 5750"),
    ("levy,isaac,,next_month,", "levy,,,next_month,\ncohen,,,next_month,"),
  ])
}

test "whatever happens, one family's question never brings another family a notice" (
  visits: [(Happening, Happening?, Wait); 8],
) {
  var current = isaac_office(), today = day("2027-11-10")
  var asked = Record(today), never_asked = Record(today)
  for (first, second, wait) in visits {
    first.apply_to(edit current)
    if second is some(happening) { happening.apply_to(edit current) }
    _ = reopen_and_run(edit asked, current, today)
    var certain = copy current
    certain.households["levy"].custom = customs.FamilyCustom { missing_30th: :next_month }
    _ = never_asked.run(certain, today)

    owed = never_asked.mailings.flat_map(notices_in)
    for notice in asked.mailings.flat_map(notices_in) {
      expect not notice.starts_with("cohen") or owed.has(notice)
    }

    today += Day(wait.days)
  }
}

// Each visit comes after its happenings.
fn last_outcome(visits: [(Str, List<Happening>)]) -> Outcome {
  var current = isaac_office(), record = Record(day(visits[0].0)), outcomes = List<Outcome>()
  for (today, happenings) in visits {
    for happening in happenings { happening.apply_to(edit current) }
    outcomes.push(reopen_and_run(edit record, current, day(today)))
  }

  outcomes[outcomes.size - 1]
}

fn told_of_isaac(visits: [(Str, List<Happening>)]) -> List<Text> {
  notices_in(last_outcome(visits).mailing).filter(notice => notice.contains("isaac"))
}

test "each household is caught up from when the date, or its own custom, went to the rabbi" {
  told = told_of_isaac([
    ("2027-01-08", [:ask_or_answer_levy]),
    ("2028-01-07", []),
    ("2028-06-02", [:doubt]),
    ("2029-01-05", [:tie_or_untie_cohen, :rule(:cheshvan_1)]),
  ])
  expect told == ["cohen isaac 2028-10-21", "levy isaac 2027-11-01", "levy isaac 2028-10-21"]
}

test "while one family's question is open, the lists alone follow another's withheld notice" {
  // The Cohens' yahrzeit on November 30 is withheld, and read, before the date is changed.
  visits: List<(Str, List<Happening>)> = [
    ("2027-11-12", [:ask_or_answer_levy, :tie_or_untie_cohen, :mark_cohen]),
    ("2027-11-26", []),
    ("2027-12-03", each([], [:doubt])),
    ("2027-12-10", [:mark_cohen, :rule(:elul_20)]),
  ]
  expect told_of_isaac(visits).is_empty()
  expect names_in(last_outcome(visits).readings[0]) == ["isaac 2027-09-22"]
}

test "the answer to one family's question is followed into the past for that family alone" {
  // The Levys' notice is withdrawn or withheld, and the date itself may go to the rabbi later.
  marked: List<Happening> = each([], [:mark_levy])
  doubted: List<Happening> = each([], [:doubt])
  told = told_of_isaac([
    ("2027-11-12", marked),
    ("2027-11-26", [:ask_or_answer_levy]),
    ("2027-12-03", doubted),
    ("2027-12-10", marked + [:tie_or_untie_cohen, :rule(:elul_20)]),
  ])
  expect told == ["levy isaac 2027-09-22"]
}

// In the model's words.
fn Outcome.lines(self) -> List<Text> {
  var lines = @questions.map(question => "ask {question.deceased}")
  lines += @changed_sabbaths.map(sabbath => "print again {sabbath}")
  for list in @readings {
    lines.push("list {list.sabbath}")
    for entry in list.entries {
      lines.push("read {list.sabbath} {entry.deceased} {entry.observance.day} {entry.name}")
    }
  }

  for letter in @mailing.letters {
    for section in letter.sections {
      alone = Letter { ..letter, sections: [section] }
      if alone.lines("", @mailing.date).any(line => line.contains("no longer show")) {
        lines.push("no longer show {letter.household} {section.deceased}")
      }

      for (verb, notices) in [
        ("tell", section.news.notices),
        ("withdraw", section.news.withdrawn),
      ] {
        for notice in notices {
          who = "{notice.particulars.deceased_name} {notice.particulars.address[1]}"
          lines.push("{verb} {letter.household} {section.deceased} {notice.observance.day} {who}")
        }
      }
    }
  }

  lines.sorted()
}

// At one of a season's visits, the office says that it will be closed for this many more days.
data Plan { turn: Turn, days: DaysClosed }

type Absence = Int where 0 <= it <= 800

test "however the office edits its files between runs, each run does what the model does" (
  seasons: [([Visit; 12], [Plan?; 3], Absence); 3],
  starts_in_cheshvan: Bool,
) {
  var today = day(if starts_in_cheshvan { "2026-10-20" } else { "2027-01-20" })
  var record = Record(today), files = Files(), expected_of = Model(today)
  if starts_in_cheshvan { files.apply(:redate(:aaron, :cheshvan_30)) }
  for (visits, plans, absence) in seasons {
    for turn, visit in visits {
      if visit.first is some(change) { files.apply(change) }
      if visit.second is some(change) { files.apply(change) }
      today += Day(visit.pause.days)
      planned = plans.filter_map(plan => plan).first_where(plan => plan.turn == turn)
      closed_through = planned.map(plan => today + Day(plan.days))
      outcome = record.run(office_files.parse(name => files.text_of(name)), today, closed_through)
      expect outcome.lines() == expected_of.run(files, today, closed_through)
      record.mark_filed()
      record = reopened(record)
    }

    today += Day(absence)
  }
}
