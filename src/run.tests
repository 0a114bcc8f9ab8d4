// Over any series of runs, each yahrzeit is told and read once, and as the model says.
import ./letters { Letter }
import ./model { Files, Model, Visit }
import ./office_files
import ./samples { day, example_office }
import ./series { DaysClosed, Gap, names_in, notices_in, reopened, ruled, started }

// The example's yahrzeits from January 2027 to April 2028, worked out by hand from months.csv.
const expected: List<(Str, Str)> = [
  ("abraham 2027-01-12", "cohen levy"),
  ("golda 2027-01-14", ""),
  ("miriam 2027-01-20", "cohen"),
  ("samuel 2027-01-23", "levy"),
  ("esther 2027-02-14", "toledano"),
  ("esther 2027-03-16", "levy toledano"),
  ("isaac 2027-11-30", "levy"),
  ("abraham 2028-02-01", "cohen levy"),
  ("golda 2028-02-03", ""),
  ("miriam 2028-02-09", "cohen"),
  ("samuel 2028-02-12", "levy"),
  ("esther 2028-03-05", "levy toledano"),
]

type Turn = Int where 0 <= it <= 10

test "whenever the office runs it, and whenever the rabbi rules, each yahrzeit is told and read once" (
  gaps: List<Gap>,
  ruling_turn: Turn,
) {
  last_day = day("2028-04-01")
  var record = started()
  for turn, gap in gaps {
    today = min(record.last_run() + Day(gap), last_day)
    _ = record.run(if turn < ruling_turn { example_office() } else { example_office(ruled) }, today)
  }

  _ = record.run(example_office(ruled), last_day)
  notices =
    expected.flat_map(((yahrzeit, households)) => households.words().map(id => "{id} {yahrzeit}"))
  expect record.mailings.flat_map(notices_in).sorted() == notices.sorted()
  expect record.readings.flat_map(names_in).sorted() == expected.map(row => Text(row.0)).sorted()
}

test "however often the office closes, and whoever comes in, each yahrzeit is on time, once" (
  closures: [(DaysClosed, DaysClosed?); 8],
) {
  current = example_office(ruled)
  last_day = day("2028-04-01")
  var today = day("2027-01-08")
  var record = Record(today), turn = 0
  while today <= last_day {
    (days, visit) = closures.get(turn) else (90, none)
    through = min(today + Day(days), last_day)
    _ = record.run(current, today, through)
    if visit is some(after) { _ = record.run(current, min(today + Day(after), through)) }
    today = through + 1
    turn += 1
  }

  notices =
    expected.flat_map(((yahrzeit, households)) => households.words().map(id => "{id} {yahrzeit}"))
  expect record.mailings.flat_map(notices_in).sorted() == notices.sorted()
  expect record.readings.flat_map(names_in).sorted() == expected.map(row => Text(row.0)).sorted()
  for sent in record.mailings[1..] {
    expect unread.announced(sent).all(told => told.observance.day - 1 >= sent.date + 21)
  }

  for week, list in record.readings {
    expect list.sabbath == day("2027-01-09") + Day(7 * week)
    expect list.entries.all(entry => list.sabbath <= entry.observance.day < list.sabbath + 7)
  }
}

// In the model's words.
fn Outcome.lines(self) -> List<Text> {
  var lines = @questions.map(question => "ask {question.deceased}")
  lines += @changed_sabbaths.map(sabbath => "print again {sabbath}")
  for list in @readings {
    lines.push("list {list.sabbath}")
    for entry in list.entries {
      lines.push("read {list.sabbath} {entry.deceased} {entry.observance.day} {entry.name}")
    }
  }

  for letter in @mailing.letters {
    for section in letter.sections {
      alone = Letter { ..letter, sections: [section] }
      if alone.lines("", @mailing.date).any(line => line.contains("no longer show")) {
        lines.push("no longer show {letter.household} {section.deceased}")
      }

      for (verb, notices) in [
        ("tell", section.news.notices),
        ("withdraw", section.news.withdrawn),
      ] {
        for notice in notices {
          who = "{notice.particulars.deceased_name} {notice.particulars.address[1]}"
          lines.push("{verb} {letter.household} {section.deceased} {notice.observance.day} {who}")
        }
      }
    }
  }

  lines.sorted()
}

// At one of a season's visits, the office says that it will be closed for this many more days.
data Plan { turn: Turn, days: DaysClosed }

type Absence = Int where 0 <= it <= 800

test "however the office edits its files between runs, each run does what the model does" (
  seasons: [([Visit; 12], [Plan?; 3], Absence); 3],
  starts_in_cheshvan: Bool,
) {
  var today = day(if starts_in_cheshvan { "2026-10-20" } else { "2027-01-20" })
  var record = Record(today), files = Files(), expected_of = Model(today)
  if starts_in_cheshvan { files.apply(:redate(:aaron, :cheshvan_30)) }
  for (visits, plans, absence) in seasons {
    for turn, visit in visits {
      if visit.first is some(change) { files.apply(change) }
      if visit.second is some(change) { files.apply(change) }
      today += Day(visit.pause.days)
      planned = plans.filter_map(plan => plan).first_where(plan => plan.turn == turn)
      closed_through = planned.map(plan => today + Day(plan.days))
      outcome = record.run(office_files.parse(name => files.text_of(name)), today, closed_through)
      expect outcome.lines() == expected_of.run(files, today, closed_through)
      record.mark_filed()
      record = reopened(record)
    }

    today += Day(absence)
  }
}
