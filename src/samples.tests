// Helpers that the tests share.
import ./civil { Day }
import ./deaths { Evidence }
import ./hebrew { HebrewDate }
import ./office { Office }
import ./office_files

// The years 5770 to 5800.
pub const months: Str = embed "../example/months.csv"
pub const synagogue: Str = embed "../example/synagogue.json"
const deceased: Str = embed "../example/deceased.csv"
const households: Str = embed "../example/households.csv"
const mourners: Str = embed "../example/mourners.csv"
const customs: Str = embed "../example/customs.csv"

// Each is a record.json for the Katzes. All but every-field.json are from earlier versions.
const saved_records = embed "../test/records/"

pub fn saved_record(name: Str) -> [u8] {
  found = saved_records.first_where(file => file.0 == "{name}.json")
    else panic("a test names a record that isn't there")
  found.1
}

// The example's months.csv, with only the years from `first` to `last`.
pub fn months_of(first: Int, last: Int) -> Text {
  months.lines().filter(line => first <= (line[..4].to_int() else first) <= last).join("\n")
}

pub fn day(text: Str) -> Day { Day.read(text) else panic("a test has a bad civil date") }

pub fn hebrew_date(text: Str) -> HebrewDate {
  HebrewDate.read(text) else panic("a test has a bad Hebrew date")
}

pub const example_files: List<(Str, Str)> = [
  ("months.csv", months),
  ("synagogue.json", synagogue),
  ("deceased.csv", deceased),
  ("households.csv", households),
  ("mourners.csv", mourners),
  ("customs.csv", customs),
]

// The example office, after replacing the first text of each pair with the second in its files.
pub fn example_office(edits: [(Str, Str)] = []) -> Office {
  office_files.parse(name => {
    file = example_files.first_where(each_file => each_file.0 == name)
      else panic("the example has every file")
    var text = Text(file.1)
    for (before, after) in edits { text = text.replace(before, after) }
    text
  })
}

// An edit for a test whose date of death may fall on 30 Cheshvan or 30 Kislev. The example's rule
// needs the year after the death, so it would take that date to the rabbi if months.csv lacked it.
pub const simple_30th: (Str, Str) = ("by_first_year", "day_29")

// The day of a death, counted from January 1, 2011. It's always in the table, and in the past.
pub type DaysAfter2011 = Int where 0 <= it <= 5000

pub fn date_on(civil_day: Day) -> HebrewDate {
  example_office().calendar.date_of(civil_day) else panic("the table has that day")
}

// A date with no year, whose yahrzeit falls on this day.
pub fn kept_on(right: Day) -> Evidence {
  Evidence { hebrew_date: HebrewDate { ..date_on(right), year: none } }
}

pub type Cohens = notified | marked_no | untied | taken_out

// The example, with this evidence in the row for Miriam, whom only the Cohens mourn.
pub fn miriam_office(
  evidence: Evidence,
  cohens: Cohens = :notified,
  edits: [(Str, Str)] = [],
) -> Office {
  cells: List<Text> = [
    cell(evidence.hebrew_date),
    cell(evidence.civil_date),
    evidence.sunset.name,
    cell(evidence.doubt),
    cell(evidence.ruling),
  ]
  row = cells.join(",")
  own_edits: List<(Str, Str)> = [simple_30th, (",2019-01-17,after,,", row)]
  var current = example_office(own_edits + edits)
  match cohens {
    :notified => {}
    :marked_no => current.households["cohen"].wants_notices = false
    :untied => _ = current.households["cohen"].remembers.swap_remove("miriam")
    :taken_out => _ = current.households.swap_remove("cohen")
  }

  current
}

fn cell<T: Shown>(value: T?) -> Text {
  if value is some(shown) { "{shown}" } else { "" }
}
