// Helpers for the tests that make a series of runs on one Record, with no files.
import json
import ./civil { Day }
import ./mailing { Mailing }
import ./office { Office }
import ./readings { Reading }
import ./record { Outcome, Record }
import ./samples { day, example_office }

pub type Gap = Int where 0 <= it <= 120  // The days between two runs.
pub type DaysClosed = Int where 0 <= it <= 90
pub type Move = Int where -170 <= it <= 170  // The days by which a correction moves a yahrzeit.

// The edit to the example by which the rabbi answers its one question, about Samuel.
pub const ruled = [("unknown,,", "unknown,,15 Shevat 5781")]

// Makes a run for the example office, with these edits to its files.
pub fn run_on(edit record: Record, today: Str, edits: [(Str, Str)] = []) -> Outcome {
  record.run(example_office(edits), day(today))
}

// The record after the example's first run.
pub fn started() -> Record {
  var record = Record(day("2027-01-08"))
  _ = run_on(edit record, "2027-01-08")
  record
}

// The record as it's read back from its file.
pub fn reopened(record: Record) -> Record { json.decode_saved<Record>(json.encode(record)) }

pub fn reopen_and_run(edit record: Record, current: Office, today: Day) -> Outcome {
  record = reopened(record)
  record.run(current, today)
}

pub fn notices_in(sent: Mailing) -> List<Text> {
  sent.letters.flat_map(letter => letter.sections.flat_map(section => {
    section.news.notices.map(
      notice => "{letter.household} {section.deceased} {notice.observance.day}"
    )
  }))
}

pub fn names_in(reading: Reading) -> List<Text> {
  reading.entries.map(entry => "{entry.deceased} {entry.observance.day}")
}

// The Sabbaths on which a person is read, each with the day that it's read for.
pub fn readings_of(record: Record, id: Str) -> List<(Day, Day)> {
  record.readings.flat_map(list => {
    list.entries
      .filter(entry => Str(entry.deceased) == id)
      .map(entry => (list.sabbath, entry.observance.day))
  })
}
