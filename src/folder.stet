// The office's folder: its own files, the program's record, and the outbox.
import io
import json
import ./civil { Day }
import ./closure { Closure }
import ./mailing { Mailing }
import ./office { Office }
import ./office_files
import ./questions
import ./readings { Reading }
import ./record { Outcome, Record }
import ./sheets { Mistake }

const record_file = "record.json"
pub const questions_file = "rabbi.txt"

pub fn letters_file(number: Int) -> Text { "letters-{number.zero_pad(4)}.txt" }

pub fn reading_file(sabbath: Day) -> Text { "sabbath-{sabbath}.txt" }

// A file that's left over from a run that didn't finish may already have been mailed.
pub data LettersFile { name: Text, is_left_over: Bool }

pub data Report { outcome: Outcome, letter_files: List<LettersFile> }

// Each run passes a mailing, or a change to a list, to `announce` until that has succeeded once and
// been recorded.
pub fn run(folder: Path, today: Day, closed_through: Day?, announce: fn(Report) fails io.Error) {
  claim before load_record(_) { io.lock returned _ }

  // No list counts as made until it's in the outbox.
  claim before save_record(_, kept) {
    every list in kept.readings {
      (any load_record(_) returned some(loaded) { loaded.readings.has(list) })
        or any save_reading(_, written, _) returned _ { written == list }
    }
  }

  // No letter reaches the outbox until it's on record, so a later run can't make it a second time.
  claim before save_letters(_, number, letters) {
    last save_record(_, kept) returned _ and kept.mailings.get(number - 1) == letters
  }

  // No mailing counts as filed until it's in the outbox.
  claim before Record.mark_filed(kept) {
    every index in kept.filed_count..kept.mailings.size {
      any save_letters(_, number, _) returned _ { number == index + 1 }
    }
  }

  _lock = io.lock("{folder}/")
  office = load_office(folder)
  var record = load_record(folder) else Record(today)
  (closure_on_file, mailings_on_file) = (record.closure, record.mailings.size)
  outcome = record.run(office, today, closed_through)

  // The record is saved in stages, so that the next run can finish this one wherever it's stopped.
  make_outbox(folder, today)
  if record.closure != closure_on_file { record_closure(folder, record.closure, today) }
  write_lists_and_questions(folder, outcome, office, today, record.closure)

  // A list can safely be made twice, so it's written before it's recorded. Letters can't, so they
  // are recorded first, and the next run writes any that this one doesn't.
  save_record(folder, record)
  letter_files = write_unfiled_letters(folder, record, mailings_on_file)

  announce(Report { outcome, letter_files })
  record_as_filed(folder, edit record)
}

// A blank record comes first, so an outbox that has none beside it always means that it was lost.
fn make_outbox(folder: Path, today: Day) {
  if not io.exists("{folder}/{record_file}") { save_record(folder, Record(today)) }
  io.make_folders("{folder}/outbox")
}

// Adds just this to the record that's on file. If the run is stopped, the next has to know which of
// a closure's lists it may have written.
fn record_closure(folder: Path, closure: Closure, today: Day) {
  var on_file = load_record(folder) else Record(today)
  on_file.note_closure(closure)
  save_record(folder, on_file)
}

fn write_lists_and_questions(
  folder: Path,
  outcome: Outcome,
  office: Office,
  today: Day,
  closure: Closure,
) {
  for list in outcome.readings { save_reading(folder, list, office.synagogue.name) }
  sheet = questions.sheet(outcome.questions, office, today, closure.last_day_on(today))
  save_in_outbox(folder, questions_file, sheet)
}

// Any among the first `mailings_on_file` is left over from an earlier run.
fn write_unfiled_letters(folder: Path, record: Record, mailings_on_file: Int) -> List<LettersFile> {
  var files = List<LettersFile>()
  for index in record.filed_count..record.mailings.size {
    number = index + 1
    save_letters(folder, number, record.mailings[index])
    files.push(LettersFile { name: letters_file(number), is_left_over: number <= mailings_on_file })
  }

  files
}

fn record_as_filed(folder: Path, edit record: Record) {
  if record.is_filed() { return }
  record.mark_filed()
  save_record(folder, record)
}

pub fn load_office(folder: Path) -> Office {
  office_files.parse(name => io.read_text("{folder}/{name}"))
}

// Returns none before the first run. A lost or outdated record is refused, since going on from it
// would write to families again.
pub fn load_record(folder: Path) -> Record? {
  outbox = io.list_names("{folder}/outbox") catch io.Error { reason: :missing, .. } { [] }
  contents = io.read("{folder}/{record_file}") catch io.Error { reason: :missing, .. } {
    if outbox.is_empty() { return none }
    fail bad_record("it's missing, but the outbox shows earlier runs")
  }

  saved = json.decode_saved<Record>(contents) catch e { fail bad_record("it's damaged ({e})") }
  for name in outbox {
    if mailing_number("{name}") is some(number) and number > saved.mailings.size {
      fail bad_record("it's older than outbox/{name}")
    }
  }

  saved
}

fn mailing_number(file: Str) -> Int? {
  (try (try file.strip_prefix("letters-")).strip_suffix(".txt")).to_int()
}

fn bad_record(problem: Str) -> Mistake {
  Mistake { file: record_file, message: "{problem}. Restore the latest copy" }
}

fn save_record(folder: Path, saved: Record) {
  io.save("{folder}/{record_file}", json.encode(saved))
}

fn save_reading(folder: Path, reading: Reading, synagogue: Str) {
  claim if succeeds { io.save returned _ }

  save_in_outbox(folder, reading_file(reading.sabbath), reading.text(synagogue))
}

fn save_letters(folder: Path, number: Int, letters: Mailing) {
  save_in_outbox(folder, letters_file(number), letters.text())
}

fn save_in_outbox(folder: Path, name: Str, text: Str) { io.save("{folder}/outbox/{name}", text) }
