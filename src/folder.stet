// The office's folder: its own files, the program's record, and the outbox.
import io
import json
import ./civil { Day }
import ./mailing { Mailing }
import ./office { Office }
import ./office_files
import ./questions
import ./readings { Reading }
import ./record { Outcome, Record }
import ./sheets { Mistake }

const record_file = "record.json"
pub const questions_file = "rabbi.txt"

pub fn letters_file(number: Int) -> Text { "letters-{number.zero_pad(4)}.txt" }

pub fn reading_file(sabbath: Day) -> Text { "sabbath-{sabbath}.txt" }

// A file that's left over from a run that didn't finish may already have been mailed.
pub data LettersFile { name: Text, is_left_over: Bool }

pub data Report { outcome: Outcome, letter_files: List<LettersFile> }

// Each run passes a mailing, or a change to a list, to `announce` until that has succeeded once and
// been recorded.
pub fn run(folder: Path, today: Day, closed_through: Day?, announce: fn(Report) fails io.Error) {
  claim before load_record(_) { io.lock returned _ }

  // No list counts as made until it's in the outbox.
  claim before save_record(_, kept) {
    every list in kept.readings {
      (any load_record(_) returned some(loaded) { loaded.readings.has(list) })
        or any save_reading(_, written, _) returned _ { written == list }
    }
  }

  // No letter reaches the outbox until it's on record, so a later run can't make it a second time.
  claim before save_letters(_, number, letters) {
    last save_record(_, kept) returned _ and kept.mailings.get(number - 1) == letters
  }

  // No mailing counts as filed until it's in the outbox.
  claim before Record.mark_filed(kept) {
    every index in kept.filed_count..kept.mailings.size {
      any save_letters(_, number, _) returned _ { number == index + 1 }
    }
  }

  _lock = io.lock("{folder}/")
  current = load_office(folder)
  var saved = load_record(folder) else Record(today)
  earlier_count = saved.mailings.size
  earlier_closure = saved.closure
  outcome = saved.run(current, today, closed_through)

  // With this, an outbox that has no record beside it always means that the record was lost.
  if not io.exists("{folder}/{record_file}") { save_record(folder, Record(today)) }
  io.make_folders("{folder}/outbox")

  // If this run is stopped, the next has to know which of a closure's lists it may have written.
  if saved.closure != earlier_closure {
    var earlier = load_record(folder) else Record(today)
    earlier.note_closure(saved.closure)
    save_record(folder, earlier)
  }

  // A list can safely be made twice, so it's written before it's recorded. Letters can't, so they
  // are recorded first, and the next run writes any that this one doesn't.
  for list in outcome.readings { save_reading(folder, list, current.synagogue.name) }
  save_in_outbox(
    folder,
    questions_file,
    questions.sheet(outcome.questions, current, today, saved.closure.last_day_on(today)),
  )
  save_record(folder, saved)

  var letter_files = List<LettersFile>()
  for index in saved.filed_count..saved.mailings.size {
    save_letters(folder, index + 1, saved.mailings[index])
    letter_files.push(LettersFile {
      name: letters_file(index + 1),
      is_left_over: index < earlier_count,
    })
  }

  announce(Report { outcome, letter_files })
  if not saved.is_filed() {
    saved.mark_filed()
    save_record(folder, saved)
  }
}

pub fn load_office(folder: Path) -> Office {
  office_files.parse(name => io.read_text("{folder}/{name}"))
}

// Returns none before the first run. A lost or outdated record is refused, since going on from it
// would write to families again.
pub fn load_record(folder: Path) -> Record? {
  outbox = io.list_names("{folder}/outbox") catch io.Error { reason: :missing, .. } { [] }
  contents = io.read("{folder}/{record_file}") catch io.Error { reason: :missing, .. } {
    if outbox.is_empty() { return none }
    fail bad_record("it's missing, but the outbox shows earlier runs")
  }

  saved = json.decode_saved<Record>(contents) catch e { fail bad_record("it's damaged ({e})") }
  for name in outbox {
    if mailing_number("{name}") is some(number) and number > saved.mailings.size {
      fail bad_record("it's older than outbox/{name}")
    }
  }

  saved
}

fn mailing_number(file: Str) -> Int? {
  (try (try file.strip_prefix("letters-")).strip_suffix(".txt")).to_int()
}

fn bad_record(problem: Str) -> Mistake {
  Mistake { file: record_file, message: "{problem}. Restore the latest copy" }
}

fn save_record(folder: Path, saved: Record) {
  io.save("{folder}/{record_file}", json.encode(saved))
}

fn save_reading(folder: Path, reading: Reading, synagogue: Str) {
  claim if succeeds { io.save returned _ }

  save_in_outbox(folder, reading_file(reading.sabbath), reading.text(synagogue))
}

fn save_letters(folder: Path, number: Int, letters: Mailing) {
  save_in_outbox(folder, letters_file(number), letters.text())
}

fn save_in_outbox(folder: Path, name: Str, text: Str) { io.save("{folder}/outbox/{name}", text) }
