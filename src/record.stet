// What the program remembers, and how one run adds to it.
import json { Json }
import ./backlog { Backlog }
import ./civil { Day }
import ./mailing { Mailing }
import ./office { Office }
import ./questions { Question }
import ./readings { Reading }

pub type Record {
  pub readonly mailings: List<Mailing> = [],
  pub readonly filed_count: Size = 0,  // How many of the mailings have reached the outbox.
  pub readonly readings: List<Reading> = [],
  backlog: Backlog,
  // Each run makes the coming Sabbath's list afresh, so this one moves on only with the week.
  reading_backlog: Backlog,
} where filed_count <= mailings.size

pub Record is Json { is_saved = true }

pub fn Record.new(today: Day) -> Record {
  Record { backlog: Backlog { since: today }, reading_backlog: Backlog { since: today } }
}

pub fn Record.last_run(self) -> Day { @backlog.since }

pub fn Record.mark_filed(edit self) { @filed_count = @mailings.size }

pub data Outcome { mailing: Mailing, reading: Reading, questions: List<Question> }

pub type Refusal = before_last_run(Day) | table_begins_after(Day) | table_ends_too_soon(Day)

pub Refusal is Shown {
  fn text(self) -> Text {
    match self {
      :before_last_run(day) => "the last run was on {day}, and this one can't be earlier"
      :table_begins_after(day) => "months.csv has to reach back to {day}"
      :table_ends_too_soon(day) =>
        "months.csv ends on {day}, and this run looks further ahead. Add more years"
    }
  }
}

pub fn Record.run(edit self, office: Office, today: Day) -> Outcome {
  // Every letter is remembered, and none is forgotten.
  claim if succeeds {
    @mailings
      == if result.mailing.letters.is_empty() {
        old @mailings
      } else {
        old @mailings + [result.mailing]
      }
  }

  if @refusal(office, today) is some(refusal) { fail refusal }
  letters = mailing.prepare(office, @mailings, @backlog, today)
  if not letters.letters.is_empty() { @mailings.push(letters) }
  reading = @prepare_reading(office, letters, today)
  open = questions.open_questions(office, @backlog, today)
  @backlog = @backlog.after_run(today, open.map(question => question.deceased))
  Outcome { mailing: letters, reading, questions: open }
}

// A day that the table leaves out would look like a day with no yahrzeits.
fn Record.refusal(self, office: Office, today: Day) -> Refusal? {
  if today < @last_run() { return :before_last_run(@last_run()) }
  earliest = min(@backlog.earliest(), @reading_backlog_on(today).earliest())
  if earliest < office.calendar.first_day() { return :table_begins_after(earliest) }

  last_day = office.calendar.last_day()
  if Int(last_day.eve() - today) < office.synagogue.notice_days
      or last_day < today.next_sabbath() + 6 {
    return :table_ends_too_soon(last_day)
  }

  none
}

fn Record.has_coming_list(self, today: Day) -> Bool {
  @readings.last()?.sabbath == today.next_sabbath()
}

fn Record.reading_backlog_on(self, today: Day) -> Backlog {
  if @has_coming_list(today) { return @reading_backlog }
  @reading_backlog.after_run(@last_run(), @backlog.waiting.keys())
}

fn Record.prepare_reading(edit self, office: Office, letters: Mailing, today: Day) -> Reading {
  @reading_backlog = @reading_backlog_on(today)
  if @has_coming_list(today) { _ = @readings.pop() }

  // A correction can move a yahrzeit back to a week whose list is done with.
  for section in letters.letters.flat_map(letter => letter.sections) {
    for notice in section.news.notices {
      @reading_backlog.reach_back(section.deceased, notice.observance.day)
    }
  }

  reading = readings.prepare(office, @readings, @reading_backlog, today)
  @readings.push(reading)
  reading
}
