// The yahrzeit command.
import cli
import error
import io
import system
import zone
import ./civil { Day }
import ./folder
import ./history
import ./mailing { Mailing }
import ./questions
import ./record { Record }

// Prepares a synagogue's yahrzeit letters and its Sabbath list of names.
type Command =
  | run(office: cli.File, RunOptions)  // write what's due to the outbox, and record it as sent
  | preview(office: cli.File, PreviewOptions)  // print what a run would write, and change nothing
  | history(office: cli.File, HistoryOptions)  // list the notices that were sent
  | reprint(office: cli.File, mailing: MailingNumber)  // print the letters of an earlier mailing

Command is cli.Cli

data RunOptions {
  today: Day?,           // act as on this date
  allow_future: Bool,    // accept a date that hasn't come yet
  closed_through: Day?,  // prepare for a closure whose last day is this date
}

RunOptions is cli.Cli {
  today as "--today DATE", closed_through as "--closed-through DATE"
}

data PreviewOptions {
  today: Day?,           // act as on this date
  closed_through: Day?,  // prepare for a closure whose last day is this date
}

PreviewOptions is cli.Cli {
  today as "--today DATE", closed_through as "--closed-through DATE"
}

data HistoryOptions {
  household: Text?,  // list only this household's
}

HistoryOptions is cli.Cli { household as "--household ID" }

type MailingNumber = Int where it >= 1

fn main() -> u8 {
  command = cli.read<Command>("yahrzeit") catch e { return cli.report(e) }
  perform(command) catch e {
    return io.report(1, "yahrzeit: {system.unquoted_line("{e}")}")
  }

  0
}

fn perform(command: Command) {
  match command {
    :run(office, options) => run(office.path(), options)
    :preview(office, options) => io.write_stdout(
      preview(office.path(), options.today else local_day(), options.closed_through)
    )
    :history(office, options) =>
      io.write_stdout(history.report(mailings(office.path()), options.household))
    :reprint(office, number) => io.write_stdout(reprint(office.path(), number))
  }
}

fn local_day() -> Day {
  civil.day_of(zone.local(system.time_zone()).to_local(Clock.now()).date)
}

fn run(office: Path, options: RunOptions) {
  // No mailing or changed list is done with until the office has been told of it.
  claim before Record.mark_filed(_) { io.write_stdout returned _ }

  // A run writes each list that it names, changed or not, since the outbox may have been cleared.
  claim before summary(report) {
    every list in report.outcome.readings {
      any folder.save_reading(_, written, _) returned _ { written == list }
    }
  }

  today = options.today else local_day()

  // A mistyped year would otherwise use up a year of notices.
  if today > local_day() and not options.allow_future {
    fail error.other("that date hasn't come yet. To record its letters as sent, add --allow-future")
  }

  folder.run(office, today, options.closed_through, report => io.write_stdout(summary(report)))
}

fn summary(report: folder.Report) -> Text {
  outcome = report.outcome
  letters = outcome.mailing.letters
  count = letters.size.with_noun("new letter", "new letters")
  corrections = letters.count(letter => letter.has_correction())
  var text = "{outcome.mailing.date}: {count}, {corrections} with a correction\n"
  for file in report.letter_files {
    task = if file.is_left_over {
      "from a run that didn't finish. Print and mail, unless you already have"
    } else {
      "print and mail"
    }

    text += "outbox/{file.name}: {task}\n"
  }

  for list in outcome.readings {
    entries = list.entries.size.with_noun("yahrzeit", "yahrzeits")
    task = if outcome.changed_sabbaths.has(list.sabbath) { ", changed: print it again" } else { "" }
    text += "outbox/{folder.reading_file(list.sabbath)}: {entries}{task}\n"
  }

  open = outcome.questions.size.with_noun("question", "questions")
  text + "outbox/{folder.questions_file}: {open}\n"
}

fn preview(office: Path, today: Day, closed_through: Day?) -> Text {
  claim never uses files except [files.read]

  current = folder.load_office(office)
  var saved = folder.load_record(office) else Record(today)
  outcome = saved.run(current, today, closed_through)
  var pages = saved.mailings[saved.filed_count..].flat_map(unfiled => unfiled.pages())
  pages += outcome.readings.map(list => list.text(current.synagogue.name))
  pages.push(questions.sheet(outcome.questions, current, today, saved.closure.last_day_on(today)))
  pages.join("\n{"-".repeat(72)}\n\n")
}

fn reprint(office: Path, number: MailingNumber) -> Text {
  sent = mailings(office)
  found = sent.get(number - 1) else fail error.other("there's no mailing {number}")
  found.text()
}

fn mailings(office: Path) -> List<Mailing> {
  saved = folder.load_record(office) else fail error.other("no run is on record in that folder")
  saved.mailings
}
