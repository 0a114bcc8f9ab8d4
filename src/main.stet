// The yahrzeit command.
import cli
import error
import io
import system
import zone
import ./civil { Day }
import ./folder

// Prepares a synagogue's yahrzeit letters and its Sabbath list of names.
type Command =
  | run(office: cli.File, RunOptions)  // write what's due to the outbox, and record it as sent

Command is cli.Cli

data RunOptions {
  today: Day?,         // act as on this date
  allow_future: Bool,  // accept a date that hasn't come yet
}

RunOptions is cli.Cli { today as "--today DATE" }

fn main() -> u8 {
  command = cli.read<Command>("yahrzeit") catch e { return cli.report(e) }
  perform(command) catch e {
    return io.report(1, "yahrzeit: {system.unquoted_line("{e}")}")
  }

  0
}

fn perform(command: Command) {
  match command {
    :run(office, options) => run(office.path(), options)
  }
}

fn local_day() -> Day {
  civil.day_of(zone.local(system.time_zone()).to_local(Clock.now()).date)
}

fn run(office: Path, options: RunOptions) {
  today = options.today else local_day()

  // A mistyped year would otherwise use up a year of notices.
  if today > local_day() and not options.allow_future {
    fail error.other("that date hasn't come yet. To record its letters as sent, add --allow-future")
  }

  report = folder.run(office, today)
  outcome = report.outcome
  letters = outcome.mailing.letters
  corrections = letters.count(letter => letter.has_correction())
  Console.print(
    "{today}: {letters.size.with_noun("new letter", "new letters")}, {corrections} with a correction"
  )
  for name in report.letter_files { Console.print("outbox/{name}: print and mail") }
  entries = outcome.reading.entries.size.with_noun("yahrzeit", "yahrzeits")
  Console.print("outbox/{folder.reading_file(outcome.reading.sabbath)}: {entries}")
  Console.print(
    "outbox/{folder.questions_file}: {outcome.questions.size.with_noun("question", "questions")}"
  )
}
