// What the program remembers. Its parts say how a run adds to it, what a run has to do, when one is
// refused, and how an earlier version's record carries on.
import json { Json }
import ./answers
import ./backlog { Backlog }
import ./civil { Day }
import ./closure { Closure, max_days_ahead }
import ./duty { is_each_told_once }
import ./holds { Dates, Holds, Verdict }
import ./letter_backlog { LetterBacklog }
import ./mailing { LetterRun, Mailing }
import ./office { DeceasedId, HouseholdId, Office }
import ./questions { Question, is_with_rabbi }
import ./readings { Reading, adds_lists, are_in_place, has_read_all, is_observed, loses_none }
import ./unread { Owed, Unread }
import ./withheld { Withheld }

part run, task, refusal, upgrade

// The fields keep the names that record.json has. If one were renamed with `as`, the message for a
// damaged file would no longer say which of them are at odds. An optional one is none only if an
// earlier version made the last run, so a run reads those through `carryover`.
pub type Record {
  pub readonly mailings: List<Mailing> = [],
  pub readonly filed_count: Size = 0,  // How many mailings the office has been told to print.
  pub readonly readings: List<Reading> = [],
  // This goes by person, and its `since` is the day of the last run. Someone waits in it while any
  // question about them is open, whether that's about the date or about one family's custom.
  backlog: Backlog,
  // The lists' own. Each run makes the coming lists afresh, so it moves on only with the week.
  reading_backlog: Backlog,
  premature: Map<DeceasedId, Dates>? = none,  // This and `raised` are the Holds.
  pub readonly closure: Closure = Closure {},
  withheld: List<Withheld> = [],
  raised: Map<DeceasedId, Verdict> = Map(),
  unread: Owed? = none,
  letter_backlog: LetterBacklog? = none,  // The letters' own, which goes by household too.
} where filed_count <= mailings.size
  // The lists look at least as far back as the backlog by person, and the letters no further.
  claim @reading_backlog.since <= @backlog.since
  claim every id, day in @backlog.waiting { @reading_backlog.since_for(id) <= day }
  claim if @letter_backlog is some(letters) { letters.is_within(@backlog) }

  // No list has a name early.
  claim every list in @readings, entry in list.entries {
    Int(entry.observance.day) < Int(list.sabbath) + 7
  }

  // Making the coming lists afresh would reach the last of them, and the day of each name on them.
  claim every list in @readings {
    if list.sabbath > @backlog.since {
      Int(list.sabbath).floor_mod(7) == 2  // It's a Saturday, as January 3, 1970 was.
        and Int(list.sabbath) <= Int(@closure.horizon(@backlog.since)) + 7
        and every entry in list.entries {
          @reading_backlog.since_for(entry.deceased) <= entry.observance.day
        }
    }
  }

pub Record is Json { is_saved = true }

pub fn Record.new(today: Day) -> Record {
  claim is_each_told_once(result.mailings)
  claim every id: DeceasedId { result.backlog.since_for(id) == today }

  Record {
    backlog: Backlog { since: today },
    reading_backlog: Backlog { since: today },
    premature: Map(),
    unread: Owed {},
    letter_backlog: LetterBacklog { dates: Backlog { since: today } },
  }
}

pub fn Record.last_run(self) -> Day { @backlog.since }

// Whether the office has been told to print every mailing, and every list that has changed.
pub fn Record.is_filed(self) -> Bool {
  @filed_count == @mailings.size and @closure.changed_sabbaths().is_empty()
}

pub fn Record.mark_filed(edit self) {
  @filed_count = @mailings.size
  @closure.mark_told()
}

// Takes in what a run has noted of a closure, without counting its letters or lists as made.
pub fn Record.note_closure(edit self, later: Closure) { @closure.include(later) }
