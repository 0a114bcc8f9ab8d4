// The notices that were due to households that want none.
//
// Once a yahrzeit has been announced, it's followed when its date moves, even into the past:
// answers.stet does that for the letters, and unread.stet for the Sabbath lists. They learn from
// the mailings what was announced. A household's `no` mustn't cost a reading or another family's
// letter, so this keeps what the mailings would have shown, and both take that in too.
import json { Json }
import ./backlog { Backlog }
import ./civil { Day }
import ./letter_backlog { LetterBacklog }
import ./mailing { LetterRun }
import ./office { DeceasedId, HouseholdId, Office }
import ./schedule { Observance }

// Like a letter, this is one household's, and lasts until its day unless the rabbi holds it up.
// Unlike an Unread, it doesn't end when the name is read, since a letter may still be owed.
pub data Withheld {
  household: HouseholdId,
  deceased: DeceasedId,
  observance: Observance,
  has_lapsed: Bool = false,
}

pub Withheld is Json { has_lapsed as "is_for_lists_only" }

pub type Stage =
  | ahead    // Its day hasn't passed.
  | waiting  // A letter would have been withdrawn for the rabbi, so his answer is to be told.
  | lapsed   // Its day passed with no such question. It never brings a letter, wherever it moves.

// It waits for its household's own question, or if it was ahead when the date went to the rabbi.
pub fn Withheld.stage(self, left: LetterBacklog, today: Day) -> Stage {
  if @has_lapsed { return :lapsed }
  if left.has_own_question(@household, @deceased)
      or (left.dates.waiting.get(@deceased) is some(since) and since <= @observance.day) {
    return :waiting
  }

  if @observance.day >= today { :ahead } else { :lapsed }
}

// It stays where it was while it has no date, as when that's with the rabbi.
pub fn Withheld.moved_to(self, office: Office, today: Day) -> Observance {
  scheduled = office.schedule_for(@household, @deceased, today) else return @observance
  schedule.replacement(scheduled.observances, @observance) else @observance
}

// Those that a run keeps, each on the day that it has now. The lists go by person, so one whose day
// has passed is kept, at any stage, while anyone's question about that person is open.
pub fn kept(
  earlier: [Withheld],
  by_person: Backlog,
  left: LetterBacklog,
  office: Office,
  today: Day,
) -> List<Withheld> {
  earlier
    .filter(notice => notice.observance.day >= today or by_person.waiting.has(notice.deceased))
    .map(notice => Withheld {
      ..notice,
      observance: notice.moved_to(office, today),
      has_lapsed: notice.stage(left, today) is :lapsed,
    })
}

// Those that this run would have sent.
pub fn due(run: LetterRun) -> List<Withheld> {
  var notices = List<Withheld>()
  for to, household in run.office.households {
    if household.wants_notices { continue }
    for id, _ in household.remembers {
      scheduled = run.office.schedule_for(to, id, run.today) else continue
      window = run.window(to, id)
      notices += scheduled.observances
        .filter(observance => window.since <= observance.day <= window.through)
        .map(observance => Withheld { household: to, deceased: id, observance })
    }
  }

  notices
}
