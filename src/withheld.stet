// The notices that were due to households that want none. A letter's date is followed when it
// moves, even into the past. These are remembered so that theirs is followed too.
import ./backlog { Backlog }
import ./civil { Day }
import ./letter_backlog { Answer, LetterBacklog }
import ./office { DeceasedId, HouseholdId, Office }
import ./schedule { Observance }

pub data Withheld {
  household: HouseholdId,
  deceased: DeceasedId,
  observance: Observance,
  is_for_lists_only: Bool = false,  // It has outlasted its day only for another family's question.
}

pub fn due(office: Office, backlog: LetterBacklog, today: Day, horizon: Day) -> List<Withheld> {
  through = office.last_day_due(horizon)
  var notices = List<Withheld>()
  for to, household in office.households {
    if household.wants_notices { continue }
    for id, _ in household.remembers {
      scheduled = office.schedule_for(to, id, today) else continue
      notices += scheduled.observances
        .filter(observance => backlog.since_for(to, id) <= observance.day <= through)
        .map(observance => Withheld { household: to, deceased: id, observance })
    }
  }

  notices
}

// Those that are still ahead, or whose person has been with the rabbi, each on the day that it has
// now.
pub fn followed(
  earlier: [Withheld],
  office: Office,
  people: Backlog,
  letters: LetterBacklog,
  today: Day,
) -> List<Withheld> {
  earlier
    .filter(notice => notice.observance.day >= today or people.waiting.has(notice.deceased))
    .map(notice => Withheld {
      ..notice,
      observance: notice.moved_to(office, today),
      is_for_lists_only: notice.is_for_lists_only
        or (notice.observance.day < today and not notice.is_waiting(letters)),
    })
}

// The days that the rabbi has given for those that were waiting for him.
pub fn answered_days(
  earlier: [Withheld],
  office: Office,
  backlog: LetterBacklog,
  today: Day,
) -> List<Answer> {
  claim every answer in result, to: HouseholdId {
    if answer.is_for(to, answer.deceased) {
      awaits_answer(earlier, backlog, to, answer.deceased, answer.day)
    }
  }

  earlier.filter(notice => notice.is_waiting(backlog)).map(notice => {
    is_own = backlog.has_own_question(notice.household, notice.deceased)
    Answer {
      household: if is_own { notice.household } else { none },
      deceased: notice.deceased,
      day: notice.moved_to(office, today).day,
    }
  })
}

// Whether a withheld notice within half a year of this day was waiting for the rabbi, other than
// for another household's custom.
pub spec fn awaits_answer(
  earlier: [Withheld],
  backlog: LetterBacklog,
  to: HouseholdId,
  id: DeceasedId,
  day: Day,
) -> Bool {
  any notice in earlier {
    notice.deceased == id
      and not notice.is_for_lists_only
      and if backlog.has_own_question(notice.household, id) {
        notice.household == to
      } else {
        backlog.dates.waiting.has(id)
      }
      and -385 <= 2 * (Int(notice.observance.day) - Int(day)) <= 385
  }
}

// Whether it waits for its household's own question, or was still ahead when the date went to the
// rabbi.
fn Withheld.is_waiting(self, backlog: LetterBacklog) -> Bool {
  if @is_for_lists_only { return false }
  backlog.has_own_question(@household, @deceased)
    or (backlog.dates.waiting.get(@deceased) is some(since) and since <= @observance.day)
}

// It stays where it was while it has no date, as when that's with the rabbi.
fn Withheld.moved_to(self, office: Office, today: Day) -> Observance {
  scheduled = office.schedule_for(@household, @deceased, today) else return @observance
  schedule.replacement(scheduled.observances, @observance) else @observance
}
