// The notices that were due to households that want none. If an announced date moves into the past,
// its correction is what has it read. These are remembered so that theirs is followed too.
import ./backlog { Backlog }
import ./civil { Day }
import ./office { DeceasedId, HouseholdId, Office }
import ./schedule { Observance }

pub data Withheld { household: HouseholdId, deceased: DeceasedId, observance: Observance }

pub fn due(office: Office, backlog: Backlog, today: Day, horizon: Day) -> List<Withheld> {
  through = office.last_day_due(horizon)
  var notices = List<Withheld>()
  for to, household in office.households {
    if household.wants_notices { continue }
    for id, _ in household.remembers {
      notices += observances(office, to, id, today)
        .filter(observance => backlog.since_for(id) <= observance.day <= through)
        .map(observance => Withheld { household: to, deceased: id, observance })
    }
  }

  notices
}

// Those that are still ahead, or have been waiting for the rabbi, each on the day that it has now.
pub fn followed(
  earlier: [Withheld],
  office: Office,
  backlog: Backlog,
  today: Day,
) -> List<Withheld> {
  earlier
    .filter(notice => notice.observance.day >= today or backlog.waiting.has(notice.deceased))
    .map(notice => Withheld { ..notice, observance: notice.moved_to(office, today) })
}

// The days that the rabbi has given for those that were waiting for him.
pub fn answered_days(
  earlier: [Withheld],
  office: Office,
  backlog: Backlog,
  today: Day,
) -> List<(DeceasedId, Day)> {
  claim every answer in result { awaits_answer(earlier, backlog, answer.0, answer.1) }

  earlier
    .filter(notice => backlog.waiting.has(notice.deceased))
    .map(notice => (notice.deceased, notice.moved_to(office, today).day))
}

// Whether a withheld notice within half a year of this day was waiting for the rabbi.
pub spec fn awaits_answer(earlier: [Withheld], backlog: Backlog, id: DeceasedId, day: Day) -> Bool {
  backlog.waiting.has(id) and any notice in earlier {
    notice.deceased == id and -385 <= 2 * (Int(notice.observance.day) - Int(day)) <= 385
  }
}

// It stays where it was while it has no date, as when that's with the rabbi.
fn Withheld.moved_to(self, office: Office, today: Day) -> Observance {
  kept = observances(office, @household, @deceased, today)
  schedule.replacement(kept, @observance) else @observance
}

fn observances(office: Office, to: HouseholdId, id: DeceasedId, today: Day) -> List<Observance> {
  custom = office.custom_of(to, id) else return []
  schedule.schedule_of(office.deceased[id].evidence, custom, office.calendar, today).observances
}
