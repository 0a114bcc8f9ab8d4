// How far back a run has to look for each household's letters. A question about a date holds up
// everyone who mourns that person, but one about a family's custom holds up only that family.
import ./backlog { Backlog }
import ./civil { Day }
import ./office { DeceasedId, HouseholdId, Office }
import ./schedule

// A household stays in `customs` until it has a date, even if the date itself is doubted meanwhile.
pub data LetterBacklog { dates: Backlog, customs: Map<(HouseholdId, DeceasedId), Day> = Map() }

pub fn LetterBacklog.since_for(self, to: HouseholdId, id: DeceasedId) -> Day {
  claim result <= @dates.since_for(id)

  since = @dates.since_for(id)
  if @customs.get((to, id)) is some(day) { min(day, since) } else { since }
}

pub fn LetterBacklog.has_own_question(self, to: HouseholdId, id: DeceasedId) -> Bool {
  @customs.has((to, id))
}

// A day that the rabbi has given. It's for one household if the question was, and otherwise for
// all.
pub data Answer { household: HouseholdId?, deceased: DeceasedId, day: Day }

pub spec fn Answer.is_for(self, to: HouseholdId, id: DeceasedId) -> Bool {
  @deceased == id and (@household is none or @household == to)
}

pub fn LetterBacklog.reach_back_to_each(edit self, answers: [Answer]) {
  claim every to: HouseholdId, id: DeceasedId { @since_for(to, id) <= (old self).since_for(to, id) }
  claim every to: HouseholdId, id: DeceasedId {
    @since_for(to, id) == (old self).since_for(to, id)
      or any answer in answers { answer.is_for(to, id) and answer.day == @since_for(to, id) }
  }

  for answer in answers {
    if answer.household is some(to) {
      @customs[(to, answer.deceased)] = min(answer.day, @since_for(to, answer.deceased))
    } else {
      @dates.reach_back(answer.deceased, answer.day)
    }
  }
}

// What's left after a run that has dealt with everyone but those `with_rabbi`.
pub fn LetterBacklog.after_run(
  self,
  office: Office,
  with_rabbi: [DeceasedId],
  today: Day,
) -> LetterBacklog {
  uncertain = with_rabbi.filter(id => is_uncertain(office, id, today))
  var left = LetterBacklog { dates: @dates.after_run(today, uncertain) }
  open = Set.of(with_rabbi)
  for to, household in office.households {
    for id, _ in household.remembers {
      if open.has(id) and @keeps_own_question(office, to, id, today) {
        left.customs[(to, id)] = @since_for(to, id)
      }
    }
  }

  left
}

fn LetterBacklog.keeps_own_question(
  self,
  office: Office,
  to: HouseholdId,
  id: DeceasedId,
  today: Day,
) -> Bool {
  if is_uncertain(office, id, today) { return @has_own_question(to, id) }
  custom = office.custom_of(to, id) else return false
  schedule.schedule_of(office.deceased[id].evidence, custom, office.calendar, today).doubt
    is not none
}

fn is_uncertain(office: Office, id: DeceasedId, today: Day) -> Bool {
  office.deceased.get(id) is some(person)
    and person.evidence.finding(office.calendar, today) is :uncertain(_)
}
