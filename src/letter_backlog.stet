// How far back a run has to look for each household's letters. A question about a date holds up
// everyone who mourns that person, but one about a family's custom holds up only that family.
import ./backlog { Backlog }
import ./civil { Day }
import ./office { DeceasedId, HouseholdId, Office }

// A household stays in `customs` until it has a date, even if the date itself is doubted meanwhile.
pub data LetterBacklog { dates: Backlog, customs: Map<(HouseholdId, DeceasedId), Day> = Map() }

pub fn LetterBacklog.since_for(self, to: HouseholdId, id: DeceasedId) -> Day {
  claim result <= @dates.since_for(id)

  since = @dates.since_for(id)
  if @customs.get((to, id)) is some(day) { min(day, since) } else { since }
}

// Whether this is from the same run as the backlog by person, and has nobody waiting for longer.
pub spec fn LetterBacklog.is_within(self, by_person: Backlog) -> Bool {
  @dates.since == by_person.since
    and (every id, day in @dates.waiting { by_person.since_for(id) <= day })
    and every tie, day in @customs { by_person.since_for(tie.1) <= day }
}

pub fn LetterBacklog.has_own_question(self, to: HouseholdId, id: DeceasedId) -> Bool {
  @customs.has((to, id))
}

// A day that the rabbi has given. It has a household if the question was only that family's.
pub data Answer { household: HouseholdId?, deceased: DeceasedId, day: Day }

pub spec fn Answer.is_for(self, to: HouseholdId, id: DeceasedId) -> Bool {
  @deceased == id and (@household is none or @household == to)
}

pub fn LetterBacklog.reach_back_to_each(edit self, answers: [Answer]) {
  claim every to: HouseholdId, id: DeceasedId { @since_for(to, id) <= (old self).since_for(to, id) }
  claim every to: HouseholdId, id: DeceasedId {
    @since_for(to, id) == (old self).since_for(to, id)
      or any answer in answers { answer.is_for(to, id) and answer.day == @since_for(to, id) }
  }

  for answer in answers {
    if answer.household is some(to) {
      @customs[(to, answer.deceased)] = min(answer.day, @since_for(to, answer.deceased))
    } else {
      @dates.reach_back(answer.deceased, answer.day)
    }
  }
}

// What's left after a run that has dealt with everyone but those `with_rabbi`.
pub fn LetterBacklog.after_run(
  self,
  office: Office,
  with_rabbi: [DeceasedId],
  today: Day,
) -> LetterBacklog {
  claim result.dates.since == today
  claim every id, day in result.dates.waiting { with_rabbi.has(id) and day == @dates.since_for(id) }
  claim every tie, day in result.customs {
    with_rabbi.has(tie.1) and day == @since_for(tie.0, tie.1)
  }

  claim every to: HouseholdId, id: DeceasedId {
    result.since_for(to, id)
      == if with_rabbi.has(id) { min(@since_after(office, to, id, today), today) } else { today }
  }

  uncertain = with_rabbi.filter(id => office.is_uncertain(id, today))
  open = Set.of(with_rabbi)
  own = office.ties()
    .filter(((to, id)) => open.has(id) and @keeps_own_question(office, to, id, today))
  prove every id: DeceasedId {
    uncertain.has(id) == (with_rabbi.has(id) and office.is_uncertain(id, today))
  }

  prove every to: HouseholdId, id: DeceasedId {
    own.has((to, id))
      == (with_rabbi.has(id)
        and office.custom_of(to, id) is not none
        and @keeps_own_question(office, to, id, today))
  }

  dates = @dates.after_run(today, uncertain)
  customs = Map.of(own, tie => (tie, @since_for(tie.0, tie.1)))
  prove every to: HouseholdId, id: DeceasedId {
    customs.get((to, id)) == if own.has((to, id)) { @since_for(to, id) } else { none }
  }

  LetterBacklog { dates, customs }
}

fn LetterBacklog.keeps_own_question(
  self,
  office: Office,
  to: HouseholdId,
  id: DeceasedId,
  today: Day,
) -> Bool {
  if office.is_uncertain(id, today) {
    @has_own_question(to, id)
  } else {
    has_no_date(office, to, id, today)
  }
}

fn has_no_date(office: Office, to: HouseholdId, id: DeceasedId, today: Day) -> Bool {
  office.schedule_for(to, id, today) is some(scheduled) and scheduled.doubt is not none
}

// A household goes on waiting while it mourns someone for whom it has no date. Any other waits only
// with the date itself, and so not for another family's question.
pub spec fn LetterBacklog.since_after(
  self,
  office: Office,
  to: HouseholdId,
  id: DeceasedId,
  today: Day,
) -> Day {
  is_mourner = office.custom_of(to, id) is not none
  if office.is_uncertain(id, today) {
    if is_mourner { @since_for(to, id) } else { @dates.since_for(id) }
  } else {
    if is_mourner and has_no_date(office, to, id, today) { @since_for(to, id) } else { today }
  }
}
