// The yahrzeits that have been announced, withheld or listed, and not yet read. A correction can
// move one back to a week whose list is done with, so each is followed until it has been read.
// This decides only what's read. Following one for the letters is up to answers.stet.
import ./civil { Day }
import ./customs { Custom }
import ./mailing { Mailing }
import ./office { DeceasedId, HouseholdId, Office, has_custom }
import ./readings { Entry, Reading, is_observed, is_read, turn_of }
import ./schedule { Observance, Schedule, is_within_half_a_year, matches_as_well }
import ./withheld { Withheld }

// One that was listed has no household, since a list is for them all.
pub data Unread { household: HouseholdId?, deceased: DeceasedId, observance: Observance }

pub fn announced(sent: Mailing) -> List<Unread> {
  claim every letter in sent.letters, section in letter.sections, notice in section.news.notices {
    result.has(Unread {
      household: letter.household,
      deceased: section.deceased,
      observance: notice.observance,
    })
  }

  sent.letters.flat_map(letter => letter.sections.flat_map(section => {
    section.news.notices.map(notice => Unread {
      household: letter.household,
      deceased: section.deceased,
      observance: notice.observance,
    })
  }))
}

pub fn of_withheld(notice: Withheld) -> Unread {
  Unread { household: notice.household, deceased: notice.deceased, observance: notice.observance }
}

fn of_listed(entry: Entry) -> Unread {
  Unread { household: none, deceased: entry.deceased, observance: entry.observance }
}

// Leaves out those that have been read since the last run, and adds the names on the coming lists.
pub fn remaining(earlier: [Unread], made: [Reading], today: Day) -> List<Unread> {
  claim every yahrzeit in earlier {
    result.has(yahrzeit)
      or is_read(
        made.filter(list => list.sabbath <= today),
        yahrzeit.deceased,
        yahrzeit.observance.day,
      )
  }

  claim every list in made, entry in list.entries {
    if list.sabbath > today { result.has(of_listed(entry)) }
  }

  already_read = readings.turns_in(made.filter(list => list.sabbath <= today))
  coming = made.filter(list => list.sabbath > today).flat_map(list => list.entries)
  earlier.filter(yahrzeit => not already_read.has(turn_of(yahrzeit.deceased, yahrzeit.observance)))
    + coming.map(of_listed)
}

// Each of `dated` is on the day that the last run found for it. The others had none, and stay where
// they were.
pub data Owed { dated: List<Unread> = [], undated: List<Unread> = [] }

// Follows those that remain to where they fall now, and adds what a run has announced or withheld.
pub fn after_run(
  earlier: [Unread],
  sent: Mailing,
  unsent: [Withheld],
  office: Office,
  today: Day,
) -> Owed {
  claim result.keeps(earlier, sent, office, today)
  claim every yahrzeit in earlier { yahrzeit.is_followed_in(result.dated, office, today) }
  claim every yahrzeit in earlier {
    if office.is_uncertain(yahrzeit.deceased, today) { result.undated.has(yahrzeit) }
  }

  Owed { dated, undated } = followed(earlier, office, today)

  // A withheld notice stays on its old day once its household no longer mourns the person.
  current = unsent.filter(notice => office.custom_of(notice.household, notice.deceased) is not none)
  Owed {
    dated: Set.of(dated + announced(sent) + current.map(of_withheld)).keys(),
    undated: Set.of(undated).keys(),
  }
}

fn followed(earlier: [Unread], office: Office, today: Day) -> Owed {
  claim every yahrzeit in earlier { yahrzeit.is_followed_in(result.dated, office, today) }
  claim every yahrzeit in earlier {
    if office.is_uncertain(yahrzeit.deceased, today) { result.undated.has(yahrzeit) }
  }

  remembered = office.customs_by_deceased()
  var owed = Owed {}
  for index, yahrzeit in earlier {
    invariant every done in earlier[..index] { done.is_followed_in(owed.dated, office, today) }
    invariant every done in earlier[..index] {
      if office.is_uncertain(done.deceased, today) { owed.undated.has(done) }
    }

    schedules = yahrzeit.schedules(office, remembered, today)
    observances = schedules.flat_map(scheduled => scheduled.observances)
    prove every other: Observance {
      observances.has(other) == yahrzeit.may_fall_on(other, office, today)
    }

    if schedule.replacement(observances, yahrzeit.observance) is some(observance) {
      owed.dated.push(Unread { ..yahrzeit, observance })
    } else if schedules.any(scheduled => scheduled.doubt is not none)
        or Int(today - yahrzeit.observance.day) <= schedule.half_year {
      // It waits for as long as the rabbi takes, but not for ever if its row has been taken out.
      owed.undated.push(yahrzeit)
    }
  }

  owed
}

// Whether this has what was announced, and each earlier one that has a day.
pub spec fn Owed.keeps(self, earlier: [Unread], sent: Mailing, office: Office, today: Day) -> Bool {
  opaque

  (every yahrzeit in announced(sent) { @dated.has(yahrzeit) })
    and every yahrzeit in earlier { yahrzeit.is_followed_in(@dated, office, today) }
}

// Whether each that has a day is on a list, however far back that day is, unless it's beyond them.
pub spec fn Owed.is_listed(
  self,
  made: [Reading],
  office: Office,
  today: Day,
  horizon: Day,
) -> Bool {
  opaque

  every yahrzeit in @dated {
    day = yahrzeit.observance.day
    if is_observed(office, yahrzeit.deceased, yahrzeit.observance, today)
        and day < horizon.next_sabbath() + 7 {
      is_read(made, yahrzeit.deceased, day)
    }
  }
}

// Whether `moved` has this yahrzeit on its best match within half a year, if it has any.
spec fn Unread.is_followed_in(self, moved: [Unread], office: Office, today: Day) -> Bool {
  every other: Observance {
    if @may_fall_on(other, office, today) and is_within_half_a_year(other, @observance) {
      any now in moved {
        now.household == @household
          and now.deceased == @deceased
          and @may_fall_on(now.observance, office, today)
          and matches_as_well(now.observance, other, @observance)
      }
    }
  }
}

// It goes by its household's custom while that mourns the person, and otherwise as the lists do.
spec fn Unread.may_fall_on(self, observance: Observance, office: Office, today: Day) -> Bool {
  opaque

  is_observed(office, @deceased, observance, today)
    and if @household is some(to) and office.custom_of(to, @deceased) is some(own) {
      office.deceased.get(@deceased) is some(person)
        and schedule.schedule_of(person.evidence, own, office.calendar, today).observances
          .has(observance)
    }
}

fn Unread.schedules(
  self,
  office: Office,
  remembered: Map<DeceasedId, List<Custom>>,
  today: Day,
) -> List<Schedule> {
  proved require every custom: Custom {
    has_custom(remembered, @deceased, custom) == office.remembers_by(@deceased, custom)
  }

  claim every observance: Observance {
    result.any(scheduled => scheduled.observances.has(observance))
      == @may_fall_on(observance, office, today)
  }

  claim if office.is_uncertain(@deceased, today) {
    result.size > 0 and every scheduled in result {
      scheduled.doubt is not none and scheduled.observances.is_empty()
    }
  }

  proof readings.observes_for_every_household(office, today)
  proof office.has_a_custom(@deceased)
  if @household is some(to) and office.schedule_for(to, @deceased, today) is some(own) {
    return [own]
  }

  person = office.deceased.get(@deceased) else return []
  remembered[@deceased].map(
    custom => schedule.schedule_of(person.evidence, custom, office.calendar, today)
  )
}
