// What a run owes one household about one person, in the words of NOTES.md. Only claims use this.
import ./civil { Day }
import ./mailing { LetterRun, Mailing }
import ./notices { News, Notice, held_after }
import ./office { DeceasedId, Household, HouseholdId, Office }
import ./schedule { Observance, is_in_same_adar, is_within_half_a_year }
import ./standing { held, news_in }

pub spec data Duty {
  observances: List<Observance>,
  deceased_name: Text?,
  household: Household,
  told: List<Notice>,
  since: Day,
  today: Day,
  horizon: Day,  // Today, or the last day of a closure.
  notice_days: Int,
}

pub spec fn duty_of(
  run: LetterRun,
  to: HouseholdId,
  household: Household,
  id: DeceasedId,
  told: [Notice],
) -> Duty {
  Duty {
    observances: observed_by(run.office, household, id, run.today),
    deceased_name: run.office.deceased.get(id)?.name,
    household,
    told,
    since: run.backlog.since_for(to, id),
    today: run.today,
    horizon: run.horizon,
    notice_days: run.office.synagogue.notice_days,
  }
}

spec fn observed_by(
  office: Office,
  household: Household,
  id: DeceasedId,
  today: Day,
) -> List<Observance> {
  tie = household.remembers.get(id) else return []
  person = office.deceased.get(id) else return []
  schedule.schedule_of(
    person.evidence,
    office.custom_for(household, tie),
    office.calendar,
    today,
  ).observances
}

// `said` is all that the run's letters say to the household about this person.
pub spec fn Duty.is_done_by(self, said: [News]) -> Bool {
  said.size <= 1 and @is_met_by(said.first() else News { notices: [], withdrawn: [] })
}

pub spec fn Duty.is_met_by(self, news: News) -> Bool {
  opaque

  @tells_once(news)
    and @tells_the_truth(news)
    and @leaves_none_out(news)
    and @corrects(news)
    and @gives_the_right_date(news)
    and @keeps_to_its_adar(news)
    and @tells_none_early(news)
    and @leaves_in_peace(news)
}

spec fn Duty.tells_once(self, news: News) -> Bool {
  news.notices.all_distinct(notice => notice.observance.day) and every notice in news.notices {
    every earlier in @told {
      if earlier.observance == notice.observance { news.withdrawn.has(earlier) }
    }
  }
}

spec fn Duty.tells_the_truth(self, news: News) -> Bool {
  news.notices.all(notice => @is_right(notice))
    and news.withdrawn.all(notice => @told.has(notice) and not @is_right(notice))
}

spec fn Duty.leaves_none_out(self, news: News) -> Bool {
  every observance in @observances {
    if @is_due(observance) { @knows_after(news, observance) }
  }
}

spec fn Duty.corrects(self, news: News) -> Bool {
  every notice in @told {
    if @needs_correction(notice) { news.withdrawn.has(notice) }
  }
}

spec fn Duty.gives_the_right_date(self, news: News) -> Bool {
  every wrong in news.withdrawn {
    if @observances.any(observance => is_within_half_a_year(observance, wrong.observance)) {
      any right in @observances {
        is_within_half_a_year(right, wrong.observance) and @knows_after(news, right)
      }
    }
  }
}

// A family that keeps both Adars loses neither of them to a correction.
spec fn Duty.keeps_to_its_adar(self, news: News) -> Bool {
  every wrong in news.withdrawn {
    if @observances.any(observance => is_in_same_adar(observance, wrong.observance)) {
      any right in @observances {
        is_in_same_adar(right, wrong.observance) and @knows_after(news, right)
      }
    }
  }
}

spec fn Duty.tells_none_early(self, news: News) -> Bool {
  every notice in news.notices {
    @is_due(notice.observance) or any wrong in news.withdrawn {
      wrong.observance.day >= @today and is_within_half_a_year(notice.observance, wrong.observance)
    }
  }
}

// A household that wants no notices hears only of a mistake about a yahrzeit that's still ahead.
spec fn Duty.leaves_in_peace(self, news: News) -> Bool {
  @household.wants_notices
    or (news.notices.size == 0 and news.withdrawn.size == 0)
    or any wrong in news.withdrawn {
      wrong.observance.day >= @today and not @has_right_yahrzeit(wrong)
    }
}

pub spec fn Duty.knows_after(self, news: News, observance: Observance) -> Bool {
  opaque

  news.notices.any(notice => notice.observance == observance)
    or @told.any(notice => notice.observance == observance and not news.withdrawn.has(notice))
}

pub proof fn knows_what_stands(duty: Duty, told: [Notice], news: News) {
  require duty.told == told

  claim every observance: Observance {
    duty.knows_after(news, observance) == news.leaves_known(told, observance)
  }
}

spec fn Duty.is_due(self, observance: Observance) -> Bool {
  evening = Int(observance.day) - 1
  @household.wants_notices and @since <= observance.day and evening <= Int(@horizon) + @notice_days
}

spec fn Duty.needs_correction(self, notice: Notice) -> Bool {
  notice.observance.day >= @today
    and if @household.wants_notices {
      not @is_right(notice)
    } else {
      not @has_right_yahrzeit(notice)
    }
}

spec fn Duty.has_right_yahrzeit(self, notice: Notice) -> Bool {
  @observances.has(notice.observance) and notice.particulars.deceased_name == @deceased_name
}

spec fn Duty.is_right(self, notice: Notice) -> Bool {
  @has_right_yahrzeit(notice)
    and notice.particulars.address == [@household.name] + @household.address
}

pub spec fn is_each_told_once(sent: [Mailing]) -> Bool {
  opaque

  every to: HouseholdId, id: DeceasedId { is_told_once(standing.heard(sent, to, id)) }
}

pub proof fn each_stays_told_once(run: LetterRun, sent: [Mailing], new: Mailing) {
  require every letter in new.letters { run.office.households.has(letter.household) }
  require every to, household in run.office.households {
    run.serves(to, household, sent, new.letters)
  }

  claim if is_each_told_once(sent) { is_each_told_once(sent + [new]) }

  prove every to: HouseholdId, id: DeceasedId {
    if is_told_once(standing.heard(sent, to, id)) {
      is_told_once(standing.heard(sent + [new], to, id))
    }
  } by {
    if run.office.households.get(to) is some(household) {
      owed = duty_of(run, to, household, id, held(sent, to, id))
      stays_told_once(standing.heard(sent, to, id), owed, news_in(new.letters, to, id))
    }
  }
}

// Between any two notices of one observance, the first was withdrawn.
spec fn is_told_once(heard: [News]) -> Bool {
  opaque

  every later in 0..heard.size, earlier in 0..later {
    every first in heard[earlier].notices, second in heard[later].notices {
      if first.observance == second.observance {
        is_withdrawn_in(heard, earlier + 1, later + 1, first)
      }
    }
  }
}

spec fn is_withdrawn_in(heard: [News], from: Int, to: Int, notice: Notice) -> Bool {
  any index, news in heard { from <= index < to and news.withdrawn.has(notice) }
}

proof fn stays_told_once(heard: [News], duty: Duty, said: [News]) {
  require is_told_once(heard), duty.told == held_after(heard, []), duty.is_done_by(said)

  claim is_told_once(heard + said)

  held_until_withdrawn(heard)
}

proof fn held_until_withdrawn(heard: [News]) {
  claim every index, news in heard {
    every notice in news.notices {
      held_after(heard, []).has(notice) or is_withdrawn_in(heard, index + 1, heard.size, notice)
    }
  }

  if heard.size > 0 { held_until_withdrawn(heard[..heard.size - 1]) }
}
