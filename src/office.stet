// What the office has on record. office_files.stet reads it from the office's files.
import json { Json }
import unicode
import ./calendar { Calendar }
import ./civil { Day }
import ./customs { Custom, FamilyCustom }
import ./deaths { Evidence }
import ./schedule { Schedule }

pub type HouseholdId = distinct Text
pub type DeceasedId = distinct Text

pub type Filled = Text where not unicode.trim(it).is_empty(), "can't be blank"
type NoticeDays = Int where it >= 1

pub data Synagogue { name: Filled, notice_days: NoticeDays, rules: Custom }
pub Synagogue is Json

pub data Deceased { name: Text, evidence: Evidence }

pub data Household {
  name: Text,
  address: List<Text>,
  wants_notices: Bool = true,
  custom: FamilyCustom? = none,
  remembers: Map<DeceasedId, Tie> = Map(),
}

// How a household is tied to someone who died. A relationship reads as "father of Ruth".
pub data Tie { relationships: List<Text> = [], custom: FamilyCustom? = none }

pub data Office {
  synagogue: Synagogue,
  calendar: Calendar,
  deceased: Map<DeceasedId, Deceased> = Map(),
  households: Map<HouseholdId, Household> = Map(),
}

// The notice period is counted to the evening, which is a day before the observance's own day.
pub fn Office.last_day_due(self, horizon: Day) -> Day { horizon + Day(@synagogue.notice_days) + 1 }

// Whether the date of death itself is in question, whatever anyone's custom is.
pub fn Office.is_uncertain(self, id: DeceasedId, today: Day) -> Bool {
  @deceased.get(id) is some(person) and person.evidence.finding(@calendar, today) is :uncertain(_)
}

// A custom that's recorded for one relative comes first, then the household's, then the rabbi's.
pub fn Office.custom_for(self, household: Household, tie: Tie) -> Custom {
  claim result.leap_adar
    == (tie.custom?.leap_adar else household.custom?.leap_adar else @synagogue.rules.leap_adar)
  claim result.missing_30th
    == (tie.custom?.missing_30th
      else household.custom?.missing_30th
      else @synagogue.rules.missing_30th)
  claim result.missing_adar_30th
    == (tie.custom?.missing_adar_30th
      else household.custom?.missing_adar_30th
      else @synagogue.rules.missing_adar_30th)

  var custom = @synagogue.rules
  if household.custom is some(family) { custom = custom.overridden_by(family) }
  if tie.custom is some(family) { custom = custom.overridden_by(family) }
  custom
}

// Returns none unless there's such a household, and it mourns this person.
pub fn Office.custom_of(self, to: HouseholdId, id: DeceasedId) -> Custom? {
  household = try @households.get(to)
  @custom_for(household, try household.remembers.get(id))
}

// The days that a household keeps for someone. Returns none unless it mourns that person.
pub fn Office.schedule_for(self, to: HouseholdId, id: DeceasedId, today: Day) -> Schedule? {
  custom = try @custom_of(to, id)
  schedule.schedule_of((try @deceased.get(id)).evidence, custom, @calendar, today)
}

// Each household, with each person whom it mourns.
pub fn Office.ties(self) -> List<(HouseholdId, DeceasedId)> {
  claim every to: HouseholdId, id: DeceasedId {
    result.has((to, id)) == (@custom_of(to, id) is not none)
  }

  @households.keys().flat_map(to => @households[to].remembers.keys().map(id => (to, id)))
}

// The customs by which each person is remembered. Someone with no mourners has the default.
pub fn Office.customs_by_deceased(self) -> Map<DeceasedId, List<Custom>> {
  claim every id: DeceasedId, custom: Custom {
    has_custom(result, id, custom) == @remembers_by(id, custom)
  }

  var found = @mourners_customs()
  spec mourned = found
  for id, _ in @deceased {
    invariant every other: DeceasedId {
      if @deceased.has(other) and not _rest.has(other) and not mourned.has(other) {
        found.get(other) is some(kept) and kept == [@synagogue.rules]
      } else {
        found.get(other) == mourned.get(other)
      }
    }

    if not found.has(id) { found[id] = [@synagogue.rules] }
  }

  found
}

fn Office.mourners_customs(self) -> Map<DeceasedId, List<Custom>> {
  claim every id: DeceasedId { result.has(id) == @is_mourned(id) }
  claim every id: DeceasedId, custom: Custom {
    has_custom(result, id, custom) == @is_mourned_by(id, custom)
  }

  var found = Map<DeceasedId, List<Custom>>()
  for _, household in @households {
    invariant every id: DeceasedId {
      found.has(id)
        == any key, done in @households { not _rest.has(key) and done.remembers.has(id) }
    }

    invariant every id: DeceasedId, custom: Custom {
      has_custom(found, id, custom)
        == any key, done in @households { not _rest.has(key) and @mourns_by(done, id, custom) }
    }

    @collect_customs(edit found, household)
  }

  found
}

fn Office.collect_customs(self, edit found: Map<DeceasedId, List<Custom>>, household: Household) {
  claim every id: DeceasedId {
    found.has(id) == ((old found).has(id) or household.remembers.has(id))
  }

  claim every id: DeceasedId, custom: Custom {
    has_custom(found, id, custom)
      == (has_custom(old found, id, custom) or @mourns_by(household, id, custom))
  }

  for id, tie in household.remembers {
    invariant every other: DeceasedId, custom: Custom {
      has_custom(found, other, custom)
        == (has_custom(old found, other, custom)
          or (not _rest.has(other) and @mourns_by(household, other, custom)))
    }

    found.get_or_insert(id, []).push_unique(@custom_for(household, tie))
  }
}

pub spec fn has_custom(
  found: Map<DeceasedId, List<Custom>>,
  id: DeceasedId,
  custom: Custom,
) -> Bool {
  found.get(id) is some(kept) and kept.has(custom)
}

pub spec fn Office.remembers_by(self, id: DeceasedId, custom: Custom) -> Bool {
  opaque

  if @is_mourned(id) {
    @is_mourned_by(id, custom)
  } else {
    @deceased.has(id) and custom == @synagogue.rules
  }
}

// Everyone is remembered by some custom.
pub proof fn Office.has_a_custom(self, id: DeceasedId) {
  claim if @deceased.has(id) {
    any custom: Custom { @remembers_by(id, custom) }
  }

  prove every _, household in @households {
    if household.remembers.get(id) is some(tie) { @remembers_by(id, @custom_for(household, tie)) }
  }
}

spec fn Office.is_mourned(self, id: DeceasedId) -> Bool {
  any _, household in @households { household.remembers.has(id) }
}

spec fn Office.is_mourned_by(self, id: DeceasedId, custom: Custom) -> Bool {
  any _, household in @households { @mourns_by(household, id, custom) }
}

spec fn Office.mourns_by(self, household: Household, id: DeceasedId, custom: Custom) -> Bool {
  household.remembers.get(id) is some(tie) and @custom_for(household, tie) == custom
}
