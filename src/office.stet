// What the office has on record, and how it's read from the office's files.
import csv
import json { Json }
import unicode
import ./calendar { Calendar }
import ./civil { Day }
import ./customs { Custom, FamilyCustom }
import ./deaths { Evidence }
import ./hebrew { HebrewDate }
import ./sheets { BadRow, Mistake }

pub type HouseholdId = distinct Text
pub type DeceasedId = distinct Text

type Filled = Text where not unicode.trim(it).is_empty(), "can't be blank"
type NoticeDays = Int where it >= 1

pub data Synagogue { name: Filled, notice_days: NoticeDays, rules: Custom }
Synagogue is Json

pub data Deceased { name: Text, evidence: Evidence }

pub data Household {
  name: Text,
  address: List<Text>,
  wants_notices: Bool = true,
  custom: FamilyCustom? = none,
  remembers: Map<DeceasedId, Tie> = Map(),
}

// How a household is tied to someone who died. A relationship reads as "father of Ruth".
pub data Tie { relationships: List<Text> = [], custom: FamilyCustom? = none }

pub data Office {
  synagogue: Synagogue,
  calendar: Calendar,
  deceased: Map<DeceasedId, Deceased> = Map(),
  households: Map<HouseholdId, Household> = Map(),
}

// The notice period is counted to the evening, which is a day before the observance's own day.
pub fn Office.last_day_due(self, horizon: Day) -> Day { horizon + Day(@synagogue.notice_days) + 1 }

// Whether the date of death itself is in question, whatever anyone's custom is.
pub fn Office.is_uncertain(self, id: DeceasedId, today: Day) -> Bool {
  @deceased.get(id) is some(person) and person.evidence.finding(@calendar, today) is :uncertain(_)
}

// A custom that's recorded for one relative comes first, then the household's, then the rabbi's.
pub fn Office.custom_for(self, household: Household, tie: Tie) -> Custom {
  claim result.leap_adar
    == (tie.custom?.leap_adar else household.custom?.leap_adar else @synagogue.rules.leap_adar)
  claim result.missing_30th
    == (tie.custom?.missing_30th
      else household.custom?.missing_30th
      else @synagogue.rules.missing_30th)
  claim result.missing_adar_30th
    == (tie.custom?.missing_adar_30th
      else household.custom?.missing_adar_30th
      else @synagogue.rules.missing_adar_30th)

  var custom = @synagogue.rules
  if household.custom is some(family) { custom = custom.overridden_by(family) }
  if tie.custom is some(family) { custom = custom.overridden_by(family) }
  custom
}

// Returns none unless there's such a household, and it mourns this person.
pub fn Office.custom_of(self, to: HouseholdId, id: DeceasedId) -> Custom? {
  household = try @households.get(to)
  @custom_for(household, try household.remembers.get(id))
}

// Each household, with each person whom it mourns.
pub fn Office.ties(self) -> List<(HouseholdId, DeceasedId)> {
  claim every to: HouseholdId, id: DeceasedId {
    result.has((to, id)) == (@custom_of(to, id) is not none)
  }

  @households.keys().flat_map(to => @households[to].remembers.keys().map(id => (to, id)))
}

// The customs by which each person is remembered. Someone with no mourners has the default.
pub fn Office.customs_by_deceased(self) -> Map<DeceasedId, List<Custom>> {
  claim every id: DeceasedId, custom: Custom {
    lists(result, id, custom) == @remembers_by(id, custom)
  }

  var found = @mourners_customs()
  spec mourned = found
  for id, _ in @deceased {
    invariant every other: DeceasedId {
      if @deceased.has(other) and not _rest.has(other) and not mourned.has(other) {
        found.get(other) is some(kept) and kept == [@synagogue.rules]
      } else {
        found.get(other) == mourned.get(other)
      }
    }

    if not found.has(id) { found[id] = [@synagogue.rules] }
  }

  found
}

fn Office.mourners_customs(self) -> Map<DeceasedId, List<Custom>> {
  claim every id: DeceasedId { result.has(id) == @is_mourned(id) }
  claim every id: DeceasedId, custom: Custom {
    lists(result, id, custom) == @is_mourned_by(id, custom)
  }

  var found = Map<DeceasedId, List<Custom>>()
  for _, household in @households {
    invariant every id: DeceasedId {
      found.has(id)
        == any key, done in @households { not _rest.has(key) and done.remembers.has(id) }
    }

    invariant every id: DeceasedId, custom: Custom {
      lists(found, id, custom)
        == any key, done in @households { not _rest.has(key) and @mourns_by(done, id, custom) }
    }

    @collect_customs(edit found, household)
  }

  found
}

fn Office.collect_customs(self, edit found: Map<DeceasedId, List<Custom>>, household: Household) {
  claim every id: DeceasedId {
    found.has(id) == ((old found).has(id) or household.remembers.has(id))
  }

  claim every id: DeceasedId, custom: Custom {
    lists(found, id, custom) == (lists(old found, id, custom) or @mourns_by(household, id, custom))
  }

  for id, tie in household.remembers {
    invariant every other: DeceasedId, custom: Custom {
      lists(found, other, custom)
        == (lists(old found, other, custom)
          or (not _rest.has(other) and @mourns_by(household, other, custom)))
    }

    found.get_or_insert(id, []).push_unique(@custom_for(household, tie))
  }
}

pub spec fn lists(found: Map<DeceasedId, List<Custom>>, id: DeceasedId, custom: Custom) -> Bool {
  found.get(id) is some(kept) and kept.has(custom)
}

pub spec fn Office.remembers_by(self, id: DeceasedId, custom: Custom) -> Bool {
  opaque

  if @is_mourned(id) {
    @is_mourned_by(id, custom)
  } else {
    @deceased.has(id) and custom == @synagogue.rules
  }
}

// Everyone is remembered by some custom.
pub proof fn Office.has_a_custom(self, id: DeceasedId) {
  claim if @deceased.has(id) {
    any custom: Custom { @remembers_by(id, custom) }
  }

  prove every _, household in @households {
    if household.remembers.get(id) is some(tie) { @remembers_by(id, @custom_for(household, tie)) }
  }
}

spec fn Office.is_mourned(self, id: DeceasedId) -> Bool {
  any _, household in @households { household.remembers.has(id) }
}

spec fn Office.is_mourned_by(self, id: DeceasedId, custom: Custom) -> Bool {
  any _, household in @households { @mourns_by(household, id, custom) }
}

spec fn Office.mourns_by(self, household: Household, id: DeceasedId, custom: Custom) -> Bool {
  household.remembers.get(id) is some(tie) and @custom_for(household, tie) == custom
}

// `text_of` gives the contents of the file with that name.
pub fn parse<E>(text_of: fn(Str) -> Text fails E) -> Office {
  settings = text_of("synagogue.json")
  synagogue = json.decode_strict<Synagogue>(settings) catch e {
    fail Mistake { file: "synagogue.json", message: "{e}" }
  }

  if synagogue.name.lines().any(line => line.has_controls()) {
    fail Mistake { file: "synagogue.json", message: "the name has a control character" }
  }

  var office = Office { synagogue, calendar: calendar.parse(text_of(calendar.file)) }
  sheets.each_row<DeceasedRow>(
    "deceased.csv",
    text_of("deceased.csv"),
    row => office.add_deceased(row),
  )
  sheets.each_row<HouseholdRow>(
    "households.csv",
    text_of("households.csv"),
    row => office.add_household(row),
    optional_columns: ["notices"],
  )
  sheets.each_row<MournerRow>(
    "mourners.csv",
    text_of("mourners.csv"),
    row => office.add_mourner(row),
  )
  sheets.each_row<CustomRow>("customs.csv", text_of("customs.csv"), row => office.add_custom(row))
  office
}

data DeceasedRow is csv.Csv {
  id: Filled,
  name: Filled,
  hebrew_date: HebrewDate?,
  civil_date: Day?,
  sunset: deaths.Sunset?,
  doubt: Text?,
  ruling: HebrewDate?,
}

fn Office.add_deceased(edit self, row: DeceasedRow) {
  id = DeceasedId(printable(row.id))
  if @deceased.has(id) { fail BadRow { message: "the id {id} is used twice" } }
  evidence = Evidence {
    hebrew_date: row.hebrew_date,
    civil_date: row.civil_date,
    sunset: row.sunset else :unknown,
    doubt: row.doubt.map(one_line),
    ruling: row.ruling,
  }

  @deceased[id] = Deceased { name: one_line(row.name), evidence }
}

type YesOrNo = yes | no

data HouseholdRow is csv.Csv { id: Filled, name: Filled, address: Text, notices: YesOrNo? }

fn Office.add_household(edit self, row: HouseholdRow) {
  id = HouseholdId(printable(row.id))
  if @households.has(id) { fail BadRow { message: "the id {id} is used twice" } }
  address = row.address.replace(";", "\n").lines().map(one_line).filter(line => not line.is_empty())
  if address.is_empty() { fail BadRow { message: "{id} needs an address" } }
  wants_notices = (row.notices else :yes) is :yes
  @households[id] = Household { name: one_line(row.name), address, wants_notices }
}

data MournerRow is csv.Csv {
  household: Filled,
  deceased: Filled,
  relationship: Text?,
  mourner: Filled,
}

fn Office.add_mourner(edit self, row: MournerRow) {
  id = DeceasedId(printable(row.deceased))
  if not @deceased.has(id) { fail BadRow { message: "{id} isn't in deceased.csv" } }
  edit household =
    @households.get(HouseholdId(printable(row.household))) else fail no_household(row.household)
  relationship = one_line("{row.relationship else "loved one"} of {row.mourner}")
  household.remembers.get_or_insert(id, Tie {}).relationships.push_unique(relationship)
}

data CustomRow is csv.Csv {
  household: Filled,
  deceased: Text?,
  leap_adar: customs.LeapAdar?,
  missing_30th: customs.Missing30th?,
  missing_adar_30th: customs.MissingAdar30th?,
}

fn Office.add_custom(edit self, row: CustomRow) {
  edit household =
    @households.get(HouseholdId(printable(row.household))) else fail no_household(row.household)
  id = row.deceased else return set_once(edit household.custom, row)
  edit tie = household.remembers.get(DeceasedId(printable(id)))
    else fail BadRow { message: "mourners.csv doesn't tie {row.household} to {id}" }
  set_once(edit tie.custom, row)
}

fn set_once(edit custom: FamilyCustom?, row: CustomRow) {
  if custom is not none {
    fail BadRow { message: "an earlier line already has this custom" }
  }

  custom = FamilyCustom {
    leap_adar: row.leap_adar,
    missing_30th: row.missing_30th,
    missing_adar_30th: row.missing_adar_30th,
  }
}

fn no_household(id: Str) -> BadRow { BadRow { message: "{id} isn't in households.csv" } }

// Evens out the spaces, so that tidying a cell doesn't send a family a correction.
fn one_line(cell: Str) -> Text { printable(unicode.words(cell).join(" ")) }

fn printable(cell: Str) -> Text {
  if cell.has_controls() { fail BadRow { message: "a cell has a control character" } }
  cell
}
