// Reads the office's files, and refuses those whose rows don't fit together.
import csv
import json
import unicode
import ./calendar
import ./civil { Day }
import ./customs { FamilyCustom }
import ./deaths { Evidence, Sunset }
import ./hebrew { HebrewDate }
import ./office { Deceased, DeceasedId, Filled, Household, HouseholdId, Office, Synagogue, Tie }
import ./sheets { BadRow, Mistake }

// `text_of` gives the contents of the file with that name.
pub fn parse<E>(text_of: fn(Str) -> Text fails E) -> Office {
  settings = text_of("synagogue.json")
  synagogue = json.decode_strict<Synagogue>(settings) catch e {
    fail Mistake { file: "synagogue.json", message: "{e}" }
  }

  if synagogue.name.lines().any(line => line.has_controls()) {
    fail Mistake { file: "synagogue.json", message: "the name has a control character" }
  }

  var office = Office { synagogue, calendar: calendar.parse(text_of(calendar.file)) }
  sheets.each_row<DeceasedRow>(
    "deceased.csv",
    text_of("deceased.csv"),
    row => add_deceased(edit office, row),
  )
  sheets.each_row<HouseholdRow>(
    "households.csv",
    text_of("households.csv"),
    row => add_household(edit office, row),
    optional_columns: ["notices"],
  )
  sheets.each_row<MournerRow>(
    "mourners.csv",
    text_of("mourners.csv"),
    row => add_mourner(edit office, row),
  )
  sheets.each_row<CustomRow>(
    "customs.csv",
    text_of("customs.csv"),
    row => add_custom(edit office, row),
  )
  office
}

data DeceasedRow is csv.Csv {
  id: Filled,
  name: Filled,
  hebrew_date: HebrewDate?,
  civil_date: Day?,
  sunset: Sunset?,
  doubt: Text?,
  ruling: HebrewDate?,
}

fn add_deceased(edit office: Office, row: DeceasedRow) {
  id = DeceasedId(printable(row.id))
  if office.deceased.has(id) { fail BadRow { message: "the id {id} is used twice" } }
  evidence = Evidence {
    hebrew_date: row.hebrew_date,
    civil_date: row.civil_date,
    sunset: row.sunset else :unknown,
    doubt: row.doubt.map(one_line),
    ruling: row.ruling,
  }

  office.deceased[id] = Deceased { name: one_line(row.name), evidence }
}

type YesOrNo = yes | no

data HouseholdRow is csv.Csv { id: Filled, name: Filled, address: Text, notices: YesOrNo? }

fn add_household(edit office: Office, row: HouseholdRow) {
  id = HouseholdId(printable(row.id))
  if office.households.has(id) { fail BadRow { message: "the id {id} is used twice" } }
  address = row.address.replace(";", "\n").lines().map(one_line).filter(line => not line.is_empty())
  if address.is_empty() { fail BadRow { message: "{id} needs an address" } }
  wants_notices = (row.notices else :yes) is :yes
  office.households[id] = Household { name: one_line(row.name), address, wants_notices }
}

data MournerRow is csv.Csv {
  household: Filled,
  deceased: Filled,
  relationship: Text?,
  mourner: Filled,
}

fn add_mourner(edit office: Office, row: MournerRow) {
  id = DeceasedId(printable(row.deceased))
  if not office.deceased.has(id) { fail BadRow { message: "{id} isn't in deceased.csv" } }
  edit household = office.households.get(HouseholdId(printable(row.household)))
    else fail no_household(row.household)
  relationship = one_line("{row.relationship else "loved one"} of {row.mourner}")
  household.remembers.get_or_insert(id, Tie {}).relationships.push_unique(relationship)
}

data CustomRow is csv.Csv {
  household: Filled,
  deceased: Text?,
  leap_adar: customs.LeapAdar?,
  missing_30th: customs.Missing30th?,
  missing_adar_30th: customs.MissingAdar30th?,
}

fn add_custom(edit office: Office, row: CustomRow) {
  edit household = office.households.get(HouseholdId(printable(row.household)))
    else fail no_household(row.household)
  id = row.deceased else return set_once(edit household.custom, row)
  edit tie = household.remembers.get(DeceasedId(printable(id)))
    else fail BadRow { message: "mourners.csv doesn't tie {row.household} to {id}" }
  set_once(edit tie.custom, row)
}

fn set_once(edit custom: FamilyCustom?, row: CustomRow) {
  if custom is not none {
    fail BadRow { message: "an earlier line already has this custom" }
  }

  custom = FamilyCustom {
    leap_adar: row.leap_adar,
    missing_30th: row.missing_30th,
    missing_adar_30th: row.missing_adar_30th,
  }
}

fn no_household(id: Str) -> BadRow { BadRow { message: "{id} isn't in households.csv" } }

// Evens out the spaces, so that tidying a cell doesn't send a family a correction.
fn one_line(cell: Str) -> Text { printable(unicode.words(cell).join(" ")) }

fn printable(cell: Str) -> Text {
  if cell.has_controls() { fail BadRow { message: "a cell has a control character" } }
  cell
}
