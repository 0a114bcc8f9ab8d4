// The dates of death that a run found to be in the future. They must have been mistyped, so the
// program remembers them, and doesn't trust them when their day comes.
import ./civil { Day }
import ./deaths { Evidence }
import ./hebrew { HebrewDate }
import ./office { DeceasedId, Office }

// Only a change to one of these has a date judged afresh.
pub data Dates { hebrew_date: HebrewDate?, civil_date: Day?, ruling: HebrewDate? }

pub type Premature = Map<DeceasedId, Dates>

pub fn dates_of(evidence: Evidence) -> Dates {
  Dates {
    hebrew_date: evidence.hebrew_date,
    civil_date: evidence.civil_date,
    ruling: evidence.ruling,
  }
}

// Whether this person's dates are among those that are remembered.
pub spec fn holds(found: Premature, id: DeceasedId, evidence: Evidence) -> Bool {
  found.get(id) is some(dates)
    and dates.hebrew_date == evidence.hebrew_date
    and dates.civil_date == evidence.civil_date
    and dates.ruling == evidence.ruling
}

// Adds the dates that are in the future today, and forgets those that have been changed. Taking a
// row out of deceased.csv doesn't change its dates.
pub fn updated(earlier: Premature, office: Office, today: Day) -> Premature {
  claim every id, person in office.deceased {
    holds(result, id, person.evidence)
      == (holds(earlier, id, person.evidence)
        or person.evidence.finding(office.calendar, today) is :uncertain(:in_the_future))
  }

  claim every id: DeceasedId {
    if not office.deceased.has(id) { result.get(id) == earlier.get(id) }
  }

  var found = earlier
  for id, person in office.deceased {
    dates = dates_of(person.evidence)
    if person.evidence.finding(office.calendar, today) is :uncertain(:in_the_future) {
      found[id] = dates
    } else if found.get(id) != dates {
      _ = found.swap_remove(id)
    }
  }

  found
}

// The office's records, with a mark on each date that's remembered.
pub fn marked(office: Office, found: Premature) -> Office {
  claim identical(result, Office { ..office, deceased: result.deceased })
  claim every id: DeceasedId { result.deceased.has(id) == office.deceased.has(id) }
  claim every id, person in office.deceased {
    result.deceased.get(id) is some(same)
      and same.name == person.name
      and same.evidence
        == Evidence { ..person.evidence, is_premature: holds(found, id, person.evidence) }
  }

  var known = office
  for id, person in office.deceased {
    known.deceased[id].evidence.is_premature = found.get(id) == dates_of(person.evidence)
  }

  known
}
