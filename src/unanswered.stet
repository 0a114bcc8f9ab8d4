// The questions that a year of months.csv has raised. A date from outside the table can only be
// checked loosely, so the program remembers them, in case that year is dropped.
import ./calendar { Calendar }
import ./civil { Day }
import ./deaths { Doubt, Evidence, Sunset, Unanswered }
import ./hebrew { YearNumber }
import ./office { DeceasedId, Office }
import ./premature { Dates, dates_of }

// A question, as it was when the table last had all of `years`.
pub data Raised {
  dates: Dates,
  sunset: Sunset,
  years: List<YearNumber>,
  question: Unanswered,
  had_note: Bool,  // Whether the rabbi was given the office's note in place of this reason.
}

pub type Remembered = Map<DeceasedId, Raised>

// The question that has to stand as it was, because its row is the same but its year is gone.
pub fn standing(
  found: Remembered,
  id: DeceasedId,
  evidence: Evidence,
  calendar: Calendar,
) -> Unanswered? {
  raised = try found.get(id)
  if raised.dates != dates_of(evidence) or raised.sunset != evidence.sunset { return none }
  if raised.years.all(number => calendar.year(number) is not none) { return none }
  if raised.had_note and evidence.doubt is some(note) {
    return Unanswered { ..raised.question, doubt: :raised_by_office(note) }
  }

  raised.question
}

// Judges afresh each date but those whose questions stand. Taking a row out of deceased.csv doesn't
// change its dates.
pub fn updated(take found: Remembered, office: Office, today: Day) -> Remembered {
  // A question that stands is kept as it was, and so is one whose row is out.
  claim every id: DeceasedId {
    if office.deceased.get(id) is some(person)
        and standing(old found, id, person.evidence, office.calendar) is none {
      result.get(id) == raised_by(office.calendar, person.evidence, today)
    } else {
      result.get(id) == (old found).get(id)
    }
  }

  claim every id, person in office.deceased {
    standing(result, id, person.evidence, office.calendar)
      == standing(old found, id, person.evidence, office.calendar)
  }

  for id, person in office.deceased {
    if standing(found, id, person.evidence, office.calendar) is not none { continue }
    if raised_by(office.calendar, person.evidence, today) is some(raised) {
      found[id] = raised
    } else {
      _ = found.swap_remove(id)
    }
  }

  found
}

// This looks behind the office's note, which may be cleared after the year has gone.
fn raised_by(calendar: Calendar, evidence: Evidence, today: Day) -> Raised? {
  :uncertain(doubt) = Evidence { ..evidence, doubt: none }.finding(calendar, today) else return none
  if not needs_its_year(doubt) { return none }
  Raised {
    dates: dates_of(evidence),
    sunset: evidence.sunset,
    years: evidence.years_consulted(calendar),
    question: Unanswered { doubt, candidates: evidence.candidates(calendar) },
    had_note: evidence.finding(calendar, today) is :uncertain(:raised_by_office(_)),
  }
}

// The others don't come from the table's rows, and so aren't settled by dropping any.
table needs_its_year(doubt: Doubt) -> Bool {
  :dates_disagree or :no_such_date or :sunset_unknown               => true
  :raised_by_office(_) or :no_date or :outside_table or :which_adar => false
  :in_the_future or :recorded_too_soon or :first_year_unknown       => false
}

// The office's records, with each question that stands put beside its date.
pub fn marked(take office: Office, found: Remembered) -> Office {
  claim identical(result, Office { ..old office, deceased: result.deceased })
  claim every id: DeceasedId { result.deceased.has(id) == (old office).deceased.has(id) }
  claim every id, person in (old office).deceased {
    result.deceased.get(id) is some(same)
      and same.name == person.name
      and same.evidence == Evidence {
        ..person.evidence,
        unanswered: standing(found, id, person.evidence, result.calendar),
      }
  }

  for id, edit person in office.deceased {
    person.evidence.unanswered = standing(found, id, person.evidence, office.calendar)
  }

  office
}
