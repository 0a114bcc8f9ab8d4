// Holds a date for the rabbi when it would otherwise come to be trusted with nobody having mended
// it. That could happen in two ways, and a run remembers enough to prevent both:
// - A date that's in the future must have been mistyped, but looks sound once its day has come.
// - A date that a year of months.csv shows to be unsound is only checked loosely if that year is
//   dropped.
import json { Json }
import ./calendar { Calendar }
import ./civil { Day }
import ./deaths { Doubt, Evidence, Hold, Sunset, Uncertainty }
import ./hebrew { HebrewDate, YearNumber }
import ./office { DeceasedId, Office }

// The cells of a row that a hold is about. A change to any of them has the date judged afresh.
pub data Dates { hebrew_date: HebrewDate?, civil_date: Day?, ruling: HebrewDate? }

pub fn dates_of(evidence: Evidence) -> Dates {
  Dates {
    hebrew_date: evidence.hebrew_date,
    civil_date: evidence.civil_date,
    ruling: evidence.ruling,
  }
}

// What the table found wrong with a row, when it last had all of `years`.
pub data Verdict {
  dates: Dates,
  // This is watched too, since it can answer an unknown sunset, or make two dates agree. It can't
  // mend a mistyped year, so a premature date stays held whatever its sunset becomes.
  sunset: Sunset,
  years: List<YearNumber>,
  uncertainty: Uncertainty,
  had_note: Bool,  // Whether the rabbi was given the office's note in place of this reason.
}

pub Verdict is Json { uncertainty as "question" }

pub data Holds {
  premature: Map<DeceasedId, Dates> = Map(),  // The dates that a run found to be in the future.
  verdicts: Map<DeceasedId, Verdict> = Map(),
}

// Takes note of what this run finds, and forgets the dates that have been changed.
pub fn Holds.updated(take self, office: Office, today: Day) -> Holds {
  // A date that's found to be in the future is held while it stays as it was, and no other is.
  claim every id, person in office.deceased {
    result.is_premature(id, person.evidence)
      == ((old self).is_premature(id, person.evidence)
        or person.evidence.finding(office.calendar, today) is :uncertain(:in_the_future))
  }

  // A verdict is kept as it was while its year is gone. Any other row is judged afresh.
  claim every id, person in office.deceased {
    hold = result.hold_on(id, person.evidence, office.calendar)
    result.verdicts.get(id)
      == if (old self).outlasted(id, person.evidence, office.calendar) is none {
        verdict_on(Evidence { ..person.evidence, hold }, office.calendar, today)
      } else {
        (old @verdicts).get(id)
      }
  }

  claim every id, person in office.deceased {
    result.outlasted(id, person.evidence, office.calendar)
      == (old self).outlasted(id, person.evidence, office.calendar)
  }

  // Taking a row out of deceased.csv doesn't change its dates.
  claim every id: DeceasedId {
    if not office.deceased.has(id) {
      result.premature.get(id) == (old @premature).get(id)
        and result.verdicts.get(id) == (old @verdicts).get(id)
    }
  }

  for id, person in office.deceased {
    dates = dates_of(person.evidence)
    if person.evidence.finding(office.calendar, today) is :uncertain(:in_the_future) {
      @premature[id] = dates
    } else if @premature.get(id) != dates {
      _ = @premature.swap_remove(id)
    }

    // The table judges second, so that it sees the date as the rabbi does. Otherwise it could find
    // another fault in a premature date, and his sheet would change when that year was dropped.
    hold = @hold_on(id, person.evidence, office.calendar)
    if hold is some(:year_dropped(_)) { continue }
    if verdict_on(Evidence { ..person.evidence, hold }, office.calendar, today) is some(verdict) {
      @verdicts[id] = verdict
    } else {
      _ = @verdicts.swap_remove(id)
    }
  }

  self
}

// The office's records, with each hold put beside its date.
pub fn Holds.marked(self, take office: Office) -> Office {
  claim identical(result, Office { ..old office, deceased: result.deceased })
  claim every id: DeceasedId { result.deceased.has(id) == (old office).deceased.has(id) }
  claim every id, person in (old office).deceased {
    hold = @hold_on(id, person.evidence, result.calendar)
    result.deceased.get(id) is some(same)
      and same.name == person.name
      and same.evidence == Evidence { ..person.evidence, hold }
  }

  for id, edit person in office.deceased {
    person.evidence.hold = @hold_on(id, person.evidence, office.calendar)
  }

  office
}

// A date may be held in both ways. The table's reason then comes first, as it did with its year.
fn Holds.hold_on(self, id: DeceasedId, evidence: Evidence, calendar: Calendar) -> Hold? {
  claim match @outlasted(id, evidence, calendar) {
    some(uncertainty) => result == Hold.year_dropped(uncertainty)
    none => result == if @is_premature(id, evidence) { Hold.premature } else { none }
  }

  if @outlasted(id, evidence, calendar) is some(uncertainty) { return :year_dropped(uncertainty) }
  if @premature.get(id) == dates_of(evidence) { :premature } else { none }
}

spec fn Holds.is_premature(self, id: DeceasedId, evidence: Evidence) -> Bool {
  @premature.get(id) is some(dates)
    and dates.hebrew_date == evidence.hebrew_date
    and dates.civil_date == evidence.civil_date
    and dates.ruling == evidence.ruling
}

// What the rabbi is still to be told, if this row is the same but the year that judged it is gone.
fn Holds.outlasted(self, id: DeceasedId, evidence: Evidence, calendar: Calendar) -> Uncertainty? {
  verdict = try @verdicts.get(id)
  if verdict.dates != dates_of(evidence) or verdict.sunset != evidence.sunset { return none }
  if verdict.years.all(number => calendar.year(number) is not none) { return none }
  if verdict.had_note and evidence.doubt is some(note) {
    return Uncertainty { ..verdict.uncertainty, doubt: :raised_by_office(note) }
  }

  verdict.uncertainty
}

// This looks behind the office's note, which may be cleared after the year has gone.
fn verdict_on(evidence: Evidence, calendar: Calendar, today: Day) -> Verdict? {
  :uncertain(doubt) = Evidence { ..evidence, doubt: none }.finding(calendar, today) else return none
  if not needs_its_year(doubt) { return none }
  Verdict {
    dates: dates_of(evidence),
    sunset: evidence.sunset,
    years: evidence.years_consulted(calendar),
    uncertainty: Uncertainty { doubt, candidates: evidence.candidates(calendar) },
    had_note: evidence.finding(calendar, today) is :uncertain(:raised_by_office(_)),
  }
}

// The others don't come from the table's rows, and so aren't settled by dropping any.
table needs_its_year(doubt: Doubt) -> Bool {
  :dates_disagree or :no_such_date or :sunset_unknown               => true
  :raised_by_office(_) or :no_date or :outside_table or :which_adar => false
  :in_the_future or :recorded_too_soon or :first_year_unknown       => false
}
