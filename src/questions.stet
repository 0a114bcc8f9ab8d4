// The uncertain dates, and the sheet that puts them to the rabbi.
import ./backlog { Backlog }
import ./calendar { Calendar }
import ./civil { Day }
import ./customs { Custom }
import ./deaths { Doubt, Evidence }
import ./hebrew { HebrewDate, YearNumber }
import ./office { DeceasedId, Office }
import ./page
import ./schedule

// `earliest` is the first day on which an observance that's being held up could fall.
pub data Question {
  deceased: DeceasedId,
  doubt: Doubt,
  candidates: List<HebrewDate>,
  earliest: Day?,
}

// The most pressing come first.
pub fn open_questions(office: Office, backlog: Backlog, today: Day) -> List<Question> {
  claim every id: DeceasedId {
    result.any(question => question.deceased == id) == is_with_rabbi(office, id, today)
  }

  var questions = List<Question>()
  remembered = office.customs_by_deceased()
  for id, customs in remembered {
    invariant every other: DeceasedId {
      questions.any(question => question.deceased == other)
        == (not _rest.has(other) and is_with_rabbi(office, other, today))
    }

    evidence = office.deceased[id].evidence
    found = first_doubt(evidence, customs, office.calendar, today)
    prove (found is not none) == is_with_rabbi(office, id, today)
    doubt = found else continue
    earliest = earliest_day(evidence, office.calendar, backlog.since_for(id), today)
    candidates = evidence.candidates(office.calendar)
    questions.push(Question { deceased: id, doubt, candidates, earliest })
  }

  questions.sorted_by(question => (question.earliest is none, question.earliest else today))
}

fn first_doubt(evidence: Evidence, customs: [Custom], calendar: Calendar, today: Day) -> Doubt? {
  claim (result is not none) == any custom in customs {
    schedule.schedule_of(evidence, custom, calendar, today).doubt is not none
  }

  for custom in customs {
    if schedule.schedule_of(evidence, custom, calendar, today).doubt is some(doubt) { return doubt }
  }

  none
}

// Whether the date is uncertain by any of the customs by which this person is remembered.
pub spec fn is_with_rabbi(office: Office, id: DeceasedId, today: Day) -> Bool {
  opaque

  person = office.deceased.get(id) else return false
  any custom: Custom {
    office.remembers_by(id, custom)
      and schedule.schedule_of(person.evidence, custom, office.calendar, today).doubt is not none
  }
}

// Between them, these give every date that any custom could.
const possible_customs = [
  Custom { leap_adar: :both, missing_30th: :day_29, missing_adar_30th: :shevat_30 },
  Custom { leap_adar: :both, missing_30th: :next_month, missing_adar_30th: :adar_29 },
  Custom { leap_adar: :both, missing_30th: :next_month, missing_adar_30th: :nisan_1 },
]

fn earliest_day(evidence: Evidence, calendar: Calendar, since: Day, today: Day) -> Day? {
  var days = List<Day>()
  for candidate in evidence.candidates(calendar) {
    year_of_death = year_if_confirmed(evidence, candidate, calendar, today)
    for year in calendar.years {
      if year_of_death is some(number) and year.number <= number { continue }
      days += possible_customs
        .flat_map(custom => custom.dates_in(year, candidate.month_day, none))
        .map(date => year.day_of(date))
    }
  }

  days.filter(day => day >= since).min()
}

// The year of the death, if the rabbi were to rule for this candidate. A year that he couldn't
// confirm may be mistyped, so it rules nothing out. That goes for any premature date. But a dropped
// year's hold is left out, so that the sheet gives the same day as it did with that year.
fn year_if_confirmed(
  evidence: Evidence,
  candidate: HebrewDate,
  calendar: Calendar,
  today: Day,
) -> YearNumber? {
  if evidence.hold is some(:premature) { return none }
  ruled = Evidence { ..evidence, ruling: candidate, hold: none }
  if ruled.finding(calendar, today) is :settled(died) { died.year } else { none }
}

pub fn sheet(
  questions: [Question],
  office: Office,
  today: Day,
  closed_through: Day? = none,
) -> Text {
  var lines: List<Text> = ["Yahrzeit questions for the rabbi", today.in_words(), ""]
  lines += page.paragraph(
    if questions.is_empty() { "No dates are in question." } else { instructions }
  )
  for question in questions { lines += question.lines(office, closed_through) }
  page.text_of(lines)
}

const instructions = "Notices and readings wait for your answers. The office enters each answer, a Hebrew date of death, in the ruling column of deceased.csv."

fn Question.lines(self, office: Office, closed_through: Day?) -> List<Text> {
  person = office.deceased[@deceased]
  evidence = person.evidence
  var lines: List<Text> = ["{person.name} ({@deceased})"]
  lines += page.wrapped(explanation(@doubt))
  if evidence.civil_date is some(day) {
    lines.push("  Civil date: {day.in_words()} (sunset: {evidence.sunset.name})")
  }

  candidates = @candidates.map(date => "{date}")
  if not candidates.is_empty() { lines.push("  Hebrew date: {candidates.join(" or ")}") }
  if @earliest is some(day) {
    lines.push("  Could begin: the evening of {day.eve().in_words()}")
    if closed_through is some(last_day) and day.eve() < last_day.next_sabbath() {
      lines.push("  Urgent: the office is closed through {last_day.in_words()}")
    }
  }

  for _, household in office.households {
    if household.remembers.has(@deceased) { lines.push("  Family: {household.name}") }
  }

  lines + [""]
}

fn explanation(doubt: Doubt) -> Text {
  match doubt {
    :raised_by_office(note) => "The office asks: {note}"
    :no_date => "No date of death is recorded."
    :sunset_unknown => "It isn't known whether the death was before or after sunset."
    :dates_disagree => "The Hebrew and civil dates on record disagree."
    :outside_table => "Only a civil date is recorded, and months.csv doesn't reach back to it."
    :no_such_date => "That Hebrew year had no such date."
    :in_the_future => "The date of death on record hasn't come yet."
    :recorded_too_soon => "The date of death was on record before it had come."
    :which_adar => "With no year on record, this could be Adar, Adar I or Adar II."
    :first_year_unknown => "The custom goes by the year after the death, which isn't known or isn't in months.csv. Supply that year, or record another custom in customs.csv."
  }
}
