// Follows a withdrawn or withheld notice to the rabbi's answer, for the letters. He may rule for a
// day from before he was asked, which they wouldn't otherwise look back to.
import ./civil { Day }
import ./letter_backlog { Answer, LetterBacklog }
import ./letters { Section }
import ./mailing { Mailing }
import ./office { DeceasedId, HouseholdId, Office }
import ./schedule
import ./withheld { Withheld }

// The backlog that the last run `left`, reaching back to each day that he has given since.
pub fn added_to(
  left: LetterBacklog,
  sent: [Mailing],
  unsent: [Withheld],
  office: Office,
  today: Day,
) -> LetterBacklog {
  claim every to: HouseholdId, id: DeceasedId { result.since_for(to, id) <= left.since_for(to, id) }
  claim every to: HouseholdId, id: DeceasedId {
    since = result.since_for(to, id)
    since == left.since_for(to, id)
      or is_for_withdrawn(sent, to, id, since)
      or is_for_withheld(unsent, left, to, id, since)
  }

  var backlog = left
  backlog.reach_back_to_each(to_withdrawn(sent, left, office, today))
  backlog.reach_back_to_each(to_withheld(unsent, left, office, today))
  backlog
}

// The days that the rabbi has given in place of notices that were withdrawn to wait for him.
fn to_withdrawn(
  sent: [Mailing],
  backlog: LetterBacklog,
  office: Office,
  today: Day,
) -> List<Answer> {
  claim every answer in result, to: HouseholdId {
    if answer.is_for(to, answer.deceased) {
      is_for_withdrawn(sent, to, answer.deceased, answer.day)
    }
  }

  var answers = List<Answer>()
  for mailing in sent {
    for letter in mailing.letters {
      to = letter.household
      for section in letter.sections {
        if section.is_with_rabbi and mailing.date >= backlog.since_for(to, section.deceased) {
          answers += to_section(to, section, backlog, office, today)
        }
      }
    }
  }

  answers
}

fn to_section(
  to: HouseholdId,
  section: Section,
  backlog: LetterBacklog,
  office: Office,
  today: Day,
) -> List<Answer> {
  claim every answer in result {
    answer.deceased == section.deceased
      and (answer.household == to or (answer.household is none and not section.is_about_custom))
      and withdraws_near(section, answer.day)
  }

  id = section.deceased
  scheduled = office.schedule_for(to, id, today) else return []
  is_own = section.is_about_custom or backlog.has_own_question(to, id)
  section.news.withdrawn
    .filter_map(notice => schedule.replacement(scheduled.observances, notice.observance))
    .map(right => Answer {
      household: if is_own { to } else { none },
      deceased: id,
      day: right.day,
    })
}

// Whether a notice within half a year of this day was withdrawn to wait for the rabbi, other than
// for another household's custom.
spec fn is_for_withdrawn(sent: [Mailing], to: HouseholdId, id: DeceasedId, day: Day) -> Bool {
  any mailing in sent, letter in mailing.letters, section in letter.sections {
    section.deceased == id
      and section.is_with_rabbi
      and (letter.household == to or not section.is_about_custom)
      and withdraws_near(section, day)
  }
}

spec fn withdraws_near(section: Section, day: Day) -> Bool {
  any notice in section.news.withdrawn {
    -385 <= 2 * (Int(notice.observance.day) - Int(day)) <= 385
  }
}

// The days that he has given for the withheld notices that were waiting for him.
fn to_withheld(
  unsent: [Withheld],
  backlog: LetterBacklog,
  office: Office,
  today: Day,
) -> List<Answer> {
  claim every answer in result, to: HouseholdId {
    if answer.is_for(to, answer.deceased) {
      is_for_withheld(unsent, backlog, to, answer.deceased, answer.day)
    }
  }

  unsent.filter(notice => notice.stage(backlog, today) is :waiting).map(notice => {
    is_own = backlog.has_own_question(notice.household, notice.deceased)
    Answer {
      household: if is_own { notice.household } else { none },
      deceased: notice.deceased,
      day: notice.moved_to(office, today).day,
    }
  })
}

// Whether a withheld notice within half a year of this day was waiting for the rabbi, other than
// for another household's custom.
spec fn is_for_withheld(
  unsent: [Withheld],
  backlog: LetterBacklog,
  to: HouseholdId,
  id: DeceasedId,
  day: Day,
) -> Bool {
  any notice in unsent {
    notice.deceased == id
      and not notice.has_lapsed
      and if backlog.has_own_question(notice.household, id) {
        notice.household == to
      } else {
        backlog.dates.waiting.has(id)
      }
      and -385 <= 2 * (Int(notice.observance.day) - Int(day)) <= 385
  }
}
