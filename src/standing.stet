// What each household has been told so far, worked out from the mailings on record.
import ./letters { Letter, Section }
import ./mailing { Mailing }
import ./notices { News, Notice, held_after, held_in_turn }
import ./office { DeceasedId, HouseholdId }

// The notices that one household has been sent, and that haven't been withdrawn since.
pub type Told = Map<DeceasedId, List<Notice>>

pub fn standing_notices(sent: [Mailing]) -> Map<HouseholdId, Told> {
  claim every to: HouseholdId, id: DeceasedId { told_to(result, to, id) == held(sent, to, id) }

  var standing = Map<HouseholdId, Told>()
  for index, mailing in sent {
    note_letters(edit standing, mailing.letters)
    prove every to: HouseholdId, id: DeceasedId {
      told_to(standing, to, id) == held(sent[..index + 1], to, id)
    } by {
      held_in_turn(heard(sent[..index], to, id), news_in(mailing.letters, to, id), [])
    }
  }

  standing
}

fn note_letters(edit standing: Map<HouseholdId, Told>, letters: [Letter]) {
  claim every to: HouseholdId, id: DeceasedId {
    told_to(standing, to, id) == held_after(news_in(letters, to, id), told_to(old standing, to, id))
  }

  for index, letter in letters {
    invariant every to: HouseholdId, id: DeceasedId {
      told_to(standing, to, id)
        == held_after(news_in(letters[..index], to, id), told_to(old standing, to, id))
    }

    note_sections(edit standing.get_or_insert(letter.household, Map()), letter.sections)
    prove every to: HouseholdId, id: DeceasedId {
      told_to(standing, to, id)
        == held_after(news_in(letters[..index + 1], to, id), told_to(old standing, to, id))
    } by {
      held_in_turn(
        news_in(letters[..index], to, id),
        news_about(letter.sections, id),
        told_to(old standing, to, id),
      )
    }
  }
}

fn note_sections(edit told: Told, sections: [Section]) {
  claim every id: DeceasedId {
    told_of(told, id) == held_after(news_about(sections, id), told_of(old told, id))
  }

  for index, section in sections {
    invariant every id: DeceasedId {
      told_of(told, id) == held_after(news_about(sections[..index], id), told_of(old told, id))
    }

    edit notices = told.get_or_insert(section.deceased, [])
    notices = section.news.applied_to(notices)
  }
}

pub spec fn told_of(told: Told, id: DeceasedId) -> [Notice] { told.get(id) else [] }

pub spec fn told_to(standing: Map<HouseholdId, Told>, to: HouseholdId, id: DeceasedId) -> [Notice] {
  if standing.get(to) is some(told) { told_of(told, id) } else { [] }
}

// The notices about one person that a household has been sent, and that haven't been withdrawn.
pub spec fn held(sent: [Mailing], to: HouseholdId, id: DeceasedId) -> [Notice] {
  held_after(heard(sent, to, id), [])
}

// All that these mailings say to one household about one person, in order.
pub spec fn heard(sent: [Mailing], to: HouseholdId, id: DeceasedId) -> [News] {
  last = sent.last() else return []
  heard(sent[..sent.size - 1], to, id) + news_in(last.letters, to, id)
}

pub spec fn news_in(letters: [Letter], to: HouseholdId, id: DeceasedId) -> [News] {
  claim result.size == 0 or letters.any(letter => letter.household == to)

  last = letters.last() else return []
  earlier = news_in(letters[..letters.size - 1], to, id)
  if last.household == to { earlier + news_about(last.sections, id) } else { earlier }
}

pub spec fn news_about(sections: [Section], id: DeceasedId) -> [News] {
  last = sections.last() else return []
  earlier = news_about(sections[..sections.size - 1], id)
  if last.deceased == id { earlier + [last.news] } else { earlier }
}

pub proof fn only_section(sections: [Section], id: DeceasedId) {
  require sections.all_distinct(section => section.deceased)

  claim every section in sections {
    if section.deceased == id { news_about(sections, id) == [section.news] }
  }

  claim sections.any(section => section.deceased == id) or news_about(sections, id).size == 0

  if sections.size > 0 { only_section(sections[..sections.size - 1], id) }
}
