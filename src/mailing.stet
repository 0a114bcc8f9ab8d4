// The letters of one run, at most one for each household.
import ./civil { Day }
import ./duty { duty_of }
import ./letter_backlog { LetterBacklog }
import ./letters { Letter, Section }
import ./notices { Facts, News, Notice, Particulars, Window }
import ./office { DeceasedId, Household, HouseholdId, Office }
import ./page
import ./schedule { Observance }
import ./standing { Told, held, news_about, news_in, standing_notices, told_of }

pub data Mailing { date: Day, synagogue: Text, letters: List<Letter> }

pub fn Mailing.pages(self) -> List<Text> {
  @letters.map(letter => page.text_of(letter.lines(@synagogue, @date)))
}

// A form feed starts each letter on a new page.
pub fn Mailing.text(self) -> Text { @pages().join("\u{c}") }

// All that one run's letters go by, besides the mailings before it.
pub data LetterRun {
  office: read Office,
  backlog: LetterBacklog,
  today: Day,
  horizon: Day,  // Today, or the last day of a closure. The notice period is counted from it.
}

// The days that the run answers for, to one household about one person.
pub fn LetterRun.window(self, to: HouseholdId, id: DeceasedId) -> Window {
  Window {
    since: @backlog.since_for(to, id),
    today: @today,
    through: @office.last_day_due(@horizon),
  }
}

pub fn LetterRun.prepare(self, sent: [Mailing]) -> Mailing {
  claim result.date == @today

  // A household gets at most one letter, and only while it's on the office's list.
  claim result.letters.all_distinct(letter => letter.household)
  claim every letter in result.letters {
    @office.households.get(letter.household) is some(household)
      and letter.address == [household.name] + household.address
  }

  // A letter is worded for a family that mourns just where the office's files say that it does.
  claim every letter in result.letters {
    @office.households.get(letter.household) is some(household)
      and knows_who_is_mourned(letter.sections, household)
  }

  claim every to, household in @office.households { @serves(to, household, sent, result.letters) }

  standing = standing_notices(sent)
  var letters = List<Letter>()
  for to, household in @office.households {
    invariant every letter in letters { not _rest.has(letter.household) }
    invariant every other: HouseholdId, id: DeceasedId {
      if _rest.has(other) { news_in(letters, other, id).size == 0 }
    }

    invariant every other, done in @office.households {
      _rest.has(other) or @serves(other, done, sent, letters)
    }

    sections = @sections_for(to, household, standing.get(to) else Map())
    if not sections.is_empty() {
      letters.push(Letter { household: to, address: full_address(household), sections })
    }
  }

  Mailing { date: @today, synagogue: @office.synagogue.name, letters }
}

// Whether these letters tell a household what it's owed about everyone, after what it was `sent`.
pub spec fn LetterRun.serves(
  self,
  to: HouseholdId,
  household: Household,
  sent: [Mailing],
  letters: [Letter],
) -> Bool {
  every id: DeceasedId {
    duty_of(self, to, household, id, held(sent, to, id)).is_done_by(news_in(letters, to, id))
  }
}

spec fn knows_who_is_mourned(sections: [Section], household: Household) -> Bool {
  every section in sections {
    section.is_still_mourned == household.remembers.has(section.deceased)
  }
}

fn LetterRun.sections_for(
  self,
  to: HouseholdId,
  household: Household,
  told: Told,
) -> List<Section> {
  claim knows_who_is_mourned(result, household)
  claim every id: DeceasedId {
    duty_of(self, to, household, id, told_of(told, id)).is_done_by(news_about(result, id))
  }

  people = household.remembers.keys() + told.keys().filter(id => not household.remembers.has(id))
  sections = people.filter_map(id => @section_for(to, household, id, told.get(id) else []))
  prove people.all_distinct(id => id)
  prove sections.all_distinct(section => section.deceased)
  sorted = sections.sorted_by(first_day)
  prove every id: DeceasedId {
    duty_of(self, to, household, id, told_of(told, id)).is_done_by(news_about(sorted, id))
  } by {
    standing.only_section(sorted, id)
    spec owed = duty_of(self, to, household, id, told_of(told, id))
    prove people.has(id) or owed.is_done_by([])
    prove sorted.any(section => section.deceased == id) or owed.is_done_by([])
  }

  sorted
}

// Takes back what's still ahead, for someone whom the household is no longer listed as mourning.
fn withdrawal_of(id: DeceasedId, told: [Notice], today: Day) -> Section? {
  withdrawn = told.filter(notice => notice.observance.day >= today)
  name = (try withdrawn.last()).particulars.deceased_name
  Section {
    deceased: id,
    name,
    relationships: [],
    news: News { notices: [], withdrawn },
    confirmed: [],
    is_with_rabbi: false,
    is_still_mourned: false,
  }
}

// Returns none if the household has nothing new to hear about this person.
fn LetterRun.section_for(
  self,
  to: HouseholdId,
  household: Household,
  id: DeceasedId,
  told: [Notice],
) -> Section? {
  spec owed = duty_of(self, to, household, id, told)
  claim if result is some(section) {
    section.deceased == id
      and section.is_still_mourned == household.remembers.has(id)
      and owed.is_met_by(section.news)
  } else {
    owed.is_done_by([])
  }

  tie = household.remembers.get(id) else return withdrawal_of(id, told, @today)
  person = @office.deceased[id]
  custom = @office.custom_for(household, tie)
  scheduled = schedule.schedule_of(person.evidence, custom, @office.calendar, @today)
  facts = Facts {
    observances: scheduled.observances,
    particulars: Particulars { deceased_name: person.name, address: full_address(household) },
    window: @window(to, id),
    wants_notices: household.wants_notices,
  }

  news = facts.news(told)

  // This puts the claims of `Facts.news` in a Duty's terms.
  proof duty.knows_what_stands(owed, told, news)
  prove every wrong in news.withdrawn {
    if facts.replacement(wrong) is some(right) { owed.knows_after(news, right) }
  }

  if news.is_empty() { return none }
  Section {
    deceased: id,
    name: person.name,
    relationships: tie.relationships,
    news,
    confirmed: confirmations(facts, news),
    is_with_rabbi: scheduled.doubt is not none,
    is_still_mourned: true,
    promises_notice: household.wants_notices,
    is_about_custom: scheduled.doubt is some(:first_year_unknown),
  }
}

// The observances that replace a withdrawn notice, but that the household already knew of.
fn confirmations(facts: Facts, news: News) -> List<Observance> {
  replacements = news.withdrawn.filter_map(notice => facts.replacement(notice))
  announced = news.notices.map(notice => notice.observance)
  facts.observances.filter(
    observance => replacements.has(observance) and not announced.has(observance)
  )
}

fn full_address(household: Household) -> List<Text> { [household.name] + household.address }

fn first_day(section: Section) -> Day {
  (section.news.notices + section.news.withdrawn)[0].observance.day
}
