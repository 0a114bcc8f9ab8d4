// The letters of one run, at most one for each household.
import ./civil { Day }
import ./duty { duty_of }
import ./letter_backlog { LetterBacklog }
import ./letters { Letter, Section }
import ./notices { Facts, News, Notice, Particulars, Window }
import ./office { DeceasedId, Household, HouseholdId, Office }
import ./page
import ./schedule { Observance }
import ./standing { Told, held, news_about, news_in, standing_notices, told_of }

pub data Mailing { date: Day, synagogue: Text, letters: List<Letter> }

pub fn Mailing.pages(self) -> List<Text> {
  @letters.map(letter => page.text_of(letter.lines(@synagogue, @date)))
}

// A form feed starts each letter on a new page.
pub fn Mailing.text(self) -> Text { @pages().join("\u{c}") }

// The notice period is counted from `horizon`, and all else goes by today.
pub fn prepare(
  office: Office,
  sent: [Mailing],
  backlog: LetterBacklog,
  today: Day,
  horizon: Day,
) -> Mailing {
  claim result.date == today

  // A household gets at most one letter, and only while it's on the office's list.
  claim result.letters.all_distinct(letter => letter.household)
  claim every letter in result.letters {
    office.households.get(letter.household) is some(household)
      and letter.address == [household.name] + household.address
  }

  // A letter is worded for a family that mourns just where the office's files say that it does.
  claim every letter in result.letters {
    office.households.get(letter.household) is some(household)
      and knows_who_is_mourned(letter.sections, household)
  }

  claim every to, household in office.households {
    every id: DeceasedId {
      duty_of(office, household, id, held(sent, to, id), backlog.since_for(to, id), today, horizon)
        .is_done_by(news_in(result.letters, to, id))
    }
  }

  standing = standing_notices(sent)
  var letters = List<Letter>()
  for id, household in office.households {
    invariant every letter in letters { not _rest.has(letter.household) }
    invariant every to: HouseholdId, person: DeceasedId {
      if _rest.has(to) { news_in(letters, to, person).size == 0 }
    }

    invariant every to: HouseholdId, person: DeceasedId {
      if office.households.get(to) is some(done) and not _rest.has(to) {
        duty_of(
          office,
          done,
          person,
          held(sent, to, person),
          backlog.since_for(to, person),
          today,
          horizon,
        ).is_done_by(news_in(letters, to, person))
      }
    }

    sections =
      sections_for(office, id, household, standing.get(id) else Map(), backlog, today, horizon)
    if not sections.is_empty() {
      letters.push(Letter { household: id, address: full_address(household), sections })
    }
  }

  Mailing { date: today, synagogue: office.synagogue.name, letters }
}

spec fn knows_who_is_mourned(sections: [Section], household: Household) -> Bool {
  every section in sections {
    section.is_still_mourned == household.remembers.has(section.deceased)
  }
}

fn sections_for(
  office: Office,
  to: HouseholdId,
  household: Household,
  told: Told,
  backlog: LetterBacklog,
  today: Day,
  horizon: Day,
) -> List<Section> {
  claim knows_who_is_mourned(result, household)
  claim every id: DeceasedId {
    duty_of(office, household, id, told_of(told, id), backlog.since_for(to, id), today, horizon)
      .is_done_by(news_about(result, id))
  }

  var sections = List<Section>()
  people = household.remembers.keys() + told.keys().filter(id => not household.remembers.has(id))
  prove people.all_distinct(id => id)
  for index, id in people {
    invariant sections.all_distinct(section => section.deceased)
    invariant every section in sections {
      people[..index].has(section.deceased)
        and duty_of(
          office,
          household,
          section.deceased,
          told_of(told, section.deceased),
          backlog.since_for(to, section.deceased),
          today,
          horizon,
        ).is_met_by(section.news)
    }

    invariant every done in people[..index] {
      sections.any(section => section.deceased == done)
        or duty_of(
          office,
          household,
          done,
          told_of(told, done),
          backlog.since_for(to, done),
          today,
          horizon,
        ).is_done_by([])
    }

    if section_for(
      office,
      household,
      id,
      told.get(id) else [],
      backlog.since_for(to, id),
      today,
      horizon,
    ) is some(section) {
      sections.push(section)
    }
  }

  sorted = sections.sorted_by(first_day)
  prove every id: DeceasedId {
    duty_of(office, household, id, told_of(told, id), backlog.since_for(to, id), today, horizon)
      .is_done_by(news_about(sorted, id))
  } by {
    standing.only_section(sorted, id)
    spec owed =
      duty_of(office, household, id, told_of(told, id), backlog.since_for(to, id), today, horizon)
    prove people.has(id) or owed.is_done_by([])
    prove sorted.any(section => section.deceased == id) or owed.is_done_by([])
  }

  sorted
}

// Takes back what's still ahead, for someone whom the household is no longer listed as mourning.
fn withdrawal_of(id: DeceasedId, told: [Notice], today: Day) -> Section? {
  withdrawn = told.filter(notice => notice.observance.day >= today)
  name = (try withdrawn.last()).particulars.deceased_name
  Section {
    deceased: id,
    name,
    relationships: [],
    news: News { notices: [], withdrawn },
    confirmed: [],
    is_with_rabbi: false,
    is_still_mourned: false,
  }
}

// Returns none if the household has nothing new to hear about this person.
fn section_for(
  office: Office,
  household: Household,
  id: DeceasedId,
  told: [Notice],
  since: Day,
  today: Day,
  horizon: Day,
) -> Section? {
  claim if result is some(section) {
    section.deceased == id
      and section.is_still_mourned == household.remembers.has(id)
      and duty_of(office, household, id, told, since, today, horizon).is_met_by(section.news)
  } else {
    duty_of(office, household, id, told, since, today, horizon).is_done_by([])
  }

  tie = household.remembers.get(id) else return withdrawal_of(id, told, today)
  person = office.deceased[id]
  custom = office.custom_for(household, tie)
  scheduled = schedule.schedule_of(person.evidence, custom, office.calendar, today)
  particulars = Particulars { deceased_name: person.name, address: full_address(household) }
  window = Window { since, today, through: office.last_day_due(horizon) }
  facts = Facts {
    observances: scheduled.observances,
    particulars,
    window,
    wants_notices: household.wants_notices,
  }

  news = facts.news(told)

  // This puts the claims of `Facts.news` in a Duty's terms.
  spec owed = duty_of(office, household, id, told, since, today, horizon)
  proof duty.knows_what_stands(owed, told, news)
  prove every wrong in news.withdrawn {
    if facts.replacement(wrong) is some(right) { owed.knows_after(news, right) }
  }

  if news.is_empty() { return none }
  Section {
    deceased: id,
    name: person.name,
    relationships: tie.relationships,
    news,
    confirmed: confirmations(facts, news),
    is_with_rabbi: scheduled.doubt is not none,
    is_still_mourned: true,
    promises_notice: household.wants_notices,
    is_about_custom: scheduled.doubt is some(:first_year_unknown),
  }
}

// The observances that replace a withdrawn notice, but that the household already knew of.
fn confirmations(facts: Facts, news: News) -> List<Observance> {
  replacements = news.withdrawn.filter_map(notice => facts.replacement(notice))
  announced = news.notices.map(notice => notice.observance)
  facts.observances.filter(
    observance => replacements.has(observance) and not announced.has(observance)
  )
}

fn full_address(household: Household) -> List<Text> { [household.name] + household.address }

fn first_day(section: Section) -> Day {
  (section.news.notices + section.news.withdrawn)[0].observance.day
}
