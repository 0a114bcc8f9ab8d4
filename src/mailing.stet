// The letters of one run, at most one for each household.
import ./backlog { Backlog }
import ./civil { Day }
import ./letters { Letter, Section }
import ./notices { Facts, News, Notice, Particulars, Window }
import ./office { DeceasedId, Household, HouseholdId, Office }
import ./page
import ./schedule { Observance }
import ./standing { Told, standing_notices }

pub data Mailing { date: Day, synagogue: Text, letters: List<Letter> }

pub fn Mailing.pages(self) -> List<Text> {
  @letters.map(letter => page.text_of(letter.lines(@synagogue, @date)))
}

// A form feed starts each letter on a new page.
pub fn Mailing.text(self) -> Text { @pages().join("\u{c}") }

pub fn prepare(office: Office, sent: [Mailing], backlog: Backlog, today: Day) -> Mailing {
  standing = standing_notices(sent)
  var letters = List<Letter>()
  for id, household in office.households {
    sections = sections_for(office, household, standing.get(id) else Map(), backlog, today)
    if not sections.is_empty() {
      letters.push(Letter { household: id, address: full_address(household), sections })
    }
  }

  Mailing { date: today, synagogue: office.synagogue.name, letters }
}

fn sections_for(
  office: Office,
  household: Household,
  told: Told,
  backlog: Backlog,
  today: Day,
) -> List<Section> {
  // The notice period is counted to the evening, which is a day before the observance's own day.
  through = today + Day(office.synagogue.notice_days) + 1
  var sections = household.remembers.filter_map((id, _) => {
    window = Window { since: backlog.since_for(id), today, through }
    section_for(office, household, id, told.get(id) else [], window)
  })

  for id, notices in told {
    if not household.remembers.has(id) and withdrawal_of(id, notices, today) is some(section) {
      sections.push(section)
    }
  }

  sections.sorted_by(first_day)
}

// Takes back what's still ahead, for someone whom the household is no longer listed as mourning.
fn withdrawal_of(id: DeceasedId, told: [Notice], today: Day) -> Section? {
  withdrawn = told.filter(notice => notice.observance.day >= today)
  name = (try withdrawn.last()).particulars.deceased_name
  Section {
    deceased: id,
    name,
    relationships: [],
    news: News { notices: [], withdrawn },
    confirmed: [],
    is_with_rabbi: false,
  }
}

// Returns none if the household has nothing new to hear about this person.
fn section_for(
  office: Office,
  household: Household,
  id: DeceasedId,
  told: [Notice],
  window: Window,
) -> Section? {
  person = office.deceased[id]
  tie = household.remembers[id]
  custom = office.custom_for(household, tie)
  scheduled = schedule.schedule_of(person.evidence, custom, office.calendar, window.today)
  particulars = Particulars { deceased_name: person.name, address: full_address(household) }
  facts = Facts { observances: scheduled.observances, particulars, window }
  news = facts.news(told)
  if news.is_empty() { return none }
  Section {
    deceased: id,
    name: person.name,
    relationships: tie.relationships,
    news,
    confirmed: confirmations(facts, news),
    is_with_rabbi: scheduled.doubt is not none,
  }
}

// The observances that replace a withdrawn notice, but that the household already knew of.
fn confirmations(facts: Facts, news: News) -> List<Observance> {
  replacements = news.withdrawn.filter_map(notice => facts.replacement(notice))
  announced = news.notices.map(notice => notice.observance)
  facts.observances.filter(
    observance => replacements.has(observance) and not announced.has(observance)
  )
}

fn full_address(household: Household) -> List<Text> { [household.name] + household.address }

fn first_day(section: Section) -> Day {
  (section.news.notices + section.news.withdrawn)[0].observance.day
}
