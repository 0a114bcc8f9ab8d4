// The yahrzeits that have been announced, withheld or listed, and not yet read. A correction can
// move one back to a week whose list is done with, so each is followed until it has been read.
import ./civil { Day }
import ./customs { Custom }
import ./mailing { Mailing }
import ./office { DeceasedId, HouseholdId, Office }
import ./readings { Entry, Reading }
import ./schedule { Observance, Schedule }
import ./withheld { Withheld }

// One that was listed has no household, since a list is for them all.
pub data Unread { household: HouseholdId?, deceased: DeceasedId, observance: Observance }

pub fn announced(sent: Mailing) -> List<Unread> {
  sent.letters.flat_map(letter => letter.sections.flat_map(section => {
    section.news.notices.map(notice => Unread {
      household: letter.household,
      deceased: section.deceased,
      observance: notice.observance,
    })
  }))
}

pub fn of_withheld(notice: Withheld) -> Unread {
  Unread { household: notice.household, deceased: notice.deceased, observance: notice.observance }
}

fn of_listed(entry: Entry) -> Unread {
  Unread { household: none, deceased: entry.deceased, observance: entry.observance }
}

// Leaves out those that have been read since the last run, and adds the names on the coming lists.
pub fn remaining(earlier: [Unread], lists: [Reading], today: Day) -> List<Unread> {
  already_read = readings.turns_in(lists.filter(list => list.sabbath <= today))
  coming = lists.filter(list => list.sabbath > today).flat_map(list => list.entries)
  earlier.filter(yahrzeit => not already_read.has(yahrzeit.turn())) + coming.map(of_listed)
}

fn Unread.turn(self) -> (DeceasedId, Day) { (@deceased, @observance.day.sabbath_on_or_before()) }

// Each of `dated` is on the day that it has now. The others have none, and stay where they were.
pub data Followed { dated: List<Unread> = [], undated: List<Unread> = [] }

pub fn followed(earlier: [Unread], office: Office, today: Day) -> Followed {
  remembered = office.customs_by_deceased()
  var found = Followed {}
  for yahrzeit in earlier {
    schedules = yahrzeit.schedules(office, remembered, today)
    observances = schedules.flat_map(scheduled => scheduled.observances)
    if schedule.replacement(observances, yahrzeit.observance) is some(observance) {
      found.dated.push(Unread { ..yahrzeit, observance })
    } else if schedules.any(scheduled => scheduled.doubt is not none)
        or Int(today - yahrzeit.observance.day) <= schedule.half_year {
      // It waits for as long as the rabbi takes, but not for ever if its row has been taken out.
      found.undated.push(yahrzeit)
    }
  }

  found
}

// It goes by its household's custom while that mourns the person, and otherwise as the lists do.
fn Unread.schedules(
  self,
  office: Office,
  remembered: Map<DeceasedId, List<Custom>>,
  today: Day,
) -> List<Schedule> {
  person = office.deceased.get(@deceased) else return []
  kept: List<Custom> = if @household is some(to) and office.custom_of(to, @deceased) is some(own) {
    [own]
  } else {
    remembered[@deceased]
  }

  kept.map(custom => schedule.schedule_of(person.evidence, custom, office.calendar, today))
}
