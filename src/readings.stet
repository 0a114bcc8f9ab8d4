// The list of names that's read on a Sabbath, for the yahrzeits from that day to the next Friday.
import unicode
import ./backlog { Backlog }
import ./civil { Day }
import ./customs { Custom }
import ./office { DeceasedId, Office }
import ./schedule { Observance }

pub data Entry { deceased: DeceasedId, name: Text, observance: Observance }

pub data Reading { sabbath: Day, entries: List<Entry> }

// Makes afresh the lists whose Sabbaths haven't come, up to the first after `horizon`, and returns
// them.
pub fn remake(
  edit readings: List<Reading>,
  backlog: Backlog,
  office: Office,
  today: Day,
  horizon: Day,
) -> List<Reading> {
  require today <= horizon
  proved require every list in readings, entry in list.entries {
    list.sabbath <= today or Int(entry.observance.day) < week_of(horizon) + 14
  }

  proved require every list in readings, entry in list.entries {
    if list.sabbath > today and is_observed(office, entry.deceased, entry.observance, today) {
      backlog.since_for(entry.deceased) <= entry.observance.day
    }
  }

  claim adds_lists(old readings, readings, result, today, horizon)
  claim has_read_all(readings, office, backlog, today, horizon)
  claim are_in_place(result, office, today)
  claim loses_none(old readings, readings, office, today)
  claim every list in result, entry in list.entries {
    backlog.since_for(entry.deceased) <= entry.observance.day
  }

  readings.retain(list => list.sabbath <= today)
  lists = prepare(office, readings, backlog, today, horizon)
  readings += lists
  prove has_read_all(readings, office, backlog, today, horizon)
  lists
}

// `earlier` has the lists for past Sabbaths, and a name in the backlog that they left out is read
// on the coming one.
fn prepare(
  office: Office,
  earlier: [Reading],
  backlog: Backlog,
  today: Day,
  horizon: Day,
) -> List<Reading> {
  require today <= horizon

  claim has_each_sabbath(result, today, horizon)
  claim are_in_place(result, office, today)
  claim every id: DeceasedId, observance: Observance {
    if is_observed(office, id, observance, today)
        and backlog.since_for(id) <= observance.day < horizon.next_sabbath() + 7 {
      is_read(earlier, id, observance.day) or is_read(result, id, observance.day)
    }
  }

  claim every list in result, entry in list.entries {
    backlog.since_for(entry.deceased) <= entry.observance.day
      and not is_read(earlier, entry.deceased, entry.observance.day)
  }

  first = today.next_sabbath()
  end = horizon.next_sabbath() + 7
  due = entries_due(end, office, earlier, backlog, today)
  lists = List.filled_by(Int(end - first) / 7, week => {
    sabbath = first + Day(7 * week)
    Reading {
      sabbath,
      entries: due.filter(
        entry => max(entry.observance.day.sabbath_on_or_before(), first) == sabbath
      ),
    }
  })

  prove every entry in due { is_read(lists, entry.deceased, entry.observance.day) } by {
    week = max(week_of(entry.observance.day) - Int(first), 0) / 7
    prove lists[week].entries.has(entry)
  }

  lists
}

// The yahrzeits in the backlog that fall before `end`, and that no `earlier` list has.
fn entries_due(
  end: Day,
  office: Office,
  earlier: [Reading],
  backlog: Backlog,
  today: Day,
) -> List<Entry> {
  // No name is missed.
  claim every id: DeceasedId, observance: Observance {
    if is_observed(office, id, observance, today)
        and backlog.since_for(id) <= observance.day < end {
      is_read(earlier, id, observance.day) or has_entry(result, id, observance)
    }
  }

  // No name is read early, for a day that nobody keeps, or on a second Sabbath for the same week.
  claim every entry in result {
    is_observed(office, entry.deceased, entry.observance, today)
      and office.deceased.get(entry.deceased)?.name == entry.name
      and backlog.since_for(entry.deceased) <= entry.observance.day < end
      and not is_read(earlier, entry.deceased, entry.observance.day)
  }

  already_read = turns_in(earlier)
  var entries = entries_before(end, office, backlog, today)
  entries.retain(entry => not already_read.has(turn_of(entry.deceased, entry.observance)))
  entries.sort_by(entry => (entry.observance.day, entry.name, entry.deceased))
  entries.dedup()
  entries
}

pub fn turns_in(readings: [Reading]) -> Set<(DeceasedId, Day)> {
  claim every turn: (DeceasedId, Day) {
    result.has(turn) == any reading in readings {
      any entry in reading.entries {
        entry.deceased == turn.0 and week_of(entry.observance.day) == Int(turn.1)
      }
    }
  }

  Set.of(
    readings.flat_map(
      reading => reading.entries.map(entry => turn_of(entry.deceased, entry.observance))
    )
  )
}

// Every yahrzeit in the backlog that falls before `end`, once for each custom that keeps it.
fn entries_before(end: Day, office: Office, backlog: Backlog, today: Day) -> List<Entry> {
  claim every id: DeceasedId, observance: Observance {
    has_entry(result, id, observance)
      == (is_observed(office, id, observance, today)
        and backlog.since_for(id) <= observance.day < end)
  }

  claim every entry in result { office.deceased.get(entry.deceased)?.name == entry.name }

  var entries = List<Entry>()
  remembered = office.customs_by_deceased()
  for id, customs in remembered {
    invariant every other: DeceasedId, observance: Observance {
      has_entry(entries, other, observance)
        == (not _rest.has(other)
          and is_observed(office, other, observance, today)
          and backlog.since_for(other) <= observance.day < end)
    }

    person = office.deceased[id]
    since = backlog.since_for(id)
    observances = customs.flat_map(custom => {
      scheduled = schedule.schedule_of(person.evidence, custom, office.calendar, today)
      scheduled.observances.filter(observance => since <= observance.day < end)
    })

    prove every custom: Custom { customs.has(custom) == office.remembers_by(id, custom) }
    prove every observance: Observance {
      observances.has(observance)
        == (is_observed(office, id, observance, today) and since <= observance.day < end)
    }

    entries += observances.map(observance => Entry { deceased: id, name: person.name, observance })
  }

  entries
}

pub spec fn has_read_all(
  readings: [Reading],
  office: Office,
  backlog: Backlog,
  today: Day,
  horizon: Day,
) -> Bool {
  every id: DeceasedId, observance: Observance {
    if is_observed(office, id, observance, today)
        and backlog.since_for(id) <= observance.day < horizon.next_sabbath() + 7 {
      is_read(readings, id, observance.day)
    }
  }
}

// The lists of past Sabbaths stay as they were, and the coming ones repeat none of their names.
pub spec fn adds_lists(
  before: [Reading],
  after: [Reading],
  coming: [Reading],
  today: Day,
  horizon: Day,
) -> Bool {
  past = before.filter(list => list.sabbath <= today)
  after == past + coming
    and has_each_sabbath(coming, today, horizon)
    and every list in coming, entry in list.entries {
      not is_read(past, entry.deceased, entry.observance.day)
    }
}

// A yahrzeit is on the list for its own week, or on the coming list if that Sabbath has come.
pub spec fn are_in_place(lists: [Reading], office: Office, today: Day) -> Bool {
  opaque

  every list in lists, entry in list.entries {
    is_observed(office, entry.deceased, entry.observance, today)
      and office.deceased.get(entry.deceased)?.name == entry.name
      and Int(list.sabbath) == max(week_of(entry.observance.day), week_of(today) + 7)
  }
}

// A name that was on a list, and is still observed on that day, is on one for that week now.
pub spec fn loses_none(before: [Reading], after: [Reading], office: Office, today: Day) -> Bool {
  opaque

  every list in before, entry in list.entries {
    if is_observed(office, entry.deceased, entry.observance, today) {
      is_read(after, entry.deceased, entry.observance.day)
    }
  }
}

// One list for each Sabbath, in order, from the first after today to the first after `horizon`.
spec fn has_each_sabbath(lists: [Reading], today: Day, horizon: Day) -> Bool {
  week_of(today) + 7 * lists.size == week_of(horizon) + 7
    and every index, list in lists { Int(list.sabbath) == week_of(today) + 7 * (index + 1) }
}

// Whether any of the customs by which a person is remembered gives this observance.
pub spec fn is_observed(
  office: Office,
  id: DeceasedId,
  observance: Observance,
  today: Day,
) -> Bool {
  opaque

  person = office.deceased.get(id) else return false
  any custom: Custom {
    office.remembers_by(id, custom)
      and schedule.schedule_of(person.evidence, custom, office.calendar, today).observances
        .has(observance)
  }
}

// The lists follow every household's own custom, whether or not it wants notices.
pub proof fn observes_for_every_household(office: Office, today: Day) {
  claim every _, household in office.households {
    every id, tie in household.remembers {
      if office.deceased.get(id) is some(person) {
        custom = office.custom_for(household, tie)
        every observance in schedule.schedule_of(
          person.evidence, custom, office.calendar, today,
        ).observances {
          is_observed(office, id, observance, today)
        }
      }
    }
  }
}

// Whether one of these lists has the name for the week of this day.
pub spec fn is_read(readings: [Reading], id: DeceasedId, day: Day) -> Bool {
  any reading in readings {
    any entry in reading.entries {
      entry.deceased == id and week_of(entry.observance.day) == week_of(day)
    }
  }
}

// A week is known by its Sabbath. January 3, 1970 was one.
spec fn week_of(day: Day) -> Int { Int(day) - (Int(day) - 2).floor_mod(7) }

pub spec fn has_entry(entries: [Entry], id: DeceasedId, observance: Observance) -> Bool {
  any entry in entries { entry.deceased == id and entry.observance == observance }
}

// A name is read for a week, so a correction within that week doesn't have it read again.
pub fn turn_of(id: DeceasedId, observance: Observance) -> (DeceasedId, Day) {
  claim result.0 == id and Int(result.1) == week_of(observance.day)

  (id, observance.day.sabbath_on_or_before())
}

pub fn Reading.text(self, synagogue: Str) -> Text {
  var text = "{synagogue}\nYahrzeits to be read on {@sabbath.in_words()}\n\n"
  this_week = @entries.filter(entry => entry.observance.day >= @sabbath)
  text += if this_week.is_empty() {
    "No yahrzeits fall in this week.\n"
  } else {
    table_of(this_week)
  }

  missed = @entries.filter(entry => entry.observance.day < @sabbath)
  if not missed.is_empty() {
    text += "\nFrom earlier weeks, and not yet read:\n\n{table_of(missed)}"
  }

  text
}

// Whether two lists print the same names and dates, whatever their ids.
pub fn Reading.reads_as(self, other: Reading) -> Bool { @text("") == other.text("") }

// A person is named once, even if two families keep different days.
fn table_of(entries: [Entry]) -> Text {
  var rows = List<List<Text>>()
  for _, group in entries.group_by(entry => entry.deceased) {
    for index, entry in group {
      name = if index == 0 { entry.name } else { "" }
      rows.push([
        name,
        "{entry.observance.date.month_day}",
        "evening of {entry.observance.day.eve().in_words()}",
      ])
    }
  }

  unicode.format_table(rows, [])
}
