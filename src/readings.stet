// The list of names that's read on a Sabbath, for the yahrzeits from that day to the next Friday.
import unicode
import ./backlog { Backlog }
import ./civil { Day }
import ./office { DeceasedId, Office }
import ./schedule { Observance }

pub data Entry { deceased: DeceasedId, name: Text, observance: Observance }

pub data Reading { sabbath: Day, entries: List<Entry> }

// Makes the list for the coming Sabbath. `earlier` has the lists for past Sabbaths, and a name in
// the backlog that they left out is read on this one.
pub fn prepare(office: Office, earlier: [Reading], backlog: Backlog, today: Day) -> Reading {
  sabbath = today.next_sabbath()
  already_read = Set.of(earlier.flat_map(reading => reading.entries.map(entry => entry.turn())))
  var entries = List<Entry>()
  for id, customs in office.customs_by_deceased() {
    person = office.deceased[id]
    since = backlog.since_for(id)
    for custom in customs {
      scheduled = schedule.schedule_of(person.evidence, custom, office.calendar, today)
      for observance in scheduled.observances {
        if not since <= observance.day < sabbath + 7 { continue }
        entry = Entry { deceased: id, name: person.name, observance }
        if not already_read.has(entry.turn()) { entries.push(entry) }
      }
    }
  }

  entries.sort_by(entry => (entry.observance.day, entry.name, entry.deceased))
  entries.dedup()
  Reading { sabbath, entries }
}

// A name is read for a week, so a correction within that week doesn't have it read again.
fn Entry.turn(self) -> (DeceasedId, Day) { (@deceased, @observance.day.sabbath_on_or_before()) }

pub fn Reading.text(self, synagogue: Str) -> Text {
  var text = "{synagogue}\nYahrzeits to be read on {@sabbath.in_words()}\n\n"
  this_week = @entries.filter(entry => entry.observance.day >= @sabbath)
  text += if this_week.is_empty() {
    "No yahrzeits fall in this week.\n"
  } else {
    table_of(this_week)
  }

  missed = @entries.filter(entry => entry.observance.day < @sabbath)
  if not missed.is_empty() {
    text += "\nFrom earlier weeks, and not yet read:\n\n{table_of(missed)}"
  }

  text
}

// A person is named once, even if two families keep different days.
fn table_of(entries: [Entry]) -> Text {
  var rows = List<List<Text>>()
  for _, group in entries.group_by(entry => entry.deceased) {
    for index, entry in group {
      name = if index == 0 { entry.name } else { "" }
      rows.push([
        name,
        "{entry.observance.date.month_day}",
        "evening of {entry.observance.day.eve().in_words()}",
      ])
    }
  }

  unicode.format_table(rows, [])
}
