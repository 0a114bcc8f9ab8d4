// How far back a run has to look for observances that nobody has dealt with.
import ./civil { Day }
import ./office { DeceasedId }

// Those in `waiting` have been held up since an earlier day, as when a date is with the rabbi.
pub data Backlog { since: Day, waiting: Map<DeceasedId, Day> = Map() }

pub fn Backlog.since_for(self, id: DeceasedId) -> Day {
  claim result <= @since

  if @waiting.get(id) is some(day) { min(day, @since) } else { @since }
}

// What's left after a run that has dealt with everyone but `held`.
pub fn Backlog.after_run(self, today: Day, held: [DeceasedId]) -> Backlog {
  claim result.since == today
  claim every id: DeceasedId {
    result.since_for(id) == if held.has(id) { min(@since_for(id), today) } else { today }
  }

  Backlog { since: today, waiting: Map.of(held, id => (id, @since_for(id))) }
}

pub fn Backlog.reach_back(edit self, id: DeceasedId, day: Day) {
  claim @since == old @since
  claim every other: DeceasedId {
    @since_for(other)
      == if other == id { min(day, (old self).since_for(id)) } else { (old self).since_for(other) }
  }

  if day < @since_for(id) { @waiting[id] = day }
}

pub fn Backlog.reach_back_to_each(edit self, days: [(DeceasedId, Day)]) {
  claim @since == old @since
  claim every reached in days { @since_for(reached.0) <= reached.1 }
  claim every id: DeceasedId { @since_for(id) <= (old self).since_for(id) }
  claim every id: DeceasedId {
    @since_for(id) == (old self).since_for(id) or days.has((id, @since_for(id)))
  }

  for (id, day) in days { @reach_back(id, day) }
}

pub fn Backlog.earliest(self) -> Day {
  claim every id: DeceasedId { result <= @since_for(id) }
  claim result == @since or any id, _ in @waiting { result == @since_for(id) }

  min(@since, @waiting.values().min() else @since)
}
