// A time for which the office is closed, and which a run prepares for.
import ./civil { Day }
import ./readings { Reading }

pub const max_days_ahead = 90

pub data Closure {
  through: Day? = none,                // The last day of the latest closure, which may be over.
  printed: Map<Day, Printed> = Map(),  // By Sabbath, for those that haven't come.
}

// A list that the office printed ahead, as it was last made. It's `is_changed` from when a run
// changes it until the office has been told to print it again.
pub data Printed { list: Reading, is_changed: Bool }

pub fn Closure.extend(edit self, through: Day?) {
  if through is some(day) { @through = max(day, @through else day) }
}

// Returns none if no closure is in force.
pub fn Closure.last_day_on(self, today: Day) -> Day? {
  if @through is some(day) and today <= day { day } else { none }
}

// The day from which a run looks ahead.
pub fn Closure.horizon(self, today: Day) -> Day { @last_day_on(today) else today }

// Takes note of a run's lists.
pub fn Closure.note(edit self, lists: [Reading], today: Day) {
  proved require lists.all_distinct(list => list.sabbath)

  claim @through == old @through
  claim every list in lists { @has_noted(list, old self, @last_day_on(today) is not none) }

  var printed = Map<Day, Printed>()
  for index, list in lists {
    invariant every ahead in lists[index..] { not printed.has(ahead.sabbath) }
    invariant every done in lists[..index] {
      Closure { printed }.has_noted(done, self, @last_day_on(today) is not none)
    }

    if @printed.get(list.sabbath) is some(earlier) {
      is_changed = earlier.is_changed or not list.reads_as(earlier.list)
      printed[list.sabbath] = Printed { list, is_changed }
    } else if @last_day_on(today) is not none {
      printed[list.sabbath] = Printed { list, is_changed: false }
    }
  }

  @printed = printed
}

// A list is kept from when it's first made in a closure. It has to be printed again just if it was
// kept before, and either reads differently now or hadn't been asked for since it last changed.
pub spec fn Closure.has_noted(self, list: Reading, before: Closure, is_in_force: Bool) -> Bool {
  match (before.printed.get(list.sabbath), @printed.get(list.sabbath)) {
    (none, none) => not is_in_force
    (none, some(now)) => is_in_force and now.list == list and not now.is_changed
    (some(_), none) => false
    (some(was), some(now)) =>
      now.list == list and now.is_changed == (was.is_changed or not list.reads_as(was.list))
  }
}

pub fn Closure.changed_sabbaths(self) -> List<Day> {
  claim every sabbath: Day {
    result.has(sabbath) == (@printed.get(sabbath)?.is_changed == true)
  }

  @printed.keys().filter(sabbath => @printed[sabbath].is_changed)
}

pub fn Closure.mark_told(edit self) {
  claim @through == old @through
  claim every sabbath: Day {
    @printed.get(sabbath)?.list == (old @printed).get(sabbath)?.list
  }

  for _, edit printed in @printed { printed.is_changed = false }
}

pub fn Closure.include(edit self, later: Closure) {
  @extend(later.through)
  for sabbath, printed in later.printed { @printed[sabbath] = printed }
}
