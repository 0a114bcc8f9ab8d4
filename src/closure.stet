// A time for which the office is closed, and which a run prepares for.
import ./civil { Day }
import ./readings { Reading }

pub const max_days_ahead = 90

pub data Closure {
  through: Day? = none,                // The last day of the latest closure, which may be over.
  printed: Map<Day, Printed> = Map(),  // By Sabbath, for those that haven't come.
}

// A list that the office printed ahead, as it was last made. It's `is_changed` from when a run
// changes it until the office has been told to print it again.
pub data Printed { list: Reading, is_changed: Bool }

pub fn Closure.extend(edit self, through: Day?) {
  if through is some(day) { @through = max(day, @through else day) }
}

// Returns none if no closure is in force.
pub fn Closure.last_day_on(self, today: Day) -> Day? {
  if @through is some(day) and today <= day { day } else { none }
}

// The day from which a run looks ahead.
pub fn Closure.horizon(self, today: Day) -> Day { @last_day_on(today) else today }

// Takes note of a run's lists.
pub fn Closure.note(edit self, lists: [Reading], today: Day) {
  var printed = Map<Day, Printed>()
  for list in lists {
    if @printed.get(list.sabbath) is some(earlier) {
      is_changed = earlier.is_changed or not list.reads_as(earlier.list)
      printed[list.sabbath] = Printed { list, is_changed }
    } else if @last_day_on(today) is not none {
      printed[list.sabbath] = Printed { list, is_changed: false }
    }
  }

  @printed = printed
}

pub fn Closure.changed_sabbaths(self) -> List<Day> {
  @printed.keys().filter(sabbath => @printed[sabbath].is_changed)
}

pub fn Closure.mark_told(edit self) {
  for _, edit printed in @printed { printed.is_changed = false }
}

pub fn Closure.include(edit self, later: Closure) {
  @extend(later.through)
  for sabbath, printed in later.printed { @printed[sabbath] = printed }
}
