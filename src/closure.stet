// A time for which the office is closed, and which a run prepares for.
import ./civil { Day }

pub const max_days_ahead = 90

// `through` is the last day of the latest closure, which may be over.
pub data Closure { through: Day? = none }

pub fn Closure.extended(self, through: Day?) -> Closure {
  day = through else return self
  Closure { ..self, through: max(day, @through else day) }
}

// Returns none if no closure is in force.
pub fn Closure.last_day_on(self, today: Day) -> Day? {
  if @through is some(day) and today <= day { day } else { none }
}

// The day from which a run looks ahead.
pub fn Closure.horizon(self, today: Day) -> Day { @last_day_on(today) else today }
