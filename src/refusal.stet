// When a run is refused.
part of record

pub type Refusal =
  | closure_out_of_range
  | before_last_run(Day)
  | table_begins_after(Day)
  | table_ends_too_soon(Day)

pub Refusal is Shown {
  fn text(self) -> Text {
    match self {
      :closure_out_of_range =>
        "--closed-through has to be from today to {max_days_ahead} days later"
      :before_last_run(day) => "the last run was on {day}, and this one can't be earlier"
      :table_begins_after(day) => "months.csv has to reach back to {day}"
      :table_ends_too_soon(day) =>
        "months.csv ends on {day}, and this run looks further ahead. Add more years"
    }
  }
}

// A day that the table leaves out would look like a day with no yahrzeits.
fn Record.refusal(self, office: Office, today: Day, closed_through: Day?) -> Refusal? {
  claim (result is none) == @allows(office, today, closed_through)

  if closed_through is some(day) and not (0 <= Int(day - today) <= max_days_ahead) {
    return :closure_out_of_range
  }

  if today < @last_run() { return :before_last_run(@last_run()) }
  earliest = min(@backlog.earliest(), @reading_backlog_on(today).earliest())
  if earliest < office.calendar.first_day() { return :table_begins_after(earliest) }

  horizon = max(@closure.horizon(today), closed_through else today)
  last_day = office.calendar.last_day()
  if Int(last_day.eve() - horizon) < office.synagogue.notice_days
      or last_day < horizon.next_sabbath() + 6 {
    return :table_ends_too_soon(last_day)
  }

  none
}

spec fn Record.allows(self, office: Office, today: Day, closed_through: Day?) -> Bool {
  is_in_range(closed_through, today)
    and today >= @last_run()
    and @is_covered(office, today, @horizon_with(closed_through, today))
}

spec fn is_in_range(closed_through: Day?, today: Day) -> Bool {
  day = closed_through else return true
  Int(today) <= Int(day) <= Int(today) + 90
}

// Whether the table has each day that a run's letters and lists answer for.
spec fn Record.is_covered(self, office: Office, today: Day, horizon: Day) -> Bool {
  years = office.calendar.years
  end = years[years.size - 1].end()
  years[0].first_day <= @backlog.earliest()
    and years[0].first_day <= @reading_backlog_on(today).earliest()
    and Int(horizon) + office.synagogue.notice_days + 1 < end
    and Int(horizon.next_sabbath()) + 7 <= end
}
