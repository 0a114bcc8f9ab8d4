// What a run has to do, unless it's refused. Only the claims of `Record.run` use this.
part of record

spec data Task {
  before: Record,
  left: Carryover,
  holds: Holds,
  office: Office,  // With each of `holds` beside its date.
  today: Day,
  closed_through: Day?,
  horizon: Day,
}

spec fn task_of(before: Record, on_file: Office, today: Day, closed_through: Day?) -> Task {
  left = before.carryover(on_file)
  now = left.holds.updated(on_file, today)
  Task {
    before,
    left,
    holds: now,
    office: now.marked(on_file),
    today,
    closed_through,
    horizon: before.horizon_with(closed_through, today),
  }
}

// Today, or the last day of the closure that will be in force.
spec fn Record.horizon_with(self, closed_through: Day?, today: Day) -> Day {
  max(today, max(closed_through else today, @closure.through else today))
}

// A closure is remembered, and is never shortened.
spec fn Task.keeps_the_closure(self, after: Record) -> Bool {
  day = @closed_through else return after.closure.through == @before.closure.through
  after.closure.through == max(day, @before.closure.through else day)
}

spec fn Task.keeps_the_holds(self, after: Record) -> Bool {
  after.premature == @holds.premature and after.raised == @holds.verdicts
}

// Each household hears what it's owed, given all earlier mailings and the days not yet dealt with.
// Every letter is remembered, and none is forgotten.
spec fn Task.writes_the_letters(self, after: Record, outcome: Outcome) -> Bool {
  sent = @before.mailings
  letters = outcome.mailing.letters
  with_answers = answers.added_to(@left.letter_backlog, sent, @before.withheld, @office, @today)
  due = LetterRun { office: @office, backlog: with_answers, today: @today, horizon: @horizon }
  (every to, household in @office.households { due.serves(to, household, sent, letters) })
    and after.mailings == if letters.is_empty() { sent } else { sent + [outcome.mailing] }
}

// Each yahrzeit since the last run, or since its date went to the rabbi, is on a list, up to the
// end of the last list's week. No name is early, none is late that could be on time, and no two new
// lists share a name's week. A list that's made afresh loses no yahrzeit that's still observed.
spec fn Task.makes_the_lists(self, after: Record, outcome: Outcome) -> Bool {
  has_read_all(after.readings, @office, @before.backlog, @today, @horizon)
    and adds_lists(@before.readings, after.readings, outcome.readings, @today, @horizon)
    and are_in_place(outcome.readings, @office, @today)
    and loses_none(@before.readings, after.readings, @office, @today)
}

// The office is asked to print again just those of a closure's lists that have changed.
spec fn Task.names_the_changed_lists(self, after: Record, outcome: Outcome) -> Bool {
  is_in_force = after.closure.through is some(day) and @today <= day
  every list in outcome.readings {
    after.closure.has_noted(list, @before.closure, is_in_force)
      and outcome.changed_sabbaths.has(list.sabbath)
        == (after.closure.printed.get(list.sabbath)?.is_changed == true)
  }
}

// A yahrzeit that was announced or listed is followed, wherever it moves, until it has been read.
spec fn Task.follows_the_unread(self, after: Record, outcome: Outcome) -> Bool {
  remaining = unread.remaining(@left.unread, @before.readings, @today)
  after.unread is some(owed)
    and owed.keeps(remaining, outcome.mailing, @office, @today)
    and owed.is_listed(after.readings, @office, @today, @horizon)
    and every yahrzeit in remaining {
      if @office.is_uncertain(yahrzeit.deceased, @today) { owed.undated.has(yahrzeit) }
    }
}

// Just the uncertain dates go to the rabbi.
spec fn Task.asks_the_rabbi(self, outcome: Outcome) -> Bool {
  every id: DeceasedId {
    outcome.questions.any(question => question.deceased == id) == is_with_rabbi(@office, id, @today)
  }
}

// The next run takes up from today, or for an uncertain date from where this run did. A household's
// letters take up from earlier only for the date's question, or its own.
spec fn Task.leaves_the_backlogs(self, after: Record) -> Bool {
  letters = after.letter_backlog else return false
  every to: HouseholdId, id: DeceasedId {
    if is_with_rabbi(@office, id, @today) {
      after.backlog.since_for(id) == @before.backlog.since_for(id)
        and letters.since_for(to, id) == @left.letter_backlog.since_after(@office, to, id, @today)
    } else {
      after.backlog.since_for(id) == @today and letters.since_for(to, id) == @today
    }
  }
}
