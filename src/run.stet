// One run, step by step.
part of record

pub data Outcome {
  mailing: Mailing,
  readings: List<Reading>,
  changed_sabbaths: List<Day>,  // Those whose lists have to be printed again.
  questions: List<Question>,
}

pub fn Record.run(edit self, on_file: Office, today: Day, closed_through: Day? = none) -> Outcome {
  claim succeeds == (old self).allows(on_file, today, closed_through)
  claim if fails { identical(self, old self) }

  // Over any series of runs, no household is told of an observance twice, except in a correction.
  claim if is_each_told_once(old @mailings) { is_each_told_once(@mailings) }

  spec task = task_of(old self, on_file, today, closed_through)
  claim if succeeds { task.keeps_the_closure(self) }
  claim if succeeds { task.keeps_the_holds(self) }
  claim if succeeds { task.writes_the_letters(self, result) }
  claim if succeeds { task.makes_the_lists(self, result) }
  claim if succeeds { task.names_the_changed_lists(self, result) }
  claim if succeeds { task.follows_the_unread(self, result) }
  claim if succeeds { task.asks_the_rabbi(result) }
  claim if succeeds { task.leaves_the_backlogs(self) }

  if @refusal(on_file, today, closed_through) is some(refusal) { fail refusal }
  left = @carryover(on_file)
  @closure.extend(closed_through)
  office = @hold_dates(left.holds, on_file, today)
  letters = @write_letters(left.letter_backlog, office, today)
  owed = @follow_unread(left.unread, letters, office, today)
  open = questions.open_questions(office, @backlog, today)
  with_rabbi = open.map(question => question.deceased)
  lists = @make_lists(office, owed, left.letter_backlog, with_rabbi, today)
  @closure.note(lists, today)
  Outcome {
    mailing: letters,
    readings: lists,
    changed_sabbaths: @closure.changed_sabbaths(),
    questions: open,
  }
}

// Returns the office that the rest of the run goes by, in which each held date is uncertain.
fn Record.hold_dates(edit self, left: Holds, on_file: Office, today: Day) -> Office {
  now = left.updated(on_file, today)
  @premature = now.premature
  @raised = now.verdicts
  now.marked(on_file)
}

// Records the letters as sent, and the notices for a household marked `no` as withheld.
fn Record.write_letters(edit self, left: LetterBacklog, office: Office, today: Day) -> Mailing {
  claim if is_each_told_once(old @mailings) { is_each_told_once(@mailings) }

  with_answers = answers.added_to(left, @mailings, @withheld, office, today)
  letter_run = LetterRun { office, backlog: with_answers, today, horizon: @closure.horizon(today) }
  kept = withheld.kept(@withheld, @backlog, left, office, today)
  @withheld = Set.of(kept + withheld.due(letter_run)).keys()
  letters = letter_run.prepare(@mailings)
  proof duty.each_stays_told_once(letter_run, @mailings, letters)
  if not letters.letters.is_empty() { @mailings.push(letters) }
  letters
}

// This comes before the lists are made afresh, since a name may be on one that's about to go.
fn Record.follow_unread(
  edit self,
  left: [Unread],
  sent: Mailing,
  office: Office,
  today: Day,
) -> Owed {
  owed = unread.after_run(unread.remaining(left, @readings, today), sent, @withheld, office, today)
  @unread = owed
  owed
}

// Makes the lists, and leaves the backlogs for the next run. They have to change together.
fn Record.make_lists(
  edit self,
  office: Office,
  owed: Owed,
  letters_left: LetterBacklog,
  with_rabbi: [DeceasedId],
  today: Day,
) -> List<Reading> {
  proved require @last_run() <= today, letters_left.is_within(@backlog)
  proved require every list in @readings, entry in list.entries {
    if list.sabbath > today and is_observed(office, entry.deceased, entry.observance, today) {
      any yahrzeit in owed.dated {
        yahrzeit.deceased == entry.deceased and yahrzeit.observance.day == entry.observance.day
      }
    }
  }

  spec ahead = (old @closure).horizon(today)
  claim has_read_all(@readings, office, old @backlog, today, ahead)
  claim adds_lists(old @readings, @readings, result, today, ahead)
  claim are_in_place(result, office, today)
  claim loses_none(old @readings, @readings, office, today)
  claim owed.is_listed(@readings, office, today, ahead)
  claim @letter_backlog is some(letters) and every to: HouseholdId, id: DeceasedId {
    since = letters_left.since_after(office, to, id, today)
    letters.since_for(to, id) == if with_rabbi.has(id) { since } else { today }
  }

  claim every id: DeceasedId {
    @backlog.since_for(id) == if with_rabbi.has(id) { (old @backlog).since_for(id) } else { today }
  }

  @reading_backlog = @reading_backlog_on(today)

  // A correction can move a yahrzeit that was due back to a week whose list is done with.
  @reading_backlog.reach_back_to_each(
    owed.dated.map(yahrzeit => (yahrzeit.deceased, yahrzeit.observance.day))
  )
  prove every id: DeceasedId { @reading_backlog.since_for(id) <= @backlog.since_for(id) }
  horizon = @closure.horizon(today)
  lists = readings.remake(edit @readings, @reading_backlog, office, today, horizon)
  @letter_backlog = letters_left.after_run(office, with_rabbi, today)
  @backlog = @backlog.after_run(today, with_rabbi)
  lists
}

// The lists move on once the Sabbath that the last run made a list for has come.
fn Record.reading_backlog_on(self, today: Day) -> Backlog {
  if today < @last_run().next_sabbath() { return @reading_backlog }
  @reading_backlog.after_run(@last_run(), @backlog.waiting.keys())
}
