// What the program remembers, and how one run adds to it.
import json { Json }
import ./answers
import ./backlog { Backlog }
import ./civil { Day }
import ./closure { Closure, max_days_ahead }
import ./duty { duty_of, is_told_once }
import ./holds { Dates, Holds, Verdict }
import ./letter_backlog { LetterBacklog }
import ./mailing { LetterRun, Mailing }
import ./office { DeceasedId, HouseholdId, Office }
import ./questions { Question, is_with_rabbi }
import ./readings { Reading, adds_lists, are_in_place, has_read_all, is_observed, loses_none }
import ./standing { heard, held, news_in }
import ./unread { Owed, Unread }
import ./withheld { Withheld }

part upgrade

// The fields keep the names that record.json has. If one were renamed with `as`, the message for a
// damaged file would no longer say which of them are at odds.
pub type Record {
  pub readonly mailings: List<Mailing> = [],
  pub readonly filed_count: Size = 0,  // How many mailings the office has been told to print.
  pub readonly readings: List<Reading> = [],
  backlog: Backlog,  // By person, whoever it is that waits for the rabbi.
  // Each run makes the coming lists afresh, so this one moves on only with the week.
  reading_backlog: Backlog,
  premature: Map<DeceasedId, Dates>? = none,  // This is none after an earlier version's run.
  pub readonly closure: Closure = Closure {},
  withheld: List<Withheld> = [],
  raised: Map<DeceasedId, Verdict> = Map(),
  unread: Owed? = none,                   // This too is none after an earlier version's run.
  letter_backlog: LetterBacklog? = none,  // And so is this.
} where filed_count <= mailings.size
  // The lists look at least as far back as the letters do.
  claim @reading_backlog.since <= @backlog.since
  claim every id, day in @backlog.waiting { @reading_backlog.since_for(id) <= day }
  claim if @letter_backlog is some(letters) { letters.is_within(@backlog) }

  // No list has a name early.
  claim every list in @readings, entry in list.entries {
    Int(entry.observance.day) < Int(list.sabbath) + 7
  }

  // Making the coming lists afresh would reach the last of them, and the day of each name on them.
  claim every list in @readings {
    if list.sabbath > @backlog.since {
      Int(list.sabbath).floor_mod(7) == 2  // It's a Saturday, as January 3, 1970 was.
        and Int(list.sabbath) <= Int(@closure.horizon(@backlog.since)) + 7
        and every entry in list.entries {
          @reading_backlog.since_for(entry.deceased) <= entry.observance.day
        }
    }
  }

pub Record is Json { is_saved = true }

pub fn Record.new(today: Day) -> Record {
  claim is_each_told_once(result.mailings)
  claim every id: DeceasedId { result.backlog.since_for(id) == today }

  Record {
    backlog: Backlog { since: today },
    reading_backlog: Backlog { since: today },
    premature: Map(),
    unread: Owed {},
    letter_backlog: LetterBacklog { dates: Backlog { since: today } },
  }
}

pub fn Record.last_run(self) -> Day { @backlog.since }

// Whether the office has been told to print every mailing, and every list that has changed.
pub fn Record.is_filed(self) -> Bool {
  @filed_count == @mailings.size and @closure.changed_sabbaths().is_empty()
}

pub fn Record.mark_filed(edit self) {
  @filed_count = @mailings.size
  @closure.mark_told()
}

// Takes in what a run has noted of a closure, without counting its letters or lists as made.
pub fn Record.note_closure(edit self, later: Closure) { @closure.include(later) }

pub data Outcome {
  mailing: Mailing,
  readings: List<Reading>,
  changed_sabbaths: List<Day>,  // Those whose lists have to be printed again.
  questions: List<Question>,
}

pub type Refusal =
  | closure_out_of_range
  | before_last_run(Day)
  | table_begins_after(Day)
  | table_ends_too_soon(Day)

pub Refusal is Shown {
  fn text(self) -> Text {
    match self {
      :closure_out_of_range =>
        "--closed-through has to be from today to {max_days_ahead} days later"
      :before_last_run(day) => "the last run was on {day}, and this one can't be earlier"
      :table_begins_after(day) => "months.csv has to reach back to {day}"
      :table_ends_too_soon(day) =>
        "months.csv ends on {day}, and this run looks further ahead. Add more years"
    }
  }
}

pub fn Record.run(
  edit self,
  on_record: Office,
  today: Day,
  closed_through: Day? = none,
) -> Outcome {
  spec before = (old self).carryover(on_record)
  spec found = before.holds.updated(on_record, today)
  spec judged = found.marked(on_record)
  spec ahead = max(closed_through else today, (old @closure.through) else today)

  // A closure is remembered, and is never shortened.
  claim if succeeds {
    if closed_through is some(day) {
      @closure.through == max(day, (old @closure.through) else day)
    } else {
      @closure.through == old @closure.through
    }
  }

  // The holds are remembered. The claims below go by `judged`, where each is beside its date.
  claim if succeeds { @premature == found.premature and @raised == found.verdicts }

  // Every letter is remembered, and none is forgotten.
  claim if succeeds {
    @mailings
      == if result.mailing.letters.is_empty() {
        old @mailings
      } else {
        old @mailings + [result.mailing]
      }
  }

  // Each household hears what it's owed, given all earlier mailings and the days not yet dealt
  // with.
  claim if succeeds {
    since = answers.added_to(before.letter_backlog, old @mailings, old @withheld, judged, today)
    due = LetterRun { office: judged, backlog: since, today, horizon: ahead }
    every to, household in on_record.households {
      due.serves(to, household, old @mailings, result.mailing.letters)
    }
  }

  // Over any series of runs, no household is told of an observance twice, except in a correction.
  claim if is_each_told_once(old @mailings) { is_each_told_once(@mailings) }

  // Each yahrzeit since the last run, or since its date went to the rabbi, is on a list, up to the
  // end of the last list's week.
  claim if succeeds { has_read_all(@readings, judged, old @backlog, today, ahead) }
  claim if succeeds {
    adds_lists(old @readings, @readings, result.readings, today, ahead)
  }

  // No name is early, none is late that could be on time, and no two new lists share a name's week.
  claim if succeeds { are_in_place(result.readings, judged, today) }

  // The office is asked to print again just those of a closure's lists that have changed.
  claim if succeeds {
    is_in_force = @closure.through is some(day) and today <= day
    every list in result.readings {
      @closure.has_noted(list, old @closure, is_in_force)
        and result.changed_sabbaths.has(list.sabbath)
          == (@closure.printed.get(list.sabbath)?.is_changed == true)
    }
  }

  // A list that's made afresh loses no yahrzeit that's still observed.
  claim if succeeds { loses_none(old @readings, @readings, judged, today) }

  // A yahrzeit that was announced or listed is followed, wherever it moves, until it has been read.
  claim if succeeds {
    @unread is some(owed)
      and owed.keeps(
        unread.remaining(before.unread, old @readings, today),
        result.mailing,
        judged,
        today,
      )
      and owed.is_listed(@readings, judged, today, ahead)
      and every yahrzeit in unread.remaining(before.unread, old @readings, today) {
        if judged.is_uncertain(yahrzeit.deceased, today) { owed.undated.has(yahrzeit) }
      }
  }

  // Just the uncertain dates go to the rabbi.
  claim if succeeds {
    every id: DeceasedId {
      result.questions.any(question => question.deceased == id) == is_with_rabbi(judged, id, today)
    }
  }

  // The next run takes up from today, or for one of those from where this run did.
  claim if succeeds {
    every id: DeceasedId {
      @backlog.since_for(id)
        == if is_with_rabbi(judged, id, today) { (old @backlog).since_for(id) } else { today }
    }
  }

  // A household's letters take up from earlier only for the date's question, or its own.
  claim if succeeds {
    @letter_backlog is some(letters) and every to: HouseholdId, id: DeceasedId {
      since = before.letter_backlog.since_after(judged, to, id, today)
      letters.since_for(to, id) == if is_with_rabbi(judged, id, today) { since } else { today }
    }
  }

  claim succeeds
    == (is_in_range(closed_through, today)
      and today >= (old self).last_run()
      and (old self).is_covered(on_record, today, ahead))
  claim if fails { identical(self, old self) }

  if @refusal(on_record, today, closed_through) is some(refusal) { fail refusal }
  @closure.extend(closed_through)
  horizon = @closure.horizon(today)
  left = @carryover(on_record)
  held_dates = left.holds.updated(on_record, today)
  office = held_dates.marked(on_record)
  @premature = held_dates.premature
  @raised = held_dates.verdicts
  remaining = unread.remaining(left.unread, @readings, today)
  backlog = answers.added_to(left.letter_backlog, @mailings, @withheld, office, today)
  letter_run = LetterRun { office, backlog, today, horizon }
  letters = letter_run.prepare(@mailings)
  if not letters.letters.is_empty() { @mailings.push(letters) }
  prove every to: HouseholdId, id: DeceasedId {
    if is_told_once(heard(old @mailings, to, id)) { is_told_once(heard(@mailings, to, id)) }
  } by {
    earlier = heard(old @mailings, to, id)
    said = news_in(letters.letters, to, id)
    if office.households.get(to) is some(household) {
      owed = duty_of(letter_run, to, household, id, held(old @mailings, to, id))
      duty.stays_told_once(earlier, owed, said)
    }
  }

  kept = withheld.kept(@withheld, @backlog, left.letter_backlog, office, today)
  @withheld = Set.of(kept + withheld.due(letter_run)).keys()
  owed = unread.after_run(remaining, letters, @withheld, office, today)
  @unread = owed
  open = questions.open_questions(office, @backlog, today)
  lists =
    @advance(office, owed, left.letter_backlog, open.map(question => question.deceased), today)
  @closure.note(lists, today)
  Outcome {
    mailing: letters,
    readings: lists,
    changed_sabbaths: @closure.changed_sabbaths(),
    questions: open,
  }
}

spec fn is_each_told_once(sent: [Mailing]) -> Bool {
  opaque

  every to: HouseholdId, id: DeceasedId { is_told_once(heard(sent, to, id)) }
}

// A day that the table leaves out would look like a day with no yahrzeits.
fn Record.refusal(self, office: Office, today: Day, closed_through: Day?) -> Refusal? {
  claim (result is none)
    == (is_in_range(closed_through, today)
      and today >= @last_run()
      and @is_covered(office, today, max(@closure.horizon(today), closed_through else today)))

  if closed_through is some(day) and not (0 <= Int(day - today) <= max_days_ahead) {
    return :closure_out_of_range
  }

  if today < @last_run() { return :before_last_run(@last_run()) }
  earliest = min(@backlog.earliest(), @reading_backlog_on(today).earliest())
  if earliest < office.calendar.first_day() { return :table_begins_after(earliest) }

  horizon = max(@closure.horizon(today), closed_through else today)
  last_day = office.calendar.last_day()
  if Int(last_day.eve() - horizon) < office.synagogue.notice_days
      or last_day < horizon.next_sabbath() + 6 {
    return :table_ends_too_soon(last_day)
  }

  none
}

spec fn is_in_range(closed_through: Day?, today: Day) -> Bool {
  day = closed_through else return true
  Int(today) <= Int(day) <= Int(today) + 90
}

// Whether the table has each day that a run's letters and lists answer for.
spec fn Record.is_covered(self, office: Office, today: Day, horizon: Day) -> Bool {
  years = office.calendar.years
  end = years[years.size - 1].end()
  years[0].first_day <= @backlog.earliest()
    and years[0].first_day <= @reading_backlog_on(today).earliest()
    and Int(horizon) + office.synagogue.notice_days + 1 < end
    and Int(horizon.next_sabbath()) + 7 <= end
}

fn Record.reading_backlog_on(self, today: Day) -> Backlog {
  if today < @last_run().next_sabbath() { return @reading_backlog }
  @reading_backlog.after_run(@last_run(), @backlog.waiting.keys())
}

// Makes the lists, and leaves the backlogs for the next run. They have to change together.
fn Record.advance(
  edit self,
  office: Office,
  owed: Owed,
  letters_left: LetterBacklog,
  with_rabbi: [DeceasedId],
  today: Day,
) -> List<Reading> {
  proved require @last_run() <= today, letters_left.is_within(@backlog)
  proved require every list in @readings, entry in list.entries {
    if list.sabbath > today and is_observed(office, entry.deceased, entry.observance, today) {
      any yahrzeit in owed.dated {
        yahrzeit.deceased == entry.deceased and yahrzeit.observance.day == entry.observance.day
      }
    }
  }

  spec ahead = (old @closure).horizon(today)
  claim has_read_all(@readings, office, old @backlog, today, ahead)
  claim adds_lists(old @readings, @readings, result, today, ahead)
  claim are_in_place(result, office, today)
  claim loses_none(old @readings, @readings, office, today)
  claim owed.is_listed(@readings, office, today, ahead)
  claim @letter_backlog is some(letters) and every to: HouseholdId, id: DeceasedId {
    since = letters_left.since_after(office, to, id, today)
    letters.since_for(to, id) == if with_rabbi.has(id) { since } else { today }
  }

  claim every id: DeceasedId {
    @backlog.since_for(id) == if with_rabbi.has(id) { (old @backlog).since_for(id) } else { today }
  }

  @reading_backlog = @reading_backlog_on(today)

  // A correction can move a yahrzeit that was due back to a week whose list is done with.
  @reading_backlog.reach_back_to_each(
    owed.dated.map(yahrzeit => (yahrzeit.deceased, yahrzeit.observance.day))
  )
  prove every id: DeceasedId { @reading_backlog.since_for(id) <= @backlog.since_for(id) }
  horizon = @closure.horizon(today)
  lists = readings.remake(edit @readings, @reading_backlog, office, today, horizon)
  @letter_backlog = letters_left.after_run(office, with_rabbi, today)
  @backlog = @backlog.after_run(today, with_rabbi)
  lists
}
