// Works out what an earlier version's record.json lacks, so that a run needn't know who wrote it.
// This can't be done as the file is read, since it takes the office's files.
part of record

// The parts of a record that earlier versions didn't all keep, as today's would have left them.
data Carryover { holds: Holds, letter_backlog: LetterBacklog, unread: List<Unread> }

fn Record.carryover(self, office: Office) -> Carryover {
  // What's on record is taken as it is.
  claim result.holds.verdicts == @raised
  claim if @premature is some(premature) { result.holds.premature == premature }
  claim if @letter_backlog is some(letters) { result.letter_backlog == letters }
  claim if @unread is some(owed) { result.unread == owed.dated + owed.undated }

  Carryover {
    holds: Holds { premature: @premature else @inferred_premature(office), verdicts: @raised },
    letter_backlog: @letter_backlog else @inferred_letter_backlog(),
    unread: if @unread is some(owed) { owed.dated + owed.undated } else { @inferred_unread() },
  }
}

// An earlier version recorded which dates it sent to the rabbi, but not why.
fn Record.inferred_premature(self, office: Office) -> Map<DeceasedId, Dates> {
  var found = Map<DeceasedId, Dates>()
  for id, person in office.deceased {
    if @backlog.waiting.has(id)
        and person.evidence.finding(office.calendar, @last_run()) is :uncertain(:in_the_future) {
      found[id] = holds.dates_of(person.evidence)
    }
  }

  found
}

// It didn't record whose question was open, so each of those holds up everyone.
fn Record.inferred_letter_backlog(self) -> LetterBacklog { LetterBacklog { dates: @backlog } }

// It kept no such list, but had yet to read any notice's day that its lists still looked back to.
fn Record.inferred_unread(self) -> List<Unread> {
  (not_replaced(@mailings) + @withheld.map(unread.of_withheld)).filter(
    yahrzeit => yahrzeit.observance.day >= @reading_backlog.since_for(yahrzeit.deceased)
  )
}

// All that these mailings announced, except what a later one corrected to another day.
fn not_replaced(sent: [Mailing]) -> List<Unread> {
  var found = Set<Unread>()
  for mailing in sent {
    for letter in mailing.letters {
      for section in letter.sections {
        if section.news.notices.is_empty() and section.confirmed.is_empty() { continue }
        for notice in section.news.withdrawn {
          _ = found.swap_remove(Unread {
            household: letter.household,
            deceased: section.deceased,
            observance: notice.observance,
          })
        }
      }
    }

    found.extend(unread.announced(mailing))
  }

  found.keys()
}
