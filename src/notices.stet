// Decides what one household has to be told about one person's yahrzeit, by comparing what it has
// been told with what's true now.
import ./civil { Day }
import ./schedule { Observance }

// What a notice has to get right besides its date. The address begins with the household's name.
pub data Particulars { deceased_name: Text, address: List<Text> }

pub data Notice { observance: Observance, particulars: Particulars }

// A run answers for the observances from `since` to `through`. Those before today were missed.
pub data Window { since: Day, today: Day, through: Day }

pub data Facts {
  observances: List<Observance>,
  particulars: Particulars,
  window: Window,
  wants_notices: Bool = true,  // If it doesn't, the household is owed only corrections.
}

// A correction is a withdrawal, along with the notice that replaces it.
pub data News { notices: List<Notice>, withdrawn: List<Notice> }

pub fn News.is_empty(self) -> Bool { @notices.is_empty() and @withdrawn.is_empty() }

// The notices that stand once a household that held `told` has had this news.
pub fn News.applied_to(self, told: [Notice]) -> List<Notice> {
  told.filter(notice => not @withdrawn.has(notice)) + @notices
}

// Whether a household that held `told` has a notice of this observance once it has had this news.
pub spec fn News.leaves_known(self, told: [Notice], observance: Observance) -> Bool {
  @notices.any(notice => notice.observance == observance)
    or told.any(notice => notice.observance == observance and not @withdrawn.has(notice))
}

// The notices that stand after each piece of news in turn.
pub spec fn held_after(heard: [News], told: [Notice]) -> [Notice] {
  last = heard.last() else return told
  held_after(heard[..heard.size - 1], told).filter(notice => not last.withdrawn.has(notice))
    + last.notices
}

pub proof fn held_in_turn(first: [News], second: [News], told: [Notice]) {
  claim held_after(first + second, told) == held_after(second, held_after(first, told))
}

pub fn Facts.news(self, told: [Notice]) -> News {
  // An observance is announced a second time only if the first notice is withdrawn.
  claim every notice in result.notices {
    every earlier in told {
      if earlier.observance == notice.observance { result.withdrawn.has(earlier) }
    }
  }

  // All that's announced is true, and all that's withdrawn was wrong.
  claim every notice in result.notices { @is_exact(notice) }
  claim every notice in result.withdrawn { told.has(notice) and not @is_exact(notice) }

  // Afterward the household knows of every observance in the window, if it wants to.
  claim every observance in @observances {
    if @wants_notices and @window.since <= observance.day <= @window.through {
      result.leaves_known(told, observance)
    }
  }

  // Afterward it believes nothing wrong about a day that's still ahead.
  claim every notice in result.applied_to(told) {
    if notice.observance.day >= @window.today {
      if @wants_notices { @is_exact(notice) } else { @has_right_yahrzeit(notice) }
    }
  }

  // It hears of no observance twice in one letter.
  claim if schedule.is_in_order(@observances) {
    result.notices.all_distinct(notice => notice.observance.day)
  }

  // It hears of one that isn't due only in place of a wrong notice that's still ahead.
  claim every notice in result.notices {
    is_in_window = @window.since <= notice.observance.day <= @window.through
    (@wants_notices and is_in_window) or any wrong in result.withdrawn {
      wrong.observance.day >= @window.today and @replacement(wrong) == notice.observance
    }
  }

  // If it wants no notices, it hears nothing unless a date or a name that's still ahead was wrong.
  claim @wants_notices or result.is_empty() or any wrong in result.withdrawn {
    wrong.observance.day >= @window.today and not @has_right_yahrzeit(wrong)
  }

  // A withdrawal leaves it knowing the right date, if there is one.
  claim every wrong in result.withdrawn {
    if @replacement(wrong) is some(right) { result.leaves_known(told, right) }
  }

  // A notice whose day has passed is withdrawn only to announce another date.
  claim every wrong in result.withdrawn {
    wrong.observance.day >= @window.today or any notice in result.notices {
      @replacement(wrong) == notice.observance and notice.observance != wrong.observance
    }
  }

  due = @observances.filter(observance => @is_due(observance, told))
  news = News {
    notices: due.map(observance => Notice { observance, particulars: @particulars }),
    withdrawn: told.filter(notice => @is_misleading(notice) or @is_superseded(notice, due)),
  }

  prove every notice in news.notices { news.applied_to(told).has(notice) }

  // The right date is announced now, unless a sound notice of it already stands.
  prove every wrong in news.withdrawn {
    if @replacement(wrong) is some(right) {
      due.has(right)
        or any notice in told { notice.observance == right and not @is_misleading(notice) }
    }
  }

  news
}

spec fn Facts.is_exact(self, notice: Notice) -> Bool {
  @observances.has(notice.observance) and notice.particulars == @particulars
}

spec fn Facts.has_right_yahrzeit(self, notice: Notice) -> Bool {
  @observances.has(notice.observance)
    and notice.particulars.deceased_name == @particulars.deceased_name
}

// A correction gives the right date at once, even if that's outside the window.
fn Facts.is_due(self, observance: Observance, told: [Notice]) -> Bool {
  if told.any(notice => notice.observance == observance and not @is_misleading(notice)) {
    return false
  }

  (@wants_notices and @window.since <= observance.day <= @window.through)
    or told.any(notice => @is_misleading(notice) and @replacement(notice) == observance)
}

// Once its day has passed, a mistake alone isn't worth a letter. Nor is a new address, to a
// household that doesn't want reminding.
fn Facts.is_misleading(self, notice: Notice) -> Bool {
  notice.observance.day >= @window.today
    and (not @observances.has(notice.observance)
      or notice.particulars.deceased_name != @particulars.deceased_name
      or (@wants_notices and notice.particulars.address != @particulars.address))
}

// Whether this notice gave the wrong date for an observance that's about to be announced.
fn Facts.is_superseded(self, notice: Notice, due: [Observance]) -> Bool {
  not @observances.has(notice.observance) and @replacement(notice) is some(right) and due.has(right)
}

// The observance that a notice should have been about.
pub fn Facts.replacement(self, notice: Notice) -> Observance? {
  schedule.replacement(@observances, notice.observance)
}
