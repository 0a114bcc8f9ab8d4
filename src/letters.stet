// A household's letter, and its wording.
import ./candle
import ./civil { Day }
import ./notices { News }
import ./office { DeceasedId, HouseholdId }
import ./page
import ./schedule { Observance }

// All that a letter says about one person.
pub data Section {
  deceased: DeceasedId,
  name: Text,
  relationships: List<Text>,
  news: News,
  confirmed: List<Observance>,  // Already announced, and repeated to stand in for one withdrawn.
  is_with_rabbi: Bool,
  is_still_mourned: Bool = false,  // An earlier version didn't say, and its letters stay as mailed.
  promises_notice: Bool = true,    // Whether a date that can't be given yet will be sent later.
  is_about_custom: Bool = false,   // Whether it's with the rabbi only for this household's custom.
} where not news.is_empty()

pub data Letter { household: HouseholdId, address: List<Text>, sections: List<Section> }
  where address.size > 0 and sections.size > 0

pub fn Letter.has_correction(self) -> Bool {
  @sections.any(section => not section.news.withdrawn.is_empty())
}

pub fn Letter.lines(self, synagogue: Str, today: Day) -> List<Text> {
  claim every section in @sections { section.has_evenings_in(result) }

  subject = if @has_correction() { "YAHRZEIT NOTICE: CORRECTION" } else { "YAHRZEIT NOTICE" }
  heading: List<Text> = [synagogue, today.in_words(), ""]
  opening: List<Text> = ["", subject, "", "Dear {@address[0]},", ""]
  closing: List<Text> = ["May the memory of those you love be a blessing.", "", synagogue]
  heading + @address + opening + @sections.flat_map(section => section.lines(today)) + closing
}

// Each observance that's announced or withdrawn has a line that names the evening before its day.
spec fn Section.has_evenings_in(self, lines: [Text]) -> Bool {
  every notice in @news.notices + @news.withdrawn { lines.has(evening_line(notice.observance)) }
}

fn evening_line(observance: Observance) -> Text {
  claim result == "    on the evening of {(observance.day - 1).in_words()}"

  "    on the evening of {observance.day.eve().in_words()}"
}

fn Section.lines(self, today: Day) -> List<Text> {
  claim @has_evenings_in(result)

  observances = @news.notices.map(notice => notice.observance) + @confirmed
  withdrawals = @news.withdrawn.flat_map(notice => withdrawal_lines(notice, observances))
  if observances.is_empty() { return withdrawals + page.paragraph(@why_there_is_no_date()) }
  announcements = observances.flat_map(observance => @notice_lines(observance, today))
  prove every observance in observances { announcements.has(evening_line(observance)) }
  prove every notice in @news.withdrawn {
    observances.has(notice.observance) or withdrawals.has(evening_line(notice.observance))
  }

  withdrawals + announcements
}

fn withdrawal_lines(notice: notices.Notice, announced: [Observance]) -> List<Text> {
  claim announced.has(notice.observance) or result.has(evening_line(notice.observance))

  if announced.has(notice.observance) {
    return page.paragraph(
      "This corrects a name or an address in our earlier notice for {notice.observance.date}. The date has not changed."
    )
  }

  name = notice.particulars.deceased_name
  page.wrapped(
    "Please set aside our earlier notice of the yahrzeit of {name}, which said that it begins"
  ) + [evening_line(notice.observance), ""]
}

fn Section.notice_lines(self, observance: Observance, today: Day) -> List<Text> {
  claim result.has(evening_line(observance))

  who = if @relationships.is_empty() { @name } else { "{@name}, {@relationships.join(" and ")}," }
  begins = if observance.day.eve() < today { "began" } else { "begins" }
  page.wrapped("The yahrzeit of {who} {begins} at sunset")
    + [evening_line(observance)]
    + page.paragraph(@ending(observance, today))
}

fn Section.ending(self, observance: Observance, today: Day) -> Text {
  ends = if observance.day < today { "ended" } else { "ends" }
  sentence = "and {ends} at nightfall on {observance.day.in_words()} ({observance.date})."
  if observance.day.eve() >= today {
    advice = candle.advice_for(observance.day, observance.date.month_day)
    return "{sentence} {advice.sentence}"
  }

  if @confirmed.has(observance) { return sentence }
  "{sentence} We are sorry that this notice comes late."
}

const no_longer_shown = "Our records no longer show this observance for your household. Please call the office if they should."

fn Section.why_there_is_no_date(self) -> Str {
  claim if @is_still_mourned { result != no_longer_shown }

  if @is_with_rabbi {
    if not @promises_notice { return "The rabbi is looking into this date." }
    "The rabbi is looking into this date. Our notices will resume once it is settled."
  } else if @is_still_mourned {
    if not @promises_notice { return "The date has changed." }
    "The date has changed. We will write again before the next yahrzeit."
  } else {
    no_longer_shown
  }
}
