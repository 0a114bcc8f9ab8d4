// One family's question never brings another family a letter.
import server/scenarios
import ./commands {
  Relative, change, mark_notices, output_of, record_custom, remember_only, restore_record,
}
import ./customs
import ./deaths { Evidence }
import ./main { in_office }
import ./record { Outcome, Record }
import ./samples { day, example_office, hebrew_date }
import ./series { names_in, notices_in, reopen_and_run }

// The Levys' custom for Isaac may need a year that the table doesn't have. The Cohens' never does.
type Happening =
  | ask_or_answer_levy
  | mark_cohen
  | mark_levy
  | tie_or_untie_cohen
  | change_cohen_custom
  | doubt
  | rule(Ruling)

table Ruling  | date: Str {
  cheshvan_30 | "30 Cheshvan 5750"
  kislev_30   | "30 Kislev 5750"
  cheshvan_1  | "1 Cheshvan 5750"
  elul_20     | "20 Elul 5750"
}

table Wait  | days: Int {
  same_day  | 0
  week      | 7
  fortnight | 14
  year      | 350
}

fn switch_custom(edit household: office.Household, other: customs.Missing30th) {
  now = household.custom?.missing_30th
  household.custom = customs.FamilyCustom {
    missing_30th: if now == other { :next_month } else { other },
  }
}

fn Happening.apply_to(self, edit current: Office) {
  edit evidence = current.deceased["isaac"].evidence
  match self {
    :ask_or_answer_levy => switch_custom(edit current.households["levy"], :by_first_year)
    :change_cohen_custom => switch_custom(edit current.households["cohen"], :day_29)
    :mark_cohen | :mark_levy => {
      edit household = current.households[if self is :mark_cohen { "cohen" } else { "levy" }]
      household.wants_notices = not household.wants_notices
    }
    :tie_or_untie_cohen => {
      edit ties = current.households["cohen"].remembers
      if ties.swap_remove("isaac") is none { ties["isaac"] = office.Tie {} }
    }
    :doubt => evidence = Evidence { doubt: "Unsure" }
    :rule(ruling) => evidence.ruling = hebrew_date(ruling.date)
  }
}

fn isaac_office() -> Office {
  example_office([
    ("30 Cheshvan 5780", "30 Cheshvan 5750"),
    ("levy,isaac,,next_month,", "levy,,,next_month,\ncohen,,,next_month,"),
  ])
}

// Each visit comes after its happenings.
fn last_outcome(visits: [(Str, List<Happening>)]) -> Outcome {
  var current = isaac_office(), record = Record(day(visits[0].0)), outcomes = List<Outcome>()
  for (today, happenings) in visits {
    for happening in happenings { happening.apply_to(edit current) }
    outcomes.push(reopen_and_run(edit record, current, day(today)))
  }

  outcomes[outcomes.size - 1]
}

fn told_of_isaac(visits: [(Str, List<Happening>)]) -> List<Text> {
  notices_in(last_outcome(visits).mailing).filter(notice => notice.contains("isaac"))
}

test "each household is caught up from when the date, or its own custom, went to the rabbi" {
  told = told_of_isaac([
    ("2027-01-08", [:ask_or_answer_levy]),
    ("2028-01-07", []),
    ("2028-06-02", [:doubt]),
    ("2029-01-05", [:tie_or_untie_cohen, :rule(:cheshvan_1)]),
  ])
  expect told == ["cohen isaac 2028-10-21", "levy isaac 2027-11-01", "levy isaac 2028-10-21"]
}

test "the answer to one family's question is followed into the past for that family alone" {
  // The Levys' notice is withdrawn or withheld, and the date itself may go to the rabbi later.
  marked: List<Happening> = each([], [:mark_levy])
  doubted: List<Happening> = each([], [:doubt])
  told = told_of_isaac([
    ("2027-11-12", marked),
    ("2027-11-26", [:ask_or_answer_levy]),
    ("2027-12-03", doubted),
    ("2027-12-10", marked + [:tie_or_untie_cohen, :rule(:elul_20)]),
  ])
  expect told == ["levy isaac 2027-09-22"]
}

test "while one family's question is open, the lists alone follow another's withheld notice" {
  // The Cohens' yahrzeit on November 30 is withheld, and read, before the date is changed.
  visits: List<(Str, List<Happening>)> = [
    ("2027-11-12", [:ask_or_answer_levy, :tie_or_untie_cohen, :mark_cohen]),
    ("2027-11-26", []),
    ("2027-12-03", each([], [:doubt])),
    ("2027-12-10", [:mark_cohen, :rule(:elul_20)]),
  ]
  expect told_of_isaac(visits).is_empty()
  expect names_in(last_outcome(visits).readings[0]) == ["isaac 2027-09-22"]
}

test "a household that's changed back gets no apology for another family's question"
    with scenarios {
  in_office(() => {
    remember_only([Relative("Aaron", "30 Cheshvan 5750")])
    change("mourners.csv", "Ann\n", "Ann\nroth,aaron,father,Ann\n")
    record_custom("katz,,,next_month,")
    restore_record("waiting-custom")  // This doesn't say whose custom is with the rabbi.
    for (notices, today, list) in [
      ("no", "2028-01-07", "2028-01-08.txt: 1 yahrzeit"),
      ("yes", "2028-01-14", "2028-01-15.txt: 0 yahrzeits"),
    ] {
      mark_notices(notices)
      expect output_of("run shul --today {today} --allow-future") == """
        {today}: 0 new letters, 0 with a correction
        outbox/sabbath-{list}
        outbox/rabbi.txt: 1 question

        """
    }
  })
}

test "whatever happens, one family's question never brings another family a notice" (
  visits: [(Happening, Happening?, Wait); 8],
) {
  var current = isaac_office(), today = day("2027-11-10")
  var asked = Record(today), never_asked = Record(today)
  for (first, second, wait) in visits {
    first.apply_to(edit current)
    if second is some(happening) { happening.apply_to(edit current) }
    _ = reopen_and_run(edit asked, current, today)
    var certain = copy current
    certain.households["levy"].custom = customs.FamilyCustom { missing_30th: :next_month }
    _ = never_asked.run(certain, today)

    owed = never_asked.mailings.flat_map(notices_in)
    for notice in asked.mailings.flat_map(notices_in) {
      expect not notice.starts_with("cohen") or owed.has(notice)
    }

    today += Day(wait.days)
  }
}
