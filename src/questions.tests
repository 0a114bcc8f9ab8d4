import ./samples { day, example_office }

const today = day("2027-01-08")

fn asked(edits: [(Str, Str)]) -> List<Question> {
  open_questions(example_office(edits), Backlog { since: today }, today)
}

test "the sheet gives the rabbi the choices, and whom to ask" {
  expect sheet(asked([]), example_office(), today).ends_with("""
    Samuel Levy (samuel)
    It isn't known whether the death was before or after sunset.
      Civil date: Wednesday, January 27, 2021 (sunset: unknown)
      Hebrew date: 14 Shevat 5781 or 15 Shevat 5781
      Could begin: the evening of Thursday, January 21, 2027
      Family: Sarah Levy

    """)
}

test "the most pressing question comes first, even if nobody is listed as a mourner" {
  questions = asked([("4 Shevat 5755", ""), ("6 Shevat,,,,", "6 Shevat,,,The plaque is worn,")])
  expect questions.map(question => "{question.deceased}") == ["golda", "samuel", "abraham"]
}

test "a question stays pressing after its day has passed" {
  later = day("2027-03-01")
  backlog = Backlog { since: today }.after_run(later, ["samuel"])
  expect open_questions(example_office(), backlog, later)[0].earliest == day("2027-01-22")
}

test "a ruling closes a question" {
  expect asked([("unknown,,", "unknown,,15 Shevat 5781")]).is_empty()
}

test "a family's own custom can spare it a question" {
  expect asked([("30 Cheshvan 5780", "30 Cheshvan")]).size == 1
  expect asked([("30 Cheshvan 5780", "30 Cheshvan"), ("next_month", "")])[1].doubt
    is :first_year_unknown
}
