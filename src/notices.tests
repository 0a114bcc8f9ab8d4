import ./samples { hebrew_date }

const particulars = Particulars { deceased_name: "Abraham", address: ["12 Elm Street"] }

fn on(day: Day) -> Observance { Observance { day, date: hebrew_date("3 Av") } }

fn notices_of(days: [Day]) -> List<Notice> {
  days.map(day => Notice { observance: on(day), particulars })
}

// Today is day 100, and the last run was on day 90.
fn facts(days: [Day]) -> Facts {
  Facts {
    observances: days.map(on),
    particulars,
    window: Window { since: 90, today: 100, through: 120 },
  }
}

fn news_of(notices: [Day], withdrawn: [Day] = []) -> News {
  News { notices: notices_of(notices), withdrawn: notices_of(withdrawn) }
}

test "what's in the window is announced, once" {
  expect facts([89, 90, 120, 121]).news([]) == news_of([90, 120])
  expect facts([89, 90, 120, 121]).news(notices_of([90, 120])).is_empty()
}

test "a date that moves is corrected, wherever it has gone" {
  right: Day = each(60, 111, 200)
  expect facts([right - 354, right, right + 354]).news(notices_of([110])) == news_of([right], [110])
}

test "a wrong date that has passed is corrected only if the right one is due" {
  expect facts([110]).news(notices_of([80])) == news_of([110], [80])
  expect facts([81]).news(notices_of([80])).is_empty()
}

test "last year's notice isn't taken for a mistake about this year" {
  expect facts([110]).news(notices_of([-244])) == news_of([110])
}

test "a date in the middle of the longest year is corrected to the nearer yahrzeit" {
  expect facts([-83, 302]).news(notices_of([110])) == news_of([302], [110])
  expect facts([-82, 303]).news(notices_of([110])) == news_of([-82], [110])
}

test "a yahrzeit that's more than half a year from a wrong date doesn't replace it" {
  expect facts([-83, 303]).news(notices_of([110])) == news_of([], [110])
}

test "dropping the second Adar doesn't announce the first again" {
  expect facts([80]).news(notices_of([80, 110])) == news_of([], [110])
}

test "a new address gets the notice again, unless the day has passed" {
  moved = Particulars { ..particulars, address: ["3 Oak Lane"] }
  expect Facts { ..facts([95, 110]), particulars: moved }.news(notices_of([95, 110])) == News {
    notices: [Notice { observance: on(110), particulars: moved }],
    withdrawn: notices_of([110]),
  }
}

type Tens = Int where 5 <= it <= 15

test "after any history of changes, a second look finds nothing to send" (
  history: List<Set<Tens>>,
) {
  var told = List<Notice>()
  for days in history {
    now = facts(days.map(tens => Day(tens * 10)))
    told = now.news(told).applied_to(told)
    expect now.news(told).is_empty()
    expect told.all(notice => told.count(other => other.observance == notice.observance) == 1)
  }
}
