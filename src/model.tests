// A small office whose files keep changing, and a plain model of what each run owes it. The model
// follows README.md and NOTES.md, and finds its days from the rows of months.csv without the
// program's calendar.
import ./civil { Day }
import ./customs { LeapAdar }
import ./samples

pub type Person = aaron | batya
pub type Family = katz | stern

// Some are a day apart, some are half a year apart, and two lie either side of the new year. The
// last can raise a question about one family's custom.
pub table Death | day: Int | month: Str {
  shevat_25     | 25       | "Shevat"
  shevat_26     | 26       | "Shevat"
  shevat_29     | 29       | "Shevat"
  adar_7        | 7        | "Adar"
  adar_20       | 20       | "Adar"
  adar_27       | 27       | "Adar"
  nisan_3       | 3        | "Nisan"
  elul_29       | 29       | "Elul"
  tishrei_1     | 1        | "Tishrei"
  cheshvan_30   | 30       | "Cheshvan"
}

pub type Edit =
  | redate(Person, Death)
  | change_year(Person)
  | doubt(Person)
  | clear_doubt(Person)
  | rule(Person, Death)
  | rename(Person)
  | move(Family)
  | change_custom(Family, LeapAdar?)
  | change_30th(Family)
  | tie_or_untie(Family, Person)
  | leave_or_rejoin(Family)
  | stop_or_resume(Family)
  | change_mourners
  | change_notice_days

const months = samples.months_of(5786, 5794)

// Both are common years. The later one begins in October 2027, so at first it's in the future.
const long_ago = 5783
const later_year = 5788

pub type Files {
  deaths: [Death; 2] = [:shevat_25, :adar_7],
  years: [Int; 2] = [long_ago; 2],
  rulings: [Death?; 2] = [none, none],
  is_doubted: [Bool; 2] = [false, false],
  is_renamed: [Bool; 2] = [false, false],
  has_moved: [Bool; 2] = [false, false],
  has_left: [Bool; 2] = [false, false],
  is_stopped: [Bool; 2] = [false, false],
  customs: [LeapAdar?; 2] = [none, :both],
  keeps_next_month: [Bool; 2] = [true, false],  // The rabbi's rule is `by_first_year`.
  ties: [[Bool; 2]; 2] = [[true, true], [true, true]],
  has_new_mourners: Bool = false,
  has_short_notice: Bool = false,
}

pub fn Files.new() -> Files { Files {} }

fn flip(edit flag: Bool) { flag = not flag }

pub fn Files.apply(edit self, change: Edit) {
  match change {
    :redate(person, death) => @deaths[Int(person)] = death
    :change_year(person) => @years[Int(person)] = if @years[Int(person)] == long_ago {
      later_year
    } else {
      long_ago
    }
    :doubt(person) => {
      @is_doubted[Int(person)] = true
      @rulings[Int(person)] = none
    }
    :clear_doubt(person) => @is_doubted[Int(person)] = false
    :rule(person, death) => @rulings[Int(person)] = death
    :rename(person) => flip(edit @is_renamed[Int(person)])
    :move(family) => flip(edit @has_moved[Int(family)])
    :change_custom(family, custom) => @customs[Int(family)] = custom
    :change_30th(family) => flip(edit @keeps_next_month[Int(family)])
    :tie_or_untie(family, person) => flip(edit @ties[Int(family)][Int(person)])
    :leave_or_rejoin(family) => flip(edit @has_left[Int(family)])
    :stop_or_resume(family) => flip(edit @is_stopped[Int(family)])
    :change_mourners => flip(edit @has_new_mourners)
    :change_notice_days => flip(edit @has_short_notice)
  }
}

pub table Pause | days: Int {
  same_day      | 0
  overnight     | 1
  two_days      | 2
  four_days     | 4
  week          | 7
  fortnight     | 15
}

// The office edits its files, some time passes, and it runs the program.
pub data Visit { first: Edit?, second: Edit?, pause: Pause }

pub fn Files.text_of(self, file: Str) -> Text {
  lines: List<Text> = match file {
    "months.csv" => return months
    "synagogue.json" => return samples.synagogue.replace(": 21", ": {@notice_days()}")
    "deceased.csv" => ["id,name,hebrew_date,civil_date,sunset,doubt,ruling"]
      + Person.all.map(person => @deceased_row(person))
    "households.csv" =>
      ["id,name,address,notices"] + @families().map(family => @household_row(family))
    "mourners.csv" => ["household,deceased,relationship,mourner"]
      + @families().flat_map(family => @mourner_rows(family))
    else => ["household,deceased,leap_adar,missing_30th,missing_adar_30th"]
      + @families().map(family => @custom_row(family))
  }

  lines.join("\n")
}

// The cells hebrew_date and ruling.
fn Files.dates(self, person: Person) -> (Text, Text) {
  death = @deaths[Int(person)]
  ruling = @rulings[Int(person)].map(ruled => "{ruled.day} {ruled.month} {long_ago}") else ""
  ("{death.day} {death.month} {@years[Int(person)]}", ruling)
}

fn Files.deceased_row(self, person: Person) -> Text {
  doubt = if @is_doubted[Int(person)] { "The plaque is worn" } else { "" }
  (date, ruling) = @dates(person)
  "{person},{@name(person)},{date},,,{doubt},{ruling}"
}

fn Files.household_row(self, family: Family) -> Text {
  notices = if @is_stopped[Int(family)] { "no" } else { "yes" }
  "{family},{family},{@address(family)},{notices}"
}

fn Files.custom_row(self, family: Family) -> Text {
  missing_30th = if @keeps_next_month[Int(family)] { "next_month" } else { "" }
  "{family},,{@customs[Int(family)]?.name else ""},{missing_30th},"
}

fn Files.mourner_rows(self, family: Family) -> List<Text> {
  mourner = if @has_new_mourners { "Ben" } else { "Ann" }
  Person.all.filter(person => @mourns(family, person)).map(person => "{family},{person},,{mourner}")
}

fn Files.notice_days(self) -> Int {
  if @has_short_notice { 2 } else { 30 }
}

fn Files.name(self, person: Person) -> Str {
  if @is_renamed[Int(person)] { "Cohn" } else { "Cohen" }
}

fn Files.address(self, family: Family) -> Str {
  if @has_moved[Int(family)] { "Oak" } else { "Elm" }
}

fn Files.families(self) -> List<Family> { Family.all.filter(family => not @has_left[Int(family)]) }

fn Files.mourns(self, family: Family, person: Person) -> Bool { @ties[Int(family)][Int(person)] }

fn Files.is_with_rabbi(self, person: Person) -> Bool {
  @is_doubted[Int(person)] and @rulings[Int(person)] is none
}

// With no family, these go by the rabbi's rules.
fn Files.goes_by_first_year(self, family: Family?, person: Person) -> Bool {
  (@rulings[Int(person)] else @deaths[Int(person)]) is :cheshvan_30
    and not (family is some(own) and @keeps_next_month[Int(own)])
}

// The year after `long_ago` isn't in the table.
fn Files.is_custom_with_rabbi(self, family: Family?, person: Person) -> Bool {
  not @is_with_rabbi(person)
    and @goes_by_first_year(family, person)
    and @year_of_death(person) == long_ago
}

fn Files.has_question(self, family: Family?, person: Person) -> Bool {
  @is_with_rabbi(person) or @is_custom_with_rabbi(family, person)
}

fn Files.mourners(self, person: Person) -> List<Family> {
  @families().filter(family => @mourns(family, person))
}

// Whose customs the lists go by.
fn Files.remembered_by(self, person: Person) -> List<Family?> {
  if @mourners(person).is_empty() { return [none] }
  @mourners(person).map(family => some(family))
}

fn Files.year_of_death(self, person: Person) -> Int {
  if @rulings[Int(person)] is none { @years[Int(person)] } else { long_ago }
}

fn Files.is_yet_to_come(self, person: Person, today: Day) -> Bool {
  death = @deaths[Int(person)]
  first = months.lines()
      .first_where(line => line.starts_with("{@year_of_death(person)},{death.month},"))
    else return false
  samples.day(first.split(',').list()[2]) + Day(death.day - 1) > today + 1
}

fn Files.days_by(self, family: Family?, person: Person) -> List<Day> {
  if @has_question(family, person) { return [] }
  custom = if family is some(own) { @customs[Int(own)] } else { none }
  death = @rulings[Int(person)] else @deaths[Int(person)]
  var kept: List<Str> = [death.month]
  if death.month == "Adar" and custom is some(:adar_1 | :both) { kept.push("Adar I") }
  if death.month == "Adar" and custom is not some(:adar_1) { kept.push("Adar II") }
  months.lines().filter_map(line => {
    cells = line.split(',').list()
    if not kept.has(cells[1]) or (try cells[0].to_int()) <= @year_of_death(person) { return none }
    day = samples.day(cells[2]) + Day(death.day - 1)

    // The year after `later_year` had no 30 Cheshvan.
    if @goes_by_first_year(family, person) and months.contains("Kislev,{day}") {
      day - 1
    } else {
      day
    }
  })
}

fn Files.days_kept(self, family: Family, person: Person) -> List<Day> {
  if @mourners(person).has(family) { @days_by(family, person) } else { [] }
}

fn Files.days_read(self, person: Person) -> List<Day> {
  Set.of(@remembered_by(person).flat_map(family => @days_by(family, person))).keys()
}

data Told { day: Day, name: Text, address: Text }
data SetAside { on: Day, family: Family, person: Person, day: Day, is_own: Bool }
data Owed { family: Family?, person: Person, day: Day }
data Named { sabbath: Day, person: Person, day: Day }

pub type Model {
  last_run: Day,
  sabbath: Day? = none,      // The first that the last run made a list for.
  closures: List<Day> = [],  // Each last day that a run was given.
  was_with_rabbi: [Bool; 2] = [false, false],
  premature: Map<Person, (Text, Text)> = Map(),  // The dates that a run found to be in the future.
  date_since: Map<Person, Day> = Map(),          // For the dates that are with the rabbi,
  // and the families that wait for their customs.
  custom_since: Map<(Family, Person), Day> = Map(),
  lists_since: [Day; 2],
  told: Map<(Family, Person), List<Told>> = Map(),
  set_aside: List<SetAside> = [],  // Notices that were withdrawn to wait for the rabbi.
  withheld: Map<(Family, Person), List<Day>> = Map(),
  lapsed: Map<(Family, Person), List<Day>> = Map(),  // Withheld, and followed just for the lists.
  owed: Set<Owed> = Set(),  // Announced, withheld or listed, and not yet read.
  named: List<Named> = [],
  printed: Map<Day, List<Text>> = Map(),  // The names and dates of each list made in a closure.
}

pub fn Model.new(today: Day) -> Model { Model { last_run: today, lists_since: [today; 2] } }

// A date that was in the future is as good as doubted, for as long as it stays as it was.
fn Model.doubt_premature(edit self, take files: Files, today: Day) -> Files {
  @premature.retain((person, dates) => dates == files.dates(person))
  for person in Person.all {
    if not files.is_with_rabbi(person) and files.is_yet_to_come(person, today) {
      @premature[person] = files.dates(person)
    }

    if @premature.has(person) { files.is_doubted[Int(person)] = true }
  }

  files
}

// Has a line for each notice, withdrawal, list, listed name, changed list and question, and for
// each household that's told that it no longer has an observance, in sorted order.
pub fn Model.run(edit self, on_record: Files, today: Day, closed_through: Day?) -> List<Text> {
  if closed_through is some(day) { @closures.push(day) }
  @closures.retain(day => day >= today)
  files = @doubt_premature(on_record, today)
  sabbath = week_of(today) + 7
  for named in @named.filter(named => named.sabbath > today) {
    @owed.add(Owed { family: none, person: named.person, day: named.day })
  }

  @named.retain(named => named.sabbath <= today)
  owed = @owed.filter(yahrzeit => not @has_read(yahrzeit.person, yahrzeit.day))
  @owed = Set()
  var sabbaths: List<Day> = [sabbath]
  while @closures.any(day => sabbaths.all(listed => listed <= day)) {
    sabbaths.push(sabbath + Day(7 * sabbaths.size))
  }

  var lines = sabbaths.map(day => "list {day}")
  for index, person in Person.all {
    // The lists are caught up from when any question about this person went to the rabbi.
    if not @was_with_rabbi[index] and @sabbath != sabbath { @lists_since[index] = @last_run }
    letters_since = @catch_up_letters(person, files, today)

    // One that hasn't been read is followed for the lists, whatever becomes of its day or family.
    var undated = List<Owed>()
    for yahrzeit in owed.filter(yahrzeit => yahrzeit.person == person) {
      families: List<Family?> = if yahrzeit.family is some(family)
          and files.mourners(person).has(family) {
        [family]
      } else {
        files.remembered_by(person)
      }

      kept = families.flat_map(family => files.days_by(family, person))
      if day_meant(yahrzeit.day, kept) is some(day) {
        @owed.add(Owed { ..yahrzeit, day })
      } else if families.any(family => files.has_question(family, person))
          or today - yahrzeit.day <= 385 / 2 {
        undated.push(yahrzeit)
      }
    }

    for family in files.families() {
      lines += @write_to(family, person, files, letters_since[Int(family)], today)
    }

    for yahrzeit in @owed.filter(yahrzeit => yahrzeit.person == person) {
      @lists_since[index] = min(@lists_since[index], yahrzeit.day)
    }

    @owed.extend(undated)
    for day in sabbaths { lines += @put_on_list(person, files, day) }
    @note_questions(person, files)
    if @was_with_rabbi[index] { lines.push("ask {person}") }
  }

  for day in sabbaths {
    page = @page_for(day, files)
    if @printed.get(day) is some(earlier) and earlier != page { lines.push("print again {day}") }
    if @printed.has(day) or not @closures.is_empty() { @printed[day] = page }
  }

  @last_run = today
  @sabbath = sabbath
  lines.sorted()
}

// When the date, or this family's own custom, went to the rabbi.
fn Model.waiting_since(self, family: Family, person: Person) -> Day? {
  @custom_since.get((family, person)) else @date_since.get(person)
}

fn Model.note_questions(edit self, person: Person, files: Files) {
  for family in Family.all {
    is_waiting = files.is_custom_with_rabbi(family, person)
      or (files.is_with_rabbi(person) and @custom_since.has((family, person)))
    if is_waiting and files.mourners(person).has(family) {
      @custom_since[(family, person)] = @waiting_since(family, person) else @last_run
    } else {
      _ = @custom_since.swap_remove((family, person))
    }
  }

  if files.is_with_rabbi(person) {
    @date_since[person] = @date_since.get(person) else @last_run
  } else {
    _ = @date_since.swap_remove(person)
  }

  @was_with_rabbi[Int(person)] =
    files.remembered_by(person).any(family => files.has_question(family, person))
}

// Returns the day that each family's letters look back to.
fn Model.catch_up_letters(edit self, person: Person, files: Files, today: Day) -> List<Day> {
  var since = Family.all.map(family => @waiting_since(family, person) else @last_run)
  for family in Family.all {
    kept = files.days_kept(family, person)
    waiting = @waiting_since(family, person)
    has_own_question = @custom_since.has((family, person))

    // A notice that was set aside for him is followed to his answer, even into the past.
    var answers = @set_aside
      .filter(notice => notice.family == family and notice.person == person)
      .filter(notice => notice.on >= (waiting else @last_run))
      .filter_map(notice => (try day_meant(notice.day, kept), notice.is_own or has_own_question))

    // So is one that was withheld.
    edit days = @withheld.get_or_insert((family, person), [])
    edit lapsed = @lapsed.get_or_insert((family, person), [])
    lapsed += days.filter(day => day < (waiting else today))
    days.retain(day => day >= (waiting else today))
    lapsed.retain(day => day >= today or @was_with_rabbi[Int(person)])
    for edit day in lapsed {
      day = day_meant(day, kept) else continue
      @owed.add(Owed { family, person, day })
    }

    for edit day in days {
      day = day_meant(day, kept) else continue
      @owed.add(Owed { family, person, day })
      if waiting is not none { answers.push((day, has_own_question)) }
    }

    for (day, is_own) in answers {
      for told in Family.all.filter(other => other == family or not is_own) {
        since[Int(told)] = min(since[Int(told)], day)
      }
    }
  }

  since
}

fn Model.has_read(self, person: Person, day: Day) -> Bool {
  @named.any(named => named.person == person and week_of(named.day) == week_of(day))
}

// Each name is given once under each heading, with its days.
fn Model.page_for(self, sabbath: Day, files: Files) -> List<Text> {
  @named
    .filter(named => named.sabbath == sabbath)
    .group_by(named => (named.person, named.day < sabbath))
    .map((key, rows) => "{files.name(key.0)} {rows.map(row => row.day).sorted()}")
    .sorted()
}

fn Model.write_to(
  edit self,
  family: Family,
  person: Person,
  files: Files,
  since: Day,
  today: Day,
) -> List<Text> {
  days = files.days_kept(family, person)
  right = days.map(day => Told { day, name: files.name(person), address: files.address(family) })
  period_end = (@closures.max() else today) + Day(files.notice_days())
  edit told = @told.get_or_insert((family, person), [])

  // A wrong notice that's still ahead is corrected at once, wherever its date has gone.
  var withdrawn = told.filter(notice => notice.day >= today and not right.has(notice))
  is_stopped = files.is_stopped[Int(family)]
  if is_stopped {
    withdrawn.retain(notice => not days.has(notice.day) or notice.name != files.name(person))
  }

  told.retain(notice => not withdrawn.has(notice))
  corrected_days = withdrawn.filter_map(notice => day_meant(notice.day, days))
  var due = days.filter(day => day >= since and day - 1 <= period_end)
  if is_stopped {
    for day in due {
      @withheld.get_or_insert((family, person), []).push_unique(day)
      @owed.add(Owed { family, person, day })
    }

    due.clear()
  }

  sent = right.filter(
    notice => (due + corrected_days).has(notice.day)
      and told.all(earlier => earlier.day != notice.day)
  )

  // One that has passed is corrected only along with a notice of the right date.
  withdrawn += told.filter(
    earlier => sent.any(notice => day_meant(earlier.day, days) == notice.day)
  )
  told = told.filter(notice => not withdrawn.has(notice)) + sent
  if files.has_question(family, person) and files.mourns(family, person) {
    is_own = not files.is_with_rabbi(person)
    @set_aside += withdrawn.map(notice => SetAside {
      on: today,
      family,
      person,
      day: notice.day,
      is_own,
    })
  }

  for notice in sent { @owed.add(Owed { family, person, day: notice.day }) }

  var lines = List<Text>()
  if not withdrawn.is_empty() and not files.mourns(family, person) {
    lines.push("no longer show {family} {person}")
  }

  lines
    + withdrawn.map(
      notice => "withdraw {family} {person} {notice.day} {notice.name} {notice.address}"
    )
    + sent.map(notice => "tell {family} {person} {notice.day} {notice.name} {notice.address}")
}

fn day_meant(wrong: Day, right: [Day]) -> Day? {
  // What was in one of a leap year's two Adars stays in that one, if the date is kept there.
  if adar_of(wrong) is some(adar) and right.first_where(day => adar_of(day) == adar) is some(day) {
    return day
  }

  for distance in 0..=385 / 2 {
    for day in [wrong - Day(distance), wrong + Day(distance)] {
      if right.has(day) { return day }
    }
  }

  none
}

// The first day of each Adar I and Adar II, and of the month after it.
const leap_adars: List<(Day, Day)> = adar_spans()

fn adar_spans() -> List<(Day, Day)> {
  rows = months.lines()[1..].map(line => line.split(',').map(cell => Text(cell)))
  var spans = List<(Day, Day)>()
  for index, cells in rows {
    if cells[1].starts_with("Adar I") {
      spans.push((samples.day(cells[2]), samples.day(rows[index + 1][2])))
    }
  }

  spans
}

fn adar_of(day: Day) -> Int? { leap_adars.find_where(span => span.0 <= day < span.1) }

fn Model.put_on_list(edit self, person: Person, files: Files, sabbath: Day) -> List<Text> {
  weeks_read = @named.filter(named => named.person == person).map(named => week_of(named.day))
  days = files.days_read(person).filter(
    day => day >= @lists_since[Int(person)]
      and week_of(day) <= sabbath
      and not weeks_read.has(week_of(day))
  )
  @named += days.map(day => Named { sabbath, person, day })
  days.map(day => "read {sabbath} {person} {day} {files.name(person)}")
}

// January 3, 1970 was a Saturday.
fn week_of(day: Day) -> Day { day - (day - 2) % 7 }
