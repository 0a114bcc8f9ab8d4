// Helpers for the tests that run the whole command, inside main.tests's `in_office`.
import server/scenarios { CommandResult, read_file, run_command, write_file }
import ./samples

pub fn output_of(arguments: Str) -> Text {
  result = run_command(arguments)
  expect (result.exit_code, result.stderr) == (0, "")
  result.stdout
}

pub fn refused(message: Str) -> CommandResult {
  CommandResult { exit_code: 1, stderr: "yahrzeit: {message}\n" }
}

// The arguments of a run or a preview.
pub fn dated(today: Str, closed_through: Str? = none) -> Text {
  last_day = closed_through else return "shul --today {today}"
  "shul --today {today} --closed-through {last_day}"
}

// The letters, the Sabbath lists and the rabbi's sheet.
pub fn previewed(today: Str, closed_through: Str? = none) -> List<Text> {
  output_of("preview {dated(today, closed_through)}")
    .split_text("\n{"-".repeat(72)}\n\n")
    .map(page => Text(page))
}

pub fn contents(name: Str) -> Text { read_file("shul/{name}") else panic("a file is missing") }

pub fn change(name: Str, before: Str, after: Str) {
  write_file("shul/{name}", contents(name).replace(before, after))
}

// One of the Katzes, with the cells of deceased.csv from `hebrew_date` on.
pub type Relative { name: Text, cells: List<Text> }

pub fn Relative.new(
  name: Str,
  hebrew_date: Str = "",
  civil_date: Str = "",
  sunset: Str = "",
  doubt: Str = "",
  ruling: Str = "",
) -> Relative {
  Relative { name, cells: [hebrew_date, civil_date, sunset, doubt, ruling] }
}

// These fall on the Sabbath before Passover in 2025, and on its first day.
pub const passover_deaths = [Relative("Aaron", "14 Nisan 5775"), Relative("Boaz", "15 Nisan 5775")]

// Leaves the office with one household, the Katzes, and a notice period of 30 days.
pub fn remember_only(relatives: [Relative]) {
  var deceased = "id,name,hebrew_date,civil_date,sunset,doubt,ruling\n"
  var mourners = "household,deceased,relationship,mourner\n"
  for relative in relatives {
    id = relative.name.lower_ascii()
    deceased += "{id},{relative.name} Katz,{relative.cells.join(",")}\n"
    mourners += "katz,{id},father,Ann\n"
  }

  write_file("shul/deceased.csv", deceased)
  write_file("shul/mourners.csv", mourners)
  write_file("shul/households.csv", "id,name,address\nkatz,Ann Katz,5 Elm Street\n")
  write_file("shul/customs.csv", "household,deceased,leap_adar,missing_30th,missing_adar_30th\n")
  change("synagogue.json", "Congregation Beth Shalom", "Beth El")
  change("synagogue.json", `"notice_days": 21`, `"notice_days": 30`)
}

pub fn record_custom(row: Str) {
  write_file("shul/customs.csv", "{contents("customs.csv")}{row}\n")
}

// households.csv, with these cells under `notices`.
pub fn mark_notices(katz: Str, roth: Str = "") {
  rows = "katz,Ann Katz,5 Elm Street,{katz}\nroth,Ann Roth,9 Oak Lane,{roth}\n"
  write_file("shul/households.csv", "id,name,address,notices\n{rows}")
}

// Gives the office one of the records in test/records/.
pub fn restore_record(name: Str) { write_file("shul/record.json", samples.saved_record(name)) }

// A list from 2025.
pub fn list_for(sabbath: Str, body: Str) -> Text {
  "Beth El\nYahrzeits to be read on Saturday, {sabbath}, 2025\n\n{body}\n"
}

// A list from 2027, on which Aaron is the only name, and is late.
pub fn late_list(sabbath: Str, date_and_evening: Str) -> Text {
  """
    Beth El
    Yahrzeits to be read on Saturday, {sabbath}, 2027

    No yahrzeits fall in this week.

    From earlier weeks, and not yet read:

    Aaron Katz  {date_and_evening}

    """
}
