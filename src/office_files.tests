import server/scenarios { read_file, run_command }
import ./commands { change, refused }
import ./main { in_office }
import ./samples { example_office }

fn mistake_after(before: Str, after: Str) -> Text {
  _ = example_office([(before, after)]) catch e { return "{e}" }
  "none"
}

test "two mourners in one household share one tie" {
  cohen = example_office().households["cohen"]
  expect cohen.address == ["12 Elm Street", "Albany, NY 12203"]
  expect cohen.remembers.size == 2
  expect cohen.remembers["abraham"].relationships == ["father of David", "grandfather of Naomi"]
}

test "spacing makes no difference" {
  expect example_office([("Abraham Cohen", " Abraham \u{a0}Cohen "), ("; ", "\n\n")])
    == example_office()
}

test "rows that don't fit together are refused" {
  (before, after, message) = each(
    ("golda,", "isaac,", "deceased.csv: line 7: the id isaac is used twice"),
    ("levy,Sarah", "cohen,Sarah", "households.csv: line 3: the id cohen is used twice"),
    ("40 Lake Avenue; Troy, NY 12180", ";", "households.csv: line 3: levy needs an address"),
    ("Elm", "\u{1b}Elm", "households.csv: line 2: a cell has a control character"),
    ("cohen,miriam", "cohen,mirian", "mourners.csv: line 4: mirian isn't in deceased.csv"),
    ("cohen,miriam", "kohen,miriam", "mourners.csv: line 4: kohen isn't in households.csv"),
    ("toledano,,", "toledo,,", "customs.csv: line 2: toledo isn't in households.csv"),
    ("toledano,,", "cohen,isaac,", "customs.csv: line 2: mourners.csv doesn't tie cohen to isaac"),
    ("levy,isaac,,", "toledano,,,", "customs.csv: line 3: an earlier line already has this custom"),
    (",leap_adar,", ",adar,", "customs.csv: the first line has to name the column leap_adar"),
  )
  expect mistake_after(before, after) == message
}

test "a value that can't be read is refused" {
  (before, after, message) = each(
    ("Golda Weiss", " ", "deceased.csv: name: can't be blank, on line 7"),
    (
      ",both,",
      ",either,",
      "customs.csv: leap_adar: must be one of the allowed values (adar_1, adar_2, both), on line 2",
    ),
    (
      "6 Shevat",
      "6 January",
      "deceased.csv: hebrew_date: must be a Hebrew date such as 14 Adar II 5784, or 3 Av, on line 7",
    ),
    ("adar_2", "second", `synagogue.json: "rules.leap_adar": must be adar_1, adar_2 or both`),
    (": 21", ": 0", `synagogue.json: "notice_days": must be at least 1`),
  )
  expect mistake_after(before, after) == message
}

fn control_character() -> Char {
  code = each(0..65)
  Char(u8(if code < 32 { code } else { code + 95 }))
}

test "no control character gets through in any cell that's printed" {
  (file, before, after, is_id) = each(
    ("deceased.csv", "golda,", `"gol%da",`, true),
    ("deceased.csv", "Golda Weiss", `"Golda%Weiss"`, false),
    ("deceased.csv", "6 Shevat,,,", `6 Shevat,,,"Not%sure"`, false),
    ("households.csv", "toledano,Joseph", `"tole%dano",Joseph`, true),
    ("households.csv", "Sarah Levy", `"Sarah%Levy"`, false),
    ("households.csv", "Elm Street", "Elm%Street", false),
    ("mourners.csv", "cohen,miriam", `"co%hen",miriam`, true),
    ("mourners.csv", "cohen,miriam", `cohen,"mir%iam"`, true),
    ("mourners.csv", "aunt", `"great%aunt"`, false),
    ("mourners.csv", "Naomi", `"Naomi%Ann"`, false),
    ("customs.csv", "toledano,,", `"tole%dano",,`, true),
    ("customs.csv", "isaac,,", `"isa%ac",,`, true),
  )
  control = control_character()
  typed = after.replace("%", "{control}")
  if control.is_space() and not is_id {
    // It's tidied away, as a space or between the lines of an address.
    tidy = if before == "Elm Street" and control == '\n' { ";" } else { " " }
    expect example_office([(before, typed)]) == example_office([(before, after.replace("%", tidy))])
  } else {
    message = mistake_after(before, typed)
    expect message.starts_with("{file}: line ") and message.ends_with("has a control character")
  }
}

test "the synagogue's name may have a line break, and no other control character" {
  control = control_character()
  expect mistake_after("Beth ", "Beth\\u{Int(control).hex(4)}")
    == if control == '\n' { "none" } else { "synagogue.json: the name has a control character" }
  expect example_office([("Beth ", `Beth\r\n`)]).synagogue.name == "Congregation Beth\r\nShalom"
}

// The example's households.csv, with this in Sarah Levy's cell of a new column.
fn with_notices(cell: Str) -> Office {
  example_office([
    ("name,address", "name,address, Notices"),
    (`12203"`, `12203",`),
    (`12180"`, "12180\",{cell}"),
    (`12208"`, `12208",yes`),
  ])
}

test "a household wants notices unless it's marked no" {
  expect with_notices(each("yes", "", " ")) == example_office()
  expect with_notices(each("no", " no ")).households.map((_, household) => household.wants_notices)
    == [true, false, true]
}

test "any other value for notices is refused, with its line" {
  var message = ""
  _ = with_notices(each("No", "NO", "Yes", "never", "n", "false", "0", "no\u{1b}")) catch e {
    message = "{e}"
  }

  expect message
    == "households.csv: notices: must be one of the allowed values (yes, no), on line 3"
}

test "the other columns of households.csv are still needed" {
  column = each("id", "name", "address")
  expect mistake_after("id,name,address", "id,name,address".replace(column, "notices"))
    == "households.csv: the first line has to name the column {column}"
}

test "a control character in the synagogue's name or an id is refused, and nothing is written"
    with scenarios {
  in_office(() => {
    (file, before, after, message) = each(
      ("synagogue.json", "Beth ", `Beth\u001b`, "the name has a control character"),
      ("deceased.csv", "golda", "gol\u{1b}da", "line 7: a cell has a control character"),
    )
    change(file, before, after)
    expect run_command("run shul") == refused("{file}: {message}")
    expect read_file("shul/record.json") is none and read_file("shul/outbox/rabbi.txt") is none
  })
}
