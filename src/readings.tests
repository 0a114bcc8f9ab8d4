import ./samples { day, example_office }

fn listed(today: Str, since: Str, earlier: [Reading] = [], edits: [(Str, Str)] = []) -> Reading {
  prepare(example_office(edits), earlier, Backlog { since: day(since) }, day(today), day(today))[0]
}

fn Reading.ids(self) -> Text { @entries.map(entry => "{entry.deceased}").join(" ") }

test "a list has each name once, with or without mourners" {
  expect listed("2027-01-08", "2027-01-08").ids() == "abraham golda"
}

test "the week runs from the Sabbath to the Friday" {
  edits = [("4 Shevat", "8 Shevat"), ("6 Shevat", "7 Shevat")]
  expect listed("2027-01-08", "2027-01-08", edits: edits).ids() == "golda"
  expect listed("2027-01-08", "2027-01-08", edits: [("6 Shevat", "1 Shevat")]).ids()
    == "golda abraham"
}

test "names from a Sabbath that had no list are caught up, but not an uncertain one" {
  first = listed("2027-01-08", "2027-01-08")
  expect listed("2027-02-10", "2027-01-08", [first]).text("Beth Shalom") == """
    Beth Shalom
    Yahrzeits to be read on Saturday, February 13, 2027

    Esther Toledano  7 Adar I  evening of Saturday, February 13, 2027

    From earlier weeks, and not yet read:

    Miriam Adler  12 Shevat  evening of Tuesday, January 19, 2027

    """
}

test "a corrected name is read again only if it moves to another week" {
  first = listed("2027-01-08", "2027-01-08")
  expect listed("2027-01-11", "2027-01-08", [first], [("6 Shevat", "7 Shevat")]).ids() == "miriam"
  expect listed("2027-01-11", "2027-01-08", [first], [("6 Shevat", "8 Shevat")]).ids()
    == "golda miriam"
}

test "two customs in one week give one name with both evenings" {
  text = listed("2028-11-17", "2028-11-17", edits: [("cohen,miriam", "cohen,isaac")]).text("")
  expect text.count("Isaac Levy") == 1
    and text.contains("29 Cheshvan")
    and text.contains("1 Kislev")
}

test "two people with one name are each read" {
  text = listed("2027-01-08", "2027-01-08", edits: [("Golda Weiss", "Abraham Cohen")]).text("")
  expect text.count("Abraham Cohen") == 2
}

test "a name is printed once, under the right heading, on either side of the Sabbath" {
  edits = [("4 Shevat", "29 Tevet"), ("6 Shevat", "1 Shevat")]
  expect listed("2027-01-08", "2027-01-08", edits: edits).text("Beth Shalom") == """
    Beth Shalom
    Yahrzeits to be read on Saturday, January 9, 2027

    Golda Weiss  1 Shevat  evening of Friday, January 8, 2027

    From earlier weeks, and not yet read:

    Abraham Cohen  29 Tevet  evening of Thursday, January 7, 2027

    """
}
