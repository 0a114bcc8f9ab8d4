# yahrzeit

A yahrzeit is the anniversary of a death in the Hebrew calendar. It falls on a different civil date each year, and like every Hebrew day it begins at sunset on the evening before. The family lights a memorial candle, and the synagogue reads the name aloud on the Sabbath.

This command is for a synagogue's office. From a folder of the office's files, it writes a letter to each household whose yahrzeit is coming, and the list of names for the next Sabbath. It remembers what it has sent, so it can send corrections and catch up after the office has been closed. It follows each family's own custom, and takes any date that's uncertain to the rabbi.

## Try it

From the top of the project, build the program and run it on a copy of the example office:

    stet build
    cp -r example tmp/office
    tmp/main run tmp/office --today 2027-01-08

It prints a summary of what it has written:

    2027-01-08: 2 new letters, 0 with a correction
    outbox/letters-0001.txt: print and mail
    outbox/sabbath-2027-01-09.txt: 2 yahrzeits
    outbox/rabbi.txt: 1 question

Those files are in tmp/office/outbox/.

| File | What to do with it |
|-|-|
| letters-0001.txt | Print it and mail it, once. Each household's letter starts a new page. |
| sabbath-2027-01-09.txt | Read it on that Sabbath. Each run in the week before brings it up to date, so print it after the last. |
| rabbi.txt | Give it to the rabbi. It has every open question, the most pressing first. Those with no Hebrew date to go by come last, however near they may be. |

Three other commands change nothing:

    tmp/main preview tmp/office --today 2027-02-01   # print what a run would write
    tmp/main history tmp/office --household levy     # list what was sent
    tmp/main reprint tmp/office 1                    # print the first mailing again

In real use, leave out `--today`, and run the program at least once a week. `run` takes a date in the future only with `--allow-future`, since its letters count as sent.

The program's memory is record.json, in the office's folder. Back it up, and don't edit it. The exit code is 1 if a command is refused or fails, and 2 for a mistake on the command line.

## The office's files

example/ has all six. Save them as UTF-8. A CSV file needs all of its columns except `notices`, and may have others. Keep each `id` for good, since that's how the program knows what it has sent. A control character in an id or a name is refused, but the synagogue's name may have line breaks.

- **synagogue.json** has the synagogue's `name`, how many `notice_days` ahead to write, and the rabbi's `rules`.
- **months.csv** has the civil date of each month's first day (the day, not the evening before), for whole years from Tishrei to Elul. The example's covers 2009 to 2040. To convert an older civil date, it has to reach back that far. If you drop a year that raised a question, that question stays on the rabbi's sheet as it was, until you change `hebrew_date`, `civil_date`, `sunset` or `ruling`, or put the year back.
- **households.csv** has each household's `name` and `address`, with `;` between the lines. It may also have `notices`, as `yes` or `no`.
- **deceased.csv** has a `hebrew_date` such as `4 Shevat 5755` or `6 Shevat`, or a `civil_date` with `sunset` as `before`, `after` or `unknown`, or both. Any note in `doubt` sends the date to the rabbi. The rabbi's answer goes in `ruling`, as the Hebrew date of death, and overrides the other columns. Give the year for a recent death, since a date that has none is observed in every year. A date in the future goes to the rabbi, and stays with him, even after its day, until you change `hebrew_date`, `civil_date` or `ruling`.
- **mourners.csv** has a row for each mourner, with what the deceased was to them.
- **customs.csv** has a family's own rules: for one relative, or for the whole household if `deceased` is blank. A blank cell falls back to the household's rule, and then to the rabbi's.

| Rule | For a death | Choices |
|-|-|-|
| `leap_adar` | in the Adar of a common year, when the year has two | `adar_1`, `adar_2`, `both` |
| `missing_30th` | on 30 Cheshvan or 30 Kislev, when the month has 29 days | `day_29`, `next_month` (its first day), or `by_first_year`, which is `next_month` if the year after the death had the 30th, and otherwise `day_29` |
| `missing_adar_30th` | on 30 Adar I, when the year has one Adar | `shevat_30`, `adar_29`, `nisan_1` |

These are the only customs. A first yahrzeit isn't counted from the burial, and none is kept by the civil calendar.

To send a correction, mend the file and run the program again. NOTES.md has the finer rules.

## Preparing for a closure

Before you leave, give the last day on which the office is closed. It may be from today to 90 days later.

    tmp/main preview tmp/office --today 2027-01-08 --closed-through 2027-01-24
    tmp/main run tmp/office --today 2027-01-08 --closed-through 2027-01-24

1. Mail the letters. They reach to `notice_days` after the closure.
2. Print every list that the run names. There's one for each Sabbath, up to the first after the closure.
3. Give rabbi.txt to the rabbi. A question is marked `Urgent` if its yahrzeit could begin before the last list's Sabbath, or may have begun already. If he answers before you leave, enter the ruling and run again.

A run remembers the closure through its last day, so anyone who comes in can run the program without the option. If a run changes a name or a date on one of those lists, even after the closure, it says so:

    outbox/sabbath-2027-01-23.txt: 1 yahrzeit, changed: print it again

To stay closed longer, run again with a later date. An earlier date doesn't shorten a closure, so check yours with `preview`, which remembers nothing.

## Stopping a household's notices

Give households.csv a column `notices`, with `no` for a family that has asked for none. A blank cell, or a file without the column, means `yes`. Any other value, even `No`, is refused.

    id,name,address,notices
    cohen,David and Ruth Cohen,"12 Elm Street; Albany, NY 12203",
    levy,Sarah Levy,"40 Lake Avenue; Troy, NY 12180",no

The notices that it would have had are *withheld*. Leave its rows in the other files. Its relatives are still read by its own custom, their uncertain dates still go to the rabbi with the family's name, and `history` and `reprint` still show what it was sent.

It can still get a correction. If it already has a notice for a day that's still ahead, and the date or the deceased's name changes, the date falls into doubt, or it's no longer listed as mourning that person, the next run tells it so. That letter promises no further notice. A change to its own name or address brings no letter.

Once you change it back, the next run looks back to the run before, or to when a date or the family's own custom went to the rabbi. Nothing is sent for the rest of the time between, whatever other families have asked him.

## The memorial candle

A notice or a correction says when to light the candle, unless it comes late. The holidays are the days kept outside Israel: 1, 2, 10, 15, 16, 22 and 23 Tishrei; 15, 16, 21 and 22 Nisan; and 6 and 7 Sivan. The advice is the first of these that fits:

| The yahrzeit's day | The day before | Light the candle |
|-|-|-|
| a Sabbath | a holiday | before the Sabbath candles, from a flame that is already burning |
| a holiday | a Sabbath or a holiday | after nightfall, from a flame that is already burning |
| a holiday | any | before the holiday candles |
| any | a holiday | once the holiday has ended |
| a Sabbath | any | before the Sabbath candles |
| any | a Sabbath | once the Sabbath has ended |
| any | any | before the yahrzeit begins |

A reprint follows this table too, even if the letter that was mailed said something else. Whether its notice is late goes by the date of the mailing. A file that's already in the outbox isn't rewritten.

## Limits

These are the ways that the program is known to fall short, and what the office should do about each.

### Entering dates

- A recent death that's entered with no year can be announced and read as its own yahrzeit. Always give the year.
- A ruling with no year can't mend a mistyped one. If 12 Shevat 5787 was typed for 5778, and the rabbi answers just "12 Shevat" after that day, that year has no letter or reading. If 5778 was typed for a death in 5787, the day of the death is announced as a yahrzeit. Ask him for the year, since his sheet doesn't.
- A date in the future that had a note in `doubt` at every run before its day is trusted once the note is cleared. Check a date before you clear its note.
- A `ruling` silences any later change to the row's dates, and any new note. Clear it to ask the rabbi again.
- Beside a Hebrew date from before months.csv, a civil date is compared only to within a few days, so a forgotten sunset isn't caught. Check those yourself, or make the table reach back to them.
- A date that's corrected into the past waits for next year without a warning, unless it had been announced, withheld or listed. Call the family, and add the name to the list by hand.

### Questions for the rabbi

- A civil date from before months.csv, with no Hebrew date, comes last on his sheet and is never marked `Urgent`. Look through those before a closure.
- The program remembers a question only if a run has seen it. Before you drop years from months.csv, run it once with the longer table.
- A note in `doubt` that's added after a question's year was dropped doesn't show on his sheet. Pass it to him yourself.
- A row that's out of deceased.csv for even one run, while it's with him, is no longer caught up from when he was asked. That year's letter may be lost, and so may its reading if it hadn't been announced, withheld or listed. Leave the row in until he answers.

### Households and mourners

- A misspelled `notices` heading is ignored, and every household then gets its letters. Use `preview` after you add the column.
- A household marked `no` can be left with no date, or a wrong one. The rabbi's answer doesn't follow a withdrawal, and once the day that it was told has passed, it hears nothing, even if the right day is still ahead. Call the family.
- A household marked `no` can still get a whole reminder: when only the deceased's name is mended, or when its letter had already been made, even by a run that didn't finish. Take that page out before you mail the letters.
- A household that's changed back gets an apology for each year that its own date was with the rabbi, even the years in which it was marked `no`. Read that letter before you mail it.
- Merging two rows for one person makes a letter that gives an evening and then sets it aside, for the household whose id for that person was dropped. Merge them months away from the yahrzeit, or take that page out.
- A mourners.csv that has lost rows is believed, and those households' notices are withdrawn. Once it's restored they get second notices, which aren't marked as corrections. Use `preview` after a large edit, since a run can't be undone.

### Runs and backups

- A first run takes a `--today` in the past without a word, and the next apologizes for every yahrzeit since. Leave the option out in real use.
- There's no command to confirm a mailing or a reading. After a run that didn't finish, run again before printing. That run names any letters that are left over, and warns that you may have mailed them already. It also names any list that has to be printed again, unless that Sabbath has come.
- If a run is stopped after adding a name to a printed list, and nobody runs again before that Sabbath, the list may count as read though you had only the old copy. Compare yours with the one in the outbox.
- The program tells an outdated record.json by the newest letters file, so keep that file when you clear the outbox. Before the first run, the outbox must be empty or absent.
- A backup that's even one mailing old is refused. Removing the newer letters files gets past that, but their letters are then made again as new, so don't mail those twice. Back up record.json after every run.
- A backup from before a closure is accepted if no letters were made since. The closure is then forgotten, and a printed list can change without a word. Run again with `--closed-through`, and print every list again.
- `history --household` answers a mistyped id, even `Levy` for `levy`, with "No letters are on record." Check the id in households.csv.

## Upgrading from an earlier version

Keep record.json and the outbox, and run the new program once before you edit the office's files. An earlier version's record may lack two things:

- It may not say why a date is with the rabbi. One that was with him, and is later than that version's last run, counts as having been in the future. Any other is judged by months.csv as it is at the first run, so don't drop years before then.
- It may not say whose custom is with the rabbi, so the first run takes each open question to be about the date itself. A household that was just added, changed back to `yes` or given a new custom may then be caught up from when another family's question was opened.

An earlier version's withdrawals are reprinted with the reasons that they were mailed with. Going back to an earlier version drops whatever it doesn't know from record.json, so the same advice holds when you upgrade again.

## What's proved, and what's tested

A rule that's *proved* holds for every input, however the office edits its files between runs. One that's *only tested* has been tried on examples, many of them drawn at random.

The proofs begin once the office's files and record.json have been read, and end before anything is laid out as text. They don't rule out a crash. So reading the files and all of the wording are only tested. So is that each run saves its record and the next reads it back unchanged, which any rule that spans several runs relies on.

The proofs also rely on two things that are checked on every run: that the years of months.csv follow one another and begin on permitted weekdays, and that record.json is consistent about how far back the lists and the letters look.

### Letters

These are proved:

- A run makes at most one letter for each household. A household is told of an observance a second time only if the first notice has been withdrawn, and a notice that's right is never withdrawn.
- After a run, each household that wants notices knows of every observance from the run before to the end of the notice period, whichever other households are marked `no`. In a closure, that period is counted from the closure's last day. If the date or the household's own custom was with the rabbi, its letters look back to when he was asked.
- Beyond that, a household is told only of a correction, within half a year of the wrong notice, or is caught up from the rabbi's answer to a notice that was withdrawn or withheld.
- A question that's on record as another family's never makes a household's letters look further back.
- The next run withdraws a wrong notice whose day hasn't passed, if the household wants notices and is still in households.csv.
- A household marked `no` hears of a person just if its notice of them, for a day that's still ahead, has a date or a deceased's name that's no longer right. It's then told only of dates within half a year of a notice that's withdrawn.
- After a withdrawal, the household knows a right date, if there's one within half a year. If the wrong day was in Adar I or Adar II, and the family keeps the right date in that same month, it knows that one.
- A household that still mourns someone is never given the reason that our records no longer show the observance.
- A letter's lines name the evening before each observance that it announces or withdraws.
- On any day of months.csv, the advice that's chosen never has the candle lit during the Sabbath or Yom Kippur, or from a new flame during a holiday.

These are only tested:

- The record says whose question it was, and which notices were withheld.
- The rabbi's answer is told if it's for a day from before he was asked.
- A withdrawal gives the right one of the other reasons, and promises a household marked `no` no further notice.
- The list of holidays is right, the candle's advice is the one in the table above, and new advice alone brings no letter.

### Sabbath lists

These are proved:

- A run makes one list for each Sabbath, in order, from the first after today to the first after a closure that's in force. Lists whose Sabbaths have come stay as they were.
- After a run, every yahrzeit from the run before to the end of the last list's week is on a list. That goes by each household's own custom, whether or not it wants notices. A person is caught up from when any question about them went to the rabbi.
- A list has no name early, or for a day that nobody keeps, or for a week for which an earlier list had it. A name is on the list for its own week, or on the run's first list if that Sabbath has come.
- Making a list afresh loses no yahrzeit that still falls on the same day.
- A run follows each announced or listed yahrzeit that hasn't been read to the day that's now kept, if there's one within half a year: in the same Adar if it can, and otherwise the nearest. That day's week is then on a list, however far back it is, unless it's later than the last list's. While the date of death is with the rabbi, the yahrzeit is remembered.
- A list is marked to be printed again just if it has been made in a closure, and either differs from when it was last made or is still marked. A mark is cleared only once a summary has been written.

These are only tested:

- A withheld yahrzeit is followed as an announced one is.
- An unread yahrzeit is remembered while just a custom is with the rabbi, or while its row is out.
- Two lists count as different just if their names or dates are, and the summary shows the mark.
- A name is printed once under each heading.

### Dates

A date is *held* for the rabbi if a run has found it to be in the future, or if the record has a question about it whose year has since been dropped from months.csv.

These are proved:

- A date is held in no other way, and a held date is always uncertain. One that was in the future stays held until its `hebrew_date`, `civil_date` or `ruling` is changed. A question whose year was dropped keeps the reason that's on record.
- A ruling with a year, on a date that isn't held, is accepted just if there has been such a date, as far as months.csv can tell. A ruling's day and month are never changed.
- A lone Hebrew date that's neither held nor doubted is accepted in the same way, unless it's a plain Adar with no year. So is a past civil date in months.csv, either alone with a known sunset, or with a full Hebrew date that agrees.
- A death after sunset belongs to the next day. A date that the office doubts, a lone civil date with an unknown sunset, and two dates that months.csv shows to disagree are settled only by a ruling, while months.csv has their year.
- Once a date of death is accepted, each later year of months.csv has just the dates that the table of rules above gives, on the days that months.csv has for them. If `by_first_year` needs a year that's unknown or isn't in months.csv, the date goes to the rabbi instead, even if it's his own ruling.
- A relative's custom comes before the household's, and that before the rabbi's. Once a family's custom covers a date, the default has no effect on it.
- No observance is scheduled for an uncertain date, and just those dates become questions for the rabbi.

These are only tested:

- The program recognizes which dates to hold, so that dropping years never settles a question or changes its dates on the sheet.
- It knows which years are leap years, finds the year for a ruling that has none, and compares two dates from before months.csv.
- The rabbi's sheet has the right reasons, in the right order, and marks those that are urgent.

### Runs and files

These are proved:

- A run is refused if it's dated before the last, or `--closed-through` isn't from today to 90 days later, or months.csv lacks a day that it answers for.
- A run's record keeps a closure, and never shortens it.
- A list is written before it's recorded. Letters are recorded before they're written, and a run isn't done with them until they're written and it has printed its summary.
- A run writes every list that it names, before it names it, even if that list hasn't changed.
- A preview changes no file.

These are only tested:

- The summary names the letters, and each file has the right name and text.
- Letters, lists and closures survive a crash, a power cut or two runs at once.
- What an earlier version's record lacks is worked out rightly.

### The two largest tests

One test draws closures, and edits to the office's files between runs, and compares each run with the plain model in src/model.tests.

test/congregation.py compares four years of letters and lists with a calendar that it works out for itself. It has 6,000 names and 2,500 households, 500 of them marked `no`, and ends in a closure of 90 days. A run of that size takes under a second, or up to two in the week after years with no run.

## Finding your way in the code

Start with `Record.run` in src/run.stet, which has the steps of a run and touches no file. src/task.stet says what it has to do, and src/folder.stet saves what it makes. Each module begins by saying what it's for, and its rules are tested in the .tests file of the same name. The tests share their helpers through samples.tests, series.tests and commands.tests.

`stet prove` proves the claims, and `stet test --scripts` runs all of the tests.
