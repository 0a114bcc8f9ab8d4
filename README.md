# yahrzeit

Prepares a synagogue's yahrzeit letters and its Sabbath list of names. It remembers what was sent, sends corrections, catches up after the office has been closed, and takes uncertain dates to the rabbi.

## Try it

`stet build` writes the program to tmp/main. Then, with a copy of the example office:

    cp -r example tmp/office
    tmp/main preview tmp/office --today 2027-01-08   # print what a run would write, and change nothing
    tmp/main run tmp/office --today 2027-01-08       # write it, and record it as sent
    tmp/main history tmp/office --household levy     # list what was sent
    tmp/main reprint tmp/office 1                    # print the first mailing again

In real use, leave out `--today`, and run it at least once a week. A run writes to the office's outbox/:

| File | What to do with it |
|-|-|
| letters-0001.txt | Print it and mail it, once. Each household's letter starts a new page. You can then move or delete the file. |
| sabbath-2027-01-09.txt | Read it on that Sabbath. Each run in the week before brings it up to date, so print it after the last. |
| rabbi.txt | Give it to the rabbi. It has every open question, the most pressing first. |

The program's memory is record.json, in the office's folder. Back it up, and don't edit it. The exit code is 1 if a command is refused or fails, and 2 for a mistake on the command line.

## The office's files

example/ has all six. Save them as UTF-8. A CSV file needs all of its columns, and may have others. Keep each `id` for good, since that's how the program knows what it has sent.

- **synagogue.json** has the synagogue's `name`, how many `notice_days` ahead to write, and the rabbi's `rules`.
- **months.csv** has the civil date of each month's first day (the day, not the evening before), for whole years from Tishrei to Elul. The example's covers 2009 to 2040. To convert an older civil date, it has to reach back that far.
- **households.csv** has each household's `name` and `address`, with `;` between the lines.
- **deceased.csv** has a `hebrew_date` such as `4 Shevat 5755` or `6 Shevat`, or a `civil_date` with `sunset` as `before`, `after` or `unknown`, or both. Any note in `doubt` sends the date to the rabbi. The rabbi's answer goes in `ruling`, as the Hebrew date of death, and overrides the other columns.
- **mourners.csv** has a row for each mourner, with what the deceased was to them.
- **customs.csv** has a family's own rules: for one relative, or for the whole household if `deceased` is blank. A blank cell falls back to the household's rule, and then to the rabbi's.

| Rule | For a death | Choices |
|-|-|-|
| `leap_adar` | in the Adar of a common year, when the year has two | `adar_1`, `adar_2`, `both` |
| `missing_30th` | on 30 Cheshvan or 30 Kislev, when the month has 29 days | `day_29`, `next_month` (its first day), or `by_first_year`, which is `next_month` if the year after the death had the 30th, and otherwise `day_29` |
| `missing_adar_30th` | on 30 Adar I, when the year has one Adar | `shevat_30`, `adar_29`, `nisan_1` |

To send a correction, mend the file and run the program again. NOTES.md has the finer rules.

## The memorial candle

A notice or a correction says when to light the candle, unless it comes late. The holidays are the days kept outside Israel: 1, 2, 10, 15, 16, 22 and 23 Tishrei; 15, 16, 21 and 22 Nisan; and 6 and 7 Sivan. The advice is the first of these that fits:

| The yahrzeit's day | The day before | Light the candle |
|-|-|-|
| a Sabbath | a holiday | before the Sabbath candles, from a flame that is already burning |
| a holiday | a Sabbath or a holiday | after nightfall, from a flame that is already burning |
| a holiday | any | before the holiday candles |
| any | a holiday | once the holiday has ended |
| a Sabbath | any | before the Sabbath candles |
| any | a Sabbath | once the Sabbath has ended |
| any | any | before the yahrzeit begins |

A reprint follows this table too, even if the letter that was mailed said something else. Whether its notice is late goes by the date of the mailing. A file that's already in the outbox isn't rewritten.

## What's proved, and what's tested

Proved, for every input:

- Given a yahrzeit's dates, what a household has been told and the days that a run covers, the household is left knowing of every observance in those days, and holding no wrong notice of one that's still ahead. One that it was told of earlier is announced again only if that notice is withdrawn, and a notice that's right is never withdrawn. Finding those dates, earlier notices and days is only tested.
- Every custom gives one date in a year, or two for both Adars, and only dates that the year has. None moves a date that the year has.
- A relative's custom comes before the household's, and that before the rabbi's. Once a family's custom covers a date, the default has no effect on it. Reading the customs from their file is only tested.
- A date that the office doubts, or a lone civil date with an unknown sunset, is settled only by a ruling. No observance is scheduled for an uncertain date. The other kinds of doubt, and the rabbi's sheet, are only tested.
- A letter's lines name the evening before each observance that it announces or withdraws. Spelling out the date, and saving the lines, are only tested.
- The advice that's chosen for a day never has the candle lit during the Sabbath or Yom Kippur, or from a new flame during a holiday, given that Yom Kippur isn't a Friday or a Sunday. Refusing a months.csv that would put it there is only tested. So are the list of holidays, which of the permitted times is advised, and the wording in the letter.
- A preview changes no file.

Only tested: catching up after closures, the Sabbath list, one letter for each household, that new advice alone brings no letter, reading the files, and surviving a crash, a power cut or two runs at once. test/congregation.py compares four years of letters and lists, for 2,000 households and 6,000 names, with a calendar that it works out for itself. A run of that size takes under a second.
