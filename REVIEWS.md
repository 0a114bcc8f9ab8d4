# Reviews

## 2027-01-08, of commit 5e214e7

Each case uses the example's synagogue.json and months.csv. "Run on DATE" means `run --today DATE --allow-future`. Columns that aren't shown are blank.

### Bugs

All three are fixed, and have tests. The commits that fixed them tell how.

1. An announced yahrzeit was never read, if its Sabbath had no list and it was then corrected into the past.
2. A listed name with no mourners was never read, if the rabbi moved it into the past.
3. A household that was changed back got a pile of apologies, if another family's question about the same person was open.

### Gaps for the owner to decide

Each was tried, and could hurt someone. These two aren't spelled out in README.md or NOTES.md:

- **A misspelled `notices` heading is ignored.** With `notice`, a blank heading, or `notices` followed by a no-break space, every household marked `no` gets its letters, with no warning.
- **Restoring a record.json from before a closure goes unnoticed, if no letters were made since.** The closure is forgotten, so a list that was printed for it can gain a name without "print it again".

These follow from what they say:

- **A ruling with no year can announce the day of the death as a yahrzeit.** A death on 2027-01-05, before sunset, is entered after a run on January 1, with `26 Tevet 5778` typed for 5787. The rabbi answers `26 Tevet`. The newly bereaved family is told that the yahrzeit began on January 4, 2027, with an apology, and the name is listed. rabbi.txt doesn't ask him for the year.
- **A year that's mistyped into the future can lose that year's letter and reading.** That happens to `12 Shevat 5787` if, after its day, the rabbi answers just `12 Shevat`, or the office clears a `doubt` that was there all along.
- **A household marked `no` can be left with no date, or a wrong one.** If its notice is withdrawn for the rabbi, it hears no more, even when the same date is confirmed the next day. If the day that it was told has passed, it isn't told of a right day that's still ahead.
- **A household marked `no` can still get a whole reminder,** candle and all: when only the deceased's name is mended, or when a run that didn't finish had already made its letter. In the second case the summary says to mail it, and doesn't mention the mark.
- **A household that's changed back is apologized to for each year that its own date was with the rabbi,** even the years in which it was marked `no`. It got three apologies in one letter.
- **A date that's corrected into the past is neither told nor read that year,** if it hadn't been announced, withheld or listed. Nothing warns of it.
- **A name that a stopped run added to a closure's list counts as read,** if nobody runs again before that Sabbath.
- **A civil date from before months.csv is never marked `Urgent`.** 1995-01-13 wasn't, though its yahrzeit fell in the closure.

### Tried, with nothing found

- households.csv with a BOM, CRLF, stray spaces, a repeated column, short rows, open quotes, bad UTF-8 and other values of `notices`. Dates from the year 0 to 9999, and `notice_days` from 1 to the largest Int.
- A record.json that's cut short, just `{}`, or a link out of the folder, all of which are refused. A summary sent to a full disk. Eight runs at once, half of them through a link. Runs killed partway and then repeated.
- 2,000 random series of 22 runs, with edits and closures, each played with and without a household's `no`. The mark never lost a reading or another household's notice. In four series it brought an extra catch-up of a date that had moved into the past.
- 6,000 names over 16 years, then all doubted, and then every household marked `no` and changed back. No run took over 4 seconds.

## 2027-01-08, a second review, of commit 01a1064

This looks where the first didn't, and its cases are set up in the same way. The numbers go on from its.

### Bugs

All three are fixed, and have tests. So are the four more ways that this review found to meet bugs 1 to 3.

4. A family that keeps both Adars lost its Adar I yahrzeit, if that was corrected into the past by over half a month.
5. A date that was with the rabbi went to the family unanswered, once old years were dropped from months.csv.
6. A family that keeps both Adars got a second notice that wasn't a correction, if the date was corrected to over half a month later.

### Gaps for the owner to decide

Each was tried. They follow from README.md or NOTES.md, but could hurt someone.

- **An old ruling silences every later doubt or correction.** With a `ruling` in the row, a new `hebrew_date` and a new note in `doubt` bring no question, correction or warning. The old date is still read.
- **A forgotten sunset isn't caught for a death before months.csv,** which with the example's table is any before September 2009. `4 Shevat 5755` beside 1995-01-05, `after`, is announced as 4 Shevat, though that evening was 5 Shevat. A date three days out passed too.
- **Merging two rows for one person sends a letter that contradicts itself.** The household whose id for him was dropped is told the evening, then to set aside that same evening, and that "Our records no longer show this observance".
- **A mourners.csv that has lost its last rows is believed, and that can't be undone.** Those households' notices are withdrawn. Once the file is restored, they get a second notice, which isn't marked as a correction, even if the office never mailed the withdrawal.
- **A row that's taken out for one run while it's with the rabbi loses its catch-up.** `12 Shevat 5755` was with him from January 8, out on January 22, back on January 25 and confirmed on January 29. It had no letter or reading that year. It's now read if it had been announced, withheld or listed first, and the row is back within half a year.
- **A recent death that's entered with no year is announced as its own yahrzeit.** `26 Tevet`, entered three days after the death, brought a late notice of January 4, 2027, and a reading.
- **A first run takes a `--today` in the past without a word.** After 2026 was typed for 2027, the next run apologized for the year's other yahrzeits, and put them on the list.
- **A backup that's one mailing old can't be used without repeating that mailing.** `run` and `history` refuse it, and say only to restore the latest copy. Removing the newer letters file gets past that, and its letters are made again as new.
- **`history --household` doesn't tell a mistyped id from a family that was sent nothing.** `Levy` for `levy` gives "No letters are on record."

### Tried, with nothing found

- A death on every day from 1850 to 2027, entered in four ways, with the example's table and with one of 301 years, both checked against a calendar worked out separately. No pair of true dates was said to disagree, and each question had a reason that NOTES.md gives.
- 1,500 random series of runs, with closures, doubts, and new dates and addresses. A third began with one of five earlier versions of the program. Every record opened, `preview` and `reprint` matched the outbox, "print it again" came just when it should, and no name was read twice for a week. Those series also showed bug 6, and another way to meet bug 2.
- The other CSV files with extra cells, short rows, repeated or blank headings, bare CRs and stray quotes. A BOM or a repeated key in synagogue.json. Hebrew, very long and JSON-like names and ids. Each worked or was plainly refused, as did nine settings of `TZ`, and a linked months.csv or outbox.
- A closed standard output, and a record too large to write. The next run named the letters each time.
- One household with 20,000 relatives, the table of 301 years, 365 days' notice and ten years' catching up. No command took over 2 seconds.
