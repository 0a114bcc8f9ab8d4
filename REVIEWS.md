# Reviews

## 2027-01-08, of commit 5e214e7

Each case uses the example's synagogue.json and months.csv. "Run on DATE" means `run --today DATE --allow-future`. Columns that aren't shown are blank.

### Bugs

**1. An announced yahrzeit is never read, if its Sabbath had no list and it's then corrected into the past.**

- Input: `x` died on `12 Shevat 5755`, and household `a` mourns him. Run on 2027-01-08, which announces the evening of January 19. Nobody comes in the next week, so January 16 has no list. Change the date to `26 Tevet 5755`. Run on 2027-01-22, and then weekly.
- Right: he's on the list for January 23, under "From earlier weeks". NOTES.md says that a yahrzeit that's corrected into the past is still read if it had been announced, and its rule 2 that none is passed over, however long the office was closed. The same edit with a run on January 20 does put him on that list.
- Seen: the run on January 22 reports 0 yahrzeits, and he's on no list through September. Nothing warns of it.
- It also happens with `a` marked `no`, and if the date is doubted on January 22 and the rabbi gives `26 Tevet 5755` a week later. So it does for a change of custom: a death on `7 Adar 5783`, weekly runs up to 2027-02-26, `adar_1` recorded for `a`, and the next run on 2027-03-19.

**2. A listed name with no mourners is never read, if the rabbi moves it into the past.**

- Input: `x` has the date `12 Shevat`, and no mourners. Run on 2027-01-11, which lists him for January 16. Put a note in `doubt`, and run on 2027-01-12. Enter the ruling `12 Tevet`. Run on 2027-01-13, and then weekly.
- Right: he's on the list for January 16, under "From earlier weeks". NOTES.md says that a yahrzeit that's corrected into the past is still read if it was on a list whose Sabbath hadn't come. Without the run on January 12, he is.
- Seen: that list has 0 yahrzeits, and he's on no list through September. The question leaves rabbi.txt, and nothing warns of it.

**3. A household that's changed back gets a pile of apologies, if another family's question about the same person is open.**

- Input: `x` died on `30 Cheshvan 5750`. Household `a` is marked `no`, and its `missing_30th` is `next_month`, so its date is certain. Household `b` mourns him too, by the default `by_first_year`, which goes to the rabbi and stays unanswered. Run on 2027-01-08, 2028-01-07, 2029-01-05 and 2029-12-28. Each year he's read by `a`'s custom. Mark `a` as `yes`, and run on 2030-01-04.
- Right: no letter. The ticket says "We don't want a pile of apologies for the time between." `a`'s date was never in doubt, and the rabbi has answered nothing. Without `b` there's no letter, and a third household with `a`'s custom that was never marked `no` gets none from that run.
- Seen: `a` gets a letter with the yahrzeits of November 2027, 2028 and 2029, each ending "We are sorry that this notice comes late." Weekly runs give the same.

### Gaps for the owner to decide

Each was tried, and could hurt someone. These two aren't spelled out in README.md or NOTES.md:

- **A misspelled `notices` heading is ignored.** With `notice`, a blank heading, or `notices` followed by a no-break space, every household marked `no` gets its letters, with no warning.
- **Restoring a record.json from before a closure goes unnoticed, if no letters were made since.** The closure is forgotten, so a list that was printed for it can gain a name without "print it again".

These follow from what they say:

- **A ruling with no year can announce the day of the death as a yahrzeit.** A death on 2027-01-05, before sunset, is entered after a run on January 1, with `26 Tevet 5778` typed for 5787. The rabbi answers `26 Tevet`. The newly bereaved family is told that the yahrzeit began on January 4, 2027, with an apology, and the name is listed. rabbi.txt doesn't ask him for the year.
- **A year that's mistyped into the future can lose that year's letter and reading.** That happens to `12 Shevat 5787` if, after its day, the rabbi answers just `12 Shevat`, or the office clears a `doubt` that was there all along.
- **A household marked `no` can be left with no date, or a wrong one.** If its notice is withdrawn for the rabbi, it hears no more, even when the same date is confirmed the next day. If the day that it was told has passed, it isn't told of a right day that's still ahead.
- **A household marked `no` can still get a whole reminder,** candle and all: when only the deceased's name is mended, or when a run that didn't finish had already made its letter. In the second case the summary says to mail it, and doesn't mention the mark.
- **A household that's changed back is apologized to for each year that its own date was with the rabbi,** even the years in which it was marked `no`. It got three apologies in one letter.
- **A date that's corrected into the past is neither told nor read that year,** if it hadn't been announced or listed. Nothing warns of it.
- **A name that a stopped run added to a closure's list counts as read,** if nobody runs again before that Sabbath.
- **A civil date from before months.csv is never marked `Urgent`.** 1995-01-13 wasn't, though its yahrzeit fell in the closure.

### Tried, with nothing found

- households.csv with a BOM, CRLF, stray spaces, a repeated column, short rows, open quotes, bad UTF-8 and other values of `notices`. Dates from the year 0 to 9999, and `notice_days` from 1 to the largest Int.
- A record.json that's cut short, just `{}`, or a link out of the folder, all of which are refused. A summary sent to a full disk. Eight runs at once, half of them through a link. Runs killed partway and then repeated.
- 2,000 random series of 22 runs, with edits and closures, each played with and without a household's `no`. The mark never lost a reading or another household's notice. In four series it brought an extra catch-up of a date that had moved into the past.
- 6,000 names over 16 years, then all doubted, and then every household marked `no` and changed back. No run took over 4 seconds.

## 2027-01-08, a second review, of commit 01a1064

This looks where the first didn't, and its cases are set up in the same way. The code hasn't changed since, so the first review's bugs are still open. The numbers go on from its.

### Bugs

**4. A family that keeps both Adars loses its Adar I yahrzeit, if it's corrected into the past by over half a month.**

- Input: `x` died on `25 Adar 5783`, and household `a` mourns him, with `leap_adar` as `both`. Run weekly from 2027-01-08. On February 12 that announces 25 Adar I, the evening of March 3. Change the date to `7 Adar 5783` before the run on February 26.
- Right: the correction gives 7 Adar I, the evening of February 13, and he's on the list for February 27, under "From earlier weeks". NOTES.md says that such a family "has two observances, each with its notice", and that an announced yahrzeit that's corrected into the past is still read. With `adar_1` in place of `both`, that's what happens.
- Seen: the correction gives only 7 Adar II. The Adar I yahrzeit is in no letter and on no list through September, and nothing warns of it.
- It's also lost if the date is doubted on February 26 and the rabbi gives `7 Adar 5783` a week later. With `a` marked `no`, it isn't read either.

**5. A date that's with the rabbi goes to the family unanswered, once old years are dropped from months.csv.**

- Input: `x` has `11 Shevat 5772`, and 2012-02-04 with `sunset` as `after`, which is 12 Shevat. Household `a` mourns him. Run on 2027-01-08, which asks the rabbi, since the two disagree. Replace months.csv with a correct table for 5780 to 5810, as an office might when it adds later years. Run on 2027-01-15.
- Right: he stays with the rabbi, or the table is refused. SPEC.md and rule 5 send an uncertain date to the rabbi, and README.md says that two dates which months.csv shows to disagree are settled only by a ruling. NOTES.md does compare dates from before the table loosely, but this one had been found to disagree, and its row hasn't changed.
- Seen: "0 questions", with no ruling and no warning. The family is told the evening of January 18, a day earlier than the civil date gives, and he's listed for it.
- A question about `30 Cheshvan 5772`, which that year didn't have, vanishes in the same way if the family keeps `next_month`.

**6. A family that keeps both Adars gets a second notice that isn't a correction, if the date is corrected to over half a month later.**

- Input: as in bug 4, but he died on `2 Adar 5783`. On February 19 the family is told of 2 Adar II, the evening of March 10. Change the date to `22 Adar 5783` before the run on March 19.
- Right: a correction, which sets aside March 10 and gives March 30. By rule 1, a household hears of an observance again only in a correction. With `adar_2` in place of `both`, it gets one.
- Seen: a plain "YAHRZEIT NOTICE" for March 30, with no word of the earlier one, and "0 with a correction". `history` shows three notices for the year, and none withdrawn.

### More ways to meet the first review's bugs

A fix should be tried on these too.

- **Like bug 1, with no week missed.** `x` died on `12 Shevat 5755`, and is announced to `a` on 2027-01-08. Take `a` out of the files, change the date to `26 Tevet 5755`, and run weekly from January 15. He should be on the list for January 16, as he is if `a` stays. He's on none through September.
- **Like bug 2, for a name that has mourners and was announced.** Run on 2027-01-15. Enter the same `x` and `a`, and run on January 18, which announces him and lists him for January 23. Doubt the date, and run on January 21. Enter the ruling `26 Tevet 5755`, and run weekly from January 22. He should be on the list for January 23, as he is without the doubt. He's on none through September.
- **Like bug 3, with no household marked `no`.** Take bug 3's `x` and `b`, and its first four runs. Add a new household that mourns him by `next_month`, and run on 2030-01-04. By NOTES.md, a yahrzeit that had passed when it was entered waits for its next year. The new family's first letter apologizes for 2027, 2028 and 2029.
- **Like bug 3, on a change of custom.** With `a` marked `yes` all along, and weekly runs, change its custom to `day_29` on 2032-01-09. Its date was never with the rabbi, so no letter is due. It's told to set aside its notices of 2028, 2029 and 2031, and gets three apologies.

### Gaps for the owner to decide

Each was tried. They follow from README.md or NOTES.md, but could hurt someone.

- **An old ruling silences every later doubt or correction.** With a `ruling` in the row, a new `hebrew_date` and a new note in `doubt` bring no question, correction or warning. The old date is still read.
- **A forgotten sunset isn't caught for a death before months.csv,** which with the example's table is any before September 2009. `4 Shevat 5755` beside 1995-01-05, `after`, is announced as 4 Shevat, though that evening was 5 Shevat. A date three days out passed too.
- **Merging two rows for one person sends a letter that contradicts itself.** The household whose id for him was dropped is told the evening, then to set aside that same evening, and that "Our records no longer show this observance".
- **A mourners.csv that has lost its last rows is believed, and that can't be undone.** Those households' notices are withdrawn. Once the file is restored, they get a second notice, which isn't marked as a correction, even if the office never mailed the withdrawal.
- **A row that's taken out for one run while it's with the rabbi loses its catch-up.** `12 Shevat 5755` was with him from January 8, out on January 22, back on January 25 and confirmed on January 29. It had no letter or reading that year.
- **A recent death that's entered with no year is announced as its own yahrzeit.** `26 Tevet`, entered three days after the death, brought a late notice of January 4, 2027, and a reading.
- **A first run takes a `--today` in the past without a word.** After 2026 was typed for 2027, the next run apologized for the year's other yahrzeits, and put them on the list.
- **A backup that's one mailing old can't be used without repeating that mailing.** `run` and `history` refuse it, and say only to restore the latest copy. Removing the newer letters file gets past that, and its letters are made again as new.
- **`history --household` doesn't tell a mistyped id from a family that was sent nothing.** `Levy` for `levy` gives "No letters are on record."

### Tried, with nothing found

- A death on every day from 1850 to 2027, entered in four ways, with the example's table and with one of 301 years, both checked against a calendar worked out separately. No pair of true dates was said to disagree, and each question had a reason that NOTES.md gives.
- 1,500 random series of runs, with closures, doubts, and new dates and addresses. A third began with one of five earlier versions of the program. Every record opened, `preview` and `reprint` matched the outbox, "print it again" came just when it should, and no name was read twice for a week. Those series also showed bug 6, and the second case above.
- The other CSV files with extra cells, short rows, repeated or blank headings, bare CRs and stray quotes. A BOM or a repeated key in synagogue.json. Hebrew, very long and JSON-like names and ids. Each worked or was plainly refused, as did nine settings of `TZ`, and a linked months.csv or outbox.
- A closed standard output, and a record too large to write. The next run named the letters each time.
- One household with 20,000 relatives, the table of 301 years, 365 days' notice and ten years' catching up. No command took over 2 seconds.
