# Reviews

## 2027-01-08, of commit 5e214e7

Each case uses the example's synagogue.json and months.csv. "Run on DATE" means `run --today DATE --allow-future`. Columns that aren't shown are blank.

### Bugs

**1. An announced yahrzeit is never read, if its Sabbath had no list and it's then corrected into the past.**

- Input: `x` died on `12 Shevat 5755`, and household `a` mourns him. Run on 2027-01-08, which announces the evening of January 19. Nobody comes in the next week, so January 16 has no list. Change the date to `26 Tevet 5755`. Run on 2027-01-22, and then weekly.
- Right: he's on the list for January 23, under "From earlier weeks". NOTES.md says that a yahrzeit that's corrected into the past is still read if it had been announced, and its rule 2 that none is passed over, however long the office was closed. The same edit with a run on January 20 does put him on that list.
- Seen: the run on January 22 reports 0 yahrzeits, and he's on no list through September. Nothing warns of it.
- It also happens with `a` marked `no`, and if the date is doubted on January 22 and the rabbi gives `26 Tevet 5755` a week later. So it does for a change of custom: a death on `7 Adar 5783`, weekly runs up to 2027-02-26, `adar_1` recorded for `a`, and the next run on 2027-03-19.

**2. A listed name with no mourners is never read, if the rabbi moves it into the past.**

- Input: `x` has the date `12 Shevat`, and no mourners. Run on 2027-01-11, which lists him for January 16. Put a note in `doubt`, and run on 2027-01-12. Enter the ruling `12 Tevet`. Run on 2027-01-13, and then weekly.
- Right: he's on the list for January 16, under "From earlier weeks". NOTES.md says that a yahrzeit that's corrected into the past is still read if it was on a list whose Sabbath hadn't come. Without the run on January 12, he is.
- Seen: that list has 0 yahrzeits, and he's on no list through September. The question leaves rabbi.txt, and nothing warns of it.

**3. A household that's changed back gets a pile of apologies, if another family's question about the same person is open.**

- Input: `x` died on `30 Cheshvan 5750`. Household `a` is marked `no`, and its `missing_30th` is `next_month`, so its date is certain. Household `b` mourns him too, by the default `by_first_year`, which goes to the rabbi and stays unanswered. Run on 2027-01-08, 2028-01-07, 2029-01-05 and 2029-12-28. Each year he's read by `a`'s custom. Mark `a` as `yes`, and run on 2030-01-04.
- Right: no letter. The ticket says "We don't want a pile of apologies for the time between." `a`'s date was never in doubt, and the rabbi has answered nothing. Without `b` there's no letter, and a third household with `a`'s custom that was never marked `no` gets none from that run.
- Seen: `a` gets a letter with the yahrzeits of November 2027, 2028 and 2029, each ending "We are sorry that this notice comes late." Weekly runs give the same.

### Gaps for the owner to decide

Each was tried, and could hurt someone. These two aren't spelled out in README.md or NOTES.md:

- **A misspelled `notices` heading is ignored.** With `notice`, a blank heading, or `notices` followed by a no-break space, every household marked `no` gets its letters, with no warning.
- **Restoring a record.json from before a closure goes unnoticed, if no letters were made since.** The closure is forgotten, so a list that was printed for it can gain a name without "print it again".

These follow from what they say:

- **A ruling with no year can announce the day of the death as a yahrzeit.** A death on 2027-01-05, before sunset, is entered after a run on January 1, with `26 Tevet 5778` typed for 5787. The rabbi answers `26 Tevet`. The newly bereaved family is told that the yahrzeit began on January 4, 2027, with an apology, and the name is listed. rabbi.txt doesn't ask him for the year.
- **A year that's mistyped into the future can lose that year's letter and reading.** That happens to `12 Shevat 5787` if, after its day, the rabbi answers just `12 Shevat`, or the office clears a `doubt` that was there all along.
- **A household marked `no` can be left with no date, or a wrong one.** If its notice is withdrawn for the rabbi, it hears no more, even when the same date is confirmed the next day. If the day that it was told has passed, it isn't told of a right day that's still ahead.
- **A household marked `no` can still get a whole reminder,** candle and all: when only the deceased's name is mended, or when a run that didn't finish had already made its letter. In the second case the summary says to mail it, and doesn't mention the mark.
- **A household that's changed back is apologized to for each year that its own date was with the rabbi,** even the years in which it was marked `no`. It got three apologies in one letter.
- **A date that's corrected into the past is neither told nor read that year,** if it hadn't been announced or listed. Nothing warns of it.
- **A name that a stopped run added to a closure's list counts as read,** if nobody runs again before that Sabbath.
- **A civil date from before months.csv is never marked `Urgent`.** 1995-01-13 wasn't, though its yahrzeit fell in the closure.

### Tried, with nothing found

- households.csv with a BOM, CRLF, stray spaces, a repeated column, short rows, open quotes, bad UTF-8 and other values of `notices`. Dates from the year 0 to 9999, and `notice_days` from 1 to the largest Int.
- A record.json that's cut short, just `{}`, or a link out of the folder, all of which are refused. A summary sent to a full disk. Eight runs at once, half of them through a link. Runs killed partway and then repeated.
- 2,000 random series of 22 runs, with edits and closures, each played with and without a household's `no`. The mark never lost a reading or another household's notice. In four series it brought an extra catch-up of a date that had moved into the past.
- 6,000 names over 16 years, then all doubted, and then every household marked `no` and changed back. No run took over 4 seconds.
