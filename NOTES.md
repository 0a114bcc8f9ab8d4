# Notes

## Open questions
- **Should a new note in `doubt` show on a question whose year has been dropped from months.csv?** It doesn't, because such a question keeps its reason until one of its four date cells is changed. So the office has to pass that note to the rabbi itself. A note that was there before the year was dropped still shows.

## Rules that must always hold
1. Unless it has asked for no notices, my household is told of each observance once, and hears of it again only in a correction.
2. No yahrzeit is passed over, in the letters to those who want them or at the Sabbath reading, however long the office was closed.
3. If we were told something wrong about a yahrzeit that's still ahead, the next run corrects it.
4. Our family's recorded custom decides our date, whatever the synagogue's default is.
5. Nobody guesses a date: one that's uncertain goes to the rabbi, and not to the family.
6. Every letter names the evening on which the observance begins, which is the evening before its day.
7. A crash, or two people running the program at once, neither loses a letter nor makes a second one.
8. No letter advises lighting a candle during the Sabbath or Yom Kippur, or striking a new flame during a holiday.
9. A change of advice alone sends nobody a correction or a second notice, and changes no date.
10. A date of death that a run found to be in the future never becomes trusted just because time has passed.
11. A family that still mourns someone is never told that our records no longer show the observance.
12. Once we've prepared for a closure, each Sabbath in it has its list, and no settled yahrzeit that was then on record and still ahead is announced or read late because of it.
13. Preparing ahead never brings a second notice, or has a name read early or twice for one week, whatever runs and edits follow.
14. A list that was made for a closure never changes its names or dates without our being told to print it again.
15. A family that has asked for no notices gets no letter, except the correction that rule 3 owes it.
16. A family that has asked for no notices still has its names read, by its own custom.
17. Stopping one household's notices never stops those of another that mourns the same person.
18. Dropping years from months.csv never settles a question.
19. A yahrzeit that was announced, withheld or listed is read, wherever a correction moves it within half a year.
20. One family's question never brings another family a letter.

## Other rules
- A letter counts as sent once a run has made it.
- The first run starts from its own day. A later one also covers the days since the run before, and apologizes for a notice that's late. A yahrzeit that had passed before then, when it was first entered, waits for its next year.
- A household's letters are caught up from when the date itself, or its own custom, went to the rabbi. The lists are caught up from when any question about that person did.
- If a notice was withdrawn to wait for him, his answer is told and read even if its day is earlier than that. If the question was about one family's custom, only that family is told.
- An earlier version's record.json doesn't say whose custom is with the rabbi, so the first run after it counts each open question as one about the date itself.
- An announced, withheld or listed yahrzeit that hasn't been read goes on the next list once a correction, a ruling or a custom moves it to a week whose Sabbath has come, even if the day that it had has passed. That brings no letter. It goes by its household's custom, or by all of the person's customs if it was only listed, or that household no longer mourns them.
- Such a yahrzeit waits for as long as the rabbi takes, with or without mourners. If it has no date for another reason, as when its row is taken out of deceased.csv, it's forgotten half a year after its day.
- A date is uncertain if the office doubts it, it's missing, its sunset is unknown, its two forms disagree, its year had no such day, it's in the future, it's a plain Adar with no year, or it's only a civil date from before months.csv. So is one whose custom goes by a first year that months.csv doesn't have.
- A date that went to the rabbi for being in the future stays with him until its `hebrew_date`, `civil_date` or `ruling` is changed, and is then judged afresh. Taking its row out and putting it back isn't a change. Once its day has come, his sheet says that it was on record before it had come, unless the office has a note in `doubt` or its year turns out to have no such day.
- While months.csv lacks the year that raised a question, it stays with the rabbi, with the same reason and dates, until its `hebrew_date`, `civil_date`, `sunset` or `ruling` is changed. It's then judged afresh, as it is if the year comes back. Such a question is about two dates that disagree, a day that its year didn't have, or an unknown sunset.
- That holds too if a note in `doubt` hid the question when the year was dropped: his sheet gives the note until it's cleared, and then the question.
- An earlier version's record.json doesn't say why a date is with the rabbi. One that was with him, and is later than that version's last run, counts as found to be in the future. Any other is judged by the table of the first run after it.
- A Hebrew date from before months.csv is trusted, once its year fits its Adar, unless an earlier table raised a question about it. A civil date beside it is compared only to within a few days, by the mean length of a month.
- A ruling with no year takes the year that puts it within two months of each date on record, even one from before months.csv, but not one from after it. If that year had no such date, as with a plain Adar in a leap year, it goes back to the rabbi.
- The customs in README.md are the only ones. A first yahrzeit isn't counted from the burial, and none is kept by the civil calendar.
- A death in Adar I or Adar II is kept in that same month in a leap year, and in Adar otherwise. A family that keeps both Adars has two observances, each with its notice.
- Where a corrected date is kept in both Adars, what was announced, withheld or listed for Adar I moves to the new day in Adar I, and Adar II's to Adar II, however far and whichever way. Any other yahrzeit moves to the nearest day that's kept.
- A change to the date, the deceased's name, or the household's name or address brings a correction, until the day that was announced has passed. A change to the mourners within a household doesn't.
- After that day, a wrong date is corrected only if the right one is due a notice.
- A correction is the notice of the new date, even if that is months away. No reminder follows.
- If a settled date has no yahrzeit in months.csv within half a year of the one that was announced, the correction says only that the date has changed, and the notice follows when it's due. A letter from before this rule is reprinted as it was mailed.
- A notice is withdrawn if its date becomes uncertain, or mourners.csv no longer ties the household to that person. A household that's taken out of households.csv hears nothing more.
- A household marked `no` gets a correction or a withdrawal only for a notice whose day is still ahead, and not for a change to its own name or address. That letter promises no further notice, and the rabbi's answer doesn't follow it. Once the day that it was told has passed, it hears nothing, even if the right day is yet to come.
- A notice that's withheld from a household marked `no` counts as announced when its date moves. So the name is read even if it's corrected into the past, and if that's the rabbi's answer about the date itself, each household that then wants notices is told.
- The lists follow a withheld notice while its day is ahead, or any question about that person is open.
- A name is read on the Sabbath on or before its yahrzeit's day.
- A run makes the list for the next Sabbath, even on a Saturday, and in a closure for each Sabbath up to the first after it. A list counts as read once its Sabbath has come, and a name that missed its own Sabbath goes on the next list only.
- A list looks back to the last run that made the list before it. So a newly entered yahrzeit that has just passed may be read, though its letter waits for next year.
- A name is read in each week that any of its households keeps, or by the rabbi's rules if it has no mourners. An uncertain one isn't read.
- A mistake in the office's files stops the run before anything is written. So does a table of months that doesn't cover the run, a date before the last run, and a record.json that's damaged, or that the outbox shows to be lost or out of date.
- A control character, which includes DEL and U+0080 to U+009F, is such a mistake in any id, name, address, relationship or doubt. A tab or a line break is one in an id, and a tab is one in the synagogue's name. In the other cells they count as spacing.
- months.csv can't drop a year while the coming list, or a date that's with the rabbi, still looks back to it.
- `run` takes a `--today` in the future only with `--allow-future`, since its letters count as sent. `preview` doesn't need that.
- A closure's last day may be from the run's own date, which `--today` sets, to 90 days later. It's in force through that day, and can be extended but not shortened.
- A closure moves only the end of the notice period, which is counted from its last day. A question is urgent in a closure if it could begin on an evening before the last list's Sabbath, even one that has passed.
- A list that was made in a closure has changed if its names or dates print differently than when it was last made. A new name for the synagogue, or a new id, isn't a change. Nor is what the first run of a closure does to a list from before it.
- If a run is stopped before it says that a list has changed, the next says so until that Sabbath has come, even if the change has been undone.
