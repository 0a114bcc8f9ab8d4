# Notes

## Rules that must always hold
1. My household is told of each observance once, and hears of it again only in a correction. If we've asked for no notices, we get only the correction that rule 3 owes us. Another family's `no` never stops our notices, and its question never brings us a letter.
2. No yahrzeit is passed over, in the letters to those who want them or at the Sabbath reading, however long the office was closed. A family that wants no notices still has its names read, by its own custom. A yahrzeit that was announced, withheld or listed is read, wherever a correction moves it within half a year. Once we've prepared for a closure, each Sabbath in it has its list, and no settled yahrzeit that was then on record and still ahead is announced or read late because of it.
3. If we were told something wrong about a yahrzeit that's still ahead, the next run corrects it.
4. Our family's recorded custom decides our date, whatever the synagogue's default is.
5. Nobody guesses a date: one that's uncertain goes to the rabbi, and not to the family. Time passing never settles a date that a run found to be in the future, and dropping years from months.csv never settles a question.
6. Every letter names the evening on which the observance begins, which is the evening before its day.
7. A crash, or two people running the program at once, neither loses a letter nor makes a second one.
8. No letter advises lighting a candle during the Sabbath or Yom Kippur, or striking a new flame during a holiday. A change of advice alone brings no letter, and changes no date.
9. A family that still mourns someone is never told that our records no longer show the observance.
10. Preparing ahead never brings a second notice, or has a name read early or twice for one week, whatever runs and edits follow. A list that was made for a closure never changes its names or dates without our being told to print it again.

## Other rules

### Dates
- A date is uncertain if the office doubts it, it's missing, its sunset is unknown, its two forms disagree, its year had no such day, it's in the future, it's a plain Adar with no year, or it's only a civil date from before months.csv. So is one whose custom goes by a first year that months.csv doesn't have.
- A Hebrew date from before months.csv is trusted, once its year fits its Adar, unless an earlier table raised a question about it.
- The questions that outlast a dropped year are two dates that disagree, a day that its year didn't have, and an unknown sunset. If a note in `doubt` hid one when the year was dropped, the rabbi's sheet gives the note until it's cleared, and then the question.
- Once a date that was in the future has come, his sheet says that it was on record before it had come, unless the office has a note in `doubt` or its year turns out to have no such day.
- Taking a row out of deceased.csv and putting it back doesn't count as changing its dates.
- A ruling with no year takes the year that puts it within two months of each date on record, even one from before months.csv, but not one from after it. If that year had no such date, as with a plain Adar in a leap year, it goes back to the rabbi.
- A death in Adar I or Adar II is kept in that same month in a leap year, and in Adar otherwise. A family that keeps both Adars has two observances, each with its notice.

### Letters
- A letter counts as sent once a run has made it.
- The first run starts from its own day. A later one also covers the days since the run before, and apologizes for a notice that's late. A yahrzeit that had passed before then, when it was first entered, waits for its next year.
- If a notice was withdrawn or withheld while it waited for the rabbi, his answer is told and read even if its day is from before he was asked. An answer about one family's custom is told only to that family, and one about the date itself to each household that then wants notices.
- A change to the date, the deceased's name, or the household's name or address brings a correction, until the day that was announced has passed. After that day, a wrong date is corrected only if the right one is due a notice. A change to the mourners within a household brings none.
- A correction is the notice of the new date, even if that is months away. No reminder follows.
- If a settled date has no yahrzeit in months.csv within half a year of the one that was announced, the correction says only that the date has changed, and the notice follows when it's due.
- A notice is withdrawn if its date becomes uncertain, or mourners.csv no longer ties the household to that person. A household that's taken out of households.csv hears nothing more.

### Sabbath lists
- A name is read on the Sabbath on or before its yahrzeit's day, in each week that any of its households keeps, or by the rabbi's rules if it has no mourners. An uncertain one isn't read.
- A run on a Saturday makes the next Saturday's list. A list counts as read once its Sabbath has come, and a name that missed its own Sabbath goes on the next list only.
- A list looks back to the last run that made the list before it. So a newly entered yahrzeit that has just passed may be read, though its letter waits for next year.
- A new name for the synagogue, or a new id, doesn't make a closure's list count as changed. Nor does what the first run of a closure does to a list from before it. If a run is stopped before it says that a list has changed, the next says so even if the change has been undone.

### A yahrzeit that moves
- Where a corrected date is kept in both Adars, what was announced, withheld or listed for Adar I moves to the new day in Adar I, and Adar II's to Adar II, however far and whichever way. Any other yahrzeit moves to the nearest day that's kept.
- An announced, withheld or listed yahrzeit that hasn't been read goes on the next list once a correction, a ruling or a custom moves it to a week whose Sabbath has come, even if the day that it had has passed. That brings no letter. It goes by its household's custom, or by all of the person's customs if it was only listed, or that household no longer mourns them.
- Such a yahrzeit waits for as long as the rabbi takes, with or without mourners. If it has no date for another reason, as when its row is taken out of deceased.csv, it's forgotten half a year after its day.
- Even once it has been read, the lists follow a withheld notice while its day is ahead, or any question about that person is open.

### What's refused
- A mistake in the office's files stops the run before anything is written. So does a record.json that's damaged, or that the outbox shows to be lost or out of date.
- A control character, which includes DEL and U+0080 to U+009F, is such a mistake in any id, name, address, relationship or doubt. A tab or a line break is one in an id, and a tab is one in the synagogue's name. In the other cells they count as spacing.
- months.csv can't drop a year while the coming list, or a date that's with the rabbi, still looks back to it.
