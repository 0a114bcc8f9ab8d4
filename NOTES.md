# Notes

## Open questions
- **When is a letter "sent"?** The program can't see the mailbox, so a letter counts as sent once a run has made it.
- **On which Sabbath is a name read?** We chose the Sabbath on or before the yahrzeit. Some synagogues read it on the one after.
- **Should a correction be followed by a reminder?** The spec allows one notice, so the correction is the notice of the new date, even if that is months away.
- **Which customs are there?** We cover Adar in a leap year and the three days that some years lack. A first yahrzeit that's counted from the burial, and one that's kept by the civil calendar, aren't covered.

## Rules that must always hold
1. My household is told of each observance once, and hears of it again only in a correction.
2. No yahrzeit is passed over, in the letters or at the Sabbath reading, however long the office was closed.
3. If we were told something wrong about a yahrzeit that's still ahead, the next run corrects it.
4. Our family's recorded custom decides our date, whatever the synagogue's default is.
5. Nobody guesses a date: one that's uncertain goes to the rabbi, and not to the family.
6. Every letter names the evening on which the observance begins, which is the evening before its day.
7. A crash, or two people running the program at once, neither loses a letter nor makes a second one.
