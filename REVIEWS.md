# Reviews

## 2027-01-06, at 8977a6b: no bug found

### What was tried
- 10,000 drawn jobs, through the built program and a new event-by-event model in exact fractions,
  written from the README's rules. They were prompt and paced, with cushions, extra trucks, clock
  times around midnight, decimals, ties, negative temperatures and each option. The two agreed on
  the exit code, the smallest fleet, the line about extra trucks, the comparison, the tons, the
  call-out sheet, the list of loads, and whether the timeline marks stops and rejections. The
  reasons weren't modeled, but samples of each were read by hand.
- About 70 odd files and options: exponents, commas, third decimals, huge numbers, bad clock times,
  a byte order mark, CRLF, UTF-16, tabs, a job given twice, and a report piped back in. Each was
  read rightly or refused. A link, a folder, and a full or closed output were handled too.
- Two million loads with `--all` took 3 s and 321 MB. A cooling table of 12,000 rows, and `--loads`
  on 100,000 loads, each took under a second.

### Gaps for the owner to decide
README.md or NOTES.md allows each of these, so none is counted as a bug. The likeliest to hurt is
first.

1. **The booked fleet may stop the paver if a truck doesn't turn up**, which is what extra trucks
   are for. Take examples/overlay.job with `max trucks: 13` and `extra trucks: 8`. The report says
   "Book 13 trucks. That's 8 extra, and it also keeps the paver moving." But with one to four
   missing, the paver stops for 11 minutes, which only `--all` shows. It's rare: 4 of about 2,260
   drawn bookings. Should the line warn of it?
2. **That line doesn't mention wasted mix.** Those 13 trucks reject 100 tons, where 5 reject none.
   The opening paragraph would say so of the smallest fleet, but here it's only in the tons below.
   With `--trucks 5` it's nowhere in the report. Should the line give the rejected tons?
3. **The drivers' sheet can be for a fleet that stops the paver, with exit code 0.** Take
   overlay.job with `extra trucks: 4` and `paving starts: 7:00`. The opening paragraph warns that 9
   trucks stop the paver, but the sheet calls out all 9. This is the open question in NOTES.md.
4. **If no fleet meets the cushion, the one shown may be far from the nearest.** Take
   examples/paced.job with `cushion minutes: 25` and `max trucks: 7`. The report says that the paver
   "is stopped for the least time with 5 trucks", and gives their sheet. But 5, 6 and 7 never stop
   it, and 5 have 1 minute to spare where 7 have 17. Should a tie go to the most time to spare?
5. **"No fleet" doesn't say that pacing would work.** overlay.job with `laying temperature: 145`
   has no fleet within 10 trucks, as loads spoil in the queue. With `dispatch: paced`, 5 trucks work
   and waste nothing. Should that reason suggest pacing?
6. **A loading time of 0 with a very high limit is slow.** Take overlay.job with
   `loading minutes: 0`, `max trucks: 9999` and `laying temperature: 145`. 20,000 tons took 45 s,
   and 50,000 were stopped after 100 s, with nothing printed. No real plant loads in no time: with
   0.5 minutes, or with a limit of 100, the 50,000 tons take under a second.

## 2027-01-06, at 26b89f5: a second look, and no bug found

### What was tried
This review went where the one above didn't.
- 12,000 drawn jobs, against a new model of the opening paragraph, word for word. They gave 21
  different lists of reasons. The model found the number of trucks in a reason by trying each fleet
  on mix that never cools, and not by a formula. It also checked the note about a short table, and
  every column and label of the timeline. All agreed.
- "Exactly today's report": 6,157 of those jobs matched a build from before extra trucks (218deef),
  and 2,028 matched one from before pacing (266f01f). For 1,106 with extra trucks, the report was
  the same as with `--trucks` for the fleet to book. The 23 given cases pass.
- overlay.job cut short at every byte. It's refused until the cooling table begins. After that, a
  cut that leaves a good line is read as a shorter or colder table, which can't be told from a real
  one.
- About 60 more odd numbers, lines and options: exponents that would wrap around, underscores,
  control characters, a repeated option, a slow pipe, closed input and a name that isn't UTF-8. Each
  was read rightly or refused, except that a comment runs on past a lone CR or a U+2028, and hides
  a setting that follows it.
- 50,000 tons with `--all` and a limit of 9,999, with quick loading or a very long table, took
  under 3 s.

### More gaps for the owner to decide
README.md or NOTES.md allows each of these, so none is counted as a bug. The likeliest to hurt is
first. The six above still stand.

1. **On a paced sheet, the extra trucks come too late to cover for a missing one.** Take
   examples/paced.job with `extra trucks: 2`. It books 8, and calls the last two at 07:24 and 07:32.
   Say truck 2, due at 06:44, doesn't turn up. No other is at the plant until 06:52, so the second
   load arrives at 07:11, and the paver ran out at 07:08 (worked out by hand from the sheet).
   `--all` says that 7 trucks work, but only as it calls them at new times. Should the extra trucks
   be called early, to stand by?
2. **A booked truck may get no call-out time.** Take paced.job with `total tons: 60` and
   `extra trucks: 2`. The report says "Book 5 trucks", but the sheet lists 3, and doesn't say that
   the other two carry nothing. Should they get a row?
3. **"Loads spoil in the queue" doesn't say that a higher limit may work.** Take
   examples/overlay.job with `laying temperature: 143` and `max trucks: 7`. No fleet works, and the
   reason reads as if more trucks only do harm. With a limit of 8, 8 trucks work, though they reject
   180 tons. "Loads also spoil" does suggest raising the limit. Should this reason too?
4. **The reasons after "The mix can't wait" are for a job with no hold, and so can mislead.** Take
   paced.job with `max trucks: 4` and `cushion minutes: 33`. It "needs at least 5 trucks", but cut
   the cushion to 32 and it needs 9. With just `loading minutes: 9.5` changed, the report says that
   the plant is too slow and "More trucks can't help", though with no cushion 8 trucks work. Should
   it name the longest cushion that the mix can take?
5. **The timeline can show a working paver as stopped all day.** Take overlay.job with
   `total tons: 2400` and `loading minutes: 8.1`. The paver lays for 960 minutes and is stopped for
   11.9, but its row is one `#` and then all `!`, as each stop marks a whole 10-minute column. The
   figures above it are right. Should a column that's only partly stopped have its own mark?
