# Reviews

## 2027-01-06, at 8977a6b: no bug found

### What was tried
- 10,000 drawn jobs, through the built program and a new event-by-event model in exact fractions,
  written from the README's rules. They were prompt and paced, with cushions, extra trucks, clock
  times around midnight, decimals, ties, negative temperatures and each option. The two agreed on
  the exit code, the smallest fleet, the line about extra trucks, the comparison, the tons, the
  call-out sheet, the list of loads, and whether the timeline marks stops and rejections. The
  reasons weren't modeled, but samples of each were read by hand.
- About 70 odd files and options: exponents, commas, third decimals, huge numbers, bad clock times,
  a byte order mark, CRLF, UTF-16, tabs, a job given twice, and a report piped back in. Each was
  read rightly or refused. A link, a folder, and a full or closed output were handled too.
- Two million loads with `--all` took 3 s and 321 MB. A cooling table of 12,000 rows, and `--loads`
  on 100,000 loads, each took under a second.

### Gaps for the owner to decide
README.md or NOTES.md allows each of these, so none is counted as a bug. The likeliest to hurt is
first.

1. **The booked fleet may stop the paver if a truck doesn't turn up**, which is what extra trucks
   are for. Take examples/overlay.job with `max trucks: 13` and `extra trucks: 8`. The report says
   "Book 13 trucks. That's 8 extra, and it also keeps the paver moving." But with one to four
   missing, the paver stops for 11 minutes, which only `--all` shows. It's rare: 4 of about 2,260
   drawn bookings. Should the line warn of it?
2. **That line doesn't mention wasted mix.** Those 13 trucks reject 100 tons, where 5 reject none.
   The opening paragraph would say so of the smallest fleet, but here it's only in the tons below.
   With `--trucks 5` it's nowhere in the report. Should the line give the rejected tons?
3. **The drivers' sheet can be for a fleet that stops the paver, with exit code 0.** Take
   overlay.job with `extra trucks: 4` and `paving starts: 7:00`. The opening paragraph warns that 9
   trucks stop the paver, but the sheet calls out all 9. This is the open question in NOTES.md.
4. **If no fleet meets the cushion, the one shown may be far from the nearest.** Take
   examples/paced.job with `cushion minutes: 25` and `max trucks: 7`. The report says that the paver
   "is stopped for the least time with 5 trucks", and gives their sheet. But 5, 6 and 7 never stop
   it, and 5 have 1 minute to spare where 7 have 17. Should a tie go to the most time to spare?
5. **"No fleet" doesn't say that pacing would work.** overlay.job with `laying temperature: 145`
   has no fleet within 10 trucks, as loads spoil in the queue. With `dispatch: paced`, 5 trucks work
   and waste nothing. Should that reason suggest pacing?
6. **A loading time of 0 with a very high limit is slow.** Take overlay.job with
   `loading minutes: 0`, `max trucks: 9999` and `laying temperature: 145`. 20,000 tons took 45 s,
   and 50,000 were stopped after 100 s, with nothing printed. No real plant loads in no time: with
   0.5 minutes, or with a limit of 100, the 50,000 tons take under a second.
