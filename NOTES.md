# Notes

## Open questions about the spec
None.

## Rules that must always hold
1. A load that's below the laying temperature at its turn is never laid, and a load that's hot
   enough is never rejected.
2. Every ton loaded is laid, rejected or left over, and no more is laid than the job asks for. Less
   than a truckload is left over, all of it from the last load.
3. The schedule could really be driven: no truck is in two places, and the plant and the paver
   each serve one truck at a time.
4. A paced job never rejects mix that arrives hot enough, whatever the fleet.
5. A fleet that's said to work lays the whole job, the paver never stops once it has started, and
   every load arrives at least my cushion before its turn. That goes for every fleet from the
   smallest up to the one that I'm told to book.
6. No smaller fleet works than the one reported. Neither it nor the fleet to book is over my limit.
7. If I'm told that no fleet works, none within my limit does, and I'm told why. Each reason is
   true, and so are its figures.
8. Advice works if I take it. If too few trucks is the only reason, and I raise my limit to the
   number named, that fleet works. If I'm told that a paced fleet would work, pacing the job gives
   just that fleet.
9. Neither extra trucks nor an option ever changes the smallest fleet, the reasons or the exit code.
10. If no more trucks are missing than the extras booked, the sheet has the rest at the plant in
    time. That's the sheet for the booking, and not one from `--trucks`.
11. Every job that's accepted gets a report, if there's memory for it.
12. A number with a third decimal never gets a report.

## Other rules that a user would notice

### Reading a job
- Even a cushion of 0 is refused unless the job is paced.
- In `max trucks` and `extra trucks`, "2.0" is a whole number.
- Decimals are counted as they're written, whatever exponent follows. So "1.200e3" is refused, while
  "1.2e3" and "1200e-3" are read.
- A number that's too far from 0 to read is "too large", even if it's also negative or not whole
  where it mustn't be. One with a comma, a unit or a third decimal is told about those first.
- If a job's times or tons could overflow, the line that's named is that of the largest number that
  they're made from. A job has no other size limit.

### Simulating it
- Ties go the planner's way: a load at exactly the laying temperature is laid, and a truck that
  arrives just as the paver is free causes no stop. Any later is a stop, however brief.
- Only the temperature at a load's turn counts, and not how it cools while it's being laid.
- Mix that's too cold on arrival isn't ordered again, since the next load would be no warmer. The
  job's loads are all sent once, and all rejected.
- A paced plant keeps to its pace even after a load that's rejected.
- The search ends before the limit once the plant never waits for a truck, and says that larger
  fleets do the same. Waiting for the pace isn't waiting for a truck.

### If no fleet works
- The report lists every reason, except that loads in the queue aren't blamed if the plant is too
  slow, the mix arrives cold or the table ends on the road.
- With no hold, a plant that loads more slowly than the paver lays is too slow for any job of more
  than one load. Trucks are then only called too few when they can't keep up even with it, so a
  faster plant may need more of them.
- If too few trucks would be the only reason, and the job isn't paced, the fleet that it names is
  simulated, though it's over the limit. If that fails too, a second reason gives the tons that it
  rejects. That run takes the same time and memory however low the limit is.

### The report
- If a load is older than the cooling table, the report says that the table ran out, unless that
  happened in the queue and the last row is already too cold.
- The note about a short table counts the fleets in the comparison, the one that's shown, the one to
  book, one that "would stop", and the one in "Loads also…". A dropped hold brings no note.
- Being named in the opening paragraph doesn't give a fleet a row in the comparison. The fleets
  between the smallest and the one to book may reject mix too, which only `--all` or `--trucks`
  shows.
- "Your limit allows no more." isn't said if the extra trucks just fit. A fleet that "would stop" is
  only named if it was asked for, and is within the limit.
- Times are printed to the nearest hundredth of a minute, but stopped time is rounded up, so a stop
  never shows as 0. Temperatures are rounded down, and so is the laying time that a slow plant is
  compared with. A hold of less than 0.005 minutes is printed as 0 minutes.
- The first sentence is wrapped only if it names a cushion.
- The call-out sheet's days all have 24 hours, so it knows nothing of the clocks changing.
- The line about standing by is prose, so it has "Trucks 7 to 1,006" where a row has "1006".
- The timeline is scaled to at most three bands of 60 columns. A short stage may not show in it,
  but a stop or a rejection always marks its column.
