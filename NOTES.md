# Notes

## Open questions about the spec
None.

## Rules that must always hold
1. A load that's below the laying temperature at its turn is never laid, and a load that's hot
   enough is never rejected.
2. Every ton loaded is laid, rejected or left over, and no more is laid than the job asks for. Less
   than a truckload is left over, all of it from the last load.
3. A fleet that's said to work lays the whole job, and the paver never stops once it has started.
   That goes for every fleet from the smallest up to the one that I'm told to book.
4. No smaller fleet works than the one reported, and it's within my limit.
5. If I'm told that no fleet works, none within my limit does, and I'm told why. Each reason is
   true, and so are its figures.
6. The schedule could really be driven: no truck is in two places, and the plant and the paver
   each serve one truck at a time.
7. Every job that's accepted gets a report, if there's memory for it.
8. If too few trucks is the only reason that I'm given, and I raise my limit to the number named,
   that fleet works.
9. A number with a third decimal never gets a report.
10. A paced job never rejects mix that arrives hot enough, whatever the fleet.
11. In a fleet that's said to work, every load arrives at least my cushion before its turn.
12. A job that doesn't give `dispatch`, `cushion minutes` or `paving starts` gets exactly the report
    that it got before there were such settings, but for the line that says pacing would work.
    The same goes for `extra trucks`.
13. I'm never told to book more trucks than my limit.
14. Extra trucks never change the smallest fleet, the reasons or the exit code.
15. If no more trucks are missing than the extras booked, the sheet has the rest at the plant in
    time. That's the sheet for the booking, and not one from `--trucks`.
16. If I'm told that a paced fleet would work, pacing the job gives just that fleet.

## Other rules that a user would notice
- Unless the job is paced, the plant sends each truck as soon as it can, so the first loads queue,
  and may spoil. If it's paced, each loading starts at least a full load's laying time after the one
  before, even if that one is rejected.
- The paver starts when the first load arrives, unless a paced job holds it, for the cushion plus a
  slow plant's head start. A hold that would get that load rejected is dropped whole. With no hold,
  a plant that loads more slowly than the paver lays never works, on any job of more than one load.
- A cushion is refused unless the job is paced, even if it's 0.
- A fleet may work although some of its loads are rejected. The report shows the rejected tons.
- `extra trucks` is read like `max trucks`, so "2.0" is a whole number.
- "Your limit allows no more." is only said if the limit cuts the extra trucks, and not if they just
  fit. A fleet that "would stop" is only named if it was asked for, and is within the limit.
- Neither the fleet to book nor one that "would stop" gets a row of its own in the comparison. The
  fleets between the smallest and the one to book may reject mix too. That's only shown, and only
  counts toward the note about a short table, with `--all` or `--trucks`.
- Cooling counts from the end of loading.
- A load that's older than the cooling table is rejected. The report says that the table ran out,
  unless that happened in the queue and the last row is already too cold.
- Decimals are counted as they're written, whatever exponent follows. So "1.200e3" is refused, while
  "1.2e3" and "1200e-3" are read.
- A number that's too far from 0 to read is "too large", even if it's also negative or not whole
  where it mustn't be. One with a comma, a unit or a third decimal is told about those first.
- Ties go the planner's way: a load at exactly the laying temperature is laid, and a truck that
  arrives just as the paver is free causes no stop. Any later is a stop, however brief.
- Only the temperature at a load's turn counts, and not how it cools while it's being laid.
- Mix that's too cold on arrival isn't ordered again, since the next load would be no warmer. The
  job's loads are all sent once, and all rejected.
- If no fleet works, the report lists every reason, except that loads in the queue aren't blamed
  if the job is paced, the plant is too slow, the mix arrives cold or the table ends on the road. It
  shows the fleet that stops the paver for the least time, or the smallest of those that tie,
  however far it is from the cushion.
- A dropped hold is the first reason, if the mix arrives hot enough. It brings no note about a short
  table. A slow plant is a reason only if there's no hold, and "too few trucks" counts any hold in
  its round trip.
- If too few trucks would be the only reason, and the job isn't paced, the fleet that it names is
  simulated, though it's over the limit. If that fails too, a second reason gives the tons that it
  rejects, and they count toward the note about a short table. That fleet gets no row in the
  comparison. Its run takes the same time and memory however low the limit is.
- If the plant is too slow, trucks are only called too few when they can't keep up even with it.
  A faster plant may then need more of them.
- The search ends before the limit once the plant never waits for a truck, and says that larger
  fleets do the same. Waiting for the pace isn't waiting for a truck.
- Times are printed to the nearest hundredth of a minute, but stopped time is rounded up, so a stop
  never shows as 0. Temperatures are rounded down, and so are the shortest wait and the laying time
  that a slow plant is compared with. A hold of less than 0.005 minutes is printed as 0 minutes.
- The report's first sentence is wrapped only if it names a cushion.
- The call-out sheet counts from the paver's start, after any hold. Its days all have 24 hours, so
  it knows nothing of the clocks changing.
- The line about standing by is prose, so it has "Trucks 7 to 1,006" where a row has "1006".
- The timeline is scaled to at most three bands of 60 columns. A short stage may not show in it,
  but a stop or a rejection always marks its column.
- A job has no size limit, except that one whose times or tons could overflow 64 bits is refused.
  Those times include a paced job's hold, even one that would be dropped. The line that's named is
  that of the largest number that they're made from.
  Time and memory grow with the number of loads, rejected ones too: 20 million take about 3 GB.
- No option changes the answer, the reasons or the exit code.
