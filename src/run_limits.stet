// The proof that a run ends, and that its times and its count of loads fit in an Int.
part of simulation

// The loads that are done with, as they weren't ordered again. A run ends at `loads_needed` of
// them.
spec fn settled(loads: [Load]) -> Int { loads.size - reorders(loads).size }

// How many loads had been ordered again when the latest load was settled.
spec fn earlier_reorders(loads: [Load]) -> Int {
  last = loads.last() else return 0
  if spoils(last) { earlier_reorders(loads[..loads.size - 1]) } else { reorders(loads).size }
}

// A load that spoils takes none of the paver's time, so each settled load adds at most a round
// trip to the hold.
proof fn time_is_limited(job: Job, fleet: Int, loads: [Load]) {
  require fleet >= 1, is_dispatched(job, fleet, loads)

  claim 0 <= settled(loads) <= job.loads_needed()
  claim every load in loads {
    0 <= load.starts_loading and load.returns <= job.hold() + settled(loads) * job.round_trip()
  }

  claim plant_free_time(job, loads.last()) <= job.hold() + settled(loads) * job.round_trip()
  claim loads.size == 0 or settled(loads) >= 1
  claim every time in reorders(loads) { time <= job.hold() + settled(loads) * job.round_trip() }
  claim every load in loads { keeps_time(job, load) and is_judged_fairly(job, load) }

  // The first load is never ordered again, so it's always settled.
  if loads.size == 1 { first_load_never_spoils(job, fleet, loads[0]) }
  if loads.size > 0 { time_is_limited(job, fleet, loads[..loads.size - 1]) }

  // A paced plant's wait for the pace fits in the last load's round trip, as that load is settled.
  if job.dispatch is :paced and loads.last() is some(last) {
    waits_never_grow(job, fleet, loads)
    shorter_wait_is_safe(job, last)
  }
}

// A replacement is ordered when the paver is free, so it can't wait, and spoil, unless another load
// is laid first. So between two settled loads, only those that were already ordered can spoil.
proof fn loads_are_limited(job: Job, fleet: Int, loads: [Load]) {
  require fleet >= 1, is_dispatched(job, fleet, loads), loads.size > 0

  claim 0 <= earlier_reorders(loads) <= reorders(loads).size
  claim every i in earlier_reorders(loads)..reorders(loads).size {
    reorders(loads)[i] == loads[loads.size - 1].leaves_paver
  }

  claim loads.size <= job.loads_needed() + earlier_reorders(loads)
  claim job.loads_needed() + earlier_reorders(loads) <= settled(loads) * job.loads_needed()

  if loads.size > 1 { loads_are_limited(job, fleet, loads[..loads.size - 1]) }
}

// The loads so far fit, and so will the next.
proof fn run_fits(job: Job, fleet: Int, loads: [Load]) {
  require fleet >= 1, is_dispatched(job, fleet, loads)

  claim is_within_limits(job, loads)
  claim if is_more_wanted(job, loads) {
    latest = Int.max_value() - job.round_trip()
    next_plant_time(job, loads) <= latest
      and next_truck_time(fleet, loads) <= latest
      and (loads.last()?.leaves_paver else 0) <= latest
      and job.hold() <= latest
  }

  time_is_limited(job, fleet, loads)
  if loads.size > 0 { loads_are_limited(job, fleet, loads) }
  counts_fit(job)
}
