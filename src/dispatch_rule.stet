// The dispatch rule, stated for proofs, and the proof that spare trucks change nothing. That's what
// lets the search stop before a high limit and still say that no fleet within it works.
part of simulation

import ./cooling { gives_one_answer, never_warms }

// These loads follow the rule, and the plant has no more to fill.
pub spec fn is_whole_run(job: Job, fleet: Int, loads: [Load]) -> Bool {
  is_dispatched(job, fleet, loads) and not is_more_wanted(job, loads)
}

pub spec fn ever_waits_for_a_truck(job: Job, fleet: Int, loads: [Load]) -> Bool {
  if loads.size == 0 { return false }
  earlier = loads[..loads.size - 1]
  ever_waits_for_a_truck(job, fleet, earlier)
    or next_truck_time(fleet, earlier) > next_plant_time(job, earlier)
}

spec fn is_dispatched(job: Job, fleet: Int, loads: [Load]) -> Bool {
  last = loads.last() else return true
  earlier = loads[..loads.size - 1]
  is_dispatched(job, fleet, earlier) and comes_next(job, fleet, earlier, last)
}

spec fn comes_next(job: Job, fleet: Int, earlier: [Load], load: Load) -> Bool {
  unlaid = job.total.units - earlier.sum(done => done.laid).units
  is_more_wanted(job, earlier)
    and load.starts_loading == max(next_plant_time(job, earlier), next_truck_time(fleet, earlier))
    and load.turn == max(load.arrives, paver_free_time(job, earlier.last()))
    and (load.is_rejected or load.laid.units == min(job.capacity.units, unlaid))
    and keeps_time(job, load)
    and is_judged_fairly(job, load)
}

// The moments at which loads that spoiled in the queue were rejected.
spec fn reorders(loads: [Load]) -> [Int] {
  last = loads.last() else return []
  earlier = reorders(loads[..loads.size - 1])
  if spoils(last) { earlier + [last.turn] } else { earlier }
}

spec fn is_more_wanted(job: Job, loads: [Load]) -> Bool {
  loads.size < job.loads_needed() + reorders(loads).size
}

// When the plant may start on the load after this one, or on the first.
spec fn plant_free_time(job: Job, previous: Load?) -> Int {
  load = previous else return 0
  match job.dispatch {
    :prompt => load.leaves_plant
    :paced => max(
      load.leaves_plant,
      load.starts_loading + job.capacity.units * ticks_per_hundredth_of_a_ton,
    )
  }
}

// When the paver will take the load after this one, or the first, once that has been held.
spec fn paver_free_time(job: Job, previous: Load?) -> Int {
  previous?.leaves_paver else (job.loading_time + job.haul_time + job.hold())
}

// When the plant is free, and has an order for the next load.
spec fn next_plant_time(job: Job, earlier: [Load]) -> Int {
  ordered = reorders(earlier).get(earlier.size - job.loads_needed()) else 0
  max(plant_free_time(job, earlier.last()), ordered)
}

spec fn next_truck_time(fleet: Int, earlier: [Load]) -> Int {
  earlier.get(earlier.size - fleet)?.returns else 0
}

// Load `i` isn't a replacement, so the plant waits if its truck isn't back when it could start.
pub proof fn late_truck_is_waited_for(job: Job, fleet: Int, loads: [Load], i: Int) {
  require 1 <= fleet <= i < min(loads.size, job.loads_needed())
  require loads[i - fleet].returns > plant_free_time(job, loads[i - 1]) >= 0

  claim ever_waits_for_a_truck(job, fleet, loads)

  if i < loads.size - 1 {
    late_truck_is_waited_for(job, fleet, loads[..loads.size - 1], i)
  }
}

pub proof fn larger_fleets_do_the_same(job: Job, fleet: Fleet) {
  claim every larger: Fleet {
    if larger >= fleet and simulate(job, fleet) returns run and not run.is_short_of_trucks {
      if simulate(job, larger) returns other { other.loads == run.loads }
    }
  } by {
    if simulate(job, fleet) returns run and simulate(job, larger) returns other {
      spare_trucks_change_nothing(job, fleet, larger, run.loads, other.loads)
    }
  }
}

proof fn spare_trucks_change_nothing(job: Job, fleet: Int, larger: Int, a: [Load], b: [Load]) {
  require 1 <= fleet <= larger, not ever_waits_for_a_truck(job, fleet, a)
  require is_whole_run(job, fleet, a), is_whole_run(job, larger, b)

  claim a == b

  larger_fleet_fits(job, fleet, larger, a)
  if a.size <= b.size { is_start_of(job, larger, a, b) } else { is_start_of(job, larger, b, a) }
}

// A run that never waits for a truck follows the rule for any larger fleet too.
proof fn larger_fleet_fits(job: Job, fleet: Int, larger: Int, loads: [Load]) {
  require 1 <= fleet <= larger, is_dispatched(job, fleet, loads)
  require not ever_waits_for_a_truck(job, fleet, loads)

  claim is_dispatched(job, larger, loads)

  if loads.size > 0 {
    earlier = loads[..loads.size - 1]
    larger_fleet_fits(job, fleet, larger, earlier)
    returns_in_order(job, fleet, earlier)
  }
}

proof fn returns_in_order(job: Job, fleet: Int, loads: [Load]) {
  require is_dispatched(job, fleet, loads)

  claim every load in loads { load.returns == load.leaves_paver + job.return_time }
  claim every load in loads { load.leaves_paver >= 0 }
  claim every j in 0..loads.size {
    every i in 0..j { loads[i].returns <= loads[j].returns }
  }

  if loads.size > 0 { returns_in_order(job, fleet, loads[..loads.size - 1]) }
}

// The rule leaves no choice, so of two runs that follow it, one is the start of the other.
proof fn is_start_of(job: Job, fleet: Int, short: [Load], long: [Load]) {
  require short.size <= long.size, is_dispatched(job, fleet, short), is_dispatched(job, fleet, long)
  decreases long.size

  claim short == long[..short.size]
  claim if short.size < long.size { is_more_wanted(job, short) }

  if short.size < long.size {
    is_start_of(job, fleet, short, long[..long.size - 1])
  } else if short.size > 0 {
    at = short.size - 1
    is_start_of(job, fleet, short[..at], long[..at])
    one_load_comes_next(job, fleet, short[..at], short[at], long[at])
  }
}

proof fn one_load_comes_next(job: Job, fleet: Int, earlier: [Load], a: Load, b: Load) {
  require comes_next(job, fleet, earlier, a), comes_next(job, fleet, earlier, b)

  claim a == b

  gives_one_answer(job.cooling, a.turn - a.leaves_plant, a.temperature, b.temperature)
}

// What the rule means for a whole run, said of each load by its index. It leaves out when
// replacements are loaded.
pub spec fn is_punctual(job: Job, fleet: Int, loads: [Load]) -> Bool {
  needed = job.loads_needed()
  loads.size >= needed
    and (loads.size == needed or any load in loads { spoils(load) })
    and (every load in loads {
      spoils(load) == (load.is_rejected and not loads[0].is_rejected)
    })
    and (every load in loads {
      if loads[0].is_rejected { load.turn == load.arrives }
    })
    and every i in 0..loads.size { waits_only_for_others(job, fleet, loads, i) }
}

spec fn waits_only_for_others(job: Job, fleet: Int, loads: [Load], i: Int) -> Bool {
  load = loads.get(i) else return false
  plant_free = plant_free_time(job, loads.get(i - 1))
  truck_free = loads.get(i - fleet)?.returns else 0
  load.turn == max(load.arrives, paver_free_time(job, loads.get(i - 1)))
    and if i < job.loads_needed() { load.starts_loading == max(plant_free, truck_free) }
}

pub proof fn run_is_punctual(job: Job, fleet: Int, loads: [Load]) {
  require fleet >= 1, is_whole_run(job, fleet, loads)

  claim is_punctual(job, fleet, loads)

  no_load_dawdles(job, fleet, loads)
  if loads[0].is_rejected {
    cold_mix_is_never_laid(job, fleet, loads)
  } else {
    hot_mix_is_laid(job, fleet, loads)
  }
}

proof fn no_load_dawdles(job: Job, fleet: Int, loads: [Load]) {
  require fleet >= 1, is_dispatched(job, fleet, loads)

  claim every i in 0..loads.size { waits_only_for_others(job, fleet, loads, i) }
  claim every load in loads { load.leaves_plant >= 0 }
  claim reorders(loads).size == 0 or any load in loads { spoils(load) }

  if loads.size > 0 { no_load_dawdles(job, fleet, loads[..loads.size - 1]) }
}
