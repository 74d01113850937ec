// Simulates one fleet on one job.
//
// The dispatch rule: the plant fills one truck at a time, first come first served, as soon as it
// can, until the mix that's laid or on its way covers the job. A load that spoils in the paver's
// queue is ordered again at the moment that it's rejected. A paced plant also leaves a full load's
// laying time between the starts of two loadings, and the paver may hold its first load.
//
// Every truck takes the same time on the road, so none overtakes another. That lets each load be
// worked out from the ones before it, with no queue of events.
part dispatch_rule, paced_runs, run_limits, run_tons

import ./job { Fleet, Job, counts_fit, laying_time, ticks_per_hundredth_of_a_ton }
import ./units { Degrees, Ticks, Tons }

// One truck's round trip.
pub data Load {
  starts_loading: Ticks,
  leaves_plant: Ticks,
  arrives: Ticks,
  turn: Ticks,  // When it's first in the queue, and the paver is free.
  leaves_paver: Ticks,
  returns: Ticks,
  temperature: Degrees?,  // At its turn. It's none if the cooling table doesn't go that far.
  is_rejected: Bool,
  laid: Tons,
}

pub fn Load.wait(self) -> Ticks { @turn - @arrives }

pub data Run {
  fleet: Fleet,
  loads: List<Load>,
  // Whether the plant ever waited for a truck. If it didn't, more trucks would change nothing.
  is_short_of_trucks: Bool,
}

// The truck that carries the load at this index. Trucks take turns, and are numbered from 1.
pub fn Run.truck(self, index: Size) -> Int { index % @fleet + 1 }

// A load is rejected just when it isn't known to be hot enough at its turn, and then none is laid.
pub spec fn is_judged_fairly(job: Job, load: Load) -> Bool {
  is_hot = load.temperature is some(degrees) and degrees >= job.laying_temperature
  job.cooling.gives(load.turn - load.leaves_plant, load.temperature)
    and load.is_rejected == (not is_hot)
    and if is_hot { 0 < load.laid <= job.capacity } else { load.laid == 0 }
}

// Each part of the trip takes the time that the job gives it.
pub spec fn keeps_time(job: Job, load: Load) -> Bool {
  load.leaves_plant == load.starts_loading + job.loading_time
    and load.arrives == load.leaves_plant + job.haul_time
    and load.turn >= load.arrives
    and load.leaves_paver == load.turn + load.laid.units * ticks_per_hundredth_of_a_ton
    and load.returns == load.leaves_paver + job.return_time
}

// The plant and the paver each serve one truck at a time, and a truck makes one trip at a time.
spec fn can_follow(earlier: Load, later: Load, is_same_truck: Bool) -> Bool {
  earlier.leaves_plant <= later.starts_loading
    and earlier.leaves_paver <= later.turn
    and if is_same_truck { earlier.returns <= later.starts_loading }
}

// A load that spoiled in the queue, and not on the road.
pub spec fn spoils(load: Load) -> Bool { load.is_rejected and load.turn > load.arrives }

// No run takes longer than the hold, and then a truck that made every trip in turn. `is_countable`
// rests on this.
pub spec fn is_within_limits(job: Job, loads: [Load]) -> Bool {
  needed = job.loads_needed()
  loads.size <= needed * needed and every load in loads {
    0 <= load.starts_loading and load.returns <= job.hold() + needed * job.round_trip()
  }
}

// A paver that starts gets the whole job in the end, whatever spoils on the way.
pub spec fn lays_all_or_nothing(job: Job, loads: [Load]) -> Bool {
  loads.size > 0
    and if loads[0].is_rejected {
      every load in loads { load.is_rejected }
    } else {
      loads.sum(load => load.laid) == job.total
    }
}

spec fn is_full_or_rejected(job: Job, load: Load) -> Bool {
  load.is_rejected or load.laid == job.capacity
}

// Only the run's very last truck can go back with part of its load.
pub spec fn leaves_only_the_last_load(job: Job, loads: [Load]) -> Bool {
  every i in 0..loads.size - 1 { is_full_or_rejected(job, loads[i]) }
}

// What every fleet's loads have in common, for the code that adds them up.
pub spec fn is_a_run(job: Job, loads: [Load]) -> Bool {
  is_within_limits(job, loads)
    and lays_all_or_nothing(job, loads)
    and leaves_only_the_last_load(job, loads)
    and (every load in loads { is_judged_fairly(job, load) and keeps_time(job, load) })
    and every j in 0..loads.size {
      every i in 0..j { can_follow(loads[i], loads[j], false) }
    }
}

pub fn simulate(job: Job, fleet: Fleet) -> Run {
  claim terminates
  claim never panics
  claim is_within_limits(job, result.loads)
  claim every load in result.loads { is_judged_fairly(job, load) and keeps_time(job, load) }
  claim every i in 0..result.loads.size { 1 <= result.truck(i) <= fleet }
  claim every j in 0..result.loads.size {
    every i in 0..j {
      can_follow(result.loads[i], result.loads[j], result.truck(i) == result.truck(j))
    }
  }

  claim result.loads.sum(load => load.laid) <= job.total
  claim lays_all_or_nothing(job, result.loads), leaves_only_the_last_load(job, result.loads)
  claim is_a_run(job, result.loads)
  claim is_whole_run(job, fleet, result.loads)

  // A paced job never rejects mix that arrives hot enough.
  claim if job.dispatch is :paced and job.cooling.temperature_at(job.haul_time) is some(degrees) {
    degrees < job.laying_temperature or every load in result.loads { not load.is_rejected }
  }

  claim result.is_short_of_trucks == ever_waits_for_a_truck(job, fleet, result.loads)

  needed = job.loads_needed()
  var loads = List<Load>(), reorder_times = List<Ticks>()
  var plant_free = 0, paver_free = job.earliest_start()
  var unlaid = job.total, is_short_of_trucks = false
  while loads.size < needed + reorder_times.size {
    decreases needed * needed - loads.size
    invariant every load in loads { is_judged_fairly(job, load) and keeps_time(job, load) }
    invariant unlaid >= 0 and loads.sum(load => load.laid) + unlaid == job.total
    invariant unlaid.units > (needed + reorder_times.size - loads.size - 1) * job.capacity.units
    invariant is_dispatched(job, fleet, loads) and reorder_times == reorders(loads)
    invariant plant_free == plant_free_time(job, loads.last())
    invariant paver_free == paver_free_time(job, loads.last())

    proof run_fits(job, fleet, loads)
    number = loads.size
    ordered = if number < needed { 0 } else { reorder_times[number - needed] }
    plant_ready = max(plant_free, ordered)
    truck_ready = if number < fleet { 0 } else { loads[number - fleet].returns }
    if truck_ready > plant_ready { is_short_of_trucks = true }

    load = deliver(job, max(plant_ready, truck_ready), paver_free, unlaid)

    // A load that's too cold without having waited isn't replaced, as the next would be no warmer.
    if load.is_rejected and load.wait() > 0 { reorder_times.push(load.turn) }
    plant_free = load.starts_loading + job.loading_gap()
    paver_free = load.leaves_paver
    unlaid -= load.laid
    loads.push(load)
    proof run_fits(job, fleet, loads)
  }

  proof tons_are_placed(job, fleet, loads)
  proof pacing_spoils_nothing(job, fleet, loads)
  Run { fleet, loads, is_short_of_trucks }
}

// Follows one truck from the plant to the paver and back.
fn deliver(job: Job, starts_loading: Ticks, paver_free: Ticks, unlaid: Tons) -> Load {
  leaves_plant = starts_loading + job.loading_time
  arrives = leaves_plant + job.haul_time
  turn = max(arrives, paver_free)
  temperature = job.cooling.temperature_at(turn - leaves_plant)
  is_rejected = not (temperature is some(degrees) and degrees >= job.laying_temperature)
  laid: Tons = if is_rejected { 0 } else { min(job.capacity, unlaid) }
  leaves_paver = turn + laying_time(laid)
  Load {
    starts_loading,
    leaves_plant,
    arrives,
    turn,
    leaves_paver,
    returns: leaves_paver + job.return_time,
    temperature,
    is_rejected,
    laid,
  }
}
