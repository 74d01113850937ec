// How many trucks it takes to supply the paver, and the proof of what a run does with fewer or
// with enough. Both the obstacles and the booking rest on it.
import ./cooling { gives_one_answer }
import ./job { Fleet, Job, laying_time }
import ./simulation {
  Load, ever_waits_for_a_truck, is_a_run, is_punctual, is_whole_run, run_is_punctual, simulate,
  spoils,
}
import ./tally { does_the_job, is_paved_without_stopping, laid_loads, stop_lengths }

// The fewest trucks that could keep up with the paver, or with the plant if that's slower: enough
// to last one round trip and any hold, or to carry the whole job in one trip each.
pub fn fewest_trucks(job: Job) -> Fleet {
  min(job.held_round_trip().ceil_div(job.time_per_load()), job.loads_needed())
}

pub spec fn is_plant_slow(job: Job) -> Bool {
  job.total > job.capacity and job.loading_time > laying_time(job.capacity)
}

// The hold wasn't dropped, and a plant that's slow has one.
spec fn is_held_enough(job: Job) -> Bool {
  job.hold() == job.wanted_hold() and (job.hold() > 0 or not is_plant_slow(job))
}

// Each load's turn comes as the one before it leaves. Unlike a stop, this counts rejected loads
// too.
spec fn never_idles(loads: [Load]) -> Bool {
  every i in 1..loads.size { loads[i].turn == loads[i - 1].leaves_paver }
}

// A load that spoils has its turn just as the paver is free, and takes no time, so it hides no
// stop.
proof fn spoiled_loads_hide_no_stop(loads: [Load]) {
  require loads.size > 0, not loads[0].is_rejected
  require every i in 1..loads.size {
    loads[i].turn >= loads[i - 1].leaves_paver
      and if loads[i].is_rejected {
        loads[i].turn == loads[i - 1].leaves_paver and loads[i].leaves_paver == loads[i].turn
      }
  }

  spec accepted = laid_loads(loads)
  claim accepted.size > 0
    and accepted[accepted.size - 1].leaves_paver == loads[loads.size - 1].leaves_paver
  claim never_idles(loads)
    == every i in 1..accepted.size { accepted[i].turn <= accepted[i - 1].leaves_paver }

  if loads.size > 1 { spoiled_loads_hide_no_stop(loads[..loads.size - 1]) }
}

proof fn works_if_it_never_idles(job: Job, fleet: Int, loads: [Load]) {
  require is_a_run(job, loads), is_punctual(job, fleet, loads)

  claim is_paved_without_stopping(job, loads) == (not loads[0].is_rejected and never_idles(loads))

  if not loads[0].is_rejected {
    spoiled_loads_hide_no_stop(loads)
    tally.laid_loads_add_up(job, loads)
  }
}

proof fn no_stop_means_no_gap(accepted: [Load]) {
  claim if stop_lengths(accepted).size == 0 {
    every i in 1..accepted.size { accepted[i].turn <= accepted[i - 1].leaves_paver }
  }

  if accepted.size > 1 { no_stop_means_no_gap(accepted[..accepted.size - 1]) }
}

// If the first load is laid, a load can only be rejected in the queue, and a run only fail by a
// stop.
pub proof fn hot_mix_fails_in_the_queue(job: Job, fleet: Int, loads: [Load]) {
  require fleet >= 1,
    is_a_run(job, loads),
    is_whole_run(job, fleet, loads),
    not loads[0].is_rejected

  claim every load in loads { load.is_rejected == spoils(load) }
  claim is_paved_without_stopping(job, loads) or stop_lengths(laid_loads(loads)).size > 0

  run_is_punctual(job, fleet, loads)
  no_stop_means_no_gap(laid_loads(loads))
}

// The hold leaves every load its cushion, and the last no more than that.
proof fn hold_covers_the_lag(job: Job, i: Int) {
  require is_held_enough(job), 0 <= i < job.loads_needed()

  spec spare = job.hold() + i * laying_time(job.capacity) - i * job.time_per_load()
  claim spare >= job.cushion
  claim if i == job.loads_needed() - 1 { spare == job.cushion }
}

// If the paver never idles, no load's turn is later than if every load before it were laid in full.
proof fn turn_is_no_later(job: Job, fleet: Int, loads: [Load], i: Int) {
  require is_a_run(job, loads),
    is_punctual(job, fleet, loads),
    never_idles(loads),
    0 <= i < loads.size
  decreases i

  claim loads[i].turn <= loads[0].turn + i * laying_time(job.capacity)

  if i > 0 { turn_is_no_later(job, fleet, loads, i - 1) }
}

proof fn round_trip_outlasts(job: Job, fleet: Int) {
  require 1 <= fleet < fewest_trucks(job)

  claim fleet * job.time_per_load() < job.held_round_trip()
  claim fleet * laying_time(job.capacity) < job.held_round_trip()
  claim fleet * job.loading_gap() < job.held_round_trip()
}

// The plant never makes up for lost time.
proof fn loadings_keep_apart(job: Job, fleet: Int, loads: [Load], i: Int, j: Int) {
  require is_a_run(job, loads), is_punctual(job, fleet, loads), 0 <= i <= j < job.loads_needed()
  decreases j

  claim loads[j].starts_loading >= loads[i].starts_loading + (j - i) * job.loading_gap()

  if j > i { loadings_keep_apart(job, fleet, loads, i, j - 1) }
}

// The first truck isn't back with its second load by the time that the others are empty. A hold may
// hide that from the paver, but then the last load is short of its cushion.
proof fn too_few_trucks_fail(job: Job, fleet: Int, loads: [Load]) {
  require is_a_run(job, loads), is_punctual(job, fleet, loads), 1 <= fleet < fewest_trucks(job)

  spec last = job.loads_needed() - 1
  claim loads[0].is_rejected
    or not never_idles(loads)
    or loads[last].turn < loads[last].arrives + job.cushion

  round_trip_outlasts(job, fleet)
  if never_idles(loads) and not loads[0].is_rejected {
    if job.hold() == 0 {
      turn_is_no_later(job, fleet, loads, fleet)
    } else {
      loadings_keep_apart(job, fleet, loads, fleet, last)

      // The last loading is late, and the hold allowed for no lateness.
      prove loads[last].starts_loading > last * job.time_per_load()
      hold_covers_the_lag(job, last)
    }
  }
}

// Until the first truck is needed again, the plant fills one after another.
proof fn first_loads_leave_in_turn(job: Job, fleet: Int, loads: [Load], i: Int) {
  require is_a_run(job, loads), is_punctual(job, fleet, loads), 0 <= i < fleet < job.loads_needed()
  decreases i

  claim loads[i].starts_loading == i * job.loading_gap()

  if i > 0 { first_loads_leave_in_turn(job, fleet, loads, i - 1) }
}

// Nor is the first truck back by the time that the plant has filled the others.
proof fn too_few_trucks_idle_the_plant(job: Job, fleet: Int, loads: [Load]) {
  require is_a_run(job, loads), is_punctual(job, fleet, loads), 1 <= fleet < fewest_trucks(job)

  claim loads[0].is_rejected or ever_waits_for_a_truck(job, fleet, loads)

  if not loads[0].is_rejected {
    first_loads_leave_in_turn(job, fleet, loads, fleet - 1)
    round_trip_outlasts(job, fleet)
    simulation.late_truck_is_waited_for(job, fleet, loads, fleet)
  }
}

proof fn round_trip_is_covered(job: Job, fleet: Int) {
  require fewest_trucks(job) <= fleet < job.loads_needed()

  claim job.held_round_trip() <= fleet * job.time_per_load()
}

// If the plant and the trucks can keep up, and no load is rejected, then each is there for its
// turn.
proof fn load_is_on_time(job: Job, fleet: Int, loads: [Load], i: Int) {
  require is_a_run(job, loads), is_punctual(job, fleet, loads), 0 <= i < loads.size
  require fleet >= fewest_trucks(job), is_held_enough(job)
  require every load in loads { not load.is_rejected }
  decreases i

  claim loads[i].starts_loading <= i * job.time_per_load()
  claim loads[i].arrives + job.cushion <= loads[i].turn
  claim loads[i].turn == job.earliest_start() + i * laying_time(job.capacity)
  claim if i > 0 { loads[i].turn == loads[i - 1].leaves_paver }

  hold_covers_the_lag(job, i)
  if i > 0 { load_is_on_time(job, fleet, loads, i - 1) }
  if i >= fleet {
    load_is_on_time(job, fleet, loads, i - fleet)
    round_trip_is_covered(job, fleet)
    mul_monotonic(laying_time(job.capacity), job.time_per_load(), i - fleet)
    prove loads[i - fleet].returns <= i * job.time_per_load()
  }
}

pub proof fn obstacles_decide_the_run(job: Job, fleet: Int, loads: [Load]) {
  require fleet >= 1, is_a_run(job, loads), is_whole_run(job, fleet, loads)

  spec works = does_the_job(job, loads)
  spec on_arrival = job.cooling.temperature_at(job.haul_time)
  claim loads[0].turn == loads[0].arrives + job.hold()
  claim loads[0].is_rejected == not job.can_wait(0)
  claim if loads[0].is_rejected {
    not works and every load in loads { load.is_rejected and load.temperature == on_arrival }
  }

  claim if is_plant_slow(job) and job.hold() == 0 { not is_paved_without_stopping(job, loads) }
  claim if not is_held_enough(job) or fleet < fewest_trucks(job) {
    not works
  } else {
    works or loads[0].is_rejected or any load in loads { spoils(load) }
  }

  claim if fleet < fewest_trucks(job) {
    loads[0].is_rejected or ever_waits_for_a_truck(job, fleet, loads)
  }

  run_is_punctual(job, fleet, loads)
  if fleet < fewest_trucks(job) { too_few_trucks_idle_the_plant(job, fleet, loads) }
  works_if_it_never_idles(job, fleet, loads)
  prove every load in loads {
    if load.turn == load.arrives { load.temperature == on_arrival }
  } by {
    gives_one_answer(job.cooling, job.haul_time, load.temperature, on_arrival)
  }

  simulation.shorter_wait_is_safe(job, loads[0])
  if is_plant_slow(job) and job.hold() == 0 {
    // The second load isn't there when the first is done.
    prove loads[1].turn > loads[0].leaves_paver
  } else if not is_held_enough(job) {
    // The hold was dropped, so the first load is short of its cushion.
    prove loads[0].turn < loads[0].arrives + job.cushion
  } else if fleet < fewest_trucks(job) {
    too_few_trucks_fail(job, fleet, loads)
  } else if every load in loads { not load.is_rejected } {
    prove every i in 1..loads.size { loads[i].turn == loads[i - 1].leaves_paver } by {
      load_is_on_time(job, fleet, loads, i)
    }

    prove every i in 0..loads.size { loads[i].arrives + job.cushion <= loads[i].turn } by {
      load_is_on_time(job, fleet, loads, i)
    }
  }
}

// The plant is fast enough or has its head start, and a load that never waits is hot enough.
pub spec fn can_be_supplied(job: Job) -> Bool { is_held_enough(job) and job.can_wait(0) }

pub proof fn pacing_needs_only_trucks(job: Job) {
  require job.dispatch is :paced

  claim if can_be_supplied(job) and simulate(job, fewest_trucks(job)) returns run {
    does_the_job(job, run.loads)
  }

  if simulate(job, fewest_trucks(job)) returns run {
    obstacles_decide_the_run(job, fewest_trucks(job), run.loads)
  }
}
