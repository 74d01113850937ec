// The proof that each obstacle really does what the report says.
part of obstacles

import ./cooling { gives_one_answer }
import ./simulation { is_a_run, is_prompt, is_whole_run, run_is_prompt }

// Each load's turn comes as the one before it leaves. Unlike a stop, this counts rejected loads
// too.
spec fn never_idles(loads: [Load]) -> Bool {
  every i in 1..loads.size { loads[i].turn == loads[i - 1].leaves_paver }
}

// A load that spoils has its turn just as the paver is free, and takes no time, so it hides no
// stop.
proof fn spoiled_loads_hide_no_stop(loads: [Load]) {
  require loads.size > 0, not loads[0].is_rejected
  require every i in 1..loads.size {
    loads[i].turn >= loads[i - 1].leaves_paver
      and if loads[i].is_rejected {
        loads[i].turn == loads[i - 1].leaves_paver and loads[i].leaves_paver == loads[i].turn
      }
  }

  spec accepted = laid_loads(loads)
  claim accepted.size > 0
    and accepted[accepted.size - 1].leaves_paver == loads[loads.size - 1].leaves_paver
  claim never_idles(loads)
    == every i in 1..accepted.size { accepted[i].turn <= accepted[i - 1].leaves_paver }

  if loads.size > 1 { spoiled_loads_hide_no_stop(loads[..loads.size - 1]) }
}

proof fn works_if_it_never_idles(job: Job, fleet: Int, loads: [Load]) {
  require is_a_run(job, loads), is_prompt(job, fleet, loads)

  claim is_paved_without_stopping(job, loads) == (not loads[0].is_rejected and never_idles(loads))

  if not loads[0].is_rejected {
    spoiled_loads_hide_no_stop(loads)
    tally.laid_loads_add_up(job, loads)
  }
}

proof fn no_stop_means_no_gap(accepted: [Load]) {
  claim if stop_lengths(accepted).size == 0 {
    every i in 1..accepted.size { accepted[i].turn <= accepted[i - 1].leaves_paver }
  }

  if accepted.size > 1 { no_stop_means_no_gap(accepted[..accepted.size - 1]) }
}

// If the first load is laid, a load can only be rejected in the queue, and a run only fail by a
// stop.
proof fn hot_mix_fails_in_the_queue(job: Job, fleet: Int, loads: [Load]) {
  require fleet >= 1,
    is_a_run(job, loads),
    is_whole_run(job, fleet, loads),
    not loads[0].is_rejected

  claim every load in loads { load.is_rejected == spoils(load) }
  claim is_paved_without_stopping(job, loads) or stop_lengths(laid_loads(loads)).size > 0

  run_is_prompt(job, fleet, loads)
  no_stop_means_no_gap(laid_loads(loads))
}

// If the paver never idles, no load's turn is later than if every load before it were laid in full.
proof fn turn_is_no_later(job: Job, fleet: Int, loads: [Load], i: Int) {
  require is_a_run(job, loads),
    is_prompt(job, fleet, loads),
    never_idles(loads),
    0 <= i < loads.size
  decreases i

  claim loads[i].turn <= loads[0].turn + i * laying_time(job.capacity)

  if i > 0 { turn_is_no_later(job, fleet, loads, i - 1) }
}

proof fn round_trip_outlasts(job: Job, fleet: Int) {
  require 1 <= fleet < fewest_trucks(job)

  claim fleet * laying_time(job.capacity) < job.round_trip()
  claim fleet * job.loading_time < job.round_trip()
}

// The first truck isn't back with its second load by the time that the others are empty.
proof fn too_few_trucks_fail(job: Job, fleet: Int, loads: [Load]) {
  require is_a_run(job, loads), is_prompt(job, fleet, loads), 1 <= fleet < fewest_trucks(job)

  claim loads[0].is_rejected or not never_idles(loads)

  round_trip_outlasts(job, fleet)
  if never_idles(loads) and not loads[0].is_rejected { turn_is_no_later(job, fleet, loads, fleet) }
}

// Until the first truck is needed again, the plant fills one after another.
proof fn first_loads_leave_in_turn(job: Job, fleet: Int, loads: [Load], i: Int) {
  require is_a_run(job, loads), is_prompt(job, fleet, loads), 0 <= i < fleet < job.loads_needed()
  decreases i

  claim loads[i].leaves_plant == (i + 1) * job.loading_time

  if i > 0 { first_loads_leave_in_turn(job, fleet, loads, i - 1) }
}

// Nor is the first truck back by the time that the plant has filled the others.
proof fn too_few_trucks_idle_the_plant(job: Job, fleet: Int, loads: [Load]) {
  require is_a_run(job, loads), is_prompt(job, fleet, loads), 1 <= fleet < fewest_trucks(job)

  claim loads[0].is_rejected or ever_waits_for_a_truck(job, fleet, loads)

  if not loads[0].is_rejected {
    first_loads_leave_in_turn(job, fleet, loads, fleet - 1)
    round_trip_outlasts(job, fleet)
    simulation.late_truck_is_waited_for(job, fleet, loads, fleet)
  }
}

// If the plant and the trucks can keep up, and no load is rejected, then each is there for its
// turn.
proof fn load_is_on_time(job: Job, fleet: Int, loads: [Load], i: Int) {
  require is_a_run(job, loads), is_prompt(job, fleet, loads), 0 <= i < loads.size
  require fleet >= fewest_trucks(job), not is_plant_slow(job)
  require every load in loads { not load.is_rejected }
  decreases i

  claim loads[i].starts_loading <= i * laying_time(job.capacity)
  claim loads[i].turn == job.loading_time + job.haul_time + i * laying_time(job.capacity)
  claim if i > 0 { loads[i].turn == loads[i - 1].leaves_paver }

  if i > 0 { load_is_on_time(job, fleet, loads, i - 1) }
  if i >= fleet {
    load_is_on_time(job, fleet, loads, i - fleet)
    mul_monotonic(fewest_trucks(job), fleet, laying_time(job.capacity))
  }
}

proof fn obstacles_decide_the_run(job: Job, fleet: Int, loads: [Load]) {
  require fleet >= 1, is_a_run(job, loads), is_whole_run(job, fleet, loads)

  spec works = is_paved_without_stopping(job, loads)
  spec on_arrival = job.cooling.temperature_at(job.haul_time)
  claim loads[0].temperature == on_arrival
  claim if loads[0].is_rejected {
    not works and every load in loads { load.is_rejected and load.temperature == on_arrival }
  }

  claim if is_plant_slow(job) or fleet < fewest_trucks(job) {
    not works
  } else {
    works or loads[0].is_rejected or any load in loads { spoils(load) }
  }

  claim if fleet < fewest_trucks(job) {
    loads[0].is_rejected or ever_waits_for_a_truck(job, fleet, loads)
  }

  run_is_prompt(job, fleet, loads)
  if fleet < fewest_trucks(job) { too_few_trucks_idle_the_plant(job, fleet, loads) }
  works_if_it_never_idles(job, fleet, loads)
  prove every load in loads {
    if load.turn == load.arrives { load.temperature == on_arrival }
  } by {
    gives_one_answer(job.cooling, job.haul_time, load.temperature, on_arrival)
  }

  if is_plant_slow(job) {
    // The second load isn't there when the first is done.
    prove loads[1].turn > loads[0].leaves_paver
  } else if fleet < fewest_trucks(job) {
    too_few_trucks_fail(job, fleet, loads)
  } else if every load in loads { not load.is_rejected } {
    prove every i in 1..loads.size { loads[i].turn == loads[i - 1].leaves_paver } by {
      load_is_on_time(job, fleet, loads, i)
    }
  }
}

// The plant is fast enough, and a load that never waits is hot enough.
spec fn can_be_supplied(job: Job) -> Bool {
  not is_plant_slow(job)
    and job.cooling.temperature_at(job.haul_time) is some(degrees)
    and degrees >= job.laying_temperature
}

// What `find` has seen in the job, or in this fleet's run, when it lists an obstacle.
spec fn applies(job: Job, fleet: Int, loads: [Load], obstacle: Obstacle) -> Bool {
  on_arrival = job.cooling.temperature_at(job.haul_time)
  match obstacle {
    :cannot_wait => job.can_wait(0) and not job.can_wait(job.wanted_hold())
    :arrives_cold(degrees) => degrees < job.laying_temperature
      and degrees == (on_arrival else job.cooling.last().temperature)
    :table_ends_on_the_road => on_arrival is none
    :slow_plant => is_plant_slow(job)
    :too_few_trucks(fewest) => fewest == fewest_trucks(job) and fewest > job.max_trucks
    :spoils_in_queue(fewest) =>
      fewest == fewest_trucks(job) and fewest <= job.max_trucks and can_be_supplied(job)
    :also_spoils(fewest, rejected) => fewest == fewest_trucks(job)
      and can_be_supplied(job)
      and if fleet == fewest {
        not is_paved_without_stopping(job, loads)
          and rejected.units == job.capacity.units * loads.count(load => load.is_rejected)
      }
  }
}

proof fn is_borne_out(job: Job, fleet: Int, loads: [Load], obstacles: [Obstacle]) {
  require fleet >= 1, is_a_run(job, loads), is_whole_run(job, fleet, loads)
  require every obstacle in obstacles { applies(job, fleet, loads, obstacle) }

  claim every obstacle in obstacles { bears_out(job, fleet, loads, obstacle) }

  obstacles_decide_the_run(job, fleet, loads)
  if not loads[0].is_rejected { hot_mix_fails_in_the_queue(job, fleet, loads) }
}

proof fn are_borne_out(job: Job, obstacles: [Obstacle]) {
  require every fleet: Fleet {
    if simulate(job, fleet) returns run {
      every obstacle in obstacles { applies(job, fleet, run.loads, obstacle) }
    }
  }

  claim every fleet: Fleet {
    if simulate(job, fleet) returns run {
      every obstacle in obstacles { bears_out(job, fleet, run.loads, obstacle) }
    }
  } by {
    if simulate(job, fleet) returns run { is_borne_out(job, fleet, run.loads, obstacles) }
  }
}
