// The proof that each obstacle really does what the report says.
part of obstacles

import ./simulation { is_a_run, is_whole_run }

// What `plain_obstacles` has seen in the job when it lists an obstacle.
spec fn plainly_applies(job: Job, obstacle: Obstacle) -> Bool {
  on_arrival = job.cooling.temperature_at(job.haul_time)
  match obstacle {
    :cannot_wait => job.can_wait(0) and not job.can_wait(job.wanted_hold())
    :arrives_cold(degrees) => degrees < job.laying_temperature
      and degrees == (on_arrival else job.cooling.last().temperature)
    :table_ends_on_the_road => on_arrival is none
    :slow_plant => is_plant_slow(job) and job.hold() == 0
    :too_few_trucks(fewest) => fewest == fewest_trucks(job) and fewest > job.max_trucks
    :spoils_in_queue(_) | :also_spoils(_, _) => false
  }
}

// What `find` has seen in the job, or in this fleet's run, when it lists an obstacle.
spec fn applies(job: Job, fleet: Int, loads: [Load], obstacle: Obstacle) -> Bool {
  opaque

  match obstacle {
    :spoils_in_queue(fewest) =>
      fewest == fewest_trucks(job) and fewest <= job.max_trucks and can_be_supplied(job)
    :also_spoils(fewest, trial) => fewest == fewest_trucks(job)
      and job.dispatch is :prompt
      and can_be_supplied(job)
      and if fleet == fewest {
        not is_paved_without_stopping(job, loads)
          and trial.rejected.units == job.capacity.units * loads.count(load => load.is_rejected)
      }
    else => plainly_applies(job, obstacle)
  }
}

proof fn is_borne_out(job: Job, fleet: Int, loads: [Load], obstacles: [Obstacle]) {
  require fleet >= 1, is_a_run(job, loads), is_whole_run(job, fleet, loads)
  require every obstacle in obstacles { applies(job, fleet, loads, obstacle) }

  claim every obstacle in obstacles { bears_out(job, fleet, loads, obstacle) }

  obstacles_decide_the_run(job, fleet, loads)
  if not loads[0].is_rejected { hot_mix_fails_in_the_queue(job, fleet, loads) }
}

proof fn are_borne_out(job: Job, obstacles: [Obstacle]) {
  require every fleet: Fleet {
    if simulate(job, fleet) returns run {
      every obstacle in obstacles { applies(job, fleet, run.loads, obstacle) }
    }
  }

  claim every fleet: Fleet {
    if simulate(job, fleet) returns run {
      every obstacle in obstacles { bears_out(job, fleet, run.loads, obstacle) }
    }
  } by {
    if simulate(job, fleet) returns run { is_borne_out(job, fleet, run.loads, obstacles) }
  }
}
