// Works out why no fleet within the limit works.
part obstacle_proofs

import ./job { Draft, Fleet, Job, laying_time }
import ./search
import ./simulation { Load, ever_waits_for_a_truck, simulate, spoils }
import ./supply {
  can_be_supplied, fewest_trucks, hot_mix_fails_in_the_queue, is_plant_slow,
  obstacles_decide_the_run, pacing_needs_only_trucks,
}
import ./tally { Tally, does_the_job, is_paved_without_stopping, laid_loads, stop_lengths }
import ./units { Degrees }

pub type Obstacle =
  | cannot_wait                // The first load would be rejected after its hold, so it has none.
  | arrives_cold(Degrees)      // Even a load that never waits is no hotter than this.
  | table_ends_on_the_road     // The cooling table is shorter than the haul.
  | slow_plant                 // A load takes longer to fill than to lay, and there's no hold.
  | too_few_trucks(Fleet)      // It takes at least this many, which is over the limit.
  | spoils_in_queue(Fleet)     // This many trucks would do, if mix didn't cool as it waits.
  | also_spoils(Fleet, Tally)  // Even the fleet that's asked for fails, and this is its run.

// The run that was simulated to find this obstacle, if it took one.
pub fn Obstacle.trial(self) -> Tally? {
  if self is :also_spoils(_, trial) { trial } else { none }
}

// Whether a fleet's run bears out what an obstacle tells the planner.
pub spec fn bears_out(job: Job, fleet: Int, loads: [Load], obstacle: Obstacle) -> Bool {
  opaque

  works = does_the_job(job, loads)
  match obstacle {
    :cannot_wait => not works
      and not job.can_wait(job.wanted_hold())
      and loads.first() is some(first)
      and not first.is_rejected
      and first.turn == first.arrives
    :arrives_cold(degrees) => degrees < job.laying_temperature and every load in loads {
      load.is_rejected and (load.temperature else job.cooling.last().temperature) == degrees
    }
    :table_ends_on_the_road => job.cooling.last().age < job.haul_time
      and every load in loads { load.is_rejected and load.temperature is none }
    :slow_plant =>
      is_plant_slow(job) and job.hold() == 0 and not is_paved_without_stopping(job, loads)
    // It isn't enough that a smaller fleet fails, as that may be the plant's fault.
    :too_few_trucks(fewest) => fewest > job.max_trucks
      and if fleet < fewest {
        not works
          and (loads.first()?.is_rejected == true or ever_waits_for_a_truck(job, fleet, loads))
      }
    :spoils_in_queue(fewest) => fewest <= job.max_trucks
      and if fleet < fewest {
        not works
      } else {
        loads.first()?.is_rejected == false and (works or any load in loads { spoils(load) })
      }
    :also_spoils(fewest, trial) => if fleet == fewest {
      trial.rejected > 0
        and trial.rejected.units == job.capacity.units * loads.count(load => load.is_rejected)
        and (every load in loads { load.is_rejected == spoils(load) })
        and stop_lengths(laid_loads(loads)).size > 0
        and not works
    }
  }
}

// Each plain obstacle is listed just when it applies, and a dropped hold comes first.
spec fn has_each_plain_obstacle(job: Job, listed: [Obstacle]) -> Bool {
  on_arrival = job.cooling.temperature_at(job.haul_time)
  (listed.first() == :cannot_wait) == (job.can_wait(0) and job.hold() < job.wanted_hold())
    and listed.has(:table_ends_on_the_road) == (on_arrival is none)
    and listed.any(obstacle => obstacle is :arrives_cold(_))
      == ((on_arrival else job.cooling.last().temperature) < job.laying_temperature)
    and listed.has(:slow_plant) == (is_plant_slow(job) and job.hold() == 0)
    and listed.any(obstacle => obstacle is :too_few_trucks(_))
      == (job.capacity * job.max_trucks < job.total
        and job.max_trucks * laying_time(job.capacity) < job.round_trip() + job.hold()
        and job.max_trucks * job.loading_time < job.round_trip() + job.hold())
}

// Lists what the planner has to change, for a job on which the search found no fleet.
pub fn find(job: Job) -> List<Obstacle> {
  claim never panics

  // There's always a reason, unless the job is paced and a fleet within the limit works.
  claim if result.is_empty() {
    job.dispatch is :paced
      and fewest_trucks(job) <= job.max_trucks
      and if simulate(job, fewest_trucks(job)) returns run { does_the_job(job, run.loads) }
  }

  // Each reason is true of every fleet, even one that's over the limit.
  claim every fleet: Fleet {
    if simulate(job, fleet) returns run {
      every obstacle in result { bears_out(job, fleet, run.loads, obstacle) }
    }
  }

  // A planner who's only told to get more trucks can count on that many.
  claim if result is [:too_few_trucks(fewest)] {
    if simulate(job, fewest) returns run { does_the_job(job, run.loads) }
  }

  // The warning about that fleet comes straight after it's named, and beside no other reason.
  claim if result.any(obstacle => obstacle is :also_spoils(_, _)) {
    result is [:too_few_trucks(fewest), :also_spoils(tried, _)] and tried == fewest
  }

  claim if job.dispatch is :paced {
    every obstacle in result { obstacle is not :spoils_in_queue(_) | :also_spoils(_, _) }
  }

  // None is left out, except that spoilage is only blamed when nothing else is in the way.
  claim has_each_plain_obstacle(job, result)

  var obstacles = plain_obstacles(job)
  if queue_obstacle(job, obstacles) is some(obstacle) { obstacles.push(obstacle) }
  proof are_borne_out(job, obstacles)
  if job.dispatch is :paced {
    proof pacing_needs_only_trucks(job)
  }

  obstacles
}

// The obstacles that show in a job's own numbers, with no search and no simulation.
fn plain_obstacles(job: Job) -> List<Obstacle> {
  claim has_each_plain_obstacle(job, result)
  claim every obstacle in result { plainly_applies(job, obstacle) }

  // Nothing else can be in a paced job's way.
  claim if job.dispatch is :paced and result.is_empty() {
    fewest_trucks(job) <= job.max_trucks
      and if simulate(job, fewest_trucks(job)) returns run { does_the_job(job, run.loads) }
  } by {
    pacing_needs_only_trucks(job)
  }

  var obstacles = List<Obstacle>()
  if job.can_wait(0) and not job.can_wait(job.wanted_hold()) { obstacles.push(:cannot_wait) }

  last_row = job.cooling.last()
  hottest = job.cooling.temperature_at(job.haul_time) else last_row.temperature
  if hottest < job.laying_temperature { obstacles.push(:arrives_cold(hottest)) }
  if last_row.age < job.haul_time { obstacles.push(:table_ends_on_the_road) }

  if job.loads_needed() > 1 and job.loading_time > laying_time(job.capacity) and job.hold() == 0 {
    obstacles.push(:slow_plant)
  }

  fewest = fewest_trucks(job)
  if fewest > job.max_trucks { obstacles.push(:too_few_trucks(fewest)) }

  obstacles
}

// What the queue adds to the plain obstacles, for a job on which the search found no fleet.
fn queue_obstacle(job: Job, plain: [Obstacle]) -> Obstacle? {
  claim if job.dispatch is :prompt and plain is [:too_few_trucks(fewest)] and result is none {
    if simulate(job, fewest) returns run { does_the_job(job, run.loads) }
  }

  if job.dispatch is :paced { return none }  // Its loads never spoil in the queue.
  match plain {
    // The plant and the trucks could keep up, so only rejected loads can stop the paver.
    [] => :spoils_in_queue(fewest_trucks(job))
    // The planner will hire this fleet, and the search never tried it.
    [:too_few_trucks(fewest)] => {
      trial = Tally.of(job, simulate(job, fewest).loads)
      if trial.works { none } else { :also_spoils(fewest, trial) }
    }
    else => none
  }
}

// The smallest fleet that would work if the job were paced. That takes no search, since a paced job
// works unless a plain obstacle is in its way.
pub fn paced_fleet(job: Job) -> Fleet? {
  claim never panics

  paced = try job.paced()
  if plain_obstacles(paced).is_empty() { fewest_trucks(paced) } else { none }
}

// A planner who paces the job gets just the fleet that was promised, and none if none was.
pub proof fn pacing_gives_that_fleet(job: Job, extent: search.Extent) {
  claim if job.paced() is some(paced) and search.search(paced, extent) returns found {
    if simulate(paced, fewest_trucks(paced)) returns _ and simulate(paced, found.best()) returns _ {
      paced_fleet(job) == found.smallest
    }
  }

  if job.paced() is some(paced) and search.search(paced, extent) returns found {
    pacing_needs_only_trucks(paced)
    if simulate(paced, found.best()) returns run {
      obstacles_decide_the_run(paced, found.best(), run.loads)
    }
  }
}

// A planner who's told that no fleet works is always told why.
pub proof fn there_is_a_reason(job: Job, extent: search.Extent) {
  claim if search.search(job, extent) returns found
      and simulate(job, fewest_trucks(job)) returns _ {
    if found.smallest is none { not find(job).is_empty() }
  }
}

// Spoilage is what's left when no other reason fits, and this shows that it's never a guess: if the
// search found no fleet, then each that's large enough really has a load that spoils in the queue.
pub proof fn spoilage_is_real(job: Job, extent: search.Extent, fewest: Fleet, fleet: Fleet) {
  require fewest <= fleet <= job.max_trucks

  claim if search.search(job, extent) returns found and simulate(job, fleet) returns run {
    if found.smallest is none and find(job).has(:spoils_in_queue(fewest)) {
      any load in run.loads { spoils(load) }
    }
  }
}

// The fleet that's asked for still works once the planner has raised the limit to match.
pub proof fn raising_the_limit_works(job: Job, fewest: Fleet) {
  spec raised = Draft { ..job, max_trucks: fewest }
  claim if simulate(job, fewest) returns _ and simulate(raised, fewest) returns run {
    if find(job) == [:too_few_trucks(fewest)] { does_the_job(raised, run.loads) }
  }
}
