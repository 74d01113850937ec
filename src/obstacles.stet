// Works out why no fleet within the limit works.
import ./job { Fleet, Job, laying_time }
import ./units { Degrees }

pub type Obstacle =
  | arrives_cold(Degrees)   // Even a load that never waits is no hotter than this.
  | table_ends_on_the_road  // The cooling table is shorter than the haul.
  | slow_plant              // A load takes longer to fill than to lay.
  | too_few_trucks(Fleet)   // It takes at least this many, which is over the limit.
  | spoils_in_queue(Fleet)  // This many trucks would do, if mix didn't cool as it waits.

// The fewest trucks that could keep the paver supplied: enough to last it one round trip, or to
// carry the whole job in one trip each.
fn fewest_trucks(job: Job) -> Fleet {
  min(job.round_trip().ceil_div(laying_time(job.capacity)), job.loads_needed())
}

// Lists all that the planner has to change, for a job on which the search found no fleet.
pub fn find(job: Job) -> List<Obstacle> {
  claim not result.is_empty()

  var obstacles = List<Obstacle>()
  last_row = job.cooling.last()
  hottest = job.cooling.temperature_at(job.haul_time) else last_row.temperature
  if hottest < job.laying_temperature {
    obstacles.push(:arrives_cold(hottest))
  } else if last_row.age < job.haul_time {
    obstacles.push(:table_ends_on_the_road)
  }

  if job.loads_needed() > 1 and job.loading_time > laying_time(job.capacity) {
    obstacles.push(:slow_plant)
  }

  fewest = fewest_trucks(job)
  if fewest > job.max_trucks { obstacles.push(:too_few_trucks(fewest)) }

  // Otherwise the plant and the trucks could keep up, so only rejected loads can stop the paver.
  if obstacles.is_empty() { obstacles.push(:spoils_in_queue(fewest)) }
  obstacles
}
