// Looks for the smallest fleet that works.
//
// A fleet that works says nothing about a larger one, whose longer queue may spoil loads, and one
// that fails says nothing about a smaller one. So every size is tried in turn, with no bisection.
import ./job { Fleet, Job }
import ./simulation { simulate }
import ./tally { Tally, does_the_job }

pub type Extent = until_one_works | every_fleet

pub type Search {
  // One for each fleet that was tried, starting with a single truck.
  pub readonly tallies: List<Tally>,
  pub readonly smallest: Fleet?,
  // Whether it ended before the limit because any more trucks would only stand at the plant.
  pub readonly is_saturated: Bool,
}
  claim @tallies.size > 0
  // The headline and the table agree: the answer is the first row that works.
  claim is_first_that_works(@smallest, @tallies)

spec fn is_first_that_works(fleet: Int?, tallies: [Tally]) -> Bool {
  index = tallies.find_where(tally => tally.works) else return fleet is none
  fleet is some(found) and found == index + 1
}

// Each row is the run of one of this job's fleets.
pub spec fn Search.is_for(self, job: Job) -> Bool {
  @tallies.size <= job.max_trucks and every i in 0..@tallies.size {
    if simulate(job, i + 1) returns run { @tallies[i] == Tally.of(job, run.loads) }
  }
}

pub fn Search.has_tried(self, fleet: Fleet) -> Bool { fleet <= @tallies.size }

pub fn Search.tally_of(self, fleet: Fleet) -> Tally {
  require @has_tried(fleet)

  @tallies[fleet - 1]
}

pub fn search(job: Job, extent: Extent) -> Search {
  claim never panics
  claim terminates
  claim if result.smallest is some(fleet) {
    fleet <= job.max_trucks and does_the_job(job, simulate(job, fleet).loads)
  }

  // No smaller fleet works, and if none was found, then none within the limit does.
  claim every fleet in 1..=job.max_trucks {
    if result.smallest is none or (result.smallest is some(found) and fleet < found) {
      if simulate(job, fleet) returns run { not does_the_job(job, run.loads) }
    }
  }

  // Each row is its own fleet's run, and rows are missing only for a reason that the report gives.
  claim every i in 0..result.tallies.size {
    if simulate(job, i + 1) returns run { result.tallies[i] == Tally.of(job, run.loads) }
  }

  claim if result.is_saturated {
    result.tallies.size < job.max_trucks
  } else if extent is :until_one_works and result.smallest is some(fleet) {
    result.tallies.size == fleet
  } else {
    result.tallies.size == job.max_trucks
  }

  // "Any larger fleet does just the same" is true even of those that are over the limit.
  claim if result.is_saturated {
    every larger: Fleet {
      if larger > result.tallies.size {
        if simulate(job, larger) returns run { result.tallies.last() == Tally.of(job, run.loads) }
      }
    }
  }

  var tallies = List<Tally>(), smallest: Fleet? = none
  for fleet in 1..=job.max_trucks {
    invariant tallies.size == fleet - 1
    invariant every i in 0..tallies.size {
      if simulate(job, i + 1) returns done { tallies[i] == Tally.of(job, done.loads) }
    }

    invariant is_first_that_works(smallest, tallies)

    run = simulate(job, fleet)
    tally = Tally.of(job, run.loads)
    tallies.push(tally)
    if tally.works and smallest is none { smallest = fleet }
    if tally.works and extent is :until_one_works { break }
    if not run.is_short_of_trucks {
      proof simulation.larger_fleets_do_the_same(job, fleet)
      return Search { tallies, smallest, is_saturated: fleet < job.max_trucks }
    }
  }

  Search { tallies, smallest, is_saturated: false }
}

// A fleet stops the paver for less time than another, or for just as long with no more trucks.
spec fn beats(fleet: Int, tally: Tally, other_fleet: Int, other: Tally) -> Bool {
  tally.stopped_time < other.stopped_time
    or (tally.stopped_time == other.stopped_time and fleet <= other_fleet)
}

// The smallest fleet that works, or else the one that stops the paver for the least time.
pub fn Search.best(self) -> Fleet {
  claim never panics
  claim result <= @tallies.size
  claim if @smallest is some(fleet) { result == fleet }
  claim if @smallest is none {
    every i in 0..@tallies.size { beats(result, @tallies[result - 1], i + 1, @tallies[i]) }
  }

  if @smallest is some(fleet) { return fleet }
  index = @tallies.find_min_by(tally => tally.stopped_time) else panic("one truck is always tried")
  index + 1
}

// If no fleet works, the one that's shown beats all within the limit, even those that weren't
// tried.
pub proof fn best_stops_least(job: Job, extent: Extent, other: Fleet) {
  require other <= job.max_trucks

  claim if search(job, extent) returns found {
    found.best() <= job.max_trucks
      and if found.smallest is none {
        if simulate(job, other) returns run {
          beats(found.best(), found.tallies[found.best() - 1], other, Tally.of(job, run.loads))
        }
      }
  }
}
