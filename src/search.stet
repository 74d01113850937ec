// Looks for the smallest fleet that works.
//
// A fleet that works says nothing about a larger one, whose longer queue may spoil loads, and one
// that fails says nothing about a smaller one. So every size is tried in turn, with no bisection.
import ./job { Fleet, Job }
import ./simulation { simulate }
import ./tally { Tally }

pub type Extent = until_one_works | every_fleet

pub data Search {
  // One for each fleet that was tried, starting with a single truck.
  tallies: List<Tally>,
  smallest: Fleet?,
  // Whether it ended before the limit because any more trucks would only stand at the plant.
  is_saturated: Bool,
}

pub fn try_fleet(job: Job, fleet: Fleet) -> Tally { Tally.of(job, simulate(job, fleet).loads) }

pub fn search(job: Job, extent: Extent) -> Search {
  claim if result.smallest is some(fleet) {
    fleet <= job.max_trucks
      and try_fleet(job, fleet).works
      and every smaller in 1..fleet { not try_fleet(job, smaller).works }
  }

  claim if result.smallest is none {
    every fleet in 1..=result.tallies.size { not try_fleet(job, fleet).works }
  }

  var tallies = List<Tally>(), smallest: Fleet? = none
  for fleet in 1..=job.max_trucks {
    run = simulate(job, fleet)
    tally = Tally.of(job, run.loads)
    tallies.push(tally)
    if tally.works and smallest is none { smallest = fleet }
    if tally.works and extent is :until_one_works { break }
    if not run.is_short_of_trucks {
      return Search { tallies, smallest, is_saturated: fleet < job.max_trucks }
    }
  }

  Search { tallies, smallest, is_saturated: false }
}

// The smallest fleet that works, or else the one that stops the paver for the least time.
pub fn Search.best(self) -> Fleet {
  if @smallest is some(fleet) { return fleet }
  index = @tallies.find_min_by(tally => tally.stopped_time) else panic("one truck is always tried")
  index + 1
}
