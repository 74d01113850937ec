// Looks for the smallest fleet that works.
//
// A fleet that works says nothing about a larger one, whose longer queue may spoil loads, and one
// that fails says nothing about a smaller one. So every size is tried in turn, with no bisection.
import ./job { Fleet, Job }
import ./simulation { simulate }
import ./tally { Tally, is_paved_without_stopping }

pub type Extent = until_one_works | every_fleet

pub data Search {
  // One for each fleet that was tried, starting with a single truck.
  tallies: List<Tally>,
  smallest: Fleet?,
  // Whether it ended before the limit because any more trucks would only stand at the plant.
  is_saturated: Bool,
}

pub fn search(job: Job, extent: Extent) -> Search {
  claim if result.smallest is some(fleet) {
    fleet <= job.max_trucks and is_paved_without_stopping(job, simulate(job, fleet).loads)
  }

  // No smaller fleet works, and if none was found, then none within the limit does.
  claim every fleet in 1..=job.max_trucks {
    if result.smallest is none or (result.smallest is some(found) and fleet < found) {
      if simulate(job, fleet) returns run { not is_paved_without_stopping(job, run.loads) }
    }
  }

  var tallies = List<Tally>(), smallest: Fleet? = none
  for fleet in 1..=job.max_trucks {
    run = simulate(job, fleet)
    tally = Tally.of(job, run.loads)
    tallies.push(tally)
    if tally.works and smallest is none { smallest = fleet }
    if tally.works and extent is :until_one_works { break }
    if not run.is_short_of_trucks {
      prove every larger in fleet..=job.max_trucks {
        if simulate(job, larger) returns other { other.loads == run.loads }
      } by {
        if simulate(job, larger) returns other {
          simulation.spare_trucks_change_nothing(job, fleet, larger, run.loads, other.loads)
        }
      }

      return Search { tallies, smallest, is_saturated: fleet < job.max_trucks }
    }
  }

  Search { tallies, smallest, is_saturated: false }
}

// The smallest fleet that works, or else the one that stops the paver for the least time.
pub fn Search.best(self) -> Fleet {
  if @smallest is some(fleet) { return fleet }
  index = @tallies.find_min_by(tally => tally.stopped_time) else panic("one truck is always tried")
  index + 1
}
