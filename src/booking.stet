// Adds the planner's extra trucks to the smallest fleet.
//
// More trucks make a longer queue, which may spoil loads and stop the paver. So the fleet to book
// is simulated too, and isn't taken to work just because a smaller one does.
import ./job { Fleet, Job }
import ./search { Search }
import ./simulation { simulate }
import ./tally { Tally }

pub data Booking {
  fleet: Fleet,
  extra: Int,  // The extra trucks that fit within the limit.
  tally: Tally,
}

// Returns none if no fleet works, or the job asks for no extra trucks.
pub fn book(job: Job, found: Search) -> Booking? {
  if job.extra_trucks == 0 { return none }
  smallest = try found.smallest
  extra = min(job.extra_trucks, job.max_trucks - smallest)
  fleet = smallest + extra
  Booking { fleet, extra, tally: Tally.of(job, simulate(job, fleet).loads) }
}
