// Adds the planner's extra trucks to the smallest fleet.
//
// More trucks make a longer queue, which may spoil loads and stop the paver. So the fleet to book
// is simulated too, and isn't taken to work just because a smaller one does.
import ./job { ExtraTrucks, Fleet, Job }
import ./obstacles
import ./search { Search }
import ./simulation { simulate }
import ./tally { Tally, does_the_job }

pub data Booking {
  fleet: Fleet,
  extra: Int,  // The extra trucks that fit within the limit.
  tally: Tally,
}

// Returns none if no fleet works, or the job asks for no extra trucks.
pub fn book(job: Job, found: Search) -> Booking? {
  proved require found.is_for(job)

  claim never panics
  claim (result is none) == (job.extra_trucks == 0 or found.smallest is none)
  claim if result is some(booked) and found.smallest is some(smallest) {
    booked.fleet == min(smallest + job.extra_trucks, job.max_trucks)
      and booked.extra == booked.fleet - smallest
  }

  // The planner is never told to book more than the limit, or that a fleet works when it doesn't.
  claim if result is some(booked) { booked.fleet <= job.max_trucks }
  claim if result is some(booked) and simulate(job, booked.fleet) returns run {
    booked.tally == Tally.of(job, run.loads) and booked.tally.works == does_the_job(job, run.loads)
  }

  // The paver keeps moving however many of the extra trucks don't turn up.
  claim if result is some(booked) and found.smallest is some(smallest) {
    every fleet in smallest..=booked.fleet {
      if simulate(job, fleet) returns run { does_the_job(job, run.loads) }
    }
  }

  if job.extra_trucks == 0 { return none }
  smallest = try found.smallest
  extra = min(job.extra_trucks, job.max_trucks - smallest)
  fleet = smallest + extra
  Booking { fleet, extra, tally: Tally.of(job, simulate(job, fleet).loads) }
}

// The report has no words for a fleet to book that fails in any other way than by a stop.
pub proof fn fails_only_by_stopping(job: Job, extent: search.Extent) {
  claim if search.search(job, extent) returns found and simulate(job, found.best()) returns _ {
    if book(job, found) is some(booked) and simulate(job, booked.fleet) returns _ {
      booked.tally.works or (job.dispatch is :prompt and booked.tally.stops > 0)
    }
  }

  if search.search(job, extent) returns found and book(job, found) is some(booked) {
    obstacles.more_trucks_only_spoil(job, found.best(), booked.fleet)
  }
}

// The exit code only says whether there's a smallest fleet, so it doesn't change either.
pub proof fn extra_trucks_change_no_answer(
  job: Job,
  extent: search.Extent,
  extra_trucks: ExtraTrucks,
) {
  spec other = Job { ..job, extra_trucks }
  claim if search.search(job, extent) returns found and search.search(other, extent) returns again {
    again.smallest == found.smallest and again.tallies == found.tallies
  }

  claim obstacles.find(other) == obstacles.find(job)
}
