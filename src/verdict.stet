// Gathers what the planner is told besides the search's own answer.
import ./booking { Booking }
import ./job { Fleet, Job }
import ./obstacles { Obstacle }
import ./search { Search }
import ./tally { Tally }

// There's only a booking if a fleet works, and only reasons or a paced fleet if none does.
pub data Verdict {
  booked: Booking? = none,
  reasons: List<Obstacle> = [],
  paced_fleet: Fleet? = none,  // The smallest that would work if the job were paced.
}

pub fn Verdict.of(job: Job, found: Search) -> Verdict {
  proved require found.is_for(job)

  if found.smallest is not none { return Verdict { booked: booking.book(job, found) } }
  Verdict { reasons: obstacles.find(job), paced_fleet: obstacles.paced_fleet(job) }
}

// The runs that the verdict speaks of, which the search may not have tried.
pub fn Verdict.tallies(self) -> List<Tally> {
  if @booked is some(booked) {
    booked.tallies()
  } else {
    @reasons.filter_map(reason => reason.trial())
  }
}
