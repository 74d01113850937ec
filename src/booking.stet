// Decides which fleet is booked, with the planner's extra trucks, and which the report shows.
//
// More trucks make a longer queue, which may spoil loads and stop the paver, and any of them may
// not turn up. So they're added one by one, and each fleet on the way has to work.
import ./job { Draft, ExtraTrucks, Fleet, Job }
import ./obstacles
import ./search { Search }
import ./simulation { simulate }
import ./supply { hot_mix_fails_in_the_queue, obstacles_decide_the_run }
import ./tally { Tally, does_the_job, laid_loads, stop_lengths }

// Why fewer extra trucks are booked than were asked for.
pub type Cut =
  | uncut
  | by_limit
  | by_failure(Fleet, Tally)  // The fleet with one more truck doesn't work, and this is its run.

pub data Booking {
  fleet: Fleet,
  extra: Int,  // How many more than the smallest fleet.
  tally: Tally,
  cut: Cut,
}

// The run of the fleet to book, and that of any fleet that cut it.
pub fn Booking.tallies(self) -> List<Tally> {
  if @cut is :by_failure(_, failed) { [@tally, failed] } else { [@tally] }
}

// The fleet whose tons, call-out sheet and timeline are shown.
pub data Lineup {
  fleet: Fleet,
  regulars: Fleet,  // Any trucks that are numbered above this stand by.
}

type Trial {
  tally: Tally,
  is_saturated: Bool,  // Whether it showed that any more trucks would only stand at the plant.
}

// Returns none if no fleet works, or the job asks for no extra trucks.
pub fn book(job: Job, found: Search) -> Booking? {
  proved require found.is_for(job)

  claim never panics
  claim (result is none) == (job.extra_trucks == 0 or found.smallest is none)

  // The extra trucks are only cut by the limit, or by a fleet that really fails.
  claim if result is some(booked) and found.smallest is some(smallest) {
    wanted = min(smallest + job.extra_trucks, job.max_trucks)
    smallest <= booked.fleet <= wanted
      and booked.extra == booked.fleet - smallest
      and (booked.cut is :by_failure(_, _)) == (booked.fleet < wanted)
      and (booked.cut is :uncut) == (booked.extra == job.extra_trucks)
  }

  claim if result is some(booked) and booked.cut is :by_failure(next, failed) {
    next == booked.fleet + 1
      and if simulate(job, next) returns run {
        failed == Tally.of(job, run.loads) and not does_the_job(job, run.loads)
      }
  }

  // The planner is never told to book more than the limit, or given another fleet's figures.
  claim if result is some(booked) { booked.fleet <= job.max_trucks }
  claim if result is some(booked) and simulate(job, booked.fleet) returns run {
    booked.tally == Tally.of(job, run.loads)
  }

  // The paver keeps moving however many of the extra trucks don't turn up.
  claim if result is some(booked) and found.smallest is some(smallest) {
    every fleet in smallest..=booked.fleet {
      if simulate(job, fleet) returns run { does_the_job(job, run.loads) }
    }
  }

  if job.extra_trucks == 0 { return none }
  smallest = try found.smallest
  most = smallest + min(job.extra_trucks, job.max_trucks - smallest)
  var tally = found.tally_of(smallest)
  for fleet in smallest..most {
    invariant if simulate(job, fleet) returns run { tally == Tally.of(job, run.loads) }
    invariant every tried in smallest..=fleet {
      if simulate(job, tried) returns run { does_the_job(job, run.loads) }
    }

    next = try_fleet(job, found, fleet + 1)
    if not next.tally.works {
      return Booking {
        fleet,
        extra: fleet - smallest,
        tally,
        cut: :by_failure(fleet + 1, next.tally),
      }
    }

    tally = next.tally
    if next.is_saturated { break }
  }

  extra = most - smallest
  cut: Cut = if extra < job.extra_trucks { :by_limit } else { :uncut }
  Booking { fleet: most, extra, tally, cut }
}

// Simulates a fleet, unless the search already has, as it may with --all.
fn try_fleet(job: Job, found: Search, fleet: Fleet) -> Trial {
  proved require found.is_for(job)

  claim if simulate(job, fleet) returns run { result.tally == Tally.of(job, run.loads) }
  claim every larger: Fleet {
    if result.is_saturated and larger > fleet and simulate(job, larger) returns run {
      result.tally == Tally.of(job, run.loads)
    }
  }

  if found.has_tried(fleet) {
    return Trial { tally: found.tally_of(fleet), is_saturated: false }
  }

  run = simulate(job, fleet)
  proof simulation.larger_fleets_do_the_same(job, fleet)
  Trial { tally: Tally.of(job, run.loads), is_saturated: not run.is_short_of_trucks }
}

// `chosen` is the fleet from --trucks. That asks how a fleet of just that size would do, and books
// nothing, so none of its trucks stands by.
pub fn lineup(found: Search, booked: Booking?, chosen: Fleet?) -> Lineup {
  if chosen is some(fleet) { return Lineup { fleet, regulars: fleet } }
  best = found.best()
  Lineup { fleet: booked?.fleet else best, regulars: best }
}

// Once a fleet works, only a queue that spoils loads and stops the paver can undo a larger one.
pub proof fn more_trucks_only_spoil(job: Job, fleet: Fleet, larger: Fleet) {
  require fleet <= larger

  claim if simulate(job, fleet) returns run and simulate(job, larger) returns other {
    if does_the_job(job, run.loads) and not does_the_job(job, other.loads) {
      job.dispatch is :prompt and stop_lengths(laid_loads(other.loads)).size > 0
    }
  }

  if simulate(job, fleet) returns run and simulate(job, larger) returns other {
    obstacles_decide_the_run(job, fleet, run.loads)
    obstacles_decide_the_run(job, larger, other.loads)
    if not other.loads[0].is_rejected { hot_mix_fails_in_the_queue(job, larger, other.loads) }
  }
}

// The report says that one truck too many would stop the paver, and has no words for other
// failures.
pub proof fn fails_only_by_stopping(job: Job, extent: search.Extent) {
  claim if search.search(job, extent) returns found and simulate(job, found.best()) returns _ {
    if book(job, found) is some(booked) and booked.cut is :by_failure(_, failed) {
      if simulate(job, booked.fleet + 1) returns _ { job.dispatch is :prompt and failed.stops > 0 }
    }
  }

  if search.search(job, extent) returns found
      and book(job, found) is some(booked)
      and booked.cut is :by_failure(_, _) {
    more_trucks_only_spoil(job, found.best(), booked.fleet + 1)
  }
}

// The exit code only says whether there's a smallest fleet, so it doesn't change either.
pub proof fn extra_trucks_change_no_answer(
  job: Job,
  extent: search.Extent,
  extra_trucks: ExtraTrucks,
) {
  spec other = Draft { ..job, extra_trucks }
  claim if search.search(job, extent) returns found and search.search(other, extent) returns again {
    again.smallest == found.smallest and again.tallies == found.tallies
  }

  claim obstacles.find(other) == obstacles.find(job)
}
