// Adds up a run: where its tons went, and whether the paver stopped.
import ./job { Job, counts_fit, ticks_per_hundredth_of_a_ton }
import ./simulation { Load, is_a_run, is_judged_fairly, keeps_time, leaves_only_the_last_load }
import ./units { Ticks, Tons }

pub data Tally {
  load_count: Int,
  loaded: Tons,
  laid: Tons,
  rejected: Tons,
  left_over: Tons,  // What was still in a truck when the job was done.
  stops: Int,
  stopped_time: Ticks,
  start: Ticks?,  // The paver's start and finish are none if nothing was laid.
  finish: Ticks?,
  shortest_wait: Ticks,
  longest_wait: Ticks,
  loads_past_table: Int,  // Those rejected because the cooling table didn't go far enough.
  works: Bool,
}

// The whole job is laid, and each load that's laid takes over as soon as the one before is done.
pub spec fn is_paved_without_stopping(job: Job, loads: [Load]) -> Bool {
  accepted = loads.filter(load => not load.is_rejected)
  accepted.sum(load => load.laid) == job.total
    and every i in 1..accepted.size { accepted[i].turn <= accepted[i - 1].leaves_paver }
}

// What it means for a fleet to work: the paver never stops, and every load has the cushion to
// spare.
pub spec fn does_the_job(job: Job, loads: [Load]) -> Bool {
  is_paved_without_stopping(job, loads)
    and every load in loads { load.arrives + job.cushion <= load.turn }
}

pub spec fn laid_loads(loads: [Load]) -> [Load] { loads.filter(load => not load.is_rejected) }

// The length of each stop, which is any time between one load that's laid and the next.
pub spec fn stop_lengths(accepted: [Load]) -> [Int] {
  claim every length in result { length > 0 }

  if accepted.size < 2 { return [] }
  earlier = stop_lengths(accepted[..accepted.size - 1])
  idle = accepted[accepted.size - 1].turn - accepted[accepted.size - 2].leaves_paver
  if idle > 0 { earlier + [idle] } else { earlier }
}

pub fn Tally.of(job: Job, loads: [Load]) -> Tally {
  proved require is_a_run(job, loads)

  claim never panics
  claim result.load_count == loads.size
  claim result.loaded == result.laid + result.rejected + result.left_over
  claim result.loaded == job.capacity * loads.size
  claim result.rejected == job.capacity * loads.count(load => load.is_rejected)
  claim result.laid == loads.filter(load => not load.is_rejected).sum(load => load.laid)
  claim result.works == does_the_job(job, loads)
  claim result.stops == stop_lengths(laid_loads(loads)).size
  claim result.stopped_time == stop_lengths(laid_loads(loads)).sum()
  claim (result.stops == 0) == (result.stopped_time == 0)
  claim result.start == laid_loads(loads).first()?.turn
  claim result.finish == laid_loads(loads).last()?.leaves_paver
  claim result.loads_past_table == loads.count(load => load.temperature is none)
  claim every load in loads {
    result.shortest_wait <= load.turn - load.arrives <= result.longest_wait
  }

  claim any load in loads { load.turn - load.arrives == result.shortest_wait }
  claim loads.is_empty() or any load in loads { load.turn - load.arrives == result.longest_wait }

  // What's left over is less than a truckload, and it's all in the last truck.
  claim 0 <= result.left_over < job.capacity
  claim if loads.last() is some(last) {
    result.left_over == if last.is_rejected { 0 } else { job.capacity - last.laid }
  }

  // A paver that starts lays the whole job, and each moment until then is laying or a counted stop.
  claim result.laid == if result.start is none { 0 } else { job.total }
  claim if result.start is some(start) and result.finish is some(finish) {
    finish - start == job.total.units * ticks_per_hundredth_of_a_ton + result.stopped_time
  }

  proof laid_loads_add_up(job, loads)
  proof totals_fit(job, loads)
  accepted = loads.filter(load => not load.is_rejected)
  var stops = 0, stopped_time = 0
  for i in 1..accepted.size {
    invariant (stops == 0) == every k in 1..i { accepted[k].turn <= accepted[k - 1].leaves_paver }
    invariant 0 <= stops <= stopped_time and (stops == 0) == (stopped_time == 0)
    invariant stops == stop_lengths(accepted[..min(i, accepted.size)]).size
    invariant stopped_time == stop_lengths(accepted[..min(i, accepted.size)]).sum()
    invariant if i <= accepted.size {
      accepted[i - 1].leaves_paver - accepted[0].turn
        == accepted[..i].sum(done => done.laid).units * ticks_per_hundredth_of_a_ton + stopped_time
    }

    invariant if i <= accepted.size { stopped_time <= accepted[i - 1].turn }

    gap = accepted[i].turn - accepted[i - 1].leaves_paver
    if gap > 0 {
      stops += 1
      stopped_time += gap
    }
  }

  var laid: Tons = 0, left_over: Tons = 0
  for i, load in accepted {
    invariant laid == accepted[..i].sum(done => done.laid)
    invariant laid + left_over == job.capacity * i
    invariant left_over == if i == 0 { 0 } else { job.capacity - accepted[i - 1].laid }

    proof mul_monotonic(i + 1, loads.size, job.capacity.units)
    laid += load.laid
    left_over += job.capacity - load.laid
  }

  start = accepted.first()?.turn
  finish = accepted.last()?.leaves_paver

  // This comes after the last use of `accepted`, so that the two lists aren't held at once.
  waits = loads.map(load => load.wait())
  shortest_wait = waits.min() else 0
  Tally {
    load_count: loads.size,
    loaded: job.capacity * loads.size,
    laid,
    rejected: job.capacity * loads.count(load => load.is_rejected),
    left_over,
    stops,
    stopped_time,
    start,
    finish,
    shortest_wait,
    longest_wait: waits.max() else 0,
    loads_past_table: loads.count(load => load.temperature is none),
    works: laid == job.total and stops == 0 and shortest_wait >= job.cushion,
  }
}

proof fn totals_fit(job: Job, loads: [Load]) {
  require is_a_run(job, loads)

  claim job.capacity.units * loads.size <= Int.max_value()
  claim job.capacity.units * loads.count(load => load.is_rejected) <= Int.max_value()
}

// What's known of a run's loads is also true of those that are laid.
pub proof fn laid_loads_add_up(job: Job, loads: [Load]) {
  require every load in loads { is_judged_fairly(job, load) and keeps_time(job, load) }
  require every j in 0..loads.size {
    every i in 0..j { loads[i].leaves_paver <= loads[j].turn }
  }

  require leaves_only_the_last_load(job, loads)

  spec accepted = laid_loads(loads)
  claim accepted.sum(load => load.laid) == loads.sum(load => load.laid)
  claim every i in 1..accepted.size { accepted[i - 1].leaves_paver <= accepted[i].turn }
  claim every i in 0..accepted.size - 1 { accepted[i].laid == job.capacity }
  claim if loads.last() is some(last) and not last.is_rejected { accepted.last() == last }
  claim if loads.last() is some(last) and last.is_rejected {
    every load in accepted { load.laid == job.capacity }
  }

  claim if loads.size > 0 and not loads[0].is_rejected { accepted.first() == loads[0] }

  if loads.size > 0 { laid_loads_add_up(job, loads[..loads.size - 1]) }
}
