// The proof of where a run's tons go. The first load is never held so long that it spoils, so it
// shows whether the mix is hot enough when it arrives.
part of simulation

proof fn first_load_never_spoils(job: Job, fleet: Int, load: Load) {
  require comes_next(job, fleet, [], load), fleet >= 1

  claim load.starts_loading == 0 and load.turn == load.arrives + job.hold()
  claim not spoils(load)
}

// If the first load is rejected, the paver is never busy, so no load waits, and all fare alike.
proof fn cold_mix_is_never_laid(job: Job, fleet: Int, loads: [Load]) {
  require fleet >= 1, is_dispatched(job, fleet, loads), loads.size > 0, loads[0].is_rejected

  claim every load in loads {
    load.is_rejected and load.turn == load.arrives and load.laid == 0
  }

  claim is_judged_fairly(job, loads[0]) and keeps_time(job, loads[0])
  claim keeps_time(job, loads[loads.size - 1])

  if loads.size > 1 {
    cold_mix_is_never_laid(job, fleet, loads[..loads.size - 1])
    last = loads[loads.size - 1]
    gives_one_answer(job.cooling, job.haul_time, loads[0].temperature, last.temperature)
  }
}

// If the first load is laid, so is every load that isn't ordered again.
proof fn hot_mix_is_laid(job: Job, fleet: Int, loads: [Load]) {
  require fleet >= 1, is_dispatched(job, fleet, loads), loads.size > 0, not loads[0].is_rejected

  claim every load in loads { load.is_rejected == spoils(load) }
  claim loads.sum(load => load.laid).units
    == min(settled(loads) * job.capacity.units, job.total.units)
  claim every i in 0..loads.size {
    if i < loads.size - 1 or is_more_wanted(job, loads) { is_full_or_rejected(job, loads[i]) }
  }

  claim is_judged_fairly(job, loads[0])
    and loads[0].turn - loads[0].leaves_plant == job.haul_time + job.hold()

  if loads.size > 1 {
    earlier = loads[..loads.size - 1]
    hot_mix_is_laid(job, fleet, earlier)
    last = loads[loads.size - 1]
    if last.turn == last.arrives {
      never_warms(
        job.cooling,
        job.haul_time,
        job.haul_time + job.hold(),
        last.temperature,
        loads[0].temperature,
      )
    }
  }
}

proof fn tons_are_placed(job: Job, fleet: Int, loads: [Load]) {
  require fleet >= 1, is_whole_run(job, fleet, loads)

  claim lays_all_or_nothing(job, loads), leaves_only_the_last_load(job, loads)

  if loads[0].is_rejected {
    cold_mix_is_never_laid(job, fleet, loads)
  } else {
    hot_mix_is_laid(job, fleet, loads)
  }
}
