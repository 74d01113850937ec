// The proof that a paced job spoils no mix. Loads arrive no faster than they're laid, so none waits
// longer than the first, and the first is only held if it can stand that.
part of simulation

proof fn waits_never_grow(job: Job, fleet: Int, loads: [Load]) {
  require fleet >= 1, job.dispatch is :paced, is_dispatched(job, fleet, loads)

  claim every load in loads { load.turn - load.arrives <= job.hold() }
  claim every load in loads { keeps_time(job, load) and is_judged_fairly(job, load) }

  if loads.size > 0 { waits_never_grow(job, fleet, loads[..loads.size - 1]) }
}

pub proof fn shorter_wait_is_safe(job: Job, load: Load) {
  require keeps_time(job, load), is_judged_fairly(job, load), load.turn - load.arrives <= job.hold()

  claim job.can_wait(0) == not load.is_rejected
  claim not spoils(load)

  spec age = load.turn - load.leaves_plant
  spec held_age = job.haul_time + job.hold()
  never_warms(job.cooling, age, held_age, load.temperature, job.cooling.temperature_at(held_age))
  never_warms(
    job.cooling,
    job.haul_time,
    age,
    job.cooling.temperature_at(job.haul_time),
    load.temperature,
  )
}

pub proof fn pacing_spoils_nothing(job: Job, fleet: Int, loads: [Load]) {
  require fleet >= 1, is_whole_run(job, fleet, loads)

  claim if job.dispatch is :paced and job.can_wait(0) {
    every load in loads { not load.is_rejected }
  }

  if job.dispatch is :paced and job.can_wait(0) {
    waits_never_grow(job, fleet, loads)
    prove every load in loads { not load.is_rejected } by { shorter_wait_is_safe(job, load) }
  }
}
