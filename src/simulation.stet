// Simulates one fleet on one job.
//
// The dispatch rule: the plant fills one truck at a time, first come first served, as soon as it
// can, until the mix that's laid or on its way covers the job. A load that spoils in the paver's
// queue is ordered again at the moment that it's rejected.
//
// Every truck takes the same time on the road, so none overtakes another. That lets each load be
// worked out from the ones before it, with no queue of events.
import ./job { Fleet, Job, laying_time }
import ./units { Degrees, Ticks, Tons }

// One truck's round trip.
pub data Load {
  truck: Int,  // Trucks are numbered from 1.
  starts_loading: Ticks,
  leaves_plant: Ticks,
  arrives: Ticks,
  turn: Ticks,  // When it's first in the queue, and the paver is free.
  leaves_paver: Ticks,
  returns: Ticks,
  temperature: Degrees?,  // At its turn. It's none if the cooling table doesn't go that far.
  is_rejected: Bool,
  laid: Tons,
}

pub fn Load.wait(self) -> Ticks { @turn - @arrives }

pub data Run {
  loads: List<Load>,
  // Whether the plant ever waited for a truck. If it didn't, more trucks would change nothing.
  is_short_of_trucks: Bool,
}

pub fn is_hot_enough(job: Job, temperature: Degrees?) -> Bool {
  temperature is some(degrees) and degrees >= job.laying_temperature
}

pub fn simulate(job: Job, fleet: Fleet) -> Run {
  needed = job.loads_needed()
  var loads = List<Load>(), reorder_times = List<Ticks>()
  var plant_free = 0, paver_free = 0, unlaid = job.total, is_short_of_trucks = false
  while loads.size < needed + reorder_times.size {
    number = loads.size
    ordered = if number < needed { 0 } else { reorder_times[number - needed] }
    plant_ready = max(plant_free, ordered)
    truck_ready = if number < fleet { 0 } else { loads[number - fleet].returns }
    if truck_ready > plant_ready { is_short_of_trucks = true }

    load = deliver(job, number % fleet + 1, max(plant_ready, truck_ready), paver_free, unlaid)

    // A load that's too cold without having waited isn't replaced, as the next would be no warmer.
    if load.is_rejected and load.wait() > 0 { reorder_times.push(load.turn) }
    plant_free = load.leaves_plant
    paver_free = load.leaves_paver
    unlaid -= load.laid
    loads.push(load)
  }

  Run { loads, is_short_of_trucks }
}

// Follows one truck from the plant to the paver and back.
fn deliver(job: Job, truck: Int, starts_loading: Ticks, paver_free: Ticks, unlaid: Tons) -> Load {
  leaves_plant = starts_loading + job.loading_time
  arrives = leaves_plant + job.haul_time
  turn = max(arrives, paver_free)
  temperature = job.cooling.temperature_at(turn - leaves_plant)
  is_rejected = not is_hot_enough(job, temperature)
  laid: Tons = if is_rejected { 0 } else { min(job.capacity, unlaid) }
  leaves_paver = turn + laying_time(laid)
  Load {
    truck,
    starts_loading,
    leaves_plant,
    arrives,
    turn,
    leaves_paver,
    returns: leaves_paver + job.return_time,
    temperature,
    is_rejected,
    laid,
  }
}
