// A slow, plain version of the simulation, which shares no code with the real one. It moves trucks
// from place to place, and a clock from each moment at which one is due to the next. Its minutes
// and degrees are exact fractions.
import ./fraction { Fraction, exact }
import ./plan { Plan }
import ./units { Tons }

// What happened to a load.
pub data Delivery {
  truck: Int,
  loaded_at: Fraction,
  arrives: Fraction,
  turn: Fraction,
  leaves: Fraction,
  degrees: Fraction?,
  is_rejected: Bool,
  laid: Tons,
}

pub data Story {
  deliveries: List<Delivery> = [],
  loaded: Tons = 0,
  laid: Tons = 0,
  rejected: Tons = 0,
  left_over: Tons = 0,
  stops: Int = 0,
  stopped_minutes: Fraction = Fraction(0),
  shortest_wait: Fraction = Fraction(0),
  longest_wait: Fraction = Fraction(0),
  start: Fraction? = none,
  finish: Fraction? = none,
  works: Bool = false,
}

// `due` is when the truck's present stage ends. In the queue, it's when the truck arrived.
type Truck {
  number: Int,
  tons: Tons = 0,
  due: Fraction = Fraction(0),
  loaded_at: Fraction = Fraction(0),
}

type Site {
  plan: Plan,
  now: Fraction = Fraction(0),
  yard: List<Truck>,
  bay: List<Truck> = [],
  road_out: List<Truck> = [],
  queue: List<Truck> = [],
  paver: List<Truck> = [],
  road_back: List<Truck> = [],
  given_up_tons: Tons = 0,
  may_load_at: Fraction = Fraction(0),
  held_until: Fraction = Fraction(0),
  story: Story = Story {},
}

pub fn minutes_to_lay(plan: Plan, tons: Tons) -> Fraction {
  exact(tons).over(exact(plan.tons_per_hour)).times(Fraction(60))
}

pub fn degrees_after(plan: Plan, age: Fraction) -> Fraction? {
  at = try plan.cooling.find_last_where(row => not age.is_below(exact(row.minutes)))
  row = plan.cooling[at]
  if age == exact(row.minutes) { return exact(row.degrees) }

  next = try plan.cooling.get(at + 1)
  slope = exact(row.degrees - next.degrees).over(exact(next.minutes - row.minutes))
  exact(row.degrees).minus(slope.times(age.minus(exact(row.minutes))))
}

pub fn is_hot_after_waiting(plan: Plan, wait: Fraction) -> Bool {
  degrees = degrees_after(plan, exact(plan.haul).plus(wait)) else return false
  not degrees.is_below(exact(plan.laying_temperature))
}

// The hold that the paver would like.
pub fn wanted_hold(plan: Plan) -> Fraction {
  var wanted = exact(plan.cushion)
  if not plan.is_paced { return wanted }

  laying = minutes_to_lay(plan, plan.capacity)
  var after_this_load = plan.total - plan.capacity
  while after_this_load > 0 and laying.is_below(exact(plan.loading)) {
    wanted = wanted.plus(exact(plan.loading)).minus(laying)
    after_this_load -= plan.capacity
  }

  wanted
}

pub fn hold(plan: Plan) -> Fraction {
  if is_hot_after_waiting(plan, wanted_hold(plan)) { wanted_hold(plan) } else { Fraction(0) }
}

fn Site.is_due(self, place: [Truck]) -> Bool { place.first()?.due == @now }

fn Site.is_mix_wanted(self) -> Bool {
  on_its_way = (@bay + @road_out + @queue + @paver).sum(truck => truck.tons)
  @story.laid + on_its_way + @given_up_tons < @plan.total
}

// Moves one truck, and returns false if none can move at this moment.
fn Site.move_a_truck(edit self) -> Bool {
  if @is_due(@bay) {
    @road_out.push(Truck { ..@bay.remove(0), due: @now.plus(exact(@plan.haul)), loaded_at: @now })
  } else if @is_due(@road_out) {
    if @queue.is_empty() and @story.deliveries.is_empty() { @held_until = @now.plus(hold(@plan)) }
    @queue.push(@road_out.remove(0))
  } else if @is_due(@paver) {
    truck = @paver.remove(0)
    laid = min(truck.tons, @plan.total - @story.laid)
    @story.laid += laid
    @story.left_over += truck.tons - laid
    @story.finish = @now
    @send_back(truck)
  } else if @paver.is_empty() and not @queue.is_empty() and not @now.is_below(@held_until) {
    @take_turn(@queue.remove(0))
  } else if @is_due(@road_back) {
    @yard.push(@road_back.remove(0))
  } else if @bay.is_empty()
      and not @yard.is_empty()
      and @is_mix_wanted()
      and not @now.is_below(@may_load_at) {
    due = @now.plus(exact(@plan.loading))
    @bay.push(Truck { number: @yard.remove(0).number, tons: @plan.capacity, due })
    @story.loaded += @plan.capacity
    if @plan.is_paced {
      @may_load_at = @now.plus(minutes_to_lay(@plan, @plan.capacity))
    }
  } else {
    return false
  }

  true
}

fn Site.send_back(edit self, truck: Truck) {
  @road_back.push(Truck { number: truck.number, due: @now.plus(exact(@plan.back)) })
}

fn Site.take_turn(edit self, truck: Truck) {
  wait = @now.minus(truck.due)
  if @story.longest_wait.is_below(wait) { @story.longest_wait = wait }
  if @story.deliveries.is_empty() or wait.is_below(@story.shortest_wait) {
    @story.shortest_wait = wait
  }

  degrees = degrees_after(@plan, @now.minus(truck.loaded_at))
  is_rejected = degrees.map(known => known.is_below(exact(@plan.laying_temperature))) else true
  laid: Tons = if is_rejected { 0 } else { min(truck.tons, @plan.total - @story.laid) }
  leaves = @now.plus(minutes_to_lay(@plan, laid))
  @story.deliveries.push(Delivery {
    truck: truck.number,
    loaded_at: truck.loaded_at,
    arrives: truck.due,
    turn: @now,
    leaves,
    degrees,
    is_rejected,
    laid,
  })

  if not is_rejected {
    @story.start = @story.start else @now
    @paver.push(Truck { ..truck, due: leaves })
    return
  }

  @story.rejected += truck.tons
  if truck.due == @now { @given_up_tons += truck.tons }
  @send_back(truck)
}

// Returns none if no truck is busy, and neither the pace nor the hold is being waited for.
fn Site.next_moment(self) -> Fraction? {
  waits = [@may_load_at, @held_until].filter(end => @now.is_below(end))
  var soonest: Fraction? = none
  for due in waits + (@bay + @road_out + @paver + @road_back).map(truck => truck.due) {
    if due.is_below(soonest else due) or soonest is none { soonest = due }
  }

  soonest
}

pub fn play(plan: Plan, fleet: Int) -> Story {
  var site = Site { plan, yard: List.filled_by(fleet, i => Truck { number: i + 1 }) }
  var was_laying = false
  loop {
    while site.move_a_truck() {}
    next = site.next_moment() else break

    is_laying = not site.paver.is_empty()
    if not is_laying and 0 < site.story.laid < plan.total {
      site.story.stopped_minutes = site.story.stopped_minutes.plus(next.minus(site.now))
      if was_laying { site.story.stops += 1 }
    }

    was_laying = is_laying
    site.now = next
  }

  is_cushioned = not site.story.shortest_wait.is_below(exact(plan.cushion))
  Story {
    ..site.story,
    works: site.story.laid == plan.total and site.story.stops == 0 and is_cushioned,
  }
}

// The length of some of the real simulation's ticks, to compare with the model's minutes.
pub fn in_minutes(plan: Plan, ticks: Int) -> Fraction {
  Fraction(ticks, 100 * plan.tons_per_hour.units)
}
