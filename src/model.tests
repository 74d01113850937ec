// A slow, plain version of the simulation, which shares no code with the real one. It moves a
// clock one step at a time, and trucks from place to place. In a step, the paver lays one ton.
import ./sample_jobs { Sample }

type Total = Int where 1 <= it <= 70
type Capacity = Int where 1 <= it <= 9
type Rate = Int where 1 <= it <= 3
type Short = Int where 0 <= it <= 3
type Long = Int where 0 <= it <= 9
type Spare = Int where -1 <= it <= 12
pub type SmallFleet = Int where 1 <= it <= 12

pub data SmallJob {
  total: Total,
  capacity: Capacity,
  tons_per_minute: Rate,
  loading: Short,
  haul: Long,
  back: Long,
  hot_after_haul: Spare,
  table_after_haul: Spare,
  max_trucks: SmallFleet,
}

pub fn SmallJob.sample(self) -> Sample {
  Sample {
    total: @total,
    capacity: @capacity,
    tons_per_hour: 60 * @tons_per_minute,
    loading: @loading,
    haul: @haul,
    back: @back,
    max_trucks: @max_trucks,
    hot_minutes: @haul + @hot_after_haul,
    table_minutes: max(@haul + @table_after_haul, 1),
  }
}

// What happened to a load, with its times in steps.
pub data Delivery { truck: Int, loaded_at: Int, turn: Int, is_rejected: Bool }

pub data Story {
  deliveries: List<Delivery> = [],
  loaded: Int = 0,
  laid: Int = 0,
  rejected: Int = 0,
  left_over: Int = 0,
  stops: Int = 0,
  stopped_steps: Int = 0,
  finish: Int? = none,
}

// `since` is when the truck's present stage began.
type Truck { number: Int, tons: Int = 0, since: Int = 0, loaded_at: Int = 0 }

type Site {
  sample: Sample,
  now: Int = 0,
  yard: List<Truck>,
  bay: List<Truck> = [],
  road_out: List<Truck> = [],
  queue: List<Truck> = [],
  paver: List<Truck> = [],
  road_back: List<Truck> = [],
  given_up_tons: Int = 0,
  story: Story = Story {},
}

fn Site.steps(self, minutes: Int) -> Int { minutes * @sample.tons_per_hour / 60 }

fn Site.is_due(self, place: [Truck], minutes: Int) -> Bool {
  place.first() is some(truck) and @now - truck.since == @steps(minutes)
}

fn Site.is_mix_wanted(self) -> Bool {
  on_its_way = (@bay + @road_out + @queue + @paver).sum(truck => truck.tons)
  @story.laid + on_its_way + @given_up_tons < @sample.total
}

// Moves one truck, and returns false if none can move at this moment.
fn Site.move_a_truck(edit self) -> Bool {
  if @is_due(@bay, @sample.loading) {
    @road_out.push(Truck { ..@bay.remove(0), since: @now, loaded_at: @now })
  } else if @is_due(@road_out, @sample.haul) {
    @queue.push(Truck { ..@road_out.remove(0), since: @now })
  } else if @paver.first() is some(truck) and (truck.tons == 0 or @story.laid == @sample.total) {
    @story.left_over += truck.tons
    @road_back.push(Truck { number: @paver.remove(0).number, since: @now })
  } else if @paver.is_empty() and not @queue.is_empty() {
    @take_turn(@queue.remove(0))
  } else if @is_due(@road_back, @sample.back) {
    @yard.push(@road_back.remove(0))
  } else if @bay.is_empty() and not @yard.is_empty() and @is_mix_wanted() {
    @bay.push(Truck { number: @yard.remove(0).number, tons: @sample.capacity, since: @now })
    @story.loaded += @sample.capacity
  } else {
    return false
  }

  true
}

fn Site.take_turn(edit self, truck: Truck) {
  age = @now - truck.loaded_at
  is_rejected = age > @steps(@sample.hot_minutes) or age > @steps(@sample.table_minutes)
  @story.deliveries.push(Delivery {
    truck: truck.number,
    loaded_at: truck.loaded_at,
    turn: @now,
    is_rejected,
  })

  if not is_rejected {
    @paver.push(truck)
    return
  }

  @story.rejected += truck.tons
  if truck.since == @now { @given_up_tons += truck.tons }
  @road_back.push(Truck { number: truck.number, since: @now })
}

pub fn play(sample: Sample, fleet: Int) -> Story {
  var site = Site { sample, yard: List.filled_by(fleet, i => Truck { number: i + 1 }) }
  var was_laying = false
  loop {
    while site.move_a_truck() {}
    if site.yard.size == fleet { return site.story }

    is_laying = not site.paver.is_empty()
    if is_laying {
      site.paver[0].tons -= 1
      site.story.laid += 1
      site.story.finish = site.now + 1
    } else if 0 < site.story.laid < sample.total {
      site.story.stopped_steps += 1
      if was_laying { site.story.stops += 1 }
    }

    was_laying = is_laying
    site.now += 1
  }
}

// Jobs that are long enough for trucks to come round again, and for queues to spoil loads.
pub fn busy_jobs() -> List<Sample> {
  var samples = List<Sample>()
  for total in [18, 41] {
    for loading in [0, 1, 3, 4] {
      for back in [0, 2, 7] {
        for hot_minutes in [4, 5, 7, 9, 14] {
          samples.push(Sample {
            total,
            capacity: 3,
            tons_per_hour: 60,
            loading,
            haul: 4,
            back,
            max_trucks: 9,
            hot_minutes,
          })
        }
      }
    }
  }

  samples
}
