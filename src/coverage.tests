// Checks that the realistic jobs reach the kinds of run that the other tests rely on them for.
import ./fraction { Fraction, exact }
import ./model { Story }
import ./plan { Plan }
import ./sample_jobs { realistic_jobs }

type Kind =
  | works_with_mix_left_over
  | works_though_loads_are_rejected
  | stops_repeatedly_with_rejections
  | never_starts
  | works_with_a_cushion
  | just_misses_the_cushion
  | works_with_a_hold
  | stops_despite_a_hold
  | stops_for_under_a_hundredth
  | lays_a_load_in_thirds_of_a_minute
  | outlasts_the_table_in_the_queue
  | lays_a_load_past_the_tables_third_row
  | has_a_load_just_hot_enough
  | has_a_load_just_too_cold

fn Kind.fits(self, plan: Plan, story: Story) -> Bool {
  loads = story.deliveries
  match self {
    :works_with_mix_left_over => story.works and story.left_over > 0
    :works_though_loads_are_rejected => story.works and story.rejected > 0
    :stops_repeatedly_with_rejections => story.stops > 1 and story.rejected > 0
    :never_starts => story.laid == 0
    :works_with_a_cushion => story.works and plan.cushion > 0
    :just_misses_the_cushion => story.shortest_wait.hundredths_below() == plan.cushion.units - 1
    :works_with_a_hold => story.works and model.hold(plan).top > 0
    :stops_despite_a_hold => story.stops > 0 and model.hold(plan).top > 0
    :stops_for_under_a_hundredth =>
      story.stops > 0 and story.stopped_minutes.is_below(Fraction(1, 100))
    :lays_a_load_in_thirds_of_a_minute => model.minutes_to_lay(plan, plan.capacity).bottom % 3 == 0
    :outlasts_the_table_in_the_queue => story.laid > 0 and loads.any(load => load.degrees is none)
    :lays_a_load_past_the_tables_third_row => plan.cooling.size > 3 and loads.any(load => {
      age = load.turn.minus(load.loaded_at)
      not load.is_rejected and exact(plan.cooling[2].minutes).is_below(age)
    })
    :has_a_load_just_hot_enough => loads.any(load => load.degrees == exact(plan.laying_temperature))
    :has_a_load_just_too_cold => loads.any(load => {
      load.degrees.map(degrees => degrees.hundredths_below()) == plan.laying_temperature.units - 1
    })
  }
}

test "the realistic jobs cover every kind of run" {
  var runs = List<(Plan, Story)>()
  for plan in realistic_jobs() {
    for fleet in 1..=plan.max_trucks { runs.push((plan, model.play(plan, fleet))) }
  }

  too_rare = Kind.all.filter(kind => runs.count(((plan, story)) => kind.fits(plan, story)) < 3)
  expect too_rare == []
}
