// Checks that the realistic jobs reach the kinds of run that the other tests rely on them for.
import ./fraction { Fraction, exact }
import ./model
import ./plan { Plan }
import ./sample_jobs { realistic_jobs }

fn has_a_load(story: model.Story, is_wanted: fn(model.Delivery) -> Bool) -> Bool {
  story.deliveries.any(is_wanted)
}

test "the realistic jobs cover every kind of run" {
  var runs = List<(Plan, model.Story)>()
  for plan in realistic_jobs() {
    for fleet in 1..=plan.max_trucks { runs.push((plan, model.play(plan, fleet))) }
  }

  hundredth = Fraction(1, 100)
  counts = [
    runs.count(((_, story)) => story.works and story.left_over > 0),
    runs.count(((_, story)) => story.works and story.rejected > 0),
    runs.count(((_, story)) => story.stops > 1 and story.rejected > 0),
    runs.count(((_, story)) => story.laid == 0),
    runs.count(((plan, story)) => story.works and plan.cushion > 0),
    runs.count(((plan, story)) => story.shortest_wait.hundredths_below() == plan.cushion.units - 1),
    runs.count(((plan, story)) => story.works and model.hold(plan).top > 0),
    runs.count(((plan, story)) => story.stops > 0 and model.hold(plan).top > 0),
    runs.count(((_, story)) => story.stops > 0 and story.stopped_minutes.is_below(hundredth)),
    runs.count(((plan, _)) => model.minutes_to_lay(plan, plan.capacity).bottom % 3 == 0),
    runs.count(((_, story)) => story.laid > 0 and has_a_load(story, load => load.degrees is none)),
    runs.count(
      ((plan, story)) => plan.cooling.size > 3 and has_a_load(story, load => {
        not load.is_rejected
          and exact(plan.cooling[2].minutes).is_below(load.turn.minus(load.loaded_at))
      })
    ),
    runs.count(((plan, story)) => has_a_load(story, load => {
      load.degrees == exact(plan.laying_temperature)
    })),
    runs.count(((plan, story)) => has_a_load(story, load => {
      load.degrees.map(degrees => degrees.hundredths_below()) == plan.laying_temperature.units - 1
    })),
  ]
  expect counts.all(count => count >= 3)
}
