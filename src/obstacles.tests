import ./model
import ./plan { Plan }
import ./sample_jobs { Sample, realistic_jobs }

expect find(Sample { hot_minutes: 9 }.job()) == [:arrives_cold(140)]
expect find(Sample { table_minutes: 9 }.job()) == [:table_ends_on_the_road]

expect find(Sample { table_minutes: 9, hot_minutes: 8 }.job())
  == [:arrives_cold(141), :table_ends_on_the_road]

expect find(Sample { loading: 11 }.job()) == [:slow_plant]
expect find(Sample { max_trucks: 2 }.job()) == [:too_few_trucks(3)]
expect find(Sample { hot_minutes: 10 }.job()) == [:spoils_in_queue(3)]

test "every obstacle is listed, and not just the first" {
  expect find(Sample { hot_minutes: 9, loading: 11, max_trucks: 2 }.job())
    == [:arrives_cold(140), :slow_plant, :too_few_trucks(4)]
}

fn works(plan: Plan, fleet: Int) -> Bool { model.play(plan, fleet).works }

// Holds what each obstacle tells the planner against what happens in the model.
pub fn expect_true_obstacles(plan: Plan) {
  for fleet in 1..=plan.max_trucks {
    if works(plan, fleet) { return }
  }

  // Cooling is taken away to see what else is wrong, which mustn't bring back a dropped hold. With
  // no hold, pacing makes no difference to when mix that doesn't cool is laid.
  is_held = model.hold(plan).top > 0
  unheld = Plan { ..plan, is_paced: false, cushion: 0 }
  never_cools = if is_held { plan.without_cooling() } else { unheld.without_cooling() }
  expect not find(plan.job()).is_empty()
  for obstacle in find(plan.job()) {
    match obstacle {
      :cannot_wait => {
        expect model.play(plan, 1).laid > 0 and not works(plan, plan.total.to_int(:up))
        expect works(plan.without_cooling(), plan.total.to_int(:up))
      }
      :arrives_cold(_) | :table_ends_on_the_road => expect model.play(plan, 1).laid == 0
      :slow_plant => expect not works(never_cools, plan.total.to_int(:up))
      :too_few_trucks(fewest) => {
        expect fewest > plan.max_trucks
        expect not works(never_cools, fewest - 1) and not works(plan, fewest - 1)

        // The last truck that's asked for shortens the stops, and one more wouldn't. With a
        // cushion, it may only be needed to make that up.
        stopped = model.play(never_cools, fewest).stopped_minutes
        if is_held { expect works(plan, fewest) }
        if never_cools.cushion == 0 {
          expect stopped.is_below(model.play(never_cools, fewest - 1).stopped_minutes)
        }

        expect stopped == model.play(never_cools, fewest + 1).stopped_minutes
      }
      :spoils_in_queue(fewest) => {
        expect works(never_cools, fewest) and not works(never_cools, fewest - 1)
        for fleet in fewest..=plan.max_trucks { expect model.play(plan, fleet).rejected > 0 }
      }
      :also_spoils(fewest, trial) => {
        story = model.play(plan, fewest)
        expect works(never_cools, fewest) and story.stops > 0 and story.rejected == trial.rejected
      }
    }
  }
}

test "the realistic jobs meet every obstacle" {
  var met = List<Obstacle>()
  for plan in realistic_jobs() {
    job = plan.job()
    if search.search(job, :until_one_works).smallest is none { met.append(find(job)) }
  }

  expect met.any(obstacle => obstacle is :arrives_cold(_))
  expect met.has(:table_ends_on_the_road) and met.has(:slow_plant) and met.has(:cannot_wait)
  expect met.any(obstacle => obstacle is :too_few_trucks(_))
  expect met.any(obstacle => obstacle is :spoils_in_queue(_))
  expect met.any(obstacle => obstacle is :also_spoils(_, _))
}

test "spoilage is named whether or not the limit is high enough to supply the paver" {
  expect find(Sample { hot_minutes: 10, max_trucks: 2 }.job())
    is [:too_few_trucks(3), :also_spoils(3, Tally { rejected: 140, .. })]
  expect find(Sample { hot_minutes: 10, max_trucks: 3 }.job()) == [:spoils_in_queue(3)]
}
