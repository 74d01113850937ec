// Holds the simulation, the tally, the search and the obstacles against the model, on each family
// of jobs. What it means for one of them to agree is in its own tests.
import ./obstacles
import ./plan { Plan }
import ./sample_jobs { SmallFleet, SmallJob, busy_jobs, draw_plans, realistic_jobs }
import ./search
import ./simulation
import ./tally

fn expect_agreement(plan: Plan, fleets: [Int]) {
  for fleet in fleets {
    simulation.expect_same_as_model(plan, fleet)
    tally.expect_same_as_model(plan, fleet)
  }

  search.expect_same_as_model(plan)
  obstacles.expect_true_obstacles(plan)
}

fn every_fleet(plan: Plan) -> List<Int> { List.filled_by(plan.max_trucks, i => i + 1) }

test "any small job agrees with the model" (job: SmallJob, fleet: SmallFleet) {
  expect_agreement(job.plan(), [fleet])
}

test "busy jobs agree with the model" {
  for plan in busy_jobs() {
    expect_agreement(plan, every_fleet(plan))
    obstacles.expect_true_obstacles(Plan { ..plan, max_trucks: 3 })  // That's often too few.
  }
}

test "any realistic job agrees with the model" (seed: u64, fleet: SmallFleet) {
  for plan in draw_plans(seed) { expect_agreement(plan, [fleet]) }
}

test "realistic jobs agree with the model" {
  for plan in realistic_jobs() { expect_agreement(plan, every_fleet(plan)) }
}
