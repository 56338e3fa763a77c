// One policy's run of a scenario, from its start to the figures that are reported.
import ./drain
import ./journal { Journal }
import ./ledger { Counts }
import ./meter { Idleness, Waits }
import ./replay { Replay }
import ./scenario { Policy, Scenario }
import ./simulation { Simulation }
import ./tally { NetworkTally, Tally }

pub data Outcome {
  policy: Policy,
  jobs: Counts,
  lost_jobs: Int,
  waits: Waits?,
  idleness: Idleness,
  tally: Tally,
  network_tally: NetworkTally,
  journal: Journal? = none,
}

// With a replay, its jobs and crashes take the place of those that the scenario would draw.
pub fn run(setup: Scenario, policy: Policy, day: Replay? = none) -> Outcome {
  claim if succeeds { result.jobs.add_up() }
  claim if fails { setup.drain }
  claim if succeeds and setup.drain { result.jobs.waiting == 0 and result.jobs.running == 0 }

  var world = Simulation(setup, policy, day)
  if setup.drain { drain.lead_up(edit world, setup, day) } else { world.run_until(setup.duration) }

  // These leave out the drain, whose length differs from one policy to the next.
  idleness = world.measure_idleness(setup.duration)
  network_tally = world.network_tally

  if setup.drain { drain.settle(edit world, setup, policy) }
  Outcome {
    policy,
    jobs: world.counts(),
    lost_jobs: world.meter.lost_jobs,
    waits: world.meter.waits(),
    idleness,
    tally: world.tally,
    network_tally,
    journal: world.close_journal(),
  }
}
