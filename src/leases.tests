// What leases do to a whole cluster.
import ./days { padded_replay_of, replay_of }
import ./network
import ./outcomes { mean_wait }
import ./scenario { Scenario }
import ./setups { calm, still }
import ./simulation { Simulation }
import ./trial { run }

test "with no jobs, each worker issues one token for each lease" {
  // The workers whose first lease is short enough begin one more.
  (lease, leases_begun, early_workers) = each((1s, 10, 59), (3s, 4, 19), (1m, 1, 9))
  outcome = run(Scenario { ..calm, load: 0, lease }, :tokens)
  expect outcome.network_tally.tokens_issued == 60 * leases_begun + early_workers
}

test "a burst at a round time finds the tokens of an idle cluster" {
  // That's a whole number of the default 30ms leases.
  setup = Scenario { duration: 301ms, drain: true }
  burst = List.filled_by(36, dispatcher => "job 300ms {dispatcher + 1} 100ms\n").join("").repeat(5)
  outcome = run(setup, :tokens, replay_of(burst, setup))
  expect outcome.tally.blind_placements < 5 and mean_wait(outcome) < 2ms
}

type Crowd = Int where 1 <= it <= 30
type Micros = Int where 0 <= it <= 999

test "workers that start together never leave more than their share of tokens on the way" (
  workers: Crowd,
  latency: Crowd,
  spare_lease: Micros,
  restart: Micros?,
) {
  lease = 1us * (5 * latency + spare_lease)
  setup = Scenario { ..still, workers, latency: 1us * latency, lease }
  start = restart.map(at => 1us * (at + 1)) else 0s
  crashes = List.filled_by(workers, id => "crash {start - 1us} worker {id + 1} 1us\n").join("")
  day = padded_replay_of(if restart is none { "" } else { crashes }, setup)
  var world = Simulation(setup, :tokens, day)

  trip = network.longest_delay(setup.latency) + 1us
  world.run_until(start + trip)
  while world.next_event(start + lease * 3) is some((at, event)) {
    world.apply(at, event)
    tokens = world.dispatchers.flat_map(node => node.shelf.tokens.values())
    on_offer = Set.of(tokens.filter(token => token.expires > at).map(token => token.worker))
    expect workers - on_offer.size <= trip * workers / lease + 1
    expect tokens.all(token => token.expires <= at + lease)
  }
}

// src/main.tests shows that the command accepts no shorter ones.
test "no lease that's accepted has a job refused over and over" {
  latency = each(1..=3)
  avoids = each(false, true)
  shortest = latency * if avoids { 6 } else { 5 }
  lease = each(shortest..=(latency * 8))
  setup = Scenario {
    ..calm,
    workers: 2,
    dispatchers: 2,
    duration: 1ms,
    job_time: 200us,
    latency: 1us * latency,
    lease: 1us * lease,
    avoid: if avoids { 1s } else { none },
    drain: true,
  }

  // One worker is kept busy, and the other finishes a job unheard, so dispatcher 1 may avoid it.
  // The last job comes at any point in that worker's lease. A blind pick can spoil all that, so
  // several seeds are tried.
  var went_as_planned = 0
  for phase in 0..lease {
    lines = """
      job 50us 2 3ms
      job 300us 1 50us
      crash 340us dispatcher 1 50us
      job {500 + phase}us 1 1us
      """
    day = replay_of(lines, setup)
    for seed in 1..=4 {
      outcome = run(Scenario { ..setup, seed }, :trading, day)
      expect outcome.tally.refusals < 20
      if outcome.jobs.in_doubt == 1 and outcome.tally.claims == 3 { went_as_planned += 1 }
    }
  }

  expect went_as_planned >= lease
}
