import ./audit { Audit }
import ./days { Entry, day_of, is_down, padded_replay_of, replay_of, tick }
import ./journal { Fate }
import ./outcomes { mean_wait, records_of }
import ./samples { token_of }
import ./setups { Storm, calm, still }
import ./trial { run }

test "with no jobs, each worker issues one token for each lease" {
  // The workers whose first lease is short enough begin one more.
  (lease, leases_begun, early_workers) = each((1s, 10, 59), (3s, 4, 19), (1m, 1, 9))
  outcome = run(Scenario { ..calm, load: 0, lease }, :tokens)
  expect outcome.network_tally.tokens_issued == 60 * leases_begun + early_workers
}

test "no two dispatchers or seeds make the same random choices" {
  var placements = Set<List<dispatcher.Action>>(), fates = Set<List<network.Fate>>()
  for seed in 1..=2 {
    var world = Simulation(Scenario { ..calm, seed }, :random)
    fates.add(List.filled_by(9, _ => world.network.carry(:to_worker(0, :inquire(0, 0)))))
    for edit node in world.dispatchers {
      actions = List.filled_by(9, id => node.handle(0s, :arrive(samples.job(id))))
      placements.add(actions.flat_map(part => part))
    }
  }

  expect placements.size == 2 * 6 and fates.size == 2
}

fn Simulation.crashes(self) -> List<(Duration, Node)> {
  var agenda = copy @agenda, crashes = List<(Duration, Node)>()
  while agenda.pop_before(24h) is some((at, event)) {
    if event is :crash(node) { crashes.push((at, node)) }
  }

  crashes
}

test "the crashes that are asked for are spread over the whole run, and over all the nodes" {
  setup = Scenario { ..still, worker_restarts: 3000, dispatcher_restarts: 1000 }
  crashes = Simulation(setup, :trading).crashes()
  expect crashes.count(crash => crash.1 is :worker(_)) == 3000
  expect crashes.count(crash => crash.1 is :dispatcher(_)) == 1000
  expect Set.of(crashes.map(crash => crash.1)).size == 60 + 6
  expect crashes.all(crash => 0s <= crash.0 < 10s)
  for second in 0..10 {
    expect 340 < crashes.count(crash => crash.0.seconds() == second) < 460
  }
}

test "every policy meets the same crashes" {
  setup = Scenario { ..calm, worker_restarts: 5, dispatcher_restarts: 5 }
  expect Simulation(setup, each(:tokens, :trading)).crashes()
    == Simulation(setup, :random).crashes()
}

test "a crashed node is down for exactly the downtime" {
  (worker_restarts, dispatcher_restarts) = each((1, 0), (0, 1))
  setup = Scenario { ..still, worker_restarts, dispatcher_restarts, downtime: each(1us, 3s) }
  var world = Simulation(setup, :trading)
  [(at, node)] = world.crashes() else panic("expected exactly one crash")
  back = at + setup.downtime
  for (end, is_up) in [(at, true), (at + 1us, false), (back, false), (back + 1us, true)] {
    world.run_until(end)
    expect world.is_up(node) == is_up
  }
}

test "a dispatcher that's down takes in no tokens, and lends none" {
  var world = Simulation(still, :trading)
  world.run_until(1s)
  world.apply(1s, :crash(:dispatcher(0)))
  tokens = copy world.dispatchers[0].shelf.tokens
  expect not tokens.is_empty()

  sent = world.network_tally.messages
  (body, lost) = each(
    (protocol.ToDispatcher.volunteer(token_of(1, serial: 9)), 1),
    (:lend([token_of(1, serial: 9), token_of(2, serial: 9)]), 2),
    (:borrow(1, 99), 0),
  )
  world.apply(1s, :delivery(:to_dispatcher(0, body)))
  expect world.dispatchers[0].shelf.tokens == tokens
  expect world.network_tally.messages == sent and world.network_tally.tokens_lost == lost
}

test "both copies of a duplicated token arrive, so the second can be spent in vain" {
  var world = Simulation(Scenario { ..still, workers: 1, token_duplicates: 100 }, :tokens)
  world.run_until(1us)
  (first_at, first) = world.next_event(1s) else panic("the token wasn't sent")
  :delivery(:to_dispatcher(door, :volunteer(_))) = first else panic("expected a token")
  world.apply(first_at, first)
  world.apply(first_at, :arrival(Job { ..samples.job(0), door, arrival: first_at }))
  world.run_until(10ms)
  world.apply(10ms, :arrival(Job { ..samples.job(1), door, arrival: 10ms }))
  world.run_until(20ms)
  expect world.network_tally.tokens_issued == 1
    and world.tally.claims == 1
    and world.tally.refusals == 1
}

test "in a quiet cluster, the dispatchers hold about one token for each node" {
  setup = Scenario { ..calm, workers: 100, dispatchers: 50, load: 10 }
  var world = Simulation(setup, each(:tokens, :trading))
  world.run_until(3s)
  shelved = world.dispatchers.sum(node => node.shelf.tokens.size)
  expect shelved < 2 * (100 + 50)
}

test "a long lease doesn't fill the agenda with a timer for each job" {
  var world = Simulation(Scenario { ..calm, load: 50, lease: 1h }, :tokens)
  world.run_until(10s)
  expect world.agenda.items().size < 10 * 60
}

test "nor does each restart of a dispatcher add a timer for each job in doubt" {
  setup = Scenario { ..calm, dispatchers: 1, dispatcher_restarts: 60, downtime: 50ms }
  var world = Simulation(setup, :random)
  world.run_until(10s)
  expect world.agenda.items().size < 10 * 60 + 2 * world.dispatchers[0].ledger.open.size
}

test "once a storm's traffic stops, every job ends up finished or in doubt" (storm: Storm) {
  setup = storm.scenario()
  var world = Simulation(setup, storm.policy), audit = Audit {}
  while world.next_event(30s) is some((at, event)) {
    if at < setup.duration or event is not :arrival(_) { audit.apply(edit world, at, event) }
  }

  jobs = ledger.total(world.dispatchers.map(node => node.ledger.counts()))
  expect jobs.finished + jobs.in_doubt == audit.accepted.size

  // A job that didn't finish is never counted as finished.
  for id in audit.accepted.difference(audit.finished) {
    expect world.dispatchers.count(node => node.ledger.open.get(id) == :in_doubt) == 1
  }

  if storm.job_loss + storm.worker_restarts + storm.dispatcher_restarts == 0 {
    expect jobs.in_doubt == 0
  }
}

// An event that's due soon can't pile up, since it's soon gone. One that's far off can.
test "in any storm, nothing but outages is planned twice for the far future" (storm: Storm) {
  setup = Scenario { ..storm.scenario(), duration: 10s }
  soon = setup.dispatcher_config(storm.policy).follow_up.first_inquiry
  var world = Simulation(setup, storm.policy)
  for second in 1..=10 {
    world.run_until(1s * second)
    var agenda = copy world.agenda, far_off = Set<Event>()
    while agenda.pop_before(24h) is some((at, event)) {
      if at <= world.now + soon or event is :crash(_) | :recovery(_) { continue }
      expect not far_off.has(event)
      far_off.add(event)
    }
  }
}

test "a replay lists each job that's in time once, in order" (storm: Storm, entries: List<Entry>) {
  setup = Scenario { ..storm.scenario(), drain: true }
  var expected = List<(Job, Bool)>()
  for now in 0..(setup.duration / tick) {
    for id, entry in entries {
      if entry is :job(at, number, work) and at == now {
        job = Job { id, door: number % setup.dispatchers, arrival: tick * at, work: tick * work }
        expected.push((job, is_down(entries, setup, :dispatcher(job.door), now)))
      }
    }
  }

  records = records_of(setup, storm.policy, day_of(entries, setup))
  expect records.map(record => (record.job, record.fate == :turned_away)) == expected
  expect records.all(record => record.fate is not :waiting | :running)
}

test "a replay's nodes are down just when its lines say" (storm: Storm, entries: List<Entry>) {
  setup = storm.scenario()
  var world = Simulation(setup, storm.policy, day_of(entries, setup))
  nodes = List.filled_by(setup.workers, id => Node.worker(id))
    + List.filled_by(setup.dispatchers, id => Node.dispatcher(id))
  for now in 0..16 {
    for end in [tick * now + 1us, tick * (now + 1)] {
      world.run_until(end)
      for node in nodes {
        expect world.is_up(node) != is_down(entries, setup, node, now)
      }
    }
  }
}

test "where a crash's line stands changes no figure" (storm: Storm, entries: List<Entry>) {
  setup = Scenario { ..storm.scenario(), drain: true }
  moved = entries.filter(entry => entry is :crash(_, _, _, _)).reversed()
    + entries.filter(entry => entry is :job(_, _, _))
  expect run(setup, storm.policy, day_of(moved, setup))
    == run(setup, storm.policy, day_of(entries, setup))
}

const lone = Scenario { ..still, workers: 1, dispatchers: 1, latency: 1us, drain: true }

test "a worker boots only at the end of outages that touch, even if they start at zero" {
  day = padded_replay_of("crash 1s worker 1 1s\ncrash 0s worker 1 1s", lone)
  outcome = run(lone, :tokens, day)
  expect outcome.network_tally.tokens_issued == 1 and outcome.idleness.total == 8
}

test "a worker is down for what happens as it crashes, and up for what happens as it's back" {
  // The job gets to the worker at 1,000,001us, and would finish a second later.
  (crash, fate) = each(
    ("2000001us worker 1 1s", Fate.lost),
    ("2000002us worker 1 1s", :finished),
    ("0s worker 1 1000001us", :finished),
    ("0s worker 1 1000002us", :lost),
  )
  records = records_of(lone, :random, replay_of("job 1s 1 1s\ncrash {crash}", lone))
  expect records.map(record => record.fate) == [fate]
}

test "a burst at a round time finds the tokens of an idle cluster" {
  // That's a whole number of the default 30ms leases.
  setup = Scenario { duration: 301ms, drain: true }
  burst = List.filled_by(36, door => "job 300ms {door + 1} 100ms\n").join("").repeat(5)
  outcome = run(setup, :tokens, replay_of(burst, setup))
  expect outcome.tally.blind_placements < 5 and mean_wait(outcome) < 2ms
}

type Crowd = Int where 1 <= it <= 30
type Micros = Int where 0 <= it <= 999

test "workers that start together never leave more than their share of tokens on the way" (
  workers: Crowd,
  latency: Crowd,
  spare_lease: Micros,
  restart: Micros?,
) {
  lease = 1us * (5 * latency + spare_lease)
  setup = Scenario { ..still, workers, latency: 1us * latency, lease }
  start = restart.map(at => 1us * (at + 1)) else 0s
  crashes = List.filled_by(workers, id => "crash {start - 1us} worker {id + 1} 1us\n").join("")
  day = padded_replay_of(if restart is none { "" } else { crashes }, setup)
  var world = Simulation(setup, :tokens, day)

  trip = network.longest_delay(setup.latency) + 1us
  world.run_until(start + trip)
  while world.next_event(start + lease * 3) is some((at, event)) {
    world.apply(at, event)
    tokens = world.dispatchers.flat_map(node => node.shelf.tokens.values())
    on_offer = Set.of(tokens.filter(token => token.expires > at).map(token => token.worker))
    expect workers - on_offer.size <= trip * workers / lease + 1
    expect tokens.all(token => token.expires <= at + lease)
  }
}
