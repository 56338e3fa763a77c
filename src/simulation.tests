import ./audit { Audit }
import ./samples { token_of }
import ./setups { Storm, calm, still }

test "no two dispatchers or seeds make the same random choices" {
  var placements = Set<List<dispatcher.Action>>(), trips = Set<List<network.Trip>>()
  for seed in 1..=2 {
    var world = Simulation(Scenario { ..calm, seed }, :random)
    trips.add(List.filled_by(9, _ => world.network.carry(:to_worker(0, :inquire(0, 0)))))
    for edit node in world.dispatchers {
      actions = List.filled_by(9, id => node.handle(0s, :arrive(samples.job(id))))
      placements.add(actions.flat_map(part => part))
    }
  }

  expect placements.size == 2 * 6 and trips.size == 2
}

// What reaches a node

test "a dispatcher that's down takes in no tokens, and lends none" {
  var world = Simulation(still, :trading)
  world.run_until(1s)
  world.apply(1s, :crash(:dispatcher(0)))
  tokens = copy world.dispatchers[0].shelf.tokens
  expect not tokens.is_empty()

  sent = world.network_tally.messages
  (body, lost) = each(
    (protocol.ToDispatcher.volunteer(token_of(1, serial: 9)), 1),
    (:lend([token_of(1, serial: 9), token_of(2, serial: 9)]), 2),
    (:borrow(1, 99), 0),
  )
  world.apply(1s, :delivery(:to_dispatcher(0, body)))
  expect world.dispatchers[0].shelf.tokens == tokens
  expect world.network_tally.messages == sent and world.network_tally.tokens_lost == lost
}

test "both copies of a duplicated token arrive, so the second can be spent in vain" {
  var world = Simulation(Scenario { ..still, workers: 1, token_duplicates: 100 }, :tokens)
  world.run_until(1us)
  (first_at, first) = world.next_event(1s) else panic("the token wasn't sent")
  :delivery(:to_dispatcher(dispatcher, :volunteer(_))) = first else panic("expected a token")
  world.apply(first_at, first)
  world.apply(first_at, :arrival(Job { ..samples.job(0), dispatcher, arrival: first_at }))
  world.run_until(10ms)
  world.apply(10ms, :arrival(Job { ..samples.job(1), dispatcher, arrival: 10ms }))
  world.run_until(20ms)
  expect world.network_tally.tokens_issued == 1
    and world.tally.claims == 1
    and world.tally.refusals == 1
}

test "once a storm's traffic stops, every job ends up finished or in doubt" (storm: Storm) {
  setup = storm.scenario()
  var world = Simulation(setup, storm.policy), audit = Audit {}
  while world.next_event(30s) is some((at, event)) {
    if at < setup.duration or event is not :arrival(_) { audit.apply(edit world, at, event) }
  }

  jobs = ledger.total(world.dispatchers.map(node => node.ledger.counts()))
  expect jobs.finished + jobs.in_doubt == audit.accepted.size

  // A job that didn't finish is never counted as finished.
  for id in audit.accepted.difference(audit.finished) {
    expect world.dispatchers.count(node => node.ledger.open.get(id) == :in_doubt) == 1
  }

  if storm.job_loss + storm.worker_restarts + storm.dispatcher_restarts == 0 {
    expect jobs.in_doubt == 0
  }
}

// That nothing piles up

test "in a quiet cluster, the dispatchers hold about one token for each node" {
  setup = Scenario { ..calm, workers: 100, dispatchers: 50, load: 10 }
  var world = Simulation(setup, each(:tokens, :trading))
  world.run_until(3s)
  shelved = world.dispatchers.sum(node => node.shelf.tokens.size)
  expect shelved < 2 * (100 + 50)
}

test "a long lease doesn't fill the agenda with a timer for each job" {
  var world = Simulation(Scenario { ..calm, load: 50, lease: 1h }, :tokens)
  world.run_until(10s)
  expect world.agenda.items().size < 10 * 60
}

test "nor does each restart of a dispatcher add a timer for each job in doubt" {
  setup = Scenario { ..calm, dispatchers: 1, dispatcher_restarts: 60, downtime: 50ms }
  var world = Simulation(setup, :random)
  world.run_until(10s)
  expect world.agenda.items().size < 10 * 60 + 2 * world.dispatchers[0].ledger.open.size
}

// An event that's due soon can't pile up, since it's soon gone. One that's far off can.
test "in any storm, nothing but outages is planned twice for the far future" (storm: Storm) {
  setup = Scenario { ..storm.scenario(), duration: 10s }
  soon = setup.dispatcher_config(storm.policy).follow_up.first_inquiry
  var world = Simulation(setup, storm.policy)
  for second in 1..=10 {
    world.run_until(1s * second)
    var agenda = copy world.agenda, far_off = Set<Event>()
    while agenda.pop_before(24h) is some((at, event)) {
      if at <= world.now + soon or event is :crash(_) | :recovery(_) { continue }
      expect not far_off.has(event)
      far_off.add(event)
    }
  }
}
