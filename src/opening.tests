import ./days { Entry, day_of, is_down, padded_replay_of, replay_of, tick }
import ./journal { Fate }
import ./outcomes { records_of }
import ./setups { Storm, calm, still }
import ./simulation { Simulation }
import ./trial { run }

// Drawn crashes

fn Simulation.crashes(self) -> List<(Duration, Node)> {
  var agenda = copy @agenda, crashes = List<(Duration, Node)>()
  while agenda.pop_before(24h) is some((at, event)) {
    if event is :crash(node) { crashes.push((at, node)) }
  }

  crashes
}

test "the crashes that are asked for are spread over the whole run, and over all the nodes" {
  setup = Scenario { ..still, worker_restarts: 3000, dispatcher_restarts: 1000 }
  crashes = Simulation(setup, :trading).crashes()
  expect crashes.count(crash => crash.1 is :worker(_)) == 3000
  expect crashes.count(crash => crash.1 is :dispatcher(_)) == 1000
  expect Set.of(crashes.map(crash => crash.1)).size == 60 + 6
  expect crashes.all(crash => 0s <= crash.0 < 10s)
  for second in 0..10 {
    expect 340 < crashes.count(crash => crash.0.seconds() == second) < 460
  }
}

test "every policy meets the same crashes" {
  setup = Scenario { ..calm, worker_restarts: 5, dispatcher_restarts: 5 }
  expect Simulation(setup, each(:tokens, :trading)).crashes()
    == Simulation(setup, :random).crashes()
}

test "a crashed node is down for exactly the downtime" {
  (worker_restarts, dispatcher_restarts) = each((1, 0), (0, 1))
  setup = Scenario { ..still, worker_restarts, dispatcher_restarts, downtime: each(1us, 3s) }
  var world = Simulation(setup, :trading)
  [(at, node)] = world.crashes() else panic("expected exactly one crash")
  back = at + setup.downtime
  for (end, is_up) in [(at, true), (at + 1us, false), (back, false), (back + 1us, true)] {
    world.run_until(end)
    expect world.is_up(node) == is_up
  }
}

// Replayed jobs and crashes

test "a replay lists each job that's in time once, in order" (storm: Storm, entries: List<Entry>) {
  setup = Scenario { ..storm.scenario(), drain: true }
  var expected = List<(Job, Bool)>()
  for now in 0..(setup.duration / tick) {
    for id, entry in entries {
      if entry is :job(at, number, work) and at == now {
        job = Job {
          id,
          dispatcher: number % setup.dispatchers,
          arrival: tick * at,
          work: tick * work,
        }

        expected.push((job, is_down(entries, setup, :dispatcher(job.dispatcher), now)))
      }
    }
  }

  records = records_of(setup, storm.policy, day_of(entries, setup))
  expect records.map(record => (record.job, record.fate == :turned_away)) == expected
  expect records.all(record => record.fate is not :waiting | :running)
}

test "a replay's nodes are down just when its lines say" (storm: Storm, entries: List<Entry>) {
  setup = storm.scenario()
  var world = Simulation(setup, storm.policy, day_of(entries, setup))
  nodes = List.filled_by(setup.workers, id => Node.worker(id))
    + List.filled_by(setup.dispatchers, id => Node.dispatcher(id))
  for now in 0..16 {
    for end in [tick * now + 1us, tick * (now + 1)] {
      world.run_until(end)
      for node in nodes {
        expect world.is_up(node) != is_down(entries, setup, node, now)
      }
    }
  }
}

test "where a crash's line stands changes no figure" (storm: Storm, entries: List<Entry>) {
  setup = Scenario { ..storm.scenario(), drain: true }
  moved = entries.filter(entry => entry is :crash(_, _, _, _)).reversed()
    + entries.filter(entry => entry is :job(_, _, _))
  expect run(setup, storm.policy, day_of(moved, setup))
    == run(setup, storm.policy, day_of(entries, setup))
}

// Ties

const lone = Scenario { ..still, workers: 1, dispatchers: 1, latency: 1us, drain: true }

const boots: Event = :worker_timer(0, :boot)
const goes_down: Event = :crash(:worker(0))
const comes_back: Event = :recovery(:worker(0))

fn Opening.events_at(self, time: Duration) -> List<Event> {
  var agenda = copy @agenda, events = List<Event>()
  while agenda.pop_before(time + 1us) is some((at, event)) {
    if at == time { events.push(event) }
  }

  events
}

test "a drawn crash comes after a first boot, and on either side of a recovery" {
  setup = Scenario { ..lone, duration: 2us, downtime: 1us, worker_restarts: 2 }
  var rng = random.new(1)
  openings = List.filled_by(50, _ => drawn(setup, random.new(0), edit rng))
  starts: List<List<Event>> = [[boots], [boots, goes_down], [boots, goes_down, goes_down]]
  expect Set.of(openings.map(opening => opening.events_at(0s))) == Set.of(starts)

  ties = Set.of(openings.map(opening => opening.events_at(1us)))
  expect ties.has([goes_down, comes_back]) and ties.has([comes_back, goes_down])
}

test "in a replay, a crash comes before a first boot or a recovery of the same microsecond" {
  opening = replayed(lone, padded_replay_of("crash 0s worker 1 1s\ncrash 1s worker 1 1s", lone))
  expect opening.events_at(0s) == [goes_down, boots]
  expect opening.events_at(1s) == [goes_down, comes_back]
}

test "a worker boots only at the end of outages that touch, even if they start at zero" {
  day = padded_replay_of("crash 1s worker 1 1s\ncrash 0s worker 1 1s", lone)
  outcome = run(lone, :tokens, day)
  expect outcome.network_tally.tokens_issued == 1 and outcome.idleness.total == 8
}

test "a worker is down for what happens as it crashes, and up for what happens as it's back" {
  // The job gets to the worker at 1,000,001us, and would finish a second later.
  (crash, fate) = each(
    ("2000001us worker 1 1s", Fate.lost),
    ("2000002us worker 1 1s", :finished),
    ("0s worker 1 1000001us", :finished),
    ("0s worker 1 1000002us", :lost),
  )
  records = records_of(lone, :random, replay_of("job 1s 1 1s\ncrash {crash}", lone))
  expect records.map(record => record.fate) == [fate]
}
