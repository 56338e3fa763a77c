import ./audit { live_workers }
import ./days { Entry, lines_of, replay_of }
import ./model { Model }
import ./outcomes { mean_wait, records_of }
import ./setups { Storm, calm }
import ./trial { run }

// What a drain leaves behind

test "a drain leaves no job on a live node or on its way, and adds none" (storm: Storm) {
  setup = storm.scenario()
  var world = Simulation(setup, storm.policy)
  world.run_until(setup.duration)
  arrived = (world.counts().accepted, world.tally.turned_away)
  settle(edit world, setup, storm.policy)

  expect (world.counts().accepted, world.tally.turned_away) == arrived
  expect live_workers(world).all(id => world.workers[id].running is none)
  expect world.dispatchers.all(node => node.held.is_empty())
  expect world.dispatchers.all(node => node.ledger.open.all((_, status) => status == :in_doubt))
  expect not world.agenda.items()
    .any(event => event is :delivery(message) and message.job() is not none)
}

test "a drain settles every job, and changes nothing that had happened" (storm: Storm) {
  setup = storm.scenario()
  cut_short = records_of(setup, storm.policy)
  drained = records_of(Scenario { ..setup, drain: true }, storm.policy)
  expect drained.map(record => record.job) == cut_short.map(record => record.job)
  for index, late in drained {
    expect late.fate is not :waiting | :running and late.counted is not some(:waiting | :running)

    early = cut_short[index]
    if early.fate is not :waiting | :running { expect late.fate == early.fate }
    if early.start is none and late.start is some(start) {
      expect late.job.arrival + start.wait >= setup.duration
    } else {
      expect late.start == early.start
    }
  }
}

test "a drain adds nothing to the idleness" (storm: Storm) {
  expect run(Scenario { ..storm.scenario(), drain: true }, storm.policy).idleness
    == run(storm.scenario(), storm.policy).idleness
}

test "under overload, a drain brings the backlog into the waits" {
  setup = Scenario { ..calm, load: 120 }
  policy = each(Policy.all)
  cut_short = run(setup, policy)
  drained = run(Scenario { ..setup, drain: true }, policy)
  expect cut_short.jobs.waiting > cut_short.jobs.accepted / 10
  expect drained.jobs.finished == cut_short.jobs.accepted
  expect mean_wait(drained) > mean_wait(cut_short)
}

// What waiting costs

type Delay = long_job | long_outage | long_outage_with_held_job

fn Delay.lines(self, length: Duration) -> Text {
  match self {
    :long_job => "job 1900ms 1 {length}"
    :long_outage => "job 1900ms 1 1s\ncrash 1999ms dispatcher 1 {length}"
    :long_outage_with_held_job =>
      "job 1900ms 1 1s\n".repeat(6) + "crash 1900001us dispatcher 1 {length}"
  }
}

test "a drain's work depends on its jobs, and not on how long it waits" (
  storm: Storm,
  entries: List<Entry>,
  delay: Delay,
) {
  setup = storm.scenario()
  lines = lines_of(entries, setup)
  for length in [1m, 24h * 365, 24h * 365 * 10_000] {
    var world = Simulation(setup, storm.policy, replay_of(lines + delay.lines(length), setup))
    world.run_until(setup.duration)
    refusals_before = world.tally.refusals
    before = copy world.network_tally
    settle(edit world, setup, storm.policy)

    // A worker may have a few tokens for each try at placing a job, and one after each job that it
    // runs. A job is asked after whenever its age doubles, which the clock allows 60 times.
    tries = world.counts().accepted + world.tally.refusals
    tokens = world.network_tally.tokens_issued - before.tokens_issued
    expect tokens <= 4 * setup.workers * (1 + world.tally.refusals - refusals_before) + tries
    expect world.network_tally.messages - before.messages <= tokens + 150 * tries
  }
}

fn Simulation.has_use_for_tokens(self) -> Bool {
  @dispatchers.any(node => node.held.any(held => held.until >= @now))
    or @agenda.items().any(event => match event {
      :delivery(:to_worker(_, :assign(_, some(_))) | :to_dispatcher(_, :refuse(_))) => true
      else => false
    })
}

fn Simulation.renewing_workers(self) -> Set<Int> {
  var agenda = copy @agenda, workers = Set<Int>()
  while agenda.pop_before(eternity) is some((_, event)) {
    if event is :worker_timer(id, :wake) { workers.add(id) }
  }

  workers
}

test "a drain's idle workers renew their tokens for as long as a job could use one" {
  // The shortest lease, doubled tokens and a last-moment burst make for refusal after refusal.
  policy = each(Policy.tokens, :trading)
  crash = each("", "crash 99us dispatcher 1 3us", "crash 99us dispatcher 1 9us")
  var longest_use = 0s
  for seed in 0..100 {
    setup = Scenario {
      ..calm,
      seed,
      workers: 5,
      dispatchers: 3,
      duration: 100us,
      job_time: 20us,
      latency: 2us,
      lease: 10us,
      token_duplicates: 100,
      drain: true,
      jobs: policy,
    }

    day = replay_of("job 98us 1 30us\njob 98us 2 1us\njob 99us 3 1us\n".repeat(2) + crash, setup)
    var world = Simulation(setup, policy, day)
    world.run_until(setup.duration)
    var drain = Drain(setup, policy)
    while world.meter.live_jobs > 0 {
      drain.step(edit world)
      if not world.has_use_for_tokens() { continue }
      longest_use = max(longest_use, world.now - setup.duration)
      idle = live_workers(world).filter(id => world.workers[id].running is none)
      expect world.renewing_workers().has_all(Set.of(idle))
    }

    Model.after_run(setup, policy, day).expect_to_match(run(setup, policy, day))
  }

  // That's longer than any one try.
  expect longest_use > if policy == :trading { 14us } else { 7us }
}

// The end of the clock

// The clock stops during the fourth of these.
const era = 24h * 365 * 10_000

type DispatcherNumber = Int where 1 <= it <= 2
type StartInEras = Int where 0 <= it <= 3
type LengthInEras = Int where 1 <= it <= 3
data LongOutage { dispatcher: DispatcherNumber, start: StartInEras, length: LengthInEras }

test "a replay runs out of time, and at once, just if a job's dispatcher never comes back" (
  length: LengthInEras,
  others: List<LongOutage>,
  policy: Policy,
) {
  outages = [LongOutage { dispatcher: 1, start: 0, length }] + others
  crashes = outages
    .map(outage => {
      "crash {50ms + era * outage.start} dispatcher {outage.dispatcher} {era * outage.length}\n"
    })
    .join("")

  day = replay_of("{crashes}job 0s 1 100ms", calm)
  setup = Scenario { ..calm, duration: day.duration(), drain: true }
  is_never_back = [0, 1, 2, 3].all(now => {
    outages.any(outage => {
      outage.dispatcher == 1 and outage.start <= now < outage.start + outage.length
    })
  })

  if is_never_back {
    expect run(setup, policy, day) fails OutOfTime {}
  } else {
    // Only random placement can get through that much quiet time.
    expect run(setup, :random, day).jobs.in_doubt == 1
  }

  // Nothing waits for a dispatcher whose job finished before it crashed.
  expect run(setup, :random, replay_of("{crashes}job 0s 1 1ms", calm)).jobs.finished == 1
}
