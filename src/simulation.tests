import ./journal { Fate, Record }
import ./network { longest_delay }
import ./protocol { JobId }
import ./samples { token_of }
import ./token { Token }

const calm = Scenario {
  workers: 60,
  dispatchers: 6,
  duration: 10s,
  token_loss: 0,
  token_duplicates: 0,
  job_loss: 0,
  worker_restarts: 0,
  dispatcher_restarts: 0,
}

fn Outcome.mean_wait(self) -> Duration { @waits?.mean else panic("no job started") }

test "random placement waits as long as queueing theory says" {
  // Each worker is an M/M/1 queue. At half load, the mean wait is one job's time, half of the jobs
  // queue, and a worker is idle half of the time.
  outcome = run(Scenario { ..calm, load: 50, duration: 200s, latency: 1us }, :random)
  expect 95ms < outcome.mean_wait() < 105ms
  expect 0.49 < F64(outcome.tally.queued_beside_idle) / F64(outcome.jobs.accepted) < 0.51
  expect 5900 < outcome.idleness.total < 6100
}

test "with uneven traffic, tokens beat random placement, and trading beats both" {
  [blind, tokens, trading] =
    Policy.all.map(policy => run(calm, policy)) else panic("three policies")
  expect blind.jobs.accepted == tokens.jobs.accepted == trading.jobs.accepted
  expect trading.mean_wait() * 4 < tokens.mean_wait() * 2 < blind.mean_wait()
  expect trading.idleness.unused < tokens.idleness.unused < blind.idleness.unused
}

test "with no peers to ask, trading is plain join-idle-queue" {
  setup = each(Scenario { ..calm, peers: 0 }, Scenario { ..calm, dispatchers: 1 })
  expect run(setup, :trading) == Outcome { ..run(setup, :tokens), policy: :trading }
}

test "if every token is lost, jobs are placed blindly and still finish" {
  outcome = run(Scenario { ..calm, token_loss: 100, load: 50 }, :trading)
  expect outcome.tally.claims == 0
    and outcome.network_tally.tokens_lost == outcome.network_tally.tokens_issued
  expect outcome.jobs.finished > outcome.jobs.accepted * 95 / 100
}

test "neither a backlog nor lost and doubled tokens put a job in doubt" {
  setup = Scenario { ..calm, load: each(85, 300), token_loss: 30, token_duplicates: 30 }
  outcome = run(setup, :trading)
  expect outcome.jobs.in_doubt == 0 and outcome.lost_jobs == 0
}

test "with no jobs, each worker issues one token for each lease" {
  // The workers whose first lease is short enough begin one more.
  (lease, leases_begun, early_workers) = each((1s, 10, 59), (3s, 4, 19), (1m, 1, 9))
  outcome = run(Scenario { ..calm, load: 0, lease }, :tokens)
  expect outcome.network_tally.tokens_issued == 60 * leases_begun + early_workers
}

test "a seed repeats its run, and another doesn't" {
  expect run(calm, :trading) == run(calm, :trading)
  expect run(calm, :trading) != run(Scenario { ..calm, seed: 2 }, :trading)
}

test "no two dispatchers or seeds make the same random choices" {
  var placements = Set<List<dispatcher.Action>>(), fates = Set<List<network.Fate>>()
  for seed in 1..=2 {
    var world = Simulation(Scenario { ..calm, seed }, :random)
    fates.add(List.filled_by(9, _ => world.network.carry(:to_worker(0, :inquire(0, 0)))))
    for edit node in world.dispatchers {
      actions = List.filled_by(9, id => node.handle(0s, :arrive(samples.job(id))))
      placements.add(actions.flat_map(part => part))
    }
  }

  expect placements.size == 2 * 6 and fates.size == 2
}

test "a worker's crash loses jobs, and only those come to be doubted" {
  outcome = run(Scenario { ..calm, worker_restarts: 30 }, each(Policy.all))
  expect 0 < outcome.jobs.in_doubt <= outcome.lost_jobs
}

test "avoiding workers that are down for long loses far fewer jobs" {
  setup = Scenario { ..calm, worker_restarts: 6, downtime: 30s }
  policy = each(Policy.random, :tokens)
  expect run(Scenario { ..setup, avoid: 10s }, policy).lost_jobs * 2 < run(setup, policy).lost_jobs
}

test "if no job goes into doubt, --avoid changes nothing" {
  policy = each(Policy.all)
  expect run(Scenario { ..calm, avoid: 10s }, policy) == run(calm, policy)
}

test "a dispatcher that's down turns jobs away, and doubts those that finished meanwhile" {
  outcome = run(Scenario { ..calm, dispatcher_restarts: 6 }, :random)
  expect outcome.tally.turned_away > 0
  expect outcome.jobs.accepted + outcome.tally.turned_away == run(calm, :random).jobs.accepted
  expect outcome.jobs.in_doubt > 0 and outcome.lost_jobs == 0
}

// No jobs come, and idle workers do nothing after they boot.
const still = Scenario { ..calm, load: 0, lease: 1h }

fn Simulation.crashes(self) -> List<(Duration, Node)> {
  var agenda = copy @agenda, crashes = List<(Duration, Node)>()
  while agenda.pop_before(24h) is some((at, event)) {
    if event is :crash(node) { crashes.push((at, node)) }
  }

  crashes
}

test "the crashes that are asked for are spread over the whole run, and over all the nodes" {
  setup = Scenario { ..still, worker_restarts: 3000, dispatcher_restarts: 1000 }
  crashes = Simulation(setup, :trading).crashes()
  expect crashes.count(crash => crash.1 is :worker(_)) == 3000
  expect crashes.count(crash => crash.1 is :dispatcher(_)) == 1000
  expect Set.of(crashes.map(crash => crash.1)).size == 60 + 6
  expect crashes.all(crash => 0s <= crash.0 < 10s)
  for second in 0..10 {
    expect 340 < crashes.count(crash => crash.0.seconds() == second) < 460
  }
}

test "every policy meets the same crashes" {
  setup = Scenario { ..calm, worker_restarts: 5, dispatcher_restarts: 5 }
  expect Simulation(setup, each(:tokens, :trading)).crashes()
    == Simulation(setup, :random).crashes()
}

test "a crashed node is down for exactly the downtime" {
  (worker_restarts, dispatcher_restarts) = each((1, 0), (0, 1))
  setup = Scenario { ..still, worker_restarts, dispatcher_restarts, downtime: each(1us, 3s) }
  var world = Simulation(setup, :trading)
  [(at, node)] = world.crashes() else panic("expected exactly one crash")
  back = at + setup.downtime
  for (end, is_up) in [(at, true), (at + 1us, false), (back, false), (back + 1us, true)] {
    world.run_until(end)
    expect world.is_up(node) == is_up
  }
}

test "a dispatcher that's down takes in no tokens, and lends none" {
  var world = Simulation(still, :trading)
  world.run_until(1s)
  world.apply(1s, :crash(:dispatcher(0)))
  tokens = copy world.dispatchers[0].shelf.tokens
  expect not tokens.is_empty()

  sent = world.network_tally.messages
  (body, lost) = each(
    (protocol.ToDispatcher.volunteer(token_of(1, serial: 9)), 1),
    (:lend([token_of(1, serial: 9), token_of(2, serial: 9)]), 2),
    (:borrow(1, 99), 0),
  )
  world.apply(1s, :delivery(:to_dispatcher(0, body)))
  expect world.dispatchers[0].shelf.tokens == tokens
  expect world.network_tally.messages == sent and world.network_tally.tokens_lost == lost
}

test "both copies of a duplicated token arrive, so the second can be spent in vain" {
  var world = Simulation(Scenario { ..still, workers: 1, token_duplicates: 100 }, :tokens)
  world.run_until(1us)
  (first_at, first) = world.agenda.pop_before(1s) else panic("the token wasn't sent")
  :delivery(:to_dispatcher(door, :volunteer(_))) = first else panic("expected a token")
  world.apply(first_at, first)
  world.apply(first_at, :arrival(Job { ..samples.job(0), door, arrival: first_at }))
  world.run_until(10ms)
  world.apply(10ms, :arrival(Job { ..samples.job(1), door, arrival: 10ms }))
  world.run_until(20ms)
  expect world.network_tally.tokens_issued == 1
    and world.tally.claims == 1
    and world.tally.refusals == 1
}

test "in a quiet cluster, the dispatchers hold about one token for each node" {
  setup = Scenario { ..calm, workers: 100, dispatchers: 50, load: 10 }
  var world = Simulation(setup, each(:tokens, :trading))
  world.run_until(3s)
  shelved = world.dispatchers.sum(node => node.shelf.tokens.size)
  expect shelved < 2 * (100 + 50)
}

test "a long lease doesn't fill the agenda with a timer for each job" {
  var world = Simulation(Scenario { ..calm, load: 50, lease: 1h }, :tokens)
  world.run_until(10s)
  expect world.agenda.items().size < 10 * 60
}

test "nor does each restart of a dispatcher add a timer for each job in doubt" {
  setup = Scenario { ..calm, dispatchers: 1, dispatcher_restarts: 60, downtime: 50ms }
  var world = Simulation(setup, :random)
  world.run_until(10s)
  expect world.agenda.items().size < 10 * 60 + 2 * world.dispatchers[0].ledger.open.size
}

// A small cluster with any mix of faults, up to losing everything.
type Few = Int where 0 <= it <= 4

data Storm {
  seed: Int,
  policy: Policy,
  workers: Few,
  dispatchers: Few,
  load: Few,
  latency: Few,
  token_loss: Few,
  token_duplicates: Few,
  job_loss: Few,
  worker_restarts: Few,
  dispatcher_restarts: Few,
  downtime: Few,
  peers: Few,
  lease: Few,
  avoid: Few?,
}

fn Storm.scenario(self) -> Scenario {
  percents = [0.0, 2.0, 10.0, 40.0, 100.0]
  latency = [1ms, 1us, 10ms, 40ms, 150ms][@latency]
  shortest_lease = latency * if @avoid is none { 5 } else { 6 }
  Scenario {
    seed: @seed,
    workers: 1 + @workers,
    dispatchers: 1 + @dispatchers,
    duration: 2s,
    load: [80.0, 50.0, 10.0, 100.0, 200.0][@load],
    latency,
    token_loss: percents[@token_loss],
    token_duplicates: percents[@token_duplicates],
    job_loss: percents[@job_loss],
    worker_restarts: 3 * @worker_restarts,
    dispatcher_restarts: 3 * @dispatcher_restarts,
    downtime: [1us, 2ms, 50ms, 300ms, 3s][@downtime],
    peers: [3, 0, 1, 2, 99][@peers],
    lease: if @lease == 0 { none } else { shortest_lease + [20ms, 100ms, 1s, 1h][@lease - 1] },
    avoid: @avoid.map(choice => [300ms, 1us, 20ms, 1s, 1h][choice]),
  }
}

// Watches a run from outside. It searches the whole cluster at each event, and uses neither the
// meter nor the ledgers.
data Audit {
  accepted: Set<JobId> = Set(),
  waits: Map<JobId, Duration> = Map(),
  finished: Set<JobId> = Set(),
  tokens_seen: Set<Token> = Set(),
  tokens_honored: Set<Token> = Set(),
  idle: Duration = 0s,
  unused: Duration = 0s,
}

fn Simulation.live_workers(self) -> List<Int> {
  List.filled_by(@workers.size, id => Int(id)).filter(id => @is_up(:worker(id)))
}

fn Audit.pass_time(edit self, world: Simulation, pending: [Event], until: Duration) {
  live = world.live_workers()
  idle = live.count(id => world.workers[id].running is none)
  waiting = live.sum(id => world.workers[id].queue.size)
    + world.dispatchers.sum(node => node.held.size)
    + pending.count(event => event is :delivery(message) and message.job() is not none)
  @idle += (until - world.now) * idle
  @unused += (until - world.now) * min(idle, waiting)

  // No job has vanished, or been copied.
  expect @accepted.size == waiting + (live.size - idle) + @finished.size + world.meter.lost_jobs
}

fn Audit.apply(edit self, edit world: Simulation, at: Duration, event: Event) {
  @pass_time(world, world.agenda.items() + [event], at)
  running = world.workers.map(node => node.running)
  if event is :arrival(job) and world.is_up(:dispatcher(job.door)) { @accepted.add(job.id) }
  if event is :delivery(:to_dispatcher(_, :volunteer(token))) { @tokens_seen.add(token) }
  if event is :worker_timer(id, :done(job))
      and world.is_up(:worker(id))
      and running[id]?.id == job {
    @finished.add(job)
  }

  world.apply(at, event)

  for id, node in world.workers {
    if node.running is some(job) and node.running != running[id] {
      expect @waits.put(job.id, at - job.arrival) is none
      if event is :delivery(:to_worker(_, :assign(_, some(token)))) { @honor(token) }
    }
  }
}

fn Audit.honor(edit self, token: Token) {
  expect not @tokens_honored.has(token)
  expect not @tokens_seen.any(
    other => other.worker == token.worker and other.number.is_newer_than(token.number)
  )
  @tokens_honored.add(token)
}

test "in any storm, the outcome agrees with an audit" (storm: Storm) {
  setup = storm.scenario()
  var world = Simulation(setup, storm.policy), audit = Audit {}
  while world.agenda.pop_before(setup.duration) is some((at, event)) {
    audit.apply(edit world, at, event)
  }

  audit.pass_time(world, world.agenda.items(), setup.duration)

  outcome = run(setup, storm.policy)
  waits = audit.waits.values()
  expect outcome.jobs.accepted == audit.accepted.size
  expect outcome.tally.claims == audit.tokens_honored.size
  expect (outcome.idleness.total - audit.idle.float_seconds()).abs() < 1e-9
  expect (outcome.idleness.unused - audit.unused.float_seconds()).abs() < 1e-9
  expect outcome.waits?.longest == waits.max()
  if not waits.is_empty() {
    expect outcome.mean_wait().micros() == waits.sum(wait => wait.micros()) / waits.size
  }
}

test "once a storm's traffic stops, every job ends up finished or in doubt" (storm: Storm) {
  setup = storm.scenario()
  var world = Simulation(setup, storm.policy), audit = Audit {}
  while world.agenda.pop_before(30s) is some((at, event)) {
    if at < setup.duration or event is not :arrival(_) { audit.apply(edit world, at, event) }
  }

  jobs = ledger.total(world.dispatchers.map(node => node.ledger.counts()))
  expect jobs.finished + jobs.in_doubt == audit.accepted.size

  // A job that didn't finish is never counted as finished.
  for id in audit.accepted.difference(audit.finished) {
    expect world.dispatchers.count(node => node.ledger.open.get(id) == :in_doubt) == 1
  }

  if storm.job_loss + storm.worker_restarts + storm.dispatcher_restarts == 0 {
    expect jobs.in_doubt == 0
  }
}

test "a drain leaves no job on a live node or on its way, and adds none" (storm: Storm) {
  setup = storm.scenario()
  var world = Simulation(setup, storm.policy)
  world.run_until(setup.duration)
  arrived = (world.counts().accepted, world.tally.turned_away)
  world.drain()

  expect (world.counts().accepted, world.tally.turned_away) == arrived
  expect world.live_workers().all(id => world.workers[id].running is none)
  expect world.dispatchers.all(node => node.held.is_empty())
  expect world.dispatchers.all(node => node.ledger.open.all((_, status) => status == :in_doubt))
  expect not world.agenda.items()
    .any(event => event is :delivery(message) and message.job() is not none)
}

test "a drain adds nothing to the idleness" (storm: Storm) {
  expect run(Scenario { ..storm.scenario(), drain: true }, storm.policy).idleness
    == run(storm.scenario(), storm.policy).idleness
}

test "under overload, a drain brings the backlog into the waits" {
  setup = Scenario { ..calm, load: 120 }
  policy = each(Policy.all)
  cut_short = run(setup, policy)
  drained = run(Scenario { ..setup, drain: true }, policy)
  expect cut_short.jobs.waiting > cut_short.jobs.accepted / 10
  expect drained.jobs.finished == cut_short.jobs.accepted
  expect drained.mean_wait() > cut_short.mean_wait()
}

fn records_of(setup: Scenario, policy: Policy, day: Replay? = none) -> List<Record> {
  run(Scenario { ..setup, jobs: policy }, policy, day).journal?.records.values()
    else panic("no journal")
}

test "in any storm, the list of jobs agrees with the report" (storm: Storm) {
  setup = Scenario { ..storm.scenario(), drain: each(false, true) }
  records = records_of(setup, storm.policy)
  outcome = run(setup, storm.policy)
  expect outcome.journal is none

  expect every id, record in records { record.job.id == id }
  expect outcome.jobs == Counts {
    accepted: records.count(record => record.fate != :turned_away),
    waiting: records.count(record => record.counted == :waiting),
    running: records.count(record => record.counted == :running),
    finished: records.count(record => record.counted == :finished),
    in_doubt: records.count(record => record.counted == :in_doubt),
  }

  expect outcome.tally.turned_away == records.count(record => record.fate == :turned_away)
  expect outcome.lost_jobs == records.count(record => record.fate == :lost)
  expect outcome.tally.claims == records.count(record => record.start?.placement == :token)
  waits = records.filter_map(record => record.start?.wait)
  expect outcome.waits?.longest == waits.max()
  if not waits.is_empty() {
    expect outcome.mean_wait().micros() == waits.sum(wait => wait.micros()) / waits.size
  }
}

test "a drain settles every job, and changes nothing that had happened" (storm: Storm) {
  setup = storm.scenario()
  cut_short = records_of(setup, storm.policy)
  drained = records_of(Scenario { ..setup, drain: true }, storm.policy)
  expect drained.map(record => record.job) == cut_short.map(record => record.job)
  for index, late in drained {
    expect late.fate is not :waiting | :running and late.counted is not some(:waiting | :running)

    early = cut_short[index]
    if early.fate is not :waiting | :running { expect late.fate == early.fate }
    if early.start is none and late.start is some(start) {
      expect late.job.arrival + start.wait >= setup.duration
    } else {
      expect late.start == early.start
    }
  }
}

// An event that's due soon can't pile up, since it's soon gone. One that's far off can.
test "in any storm, nothing but outages is planned twice for the far future" (storm: Storm) {
  setup = Scenario { ..storm.scenario(), duration: 10s }
  soon = setup.dispatcher_config(storm.policy).follow_up.first_inquiry
  var world = Simulation(setup, storm.policy)
  for second in 1..=10 {
    world.run_until(1s * second)
    var agenda = copy world.agenda, far_off = Set<Event>()
    while agenda.pop_before(24h) is some((at, event)) {
      if at <= world.now + soon or event is :crash(_) | :recovery(_) { continue }
      expect not far_off.has(event)
      far_off.add(event)
    }
  }
}

// A slow, plain simulator. It starts from the real one's nodes, network, traffic and first events,
// and shares none of its logic. It keeps lists of what happened, and counts them only at the end.
data Model {
  arrivals: Arrivals,
  network: Network,
  workers: List<Worker>,
  dispatchers: List<Dispatcher>,
  pending: List<(Duration, Event)>,
  now: Duration = 0s,
  down: List<Node> = [],  // A node is listed once for each outage that it's in.
  sent: List<Message> = [],
  undelivered: List<Message> = [],
  arrived: List<Job> = [],
  turned_away: List<Job> = [],
  started: List<(Job, WorkerId, Duration)> = [],
  crashed_with: List<Job> = [],
  finished: List<Job> = [],
  claimed: List<Job> = [],
  idle_when_queued: List<Int> = [],  // for each job that queued, how many workers were idle
  waits: List<Duration> = [],
  sent_in_time: Size = 0,  // how many of `sent` came before the drain
  undelivered_in_time: Size = 0,
  avoid: Duration?,
  doubts: List<(DispatcherId, WorkerId, Duration)> = [],  // since each dispatcher's last crash
  last_told: Map<DispatcherId, Duration> = Map(),
  passed_over: Int = 0,   // jobs that took a token when an avoided worker's was fresher
  last_resorts: Int = 0,  // jobs that took an avoided worker's token
  last_try: Duration,     // the end of the run, or the latest refusal after that
  spare_network: Network,
}

fn Model.after_run(setup: Scenario, policy: Policy, day: Replay? = none) -> Model {
  Simulation { arrivals, network, workers, dispatchers, agenda, .. } =
    Simulation(setup, policy, day)
  var first_events = copy agenda
  var model = Model {
    arrivals,
    network,
    workers,
    dispatchers,
    pending: [],
    avoid: setup.avoid,
    last_try: setup.duration,
    spare_network: network,
  }

  round_trip = longest_delay(setup.latency) * 2 + 1us
  try_time = setup.dispatcher_config(policy).patience + round_trip
  while first_events.pop_before(24h) is some(next) { model.pending.push(next) }
  while model.pending.find_min_by(next => next.0) is some(index) {
    (at, event) = model.pending.remove(index)
    if at >= setup.duration {
      if not setup.drain or model.is_drained() { break }
      if event is :arrival(_) | :crash(_) { continue }
    }

    // Idle workers here renew their tokens to the very end. Where the real ones don't, the token
    // goes by the spare network, so as not to change how chance falls for the other messages. The
    // figures then differ if such a token makes any difference to a job.
    if event is :delivery(:to_dispatcher(_, :refuse(_))) {
      model.last_try = max(model.last_try, at)
    }

    is_spare = event is :worker_timer(_, :wake) and at > model.last_try + try_time
    model.now = at
    if is_spare { swap(edit model.network, edit model.spare_network) }
    model.apply(event)
    if is_spare { swap(edit model.network, edit model.spare_network) }
    if at < setup.duration {
      model.sent_in_time = model.sent.size
      model.undelivered_in_time = model.undelivered.size
    }
  }

  model
}

fn Model.is_drained(self) -> Bool {
  jobs = @jobs()
  jobs.accepted == jobs.finished + jobs.in_doubt and jobs.accepted == @finished.size + @lost_jobs()
}

fn Model.apply(edit self, event: Event) {
  match event {
    :arrival(job) => {
      if @arrivals.next_job() is some(next) { @pending.push((next.arrival, :arrival(next))) }
      @arrived.push(job)
      if not @tell_dispatcher(job.door, :arrive(job)) { @turned_away.push(job) }
    }
    :delivery(message) => {
      was_heard = match message {
        :to_worker(id, body) => @tell_worker(id, :receive(body))
        :to_dispatcher(id, body) => @tell_dispatcher(id, :receive(body))
      }

      if not was_heard { @undelivered.push(message) }
    }
    :worker_timer(id, timer) => _ = @tell_worker(id, timer)
    :dispatcher_timer(id, timer) => _ = @tell_dispatcher(id, timer)
    :crash(node) => {
      @down.push(node)
      @doubts.retain(doubt => node != :dispatcher(doubt.0))
      @pending.retain(next => not (next.1 is :dispatcher_timer(id, _) and node == :dispatcher(id)))
      :worker(id) = node else return
      if @workers[id].running is some(job) { @crashed_with.push_unique(job) }
      for job in @workers[id].queue { @crashed_with.push_unique(job) }
    }
    :recovery(node) => {
      @down.remove(@down.find(node) else panic("it had crashed"))
      _ = match node {
        :worker(id) => @tell_worker(id, :boot)
        :dispatcher(id) => @tell_dispatcher(id, :boot)
      }
    }
  }
}

// Returns false if the worker is down.
fn Model.tell_worker(edit self, id: WorkerId, event: worker.Event) -> Bool {
  if @down.has(:worker(id)) { return false }
  if event is :receive(:assign(_, none)) and @workers[id].running is not none {
    var idle = 0
    for other, node in @workers {
      if node.running is none and not @down.has(:worker(other)) { idle += 1 }
    }

    @idle_when_queued.push(idle)
  }

  running = @workers[id].running
  for action in @workers[id].handle(@now, event) {
    match action {
      :send(message) => {
        if message is :to_dispatcher(_, :report(_, :finished)) {
          @finished.push(running else panic("it was running a job"))
        }

        @send(message)
      }
      :wake_at(at) => {
        @pending.retain(next => next.1 != :worker_timer(id, :wake))
        @pending.push((at, :worker_timer(id, :wake)))
      }
      :run(job) => {
        if event is :receive(:assign(_, some(_))) { @claimed.push(job) }
        @waits.push(@now - job.arrival)
        @started.push((job, id, @now))
        @pending.push((@now + job.work, :worker_timer(id, :done(job.id))))
      }
    }
  }

  true
}

// Returns false if the dispatcher is down.
fn Model.tell_dispatcher(edit self, id: DispatcherId, event: dispatcher.Event) -> Bool {
  if @down.has(:dispatcher(id)) { return false }
  if event is not :boot and @last_told.get(id) != @now { @expect_no_needless_hold(id, @now - 1us) }
  @last_told[id] = @now
  before = copy @dispatchers[id]
  actions = @dispatchers[id].handle(@now, event)
  @note_doubts(id, before)
  @check_placements(id, actions)
  @expect_no_needless_hold(id, @now)
  for action in actions {
    match action {
      :send(message) => @send(message)
      :wake_at(at) => @pending.push((at, :dispatcher_timer(id, :wake)))
      :check_at(at, job) => @pending.push((at, :dispatcher_timer(id, :check(job))))
    }
  }

  true
}

fn Model.note_doubts(edit self, id: DispatcherId, before: Dispatcher) {
  for job, status in copy @dispatchers[id].ledger.open {
    if status != :in_doubt or before.ledger.open.get(job) == :in_doubt { continue }
    sent = @sent.last_where(message => message is :to_worker(_, _) and message.job()?.id == job)
    some(:to_worker(worker, _)) = sent else panic("it had been sent")
    @doubts.push((id, worker, @now))
  }
}

// The workers that this dispatcher isn't avoiding, or all of them if it's avoiding all.
fn Model.wanted_workers(self, id: DispatcherId, at: Duration) -> List<Int> {
  everyone = List.filled_by(@workers.size, worker => Int(worker))
  time = @avoid else return everyone
  others = everyone.filter(worker => {
    not @doubts.any(doubt => doubt.0 == id and doubt.1 == worker and at < doubt.2 + time)
  })

  if others.is_empty() { everyone } else { others }
}

fn Model.expect_no_needless_hold(self, id: DispatcherId, at: Duration) {
  if @dispatchers[id].held.is_empty() { return }
  wanted = @wanted_workers(id, at)
  expect @dispatchers[id].shelf.tokens.all(
    (worker, token) => token.expires <= at or not wanted.has(worker)
  )
}

fn freshest(tokens: [Token]) -> Token? { tokens.max_by(token => (token.expires, token.worker)) }

// Goes backward, to put each token that was spent back among those that the dispatcher had.
fn Model.check_placements(edit self, id: DispatcherId, actions: [dispatcher.Action]) {
  var tokens = @dispatchers[id].shelf.tokens.values().filter(token => token.expires > @now)
  for action in reverse actions {
    :send(:to_worker(worker, :assign(_, spent))) = action else continue
    if spent is some(token) { tokens.push(token) }
    wanted = @wanted_workers(id, @now)
    expect spent
      == (freshest(tokens.filter(token => wanted.has(token.worker))) else freshest(tokens))
    expect spent is not none or wanted.has(worker)
    if spent != freshest(tokens) { @passed_over += 1 }
    if not wanted.has(worker) { @last_resorts += 1 }
  }
}

fn Model.send(edit self, message: Message) {
  @sent.push(message)
  delays: List<Duration> = match @network.carry(message) {
    :lost => []
    :once(delay) => [delay]
    :twice(first, second) => [first, second]
  }

  if delays.is_empty() { @undelivered.push(message) }
  for delay in delays { @pending.push((@now + delay, :delivery(message))) }
}

fn volunteered_in(messages: [Message]) -> Int {
  messages.count(message => message is :to_dispatcher(_, :volunteer(_)))
}

fn loan_sizes_in(messages: [Message]) -> List<Int> {
  messages.filter_map(message => {
    :to_dispatcher(_, :lend(tokens)) = message else return none
    Int(tokens.size)
  })
}

fn Model.tally(self) -> Tally {
  Tally {
    turned_away: @turned_away.size,
    claims: @claimed.size,
    refusals: @sent.count(message => message is :to_dispatcher(_, :refuse(_))),
    blind_placements: @sent.count(message => message is :to_worker(_, :assign(_, none))),
    queued_beside_idle: @idle_when_queued.count(idle => idle > 0),
  }
}

fn Model.network_tally(self) -> NetworkTally {
  sent = @sent[..@sent_in_time]
  undelivered = @undelivered[..@undelivered_in_time]
  NetworkTally {
    tokens_issued: volunteered_in(sent),
    tokens_lent: loan_sizes_in(sent).sum(),
    tokens_lost: volunteered_in(undelivered) + loan_sizes_in(undelivered).sum(),
    messages: sent.size,
  }
}

fn Model.jobs(self) -> Counts {
  statuses = @dispatchers.flat_map(node => node.ledger.open.values())
  Counts {
    accepted: @dispatchers.sum(node => node.ledger.accepted),
    waiting: statuses.count(status => status == :waiting),
    running: statuses.count(status => status == :running),
    finished: @dispatchers.sum(node => node.ledger.finished),
    in_doubt: statuses.count(status => status == :in_doubt),
  }
}

fn Model.lost_jobs(self) -> Int {
  @crashed_with.size + @undelivered.count(
    message => message is :to_worker(_, :assign(_, _)) | :to_dispatcher(_, :refuse(_))
  )
}

// The shortest wait that at least this share of the jobs didn't exceed.
fn Model.percentile(self, percent: Int) -> Duration? {
  for index, wait in @waits.sorted() {
    if (index + 1) * 100 >= @waits.size * percent { return wait }
  }

  none
}

fn Model.summary_of_waits(self) -> Waits? {
  longest = try @waits.max()
  Waits {
    mean: 1us * (@waits.sum(wait => wait.micros()) / @waits.size),
    median: try @percentile(50),
    p95: try @percentile(95),
    p99: try @percentile(99),
    longest,
  }
}

fn Model.record(self, job: Job) -> Record {
  if @turned_away.has(job) { return Record { job, fate: :turned_away } }
  start = @started.first_where(entry => entry.0 == job).map(((_, worker, at)) => Start {
    wait: at - job.arrival,
    worker,
    placement: if @claimed.has(job) { :token } else { :blind },
  })

  var fate: Fate = if start is none { :waiting } else { :running }
  if @finished.has(job) { fate = :finished }
  if @crashed_with.has(job) or @undelivered.any(message => message.job() == job) { fate = :lost }
  status = @dispatchers[job.door].ledger.open.get(job.id)
  Record { job, fate, start, counted: Verdict.from_name(status?.name else "finished") }
}

// The audit covers the idleness.
fn Model.expect_to_match(self, outcome: Outcome) {
  expect outcome.tally == @tally()
  expect outcome.network_tally == @network_tally()
  expect outcome.jobs == @jobs()
  expect outcome.lost_jobs == @lost_jobs()
  expect outcome.waits == @summary_of_waits()
  if outcome.journal is some(log) {
    expect log.records.values() == @arrived.map(job => @record(job))
  }
}

test "in any storm, the figures are those of a plain simulator" (storm: Storm) {
  setup = Scenario { ..storm.scenario(), drain: each(false, true), jobs: storm.policy }
  Model.after_run(setup, storm.policy).expect_to_match(run(setup, storm.policy))
}

test "so they are in a larger cluster, where everything that's counted happens" {
  setup = Scenario {
    workers: 24,
    dispatchers: 3,
    duration: 4s,
    load: 80,
    latency: 2ms,
    token_loss: 15,
    token_duplicates: 30,
    job_loss: 3,
    worker_restarts: 10,
    dispatcher_restarts: 6,
    downtime: 200ms,
    drain: each(false, true),
    jobs: :trading,
    avoid: each(none, 500ms),
  }

  model = Model.after_run(setup, :trading)
  model.expect_to_match(run(setup, :trading))

  tally = model.tally()
  expect [tally.turned_away, tally.claims, tally.refusals, tally.blind_placements].all(n => n > 0)
  expect loan_sizes_in(model.undelivered).any(size => size > 1)
  expect model.idle_when_queued.has(0) and model.idle_when_queued.has(1)
  expect 0 < model.crashed_with.size < model.lost_jobs()
  if setup.avoid is not none { expect model.passed_over > 0 and model.last_resorts > 0 }
}

// A line of a replay. Its times are on a coarse grid, so that many coincide, and some are at or
// past the end of a storm.
type Tick = Int where 0 <= it <= 9
const tick = 250ms

type Entry =
  | job(at: Tick, door: Few, work: Few)
  | crash(at: Tick, is_worker: Bool, node: Few, extra_length: Few)

fn Entry.line(self, setup: Scenario) -> Text {
  match self {
    :job(at, door, work) => "job {tick * at} {door % setup.dispatchers + 1} {tick * work}"
    :crash(at, is_worker, node, extra_length) => {
      (kind, count) = if is_worker {
        ("worker", setup.workers)
      } else {
        ("dispatcher", setup.dispatchers)
      }

      "crash {tick * at} {kind} {node % count + 1} {tick * (1 + extra_length)}"
    }
  }
}

fn replay_of(text: Str, setup: Scenario) -> Replay {
  replay.parse(text, replay.Cluster { workers: setup.workers, dispatchers: setup.dispatchers })
}

// Its last job makes it valid, and is too late to happen.
fn day_of(entries: [Entry], setup: Scenario) -> Replay {
  replay_of(entries.map(entry => entry.line(setup)).join("\n") + "\njob 1h 1 1s", setup)
}

// Whether the lines say that the node is down at that tick.
fn is_down(entries: [Entry], setup: Scenario, node: Node, now: Int) -> Bool {
  entries.any(entry => {
    :crash(at, is_worker, number, extra_length) = entry else return false
    crashed: Node = if is_worker {
      :worker(number % setup.workers)
    } else {
      :dispatcher(number % setup.dispatchers)
    }

    crashed == node and tick * at < setup.duration and at <= now <= at + extra_length
  })
}

test "in any replay, the figures are a plain simulator's" (storm: Storm, entries: List<Entry>) {
  setup = Scenario { ..storm.scenario(), drain: true, jobs: storm.policy }
  day = day_of(entries, setup)
  Model.after_run(setup, storm.policy, day).expect_to_match(run(setup, storm.policy, day))
}

test "a replay lists each job that's in time once, in order" (storm: Storm, entries: List<Entry>) {
  setup = Scenario { ..storm.scenario(), drain: true }
  var expected = List<(Job, Bool)>()
  for now in 0..(setup.duration / tick) {
    for id, entry in entries {
      if entry is :job(at, number, work) and at == now {
        job = Job { id, door: number % setup.dispatchers, arrival: tick * at, work: tick * work }
        expected.push((job, is_down(entries, setup, :dispatcher(job.door), now)))
      }
    }
  }

  records = records_of(setup, storm.policy, day_of(entries, setup))
  expect records.map(record => (record.job, record.fate == :turned_away)) == expected
  expect records.all(record => record.fate is not :waiting | :running)
}

test "a replay's nodes are down just when its lines say" (storm: Storm, entries: List<Entry>) {
  setup = storm.scenario()
  var world = Simulation(setup, storm.policy, day_of(entries, setup))
  nodes = List.filled_by(setup.workers, id => Node.worker(id))
    + List.filled_by(setup.dispatchers, id => Node.dispatcher(id))
  for now in 0..16 {
    for end in [tick * now + 1us, tick * (now + 1)] {
      world.run_until(end)
      for node in nodes {
        expect world.is_up(node) != is_down(entries, setup, node, now)
      }
    }
  }
}

test "where a crash's line stands changes no figure" (storm: Storm, entries: List<Entry>) {
  setup = Scenario { ..storm.scenario(), drain: true }
  moved = entries.filter(entry => entry is :crash(_, _, _, _)).reversed()
    + entries.filter(entry => entry is :job(_, _, _))
  expect run(setup, storm.policy, day_of(moved, setup))
    == run(setup, storm.policy, day_of(entries, setup))
}

const lone = Scenario { ..still, workers: 1, dispatchers: 1, latency: 1us, drain: true }

test "a worker boots only at the end of outages that touch, even if they start at zero" {
  day = replay_of("crash 1s worker 1 1s\ncrash 0s worker 1 1s\njob 1h 1 1s", lone)
  outcome = run(lone, :tokens, day)
  expect outcome.network_tally.tokens_issued == 1 and outcome.idleness.total == 8
}

test "a worker is down for what happens as it crashes, and up for what happens as it's back" {
  // The job gets to the worker at 1,000,001us, and would finish a second later.
  (crash, fate) = each(
    ("2000001us worker 1 1s", Fate.lost),
    ("2000002us worker 1 1s", :finished),
    ("0s worker 1 1000001us", :finished),
    ("0s worker 1 1000002us", :lost),
  )
  records = records_of(lone, :random, replay_of("job 1s 1 1s\ncrash {crash}", lone))
  expect records.map(record => record.fate) == [fate]
}

test "a burst at a round time finds the tokens of an idle cluster" {
  // That's a whole number of the default 30ms leases.
  setup = Scenario { duration: 301ms, drain: true }
  burst = List.filled_by(36, door => "job 300ms {door + 1} 100ms\n").join("").repeat(5)
  outcome = run(setup, :tokens, replay_of(burst, setup))
  expect outcome.tally.blind_placements < 5 and outcome.mean_wait() < 2ms
}

type Crowd = Int where 1 <= it <= 30
type Micros = Int where 0 <= it <= 999

test "workers that start together never leave more than their share of tokens on the way" (
  workers: Crowd,
  latency: Crowd,
  spare_lease: Micros,
  restart: Micros?,
) {
  lease = 1us * (5 * latency + spare_lease)
  setup = Scenario { ..still, workers, latency: 1us * latency, lease }
  start = restart.map(at => 1us * (at + 1)) else 0s
  crashes = List.filled_by(workers, id => "crash {start - 1us} worker {id + 1} 1us\n").join("")
  day = replay_of("job 1h 1 1s\n{if restart is none { "" } else { crashes }}", setup)
  var world = Simulation(setup, :tokens, day)

  trip = network.longest_delay(setup.latency) + 1us
  world.run_until(start + trip)
  while world.agenda.pop_before(start + lease * 3) is some((at, event)) {
    world.apply(at, event)
    tokens = world.dispatchers.flat_map(node => node.shelf.tokens.values())
    on_offer = Set.of(tokens.filter(token => token.expires > at).map(token => token.worker))
    expect workers - on_offer.size <= trip * workers / lease + 1
    expect tokens.all(token => token.expires <= at + lease)
  }
}

type Delay = long_job | long_outage | long_outage_with_held_job

fn Delay.lines(self, length: Duration) -> Text {
  match self {
    :long_job => "job 1900ms 1 {length}"
    :long_outage => "job 1900ms 1 1s\ncrash 1999ms dispatcher 1 {length}"
    :long_outage_with_held_job =>
      "job 1900ms 1 1s\n".repeat(6) + "crash 1900001us dispatcher 1 {length}"
  }
}

test "a drain's work depends on its jobs, and not on how long it waits" (
  storm: Storm,
  entries: List<Entry>,
  delay: Delay,
) {
  setup = storm.scenario()
  lines = entries.map(entry => "{entry.line(setup)}\n").join("")
  for length in [1m, 24h * 365, 24h * 365 * 10_000] {
    var world = Simulation(setup, storm.policy, replay_of(lines + delay.lines(length), setup))
    world.run_until(setup.duration)
    refusals_before = world.tally.refusals
    before = copy world.network_tally
    world.drain()

    // A worker may have a few tokens for each try at placing a job, and one after each job that it
    // runs. A job is asked after whenever its age doubles, which the clock allows 60 times.
    tries = world.counts().accepted + world.tally.refusals
    tokens = world.network_tally.tokens_issued - before.tokens_issued
    expect tokens <= 4 * setup.workers * (1 + world.tally.refusals - refusals_before) + tries
    expect world.network_tally.messages - before.messages <= tokens + 150 * tries
  }
}

fn Simulation.has_use_for_tokens(self) -> Bool {
  @dispatchers.any(node => node.held.any(held => held.until >= @now))
    or @agenda.items().any(event => match event {
      :delivery(:to_worker(_, :assign(_, some(_))) | :to_dispatcher(_, :refuse(_))) => true
      else => false
    })
}

fn Simulation.renewing_workers(self) -> Set<Int> {
  var agenda = copy @agenda, workers = Set<Int>()
  while agenda.pop_before(eternity) is some((_, event)) {
    if event is :worker_timer(id, :wake) { workers.add(id) }
  }

  workers
}

test "a drain's idle workers renew their tokens for as long as a job could use one" {
  // The shortest lease, doubled tokens and a last-moment burst make for refusal after refusal.
  policy = each(Policy.tokens, :trading)
  crash = each("", "crash 99us dispatcher 1 3us", "crash 99us dispatcher 1 9us")
  var longest_use = 0s
  for seed in 0..100 {
    setup = Scenario {
      ..calm,
      seed,
      workers: 5,
      dispatchers: 3,
      duration: 100us,
      job_time: 20us,
      latency: 2us,
      lease: 10us,
      token_duplicates: 100,
      drain: true,
      jobs: policy,
    }

    day = replay_of("job 98us 1 30us\njob 98us 2 1us\njob 99us 3 1us\n".repeat(2) + crash, setup)
    var world = Simulation(setup, policy, day)
    world.run_until(setup.duration)
    while world.meter.live_jobs > 0 {
      world.drain_one_event()
      if not world.has_use_for_tokens() { continue }
      longest_use = max(longest_use, world.now - setup.duration)
      idle = world.live_workers().filter(id => world.workers[id].running is none)
      expect world.renewing_workers().has_all(Set.of(idle))
    }

    Model.after_run(setup, policy, day).expect_to_match(run(setup, policy, day))
  }

  // That's longer than any one try.
  expect longest_use > if policy == :trading { 14us } else { 7us }
}

// The clock stops during the fourth of these.
const age = 24h * 365 * 10_000

type Door = Int where 1 <= it <= 2
type Age = Int where 0 <= it <= 3
type Ages = Int where 1 <= it <= 3
data LongOutage { door: Door, start: Age, length: Ages }

test "a replay runs out of time, and at once, just if a job's dispatcher never comes back" (
  length: Ages,
  others: List<LongOutage>,
  policy: Policy,
) {
  outages = [LongOutage { door: 1, start: 0, length }] + others
  crashes = outages
    .map(outage => {
      "crash {50ms + age * outage.start} dispatcher {outage.door} {age * outage.length}\n"
    })
    .join("")

  day = replay_of("{crashes}job 0s 1 100ms", calm)
  setup = Scenario { ..calm, duration: day.duration(), drain: true }
  is_never_back = [0, 1, 2, 3].all(now => {
    outages.any(outage => outage.door == 1 and outage.start <= now < outage.start + outage.length)
  })

  if is_never_back {
    expect run(setup, policy, day) fails OutOfTime {}
  } else {
    // Only random placement can get through that much quiet time.
    expect run(setup, :random, day).jobs.in_doubt == 1
  }

  // Nothing waits for a dispatcher whose job finished before it crashed.
  expect run(setup, :random, replay_of("{crashes}job 0s 1 1ms", calm)).jobs.finished == 1
}
