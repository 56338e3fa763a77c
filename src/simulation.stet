// Runs the nodes on the simulated network, one event at a time.
import random { Rng }
import ./agenda { Agenda }
import ./dispatcher { Dispatcher }
import ./event { Event }
import ./journal { Journal, Placement, Start, Verdict }
import ./ledger { Counts }
import ./meter { Idleness, Meter, Waits }
import ./network { Network }
import ./opening { Arrivals, Opening }
import ./protocol { DispatcherId, Job, Message, Node }
import ./replay { Replay }
import ./scenario { Policy, Scenario }
import ./tally { NetworkTally, Tally }
import ./token { WorkerId }
import ./traffic { eternity }
import ./worker { Worker }

pub data Outcome {
  policy: Policy,
  jobs: Counts,
  lost_jobs: Int,
  waits: Waits?,
  idleness: Idleness,
  tally: Tally,
  network_tally: NetworkTally,
  journal: Journal? = none,
}

// A drain would have to go on past the longest Duration.
pub data OutOfTime {}

type Simulation {
  now: Duration = 0s,
  agenda: Agenda<Event, Node>,
  arrivals: Arrivals,
  network: Network,
  workers: List<Worker>,
  dispatchers: List<Dispatcher>,
  outages: Map<Node, Int> = Map(),  // A node stays down until the last of its outages ends.
  meter: Meter,
  tally: Tally = Tally {},
  network_tally: NetworkTally = NetworkTally {},
  journal: Journal?,
  // A job that arrives or is refused is sent within its dispatcher's patience, and a round trip
  // later it has been refused again or never will be. One that a crash holds up for longer goes
  // blindly, since its dispatcher comes back with no tokens.
  longest_try: Duration,
  tokens_wanted_until: Duration,  // the end of the last try that can have begun
}

// With a replay, its jobs and crashes take the place of those that the scenario would draw.
pub fn run(setup: Scenario, policy: Policy, day: Replay? = none) -> Outcome {
  claim if succeeds { result.jobs.add_up() }
  claim if fails { setup.drain }
  claim if succeeds and setup.drain { result.jobs.waiting == 0 and result.jobs.running == 0 }

  var world = Simulation(setup, policy, day)
  if setup.drain and day is some(log) {
    // A dispatcher that never comes back can't settle its jobs. That's known as it crashes, which
    // may be thousands of years before the drain would begin.
    for (at, door) in log.last_crashes(setup.duration) {
      world.run_until(at)
      if not world.dispatchers[door].ledger.counts().are_settled() { fail OutOfTime {} }
    }
  }

  world.run_until(setup.duration)
  world.meter.advance(setup.duration)

  // These leave out the drain, whose length differs from one policy to the next.
  idleness = world.meter.idleness
  network_tally = world.network_tally

  if setup.drain { world.drain() }
  if edit world.journal is some(log) { log.close(job => verdict(world.dispatchers[job.door], job)) }
  Outcome {
    policy,
    jobs: world.counts(),
    lost_jobs: world.meter.lost_jobs,
    waits: world.meter.waits(),
    idleness,
    tally: world.tally,
    network_tally,
    journal: world.journal.take(),
  }
}

// What a dispatcher says of a job that it accepted.
fn verdict(node: Dispatcher, job: Job) -> Verdict {
  status = node.ledger.open.get(job.id) else return :finished
  match status {
    :waiting => :waiting
    :running => :running
    :in_doubt => :in_doubt
  }
}

// Each part has its own generator, so that every policy meets the same jobs and crashes.
fn fork(edit seeds: Rng) -> Rng { random.new(seeds.next()) }

fn Simulation.new(setup: Scenario, policy: Policy, day: Replay? = none) -> Simulation {
  var seeds = random.new(setup.seed)
  traffic_rng = fork(edit seeds)
  worker_config = setup.worker_config(policy)
  config = setup.dispatcher_config(policy)
  longest_try = config.patience + setup.answer_time()
  network = Network(setup.network_config(), fork(edit seeds))
  workers = List.filled_by(setup.workers, id => Worker(id, worker_config, fork(edit seeds)))
  dispatchers = List.filled_by(setup.dispatchers, id => Dispatcher(id, config, fork(edit seeds)))
  Opening { agenda, arrivals } = take match day {
    some(log) => opening.replayed(setup, log)
    none => opening.drawn(setup, traffic_rng, edit seeds)
  }

  var world = Simulation {
    agenda,
    arrivals,
    network,
    workers,
    dispatchers,
    meter: Meter(setup.workers),
    journal: if setup.jobs == policy { Journal() } else { none },
    longest_try,
    tokens_wanted_until: setup.duration + longest_try,
  }

  world.schedule_arrival()
  world
}

fn Simulation.schedule_arrival(edit self) {
  if @arrivals.next_job() is some(job) { @agenda.add(job.arrival, :arrival(job)) }
}

fn Simulation.counts(self) -> Counts {
  ledger.total(@dispatchers.map(node => node.ledger.counts()))
}

fn Simulation.run_until(edit self, end: Duration) {
  while @agenda.pop_before(end) is some((at, event)) { @apply(at, event) }
}

// Stops at the first event after which every job has ended, and is counted as finished or in doubt.
fn Simulation.drain(edit self) {
  while @meter.live_jobs > 0 { @drain_one_event() }

  // Counting after each event would be slow, so this waits for one job at a time. Late news can
  // take an earlier job out of doubt meanwhile, so it then counts again.
  while not @counts().are_settled() {
    for door in 0..@dispatchers.size {
      for id in @dispatchers[door].ledger.open.keys() {
        while @dispatchers[door].ledger.open.get(id) is some(:waiting | :running) {
          @drain_one_event()
        }
      }
    }
  }
}

// Idle workers stop renewing their tokens once no job could use one, so waiting costs next to
// nothing.
fn Simulation.drain_one_event(edit self) {
  (at, event) = @agenda.pop_before(eternity) else fail OutOfTime {}
  match event {
    :arrival(_) => return
    :worker_timer(_, :wake) if at > @tokens_wanted_until => return
    :delivery(:to_dispatcher(_, :refuse(_))) => @tokens_wanted_until = at + @longest_try
    else => {}
  }

  @apply(at, event)
}

// With the drain as a second caller, this would be left out of line, which slows every run.
inline fn Simulation.apply(edit self, at: Duration, event: Event) {
  @now = at
  @meter.advance(at)
  match event {
    :arrival(job) => @admit(job)
    :delivery(message) => @deliver(message)
    :worker_timer(id, timer) => if @is_up(:worker(id)) { @step_worker(id, timer) }
    :dispatcher_timer(id, timer) => @step_dispatcher(id, timer)
    :crash(node) => @crash(node)
    :recovery(node) => @recover(node)
  }
}

fn Simulation.is_up(self, node: Node) -> Bool { not @outages.has(node) }

// A crashed node gets no events, and drops what it had in memory when it boots.
fn Simulation.crash(edit self, node: Node) {
  if node is :worker(id) and @is_up(node) {
    if @workers[id].running is some(job) { @lose_job(job) }
    for job in copy @workers[id].queue { @lose_job(job) }
    @meter.crash_worker()
  }

  @agenda.cancel(node)
  @outages.increment(node)
}

fn Simulation.recover(edit self, node: Node) {
  @outages[node] -= 1
  if @outages[node] > 0 { return }
  _ = @outages.swap_remove(node)
  match node {
    :dispatcher(id) => @step_dispatcher(id, :boot)
    :worker(id) => {
      @meter.recover_worker()
      @step_worker(id, :boot)
    }
  }
}

fn Simulation.admit(edit self, job: Job) {
  @schedule_arrival()
  is_accepted = @is_up(:dispatcher(job.door))
  if edit @journal is some(log) { log.arrive(job, is_accepted) }
  if not is_accepted {
    @tally.turned_away += 1
    return
  }

  @meter.accept(job)
  @step_dispatcher(job.door, :arrive(job))
}

fn Simulation.deliver(edit self, message: Message) {
  match message {
    :to_dispatcher(id, body) if @is_up(:dispatcher(id)) => @step_dispatcher(id, :receive(body))
    :to_worker(id, body) if @is_up(:worker(id)) => @step_worker(id, :receive(body))
    else => @lose(message)
  }
}

fn Simulation.step_worker(edit self, id: WorkerId, event: worker.Event) {
  edit node = @workers[id]
  queued = node.queue.size
  if event is :done(job) and node.running?.id == job {
    @meter.finish()
    if edit @journal is some(log) { log.finish(job) }
  }

  actions = node.handle(@now, event)
  if node.queue.size > queued and @meter.idle_workers() > 0 { @tally.queued_beside_idle += 1 }

  for action in actions {
    match action {
      :send(message) => @send(message)
      :wake_at(at) => {
        @agenda.cancel(:worker(id))
        @agenda.add(at, :worker_timer(id, :wake))
      }
      :run(job) => {
        has_token = event is :receive(:assign(_, some(_)))
        if has_token { @tally.claims += 1 }
        @meter.start(job)
        if edit @journal is some(log) {
          placement: Placement = if has_token { :token } else { :blind }
          log.start(job.id, Start { wait: @now - job.arrival, worker: id, placement })
        }

        @agenda.add(@now + job.work, :worker_timer(id, :done(job.id)))
      }
    }
  }
}

fn Simulation.step_dispatcher(edit self, id: DispatcherId, event: dispatcher.Event) {
  for action in @dispatchers[id].handle(@now, event) {
    match action {
      :send(message) => @send(message)
      :wake_at(at) => @agenda.add(at, :dispatcher_timer(id, :wake))
      :check_at(at, job) => @agenda.add(at, :dispatcher_timer(id, :check(job)))
    }
  }
}

fn Simulation.send(edit self, message: Message) {
  @tally.count_sent(message)
  @network_tally.count_sent(message)
  match @network.carry(message) {
    :lost => @lose(message)
    :once(delay) => @agenda.add(@now + delay, :delivery(message))
    :twice(first, second) => for delay in [first, second] {
      @agenda.add(@now + delay, :delivery(message))
    }
  }
}

fn Simulation.lose_job(edit self, job: Job) {
  @meter.lose(job)
  if edit @journal is some(log) { log.lose(job.id) }
}

fn Simulation.lose(edit self, message: Message) {
  if message.job() is some(job) { @lose_job(job) }
  @network_tally.count_lost(message)
}
