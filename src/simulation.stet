// Runs the nodes on the simulated network, one event at a time.
import random { Rng }
import ./agenda { Agenda }
import ./dispatcher { Dispatcher }
import ./event { Event }
import ./journal { Journal, Placement, Start, Verdict }
import ./ledger { Counts }
import ./meter { Idleness, Meter }
import ./network { Network }
import ./opening { Arrivals, Opening }
import ./protocol { DispatcherId, Job, Message, Node }
import ./replay { Replay }
import ./scenario { Policy, Scenario }
import ./tally { NetworkTally, Tally }
import ./token { WorkerId }
import ./worker { Worker }

pub type Simulation {
  pub readonly now: Duration = 0s,
  pub readonly agenda: Agenda<Event, Node>,
  pub readonly arrivals: Arrivals,
  pub readonly network: Network,
  pub readonly workers: List<Worker>,
  pub readonly dispatchers: List<Dispatcher>,
  pub readonly meter: Meter,
  pub readonly tally: Tally = Tally {},
  pub readonly network_tally: NetworkTally = NetworkTally {},
  outages: Map<Node, Int> = Map(),  // A node stays down until the last of its outages ends.
  journal: Journal?,
}

// Each part has its own generator, so that every policy meets the same jobs and crashes.
fn fork(edit seeds: Rng) -> Rng { random.new(seeds.next()) }

// With a replay, its jobs and crashes take the place of those that the scenario would draw.
pub fn Simulation.new(setup: Scenario, policy: Policy, day: Replay? = none) -> Simulation {
  var seeds = random.new(setup.seed)
  traffic_rng = fork(edit seeds)
  worker_config = setup.worker_config(policy)
  config = setup.dispatcher_config(policy)
  network = Network(setup.network_config(), fork(edit seeds))
  workers = List.filled_by(setup.workers, id => Worker(id, worker_config, fork(edit seeds)))
  dispatchers = List.filled_by(setup.dispatchers, id => Dispatcher(id, config, fork(edit seeds)))
  Opening { agenda, arrivals } = take match day {
    some(log) => opening.replayed(setup, log)
    none => opening.drawn(setup, traffic_rng, edit seeds)
  }

  var world = Simulation {
    agenda,
    arrivals,
    network,
    workers,
    dispatchers,
    meter: Meter(setup.workers),
    journal: if setup.jobs == policy { Journal() } else { none },
  }

  world.schedule_arrival()
  world
}

pub fn Simulation.is_up(self, node: Node) -> Bool { not @outages.has(node) }

pub fn Simulation.counts(self) -> Counts {
  ledger.total(@dispatchers.map(node => node.ledger.counts()))
}

// The idleness from the start until `end`. Every event before then must have been applied.
pub fn Simulation.measure_idleness(edit self, end: Duration) -> Idleness {
  @meter.advance(end)
  @meter.idleness
}

// Hands over the journal, if one was kept, with what the dispatchers now say of each job.
pub fn Simulation.close_journal(edit self) -> Journal? {
  if edit @journal is some(log) { log.close(job => verdict(@dispatchers[job.dispatcher], job)) }
  @journal.take()
}

// What a dispatcher says of a job that it accepted.
fn verdict(node: Dispatcher, job: Job) -> Verdict {
  status = node.ledger.open.get(job.id) else return :finished
  match status {
    :waiting => :waiting
    :running => :running
    :in_doubt => :in_doubt
  }
}

// Much of a run's time goes on moving the agenda's entries, which vector instructions do faster.
pub simd fn Simulation.run_until(edit self, end: Duration) {
  while @next_event(end) is some((at, event)) { @apply(at, event) }
}

// Takes the next event that's due before `end` off the agenda, for the caller to apply or to drop.
pub fn Simulation.next_event(edit self, end: Duration) -> (Duration, Event)? {
  @agenda.pop_before(end)
}

// With the drain as a second caller, this would be left out of line, which slows every run.
pub inline fn Simulation.apply(edit self, at: Duration, event: Event) {
  @now = at
  @meter.advance(at)
  match event {
    :arrival(job) => @admit(job)
    :delivery(message) => @deliver(message)
    :worker_timer(id, timer) => if @is_up(:worker(id)) { @step_worker(id, timer) }
    :dispatcher_timer(id, timer) => @step_dispatcher(id, timer)
    :crash(node) => @crash(node)
    :recovery(node) => @recover(node)
  }
}

// A crashed node gets no events, and drops what it had in memory when it boots.
fn Simulation.crash(edit self, node: Node) {
  if node is :worker(id) and @is_up(node) {
    if @workers[id].running is some(job) { @lose_job(job) }
    for job in copy @workers[id].queue { @lose_job(job) }
    @meter.crash_worker()
  }

  @agenda.cancel(node)
  @outages.increment(node)
}

fn Simulation.recover(edit self, node: Node) {
  @outages[node] -= 1
  if @outages[node] > 0 { return }
  _ = @outages.swap_remove(node)
  match node {
    :dispatcher(id) => @step_dispatcher(id, :boot)
    :worker(id) => {
      @meter.recover_worker()
      @step_worker(id, :boot)
    }
  }
}

fn Simulation.schedule_arrival(edit self) {
  if @arrivals.next_job() is some(job) { @agenda.add(job.arrival, :arrival(job)) }
}

fn Simulation.admit(edit self, job: Job) {
  @schedule_arrival()
  is_accepted = @is_up(:dispatcher(job.dispatcher))
  if edit @journal is some(log) { log.arrive(job, is_accepted) }
  if not is_accepted {
    @tally.turned_away += 1
    return
  }

  @meter.accept(job)
  @step_dispatcher(job.dispatcher, :arrive(job))
}

fn Simulation.deliver(edit self, message: Message) {
  match message {
    :to_dispatcher(id, body) if @is_up(:dispatcher(id)) => @step_dispatcher(id, :receive(body))
    :to_worker(id, body) if @is_up(:worker(id)) => @step_worker(id, :receive(body))
    else => @lose(message)
  }
}

fn Simulation.step_worker(edit self, id: WorkerId, event: worker.Event) {
  edit node = @workers[id]
  queued = node.queue.size
  if event is :done(job) and node.running?.id == job {
    @meter.finish()
    if edit @journal is some(log) { log.finish(job) }
  }

  actions = node.handle(@now, event)
  if node.queue.size > queued and @meter.idle_workers() > 0 { @tally.queued_beside_idle += 1 }

  for action in actions {
    match action {
      :send(message) => @send(message)
      :wake_at(at) => {
        @agenda.cancel(:worker(id))
        @agenda.add(at, :worker_timer(id, :wake))
      }
      :run(job) => {
        has_token = event is :receive(:assign(_, some(_)))
        if has_token { @tally.claims += 1 }
        @meter.start(job)
        if edit @journal is some(log) {
          placement: Placement = if has_token { :token } else { :blind }
          log.start(job.id, Start { wait: @now - job.arrival, worker: id, placement })
        }

        @agenda.add(@now + job.work, :worker_timer(id, :done(job.id)))
      }
    }
  }
}

fn Simulation.step_dispatcher(edit self, id: DispatcherId, event: dispatcher.Event) {
  for action in @dispatchers[id].handle(@now, event) {
    match action {
      :send(message) => @send(message)
      :wake_at(at) => @agenda.add(at, :dispatcher_timer(id, :wake))
      :check_at(at, job) => @agenda.add(at, :dispatcher_timer(id, :check(job)))
    }
  }
}

fn Simulation.send(edit self, message: Message) {
  @tally.count_sent(message)
  @network_tally.count_sent(message)
  match @network.carry(message) {
    :lost => @lose(message)
    :once(delay) => @agenda.add(@now + delay, :delivery(message))
    :twice(first, second) => for delay in [first, second] {
      @agenda.add(@now + delay, :delivery(message))
    }
  }
}

fn Simulation.lose_job(edit self, job: Job) {
  @meter.lose(job)
  if edit @journal is some(log) { log.lose(job.id) }
}

fn Simulation.lose(edit self, message: Message) {
  if message.job() is some(job) { @lose_job(job) }
  @network_tally.count_lost(message)
}
