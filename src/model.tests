// A slow, plain simulator. It starts from the real one's nodes, network, arrivals and first events,
// and shares none of its logic. It keeps lists of what happened, and counts them only at the end.
//
// Keep it apart from the code that it checks, however alike they look, or one slip could change
// both.
import ./dispatcher { Dispatcher }
import ./event { Event }
import ./journal { Fate, Record, Start, Verdict }
import ./ledger { Counts }
import ./meter { Waits }
import ./network { Network, longest_delay }
import ./opening { Arrivals }
import ./protocol { DispatcherId, Job, Message, Node }
import ./replay { Replay }
import ./scenario { Policy, Scenario }
import ./simulation { Simulation }
import ./tally { NetworkTally, Tally }
import ./token { Token, WorkerId }
import ./trial { Outcome }
import ./worker { Worker }

pub data Model {
  setup: Scenario,
  arrivals: Arrivals,
  network: Network,
  workers: List<Worker>,
  dispatchers: List<Dispatcher>,
  pending: List<(Duration, Event)>,
  now: Duration = 0s,
  down: List<Node> = [],  // A node is listed once for each outage that it's in.
  sent: List<Message> = [],
  undelivered: List<Message> = [],
  arrived: List<Job> = [],
  turned_away: List<Job> = [],
  started: List<(Job, WorkerId, Duration)> = [],
  crashed_with: List<Job> = [],
  finished: List<Job> = [],
  claimed: List<Job> = [],
  idle_when_queued: List<Int> = [],  // for each job that queued, how many workers were idle
  waits: List<Duration> = [],
  sent_in_time: Size = 0,  // how many of `sent` came before the drain
  undelivered_in_time: Size = 0,
  doubts: List<(DispatcherId, WorkerId, Duration)> = [],  // since each dispatcher's last crash
  last_told: Map<DispatcherId, Duration> = Map(),
  passed_over: Int = 0,   // jobs that took a token when an avoided worker's was fresher
  last_resorts: Int = 0,  // jobs that took an avoided worker's token
  last_try: Duration,     // the end of the run, or the latest refusal after that
  try_time: Duration,     // the longest that a try at placing a job can take
  spare_network: Network,
}

pub fn Model.after_run(setup: Scenario, policy: Policy, day: Replay? = none) -> Model {
  var model = Model(setup, policy, day)
  while model.next_event() is some((at, event)) { model.step(at, event) }
  model
}

fn Model.new(setup: Scenario, policy: Policy, day: Replay?) -> Model {
  world = Simulation(setup, policy, day)
  var first_events = copy world.agenda, pending = List<(Duration, Event)>()
  while first_events.pop_before(24h) is some(next) { pending.push(next) }

  round_trip = longest_delay(setup.latency) * 2 + 1us
  Model {
    setup,
    arrivals: world.arrivals,
    network: world.network,
    workers: world.workers,
    dispatchers: world.dispatchers,
    pending,
    last_try: setup.duration,
    try_time: setup.dispatcher_config(policy).patience + round_trip,
    spare_network: world.network,
  }
}

// Returns none when the run is over. A drain has no arrivals or crashes.
fn Model.next_event(edit self) -> (Duration, Event)? {
  while @pending.find_min_by(next => next.0) is some(index) {
    (at, event) = @pending.remove(index)
    if at >= @setup.duration {
      if not @setup.drain or @is_drained() { return none }
      if event is :arrival(_) | :crash(_) { continue }
    }

    return (at, event)
  }

  none
}

fn Model.is_drained(self) -> Bool {
  jobs = @jobs()
  jobs.accepted == jobs.finished + jobs.in_doubt and jobs.accepted == @finished.size + @lost_jobs()
}

fn Model.step(edit self, at: Duration, event: Event) {
  @now = at
  if event is :delivery(:to_dispatcher(_, :refuse(_))) { @last_try = max(@last_try, at) }
  is_needless_renewal = event is :worker_timer(_, :wake) and at > @last_try + @try_time
  if is_needless_renewal { @apply_on_spare_network(event) } else { @apply(event) }
  if at < @setup.duration {
    @sent_in_time = @sent.size
    @undelivered_in_time = @undelivered.size
  }
}

// Idle workers here renew their tokens to the very end. Where the real ones don't, the token goes
// by the spare network, so as not to change how chance falls for the other messages. The figures
// then differ if such a token makes any difference to a job.
fn Model.apply_on_spare_network(edit self, event: Event) {
  swap(edit @network, edit @spare_network)
  @apply(event)
  swap(edit @network, edit @spare_network)
}

fn Model.apply(edit self, event: Event) {
  match event {
    :arrival(job) => {
      if @arrivals.next_job() is some(next) { @pending.push((next.arrival, :arrival(next))) }
      @arrived.push(job)
      if not @tell_dispatcher(job.dispatcher, :arrive(job)) { @turned_away.push(job) }
    }
    :delivery(message) => {
      was_heard = match message {
        :to_worker(id, body) => @tell_worker(id, :receive(body))
        :to_dispatcher(id, body) => @tell_dispatcher(id, :receive(body))
      }

      if not was_heard { @undelivered.push(message) }
    }
    :worker_timer(id, timer) => _ = @tell_worker(id, timer)
    :dispatcher_timer(id, timer) => _ = @tell_dispatcher(id, timer)
    :crash(node) => {
      @down.push(node)
      @doubts.retain(doubt => node != :dispatcher(doubt.0))
      @pending.retain(next => not (next.1 is :dispatcher_timer(id, _) and node == :dispatcher(id)))
      :worker(id) = node else return
      if @workers[id].running is some(job) { @crashed_with.push_unique(job) }
      for job in @workers[id].queue { @crashed_with.push_unique(job) }
    }
    :recovery(node) => {
      @down.remove(@down.find(node) else panic("it had crashed"))
      _ = match node {
        :worker(id) => @tell_worker(id, :boot)
        :dispatcher(id) => @tell_dispatcher(id, :boot)
      }
    }
  }
}

// Returns false if the worker is down.
fn Model.tell_worker(edit self, id: WorkerId, event: worker.Event) -> Bool {
  if @down.has(:worker(id)) { return false }
  if event is :receive(:assign(_, none)) and @workers[id].running is not none {
    var idle = 0
    for other, node in @workers {
      if node.running is none and not @down.has(:worker(other)) { idle += 1 }
    }

    @idle_when_queued.push(idle)
  }

  running = @workers[id].running
  for action in @workers[id].handle(@now, event) {
    match action {
      :send(message) => {
        if message is :to_dispatcher(_, :report(_, :finished)) {
          @finished.push(running else panic("it was running a job"))
        }

        @send(message)
      }
      :wake_at(at) => {
        @pending.retain(next => next.1 != :worker_timer(id, :wake))
        @pending.push((at, :worker_timer(id, :wake)))
      }
      :run(job) => {
        if event is :receive(:assign(_, some(_))) { @claimed.push(job) }
        @waits.push(@now - job.arrival)
        @started.push((job, id, @now))
        @pending.push((@now + job.work, :worker_timer(id, :done(job.id))))
      }
    }
  }

  true
}

// Returns false if the dispatcher is down.
fn Model.tell_dispatcher(edit self, id: DispatcherId, event: dispatcher.Event) -> Bool {
  if @down.has(:dispatcher(id)) { return false }
  if event is not :boot and @last_told.get(id) != @now { @expect_no_needless_hold(id, @now - 1us) }
  @last_told[id] = @now
  before = copy @dispatchers[id]
  actions = @dispatchers[id].handle(@now, event)
  @note_doubts(id, before)
  @check_placements(id, actions)
  @expect_no_needless_hold(id, @now)
  for action in actions {
    match action {
      :send(message) => @send(message)
      :wake_at(at) => @pending.push((at, :dispatcher_timer(id, :wake)))
      :check_at(at, job) => @pending.push((at, :dispatcher_timer(id, :check(job))))
    }
  }

  true
}

fn Model.note_doubts(edit self, id: DispatcherId, before: Dispatcher) {
  for job, status in copy @dispatchers[id].ledger.open {
    if status != :in_doubt or before.ledger.open.get(job) == :in_doubt { continue }
    sent = @sent.last_where(message => message is :to_worker(_, _) and message.job()?.id == job)
    some(:to_worker(worker, _)) = sent else panic("it had been sent")
    @doubts.push((id, worker, @now))
  }
}

// The workers that this dispatcher isn't avoiding, or all of them if it's avoiding all.
fn Model.wanted_workers(self, id: DispatcherId, at: Duration) -> List<Int> {
  everyone = List.filled_by(@workers.size, worker => Int(worker))
  time = @setup.avoid else return everyone
  others = everyone.filter(worker => {
    not @doubts.any(doubt => doubt.0 == id and doubt.1 == worker and at < doubt.2 + time)
  })

  if others.is_empty() { everyone } else { others }
}

fn Model.expect_no_needless_hold(self, id: DispatcherId, at: Duration) {
  if @dispatchers[id].held.is_empty() { return }
  wanted = @wanted_workers(id, at)
  expect @dispatchers[id].shelf.tokens.all(
    (worker, token) => token.expires <= at or not wanted.has(worker)
  )
}

fn freshest(tokens: [Token]) -> Token? { tokens.max_by(token => (token.expires, token.worker)) }

// Goes backward, to put each token that was spent back among those that the dispatcher had.
fn Model.check_placements(edit self, id: DispatcherId, actions: [dispatcher.Action]) {
  var tokens = @dispatchers[id].shelf.tokens.values().filter(token => token.expires > @now)
  for action in reverse actions {
    :send(:to_worker(worker, :assign(_, spent))) = action else continue
    if spent is some(token) { tokens.push(token) }
    wanted = @wanted_workers(id, @now)
    expect spent
      == (freshest(tokens.filter(token => wanted.has(token.worker))) else freshest(tokens))
    expect spent is not none or wanted.has(worker)
    if spent != freshest(tokens) { @passed_over += 1 }
    if not wanted.has(worker) { @last_resorts += 1 }
  }
}

fn Model.send(edit self, message: Message) {
  @sent.push(message)
  delays: List<Duration> = match @network.carry(message) {
    :lost => []
    :once(delay) => [delay]
    :twice(first, second) => [first, second]
  }

  if delays.is_empty() { @undelivered.push(message) }
  for delay in delays { @pending.push((@now + delay, :delivery(message))) }
}

fn volunteered_in(messages: [Message]) -> Int {
  messages.count(message => message is :to_dispatcher(_, :volunteer(_)))
}

pub fn loan_sizes_in(messages: [Message]) -> List<Int> {
  messages.filter_map(message => {
    :to_dispatcher(_, :lend(tokens)) = message else return none
    Int(tokens.size)
  })
}

pub fn Model.tally(self) -> Tally {
  Tally {
    turned_away: @turned_away.size,
    claims: @claimed.size,
    refusals: @sent.count(message => message is :to_dispatcher(_, :refuse(_))),
    blind_placements: @sent.count(message => message is :to_worker(_, :assign(_, none))),
    queued_beside_idle: @idle_when_queued.count(idle => idle > 0),
  }
}

fn Model.network_tally(self) -> NetworkTally {
  sent = @sent[..@sent_in_time]
  undelivered = @undelivered[..@undelivered_in_time]
  NetworkTally {
    tokens_issued: volunteered_in(sent),
    tokens_lent: loan_sizes_in(sent).sum(),
    tokens_lost: volunteered_in(undelivered) + loan_sizes_in(undelivered).sum(),
    messages: sent.size,
  }
}

fn Model.jobs(self) -> Counts {
  statuses = @dispatchers.flat_map(node => node.ledger.open.values())
  Counts {
    accepted: @dispatchers.sum(node => node.ledger.accepted),
    waiting: statuses.count(status => status == :waiting),
    running: statuses.count(status => status == :running),
    finished: @dispatchers.sum(node => node.ledger.finished),
    in_doubt: statuses.count(status => status == :in_doubt),
  }
}

pub fn Model.lost_jobs(self) -> Int {
  @crashed_with.size + @undelivered.count(
    message => message is :to_worker(_, :assign(_, _)) | :to_dispatcher(_, :refuse(_))
  )
}

// The shortest wait that at least this share of the jobs didn't exceed.
fn Model.percentile(self, percent: Int) -> Duration? {
  for index, wait in @waits.sorted() {
    if (index + 1) * 100 >= @waits.size * percent { return wait }
  }

  none
}

fn Model.summary_of_waits(self) -> Waits? {
  longest = try @waits.max()
  Waits {
    mean: 1us * (@waits.sum(wait => wait.micros()) / @waits.size),
    median: try @percentile(50),
    p95: try @percentile(95),
    p99: try @percentile(99),
    longest,
  }
}

fn Model.record(self, job: Job) -> Record {
  if @turned_away.has(job) { return Record { job, fate: :turned_away } }
  start = @started.first_where(entry => entry.0 == job).map(((_, worker, at)) => Start {
    wait: at - job.arrival,
    worker,
    placement: if @claimed.has(job) { :token } else { :blind },
  })

  var fate: Fate = if start is none { :waiting } else { :running }
  if @finished.has(job) { fate = :finished }
  if @crashed_with.has(job) or @undelivered.any(message => message.job() == job) { fate = :lost }
  status = @dispatchers[job.dispatcher].ledger.open.get(job.id)
  Record { job, fate, start, counted: Verdict.from_name(status?.name else "finished") }
}

// The audit covers the idleness.
pub fn Model.expect_to_match(self, outcome: Outcome) {
  expect outcome.tally == @tally()
  expect outcome.network_tally == @network_tally()
  expect outcome.jobs == @jobs()
  expect outcome.lost_jobs == @lost_jobs()
  expect outcome.waits == @summary_of_waits()
  if outcome.journal is some(log) {
    expect log.records.values() == @arrived.map(job => @record(job))
  }
}
