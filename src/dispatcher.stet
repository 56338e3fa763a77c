// The rules that a dispatcher follows. It's given an event and the time, and says what to do.
import random { Rng }
import ./avoidance { Avoidance }
import ./follow_up { FollowUps, Timing }
import ./ledger { Ledger }
import ./protocol { DispatcherId, Job, JobId, Message, ToDispatcher }
import ./shelf { Shelf }
import ./token { Token, WorkerId }

pub type AvoidTime = Duration where it > 0s

pub data Config {
  workers: Size,
  dispatchers: Size,
  patience: Duration,       // how long a job is held for a token before it's placed blindly
  peers_to_ask: Size,       // for each job that finds no token
  recent_window: Duration,  // how long a job counts as recent
  follow_up: Timing,
  // How long a worker is avoided once a job there goes into doubt. With none, no worker ever is.
  avoid_time: AvoidTime? = none,
}

pub type Event =
  | arrive(Job)
  | receive(ToDispatcher)
  | wake
  | check(JobId)
  | boot  // It restarts with its durable records of jobs, but no tokens, timers or avoided workers.

pub type Action =
  | send(Message)
  | wake_at(Duration)          // Answer with `wake`.
  | check_at(Duration, JobId)  // Answer with `check`.

pub data Held { job: Job, until: Duration }

pub type Dispatcher {
  id: DispatcherId,
  config: Config,
  rng: Rng,
  pub readonly shelf: Shelf = Shelf(),
  pub readonly ledger: Ledger = Ledger(),
  pub readonly held: Deque<Held> = Deque(),
  avoidance: Box<Avoidance>? = none,  // It takes no room until a worker is avoided.
  follow_ups: FollowUps,
  recent_arrivals: Deque<Duration> = Deque(),  // when the recent jobs came
  alarm: Duration = 0s,  // when it last asked to be woken for the end of an avoidance
}
  // The tokens that are set aside are just those of the avoided workers.
  claim every worker, _ in @shelf.tokens {
    @shelf.prefers(worker) != (@avoidance is some(avoided) and avoided.has(worker))
  }

pub fn Dispatcher.new(id: DispatcherId, config: Config, rng: Rng) -> Dispatcher {
  Dispatcher { id, config, rng, follow_ups: FollowUps(config.follow_up) }
}

const nobody = Avoidance()

pub fn Dispatcher.avoided(self) -> read Avoidance {
  if @avoidance is some(avoided) { avoided } else { nobody }
}

pub spec fn Action.is_blind(self) -> Bool { self is :send(:to_worker(_, :assign(_, none))) }

pub spec fn Action.is_placement(self) -> Bool { self is :send(:to_worker(_, :assign(_, _))) }

pub spec fn Action.is_loan(self) -> Bool { self is :send(:to_dispatcher(_, :lend(_))) }

spec fn Action.is_refusal(self) -> Bool { self is :send(:to_dispatcher(_, :refuse(_))) }

// Whether it carries neither a job nor a loan.
spec fn Action.moves_nothing(self) -> Bool {
  not @is_placement() and not @is_loan() and not @is_refusal()
}

pub spec fn Action.spent(self) -> Token? {
  if self is :send(:to_worker(_, :assign(_, token))) { token } else { none }
}

pub spec fn Action.spends(self, token: Token) -> Bool {
  self is :send(:to_worker(worker, :assign(_, some(spent))))
    and spent == token
    and worker == token.worker
}

pub spec fn Action.lends(self, token: Token) -> Bool {
  self is :send(:to_dispatcher(_, :lend(tokens))) and tokens.has(token)
}

pub spec fn brings_newer(message: ToDispatcher, token: Token) -> Bool {
  match message {
    :volunteer(other) => other.voids(token)
    :lend(others) => others.any(other => other.voids(token))
    else => false
  }
}

pub spec fn brings(message: ToDispatcher, token: Token) -> Bool {
  match message {
    :volunteer(other) => other == token
    :lend(others) => others.has(token)
    else => false
  }
}

pub spec fn Event.brings(self, token: Token) -> Bool {
  self is :receive(message) and brings(message, token)
}

// The job that this event gives the dispatcher to place.
pub spec fn Event.job(self) -> Job? {
  match self {
    :arrive(job) | :receive(:refuse(job)) => job
    else => none
  }
}

pub spec fn Action.placed_jobs(self) -> [Job] {
  if self is :send(:to_worker(_, :assign(job, _))) { [job] } else { [] }
}

// The jobs that these actions send to workers, in order.
pub spec fn placed_jobs(actions: [Action]) -> [Job] {
  actions.flat_map(action => action.placed_jobs())
}

pub spec fn spends_tokens_first(actions: [Action]) -> Bool {
  every later in 0..actions.size {
    every earlier in 0..later {
      not actions[earlier].is_blind() or actions[later].spent() is none
    }
  }
}

pub spec fn Dispatcher.held_jobs(self) -> [Job] { @held.items().map(held => held.job) }

pub spec fn Dispatcher.avoided_until(self) -> read Map<WorkerId, Duration> { @avoided().until }

pub spec fn Dispatcher.avoids_all(self) -> Bool { @avoided_until().size >= @config.workers }

// Whether it holds an unexpired token from a worker that it isn't avoiding.
pub spec fn Dispatcher.has_unavoided_token(self, now: Duration) -> Bool {
  any worker, token in @shelf.tokens { token.expires > now and not @avoided().has(worker) }
}

// Whether this event has put a job at that worker in doubt.
pub spec fn Dispatcher.has_new_doubt(
  self,
  before: Dispatcher,
  event: Event,
  worker: WorkerId,
) -> Bool {
  event is :check(id)
    and before.follow_ups.worker_of(id) == worker
    and before.ledger.open.get(id) != :in_doubt
    and @ledger.open.get(id) == :in_doubt
}

// Unless every worker is avoided, a job goes to one that is only with its token, and only if no
// other worker's token is left.
pub spec fn Dispatcher.keeps_away(self, now: Duration, actions: [Action]) -> Bool {
  @avoids_all() or every action in actions {
    if action is :send(:to_worker(worker, :assign(_, token))) and @avoided().has(worker) {
      token is not none and not @has_unavoided_token(now)
    }
  }
}

// Whether a job that joins the line now can leave at once, or has a timer among these actions.
spec fn Dispatcher.sees_to_next_job(self, now: Duration, actions: [Action]) -> Bool {
  (@held.is_empty() and @has_wanted_token(now))
    or now + @config.patience <= now
    or actions.has(:wake_at(now + @config.patience))
}

pub fn Dispatcher.handle(edit self, now: Duration, event: Event) -> List<Action> {
  // No job is placed blindly while a token is left, even an avoided worker's.
  claim if @shelf.has_available(now) {
    every action in result { not action.is_blind() }
  }

  // Nor is one kept waiting, unless it's to avoid the workers whose tokens are left.
  claim if @has_unavoided_token(now) or (@avoids_all() and @shelf.has_available(now)) {
    @held.is_empty()
  }

  // Nor does a job go blindly ahead of one that then gets a token.
  claim spends_tokens_first(result)

  // That isn't achieved by throwing tokens away: short of a restart, one that goes is spent, lent,
  // expired or void.
  claim every worker, token in old @shelf.tokens {
    @shelf.tokens.get(worker) == token
      or token.expires <= now
      or event is :boot
      or (event is :receive(message) and brings_newer(message, token))
      or result.any(action => action.spends(token) or action.lends(token))
  }

  // A token that reaches the dispatcher is shelved or spent, unless one that's at least as new is.
  claim every token: Token {
    if event.brings(token) {
      @shelf.covers(token)
        or result.any(action => action.spent() is some(spent) and spent.covers(token))
    }
  }

  // No token is made up, and a restart leaves none.
  claim every worker, token in @shelf.tokens {
    event is not :boot and ((old @shelf.tokens).get(worker) == token or event.brings(token))
  }

  // So a job that's past its deadline when the dispatcher comes back goes blindly.
  claim if event is :boot {
    every action in result { action.spent() is none }
  }

  // Expired tokens don't pile up: one is here only if this event brought it.
  claim every _, token in @shelf.tokens { token.expires > now or event.brings(token) }

  // A token that's spent was here and unexpired. It goes to its own worker with one job, and is
  // gone.
  claim every action in result {
    if action.spent() is some(token) {
      ((old @shelf.tokens).get(token.worker) == token or event.brings(token))
        and token.expires > now
        and action.spends(token)
        and result.count(other => other.spends(token)) == 1
        and not @shelf.tokens.has(token.worker)
    }
  }

  // A token that's lent was here, goes to the peer that asked, and is neither kept nor spent.
  claim every action in result {
    if action is :send(:to_dispatcher(peer, :lend(tokens))) {
      (event is :receive(:borrow(borrower, _)) and peer == borrower) and every token in tokens {
        (old @shelf.tokens).get(token.worker) == token
          and not @shelf.tokens.has(token.worker)
          and not result.any(other => other.spends(token))
      }
    }
  }

  // A job that arrives or is refused joins the end of the line. Each job in line is either sent
  // once or still held, even across a restart, and no other job is sent.
  claim placed_jobs(result) + @held_jobs()
    == if event.job() is some(job) {
      (old self).held_jobs() + [job]
    } else {
      (old self).held_jobs()
    }

  // Nor is one passed to a peer.
  claim every action in result { action is not :send(:to_dispatcher(_, :refuse(_))) }

  // A job's deadline is set as it joins the line, and no event leaves the job at the head past its
  // deadline.
  claim every held in @held.items() {
    (old @held).items().has(held)
      or (event.job() == held.job and held.until == now + @config.patience)
  }

  claim if @held.first() is some(head) { now < head.until }

  // A job enters the ledger as it arrives, and stays there until it's reported finished.
  claim @ledger.accepted == old @ledger.accepted + (if event is :arrive(_) { 1 } else { 0 })
  claim if event is :arrive(job) { @ledger.open.get(job.id) == :waiting }
  claim every id, _ in old @ledger.open {
    @ledger.open.has(id) or event == :receive(:report(id, :finished))
  }

  // Its status follows the news of it. With no news it can only become doubtful, when the job is
  // checked on or the dispatcher restarts.
  claim every id, status in old @ledger.open {
    match event {
      :receive(:report(about, progress)) if about == id =>
        @ledger.open.get(id) == status.after(progress)
      :receive(:refuse(job)) if job.id == id => @ledger.open.get(id) == status.after(:waiting)
      :check(about) if about == id =>
        @ledger.open.get(id) == status or @ledger.open.get(id) == :in_doubt
      :boot => @ledger.open.get(id) == status or @ledger.open.get(id) == :in_doubt
      else => @ledger.open.get(id) == status
    }
  }

  claim every id, _ in @ledger.open {
    (old @ledger.open).has(id) or (event is :arrive(job) and job.id == id)
  }

  // A worker is avoided only from when a job there goes into doubt, and for just the given time. A
  // restart ends that.
  claim every worker, end in @avoided_until() {
    (event is not :boot and (old self).avoided_until().get(worker) == end and now < end)
      or ((@config.avoid_time is some(time) and end == now + time)
        and @has_new_doubt(old self, event, worker))
  }

  // Each such doubt starts the time again, and nothing else but a restart cuts it short.
  claim every worker: WorkerId {
    if @config.avoid_time is some(time) and @has_new_doubt(old self, event, worker) {
      @avoided_until().get(worker) == now + time
    } else if (old self).avoided_until().get(worker) is some(end) and now < end {
      event is :boot or @avoided_until().get(worker) == end
    }
  }

  claim @keeps_away(now, result)

  // A job that's left in line has a timer for its deadline, if that's still to come.
  claim if event.job() is not none and not @held.is_empty() {
    result.has(:wake_at(now + @config.patience)) or now + @config.patience <= now
  }

  @forget_old_arrivals(now)
  @shelf.drop_expired(now)
  @end_avoidances(now)
  actions: List<Action> = match event {
    :arrive(job) => {
      @ledger.accept(job.id)
      @recent_arrivals.push_back(now)
      @hold(now, job)
    }
    :receive(message) => @receive(now, message)
    :wake => []
    :check(id) => @check(now, id)
    :boot => @recover(now)
  }

  if @held.is_empty() { return actions }
  actions + @place_held_jobs(now) + @set_alarm(now)
}

fn Dispatcher.receive(edit self, now: Duration, message: ToDispatcher) -> List<Action> {
  claim every action in result { not action.is_placement() and not action.is_refusal() }
  claim @held.items()
    == if message is :refuse(job) {
      (old @held).items() + [Held { job, until: now + @config.patience }]
    } else {
      (old @held).items()
    }

  claim every token: Token {
    if brings(message, token) { @shelf.covers(token) }
  }

  claim every worker, token in @shelf.tokens {
    (old @shelf.tokens).get(worker) == token or brings(message, token)
  }

  claim every action in result {
    if action is :send(:to_dispatcher(peer, :lend(tokens))) {
      (message is :borrow(borrower, _) and peer == borrower) and every token in tokens {
        (old @shelf.tokens).get(token.worker) == token and not @shelf.tokens.has(token.worker)
      }
    }
  }

  claim every worker, token in old @shelf.tokens {
    @shelf.tokens.get(worker) == token
      or token.expires <= now
      or brings_newer(message, token)
      or result.any(action => action.lends(token))
  }

  claim identical(@avoidance, old @avoidance)
  claim @ledger.accepted == old @ledger.accepted
  claim every id: JobId {
    @ledger.open.get(id) == match ((old @ledger.open).get(id), message) {
      (some(status), :report(about, progress)) if about == id => status.after(progress)
      (some(status), :refuse(job)) if job.id == id => status.after(:waiting)
      (status, _) => status
    }
  }

  claim if message is :refuse(_) { (old self).sees_to_next_job(now, result) }

  match message {
    :volunteer(token) => @shelve(token)
    :borrow(borrower, recent_jobs) => return @lend(now, borrower, recent_jobs)
    :lend(tokens) => for token in tokens { @shelve(token) }
    :refuse(job) => {
      @ledger.hear(job.id, :waiting)
      @follow_ups.stop(job.id)
      return @hold(now, job)
    }
    :report(id, progress) => {
      @ledger.hear(id, progress)
      if progress == :finished { @follow_ups.stop(id) } else { @follow_ups.hear(id) }
    }
  }

  []
}

fn Dispatcher.shelve(edit self, token: Token) {
  claim @shelf.covers(token)
  claim every other: Token {
    if (old @shelf).covers(other) { @shelf.covers(other) }
  }

  @shelf.add(token, is_preferred: not @avoided().has(token.worker))
}

// Puts the job in line for a token, and asks peers for some if there's none here.
fn Dispatcher.hold(edit self, now: Duration, job: Job) -> List<Action> {
  claim every action in result { action.moves_nothing() }
  claim (old self).sees_to_next_job(now, result)

  // If an avoidance has just ended, the token that's here may go to a job that's ahead in line.
  gets_token = @held.is_empty() and @has_wanted_token(now)
  until = now + @config.patience
  @held.push_back(Held { job, until })
  if gets_token or until <= now { return [] }

  var actions: List<Action> = [:wake_at(until)]
  for peer in @pick_peers() {
    actions.push(:send(:to_dispatcher(peer, :borrow(@id, @recent_arrivals.size))))
  }

  actions
}

// Whether there's a token that a job would take at once, and not only to keep from going blindly.
fn Dispatcher.has_wanted_token(self, now: Duration) -> Bool {
  avoids_all = @avoided().has_all(@config.workers)
  if avoids_all { @shelf.can_supply(now) } else { @shelf.can_supply_preferred(now) }
}

fn Dispatcher.pick_peers(edit self) -> Set<DispatcherId> {
  var peers = Set<DispatcherId>()
  while peers.size < min(@config.peers_to_ask, @config.dispatchers - 1) {
    peer = @rng.below(@config.dispatchers)
    if peer != @id { peers.add(peer) }
  }

  peers
}

// Silence means no, since the borrower has to cope with a lost answer anyway.
fn Dispatcher.lend(
  edit self,
  now: Duration,
  borrower: DispatcherId,
  recent_jobs: Size,
) -> List<Action> {
  is_quieter = @recent_arrivals.size < recent_jobs
  if not is_quieter or not @shelf.can_supply(now) { return [] }
  [:send(:to_dispatcher(borrower, :lend(@shelf.pop_half(now))))]
}

fn Dispatcher.forget_old_arrivals(edit self, now: Duration) {
  while @recent_arrivals.first() is some(oldest) and oldest + @config.recent_window <= now {
    @recent_arrivals.pop_front()
  }
}

fn Dispatcher.check(edit self, now: Duration, id: JobId) -> List<Action> {
  claim every action in result { action.moves_nothing() }

  check = @follow_ups.check(now, id) else return []
  var actions: List<Action> = [:check_at(check.next, id)]
  match check.step {
    :ask(worker) => actions.push(:send(:to_worker(worker, :inquire(id, @id))))
    :doubt(worker) => @doubt(now, id, worker)
    :rest => {}
  }

  actions
}

fn Dispatcher.doubt(edit self, now: Duration, id: JobId, worker: WorkerId) {
  if @config.avoid_time is some(time) and @ledger.open.get(id) != :in_doubt {
    @avoid(worker, now + time)
  }

  @ledger.doubt(id)
}

fn Dispatcher.avoid(edit self, worker: WorkerId, end: Duration) {
  claim identical(@shelf.tokens, old @shelf.tokens) and @avoided_until().get(worker) == end
  claim every other: WorkerId {
    other == worker or @avoided_until().get(other) == (old self).avoided_until().get(other)
  }

  if @avoidance is none { @avoidance = Box.of(Avoidance()) }
  edit avoided = @avoidance else panic("it has just been made")
  avoided.start(worker, end)
  @shelf.set_aside(worker)
}

fn Dispatcher.end_avoidances(edit self, now: Duration) {
  claim identical(@shelf.tokens, old @shelf.tokens)
  claim every worker, end in @avoided_until() {
    now < end and (old self).avoided_until().get(worker) == end
  }

  claim every worker, end in (old self).avoided_until() {
    end <= now or @avoided_until().get(worker) == end
  }

  edit avoided = @avoidance else return
  spec before = avoided.until
  while avoided.pop_ended(now) is some(worker) {
    invariant every id, end in avoided.until { before.get(id) == end }
    invariant every id, end in before { end <= now or avoided.until.get(id) == end }

    @shelf.put_back(worker)
  }
}

// When an avoidance ends, a held job may take that worker's token. One alarm at a time will do,
// since no avoidance ends sooner than one that began before it.
fn Dispatcher.set_alarm(edit self, now: Duration) -> List<Action> {
  claim every action in result { action is :wake_at(_) }

  if @held.is_empty() or now < @alarm { return [] }
  @alarm = @avoided().next_end() else return []
  [:wake_at(@alarm)]
}

// It may have missed news while it was down, so it asks after every job that it had sent.
fn Dispatcher.recover(edit self, now: Duration) -> List<Action> {
  claim every action in result { action.moves_nothing() }
  claim @shelf.tokens.is_empty() and @avoided_until().is_empty()
  claim @ledger.accepted == old @ledger.accepted
  claim every id, _ in old @ledger.open { @ledger.open.has(id) }
  claim every id: JobId {
    @ledger.open.get(id) == (old @ledger.open).get(id)
      or ((old @ledger.open).has(id) and @ledger.open.get(id) == :in_doubt)
  }

  @recent_arrivals.clear()
  var actions = @held.map(held => Action.wake_at(max(held.until, now)))
  for id in @follow_ups.hasten_all(now) { actions += @check(now, id) }
  @shelf = Shelf()
  @avoidance = none

  // The crash canceled the alarm's timer. If the alarm still counted as set, none would be set for
  // a new avoidance, and a held job could sleep through its end.
  @alarm = 0s
  actions
}

// Every job leaves through here, after every event.
fn Dispatcher.place_held_jobs(edit self, now: Duration) -> List<Action> {
  claim if @shelf.has_available(now) {
    every action in result { not action.is_blind() }
  }

  claim if @has_wanted_token(now) { @held.is_empty() }

  claim every worker, token in old @shelf.tokens {
    @shelf.tokens.get(worker) == token or result.any(action => action.spends(token))
  }

  claim every worker, token in @shelf.tokens { (old @shelf.tokens).get(worker) == token }
  claim every action in result { not action.is_loan() and not action.is_refusal() }
  claim spends_tokens_first(result) and @keeps_away(now, result)
  claim placed_jobs(result) + @held_jobs() == (old self).held_jobs()
  claim every held in @held.items() { (old @held).items().has(held) }
  claim if (old self).has_wanted_token(now) and (old @held).size == 1 { @held.is_empty() }
  claim identical(@avoidance, old @avoidance)
  claim if @held.first() is some(head) { now < head.until }
  claim every action in result {
    if action.spent() is some(token) {
      (old @shelf.tokens).get(token.worker) == token
        and token.expires > now
        and action.spends(token)
        and result.count(other => other.spends(token)) == 1
        and not @shelf.tokens.has(token.worker)
    }
  }

  var actions = List<Action>()
  while @held.first() is some(Held { job, until }) {
    invariant placed_jobs(actions) + @held_jobs() == (old self).held_jobs()
    invariant @keeps_away(now, actions)
    invariant every worker, token in @shelf.tokens { (old @shelf.tokens).get(worker) == token }
    invariant every token: Token {
      actions.count(action => action.spends(token))
        <= if @shelf.tokens.has(token.worker) { 0 } else { 1 }
    }

    invariant every action in actions {
      if action.spent() is some(token) {
        (old @shelf.tokens).get(token.worker) == token
          and token.expires > now
          and action.spends(token)
          and not @shelf.tokens.has(token.worker)
      }
    }

    if now < until and not @has_wanted_token(now) { break }

    // Even an avoided worker's token comes before a blind placement.
    token = @shelf.pop_preferred(now) else @shelf.pop_freshest(now)
    worker = token?.worker else @avoided().pick(@config.workers, edit @rng)
    actions.push(:send(:to_worker(worker, :assign(job, token))))
    actions.push(:check_at(@follow_ups.start(now, job.id, worker), job.id))
    @held.pop_front()
  }

  actions
}
