// The rules that a worker follows. It's given an event and the time, and says what to do.
import random { Rng }
import ./protocol { DispatcherId, Job, JobId, Message, Progress, ToWorker }
import ./token { Issuer, Token, WorkerId }

pub type Lease = Duration where it > 0s

pub data Config {
  workers: Size,
  dispatchers: Size,
  // An idle worker replaces its token this often, in case it was lost. With none, it never
  // volunteers.
  lease: Lease?,
}

pub type Event =
  | receive(ToWorker)
  | done(JobId)
  | wake
  | boot  // The worker starts, or restarts with nothing but its count of boots.

pub type Action =
  | send(Message)
  | run(Job)           // Answer with `done`.
  | wake_at(Duration)  // Answer with `wake`. It replaces any earlier request.

pub type Worker {
  id: WorkerId,
  config: Config,
  rng: Rng,
  pub readonly issuer: Issuer = Issuer(),
  renew_at: Duration = 0s,
  pub readonly running: Job? = none,
  pub readonly queue: Deque<Job> = Deque(),
  queued_ids: Set<JobId> = Set(),
}
  claim @id < @config.workers
  // A worker never idles with a job in its queue.
  claim @running is not none or @queue.is_empty()
  // No token can claim a busy worker.
  claim @running is none or not @issuer.is_open
  claim every id in @queued_ids { @queue.items().any(job => job.id == id) }

pub fn Worker.new(id: WorkerId, config: Config, rng: Rng) -> Worker {
  require id < config.workers

  Worker { id, config, rng }
}

pub spec fn Action.is_offer(self) -> Bool { self is :send(:to_dispatcher(_, :volunteer(_))) }

// Whether a job that came with this token now would claim the worker.
pub spec fn Worker.is_claimed_by(self, token: Token) -> Bool {
  token.worker == @id and @issuer.is_open and @issuer.issued.last() == token.number
}

// Whether the worker would be without a current token, if this event left it idle.
pub spec fn Worker.needs_token(self, now: Duration, event: Event) -> Bool {
  event is :boot or @running is not none or (event is :wake and now >= @renew_at)
}

// The jobs that are here, in the order in which they run.
pub spec fn Worker.jobs(self) -> [Job] {
  if @running is some(job) { [job] + @queue.items() } else { @queue.items() }
}

pub spec fn Worker.is_finished_by(self, event: Event) -> Bool {
  event is :done(id) and @running?.id == id
}

pub fn Worker.handle(edit self, now: Duration, event: Event) -> List<Action> {
  // A job with a token starts at once if the token is this worker's newest, and is still open.
  // Otherwise it goes back to its dispatcher.
  claim if event is :receive(:assign(job, some(token))) {
    if (old self).is_claimed_by(token) {
      @running == job
        and result.has(:run(job))
        and @issuer.honored == old @issuer.honored + [token.number]
    } else {
      result == [:send(:to_dispatcher(job.dispatcher, :refuse(job)))]
        and @running == old @running
        and @queue.items() == (old @queue).items()
    }
  }

  // A token that goes out has just been issued, and is good. It goes to a dispatcher that exists,
  // and lasts for one lease, or after a boot for the first lease. The worker asks to be woken then.
  claim every action in result {
    if action is :send(:to_dispatcher(holder, :volunteer(token))) {
      @is_claimed_by(token)
        and @issuer.issued == old @issuer.issued + [token.number]
        and holder < @config.dispatchers
        and (@config.lease is some(lease)
          and token.expires == now + if event is :boot { @first_lease(lease) } else { lease })
        and token.expires == @renew_at
        and result.has(:wake_at(token.expires))
    }
  }

  // No token lasts longer than a lease.
  claim every action in result {
    if action is :send(:to_dispatcher(_, :volunteer(token))) {
      @config.lease is some(lease) and token.expires <= now + lease
    }
  }

  // A worker with a lease sends one token when it boots, runs out of work or is woken idle after
  // its token has expired, and none at any other time.
  claim result.count(action => action.is_offer()) <= 1
  claim result.any(action => action.is_offer())
    == (@config.lease is not none and @running is none and (old self).needs_token(now, event))

  // Until then its token stays good, unless it gets a job or restarts.
  claim if @running is none and event is not :boot and not result.any(action => action.is_offer()) {
    @issuer.is_open == old @issuer.is_open
      and @issuer.issued == old @issuer.issued
      and @renew_at == old @renew_at
  }

  // A job that isn't refused joins the end of the line, and stays until it's done or the worker
  // restarts.
  claim @jobs() == match event {
    :receive(:assign(job, none)) => (old self).jobs() + [job]
    :receive(:assign(job, some(token))) if (old self).is_claimed_by(token) => [job]
    :done(_) if (old self).is_finished_by(event) => (old @queue).items()
    :boot => []
    else => (old self).jobs()
  }

  // A job is run as it reaches the head of the line, and at no other time.
  claim result.count(action => action is :run(_)) <= 1
  claim result.any(action => action is :run(_))
    == (@running is not none and (old @running is none or (old self).is_finished_by(event)))

  claim every action in result {
    if action is :run(job) { @running == job }
  }

  // No job is both kept and passed on.
  claim every action in result {
    if action is :send(:to_worker(_, :assign(_, _)) | :to_dispatcher(_, :refuse(_))) {
      event is :receive(:assign(_, some(token))) and not (old self).is_claimed_by(token)
    }
  }

  // Every report is true when it's sent, and a job's start and end are reported to its dispatcher.
  claim every action in result {
    if action is :send(:to_dispatcher(_, :report(id, progress))) {
      match progress {
        :waiting => @queue.items().any(job => job.id == id)
        :started => @running?.id == id
        :finished => event == :done(id) and (old self).is_finished_by(event)
      }
    }
  }

  claim every action in result {
    if action is :run(job) {
      result.has(:send(:to_dispatcher(job.dispatcher, :report(job.id, :started))))
    }
  }

  claim if (old self).is_finished_by(event) and old @running is some(job) {
    result.has(:send(:to_dispatcher(job.dispatcher, :report(job.id, :finished))))
  }

  claim @id == old @id and @config == old @config

  // Not even a restart wipes the history that the Issuer's claims are about.
  claim (old @issuer.honored).is_prefix_of(@issuer.honored)
  claim (old @issuer.issued).is_prefix_of(@issuer.issued)

  match event {
    :receive(:assign(job, some(token))) => {
      if token.worker == @id and @issuer.honor(token.number) { return @start(job) }
      [:send(:to_dispatcher(job.dispatcher, :refuse(job)))]
    }
    :receive(:assign(job, none)) => {
      if @running is none { return @start(job) }
      @queue.push_back(job)
      @queued_ids.add(job.id)
      []
    }
    :receive(:inquire(id, asker)) => @answer(id, asker)
    :done(id) => @finish(now, id)
    :wake => if @running is none and now >= @renew_at { @volunteer(now) } else { [] }
    :boot => {
      @issuer.reboot()
      @queue.clear()
      @queued_ids.clear()
      @running = none
      @volunteer(now, is_first: true)
    }
  }
}

fn Worker.start(edit self, job: Job) -> List<Action> {
  @issuer.withdraw()
  @running = job
  [:run(job), report(job, :started)]
}

fn Worker.finish(edit self, now: Duration, id: JobId) -> List<Action> {
  // A `done` for any other job is left over from before a restart.
  job = @running else return []
  if job.id != id { return [] }

  var actions: List<Action> = [report(job, :finished)]
  if @queue.pop_front() is some(next) {
    @queued_ids.swap_remove(next.id)
    actions += @start(next)
  } else {
    @running = none
    actions += @volunteer(now)
  }

  actions
}

fn Worker.volunteer(edit self, now: Duration, is_first: Bool = false) -> List<Action> {
  require @running is none

  lease = @config.lease else return []
  @renew_at = now + if is_first { @first_lease(lease) } else { lease }
  token = Token { worker: @id, number: @issuer.issue(), expires: @renew_at }
  holder = @rng.below(@config.dispatchers)
  [:send(:to_dispatcher(holder, :volunteer(token))), :wake_at(@renew_at)]
}

// How long its first token after a boot lasts. Workers that start together would otherwise renew
// together, and leave the dispatchers without tokens for a moment in every lease.
pub fn Worker.first_lease(self, lease: Lease) -> Duration {
  // For worker K of N, that's K/N of the lease, rounded up to a microsecond.
  claim (result.micros() - 1) * @config.workers
    < lease.micros() * (@id + 1)
    <= result.micros() * @config.workers
  claim 0s < result <= lease

  1us * (lease.micros().mul_div(@id + 1, @config.workers, :ceiling) else never)
}

fn Worker.answer(self, id: JobId, asker: DispatcherId) -> List<Action> {
  is_running = @running?.id == id
  if not is_running and not @queued_ids.has(id) { return [] }
  [:send(:to_dispatcher(asker, :report(id, if is_running { :started } else { :waiting })))]
}

fn report(job: Job, progress: Progress) -> Action {
  :send(:to_dispatcher(job.dispatcher, :report(job.id, progress)))
}
