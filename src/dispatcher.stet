// The rules that a dispatcher follows. It's given an event and the time, and says what to do.
import random { Rng }
import ./ledger { Ledger }
import ./protocol { DispatcherId, Job, Message, ToDispatcher }
import ./shelf { Shelf }
import ./token { Token }

pub data Config {
  workers: Size,
  patience: Duration,  // how long a job is held for a token before it's placed blindly
}

pub type Event = arrive(Job) | receive(ToDispatcher) | wake

pub type Action =
  | send(Message)
  | wake_at(Duration)  // Answer with `wake`.

pub data Held { job: Job, until: Duration }

pub type Dispatcher {
  id: DispatcherId,
  config: Config,
  rng: Rng,
  pub readonly shelf: Shelf = Shelf(),
  pub readonly ledger: Ledger = Ledger(),
  pub readonly held: Deque<Held> = Deque(),
}

pub fn Dispatcher.new(id: DispatcherId, config: Config, rng: Rng) -> Dispatcher {
  Dispatcher { id, config, rng }
}

pub spec fn Action.is_blind(self) -> Bool { self is :send(:to_worker(_, :assign(_, none))) }

pub spec fn Action.spends(self, token: Token) -> Bool {
  self is :send(:to_worker(worker, :assign(_, some(spent))))
    and spent == token
    and worker == token.worker
}

pub spec fn Event.voids(self, token: Token) -> Bool {
  self is :receive(:volunteer(other))
    and other.worker == token.worker
    and other.number.is_newer_than(token.number)
}

pub fn Dispatcher.handle(edit self, now: Duration, event: Event) -> List<Action> {
  // No job is placed blindly, or kept waiting, while a token is left.
  claim if @shelf.has_available(now) {
    @held.is_empty() and every action in result { not action.is_blind() }
  }

  // Nor is that achieved by throwing tokens away: one that goes is spent, or gives way to a newer.
  claim every worker, token in old @shelf.tokens {
    @shelf.tokens.get(worker) == token
      or event.voids(token)
      or result.any(action => action.spends(token))
  }

  claim if event is :arrive(job) { @ledger.open.get(job.id) == :waiting }

  var actions: List<Action> = match event {
    :arrive(job) => {
      @ledger.accept(job.id)
      @hold(now, job)
    }
    :receive(message) => @receive(now, message)
    :wake => []
  }

  actions + @place_held_jobs(now)
}

fn Dispatcher.receive(edit self, now: Duration, message: ToDispatcher) -> List<Action> {
  match message {
    :volunteer(token) => @shelf.add(token)
    :refuse(job) => {
      @ledger.hear(job.id, :waiting)
      return @hold(now, job)
    }
    :report(id, progress) => @ledger.hear(id, progress)
  }

  []
}

// Puts the job in line for a token.
fn Dispatcher.hold(edit self, now: Duration, job: Job) -> List<Action> {
  until = now + @config.patience
  @held.push_back(Held { job, until })
  if @shelf.can_supply(now) or until <= now { return [] }
  [:wake_at(until)]
}

// Every job leaves through here, after every event.
fn Dispatcher.place_held_jobs(edit self, now: Duration) -> List<Action> {
  claim if @shelf.has_available(now) {
    @held.is_empty() and every action in result { not action.is_blind() }
  }

  claim every worker, token in old @shelf.tokens {
    @shelf.tokens.get(worker) == token or result.any(action => action.spends(token))
  }

  var actions = List<Action>()
  while @held.first() is some(Held { job, until }) {
    token = @shelf.pop_freshest(now)
    if token is none and now < until { break }
    worker = token?.worker else @rng.below(@config.workers)
    actions.push(:send(:to_worker(worker, :assign(job, token))))
    @held.pop_front()
  }

  actions
}
