import ./ledger { Counts }
import ./protocol { JobId, Progress }
import ./samples { job, token_of }

const config = Config {
  workers: 1,
  dispatchers: 4,
  patience: 2s,
  peers_to_ask: 0,
  recent_window: 10s,
  follow_up: Timing { first_inquiry: 10s, answer_time: 1s },
}

// Leaves out the timers for follow-ups, which the tests of placement aren't about.
fn Dispatcher.react(edit self, now: Duration, event: Event) -> List<Action> {
  @handle(now, event).filter(action => action is not :check_at(_, _))
}

fn holding(tokens: [Token], settings: Config = config) -> Dispatcher {
  var dispatcher = Dispatcher(0, settings, random.new(1))
  for token in tokens { _ = dispatcher.react(0s, :receive(:volunteer(token))) }
  dispatcher
}

// With this config, a blind job always goes to worker 0.
fn placement(id: JobId, token: Token?) -> Action {
  :send(:to_worker(token?.worker else 0, :assign(job(id), token)))
}

test "tokens are spent first, each once" {
  var dispatcher = holding([token_of(5)], Config { ..config, patience: 0s })
  expect dispatcher.react(0s, :arrive(job(1))) == [placement(1, token_of(5))]
  expect dispatcher.react(0s, :arrive(job(2))) == [placement(2, none)]
}

test "a token that comes in time goes to the job that has been held longest" {
  var dispatcher = holding([])
  expect dispatcher.react(0s, :arrive(job(1))) == [:wake_at(2s)]
  expect dispatcher.react(1s, :arrive(job(2))) == [:wake_at(3s)]
  expect dispatcher.react(2s, :receive(:volunteer(token_of(5)))) == [placement(1, token_of(5))]
  expect dispatcher.react(2s, :wake).is_empty()
  expect dispatcher.react(3s, :wake) == [placement(2, none)]
}

test "an expired token isn't spent" {
  var dispatcher = holding([token_of(5, expires: 1s)])
  expect dispatcher.react(1s, :arrive(job(1))) == [:wake_at(3s)]
}

test "a refused job gets the next token, and is counted once" {
  var dispatcher = holding([token_of(5, expires: 1m), token_of(6)])
  expect dispatcher.react(0s, :arrive(job(1))) == [placement(1, token_of(6))]
  expect dispatcher.react(0s, :receive(:refuse(job(1)))) == [placement(1, token_of(5, expires: 1m))]
  expect dispatcher.ledger.counts() == Counts { accepted: 1, waiting: 1 }
  _ = dispatcher.react(1s, :receive(:report(1, :finished)))
  expect dispatcher.ledger.counts() == Counts { accepted: 1, finished: 1 }
}

fn requests_in(actions: [Action]) -> List<(DispatcherId, Size)> {
  actions.filter_map(action => {
    :send(:to_dispatcher(peer, :borrow(0, recent_jobs))) = action else return none
    (peer, recent_jobs)
  })
}

test "a job that finds no token asks each peer at most once, and never its own dispatcher" {
  var dispatcher = holding([token_of(5)], Config { ..config, peers_to_ask: each(3, 99) })
  expect requests_in(dispatcher.react(0s, :arrive(job(1)))).is_empty()
  expect requests_in(dispatcher.react(0s, :arrive(job(2)))).sorted() == [(1, 2), (2, 2), (3, 2)]
}

test "each job asks just the given number of peers, and any peer is as likely as another" {
  var dispatcher = holding([], Config { ..config, peers_to_ask: 2 }), asked = List<DispatcherId>()
  for id in 0..900 {
    requests = requests_in(dispatcher.react(0s, :arrive(job(id))))
    expect requests.size == 2
    asked += requests.map(request => request.0)
  }

  for peer in 1..=3 { expect 550 < asked.count(other => other == peer) < 650 }
}

test "a blind job is as likely to go to one worker as to another" {
  var dispatcher = holding([], Config { ..config, workers: 3, patience: 0s })
  actions = List.filled_by(900, id => dispatcher.react(0s, :arrive(job(id)))).flat_map(part => part)
  for worker in 0..3 {
    expect 250 < actions.count(action => action is :send(:to_worker(to, _)) and to == worker) < 350
  }
}

test "a refused job that finds no token is held and asked for afresh, but isn't a new arrival" {
  var dispatcher = holding([token_of(5)], Config { ..config, peers_to_ask: 3 })
  _ = dispatcher.react(0s, :arrive(job(1)))
  actions = dispatcher.react(1s, :receive(:refuse(job(1))))
  expect actions.has(:wake_at(3s)) and requests_in(actions).sorted() == [(1, 1), (2, 1), (3, 1)]
  expect dispatcher.react(3s, :wake) == [placement(1, none)]
}

test "a request tells of the jobs in the last window, and since the last restart" {
  var dispatcher = holding([], Config { ..config, dispatchers: 2, peers_to_ask: 1 })
  for id in 1..=3 { _ = dispatcher.react(1s * id, :arrive(job(id))) }
  expect requests_in(dispatcher.react(12s, :arrive(job(4)))) == [(1, 2)]
  _ = dispatcher.react(12s, :boot)
  expect requests_in(dispatcher.react(12s, :arrive(job(5)))) == [(1, 1)]
}

test "a lone dispatcher has nobody to ask" {
  var dispatcher = holding([], Config { ..config, dispatchers: 1, peers_to_ask: 2 })
  expect dispatcher.react(0s, :arrive(job(1))) == [:wake_at(2s)]
}

test "a quieter peer lends half of its tokens, down to the last" {
  var lender = holding([token_of(1), token_of(2), token_of(3), token_of(4, expires: 1s)])
  request: Event = :receive(:borrow(2, 1))
  expect lender.handle(1s, request) == [:send(:to_dispatcher(2, :lend([token_of(3), token_of(2)])))]
  expect lender.handle(1s, request) == [:send(:to_dispatcher(2, :lend([token_of(1)])))]
  expect lender.handle(1s, request).is_empty()
}

test "a peer that's just as busy lends nothing, until its job is no longer recent" {
  var lender = holding([token_of(1), token_of(2)])
  _ = lender.handle(0s, :arrive(job(1)))
  request: Event = :receive(:borrow(2, 1))
  expect lender.handle(9s, request).is_empty()
  expect lender.handle(10s, request) == [:send(:to_dispatcher(2, :lend([token_of(1)])))]
}

test "a loan serves the held jobs, and the rest is kept for later" {
  var dispatcher = holding([])
  _ = dispatcher.react(0s, :arrive(job(1)))
  expect dispatcher.react(1s, :receive(:lend([token_of(5), token_of(6)])))
    == [placement(1, token_of(6))]
  expect dispatcher.react(1s, :arrive(job(2))) == [placement(2, token_of(5))]
}

test "half of any number of tokens is lent, rounded up, and the borrower takes them all in" {
  count = each(1..=12)
  var lender = holding(List.filled_by(count, worker => token_of(worker))), borrower = holding([])
  [:send(:to_dispatcher(_, loan))] =
    lender.handle(0s, :receive(:borrow(2, 1))) else panic("expected a loan")
  _ = borrower.handle(0s, :receive(loan))
  expect lender.shelf.tokens.size == count / 2
  expect borrower.shelf.tokens.size == count - count / 2
}

// Has sent job 1 to worker 5 at 0s.
fn after_placing() -> Dispatcher {
  var dispatcher = holding([token_of(4), token_of(5)])
  expect dispatcher.handle(0s, :arrive(job(1))) == [placement(1, token_of(5)), :check_at(10s, 1)]
  dispatcher
}

const inquiry: Action = :send(:to_worker(5, :inquire(1, 0)))

test "a job whose worker answers isn't doubted, and is asked after less and less" {
  var dispatcher = after_placing()
  for (asked, next) in [(10s, 22s), (22s, 46s)] {
    expect dispatcher.handle(asked - 1s, :check(1)).is_empty()
    expect dispatcher.handle(asked, :check(1)) == [:check_at(asked + 1s, 1), inquiry]
    _ = dispatcher.handle(asked, :receive(:report(1, :started)))
    expect dispatcher.handle(asked + 1s, :check(1)) == [:check_at(next, 1)]
    expect dispatcher.ledger.counts() == Counts { accepted: 1, running: 1 }
  }
}

test "silence puts a job in doubt without sending it again, and late news settles it" {
  var dispatcher = after_placing()
  _ = dispatcher.handle(10s, :check(1))
  expect dispatcher.handle(11s, :check(1)) == [:check_at(22s, 1)]
  expect dispatcher.ledger.counts() == Counts { accepted: 1, in_doubt: 1 }
  _ = dispatcher.handle(12s, :receive(:report(1, :finished)))
  expect dispatcher.ledger.counts() == Counts { accepted: 1, finished: 1 }
  expect dispatcher.handle(22s, :check(1)).is_empty()
}

test "a restart loses the tokens, and asks after the jobs that were sent" {
  var dispatcher = after_placing()
  expect dispatcher.handle(3s, :boot) == [:check_at(4s, 1), inquiry]
  expect dispatcher.shelf.tokens.is_empty()
  _ = dispatcher.handle(4s, :check(1))
  expect dispatcher.ledger.counts() == Counts { accepted: 1, in_doubt: 1 }
}

test "a held job survives a restart" {
  var dispatcher = holding([])
  _ = dispatcher.handle(0s, :arrive(job(1)))
  expect dispatcher.handle(1s, :boot) == [:wake_at(2s)]
  expect dispatcher.handle(5s, :boot).has(placement(1, none))
}

test "a restart sets the timer of every held job again" {
  var dispatcher = holding([])
  for id in 0..2 { _ = dispatcher.handle(1s * id, :arrive(job(id))) }
  expect dispatcher.handle(1s, :boot) == [:wake_at(2s), :wake_at(3s)]
}

test "a refusal settles a doubt, and the worker that refused isn't asked again" {
  var dispatcher = holding([token_of(5)])
  _ = dispatcher.handle(0s, :arrive(job(1)))
  for at in [10s, 11s] { _ = dispatcher.handle(at, :check(1)) }
  expect dispatcher.ledger.counts() == Counts { accepted: 1, in_doubt: 1 }
  _ = dispatcher.handle(21s, :receive(:refuse(job(1))))
  expect dispatcher.ledger.counts() == Counts { accepted: 1, waiting: 1 }
  expect dispatcher.handle(22s, :check(1)).is_empty()
}

const wary = Config { ..config, workers: 3, avoid_time: 100s }

// Sends the job to this worker, and has it go into doubt 11s later.
fn Dispatcher.lose_job(edit self, sent_at: Duration, id: JobId, worker: WorkerId) {
  _ = @handle(sent_at, :receive(:volunteer(token_of(worker))))
  expect @react(sent_at, :arrive(job(id))) == [placement(id, token_of(worker))]
  for delay in [10s, 11s] { _ = @handle(sent_at + delay, :check(id)) }
}

// Job 1 went into doubt at 11s, so worker 2 is avoided until 111s. The tokens came after that.
fn avoiding_worker_2(tokens: [Token], settings: Config = wary) -> Dispatcher {
  var dispatcher = holding([], settings)
  dispatcher.lose_job(0s, 1, 2)
  for token in tokens { _ = dispatcher.handle(11s, :receive(:volunteer(token))) }
  dispatcher
}

fn Dispatcher.avoidances(self) -> List<(WorkerId, Duration)> {
  @avoided().until.map((worker, end) => (worker, end)).sorted()
}

test "an avoided worker's token is passed over for exactly the time, whatever news comes" {
  var dispatcher = avoiding_worker_2([token_of(0), token_of(1), token_of(2)])
  _ = dispatcher.handle(12s, :receive(:report(1, each(Progress.all))))
  expect dispatcher.react(111s - 1us, :arrive(job(2))) == [placement(2, token_of(1))]
  expect dispatcher.react(111s, :arrive(job(3))) == [placement(3, token_of(2))]
}

test "blind jobs are spread evenly over the other workers" {
  var dispatcher = avoiding_worker_2([], Config { ..wary, patience: 0s })
  workers = List.filled_by(900, id => {
    [:send(:to_worker(worker, _))] =
      dispatcher.react(20s, :arrive(job(id + 2))) else panic("expected a placement")
    worker
  })

  expect not workers.has(2) and 400 < workers.count(worker => worker == 0) < 500
}

test "an avoided worker's token is still used before a job is placed blindly" {
  var dispatcher = avoiding_worker_2([token_of(2)], Config { ..wary, patience: 0s })
  expect dispatcher.react(20s, :arrive(job(2))) == [placement(2, token_of(2))]
  expect dispatcher.avoidances() == [(2, 111s)]
}

test "but only once the job has been held, and peers have been asked for a better one" {
  var dispatcher = avoiding_worker_2([token_of(2)], Config { ..wary, peers_to_ask: 3 })
  actions = dispatcher.react(20s, :arrive(job(2)))
  expect actions.has(:wake_at(22s)) and requests_in(actions).size == 3
  expect dispatcher.react(21s, :receive(:lend([token_of(1)]))) == [placement(2, token_of(1))]
  _ = dispatcher.react(30s, :arrive(job(3)))
  expect dispatcher.react(32s, :wake) == [placement(3, token_of(2))]
}

test "a held job takes an avoided worker's token as the avoidance ends" {
  var dispatcher = avoiding_worker_2([token_of(2)])
  expect dispatcher.react(110s, :arrive(job(2))) == [:wake_at(112s), :wake_at(111s)]
  expect dispatcher.react(110.5s, :arrive(job(3))) == [:wake_at(112.5s)]
  expect dispatcher.react(111s, :wake) == [placement(2, token_of(2))]
}

test "a job that comes just then, and finds that token taken, still gets its timer" {
  var dispatcher = avoiding_worker_2([token_of(2)])
  _ = dispatcher.react(110s, :arrive(job(2)))
  expect dispatcher.react(111s, :arrive(job(3))) == [:wake_at(113s), placement(2, token_of(2))]
}

test "if every worker is avoided, a job takes the freshest token at once" {
  var dispatcher = avoiding_worker_2([])
  dispatcher.lose_job(20s, 2, 0)
  dispatcher.lose_job(40s, 3, 1)
  _ = dispatcher.handle(60s, :receive(:lend([token_of(0), token_of(1, expires: 2h), token_of(2)])))
  expect dispatcher.react(60s, :arrive(job(4))) == [placement(4, token_of(1, expires: 2h))]
}

test "an avoided worker's token is borrowed and lent like any other" {
  var dispatcher = avoiding_worker_2([])
  _ = dispatcher.handle(20s, :receive(:lend([token_of(2)])))
  expect dispatcher.handle(20s, :receive(:borrow(3, 1)))
    == [:send(:to_dispatcher(3, :lend([token_of(2)])))]
}

test "asking in vain again starts the time again only if news had settled the doubt" {
  (was_settled, end) = each((false, 111s), (true, 123s))
  var dispatcher = avoiding_worker_2([])
  if was_settled { _ = dispatcher.handle(12s, :receive(:report(1, :started))) }
  for at in [22s, 23s] { _ = dispatcher.handle(at, :check(1)) }
  expect dispatcher.avoidances() == [(2, end)]
}

test "another job's doubt starts the time again" {
  var dispatcher = avoiding_worker_2([], Config { ..wary, patience: 0s })
  dispatcher.lose_job(20s, 2, 2)
  expect dispatcher.avoidances() == [(2, 131s)]
}

test "a restart forgets whom it avoided, and only new doubts count after it" {
  var dispatcher = avoiding_worker_2([token_of(1)])
  _ = dispatcher.handle(12s, :arrive(job(2)))
  _ = dispatcher.handle(13s, :boot)
  expect dispatcher.avoidances().is_empty()
  for id in [1, 2] { _ = dispatcher.handle(14s, :check(id)) }
  expect dispatcher.avoidances() == [(1, 114s)]
}

test "after a restart, a held job is woken as a new avoidance ends, though an alarm had been set" {
  // Worker 2 is avoided until 16s, and the crash cancels the alarm for that.
  var dispatcher =
    avoiding_worker_2([token_of(1)], Config { ..wary, patience: 10s, avoid_time: 5s })
  _ = dispatcher.react(12s, :arrive(job(2)))
  expect dispatcher.react(12s, :arrive(job(3))) == [:wake_at(22s), :wake_at(16s)]
  _ = dispatcher.react(13s, :boot)

  // Job 2 goes into doubt, so worker 1 is avoided until 19s.
  expect dispatcher.react(14s, :check(2)) == [:wake_at(19s)]
  expect dispatcher.react(15s, :receive(:volunteer(token_of(1)))).is_empty()
  expect dispatcher.react(19s, :wake) == [placement(3, token_of(1))]
}
