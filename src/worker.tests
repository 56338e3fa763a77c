import ./samples { job }

// It's the last of the workers, so even its first token lasts a whole lease.
fn new_worker(lease: Lease? = 10s) -> Worker {
  Worker(7, Config { workers: 8, dispatchers: 3, lease }, random.new(1))
}

fn tokens_in(actions: [Action]) -> List<Token> {
  actions.filter_map(action => {
    :send(:to_dispatcher(_, :volunteer(token))) = action else return none
    token
  })
}

fn only_token(actions: [Action]) -> Token {
  [token] = tokens_in(actions) else panic("expected exactly one token")
  token
}

fn Worker.assign(edit self, id: JobId, token: Token?) -> List<Action> {
  @handle(0s, :receive(:assign(job(id), token)))
}

fn refusal(id: JobId) -> List<Action> { [:send(:to_dispatcher(0, :refuse(job(id))))] }

test "a token starts one job, and a second job with it goes back" {
  var worker = new_worker()
  token = only_token(worker.handle(0s, :boot))
  expect worker.assign(1, token) == [:run(job(1)), :send(:to_dispatcher(0, :report(1, :started)))]
  expect worker.assign(2, token) == refusal(2)

  // It's still spent when the worker is idle again.
  next = only_token(worker.handle(1s, :done(1)))
  expect worker.assign(2, token) == refusal(2)
  expect worker.assign(2, next).has(:run(job(2)))
}

test "a blind job voids the token" {
  var worker = new_worker()
  token = only_token(worker.handle(0s, :boot))
  expect worker.assign(1, none).has(:run(job(1)))
  expect worker.assign(2, token) == refusal(2)
}

test "blind jobs run in order, and the worker volunteers only after the last" {
  var worker = new_worker()
  for id in 1..=3 { _ = worker.assign(id, none) }
  for id in 1..=2 {
    expect worker.handle(1s, :done(id))
      == [report(job(id), :finished), :run(job(id + 1)), report(job(id + 1), :started)]
  }

  expect only_token(worker.handle(3s, :done(3))).expires == 13s
}

test "an idle worker replaces its token when the lease ends" {
  var worker = new_worker()
  booted = worker.handle(0s, :boot)
  expect booted.has(:wake_at(10s))
  expect worker.handle(9s, :wake).is_empty()
  newer = only_token(worker.handle(10s, :wake))
  expect worker.assign(1, only_token(booted)) == refusal(1)
  expect worker.assign(1, newer).has(:run(job(1)))
  expect worker.handle(20s, :wake).is_empty()
}

test "only the first token after each boot is cut short" {
  var worker = Worker(1, Config { workers: 5, dispatchers: 3, lease: 10s }, random.new(1))
  expect only_token(worker.handle(0s, :boot)).expires == 4s
  expect worker.handle(4s - 1us, :wake).is_empty()
  expect only_token(worker.handle(4s, :wake)).expires == 14s
  expect only_token(worker.handle(5s, :boot)).expires == 9s
  _ = worker.assign(1, none)
  expect only_token(worker.handle(6s, :done(1))).expires == 16s
}

test "a first lease is exact, however short or long the lease is" {
  worker = Worker(99, Config { workers: 1000, dispatchers: 1, lease: none }, random.new(1))
  (lease, first) = each((5us, 1us), (10us, 1us), (11us, 2us), (300_000_000h, 30_000_000h))
  expect worker.first_lease(lease) == first
}

test "a token is as likely to go to one dispatcher as to another" {
  var worker = new_worker()
  actions = List.filled_by(900, lease => worker.handle(10s * lease, :wake)).flat_map(part => part)
  for holder in 0..3 {
    offers = actions.count(action => action is :send(:to_dispatcher(to, _)) and to == holder)
    expect 250 < offers < 350
  }
}

test "a restart loses the jobs, and voids the tokens" {
  var worker = new_worker()
  earlier = only_token(worker.handle(0s, :boot))
  for id in 1..=2 { _ = worker.assign(id, none) }
  newer = only_token(worker.handle(0s, :boot))
  expect worker.running is none and worker.queue.is_empty()
  expect worker.assign(3, earlier) == refusal(3)
  expect worker.assign(3, newer).has(:run(job(3)))
  expect worker.handle(1s, :done(1)).is_empty()
}

test "another worker's token is void here" {
  var worker = new_worker()
  token = only_token(worker.handle(0s, :boot))
  expect worker.assign(1, Token { ..token, worker: 8 }) == refusal(1)
}

test "a worker with no lease doesn't volunteer" {
  var worker = new_worker(lease: none)
  expect worker.handle(0s, :boot).is_empty()
}

test "a worker answers for the jobs that it has, and no others" {
  var worker = new_worker()
  for id in 1..=4 { _ = worker.assign(id, none) }
  for id in 1..=2 { _ = worker.handle(1s, :done(id)) }
  expect worker.handle(1s, :receive(:inquire(2, 0))).is_empty()
  expect worker.handle(1s, :receive(:inquire(3, 0))) == [report(job(3), :started)]
  expect worker.handle(1s, :receive(:inquire(4, 0))) == [report(job(4), :waiting)]
  _ = worker.handle(2s, :boot)
  expect worker.handle(2s, :receive(:inquire(each(3, 4), 0))).is_empty()
}
