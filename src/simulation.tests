const calm = Scenario {
  workers: 60,
  dispatchers: 6,
  duration: 10s,
  token_loss: 0,
  token_duplicates: 0,
  job_loss: 0,
  worker_restarts: 0,
  dispatcher_restarts: 0,
}

fn Outcome.mean_wait(self) -> Duration { @waits?.mean else panic("no job started") }

test "random placement waits as long as queueing theory says" {
  // Each worker is an M/M/1 queue. At half load, the mean wait is one job's time, half of the jobs
  // queue, and a worker is idle half of the time.
  outcome = run(Scenario { ..calm, load: 50, duration: 200s, latency: 1us }, :random)
  expect 95ms < outcome.mean_wait() < 105ms
  expect 0.49 < F64(outcome.tally.queued_beside_idle) / F64(outcome.jobs.accepted) < 0.51
  expect 5900 < outcome.idleness.total < 6100
}

test "with uneven traffic, tokens beat random placement, and trading beats both" {
  [blind, tokens, trading] =
    Policy.all.map(policy => run(calm, policy)) else panic("three policies")
  expect blind.jobs.accepted == tokens.jobs.accepted == trading.jobs.accepted
  expect trading.mean_wait() * 4 < tokens.mean_wait() * 2 < blind.mean_wait()
  expect trading.idleness.unused < tokens.idleness.unused < blind.idleness.unused
}

test "with no peers to ask, trading is plain join-idle-queue" {
  setup = each(Scenario { ..calm, peers: 0 }, Scenario { ..calm, dispatchers: 1 })
  expect run(setup, :trading) == Outcome { ..run(setup, :tokens), policy: :trading }
}

test "if every token is lost, jobs are placed blindly and still finish" {
  outcome = run(Scenario { ..calm, token_loss: 100, load: 50 }, :trading)
  expect outcome.tally.claims == 0 and outcome.tally.tokens_lost == outcome.tally.tokens_issued
  expect outcome.jobs.finished > outcome.jobs.accepted * 95 / 100
}

test "neither a backlog nor lost and doubled tokens put a job in doubt" {
  setup = Scenario { ..calm, load: each(85, 300), token_loss: 30, token_duplicates: 30 }
  outcome = run(setup, :trading)
  expect outcome.jobs.in_doubt == 0 and outcome.lost_jobs == 0
}

test "a seed repeats its run, and another doesn't" {
  expect run(calm, :trading) == run(calm, :trading)
  expect run(calm, :trading) != run(Scenario { ..calm, seed: 2 }, :trading)
}

test "a worker's crash loses jobs, and only those come to be doubted" {
  outcome = run(Scenario { ..calm, worker_restarts: 30 }, each(Policy.all))
  expect 0 < outcome.jobs.in_doubt <= outcome.lost_jobs
}

test "a dispatcher that's down turns jobs away, and doubts those that finished meanwhile" {
  outcome = run(Scenario { ..calm, dispatcher_restarts: 6 }, :random)
  expect outcome.tally.turned_away > 0
  expect outcome.jobs.accepted + outcome.tally.turned_away == run(calm, :random).jobs.accepted
  expect outcome.jobs.in_doubt > 0 and outcome.lost_jobs == 0
}
