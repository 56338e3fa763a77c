import ./audit { Audit }
import ./days { Entry, day_of }
import ./model { Model, loan_sizes_in }
import ./outcomes { mean_wait, records_of }
import ./setups { Storm, calm }

// How the policies compare

test "random placement waits as long as queueing theory says" {
  // Each worker is an M/M/1 queue. At half load, the mean wait is one job's time, half of the jobs
  // queue, and a worker is idle half of the time.
  outcome = run(Scenario { ..calm, load: 50, duration: 200s, latency: 1us }, :random)
  expect 95ms < mean_wait(outcome) < 105ms
  expect 0.49 < F64(outcome.tally.queued_beside_idle) / F64(outcome.jobs.accepted) < 0.51
  expect 5900 < outcome.idleness.total < 6100
}

test "with uneven traffic, tokens beat random placement, and trading beats both" {
  [blind, tokens, trading] =
    Policy.all.map(policy => run(calm, policy)) else panic("three policies")
  expect blind.jobs.accepted == tokens.jobs.accepted == trading.jobs.accepted
  expect mean_wait(trading) * 4 < mean_wait(tokens) * 2 < mean_wait(blind)
  expect trading.idleness.unused < tokens.idleness.unused < blind.idleness.unused
}

test "with no peers to ask, trading is plain join-idle-queue" {
  setup = each(Scenario { ..calm, peers: 0 }, Scenario { ..calm, dispatchers: 1 })
  expect run(setup, :trading) == Outcome { ..run(setup, :tokens), policy: :trading }
}

test "a seed repeats its run, and another doesn't" {
  expect run(calm, :trading) == run(calm, :trading)
  expect run(calm, :trading) != run(Scenario { ..calm, seed: 2 }, :trading)
}

// What faults do, with and without --avoid

test "if every token is lost, jobs are placed blindly and still finish" {
  outcome = run(Scenario { ..calm, token_loss: 100, load: 50 }, :trading)
  expect outcome.tally.claims == 0
    and outcome.network_tally.tokens_lost == outcome.network_tally.tokens_issued
  expect outcome.jobs.finished > outcome.jobs.accepted * 95 / 100
}

test "neither a backlog nor lost and doubled tokens put a job in doubt" {
  setup = Scenario { ..calm, load: each(85, 300), token_loss: 30, token_duplicates: 30 }
  outcome = run(setup, :trading)
  expect outcome.jobs.in_doubt == 0 and outcome.lost_jobs == 0
}

test "a worker's crash loses jobs, and only those come to be doubted" {
  outcome = run(Scenario { ..calm, worker_restarts: 30 }, each(Policy.all))
  expect 0 < outcome.jobs.in_doubt <= outcome.lost_jobs
}

test "a dispatcher that's down turns jobs away, and doubts those that finished meanwhile" {
  outcome = run(Scenario { ..calm, dispatcher_restarts: 6 }, :random)
  expect outcome.tally.turned_away > 0
  expect outcome.jobs.accepted + outcome.tally.turned_away == run(calm, :random).jobs.accepted
  expect outcome.jobs.in_doubt > 0 and outcome.lost_jobs == 0
}

test "avoiding workers that are down for long loses far fewer jobs" {
  setup = Scenario { ..calm, worker_restarts: 6, downtime: 30s }
  policy = each(Policy.random, :tokens)
  expect run(Scenario { ..setup, avoid: 10s }, policy).lost_jobs * 2 < run(setup, policy).lost_jobs
}

test "if no job goes into doubt, --avoid changes nothing" {
  policy = each(Policy.all)
  expect run(Scenario { ..calm, avoid: 10s }, policy) == run(calm, policy)
}

// That the figures are right

test "in any storm, the outcome agrees with an audit" (storm: Storm) {
  setup = storm.scenario()
  var world = Simulation(setup, storm.policy), audit = Audit {}
  while world.next_event(setup.duration) is some((at, event)) { audit.apply(edit world, at, event) }

  audit.pass_time(world, world.agenda.items(), setup.duration)

  outcome = run(setup, storm.policy)
  waits = audit.waits.values()
  expect outcome.jobs.accepted == audit.accepted.size
  expect outcome.tally.claims == audit.tokens_honored.size
  expect (outcome.idleness.total - audit.idle.float_seconds()).abs() < 1e-9
  expect (outcome.idleness.unused - audit.unused.float_seconds()).abs() < 1e-9
  expect outcome.waits?.longest == waits.max()
  if not waits.is_empty() {
    expect mean_wait(outcome).micros() == waits.sum(wait => wait.micros()) / waits.size
  }
}

test "in any storm, the list of jobs agrees with the report" (storm: Storm) {
  setup = Scenario { ..storm.scenario(), drain: each(false, true) }
  records = records_of(setup, storm.policy)
  outcome = run(setup, storm.policy)
  expect outcome.journal is none

  expect every id, record in records { record.job.id == id }
  expect outcome.jobs == Counts {
    accepted: records.count(record => record.fate != :turned_away),
    waiting: records.count(record => record.counted == :waiting),
    running: records.count(record => record.counted == :running),
    finished: records.count(record => record.counted == :finished),
    in_doubt: records.count(record => record.counted == :in_doubt),
  }

  expect outcome.tally.turned_away == records.count(record => record.fate == :turned_away)
  expect outcome.lost_jobs == records.count(record => record.fate == :lost)
  expect outcome.tally.claims == records.count(record => record.start?.placement == :token)
  waits = records.filter_map(record => record.start?.wait)
  expect outcome.waits?.longest == waits.max()
  if not waits.is_empty() {
    expect mean_wait(outcome).micros() == waits.sum(wait => wait.micros()) / waits.size
  }
}

test "in any storm, the figures are those of a plain simulator" (storm: Storm) {
  setup = Scenario { ..storm.scenario(), drain: each(false, true), jobs: storm.policy }
  Model.after_run(setup, storm.policy).expect_to_match(run(setup, storm.policy))
}

test "so they are in a larger cluster, where everything that's counted happens" {
  setup = Scenario {
    workers: 24,
    dispatchers: 3,
    duration: 4s,
    load: 80,
    latency: 2ms,
    token_loss: 15,
    token_duplicates: 30,
    job_loss: 3,
    worker_restarts: 10,
    dispatcher_restarts: 6,
    downtime: 200ms,
    drain: each(false, true),
    jobs: :trading,
    avoid: each(none, 500ms),
  }

  model = Model.after_run(setup, :trading)
  model.expect_to_match(run(setup, :trading))

  tally = model.tally()
  expect [tally.turned_away, tally.claims, tally.refusals, tally.blind_placements].all(n => n > 0)
  expect loan_sizes_in(model.undelivered).any(size => size > 1)
  expect model.idle_when_queued.has(0) and model.idle_when_queued.has(1)
  expect 0 < model.crashed_with.size < model.lost_jobs()
  if setup.avoid is not none { expect model.passed_over > 0 and model.last_resorts > 0 }
}

test "in any replay, the figures are a plain simulator's" (storm: Storm, entries: List<Entry>) {
  setup = Scenario { ..storm.scenario(), drain: true, jobs: storm.policy }
  day = day_of(entries, setup)
  Model.after_run(setup, storm.policy, day).expect_to_match(run(setup, storm.policy, day))
}
