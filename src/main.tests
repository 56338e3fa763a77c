import server/scenarios { CommandResult, run_command, write_file }

// Runs the program on a new simulated machine, which has the file day.txt if `day` is given.
fn command(arguments: Str, day: Str? = none) -> CommandResult {
  var ended = CommandResult {}
  scenarios.run(main, autostart: false, () => {
    if day is some(lines) { write_file("day.txt", lines) }
    ended = run_command(arguments)
  })

  ended
}

fn replay_day(day: Str, arguments: Str) -> CommandResult {
  command("--replay day.txt {arguments}", day)
}

// The options for a network on which every message takes exactly 1us, and none comes twice.
fn instant(token_loss: Int = 0, job_loss: Int = 0) -> Text {
  "--latency 1us --token-duplicates 0 --token-loss {token_loss} --job-loss {job_loss}"
}

// With `instant`, a job that's lost goes into doubt 50,018us after it's sent. No token expires.
const quick_doubts = "--dispatchers 1 --job-time 10ms --lease 1h"

const header = "job,dispatcher,arrival_us,work_us,wait_us,worker,placement,fate,counted\n"

fn list_of(rows: Str) -> CommandResult { CommandResult { stdout: "{header}{rows}\n" } }

fn report_of(setup: Scenario) -> CommandResult {
  CommandResult { stdout: report.render(setup, Policy.all.map(policy => trial.run(setup, policy))) }
}

fn expect_error(ended: CommandResult, exit_code: Int, words: Str) {
  expect ended.exit_code == exit_code and ended.stdout == "" and ended.stderr.contains(words)
}

// Drawn traffic

test "the command compares the policies on the scenario that its options give" with scenarios {
  setup = Scenario { workers: 9, dispatchers: 3, duration: 2s, token_loss: 12.5, lease: 1s }
  expect command("--workers 9 --dispatchers 3 --duration 2s --token-loss 12.5 --lease 1s")
    == report_of(setup)
}

test "each option sets its own part of the scenario" with scenarios {
  setup = Scenario {
    workers: 7,
    dispatchers: 4,
    duration: 1s,
    job_time: 40ms,
    load: 70,
    skew: 2,
    latency: 2ms,
    token_loss: 10,
    token_duplicates: 20,
    job_loss: 3,
    worker_restarts: 5,
    dispatcher_restarts: 6,
    downtime: 80ms,
    peers: 1,
    lease: 10ms,  // the shortest that this latency allows
    seed: 9,
  }

  arguments = "--workers 7 --dispatchers 4 --duration 1s --job-time 40ms --load 70 --skew 2 "
    + "--latency 2ms --token-loss 10 --token-duplicates 20 --job-loss 3 --worker-restarts 5 "
    + "--dispatcher-restarts 6 --downtime 80ms --peers 1 --lease 10ms --seed 9"
  expect command(arguments) == report_of(setup)
}

test "a value that makes no sense is refused, by its option's name" with scenarios {
  for arguments in [
    "--workers 0",
    "--dispatchers 0",
    "--duration 0s",
    "--job-time 0s",
    "--latency 0s",
    "--downtime -1s",
    "--load -1",
    "--load inf",
    "--skew nan",
    "--token-loss 101",
    "--peers -1",
    "--worker-restarts -1",
    "--jobs fastest",
    "--lease 2ms",
    "--lease 2499us",
    "--avoid 0s",
    "--avoid -1s",
  ] {
    expect_error(command(arguments), 2, arguments.cut(' ').0)
  }
}

test "with no jobs, the report has no waits, and the workers only renew their tokens"
    with scenarios {
  stdout = """
    4 workers and 2 dispatchers for 2s, at 0% load with skew 1 (seed 1)

                                           random  tokens  trading
    Wait of the jobs that started
      mean                                      -       -        -
      median                                    -       -        -
      95th percentile                           -       -        -
      99th percentile                           -       -        -
      longest                                   -       -        -
    Idleness, in worker-seconds
      total                                 8.000   8.000    8.000
      unused while jobs waited              0.000   0.000    0.000
      unused share                           0.0%    0.0%     0.0%
    Jobs, as the dispatchers count them
      accepted                                  0       0        0
      waiting                                   0       0        0
      running                                   0       0        0
      finished                                  0       0        0
      in doubt                                  0       0        0
    Jobs, as the simulator saw them
      queued while a worker was idle            0       0        0
      lost in a crash or on the way             0       0        0
      turned away by a crashed dispatcher       0       0        0
    Placements
      with a good token                         0       0        0
      refused for a void token                  0       0        0
      blind                                     0       0        0
    Network
      tokens issued                             0      11       11
      tokens lent                               0       0        0
      tokens lost on the way                    0       0        0
      messages                                  0      11       11

    """
  arguments = "--load 0 --workers 4 --dispatchers 2 --duration 2s --lease 1s --worker-restarts 0 "
    + "--dispatcher-restarts 0 {instant()}"
  expect command(arguments) == CommandResult { stdout }
}

test "a seed keeps its report, with every kind of fault" with scenarios {
  stdout = """
    24 workers and 4 dispatchers for 5s, at 85% load with skew 1.5 (seed 7)

                                                random       tokens    trading
    Wait of the jobs that started
      mean                                   259.436ms     76.288ms   35.009ms
      median                                 137.429ms      0.707ms    1.298ms
      95th percentile                        987.977ms    360.075ms  220.091ms
      99th percentile                      1,451.242ms    618.008ms  451.012ms
      longest                              2,029.824ms  1,033.979ms  688.556ms
    Idleness, in worker-seconds
      total                                     31.558       24.550     23.803
      unused while jobs waited                  29.421       21.487     12.710
      unused share                               93.2%        87.5%      53.4%
    Jobs, as the dispatchers count them
      accepted                                     995          995        995
      waiting                                        0            0          0
      running                                        0            0          0
      finished                                     918          927        932
      in doubt                                      77           68         63
    Jobs, as the simulator saw them
      queued while a worker was idle               718          424        203
      lost in a crash or on the way                 53           40         40
      turned away by a crashed dispatcher            9            9          9
    Placements
      with a good token                              0          446        688
      refused for a void token                       0           16         58
      blind                                        995          543        289
    Network
      tokens issued                                  0        1,182      1,301
      tokens lent                                    0            0        479
      tokens lost on the way                         0          212        318
      messages                                   3,383        4,353      6,711

    """
  arguments = "--workers 24 --dispatchers 4 --duration 5s --skew 1.5 --token-loss 15 "
    + "--token-duplicates 30 --job-loss 2 --worker-restarts 8 --dispatcher-restarts 3 "
    + "--downtime 300ms --avoid 500ms --drain --seed 7"
  expect command(arguments) == CommandResult { stdout }
}

test "--jobs lists the chosen policy's jobs in place of the report" with scenarios {
  policy = each(Policy.all)
  setup = Scenario { workers: 9, dispatchers: 3, duration: 1s, jobs: policy }
  stdout = report.list_jobs(trial.run(setup, policy).journal else panic("no journal"))
  expect stdout.starts_with("{header}1,")
  expect command("--workers 9 --dispatchers 3 --duration 1s --jobs {policy.name}")
    == CommandResult { stdout }
}

test "with no jobs, the list is just its header" with scenarios {
  expect command("--load 0 --duration 1ms --jobs tokens") == CommandResult { stdout: header }
}

test "a seed keeps its list, with jobs that are still open at the end" with scenarios {
  rows = """
    1,2,4796,109533,649,3,token,lost,running
    2,1,23081,30054,,,,lost,waiting
    3,1,71291,93183,280,1,token,finished,finished
    4,1,186260,25478,398,2,token,finished,finished
    5,1,224391,3522,514,2,token,finished,finished
    6,1,246719,25345,532,2,token,finished,finished
    7,1,270930,40326,636,1,token,finished,finished
    8,1,294228,480991,455,3,token,running,running
    9,1,316378,87765,332,2,token,running,running
    10,2,319358,95656,573,1,token,running,running
    11,2,331286,128056,,,,waiting,waiting
    12,2,364417,21996,,,,waiting,waiting
    13,2,373509,47310,,,,turned away,
    """
  arguments = "--workers 3 --dispatchers 2 --duration 400ms --load 130 --worker-restarts 1 "
    + "--dispatcher-restarts 1 --downtime 50ms --jobs trading --seed 3"
  expect command(arguments) == list_of(rows)
}

// Reading a replay

test "jobs arrive in order of time and then of line, and none at or after --duration"
    with scenarios {
  day = "job 1.5s 2 2s\r\njob\t1500ms\t1\t100ms\r\n  job  1s  1  750ms\r\n"
    + "job 2s 1 10ms\r\ncrash 2s worker 1 1s"
  rows = """
    3,1,1000000,750000,1,1,blind,finished,finished
    1,2,1500000,2000000,250001,1,blind,finished,finished
    2,1,1500000,100000,2250001,1,blind,finished,finished
    """
  arguments = "--jobs random --workers 1 --dispatchers 2 --duration 2s {instant()}"
  expect replay_day(day, arguments) == list_of(rows)
}

test "the whole file sets --duration and --job-time, unless they're given" with scenarios {
  day = "job 0s 1 1s\njob 2s 1 3s\ncrash 70s worker 1 1us"
  for (given, spelled_out) in [
    ("", "--duration 71s --job-time 2s --drain"),
    ("--duration 1s", "--duration 1s --job-time 2s"),
  ] {
    expect replay_day(day, "--workers 1 {given}") == replay_day(day, "--workers 1 {spelled_out}")
  }

  implied = replay_day(day, "--workers 1")
  expect implied.stdout.contains(" for 71s, ")
  expect replay_day(day, "--workers 1 --duration=60s").stdout.contains(" for 60s, ")
  expect replay_day(day, "--workers 1 --job-time 100ms").stdout != implied.stdout
}

test "a replay refuses the options for drawn traffic, even at their defaults" with scenarios {
  for option in [
    "--load 85",
    "--skew 1",
    "--downtime 2s",
    "--worker-restarts 20",
    "--dispatcher-restarts 3",
  ] {
    for arguments in [copy option, option.replace(" ", "=")] {
      expect_error(replay_day("job 1s 1 10ms\n", arguments), 2, option.cut(' ').0)
    }
  }
}

test "a replay that's bad, has no jobs or can't be read gives only an error" with scenarios {
  day = "# Tuesday\njob 1s 2 10ms\n\njob 2s 3 10ms\ncrash 1s worker 0 1s\n"
  expect_error(replay_day(day, "--workers 3 --dispatchers 2"), 2, "line 4")
  expect_error(replay_day(day, "--workers 3 --dispatchers 2 --duration 1ms"), 2, "line 4")
  expect_error(replay_day("crash 1s worker 1 1s\n", "--jobs random"), 2, "no jobs")
  expect_error(replay_day("# Only outages.\ncrash 1s worker 1 1s\n", ""), 2, "no jobs")
  expect_error(command("--replay missing.txt"), 1, "missing.txt")
}

test "a replay with Unix times is refused, by its earliest job's line" with scenarios {
  day = "crash 0s worker 1 1s\njob 1700000000s 1 100ms\njob 31536000s 2 100ms\n"
  arguments = each("--jobs random", "--duration 1s", "")
  ended = replay_day(day, arguments)
  expect_error(ended, 2, "line 3")
  expect_error(ended, 2, "times count from the start of the run")
  expect_error(replay_day("{day}job 1s 1\n", arguments), 2, "line 4")
}

test "one job within 365 days is enough" with scenarios {
  day = "job 1700000000s 1 100ms\njob 31535999s 1 100ms\n"
  rows = """
    2,1,31535999000000,100000,1,1,blind,finished,finished
    1,1,1700000000000000,100000,1,1,blind,finished,finished
    """
  arguments = "--jobs random --workers 1 --dispatchers 1 {instant()}"
  expect replay_day(day, arguments) == list_of(rows)
}

// Crashes and losses

test "a worker's crash loses the job that it runs, and one that's sent to it" with scenarios {
  day = """
    crash 10ms worker 2 10ms
    job 100ms 1 1s
    job 110ms 1 30ms
    crash 150ms worker 2 50ms
    crash 250ms worker 2 100ms
    job 300ms 1 20ms
    job 310ms 1 0s
    """
  rows = """
    2,1,100000,1000000,1,2,token,lost,in doubt
    3,1,110000,30000,1,1,token,finished,finished
    6,1,300000,20000,,,,lost,in doubt
    7,1,310000,0,1,1,token,finished,finished
    """
  arguments = "--jobs tokens --workers 2 --dispatchers 1 --lease 1h {instant()}"
  expect replay_day(day, arguments) == list_of(rows)
}

test "a token from before a worker's crash is refused, and the job takes the new one"
    with scenarios {
  day = """
    crash 50ms worker 1 50ms
    job 100ms 1 200ms
    """
  stdout = """
    1 worker and 1 dispatcher for 1s, replaying day.txt (seed 1)

                                            random   tokens  trading
    Wait of the jobs that started
      mean                                 0.001ms  0.003ms  0.003ms
      median                               0.001ms  0.003ms  0.003ms
      95th percentile                      0.001ms  0.003ms  0.003ms
      99th percentile                      0.001ms  0.003ms  0.003ms
      longest                              0.001ms  0.003ms  0.003ms
    Idleness, in worker-seconds
      total                                  0.750    0.750    0.750
      unused while jobs waited               0.000    0.000    0.000
      unused share                            0.0%     0.0%     0.0%
    Jobs, as the dispatchers count them
      accepted                                   1        1        1
      waiting                                    0        0        0
      running                                    0        0        0
      finished                                   1        1        1
      in doubt                                   0        0        0
    Jobs, as the simulator saw them
      queued while a worker was idle             0        0        0
      lost in a crash or on the way              0        0        0
      turned away by a crashed dispatcher        0        0        0
    Placements
      with a good token                          0        1        1
      refused for a void token                   0        1        1
      blind                                      1        0        0
    Network
      tokens issued                              0        3        3
      tokens lent                                0        0        0
      tokens lost on the way                     0        0        0
      messages                                   3        8        8

    """
  arguments = "--workers 1 --dispatchers 1 --lease 1h {instant()}"
  expect replay_day(day, arguments) == CommandResult { stdout }
}

test "a worker is down from the microsecond of its crash, through outages that touch"
    with scenarios {
  day = """
    job 100ms 1 100ms
    job 150ms 1 10ms
    crash 200001us worker 1 99999us
    crash 300ms worker 1 100ms
    job 299999us 1 10ms
    job 399999us 1 10ms
    job 500ms 1 100ms
    crash 600002us worker 1 1ms
    """
  rows = """
    1,1,100000,100000,1,1,blind,lost,in doubt
    2,1,150000,10000,,,,lost,in doubt
    5,1,299999,10000,,,,lost,in doubt
    6,1,399999,10000,1,1,blind,finished,finished
    7,1,500000,100000,1,1,blind,finished,finished
    """
  arguments = "--jobs random --workers 1 --dispatchers 1 {instant()}"
  expect replay_day(day, arguments) == list_of(rows)
}

test "a dispatcher turns jobs away from the start of an outage until its end" with scenarios {
  day = """
    job 100ms 1 200ms
    job 200ms 1 50ms
    crash 200ms dispatcher 1 150ms
    job 400ms 1 50ms
    job 500ms 1 50ms
    crash 300ms dispatcher 1 200ms
    job 600ms 1 10ms
    """
  rows = """
    1,1,100000,200000,1,1,token,finished,in doubt
    2,1,200000,50000,,,,turned away,
    4,1,400000,50000,,,,turned away,
    5,1,500000,50000,1,1,blind,finished,finished
    7,1,600000,10000,1,1,token,finished,finished
    """
  arguments = "--jobs tokens --workers 1 --dispatchers 1 --lease 1h {instant()}"
  expect replay_day(day, arguments) == list_of(rows)
}

test "a job that's lost on the way ends in doubt" with scenarios {
  day = """
    job 100ms 1 10ms
    job 900ms 1 30ms
    """
  rows = """
    1,1,100000,10000,,,,lost,in doubt
    2,1,900000,30000,,,,lost,in doubt
    """
  arguments = "--jobs trading --workers 1 --dispatchers 1 {instant(job_loss: 100)}"
  expect replay_day(day, arguments) == list_of(rows)
}

// Draining

test "--drain lets the run go on" with scenarios {
  setup = Scenario { workers: 9, dispatchers: 3, duration: 2s, load: 120, drain: true }
  expect command("--workers 9 --dispatchers 3 --duration 2s --load 120 --drain") == report_of(setup)
}

test "a replay's report covers the drain, but for the idleness and the network" with scenarios {
  day = "# two logs, joined\njob 900ms 1 400ms\njob 100ms 1 200ms\n\njob 950ms 1 300ms\n"
  stdout = """
    1 worker and 1 dispatcher for 1s, replaying day.txt (seed 1)

                                              random     tokens    trading
    Wait of the jobs that started
      mean                                 116.667ms  116.667ms  116.667ms
      median                                 0.001ms    0.001ms    0.001ms
      95th percentile                      350.001ms  350.001ms  350.001ms
      99th percentile                      350.001ms  350.001ms  350.001ms
      longest                              350.001ms  350.001ms  350.001ms
    Idleness, in worker-seconds
      total                                    0.700      0.700      0.700
      unused while jobs waited                 0.000      0.000      0.000
      unused share                              0.0%       0.0%       0.0%
    Jobs, as the dispatchers count them
      accepted                                     3          3          3
      waiting                                      0          0          0
      running                                      0          0          0
      finished                                     3          3          3
      in doubt                                     0          0          0
    Jobs, as the simulator saw them
      queued while a worker was idle               0          0          0
      lost in a crash or on the way                0          0          0
      turned away by a crashed dispatcher          0          0          0
    Placements
      with a good token                            0          2          2
      refused for a void token                     0          0          0
      blind                                        3          1          1
    Network
      tokens issued                                0         10         10
      tokens lent                                  0          0          0
      tokens lost on the way                       0          0          0
      messages                                     6         16         16

    """
  arguments = "--workers 1 --dispatchers 1 {instant()}"
  expect replay_day(day, arguments) == CommandResult { stdout }
}

test "a drain waits for a dispatcher that's down with a job" with scenarios {
  day = "job 100ms 1 10ms\njob 500ms 2 10ms\ncrash 500001us dispatcher 2 3s\n"
  rows = """
    1,1,100000,10000,4,1,blind,finished,finished
    2,2,500000,10000,3000002,1,blind,finished,finished
    """
  arguments = "--jobs trading --workers 1 --dispatchers 2 {instant(token_loss: 100)}"
  expect replay_day(day, arguments) == list_of(rows)
}

test "a drain waits out a long job and a long outage" with scenarios {
  day = "job 100ms 1 100ms\njob 110ms 1 48h\ncrash 150ms dispatcher 1 24h\n"
  rows = """
    1,1,100000,100000,1,166,token,finished,in doubt
    2,1,110000,172800000000,1,333,token,finished,finished
    """
  arguments =
    "--jobs tokens --workers 500 --dispatchers 1 --job-time 100ms --lease 30ms {instant()}"
  expect replay_day(day, arguments) == list_of(rows)
}

test "a drain waits out a long outage of a dispatcher that's holding a job" with scenarios {
  day = "job 100ms 1 10ms\ncrash 100001us dispatcher 1 1000h\n"
  rows = "1,1,100000,10000,3600000000002,1,blind,finished,finished"
  arguments = "--jobs trading --workers 1 --dispatchers 2 --lease 1ms {instant(token_loss: 100)}"
  expect replay_day(day, arguments) == list_of(rows)
}

test "a drain that would outlast the clock is an error" with scenarios {
  ended = command("--workers 1 --job-time 9000y --duration 9000y --load 3000 --drain")
  expect_error(ended, 2, "36,000 years")
}

test "with idle workers too, a drain that would outlast the clock is an error" with scenarios {
  day = "job 0s 1 20000y\n".repeat(4) + "crash 0s worker 1 500ms\n"
  arguments = "--jobs {each("tokens", "trading")} --workers 2 --job-time 100ms"
  expect_error(replay_day(day, arguments), 2, "drain")
}

test "that error doesn't wait for --duration if a job's dispatcher is down for good"
    with scenarios {
  // The last line puts the default --duration 19,999 years away.
  day = "job 0s 1 100ms\ncrash 50ms dispatcher 1 20000y\ncrash 19999y dispatcher 1 20000y\n"
  arguments = each("--jobs tokens", "--jobs trading", "--jobs random", "")
  expect_error(replay_day(day, arguments), 2, "drain")

  // If that line is cut off, the dispatcher does come back.
  expect replay_day(day, "{arguments} --duration 1s").exit_code == 0
}

// Leases

test "worker K of N's first token lasts K/N of the lease, at each restart too" with scenarios {
  day = """
    job 60ms 1 7ms
    job 65ms 1 9ms
    crash 1s worker 1 2s
    crash 1s worker 2 2s
    crash 1s worker 3 2s
    job 6s 1 100ms
    job 6015ms 1 10ms
    crash 7s worker 3 1s
    crash 7s worker 2 1001ms
    crash 7s worker 1 1002ms
    job 8005ms 1 10ms
    """
  rows = """
    1,1,60000,7000,1,2,token,finished,finished
    2,1,65000,9000,1,3,token,finished,finished
    6,1,6000000,100000,1,2,token,finished,finished
    7,1,6015000,10000,1,1,token,finished,finished
    11,1,8005000,10000,1,3,token,finished,finished
    """
  arguments = "--jobs tokens --workers 3 --dispatchers 1 --lease 30ms {instant()}"
  expect replay_day(day, arguments) == list_of(rows)
}

test "a first token's share of the lease is rounded up" with scenarios {
  // Worker 2's lasts until 1s exactly, so only worker 1 renews in time.
  stdout = """
    3 workers and 1 dispatcher for 1s, replaying day.txt (seed 1)

                                            random   tokens  trading
    Wait of the jobs that started
      mean                                 0.001ms  0.001ms  0.001ms
      median                               0.001ms  0.001ms  0.001ms
      95th percentile                      0.001ms  0.001ms  0.001ms
      99th percentile                      0.001ms  0.001ms  0.001ms
      longest                              0.001ms  0.001ms  0.001ms
    Idleness, in worker-seconds
      total                                  2.990    2.990    2.990
      unused while jobs waited               0.000    0.000    0.000
      unused share                            0.0%     0.0%     0.0%
    Jobs, as the dispatchers count them
      accepted                                   1        1        1
      waiting                                    0        0        0
      running                                    0        0        0
      finished                                   1        1        1
      in doubt                                   0        0        0
    Jobs, as the simulator saw them
      queued while a worker was idle             0        0        0
      lost in a crash or on the way              0        0        0
      turned away by a crashed dispatcher        0        0        0
    Placements
      with a good token                          0        1        1
      refused for a void token                   0        0        0
      blind                                      1        0        0
    Network
      tokens issued                              0        5        5
      tokens lent                                0        0        0
      tokens lost on the way                     0        0        0
      messages                                   3        8        8

    """
  arguments = "--workers 3 --dispatchers 1 --lease 1499999us {instant()}"
  expect replay_day("job 100ms 1 10ms\n", arguments) == CommandResult { stdout }
}

// src/leases.tests shows that these leases are long enough.
test "a lease is accepted from five latencies up, or from six with --avoid" with scenarios {
  latency = each(1..=3)
  lease = each((latency * 4)..=(latency * 8))
  (avoid, shortest) = each(("", latency * 5), ("--avoid 1s", latency * 6))
  ended = command("--duration 1us --latency {latency}us --lease {lease}us {avoid}")
  if lease < shortest { expect_error(ended, 2, "--lease") } else { expect ended.exit_code == 0 }
}

test "without --avoid, a lease as long as the clock is accepted at any latency" with scenarios {
  options = "--duration 1us --latency 10000y --lease"
  end_of_clock = 1 << 60
  expect command("{options} {end_of_clock}us").exit_code == 0
  expect_error(command("{options} {end_of_clock - 1}us"), 2, "5 times")
  expect_error(command("{options} {end_of_clock}us --avoid 1s"), 2, "6 times")
}

test "with --avoid, a lease under six latencies is refused" with scenarios {
  day = """
    crash 0s worker 1 105ms
    job 100ms 1 1ms
    crash 100500us worker 2 2s
    job 110ms 2 6s
    job 5500001us 1 1ms
    """
  arguments = "--avoid 10s --workers 2 --dispatchers 2 --job-time 1s --lease 5us {instant()}"
  expect_error(command("--duration 1ms --avoid 1s --lease 2999us"), 2, "--lease")
  expect_error(replay_day(day, arguments), 2, "--lease")
  expect command("--duration 1ms --avoid 1s --lease 3ms").exit_code == 0
  expect command("--duration 1ms --lease 2500us").exit_code == 0
}

// Avoiding workers

test "with --avoid, blind jobs keep away from a worker whose job is in doubt" with scenarios {
  day = """
    crash 10ms worker 2 10ms
    crash 50ms worker 2 1m
    job 100ms 1 10ms
    job 200ms 1 10ms
    job 201ms 1 10ms
    job 202ms 1 10ms
    job 203ms 1 10ms
    job 204ms 1 10ms
    job 205ms 1 10ms
    job 206ms 1 10ms
    job 207ms 1 10ms
    job 208ms 1 10ms
    """
  rows = """
    3,1,100000,10000,,,,lost,in doubt
    4,1,200000,10000,1,1,token,finished,finished
    5,1,201000,10000,9001,1,blind,finished,finished
    6,1,202000,10000,18001,1,blind,finished,finished
    7,1,203000,10000,27001,1,blind,finished,finished
    8,1,204000,10000,36001,1,blind,finished,finished
    9,1,205000,10000,45001,1,blind,finished,finished
    10,1,206000,10000,54001,1,blind,finished,finished
    11,1,207000,10000,63001,1,blind,finished,finished
    12,1,208000,10000,72001,1,blind,finished,finished
    """
  arguments = "--avoid 10s --jobs tokens --workers 2 {quick_doubts} {instant()}"
  expect replay_day(day, arguments) == list_of(rows)
}

test "under every policy, they all go to the one worker that's left" with scenarios {
  day = """
    crash 50ms worker 1 60ms
    crash 50ms worker 2 60ms
    job 100ms 1 10ms
    job 200ms 1 10ms
    job 201ms 1 10ms
    job 202ms 1 10ms
    job 203ms 1 10ms
    job 204ms 1 10ms
    job 205ms 1 10ms
    job 206ms 1 10ms
    job 207ms 1 10ms
    """
  stdout = """
    2 workers and 1 dispatcher for 1s, replaying day.txt (seed 1)

                                             random    tokens   trading
    Wait of the jobs that started
      mean                                 31.501ms  31.501ms  31.501ms
      median                               27.001ms  27.001ms  27.001ms
      95th percentile                      63.001ms  63.001ms  63.001ms
      99th percentile                      63.001ms  63.001ms  63.001ms
      longest                              63.001ms  63.001ms  63.001ms
    Idleness, in worker-seconds
      total                                   1.800     1.800     1.800
      unused while jobs waited                0.069     0.069     0.069
      unused share                             3.8%      3.8%      3.8%
    Jobs, as the dispatchers count them
      accepted                                    9         9         9
      waiting                                     0         0         0
      running                                     0         0         0
      finished                                    8         8         8
      in doubt                                    1         1         1
    Jobs, as the simulator saw them
      queued while a worker was idle              7         7         7
      lost in a crash or on the way               1         1         1
      turned away by a crashed dispatcher         0         0         0
    Placements
      with a good token                           0         0         0
      refused for a void token                    0         0         0
      blind                                       9         9         9
    Network
      tokens issued                               0         5         5
      tokens lent                                 0         0         0
      tokens lost on the way                      0         5         5
      messages                                   36        41        41

    """
  arguments = "--avoid 10s --workers 2 {quick_doubts} {instant(token_loss: 100)}"
  expect replay_day(day, arguments) == CommandResult { stdout }
}

test "a worker is sent jobs again exactly --avoid after the doubt" with scenarios {
  day = """
    crash 10ms worker 2 10ms
    crash 10ms worker 3 20ms
    crash 50ms worker 3 150ms
    job 100ms 1 10ms
    job 1150017us 1 10ms
    job 1150018us 1 10ms
    """
  rows = """
    4,1,100000,10000,,,,lost,in doubt
    5,1,1150017,10000,1,2,token,finished,finished
    6,1,1150018,10000,1,3,token,finished,finished
    """
  arguments = "--avoid 1s --jobs trading --workers 3 {quick_doubts} {instant()}"
  expect replay_day(day, arguments) == list_of(rows)
}

test "a second job's doubt starts --avoid again" with scenarios {
  day = """
    crash 10ms worker 2 10ms
    crash 50ms worker 2 60ms
    job 100ms 1 10ms
    crash 120ms worker 2 80ms
    job 130ms 1 10ms
    job 1160ms 1 100ms
    job 1200ms 1 10ms
    """
  rows = """
    3,1,100000,10000,,,,lost,in doubt
    5,1,130000,10000,,,,lost,in doubt
    6,1,1160000,100000,1,1,token,finished,finished
    7,1,1200000,10000,1,2,token,finished,finished
    """
  arguments = "--avoid 1s --jobs tokens --workers 2 {quick_doubts} {instant()}"
  expect replay_day(day, arguments) == list_of(rows)
}

test "a dispatcher that avoids every worker places jobs as usual" with scenarios {
  day = """
    crash 50ms worker 1 60ms
    job 100ms 1 10ms
    job 200ms 1 10ms
    job 205ms 1 10ms
    """
  rows = """
    2,1,100000,10000,,,,lost,in doubt
    3,1,200000,10000,1,1,token,finished,finished
    4,1,205000,10000,5001,1,blind,finished,finished
    """
  arguments = "--avoid 10s --jobs tokens --workers 1 {quick_doubts} {instant()}"
  expect replay_day(day, arguments) == list_of(rows)
}

test "a dispatcher's crash makes it forget whom it was avoiding" with scenarios {
  day = """
    crash 10ms worker 2 10ms
    crash 50ms worker 2 60ms
    job 100ms 1 10ms
    crash 300ms dispatcher 1 10ms
    crash 400ms worker 1 10ms
    crash 420ms worker 2 10ms
    job 500ms 1 10ms
    """
  rows = """
    3,1,100000,10000,,,,lost,in doubt
    7,1,500000,10000,1,2,token,finished,finished
    """
  arguments = "--avoid 10s --jobs tokens --workers 2 {quick_doubts} {instant()}"
  expect replay_day(day, arguments) == list_of(rows)
}

test "a job that goes into doubt after a restart has its worker avoided" with scenarios {
  day = """
    crash 10ms worker 2 10ms
    job 100ms 1 20ms
    crash 110ms dispatcher 1 50ms
    job 200ms 1 10ms
    job 201ms 1 10ms
    job 202ms 1 10ms
    job 203ms 1 10ms
    job 204ms 1 10ms
    job 205ms 1 10ms
    job 206ms 1 10ms
    job 207ms 1 10ms
    """
  rows = """
    2,1,100000,20000,1,2,token,finished,in doubt
    4,1,200000,10000,1,1,blind,finished,finished
    5,1,201000,10000,9001,1,blind,finished,finished
    6,1,202000,10000,18001,1,blind,finished,finished
    7,1,203000,10000,27001,1,blind,finished,finished
    8,1,204000,10000,36001,1,blind,finished,finished
    9,1,205000,10000,45001,1,blind,finished,finished
    10,1,206000,10000,54001,1,blind,finished,finished
    11,1,207000,10000,63001,1,blind,finished,finished
    """
  arguments = "--avoid 10s --jobs tokens --workers 2 {quick_doubts} {instant()}"
  expect replay_day(day, arguments) == list_of(rows)
}

test "rather than go blindly, a job takes the token of a worker that's avoided" with scenarios {
  day = """
    crash 10ms worker 2 10ms
    crash 50ms worker 2 60ms
    job 100ms 1 10ms
    job 200ms 1 10ms
    job 201ms 1 10ms
    job 202ms 1 10ms
    """
  rows = """
    3,1,100000,10000,,,,lost,in doubt
    4,1,200000,10000,1,1,token,finished,finished
    5,1,201000,10000,1,2,token,finished,finished
    6,1,202000,10000,8001,1,blind,finished,finished
    """
  arguments = "--avoid 10s --jobs tokens --workers 2 {quick_doubts} {instant()}"
  expect replay_day(day, arguments) == list_of(rows)
}

test "it does so even if that worker is still down, and is lost" with scenarios {
  day = """
    crash 10ms worker 2 10ms
    crash 101ms worker 2 10ms
    crash 120ms worker 2 1m
    job 100ms 1 1s
    job 200ms 1 1s
    job 300ms 1 10ms
    """
  rows = """
    4,1,100000,1000000,1,2,token,lost,in doubt
    5,1,200000,1000000,1,1,token,finished,finished
    6,1,300000,10000,,,,lost,in doubt
    """
  arguments = "--avoid 10s --jobs tokens --workers 2 {quick_doubts} {instant()}"
  expect replay_day(day, arguments) == list_of(rows)
}
