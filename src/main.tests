import server/scenarios { CommandResult, run_command }

fn with_tool(scene: fn()) { scenarios.run(main, autostart: false, scene) }

test "the command compares the policies on the scenario that its options give" with scenarios {
  setup = Scenario { workers: 9, dispatchers: 3, duration: 2s, token_loss: 12.5, lease: 1s }
  stdout = report.render(setup, Policy.all.map(policy => simulation.run(setup, policy)))
  with_tool(() => {
    expect run_command("--workers 9 --dispatchers 3 --duration 2s --token-loss 12.5 --lease 1s")
      == CommandResult { stdout }
  })
}

test "each option sets its own part of the scenario" with scenarios {
  setup = Scenario {
    workers: 7,
    dispatchers: 4,
    duration: 1s,
    job_time: 40ms,
    load: 70,
    skew: 2,
    latency: 2ms,
    token_loss: 10,
    token_duplicates: 20,
    job_loss: 3,
    worker_restarts: 5,
    dispatcher_restarts: 6,
    downtime: 80ms,
    peers: 1,
    lease: 10ms,  // the shortest that this latency allows
    seed: 9,
  }

  stdout = report.render(setup, Policy.all.map(policy => simulation.run(setup, policy)))
  arguments = "--workers 7 --dispatchers 4 --duration 1s --job-time 40ms --load 70 --skew 2 "
    + "--latency 2ms --token-loss 10 --token-duplicates 20 --job-loss 3 --worker-restarts 5 "
    + "--dispatcher-restarts 6 --downtime 80ms --peers 1 --lease 10ms --seed 9"
  with_tool(() => { expect run_command(arguments) == CommandResult { stdout } })
}

test "a value that makes no sense is refused, by its option's name" with scenarios {
  with_tool(() => {
    for arguments in [
      "--workers 0",
      "--dispatchers 0",
      "--duration 0s",
      "--job-time 0s",
      "--latency 0s",
      "--downtime -1s",
      "--load -1",
      "--load inf",
      "--skew nan",
      "--token-loss 101",
      "--peers -1",
      "--worker-restarts -1",
      "--jobs fastest",
      "--lease 2ms",
      "--lease 2499us",
    ] {
      ended = run_command(arguments)
      expect ended.exit_code == 2 and ended.stdout == ""
      expect ended.stderr.contains(arguments.cut(' ').0)
    }
  })
}

test "--drain lets the run go on" with scenarios {
  setup = Scenario { workers: 9, dispatchers: 3, duration: 2s, load: 120, drain: true }
  stdout = report.render(setup, Policy.all.map(policy => simulation.run(setup, policy)))
  with_tool(() => {
    expect run_command("--workers 9 --dispatchers 3 --duration 2s --load 120 --drain")
      == CommandResult { stdout }
  })
}

test "a drain that would outlast the clock is an error" with scenarios {
  with_tool(() => {
    ended = run_command("--workers 1 --job-time 9000y --duration 9000y --load 3000 --drain")
    expect ended.exit_code == 2 and ended.stdout == "" and ended.stderr.contains("36,000 years")
  })
}

const header = "job,dispatcher,arrival_us,work_us,wait_us,worker,placement,fate,counted\n"

test "--jobs lists the chosen policy's jobs in place of the report" with scenarios {
  policy = each(Policy.all)
  setup = Scenario { workers: 9, dispatchers: 3, duration: 1s, jobs: policy }
  stdout = report.list_jobs(simulation.run(setup, policy).journal else panic("no journal"))
  expect stdout.starts_with("{header}1,")
  with_tool(() => {
    expect run_command("--workers 9 --dispatchers 3 --duration 1s --jobs {policy.name}")
      == CommandResult { stdout }
  })
}

test "with no jobs, the list is just its header" with scenarios {
  with_tool(() => {
    expect run_command("--load 0 --duration 1ms --jobs tokens") == CommandResult { stdout: header }
  })
}
