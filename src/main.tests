import server/scenarios { CommandResult, run_command }

fn with_tool(scene: fn()) { scenarios.run(main, autostart: false, scene) }

test "the command compares the policies on the scenario that its options give" with scenarios {
  setup = Scenario { workers: 9, dispatchers: 3, duration: 2s, token_loss: 12.5, lease: 1s }
  stdout = report.render(setup, Policy.all.map(policy => simulation.run(setup, policy)))
  with_tool(() => {
    expect run_command("--workers 9 --dispatchers 3 --duration 2s --token-loss 12.5 --lease 1s")
      == CommandResult { stdout }
  })
}

test "a value that makes no sense is refused, by its option's name" with scenarios {
  with_tool(() => {
    for arguments in [
      "--workers 0",
      "--dispatchers 0",
      "--duration 0s",
      "--job-time 0s",
      "--latency 0s",
      "--downtime -1s",
      "--load -1",
      "--load inf",
      "--skew nan",
      "--token-loss 101",
      "--peers -1",
      "--worker-restarts -1",
      "--lease 2ms",
    ] {
      ended = run_command(arguments)
      expect ended.exit_code == 2 and ended.stdout == ""
      expect ended.stderr.contains(arguments.cut(' ').0)
    }
  })
}
