import cli
import io
import ./report
import ./scenario { Policy, Scenario }
import ./simulation

fn main() -> u8 {
  setup = cli.read<Scenario>("idle-workers") catch e { return cli.report(e) }
  output = simulate_and_render(setup) catch _ {
    return io.report(2, "idle-workers: the jobs would take over 36,000 years to drain")
  }

  io.write_stdout(output) catch e {
    return io.report(1, "idle-workers: the report was lost: {e}")
  }

  0
}

fn simulate_and_render(setup: Scenario) -> Text {
  if setup.jobs is some(policy) {
    report.list_jobs(simulation.run(setup, policy).journal else panic("--jobs keeps a journal"))
  } else {
    report.render(setup, Policy.all.map(policy => simulation.run(setup, policy)))
  }
}
