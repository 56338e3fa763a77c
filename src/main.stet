import cli
import io
import ./report
import ./scenario { Policy, Scenario }
import ./simulation

fn main() -> u8 {
  setup = cli.read<Scenario>("idle-workers") catch e { return cli.report(e) }
  outcomes = Policy.all.map(policy => simulation.run(setup, policy)) catch _ {
    return io.report(2, "idle-workers: the jobs would take over 36,000 years to drain")
  }

  io.write_stdout(report.render(setup, outcomes)) catch e {
    return io.report(1, "idle-workers: the report was lost: {e}")
  }

  0
}
