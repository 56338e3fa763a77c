import cli
import io
import ./drain
import ./replay { Cluster, Replay }
import ./report
import ./scenario { Policy, Scenario }
import ./trial

fn main() -> u8 {
  options = cli.read<Scenario>("idle-workers") catch e { return cli.report(e) }
  output = output_for(options) catch e {
    return match e {
      cli.Error(mistake) => cli.report(mistake)
      io.Error(reason) => io.report(1, "idle-workers: {reason}")
      replay.Invalid(:bad_line(number, problem)) =>
        io.report(2, "idle-workers: line {number} of the replay: {problem.message}")
      replay.Invalid(:no_jobs) => io.report(2, "idle-workers: the replay has no jobs")
      drain.OutOfTime(_) =>
        io.report(2, "idle-workers: the jobs would take over 36,000 years to drain")
    }
  }

  io.write_stdout(output) catch e {
    return io.report(1, "idle-workers: the report was lost: {e}")
  }

  0
}

const drawing_options = [
  "--load", "--skew", "--downtime", "--worker-restarts", "--dispatcher-restarts",
]

fn output_for(options: Scenario) -> Text {
  file = options.replay else return simulate_and_render(options, none)
  for name in drawing_options {
    if was_given(name) {
      fail cli.invalid("idle-workers", "{name} can't be used with --replay")
    }
  }

  cluster = Cluster { workers: options.workers, dispatchers: options.dispatchers }
  day = replay.parse(io.reader(file.path()).read_all(), cluster)
  setup = Scenario {
    ..options,
    duration: if was_given("--duration") { options.duration } else { day.duration() },
    job_time: if was_given("--job-time") { options.job_time } else { day.mean_work() },
    drain: true,
  }

  simulate_and_render(setup, day)
}

// A Scenario can't tell an option that was given at its default from one that was left out. No
// value can be mistaken for a name here, since cli refuses a separate one that looks like an
// option.
fn was_given(name: Str) -> Bool { Env.args().any(argument => argument.cut('=').0 == name) }

fn simulate_and_render(setup: Scenario, day: Replay?) -> Text {
  if setup.jobs is some(policy) {
    report.list_jobs(trial.run(setup, policy, day).journal else panic("--jobs keeps a journal"))
  } else {
    report.render(setup, Policy.all.map(policy => trial.run(setup, policy, day)))
  }
}
