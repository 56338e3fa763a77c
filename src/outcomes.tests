// Reads what the simulator's tests want from a run.
import ./journal { Record }
import ./replay { Replay }
import ./scenario { Policy, Scenario }
import ./trial { Outcome, run }

pub fn mean_wait(outcome: Outcome) -> Duration { outcome.waits?.mean else panic("no job started") }

pub fn records_of(setup: Scenario, policy: Policy, day: Replay? = none) -> List<Record> {
  run(Scenario { ..setup, jobs: policy }, policy, day).journal?.records.values()
    else panic("no journal")
}
