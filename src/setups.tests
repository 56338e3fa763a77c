// Scenarios that the simulator's tests share.
import ./scenario { Policy, Scenario }

// Nothing is lost or duplicated, and no node crashes.
pub const calm = Scenario {
  workers: 60,
  dispatchers: 6,
  duration: 10s,
  token_loss: 0,
  token_duplicates: 0,
  job_loss: 0,
  worker_restarts: 0,
  dispatcher_restarts: 0,
}

// No jobs come, and idle workers do nothing after they boot.
pub const still = Scenario { ..calm, load: 0, lease: 1h }

pub type Few = Int where 0 <= it <= 4

// A small cluster with any mix of faults, up to losing everything.
pub data Storm {
  seed: Int,
  policy: Policy,
  workers: Few,
  dispatchers: Few,
  load: Few,
  latency: Few,
  token_loss: Few,
  token_duplicates: Few,
  job_loss: Few,
  worker_restarts: Few,
  dispatcher_restarts: Few,
  downtime: Few,
  peers: Few,
  lease: Few,
  avoid: Few?,
}

pub fn Storm.scenario(self) -> Scenario {
  percents = [0.0, 2.0, 10.0, 40.0, 100.0]
  latency = [1ms, 1us, 10ms, 40ms, 150ms][@latency]
  shortest_lease = latency * if @avoid is none { 5 } else { 6 }
  Scenario {
    seed: @seed,
    workers: 1 + @workers,
    dispatchers: 1 + @dispatchers,
    duration: 2s,
    load: [80.0, 50.0, 10.0, 100.0, 200.0][@load],
    latency,
    token_loss: percents[@token_loss],
    token_duplicates: percents[@token_duplicates],
    job_loss: percents[@job_loss],
    worker_restarts: 3 * @worker_restarts,
    dispatcher_restarts: 3 * @dispatcher_restarts,
    downtime: [1us, 2ms, 50ms, 300ms, 3s][@downtime],
    peers: [3, 0, 1, 2, 99][@peers],
    lease: if @lease == 0 { none } else { shortest_lease + [20ms, 100ms, 1s, 1h][@lease - 1] },
    avoid: @avoid.map(choice => [300ms, 1us, 20ms, 1s, 1h][choice]),
  }
}
