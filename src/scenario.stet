// What to simulate, and how that sets up each part.
import cli
import ./clock { eternity }
import ./dispatcher
import ./follow_up
import ./network { Percent }
import ./traffic
import ./worker

pub table Policy | volunteers: Bool | borrows: Bool {
  random         | false            | false
  tokens         | true             | false
  trading        | true             | true
}

pub type NodeCount = Int where 1 <= it <= 4_294_967_295  // No Map holds more nodes than that.
pub type Span = Duration where it > 0s, "must be longer than zero"
pub type Amount = F64 where 0 <= it <= F64.max_value(), "must be zero or more"

// Simulates a cluster under random placement, join-idle-queue tokens, and tokens with trading, and
// compares their waiting times and unused idleness.
pub data Scenario {
  workers: NodeCount = 500,       // how many workers there are
  dispatchers: NodeCount = 36,    // how many dispatchers there are
  duration: Span = 60s,           // how long to simulate
  job_time: Span = 100ms,         // how long a job runs, on average
  load: Amount = 85,              // the work that comes, as a share of what the workers can do
  skew: Amount = 1,               // how uneven the traffic is, as a Zipf exponent: 0 is even
  latency: Span = 500us,          // how long a message takes, give or take half
  token_loss: Percent = 5,        // messages about tokens that are lost
  token_duplicates: Percent = 1,  // messages about tokens that come twice
  job_loss: Percent = 0.01,       // jobs, and messages about them, that are lost
  worker_restarts: Size = 20,     // how many times a random worker crashes
  dispatcher_restarts: Size = 3,  // how many times a random dispatcher crashes
  downtime: Span = 2s,            // how long a node stays down after a crash
  peers: Size = 3,                // how many peers a dispatcher asks when a job finds no token
  // how often an idle worker replaces its token (job time / 4 + latency * 10 by default)
  lease: Span? = none,
  // how long a dispatcher avoids a worker after a job there goes into doubt (not at all by default)
  avoid: Span? = none,
  seed: Int = 1,  // the same seed gives the same run
  // take jobs and crashes from this file, which sets the default --duration and --job-time
  replay: cli.File? = none,
  drain: Bool = false,   // go on past --duration, until no job is waiting or running
  jobs: Policy? = none,  // list this policy's jobs as CSV, in place of the report
}
  // A borrowed token has to get back to its worker within the lease, unless that's as long as the
  // clock. With --avoid, a job is first held for a round trip. If that try lasted a whole lease,
  // each one could reach the worker just as the token was replaced.
  where avoid is none or lasts_latencies(lease, 6, latency),
    "with --avoid, --lease must be at least 6 times --latency, or jobs are refused over and over",
    lease == eternity or lasts_latencies(lease, 5, latency),
    "--lease must be at least 5 times --latency, or tokens are void before they can be used"

// Whether the lease lasts at least `count` latencies. The default one is always taken to. This
// divides because a product would be clamped to `eternity`, and could then seem to fit.
fn lasts_latencies(lease: Span?, count: Int, latency: Span) -> Bool {
  length = lease else return true
  length / count >= latency
}

pub Scenario is cli.Cli {
  load as "--load PERCENT",
  token_loss as "--token-loss PERCENT",
  token_duplicates as "--token-duplicates PERCENT",
  job_loss as "--job-loss PERCENT",
  jobs as "--jobs POLICY"
}

// Longer than any question and its answer can take.
pub fn Scenario.answer_time(self) -> Duration { network.longest_delay(@latency) * 2 + 1us }

pub fn Scenario.worker_config(self, policy: Policy) -> worker.Config {
  // A lost token idles its worker for a whole lease, so it's short, but leaves time for a trade.
  lease = @lease else (@job_time / 4 + @latency * 10)
  worker.Config {
    workers: @workers,
    dispatchers: @dispatchers,
    lease: if policy.volunteers { lease } else { none },
  }
}

pub fn Scenario.dispatcher_config(self, policy: Policy) -> dispatcher.Config {
  borrows = policy.borrows and @peers > 0 and @dispatchers > 1
  dispatcher.Config {
    workers: @workers,
    dispatchers: @dispatchers,
    patience: if borrows { @answer_time() } else { 0s },
    peers_to_ask: if borrows { @peers } else { 0 },
    recent_window: @job_time,
    follow_up: follow_up.Timing {
      first_inquiry: (@job_time + @answer_time()) * 5,
      answer_time: @answer_time(),
    },
    avoid_time: @avoid,
  }
}

pub fn Scenario.network_config(self) -> network.Config {
  network.Config {
    latency: @latency,
    token_loss: @token_loss,
    token_duplicates: @token_duplicates,
    job_loss: @job_loss,
  }
}

pub fn Scenario.traffic_config(self) -> traffic.Config {
  traffic.Config {
    dispatchers: @dispatchers,
    skew: @skew,
    jobs_per_second: @load / 100 * F64(@workers) / @job_time.float_seconds(),
    mean_work: @job_time,
  }
}
