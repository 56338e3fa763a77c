// Measures waiting and idleness as they really are, which no single node can see.
import sorted/numbers
import ./protocol { Job, JobId }

pub data Waits { mean: Duration, median: Duration, p95: Duration, p99: Duration, longest: Duration }

// Both are in worker-seconds.
pub data Idleness { total: F64 = 0, unused: F64 = 0 }

pub type Meter {
  now: Duration = 0s,
  unstarted: Set<JobId> = Set(),
  wait_micros: List<Int> = [],
  workers_up: Size,
  pub readonly idleness: Idleness = Idleness {},
  pub readonly lost_jobs: Int = 0,
  pub readonly live_jobs: Size = 0,  // accepted, and neither finished nor lost
}

pub fn Meter.new(workers: Size) -> Meter { Meter { workers_up: workers } }

// Each job that has started keeps one worker busy, until it finishes or is lost.
pub fn Meter.idle_workers(self) -> Size { @workers_up - (@live_jobs - @unstarted.size) }

// Idleness goes unused when a job could have filled it. One job can only fill one worker.
pub fn Meter.advance(edit self, now: Duration) {
  require now >= @now

  seconds = (now - @now).float_seconds()
  idle = @idle_workers()
  @idleness.total += seconds * F64(idle)
  @idleness.unused += seconds * F64(min(idle, @unstarted.size))
  @now = now
}

pub fn Meter.accept(edit self, job: Job) {
  @unstarted.add(job.id)
  @live_jobs += 1
}

pub fn Meter.start(edit self, job: Job) {
  if not @unstarted.swap_remove(job.id) { panic("a job ran twice, or after it was lost") }
  @wait_micros.push((@now - job.arrival).micros())
}

pub fn Meter.finish(edit self) { @live_jobs -= 1 }

// The job may or may not have started.
pub fn Meter.lose(edit self, job: Job) {
  @unstarted.swap_remove(job.id)
  @lost_jobs += 1
  @live_jobs -= 1
}

// The caller also has to `lose` each of the worker's jobs.
pub fn Meter.crash_worker(edit self) { @workers_up -= 1 }

pub fn Meter.recover_worker(edit self) { @workers_up += 1 }

// Covers the jobs that have started, and is none if none has.
pub fn Meter.waits(self) -> Waits? {
  if @wait_micros.is_empty() { return none }
  var micros = copy @wait_micros
  numbers.sort_ints(edit micros)
  Waits {
    mean: 1us * Int(micros.sum(wait => i128(wait)) / micros.size),
    median: percentile(micros, 50),
    p95: percentile(micros, 95),
    p99: percentile(micros, 99),
    longest: percentile(micros, 100),
  }
}

// By nearest rank, so it's a wait that some job really had.
fn percentile(sorted_micros: [Int], percent: Int) -> Duration {
  1us * sorted_micros[(sorted_micros.size * percent).ceil_div(100) - 1]
}
