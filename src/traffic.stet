// The jobs that come to the dispatchers: Poisson arrivals, with exponential running times.
import random { Rng }
import ./clock { eternity }
import ./protocol { Job, JobId }

pub data Config {
  dispatchers: Size,
  skew: F64,  // The kth dispatcher's share is in proportion to 1 / k^skew, as in Zipf's law.
  jobs_per_second: F64,
  mean_work: Duration,
}

pub type Traffic {
  config: Config,
  rng: Rng,
  cumulative_shares: List<F64>,
  seconds: F64 = 0,  // This isn't a Duration, since jobs can be less than a microsecond apart.
  next_id: JobId = 0,
}

pub fn Traffic.new(config: Config, rng: Rng) -> Traffic {
  var cumulative_shares = List<F64>(), total = 0.0
  cumulative_shares.reserve(config.dispatchers)
  for rank in 1..=config.dispatchers {
    total += F64(rank).pow(-config.skew)
    cumulative_shares.push(total)
  }

  for edit share in cumulative_shares { share /= total }
  Traffic { config, rng, cumulative_shares }
}

// Returns none if no other job will ever come. Ids count up from 0.
pub fn Traffic.next_job(edit self) -> Job? {
  @seconds += @exponential() / @config.jobs_per_second
  arrival = try Duration.from_float_seconds(@seconds)
  work_seconds = @exponential() * @config.mean_work.float_seconds()
  work = Duration.from_float_seconds(work_seconds) else eternity
  draw = @rng.float()
  dispatcher = @cumulative_shares.partition_point(share => share <= draw)
  id = @next_id
  @next_id += 1
  Job { id, dispatcher, arrival, work }
}

// Its mean is 1.
fn Traffic.exponential(edit self) -> F64 { -((1 - @rng.float()).ln()) }
