// The workers that one dispatcher is avoiding, and until when.
import random { Rng }
import sorted { SortedMap }
import ./token { WorkerId }

pub type Avoidance {
  pub readonly until: Map<WorkerId, Duration>,
  by_end: SortedMap<(Duration, WorkerId), ()>,
  ascending: List<WorkerId>,
}

pub fn Avoidance.new() -> Avoidance {
  Avoidance { until: Map(), by_end: SortedMap.new(), ascending: [] }
}

pub fn Avoidance.has(self, worker: WorkerId) -> Bool { @until.has(worker) }

pub fn Avoidance.has_all(self, workers: Size) -> Bool { @ascending.size >= workers }

pub fn Avoidance.next_end(self) -> Duration? { @by_end.first()?.key.0 }

// If the worker is avoided already, this replaces the end.
pub fn Avoidance.start(edit self, worker: WorkerId, end: Duration) {
  if @until.put(worker, end) is some(earlier) {
    _ = @by_end.remove((earlier, worker))
  } else {
    @ascending.insert(@ascending.partition_point(other => other < worker), worker)
  }

  _ = @by_end.put((end, worker), ())
}

// Stops avoiding one worker whose time is up, and returns it.
pub fn Avoidance.pop_ended(edit self, now: Duration) -> WorkerId? {
  (end, worker) = (try @by_end.first()).key
  if now < end { return none }
  _ = @by_end.remove((end, worker))
  _ = @until.swap_remove(worker)
  _ = @ascending.remove(@ascending.partition_point(other => other < worker))
  worker
}

// Picks evenly among the workers that aren't avoided, or among all of them if all are. It draws
// just once, since drawing until one will do is slow when few are left.
pub fn Avoidance.pick(self, workers: Size, edit rng: Rng) -> WorkerId {
  if @has_all(workers) { return rng.below(workers) }
  @other_at(rng.below(workers - @ascending.size))
}

// The worker that isn't avoided, and has `rank` such workers below it.
fn Avoidance.other_at(self, rank: Size) -> WorkerId {
  var low = 0, high = @ascending.size
  while low < high {
    middle = (low + high) / 2
    others_below = @ascending[middle] - middle
    if others_below <= rank { low = middle + 1 } else { high = middle }
  }

  rank + low
}
