// The workers that one dispatcher is avoiding, and until when.
import random { Rng }
import sorted { SortedMap }
import ./token { WorkerId }

pub type Avoidance {
  pub readonly until: Map<WorkerId, Duration>,
  by_end: SortedMap<(Duration, WorkerId), ()>,
  ascending: List<WorkerId>,
}
  claim @by_end.is_valid()
  claim every worker, end in @until { @by_end.has((end, worker)) and @ascending.has(worker) }
  claim every entry in @by_end.entries() { @until.get(entry.key.1) == entry.key.0 }
  claim every worker in @ascending { @until.has(worker) }
  claim every j in 0..@ascending.size {
    every i in 0..j { @ascending[i] < @ascending[j] }
  }
  claim @ascending.size == @until.size

pub fn Avoidance.new() -> Avoidance {
  Avoidance { until: Map(), by_end: SortedMap.new(), ascending: [] }
}

pub fn Avoidance.has(self, worker: WorkerId) -> Bool { @until.has(worker) }

pub fn Avoidance.has_all(self, workers: Size) -> Bool { @until.size >= workers }

pub fn Avoidance.next_end(self) -> Duration? { @by_end.first()?.key.0 }

// If the worker is avoided already, this replaces the end.
pub fn Avoidance.start(edit self, worker: WorkerId, end: Duration) {
  claim @until.get(worker) == end
  claim every other: WorkerId {
    other == worker or @until.get(other) == (old @until).get(other)
  }

  if @until.put(worker, end) is some(earlier) {
    _ = @by_end.remove((earlier, worker))
  } else {
    @ascending.insert(@ascending.partition_point(other => other < worker), worker)
  }

  _ = @by_end.put((end, worker), ())
}

// Stops avoiding one worker whose time is up, and returns it.
pub fn Avoidance.pop_ended(edit self, now: Duration) -> WorkerId? {
  claim match result {
    some(worker) => ((old @until).get(worker) is some(end) and end <= now) and not @has(worker)
    none => every _, end in @until { now < end }
  }

  claim every other: WorkerId {
    result == other or @until.get(other) == (old @until).get(other)
  }

  (end, worker) = (try @by_end.first()).key
  if now < end { return none }
  _ = @by_end.remove((end, worker))
  _ = @until.swap_remove(worker)
  _ = @ascending.remove(@ascending.partition_point(other => other < worker))
  worker
}

// Picks evenly among the workers that aren't avoided, or among all of them if all are. It draws
// just once, since drawing until one will do is slow when few are left.
pub fn Avoidance.pick(self, workers: Size, edit rng: Rng) -> WorkerId {
  claim result < workers and (@has_all(workers) or not @has(result))

  if @has_all(workers) { return rng.below(workers) }
  @other_at(rng.below(workers - @ascending.size))
}

// The worker that isn't avoided, and has `rank` such workers below it.
fn Avoidance.other_at(self, rank: Size) -> WorkerId {
  claim not @has(result) and result <= rank + @ascending.size

  var low = 0, high = @ascending.size
  while low < high {
    invariant low == 0 or @ascending[low - 1] < rank + low
    invariant high == @ascending.size or rank + high < @ascending[high]

    middle = (low + high) / 2
    others_below = @ascending[middle] - middle
    if others_below <= rank { low = middle + 1 } else { high = middle }
  }

  rank + low
}
