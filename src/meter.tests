import sim
import tasks
import ./samples { job }

fn waits_of(seconds: [Int]) -> Waits? {
  var meter = Meter(seconds.size)
  meter.advance(1h)
  for id, wait in seconds {
    waiting = Job { ..job(id), arrival: 1h - 1s * wait }
    meter.accept(waiting)
    meter.start(waiting)
  }

  meter.waits()
}

expect waits_of([]) is none
expect waits_of([7]) == Waits { mean: 7s, median: 7s, p95: 7s, p99: 7s, longest: 7s }

expect waits_of(List.filled_by(200, i => 200 - i))
  == Waits { mean: 100.5s, median: 100s, p95: 190s, p99: 198s, longest: 200s }

test "the run stops if a job starts twice, or after it was lost" {
  sim.allow_panics(1)
  var meter = Meter(1)
  meter.accept(job(1))
  if each(false, true) { meter.lose(job(1)) } else { meter.start(job(1)) }
  expect tasks.isolated(() => {
    var own = copy meter
    own.start(job(1))
  }) fails tasks.StopReport { .. }
}

test "idleness is unused only as far as there are jobs to fill it" {
  var meter = Meter(2)
  meter.advance(1s)
  expect meter.idleness == Idleness { total: 2, unused: 0 }

  for id in 0..3 { meter.accept(job(id)) }
  meter.advance(2s)
  expect meter.idleness == Idleness { total: 4, unused: 2 }

  meter.start(job(0))
  meter.finish()
  meter.lose(job(1))
  meter.advance(3s)
  expect meter.idleness == Idleness { total: 6, unused: 3 }
  expect meter.lost_jobs == 1
}

test "a worker is idle while it's up and isn't running a job" {
  var meter = Meter(3)
  for id in 0..2 { meter.accept(job(id)) }
  expect meter.idle_workers() == 3
  meter.start(job(0))
  expect meter.idle_workers() == 2

  // First an idle worker crashes, and then the busy one.
  meter.crash_worker()
  expect meter.idle_workers() == 1
  meter.lose(job(0))
  meter.crash_worker()
  expect meter.idle_workers() == 1

  for _ in 0..2 { meter.recover_worker() }
  expect meter.idle_workers() == 3
}
