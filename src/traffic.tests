const config = Config { dispatchers: 3, skew: 0, jobs_per_second: 100, mean_work: 50ms }

fn jobs(settings: Config) -> List<Job> {
  var traffic = Traffic(settings, random.new(1))
  List.filled_by(50_000, _ => traffic.next_job() else panic("the traffic stopped"))
}

fn is_near(value: F64, expected: F64) -> Bool { (value - expected).abs() <= expected * 0.03 }

test "jobs come in order, at the given rate and with the given mean" {
  rate = each(100.0, 1e7)
  seen = jobs(Config { ..config, jobs_per_second: rate })
  expect seen.map(job => job.arrival).is_sorted() and every id, job in seen { job.id == id }
  expect is_near(seen[49_999].arrival.float_seconds(), 50_000 / rate)
  expect is_near(F64(seen.sum(job => job.work.micros())) / 50_000, 50_000)
}

test "skew sets each dispatcher's share" {
  (skew, elevenths) =
    each((0.0, [3.67, 3.67, 3.67]), (1.0, [6.0, 3.0, 2.0]), (1e9, [11.0, 0.0, 0.0]))
  seen = jobs(Config { ..config, skew })
  for dispatcher, share in elevenths {
    expect is_near(F64(seen.count(job => job.dispatcher == dispatcher)), 50_000 * share / 11)
  }
}

test "a job that's too long to count outlasts any run" {
  var traffic = Traffic(Config { ..config, mean_work: eternity }, random.new(1))
  works = List.filled_by(1000, _ => traffic.next_job()?.work)

  // An exponential time is above its mean 37% of the time.
  expect 320 < works.count(work => work == eternity) < 420
}

test "at a rate of zero, nothing comes" {
  var traffic = Traffic(Config { ..config, jobs_per_second: 0 }, random.new(1))
  expect traffic.next_job() is none
}
