// No two of these options are alike, and none has its default.
const chosen = Scenario {
  workers: 8,
  dispatchers: 5,
  job_time: 2s,
  load: 75,
  skew: 1.5,
  latency: 10ms,
  token_loss: 11,
  token_duplicates: 12,
  job_loss: 13,
  peers: 2,
  lease: 7s,
  avoid: 9s,
}

test "workers get the chosen lease, unless placement is random" {
  expect chosen.worker_config(each(:tokens, :trading))
    == worker.Config { workers: 8, dispatchers: 5, lease: 7s }
  expect chosen.worker_config(:random) == worker.Config { workers: 8, dispatchers: 5, lease: none }
}

test "the default lease is a quarter of the job time, and ten latencies" {
  expect Scenario { ..chosen, lease: none }.worker_config(:trading).lease == 600ms
}

test "only a trading dispatcher asks peers, and holds a job for one round trip" {
  round_trip = 30_001us  // Just over two of the longest delays.
  trading = dispatcher.Config {
    workers: 8,
    dispatchers: 5,
    patience: round_trip,
    peers_to_ask: 2,
    recent_window: 2s,
    follow_up: follow_up.Timing { first_inquiry: 10s + round_trip * 5, answer_time: round_trip },
    avoid_time: 9s,
  }

  expect chosen.dispatcher_config(:trading) == trading
  expect chosen.dispatcher_config(each(:random, :tokens))
    == dispatcher.Config { ..trading, patience: 0s, peers_to_ask: 0 }
}

expect Scenario {}.dispatcher_config(:trading).avoid_time is none

expect chosen.network_config()
  == network.Config { latency: 10ms, token_loss: 11, token_duplicates: 12, job_loss: 13 }

// Eight workers can do four such jobs a second.
expect chosen.traffic_config()
  == traffic.Config { dispatchers: 5, skew: 1.5, jobs_per_second: 3, mean_work: 2s }
