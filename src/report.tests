import ./journal { Start }
import ./protocol { Job }
import ./ledger { Counts }
import ./meter { Idleness, Waits }
import ./tally { NetworkTally, Tally }

expect milliseconds(none) == "-" and milliseconds(1_234_005us) == "1,234.005ms"
expect percentage(0, 0) == "-"

expect title(Scenario { workers: 2, dispatchers: 1, duration: 3s, load: 4.5, skew: 6, seed: 7 })
  == "2 workers and 1 dispatcher for 3s, at 4.5% load with skew 6 (seed 7)"

test "each figure is in its own row" {
  outcome = Outcome {
    policy: :trading,
    waits: Waits { mean: 1ms, median: 2ms, p95: 3ms, p99: 4ms, longest: 5ms },
    idleness: Idleness { total: 8, unused: 2 },
    jobs: Counts { accepted: 10, waiting: 1, running: 2, finished: 3, in_doubt: 4 },
    lost_jobs: 6,
    tally: Tally {
      queued_beside_idle: 5,
      turned_away: 7,
      claims: 8,
      refusals: 9,
      blind_placements: 11,
    },
    network_tally: NetworkTally {
      tokens_issued: 12,
      tokens_lent: 13,
      tokens_lost: 14,
      messages: 1500,
    },
  }

  expect render(Scenario { workers: 1 }, [outcome]) == """
    1 worker and 36 dispatchers for 60s, at 85% load with skew 1 (seed 1)

                                           trading
    Wait of the jobs that started
      mean                                 1.000ms
      median                               2.000ms
      95th percentile                      3.000ms
      99th percentile                      4.000ms
      longest                              5.000ms
    Idleness, in worker-seconds
      total                                  8.000
      unused while jobs waited               2.000
      unused share                           25.0%
    Jobs, as the dispatchers count them
      accepted                                  10
      waiting                                    1
      running                                    2
      finished                                   3
      in doubt                                   4
    Jobs, as the simulator saw them
      queued while a worker was idle             5
      lost in a crash or on the way              6
      turned away by a crashed dispatcher        7
    Placements
      with a good token                          8
      refused for a void token                   9
      blind                                     11
    Network
      tokens issued                             12
      tokens lent                               13
      tokens lost on the way                    14
      messages                               1,500

    """
}

test "a job's line counts from 1, and leaves empty what doesn't apply" {
  job = Job { id: 4, dispatcher: 1, arrival: 3s, work: 20ms }
  start = Start { wait: 7us, worker: 8, placement: :token }
  expect csv_line(Record { job, start, fate: :lost, counted: :in_doubt })
    == "5,2,3000000,20000,7,9,token,lost,in doubt\n"
  expect csv_line(Record { job, fate: :waiting, counted: :waiting })
    == "5,2,3000000,20000,,,,waiting,waiting\n"
  expect csv_line(Record { job, fate: :turned_away }) == "5,2,3000000,20000,,,,turned away,\n"
}
