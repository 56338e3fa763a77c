# Reviews

## 2027-01-09, of ac002b2

I found one small bug, and no wrong figure, panic or lost record.

### What I tried
- 6,000 generated runs of small clusters, drawn and replayed, with many ties, outages that touch,
  jobs of no length, up to 100% loss, and `--avoid` from 1us to 36,000 years. Each policy's `--jobs`
  agreed with its report and with the file. No worker ran two jobs at once or finished one while
  down, just the right jobs were turned away, and every drain left none waiting or running.
- 36 ways to write a time, in a replay and as an option. Options that are repeated, misspelled or
  at their limits.
- Replays through links and pipes, with odd names, repeated lines, CRLF, a byte order mark or a last
  line cut short, and the program's own output as a replay. A `300ms` that's cut to `300m` is read
  as minutes, which the format can't tell from a whole line.
- README.md's costs, which hold: five million drawn jobs, a million replayed out of order or all at
  once, and 200% load. Also 2,000 dispatcher crashes, and a million workers.

### Bug: with `--jobs tokens`, a drain that would outlast the clock hangs
It's minor, since it takes an outage of thousands of years. Run `--replay day.txt --jobs tokens` on:

    job 0s 1 100ms
    crash 50ms dispatcher 1 20000y
    crash 19999y dispatcher 1 20000y

- Right answer: only an error, and exit 2. README.md and NOTES.md say so of any drain that would
  outlast the clock, and this one needs a dispatcher that's down for 39,999 years. Without `--jobs`,
  or with `--jobs random`, the same file gets that answer at once.
- What it did: it had printed nothing when I stopped it after 60 s. At the pace measured below, it
  would run for over a century.

### For the owner to decide
README.md or NOTES.md names each of these gaps, so I haven't counted them as bugs.

1. **Should a few lines of replay be able to take minutes or months, with no warning?** Each
   simulated hour costs about 34 s with the default cluster, even when no job is left to run.
   - `job 0s 1 100ms` and `crash 50ms dispatcher 1 24h` had printed nothing after 9 minutes. All but
     the first second is a drain that waits to call one job in doubt. With `--lease 1h` it's instant.
     `--downtime 1h --drain` takes 40 s in the same way.
   - A log that keeps its Unix times, such as `job 1700000000s 1 100ms`, is accepted, and simulates
     the 54 idle years before its first job. I stopped a two-job file after 60 s, with just 3
     workers. With 500 it would take about six months.
2. **Should an avoided worker's token still win over a blind placement?** This is NOTES.md's open
   question, and it can lose a job that the ticket's rule would save. In this replay, line 4's job
   goes into doubt at 150ms, so worker 2 is avoided. Line 6's job is sent there all the same and is
   lost, under `tokens` and `trading`, though worker 1 is up and isn't avoided.

       crash 10ms worker 2 10ms
       crash 101ms worker 2 10ms
       crash 120ms worker 2 1m
       job 100ms 1 1s
       job 200ms 1 1s
       job 300ms 1 10ms

   The options are `--avoid 10s --workers 2 --dispatchers 1 --job-time 10ms --lease 1h --latency 1us
   --token-loss 0 --token-duplicates 0 --job-loss 0 --jobs tokens`.
3. **Should a dispatcher be able to avoid all but a few of its workers?** It can make `--avoid` lose
   more jobs than it saves, and the report doesn't show how many workers were avoided. With
   `--workers 10 --dispatchers 1 --duration 10m`, adding `--avoid 1m` takes `random`'s mean wait
   from 0.5 s to 29 s, and its lost jobs from 446 to 3,935.
4. **Is a backlog's cost acceptable?** A million replayed jobs with the same AT took 189 s and
   800 MB, where a million spread over four minutes took 8 s and 100 MB.
