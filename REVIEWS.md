# Reviews

## 2027-01-09, of ac002b2

I found one small bug, and no wrong figure, panic or lost record.

### What I tried
- 6,000 generated runs of small clusters, drawn and replayed, with many ties, outages that touch,
  jobs of no length, up to 100% loss, and `--avoid` from 1us to 36,000 years. Each policy's `--jobs`
  agreed with its report and with the file. No worker ran two jobs at once or finished one while
  down, just the right jobs were turned away, and every drain left none waiting or running.
- 36 ways to write a time, in a replay and as an option. Options that are repeated, misspelled or
  at their limits.
- Replays through links and pipes, with odd names, repeated lines, CRLF, a byte order mark or a last
  line cut short, and the program's own output as a replay. A `300ms` that's cut to `300m` is read
  as minutes, which the format can't tell from a whole line.
- README.md's costs, which hold: five million drawn jobs, a million replayed out of order or all at
  once, and 200% load. Also 2,000 dispatcher crashes, and a million workers.

### Bug: with `--jobs tokens`, a drain that would outlast the clock hangs
It's minor, since it takes an outage of thousands of years. Run `--replay day.txt --jobs tokens` on:

    job 0s 1 100ms
    crash 50ms dispatcher 1 20000y
    crash 19999y dispatcher 1 20000y

- Right answer: only an error, and exit 2. README.md and NOTES.md say so of any drain that would
  outlast the clock, and this one needs a dispatcher that's down for 39,999 years. Without `--jobs`,
  or with `--jobs random`, the same file gets that answer at once.
- What it did: it had printed nothing when I stopped it after 60 s. At the pace measured below, it
  would run for over a century.

### For the owner to decide
README.md or NOTES.md names each of these gaps, so I haven't counted them as bugs.

1. **Should a few lines of replay be able to take minutes or months, with no warning?** Each
   simulated hour costs about 34 s with the default cluster, even when no job is left to run.
   - `job 0s 1 100ms` and `crash 50ms dispatcher 1 24h` had printed nothing after 9 minutes. All but
     the first second is a drain that waits to call one job in doubt. With `--lease 1h` it's instant.
     `--downtime 1h --drain` takes 40 s in the same way.
   - A log that keeps its Unix times, such as `job 1700000000s 1 100ms`, is accepted, and simulates
     the 54 idle years before its first job. I stopped a two-job file after 60 s, with just 3
     workers. With 500 it would take about six months.
2. **Should an avoided worker's token still win over a blind placement?** This is NOTES.md's open
   question, and it can lose a job that the ticket's rule would save. In this replay, line 4's job
   goes into doubt at 150ms, so worker 2 is avoided. Line 6's job is sent there all the same and is
   lost, under `tokens` and `trading`, though worker 1 is up and isn't avoided.

       crash 10ms worker 2 10ms
       crash 101ms worker 2 10ms
       crash 120ms worker 2 1m
       job 100ms 1 1s
       job 200ms 1 1s
       job 300ms 1 10ms

   The options are `--avoid 10s --workers 2 --dispatchers 1 --job-time 10ms --lease 1h --latency 1us
   --token-loss 0 --token-duplicates 0 --job-loss 0 --jobs tokens`.
3. **Should a dispatcher be able to avoid all but a few of its workers?** It can make `--avoid` lose
   more jobs than it saves, and the report doesn't show how many workers were avoided. With
   `--workers 10 --dispatchers 1 --duration 10m`, adding `--avoid 1m` takes `random`'s mean wait
   from 0.5 s to 29 s, and its lost jobs from 446 to 3,935.
4. **Is a backlog's cost acceptable?** A million replayed jobs with the same AT took 189 s and
   800 MB, where a million spread over four minutes took 8 s and 100 MB.

## 2027-01-09, of e4fa4da

I found no new bug. The code hasn't changed since the review above, so its bug and its four
questions still stand. I looked at what it left out: whether the figures are right, and how timing
affects the comparison.

### What I tried
- 500 generated small clusters, each checked in several ways. All of these held:
  - With no crashes or lost jobs, the two Idleness totals match those worked out from `--jobs`, no
    job goes into doubt, and `--avoid` changes nothing.
  - A drawn run without crashes, written out as a replay, gives the same list and the same figures.
  - Shuffling a replay's lines, and repeating its crashes, changes nothing in the report.
  - Reports match the builds from before `--avoid` (7a74602) and before `--replay` (400bf2c).
  - A drain leaves the Idleness and Network rows alone. With no peer to ask, `trading` is `tokens`.
- 50,000 replay times of up to 16 digits and 8 decimals, against exact arithmetic. The dispatchers'
  shares against Zipf's law, and blind picks for evenness.
- Other spellings of the options that a replay treats specially, and odd numbers such as `-0`, `nan`
  and `1e308`. Every token duplicated, 5,000 dispatchers with 100 peers, and 20,000 idle workers.
- A full or closed output, which exits 1. Only `--help` differs: it exits 101 on a full one.

### For the owner to decide
Each of these follows from a rule in README.md or NOTES.md, or looks deliberate, so I haven't
counted them as bugs. The first is the one that could mislead you most.

5. **Should all workers renew their tokens at the same instant?** They all boot at 0s, so those that
   haven't had a job yet renew together, and for a moment none of their tokens is good. With 100ms
   jobs the default lease is 30ms, so that moment falls on every third second, and on every whole
   minute. A log with round times then makes `tokens` look far worse than it is, with no warning.

       for d in $(seq 36); do for i in 1 2 3 4 5; do echo "job 60s $d 100ms"; done; done > day.txt
       tmp/main --replay day.txt

   `tokens` places all 180 jobs blindly, though all 500 workers have been idle for a minute. Its
   mean wait is 17.694ms, no better than `random`'s. With `60001ms` for `60s`, it places none
   blindly, and its mean wait is 0.505ms. Seeds 2 to 4 do the same. With that burst on each of five
   whole minutes, the mean is 6.955ms, against 0.504ms a millisecond later.
6. **Should README.md offer a longer `--lease` as the cure for a slow replay?** It does say that a
   lost token then idles its worker for longer, but not how far that moves the answer. With no other
   option, `--lease 1s` takes `trading`'s mean wait from 5ms to 61ms, and `tokens`' from 86ms to
   145ms. With no loss or crashes at all, `tokens`' still goes from 82ms to 131ms.
7. **Should a dispatcher ever stop asking after a job in doubt?** Each restart asks after all of
   them again, and leaves more in doubt, so a crash loop costs the square of its length. That also
   swamps the report's `messages` row. "What it costs" doesn't mention it. These are for
   `--workers 50 --dispatchers 1 --duration 20m --downtime 100ms`, about half a million jobs:

   | `--dispatcher-restarts` | time  | `random`'s messages |
   |-------------------------|-------|---------------------|
   | 0                       | 2 s   | 2,300,012           |
   | 1000                    | 42 s  | 17,807,309          |
   | 3000                    | 367 s | 90,011,094          |

8. **Should a dispatcher that has just restarted count as quiet?** NOTES.md says that a peer lends
   only if it has accepted fewer jobs than the borrower within the last mean job time. But a crash
   makes it forget those jobs. A test expects that, so NOTES.md may just need a line. Here
   dispatcher 2 has accepted three jobs to dispatcher 1's one, and lends it a token. Without the
   crash it lends none. The options are `--workers 1 --dispatchers 2 --job-time 10s --lease 100ms`.

       job 100ms 2 1ms
       job 110ms 2 1ms
       job 120ms 2 1ms
       crash 150ms dispatcher 2 1ms
       job 450ms 1 1ms

9. **Is the shortest `--lease` long enough with `--avoid`?** A job is held for a round trip before
   it takes an avoided worker's token, and can then reach the worker just as that token is replaced,
   again and again. Under `trading`, line 5's job is refused 122,000 times and waits 610ms beside an
   idle worker, until the other one is free. Without `--avoid` it waits 3us. I saw this only with
   the shortest lease and a latency of 1us, which has no jitter, so it's minor.

       crash 0s worker 1 105ms
       job 100ms 1 1ms
       crash 100500us worker 2 2s
       job 110ms 2 6s
       job 5500001us 1 1ms

   The options are `--avoid 10s --workers 2 --dispatchers 2 --job-time 1s --latency 1us --lease 5us
   --token-loss 0 --token-duplicates 0 --job-loss 0`.
