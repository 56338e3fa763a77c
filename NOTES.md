# Notes

## Open questions
None.

## Rules that must always hold
1. A token claims its worker at most once.
2. A newer token voids all earlier ones, even across a restart.
3. A dispatcher uses an available token before placing a job blindly, even an avoided worker's. This outranks `--avoid`, though that worker may still be dead.
4. Every accepted job is counted as waiting, running, finished or in doubt.
5. A job that claims a worker starts at once, and no worker idles with a job in its own queue.
6. No job runs twice.
7. `--jobs` lists every job that arrives exactly once, and agrees with that policy's waits and job counts in the report for the same options.
8. After a drain no job is waiting or running, and draining changes nothing before `--duration`.
9. `--replay`, `--drain`, `--jobs` and `--avoid` change nothing in a run that doesn't use them: not its report, its speed or its memory.
10. A dispatcher avoids a worker only within `--avoid`'s TIME of one of its jobs there going into doubt.
11. Avoiding workers never leaves a job unplaced, and a drain still ends.
12. No token lasts longer than a lease, and an idle worker replaces its token as it expires, for as long as any job could use it.
13. A drain's running time doesn't grow with the tokens that no job could use.

## Other rules
- A worker runs one job at a time, in order of arrival, and leaves each token with a random dispatcher.
- A token is available if the dispatcher holds it and it hasn't expired.
- A blind job voids its worker's token. The holder finds that out only by being refused.
- A worker hands back a job that comes with a void token, even if it is idle, and the dispatcher places it again.
- A dispatcher spends its freshest token first, on the job that it has held longest. Of two that expire together, it takes the higher-numbered worker's. Avoided workers' tokens come after all others, unless it avoids every worker.
- A job that finds no token is held for one round trip while random peers are asked. So is one that finds only avoided workers' tokens, unless every worker is avoided. A refused job starts that over.
- A peer lends half of its tokens, rounded up, if it has accepted fewer jobs than the borrower within the last mean job time. Any other peer lends nothing, even if it has tokens to spare. Loans aren't repaid.
- A dispatcher that restarts forgets its recent traffic, and so counts as quiet.
- A dispatcher first asks after a job five job times and five round trips after sending it, and then whenever the job's age doubles. Until then, a lost job still counts as waiting or running. Any news settles a doubt.
- Doubt is the dispatcher's, which counts its jobs by what it has heard. A job in doubt is never tried again, since it might then run twice.
- A job whose doubt was settled can go into doubt again, and then starts `--avoid`'s TIME again. One that was in doubt before a restart, and stays so, doesn't.
- An avoided worker's token is kept until it expires, and a held job takes it the moment that the avoidance ends.
- Workers forget finished jobs, so one that finished unheard stays in doubt. Its dispatcher asks after it for good, and again at each restart.
- A worker's crash loses its jobs. A dispatcher's crash loses its tokens, but not its records or the jobs that it holds.
- A dispatcher that is down accepts no jobs and hears no news. Overlapping crashes of one node make one longer outage, and in a replay so do those that touch.
- Drawn arrivals are Poisson, and their job times are exponential. Both are rounded to the microsecond, so `--job-time 1us` brings 4% less work than `--load` asks for. From 5us up, the gap is under 0.2%.
- A run starts with every worker idle, with no warm-up, and stops at `--duration` unless it drains. Waits cover only the jobs that have started by its end.
- A drain ends at the first event that leaves every accepted job really finished or lost, and counted as finished or in doubt. It doesn't wait for news that's on its way, or for a node that no such job needs.
- In a drain, idle workers stop renewing their tokens just after the last moment that a job could use one. That changes only how chance falls after `--duration`.
- A drain that would outlast the clock, which stops at about 36,000 years, prints only an error and exits 2. That comes as soon as a replay's dispatcher goes down for good with a job waiting or running. In any other case, the time before `--duration` is simulated first.
- In a replay, crashes come first within their microsecond, and then recoveries. So a job that would finish just as its worker crashes is lost, and a worker that crashes at 0s first boots when it comes back.
- A replay's times can't be negative or finer than a microsecond, and an outage's LENGTH can't be zero. A comment needs a line of its own.
- A line at or after `--duration` is still checked, and still counts toward the default `--job-time`. A crash line counts toward the default `--duration`.
- A job that waited in a worker's queue is listed as `blind`, even if an earlier try with a token was refused.
- A refused job counts as one more placement each time that it's sent again.
- Tokens are counted one by one, each time that they're lent or lost. One that reaches a dispatcher that is down is "lost on the way", and so is each copy of a duplicate.
- `--lease` must be at least five times `--latency`, so that a borrowed token can get back to its worker in time. With `--avoid` it must be at least six times, since a job is first held for a round trip.
- The exit code is 2 for a bad option or a bad replay, 1 if the replay can't be read or the output can't be written, and 102 if the scenario doesn't fit in memory.
