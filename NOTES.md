# Notes

## Open questions
None.

## Rules that must always hold
1. A token claims its worker at most once.
2. A newer token voids all earlier ones, even across a restart.
3. A dispatcher uses an available token, which is any unexpired one that it holds, before placing a job blindly. This outranks `--avoid`, though an avoided worker may still be dead. That worker's token is kept until it expires, but comes after all others unless every worker is avoided: a job is held as if it had found none, and takes it the moment that the hold or the avoidance ends.
4. Every accepted job is counted as waiting, running, finished or in doubt.
5. A job that claims a worker starts at once, and no worker idles with a job in its own queue.
6. No job runs twice.
7. `--jobs` lists every job that arrives exactly once, and agrees with that policy's waits and job counts in the report for the same options.
8. A dispatcher avoids a worker only within `--avoid`'s TIME of one of its jobs there going into doubt, and that never leaves a job unplaced.
9. A drain changes nothing before `--duration`, and always ends. It ends at the first event that leaves every accepted job really finished or lost, and counted as finished or in doubt, without waiting for news that's on its way or for a node that no such job needs. If the clock would stop first, the run ends in an error. That comes as soon as a replay's dispatcher goes down for good with a job waiting or running, and otherwise only after the time before `--duration` has been simulated.
10. No token lasts longer than a lease, and an idle worker replaces its token as it expires, for as long as any job could use it. In a drain it stops just after that, so the running time doesn't grow with tokens that no job could use. Stopping changes only how chance falls after `--duration`.

## Other rules
- A worker runs one job at a time, in order of arrival.
- A dispatcher finds out that a token is void only when its job is refused, which happens even if the worker is idle.
- A dispatcher spends its freshest token first, on the job that it has held longest. Of two that expire together, it takes the higher-numbered worker's.
- A job that finds no token is held for one round trip while random peers are asked, if there are any to ask. A refused job starts that over.
- A peer lends half of its tokens, rounded up, if it has accepted fewer jobs than the borrower within the last mean job time, counting only those since it last restarted. Any other peer lends nothing, even if it has tokens to spare. Loans aren't repaid.
- A dispatcher first asks after a job five job times and five round trips after sending it, and then whenever the job's age doubles. Until then, a lost job still counts as waiting or running.
- Any news settles a doubt. The job can then go into doubt again, which starts `--avoid`'s TIME again. One that was in doubt before a restart, and stays so, doesn't start it.
- A job in doubt is never tried again, since it might then run twice. Workers forget finished jobs, so one that finished unheard stays in doubt, and is asked after for good.
- A worker's crash loses its jobs. A dispatcher's crash loses its tokens, but not its records or the jobs that it holds.
- A dispatcher that is down hears no news. Drawn crashes of one node that overlap make one longer outage.
- Drawn arrivals are Poisson, and their job times are exponential. Both are rounded to the microsecond, so `--job-time 1us` brings 4% less work than `--load` asks for. From 5us up, the gap is under 0.2%.
- A run starts with every worker idle, with no warm-up.
- In a replay, crashes come first within their microsecond, and then recoveries. So a job that would finish just as its worker crashes is lost, and a worker that crashes at 0s first boots when it comes back.
- A replay's times can't be negative or finer than a microsecond, and an outage's LENGTH can't be zero. A comment needs a line of its own.
- A line at or after `--duration` is still checked, and still counts toward the default `--job-time`. A crash line counts toward the default `--duration`.
- A job that waited in a worker's queue is listed as `blind`, even if an earlier try with a token was refused.
- The exit code is 2 for a bad option or a bad replay, and 102 if the scenario doesn't fit in memory. It is 1 if the replay can't be read, or if a report or a list can't be written. If `--help` can't be written, it is 101.
