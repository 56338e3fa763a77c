# Notes

## Open questions
SPEC.md is a brief. These readings of it are ours, and the owner may want others.
- **What happens to a job that comes with a void token?** The worker hands it back, even if it is idle, and the dispatcher places it again. Keeping it would let a void token do what a good one does.
- **Who is a "quieter" peer?** One that has accepted fewer jobs lately than the dispatcher that asks. A busier peer lends nothing, even if it has tokens to spare, so trading helps less when traffic is even: the mean wait is 11ms at `--skew 0`, and 5ms by default.
- **Whose doubt is "in doubt"?** The dispatcher's. It counts its jobs by what it has heard, so a job in doubt may be lost, or may have run.
- **Is a job in doubt tried again?** No, since it might then run twice.
- **Can a job that finished unheard leave doubt?** No. Workers forget finished jobs, so the dispatcher asks after it for good, and again at each restart. With `--dispatchers 1`, random placement ends with 6,634 jobs in doubt, though only 409 were lost. Workers could remember recent results instead.
- **Should the waits include jobs that haven't started?** They don't, so an overloaded run looks better than it is. At `--load 120`, they leave out about one job in six. The run could drain instead, or count those jobs' waits so far.

## Rules that must always hold
1. A token claims its worker at most once.
2. A newer token voids all earlier ones, even across a restart.
3. A dispatcher uses an available token before placing a job blindly.
4. Every accepted job is counted as waiting, running, finished or in doubt.
5. A job that claims a worker starts at once, and no worker idles with a job in its own queue.
6. No job runs twice.

## Other rules
- A worker runs one job at a time, in order of arrival, and leaves each token with a random dispatcher.
- An idle worker issues a new token when its lease ends, and the old one expires. A token is available if the dispatcher holds it and it hasn't expired.
- A blind job voids its worker's token. The holder finds that out only by being refused.
- A dispatcher spends its freshest token first, on the job that it has held longest.
- A job that finds no token is held for one round trip while random peers are asked. A refused job starts that over.
- A peer lends half of its tokens, rounded up, if it has accepted fewer jobs than the borrower within the last mean job time. Loans aren't repaid.
- A dispatcher first asks after a job five job times and five round trips after sending it, and then whenever the job's age doubles. Until then, a lost job still counts as waiting or running. Any news settles a doubt.
- A worker's crash loses its jobs. A dispatcher's crash loses its tokens, but not its records or the jobs that it holds.
- A dispatcher that is down accepts no jobs and hears no news. Overlapping crashes of one node make one longer outage.
- Arrivals are Poisson, and job times are exponential. Both are rounded to the microsecond, so `--job-time 1us` brings 4% less work than `--load` asks for. From 5us up, the gap is under 0.2%.
- A run starts with every worker idle and stops at `--duration`, with no warm-up and no draining.
- A refused job counts as one more placement each time that it's sent again.
- Tokens are counted one by one, each time that they're lent or lost. One that reaches a dispatcher that is down is "lost on the way", and so is each copy of a duplicate.
- `--lease` must be at least five times `--latency`, so that a borrowed token can get back to its worker in time.
- The exit code is 2 for a bad option, 1 if the report can't be written, and 102 if the scenario doesn't fit in memory.
