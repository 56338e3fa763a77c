# Notes

## Open questions
SPEC.md is a brief. These readings of it are ours, and the owner may want others.
- **What happens to a job that comes with a void token?** The worker hands it back, even if it is idle, and the dispatcher places it again. Keeping it would let a void token do what a good one does.
- **Who is a "quieter" peer?** One that has accepted fewer jobs lately than the dispatcher that asks.
- **Whose doubt is "in doubt"?** The dispatcher's. It counts its jobs by what it has heard, so a job in doubt may be lost, or may have run.
- **Is a job in doubt tried again?** No, since it might then run twice.

## Rules that must always hold
1. A token claims its worker at most once.
2. A newer token voids all earlier ones, even across a restart.
3. A dispatcher uses an available token before placing a job blindly.
4. Every accepted job is counted as waiting, running, finished or in doubt.
5. A job that claims a worker starts at once, and no worker idles with a job in its own queue.
6. No job runs twice.
