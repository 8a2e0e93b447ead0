# Notes

## Rules that must always hold
1. I never have more jobs running than my maximum, and while photos are waiting the pool is refilled to at least my minimum, unless a start has been refused.
2. No job is ended to make the pool smaller, or for being slow.
3. Each photo that's due is launched once in a run: none twice, and none left out. Without a journal, all are due. With one, those that are waiting are, and those in a state that I asked to retry. Every due photo before the line to resume from was started exactly once, unless its path is too long or its start broke off, and none from that line on was started.
4. A trial changes nothing if the baselines on either side of it disagree too much.
5. The pool that's kept is the smallest one near the best throughput that was observed.
6. The pool goes back to its earlier size after every trial, before anything is decided, unless I drop the trial by capping the pool.
7. Every decision is in the log.
8. A slowdown that hits every size alike doesn't make an old result look better than a new one.
9. Whenever and however rush is stopped or killed, runs that share a journal never launch a photo again unless I ask to retry its state.
10. A photo shows as succeeded only if its job did, and a kill leaves at most `--max` more photos unfinished.
11. Rush writes no file but the journal, and without `--journal` it writes none and skips nothing.
12. A cap is never below my minimum. While it's on, no launch takes the number of running jobs above it.
13. After the first launch, neither SIGUSR1 nor SIGUSR2 stops the run, counts toward an abort or changes the exit code.
14. A size whose trial was abandoned for failures isn't tried or kept for the next 100 measurements.
15. A smaller trial never begins or goes on while slow jobs alone would fill it.
16. Signals within half a second of the first never abort a job.

## Other rules
- The whole list is read before anything runs. Empty lines are skipped, and so is a path that's spelled exactly like an earlier one.
- A job gets its path as it's spelled in the list, with `./` in front if it begins with `-`, `+` or `@`.
- Jobs share the runner's output and error, and get no input. They have no time limit, and one that fails isn't tried again in that run. One that needs the terminal, as to ask for a password, is ended and counts as failed. If the runner is killed, so are they and all the processes that they started, unless their helpers are killed with it.
- A job lasts until every process that it started has ended, so a background process keeps its worker.
- A job that has run for ten times `--window` is logged as slow at that time, once, even if the queue is empty or the run is stopping. It keeps its worker, and no worker is added for it. The pid is that of the user's program, even if only a background process of the job is left.
- A file whose size can't be read is still launched, with a warning, and counts as no bytes.
- A refused start, as when the system is out of processes or descriptors, is neither a launch nor a failed job. Its photo stays first in the queue, and is tried again when a running job ends. It's logged as a warning, at most once between two measurements.
- If a start is refused with no job running, that's always logged, and the run stops with that photo's line to resume from. A path that's too long fails alone.
- A start that takes over 30 seconds, or fails with no error from the system, has broken off, and may have run. It's logged as `failed: the job for PATH may not have started` and counted as failed in `done:`. The run stops, the line to resume from comes after it, and a journal has it as unfinished.
- A trial of a larger pool that meets a refusal is abandoned. Any other measurement goes on, and is logged under the size that was asked for.
- A measurement begins once any surplus jobs, and one more for each worker, have ended, and every job that was running when the size last changed has ended or been logged as slow. It lasts until at least eight jobs, and two for each worker, have ended.
- A job that began before a measurement and ends in it counts for its part inside.
- /proc is sampled at most every 20 ms, and less often when that's slow, but always once half of a measurement's `--window` has passed.
- A trial's step is a quarter, an eighth or a sixteenth of the pool, and at least one worker. It's shortened to stop short of a banned size, or of one that slow jobs would fill.
- Baselines also disagree if their queueing or their storage waits differ by more than 20 percentage points, and by more than a fifth of the larger. Without scheduler readings, throughput alone decides.
- A trial that takes ten times as long as its baseline is abandoned, so that stuck jobs can't keep the pool at a trial's smaller size. That includes its wait to begin.
- A trial's failures are counted among all the jobs that end after its `try:` line, even those launched before it. Its baseline's are counted among the jobs in the `measured:` line before that.
- The 100 measurements for which a failing size is banned are `measured:` lines. The size may be tried straight after the hundredth.
- The record is dropped when an accepted trial's baseline differs from it by more than `--drift`. Otherwise every older result is multiplied by that baseline over the record for the baseline's size. Each new throughput is then averaged with the one on record for its size.
- A result isn't scaled if that record is 0, or the product would overflow. Either takes `--tolerance 100`, with which the results decide nothing.
- A second signal to stop is ignored if it's SIGHUP, or if rush was held up and can't tell whether it came within the half second. Aborted jobs get SIGTERM, and SIGKILL three seconds later.
- A cap is on from when it's logged. It begins a new baseline even if the size stays the same, and the next trial's step and direction are chosen as at the start of a run.
- A cap counts as a bound in the log, so a pool that's capped at `--min` holds "as the bounds allow no other size".
- A pool that's too crowded to grow, and that slow jobs keep from shrinking, holds "as slow jobs would fill a smaller pool".
- The closing `journal:` line comes between `done:` and `not launched:`.
- A journal has to be a regular file, or a link to one. It's opened after the options, the program and the list have been accepted, so a run that's refused for those doesn't create it.
- Nothing is written to a journal until the first launch. So a disk that's already full gives the warning and exit 1, unless FILE can't even be created.
- A journal with a damaged record is refused, since skipping the record could launch its photo again. One that's cut short, even in its heading, is read up to the cut.
- A journal that's moved, removed or replaced during a run, or whose length is changed by something else, counts as one that can't be written. One that's written over in place goes unnoticed until it's next read.
- After a failed write, rush still tries to record how the running jobs end. A photo stays unfinished if its end can't be recorded, or if its start was refused and the disk won't let its record be removed, which takes no space.
- `--show` accepts the tuning options, and ignores them. It exits 2 if the list is refused, and doesn't exit 0 if its output is lost.
- A run waits up to 200 ms for a journal that's in use before it's refused, since a killed run's lock can linger for a moment.
