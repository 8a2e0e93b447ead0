# Notes
README.md explains the words that are used here.

## Rules that must always hold
1. There are never more jobs running than the maximum. While items are waiting, the pool is refilled to at least the minimum, unless a start has been refused.
2. No job is ended to make the pool smaller, or for being slow, or by signals that come within half a second of the first.
3. Each item that's due is launched once in a run: none twice, and none left out. Without a journal, all are due. With one, those that are waiting are, and those in a state that the user asked to retry. Every due item before the line to resume from was started exactly once, unless its path is too long or its start broke off, and none from that line on was started.
4. The pool goes back to its earlier size after every trial, before anything is decided, unless a cap drops the trial. A trial changes nothing if the baselines on either side of it disagree too much.
5. The pool that's kept is the smallest one near the best throughput that was observed. A slowdown that hits every size alike doesn't make an old result look better than a new one.
6. A size whose trial was abandoned for failures isn't tried or kept for the next 100 measurements.
7. A smaller trial never begins or goes on while slow jobs alone would fill it.
8. Every decision is in the log.
9. A cap is never below the minimum, and while it's on, no launch takes the number of running jobs above it. After the first launch, neither SIGUSR1 nor SIGUSR2 stops the run, counts toward an abort or changes the exit code.
10. Whenever and however rush is stopped or killed, runs that share a journal never launch an item again unless the user asks to retry its state.
11. An item shows as succeeded only if its job did, and a kill leaves at most `--max` more items unfinished.
12. Rush writes no file but the journal.

## Other rules
**Jobs**
- The whole list is read before anything runs.
- A job gets its path as it's spelled in the list, with `./` in front if it begins with `-`, `+` or `@`.
- An item whose file's size can't be read is still launched, with a warning, and counts as no bytes. One whose path is too long fails alone.
- A job is logged as slow on time, even if no item is waiting or the run is stopping. The pid is that of the user's program, even if only a background process of the job is left.
- A refused start is neither a launch nor a failed job, and its item stays first in the queue. It's logged as a warning at most once between two measurements, but always if it stops the run. It abandons a trial of a larger pool. Any other measurement goes on, and is logged under the size that was asked for.
- A start that takes over 30 seconds, or fails with no error from the system, has broken off, and may have run. It's logged as `failed: the job for PATH may not have started`, and counted as failed in `done:`. The run stops, and the line to resume from comes after it.

**Measurements**
- A measurement begins once any surplus jobs, and one more for each worker, have ended, and every job that was running when the size last changed has ended or been logged as slow. It lasts until at least eight jobs, and two for each worker, have ended.
- A job that began before a measurement counts for its part inside, whether it ends in it or is still running.
- /proc is sampled at most every 20 ms, and less often when that's slow, but always once half of a measurement's `--window` has passed.

**Trials**
- A trial's step is a quarter, an eighth or a sixteenth of the pool, and at least one worker. It's shortened to stop short of a size that's banned for its failures, or of one that slow jobs would fill.
- Baselines also disagree if their queueing or their storage waits differ by more than 20 percentage points, and by more than a fifth of the larger. Without scheduler readings, throughput alone decides.
- A trial that takes ten times as long as its baseline is abandoned, so that stuck jobs can't keep the pool at a trial's smaller size. That includes its wait to begin.
- A trial's failures are counted among all the jobs that end after its `try:` line, even those launched before it. Its baseline's are counted among the jobs in the `measured:` line before that. A failing size is banned for 100 `measured:` lines, even through a cap, and may be tried straight after the hundredth.
- The older results are dropped when an accepted trial's baseline differs by more than `--drift` from the record for its size. Otherwise each is multiplied by that baseline over that record, unless the record is 0 or the product would overflow, which both take `--tolerance 100`. Each new throughput is then averaged with the one on record for its size.
- A pool that's too crowded to grow, and that slow jobs keep from shrinking, holds "as slow jobs would fill a smaller pool".
- A cap is on from when it's logged. It begins a new baseline even if the size stays the same, and the next trial's step and direction are chosen as at the start of a run. It counts as a bound in the log, so a pool that's capped at `--min` holds "as the bounds allow no other size".

**The journal**
- A journal has to be a regular file, or a link to one. It's opened after the options, the program and the list have been accepted, so a run that's refused for those doesn't create it. A run waits up to 200 ms for one that's in use, since a killed run's lock can linger for a moment.
- One with a damaged record is refused, since skipping the record could launch its item again. One that's cut short, even in its heading, is read up to the cut.
- Nothing is written to it until the first launch. So a disk that's already full gives the warning and exit 1, unless FILE can't even be created.
- One that's moved, removed or replaced during a run, or whose length is changed by something else, counts as one that can't be written. One that's written over in place goes unnoticed until it's next read.
- After a failed write, rush still tries to record how the running jobs end. An item stays unfinished if its end can't be recorded, or if its start was refused and the disk won't let its record be removed, which takes no space.
- The closing `journal:` line comes between `done:` and `not launched:`.
- `--show` accepts the tuning options, and ignores them. It exits 2 if the list is refused, and doesn't exit 0 if its output is lost.
