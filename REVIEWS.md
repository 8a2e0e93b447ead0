# Reviews

Bugs 1, 2, 4 and 5 have since been fixed, and a trial that makes jobs fail is now abandoned. Bugs 3 and 6 are still open.

## 2027-01-08, at e8b7a44
Three bugs, each seen in the built program on four processors. Below, `q` lists the 1 kB files p/1 to p/3000, and `q600` and `q40` are its first lines.

### Bugs
**1. One hung job idles the healthy worker for nine tenths of the run.**

    job='if [ $1 = p/1 ]; then until [ -e end ]; do sleep .2; done; else sleep .01; fi
      [ $1 != p/600 ] || touch end'
    rush --max 2 --window 500ms q600 sh -c "$job" job

- Right: about 9 seconds, which is what it takes with `--min 2` added. The hung job keeps its own worker, but the other is free, and NOTES.md says that "stuck jobs can't keep the pool at a trial's smaller size".
- Seen: 90 seconds. Rush logs `try: 1 worker in place of 2`, launches nothing for ten windows, abandons the trial, works for one window, and tries the same again. It did so 16 times, 15 of them after it had logged the job as slow.
- The defaults and one SIGUSR1, which caps the pool at 2, do it too. With `rush q sh -c '[ $1 = p/1 ] && sleep 999; sleep .1' job`, the queue stood still for 100 seconds and moved for 10, and then the same trial began again.

**2. A job's background process is missing from the readings, so a crowded pool grows.** Beside six busy loops, with a list of 700 random files of 6 MB:

    rush --window 1s list sh -c 'gzip < "$1" > /dev/null &' job

- Right: queueing near 57%, and no larger trial, as when the same job ends in `& wait`. README.md says that a job lasts until all its processes have ended, and that the readings are taken "for each job and its descendants". Each gzip computes for far longer than the 10 ms that it warns of.
- Seen: `measured: 4 workers, 21.20 MB/s over 8 jobs, queueing 0%, storage 0%`. The pool grew from 4 to 8, at the cost of the machine's other work, which `--max-queueing` is there to prevent.

**3. A journal that's written over during a run goes unnoticed.** This one is minor.

    rush --journal j q40 sh -c 'sleep .1' job &
    sleep .4; printf X | dd of=j bs=1 seek=30 conv=notrunc

- Right: the warning, no more launches, and exit 1. NOTES.md says that a journal that's "changed by something else during a run counts as one that can't be written".
- Seen: it ran all 40, logged `journal: 40 succeeded, 0 failed, 0 unfinished, 0 waiting`, and exited 0. The next run and `--show` refuse it with `j is damaged`, so none of those states can be read back.

### For the owner to decide
These follow README.md or NOTES.md, but could hurt.
- **A brief refusal beside a hung job stops the queue for good.** With p/1 hung, I moved the program away for half a second, as an upgrade might. Each other job ended in that time, and a refused start is tried again only when a job ends. Nothing was launched in the next 150 windows, with 2,963 photos waiting. Should it also be tried again after a pause?
- **Jobs made of many short processes slip past `--max-queueing`.** Beside six busy loops, a script that gzips a 60 kB file 30 times read 16 to 36% queueing, where one long gzip read 57%. The pool grew from 4 to 6 in under a minute.
- **One damaged byte costs the whole journal.** Not even `--show` reads its good records, so rush itself offers no way on but to run every photo again.
- **A file that's listed as both `a` and `./a` gets two jobs at once.**
- **If a job's helper is killed, the photo is recorded as failed while the job's descendants work on.** `--retry-failed` could then run beside them. Should it be unfinished?

### Tried, with nothing wrong
- Paths with newlines, invalid UTF-8, leading dashes, the journal's heading or 200,000 bytes; links and devices in the list; job arguments that look like rush's options; windows from 1 µs to 300,000,000 hours; `--show` on two million photos.
- A journal through links, under odd names, replaced during a run, or shared with the log; closed standard streams; `--show` piped into a run on the same journal.
- 124 runs on one journal, each killed or stopped at a random time. No photo ran twice or was wrongly shown as succeeded, and no kill left more than `--max` more unfinished.
- Signals during starts, sent to rush, its group and its helpers; floods of SIGUSR1 and SIGUSR2; nohup; a terminal that closes; a 35-second suspension; an abort of 40 jobs that ignore SIGTERM; jobs that kill their own group.
- Tuning real gzip jobs from one worker, which settled on four.

A job that reads the terminal is failed, as NOTES.md says. One that does so under `timeout`, or from a background process that outlives the job's first, hangs instead, and is logged as slow.

I didn't try a power cut, a really full disk or real storage waits.

## 2027-01-08, at 1e7903d
The code is the same as above, and I looked where that review didn't. Three more bugs, each seen in the built program on four processors. `q` is as above.

### Bugs
**4. A few large files make the throughput read far too low, and the pool shrinks though every worker helps.** Here one file in fifty is over a hundred times the usual size, and a job only sleeps, for a second a megabyte.

    mkdir v
    for i in $(seq 10000); do truncate -s $((i % 50 ? 30 : 4000))000 v/$i; echo v/$i; done > vq
    rush --window 300ms vq sh -c 'sleep $(stat -c %s $1)e-6' job

At the default window, that's like one-second photos with a two-minute video among each fifty.

- Right: the pool grows, since each worker adds nearly 0.9 MB/s and nothing is crowded. SPEC.md says that rush finds "where more workers stop helping". With `--min 16`, the list takes 82 seconds.
- Seen: in three runs out of three, it shrank from 4 workers to 3, and took 320 to 365 seconds. One logged `shrink: 3 workers at 711.58 kB/s`, after measuring 4 at 675 and 681 kB/s. Over a third of the trials were abandoned as "taking too long", though no job was stuck. With the large files at random places, it had only reached 7 workers after nine minutes.
- The figures are wrong, and not just noisy. With `--min 4 --max 4`, the run got through 3.5 MB/s, but all 683 measurements were between 0.58 and 2.16 MB/s.
- Quick failures among long jobs spoil them too, with the default options. With `rush q sh -c '[ $((${1#p/} % 5)) = 0 ] && sleep 15' job`, 4 workers get through a steady 267 B/s, and were measured at anything from 0 to 266. Nine of twelve trials were discarded, with no change in the load.

README.md says to raise `--window` if trials are discarded or the size wanders, and with `--window 4s` the first list does grow the pool. But at 300ms it can settle at 3, with one `keep:` after another.

**5. If the log's reader has paused, two signals at once abort the running jobs.** A pager does that when nobody scrolls. In bash:

    rush q sh -c 'seq 20000; sleep 2' job > >(sleep 3; grep -a done:) 2>&1 &
    sleep 1; kill $!; sleep .1; kill $!

- Right: `done: 4 succeeded, 0 failed`, as it is without the `sleep 3`. NOTES.md says that a second signal is ignored if it "comes within half a second of the first".
- Seen: `done: 0 succeeded, 4 failed`, with all four jobs aborted partway. Two SIGINTs do the same.

**6. If the log's reader has paused, the line to resume from can be lost.** The files here are missing, so that the warnings fill the pipe quickly.

    seq 5000 | timeout 3 rush - sh -c 'echo $1 >> ran' job 2>&1 | { sleep 15; cat; }

- Right: the log ends with `not launched: line 709 of the list onward`, as it does with `sleep 5`. README.md says that a signal to stop logs that line, and that it's "only in the log".
- Seen: 708 jobs ran, and rush ended five seconds after the one SIGTERM. The reader then got the log up to the warning for 707, with no `stopping:`, `done:` or `not launched:` line, and no word that any were dropped. The pipe was never closed.

### For the owner to decide
These follow README.md or NOTES.md, but could hurt.
- **A trial that makes jobs fail is repeated for the whole run.** My jobs shared four slots, as of a license or a database, and a fifth failed at once. Rush kept 4 workers but tried 5 again and again, and 1,691 of 3,000 photos failed. With `--max 4`, none of 600 did. It even logged 5 as the best size. Should failures end a trial, or count against its size?
- **Once rush has shrunk to one worker, one hung job stops the queue.** Jobs that took turns at a lock led it there, with `--max` at 16. Then p/500 hung, and nothing more was launched, with 2,496 photos waiting. Should a larger pool be tried when every running job is slow?
- **A job succeeds even if its background process fails.** `sh -c '(sleep .1; exit 1) &'` is waited for, and then recorded as succeeded, which no option retries. README.md doesn't say that only the first process's exit code counts.
- **Resuming from the logged line can run a repeated path twice.** With the list p/1, p/2, p/3, p/1, a stop logged `not launched: line 3 of the list onward`, and `tail -n +3` then ran p/1 again.
- **Jobs get no descriptors beyond the standard three.** So every job fails that's given `<(command)` as an argument, or writes to a `3> file` of rush's.
- **Under `stty tostop`, every job that prints is ended,** as having needed the terminal.

### Tried, with nothing wrong
- Real storage waits, from direct reads and synced writes; queueing under `nice`, and for jobs of several steps; jobs that churn through threads, exec from a thread or have 1,500 children.
- The limits, signal masks, environment and arguments that a job inherits; starting with SIGCHLD ignored or all signals blocked; a job that's stopped and continued.
- Aborting work that's under `timeout` or `setsid`, or in the background; `kill -9` of rush's group; Ctrl-C that also ends the log's reader; a log on /dev/full.
- 9,220 odd names, through a job, the journal and `--show`; lists from a pipe or a half-read file; a list of five million; pools of up to 3,000; rush as its own job.
- During a run: touching, linking or copying the journal, renaming or removing the working folder, replacing rush's own file, and `--show` on a million photos.

I didn't try a power cut or a really full disk.
