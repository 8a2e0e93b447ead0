# Reviews

## 2027-01-08, at e8b7a44
Three bugs, each seen in the built program on four processors. Below, `q` lists the 1 kB files p/1 to p/3000, and `q600` and `q40` are its first lines.

### Bugs
**1. One hung job idles the healthy worker for nine tenths of the run.**

    job='if [ $1 = p/1 ]; then until [ -e end ]; do sleep .2; done; else sleep .01; fi
      [ $1 != p/600 ] || touch end'
    rush --max 2 --window 500ms q600 sh -c "$job" job

- Right: about 9 seconds, which is what it takes with `--min 2` added. The hung job keeps its own worker, but the other is free, and NOTES.md says that "stuck jobs can't keep the pool at a trial's smaller size".
- Seen: 90 seconds. Rush logs `try: 1 worker in place of 2`, launches nothing for ten windows, abandons the trial, works for one window, and tries the same again. It did so 16 times, 15 of them after it had logged the job as slow.
- The defaults and one SIGUSR1, which caps the pool at 2, do it too. With `rush q sh -c '[ $1 = p/1 ] && sleep 999; sleep .1' job`, the queue stood still for 100 seconds and moved for 10, and then the same trial began again.

**2. A job's background process is missing from the readings, so a crowded pool grows.** Beside six busy loops, with a list of 700 random files of 6 MB:

    rush --window 1s list sh -c 'gzip < "$1" > /dev/null &' job

- Right: queueing near 57%, and no larger trial, as when the same job ends in `& wait`. README.md says that a job lasts until all its processes have ended, and that the readings are taken "for each job and its descendants". Each gzip computes for far longer than the 10 ms that it warns of.
- Seen: `measured: 4 workers, 21.20 MB/s over 8 jobs, queueing 0%, storage 0%`. The pool grew from 4 to 8, at the cost of the machine's other work, which `--max-queueing` is there to prevent.

**3. A journal that's written over during a run goes unnoticed.** This one is minor.

    rush --journal j q40 sh -c 'sleep .1' job &
    sleep .4; printf X | dd of=j bs=1 seek=30 conv=notrunc

- Right: the warning, no more launches, and exit 1. NOTES.md says that a journal that's "changed by something else during a run counts as one that can't be written".
- Seen: it ran all 40, logged `journal: 40 succeeded, 0 failed, 0 unfinished, 0 waiting`, and exited 0. The next run and `--show` refuse it with `j is damaged`, so none of those states can be read back.

### For the owner to decide
These follow README.md or NOTES.md, but could hurt.
- **A brief refusal beside a hung job stops the queue for good.** With p/1 hung, I moved the program away for half a second, as an upgrade might. Each other job ended in that time, and a refused start is tried again only when a job ends. Nothing was launched in the next 150 windows, with 2,963 photos waiting. Should it also be tried again after a pause?
- **Jobs made of many short processes slip past `--max-queueing`.** Beside six busy loops, a script that gzips a 60 kB file 30 times read 16 to 36% queueing, where one long gzip read 57%. The pool grew from 4 to 6 in under a minute.
- **One damaged byte costs the whole journal.** Not even `--show` reads its good records, so rush itself offers no way on but to run every photo again.
- **A file that's listed as both `a` and `./a` gets two jobs at once.**
- **If a job's helper is killed, the photo is recorded as failed while the job's descendants work on.** `--retry-failed` could then run beside them. Should it be unfinished?

### Tried, with nothing wrong
- Paths with newlines, invalid UTF-8, leading dashes, the journal's heading or 200,000 bytes; links and devices in the list; job arguments that look like rush's options; windows from 1 µs to 300,000,000 hours; `--show` on two million photos.
- A journal through links, under odd names, replaced during a run, or shared with the log; closed standard streams; `--show` piped into a run on the same journal.
- 124 runs on one journal, each killed or stopped at a random time. No photo ran twice or was wrongly shown as succeeded, and no kill left more than `--max` more unfinished.
- Signals during starts, sent to rush, its group and its helpers; floods of SIGUSR1 and SIGUSR2; nohup; a terminal that closes; a 35-second suspension; an abort of 40 jobs that ignore SIGTERM; jobs that kill their own group.
- Tuning real gzip jobs from one worker, which settled on four.

A job that reads the terminal is failed, as NOTES.md says. One that does so under `timeout`, or from a background process that outlives the job's first, hangs instead, and is logged as slow.

I didn't try a power cut, a really full disk or real storage waits.
