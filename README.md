# corefit

A tracking program stutters when two heavy threads land on one processor. corefit watches a running Linux process, measures how long each thread runs and how long it's queued, and pins the threads to the processors that you allow. It measures again, and undoes the change unless queueing has improved. When demand shifts, it moves as few threads as it reasonably can. When it exits, the threads get their original settings back.

## Running it
It needs a C compiler to build, and a kernel with /proc/PID/schedstat (CONFIG_SCHED_INFO). Run it as the process's owner, or with CAP_SYS_NICE.

    stet build -o out/corefit    # keep out/corefit.foreign beside it

To see the measurements and a plan for process $PID, without changing anything:

    out/corefit $PID --cpus 2-3 --apart 'track-*' --together cam,imu --dry-run

To tune it for 20 seconds (without `--for`, it runs until Ctrl-C or the end of the process):

    out/corefit $PID --cpus 2-3 --apart 'track-*' --together cam,imu --for 20s

That prints each change:

    watching 6 threads of process 6978
    [1.0s] trial: queueing is 167.2%
      6981 track-left: 1 -> 2
      6982 track-right: 1 -> 3
      ...
    [2.1s] kept: queueing went from 167.2% to 42.5%
    restored 6 threads
      6981 track-left: 2 -> 1
      ...

Percentages are of one processor, and queueing is summed over the threads.

| Option | Meaning | Default |
|-|-|-|
| `--cpus LIST` | The processors that it may use, as in `2-5,8` | required |
| `--apart THREADS` | No two of these threads share a processor. Repeatable | |
| `--together THREADS` | All of these threads share one processor. Repeatable | |
| `--headroom PERCENT` | How much of each processor to leave free, if possible | 20 |
| `--tolerate PERCENT` | It starts no trial while queueing is below this | 1 |
| `--window TIME` | How long each measurement takes. Use 2s or more on `nohz_full` processors, whose counters change once a second | 1s |
| `--settle TIME` | How long a thread stays put after a move | 10s |

THREADS is a list of thread ids, names and prefixes, as in `412,imu,track-*`. The exit code is 0 for a normal exit (including at SIGINT, SIGTERM, SIGHUP or SIGQUIT), 2 for a wrong option, and 1 for any other error. It restores the threads after an error too, but can't if it's killed outright. Each thread's first move shows the setting to give `taskset` in that case.

To try it without a tracker, build test/workload.c, whose first lines say how to drive it. NOTES.md has the finer rules.

## What's proved, and what's tested
**Proved,** about the threads that corefit found in its last scan:
- A thread is only ever given its original setting, or its processor in a whole placement that obeys `--apart`, `--together` and `--cpus`. That holds because each placement is checked before any thread moves, and the check is proved right. Which threads a rule names is only tested.
- Until corefit exits, no thread moves within its settling time of its last recorded move, except back from an open trial. That too is checked on every placement. Every move is recorded, but carrying the records from scan to scan, and closing a trial, are only tested.
- When a trial is judged and queueing hasn't fallen, the undo is run. That it leads back to the earlier placement is only tested.
- However the tuning ends, short of a crash or a kill, the restore is run, and its errors can't give exit code 0. Each pass of it gives every known thread its recorded original or reports an error. Recording the originals and finding every thread are only tested.
- A dry run moves nothing.

**Only tested:** reading /proc, the measurements, leaving other processes alone, and that the planner finds a placement, leaves headroom and moves few threads. The planner is compared with brute force on small cases, the promises are checked over random histories of a simulated process, and test/real_threads.py runs the built program on up to 3,000 real threads.

src/syscalls.c, which calls `sched_setaffinity` and `flock`, runs inside the program with no sandbox, and the proofs assume that it behaves.
