# corefit

A tracking program stutters when two heavy threads land on one processor. corefit watches a running Linux process, measures how long each thread runs and how long it's queued, and pins the threads to the processors that you allow. It measures again, and undoes the change unless queueing has improved. When demand shifts, it moves as few threads as it reasonably can. When it exits, the threads get their original settings back.

## Running it
It needs a C compiler to build, and a kernel with /proc/PID/schedstat (CONFIG_SCHED_INFO). Run it as the process's owner, or with CAP_SYS_NICE.

    stet build -o out/corefit    # keep out/corefit.foreign beside it

To see the measurements, a plan and each allowed processor's outside load for process $PID, without changing anything:

    out/corefit $PID --cpus 2-3 --apart 'track-*' --together cam,imu --dry-run

To tune it for 20 seconds (without `--for`, it runs until Ctrl-C or the end of the process):

    out/corefit $PID --cpus 2-3 --apart 'track-*' --together cam,imu --for 20s

That prints each change:

    watching 6 threads of process 6978
    [1.0s] trial: queueing is 167.2%
      6981 track-left: 1 -> 2
      6982 track-right: 1 -> 3
      ...
    [2.1s] kept: queueing went from 167.2% to 42.5%
    restored 6 threads
      6981 track-left: 2 -> 1
      ...

Percentages are of one processor, and queueing is summed over the threads that aren't ignored.

Without `--protect`, a trial is kept if queueing falls by a tenth. It gets no credit for a thread that has gone quiet, which is one that exited or now runs less than half as much. If that alone undoes it, its line ends with ", but demand fell". It can still get the credit for a smaller lull, or for other threads that queue less because one has gone quiet.

Threads that spin for each other also run less once they're parted, and one trial can't tell that from a lull. So if a trial was undone only because demand fell, the threads that ran less than half as much in it don't count as quiet in the next trial, unless they exit. Its limits are these:
- A cure for spin-waiting is still undone once, and the threads stutter until the next trial.
- If the same threads really go quiet during two trials in a row, the second gets the credit, and may be kept though it's harmful.

| Option | Meaning | Default |
|-|-|-|
| `--cpus LIST` | The processors that it may use, as in `2-5,8` | required |
| `--apart THREADS` | No two of these threads share a processor. Repeatable | |
| `--together THREADS` | All of these threads share one processor. Repeatable | |
| `--protect THREADS` | Keep other work away from these threads, and judge trials by them first. Repeatable | |
| `--ignore THREADS` | Leave these threads alone, unless one of the three options above matches them. Repeatable | |
| `--headroom PERCENT` | How much of each processor to leave free, if possible | 20 |
| `--tolerate PERCENT` | It starts no trial while the total queueing is below this | 1 |
| `--window TIME` | How long each measurement takes. Use 2s or more on `nohz_full` processors, whose counters change once a second | 1s |
| `--settle TIME` | How long a thread stays put after a move | 10s |

THREADS is a list of thread ids, names and prefixes, as in `412,imu,track-*`. The exit code is 0 for a normal exit (including at SIGINT, SIGTERM, SIGHUP, SIGQUIT, SIGUSR1, SIGUSR2 or SIGXCPU), 2 for a wrong option, and 1 for any other error. It restores the threads after an error too, but not if it's killed by any other fatal signal, such as SIGALRM or SIGKILL. Each thread's first move shows the setting to give `taskset` in that case.

**Child processes aren't restored.** One that a pinned thread starts inherits the pin, and keeps it after corefit exits.

To try it without a tracker, build test/workload.c, whose first lines say how to drive it. NOTES.md has the finer rules.

## Demand
corefit packs threads by their demand, which is running time plus queueing. But light threads that wake together all wait at once, so a light thread's demand is just its running time, and other threads' waiting behind it isn't counted again. A thread is light if it runs for less than a tenth of the time that it isn't queued.

A processor's work is its threads' running time and its outside load. If the threads are already placed by the rules, with each processor's work within the headroom, no trial without `--protect` takes a processor's work past it. That goes by the last window's measurements.

A repair doesn't always move the fewest threads. It may move a large `--together` group where moving two other threads would do.

## Short-lived threads
Linux forgets a thread's queueing when it exits. So a window in which threads that exited ran for more than 20% of a processor starts no trial, and gets none kept. The undone line says why, a dry run warns of it, and one line like this comes in place of a trial:

    [1.0s] blocked: threads that exited ran for 110.0% of a processor, and their queueing can't be measured

With `--ignore '*'` the rule doesn't apply, so corefit can still place the threads that the other options name. Ignoring just the short-lived threads doesn't lift it, and it never holds up a repair. Its limits are these:
- A program that always does that much in short-lived threads gets no trial without `--ignore '*'`.
- Below 20%, or with `--ignore '*'`, their queueing is still lost, so a trial that hurts them can be kept. They inherit their creator's pin.
- A placement that was kept before they got busy stays in force.
- One long-lived thread's exit can be enough to undo a good trial.
- The figure is an estimate: the process's running time, less that of its living threads. It can be out by 20 ms, and by a few more for each thread that's running, so by about 2 points with the default window and 20 with the shortest. It's unreliable in a window with an exec.

## Threads that start during the run
A new thread inherits its creator's pin, and Linux doesn't say who that was. So one that appears with a pin of corefit's is given the original setting of the threads that had it, at a release or the exit. One on a processor where corefit has pinned nothing keeps its own setting. So does one that starts more than two seconds after corefit has taken back its pins, by undoing a first trial, by a release or at exit. Its limits are these:
- A thread that pins itself where corefit has pinned another, before those two seconds are up, is taken to have inherited the pin, and loses its setting. Each trial opens that gap again. While such threads keep starting, the exit takes two seconds longer.
- A thread that really inherits a pin after that, as from an ignored thread that still has one, keeps it for good. The exit code is still 0.
- The two seconds don't start while any thread has a pin that corefit itself gave it, such as one that's still settling or has become ignored.
- If /proc/uptime is hidden, a thread that starts up to a window later can lose its setting too.

## Protecting threads
The total can fall while the trackers get worse. To name the threads that must not stutter:

    out/corefit $PID --cpus 1-3 --apart 'track-*' --protect 'track-*'

    [1.0s] trial: queueing is 166.3%, protected 51.3%
      413 mapping: 1 -> 3
      414 mapping: 2 -> 3
    [2.1s] kept: queueing went from 166.3% to 234.7%, protected from 51.3% to 0.0%

corefit first keeps the protected threads' processors within the headroom, as far as it can. Next it keeps their company small, which is the rest of the load on their processors, however far that overloads the others. Within the headroom, it only moves a placed thread for a protected one that queues at least 1%, and whose company would fall by at least 5 points. `--cpus`, `--apart`, `--together` and `--settle` all outrank protection.

A trial is kept if protected queueing falls by a tenth and by 1 point, whatever the total does. It's also kept if the total falls by a tenth, and no protected thread's queueing rises by more than 2 points. An undone line names the largest such rise, as in ", and 412 imu queued more". A dry run has a PROTECTED column, and warns of each protected thread that its plan leaves without headroom.

Its limits are these:
- Queueing isn't a count of late frames. A thread that queues little may still miss some.
- A failed trial can hurt the protected threads while it lasts.
- Unprotected threads may slow down greatly.
- The plan is approximate, and can miss a better one that needs several threads to trade places.
- It's meant for a few threads. Planning for 500 busy protected ones on 64 processors takes about 4 seconds, and for 1,500 about 20. corefit does nothing else meanwhile.

## Ignoring threads
To leave alone a thread that looks after itself, such as a driver's audio thread that's pinned to processor 0:

    out/corefit $PID --cpus 1-2 --apart 'track-*' --ignore audio

A thread is ignored while it matches an `--ignore`, and no `--apart`, `--together` or `--protect`. So `--ignore '*'` leaves corefit just the threads that those name.

An ignored thread is treated much as another process's. It may have any setting, in or out of `--cpus`, and no trial or repair moves it. Its running time counts as outside load, and its queueing counts in no total. A dry run still measures it, and has `-` under PLAN. If it's renamed and no longer ignored, it's placed like any other.

Its limits are these:
- **corefit won't notice if a placement makes an ignored thread queue.**
- A thread may have a pin of corefit's, from before it was ignored or from the thread that started it. It keeps that until corefit exits, or undoes a trial that moved this very thread, and then gets its original setting back. So one that only inherited a failed trial's pin may keep it until the exit. If it has chosen another setting meanwhile, the undo leaves it, and the exit only restores it if corefit itself had moved it.
- One that starts during the run, and pins itself to a processor where corefit has pinned another, is taken to have inherited that pin. So its setting is changed at exit, unless it started more than two seconds after the pins were taken back.

## Other processes' load
A processor's outside load is the share of the last window that it spent working on anything but this process's threads, and an ignored thread counts as another process's. It counts against the headroom wherever corefit chooses a processor, so a tracker that queues behind a renderer is moved away by an ordinary trial. A dry run ends with a line for each allowed processor, as in `cpu 1: 98.0% outside load`. If the load can't be read from /proc/stat, corefit warns once and counts it as 0.

It's an estimate: the time that the processor wasn't idle, less the running time of the threads that last ran there. If they ran for longer than it was busy, the rest is taken off the other processors, in proportion. Its limits are these:
- Linux doesn't say where else a thread ran. If unpinned ones changed processors during the window, the total is right, but some of it shows on the wrong processors.
- The work of a thread that exits during the window shows as outside load.
- It's what other work got, and not what it wanted. A renderer that never sleeps shows as about 50% while it shares with a tracker.
- Linux counts idle time in steps of 10 ms, so up to 20 ms of a window counts as none. That's 2% of the default window, and 20% of the shortest.

## What's proved, and what's tested
**Proved:**
- **The rules.** A thread is only ever given its original setting, or its processor in a placement that obeys `--apart`, `--together` and `--cpus`. A placement covers every thread that isn't ignored. Each one is checked before any thread moves, and the check is proved right.
- **Settling.** Until the restore at exit, no thread moves within `--settle` of its last move, except back from a failed trial. That too is checked on every placement.
- **Verdicts.** A trial is judged after one window, or at most two if it seems to have helped, unless the run ends first. It's kept just if the measured queueing has fallen as described above, and the rule for short-lived threads allows it. So one in which a protected thread's queueing rose by more than 2 points isn't kept, unless protected queueing fell by a tenth and by 1 point. That doesn't show that the trial caused the fall: a quiet thread's own fall is discounted, but not that of the threads that queued behind it. After a trial whose line ends with ", but demand fell", just the threads that ran less than half as much in it are exempt from the discount, and only for the next verdict. Which ending a line gets is only tested.
- **Short-lived threads.** Unless `*` is ignored, no trial is started or kept on a window in which the running time of threads that exited was measured at more than 20%. Measuring it is only tested.
- **Undoing.** Each thread that a failed trial moved goes back to where it was or to its original setting, or else the run ends with an error. The exception is an ignored thread that has since changed its own setting. If a kept placement was in force and still obeys the rules, the threads that aren't ignored go back to just that. This doesn't cover a thread that started during the trial and inherited its pin. The wait that a failed trial sets is at most 32 times the first.
- **Restoring.** The settings found at the start are recorded as the originals. A thread's original doesn't change while it's away from it, unless it's an ignored one that corefit never moved, and that has changed its own setting. However the tuning ends, short of a crash or a kill, the restore is run. The exit code is then only 0 if a scan after the last move found no thread that's still owed its original.
- **Ignored threads.** A thread is ignored just if it matches an `--ignore` and none of the other three options. Its queueing counts neither for `--tolerate` nor in a verdict. While corefit is tuning, it's only moved if a failed trial had moved it, and then to its original setting. It isn't proved that the restore leaves it alone.
- **Other processes.** Just before each move, the thread is looked up in the given process, by its id and its start time, and it's only moved if it's there. Linux has no call that does both at once, so an id that was reused between the two wouldn't be noticed.
- **Options.** No trial starts while the total measured queueing is below `--tolerate`, and the planner is asked for the headroom that `--headroom` gives. A dry run moves nothing.
- **Output.** The code that tunes never writes to standard output or standard error, but hands its reports to another task. That this doesn't hold it up is only tested, and for a blocked standard error it's only been tried by hand.

The proofs stop here:
- They go by the threads, names and settings that the last scan of /proc found. Each is about one scan, move or step. That they add up over a whole run is only tested.
- **The original of a thread that starts later or calls exec is a guess,** and the proofs take it as given. So the restore can give such a thread a setting that it never had, even if it's ignored, or leave it a pin.
- Catching the signals is only tested. SIGTERM, SIGHUP, SIGQUIT and SIGXCPU become a kill, with no restore, if corefit is still planning 30 seconds later.
- A thread counts as restored once Linux has accepted its original, even if Linux gave it only part, as in a cpuset that has shrunk.
- They would allow a corefit that never tried a placement, or always stopped with an error.

**Only tested:**
- Parsing the options, which threads a rule names, `--window` and `--for`.
- Reading /proc, finding every thread, and the measurements, including outside load and its warning.
- That trials start and broken rules are repaired in time, when a trial gets a second window, and that the wait after a failed one doubles or ends early.
- That the planner finds a placement, allows for outside load, leaves the headroom, follows `--protect`'s aims and moves few threads.
- That light threads' waiting doesn't count as demand, and that a trial keeps work within the headroom if it was.
- That a release or the exit leaves alone a thread that corefit never moved, unless it could have inherited a pin, and the two seconds.
- That protection causes no refusal, repair or extra move in a repair.
- That an ignored thread causes no repair, counts as outside load, and doesn't affect the wait after a failed trial.
- The reports' figures and endings, and a dry run's table and warnings.

The main tests are these:
- src/histories.tests tunes a simulated process through random histories, with random rules, protected and ignored threads, settling times and original settings. src/referee.tests checks every scan and move against records of its own, including how long a rule stays broken. src/bystanders.tests checks that no thread loses a setting that can only be its own.
- src/main.tests runs the whole program on a simulated /proc, and checks what the options do.
- src/linux.tests reads a /proc that changes or fails partway through a scan.
- src/outside.tests checks the estimate of outside load, for pinned and unpinned threads.
- src/packing.tests compares the planner with brute force on small cases, with and without outside load and protected threads.
- test/real_threads.py runs the built program on up to 3,000 real threads, and beside a renderer.
- slow/frames.py runs it beside light, short-lived, spinning and self-pinning threads. That takes over two minutes and an idle machine, so it's run by hand, as its first lines say.

src/syscalls.c, which calls `sched_setaffinity` and `flock`, runs inside the program with no sandbox, and the proofs assume that it behaves.
