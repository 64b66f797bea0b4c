# Notes

## Rules that must always hold
1. Threads that I asked to keep apart are never placed on one processor, and threads that I asked to keep together are never placed on two.
2. No thread is placed on a processor that I didn't allow.
3. A thread that has moved stays put for its settling time, unless its trial is undone or corefit exits.
4. A trial is only kept if protected queueing fell by a tenth and by 1 point, or if the total fell by a tenth and no protected thread's queueing rose by more than 2 points. Any other is undone. Neither fall gives credit for threads that went quiet. But if only a lull undid the last trial, the threads that slowed in it don't count as quiet in this one, unless they exit or become ignored.
5. When corefit exits normally, which includes SIGINT, SIGTERM, SIGHUP, SIGQUIT, SIGUSR1, SIGUSR2 and SIGXCPU, every surviving thread has its original setting back.
6. No thread of another process is touched.
7. No trial or repair moves a thread that I told corefit to ignore, and its queueing never starts a trial or gets one kept.
8. If my threads are already placed by the rules, with each processor's work within the headroom, no trial without `--protect` takes a processor's work past it. Work is running time and outside load, as the last window measured them.
9. Unless I ignore `*`, no trial is started or kept on a window in which threads that exited ran for more than 20% of a processor.
10. A release or the exit leaves alone any thread that corefit never moved, unless it could have inherited one of corefit's pins.

## Other rules
These are the ones that neither SPEC.md nor README.md gives.

### Placements
- A placement pins every thread that isn't ignored to one processor, including idle threads and those that no rule names. A processor is a logical one, so two hyperthreads of a core count as apart.
- A process that hardly queues, or whose first trial fails, keeps its own settings, which needn't obey the rules. The rules bind the placements that corefit applies, and not the settings that it found.
- Linux moves one thread at a time, so two that trade places share a processor for a moment. A new thread shares its creator's until the next scan.
- A thread that's runnable for a whole window and never runs counts as queued throughout. Queueing is only demand beyond the running time of the light threads that last ran on the same processor.
- Outside load is the time that a processor wasn't idle, less the running time of the threads that last ran there. If they ran for longer than it was busy, the rest is taken off the other processors, in proportion.
- A trial only moves a placed thread to relieve a processor whose demand is past its headroom, and by at least 1% (or all the demand of a light thread that runs and queues for 1%), or to help a protected thread that queues at least 1% and whose company would fall by at least 5 points. If the demand doesn't fit, the overload is shared out, as far as protection allows, and so is any excess on the protected threads' processors.
- A processor whose work is within the headroom is never relieved by taking any processor's work past it.
- The 5 points of company may come from several threads that leave together, such as three of 2%. Within the headroom, a lone one of 2% stays, even in a trial that moves a heavier one.
- An idle thread, or a group of them, isn't moved to lessen a protected thread's company, or just to escape outside load. But a protected one may be moved off a processor that's past the headroom, and a trial that does nothing else gains nothing, and is undone. An unprotected one that has to move anyway goes where there are fewest protected threads.
- Protection never causes a release, or an extra move in an undo that has to be amended. There and in a repair, it may decide which of two rivals moves.

### Trials
- A trial's measurement starts a tenth of a window after the moves. Linux only counts a wait when it ends, so if the gain could be no more than waits that are still going on, the trial is judged on a second window instead.
- Whether a thread has gone quiet goes by its running share in the window that's judged, and in the one before the trial. A quiet thread's earlier queueing counts as no more than its later queueing, which is 0 if it exited. Reports still give the measured totals, and a trial that only a lull undoes is a failed trial like any other.
- Rule 4's exception after a lull goes by the threads' ids, however much later the next trial is, and whatever it moves.
- In a verdict, a thread is protected if it matched just before the trial or matches now, and one that started during the trial queued 0 before it. One that has become ignored counts as having exited, and one that's no longer ignored as having just started.
- An undone line blames threads that exited, if rule 9 applies. Otherwise it names the protected thread whose queueing rose most, if that's by more than 2 points, and the lowest id on a tie, as in ", and 412 imu queued more". Failing that, it blames a lull if the measured figures alone would have kept the trial.
- Rule 9 counts every thread that exits, even an ignored one, for what it ran in that window. Its blocked line only comes when queueing and the wait after a failed trial would allow a trial, and not again until one has started. A trial that it fails gets no second window.
- After a failed trial, the next waits for the settling time (or a window, if that's longer). The wait doubles with each failure, up to 32 times, and ends early if queueing doubles. It also ends if protected queueing is at least double what that trial's line gave, and more than 2 points higher.

### Repairs and releases
- An undo, a repair and a release each start a thread's settling time again. A repair waits for any thread that it has to move.
- Once a scan has found that a placement breaks a rule, it's repaired or wholly released within the settling time (or a window, if that's longer) and 1.1 windows more, apart from a trial's second window and the time that corefit's own work takes.
- Rules that can't be met at the start are refused. Then or later, they count as impossible if the search takes more than about a second. A failed trial ends in a release if the earlier placement can no longer be made to obey the rules.

### Original settings
- A thread's original setting is the one that it had just before corefit moved it. It gets that one back even if something else has moved it since, or it has become ignored and chosen another.
- If a new thread's setting is one that an older thread has had since a second before the previous scan, it takes that thread's original, provided that the older one's setting was a pin that corefit gave it or that it inherited. Any other setting stands for itself. Among several, those with its own name count first, and their originals are joined.
- corefit has taken back its pins once an undo, a release or the restore leaves no placement in force, and no thread with a pin that corefit itself gave it. The next pin ends that. Without /proc/uptime, a thread counts as having started at the scan before the one that found it.
- A thread that calls exec takes the main thread's id, and with it that thread's settling time and any original that it's owed. If none is owed, a thread whose setting changes when no other known thread is left is given an original as a new one would be.
- Threads that each start the next and exit within about 0.1 ms can outrun the scans, and so keep a pin after corefit exits, with or without an error.

### Ignored threads
- Whether a thread is ignored goes by its name at the last scan, for the whole of the window that the scan ended. Being ignored for a while doesn't cut its settling time short.
- A release leaves an ignored thread its pin, and so does an undo if it only inherited the pin. If it replaces an inherited pin with a setting of its own, that becomes its original.
- If a failed trial moved a thread that has since become ignored, and it still has that pin, the undo gives it its original setting, and not an earlier pin. That isn't one of rule 7's moves.

### Options, errors and signals
- A name that matches no thread is only a warning, since the thread may start later. Names longer than Linux's 15 bytes are refused, and one that's all digits is taken for an id.
- Only one corefit can tune a process at a time.
- If Linux refuses a move, as for a processor outside the process's cpuset, corefit restores the threads and exits with 1. So it does if its output is closed.
- While its output is blocked, corefit carries on, and prints the reports later. If 1,000 pile up, it restores the threads and exits with 1. After the restore it waits for its reader, even past `--for`, but after a signal only for about 5 seconds.
- The warning that outside load can't be read goes to standard error, in its turn among the reports. If that stream can't be opened a second time, a reader who has stopped can hold corefit up there.
- A second one of rule 5's signals doesn't cut the restore short. SIGINT, SIGUSR1 and SIGUSR2 stop corefit even if they were ignored at the start.
