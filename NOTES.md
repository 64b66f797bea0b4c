# Notes

## Rules that must always hold
1. Threads that I asked to keep apart are never placed on one processor, and threads that I asked to keep together are never placed on two.
2. No thread is placed on a processor that I didn't allow.
3. A thread that has moved stays put for its settling time, unless its trial is undone or corefit exits.
4. A trial is only kept if protected queueing fell by a tenth and by 1 point, or if the total fell by a tenth and no protected thread's queueing rose by more than 2 points. Any other is undone. Neither fall gives credit for threads that went quiet. But if only a lull undid the last trial, the threads that slowed in it don't count as quiet in this one, unless they exit or become ignored.
5. When corefit exits normally, which includes SIGINT, SIGTERM, SIGHUP, SIGQUIT, SIGUSR1, SIGUSR2 and SIGXCPU, every surviving thread has its original setting back.
6. No thread of another process is touched.
7. No trial or repair moves a thread that I told corefit to ignore, and its queueing never starts a trial or gets one kept.
8. If my threads are already placed by the rules, with each processor's work within the headroom, no trial without `--protect` takes a processor's work past it.
9. Unless I ignore `*`, no trial is started or kept on a window in which threads that exited ran for more than 20% of a processor.
10. A release or the exit leaves alone any thread that corefit never moved, unless it could have inherited one of corefit's pins.

## Other rules
- A placement pins every thread that isn't ignored to one processor, including idle threads and those that no rule names. A processor is a logical one, so two hyperthreads of a core count as apart.
- A process that hardly queues, or whose first trial fails, keeps its own settings, which needn't obey the rules. The rules bind the placements that corefit applies, and not the settings that it found.
- If a kept placement stops obeying the rules, because a thread starts, is renamed or is moved by someone else, corefit repairs it. A repair is kept without a trial.
- A thread's demand is its running time plus its queueing time, unless it's light. One that's runnable for a whole window and never runs counts as queued throughout.
- A thread is light if it runs for less than a tenth of the time that it isn't queued. Its demand is just its running time, but its queueing still counts in every total. Another thread's queueing is only demand beyond the running time of the light threads that last ran on its processor.
- A processor's work is its threads' running time and its outside load. If that's within the headroom, the processor is never relieved by taking any processor's work past it.
- A trial only moves a placed thread to relieve a processor whose demand is past its headroom, and by at least 1% (or all the demand of a light thread that runs and queues for 1%), or to help a protected thread that queues at least 1% and whose company would fall by at least 5 points. If the demand doesn't fit, the overload is shared out, as far as protection allows.
- A thread is protected while it matches a `--protect`. Its company is the other threads' demand on its processor, protected or not, and the outside load there.
- Wherever corefit chooses a processor, its first aim is that processors with a protected thread go as little past the headroom as possible, with any excess shared out among them. Its second is that the protected threads' total company is small, however far that overloads the others. Relieving those and moving few threads come third.
- Protection never causes a refusal, a repair or a release. A repair or an amended undo moves no more threads for it, though it may decide which of two rivals moves.
- The 5 points of company may come from several threads that leave together, such as three of 2%. Within the headroom, a lone one of 2% stays, even in a trial that moves a heavier one.
- An idle protected thread may be moved off a processor that's past the headroom. A trial that does nothing else gains nothing, and is undone.
- An idle thread isn't moved to lessen a protected thread's company. An unprotected one that has to move anyway goes where there are fewest protected threads.
- A thread is ignored while it matches an `--ignore`, and no `--apart`, `--together` or `--protect`. That goes by its name at the last scan, for the whole of the window that the scan ended.
- An ignored thread may have any setting, and never causes a repair. Its running time is outside load, and its queueing is in no total. In a verdict, a thread that has become ignored counts as one that exited, and one that's no longer ignored as one that has just started.
- An ignored thread that has a pin of corefit's keeps it until the exit, even through a release, and then gets its original setting. One that corefit moved gets that even if it has since chosen another.
- If a failed trial moved a thread that has since become ignored, and it still has that pin, the undo gives it its original setting, and not an earlier pin. That isn't one of rule 7's moves.
- An ignored thread that only inherited a pin may keep it until the exit, even if it's a failed trial's. If it chooses another setting, that becomes its original.
- A thread that's no longer ignored is placed like any other. Being ignored for a while doesn't cut its settling time short.
- Outside load counts against the headroom, as load that can't be moved, wherever corefit chooses a processor: in a dry run, a trial, a repair or an undo that has to be amended. Unless it's protected, an idle thread isn't moved just to escape it, and nor is a group of them.
- A thread has gone quiet if it exited during the trial, or if its running share in the window that's judged is less than half of its share in the window before the trial. For the verdict, its earlier queueing counts as no more than its later queueing, which is 0 if it exited. Reports still give the measured totals, and a trial that only this undoes is a failed trial like any other.
- If a trial was undone only because demand fell, the threads that ran less than half as much in it don't count as quiet in the next trial, unless they exit or become ignored. That goes by their ids, however much later the next trial is, and whatever it moves.
- In a verdict, a thread is protected if it matched just before the trial or matches now, and one that started during the trial queued 0 before it. An undone line blames threads that exited, if rule 13 applies. Otherwise it names the protected thread whose queueing rose most, if that's by more than 2 points, and the lowest id on a tie. Failing that, it ends with ", but demand fell" if the measured figures alone would have kept the trial.
- Rule 13 counts every thread that exits, even an ignored or a long-lived one, for what it ran in that window. Its blocked line only comes when queueing and the wait after a failed trial would allow a trial, and not again until one has started. A trial that it fails gets no second window.
- A trial's measurement starts a tenth of a window after the moves. Linux only counts a wait when it ends, so if the gain could be no more than waits that are still going on, the trial is judged on a second window instead.
- After a failed trial, the next waits for the settling time (or a window, if that's longer). The wait doubles with each failure, up to 32 times, and ends early if queueing doubles. It also ends if protected queueing is at least double what that trial's line gave, and more than 2 points higher. `--tolerate` always goes by the total.
- An undo, a repair and a release each start a thread's settling time again. A repair waits for any thread that it has to move.
- Once a scan has found that a placement breaks a rule, it's repaired or wholly released within the settling time (or a window, if that's longer) and 1.1 windows more, apart from a trial's second window and the time that corefit's own work takes.
- Rules that can't be met at the start are refused, and so are those whose search takes more than about a second. If that happens later, the threads get their original settings as they settle, and corefit keeps watching. A failed trial ends in the same way if the earlier placement can no longer be made to obey the rules.
- A name that matches no thread is only a warning, since the thread may start later. Names longer than Linux's 15 bytes are refused, and one that's all digits is taken for an id.
- A thread's original setting is the one that it had just before corefit moved it. If something else moves it while corefit holds it, it still gets that one back.
- A thread that starts during the run inherits its creator's pin, and Linux doesn't say who that was. If its setting is one that an older thread has had since a second before the previous scan, it takes that thread's original, provided that the older one's setting was a pin that corefit gave it or that it inherited. Any other setting stands for itself. Among several, those with its own name count first, and their originals are joined. A new thread that pins itself to such a processor can't be told from one that inherited it.
- A thread that starts more than two seconds after corefit has taken back its pins keeps its own setting, which counts as its original even if it was inherited. corefit has taken them back once an undo, a release or the restore leaves no placement in force, and no thread with a pin that corefit itself gave it. The next pin ends that, so each trial opens the two seconds again. Without /proc/uptime, a thread counts as having started at the scan before the one that found it.
- Child processes aren't restored.
- A thread that calls exec takes the main thread's id, and with it that thread's settling time and any original that it's owed. If none is owed, a thread whose setting changes when no other known thread is left is given an original as a new one would be.
- Linux moves one thread at a time, so two that trade places share a processor for a moment. A new thread shares its creator's until the next scan.
- If Linux refuses a move, as for a processor outside the process's cpuset, corefit restores the threads and exits with 1. So it does if its output is closed.
- While its output is blocked, corefit carries on, and prints the reports later. If 1,000 pile up, it restores the threads and exits with 1. After the restore it waits for its reader, even past `--for`, but after a signal only for about 5 seconds.
- The warning that outside load can't be read goes to standard error, in its turn among the reports. If that stream can't be opened a second time, a reader who has stopped can hold corefit up there.
- Threads that each start the next and exit within about 0.1 ms can outrun the scans, and so keep a pin after corefit exits, with or without an error.
- A second one of rule 5's signals doesn't cut the restore short. SIGINT, SIGUSR1 and SIGUSR2 stop corefit even if they were ignored at the start. After SIGTERM, SIGHUP, SIGQUIT or SIGXCPU, corefit has 30 seconds to restore the threads and exit.
- Only one corefit can tune a process at a time.
