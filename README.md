# corefit

A tracking program stutters when two heavy threads land on one processor. corefit watches a running Linux process, measures how long each thread runs and how long it's queued, and pins the threads to the processors that you allow. Each change is a trial: corefit measures again, and undoes it unless queueing has improved. When demand shifts, it moves as few threads as it reasonably can. When it exits, the threads get their original settings back.

## Try it
You need Stet, a C compiler, at least three processors and a kernel with /proc/PID/schedstat (CONFIG_SCHED_INFO). Paste this into a shell at the top of the checkout. It starts a stand-in program with two busy trackers on processor 1, and tunes it for three seconds. The stand-in then exits by itself.

    stet build -o out/corefit
    cc -pthread test/workload.c -o out/workload
    (echo start track-left 63; echo start track-right 63; sleep 6) | taskset -c 1 out/workload > /dev/null &
    PID=$!
    sleep 1
    out/corefit $PID --cpus 1-2 --apart 'track-*' --for 3s
    wait $PID

On an idle machine, corefit prints something like this:

    watching 3 threads of process 6978
    [1.0s] trial: queueing is 99.8%
      6981 track-right: 1 -> 2
    [2.1s] kept: queueing went from 99.8% to 0.1%
    restored 1 thread
      6981 track-right: 2 -> 1

It moved one tracker to processor 2, kept it there because the queueing fell, and put it back at exit. Percentages are of one processor, and queueing is summed over the threads.

## Tuning your own program
Run corefit as the process's owner, or with CAP_SYS_NICE, and keep corefit.foreign in the same folder. Start with a dry run, which prints each thread's measurements and a plan:

    out/corefit $PID --cpus 2-3 --apart 'track-*' --together cam,imu --dry-run

Then leave out `--dry-run`. corefit tunes the process until it ends or you press Ctrl-C.

| Option | Meaning | Default |
|-|-|-|
| `--cpus LIST` | It may use these processors, as in `2-5,8`. | required |
| `--apart THREADS` | No two of these threads share a processor. | |
| `--together THREADS` | All of these threads share one processor. | |
| `--protect THREADS` | It keeps other work away from these threads, and judges trials by them first. | |
| `--ignore THREADS` | It leaves these threads alone, unless one of the three options above matches them. | |
| `--headroom PERCENT` | It leaves this much of each processor free, if it can. | 20 |
| `--tolerate PERCENT` | It starts no trial while the total queueing is below this. | 1 |
| `--window TIME` | Each measurement takes this long. Use 2s or more on `nohz_full` processors, whose counters change once a second. | 1s |
| `--settle TIME` | A thread stays put for this long after a move. | 10s |
| `--for TIME` | It exits after this long. | |
| `--dry-run` | It measures once, and changes nothing. | |

THREADS is a list of thread ids, names and prefixes, as in `412,imu,track-*`, and those options can be repeated.

The exit code is 0 for a normal exit, which includes SIGINT, SIGTERM, SIGHUP, SIGQUIT, SIGUSR1, SIGUSR2 and SIGXCPU. It's 2 for a wrong option, and 1 for any other error. corefit restores the threads after an error too.

## What's proved, and what's only tested
The compiler proves these promises. Later sections explain their terms.
- **The rules hold.** A thread is only ever given its original setting, or its processor in a placement that obeys `--apart`, `--together` and `--cpus` for every thread that isn't ignored. Each placement is checked before any thread moves, and the check is proved right.
- **Threads settle.** Until the restore at exit, no thread moves within `--settle` of its last move, except back from a failed trial. That too is checked on every placement.
- **A trial is kept just if its measurements earn that,** by the rules given below. It's judged after one window, or at most two if it seems to have helped, unless the run ends first.
- **A failed trial is undone,** or else the run ends with an error. Each thread that it moved goes back to where it was or to its original setting, except an ignored one that has since changed its own. If a kept placement still obeys the rules, the threads that aren't ignored go back to just that. The wait that a failure sets is at most 32 times the first.
- **Settings are restored.** Those found at the start are the originals. A thread's original doesn't change while it's away from it, unless it's an ignored one that corefit never moved, and that has changed its own setting. Short of a crash or a kill, the restore always runs. The exit code is then only 0 if a scan after the last move found no thread that's still owed its original.
- **Ignored threads are left out.** A thread is ignored just if it matches an `--ignore` and none of the other three options. Its queueing then counts neither for `--tolerate` nor in a verdict. While corefit is tuning, it's only moved if a failed trial had moved it, and then to its original setting.
- **Other processes are left alone.** A thread is only moved if it has just been found in the given process, by its id and its start time.
- **The options are used.** No trial starts while the measured queueing is below `--tolerate`, or against the rule for short-lived threads. The planner is asked for the `--headroom`, and a dry run moves nothing.
- **The code that tunes never writes output,** but hands its reports to another task.

The proofs go by what the last scan of /proc found, and take a guessed original as given. Each is about one scan, move or step. They would allow a corefit that never tried a placement, or always stopped with an error.

These things are only tested:
- The promises add up over a whole run, and the signals are caught.
- The options are parsed rightly, a rule names the right threads, and `--window` and `--for` keep time.
- Every thread is found and measured, as are outside load and the running time of threads that exited.
- Trials start and broken rules are repaired in time. A doubtful trial gets a second window, and the wait after a failed one doubles or ends early.
- The planner finds a placement, allows for outside load and light threads, leaves the headroom, follows `--protect` and moves few threads.
- Protection causes no refusal, repair or extra move in a repair.
- An ignored thread causes no repair, counts as outside load, and doesn't affect the wait after a failed trial.
- A release or the exit leaves alone a thread that corefit never moved, ignored or not, unless it could have inherited a pin.
- The reports, the warnings and a dry run's table are right, including which failed trials are blamed on a lull.
- Blocked output doesn't hold up the tuning. For standard error, that's only been tried by hand.

Run `stet prove --thorough` for the proofs, and `stet test --thorough --scripts` for the tests. The main tests are these:
- src/histories.tests tunes a simulated process through random histories, while src/referee.tests and src/bystanders.tests check every move against records of their own.
- src/main.tests and src/main_*.tests run the whole program on a simulated /proc.
- src/brute_force.tests compares the planner with every placement of small cases.
- test/real_threads.py runs the built program on up to 3,000 real threads.
- slow/frames.py tries harder workloads, and slow/first_example.py runs the example above. They need an idle machine, so they're run by hand.

src/syscalls.c, which calls `sched_setaffinity` and `flock`, runs inside the program with no sandbox, and the proofs assume that it behaves.

## How it decides
NOTES.md has the rules that must always hold, and the finest points.

### Planning
corefit packs threads by their demand, which is running time plus queueing. But light threads that wake together all wait at once, so a light thread's demand is just its running time, and other threads' waiting behind it isn't counted again. A thread is light if it runs for less than a tenth of the time that it isn't queued.

A processor's outside load is the share of the last window that it spent on other processes. It counts against the headroom wherever corefit chooses a processor, so a tracker that queues behind a renderer is moved away by an ordinary trial. A dry run prints it for each allowed processor. If /proc/stat can't be read, corefit warns once and counts it as 0.

If a kept placement stops obeying the rules, because a thread starts, is renamed or is moved by someone else, corefit repairs it without a trial. If the rules can no longer be met, it releases the threads to their original settings as they settle, and keeps watching.

### Judging a trial
Without `--protect`, a trial is kept if the total queueing falls by a tenth. No trial gets credit for a thread that has gone quiet, which is one that exited or now runs less than half as much. If only such a lull undoes one, its line ends with ", but demand fell".

Threads that spin for each other also run less once they're parted, and one trial can't tell that from a lull. So after a trial that ends that way, the threads that ran less than half as much in it don't count as quiet in the next, unless they exit.

### Protecting threads
The total can fall while the trackers get worse, so use `--protect 'track-*'` to name the threads that must not stutter. corefit first keeps their processors within the headroom, as far as it can. Next it keeps their company small, which is the rest of the demand and outside load on their processors, however far that overloads the others. `--cpus`, `--apart`, `--together` and `--settle` all outrank protection.

A trial is then kept if protected queueing falls by a tenth and by 1 point, whatever the total does. It's also kept if the total falls by a tenth, and no protected thread's queueing rises by more than 2 points. A dry run marks the protected threads, and warns of each that its plan leaves without headroom.

### Ignoring threads
Use `--ignore audio` for a thread that looks after itself, such as a driver's. With `--ignore '*'`, corefit places just the threads that the other options name.

An ignored thread is treated much as another process's. It may have any setting, in or out of `--cpus`, and no trial or repair moves it. Its running time counts as outside load, and its queueing counts in no total. A dry run still measures it, and has `-` under PLAN. If it's renamed and no longer ignored, it's placed like any other.

### Short-lived threads
Linux forgets a thread's queueing when it exits. So a window in which threads that exited ran for more than 20% of a processor starts no trial, and gets none kept. A `blocked` or `undone` line says so, and a dry run warns of it. Only `--ignore '*'` lifts this rule, and it never holds up a repair.

### Threads that start during the run
A new thread inherits its creator's pin, and Linux doesn't say who that was. So one that appears with a pin of corefit's is given the original setting of the threads that had it, at a release or the exit. It keeps its own setting if it starts more than two seconds after corefit has taken back its pins, by undoing a first trial, by a release or at exit. Each trial opens those two seconds again.

## Limits
### Restoring
- **Child processes aren't restored.** One that a pinned thread starts keeps the pin after corefit exits.
- **A fatal signal that isn't a normal exit, such as SIGALRM or SIGKILL, leaves the threads pinned.** So do SIGTERM, SIGHUP, SIGQUIT and SIGXCPU, if corefit is still busy 30 seconds later. Each thread's first move shows the setting to give `taskset`.
- **The original of a thread that starts later or calls exec is a guess,** which can give it a setting that it never had, or leave it a pin. A new thread that pins itself where corefit has pinned another, before the two seconds are up, loses its setting, even if it's ignored. While such threads keep starting, the exit takes two seconds longer.
- The two seconds don't start while any thread has a pin that corefit itself gave it, and can last a window longer if /proc/uptime is hidden. A thread that really inherits a pin after them keeps it for good, and the exit code is still 0.
- An ignored thread may keep a pin until the exit, if it inherited the pin or got it before it was ignored.
- A thread counts as restored once Linux has accepted its original, even if Linux gave it only part, as in a cpuset that has shrunk.
- An id that's reused between finding a thread and moving it wouldn't be noticed.

### Verdicts
- Queueing isn't a count of late frames. A thread that queues little may still miss some.
- Light threads' waiting still counts in the total, so without `--protect` a trial that parts two trackers can be undone. Beside 12 threads of 2%, queueing went from 205.1% to 200.2%, and every frame stayed late.
- A trial can get the credit for a small lull, or for threads that queue less because another has gone quiet. It also gets it if the same threads go quiet during two trials in a row.
- A cure for spin-waiting is undone once, and the threads stutter until the next trial.
- A failed trial can hurt the protected threads while it lasts.
- A program that's always busy in short-lived threads gets no trial without `--ignore '*'`, and any placement that it already has stays in force. One long-lived thread's exit can also undo a good trial.
- Below 20%, or with `--ignore '*'`, a trial that hurts short-lived threads can be kept.

### Placements
- **corefit won't notice if a placement makes an ignored thread queue.**
- An unpinned ignored thread can still run on a protected thread's processor. With `--ignore '*'`, a tracker was late for 62 of 208 frames.
- A helper thread that has a tracker's name for a second can get a good placement released.
- A SCHED_DEADLINE thread can't be pinned, so the run ends with exit code 1 unless it's ignored.
- With `--protect`, the other threads may slow down greatly.
- The plan can miss a better one that needs several threads to trade places. A repair may move a large `--together` group where moving two other threads would do.
- `--protect` is meant for a few threads. Planning for 500 busy ones on 64 processors takes about 4 seconds, and for 1,500 about 20. corefit does nothing else meanwhile.

### Measurements
- Outside load can read low for work that comes in frames. A thread of 30% showed as 20 to 24%.
- Outside load is what other work got, and not what it wanted. A renderer that never sleeps shows as about 50% while it shares with a tracker.
- Linux only says where a thread last ran. If unpinned threads change processors during a window, some outside load shows on the wrong ones. A thread that exits shows as outside load too.
- Up to 20 ms of outside load in a window counts as none. That's 2% of the default window, and 20% of the shortest.
- The running time of threads that exited can be out by about 2 points with the default window, and 20 with the shortest. It's unreliable in a window with an exec.
