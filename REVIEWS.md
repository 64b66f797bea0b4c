# Reviews

## 2027-01-07, of 9677a33 (after --ignore)
I ran the built program on real threads, on 4 processors. The commands below are test/workload.c's, and "pin" is `taskset -pc` on one thread.

These were as they should be:
- The ticket's cases 1 to 5, 7 and 8, wrong and extreme options, and names with spaces, parentheses, control characters or broken UTF-8.
- A second corefit, corefit on itself, closed output, a signal during a run, and stopping corefit or the process, or killing the process, during a trial.
- 40 random runs in which demand shifted and threads were renamed in and out of `--ignore`. Each ended with every original setting.
- Up to 10,000 busy threads, with a few protected or most ignored. Planning took at most about 5 seconds.

I didn't try cpusets, offline or `nohz_full` processors, or exec.

### Bugs
**1. An ignored thread that corefit never pinned has its setting changed at exit, even on a processor outside `--cpus`.**
- Input: on processor 1, `start track-left 63`, `start track-right 63` and `start pool 5`, and pin pool to 0-3. Run `--cpus 1-2 --apart 'track-*' --ignore 'audio*' --for 8s`. Once the trial is kept, `rename pool audio` and pin it to 0. After 2.5 seconds, `start audio-in 5` and pin that to 0 too.
- Right answer: audio-in is still on 0 after the exit. The ticket says that corefit never changes an ignored thread's setting. The exceptions in README.md and NOTES.md are for a pin of corefit's, or a processor where corefit has pinned another thread, and it never pinned one to 0. NOTES.md's rule for a new thread's original does give what happened, but the ticket rules that out here.
- What it did: it printed `audio-in: 0 -> 0-3`, and exited with 0.
- It also happens with no rename. With just the two trackers and the same options, pin track-right to 0 once the trial is kept. Two seconds later, `start audio 5` and pin it to 0. The exit prints `audio: 0 -> 1`, which leaves audio on the trackers' processor for good. That's the harm that the ticket was about. If track-right is left alone, audio stays on 0.

**2. An ignored thread that inherits a trial's pin keeps it after the trial is undone.**
- Input: on processors 1-3, `start track 60 4`. Run `--cpus 1 --ignore audio --for 9s`. When the trial's line appears, `fork track audio` and `fork track other`. The trial is undone.
- Right answer: audio is back on 1-3 at the undo. README.md says that a pin "from the thread that started it" is kept "until corefit exits or that pin's trial is undone", and NOTES.md says the same.
- What it did: the undo gave 1-3 to every other thread, including `other`. audio was still on 1 five seconds later, with no placement in force, and only got 1-3 at the exit.
- README.md's list of what's proved says that an undo only moves an ignored thread that the trial itself moved, so the two promises disagree.

### For the owner to decide
README.md or NOTES.md names each of these gaps. I saw each one, and each could hurt a user.
1. **SIGTERM during a long plan kills corefit, with no restore,** despite rule 5. With `--cpus 1-3 --protect '*'` and a placement kept, I started 10,000 threads that each work for 30 µs twice a second, and sent SIGTERM 6 seconds later. corefit died of it after 30 seconds, and left a tracker pinned. It takes far more protected threads than `--protect` is meant for.
2. **An ignored thread that starts during the run, on a processor where corefit has pinned another, is changed at exit.** With `--ignore '*'`, one that pinned itself to 2 was moved to 1. It needn't pin itself, as README.md has it: a child of an ignored audio thread that had always been on 2 was given 1-2.
3. **A thread that corefit moved before it was ignored loses the setting that it has since chosen.** In bug 1, audio goes from 0 to 0-3. This is open question 1 in NOTES.md.
4. **A lull can get a harmful trial kept, however deep it is,** since only the quiet thread's own queueing is discounted. With track (40%) and audio (90%) on 1, and cam (5%) on 2, `--cpus 1` moves cam to 1, and that's normally undone. If audio falls to 1% during the trial, it's kept, whether or not audio is ignored. README.md only warned of smaller lulls.
5. **A placement can make an ignored thread queue, unnoticed.** With the ticket's case 1 but audio on 2, a tracker joined it, and audio then queued 21%.

The owner has already accepted these, which I saw too: a child process keeps its pin, SIGALRM leaves pins that the next run takes for originals, a new thread can get several originals joined (0-1,3, where its creator had 0,3), and a failed trial hurts protected threads while it lasts.

## 2027-01-07, of 2f43074 (a second look at the same code)
I tried other kinds of workload, on real threads and 4 processors. The commands are again test/workload.c's, whose frames are 10 ms. Where a case has none, or counts late frames, I used a throwaway workload with the same frames.

These were as they should be:
- SCHED_FIFO, SCHED_RR and SCHED_IDLE trackers, an io_uring polling thread, and a main thread that exits before or during the run.
- About 300 execs in a minute of tuning, and ignored threads that queue 100% while the rest don't.
- Four minutes of 100 ms windows while threads came and went. Memory and open files didn't grow, and every setting came back.

I didn't try cpusets, offline or `nohz_full` processors, or another user's process.

### Bugs
**1. A trial that makes queueing far worse is kept, and reported as a gain, if the threads that queue are short-lived.**
- Input: the process is on 0-3. left and right each need 20%, and are pinned to 1. In each frame, track starts two threads named job that each work for 5.5 ms, and joins them, as `std::async` would. Run `--cpus 0-3 --apart left,right,track`.
- Right answer: the trial is undone, since SPEC.md "keeps the change only if queueing improves". It pins track, so both jobs inherit one processor. By each thread's own schedstat, which the jobs read as they ended, the total went from 21% to 100%. track went from no late frames to all of them.
- What it did: it printed `kept: queueing went from 20.8% to 3.8%`, and track was still late for every frame 14 seconds later. With three jobs of 4 ms, it reported 22.4% to 15.1%, and the truth was 23% to 191%.
- With left and right at 45%, it was kept in 8 runs of 8, with or without `--apart` and `--protect job`. One line gave `protected from 0.0% to 0.6%` while the jobs queued 97%, against rule 8. README.md says that an exited thread's work shows as outside load, but not that its queueing is lost.

**2. Light threads that wake together make corefit put two heavy threads on one processor, or leave them there.**
- Input: on processor 1, `start track-left 63`, `start track-right 63` and `start io 1 14`, and pin track-right to 2. The processors are 79% and 64% busy. Run `--cpus 1-2 --for 18s`.
- Right answer: the trackers stay apart. SPEC.md has corefit pack with headroom, so that two heavy threads don't share a processor, and everything fits already.
- What it did: it moved track-left and three io threads to 2, and kept that, as the total fell from 268% to 180%. Each tracker then ran 48% and queued 52%, while processor 1 was nearly 90% idle. Later trials that parted them were undone. Twenty threads that only wake once a frame, and run 3% in all, were enough: the trackers went from about 2% of their frames late to all of them.
- With `--protect 'track-*'`, it still puts the trackers together, undoes that, and tries it again after the wait.
- It also won't part them. On processor 2, start the trackers and `start io 2 12`, and pin both trackers to 1. With `--cpus 1-2 --protect 'track-*' --for 30s`, no trial starts, though they miss every frame and processor 2 is 75% idle. Adding `--apart 'track-*'` shows that there's a placement that corefit would keep: the total goes from 243% to 219%, protected queueing from 100% to 26%, and no frame is late.
- NOTES.md's rule for demand, running plus queueing, does give these plans. But the result is the stutter that the tool is for, and README.md doesn't warn of it.

**3. After a failed trial, corefit can go on unpinning threads that it never pinned, and try no placement again.**
- Input: on processors 1-3, `start track 60 4`. Run `--cpus 1 --for 25s`. From when the trial is undone, `start jobN 0` once a second, with N counting up, and pin each to 1, as a program that pins its own workers would.
- Right answer: the later jobs stay on 1, and there's another trial after 10 seconds. NOTES.md says that a process whose first trial fails keeps its own settings. Its guess about inherited pins excuses the first job or two, but there was no pin of corefit's to inherit after 2.1 s.
- What it did: in every window to the end of the run, it printed `released: no placement is in force` and a move such as `job21: 1 -> 1-3`. All 23 jobs lost their settings for good, and no second trial came. If the jobs begin 4 seconds later, they're left alone until the next failed trial, and then the same happens.
- It can also make a normal exit fail. With the two trackers on 1, run `--cpus 1-2 --apart 'track-*' --for 6s`. Once the trial is kept, start a thread every 10 ms that pins itself to 2 and lives for 50 ms. corefit exits with 1 and `new threads keep starting with corefit's pins`, though none has one. It does so even if `--ignore` names them.

**4. A repair moves 21 threads where 2 would do.**
- Input: on processor 1, start the two trackers, `start pool 0 20`, `start hub 0` and `start imu 0`, and pin imu to 2. Run `--cpus 1-2 --apart 'track-*' --together pool,hub --apart hub,cam --apart imu,cam --settle 1s --for 6s`. A second after the trial is kept, `start cam 5`.
- Right answer: cam goes to 2 and imu to 1. SPEC.md asks for as few moves as it reasonably can, and imu is idle and has never moved.
- What it did: it left cam, the new thread, on 1, and moved hub and all 20 pool threads to 2.

### For the owner to decide
README.md or NOTES.md names each of these gaps, and the review above doesn't list them. I saw each one.
1. **A trial that cures spin-waiting is undone as a lull.** Two trackers of 20% that spin at a barrier four times a frame miss every frame on one processor, and none on two. They run less than half as much once they're parted, so corefit printed `undone: queueing went from 99.7% to 0.0%, but demand fell`, and put them together again. It did that twice, and only kept the third trial, at 35 s.
2. **A tracker's unnamed helper thread can cost a good placement.** It inherits the tracker's name, so `--cpus 1-2 --apart 'track-*'` needs 3 processors. One that slept for 1.2 seconds got the placement released 8 seconds later, when it had long gone, and the trackers stuttered for a second until the next trial.
3. **After an exec, the new program can keep corefit's pin.** The main thread was on 1, and corefit had moved another from 0-3 to 1. That one called exec. The run ended with `restored 0 threads` and exit code 0, and left the whole process on 1.
4. **One SCHED_DEADLINE thread stops the run.** Linux won't pin it, so the first trial ends with `Device or resource busy` and exit code 1. `--ignore` gets round it, but neither the message nor README.md says so.
