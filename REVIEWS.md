# Reviews

## 2027-01-07, of 9677a33 (after --ignore)
I ran the built program on real threads, on 4 processors. The commands below are test/workload.c's, and "pin" is `taskset -pc` on one thread.

These were as they should be:
- The ticket's cases 1 to 5, 7 and 8, wrong and extreme options, and names with spaces, parentheses, control characters or broken UTF-8.
- A second corefit, corefit on itself, closed output, a signal during a run, and stopping corefit or the process, or killing the process, during a trial.
- 40 random runs in which demand shifted and threads were renamed in and out of `--ignore`. Each ended with every original setting.
- Up to 10,000 busy threads, with a few protected or most ignored. Planning took at most about 5 seconds.

I didn't try cpusets, offline or `nohz_full` processors, or exec.

### Bugs
**1. An ignored thread that corefit never pinned has its setting changed at exit, even on a processor outside `--cpus`.**
- Input: on processor 1, `start track-left 63`, `start track-right 63` and `start pool 5`, and pin pool to 0-3. Run `--cpus 1-2 --apart 'track-*' --ignore 'audio*' --for 8s`. Once the trial is kept, `rename pool audio` and pin it to 0. After 2.5 seconds, `start audio-in 5` and pin that to 0 too.
- Right answer: audio-in is still on 0 after the exit. The ticket says that corefit never changes an ignored thread's setting. The exceptions in README.md and NOTES.md are for a pin of corefit's, or a processor where corefit has pinned another thread, and it never pinned one to 0. NOTES.md's rule for a new thread's original does give what happened, but the ticket rules that out here.
- What it did: it printed `audio-in: 0 -> 0-3`, and exited with 0.
- It also happens with no rename. With just the two trackers and the same options, pin track-right to 0 once the trial is kept. Two seconds later, `start audio 5` and pin it to 0. The exit prints `audio: 0 -> 1`, which leaves audio on the trackers' processor for good. That's the harm that the ticket was about. If track-right is left alone, audio stays on 0.

**2. An ignored thread that inherits a trial's pin keeps it after the trial is undone.**
- Input: on processors 1-3, `start track 60 4`. Run `--cpus 1 --ignore audio --for 9s`. When the trial's line appears, `fork track audio` and `fork track other`. The trial is undone.
- Right answer: audio is back on 1-3 at the undo. README.md says that a pin "from the thread that started it" is kept "until corefit exits or that pin's trial is undone", and NOTES.md says the same.
- What it did: the undo gave 1-3 to every other thread, including `other`. audio was still on 1 five seconds later, with no placement in force, and only got 1-3 at the exit.
- README.md's list of what's proved says that an undo only moves an ignored thread that the trial itself moved, so the two promises disagree.

### For the owner to decide
README.md or NOTES.md names each of these gaps. I saw each one, and each could hurt a user.
1. **SIGTERM during a long plan kills corefit, with no restore,** despite rule 5. With `--cpus 1-3 --protect '*'` and a placement kept, I started 10,000 threads that each work for 30 µs twice a second, and sent SIGTERM 6 seconds later. corefit died of it after 30 seconds, and left a tracker pinned. It takes far more protected threads than `--protect` is meant for.
2. **An ignored thread that starts during the run, on a processor where corefit has pinned another, is changed at exit.** With `--ignore '*'`, one that pinned itself to 2 was moved to 1. It needn't pin itself, as README.md has it: a child of an ignored audio thread that had always been on 2 was given 1-2.
3. **A thread that corefit moved before it was ignored loses the setting that it has since chosen.** In bug 1, audio goes from 0 to 0-3. This is open question 1 in NOTES.md.
4. **A lull can get a harmful trial kept, however deep it is,** since only the quiet thread's own queueing is discounted. With track (40%) and audio (90%) on 1, and cam (5%) on 2, `--cpus 1` moves cam to 1, and that's normally undone. If audio falls to 1% during the trial, it's kept, whether or not audio is ignored. README.md only warned of smaller lulls.
5. **A placement can make an ignored thread queue, unnoticed.** With the ticket's case 1 but audio on 2, a tracker joined it, and audio then queued 21%.

The owner has already accepted these, which I saw too: a child process keeps its pin, SIGALRM leaves pins that the next run takes for originals, a new thread can get several originals joined (0-1,3, where its creator had 0,3), and a failed trial hurts protected threads while it lasts.
