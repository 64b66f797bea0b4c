# Notes

## Open questions about the spec
- **What if the first placement doesn't improve queueing?** It's undone, and the threads run with their own settings, which needn't obey the rules. The same goes for a process that hardly queues, which is left alone. The rules bind the placements that corefit applies, and not the settings that it found.
- **What if a kept placement stops obeying the rules,** because a thread starts, is renamed or is moved by someone else? The rules win: corefit repairs it, and keeps the repair whether or not queueing improves. Undoing a repair would apply a placement that breaks the rules.
- **What's the original setting of a thread that starts during the run?** It inherits its creator's pin, and Linux doesn't say who that was. If its setting is one that an older thread had just then, it takes that thread's original. Among several, those with its own name count first, and their originals are joined. A new thread that pins itself to such a processor can't be told from one that inherited it.

## Rules that must always hold
1. Threads that I asked to keep apart are never placed on one processor, and threads that I asked to keep together are never placed on two.
2. No thread is placed on a processor that I didn't allow.
3. A thread that has moved stays put for its settling time, unless its trial is undone or corefit exits.
4. A trial that doesn't improve queueing is undone.
5. When corefit exits normally, every surviving thread has its original setting back.
6. No thread of another process is touched.
