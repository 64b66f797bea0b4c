#!/usr/bin/env python3
"""Runs the built program on real threads. The cases share the processors, so they run in turn."""
import fcntl
import os
import random
import signal
import subprocess
import sys
import time
from pathlib import Path

from harness import corefit, need_cpus, pin, run_cases, stop, wait_for, wait_until, workload

EVERY_CPU = os.sched_getaffinity(0)
if len(EVERY_CPU) < 2 or not os.path.exists("/proc/self/schedstat"):
    Path(os.environ["SKIP_FILE"]).write_text("needs two processors and /proc/PID/schedstat")
    sys.exit(0)

FIRST, SECOND = need_cpus(2)
BOTH = f"{FIRST},{SECOND}"
NORMAL_EXITS = [signal.Signals[f"SIG{name}"] for name in "INT TERM HUP QUIT USR1 USR2 XCPU".split()]


def colliding_trackers():
    return workload({FIRST}, "start track-left 100", "start track-right 100")


def test_colliding_trackers_are_parted_and_restored():
    for how in NORMAL_EXITS:
        with colliding_trackers() as load:
            load.tell("start cam 2")
            options = f"--cpus {BOTH} --apart track-* --together cam,track-right --settle 0s --for 60s"
            with corefit(load, options) as tool:
                wait_for(tool, "kept")
                assert all(mask in ({FIRST}, {SECOND}) for mask in load.masks())
                assert load.masks("track-left") != load.masks("track-right") == load.masks("cam")
                stop(tool, how)
            assert load.has_only({FIRST})


def test_a_signal_that_keeps_coming_is_still_a_normal_exit():
    for how in NORMAL_EXITS:
        with colliding_trackers() as load, corefit(load, f"--cpus {BOTH} --for 60s") as tool:
            wait_for(tool, "trial")
            while tool.poll() is None:
                tool.send_signal(how)
                time.sleep(0.0002)
            assert tool.returncode == 0 and "restored" in tool.stdout.read(), (how, tool.returncode)
            assert load.has_only({FIRST})


def test_a_trial_that_makes_things_worse_is_undone():
    with workload({FIRST, SECOND}, "start track 100 3") as load:
        with corefit(load, f"--cpus {FIRST} --for 60s") as tool:
            wait_for(tool, "undone")
            assert load.has_only({FIRST, SECOND})
            stop(tool)


def test_a_worse_placement_is_undone_though_demand_fell():
    one, two, three = need_cpus(3)
    mappers = ["map-a", "map-b", "map-c"]
    with workload({three}, "start track 63 2", *(f"start {name} 50" for name in mappers)) as load:
        for tid, cpu in zip(load.masks_by_id("track"), (one, two)):
            os.sched_setaffinity(tid, {cpu})
        originals = load.masks_by_id()
        with corefit(load, f"--cpus {one} --for 60s") as tool:
            wait_for(tool, "trial")
            for name in mappers:
                load.tell(f"demand {name} 0")
            verdict = wait_for(tool, "")
            assert "] undone" in verdict and verdict.endswith(", but demand fell\n"), verdict
            assert load.masks_by_id() == originals
            stop(tool)


# A machine with other work of its own may rightly get other placements, so these two only say where
# the trackers mustn't be.
def test_a_tracker_moves_away_from_a_renderer():
    home, *allowed = need_cpus(4)
    options = f"--cpus {','.join(map(str, allowed))} --apart track-* --settle 1s --for 60s"
    with workload({home}, "start track-left 63", "start track-right 63") as load:
        with corefit(load, options) as tool:
            wait_for(tool, "kept")
            [taken] = load.masks("track-left")
            with workload(taken, "start renderer 100") as renderer:
                wait_until(lambda: load.masks("track-left") != [taken])
                wait_for(tool, "kept")
                assert taken not in load.masks("track-left") + load.masks("track-right")
                assert renderer.has_only(taken)
                stop(tool)
        assert load.has_only({home})


def test_the_first_trial_avoids_a_renderer():
    home, taken, *free = need_cpus(4)
    options = f"--cpus {taken},{free[0]},{free[1]} --apart track-* --for 60s"
    with workload({taken}, "start renderer 100"), workload({home}, "start track-any 63 2") as load:
        with corefit(load, options) as tool:
            wait_for(tool, "trial")
            assert "] kept" in wait_for(tool, "")
            assert {taken} not in load.masks("track-any")
            stop(tool)


def test_mapping_threads_are_kept_away_from_protected_trackers():
    one, two, three = need_cpus(3)
    options = f"--cpus {one},{two},{three} --apart track --protect track --for 60s"
    with workload({three}, "start track 63 2", "start map 60 4") as load:
        pin(load, "track", (one, two))
        pin(load, "map", (one, two))
        originals = load.masks_by_id()
        with corefit(load, options) as tool:
            assert ", protected " in wait_for(tool, "trial")
            assert "] kept" in wait_for(tool, "")
            [shared] = set().union(*load.masks("map"))
            assert {shared} not in load.masks("track")
            stop(tool)
        assert load.masks_by_id() == originals


def test_a_protected_tracker_is_given_room_within_the_headroom():
    with workload({FIRST}, "start track 30", "start log 15") as load:
        with corefit(load, f"--cpus {BOTH} --protect track,log --settle 0s --for 60s") as tool:
            wait_for(tool, "kept")
            assert load.masks("track") != load.masks("log")
            stop(tool)
        assert load.has_only({FIRST})


def test_an_ignored_thread_is_left_alone_until_it_is_renamed():
    own, one, two = need_cpus(3)
    options = f"--cpus {one},{two} --apart track --ignore audio --for 60s"
    for is_renamed in (False, True):
        with workload({one}, "start track 63 2", "start audio 40") as load:
            pin(load, "audio", [own])
            [audio] = load.masks_by_id("audio")
            with corefit(load, options) as tool:
                assert tool.stdout.readline().startswith("watching 4 threads")
                wait_for(tool, "kept")
                assert load.masks("audio") == [{own}]
                os.sched_setaffinity(audio, {own, two})
                if is_renamed:
                    load.tell("rename audio mixer")
                    wait_for(tool, "repaired")
                    assert load.masks("mixer") in ([{one}], [{two}])
                stop(tool)
            masks = load.masks_by_id()
            assert masks.pop(audio) == {own, two} and all(mask == {one} for mask in masks.values())


def test_a_new_thread_is_moved_off_its_rival_and_restored():
    with colliding_trackers() as load:
        with corefit(load, f"--cpus {BOTH} --apart track-right,helper --settle 0s --for 60s") as tool:
            wait_for(tool, "kept")
            load.tell("fork track-right helper")
            wait_for(tool, "repaired")
            assert load.masks("helper") != load.masks("track-right")
            stop(tool)
        assert load.has_only({FIRST})


def test_a_thread_that_drifts_is_only_put_back_once_it_has_settled():
    with colliding_trackers() as load:
        started = time.monotonic()
        with corefit(load, f"--cpus {BOTH} --apart track-* --settle 3s --for 60s") as tool:
            wait_for(tool, "kept")
            moved = next(tid for tid, mask in load.masks_by_id().items() if mask == {SECOND})
            os.sched_setaffinity(moved, {FIRST, SECOND})
            wait_for(tool, "repaired")
            assert time.monotonic() - started >= 3
            assert len(os.sched_getaffinity(moved)) == 1
            stop(tool)
        assert load.has_only({FIRST})


def test_each_thread_gets_its_own_setting_back_and_a_twin_process_is_left_alone():
    with colliding_trackers() as load, workload(EVERY_CPU, "start track-left 0") as twin:
        load.tell("start idle 0 3")
        for tid, mask in zip(load.masks_by_id("idle"), ({SECOND}, {FIRST, SECOND}, EVERY_CPU)):
            os.sched_setaffinity(tid, mask)
        originals = load.masks_by_id()
        with corefit(load, f"--cpus {BOTH} --together idle --settle 0s --for 60s") as tool:
            wait_for(tool, "kept")
            assert load.masks("idle") in ([{FIRST}] * 3, [{SECOND}] * 3)
            assert twin.has_only(EVERY_CPU)
            stop(tool)
        assert load.masks_by_id() == originals and twin.has_only(EVERY_CPU)


def test_threads_that_come_and_go_are_all_restored():
    with colliding_trackers() as load:
        load.tell("churn track-left")
        load.tell("churn track-right")
        with corefit(load, f"--cpus {BOTH} --settle 0s --for 3s") as tool:
            output, _ = tool.communicate()
        assert tool.returncode == 0 and "] trial" in output, output
        assert load.has_only({FIRST})


def test_threads_that_keep_pinning_themselves_dont_make_the_exit_fail():
    for option in ("", "--ignore job"):
        with colliding_trackers() as load:
            load.tell("wake runner 1")
            with corefit(load, f"--cpus {BOTH} --apart track-* {option} --for 60s") as tool:
                wait_for(tool, "kept")
                load.tell(f"pinned-jobs runner {SECOND}")
                time.sleep(0.1)
                stop(tool)
            assert load.masks("track-left") == load.masks("track-right") == [{FIRST}]


def test_no_trial_starts_while_short_lived_threads_are_busy():
    with workload({FIRST}, "start track 100 2") as load:
        os.sched_setaffinity(load.process.pid, EVERY_CPU - {FIRST})
        load.tell("wake runner 1")
        load.tell("jobs runner 2 100")
        with corefit(load, f"--cpus {BOTH} --for 1.5s") as tool:
            output, _ = tool.communicate()
        assert tool.returncode == 0 and output.count("] ") == 1, output
        assert "] blocked: threads that exited ran for" in output, output


def test_a_second_copy_is_refused():
    with colliding_trackers() as load, corefit(load, f"--cpus {BOTH} --for 60s") as tool:
        wait_for(tool, "trial")
        with corefit(load, f"--cpus {BOTH} --for 1s", stderr=subprocess.PIPE) as second:
            _, errors = second.communicate()
        assert second.returncode == 1 and "another corefit" in errors, errors
        stop(tool)


def test_a_reader_that_goes_away_leaves_nothing_pinned():
    for stderr in (subprocess.DEVNULL, subprocess.STDOUT):
        with colliding_trackers() as load:
            with corefit(load, f"--cpus {BOTH} --for 60s", stderr=stderr) as tool:
                wait_for(tool, "trial")
                tool.stdout.close()
                assert tool.wait() == 1, tool.returncode
            assert load.has_only({FIRST})


def test_a_failed_trial_is_undone_while_nobody_reads_the_output():
    with workload({FIRST, SECOND}, "start track 100 3") as load:
        with corefit(load, f"--cpus {FIRST} --settle 60s --for 60s", window="1s") as tool:
            assert tool.stdout.readline().startswith("watching")
            with open(f"/proc/{tool.pid}/fd/1", "wb", buffering=0) as pipe:
                pipe.write(b"\n" * fcntl.fcntl(pipe, fcntl.F_GETPIPE_SZ))
            wait_until(lambda: load.has_only({FIRST}))
            wait_until(lambda: load.has_only({FIRST, SECOND}))
            wait_for(tool, "trial")
            wait_for(tool, "undone")
            stop(tool)


def test_it_ends_with_the_process():
    with colliding_trackers() as load, corefit(load, f"--cpus {BOTH} --for 60s") as tool:
        wait_for(tool, "trial")
        load.process.kill()
        assert tool.stdout.read().endswith("the process has ended\n")
        assert tool.wait() == 0


def test_thousands_of_threads_are_placed_and_restored():
    with workload(EVERY_CPU, "start idle 0 3000", f"start track 100 {len(EVERY_CPU) + 1}") as load:
        for option in ("", "--protect track", "--protect *", "--ignore idle"):
            with corefit(load, f"--cpus {BOTH} {option} --for 60s") as tool:
                wait_for(tool, "trial")
                stop(tool)
            assert load.has_only(EVERY_CPU)


def test_a_search_that_would_take_ages_gives_up():
    four_cpus = ",".join(map(str, need_cpus(4)))
    with workload(EVERY_CPU, *(f"start t{n} 0" for n in range(300))) as load:
        chooser = random.Random(1)
        pairs = [chooser.sample(range(300), 2) for _ in range(1300)]
        rules = " ".join(f"--apart t{a},t{b}" for a, b in pairs)
        with corefit(load, f"--cpus {four_cpus} {rules} --dry-run", stderr=subprocess.PIPE) as tool:
            _, errors = tool.communicate()
        assert tool.returncode == 1 and "took too long" in errors, errors


run_cases(globals())
