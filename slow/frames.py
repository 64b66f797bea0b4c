#!/usr/bin/env python3
"""Runs the built program, with its usual timing, on real threads that work in 10 ms frames.

It needs processors 0-3 and an idle machine. Run it in an empty folder, with PROGRAM set.
"""
import contextlib
import subprocess
import sys
import time
from pathlib import Path

sys.path.insert(0, str(Path(__file__).resolve().parent.parent / "test"))
from harness import corefit, pin, run_cases, stop, wait_for, workload


def tuning(load, options, **streams):
    return corefit(load, options, window="1s", **streams)


def dry_run_plan(load, options):
    with tuning(load, f"{options} --dry-run") as tool:
        rows = [line.split() for line in tool.stdout]
    return {row[1]: row[5] for row in rows if row[0].isdigit()}


def start_trackers(percent=63):
    return f"start track-left {percent}", f"start track-right {percent}"


def are_trackers_apart(load):
    return load.masks("track-left") != load.masks("track-right")


def test_light_threads_dont_bring_the_trackers_together():
    for light in ("wake io 20", "start io 1 14"):
        for options in ("--cpus 1-2", "--cpus 1-2 --protect track-*"):
            with workload({1}, *start_trackers(), light) as load:
                pin(load, "track-right", [2])
                plan = dry_run_plan(load, options)
                assert plan["track-left"] != plan["track-right"], plan
                with tuning(load, f"{options} --for 18s") as tool:
                    while tool.poll() is None:
                        assert are_trackers_apart(load)
                        time.sleep(0.1)
                    output = tool.stdout.read()
                    assert "track-" not in output, output


def test_light_threads_dont_keep_the_trackers_together():
    with workload({2}, *start_trackers(), "start io 2 12") as load:
        for name in ("track-left", "track-right"):
            pin(load, name, [1])
        with tuning(load, "--cpus 1-2 --protect track-* --for 5s") as tool:
            wait_for(tool, "trial")
            assert "] kept" in wait_for(tool, "") and are_trackers_apart(load)
            stop(tool)


def test_trackers_that_wait_for_each_other_are_parted():
    for percent in (35, 63):
        with workload({1}, *start_trackers(percent)) as load:
            with tuning(load, "--cpus 1-2 --for 5s") as tool:
                wait_for(tool, "trial")
                assert "] kept" in wait_for(tool, "") and are_trackers_apart(load)
                stop(tool)


@contextlib.contextmanager
def job_runner(*commands):
    with workload({0, 1, 2, 3}, "start left 45", "start right 45", "wake track 1", *commands) as load:
        for name in ("left", "right"):
            pin(load, name, [1])
        yield load


# A job has its creator's name for a moment, so there may be several.
def is_track_unpinned(load):
    return {frozenset(mask) for mask in load.masks("track")} == {frozenset(range(4))}


def test_busy_jobs_block_trials():
    with job_runner("jobs track 2 55") as load:
        for option in ("", "--protect job"):
            with tuning(load, f"--cpus 0-3 --for 8s {option}") as tool:
                output, _ = tool.communicate()
            assert tool.returncode == 0 and output.count("] ") == 1, output
            assert "] blocked: threads that exited" in output and "restored 0" in output, output
        with tuning(load, "--cpus 0-3 --dry-run", stderr=subprocess.PIPE) as tool:
            output, errors = tool.communicate()
        assert "PLAN" in output and "warning: threads that exited" in errors, errors


def test_jobs_that_begin_during_a_trial_undo_it():
    with job_runner() as load, tuning(load, "--cpus 0-3 --for 5s") as tool:
        wait_for(tool, "trial")
        load.tell("jobs track 2 55")
        assert ", but threads that exited" in wait_for(tool, "undone")
        assert is_track_unpinned(load)
        stop(tool)


def test_jobs_stop_no_trial_if_they_do_little_or_all_threads_are_ignored():
    for jobs, options in (("1 10", ""), ("2 55", "--ignore * --apart left,right")):
        with job_runner(f"jobs track {jobs}") as load:
            with tuning(load, f"--cpus 0-3 --for 5s {options}") as tool:
                wait_for(tool, "trial")
                assert "] kept" in wait_for(tool, "") and load.masks("left") != load.masks("right")
                assert not options or is_track_unpinned(load)
                stop(tool)


def test_trackers_that_spin_are_parted_by_the_second_trial():
    with workload({1}, "spin track") as load:
        with tuning(load, "--cpus 1-2 --apart track --settle 2s --for 10s") as tool:
            wait_for(tool, "trial")
            if wait_for(tool, "").endswith(", but demand fell\n"):
                wait_for(tool, "trial")
                assert "] kept" in wait_for(tool, "")
            time.sleep(3)
            assert load.masks("track") in ([{1}, {2}], [{2}, {1}])
            stop(tool)


def test_threads_that_pin_themselves_after_an_undo_are_left_alone():
    with workload({1, 2, 3}, "start track 60 4") as load:
        with tuning(load, "--cpus 1 --for 25s") as tool:
            wait_for(tool, "undone")
            undone_at = time.monotonic()
            for n in range(9):
                load.tell(f"pinned job{n} 1")
                time.sleep(1.02)
            wait_for(tool, "trial")
            assert time.monotonic() - undone_at < 15
            stop(tool)
        assert all(load.masks(f"job{n}") == [{1}] for n in range(2, 9))


def test_the_exit_leaves_an_ignored_thread_where_corefit_never_pinned_one():
    with workload({1}, *start_trackers()) as load:
        with tuning(load, "--cpus 1-2 --apart track-* --ignore audio --for 9s") as tool:
            wait_for(tool, "kept")
            pin(load, "track-right", [0])
            time.sleep(2)
            load.tell("pinned audio 0")
            assert "audio" not in tool.stdout.read() and tool.wait() == 0
        assert load.masks("audio") == [{0}] and load.masks("track-right") == [{1}]


run_cases(globals())
