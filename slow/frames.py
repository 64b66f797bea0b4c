#!/usr/bin/env python3
"""Runs the built program, with its usual timing, on real threads that work in 10 ms frames.

It needs processors 0-3 and an idle machine. Run it in an empty folder, with PROGRAM set.
"""
import sys
import time
from pathlib import Path

sys.path.insert(0, str(Path(__file__).resolve().parent.parent / "test"))
from harness import corefit, pin, run_cases, stop, wait_for, workload


def tuning(load, options, **streams):
    return corefit(load, options, window="1s", **streams)


def dry_run_plan(load, options):
    with tuning(load, f"{options} --dry-run") as tool:
        rows = [line.split() for line in tool.stdout]
    return {row[1]: row[5] for row in rows if row[0].isdigit()}


def start_trackers(percent=63):
    return f"start track-left {percent}", f"start track-right {percent}"


def are_trackers_apart(load):
    return load.masks("track-left") != load.masks("track-right")


def test_light_threads_dont_bring_the_trackers_together():
    for light in ("wake io 20", "start io 1 14"):
        for options in ("--cpus 1-2", "--cpus 1-2 --protect track-*"):
            with workload({1}, *start_trackers(), light) as load:
                pin(load, "track-right", [2])
                plan = dry_run_plan(load, options)
                assert plan["track-left"] != plan["track-right"], plan
                with tuning(load, f"{options} --for 18s") as tool:
                    while tool.poll() is None:
                        assert are_trackers_apart(load)
                        time.sleep(0.1)
                    print(tool.stdout.read(), end="")


def test_light_threads_dont_keep_the_trackers_together():
    with workload({2}, *start_trackers(), "start io 2 12") as load:
        for name in ("track-left", "track-right"):
            pin(load, name, [1])
        with tuning(load, "--cpus 1-2 --protect track-* --for 5s") as tool:
            wait_for(tool, "trial")
            assert "] kept" in wait_for(tool, "") and are_trackers_apart(load)
            stop(tool)


def test_trackers_that_wait_for_each_other_are_parted():
    for percent in (35, 63):
        with workload({1}, *start_trackers(percent)) as load:
            with tuning(load, "--cpus 1-2 --for 5s") as tool:
                wait_for(tool, "trial")
                assert "] kept" in wait_for(tool, "") and are_trackers_apart(load)
                stop(tool)


run_cases(globals())
