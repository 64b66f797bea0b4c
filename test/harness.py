"""Drives workload.c and the built program, for the scripts that use real threads."""
import contextlib
import os
import signal
import subprocess
import time
from pathlib import Path


class Workload:
    def __init__(self, process):
        self.process = process

    def tell(self, command):
        print(command, file=self.process.stdin, flush=True)
        assert self.process.stdout.readline() == "done\n"

    def masks_by_id(self, name=None):
        """Returns the mask of each thread, or of each one with this name."""
        masks = {}
        for task in Path(f"/proc/{self.process.pid}/task").iterdir():
            with contextlib.suppress(FileNotFoundError, ProcessLookupError):  # It has just exited.
                if name is None or (task / "comm").read_text() == f"{name}\n":
                    masks[int(task.name)] = os.sched_getaffinity(int(task.name))
        return masks

    def masks(self, name=None):
        return list(self.masks_by_id(name).values())

    def has_only(self, mask):
        return all(each == mask for each in self.masks())


@contextlib.contextmanager
def running(arguments, **options):
    with subprocess.Popen(arguments, stdout=subprocess.PIPE, text=True, **options) as process:
        try:
            yield process
        finally:
            process.kill()


@contextlib.contextmanager
def workload(mask, *commands):
    with running(["./workload"], stdin=subprocess.PIPE) as process:
        os.sched_setaffinity(process.pid, mask)
        load = Workload(process)
        for command in commands:
            load.tell(command)
        yield load


def corefit(load, options, window="300ms", **streams):
    arguments = [os.environ["PROGRAM"], str(load.process.pid), "--window", window]
    return running(arguments + options.split(), **streams)


def wait_for(tool, event):
    for line in tool.stdout:
        print(line.lstrip("\n"), end="")
        if f"] {event}" in line:
            return line
    raise AssertionError(f"it ended before '{event}'")


def stop(tool, how=signal.SIGTERM):
    tool.send_signal(how)
    tool.communicate()
    assert tool.returncode == 0, tool.returncode


def pin(load, name, cpus):
    for tid, cpu in zip(load.masks_by_id(name), cpus):
        os.sched_setaffinity(tid, {cpu})


def wait_until(condition):
    deadline = time.monotonic() + 20
    while not condition():
        assert time.monotonic() < deadline, "it never happened"
        time.sleep(0.01)


class Skipped(Exception):
    """The case can't run on this machine."""


def need_cpus(count):
    """Returns this many processors, or skips the case if there aren't enough."""
    cpus = sorted(os.sched_getaffinity(0))
    if len(cpus) < count:
        raise Skipped(f"needs {count} processors")
    return cpus[-count:]


def run_cases(definitions):
    """Builds the workload in the current folder, and calls each function named test_*."""
    source = Path(__file__).with_name("workload.c")
    subprocess.run([os.environ.get("CC", "cc"), "-O1", "-pthread", source, "-o", "workload"], check=True)
    for name, case in list(definitions.items()):
        if name.startswith("test_"):
            started = time.monotonic()
            try:
                case()
            except Skipped as reason:
                print(f"skipped: {name} {reason}", flush=True)
                continue
            print(f"passed: {name} in {time.monotonic() - started:.1f} s", flush=True)
