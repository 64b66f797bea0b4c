#!/usr/bin/env python3
"""Runs README.md's first example in a fresh checkout, and compares what it prints.

It needs processors 0-2 and an idle machine, and goes by what has been committed.
"""
import os
import re
import subprocess
import tempfile
import textwrap
from pathlib import Path


def without_figures(text):
    """Leaves out the ids, times and percentages, which differ from run to run."""
    return re.sub(r"\d+\.\d|\d\d+", "N", text)


def is_group_running(group):
    try:
        os.killpg(group, 0)
    except ProcessLookupError:
        return False
    return True


with tempfile.TemporaryDirectory() as checkout:
    subprocess.run(["git", "clone", "-q", Path(__file__).resolve().parent.parent, checkout], check=True)
    blocks = re.findall(r"(?:^    .*\n)+", Path(checkout, "README.md").read_text(), re.MULTILINE)
    commands, shown = map(textwrap.dedent, blocks[:2])
    shell = subprocess.Popen(
        ["sh", "-e"], cwd=checkout, stdin=subprocess.PIPE, stdout=subprocess.PIPE, text=True,
        start_new_session=True,
    )
    output, _ = shell.communicate(commands)
    print(output, end="")
    assert shell.returncode == 0 and not is_group_running(shell.pid)
    assert without_figures(output).endswith(without_figures(shown))
    print("passed: the first example")
