#!/usr/bin/env python3
"""Runs README.md's example as it's written, and compares all but the timings."""
import os
import pathlib
import re
import subprocess
import textwrap
import time

readme = (pathlib.Path(__file__).parent.parent / "README.md").read_text()
blocks = [textwrap.dedent(block) for block in re.findall(r"(?m)^    .*\n(?:\n?    .*\n)*", readme)]
commands = next(block for block in blocks if block.startswith("mkdir "))
shown = next(block for block in blocks if block.startswith("Surveyed "))


def without_timings(report):
    time_taken = r"<?[\d.]+ (?:ms|s|min)"
    report = re.sub(r" +", " ", report)
    return re.sub(rf"(?m)(takes|Rescans:|^(?:watch|rescan every \d+ \w+) \d+) {time_taken}", r"\1", report)


os.mkdir("out")
os.symlink(os.environ["PROGRAM"], "out/watch-budget")

# It's about noon in this zone, so the date can't change while the example runs.
zone = f"NOON{time.gmtime().tm_hour - 12:+}"
printed = subprocess.check_output(["bash", "-ec", commands], text=True, env=os.environ | {"TZ": zone})
assert without_timings(printed) == without_timings(shown), printed
