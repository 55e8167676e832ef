# Runs a simulation under a memory limit, and checks that it stays within it.
import collections
import os
import re
import subprocess
import sys

from helpers.launcher import start
from helpers.script import skip

MB = 1 << 20
BRANCH = "if nan > 0 {}"

if sys.platform != "linux":
    skip("it reads a peak as Linux gives it")


# Returns the report's first line, how often some phrases appear in it, and how many places it says
# hold bad values. The report isn't kept, since this script's peak counts as the child's.
def run_within(megabytes, source, *options, name="memory.sim"):
    with start(f"{BRANCH}\n{source}", *options, name=name, megabytes=megabytes, stdout=subprocess.DEVNULL) as run:
        summary, counts = run.stderr.readline().decode(), collections.Counter()
        while lines := run.stderr.read(1 << 16) + run.stderr.readline(1000):
            counts.update({part: lines.count(part.encode()) for part in ("Origin", "NaN > 0 was", "false, at step 2\n", "[")})
            counts["places"] += sum(int(n.replace(b",", b"")) for n in re.findall(rb"eld in ([\d,]+) place", lines))
        _, status, usage = os.wait4(run.pid, 0)

    case = f"{megabytes}M {options}: {source[-200:]}"
    assert usage.ru_maxrss * 1024 <= megabytes * MB, f"it peaked at {usage.ru_maxrss / 1024:.0f} MB under {case}"
    assert counts["false, at step 2\n"] == 1, case
    assert os.waitstatus_to_exitcode(status) == (1 if "finished" in summary else 3), (summary, case)
    return summary, counts


# However a run outgrows its memory, it stops and reports.
def expect_stopped(source, *options, megabytes=64):
    summary, counts = run_within(megabytes, source, *options)
    assert "ran out of memory" in summary, (source, summary)
    return [int(number.replace(",", "")) for number in re.findall(r"\d[\d,]*", summary)], counts
