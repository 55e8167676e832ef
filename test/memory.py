#!/usr/bin/env python3
# Measures the built program's peak memory, since a run of hours mustn't fill the machine's.
import os
import signal
import subprocess

from helpers.launcher import start
from helpers.script import skip
from helpers.simulations import doubling_calls, wide_function

MB = 1 << 20
SLACK = 12 * MB  # Huge pages can round memory up. A leak in any of these runs would be far larger.

if not os.path.exists("/proc/self/status"):
    skip("there's no /proc to read a peak from")


# A finished child's ru_maxrss includes Python's own memory. So the simulation ends in an endless
# loop, and its peak is read while it's still there.
def peak(source, options=()):
    endless = source + "\nlet done = 1 output done while done > 0 {}"
    with start(endless, *options, stderr=subprocess.DEVNULL) as run:
        try:
            assert b"done = 1\n" in run.stdout, source
            with open(f"/proc/{run.pid}/status") as status:
                return next(int(line.split()[1]) * 1024 for line in status if line.startswith("VmHWM"))
        finally:
            run.send_signal(signal.SIGKILL)


idle = peak("")
assert idle < 32 * MB, idle


def expect_small(source, data=0, options=()):
    extra = peak(source, options) - idle
    assert extra < data + SLACK, f"{extra / MB:.1f} MB more than an idle run: {source}"


# 20 million births, of infinities and of the NaNs that they make.
expect_small("let x = 0 for i in 0..10000000 { let big = exp(800 + i) x = big - big }")

# The values kept with a birth go when it does, however many it has.
for count, births in ((5, 20_000_000), (2000, 100_000)):
    expect_small("let x = 0 " + wide_function(count, f"for i in 0..{births} {{ x = sqrt(-1 - i) }}") + "wide()")
expect_small(wide_function(2000, "for i in 0..50000 { output sqrt(-1 - i) if log(-i) > 0 {} }") + "wide()")

# Millions of branches, vanished values and bad outputs, each with new operands.
expect_small("for i in 0..3000000 { if sqrt(-1 - i) > i or max(log(-i), i) < 0 {} }")
expect_small("for i in 0..1000000 { output sqrt(-1 - i) }")

# Births that stay in an array for a while.
expect_small("array c[10000] for i in 0..5000000 { c[i % 10000] = sqrt(-1 - i) }")

# Each of 2 million births has its own list of callers.
expect_small("let x = 0 " + doubling_calls(21, "x = sqrt(-1)"))

# So does each of 2 million swallows that are left out, with or without births to bring on a sweep.
for value in ("bad", "sqrt(-1)"):
    expect_small("let bad = nan let x = 0 " + doubling_calls(21, f"x = max({value}, 0)"), options=("--quiet", "f21"))

# An ordinary value takes just its 8 bytes, and so does a copy of a bad one.
for value in ("i", "bad"):
    expect_small(f"let bad = nan let n = {4 * MB} array c[n] for i in 0..n {{ c[i] = {value} }}", data=32 * MB)

# Printing an array that has gone bad takes little more than the array did, in any order, and however
# its origins are mixed.
for value in ("bad[0]", "bad[i % 2]", "bad[i % 3]"):
    for index in ("i", "n - 1 - i", "i * 7919 % n"):
        expect_small(
            f"""array bad[3] bad[0] = nan bad[2] = inf let n = {MB} array c[n]
            for i in 0..n {{ c[i] = {value} }} for i in 0..n {{ output c[{index}] }}""",
            data=8 * MB,
        )
