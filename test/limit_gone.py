#!/usr/bin/env python3
# Bad values that are gone don't stop a run, and it still stays within the memory limit.
import os
import subprocess

GRID = """let n = 12000000
array c[n]
fn gate(x) { return 1 / (1 + exp(-1000 * x)) }
for i in 0..n { c[i] = i + gate(-1) }
output c[n - 1]
"""

with open("grid.sim", "w") as file:
    file.write(GRID)
for options in (("--quiet", "gate"), ("--quiet", "gate", "--all"), ()):
    command, limited = [os.environ["PROGRAM"], *options, "grid.sim"], os.environ | {"STET_MEMORY": "128M"}
    run = subprocess.run(command, env=limited, capture_output=True, text=True)
    assert (run.returncode, run.stdout) == (0, "c[11999999] = 11999999\n"), (options, run.stderr)
