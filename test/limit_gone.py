#!/usr/bin/env python3
# Bad values that are gone don't stop a run, and it still stays within the memory limit.
from helpers.launcher import run
from helpers.within_limit import MB, run_within
from helpers.simulations import call_chain, doubling_calls, wide_function

GRID = """let n = 12000000
array c[n]
fn gate(x) { return 1 / (1 + exp(-1000 * x)) }
for i in 0..n { c[i] = i + gate(-1) }
output c[n - 1]
"""

for options in (("--quiet", "gate"), ("--quiet", "gate", "--all"), ()):
    code, outputs, report = run(GRID, *options, megabytes=128)
    assert (code, outputs) == (0, "c[11999999] = 11999999\n"), (options, report)


# Returns how many elements count for 89% of what a run may use.
def most_elements(megabytes):
    return megabytes * MB * 15 // 16 * 89 // 100 // 8


def filled(name, size):
    return f" array {name}[{size}] for i in 0..{size} {{ {name}[i] = i }} "


def expect_finished(megabytes, source, *options):
    summary, _ = run_within(megabytes, source, *options)
    assert "finished" in summary, (megabytes, options, source[-200:], summary)


# The births come and go beside an array that leaves them little room.
PASSING = [
    "for i in 0..2e5 { x = exp(800 + i) * 0 }",
    wide_function(300, "for i in 0..2e4 { x = sqrt(-1 - i) }") + "wide()",
    doubling_calls(17, "x = sqrt(-1)"),
    call_chain(300, "x = sqrt(-1)") + doubling_calls(13, "g300()"),
]

# These hold many births at once, and keep only the last. Other things then need that room.
PUT = "c[n] = sqrt(-1 - n) n = n + 1"
HELD = [
    f"for i in 0..8e4 {{ {PUT} }}",
    wide_function(300, f"for i in 0..4000 {{ {PUT} }}") + "wide()",
    doubling_calls(15, PUT),
    call_chain(100, PUT) + doubling_calls(14, "g100()"),
]

for megabytes in (45, 64):
    size = most_elements(megabytes)
    for options in ((), ("--all",)):
        for source in PASSING:
            expect_finished(megabytes, "let x = 0" + filled("d", size) + source, *options)

        for source in HELD:
            gone = f"array c[8e4] let n = 0 {source} for i in 0..n - 1 {{ c[i] = 0 }}"
            expect_finished(megabytes, gone + filled("d", size - 80_000), *options)
            expect_finished(megabytes, gone + "".join(filled(f"d{n}", (size - 80_000) // 100) for n in range(100)), *options)
            entries = doubling_calls(9, "if last > 0 {}" * megabytes * 2, "h")
            expect_finished(megabytes, gone + "let last = nan " + entries, *options)

# Here it's the live births that leave little room, so each compaction has to copy them all.
for options, count in (((), 310_000), (("--all",), 140_000)):
    live = f"array c[{count}] let n = 0 for i in 0..{count} {{ {PUT} }}"
    expect_finished(64, f"let x = 0 {live} {PASSING[0]}", *options)
