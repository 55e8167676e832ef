#!/usr/bin/env python3
# The whole command, report included, stays within the memory limit, and leaves no entry out.
from helpers.within_limit import BRANCH, expect_stopped, run_within
from helpers.simulations import call_chain, doubling_calls

# A long report fits too, and has every entry.
(_, bad_outputs, _), counts = expect_stopped("for i in 0..1000000 { output sqrt(-2 - i) }", "--all", megabytes=200)
assert counts["Origin"] == 1 + bad_outputs > 50_000, (counts, bad_outputs)

# Each call of f0 and its share of those above take six steps.
(steps, _, _), counts = expect_stopped(doubling_calls(20, BRANCH), megabytes=200)
assert abs(counts["NaN > 0 was"] - steps / 6) < 20 and steps > 300_000, (counts, steps)

# Each of these would outgrow 64 MB, by a different table or a different part of the report.
GROWING = [
    "array c[2e7] for i in 0..2e7 { c[i] = i }",
    "".join(f"array c{n}[4e6] for i in 0..4e6 {{ c{n}[i] = i }}" for n in range(5)),
    "array c[4e6] for i in 0..4e6 { c[i] = sqrt(-1 - i) }",
    "array c[2e6] for i in 0..2e6 { c[i] = exp(800 + i) - exp(900 + i) }",
    "let bad = nan array c[64 * 5e4] for i in 0..5e4 { c[64 * i] = bad" + " output c[64 * i]" * 100 + "}",
    "array c[1e6] let n = 0 " + doubling_calls(11, "c[n] = nan n = n + 1 " * 400),
    doubling_calls(19, BRANCH),
    doubling_calls(19, "output nan"),
    "let x = 0 " + doubling_calls(16, "x = nan" + " output x" * 100),
    doubling_calls(12, BRANCH * 300),
    "array c[2e6] let n = 0 " + doubling_calls(20, "c[n] = nan n = n + 1"),
    # Each of its entries has 500 callers.
    doubling_calls(16, BRANCH).removesuffix("f16()") + call_chain(500, "f16()") + "g500()",
    # The array takes no memory until the tables have grown, and then takes it all at once.
    "array c[7e6]" + doubling_calls(17, BRANCH) + " for i in 0..7e6 / 512 { c[512 * i] = 1 }",
]

# A table may be about to double when the run stops, so the limits fall all through a doubling.
for megabytes in (32, 45, 54, 64):
    for source in GROWING:
        expect_stopped(source, megabytes=megabytes)
        expect_stopped(source, "--all", megabytes=megabytes)

    expect_stopped("for i in 0..4e5 { output sqrt(-1 - i) }", "--all", megabytes=megabytes)

# These fit, so they aren't stopped, though the names or the callers in their reports are long.
STRIPES = "let bad = nan array c[3e6] for i in 0..1.5e6 { c[2 * i] = bad output c[2 * i] }"
for source, options in (
    ("array c[6.8e6] for i in 0..6.8e6 { c[i] = i }", ()),
    ("array c[3e5] for i in 0..3e5 { c[i] = sqrt(-1 - i) }", ()),
    (STRIPES, ()),
    (STRIPES, ("--all",)),
    (call_chain(2000, BRANCH * 1000) + "g2000()", ()),
):
    assert "finished" in run_within(64, source, *options)[0], source

# One entry can be large too, since each of its lines has the file's name.
for size in ("5e5", "5e6"):
    filled = f"array c[{size}] for i in 0..{size} {{ c[i] = 1 }}"
    run_within(64, filled + call_chain(5000, BRANCH) + "g5000()", name="./" * 1500 + "a")

# Every bad value still in memory is counted, whether they have as many origins as memory can hold,
# or fill it and are too mixed up to list in stretches.
for options in ((), ("--all",)):
    (steps, _, _), counts = expect_stopped("array c[1e6] for i in 0..1e6 { c[i] = sqrt(-1 - i) }", *options)
    assert counts["places"] == (steps - 5) // 5 > 100_000, (options, counts, steps)

    mixed = "array bad[2] bad[0] = nan bad[1] = inf array c[3.3e6] for i in 0..3.3e6 { c[i] = bad[i % 2] } bad[2] = 0"
    summary, counts = run_within(32, mixed, *options)
    assert "failed" in summary and counts["places"] == 3_300_002, (options, summary, counts)
    assert counts["["] == 1 + (3_300_002 if options else 2 * 12), (options, counts)  # The fault has one too.
