#!/usr/bin/env python3
# The command stays within the memory limit, however many values an event has.
from helpers.within_limit import expect_stopped, run_within
from helpers.simulations import doubling_calls, wide_function

# The values that are kept with births, groups and swallows count too, and so do watched ones.
FILL = "for i in 0..2e5 { c[i] = sqrt(-1 - i) }"
for megabytes in (29, 35, 41, 47):
    for count in (9, 289, 2049):
        expect_stopped("array c[2e5]" + wide_function(count, FILL) + "wide()", "--all", megabytes=megabytes)
        expect_stopped(wide_function(count, "for i in 0..2e5 { output exp(800 + i) - inf }") + "wide()", "--all", megabytes=megabytes)
        expect_stopped("let x = nan " + wide_function(count, "if x < 0 {}" * 40) + doubling_calls(12, "wide()"), megabytes=megabytes)

    names = [f"v{i}" for i in range(500)]
    declared = "".join(f"let {name} = 1 " for name in names)
    expect_stopped(f"{declared} array c[2e5] {FILL}", "--watch", ",".join(names), megabytes=megabytes)

# The room that those values leave is used again, even by births that have more or fewer.
ROUND = "for i in 0..1500 { c[i] = sqrt(-1 - i) } for i in 0..1500 { c[i] = 0 }"
rounds = "array c[1500]" + "".join(wide_function(n, ROUND, f"w{n}") + f"w{n}()" for n in range(20, 600, 20))
assert "finished" in run_within(64, rounds)[0]

# These fit, though one line of the report has many values, or long names.
for function in (wide_function(20_000, "output inf - inf"), wide_function(100, "if nan < 0 {}" * 100, prefix="p" * 10_000)):
    assert "finished" in run_within(64, function + "wide()")[0]
