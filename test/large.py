#!/usr/bin/env python3
# Runs long and large simulations through the built program.
import math
import os

from helpers.launcher import run
from helpers.script import run_tests


def test_chaos_matches_python():
    # In a chaotic map, one wrong bit would soon change every digit.
    x = 0.1
    for _ in range(3_000_000):
        x = 3.99 * x * (1 - x) / math.sqrt(1 + x * 1e-9)
    code, outputs, _ = run("""
        let x = 0.1
        let bad = 0
        for i in 0..3000000 { x = 3.99 * x * (1 - x) / sqrt(1 + x * 1e-9)  bad = bad + log(-x) }
        output x""")
    assert code == 0 and float(outputs.removeprefix("x = ")).hex() == x.hex(), outputs


def test_first_birth_outlives_millions():
    code, _, report = run("""
        let first = exp(800) - exp(900)
        let x = 0
        for i in 0..10000000 { x = sqrt(-1 - i) + first  if x > 0 { break } }
        output x""")
    assert code == 1 and report.count("Origin") == 1, report
    for part in ("exp(800) gave inf", "exp(900) gave inf", "the first of 10,000,000 times"):
        assert part in report, report


def test_million_origins():
    source = """
        let n = {} array c[n]
        for i in 0..n {{ c[n - 1 - i] = sqrt(-1 - i) }}
        for i in 0..n {{ output c[i] }}"""
    _, outputs, report = run(source.format(1_000_000))
    assert outputs.count("= NaN\n") == 1_000_000
    assert "Origin 1: sqrt(-1) gave NaN" in report and "999,997 outputs: c[0] to c[999996]" in report, report
    _, _, report = run(source.format(100_000), "--all")
    assert report.count("Origin") == 100_000


def test_large_program():
    calls = "".join(f"fn f{i + 1}(x) {{ return f{i}(x) }}\n" for i in range(20_000))
    _, _, report = run(f"fn f0(x) {{ return x / x }}\n{calls}output f20000(0){' + 1' * 200_000}")
    assert report.count("called from") == report.count("with x = 0\n") == 20_001, report[:1000]


def test_most_quiet_functions():
    calls = "".join(f"fn f{i + 1}(x) {{ return f{i}(x) + 1 / x }}\n" for i in range(20_000))
    code, _, report = run(
        f"fn f0(x) {{ return 0{' + 1 / x' * 100_000} }}\n{calls}output f20000(inf)",
        "--quiet", ",".join(f"f{i}" for i in range(10_000)),
        "--quiet", ",".join(f"f{i}" for i in range(10_000, 20_000)))
    assert code == 0 and "\nSwallows left out by --quiet: 119,999.\n" in report, report[:1000]
    assert report.count("1 / inf gave 0") == 1 and " in f20000: 1 / x\n" in report, report[:1000]


def cpu_seconds():
    return os.times().children_user + os.times().children_system


# The same simulation with an ordinary x has nothing to report, so it shows this machine's speed.
def expect_quick_report(source, entry, count, *options):
    start = cpu_seconds()
    run("let x = 1 " + source, *options)
    middle = cpu_seconds()
    _, _, report = run("let x = inf " + source, *options)
    clean, bad = middle - start, cpu_seconds() - middle
    assert report.count(entry) == count, report[:1000]
    assert bad < 2 + 10 * clean, f"{bad:.1f} s, against {clean:.2f} s with no report: {source[:60]!r}"


def test_report_on_a_long_expression():
    expect_quick_report("let y = 1" + "\n% x" * 30_000, "1 % inf gave 1", 30_000)


# An entry costs the same however long its line is, and whatever the text that it quotes is full of.
def test_report_on_long_lines_and_excerpts():
    count = 30_000
    expect_quick_report("if x < 1 {} " * 4 * count, "inf < 1 was false", 4 * count)
    for filler in (" + 1", "+1", "\n+ 1", "\n# why", "\n", " " * 20):
        long = f"x{filler * count}\n"
        expect_quick_report("fn f(a) {" + "if a < 1 {}\n" * count + f"}} f({long})", "called from", count)

    birth = "sqrt(y" + "\n# why" * count + "\n)"
    loop = f"for i in 0..{count} {{ let y = -1 - i if x > 1 {{ y = {birth} }} output y }}"
    expect_quick_report(loop, "gave NaN", count, "--all")


def test_speed_once_bad_values_are_gone():
    def seconds(first):
        start = cpu_seconds()
        code, outputs, report = run(f"""
            let n = 500000 array c[n]
            for i in 0..n {{ c[i] = {first} }}
            for i in 0..n {{ c[i] = i }}
            let total = 0
            for i in 0..20 * n {{ total = total + min(1, 1 / 0) }}
            output total""")
        assert (code, outputs) == (0, "total = 10000000\n"), (code, outputs, report)
        return cpu_seconds() - start

    clean, bad = seconds("0"), seconds("inf")
    assert bad < 0.5 + 2 * clean, f"{bad:.1f} s, against {clean:.1f} s if the array was never bad"


def test_arrays_that_no_machine_has_room_for():
    arrays = "".join(f"array c{i}[4294967296]\n" for i in range(5000))
    code, outputs, report = run("output 5 if nan > 0 {}\n" + arrays)
    assert (code, outputs) == (3, "5 = 5\n"), (code, outputs, report)
    for part in ("NaN > 0 was false", "There's no room for an array with 4,294,967,296 elements"):
        assert part in report, report


def test_most_values():
    names = [f"v{i}" for i in range(15_000)]
    pairs = ", ".join(f"v{i} = {i}" for i in range(15_000))
    loops = "".join(f"for i in {n}..{n + 1} {{" for n in range(190)) + "output nan" + "}" * 190
    _, _, report = run(
        f"let {pairs.replace(',', ' let')} fn f({', '.join(names)}) {{ {loops} }} f({', '.join(names)})",
        "--watch", ",".join(names))
    counters = ", ".join(f"i = {n}" for n in range(190))
    assert f"\n    with {pairs}, {counters}\n" in report and f"\n  watching {pairs}\n" in report, report[:1000]


def test_most_locals():
    lets = "".join(f"let v{i} = x " for i in range(100_000))
    calls = "".join(f"fn f{i + 1}(x) {{ let y = x f{i}(x) }}\n" for i in range(20_000))
    code, _, report = run(f"array c[1] fn f0(x) {{ {lets} c[1] = 0 }}\n{calls}f20000(nan)", "--all")
    assert code == 3 and "Held in 140,001 places: x in f20000, y in f20000, x in f19999, " in report, report[:1000]
    assert ", v99998 in f0, v99999 in f0\n" in report, report[-1000:]


def test_deepest_nesting():
    code, outputs, report = run("if 0 < 1 {" * 190 + "output " + "abs(1 * " * 190 + "1" + ")" * 190 + "}" * 190)
    assert code == 0 and outputs.endswith(" = 1\n"), report


run_tests()
