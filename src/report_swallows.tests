// The report's sections on swallows, with and without quiet functions.
import ./captured { report_of }
import ./detail { Detail }

test "swallowed values are reported, though every output is ordinary" {
  report = report_of([
    `fn check(x) { if x > 900 { output x } }`,
    `let heat = sqrt(-1)`,
    `output 1 / exp(800)`,
    `output max(heat, 0)`,
    `for i in 0..2 { check(heat) }`,
  ])

  expect report == """
    The simulation finished after 24 steps. Bad outputs: 0 of 2.

    == Branches decided by a NaN ==

    NaN > 900 was false, at step 14 (the first of 2 times)
      at a.sim:1:20 in check: x > 900
        with x = NaN
      called from a.sim:5:17: check(heat)
        with i = 0
      the value came from
        Origin 1: sqrt(-1) gave NaN, at step 2
          at a.sim:2:12: sqrt(-1)

    == NaNs that vanished ==

    max(NaN, 0) gave 0, at step 6
      at a.sim:4:8: max(heat, 0)
      the value came from origin 1

    == Infinities that decided a branch or vanished ==

    1 / inf gave 0, at step 4
      at a.sim:3:10: 1 / exp(800)
      the value came from
        Origin 2: exp(800) gave inf, at step 3
          at a.sim:3:12: exp(800)
    """
}

test "a running maximum is blamed on the overflow, and not on the -inf that it began with" {
  report =
    report_of([`let best = -inf`, `let big = exp(800)`, `best = max(best, big)`, `output best`])
  expect report == """
    The simulation finished after 6 steps. Bad outputs: 1 of 1.

    == Bad outputs, oldest origin first ==

    Origin 1: exp(800) gave inf, at step 3
      at a.sim:2:11: exp(800)
      it reached 1 output: best

    == Infinities that decided a branch or vanished ==

    max(-inf, inf) gave inf, at step 4
      at a.sim:3:8: max(best, big)
      the value came from
        Origin 2: the program wrote inf, at step 1
          at a.sim:1:13: inf
    """
}

test "every kind of branch is reported when a NaN decides it" {
  (source, line) = each(
    (`while not nan == nan { break }`, "NaN == NaN was false"),
    (`if 0 > 1 or 1 <= nan {}`, "1 <= NaN was false"),
    (`if 0 > 1 {} else if nan != inf {}`, "NaN != inf was true"),
    (`if isnan(nan) {}`, "isnan(NaN) was true"),
    (`for i in 0..nan {}`, "0 < NaN was false"),
    (`for i in nan..9 {}`, "NaN < 9 was false"),
  )

  expect report_of([source]).contains("== Branches decided by a NaN ==\n\n{line}, at step")
}

test "no section is ever cut short" {
  (statement, entry) = each(
    (`if x < 1 {}`, "NaN < 1 was false"),
    (`y = max(x, 1)`, "max(NaN, 1) gave 1"),
    (`y = 1 / inf`, "1 / inf gave 0"),
  )

  report =
    report_of(["let x = nan let y = 0", "{statement}\n".repeat(1100)], each(Detail.all, :brief(3)))
  expect report.count(entry) == 1100 and report.contains("a.sim:1101:")
}

test "a branch isn't blamed on a birth that came after it" {
  report = report_of([
    `for i in 0..100 { let x = sqrt(-1)`,
    `if i == 0 and x > 0 {}`,
    `if i == 99 { output x } }`,
  ])

  expect report.contains("Origin 1: sqrt(-1) gave NaN, at step 501\n")
  expect report.ends_with("""
    NaN > 0 was false, at step 7
      at a.sim:2:17: x > 0
        with i = 0
      the value came from another birth like origin 1, at step 5
        with i = 0
    """)
}

test "a section that's left empty goes, and an origin is shown where it's now first cited" {
  source = [
    `fn limit(x) { return max(0, x) }`,
    `let big = exp(800)`,
    `fn gate() { return limit(nan) + 1 / big }`,
    `output gate() + 2 / big`,
  ]

  expect report_of(source, quiet: ["gate"]) == """
    The simulation finished after 17 steps. Bad outputs: 0 of 1.
    Swallows left out by --quiet: 2.

    == Infinities that decided a branch or vanished ==

    2 / inf gave 0, at step 14
      at a.sim:4:19: 2 / big
      the value came from
        Origin 1: exp(800) gave inf, at step 2
          at a.sim:2:11: exp(800)
    """
}

test "a branch that a NaN decided is reported, even from a quiet function" {
  branch = each(`if x > 0 {}`, `if isnan(x) {}`, `if inf < x {}`, `for i in 0..x {}`)
  source = [`fn inner(x) {`, branch, `} fn outer() { inner(nan) } outer()`]
  report = report_of(source, quiet: [each("inner", "outer")])
  expect report.contains("== Branches decided by a NaN ==") and report == report_of(source)
}

test "a quiet function's arguments and its result are swallowed outside it" {
  call = each(`f(max(nan, 1), 2)`, `f(1 / inf, f(1, 2))`, `f(f(1, 2), 1 / inf)`, `1 / f(inf, 2)`)
  source = [`fn f(a, b) { return a } output`, call]
  report = report_of(source, quiet: ["f"])
  expect report.contains("vanished ==") and report == report_of(source)
}
