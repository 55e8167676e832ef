import random
import ./captured { report_of }
import ./detail { Detail }
import ./session { Limits }

test "a NaN is traced through its infinities, with the callers of each" {
  report = report_of([
    `fn rate(energy) { return exp(energy) }`,
    `fn net(a, b) { return rate(a)  # forward`,
    `  - b }`,
    `let x = net(800, 1 / 0)`,
    `let y = 2 * x`,
    `output x, 1, y, x`,
  ])

  expect report == """
    The simulation finished after 19 steps. Bad outputs: 3 of 4.

    == Bad outputs, oldest origin first ==

    Origin 1: inf - inf gave NaN, at step 11
      at a.sim:3:3 in net: rate(a) - b
        with a = 800, b = inf
      called from a.sim:4:9: net(800, 1 / 0)
      its left operand began when exp(800) gave inf, at step 8
        at a.sim:1:26 in rate: exp(energy)
          with energy = 800
        called from a.sim:2:23 in net: rate(a)
          with a = 800, b = inf
        called from a.sim:4:9: net(800, 1 / 0)
      its right operand began when 1 / 0 gave inf, at step 4
        at a.sim:4:20: 1 / 0
      it reached 3 outputs: x, y
    """
}

test "equal operands share a group, and groups past the limit are still counted" {
  expect report_of([`for i in 0..6 { output log(-floor(i / 2)) }`], :brief(2)) == """
    The simulation finished after 47 steps. Bad outputs: 6 of 6.

    == Bad outputs, oldest origin first ==

    Origin 1: log(-0) gave -inf, at step 8
      at a.sim:1:24: log(-floor(i / 2))
        with i = 0
      it reached 2 outputs: log(-floor(i / 2))

    Origin 2: log(-1) gave NaN, at step 22
      at a.sim:1:24: log(-floor(i / 2))
        with i = 2
      it reached 2 outputs: log(-floor(i / 2))

    Later births at that operation, with those callers (--all shows their operands)
      they reached 2 outputs: log(-floor(i / 2))
    """
}

test "a group that dropped out and came back doesn't pass for complete" {
  source = [
    `array c[5] for i in 0..5 { c[i] = sqrt(-1 - i % 4) }  # c[0] and c[4] are both sqrt(-1).`,
    `for i in 0..5 { output c[4 - i] }`,
  ]

  expect report_of(source).contains("it reached 2 outputs: c[0], c[4]\n")
  expect report_of(source, :brief(3)).contains("it reached at least 1 output: c[0]\n")
}

// Returns what each origin is said to have reached, by its operation and operands.
fn reaches(report: Str) -> Map<Text, Text> {
  var found = Map<Text, Text>(), origin = ""
  for line in report.lines() {
    if line.starts_with("Origin") { origin = line[line.find_or_end(':')..] }
    if line.strip_prefix("  it reached ") is some(outputs) { found[origin] = outputs }
  }

  found
}

test "a brief report's groups are the full one's, unless it says otherwise" (seed: u64) {
  var rng = random.new(seed), source: List<Text> = ["array c[12]"]
  for index in 0..12 { source.push("c[{index}] = {rng.below(5)}") }
  source.push(`for i in 0..12 { c[i] = sqrt(-1 - c[i]) }`)
  for _ in 0..rng.below(20) { source.push("output c[{rng.below(12)}]") }

  full = reaches(report_of([source.join("\n")]))
  limit = each(1..=3)
  for origin, outputs in reaches(report_of([source.join("\n")], :brief(limit))) {
    expect outputs == full[origin] or (outputs.starts_with("at least ") and full.size > limit)
  }
}

expect report_of(["output nan"]).contains("Origin 1: the program wrote nan, at step 1\n")
expect report_of(["output sin(inf)"]).contains("  its operand began when the program wrote inf,")
expect report_of(["let x = inf output x - x"]).count("began when") == 1
expect report_of(["output pow(-8, 0.5)"]).contains("Origin 1: pow(-8, 0.5) gave NaN,")

expect report_of(["output 1" + " * 1".repeat(99) + " / 0"])
  .contains(": ..." + " * 1".repeat(17) + " / 0\n")

test "swallowed values are reported, though every output is ordinary" {
  report = report_of([
    `fn check(x) { if x > 900 { output x } }`,
    `let heat = sqrt(-1)`,
    `output 1 / exp(800)`,
    `output max(heat, 0)`,
    `for i in 0..2 { check(heat) }`,
  ])

  expect report == """
    The simulation finished after 24 steps. Bad outputs: 0 of 2.

    == Branches decided by a NaN ==

    NaN > 900 was false, at step 14 (the first of 2 times)
      at a.sim:1:20 in check: x > 900
        with x = NaN
      called from a.sim:5:17: check(heat)
        with i = 0
      the value came from
        Origin 1: sqrt(-1) gave NaN, at step 2
          at a.sim:2:12: sqrt(-1)

    == NaNs that vanished ==

    max(NaN, 0) gave 0, at step 6
      at a.sim:4:8: max(heat, 0)
      the value came from origin 1

    == Infinities that decided a branch or vanished ==

    1 / inf gave 0, at step 4
      at a.sim:3:10: 1 / exp(800)
      the value came from
        Origin 2: exp(800) gave inf, at step 3
          at a.sim:3:12: exp(800)
    """
}

test "a running maximum is blamed on the overflow, and not on the -inf that it began with" {
  report =
    report_of([`let best = -inf`, `let big = exp(800)`, `best = max(best, big)`, `output best`])
  expect report == """
    The simulation finished after 6 steps. Bad outputs: 1 of 1.

    == Bad outputs, oldest origin first ==

    Origin 1: exp(800) gave inf, at step 3
      at a.sim:2:11: exp(800)
      it reached 1 output: best

    == Infinities that decided a branch or vanished ==

    max(-inf, inf) gave inf, at step 4
      at a.sim:3:8: max(best, big)
      the value came from
        Origin 2: the program wrote inf, at step 1
          at a.sim:1:13: inf
    """
}

test "every kind of branch is reported when a NaN decides it" {
  (source, line) = each(
    (`while not nan == nan { break }`, "NaN == NaN was false"),
    (`if 0 > 1 or 1 <= nan {}`, "1 <= NaN was false"),
    (`if 0 > 1 {} else if nan != inf {}`, "NaN != inf was true"),
    (`if isnan(nan) {}`, "isnan(NaN) was true"),
    (`for i in 0..nan {}`, "0 < NaN was false"),
    (`for i in nan..9 {}`, "NaN < 9 was false"),
  )

  expect report_of([source]).contains("== Branches decided by a NaN ==\n\n{line}, at step")
}

test "no section is ever cut short" {
  (statement, entry) = each(
    (`if x < 1 {}`, "NaN < 1 was false"),
    (`y = max(x, 1)`, "max(NaN, 1) gave 1"),
    (`y = 1 / inf`, "1 / inf gave 0"),
  )

  report =
    report_of(["let x = nan let y = 0", "{statement}\n".repeat(1100)], each(Detail.all, :brief(3)))
  expect report.count(entry) == 1100 and report.contains("a.sim:1101:")
}

test "elements are listed in stretches" {
  report = report_of([
    `array c[9] let x = nan`,
    `for i in 0..9 { if i != 3 and i != 5 { c[i] = x } }`,
    `for i in 0..9 { output c[8 - i] } output c[1], x`,
  ])

  expect report.ends_with("it reached 9 outputs: x, c[0] to c[2], c[4], c[6] to c[8]")
}

test "a long list of outputs is cut short unless all are asked for" {
  source = `array c[40] for i in 0..20 { c[2 * i] = nan output c[2 * i] }`
  expect report_of([source], :brief(3)).ends_with("c[22] and others (--all lists them)")
  expect report_of([source]).ends_with("c[36], c[38]")
}

test "a NaN that's used as an index is traced, and earlier branches are still reported" {
  report =
    report_of([`array c[1] let x = 0 / 0`, `fn put(i) { if i < 0 { return } c[i] = 1 }`, `put(x)`])
  expect report.starts_with("The simulation failed after 7 steps.")
  expect report.contains("NaN < 0 was false") and report.contains("Origin 1: 0 / 0 gave NaN")
  expect report.ends_with("""
    NaN isn't an index of an array with 1 element
      at a.sim:2:33 in put: c[i]
        with i = NaN
      called from a.sim:3:1: put(x)
      the value came from origin 1

    == Bad values still in memory ==

    Held in 2 places: x, i in put
      the value came from origin 1
    """)
}

test "a run that ends early lists the bad values in memory, and one that finishes doesn't" {
  source = `let x = sqrt(-1) array c[8] c[0] = x c[1] = x for i in 2..7 { c[i] = log(-i) }`
  expect report_of([source, `c[8] = 0`], :brief(3)).ends_with("""
    == Bad values still in memory ==

    Held in 3 places: x, c[0] to c[1]
      the value came from
        Origin 1: sqrt(-1) gave NaN, at step 1
          at a.sim:1:9: sqrt(-1)

    Held in 1 place: c[2]
      the value came from
        Origin 2: log(-2) gave NaN, at step 10
          at a.sim:1:70: log(-i)
            with i = 2

    Held in 1 place: c[3]
      the value came from
        Origin 3: log(-3) gave NaN, at step 15
          at a.sim:1:70: log(-i)
            with i = 3

    Held in 1 place: c[4]
      the value came from
        Origin 4: log(-4) gave NaN, at step 20
          at a.sim:1:70: log(-i)
            with i = 4

    Later births at that operation, with those callers (--all shows their operands)
      they are held in 2 places: c[5] to c[6]
    """)
  expect not report_of([source]).contains("in memory")
  expect not report_of([`array c[1] if 1 > 0 { let x = nan } c[1] = 0`]).contains("in memory")
  expect report_of([`array c[1] if 1 > 0 { let x = nan c[1] = x }`]).contains("1 place: x\n")
}

test "each way of ending early lists them" {
  source = `let x = nan output 1 array c[1e9] c[-1] = 0`
  (limits, can_print, ended) = each<(Limits, Bool, Text)>(
    (Limits { max_steps: 2 }, true, "reached its step limit"),
    (Limits {}, false, "was interrupted"),
    (Limits { max_bytes: 1 << 32 }, true, "ran out of memory"),
  )

  limited = Limits { ..limits, detail: each(Detail.all, :brief(3)), slice_steps: 2 }
  report = captured.run(source, limited, can_print: can_print).report
  expect report.starts_with("The simulation {ended}")
  expect report.contains("== Bad values still in memory ==\n\nHeld in 1 place: x\n")
}

// Returns the places that hold bad values if the run stops after each step in turn, without
// repeats.
fn places_at_each_step(source: Str) -> List<Text> {
  var lists = List<Text>()
  for max_steps in 1..1000 {
    run = captured.run(source, Limits { max_steps })
    if run.outcome.ending is :finished { break }
    held = run.report.lines().filter(line => line.starts_with("Held in"))
    lists.push(held.map(line => line.cut_text(": ").1 else "").join("; "))
  }

  lists.dedup()
  lists
}

test "wherever a run stops, it lists just the variables that are in scope" {
  (source, lists) = each<(Text, List<Text>)>(
    // A `let` that's run again is unfinished again, though its cell still has the old value.
    (`for i in 0..2 { let a = 1 + nan let b = a b = b }`, ["", "a", "a, b", "", "a", "a, b", ""]),
    (`if 0 < 1 { let a = nan a = a } else {} let b = 0`, ["", "a", ""]),
    (`while 0 < 1 { let a = nan break } let b = 0`, ["", "a", ""]),
    // A counter lasts from the end of its range to the end of its loop, even with an empty body.
    (`for i in nan..1 + 1 {} let b = 0`, ["", "i", ""]),
    (`let n = 0 for i in -inf..0 { n = n + 1 if n > 2 { break } }`, ["", "i", ""]),
    // An argument isn't a parameter until the call, and a result is part of an expression.
    (`fn f(p, q) { return p } let r = f(nan, 1)`, ["", "p in f", "", "r"]),
    (`fn f() { let a = nan return 1 } f() f()`, ["", "a in f", "", "a in f", ""]),
  )

  expect places_at_each_step(source) == lists
}

test "locals come between the top-level variables and the arrays, even if they're hidden" {
  source = `
    array c[1] let x = nan c[0] = x
    fn inner(b, a) { let x = a for a in 0..1 { a = b let x = a let unfinished = c[1] } }
    fn outer(x) { let z = x if 0 < 1 { let ended = x } inner(x, x) let later = x }
    let y = x
    for i in 0..1 { i = x let y = x outer(x) }
    `
  places = "x, y, i, y, x in outer, z in outer, b in inner, a in inner, x in inner, a in inner, x in inner, c[0]"
  expect report_of([source], quiet: each([], ["outer"])).contains("Held in 12 places: {places}\n")
}

test "a long list of places is cut short unless all are asked for" {
  count = each(12, 13, 20)
  source = `array c[40] for i in 0..` + "{count} \{ c[2 * i] = nan } c[40] = 0"
  names = List.filled_by(count, i => "c[{2 * i}]")
  rest = if count > 12 { " and others (--all lists them)" } else { "" }
  expect report_of([source], :brief(3))
    .contains("Held in {count} places: {names[..12].join(", ")}{rest}\n")
  expect report_of([source]).contains("Held in {count} places: {names.join(", ")}\n")
}

test "a branch isn't blamed on a birth that came after it" {
  report = report_of([
    `for i in 0..100 { let x = sqrt(-1)`,
    `if i == 0 and x > 0 {}`,
    `if i == 99 { output x } }`,
  ])

  expect report.contains("Origin 1: sqrt(-1) gave NaN, at step 501\n")
  expect report.ends_with("""
    NaN > 0 was false, at step 7
      at a.sim:2:17: x > 0
        with i = 0
      the value came from another birth like origin 1, at step 5
        with i = 0
    """)
}

test "the callers of values that are gone are still shown, after thousands of others" {
  var lines: List<Text> = [
    `fn up(d) { return 1 / d } fn down(d) { return log(d) } fn add(a, b) { return a + b }`,
    `fn look(a) { if a > 0 {} } let x = 0 let kept = add(up(0), down(0))`,
    `for d in 0..2 {  # The second pass overwrites each copy that the first left in a cell.`,
    `output add(up(d), down(d))`,
    `look(add(down(d), up(d))) }`,
    `fn f0() { x = sqrt(-1) }`,
  ]

  for level in 0..15 { lines.push("fn f{level + 1}() \{ f{level}() f{level}() }") }
  report = report_of([lines.join("\n"), "f15() output kept"])
  callers = report.lines().filter_map(line => line.trim().strip_prefix("called from a.sim:"))
  expect callers.map(caller => caller.cut(' ').0).join(" ")
    == "2:49: 2:53: 2:60: 4:8: 4:12: 4:19: 5:1: 5:6: 5:10: 5:19:"
}

expect report_of(["array c[{each("-1", "0.5", "inf", "4294967297")}]"])
  .contains("can't be an array's size")

fn with_lines(source: Str) -> List<Text> {
  report = report_of([source])
  report.lines().filter_map(line => line.trim().strip_prefix("with ").map(rest => "{rest}"))
}

// The values are those from just before the operation.
expect with_lines(`fn f(k, c) { k = 8 c = sqrt(c) output c } f(7, -1)`) == ["k = 8, c = -1"]
expect with_lines(`fn f(a, b) { output b } fn g(a) { f(1, sqrt(a)) } g(-2)`) == ["a = -2"]

expect with_lines(`fn f(i) { for i in 5..6 { let i = -1 output sqrt(i) } } f(-0)`)
  == ["i = -0, i = 5"]

test "a bad value that's only shown isn't an origin, an output or a swallow" {
  report = report_of([`fn f(a, b, c) { output sqrt(-1) } f(nan, inf, -inf)`])
  expect report.contains("\n    with a = NaN, b = inf, c = -inf\n")
  expect report.count("Origin") == 1 and report.count("\n== ") == 1 and report.contains("1 of 1.")
}

test "each birth keeps its values while thousands of others come and go" {
  source = `
    fn up(n) { return exp(800) } fn gap(a, b) { return a - b }
    let early = 0 let kept = 0
    for i in 0..20000 {
      let big = up(i + 0.5)
      if i == 3000 { early = big }
      let lost = gap(big, early)
      if i == 9000 { kept = lost }
    }
    output kept
    `
  expect with_lines(source)
    == ["a = inf, b = inf", "i = 9000", "n = 9000.5", "i = 9000", "n = 3000.5", "i = 3000"]
}

test "a variable is watched once its let has finished, even where it's hidden or not in scope" {
  source = `fn f(b) { output nan return b } let a = nan output a let b = f(1) b = f(2)`
  lines = report_of([source], watched: ["b", "a"]).lines().map(line => "{line}")
  expect lines.filter(line => line.contains("watching"))
    == ["  watching a = NaN", "  watching b = 1, a = NaN"]
}

test "a section that's left empty goes, and an origin is shown where it's now first cited" {
  source = [
    `fn limit(x) { return max(0, x) }`,
    `let big = exp(800)`,
    `fn gate() { return limit(nan) + 1 / big }`,
    `output gate() + 2 / big`,
  ]

  expect report_of(source, quiet: ["gate"]) == """
    The simulation finished after 17 steps. Bad outputs: 0 of 1.
    Swallows left out by --quiet: 2.

    == Infinities that decided a branch or vanished ==

    2 / inf gave 0, at step 14
      at a.sim:4:19: 2 / big
      the value came from
        Origin 1: exp(800) gave inf, at step 2
          at a.sim:2:11: exp(800)
    """
}

test "a branch that a NaN decided is reported, even from a quiet function" {
  branch = each(`if x > 0 {}`, `if isnan(x) {}`, `if inf < x {}`, `for i in 0..x {}`)
  source = [`fn inner(x) {`, branch, `} fn outer() { inner(nan) } outer()`]
  report = report_of(source, quiet: [each("inner", "outer")])
  expect report.contains("== Branches decided by a NaN ==") and report == report_of(source)
}

test "a quiet function's arguments and its result are swallowed outside it" {
  call = each(`f(max(nan, 1), 2)`, `f(1 / inf, f(1, 2))`, `f(f(1, 2), 1 / inf)`, `1 / f(inf, 2)`)
  source = [`fn f(a, b) { return a } output`, call]
  report = report_of(source, quiet: ["f"])
  expect report.contains("vanished ==") and report == report_of(source)
}

test "an array that there's no room for has no watching line" {
  limits = Limits { max_bytes: 1 << 32, detail: each(Detail.all, :brief(3)) }
  report = captured.run(`let t = 1 array c[1e9]`, limits, watched: ["t"]).report
  expect report.contains("There's no room for an array") and not report.contains("watching")
}
