// The report's bad outputs and their origins. Its other parts are in report_*.tests.
import random
import ./captured { report_of }

test "a NaN is traced through its infinities, with the callers of each" {
  report = report_of([
    `fn rate(energy) { return exp(energy) }`,
    `fn net(a, b) { return rate(a)  # forward`,
    `  - b }`,
    `let x = net(800, 1 / 0)`,
    `let y = 2 * x`,
    `output x, 1, y, x`,
  ])

  expect report == """
    The simulation finished after 19 steps. Bad outputs: 3 of 4.

    == Bad outputs, oldest origin first ==

    Origin 1: inf - inf gave NaN, at step 11
      at a.sim:3:3 in net: rate(a) - b
        with a = 800, b = inf
      called from a.sim:4:9: net(800, 1 / 0)
      its left operand began when exp(800) gave inf, at step 8
        at a.sim:1:26 in rate: exp(energy)
          with energy = 800
        called from a.sim:2:23 in net: rate(a)
          with a = 800, b = inf
        called from a.sim:4:9: net(800, 1 / 0)
      its right operand began when 1 / 0 gave inf, at step 4
        at a.sim:4:20: 1 / 0
      it reached 3 outputs: x, y
    """
}

test "equal operands share a group, and groups past the limit are still counted" {
  expect report_of([`for i in 0..6 { output log(-floor(i / 2)) }`], :brief(2)) == """
    The simulation finished after 47 steps. Bad outputs: 6 of 6.

    == Bad outputs, oldest origin first ==

    Origin 1: log(-0) gave -inf, at step 8
      at a.sim:1:24: log(-floor(i / 2))
        with i = 0
      it reached 2 outputs: log(-floor(i / 2))

    Origin 2: log(-1) gave NaN, at step 22
      at a.sim:1:24: log(-floor(i / 2))
        with i = 2
      it reached 2 outputs: log(-floor(i / 2))

    Later births at that operation, with those callers (--all shows their operands)
      they reached 2 outputs: log(-floor(i / 2))
    """
}

test "a group that dropped out and came back doesn't pass for complete" {
  source = [
    `array c[5] for i in 0..5 { c[i] = sqrt(-1 - i % 4) }  # c[0] and c[4] are both sqrt(-1).`,
    `for i in 0..5 { output c[4 - i] }`,
  ]

  expect report_of(source).contains("it reached 2 outputs: c[0], c[4]\n")
  expect report_of(source, :brief(3)).contains("it reached at least 1 output: c[0]\n")
}

// Returns what each origin is said to have reached, by its operation and operands.
fn reaches(report: Str) -> Map<Text, Text> {
  var found = Map<Text, Text>(), origin = ""
  for line in report.lines() {
    if line.starts_with("Origin") { origin = line[line.find_or_end(':')..] }
    if line.strip_prefix("  it reached ") is some(outputs) { found[origin] = outputs }
  }

  found
}

test "a brief report's groups are the full one's, unless it says otherwise" (seed: u64) {
  var rng = random.new(seed), source: List<Text> = ["array c[12]"]
  for index in 0..12 { source.push("c[{index}] = {rng.below(5)}") }
  source.push(`for i in 0..12 { c[i] = sqrt(-1 - c[i]) }`)
  for _ in 0..rng.below(20) { source.push("output c[{rng.below(12)}]") }

  full = reaches(report_of([source.join("\n")]))
  limit = each(1..=3)
  for origin, outputs in reaches(report_of([source.join("\n")], :brief(limit))) {
    expect outputs == full[origin] or (outputs.starts_with("at least ") and full.size > limit)
  }
}

expect report_of(["output nan"]).contains("Origin 1: the program wrote nan, at step 1\n")
expect report_of(["output sin(inf)"]).contains("  its operand began when the program wrote inf,")
expect report_of(["let x = inf output x - x"]).count("began when") == 1
expect report_of(["output pow(-8, 0.5)"]).contains("Origin 1: pow(-8, 0.5) gave NaN,")

expect report_of(["output 1" + " * 1".repeat(99) + " / 0"])
  .contains(": ..." + " * 1".repeat(17) + " / 0\n")

test "elements are listed in stretches" {
  report = report_of([
    `array c[9] let x = nan`,
    `for i in 0..9 { if i != 3 and i != 5 { c[i] = x } }`,
    `for i in 0..9 { output c[8 - i] } output c[1], x`,
  ])

  expect report.ends_with("it reached 9 outputs: x, c[0] to c[2], c[4], c[6] to c[8]")
}

test "a long list of outputs is cut short unless all are asked for" {
  source = `array c[40] for i in 0..20 { c[2 * i] = nan output c[2 * i] }`
  expect report_of([source], :brief(3)).ends_with("c[22] and others (--all lists them)")
  expect report_of([source]).ends_with("c[36], c[38]")
}

test "the callers of values that are gone are still shown, after thousands of others" {
  var lines: List<Text> = [
    `fn up(d) { return 1 / d } fn down(d) { return log(d) } fn add(a, b) { return a + b }`,
    `fn look(a) { if a > 0 {} } let x = 0 let kept = add(up(0), down(0))`,
    `for d in 0..2 {  # The second pass overwrites each copy that the first left in a cell.`,
    `output add(up(d), down(d))`,
    `look(add(down(d), up(d))) }`,
    `fn f0() { x = sqrt(-1) }`,
  ]

  for level in 0..15 { lines.push("fn f{level + 1}() \{ f{level}() f{level}() }") }
  report = report_of([lines.join("\n"), "f15() output kept"])
  callers = report.lines().filter_map(line => line.trim().strip_prefix("called from a.sim:"))
  expect callers.map(caller => caller.cut(' ').0).join(" ")
    == "2:49: 2:53: 2:60: 4:8: 4:12: 4:19: 5:1: 5:6: 5:10: 5:19:"
}
