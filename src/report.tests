import ./compiler

fn report_of(lines: [Str], max_groups: Int? = none) -> Text {
  program = compiler.compile(lines.join("\n"))
  write("a.sim", program, session.run(program, max_groups, _ => {})).trim_end()
}

test "a NaN is traced through its infinities, with the callers of each" {
  report = report_of([
    `fn rate(energy) { return exp(energy) }`,
    `fn net(a, b) { return rate(a)  # forward`,
    `  - b }`,
    `let x = net(800, 1 / 0)`,
    `let y = 2 * x`,
    `output x, 1, y, x`,
  ])

  expect report == """
    The simulation finished after 19 steps. Bad outputs: 3 of 4.

    == Bad outputs, oldest origin first ==

    Origin 1: inf - inf gave NaN, at step 11
      at a.sim:3:3 in net: rate(a) - b
      called from a.sim:4:9: net(800, 1 / 0)
      its left operand began when exp(800) gave inf, at step 8
        at a.sim:1:26 in rate: exp(energy)
        called from a.sim:2:23 in net: rate(a)
        called from a.sim:4:9: net(800, 1 / 0)
      its right operand began when 1 / 0 gave inf, at step 4
        at a.sim:4:20: 1 / 0
      it reached 3 outputs: x, y
    """
}

test "equal operands share a group, and groups past the limit are still counted" {
  expect report_of([`for i in 0..6 { output log(-floor(i / 2)) }`], max_groups: 2) == """
    The simulation finished after 47 steps. Bad outputs: 6 of 6.

    == Bad outputs, oldest origin first ==

    Origin 1: log(-0) gave -inf, at step 8
      at a.sim:1:24: log(-floor(i / 2))
      it reached 2 outputs: log(-floor(i / 2))

    Origin 2: log(-1) gave NaN, at step 22
      at a.sim:1:24: log(-floor(i / 2))
      it reached 2 outputs: log(-floor(i / 2))

    Later births at that operation, with those callers (--all shows their operands)
      they reached 2 outputs: log(-floor(i / 2))
    """
}

expect report_of(["output nan"]).contains("Origin 1: the program wrote nan, at step 1\n")
expect report_of(["output sin(inf)"]).contains("  its operand began when the program wrote inf,")
expect report_of(["output pow(-8, 0.5)"]).contains("Origin 1: pow(-8, 0.5) gave NaN,")

expect report_of(["output 1" + " * 1".repeat(99) + " / 0"])
  .contains(": ..." + " * 1".repeat(17) + " / 0\n")
