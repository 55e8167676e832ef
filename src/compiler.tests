import ./machine { Machine }
import ./numeral

// Returns what the simulation outputs, or its mistake.
fn values(source: Str) -> Text {
  program = compile(source) catch mistake { return mistake.message }
  var machine = Machine.new(program.code), printed = List<Text>()
  while machine.run(100_000) is :output(output) { printed.push(numeral.of(output.value.value())) }
  printed.join(" ")
}

expect values("output 1 + 2 * 3, (1 + 2) * 3, 8 - 4 - 2, 8 / 4 / 2, -7 % 4, 2 - -1")
  == "7 9 2 1 -3 3"

expect values("output abs(-2), floor(-2.5), sqrt(9), exp(0), log(1), log10(1000)") == "2 -3 3 1 0 3"
expect values("output pow(2, 10), min(1, 2), max(1, 2), -(1 + 1), 1 / -0") == "1024 1 2 -2 -inf"
expect values("output floor(sin(1) * 100), floor(cos(1) * 100), floor(tanh(1) * 100)") == "84 54 76"
expect values("output inf, -inf, nan, 1e21, 5e-324") == "inf -inf NaN 1e+21 5e-324"

// A variable is a copy, and an assignment reads the old value throughout.
expect values("let x = 2 let y = x x = x + 1 + x output x, y, 2") == "5 2 2"

expect values("let x = x") == "x hasn't been declared"
expect values("let x = 1 let x = 2") == "x is already declared"
