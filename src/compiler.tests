import random
import ./machine { Machine }
import ./numeral

// Returns what the simulation outputs, or its mistake.
fn values(source: Str) -> Text {
  program = compile(source) catch mistake { return mistake.message }
  var machine = Machine.new(program.code, program.shown), printed = List<Text>()
  while machine.run(100_000) is :output(output) { printed.push(numeral.of(output.value.value())) }
  printed.join(" ")
}

expect values("output 1 + 2 * 3, (1 + 2) * 3, 8 - 4 - 2, 8 / 4 / 2, -7 % 4, 2 - -1")
  == "7 9 2 1 -3 3"

expect values("output abs(-2), floor(-2.5), sqrt(9), exp(0), log(1), log10(1000)") == "2 -3 3 1 0 3"
expect values("output pow(2, 10), min(1, 2), max(1, 2), -(1 + 1), 1 / -0") == "1024 1 2 -2 -inf"
expect values("output floor(sin(1) * 100), floor(cos(1) * 100), floor(tanh(1) * 100)") == "84 54 76"
expect values("output inf, -inf, nan, 1e21, 5e-324") == "inf -inf NaN 1e+21 5e-324"

// A variable is a copy, and an assignment reads the old value throughout.
expect values("let x = 2 let y = x x = x + 1 + x output x, y, 2") == "5 2 2"

expect values("let x = x") == "x hasn't been declared"
expect values("let x = 1 let x = 2") == "x is already declared"

expect values(
  `for i in 0..4 { if i < 1 { output 10 } else if i <= 2 { output 20 } else { output 30 } }`
) == "10 20 20 30"

expect values(`let n = 3 for i in 1..n { n = 9 output i } for i in 2..2 { output i }`) == "1 2"
expect values(`let x = 1 while x != 8 { x = x * 2 } output x`) == "8"
expect values(`for i in 0..2 { while 0 == 0 { output i break } output 9 }`) == "0 9 1 9"
expect values(`let x = 1 if x >= 1 { let x = x + 1 output x } output x`) == "2 1"

expect values(`if isnan(nan) and isinf(-inf) and not isnan(inf) and not isinf(nan) { output 1 }`)
  == "1"

// With a NaN, `not a < b` and `a >= b` differ.
expect values(`if not nan < 1 { output 1 } if nan >= 1 { output 2 }`) == "1"

test "and, or and not follow their truth tables, in an if and in a while" {
  (a, b, c) = (each(false, true), each(false, true), each(false, true))
  (condition, holds) = each(
    ("a > 0 or b > 0 and c > 0", a or (b and c)),
    ("(a > 0 or b > 0) and not c > 0", (a or b) and not c),
    ("not (a > 0 and b > 0 and c > 0)", not (a and b and c)),
  )

  start = "let a = {Int(a)} let b = {Int(b)} let c = {Int(c)}"
  expect values("{start} {each("if", "while")} {condition} \{ output 1 }").starts_with("1") == holds
}

expect values("break") == "break belongs in a loop"
expect values(`for i in 0..1 {} output i`) == "i hasn't been declared"
expect values(`if 1 {}`) == "expected a condition, such as `x > 0`, but this is a number"
expect values("output 1 + (2 < 3)") == "expected a number, but this is a condition"

const minus = `fn minus(a, b) { return a - b } `
const bump = `let g = 1 fn bump() { g = g * 10 return 0 } `

expect values(minus + "output minus(9, minus(5, 1)), minus(minus(5, 1), 9)") == "5 -5"
expect values(minus + "output minus(5, 1) * minus(3, 1), minus(minus(9, 1), minus(3, 1))") == "8 6"
expect values(`fn f(x) { x = x + 1 return x } let x = 1 output f(x), x`) == "2 1"
expect values(`fn f(x) { if x > 0 { return } output x } f(1) f(-1)`) == "-1"
expect values(`fn f(x) { if x > 0 { return 1 } else { return 2 } } output f(1), f(0)`) == "1 2"
expect values(`fn f() { for i in 3..9 { return i } return 0 } output f()`) == "3"

// Operands are read from left to right, even if a later one changes an earlier.
expect values(bump + "output g + bump() + g, max(g, bump())") == "11 10"
expect values(bump + minus + "output minus(g, bump())") == "1"
expect values(bump + `if g < bump() + 2 { output g }`) == "10"

expect values(`fn f() { f() }`) == "a function can't call itself"
expect values(`fn f() { g() } fn g() {}`) == "g hasn't been declared"
expect values(`fn f(x) { if x > 0 { return 1 } } output f(1)`) == "f doesn't always return a number"

expect values(`fn f(x) { if x > 0 { return } return 1 } output f(1)`)
  == "f doesn't always return a number"

test "a bare return counts wherever it is" {
  part = each(`while x > 0 { return }`, `for i in 0..x { return }`, `if x > 0 {} else { return }`)
  expect values("fn f(x) \{ {part} return 1 } output f(1)") == "f doesn't always return a number"
}

expect values(`if 0 < 1 { fn f() {} }`) == "a function belongs at the top level"
expect values(`fn f(a, a) {}`) == "a is already declared"
expect values(`fn exp(x) {}`) == "exp is built in"
expect values("sqrt(4)") == "the result of sqrt isn't used"
expect values("return 1") == "return belongs in a function"
expect values(minus + "minus(1)") == "minus takes 2 arguments, not 1"
expect values(minus + "output minus") == "minus isn't a variable"
expect values("let x = 1 x()") == "x isn't a function"

expect values("array a[1 + 2] array b[3] a[2] = 1 b[a[2]] = 7 output a[1], b[1], 1 + b[a[2]]")
  == "0 7 8"

expect values(bump + "array a[11] a[g] = bump() + 5 output a[1], a[10]") == "5 0"
expect values(bump + "array a[1] output g + a[bump()]") == "1"
expect values(`fn f() { array a[1] }`) == "an array belongs at the top level"
expect values("let x = 1 output x[0]") == "x isn't an array"

const helpers = `
  let x = 1 array c[2] fn rate(t) { return t } fn sign(t) { if t < 0 { return -1 } else { return 1 } }
  fn show(t) { output t } fn some(t) { for i in 0..t { return } return 1 }
  `

const calls: List<Text> = ["rate(2)", "sign(x)", "rate\n(\n2)", "sqrt(4)"]
const other_operands: List<Text> = ["3", "x", "inf", "c[1]", "(x\n)"]
const leads: List<Text> = ["let y =", "x =", "c[0] =", "output", "output 1,", "return"]

test "whichever operator is left out of a line, the simulation is refused" (seed: u64) {
  var rng = random.new(seed), choices = calls + other_operands
  terms = List.filled_by(2 + rng.below(4), _ => choices[rng.below(choices.size)])
  lead = each(leads)
  (opening, closing) = if lead == "return" { (`fn f() {`, "}") } else { ("", "") }
  for gap in 1..terms.size {
    start = "{helpers} {opening} {lead} {terms[..gap].join(" *\n")} "
    rest = "{terms[gap..].join(" + ")} {closing}"
    _ = compile("{start}* {rest}")
    _ = compile(start + rest) catch mistake {
      if calls.has(terms[gap]) {
        expect mistake.at == start.size and mistake.message.contains("missing operator")
      }

      continue
    }

    panic("it was accepted: {start}{rest}")
  }
}

test "a call that can't be the rest of a value is a statement" {
  statements = each(
    "x = 3\nrate(2)",
    "x = 3 # why\n rate(2)",
    "x = 3 show(2) rate(2)",
    "x = 3 some(2)",
    "array d[3] rate(2)",
    `if x > 0 { x = 3 } rate(2)`,
    `x = 3 if x > 0 { rate(2) }`,
    `while x > 0 { break rate(2) }`,
  )

  _ = compile("{helpers} {statements}")
}

test "a name that's hidden isn't a function, but only for as long as it's hidden" {
  (opening, closing) = each(
    (`fn f(rate) {`, "}"),
    (`for rate in 0..1 {`, "}"),
    (`if x > 0 { let rate = 1 if x > 0 {`, "} }"),
  )

  expect values("{helpers} {opening} x = 3 rate(2) {closing}") == "rate isn't a function"
  expect values("{helpers} {opening} {closing} x = 3 rate(2)").contains("missing operator")
}

// A missing operator is found as the text is read, so it comes before a name that's undeclared.
expect values("{helpers} output missing x = 3 rate(2)").contains("missing operator")
expect values("{helpers} let rate = 3 rate(2)") == "rate is already declared"

// Returns the variables that are shown at each square root and each branch.
fn with_lines(source: Str) -> List<Text> {
  program = compile(source)
  var lines = List<Text>()
  for site, instruction in program.code.instructions {
    if instruction is :calculate(:sqrt, _, _, _) | :branch(_, _, _, _, _) {
      lines.push(program.with_line_names(Address(site)).join(" "))
    }
  }

  lines
}

expect with_lines(`fn f(b, a) { let x = 1 return sqrt(x) } output f(sqrt(1), 2)`) == ["b a", ""]
expect with_lines(`fn f(a) { while a > 0 { let a = 1 a = sqrt(a) } }`) == ["a", "a"]

// A loop's range and its own test aren't in its body, and a hidden name is still listed.
expect with_lines(`for i in sqrt(0)..sqrt(4) { i = sqrt(i) } output sqrt(1)`)
  == ["", "", "i", "", ""]

expect with_lines(`fn f(i) { for j in 0..1 { for i in 0..1 { i = sqrt(i) } } }`)
  == ["i j i", "i j", "i"]
