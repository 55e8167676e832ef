// The report's `with` and `watching` lines.
import ./captured { report_of }
import ./detail { Detail }
import ./memory_limit { MemoryLimit }
import ./session { Limits }

fn with_lines(source: Str) -> List<Text> {
  report = report_of([source])
  report.lines().filter_map(line => line.trim().strip_prefix("with ").map(rest => "{rest}"))
}

// The values are those from just before the operation.
expect with_lines(`fn f(k, c) { k = 8 c = sqrt(c) output c } f(7, -1)`) == ["k = 8, c = -1"]
expect with_lines(`fn f(a, b) { output b } fn g(a) { f(1, sqrt(a)) } g(-2)`) == ["a = -2"]

expect with_lines(`fn f(i) { for i in 5..6 { let i = -1 output sqrt(i) } } f(-0)`)
  == ["i = -0, i = 5"]

test "a bad value that's only shown isn't an origin, an output or a swallow" {
  report = report_of([`fn f(a, b, c) { output sqrt(-1) } f(nan, inf, -inf)`])
  expect report.contains("\n    with a = NaN, b = inf, c = -inf\n")
  expect report.count("Origin") == 1 and report.count("\n== ") == 1 and report.contains("1 of 1.")
}

test "each birth keeps its values while thousands of others come and go" {
  source = `
    fn up(n) { return exp(800) } fn gap(a, b) { return a - b }
    let early = 0 let kept = 0
    for i in 0..20000 {
      let big = up(i + 0.5)
      if i == 3000 { early = big }
      let lost = gap(big, early)
      if i == 9000 { kept = lost }
    }
    output kept
    `
  expect with_lines(source)
    == ["a = inf, b = inf", "i = 9000", "n = 9000.5", "i = 9000", "n = 3000.5", "i = 3000"]
}

test "a variable is watched once its let has finished, even where it's hidden or not in scope" {
  source = `fn f(b) { output nan return b } let a = nan output a let b = f(1) b = f(2)`
  lines = report_of([source], watched: ["b", "a"]).lines().map(line => "{line}")
  expect lines.filter(line => line.contains("watching"))
    == ["  watching a = NaN", "  watching b = 1, a = NaN"]
}

test "an array that there's no room for has no watching line" {
  limits = Limits {
    memory: MemoryLimit { max_bytes: 1 << 32 },
    detail: each(Detail.all, :brief(3)),
  }

  report = captured.run(`let t = 1 array c[1e9]`, limits, watched: ["t"]).report
  expect report.contains("There's no room for an array") and not report.contains("watching")
}
