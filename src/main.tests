// These tests run the real main on a simulated machine.
import random
import server/scenarios { CommandResult, run_command }
import ./captured
import ./invented

fn with_simulation(source: Str, scene: fn()) {
  scenarios.run(main, autostart: false, files: [("a.sim", source)], scene)
}

test "a clean run prints its outputs" with scenarios {
  with_simulation("let x = 0.1 output x + 0.2, -0", () => {
    expect run_command("a.sim") == CommandResult {
      stdout: "x + 0.2 = 0.30000000000000004\n-0 = -0\n",
      stderr: "The simulation finished after 5 steps. Bad outputs: 0 of 2.\n",
    }
  })
}

test "a run with no bad output or swallow exits with 0, even if it holds a NaN" with scenarios {
  (source, stdout) = each(
    (
      `output min(0, -0), max(-0, 0), -7 % 4, 0.1 + 0.2`,
      "min(0, -0) = 0\nmax(-0, 0) = -0\n-7 % 4 = -3\n0.1 + 0.2 = 0.30000000000000004\n",
    ),
    (
      `let n = 2 fn grow() { n = n * 10 return 1 } for i in 0..n { output n + grow() + n }`,
      "n + grow() + n = 23\nn + grow() + n = 221\n",
    ),
    (`array c[3] c[1] = sqrt(-1) output c[0]`, "c[0] = 0\n"),
  )

  with_simulation(source, () => {
    run = run_command("a.sim")
    expect run.exit_code == 0 and run.stdout == stdout
    expect run.stderr.starts_with("The simulation finished") and run.stderr.lines().size == 1
  })
}

test "a NaN that meets an older infinity keeps its own origin" with scenarios {
  with_simulation(`let big = exp(800) let bad = sqrt(-7) output big + bad`, () => {
    run = run_command("a.sim")
    expect run.exit_code == 1 and run.stdout == "big + bad = NaN\n"
    expect run.stderr.contains("Origin 1: sqrt(-7)") and not run.stderr.contains("exp(800)")
  })
}

test "bad outputs exit with 1, and --all shows every group" with scenarios {
  with_simulation(`for i in 1..6 { output i / 0 }`, () => {
    (brief, full) = (run_command("a.sim"), run_command("--all a.sim"))
    expect brief.exit_code == 1 and brief.stdout == "i / 0 = inf\n".repeat(5)
    expect brief.stderr.count("Origin") == 3 and full.stderr.count("Origin") == 5
  })
}

test "with ordinary outputs, a swallowed NaN exits with 1, and an infinity with 0" with scenarios {
  (source, exit_code, heading) = each(
    (`if nan > 0 { output 1 }`, 1, "== Branches decided by a NaN =="),
    (`output max(nan, 0)`, 1, "== NaNs that vanished =="),
    (`output exp(-inf)`, 0, "== Infinities that decided a branch or vanished =="),
  )

  with_simulation(source, () => {
    run = run_command("a.sim")
    expect run.exit_code == exit_code and run.stderr.contains(heading)
  })
}

test "min and max copy an infinity that they choose over its opposite" with scenarios {
  best = "let best = -inf\nlet big = exp(800)\nbest = max(best, big)\n"
  (source, stdout, part) = each<(Text, Text, Text)>(
    (best + "output best", "best = inf\n", "Origin 1: exp(800)"),
    (best + "let gap = big - best output gap", "gap = NaN\n", "both operands began when exp(800)"),
    (
      "let high = exp(800) let low = log(0) let m = min(low, high) output m",
      "m = -inf\n",
      "vanished",
    ),
    (
      "let a = exp(800) let b = exp(900) let m = max(b, a) output m",
      "m = inf\n",
      "Origin 1: exp(800)",
    ),
  )

  with_simulation(source, () => {
    run = run_command("a.sim")
    expect run.exit_code == 1 and run.stdout == stdout and run.stderr.contains(part)
  })
}

test "a fault exits with 3, after the outputs so far" with scenarios {
  with_simulation(`array c[2] c[1] = 5 for i in 0..3 { output c[i] }`, () => {
    run = run_command("a.sim")
    expect run.exit_code == 3 and run.stdout == "c[0] = 0\nc[1] = 5\n"
    expect run.stderr.contains("\n2 isn't an index of an array with 2 elements\n")
  })
}

test "an array's size has to be a whole number" with scenarios {
  with_simulation(`let cells = 5 / 2 output cells array c[cells] output 1`, () => {
    run = run_command("a.sim")
    expect run.exit_code == 3 and run.stdout == "cells = 2.5\n"
    expect run.stderr.contains("\n2.5 can't be an array's size")
  })
}

test "a loop that a NaN keeps going is reported at the step limit" with scenarios {
  with_simulation(`let t = 0 / 0 while not t >= 1 {}`, () => {
    run = run_command("a.sim --max-steps 70000")
    expect run.exit_code == 3
    expect run.stderr.starts_with("The simulation reached its step limit after 70,000 steps.")
    expect run.stderr.contains("NaN >= 1 was false, at step 3 (the first of 69,998 times)")
    expect run_command("a.sim --max-steps 0").exit_code == 2
  })
}

test "a run that ends early reports the bad values still in memory" with scenarios {
  endless = "\nlet t = 0\nwhile t >= 0 \{ t = t + 1 }\noutput t\n"
  two = `array c[4] for i in 0..4 { c[i] = sqrt(1 - i) }` + endless
  five = `array c[5] for i in 0..5 { c[i] = sqrt(-1 - i) }` + endless
  (source, options, stdout, part) = each<(Text, Text, Text, Text)>(
    (two, "--max-steps 1000", "", "sqrt(-2)"),
    (`array c[3] let rate = log(-5) output c[0] c[3] = 1`, "", "c[0] = 0\n", "log(-5)"),
    (five, "--max-steps 1000", "", "operands)\n  they are held in 2 places: c[3] to c[4]\n"),
    (five, "--all --max-steps 1000", "", "sqrt(-5)"),
  )

  with_simulation(source, () => {
    run = run_command("{options} a.sim")
    expect run.exit_code == 3 and run.stdout == stdout and run.stderr.contains(part)
  })
}

test "it reports those that a function or a block holds too" with scenarios {
  (source, options, part) = each(
    (
      `fn run() { let conc = 1 for tick in 0..1000000 { conc = conc + sqrt(40 - tick) } } run()`,
      "--max-steps 10000",
      "Held in 1 place: conc in run\n  the value came from\n    Origin 1: sqrt(-1) gave NaN",
    ),
    (
      `array c[2] fn put(slot) { c[slot] = 1 } fn run() { let residue = log(-5) put(2) } run()`,
      "--quiet run",
      "Held in 1 place: residue in run\n",
    ),
    (
      `for pass in 0..3 { let flux = exp(800) while pass < 1 {} }`,
      "--max-steps 1000",
      "Held in 1 place: flux\n",
    ),
  )

  with_simulation(source, () => {
    run = run_command("{options} a.sim")
    expect run.exit_code == 3 and run.stdout == "" and run.stderr.contains(part)
  })
}

test "the report gives the parameters and counters of each kind of event" with scenarios {
  (source, exit_code, stdout, part) = each(
    (
      `
        fn rate(amount, kelvin) { return kelvin * sqrt(amount) } let total = 0
        for i in 0..4 { total = total + rate(2 - i, 300.25 + 10 * i) } output total
        `,
      1,
      "total = NaN\n",
      "sqrt(amount)\n    with amount = -1, kelvin = 330.25\n",
    ),
    (
      `let x = 1 for tick in 7000..7010 { x = x * 1e100 } let gap = x - x output gap`,
      1,
      "gap = NaN\n",
      "x * 1e100\n      with tick = 7003\n",
    ),
    (
      `
        let level = 0 let alarms = 0 for tick in 5000..5010 {
        if level > 9 { alarms = alarms + 1 } level = level * sqrt(5003 - tick) } output alarms
        `,
      1,
      "alarms = 0\n",
      "level > 9\n    with tick = 5005\n",
    ),
    (
      `array c[4] fn put(slot, kelvin) { c[slot] = kelvin } for i in 0..9 { put(i, 273.5 + i) }`,
      3,
      "",
      "c[slot]\n    with slot = 4, kelvin = 277.5\n",
    ),
    (
      `
        let first = 0 let r = 0
        for tick in 60000..90000 { r = sqrt(60006 - tick) first = first + r } output first
        `,
      1,
      "first = NaN\n",
      "\n    with tick = 60007\n",
    ),
    (
      `
        let x = 0 for tick in 8000..8005 { x = sqrt(-1) if tick == 8000 { output x } }
        if x > 0 { output 1 }
        `,
      1,
      "x = NaN\n",
      "another birth like origin 1, at step 23\n    with tick = 8004\n",
    ),
  )

  with_simulation(source, () => {
    run = run_command("a.sim")
    expect run.exit_code == exit_code and run.stdout == stdout and run.stderr.contains(part)
  })
}

test "--watch adds top-level variables to an event" with scenarios {
  source = `
    let t = 0
    fn rate(k, c) { return k * sqrt(c) }
    for tick in 0..4 {
      t = t + 0.5
      output rate(7, 2 - tick)
    }
    `
  with_simulation(source, () => {
    expect run_command("--watch t a.sim").stderr.trim_end().ends_with("""
      Origin 1: sqrt(-1) gave NaN, at step 44
        at a.sim:2:28 in rate: sqrt(c)
          with k = 7, c = -1
        called from a.sim:5:10: rate(7, 2 - tick)
          with tick = 3
        watching t = 2
        it reached 1 output: rate(7, 2 - tick)
      """)
  })
}

test "watched variables are given in the order asked, each once" with scenarios {
  source = `let t = 0 let dt = 0.125 let c = 1 while t < 100 { c = c + sqrt(40 - t) t = t + dt }`
  (options, line) = each(
    ("--watch t,dt", "t = 40.125, dt = 0.125"),
    ("--watch dt,t,dt", "dt = 0.125, t = 40.125"),
    ("--watch dt --watch t,dt", "dt = 0.125, t = 40.125"),
  )

  with_simulation("{source} output c", () => {
    run = run_command("{options} a.sim")
    expect run.exit_code == 1 and run.stdout == "c = NaN\n"
    expect run.stderr.contains("\n  watching {line}\n")
  })
}

test "a watched name means the top-level variable, even where a parameter hides it" with scenarios {
  with_simulation(`let t = 61.25 * 2 fn root(t) { return sqrt(t) } output root(-4)`, () => {
    run = run_command("--watch t a.sim")
    expect run.exit_code == 1 and run.stdout == "root(-4) = NaN\n"
    expect run.stderr.contains(" with t = -4\n") and run.stderr.contains(" watching t = 122.5\n")
  })
}

test "any other name is a mistake to watch, and nothing runs" with scenarios {
  source = `let t = 0 array conc[2] output t fn f(p) { let q = p } for i in 0..1 { let inner = i }`
  name = each("conc", "f", "p", "q", "i", "inner", "missing", "")
  with_simulation(source, () => {
    for names in ["{name}", "t,{name}", "{name},t"] {
      expect run_command("--watch={names} a.sim") == CommandResult {
        exit_code: 2,
        stderr: "birthplace: --watch: \"{name}\" isn't a variable at the top level\n",
      }
    }
  })
}

const gate = `fn gate(x) { return 1 / (1 + exp(-1000 * x)) } `
const limiter = `fn limiter(up, down) { return min(1, max(0, up / down)) } `
const flux = limiter + `fn flux(a) { return a + limiter(0, 0) } `

test "--quiet counts each swallow that it leaves out, and the run exits with 0" with scenarios {
  reactor = gate + limiter + `
    let total = 0 for i in 0..617 { total = total + gate(-1) + limiter(0, 0) + 1 } output total
    `
  search = `
    array c[3]
    fn least() { let best = inf for i in 0..3 { if c[i] < best { best = c[i] } } return best }
    for i in 0..3 { c[i] = 5 - i }
    let total = 0 for tick in 0..4321 { total = total + least() } output total
    `
  (source, options, stdout, count) = each<(Text, Text, Text, Text)>(
    (reactor, "--quiet gate,limiter", "total = 617\n", "1,234"),
    (reactor, "--quiet limiter --quiet gate,gate", "total = 617\n", "1,234"),
    (search, "--quiet least", "total = 12963\n", "4,321"),
    (flux + "output flux(2)", "--all --quiet flux --quiet flux", "flux(2) = 2\n", "1"),
    (`fn top() { let best = max(-inf, inf) } top()`, "--quiet top", "", "1"),
  )

  with_simulation(source, () => {
    run = run_command("{options} a.sim")
    expect run.exit_code == 0 and run.stdout == stdout
    expect run.stderr.cut('\n').1 == "Swallows left out by --quiet: {count}.\n"
  })
}

test "whatever --quiet doesn't leave out still counts toward the exit code" with scenarios {
  (source, name, stdout, part) = each<(Text, Text, Text, Text)>(
    (
      flux + "output flux(2) output limiter(0, 0)",
      "flux",
      "flux(2) = 2\nlimiter(0, 0) = 0\n",
      "--quiet: 1.\n\n== NaNs that vanished ==",
    ),
    (
      limiter + "let share = limiter(max(sqrt(-1), 1), 2) output share",
      "limiter",
      "share = 0.5\n",
      "0 of 1.\n\n== NaNs that vanished ==",
    ),
    (`fn root(x) { return sqrt(x) } output root(-4)`, "root", "root(-4) = NaN\n", "sqrt(-4)"),
    (`fn alarm(x) { if x > 9 { output x } } alarm(nan)`, "alarm", "", "NaN > 9 was false"),
    (`fn guard(x) { if isnan(x) {} } guard(nan)`, "guard", "", "isnan(NaN) was true"),
    (
      `fn guard(x) { if isnan(x) { return 0 } return x } output guard(0 / 0)`,
      "guard",
      "guard(0 / 0) = 0\n",
      "isnan(NaN) was true",
    ),
    (`fn unused() {} let x = max(nan, 0)`, "unused", "", "max(NaN, 0) gave 0"),
  )

  with_simulation(source, () => {
    run = run_command("--quiet {name} a.sim")
    expect run.exit_code == 1 and run.stdout == stdout and run.stderr.contains(part)
  })
}

test "a run that ends early says how many swallows were left out" with scenarios {
  source = limiter + `
    array c[1500] fn put(i) { let share = limiter(0, 0) c[i] = share } for i in 0..2000 { put(i) }
    `
  (options, part) = each(
    ("", "--quiet: 1,501.\n\n== Why it failed ==\n\n1500 isn't an index"),
    ("--max-steps 1407", "--quiet: 100.\n"),  // Seven steps come first, and each pass takes 14.
  )

  with_simulation(source, () => {
    run = run_command("--quiet put {options} a.sim")
    expect run.exit_code == 3 and run.stdout == "" and run.stderr.contains(part)
  })
}

test "any other name is a mistake to quiet, and nothing runs" with scenarios {
  name = each("kelvin", "c", "x", "max", "isnan", "missing", "")
  with_simulation("let kelvin = 300 array c[1] {gate} output gate(kelvin)", () => {
    for names in ["{name}", "gate,{name}", "{name},gate,other"] {
      expect run_command("--quiet={names} a.sim") == CommandResult {
        exit_code: 2,
        stderr: "birthplace: --quiet: \"{name}\" isn't a function that the simulation declares\n",
      }
    }
  })
}

test "a mistake in --watch comes before one in --quiet" with scenarios {
  with_simulation("output 1", () => {
    expect run_command("--quiet f --watch t a.sim") == CommandResult {
      exit_code: 2,
      stderr: "birthplace: --watch: \"t\" isn't a variable at the top level\n",
    }
  })
}

test "a file from a Windows editor runs" with scenarios {
  with_simulation("\u{FEFF}output 1 +\r\n  2\r\n", () => {
    expect run_command("a.sim").stdout == "1 + 2 = 3\n"
  })
}

test "a lone carriage return ends a line, and a comment" with scenarios {
  (source, stdout, place) = each(
    ("# reactor\routput 0 / 0\r", "0 / 0 = NaN\n", "a.sim:2:10"),
    ("let x = 1\r\n# note\r\rlet y = 0 # zero\routput x / y\n", "x / y = inf\n", "a.sim:5:10"),
  )

  with_simulation(source, () => {
    run = run_command("a.sim")
    expect run.exit_code == 1 and run.stdout == stdout and run.stderr.contains("at {place}: ")
  })
}

const line_endings: List<Text> = ["\n", "\r", "\r\n"]
const asides: List<Text> = [" ", " # größe", " #"]

test "line endings change no output, report or mistake" (seed: u64) with scenarios {
  var rng = random.new(seed), lines = List<Text>()
  last_lines: List<Text> = ["output 1", "output missing", "output é", "output"]
  source = "{invented.simulation(seed).source}\n\n{last_lines[rng.below(last_lines.size)]}"
  for line in source.lines() { lines.push(line + asides[rng.below(asides.size)]) }

  mixed = lines.map(line => line + line_endings[rng.below(line_endings.size)]).join("")
  with_simulation(lines.join("\n") + "\n", () => {
    expected = run_command("a.sim")
    for text in line_endings.map(ending => lines.join(ending) + ending) + [mixed] {
      scenarios.write_file("a.sim", text)
      expect run_command("a.sim") == expected
    }
  })
}

test "a mistake is shown with its position, and nothing runs" with scenarios {
  with_simulation("output 1\noutput  y", () => {
    expect run_command("a.sim")
      == CommandResult { exit_code: 2, stderr: "a.sim:2:9: y hasn't been declared\n" }
    expect run_command("x")
      == CommandResult { exit_code: 2, stderr: "birthplace: \"x\": no such file or folder\n" }
    expect run_command("--help").stdout.contains("usage")
  })
}

test "a function that calls itself is refused, and nothing runs" with scenarios {
  with_simulation("output 1\nfn f(x) \{ return f(x - 1) }\n", () => {
    expect run_command("a.sim")
      == CommandResult { exit_code: 2, stderr: "a.sim:2:18: a function can't call itself\n" }
  })
}

test "a missing operator before a call is refused, and nothing runs" with scenarios {
  (source, place) = each(
    ("output 1\nlet r = 3 rate(2)\noutput r\n", "3:11"),
    ("fn flux(k) \{\n  return 2 *\n    k rate(k)\n}\noutput flux(3)\n", "4:7"),
  )

  with_simulation("fn rate(t) \{ return t * 10 }\n{source}", () => {
    expect run_command("a.sim") == CommandResult {
      exit_code: 2,
      stderr: "a.sim:{place}: the result of rate isn't used. Is there a missing operator before it?\n",
    }
  })
}

test "any other call is a statement" with scenarios {
  lines = [
    `let total = 0`,
    `fn bump(by) { total = total + by return total }`,
    `fn show(x) { output x }`,
    `let k = 2 show(k)`,
    `k = 3`,
    `bump(k) bump(10)`,
    `if k > 0 { k = 4 } bump(100)`,
    `output total`,
  ]

  with_simulation(lines.join(each("\n", "\r", "\r\n")), () => {
    run = run_command("a.sim")
    expect run.exit_code == 0 and run.stdout == "x = 2\ntotal = 113\n"
  })
}

const runaway: [u8] = embed "../examples/runaway.sim"

test "the example's NaNs are traced, and its silenced alarm is noticed" with scenarios {
  with_simulation(runaway.utf8_lossy(), () => {
    run = run_command("a.sim")
    expect run.exit_code == 1 and run.stdout.contains("temp[0] = 300\ntemp[1] = NaN\n")
    expect run.stderr.contains("Origin 1: -inf + inf gave NaN")
    expect run.stderr.contains("it reached 6 outputs: temp[1] to temp[6]\n")
    expect run.stderr.contains("NaN > 2000 was false")
  })
}

test "a damaged simulation is refused, or runs and is reported" (position: u16, new_byte: u8?) {
  var bytes = copy runaway
  index = Int(position) % bytes.size
  if new_byte is some(byte) { bytes[index] = byte } else { bytes.truncate(index) }
  source = bytes.utf8_lossy()
  run = captured.run(source, Limits { max_steps: 20_000 }) catch tokens.Mistake(mistake) {
    expect mistake.at <= source.size
    return
  }

  expect run.report.starts_with("The simulation ")
}
