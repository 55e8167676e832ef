// The report of a run that ends early: why it did, and the bad values still in memory.
import ./captured { report_of }
import ./detail { Detail }
import ./memory_limit { MemoryLimit }
import ./session { Limits }

test "a NaN that's used as an index is traced, and earlier branches are still reported" {
  report =
    report_of([`array c[1] let x = 0 / 0`, `fn put(i) { if i < 0 { return } c[i] = 1 }`, `put(x)`])
  expect report.starts_with("The simulation failed after 7 steps.")
  expect report.contains("NaN < 0 was false") and report.contains("Origin 1: 0 / 0 gave NaN")
  expect report.ends_with("""
    NaN isn't an index of an array with 1 element
      at a.sim:2:33 in put: c[i]
        with i = NaN
      called from a.sim:3:1: put(x)
      the value came from origin 1

    == Bad values still in memory ==

    Held in 2 places: x, i in put
      the value came from origin 1
    """)
}

expect report_of(["array c[{each("-1", "0.5", "inf", "4294967297")}]"])
  .contains("can't be an array's size")

test "a run that ends early lists the bad values in memory, and one that finishes doesn't" {
  source = `let x = sqrt(-1) array c[8] c[0] = x c[1] = x for i in 2..7 { c[i] = log(-i) }`
  expect report_of([source, `c[8] = 0`], :brief(3)).ends_with("""
    == Bad values still in memory ==

    Held in 3 places: x, c[0] to c[1]
      the value came from
        Origin 1: sqrt(-1) gave NaN, at step 1
          at a.sim:1:9: sqrt(-1)

    Held in 1 place: c[2]
      the value came from
        Origin 2: log(-2) gave NaN, at step 10
          at a.sim:1:70: log(-i)
            with i = 2

    Held in 1 place: c[3]
      the value came from
        Origin 3: log(-3) gave NaN, at step 15
          at a.sim:1:70: log(-i)
            with i = 3

    Held in 1 place: c[4]
      the value came from
        Origin 4: log(-4) gave NaN, at step 20
          at a.sim:1:70: log(-i)
            with i = 4

    Later births at that operation, with those callers (--all shows their operands)
      they are held in 2 places: c[5] to c[6]
    """)
  expect not report_of([source]).contains("in memory")
  expect not report_of([`array c[1] if 1 > 0 { let x = nan } c[1] = 0`]).contains("in memory")
  expect report_of([`array c[1] if 1 > 0 { let x = nan c[1] = x }`]).contains("1 place: x\n")
}

test "each way of ending early lists them" {
  source = `let x = nan output 1 array c[1e9] c[-1] = 0`
  (limits, can_print, ended) = each<(Limits, Bool, Text)>(
    (Limits { max_steps: 2 }, true, "reached its step limit"),
    (Limits {}, false, "was interrupted"),
    (Limits { memory: MemoryLimit { max_bytes: 1 << 32 } }, true, "ran out of memory"),
  )

  limited = Limits { ..limits, detail: each(Detail.all, :brief(3)), slice_steps: 2 }
  report = captured.run(source, limited, can_print: can_print).report
  expect report.starts_with("The simulation {ended}")
  expect report.contains("== Bad values still in memory ==\n\nHeld in 1 place: x\n")
}

// Returns the places that hold bad values if the run stops after each step in turn, without
// repeats.
fn places_at_each_step(source: Str) -> List<Text> {
  var lists = List<Text>()
  for max_steps in 1..1000 {
    run = captured.run(source, Limits { max_steps })
    if run.outcome.ending is :finished { break }
    held = run.report.lines().filter(line => line.starts_with("Held in"))
    lists.push(held.map(line => line.cut_text(": ").1 else "").join("; "))
  }

  lists.dedup()
  lists
}

test "wherever a run stops, it lists just the variables that are in scope" {
  (source, lists) = each<(Text, List<Text>)>(
    // A `let` that's run again is unfinished again, though its cell still has the old value.
    (`for i in 0..2 { let a = 1 + nan let b = a b = b }`, ["", "a", "a, b", "", "a", "a, b", ""]),
    (`if 0 < 1 { let a = nan a = a } else {} let b = 0`, ["", "a", ""]),
    (`while 0 < 1 { let a = nan break } let b = 0`, ["", "a", ""]),
    // A counter lasts from the end of its range to the end of its loop, even with an empty body.
    (`for i in nan..1 + 1 {} let b = 0`, ["", "i", ""]),
    (`let n = 0 for i in -inf..0 { n = n + 1 if n > 2 { break } }`, ["", "i", ""]),
    // An argument isn't a parameter until the call, and a result is part of an expression.
    (`fn f(p, q) { return p } let r = f(nan, 1)`, ["", "p in f", "", "r"]),
    (`fn f() { let a = nan return 1 } f() f()`, ["", "a in f", "", "a in f", ""]),
  )

  expect places_at_each_step(source) == lists
}

test "locals come between the top-level variables and the arrays, even if they're hidden" {
  source = `
    array c[1] let x = nan c[0] = x
    fn inner(b, a) { let x = a for a in 0..1 { a = b let x = a let unfinished = c[1] } }
    fn outer(x) { let z = x if 0 < 1 { let ended = x } inner(x, x) let later = x }
    let y = x
    for i in 0..1 { i = x let y = x outer(x) }
    `
  places = "x, y, i, y, x in outer, z in outer, b in inner, a in inner, x in inner, a in inner, x in inner, c[0]"
  expect report_of([source], quiet: each([], ["outer"])).contains("Held in 12 places: {places}\n")
}

test "a long list of places is cut short unless all are asked for" {
  count = each(12, 13, 20)
  source = `array c[40] for i in 0..` + "{count} \{ c[2 * i] = nan } c[40] = 0"
  names = List.filled_by(count, i => "c[{2 * i}]")
  rest = if count > 12 { " and others (--all lists them)" } else { "" }
  expect report_of([source], :brief(3))
    .contains("Held in {count} places: {names[..12].join(", ")}{rest}\n")
  expect report_of([source]).contains("Held in {count} places: {names.join(", ")}\n")
}
