import random
import runtime
import ./captured
import ./compiler

const endless = `let t = 0 / 0 while not t >= 1 { output t }`

test "a run that's stopped has printed each output, and kept each branch" {
  var printed = "", chances = 0
  last_chance = each(2..9)
  outcome = run(
    compiler.compile(endless),
    Limits { slice_steps: 3 },
    lines => {
      printed.add(lines)
      true
    },
    () => {
      chances += 1
      chances < last_chance
    },
  )

  // The first two steps come before the loop, whose test and output then take turns.
  steps = 3 * (last_chance - 1)
  expect outcome.ending is :interrupted and outcome.machine.steps == steps
  expect printed == "t = NaN\n".repeat((steps - 2) / 2)
  expect outcome.machine.tracker.swallows.values().map(tally => tally.count) == [(steps - 1) / 2]
}

test "a run stops at the first batch that can't be printed" {
  var sizes = List<Int>()
  outcome = run(
    compiler.compile(endless),
    Limits {},
    lines => {
      sizes.push(lines.size)
      sizes.size < 2
    },
    () => true,
  )

  expect outcome.ending is :interrupted and sizes == [batch.full_bytes, batch.full_bytes]
}

// How a run makes its values: with how many parameters, and whether each has its own callers.
data Style { parameter_count: u8, has_own_callers: Bool }

// Declares `fill`, which puts `value` in each of the 2^depth elements of c, and then overwrites
// them.
fn Style.filler(self, depth: Int, value: Str) -> Text {
  parameters = List.filled_by(@parameter_count, number => "p{number}")
  var source = "array c[{1 << depth}] let n = 0"
  source.add(" fn put({parameters.join(", ")}) \{ c[n] = {value} n = n + 1 }")
  source.add(" fn f0() \{ put({parameters.map(_ => "1").join(", ")}) }")
  for level in 0..depth {
    call = "f{level}()"
    twice = if @has_own_callers { "{call} {call}" } else { "for i in 0..2 \{ {call} }" }
    source.add(" fn f{level + 1}() \{ {twice} }")
  }

  "{source} fn fill() \{ n = 0 f{depth}() for i in 0..n \{ c[i] = i } } "
}

// Returns how much work the last million of a run's first five million steps take.
fn late_work(source: Str) -> Int {
  var marks = List<Int>()
  limits = Limits { max_steps: 6_000_000, slice_steps: 1_000_000 }
  _ = run(
    compiler.compile(source),
    limits,
    _ => true,
    () => {
      marks.push(runtime.read(:test_steps) else panic("a test counts its work"))
      true
    },
  )
  marks[5] - marks[4]
}

test "whatever bad values a run once held, its later ones take no more work" {
  style = Style { parameter_count: each(0, 4), has_own_callers: each(false, true) }
  endless_births = `fill() let x = 0 while 0 < 1 { x = min(1, 1 / 0) }`
  clean = late_work(style.filler(16, "0") + endless_births)
  expect late_work(style.filler(16, "sqrt(-1 - n)") + endless_births) < clean + clean / 10
}

test "below nine tenths of its memory, bad values that are gone never stop a run" (seed: u64) {
  var rng = random.new(seed), max_bytes = 1 << 20
  style = Style { parameter_count: u8(rng.below(9)), has_own_callers: rng.below(2) == 0 }
  (depth, detail) = (rng.below(9), if rng.below(2) == 0 { Detail.all } else { :brief(3) })

  // Each value that `fill` makes counts for under 2,500 bytes, so those are below the line too.
  // What comes after them takes the room that they had, as an array or as entries of the report.
  entries = rng.below(2) * 1000
  size = (max_bytes * 9 / 10 - 10_000 - footprint.swallow * entries) / 8 - (1 << depth)
  source = style.filler(depth, "exp(800 + n) * 0") + """
    for pass in 0..{1 + rng.below(3)} \{ fill() }
    let kept = sqrt(-1) array d[{size}]
    {`if kept > 0 {}`.repeat(entries)}
    for i in 0..{rng.below(5000)} \{ n = 0 f0() d[i] = i }
    output kept, d[5]
    """
  limited = captured.run(source, Limits { detail, memory: MemoryLimit { max_bytes } })
  expect limited.outcome.ending is :finished
  expect limited.printed == captured.run(source, Limits { detail }).printed
}
