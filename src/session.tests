import ./compiler

const endless = `let t = 0 / 0 while not t >= 1 { output t }`

test "a run that's stopped has printed each output, and kept each branch" {
  var printed = "", chances = 0
  last_chance = each(2..9)
  outcome = run(
    compiler.compile(endless),
    Limits { slice_steps: 3 },
    lines => {
      printed.add(lines)
      true
    },
    () => {
      chances += 1
      chances < last_chance
    },
  )

  // The first two steps come before the loop, whose test and output then take turns.
  steps = 3 * (last_chance - 1)
  expect outcome.ending is :interrupted and outcome.machine.steps == steps
  expect printed == "t = NaN\n".repeat((steps - 2) / 2)
  expect outcome.machine.tracker.swallows.values().map(tally => tally.count) == [(steps - 1) / 2]
}

test "a run stops at the first batch that can't be printed" {
  var sizes = List<Int>()
  outcome = run(
    compiler.compile(endless),
    Limits {},
    lines => {
      sizes.push(lines.size)
      sizes.size < 2
    },
    () => true,
  )

  expect outcome.ending is :interrupted and sizes == [batch_bytes, batch_bytes]
}
