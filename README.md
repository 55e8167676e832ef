# Bad Number Birthplace

`birthplace` runs a simulation, and traces each NaN and infinity back to the operation that created
it. It also reports each branch that a bad value decided, even if every output looks fine.

    stet build -o tmp/birthplace
    tmp/birthplace examples/runaway.sim

The outputs go to standard output, as in `temp[1] = NaN`. The report goes to standard error, and
begins like this:

    The simulation finished after 175,112 steps. Bad outputs: 6 of 9.

    == Bad outputs, oldest origin first ==

    Origin 1: -inf + inf gave NaN, at step 17,722
      at examples/runaway.sim:24:23 in advance: temp[i] + 900 * burned
      called from examples/runaway.sim:37:3: advance()
      its left operand began when 900 * -2.2519265950094103e+306 gave -inf, at step 17,370
        at examples/runaway.sim:24:29 in advance: 900 * burned
        called from examples/runaway.sim:37:3: advance()
      its right operand began when 4000000 * 2.2519253971761152e+306 gave inf, at step 17,699
        at examples/runaway.sim:15:45 in net_rate: arrhenius(4e6, 6e4, kelvin) * amount
        called from examples/runaway.sim:22:23 in advance: net_rate(fuel[i], temp[i])
        called from examples/runaway.sim:37:3: advance()
      it reached 6 outputs: temp[1] to temp[6]

    == Branches decided by a NaN ==

    NaN > 2000 was false, at step 18,272 (the first of 449 times)
      at examples/runaway.sim:38:14: temp[4] > 2000
      the value came from origin 1

Later sections list the NaNs that vanished, as in `max(NaN, 0)`, and the infinities that decided a
branch or vanished, as in `1 / inf`.

- `--all` shows every set of operands and every output. Otherwise each operation shows its three
  earliest sets for each list of callers, and counts the rest. Branches are never left out.
- `--max-steps N` stops after N of the machine's instructions. You also get the report after Ctrl-C,
  SIGTERM, SIGHUP, SIGQUIT, SIGXCPU or a closed pipe, and the command then ends by that signal. If
  the outputs can't be written, as on a full disk, the run stops and is reported.

| Exit code | Meaning |
|-|-|
| 0 | No output was bad, and no NaN was swallowed |
| 1 | An output was bad, or a NaN decided a branch or vanished |
| 2 | The command line or the simulation's text has a mistake, or the file can't be read |
| 3 | The run ended early, at a bad index, a bad array size or the step limit, or outputs were lost |

## Writing a simulation

    # Every value is a 64-bit float. Line breaks mean nothing.
    let n = 3
    array c[n]                        # starts as zeros, and is indexed from 0

    fn ph(acid) { return -log10(acid) }

    for i in 0..n { c[i] = 0.1 - i * 0.1 }        # i is 0, 1 and 2
    while n > 0 {
      n = n - 1
      if c[n] >= 0 and not isnan(c[n]) { output c[n], ph(c[n]) } else { output 0 }
    }

- Arithmetic: `+ - * / %`, `inf`, `nan`, and `abs floor sqrt exp log log10 sin cos tanh pow min max`.
  `min` and `max` skip a NaN, as C's `fmin` and `fmax` do.
- Conditions, for `if`, `else if` and `while`: `< <= > >= == !=`, `isnan`, `isinf`, `and`, `or` and
  `not`. `break` leaves a loop.
- Declare a name before you use it. Functions and arrays are declared at the top level. A function
  can read and change the globals above it, and can't call itself.

## How it works
The machine's words are 64 bits. An ordinary number is just its IEEE bits, and a bad one is a NaN
with the number of a birth record in 50 of its spare bits (src/word.stet). Infinities are stored that
way too, with a flag. A tight loop runs ordinary instructions (src/sprint.stet), and hands the rest
to the tracker (src/tracker.stet), which reuses the records of values that are gone.

It runs about 400 million instructions a second, or 100 to 200 million when the data is all NaN. A
run with 20 million births stays in 3 MB. With `--all`, each group of outputs takes about 800 bytes.

## What's proved
These are about a single operation, comparison or sweep.
- A value and its record number read back exactly from a word.
- An operation or a comparison gives the same answer as it would untracked, bit for bit, on the fast
  path and the tracked one. The fast path refuses just those with a bad operand or result. That the
  untracked operations are the right ones is only tested.
- A NaN result keeps the origin of a NaN operand, and an infinite result that of an infinite one. Of
  two, it keeps the earlier. Any other bad result gets a record of this operation, its operands, its
  instruction and its step.
- A comparison with a NaN is recorded, and so is an operation that makes a NaN vanish. No later
  operation, comparison or sweep removes that entry.
- A sweep doesn't change or free a record that a variable or an array's element names.

## What's only tested
- Whole runs: that the compiler and the machine take the right steps, that copies keep their origins,
  that callers are right, and that a NaN's infinities are found and survive a sweep. Invented
  simulations are compared with a plain model, which also checks each swallow's count and source.
- The grouping and the report's text, including that each recorded branch is printed.
- Mistakes in a simulation, the exit codes, signals, and long and large runs.
