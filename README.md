# Bad Number Birthplace

A simulation can run for hours and end with NaN, the floating-point marker for an invalid result,
with no hint of where it went wrong. `birthplace` runs the simulation, and traces each *bad value*,
which is a NaN or an infinity, back to its *origin*, the operation that created it.

A bad value can also do harm and never be printed. It can decide a branch, as when `NaN > 2000` is
false, or vanish, as when `max(NaN, 0)` gives 0. Either of those is a *swallow*, and `birthplace`
reports swallows even if every output looks fine.

## A first run
A simulation is a text file in the command's own small language, since it can't load one that was
written in another. examples/runaway.sim burns fuel in a row of eight reactor cells, and counts the
ticks at which one of them is too hot. It ends like this:

    let alarms = 0
    for tick in 0..500 {
      advance()
      if temp[4] > 2000 { alarms = alarms + 1 }
    }

    for i in 0..cells { output temp[i] }
    output alarms

Build the command and run that simulation:

    stet build -o tmp/birthplace
    tmp/birthplace examples/runaway.sim

The simulation's outputs go to standard output:

    temp[0] = 300
    temp[1] = NaN
    temp[2] = NaN
    temp[3] = NaN
    temp[4] = NaN
    temp[5] = NaN
    temp[6] = NaN
    temp[7] = 300
    alarms = 24

The report goes to standard error, and begins like this:

    The simulation finished after 175,112 steps. Bad outputs: 6 of 9.

    == Bad outputs, oldest origin first ==

    Origin 1: -inf + inf gave NaN, at step 17,722
      at examples/runaway.sim:24:23 in advance: temp[i] + 900 * burned
        with i = 3
      called from examples/runaway.sim:37:3: advance()
        with tick = 50
      its left operand began when 900 * -2.2519265950094103e+306 gave -inf, at step 17,370
        at examples/runaway.sim:24:29 in advance: 900 * burned
          with i = 3
        called from examples/runaway.sim:37:3: advance()
          with tick = 49
      its right operand began when 4000000 * 2.2519253971761152e+306 gave inf, at step 17,699
        at examples/runaway.sim:15:45 in net_rate: arrhenius(4e6, 6e4, kelvin) * amount
          with amount = 2.2519253971761152e+306, kelvin = -inf
        called from examples/runaway.sim:22:23 in advance: net_rate(fuel[i], temp[i])
          with i = 3
        called from examples/runaway.sim:37:3: advance()
          with tick = 50
      it reached 6 outputs: temp[1] to temp[6]

    == Branches decided by a NaN ==

    NaN > 2000 was false, at step 18,272 (the first of 449 times)
      at examples/runaway.sim:38:14: temp[4] > 2000
        with tick = 51
      the value came from origin 1

This tells you that all six NaNs have one origin, in cell 3. The heat from that cell's burning
overflowed to `-inf` at tick 49, its reaction rate overflowed to `inf` at tick 50, and line 24 then
added the two infinities. So the thing to mend is the update of that cell, whose time step is too long.

It also tells you not to trust `alarms = 24`, though that looks like a sound number. From tick 51 on,
the alarm's test compared a NaN, and so it was false 449 times in a row.

## Writing a simulation
This one uses most of the language:

    # Every value is a 64-bit float. A statement can share a line, or take several.
    let n = 3
    array c[n]                        # starts as zeros, and is indexed from 0

    fn ph(acid) { return -log10(acid) }

    for i in 0..n { c[i] = 0.1 - i * 0.1 }        # i is 0, 1 and 2
    while n > 0 {
      n = n - 1
      if c[n] >= 0 and not isnan(c[n]) { output c[n], ph(c[n]) } else { output 0 }
    }

- You can calculate with `+ - * / %`, with `inf` and `nan`, and with the functions
  `abs floor sqrt exp log log10 sin cos tanh pow min max`. `min` and `max` skip a NaN, as C's `fmin`
  and `fmax` do.
- The condition of an `if`, an `else if` or a `while` can use `< <= > >= == !=`, `isnan`, `isinf`,
  `and`, `or` and `not`. `break` leaves a loop.
- Declare a name before you use it. Functions and arrays are declared at the top level. A function
  can read and change the globals above it, and can't call itself.
- A line ends with a line feed, a carriage return, or a carriage return and then a line feed. A comment
  runs from `#` to the end of its line.
- `let r = 3 rate(2)` is refused for its missing operator. That goes for any call of a function that
  always returns a number, if it directly follows the value of a `let`, an assignment, an `output` or
  a `return`, on the line where that value ends. **An operator that's missing at a line break isn't
  caught,** since a call that starts a line is a statement of its own.

## Reading the report
The report starts with the bad outputs, in groups that have the same operation, operands and callers.
Then it lists the swallows: the branches that a NaN decided, the NaNs that vanished, and the
infinities that decided a branch or vanished, as in `1 / inf`. Given `inf` and `-inf`, `min` and `max`
copy the one that they choose, with its origin, and the other is listed as vanished.

A *step* is one instruction of the invented machine that runs the simulation, and a *birth* is a step
that creates a bad value. An *entry* is the report's paragraph on swallows that are alike.

A `with` line gives the parameters of the function that a place is in, and then the counters of the
`for` loops around it, as they were just before the step that's shown. They never split a group or
a count, so the example's entry for 449 branches has the first one's.

**A run that finishes says nothing of a bad value that never reached an output or a swallow.** If a
run doesn't finish, for whatever reason, its report ends with the bad values that it held then:

    == Bad values still in memory ==

    Held in 3 places: x, c[0] to c[1]
      the value came from
        Origin 1: sqrt(-1) gave NaN, at step 1
          at a.sim:1:9: sqrt(-1)

That lists the top-level variables first, and array elements last. Between them come the parameters,
loop counters and variables that are in scope where the run ended, or at a call that led there, even
those that a later name hides. The outermost call's come first, and a function's are named as in
`conc in run`. Nothing is listed for an unfinished `let`, a half-done expression, or a block or call
that has ended.

## Options and exit codes
- `--all` shows every set of operands, and every output or place. Otherwise each operation shows its
  three earliest sets for each list of callers, and counts the rest. That never shortens the
  sections on swallows. A set that reached "at least" its outputs may have more among the rest.
- `--watch t,dt` adds a line such as `watching t = 2, dt = 0.5` to each event. It takes variables
  that are declared at the top level outside any block, and shows each once its `let` has finished.
- `--quiet gate,limiter` leaves out the swallows that happen while one of those functions is running,
  in its own body or in what it calls, but not in its call's arguments. They don't count toward the
  exit code, and `--all` doesn't bring them back. The report's second line says how many there were,
  as in `Swallows left out by --quiet: 2,276.` **A branch that a NaN decided is still reported,** even
  by `isnan`, as are bad outputs, a bad index or size, and the bad values still in memory.
- `--max-steps N` stops the run after N steps, and reports on it.

| Exit code | Meaning |
|-|-|
| 0 | No output was bad, and no NaN was swallowed, apart from any that `--quiet` left out |
| 1 | An output was bad, a NaN decided a branch, or one vanished and wasn't left out |
| 2 | The command line or the simulation's text has a mistake, or the file can't be read |
| 3 | The run ended early, at a bad index, a bad array size, the step limit or the end of memory, or the outputs or the report couldn't be written |
| 152 | The run reached a limit on CPU time, and got SIGXCPU |

## What's proved
The proofs compare the real machine with a plain one (src/plain.stet), which uses ordinary floats and
keeps each bad value's whole story beside it. The real one keeps a *record* of each birth in a table.
The proofs hold for any instructions, and for a run of any length. The numbers in parentheses are those
of the rules in NOTES.md.
- **Tracking changes no number (1).** Every variable, element and output has the plain machine's
  value, bit for bit, and each output has the right index. Unless it's stopped first, the run ends
  where the plain one does, or fails there on the same bad index or size.
- **A bad value is blamed on the operation that created it (2),** with that operation's operands,
  callers and step.
- **A copy keeps its origin (3),** whatever else the run does.
- **Of two NaNs or two infinities, the earlier origin wins (4),** except that an infinity which `min`
  or `max` chooses over its opposite keeps its own.
- **A NaN that was made from infinities leads to where they began (5),** even once they're gone.
- **Each branch that a NaN decided has an entry, with its answer and its callers (6),** even in a
  quiet function. So does each NaN that vanished while no quiet function was running.
- **Every entry is written to standard error (6),** even if the run ends early. If that write fails,
  the exit code is 3. The exit code is 0 only if the run finished with no entry for a NaN.
- **Records are reused (7).** Each cleanup, or *sweep*, frees just the records that no value in memory
  needs, along with the variables' values that were kept for them. A new record is added only when
  none is free.
- **A run doesn't stop for memory while it has a record that no value needs (13),** unless measuring
  the process shows that it uses more than was counted. *Compacting* the table, which drops those
  records, changes no number, origin or kept value.
- **The values kept for `with` and `watching` lines are right (9).** Each is what its variable held
  just before the event's step.
- **`--watch` and `--quiet` change no number, step or origin (10),** though they can change when a
  run reaches the memory limit.
- **The swallows add up (11).** After every step, the entries' counts and the number left out total
  the swallows so far.
- **Only quiet swallows are left out (11).** The number left out is exactly the swallows in a quiet
  function or in what it called, apart from branches that a NaN decided.

**These rules are proved of what the machine records, and most of what's printed is only tested.** In
particular, no proof says that a bad output gets into the report, that the origin printed for a value
is the one that was recorded, or that a bad output makes the exit code 1.

The proofs start once the simulation is compiled and the options are applied to it. They say nothing
of a run that panics, is killed or is refused memory by the system, or of the exit code after a signal
or a closed pipe. They trust src/operation.stet for the result of each operation and comparison, and
`Locator.entry` for an entry's wording.

## What's only tested
Many of the tests invent simulations, with every kind of statement, condition and operation, and
compare the command with an independent model (src/against_model.tests).
- The model checks that the compiler turns a simulation into the right instructions, and that
  `--watch` and `--quiet` find the variables and functions that they name, and leave the instructions
  alone.
- It checks the printed outputs, and the report's list of bad outputs, its grouping, its origins and
  its wording. For swallows, it also checks which entry each is counted in, the entries of infinities,
  and the printing of the number left out, with and without quiet functions. (It's proved that a NaN's
  entry starts with the right origin, and that `min` and `max` record the infinity that they pass over,
  unless it's left out.) The printed steps only have examples, and columns and excerpts are compared
  with generated sources.
- It checks that the `with` and `watching` lines name the right variables, and put the kept values
  beside them (9), and that watching changes no group or count (10). A parameter or counter that's
  hidden only has examples.
- It checks that each bad value still in memory at a bad index is counted once, under its origin (8).
  Stops at other steps, and hidden names, only have examples. The origins themselves are proved.
- test/arithmetic.py compares each operation with C's.
- test/limit*.py check real peaks against `STET_MEMORY`, to show that the run and its report stay
  within the memory limit (13). What each thing counts for comes from measuring. Tests also check that
  the limit's nine tenths is counted rightly, that compacting gives back all that the gone values took,
  including their callers, and that those values don't slow the rest of the run.
- test/memory.py checks that sweeps come often enough, and drop unused lists of callers (7). Runs with
  up to 20 million births take under 12 MB more than an idle one, as do runs whose births have 2,000
  values each or that leave out 2 million different swallows. An element takes 8 bytes.
- Tests check that a signal, a closed or unread pipe, a full disk or the memory limit stops the run,
  that nothing else interrupts it, and that the report gets out.
- Others check that line endings change nothing (12), and cover mistakes in a simulation, the other
  exit codes, long and large runs, and the report's speed.

A few things are checked as the command runs: that a program starts with only ordinary values, and
that each cell, array, record and instruction that's looked up exists. Only a bug could break those,
and the command would then panic, with no report.

## How it works
The machine's words are 64 bits. An ordinary number is just its IEEE bits, and a bad one is a NaN
with the number of a birth record in 50 of its spare bits (src/word.stet). Infinities are stored that
way too, with a flag. A tight loop runs ordinary instructions (src/sprint.stet), and hands the rest
to the tracker (src/tracker.stet), which reuses the records of values that are gone. If most of them
stay unused, or the run needs their room, it compacts its tables and gives the memory back.

It runs about 400 million instructions a second, or 100 to 200 million when the data is all NaN. A
run with 20 million births stays in 3 MB. With `--all`, each group of outputs takes about 700 bytes.
Whatever the report will show is kept too, so memory grows with the number of different lists of
callers that swallow a bad value, or whose bad values reach an output. A bad element that's output
takes about a byte if its neighbors are too, and up to 70 if they aren't. The report is sent as
it's written, so its length costs nothing.

## Limits

### Signals and CPU time
You get the report after Ctrl-C, a closed pipe, or any signal that asks the command to stop, such as
SIGTERM or a scheduler's SIGUSR2. The command then ends by that signal. The run also stops and is
reported if the outputs can't be written, as on a full disk.

**Only a soft limit on CPU time gets a report.** `ulimit -St` sets one, which sends SIGXCPU. A plain
`ulimit -t` kills the run.

### Memory
A run stops while it and its report still fit in the memory limit, which is the machine's, a
container's or `STET_MEMORY`. It may use 15/16 of that limit. **It may stop once its arrays, live bad
values and report count for over nine tenths of what it may use,** which is 108 MB under
`STET_MEMORY=128M`. Below that, bad values that are gone never stop it.

A bad value is *live* while the machine holds either it or a NaN that it made, and is *gone* once
those are overwritten. The machine holds its arrays, the last result of each operation in the text,
and the last value of each variable, even one whose block has ended.

- Each thing counts for the most that it could take (src/footprint.stet). An element counts for 8
  bytes, and a live birth for 144, or 352 with `--all`. Each value that's kept for a `with` or
  `watching` line counts for 24 more.
- **A run that keeps making bad values near the limit can be many times slower,** since it has to drop
  the gone ones often.
- The command itself takes about 3 MB, and a long text takes more. If that's over the other tenth, a
  run can stop sooner.
- **Under `ulimit -v`, a run gets only about a third of the limit.**
- Compiling isn't held to the limit, and no text is refused for its size. It takes up to about 100
  times that size, so a text of 1 MB can pass a limit of 64 MB.
