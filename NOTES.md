# Notes

## Rules that must always hold
1. Tracking never changes my numbers: every ordinary result is the same, bit for bit.
2. A bad value is blamed on the operation that created it, with that operation's operands and callers.
3. Copying a bad value never changes its origin.
4. When two NaNs or two infinities meet, the earlier origin wins. But an infinity that `min` or `max`
   chooses over its opposite keeps its own origin.
5. A NaN that was made from infinities leads me to where they came from.
6. A branch that a NaN decided is always reported. That holds for `isnan` too, under `--quiet`, and if
   the run fails or I stop it.
7. A run of hours doesn't fill my memory: ordinary values need nothing extra, the records of bad
   values that are gone are reused, and the variables' values that were kept for them don't pile up.
   A bad value is gone once it's overwritten.
8. When a run ends early, each bad value in an array or a variable in scope is counted exactly once,
   under the operation that created it.
9. Each value shown with an event is the one that its variable held at that event's step, just before
   the operation, whatever has been copied or overwritten since.
10. In a run that fits in memory, `--watch` and `--quiet` change no output or step, nor the operation
    that any value is blamed on. `--watch` changes no group or count either.
11. Each swallow is counted exactly once, either in an entry or as left out. It's never left out unless
    a function named by `--quiet` is running.
12. A simulation gets the same outputs and report, whichever line endings it has.
13. A run and its report stay within the memory limit, however long the report is, and however many
    values an event has. Bad values that are gone never stop a run while its arrays, live bad values
    and report count for no more than nine tenths of what it may use.

## Other rules

### The language
- Operands and arguments are evaluated from left to right. A `for` reads its limit once.
- An index has to be a whole number, and an array has at most 2^32 elements. Blocks and expressions
  each nest less than 200 deep.
- A `return` with no value has to end its block. Otherwise what follows is read as its value.
- A function "always returns a number" if it could be used as a value: its `if`s and `return`s leave
  no way to its end, and it has no bare `return`. Built-in ones such as `sqrt` count too.
- `min` and `max` of two zeros give the left one, with its sign.

### Blame
- Where a NaN meets an infinity, as in `NaN + inf` or `NaN < inf`, the NaN is blamed even if the
  infinity is older. A comparison of two NaNs or two infinities blames the earlier.
- The entry for an infinity that `min` or `max` passes over cites that infinity's origin.
- A deliberate `inf`, `nan`, `isnan` or `isinf` is tracked and reported like any other, and so is a
  `for` loop's own test of its counter.
- The trail ends where an infinity becomes an ordinary number. If the 0 from `1 / inf` later makes a
  NaN, the report doesn't link the two. The `1 / inf` has an entry of its own, unless `--quiet` left it
  out, and then it's only counted.

### Groups and counts
- The groups of one operation and list of callers stay together, where the oldest of them belongs.
- Infinite operands with different causes put their NaNs in different groups.
- A group shows the step of its earliest birth that reached an output. A swallow or a fault that met
  another birth with the same operation, operands and callers says so, and gives that one's step.
- Without `--all`, a set of operands can drop out of the three earliest, and come back when an older
  birth of it is output. The outputs that it had before then stay among the "Later births". So a
  group that began after any had dropped out is said to have reached "at least" its outputs.
- Swallows are counted together if they have the same place, callers and answer, and their values
  were born at one place with the same callers. The operands and the origin shown are the first's.

### The bad values still in memory
- They're all known at once, so their counts are exact, and never say "at least". Two variables or
  arrays are both named even if their shortened names are the same.
- A run that fails has ended in the step that failed, and one that's stopped has ended just before its
  next step. A `for` loop's counter is still in memory between passes and during the loop's own test.
  A variable whose `let` hasn't been reached holds nothing.

### The `with` and `watching` lines
- A `for` loop's range and its own test aren't in its body, so they don't show its counter.
- A parameter or counter that a later name hides is still listed, so a `with` line can repeat a name.
  A watched name always means the top-level variable, even where another hides it, or in a function
  that's written above its `let`.
- A bad value in one of those lines cites no origin, and isn't an output or a swallow.

### The command line
- `--watch` and `--quiet` may each be given more than once, and their lists are joined. A space is part
  of a name, so `"t, dt"` is a mistake. Only the first mistake is named. One in the simulation comes
  first, and then one in `--watch`.
- A `for` loop's counter can't be watched. A function that's never called may be quieted.

### Stopping
- When a run could need more than it may use, it drops the bad values that are gone. If it needed the
  room for a new array, it then stops if that still won't fit, and otherwise if it's still over nine
  tenths. Swap doesn't help. Its report counts for what it would take if the run ended there, so a
  swallow that's left out counts for nothing.
- A signal such as SIGUSR1 stops a run even if the shell was ignoring that signal, though an ignored
  SIGINT, SIGTERM, SIGHUP, SIGQUIT or SIGXCPU doesn't.
- After a signal, a reader of the outputs gets a few seconds to take the last of them. Then they're
  dropped, and a line after the report says so.
- There's no report if the process is killed outright or gets a second Ctrl-C. After Ctrl-C, SIGTERM,
  SIGHUP, SIGQUIT or SIGXCPU, its reader has ten minutes to take it.
