# Notes

## Open questions
- **Is a bad value gone once nothing can read it, or once it's overwritten?** For rule 15, we take it
  to be when it's overwritten. Each operation in the text keeps its last result, and each variable its
  last value, so up to one bad value for each still counts as live. That doesn't grow as a run goes
  on, but it can matter if thousands of lines each make one, with hundreds of values to show.

## Rules that must always hold
1. Tracking never changes my numbers: every ordinary result is the same, bit for bit.
2. A bad value is blamed on the operation that created it, with that operation's operands and callers.
3. Copying a bad value never changes its origin.
4. When two NaNs or two infinities meet, the earlier origin wins. But an infinity that `min` or `max`
   chooses over its opposite keeps its own origin.
5. A NaN that was made from infinities leads me to where they came from.
6. A branch that a NaN decided is always reported, even under `--quiet`, or if the run fails or I stop
   it. That's done within the memory limit, however long the report is, and however many values an
   event has.
7. A run of hours doesn't fill my memory: ordinary values need nothing extra, the records of bad
   values that are gone are reused, and the variables' values that were kept for them don't pile up.
8. When a run ends early, each bad value in an array or a variable in scope is counted exactly once,
   under the operation that created it.
9. Each value shown with an event is the one that its variable held at that event's step, just before
   the operation, whatever has been copied or overwritten since.
10. Watching a variable changes no output, origin, group or count of a run that fits in memory.
11. `--quiet` changes no output or step, nor the operation that any value is blamed on.
12. Each swallow is counted exactly once, either in an entry or as left out.
13. A swallow that happens while no function named by `--quiet` is running is never left out.
14. A simulation gets the same outputs and report, whichever line endings it has.
15. Bad values that are gone never stop a run while its arrays, live bad values and report count for
    no more than nine tenths of what it may use. The run and its report still stay within the limit.
16. `--quiet` never leaves out a branch that a NaN decided, even by `isnan`.

## Other rules
- The input is the program's own language. It can't load a simulation that was written in another.
- A simulation's text isn't refused for its size. Compiling takes up to about 100 times that size,
  and isn't held to the memory limit, so a text of 1 MB can pass a limit of 64 MB.
- In `NaN + inf`, the NaN's origin stays even if the infinity is older, since that infinity didn't
  make anything invalid.
- The infinity that `min` or `max` passes over for its opposite is listed among those that vanished,
  and that entry cites its origin.
- A deliberate `inf`, `nan`, `isnan` or `isinf` is tracked and reported like any other, and so is a
  `for` loop's own test of its counter.
- The trail ends where an infinity becomes an ordinary number. If the 0 from `1 / inf` later makes a
  NaN, the report shows both events and doesn't link them.
- The groups of one operation and list of callers stay together, where the oldest of them belongs.
- Infinite operands with different causes put their NaNs in different groups.
- A group shows the step of its earliest birth that reached an output. A swallow or a fault that met
  another birth with the same operation, operands and callers says so, and gives that one's step.
- Without `--all`, a set of operands can drop out of the three earliest, and come back when an older
  birth of it is output. The outputs that it had before then stay among the "Later births". So a
  group that began after any had dropped out is said to have reached "at least" its outputs.
- The bad values still in memory are all known at once, so their counts are exact, and never say
  "at least". Two variables or arrays are both named even if their shortened names are the same.
- A `for` loop's counter isn't a top-level variable. One whose `let` hasn't been reached holds nothing.
- A run that fails has ended in the step that failed, and one that's stopped has ended just before its
  next step. A `for` loop's counter is still in memory between passes and during the loop's own test.
- Swallows are counted together if they have the same place, callers and answer, and their values
  were born at one place with the same callers. The operands and the origin shown are the first's.
- A `for` loop's range and its own test aren't in its body, so they don't show its counter.
- A parameter or counter that a later name hides is still listed, so a `with` line can repeat a name.
  A watched name always means the top-level variable, even where another hides it, or in a function
  that's written above its `let`.
- `--watch` may be given more than once, and its lists are joined. A space is part of a name, so
  `"t, dt"` is a mistake. Only the first mistake is named, and one in the simulation comes first.
- "There's no room for an array" has no `watching` line.
- `--quiet` reads its lists as `--watch` does, and only its first mistake is named. A function that's
  never called may be named.
- A swallow that's left out takes no memory. So a run whose entries would have filled the memory limit
  can get further with `--quiet`.
- A bad value in a `with` or `watching` line cites no origin, and isn't an output or a swallow.
- A comparison of two bad values blames a NaN before an infinity, and otherwise the earlier.
- Operands and arguments are evaluated from left to right. A `for` reads its limit once.
- An index has to be a whole number, and an array has at most 2^32 elements. Blocks and expressions
  each nest less than 200 deep.
- A `return` with no value has to end its block. Otherwise what follows is read as its value.
- A function "always returns a number" if it could be used as a value: its `if`s and `return`s leave
  no way to its end, and it has no bare `return`. Built-in ones such as `sqrt` count too.
- `min` and `max` of two zeros give the left one, with its sign.
- After a signal, a reader of the outputs gets a few seconds to take the last of them. Then they're
  dropped, and a line after the report says so.
- A sure report is worth stopping a run that might have gone on. So a run stops near the memory limit,
  even if there's swap or its arrays are mostly untouched. A signal such as SIGUSR1 stops it even if
  the shell was ignoring that signal, though an ignored SIGINT, SIGTERM, SIGHUP, SIGQUIT or SIGXCPU
  doesn't.
- A run may use 15/16 of the memory limit, which is the machine's, a container's or `STET_MEMORY`.
  That counts its arrays as filled, the values that it keeps for `with` and `watching` lines, and what
  its report would take if it ended there. When it could need more, it drops the bad values that are
  gone. It then stops and reports if it's still over nine tenths, or if what it needs still won't fit.
  So a run that's just under that line gets slower, since it has to drop them often.
- There's no report if the process is killed outright or gets a second Ctrl-C. After Ctrl-C, SIGTERM,
  SIGHUP, SIGQUIT or SIGXCPU, its reader has ten minutes to take it.
