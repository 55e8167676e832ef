# Reviews

## 2027-01-08, of 0a502be
**No bug found.** There is one slowdown, and there are five gaps for the owner to decide.

### What I tried
- About 7,500 random simulations against a model written for this review, with and without `--quiet`,
  `--all` and `--watch`. The outputs, exit codes, each place's count of swallows, the number left out,
  each bad output's operation and callers, and the origins' numbering all agreed. The 24 given cases pass.
- Empty, repeated and wrong names for `--quiet`, and `--quiet` with a step limit or a bad index.
- Odd numbers and text: `1e-400`, `1e999`, signed zeros, CRLF, Latin-1, an empty file, nesting 190 deep.
  A simulation read through a link and from a pipe.
- Slow, non-blocking and closed outputs, terminals, sockets, both streams in one stalled pipe, and a
  limit on file size. Pairs of signals. Once, SIGTSTP, SIGCONT and SIGINT sent with no pause between
  them left a run unfinished after 20 s. That didn't recur in 160 more tries, so I don't count it.
- Ten million bad elements, 100,000 lines, calls 3,000 deep, 250,000 entries and two million groups.
  Under `STET_MEMORY`, each run that I tried stayed within its limit, apart from compiling (gap 4).

### A slowdown
After an array has been filled with bad values, the rest of the run is 2 to 5 times slower at making
new ones, though that array's are long gone. This takes 109 s, at 24 million instructions a second:

    let n = 4000000
    array arrival[n]
    for i in 0..n { arrival[i] = inf }    # not reached yet
    for i in 0..n { arrival[i] = i }
    fn time_to(gap, speed) { return gap / speed }
    let total = 0
    for tick in 0..50 {
      for i in 0..n { total = total + min(1, time_to(arrival[i] + 1, 0)) }
    }
    output total

If the third line copies one `let never = inf`, it takes 28 s. README.md gives 100 to 200 million
instructions a second for bad data. The factor stayed in that range at 1 to 4 million elements, so I
don't call it a bug.

### Gaps for the owner to decide
README.md or NOTES.md allows each of these, and I saw each one.
1. **A limiter that's written with `if` can't be quieted,** so it still fails a nightly script. With
   `--quiet limiter`, this gets an entry and exits with 1, as does one that uses `isnan`:

       fn limiter(x) { if x > 0 { return x } return 0 }
       output limiter(0 / 0)

   That's the open question in NOTES.md. SPEC.md says that such a branch is always reported, but it
   also calls it a swallow, and the ticket's list of what's "reported as before" doesn't have it.
2. **A plain `ulimit -t` loses the report.** Under `ulimit -t 1`, `let t = 0 / 0 while not t >= 1 {}`
   is killed outright, with exit code 137 and no report. Only a soft limit, as from `ulimit -St 1`,
   sends the SIGXCPU that README.md describes.
3. **Starting an array at `inf` can stop a sound run.** This peaks at 75 MB and exits with 0, but under
   `STET_MEMORY=128M` it "ran out of memory", and exits with 3:

       array c[1000000]
       for i in 0..1000000 { c[i] = inf }
       for i in 0..1000000 { c[i] = i }

4. **Compiling can pass the memory limit.** A text of 3.5 MB took 174 MB under `STET_MEMORY=64M`. A
   container of that size would kill it with no message.
5. **A stopped run doesn't show a bad value that only a function holds.** With `--max-steps 100`,
   `fn f() { let x = sqrt(-1) while 1 > 0 {} } f()` reports nothing of the NaN. That matters to anyone
   who keeps their whole simulation in one function.

## 2027-01-08, of 27b2f4b
**One bug found,** and there are four more gaps for the owner to decide.

### Bug: bad values that are gone can stop a sound run for lack of memory
Run this as `STET_MEMORY=128M birthplace --quiet gate a.sim`. It's the ticket's smooth switch, on a grid:

    let n = 12000000
    array c[n]
    fn gate(x) { return 1 / (1 + exp(-1000 * x)) }
    for i in 0..n { c[i] = i + gate(-1) }
    output c[n - 1]

**The right answer** is `c[11999999] = 11999999`, with 12,000,000 swallows left out and exit code 0. The
array holds only ordinary numbers, and each infinity is gone before the next is made. NOTES.md says that
the records of bad values that are gone are reused (rule 7), and that a swallow that's left out takes no
memory. With no limit, the run gives that answer and peaks at 110 MB, within the 120 MB that it may use.

**What it did:** it printed no output, and exited with 3, having used under 15 MB.

    The simulation ran out of memory after 1,982,931 steps. Bad outputs: 0 of 0.
    Swallows left out by --quiet: 141,637.

- It also stops without `--quiet`. With `gate(1)`, which makes no infinity, even `n = 15000000` finishes.
- With `--all`, it stops at `n = 9500000`, where the array is only 57% of the limit. Yet with no limit,
  `n = 10000000` peaks at 95 MB.
- A larger limit has the same trouble. Under 1G, the grid stops at 100 million cells, or 80 million with
  `--all`. With no `STET_MEMORY`, so does a 2.5 billion cell array on a machine of 23 GB.

README.md says that a run "allows for the worst, so it may stop well short" of the limit. I don't take
that to cover this, since the run has just one bad value at a time, and its report is two lines. That's
how it differs from gap 3 above, which holds a million births at once.

### What else I tried
- 400 runs of up to 30,000 ticks with known answers, each ending at a bad index, with and without `--all`.
  The groups, "at least", "Later births", the `with` and `watching` lines, and the bad values still in
  memory were all right.
- 60,000 or more operands for each of `%` and ten functions against C's, with subnormals, huge angles and
  the edge of overflow. None differed in whether it was finite, or by more than 2 in the last place.
  40,000 long literals, at or near a tie between two floats, were all read exactly.
- Odd file names, odd and repeated options, closed streams, and `ulimit -d`, `-v` and `-s`. Nesting of 199
  and 200, a sum and an `or` of 200,000 parts, 100,000 arrays, and one array of 2 billion elements.
- `timeout` with five signals, and 3,150 runs that got two or three signals in a row. **The unfinished run
  in the last review recurs:** a SIGCONT within 0.2 ms of a SIGTSTP left the process suspended in 12 of
  600 tries. Another SIGCONT always brought the report, so I don't count it.
- The last review's slowdown was still under 5 times with 40 more parameters in each birth.

### Gaps for the owner to decide
README.md or NOTES.md allows each of these, and I saw each one.
1. **A missing `*` before a call gives a wrong number, with no warning.** This prints `r = 3` and exits
   with 0, since `rate(2)` is read as the next statement:

       fn rate(t) { return t * 10 }
       let r = 3 rate(2)
       output r

2. **`--quiet` can hide the infinity that led to a bad output.** With the `gate` above,
   `let open = gate(-1) output open / open` and `--quiet gate`, the report blames `0 / 0`, and only counts
   the swallow that made the 0. NOTES.md's "the report shows both events" holds only without `--quiet`.
3. **A finished run says nothing of a NaN that it still holds.** `array c[3] c[1] = sqrt(-1) output c[0]`
   exits with 0, so a nightly script that prints only a few cells can pass with a bad grid.
4. **A file whose lines end in a lone carriage return can pass without running.** If it starts with a
   comment, all of it is that comment. So `# reactor\routput 0 / 0\r` prints no output, and exits with 0.
