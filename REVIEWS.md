# Reviews

## 2027-01-08, of 0a502be
**No bug found.** There is one slowdown, and there are five gaps for the owner to decide.

### What I tried
- About 7,500 random simulations against a model written for this review, with and without `--quiet`,
  `--all` and `--watch`. The outputs, exit codes, each place's count of swallows, the number left out,
  each bad output's operation and callers, and the origins' numbering all agreed. The 24 given cases pass.
- Empty, repeated and wrong names for `--quiet`, and `--quiet` with a step limit or a bad index.
- Odd numbers and text: `1e-400`, `1e999`, signed zeros, CRLF, Latin-1, an empty file, nesting 190 deep.
  A simulation read through a link and from a pipe.
- Slow, non-blocking and closed outputs, terminals, sockets, both streams in one stalled pipe, and a
  limit on file size. Pairs of signals. Once, SIGTSTP, SIGCONT and SIGINT sent with no pause between
  them left a run unfinished after 20 s. That didn't recur in 160 more tries, so I don't count it.
- Ten million bad elements, 100,000 lines, calls 3,000 deep, 250,000 entries and two million groups.
  Under `STET_MEMORY`, each run that I tried stayed within its limit, apart from compiling (gap 4).

### A slowdown
After an array has been filled with bad values, the rest of the run is 2 to 5 times slower at making
new ones, though that array's are long gone. This takes 109 s, at 24 million instructions a second:

    let n = 4000000
    array arrival[n]
    for i in 0..n { arrival[i] = inf }    # not reached yet
    for i in 0..n { arrival[i] = i }
    fn time_to(gap, speed) { return gap / speed }
    let total = 0
    for tick in 0..50 {
      for i in 0..n { total = total + min(1, time_to(arrival[i] + 1, 0)) }
    }
    output total

If the third line copies one `let never = inf`, it takes 28 s. README.md gives 100 to 200 million
instructions a second for bad data. The factor stayed in that range at 1 to 4 million elements, so I
don't call it a bug.

### Gaps for the owner to decide
README.md or NOTES.md allows each of these, and I saw each one.
1. **A limiter that's written with `if` can't be quieted,** so it still fails a nightly script. With
   `--quiet limiter`, this gets an entry and exits with 1, as does one that uses `isnan`:

       fn limiter(x) { if x > 0 { return x } return 0 }
       output limiter(0 / 0)

   That's the open question in NOTES.md. SPEC.md says that such a branch is always reported, but it
   also calls it a swallow, and the ticket's list of what's "reported as before" doesn't have it.
2. **A plain `ulimit -t` loses the report.** Under `ulimit -t 1`, `let t = 0 / 0 while not t >= 1 {}`
   is killed outright, with exit code 137 and no report. Only a soft limit, as from `ulimit -St 1`,
   sends the SIGXCPU that README.md describes.
3. **Starting an array at `inf` can stop a sound run.** This peaks at 75 MB and exits with 0, but under
   `STET_MEMORY=128M` it "ran out of memory", and exits with 3:

       array c[1000000]
       for i in 0..1000000 { c[i] = inf }
       for i in 0..1000000 { c[i] = i }

4. **Compiling can pass the memory limit.** A text of 3.5 MB took 174 MB under `STET_MEMORY=64M`. A
   container of that size would kill it with no message.
5. **A stopped run doesn't show a bad value that only a function holds.** With `--max-steps 100`,
   `fn f() { let x = sqrt(-1) while 1 > 0 {} } f()` reports nothing of the NaN. That matters to anyone
   who keeps their whole simulation in one function.
