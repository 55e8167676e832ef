# Notes

## Open questions
- **Does "the earlier origin wins" hold between a NaN and an infinity?** We take it to be about two
  of a kind. In `NaN + inf` the result keeps the NaN's origin even if the infinity is older, since
  that infinity didn't make anything invalid.
- **What does the machine run?** The spec names no input format, so it runs a small language of our
  own, which README.md describes. It can't load a simulation that was written in another language.

## Rules that must always hold
1. Tracking never changes my numbers: every ordinary result is the same, bit for bit.
2. A bad value is blamed on the operation that created it, with that operation's operands and callers.
3. Copying a bad value never changes its origin.
4. When two bad values meet, the earlier origin wins.
5. A NaN that was made from infinities leads me to where they came from.
6. A branch that a NaN decided is always reported, however the run ends.
7. A run of hours doesn't fill my memory: ordinary values need nothing extra, and the records of bad
   values that are gone are reused.
