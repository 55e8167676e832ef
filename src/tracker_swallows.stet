// Counts the bad values that decide a branch or vanish.
part of tracker

// How a bad value can affect a run and leave no trace in the result.
pub type Effect = decided(Comparison, Bool) | vanished(Operation)

// Swallows are counted together if they're alike in all of this, so that a long run has no more
// of them than a short one. `source` is where the bad value was born.
pub data Swallow { place: Place, effect: Effect, is_nan: Bool, source: Place }

// How often a swallow happened. The other fields describe the first time.
pub data Tally {
  count: Int,
  left: u64,
  right: u64,
  step: Int,
  readings: List<Reading>,
  origin: Origin,
  origin_readings: OriginReadings,
}

// Counts a swallow if either operand is bad. It blames a NaN before an infinity, and otherwise the
// earlier.
inline fn Tracker.blame_and_count_swallow(
  edit self,
  effect: Effect,
  left: Word,
  right: Word,
  here: Here,
) {
  claim if (left.is_nan() or right.is_nan()) and not is_left_out(effect, true, here) {
    @has_nan_swallow(here.site, here.callers, effect)
  }

  claim @keeps_swallows_of(old self) and @chains.keeps_all_of(old @chains)
  claim @births == old @births and @free == old @free
  claim if @tracks(left) and @tracks(right) { @stays_true(old self, here) }
  claim @counts_once(
    old self,
    not (left.is_ordinary() and right.is_ordinary()),
    is_left_out(effect, left.is_nan() or right.is_nan(), here),
  )

  // A new entry about a NaN cites an operand that's a NaN, and the earlier of two.
  claim every swallow, tally in @swallows {
    if swallow.is_nan and not (old @swallows).has(swallow) {
      (@is_first_nan(left, right) and @origin(left) == tally.origin)
        or (@is_first_nan(right, left) and @origin(right) == tally.origin)
    }
  }

  is_nan = left.is_nan() or right.is_nan()
  (first, second) = if is_nan {
    (left.nan_record(), right.nan_record())
  } else {
    (left.record(), right.record())
  }

  @count_swallow(
    effect,
    if @earlier(first, second) == first { left } else { right },
    left,
    right,
    here,
  )
}

// Counts a swallow of `blamed`, which is one of the operands, if that's bad.
fn Tracker.count_swallow(
  edit self,
  effect: Effect,
  blamed: Word,
  left: Word,
  right: Word,
  here: Here,
) {
  claim if not blamed.is_ordinary() and not is_left_out(effect, blamed.is_nan(), here) {
    @has_swallow_of(blamed, here.site, here.callers, effect)
  }

  claim @keeps_swallows_of(old self) and @chains.keeps_all_of(old @chains)
  claim @births == old @births and @free == old @free
  claim if @tracks(blamed) { @stays_true(old self, here) }
  claim @counts_once(old self, not blamed.is_ordinary(), is_left_out(effect, blamed.is_nan(), here))

  // A new entry cites that operand.
  claim every swallow, tally in @swallows {
    if not (old @swallows).has(swallow) {
      swallow.is_nan == blamed.is_nan() and @origin(blamed) == tally.origin
    }
  }

  record = blamed.record() else return

  // A branch that a NaN decided is always reported, even from a quiet function.
  if here.quiet.is_running(here.site, here.callers)
      and not (blamed.is_nan() and effect is :decided(_, _)) {
    @left_out_count += 1
    return
  }

  place = @chains.place(here)
  swallow = Swallow { place, effect, is_nan: blamed.is_nan(), source: @births[record].place }
  if edit @swallows.get(swallow) is some(tally) {
    tally.count += 1
    return
  }

  @chains.pin(place)
  @pin_origin(record)
  tally = Tally {
    count: 1,
    left: left.value().bits(),
    right: right.value().bits(),
    step: here.step,
    readings: here.readings(),
    origin: @origin_of(record),
    origin_readings: @readings(blamed),
  }

  @swallow_bytes += footprint.swallow
    + footprint.reading * tally.readings.size
    + tally.origin_readings.bytes()
  @swallows[swallow] = tally
}
