// Does the machine's work on bad values. This file calculates with them, and records where each was
// born.
part tracker_compact, tracker_origins, tracker_swallows, tracker_sweep, tracker_terms

import ./detail
import ./footprint
import ./logbook { Logbook }
import ./operation { Comparison, Operation }
import ./place { Address, Chains, Here, Place }
import ./plain { History }
import ./shown { Reading }
import ./word { Record, Word }

// An operation that made a bad value from operands that weren't bad in that way. So an infinity's
// operands are ordinary, and a NaN's are ordinary or infinite.
data Birth { operation: Operation, left: Word, right: Word, place: Place, step: Int }

pub type Tracker {
  births: List<Birth> = [],
  free: List<Record> = [],   // These are reused, so a record's number says nothing about its age.
  bytes_until_sweep: Int,    // of new births and their readings
  wasteful_sweeps: Int = 0,  // in a row, that left far more records free than would be reused
  chains: Chains = Chains.new(),
  logbook: Logbook = Logbook.new(),
  pub readonly swallows: Map<Swallow, Tally> = Map(),
  pub readonly left_out_count: Int = 0,  // of the swallows that are in no entry
  birth_bytes: u16,
  swallow_bytes: Size = 0,  // the footprint of the swallows and their readings
}
  // No record is offered for reuse twice.
  claim every record in @free { record < @births.size }
  claim every j in 0..@free.size {
    every i in 0..j { @free[i] != @free[j] }
  }
  // The callers of every birth and swallow can still be looked up.
  claim every birth in @births { @chains.knows(birth.place) }
  claim every swallow, tally in @swallows {
    @chains.has_pinned(swallow.place) and @has_pinned(tally.origin)
  }

pub fn Tracker.new(birth_bytes: u16 = footprint.birth(detail.usual)) -> Tracker {
  Tracker { birth_bytes, bytes_until_sweep: min_births_between_sweeps * Int(birth_bytes) }
}

// An operand that the operation doesn't take has to be ordinary.
pub fn Tracker.calculate(
  edit self,
  operation: Operation,
  left: Word,
  right: Word,
  here: Here,
) -> Word {
  proved require @tracks(left) and @tracks(right)

  // It gives the plain machine's number and story.
  claim identical(
    @meaning(result),
    plain.calculate(
      operation,
      (old self).meaning(left),
      (old self).meaning(right),
      here.site,
      here.callers,
      here.step,
    ),
  )

  // Tracking doesn't change the answer.
  claim identical(result.value(), operation.apply(left.value(), right.value()))

  // A bad operand passes its origin on to a result of its kind, and the earlier of two wins.
  claim if is_same_kind(result, left) and not is_same_kind(result, right) {
    result.record() == left.record()
  }

  claim if is_same_kind(result, right) and not is_same_kind(result, left) {
    result.record() == right.record()
  }

  spec is_choice = operation is :min | :max and left.value() != right.value() and not left.is_nan()
  claim if is_same_kind(result, left) and is_same_kind(result, right) and not is_choice {
    (result.record() == left.record() or result.record() == right.record())
      and @born_at(result) == min((old self).born_at(left), (old self).born_at(right))
  }

  // But min and max copy the infinity that they choose over its opposite, which is then recorded.
  claim if is_same_kind(left, right) and is_choice {
    is_left = (operation is :max) == (left.value() > 0.0)
    (chosen, other) = if is_left { (left, right) } else { (right, left) }
    result == chosen
      and (here.runs_quietly()
        or @has_swallow_of(other, here.site, here.callers, :vanished(operation)))
  }

  // Any other bad result is blamed on this operation.
  claim if not is_same_kind(result, left) and not is_same_kind(result, right) {
    if result.record() is some(record) {
      record < @births.size
        and @chains.is_at(@births[record].place, here.site, here.callers)
        and @births[record]
          == Birth { operation, left, right, place: @births[record].place, step: here.step }
    }
  }

  // That's a record which nothing was using, and every other value keeps its origin.
  claim if not is_same_kind(result, left) and not is_same_kind(result, right) {
    if result.record() is some(record) { not (old self).is_in_use(record) }
  }

  claim @tracks(result) and @keeps_records_of(old self)

  // The table of records grows only when none is free.
  claim @births.size <= old @births.size + if (old @free).is_empty() { 1 } else { 0 }

  // A NaN can't disappear unnoticed, as it otherwise would in min(NaN, 1) or pow(NaN, 0).
  claim if (left.is_nan() or right.is_nan()) and not result.is_nan() and not here.runs_quietly() {
    @has_nan_swallow(here.site, here.callers, :vanished(operation))
  }

  claim @counts_once(
    old self,
    plain.vanishes(operation, left.value(), right.value()),
    here.runs_quietly(),
  )
  claim @keeps_swallows_of(old self)
  claim @stays_true(old self, here)

  value = operation.apply(left.value(), right.value())
  if value.is_finite() or (not value.is_nan() and (left.is_nan() or right.is_nan())) {
    @blame_and_count_swallow(:vanished(operation), left, right, here)
  }

  if Word.ordinary(value) is some(ordinary) { return ordinary }

  // The result is bad, so operands that are opposites are both infinite.
  if operation is :min | :max and left.value() == -right.value() {
    (chosen, other) = if left.value() == value { (left, right) } else { (right, left) }
    @count_swallow(:vanished(operation), other, left, right, here)
    return chosen
  }

  inherited = if value.is_nan() {
    @earlier(left.nan_record(), right.nan_record())
  } else {
    @earlier(left.infinity_record(), right.infinity_record())
  }

  if inherited is some(record) { return Word.bad(value, record) }
  place = @chains.place(here)
  Word.bad(value, @add(Birth { operation, left, right, place, step: here.step }, here))
}

pub fn Tracker.compare(
  edit self,
  comparison: Comparison,
  left: Word,
  right: Word,
  here: Here,
) -> Bool {
  claim result == comparison.holds(left.value(), right.value())

  // A branch that a NaN decides is always recorded, even in a quiet function.
  claim if left.value().is_nan() or right.value().is_nan() {
    @has_nan_swallow(here.site, here.callers, :decided(comparison, result))
  }

  claim @counts_once(
    old self,
    not (left.is_ordinary() and right.is_ordinary()),
    here.runs_quietly() and not left.is_nan() and not right.is_nan(),
  )
  claim @keeps_swallows_of(old self) and @keeps_records_of(old self)
  claim if (old self).tracks(left) and (old self).tracks(right) { @stays_true(old self, here) }

  holds = comparison.holds(left.value(), right.value())
  @blame_and_count_swallow(:decided(comparison, holds), left, right, here)
  holds
}

fn Tracker.earlier(self, first: Record?, second: Record?) -> Record? {
  a = first else return second
  b = second else return first
  if @births[b].step < @births[a].step { b } else { a }
}

fn Tracker.add(edit self, birth: Birth, here: Here) -> Record {
  proved require @chains.knows(birth.place)
  claim not (old self).is_in_use(result) and @is_in_use(result) and @births[result] == birth
  claim @keeps_records_of(old self)
  claim if birth.step == here.step { @stays_true(old self, here) }

  record = @free.pop() else @births.size
  if record == @births.size { @births.push(birth) } else { @births[record] = birth }
  @logbook.put(record, here)
  @bytes_until_sweep -= Int(@birth_bytes) + footprint.reading * @logbook.of(record).size
  record
}

// Every record's number is below this.
pub fn Tracker.record_count(self) -> Size { @births.size }

pub fn Tracker.bytes(self) -> Int {
  @births.size * @birth_bytes
    + footprint.reading * @logbook.peak_size
    + @chains.bytes()
    + @swallow_bytes
}
