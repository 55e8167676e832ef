// Does the machine's work on bad values, and keeps a record of where each was born.
import ./operation { Operation }
import ./place { Address, Chains, Here, Place }
import ./word { Record, Word }

// An operation that made a bad value from operands that weren't bad in that way. So an infinity's
// operands are ordinary, and a NaN's are ordinary or infinite.
data Birth { operation: Operation, left: Word, right: Word, place: Place, step: Int }

// A birth with its operands as plain IEEE bits, so that it depends on no other record.
pub data Event { operation: Operation, left: u64, right: u64, place: Place, step: Int }

// Where a bad value came from. A cause is the birth of an operand that was infinite.
pub data Origin { birth: Event, left_cause: Event?, right_cause: Event? }

pub type Tracker { births: List<Birth> = [], chains: Chains = Chains.new() }

pub fn Tracker.new() -> Tracker { Tracker {} }

// An operand that the operation doesn't take has to be ordinary.
pub fn Tracker.calculate(
  edit self,
  operation: Operation,
  left: Word,
  right: Word,
  here: Here,
) -> Word {
  // Tracking doesn't change the answer.
  claim identical(result.value(), operation.apply(left.value(), right.value()))

  // A bad operand passes its origin on to a result of its kind, and the earlier of two wins.
  claim if is_same_kind(result, left) and not is_same_kind(result, right) {
    result.record() == left.record()
  }

  claim if is_same_kind(result, right) and not is_same_kind(result, left) {
    result.record() == right.record()
  }

  claim if is_same_kind(result, left) and is_same_kind(result, right) {
    (result.record() == left.record() or result.record() == right.record())
      and @born_at(result) == min((old self).born_at(left), (old self).born_at(right))
  }

  // Any other bad result is blamed on this operation.
  claim if not is_same_kind(result, left) and not is_same_kind(result, right) {
    if result.record() is some(record) {
      record < @births.size
        and @births[record].place.site == here.site
        and @births[record]
          == Birth { operation, left, right, place: @births[record].place, step: here.step }
    }
  }

  value = operation.apply(left.value(), right.value())
  if Word.ordinary(value) is some(ordinary) { return ordinary }

  inherited = if value.is_nan() {
    @earlier(left.nan_record(), right.nan_record())
  } else {
    @earlier(left.infinity_record(), right.infinity_record())
  }

  if inherited is some(record) { return Word.bad(value, record) }
  place = @chains.place(here)
  Word.bad(value, @add(Birth { operation, left, right, place, step: here.step }))
}

// Whether both are NaNs or both are infinities.
spec fn is_same_kind(a: Word, b: Word) -> Bool {
  not a.value().is_finite()
    and not b.value().is_finite()
    and a.value().is_nan() == b.value().is_nan()
}

spec fn Tracker.born_at(self, word: Word) -> Int {
  if word.record() is some(record) and record < @births.size { @births[record].step } else { -1 }
}

fn Tracker.earlier(self, first: Record?, second: Record?) -> Record? {
  a = first else return second
  b = second else return first
  if @births[b].step < @births[a].step { b } else { a }
}

fn Tracker.add(edit self, birth: Birth) -> Record {
  @births.push(birth)
  @births.size - 1
}

// Returns none for an ordinary word.
pub fn Tracker.origin(self, word: Word) -> Origin? {
  birth = @births[try word.record()]
  Origin {
    birth: birth.event(),
    left_cause: birth.left.record().map(record => @births[record].event()),
    right_cause: birth.right.record().map(record => @births[record].event()),
  }
}

// Returns the calls that led to a place, outermost first.
pub fn Tracker.callers(self, place: Place) -> [Address] { @chains.callers(place) }

fn Birth.event(self) -> Event {
  Event {
    operation: @operation,
    left: @left.value().bits(),
    right: @right.value().bits(),
    place: @place,
    step: @step,
  }
}
