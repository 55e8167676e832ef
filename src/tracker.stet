// Does the machine's work on bad values. It records where each was born, and where one was
// swallowed.
part tracker_terms

import ./footprint
import ./logbook { Logbook }
import ./operation { Comparison, Operation }
import ./place { Address, Chains, Here, Place }
import ./plain { History }
import ./shown { Reading }
import ./word { Record, Word }
import ./detail

const min_births_between_sweeps = 4096
const words_swept_per_birth = 64
const max_wasteful_sweeps = 8  // They cost about as much as growing the tables again would.

// An operation that made a bad value from operands that weren't bad in that way. So an infinity's
// operands are ordinary, and a NaN's are ordinary or infinite.
data Birth { operation: Operation, left: Word, right: Word, place: Place, step: Int }

// A birth with its operands as plain IEEE bits, so that it depends on no other record.
pub data Event { operation: Operation, left: u64, right: u64, place: Place, step: Int }

// Where a bad value came from. A cause is the birth of an operand that was infinite.
pub data Origin { birth: Event, left_cause: Event?, right_cause: Event? }

// The readings of an origin's events. They're apart from it, so that they can't split a group.
pub data OriginReadings {
  birth: List<Reading> = [],
  left_cause: List<Reading> = [],
  right_cause: List<Reading> = [],
}

pub fn OriginReadings.bytes(self) -> Int {
  footprint.reading * (@birth.size + @left_cause.size + @right_cause.size)
}

// How a bad value can affect a run and leave no trace in the result.
pub type Effect = decided(Comparison, Bool) | vanished(Operation)

// Swallows are counted together if they're alike in all of this, so that a long run has no more
// of them than a short one. `source` is where the bad value was born.
pub data Swallow { place: Place, effect: Effect, is_nan: Bool, source: Place }

// How often a swallow happened. The other fields describe the first time.
pub data Tally {
  count: Int,
  left: u64,
  right: u64,
  step: Int,
  readings: List<Reading>,
  origin: Origin,
  origin_readings: OriginReadings,
}

pub type Tracker {
  births: List<Birth> = [],
  free: List<Record> = [],   // These are reused, so a record's number says nothing about its age.
  bytes_until_sweep: Int,    // of new births and their readings
  wasteful_sweeps: Int = 0,  // in a row, that left far more records free than would be reused
  chains: Chains = Chains.new(),
  logbook: Logbook = Logbook.new(),
  pub readonly swallows: Map<Swallow, Tally> = Map(),
  pub readonly left_out_count: Int = 0,  // of the swallows that are in no entry
  birth_bytes: u16,
  swallow_bytes: Size = 0,  // the footprint of the swallows and their readings
}
  // No record is offered for reuse twice.
  claim every record in @free { record < @births.size }
  claim every j in 0..@free.size {
    every i in 0..j { @free[i] != @free[j] }
  }
  // The callers of every birth and swallow can still be looked up.
  claim every birth in @births { @chains.knows(birth.place) }
  claim every swallow, tally in @swallows {
    @chains.has_pinned(swallow.place) and @has_pinned(tally.origin)
  }

pub fn Tracker.new(birth_bytes: u16 = footprint.birth(detail.usual)) -> Tracker {
  Tracker { birth_bytes, bytes_until_sweep: min_births_between_sweeps * Int(birth_bytes) }
}

// An operand that the operation doesn't take has to be ordinary.
pub fn Tracker.calculate(
  edit self,
  operation: Operation,
  left: Word,
  right: Word,
  here: Here,
) -> Word {
  proved require @tracks(left) and @tracks(right)

  // It gives the plain machine's number and story.
  claim identical(
    @meaning(result),
    plain.calculate(
      operation,
      (old self).meaning(left),
      (old self).meaning(right),
      here.site,
      here.callers,
      here.step,
    ),
  )

  // Tracking doesn't change the answer.
  claim identical(result.value(), operation.apply(left.value(), right.value()))

  // A bad operand passes its origin on to a result of its kind, and the earlier of two wins.
  claim if is_same_kind(result, left) and not is_same_kind(result, right) {
    result.record() == left.record()
  }

  claim if is_same_kind(result, right) and not is_same_kind(result, left) {
    result.record() == right.record()
  }

  spec is_choice = operation is :min | :max and left.value() != right.value() and not left.is_nan()
  claim if is_same_kind(result, left) and is_same_kind(result, right) and not is_choice {
    (result.record() == left.record() or result.record() == right.record())
      and @born_at(result) == min((old self).born_at(left), (old self).born_at(right))
  }

  // But min and max copy the infinity that they choose over its opposite, which is then recorded.
  claim if is_same_kind(left, right) and is_choice {
    is_left = (operation is :max) == (left.value() > 0.0)
    (chosen, other) = if is_left { (left, right) } else { (right, left) }
    result == chosen
      and (here.runs_quietly()
        or @has_swallow_of(other, here.site, here.callers, :vanished(operation)))
  }

  // Any other bad result is blamed on this operation.
  claim if not is_same_kind(result, left) and not is_same_kind(result, right) {
    if result.record() is some(record) {
      record < @births.size
        and @chains.is_at(@births[record].place, here.site, here.callers)
        and @births[record]
          == Birth { operation, left, right, place: @births[record].place, step: here.step }
    }
  }

  // That's a record which nothing was using, and every other value keeps its origin.
  claim if not is_same_kind(result, left) and not is_same_kind(result, right) {
    if result.record() is some(record) { not (old self).is_in_use(record) }
  }

  claim @tracks(result) and @keeps_records_of(old self)

  // The table of records grows only when none is free.
  claim @births.size <= old @births.size + if (old @free).is_empty() { 1 } else { 0 }

  // A NaN can't disappear unnoticed, as it otherwise would in min(NaN, 1) or pow(NaN, 0).
  claim if (left.is_nan() or right.is_nan()) and not result.is_nan() and not here.runs_quietly() {
    @has_nan_swallow(here.site, here.callers, :vanished(operation))
  }

  claim @counts_once(
    old self,
    plain.vanishes(operation, left.value(), right.value()),
    here.runs_quietly(),
  )
  claim @keeps_swallows_of(old self)
  claim @stays_true(old self, here)

  value = operation.apply(left.value(), right.value())
  if value.is_finite() or (not value.is_nan() and (left.is_nan() or right.is_nan())) {
    @blame_and_count_swallow(:vanished(operation), left, right, here)
  }

  if Word.ordinary(value) is some(ordinary) { return ordinary }

  // The result is bad, so operands that are opposites are both infinite.
  if operation is :min | :max and left.value() == -right.value() {
    (chosen, other) = if left.value() == value { (left, right) } else { (right, left) }
    @count_swallow(:vanished(operation), other, left, right, here)
    return chosen
  }

  inherited = if value.is_nan() {
    @earlier(left.nan_record(), right.nan_record())
  } else {
    @earlier(left.infinity_record(), right.infinity_record())
  }

  if inherited is some(record) { return Word.bad(value, record) }
  place = @chains.place(here)
  Word.bad(value, @add(Birth { operation, left, right, place, step: here.step }, here))
}

pub fn Tracker.compare(
  edit self,
  comparison: Comparison,
  left: Word,
  right: Word,
  here: Here,
) -> Bool {
  claim result == comparison.holds(left.value(), right.value())

  // A branch that a NaN decides is always recorded, even in a quiet function.
  claim if left.value().is_nan() or right.value().is_nan() {
    @has_nan_swallow(here.site, here.callers, :decided(comparison, result))
  }

  claim @counts_once(
    old self,
    not (left.is_ordinary() and right.is_ordinary()),
    here.runs_quietly() and not left.is_nan() and not right.is_nan(),
  )
  claim @keeps_swallows_of(old self) and @keeps_records_of(old self)
  claim if (old self).tracks(left) and (old self).tracks(right) { @stays_true(old self, here) }

  holds = comparison.holds(left.value(), right.value())
  @blame_and_count_swallow(:decided(comparison, holds), left, right, here)
  holds
}

// Counts a swallow if either operand is bad. It blames a NaN before an infinity, and otherwise the
// earlier.
inline fn Tracker.blame_and_count_swallow(
  edit self,
  effect: Effect,
  left: Word,
  right: Word,
  here: Here,
) {
  claim if (left.is_nan() or right.is_nan()) and not is_left_out(effect, true, here) {
    @has_nan_swallow(here.site, here.callers, effect)
  }

  claim @keeps_swallows_of(old self) and @chains.keeps_all_of(old @chains)
  claim @births == old @births and @free == old @free
  claim if @tracks(left) and @tracks(right) { @stays_true(old self, here) }
  claim @counts_once(
    old self,
    not (left.is_ordinary() and right.is_ordinary()),
    is_left_out(effect, left.is_nan() or right.is_nan(), here),
  )

  // A new entry about a NaN cites an operand that's a NaN, and the earlier of two.
  claim every swallow, tally in @swallows {
    if swallow.is_nan and not (old @swallows).has(swallow) {
      (@is_first_nan(left, right) and @origin(left) == tally.origin)
        or (@is_first_nan(right, left) and @origin(right) == tally.origin)
    }
  }

  is_nan = left.is_nan() or right.is_nan()
  (first, second) = if is_nan {
    (left.nan_record(), right.nan_record())
  } else {
    (left.record(), right.record())
  }

  @count_swallow(
    effect,
    if @earlier(first, second) == first { left } else { right },
    left,
    right,
    here,
  )
}

// Counts a swallow of `blamed`, which is one of the operands, if that's bad.
fn Tracker.count_swallow(
  edit self,
  effect: Effect,
  blamed: Word,
  left: Word,
  right: Word,
  here: Here,
) {
  claim if not blamed.is_ordinary() and not is_left_out(effect, blamed.is_nan(), here) {
    @has_swallow_of(blamed, here.site, here.callers, effect)
  }

  claim @keeps_swallows_of(old self) and @chains.keeps_all_of(old @chains)
  claim @births == old @births and @free == old @free
  claim if @tracks(blamed) { @stays_true(old self, here) }
  claim @counts_once(old self, not blamed.is_ordinary(), is_left_out(effect, blamed.is_nan(), here))

  // A new entry cites that operand.
  claim every swallow, tally in @swallows {
    if not (old @swallows).has(swallow) {
      swallow.is_nan == blamed.is_nan() and @origin(blamed) == tally.origin
    }
  }

  record = blamed.record() else return

  // A branch that a NaN decided is always reported, even from a quiet function.
  if here.quiet.is_running(here.site, here.callers)
      and not (blamed.is_nan() and effect is :decided(_, _)) {
    @left_out_count += 1
    return
  }

  place = @chains.place(here)
  swallow = Swallow { place, effect, is_nan: blamed.is_nan(), source: @births[record].place }
  if edit @swallows.get(swallow) is some(tally) {
    tally.count += 1
    return
  }

  @chains.pin(place)
  @pin_origin(record)
  tally = Tally {
    count: 1,
    left: left.value().bits(),
    right: right.value().bits(),
    step: here.step,
    readings: here.readings(),
    origin: @origin_of(record),
    origin_readings: @readings(blamed),
  }

  @swallow_bytes += footprint.swallow
    + footprint.reading * tally.readings.size
    + tally.origin_readings.bytes()
  @swallows[swallow] = tally
}

fn Tracker.earlier(self, first: Record?, second: Record?) -> Record? {
  a = first else return second
  b = second else return first
  if @births[b].step < @births[a].step { b } else { a }
}

fn Tracker.add(edit self, birth: Birth, here: Here) -> Record {
  proved require @chains.knows(birth.place)
  claim not (old self).is_in_use(result) and @is_in_use(result) and @births[result] == birth
  claim @keeps_records_of(old self)
  claim if birth.step == here.step { @stays_true(old self, here) }

  record = @free.pop() else @births.size
  if record == @births.size { @births.push(birth) } else { @births[record] = birth }
  @logbook.put(record, here)
  @bytes_until_sweep -= Int(@birth_bytes) + footprint.reading * @logbook.of(record).size
  record
}

// Every record's number is below this.
pub fn Tracker.record_count(self) -> Size { @births.size }

pub fn Tracker.bytes(self) -> Int {
  @births.size * @birth_bytes
    + footprint.reading * @logbook.peak_size
    + @chains.bytes()
    + @swallow_bytes
}

pub fn Tracker.is_sweep_due(self) -> Bool { @bytes_until_sweep <= 0 }

// Frees each record that the machine's memory no longer leads to. A word that's kept anywhere else
// is meaningless afterward, so `pin` it and turn it into an Origin first.
pub fn Tracker.sweep(edit self, cells: [Word], arrays: [List<Word>]) {
  claim @keeps_swallows_of(old self)

  // No record is changed, and each value in memory keeps its origin, with its causes and callers.
  claim @births == old @births
  claim every word in cells {
    if (old self).tracks(word) { @keeps_origin(old self, word) }
  }

  claim every array in arrays {
    every word in array {
      if (old self).tracks(word) { @keeps_origin(old self, word) }
    }
  }

  // A record is offered for reuse just if no value in memory needs it.
  claim every record in 0..@births.size { @free.has(record) == not @is_live(record, cells, arrays) }

  // Those records are left with no readings, and the rest keep theirs.
  claim every record in @free { @logbook.kept(record).is_empty() }
  claim every history: History {
    if (old self).is_true_to(history) and (old self).tracks_all(cells, arrays) {
      @is_true_to(history)
    }
  }

  is_live = @find_live(cells, arrays)
  @free = unmarked(is_live)
  @logbook.retain(is_live)
  if @chains.is_mostly_unused(@births.size) { @drop_unused_chains() }
  @plan_sweep(cells, arrays)
}

// Whether the sweeps keep going through records that the run no longer has a use for.
pub fn Tracker.is_oversized(self) -> Bool { @wasteful_sweeps >= max_wasteful_sweeps }

// Drops the records that a sweep would free, so that the tables shrink, and renumbers the rest. It
// costs more than a sweep, since it has to rewrite each bad value in the machine's memory.
pub fn Tracker.compact(edit self, edit cells: [Word], edit arrays: [List<Word>]) {
  proved require @tracks_all(cells, arrays)
  claim @keeps_swallows_of(old self) and identical(@swallows, old @swallows)
  claim @left_out_count == old @left_out_count

  // Each value in memory keeps its number, its story and its readings.
  claim @carries_over(old self, cells, old cells) and arrays.size == old arrays.size
  claim every i in 0..arrays.size { @carries_over(old self, arrays[i], (old arrays)[i]) }
  claim every history: History {
    if (old self).is_true_to(history) { @is_true_to(history) }
  }

  // There's no other record left.
  claim @has_only_live(cells, arrays)

  @free = []
  (kept, numbers) = renumbering(@find_live(cells, arrays))
  @births = kept.map(record => @births[record].renumbered(numbers))
  @logbook.compact(kept)
  @drop_unused_chains()
  renumber(edit cells, numbers)
  for edit array in arrays { renumber(edit array, numbers) }

  @plan_sweep(cells, arrays)
  prove every record in 0..numbers.size {
    if (old self).is_live(record, old cells, old arrays) { @has_moved(old self, record, numbers) }
  }

  proof words_carry_over(old self, self, numbers, old cells, cells)
  prove every i in 0..arrays.size {
    @carries_over(old self, arrays[i], (old arrays)[i])
      and @needs_as_before(old self, arrays[i], (old arrays)[i], numbers)
  } by {
    words_carry_over(old self, self, numbers, (old arrays)[i], arrays[i])
  }

  prove every position in 0..kept.size { @is_live(position, cells, arrays) } by {
    prove (old self).is_live(kept[position], old cells, old arrays)
  }
}

// Returns the live records in order, and the position of each among them.
fn renumbering(is_live: [Bool]) -> (List<Record>, List<Record>) {
  claim result.1.size == is_live.size
  claim every position, record in result.0 {
    record < is_live.size and is_live[record] and result.1[record] == position
  }

  claim every record in 0..is_live.size {
    if is_live[record] { result.0.get(result.1[record]) == record }
  }

  var kept = List<Record>(), numbers = List.filled(is_live.size, Record(0))
  for record, is_kept in is_live {
    if not is_kept { continue }
    numbers[record] = kept.size
    kept.push(record)
  }

  (kept, numbers)
}

// It doesn't write an ordinary word, so the untouched part of an array still takes no memory.
fn renumber(edit words: [Word], numbers: [Record]) {
  claim are_renumbered(words, old words, numbers)

  for edit word in words {
    if not word.is_ordinary() { word = word.renumbered(numbers) }
  }
}

fn Birth.renumbered(self, numbers: [Record]) -> Birth {
  claim result.is_renumbered(self, numbers)

  Birth { ..self, left: @left.renumbered(numbers), right: @right.renumbered(numbers) }
}

fn Tracker.drop_unused_chains(edit self) {
  claim @chains.keeps_pins_of(old @chains)
  claim every birth in @births { @chains.keeps(old @chains, birth.place) }

  var used = Set<Int>()
  for birth in @births { used.add(birth.place.chain) }
  @chains.retain(used)
}

// Waiting longer when there's more to look through keeps the cost for each birth constant.
fn Tracker.plan_sweep(edit self, cells: [Word], arrays: [List<Word>]) {
  word_count = cells.size + arrays.sum(array => array.size)
  live_bytes = (@births.size - @free.size) * @birth_bytes + footprint.reading * @logbook.size()
  min_births = max(min_births_between_sweeps, word_count / words_swept_per_birth)
  @bytes_until_sweep = max(live_bytes, min_births * @birth_bytes)
  is_wasteful = @free.size * @birth_bytes > 2 * @bytes_until_sweep
  @wasteful_sweeps = if is_wasteful { @wasteful_sweeps + 1 } else { 0 }
}

fn Tracker.find_live(self, cells: [Word], arrays: [List<Word>]) -> List<Bool> {
  claim result.size == @births.size
  claim every record in 0..result.size { result[record] == @is_live(record, cells, arrays) }

  var is_live = List.filled(@births.size, false)
  @mark(cells, edit is_live)
  for array in arrays { @mark(array, edit is_live) }

  is_live
}

fn unmarked(is_live: [Bool]) -> List<Record> {
  claim every record in result { record < is_live.size and not is_live[record] }
  claim every record in 0..is_live.size { is_live[record] or result.has(record) }
  claim every j in 0..result.size {
    every i in 0..j { result[i] < result[j] }
  }

  var records = List<Record>()
  for record, is_kept in is_live {
    if not is_kept { records.push(record) }
  }

  records
}

fn Tracker.mark(self, words: [Word], edit is_live: [Bool]) {
  claim every record in 0..is_live.size {
    is_live[record] == ((old is_live)[record] or @is_needed(record, words))
  }

  for word in words {
    record = word.record() else continue
    is_live[record] = true

    // These are infinities at worst, whose own operands are ordinary, so the trail ends here.
    if @births[record].left.record() is some(cause) { is_live[cause] = true }
    if @births[record].right.record() is some(cause) { is_live[cause] = true }
  }
}

// Keeps the callers in a word's Origin for good, though the word itself may go.
pub fn Tracker.pin(edit self, word: Word) {
  claim if @origin(word) is some(origin) { @has_pinned(origin) }
  claim @has_pinned_origin(word)
  claim @keeps_swallows_of(old self) and @keeps_records_of(old self)

  if word.record() is some(record) { @pin_origin(record) }
}

fn Tracker.pin_origin(edit self, record: Record) {
  birth = @births[record]
  @chains.pin(birth.place)
  if birth.left.record() is some(cause) { @chains.pin(@births[cause].place) }
  if birth.right.record() is some(cause) { @chains.pin(@births[cause].place) }
}

// Returns none for an ordinary word.
pub inline fn Tracker.origin(self, word: Word) -> Origin? {
  claim (result is none) == word.value().is_finite()

  // It tells the word's story, which is the plain machine's.
  claim if result is some(origin) {
    @story(word) is some(story)
      and @tells(origin.birth, story.birth)
      and @tells(origin.left_cause, story.left_cause)
      and @tells(origin.right_cause, story.right_cause)
  }

  @origin_of(try word.record())
}

fn Tracker.origin_of(self, own_record: Record) -> Origin {
  birth = @births[own_record]
  Origin {
    birth: birth.event(),
    left_cause: birth.left.record().map(record => @births[record].event()),
    right_cause: birth.right.record().map(record => @births[record].event()),
  }
}

// An ordinary word has none.
pub fn Tracker.readings(self, word: Word) -> OriginReadings {
  claim every history: History {
    if @is_true_to(history) and @tracks(word) and @origin(word) is some(origin) {
      result.belong_to(origin, history)
    }
  }

  record = word.record() else return OriginReadings {}
  OriginReadings {
    birth: @logbook.of(record),
    left_cause: @readings_at_birth(@births[record].left),
    right_cause: @readings_at_birth(@births[record].right),
  }
}

fn Tracker.readings_at_birth(self, word: Word) -> [Reading] {
  @logbook.of(word.record() else return [])
}

// Returns the calls that led to a place, outermost first.
pub fn Tracker.callers(self, place: Place) -> [Address] {
  claim @chains.is_at(place, place.site, result)

  @chains.callers(place)
}

fn Birth.event(self) -> Event {
  Event {
    operation: @operation,
    left: @left.value().bits(),
    right: @right.value().bits(),
    place: @place,
    step: @step,
  }
}
