// Reads back where a bad value came from, in a form that outlasts its record.
part of tracker

// A birth with its operands as plain IEEE bits, so that it depends on no other record.
pub data Event { operation: Operation, left: u64, right: u64, place: Place, step: Int }

// Where a bad value came from. A cause is the birth of an operand that was infinite.
pub data Origin { birth: Event, left_cause: Event?, right_cause: Event? }

// The readings of an origin's events. They're apart from it, so that they can't split a group.
pub data OriginReadings {
  birth: List<Reading> = [],
  left_cause: List<Reading> = [],
  right_cause: List<Reading> = [],
}

pub fn OriginReadings.bytes(self) -> Int {
  footprint.reading * (@birth.size + @left_cause.size + @right_cause.size)
}

// Keeps the callers in a word's Origin for good, though the word itself may go.
pub fn Tracker.pin(edit self, word: Word) {
  claim if @origin(word) is some(origin) { @has_pinned(origin) }
  claim @has_pinned_origin(word)
  claim @keeps_swallows_of(old self) and @keeps_records_of(old self)

  if word.record() is some(record) { @pin_origin(record) }
}

fn Tracker.pin_origin(edit self, record: Record) {
  birth = @births[record]
  @chains.pin(birth.place)
  if birth.left.record() is some(cause) { @chains.pin(@births[cause].place) }
  if birth.right.record() is some(cause) { @chains.pin(@births[cause].place) }
}

// Returns none for an ordinary word.
pub inline fn Tracker.origin(self, word: Word) -> Origin? {
  claim (result is none) == word.value().is_finite()

  // It tells the word's story, which is the plain machine's.
  claim if result is some(origin) {
    @story(word) is some(story)
      and @tells(origin.birth, story.birth)
      and @tells(origin.left_cause, story.left_cause)
      and @tells(origin.right_cause, story.right_cause)
  }

  @origin_of(try word.record())
}

fn Tracker.origin_of(self, own_record: Record) -> Origin {
  birth = @births[own_record]
  Origin {
    birth: birth.event(),
    left_cause: birth.left.record().map(record => @births[record].event()),
    right_cause: birth.right.record().map(record => @births[record].event()),
  }
}

// An ordinary word has none.
pub fn Tracker.readings(self, word: Word) -> OriginReadings {
  claim every history: History {
    if @is_true_to(history) and @tracks(word) and @origin(word) is some(origin) {
      result.belong_to(origin, history)
    }
  }

  record = word.record() else return OriginReadings {}
  OriginReadings {
    birth: @logbook.of(record),
    left_cause: @readings_at_birth(@births[record].left),
    right_cause: @readings_at_birth(@births[record].right),
  }
}

fn Tracker.readings_at_birth(self, word: Word) -> [Reading] {
  @logbook.of(word.record() else return [])
}

// Returns the calls that led to a place, outermost first.
pub fn Tracker.callers(self, place: Place) -> [Address] {
  claim @chains.is_at(place, place.site, result)

  @chains.callers(place)
}

fn Birth.event(self) -> Event {
  Event {
    operation: @operation,
    left: @left.value().bits(),
    right: @right.value().bits(),
    place: @place,
    step: @step,
  }
}
