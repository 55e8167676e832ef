// The terms that the tracker's claims use. None of this is built.
part of tracker

pub spec fn Tracker.has_nan_swallow(
  self,
  site: Address,
  callers: [Address],
  effect: Effect,
) -> Bool {
  any swallow, _ in @swallows {
    @chains.is_at(swallow.place, site, callers) and swallow.effect == effect and swallow.is_nan
  }
}

// Whether there's such an entry for the bad values that were born where this one was.
spec fn Tracker.has_swallow_of(
  self,
  word: Word,
  site: Address,
  callers: [Address],
  effect: Effect,
) -> Bool {
  any swallow, _ in @swallows {
    @chains.is_at(swallow.place, site, callers)
      and swallow.effect == effect
      and swallow.is_nan == word.is_nan()
      and @birth_of(word)?.place == swallow.source
  }
}

spec fn is_left_out(effect: Effect, is_nan: Bool, here: Here) -> Bool {
  here.runs_quietly() and (effect is :vanished(_) or not is_nan)
}

// Returns how many swallows it has counted, in its entries or as left out.
pub spec fn Tracker.swallow_count(self) -> Int {
  @swallows.values().sum(tally => tally.count) + @left_out_count
}

// Whether it has counted just one more, and in the right way, if there was a swallow.
spec fn Tracker.counts_once(self, before: Tracker, is_swallow: Bool, leaves_out: Bool) -> Bool {
  @swallow_count() == before.swallow_count() + Int(is_swallow)
    and @left_out_count == before.left_out_count + Int(is_swallow and leaves_out)
}

// Whether each swallow is still there, and so are the callers of whatever was pinned.
pub spec fn Tracker.keeps_swallows_of(self, before: Tracker) -> Bool {
  @chains.keeps_pins_of(before.chains)
    and every swallow, _ in before.swallows { @swallows.has(swallow) }
}

pub spec fn Tracker.has_pinned(self, origin: Origin) -> Bool {
  @chains.has_pinned(origin.birth.place)
    and (if origin.left_cause is some(cause) { @chains.has_pinned(cause.place) })
    and (if origin.right_cause is some(cause) { @chains.has_pinned(cause.place) })
}

// Whether the callers in the word's origin will outlast the word.
pub spec fn Tracker.has_pinned_origin(self, word: Word) -> Bool {
  birth = @birth_of(word) else return true
  @chains.has_pinned(birth.place)
    and (if @birth_of(birth.left) is some(cause) { @chains.has_pinned(cause.place) })
    and (if @birth_of(birth.right) is some(cause) { @chains.has_pinned(cause.place) })
}

spec fn Tracker.birth_of(self, word: Word) -> Birth? { @births.get(try word.record()) }

spec fn Tracker.is_in_use(self, record: Int) -> Bool {
  0 <= record < @births.size and not @free.has(record)
}

// Whether the record is the word's own, or that of an infinity which made it.
spec fn Tracker.leads_to(self, word: Word, record: Int) -> Bool {
  word.record() is some(own)
    and (own == record
      or (own < @births.size
        and (@births[own].left.record() == record or @births[own].right.record() == record)))
}

// Whether the word is ordinary, or else no new birth can overwrite a record that it leads to.
pub spec fn Tracker.tracks(self, word: Word) -> Bool {
  own = word.record() else return true
  @is_in_use(own)
    and (if @births[own].left.record() is some(cause) { @is_in_use(cause) })
    and (if @births[own].right.record() is some(cause) { @is_in_use(cause) })
}

spec fn Tracker.tracks_all(self, cells: [Word], arrays: [List<Word>]) -> Bool {
  (every word in cells { @tracks(word) }) and every array in arrays {
    every word in array { @tracks(word) }
  }
}

// Whether the record is still in use, and has the same birth with the same callers.
spec fn Tracker.keeps_record(self, before: Tracker, record: Int) -> Bool {
  @is_in_use(record)
    and record < before.births.size
    and @births[record] == before.births[record]
    and @chains.keeps(before.chains, @births[record].place)
}

pub spec fn Tracker.keeps_records_of(self, before: Tracker) -> Bool {
  every record in 0..before.births.size {
    if before.is_in_use(record) { @keeps_record(before, record) }
  }
}

// Whether the word's birth is as it was, and so are those of the infinities that made it.
pub spec fn Tracker.keeps_origin(self, before: Tracker, word: Word) -> Bool {
  own = word.record() else return true
  @keeps_record(before, own)
    and (if @births[own].left.record() is some(cause) { @keeps_record(before, cause) })
    and (if @births[own].right.record() is some(cause) { @keeps_record(before, cause) })
}

// What `keeps_origin` means for the report.
pub proof fn kept_origin_reads_the_same(before: Tracker, after: Tracker, word: Word) {
  require after.keeps_origin(before, word)
  claim after.origin(word) == before.origin(word)
  claim if after.origin(word) is some(origin) {
    after.callers(origin.birth.place) == before.callers(origin.birth.place)
      and (if origin.left_cause is some(cause) {
        after.callers(cause.place) == before.callers(cause.place)
      })
      and (if origin.right_cause is some(cause) {
        after.callers(cause.place) == before.callers(cause.place)
      })
  }
}

// Returns the plain machine's value that a word stands for.
pub spec fn Tracker.meaning(self, word: Word) -> plain.Value {
  plain.Value { number: word.value(), story: @story(word) }
}

spec fn Tracker.story(self, word: Word) -> plain.Story? {
  birth = try @birth_of(word)
  plain.Story {
    birth: try @plain_birth(word),
    left_cause: @plain_birth(birth.left),
    right_cause: @plain_birth(birth.right),
  }
}

spec fn Tracker.plain_birth(self, word: Word) -> plain.Birth? {
  birth = try @birth_of(word)
  plain.Birth {
    operation: birth.operation,
    left: birth.left.value().bits(),
    right: birth.right.value().bits(),
    site: birth.place.site,
    callers: @chains.list(birth.place),
    step: birth.step,
  }
}

pub proof fn kept_origin_means_the_same(before: Tracker, after: Tracker, word: Word) {
  about after.keeps_origin(before, word)

  require after.keeps_origin(before, word)

  claim identical(after.meaning(word), before.meaning(word))
}

// Whether both are NaNs or both are infinities.
spec fn is_same_kind(a: Word, b: Word) -> Bool {
  not a.value().is_finite()
    and not b.value().is_finite()
    and a.value().is_nan() == b.value().is_nan()
}

spec fn Tracker.born_at(self, word: Word) -> Int {
  if word.record() is some(record) and record < @births.size { @births[record].step } else { -1 }
}

spec fn Tracker.is_first_nan(self, word: Word, other: Word) -> Bool {
  word.is_nan() and (not other.is_nan() or @born_at(word) <= @born_at(other))
}

spec fn Tracker.is_needed(self, record: Int, words: [Word]) -> Bool {
  any word in words { @leads_to(word, record) }
}

spec fn Tracker.is_live(self, record: Int, cells: [Word], arrays: [List<Word>]) -> Bool {
  @is_needed(record, cells) or any array in arrays { @is_needed(record, array) }
}

pub spec fn Tracker.has_only_live(self, cells: [Word], arrays: [List<Word>]) -> Bool {
  every record in 0..@births.size { @is_live(record, cells, arrays) }
}

// Whether each word means what the one at its position did before.
spec fn Tracker.carries_over(self, before: Tracker, words: [Word], earlier: [Word]) -> Bool {
  words.size == earlier.size and every i in 0..words.size {
    @tracks(words[i]) and identical(@meaning(words[i]), before.meaning(earlier[i]))
  }
}

spec fn are_renumbered(words: [Word], earlier: [Word], numbers: [Record]) -> Bool {
  words.size == earlier.size
    and every i in 0..words.size { words[i].is_renumbered(earlier[i], numbers) }
}

spec fn Birth.is_renumbered(self, before: Birth, numbers: [Record]) -> Bool {
  self == Birth { ..before, left: @left, right: @right }
    and @left.is_renumbered(before.left, numbers)
    and @right.is_renumbered(before.right, numbers)
}

// Whether the record's birth is in use under its new number, with the same callers.
spec fn Tracker.has_moved(self, before: Tracker, record: Int, numbers: [Record]) -> Bool {
  birth = before.births.get(record) else return false
  numbers.get(record) is some(number)
    and @is_in_use(number)
    and @births[number].is_renumbered(birth, numbers)
    and @chains.keeps(before.chains, birth.place)
}

// Whether the words need each record that they did, under its new number.
spec fn Tracker.needs_as_before(
  self,
  before: Tracker,
  words: [Word],
  earlier: [Word],
  numbers: [Record],
) -> Bool {
  every record in 0..numbers.size {
    if before.is_needed(record, earlier) { @is_needed(numbers[record], words) }
  }
}

proof fn word_carries_over(
  before: Tracker,
  after: Tracker,
  numbers: [Record],
  earlier: Word,
  word: Word,
) {
  require word.is_renumbered(earlier, numbers)
  require every record: Int {
    if before.leads_to(earlier, record) { after.has_moved(before, record, numbers) }
  }

  claim after.tracks(word) and identical(after.meaning(word), before.meaning(earlier))
  claim every record in 0..numbers.size {
    if before.leads_to(earlier, record) { after.leads_to(word, numbers[record]) }
  }

  if earlier.record() is some(own) {
    prove after.has_moved(before, own, numbers)
    if before.births[own].left.record() is some(cause) {
      prove after.has_moved(before, cause, numbers)
    }

    if before.births[own].right.record() is some(cause) {
      prove after.has_moved(before, cause, numbers)
    }
  }
}

proof fn words_carry_over(
  before: Tracker,
  after: Tracker,
  numbers: [Record],
  earlier: [Word],
  words: [Word],
) {
  require are_renumbered(words, earlier, numbers) and numbers.size == before.births.size
  require every word in earlier { before.tracks(word) }
  require every record in 0..numbers.size {
    if before.is_needed(record, earlier) { after.has_moved(before, record, numbers) }
  }

  claim after.carries_over(before, words, earlier)
  claim after.needs_as_before(before, words, earlier, numbers)

  prove every i in 0..words.size {
    after.tracks(words[i])
      and identical(after.meaning(words[i]), before.meaning(earlier[i]))
      and every record in 0..numbers.size {
        if before.leads_to(earlier[i], record) { after.leads_to(words[i], numbers[record]) }
      }
  } by {
    word_carries_over(before, after, numbers, earlier[i], words[i])
  }
}

spec fn Tracker.tells(self, told: Event?, born: plain.Birth?) -> Bool {
  event = told else return born is none
  born is some(birth)
    and (event.operation, event.left, event.right) == (birth.operation, birth.left, birth.right)
    and event.step == birth.step
    and event.place.site == birth.site
    and @chains.is_at(event.place, event.place.site, birth.callers)
}

// Whether each birth that's in use, and each swallow, has the readings of the step that it gives.
pub spec fn Tracker.is_true_to(self, history: History) -> Bool {
  (every record in 0..@births.size {
    if @is_in_use(record) {
      @logbook.kept(record) == history.readings_at(@births[record].step)
    }
  })
    and every _, tally in @swallows {
      tally.readings == history.readings_at(tally.step)
        and tally.origin_readings.belong_to(tally.origin, history)
    }
}

// Whether each of the origin's events has the readings of its own step.
pub spec fn OriginReadings.belong_to(self, origin: Origin, history: History) -> Bool {
  @birth == history.readings_at(origin.birth.step)
    and (if origin.left_cause is some(cause) { @left_cause == history.readings_at(cause.step) })
    and (if origin.right_cause is some(cause) { @right_cause == history.readings_at(cause.step) })
}

// Whether that's kept, if the machine's variables are now as the history has them.
spec fn Tracker.stays_true(self, before: Tracker, here: Here) -> Bool {
  every history: History {
    if before.is_true_to(history) and here.held() == history.readings_at(here.step) {
      @is_true_to(history)
    }
  }
}
