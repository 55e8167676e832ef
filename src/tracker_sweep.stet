// Finds the records of bad values that are gone, and frees them for reuse.
part of tracker

const min_births_between_sweeps = 4096
const words_swept_per_birth = 64

pub fn Tracker.is_sweep_due(self) -> Bool { @bytes_until_sweep <= 0 }

// Frees each record that the machine's memory no longer leads to. A word that's kept anywhere else
// is meaningless afterward, so `pin` it and turn it into an Origin first.
pub fn Tracker.sweep(edit self, cells: [Word], arrays: [List<Word>]) {
  claim @keeps_swallows_of(old self)

  // No record is changed, and each value in memory keeps its origin, with its causes and callers.
  claim @births == old @births
  claim every word in cells {
    if (old self).tracks(word) { @keeps_origin(old self, word) }
  }

  claim every array in arrays {
    every word in array {
      if (old self).tracks(word) { @keeps_origin(old self, word) }
    }
  }

  // A record is offered for reuse just if no value in memory needs it.
  claim every record in 0..@births.size { @free.has(record) == not @is_live(record, cells, arrays) }

  // Those records are left with no readings, and the rest keep theirs.
  claim every record in @free { @logbook.kept(record).is_empty() }
  claim every history: History {
    if (old self).is_true_to(history) and (old self).tracks_all(cells, arrays) {
      @is_true_to(history)
    }
  }

  is_live = @find_live(cells, arrays)
  @free = unmarked(is_live)
  @logbook.retain(is_live)
  if @chains.is_mostly_unused(@births.size) { @drop_unused_chains() }
  @plan_sweep(cells, arrays)
}

fn Tracker.drop_unused_chains(edit self) {
  claim @chains.keeps_pins_of(old @chains)
  claim every birth in @births { @chains.keeps(old @chains, birth.place) }

  var used = Set<Int>()
  for birth in @births { used.add(birth.place.chain) }
  @chains.retain(used)
}

// Waiting longer when there's more to look through keeps the cost for each birth constant.
fn Tracker.plan_sweep(edit self, cells: [Word], arrays: [List<Word>]) {
  word_count = cells.size + arrays.sum(array => array.size)
  live_bytes = (@births.size - @free.size) * @birth_bytes + footprint.reading * @logbook.size()
  min_births = max(min_births_between_sweeps, word_count / words_swept_per_birth)
  @bytes_until_sweep = max(live_bytes, min_births * @birth_bytes)
  is_wasteful = @free.size * @birth_bytes > 2 * @bytes_until_sweep
  @wasteful_sweeps = if is_wasteful { @wasteful_sweeps + 1 } else { 0 }
}

fn Tracker.find_live(self, cells: [Word], arrays: [List<Word>]) -> List<Bool> {
  claim result.size == @births.size
  claim every record in 0..result.size { result[record] == @is_live(record, cells, arrays) }

  var is_live = List.filled(@births.size, false)
  @mark(cells, edit is_live)
  for array in arrays { @mark(array, edit is_live) }

  is_live
}

fn unmarked(is_live: [Bool]) -> List<Record> {
  claim every record in result { record < is_live.size and not is_live[record] }
  claim every record in 0..is_live.size { is_live[record] or result.has(record) }
  claim every j in 0..result.size {
    every i in 0..j { result[i] < result[j] }
  }

  var records = List<Record>()
  for record, is_kept in is_live {
    if not is_kept { records.push(record) }
  }

  records
}

fn Tracker.mark(self, words: [Word], edit is_live: [Bool]) {
  claim every record in 0..is_live.size {
    is_live[record] == ((old is_live)[record] or @is_needed(record, words))
  }

  for word in words {
    record = word.record() else continue
    is_live[record] = true

    // These are infinities at worst, whose own operands are ordinary, so the trail ends here.
    if @births[record].left.record() is some(cause) { is_live[cause] = true }
    if @births[record].right.record() is some(cause) { is_live[cause] = true }
  }
}
