// Shrinks the tracker's tables to the records that are live.
part of tracker

const max_wasteful_sweeps = 8  // They cost about as much as growing the tables again would.

// Whether the sweeps keep going through records that the run no longer has a use for.
pub fn Tracker.is_oversized(self) -> Bool { @wasteful_sweeps >= max_wasteful_sweeps }

// Drops the records that a sweep would free, so that the tables shrink, and renumbers the rest. It
// costs more than a sweep, since it has to rewrite each bad value in the machine's memory.
pub fn Tracker.compact(edit self, edit cells: [Word], edit arrays: [List<Word>]) {
  proved require @tracks_all(cells, arrays)
  claim @keeps_swallows_of(old self) and identical(@swallows, old @swallows)
  claim @left_out_count == old @left_out_count

  // Each value in memory keeps its number, its story and its readings.
  claim @carries_over(old self, cells, old cells) and arrays.size == old arrays.size
  claim every i in 0..arrays.size { @carries_over(old self, arrays[i], (old arrays)[i]) }
  claim every history: History {
    if (old self).is_true_to(history) { @is_true_to(history) }
  }

  // There's no other record left.
  claim @has_only_live(cells, arrays)

  @free = []
  (kept, numbers) = renumbering(@find_live(cells, arrays))
  @births = kept.map(record => @births[record].renumbered(numbers))
  @logbook.compact(kept)
  @drop_unused_chains()
  renumber(edit cells, numbers)
  for edit array in arrays { renumber(edit array, numbers) }

  @plan_sweep(cells, arrays)
  prove every record in 0..numbers.size {
    if (old self).is_live(record, old cells, old arrays) { @has_moved(old self, record, numbers) }
  }

  proof words_carry_over(old self, self, numbers, old cells, cells)
  prove every i in 0..arrays.size {
    @carries_over(old self, arrays[i], (old arrays)[i])
      and @needs_as_before(old self, arrays[i], (old arrays)[i], numbers)
  } by {
    words_carry_over(old self, self, numbers, (old arrays)[i], arrays[i])
  }

  prove every position in 0..kept.size { @is_live(position, cells, arrays) } by {
    prove (old self).is_live(kept[position], old cells, old arrays)
  }
}

// Returns the live records in order, and the position of each among them.
fn renumbering(is_live: [Bool]) -> (List<Record>, List<Record>) {
  claim result.1.size == is_live.size
  claim every position, record in result.0 {
    record < is_live.size and is_live[record] and result.1[record] == position
  }

  claim every record in 0..is_live.size {
    if is_live[record] { result.0.get(result.1[record]) == record }
  }

  var kept = List<Record>(), numbers = List.filled(is_live.size, Record(0))
  for record, is_kept in is_live {
    if not is_kept { continue }
    numbers[record] = kept.size
    kept.push(record)
  }

  (kept, numbers)
}

// It doesn't write an ordinary word, so the untouched part of an array still takes no memory.
fn renumber(edit words: [Word], numbers: [Record]) {
  claim are_renumbered(words, old words, numbers)

  for edit word in words {
    if not word.is_ordinary() { word = word.renumbered(numbers) }
  }
}

fn Birth.renumbered(self, numbers: [Record]) -> Birth {
  claim result.is_renumbered(self, numbers)

  Birth { ..self, left: @left.renumbered(numbers), right: @right.renumbered(numbers) }
}
