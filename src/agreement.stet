// What it means for the real machine to agree with the plain one. It's only for proofs.
import ./code { Code }
import ./place { Address }
import ./plain { History, State, Value }
import ./quiet { Quiet }
import ./tracker { Tracker }
import ./word { Word }

// Whether each word stands for the value at its position, with the same number and the same story.
pub spec fn stand_for(tracker: Tracker, words: [Word], values: [Value]) -> Bool {
  words.size == values.size
    and every i in 0..words.size { identical(tracker.meaning(words[i]), values[i]) }
}

pub spec fn agrees(
  state: State,
  tracker: Tracker,
  cells: [Word],
  arrays: [List<Word>],
  callers: [Address],
  next: Int,
) -> Bool {
  state.next == next
    and state.callers == callers
    and stand_for(tracker, cells, state.cells)
    and arrays.size == state.arrays.size
    and every i in 0..arrays.size { stand_for(tracker, arrays[i], state.arrays[i]) }
}

// An operation leaves the meaning of every word in memory as it was.
pub proof fn memory_keeps_its_meaning(
  before: Tracker,
  after: Tracker,
  cells: [Word],
  arrays: [List<Word>],
) {
  require after.keeps_records_of(before)
  require every word in cells { before.tracks(word) }
  require every array in arrays {
    every word in array { before.tracks(word) }
  }

  claim every word in cells { identical(after.meaning(word), before.meaning(word)) }
  claim every array in arrays {
    every word in array { identical(after.meaning(word), before.meaning(word)) }
  }
}

// Whether the tracker has an entry for the state's next instruction, if that swallows a NaN. One
// that vanishes while a quiet function is running needs none, but a branch always does.
pub spec fn is_recorded(tracker: Tracker, code: Code, quiet: Quiet, state: State) -> Bool {
  if not state.meets_nan(code) { return true }
  site = Address.of(state.next) else return false
  match state.instruction(code) {
    :branch(comparison, _, left, right, _) => {
      answer = comparison.holds(state.cell(left).number, state.cell(right).number)
      tracker.has_nan_swallow(site, state.callers, :decided(comparison, answer))
    }
    :calculate(operation, _, left, right) => operation.apply(
      state.cell(left).number,
      state.cell(right).number,
    ).is_nan()
      or quiet.runs_quietly(site, state.callers)
      or tracker.has_nan_swallow(site, state.callers, :vanished(operation))
    else => true
  }
}

pub spec fn has_recorded_all(tracker: Tracker, code: Code, quiet: Quiet, steps: Int) -> Bool {
  every step in 0..steps {
    is_recorded(tracker, code, quiet, plain.state_after(code, step))
  }
}

pub proof fn records_stay(before: Tracker, after: Tracker, code: Code, quiet: Quiet, steps: Int) {
  require after.keeps_swallows_of(before) and has_recorded_all(before, code, quiet, steps)
  claim has_recorded_all(after, code, quiet, steps)
}

// Whether each swallow so far is counted once, and just the quiet ones as left out.
pub spec fn has_counted_all(tracker: Tracker, history: History, steps: Int) -> Bool {
  tracker.swallow_count() == history.swallow_count(steps)
    and tracker.left_out_count == history.left_out_count(steps)
}
