// The machine's hot loop, which runs instructions for as long as every value in sight is ordinary.
import ./agreement { agrees }
import ./code { Code, Instruction }
import ./operation { Comparison, Operation }
import ./place { Address }
import ./plain { state_after }
import ./tracker { Tracker }
import ./word { Word }

pub data Progress { next: Address, steps_left: Int }

// What the proof needs to know of the rest of the run.
pub spec data Setting { code: Code, tracker: Tracker, last_step: Int }

// Stops before any instruction that needs the tracker or has something to tell, and leaves that one
// to `Machine.step`. So it never has to know about origins.
pub fn run(
  instructions: [Instruction],
  edit cells: [Word],
  edit arrays: [List<Word>],
  edit callers: List<Address>,
  start: Progress,
  setting: ProofOnly<Setting>,
) -> Progress {
  spec code = setting.code
  spec first_step = setting.last_step - start.steps_left
  proved require instructions == code.instructions and first_step >= 0
  proved require agrees(
    state_after(code, first_step),
    setting.tracker,
    cells,
    arrays,
    callers,
    start.next,
  )

  // It takes the plain machine's steps, and none that meets a NaN, swallows a bad value or has
  // something to tell.
  claim min(start.steps_left, 0) <= result.steps_left <= start.steps_left
  claim agrees(
    state_after(code, setting.last_step - result.steps_left),
    setting.tracker,
    cells,
    arrays,
    callers,
    result.next,
  )
  claim every step in first_step..setting.last_step - result.steps_left {
    is_uneventful(code, step)
  }

  // It makes no bad value and alters none. Each one is an exact copy of one that was there.
  claim every word in cells { is_copy(word, old cells, old arrays) }
  claim every array in arrays {
    every word in array { is_copy(word, old cells, old arrays) }
  }

  var next = Int(start.next), steps_left = start.steps_left
  while steps_left > 0 {
    invariant min(start.steps_left, 0) <= steps_left <= start.steps_left
    invariant agrees(
      state_after(code, setting.last_step - steps_left),
      setting.tracker,
      cells,
      arrays,
      callers,
      next,
    )
    invariant every step in first_step..setting.last_step - steps_left { is_uneventful(code, step) }
    invariant every word in cells { is_copy(word, old cells, old arrays) }
    invariant every array in arrays {
      every word in array { is_copy(word, old cells, old arrays) }
    }

    match instructions[next] {
      :move(to, source) => {
        cells[to] = cells[source]
        next += 1
      }
      :calculate(operation, to, left, right) => {
        cells[to] = untracked(operation, cells[left], cells[right]) else break
        next += 1
      }
      :branch(comparison, when, left, right, target) => {
        holds = untracked_answer(comparison, cells[left], cells[right]) else break
        next = if holds == when { Int(target) } else { next + 1 }
      }
      :jump(target) => next = target
      :call(target) => {
        callers.push(Address(next))
        next = target
      }
      :leave => next = Int(callers.pop() else panic("only a function's code leaves")) + 1
      :load(to, array, index) => {
        at = cells[index].whole_below(arrays[array].size) else break
        cells[to] = arrays[array][at]
        next += 1
      }
      :store(array, index, source) => {
        at = cells[index].whole_below(arrays[array].size) else break
        arrays[array][at] = cells[source]
        next += 1
      }
      :allocate(_, _) | :output(_) | :output_element(_, _) | :halt => break
    }

    steps_left -= 1
  }

  Progress { next: Address(next), steps_left }
}

pub spec fn is_uneventful(code: Code, step: Int) -> Bool {
  not state_after(code, step).meets_nan(code)
    and not state_after(code, step).swallows(code)
    and not state_after(code, step).pauses(code)
}

spec fn is_copy(word: Word, cells: [Word], arrays: [List<Word>]) -> Bool {
  word.is_ordinary() or cells.has(word) or any array in arrays { array.has(word) }
}

// Returns none if an operand or the result is bad.
inline fn untracked(operation: Operation, left: Word, right: Word) -> Word? {
  claim (result is not none)
    == (left.value().is_finite()
      and right.value().is_finite()
      and operation.apply(left.value(), right.value()).is_finite())
  claim if result is some(word) {
    identical(word.value(), operation.apply(left.value(), right.value()))
  }

  (a, b) = (left.value_or_nan(), right.value_or_nan())
  if a.is_nan() or b.is_nan() { none } else { Word.ordinary(operation.apply(a, b)) }
}

// Returns none if an operand is bad.
inline fn untracked_answer(comparison: Comparison, left: Word, right: Word) -> Bool? {
  claim (result is not none) == (left.value().is_finite() and right.value().is_finite())
  claim if result is some(holds) { holds == comparison.holds(left.value(), right.value()) }

  (a, b) = (left.value_or_nan(), right.value_or_nan())
  if a.is_nan() or b.is_nan() { none } else { comparison.holds(a, b) }
}
