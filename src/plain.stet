// What a run means: a machine that exists only in proofs. Its numbers are plain floats, and each
// bad one has its whole story beside it, so it has no spare bits, records, sweeps or fast path.
import ./code { Array, Cell, Code, Instruction }
import ./operation { Operation }
import ./place { Address }
import ./quiet { Quiet }
import ./shown { Reading, Shown }

// The operands are IEEE bits, and the callers are listed outermost first.
pub spec data Birth {
  operation: Operation,
  left: u64,
  right: u64,
  site: Int,
  callers: List<Address>,
  step: Int,
}

pub spec data Story { birth: Birth, left_cause: Birth?, right_cause: Birth? }

pub spec data Value { number: F64, story: Story? }

pub spec data State {
  cells: List<Value>,
  arrays: List<List<Value>>,
  callers: List<Address>,
  next: Int,
}

pub spec fn ordinary(number: F64) -> Value { Value { number, story: none } }

// Returns the state after that many instructions.
pub spec fn state_after(code: Code, steps: Int) -> State {
  decreases steps

  if steps > 0 { return state_after(code, steps - 1).advanced(code, steps) }
  State {
    cells: code.cells.map(word => ordinary(word.value())),
    arrays: range_list(0, code.array_count).map(_ => []),
    callers: [],
    next: 0,
  }
}

// A run, the variables that are shown with its events, and its quiet functions. The run doesn't
// depend on those.
pub spec data History { code: Code, shown: Shown, quiet: Quiet }

// Returns what the variables that are shown for a step held just before it. The first step is 1.
pub spec fn History.readings_at(self, step: Int) -> [Reading] {
  opaque

  state = state_after(@code, step - 1)
  @shown.variables(state.next, state.callers).map(cell => state.cell(cell).number.bits())
}

// Returns how many of that many steps swallow a bad value.
pub spec fn History.swallow_count(self, steps: Int) -> Int {
  decreases steps

  if steps <= 0 { return 0 }
  @swallow_count(steps - 1) + if state_after(@code, steps - 1).swallows(@code) { 1 } else { 0 }
}

// Returns how many of those happen while a quiet function is running, apart from NaNs' branches.
pub spec fn History.left_out_count(self, steps: Int) -> Int {
  decreases steps

  if steps <= 0 { return 0 }
  state = state_after(@code, steps - 1)
  is_left_out = state.swallows(@code)
    and @quiet.runs_quietly(state.next, state.callers)
    and not (state.instruction(@code) is :branch(_, _, _, _, _) and state.meets_nan(@code))
  @left_out_count(steps - 1) + if is_left_out { 1 } else { 0 }
}

pub proof fn counts_stand_still(history: History, first_step: Int, end: Int) {
  decreases end - first_step
  require 0 <= first_step <= end
  require every step in first_step..end {
    not state_after(history.code, step).swallows(history.code)
  }

  claim history.swallow_count(end) == history.swallow_count(first_step)
  claim history.left_out_count(end) == history.left_out_count(first_step)

  if end > first_step { counts_stand_still(history, first_step, end - 1) }
}

// An instruction that can't be carried out changes nothing.
pub spec fn State.advanced(self, code: Code, step: Int) -> State {
  opaque

  moved = State { ..self, next: @next + 1 }
  match @instruction(code) {
    :move(to, source) => moved.with_cell(to, @cell(source))
    :calculate(operation, to, left, right) =>
      moved.with_cell(to, calculate(operation, @cell(left), @cell(right), @next, @callers, step))
    :branch(comparison, when, left, right, target) => if comparison.holds(
      @cell(left).number,
      @cell(right).number,
    ) == when {
      State { ..self, next: target }
    } else {
      moved
    }
    :jump(target) => State { ..self, next: target }
    :call(target) => State { ..self, callers: @callers + [Address.of(@next) else 0], next: target }
    :leave => {
      caller = @callers.last() else return moved
      State { ..self, callers: @callers[..@callers.size - 1], next: caller + 1 }
    }
    :allocate(array, size) => {
      count = @whole(size, (1 << 32) + 1) else return moved
      moved.with_array(array, range_list(0, count).map(_ => ordinary(0.0)))
    }
    :load(to, array, index) => {
      at = @whole(index, @array(array).size) else return moved
      moved.with_cell(to, @array(array)[at])
    }
    :store(array, index, source) => {
      at = @whole(index, @array(array).size) else return moved
      moved.with_array(array, @array(array).with_item_at(at, @cell(source)))
    }
    :output(_) | :output_element(_, _) | :halt => moved
  }
}

// A bad result has the story of the earlier operand that's bad in the same way. If there's none,
// its story begins here, and an operand that's infinite is a cause. But if only one operand of min
// or max equals an infinite result, the result is a copy of that one.
pub spec fn calculate(
  operation: Operation,
  left: Value,
  right: Value,
  site: Int,
  callers: [Address],
  step: Int,
) -> Value {
  number = operation.apply(left.number, right.number)
  if number.is_finite() { return ordinary(number) }

  if operation is :min | :max and (left.number == number) != (right.number == number) {
    return Value { number, story: if left.number == number { left.story } else { right.story } }
  }

  (first, second) = (left.story_if_like(number), right.story_if_like(number))
  if first is some(a) and second is some(b) {
    return Value { number, story: if b.birth.step < a.birth.step { b } else { a } }
  }

  birth = Birth {
    operation,
    left: left.number.bits(),
    right: right.number.bits(),
    site,
    callers,
    step,
  }

  own = Story { birth, left_cause: left.story?.birth, right_cause: right.story?.birth }
  Value { number, story: first else second else own }
}

spec fn Value.story_if_like(self, bad: F64) -> Story? {
  if @number.is_nan() == bad.is_nan() { @story } else { none }
}

// Whether the next instruction compares a NaN or calculates with one.
pub spec fn State.meets_nan(self, code: Code) -> Bool {
  @instruction(code) is :branch(_, _, left, right, _) | :calculate(_, _, left, right)
    and (@cell(left).number.is_nan() or @cell(right).number.is_nan())
}

// Whether a bad value decides the next instruction's branch, or vanishes in its operation.
pub spec fn State.swallows(self, code: Code) -> Bool {
  match @instruction(code) {
    :branch(_, _, left, right, _) =>
      not (@cell(left).number.is_finite() and @cell(right).number.is_finite())
    :calculate(operation, _, left, right) =>
      vanishes(operation, @cell(left).number, @cell(right).number)
    else => false
  }
}

pub spec fn vanishes(operation: Operation, left: F64, right: F64) -> Bool {
  number = operation.apply(left, right)
  if left.is_nan() or right.is_nan() { return not number.is_nan() }
  if left.is_finite() and right.is_finite() { return false }
  number.is_finite() or (operation is :min | :max and left == -right)
}

// Whether the next instruction has something to tell: an output, a fault or the end.
pub spec fn State.pauses(self, code: Code) -> Bool {
  @instruction(code) is :output(_) | :output_element(_, _) | :halt or @faults(code)
}

pub spec fn State.faults(self, code: Code) -> Bool {
  match @instruction(code) {
    :allocate(_, size) => @whole(size, (1 << 32) + 1) is none
    :load(_, array, index) | :store(array, index, _) => @whole(index, @array(array).size) is none
    else => false
  }
}

// Returns the index in the next output's name, if it has one.
pub spec fn State.output_index(self, code: Code) -> Int? {
  :output_element(_, index) = @instruction(code) else return none
  @whole(index, 1 << 32)
}

pub spec fn State.instruction(self, code: Code) -> Instruction {
  code.instructions.get(@next) else :halt
}

pub spec fn State.cell(self, cell: Cell) -> Value { @cells.get(cell) else ordinary(0.0) }

pub spec fn State.array(self, array: Array) -> [Value] { @arrays.get(array) else [] }

spec fn State.whole(self, cell: Cell, limit: Int) -> Int? { whole_below(@cell(cell).number, limit) }

// Returns the number if it's one of 0, 1, 2… and less than the limit.
pub spec fn whole_below(number: F64, limit: Int) -> Int? {
  whole = try number.to_int()
  if 0 <= whole < limit and F64(whole) == number { whole } else { none }
}

spec fn State.with_cell(self, cell: Cell, value: Value) -> State {
  if cell < @cells.size { State { ..self, cells: @cells.with_item_at(cell, value) } } else { self }
}

spec fn State.with_array(self, array: Array, values: [Value]) -> State {
  if array < @arrays.size {
    State { ..self, arrays: @arrays.with_item_at(array, values) }
  } else {
    self
  }
}
