// Runs a program's instructions.
import ./agreement { agrees, has_counted_all, has_recorded_all, is_recorded }
import ./code { Array, Cell, Code, Instruction }
import ./detail
import ./footprint
import ./memory_limit { fits }
import ./place { Address, Here }
import ./plain { History, state_after }
import ./quiet { Quiet }
import ./shown { Reading, Shown }
import ./sprint { Progress, Setting }
import ./tracker { Tracker }
import ./word { Word }

pub const max_array_size = 1 << 32

pub data Output { site: Address, index: Int?, value: Word }

pub type Misuse = bad_size | bad_index(array_size: Size)

// An instruction that couldn't use `value`. Its callers are listed outermost first.
pub data Fault {
  misuse: Misuse,
  value: Word,
  site: Address,
  callers: List<Address>,
  readings: List<Reading>,
}

// An array that's about to be made. Its instruction hasn't been run.
pub data Allocation { size: Size, site: Address }

// Why `run` returned. After the first two, it can be called again. `no_room` has no allocation if
// it's the tracker that has grown too large.
pub type Pause = output(Output) | out_of_steps | halted | fault(Fault) | no_room(Allocation?)

pub type Machine {
  instructions: List<Instruction>,
  shown: Shown,
  quiet: Quiet,
  pub readonly cells: List<Word>,
  pub readonly arrays: List<List<Word>>,
  pub readonly callers: List<Address> = [],
  pub readonly next: Address = 0,
  array_bytes: Size = 0,
  pub readonly steps: Int = 0,
  pub readonly tracker: Tracker,
  pub readonly code: ProofOnly<Code>,
}
  claim @instructions == @code.instructions and @steps >= 0
  // After any number of steps, each value has the number and the origin that it has in the plain
  // machine.
  claim agrees(state_after(@code, @steps), @tracker, @cells, @arrays, @callers, @next)
  // Each branch that a NaN has decided is recorded, and so is each NaN that has vanished while no
  // quiet function was running.
  claim has_recorded_all(@tracker, @code, @quiet, @steps)
  // Each swallow is counted once, in an entry or as left out, and only a quiet one is left out.
  claim has_counted_all(@tracker, History { code: @code, shown: @shown, quiet: @quiet }, @steps)
  // The values kept with each birth and swallow are those that the plain machine had at its step.
  claim @tracker.is_true_to(History { code: @code, shown: @shown, quiet: @quiet })
  claim every method {
    identical(@code, old @code) and identical(@shown, old @shown) and identical(@quiet, old @quiet)
  }
  // At every point in a run, no new birth can overwrite the origin of a value in memory.
  claim every word in @cells { @tracker.tracks(word) }
  claim every array in @arrays {
    every word in array { @tracker.tracks(word) }
  }
  // No swallow is ever forgotten.
  claim every method { @tracker.keeps_swallows_of(old @tracker) }

pub fn Machine.new(
  code: Code,
  shown: Shown,
  quiet: Quiet = Quiet {},
  birth_bytes: u16 = footprint.birth(detail.usual),
) -> Machine {
  claim identical(result.history(), History { code, shown, quiet }) and result.steps == 0

  Machine {
    code: proof_only(code),
    instructions: code.instructions,
    shown,
    quiet,
    cells: code.cells,
    arrays: List.filled(code.array_count, List<Word>()),
    tracker: Tracker.new(birth_bytes),
  }
}

// Runs until there's something to tell, or `last_step` steps have been taken since the start. It
// also stops once it needs more than `room` bytes.
pub fn Machine.run(edit self, last_step: Int, room: Int? = none) -> Pause {
  // It stops just where the plain machine first has something to tell, and tells the same.
  claim @is_silent(
    old @steps,
    if result is :out_of_steps | :no_room(_) { @steps } else { @steps - 1 },
  )
  claim @has_just_told(result)
  claim match result {
    :out_of_steps => @steps == max(old @steps, last_step)
    :no_room(allocation) => old @steps <= @steps < last_step
      and room is some(bytes)
      and @bytes() + footprint.element * (allocation?.size else 0) > bytes
    else => old @steps < @steps <= last_step
  }

  loop {
    invariant @is_silent(old @steps, @steps) and old @steps <= @steps <= max(old @steps, last_step)
    invariant identical(@code, old @code) and @tracker.keeps_swallows_of(old @tracker)

    @sprint(last_step)
    if @steps >= last_step { return :out_of_steps }
    if room is some(bytes) {
      if not fits(bytes, @bytes(), none) { return :no_room(none) }
      if @next_allocation() is some(allocation) and not fits(bytes, @bytes(), allocation.size) {
        return :no_room(allocation)
      }
    }

    if @step() is some(pause) { return pause }
    if @tracker.is_sweep_due() { @sweep() }
  }
}

pub spec fn Machine.history(self) -> History {
  History { code: @code, shown: @shown, quiet: @quiet }
}

spec fn Machine.is_silent(self, first_step: Int, end: Int) -> Bool {
  every step in first_step..end { not state_after(@code, step).pauses(@code) }
}

// Whether the pause is what the plain machine's latest instruction had to tell.
pub spec fn Machine.has_just_told(self, pause: Pause) -> Bool {
  state = state_after(@code, @steps - 1)
  match pause {
    :output(output) => output.site == state.next
      and state.instruction(@code) is :output(source) | :output_element(source, _)
      and identical(@tracker.meaning(output.value), state.cell(source))
      and @tracker.tracks(output.value)
      and @tracker.has_pinned_origin(output.value)
      and output.index == state.output_index(@code)
    :fault(fault) => state.faults(@code)
      and fault.site == state.next
      and fault.callers == state.callers
      and fault.readings == @history().readings_at(@steps)
      and match state.instruction(@code) {
        :allocate(_, size) =>
          fault.misuse is :bad_size and identical(@tracker.meaning(fault.value), state.cell(size))
        :load(_, array, index) | :store(array, index, _) => fault.misuse
            == :bad_index(state.array(array).size)
          and identical(@tracker.meaning(fault.value), state.cell(index))
        else => false
      }
    :halted => state.instruction(@code) is :halt
    :no_room(some(allocation)) => allocation.is_next(@code, @steps)
    :no_room(none) | :out_of_steps => true
  }
}

// Whether the plain machine is about to make that array, after that many steps.
pub spec fn Allocation.is_next(self, code: Code, steps: Int) -> Bool {
  state = state_after(code, steps)
  @site == state.next
    and state.instruction(code) is :allocate(_, size)
    and state.cell(size).number == F64(@size)
}

pub fn Machine.bytes(self) -> Int { @array_bytes + @tracker.bytes() }

fn Machine.next_allocation(self) -> Allocation? {
  :allocate(_, cell) = @instructions[@next] else return none
  Allocation { size: try @cells[cell].whole_below(max_array_size + 1), site: @next }
}

fn Machine.sprint(edit self, last_step: Int) {
  claim @is_silent(old @steps, @steps) and old @steps <= @steps <= max(old @steps, last_step)

  start = Progress { next: @next, steps_left: last_step - @steps }
  spec setting = Setting { code: @code, tracker: @tracker, last_step }
  reached =
    sprint.run(@instructions, edit @cells, edit @arrays, edit @callers, start, proof_only(setting))
  @next = reached.next
  @steps = last_step - reached.steps_left
  proof plain.counts_stand_still(
    History { code: @code, shown: @shown, quiet: @quiet },
    old @steps,
    @steps,
  )
}

// Frees the records of bad values that are gone. It's safe between any two steps.
pub fn Machine.sweep(edit self) {
  @tracker.sweep(@cells, @arrays)
  if @tracker.is_oversized() { @compact() }
}

// Gives back the memory of those records too. It's also safe between any two steps.
pub fn Machine.compact(edit self) {
  claim @steps == old @steps and @holds_nothing_gone()

  @tracker.compact(edit @cells, edit @arrays)
}

// Whether each of its records is one that a value in memory needs.
pub spec fn Machine.holds_nothing_gone(self) -> Bool { @tracker.has_only_live(@cells, @arrays) }

// Runs any one instruction, with full tracking.
fn Machine.step(edit self) -> Pause? {
  claim @tracker.keeps_records_of(old @tracker) and @steps == old @steps + 1
  claim if result is some(pause) {
    pause is not (:out_of_steps | :no_room(_)) and @has_just_told(pause)
  } else {
    @is_silent(old @steps, @steps)
  }

  site = @next
  @next += 1
  @steps += 1
  here = Here { site, callers: @callers, step: @steps, cells: @cells, shown: @shown, quiet: @quiet }
  match @instructions[site] {
    :move(to, source) => @cells[to] = @cells[source]
    :calculate(operation, to, left, right) => {
      @cells[to] = @tracker.calculate(operation, @cells[left], @cells[right], here)
      proof agreement.memory_keeps_its_meaning(old @tracker, @tracker, old @cells, @arrays)
      prove agrees(state_after(@code, @steps), @tracker, @cells, @arrays, @callers, @next)
      proof agreement.records_stay(old @tracker, @tracker, @code, @quiet, old @steps)
      prove is_recorded(@tracker, @code, @quiet, state_after(@code, old @steps))
    }
    :branch(comparison, when, left, right, target) => {
      if @tracker.compare(comparison, @cells[left], @cells[right], here) == when { @next = target }
      proof agreement.memory_keeps_its_meaning(old @tracker, @tracker, @cells, @arrays)
      prove agrees(state_after(@code, @steps), @tracker, @cells, @arrays, @callers, @next)
      proof agreement.records_stay(old @tracker, @tracker, @code, @quiet, old @steps)
      prove is_recorded(@tracker, @code, @quiet, state_after(@code, old @steps))
    }
    :jump(target) => @next = target
    :call(target) => {
      @callers.push(site)
      @next = target
    }
    :leave => @next = (@callers.pop() else panic("only a function's code leaves")) + 1
    :allocate(array, size) => {
      count =
        @cells[size].whole_below(max_array_size + 1) else return fault_at(here, :bad_size, size)
      @arrays[array] = List.filled(count, word.zero)
      @array_bytes += footprint.element * count
    }
    :load(to, array, index) => {
      at = @cells[index].whole_below(@arrays[array].size) else return @bad_index(array, index, here)
      @cells[to] = @arrays[array][at]
    }
    :store(array, index, source) => {
      at = @cells[index].whole_below(@arrays[array].size) else return @bad_index(array, index, here)
      @arrays[array][at] = @cells[source]
    }
    :output(source) => return @output(source, none, site)
    :output_element(source, index) => {
      at = @cells[index].whole_below(max_array_size) else panic("a load checked this index")
      return @output(source, at, site)
    }
    :halt => return :halted
  }

  none
}

fn Machine.output(edit self, source: Cell, index: Int?, site: Address) -> Pause {
  @tracker.pin(@cells[source])
  :output(Output { site, index, value: @cells[source] })
}

fn Machine.bad_index(self, array: Array, index: Cell, here: Here) -> Pause {
  fault_at(here, :bad_index(@arrays[array].size), index)
}

fn fault_at(here: Here, misuse: Misuse, cell: Cell) -> Pause {
  value = here.cells[cell]
  :fault(Fault { misuse, value, site: here.site, callers: here.callers, readings: here.readings() })
}
