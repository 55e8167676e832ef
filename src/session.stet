// Runs a program to its end, and prints its outputs as they come.
import ./agreement
import ./batch { Batch }
import ./detail { Detail }
import ./footprint
import ./ledger { Ledger }
import ./machine { Allocation, Fault, Machine, Output, Pause }
import ./memory_limit { Budget, MemoryLimit }
import ./outputs { OutputName }
import ./place { Address }
import ./plain
import ./program { Program }

pub type StepCount = Int where it >= 1

pub data Limits {
  max_steps: StepCount = Int.max_value(),
  detail: Detail = :all,
  memory: MemoryLimit? = none,
  slice_steps: StepCount = 1 << 16,  // between chances to interrupt the run
}

pub type Ending = finished | step_limit | interrupted | fault(Fault) | out_of_memory(Allocation?)

// What's left of a run for the report.
pub data Outcome { ending: Ending, machine: Machine, ledger: Ledger, detail: Detail }

// An infinity that was swallowed doesn't count, since it still gave a meaningful answer.
pub fn Outcome.found_bad_values(self) -> Bool {
  @ledger.bad_count > 0 or @machine.tracker.swallows.any((swallow, _) => swallow.is_nan)
}

// Returns the calls that led to where the run ended, outermost first, and then that instruction.
// One that failed is still unfinished, though the machine has moved past it.
pub fn Outcome.last_sites(self) -> List<Address> {
  @machine.callers + [if @ending is :fault(fault) { fault.site } else { @machine.next }]
}

// `print` gets whole lines, a batch at a time. The run is interrupted if it or `may_go_on` returns
// false.
pub fn run(
  program: Program,
  limits: Limits,
  print: fn(Str) -> Bool,
  may_go_on: fn() -> Bool,
) -> Outcome {
  // However the run ends, each NaN that the program has swallowed by then is recorded, unless it
  // vanished while a quiet function was running.
  claim agreement.has_recorded_all(
    result.machine.tracker, program.code, program.quiet, result.machine.steps,
  )

  // Each value that's kept for the report is the one that its variable held at that event's step.
  spec history = plain.History { code: program.code, shown: program.shown, quiet: program.quiet }
  claim identical(result.machine.history(), history)
  claim result.machine.tracker.is_true_to(history) and result.ledger.is_true_to(history)

  // Each swallow is counted once, in an entry or as left out, and only a quiet one is left out.
  claim agreement.has_counted_all(result.machine.tracker, history, result.machine.steps)

  // It ends for the reason that it gives.
  claim match result.ending {
    :finished =>
      plain.state_after(program.code, result.machine.steps - 1).instruction(program.code) is :halt
    :fault(fault) =>
      identical(result.machine.code, program.code) and result.machine.has_just_told(:fault(fault))
    :step_limit => result.machine.steps == limits.max_steps
    :out_of_memory(some(allocation)) => allocation.is_next(program.code, result.machine.steps)
    :out_of_memory(none) => limits.memory is not none
    :interrupted => true
  }

  // The records of bad values that are gone are never why it stops, unless its footprints are
  // wrong.
  claim if result.ending is :out_of_memory(_) {
    result.machine.holds_nothing_gone() or Budget.has_overrun returned true
  }

  var session = Session.new(program, limits), unprinted = Batch.new()
  loop {
    invariant session.machine.steps <= session.slice_end <= limits.max_steps

    pause = session.advance()
    if pause is :output(output) {
      unprinted.add(output, program)
      if not unprinted.is_full() { continue }
    }

    is_printed = unprinted.send(print)
    if session.ending_at(pause) is some(ending) { return session.end(ending) }
    if not is_printed or not may_go_on() { return session.end(:interrupted) }
    if session.has_overrun() { return session.end(:out_of_memory(none)) }
    if pause is :out_of_steps { session.start_slice() }
  }
}

// A run that's under way.
type Session {
  limits: Limits,
  machine: Machine,
  ledger: Ledger,
  budget: Budget?,
  slice_end: Int = 0,
}

fn Session.new(program: Program, limits: Limits) -> Session {
  machine = Machine.new(program.code, program.shown, program.quiet, footprint.birth(limits.detail))

  // The budget has to allow for what the machine took.
  budget = limits.memory.map(Budget.new)
  Session { limits, machine, ledger: Ledger.new(limits.detail.max_groups()), budget }
}

// Runs to the next pause. It enters an output in the ledger, and makes room if that was lacking.
inline fn Session.advance(edit self) -> Pause {
  pause = @machine.run(@slice_end, @budget.map(budget => budget.room - @ledger.bytes()))
  if pause is :output(output) { enter(edit @ledger, output, @machine) }
  if pause is :no_room(_) { @machine.compact() }
  pause
}

// Returns none if the run could go on after that pause.
fn Session.ending_at(self, pause: Pause) -> Ending? {
  match pause {
    :halted => :finished
    :fault(fault) => :fault(fault)
    :no_room(allocation) if @is_out_of_memory(allocation) => :out_of_memory(allocation)
    :out_of_steps if @slice_end == @limits.max_steps => :step_limit
    :output(_) | :no_room(_) | :out_of_steps => none
  }
}

fn Session.is_out_of_memory(self, allocation: Allocation?) -> Bool {
  @budget is some(budget) and budget.is_spent(@machine.bytes() + @ledger.bytes(), allocation?.size)
}

fn Session.has_overrun(self) -> Bool {
  claim if result { @budget is not none }

  @budget is some(budget) and budget.has_overrun()
}

fn Session.start_slice(edit self) {
  @slice_end += min(@limits.slice_steps, @limits.max_steps - @slice_end)
}

fn Session.end(take self, take ending: Ending) -> Outcome {
  Outcome { ending, machine: @machine, ledger: @ledger, detail: @limits.detail }
}

inline fn enter(edit ledger: Ledger, output: Output, machine: Machine) {
  proved require machine.tracker.tracks(output.value) and ledger.is_true_to(machine.history())
  claim ledger.is_true_to(machine.history())

  Output { site, index, value } = output
  ledger.add(
    OutputName { site, index },
    machine.tracker.origin(value),
    () => machine.tracker.readings(value),
  )
}
