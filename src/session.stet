// Runs a program to its end, and prints its outputs as they come.
import ./agreement
import ./detail { Detail }
import ./footprint
import ./ledger { Ledger }
import ./machine { Allocation, Fault, Machine, Output }
import ./memory_limit { Budget, MemoryLimit }
import ./numeral
import ./outputs { OutputName }
import ./place { Address }
import ./plain
import ./program { Program }
import ./word { Word }

const batch_bytes = 1 << 16

pub type StepCount = Int where it >= 1

pub data Limits {
  max_steps: StepCount = Int.max_value(),
  detail: Detail = :all,
  memory: MemoryLimit? = none,
  slice_steps: StepCount = 1 << 16,  // between chances to interrupt the run
}

pub type Ending = finished | step_limit | interrupted | fault(Fault) | out_of_memory(Allocation?)

// What's left of a run for the report.
pub data Outcome { ending: Ending, machine: Machine, ledger: Ledger, detail: Detail }

// An infinity that was swallowed doesn't count, since it still gave a meaningful answer.
pub fn Outcome.found_bad_values(self) -> Bool {
  @ledger.bad_count > 0 or @machine.tracker.swallows.any((swallow, _) => swallow.is_nan)
}

// Returns the calls that led to where the run ended, outermost first, and then that instruction.
// One that failed is still unfinished, though the machine has moved past it.
pub fn Outcome.last_sites(self) -> List<Address> {
  @machine.callers + [if @ending is :fault(fault) { fault.site } else { @machine.next }]
}

// `print` gets whole lines, a batch at a time. The run is interrupted if it or `may_go_on` returns
// false.
pub fn run(
  program: Program,
  limits: Limits,
  print: fn(Str) -> Bool,
  may_go_on: fn() -> Bool,
) -> Outcome {
  // However the run ends, each NaN that the program has swallowed by then is recorded, unless it
  // vanished while a quiet function was running.
  claim agreement.has_recorded_all(
    result.machine.tracker, program.code, program.quiet, result.machine.steps,
  )

  // Each value that's kept for the report is the one that its variable held at that event's step.
  spec history = plain.History { code: program.code, shown: program.shown, quiet: program.quiet }
  claim identical(result.machine.history(), history)
  claim result.machine.tracker.is_true_to(history) and result.ledger.is_true_to(history)

  // Each swallow is counted once, in an entry or as left out, and only a quiet one is left out.
  claim agreement.has_counted_all(result.machine.tracker, history, result.machine.steps)

  // It ends for the reason that it gives.
  claim match result.ending {
    :finished =>
      plain.state_after(program.code, result.machine.steps - 1).instruction(program.code) is :halt
    :fault(fault) =>
      identical(result.machine.code, program.code) and result.machine.has_just_told(:fault(fault))
    :step_limit => result.machine.steps == limits.max_steps
    :out_of_memory(some(allocation)) => allocation.is_next(program.code, result.machine.steps)
    :out_of_memory(none) => limits.memory is not none
    :interrupted => true
  }

  // The records of bad values that are gone are never why it stops, unless its footprints are
  // wrong.
  claim if result.ending is :out_of_memory(_) {
    result.machine.holds_nothing_gone() or Budget.has_overrun returned true
  }

  var machine =
    Machine.new(program.code, program.shown, program.quiet, footprint.birth(limits.detail))
  var ledger = Ledger.new(limits.detail.max_groups())
  budget = limits.memory.map(limit => Budget.new(limit))
  var labels = Map<Address, Text>(), batch = "", slice_end = 0
  loop {
    pause = machine.run(slice_end, budget.map(memory => memory.room - ledger.bytes()))
    if pause is :no_room(_) { machine.compact() }
    if pause is :output(Output { site, index, value }) {
      label = labels.get_or_insert_by(site, () => program.excerpt(site))
      subscript = index.map(position => "[{position}]") else ""
      batch.add("{label}{subscript} = {numeral.of(value.value())}\n")
      enter(edit ledger, OutputName { site, index }, value, machine)
      if batch.size < batch_bytes { continue }
    }

    is_printed = batch.is_empty() or print(batch)
    batch.clear()
    ending: Ending = match pause {
      :halted => :finished
      :fault(fault) => :fault(fault)
      :no_room(allocation)
        if budget?.is_spent(machine.bytes() + ledger.bytes(), allocation?.size) == true =>
          :out_of_memory(allocation)
      :out_of_steps if slice_end == limits.max_steps => :step_limit
      _ if not is_printed or not may_go_on() => :interrupted
      _ if budget?.has_overrun() == true => :out_of_memory(none)
      :out_of_steps => {
        slice_end += min(limits.slice_steps, limits.max_steps - slice_end)
        continue
      }
      :output(_) | :no_room(_) => continue
    }

    return Outcome { ending, machine, ledger, detail: limits.detail }
  }
}

fn enter(edit ledger: Ledger, name: OutputName, value: Word, machine: Machine) {
  proved require machine.tracker.tracks(value) and ledger.is_true_to(machine.history())
  claim ledger.is_true_to(machine.history())

  ledger.add(name, machine.tracker.origin(value), () => machine.tracker.readings(value))
}
