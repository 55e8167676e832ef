// Runs a program to its end, and prints its outputs as they come.
import ./ledger { Ledger, OutputName }
import ./machine { Fault, Machine, Output }
import ./numeral
import ./place { Address }
import ./program { Program }

pub type StepCount = Int where it >= 1

pub data Limits {
  max_steps: StepCount = Int.max_value(),
  max_groups: Int? = none,           // for each operation and list of callers
  slice_steps: StepCount = 1 << 16,  // between chances to interrupt the run
}

pub type Ending = finished | step_limit | interrupted | fault(Fault)

// What's left of a run for the report.
pub data Outcome { ending: Ending, machine: Machine, ledger: Ledger }

// An infinity that was swallowed doesn't count, since it still gave a meaningful answer.
pub fn Outcome.found_bad_values(self) -> Bool {
  @ledger.bad_count > 0 or @machine.tracker.swallows.any((swallow, _) => swallow.is_nan)
}

pub fn run(program: Program, limits: Limits, print: fn(Str), may_go_on: fn() -> Bool) -> Outcome {
  var machine = Machine.new(program.code), ledger = Ledger.new(limits.max_groups)
  var labels = Map<Address, Text>(), slice_end = 0
  loop {
    match machine.run(slice_end) {
      :output(Output { site, index, value }) => {
        label = labels.get_or_insert_by(site, () => program.excerpt(site))
        subscript = index.map(position => "[{position}]") else ""
        print("{label}{subscript} = {numeral.of(value.value())}")
        ledger.add(OutputName { site, index }, machine.tracker.origin(value))
      }
      :out_of_steps => {
        if slice_end == limits.max_steps { return Outcome { ending: :step_limit, machine, ledger } }
        if not may_go_on() { return Outcome { ending: :interrupted, machine, ledger } }
        slice_end += min(limits.slice_steps, limits.max_steps - slice_end)
      }
      :halted => return Outcome { ending: :finished, machine, ledger }
      :fault(fault) => return Outcome { ending: :fault(fault), machine, ledger }
    }
  }
}
