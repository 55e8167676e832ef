// Runs a program to its end, and prints its outputs as they come.
import ./ledger { Ledger, OutputName }
import ./machine { Fault, Machine, Output }
import ./numeral
import ./place { Address }
import ./program { Program }

pub type Ending = finished | fault(Fault)

// What's left of a run for the report.
pub data Outcome { ending: Ending, machine: Machine, ledger: Ledger }

// An infinity that was swallowed doesn't count, since it still gave a meaningful answer.
pub fn Outcome.found_bad_values(self) -> Bool {
  @ledger.bad_count > 0 or @machine.tracker.swallows.any((swallow, _) => swallow.is_nan)
}

pub fn run(program: Program, max_groups: Int?, print: fn(Str)) -> Outcome {
  var machine = Machine.new(program.code), ledger = Ledger.new(max_groups)
  var labels = Map<Address, Text>()
  loop {
    match machine.run(Int.max_value()) {
      :output(Output { site, index, value }) => {
        label = labels.get_or_insert_by(site, () => program.excerpt(site))
        subscript = index.map(position => "[{position}]") else ""
        print("{label}{subscript} = {numeral.of(value.value())}")
        ledger.add(OutputName { site, index }, machine.tracker.origin(value))
      }
      :out_of_steps => panic("a run can't take 2^63 steps")
      :halted => return Outcome { ending: :finished, machine, ledger }
      :fault(fault) => return Outcome { ending: :fault(fault), machine, ledger }
    }
  }
}
