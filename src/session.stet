// Runs a program to its end, and prints its outputs as they come.
import ./machine { Machine }
import ./numeral
import ./program { Program }

pub fn run(program: Program, print: fn(Str)) {
  var machine = Machine.new(program.code)
  while machine.run(Int.max_value()) is :output(output) {
    print("{program.excerpt(output.site)} = {numeral.of(output.value.value())}")
  }
}
