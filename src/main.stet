// birthplace FILE
//
// Runs a simulation. Its outputs go to standard output, and the report goes to standard error.
import cli
import io
import scan
import ./compiler
import ./report
import ./session

const found_bad_values: u8 = 1
const cannot_start: u8 = 2
const ended_early: u8 = 3

const groups_per_family = 3

// Runs a simulation, and traces each NaN and infinity back to the operation that created it.
data Options {
  file: cli.File,  // the simulation
  all: Bool,       // list every set of operands and every output that it reached
}

Options is cli.Cli { file as "FILE" }

fn main() -> u8 {
  options = cli.read<Options>("birthplace") catch e { return cli.report(e) }
  source = io.read_text(options.file.path()) catch e {
    return io.report(cannot_start, "birthplace: {e}")
  }

  program = compiler.compile(source) catch mistake {
    position = scan.position(source, mistake.at)
    io.print_error("{options.file.text()}:{position.line}:{position.column}: {mistake.message}")
    return cannot_start
  }

  max_groups = if options.all { none } else { some(groups_per_family) }
  outcome = session.run(program, max_groups, line => Console.print(line))
  io.print_error(report.write(options.file.text(), program, outcome, options.all).trim_end())
  if outcome.ending is not :finished { return ended_early }
  if outcome.found_bad_values() { found_bad_values } else { 0 }
}
