// birthplace FILE
//
// Runs a simulation, and prints its outputs on standard output.
import cli
import io
import scan
import ./compiler
import ./session

const cannot_start: u8 = 2

// Runs a simulation, and traces each NaN and infinity back to the operation that created it.
data Options {
  file: cli.File,  // the simulation
}

Options is cli.Cli { file as "FILE" }

fn main() -> u8 {
  options = cli.read<Options>("birthplace") catch e { return cli.report(e) }
  source = io.read_text(options.file.path()) catch e {
    return io.report(cannot_start, "birthplace: {e}")
  }

  program = compiler.compile(source) catch mistake {
    position = scan.position(source, mistake.at)
    io.print_error("{options.file.text()}:{position.line}:{position.column}: {mistake.message}")
    return cannot_start
  }

  session.run(program, line => Console.print(line))
  0
}
