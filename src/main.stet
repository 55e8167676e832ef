// birthplace [--all] [--max-steps N] [--watch NAMES] [--quiet NAMES] FILE
//
// Runs a simulation. Its outputs go to standard output, and the report goes to standard error.
import cli
import io
import printf
import scan
import tasks
import ./compiler
import ./detail
import ./memory_limit
import ./printer { Loss }
import ./program { Program, UnknownName }
import ./report
import ./session { Limits, StepCount }
import ./stopping
import ./tokens

const found_bad_values: u8 = 1
const cannot_start: u8 = 2
const ended_early: u8 = 3
const out_of_cpu_time: u8 = 152  // A shell shows this for a command that SIGXCPU ended.

const byte_order_mark = "\u{FEFF}"

// Runs a simulation, and traces each NaN and infinity back to the operation that created it.
data Options {
  file: cli.File,         // the simulation
  all: Bool,              // list every set of operands and every output that it reached
  max_steps: StepCount?,  // stop and report after N instructions
  watch: List<Text>,      // show these top-level variables with each event, as in t,dt
  quiet: List<Text>,      // leave out these functions' swallows, except branches decided by a NaN
}

Options is cli.Cli {
  file as "FILE", watch as "--watch NAMES", quiet as "--quiet NAMES"
}

fn main() -> u8 {
  options = cli.read<Options>("birthplace") catch e { return cli.report(e) }
  source = read_source(options.file.path()) catch e {
    return io.report(cannot_start, "birthplace: {e}")
  }

  var program = compiler.compile(source) catch mistake {
    position = scan.position(source, mistake.at)
    io.print_error("{options.file.text()}:{position.line}:{position.column}: {mistake.message}")
    return cannot_start
  }

  program.watch(names_in(options.watch)) catch unknown { return refuse("--watch", unknown) }
  program.make_quiet(names_in(options.quiet)) catch unknown { return refuse("--quiet", unknown) }

  // A NaN can keep a loop going forever, so a run that's stopped has to be reported too.
  (exit_code, received) = stopping.until_signal(() => run_and_report(program, options))

  // Raising SIGXCPU again races with the runtime's own exit, so that one always gets its exit code.
  if received is some(:xcpu) { return out_of_cpu_time }
  if received is some(signal) { Signals.exit_with_signal(signal) }
  exit_code
}

fn read_source(file: Path) -> Text {
  claim if succeeds { not result.bytes.has('\r') }

  tokens.with_line_feeds(io.read_text(file).trim_prefix(byte_order_mark))
}

// An option may be given more than once, each time with a list such as "t,dt".
fn names_in(lists: [Text]) -> List<Text> {
  lists.flat_map(list => list.split(',').map(name => "{name}"))
}

fn refuse(option: Str, unknown: UnknownName) -> u8 {
  quoted = "\"{printf.replace_control_chars(unknown.name)}\""
  io.print_error("birthplace: {option}: {quoted} isn't {unknown.expected}")
  cannot_start
}

fn run_and_report(program: Program, options: Options) -> u8 {
  // However the run ends, its report goes to standard error, or else the exit code owns up.
  claim any session.run(ran, _, _, _) returned _ { identical(ran, program) }
  claim report.write returned _ or (report.write failed _ and result == ended_early)
  claim before report.write(_, described, reported) {
    identical(described, program)
      and last session.run returned outcome
      and identical(reported, outcome)
  }

  // It exits with 0 only if the run finished, with no entry for a NaN that was swallowed.
  claim if result == 0 {
    any session.run(_, _, _, _) returned outcome {
      outcome.ending is :finished
        and every swallow, _ in outcome.machine.tracker.swallows { not swallow.is_nan }
    }
  }

  // No print could end the program or hold it up before then, as one to `Console` can.
  claim never uses Stdout except [printer.print]

  file = printf.replace_control_chars(options.file.text())
  limits = Limits {
    max_steps: options.max_steps else Int.max_value(),
    detail: if options.all { :all } else { detail.usual },
    memory: memory_limit.of_process(file, program),
  }

  var loss: Loss? = none
  outcome = session.run(
    program,
    limits,
    lines => {
      loss = printer.print(lines)
      loss is none
    },
    () => tasks.yield_now(),
  )

  report.write(file, program, outcome) catch unsent {
    if unsent.reason is :closed { Signals.exit_with_signal(:pipe) }
    return ended_early
  }

  if loss is some(reason) {
    if reason is not :closed {
      return io.report(ended_early, "birthplace: outputs were lost: {reason.message}")
    }

    Signals.exit_with_signal(:pipe)
  }

  if outcome.ending is not :finished { return ended_early }
  if outcome.found_bad_values() { found_bad_values } else { 0 }
}
