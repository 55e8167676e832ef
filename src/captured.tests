// Runs a simulation for the other tests, and catches its outputs and its report.
import unix { Stderr }
import ./compiler
import ./detail { Detail }
import ./report
import ./session { Limits, Outcome }

type Capture { bytes: List<u8> = [] }

Capture is Stderr {
  fn write(edit self, bytes: [u8]) -> Stderr.write {
    @bytes.extend(bytes)
    :done
  }
}

pub data Run { outcome: Outcome, printed: Text, report: Text }

// The run is interrupted at its first batch of outputs unless it `can_print`.
pub fn run(
  source: Str,
  limits: Limits = Limits {},
  watched: [Text] = [],
  quiet: [Text] = [],
  can_print: Bool = true,
) -> Run {
  var program = compiler.compile(source), printed = "", capture = Capture {}
  program.watch(watched)
  program.make_quiet(quiet)
  outcome = session.run(
    program,
    limits,
    lines => {
      printed.add(lines)
      can_print
    },
    () => true,
  )

  with Stderr = edit capture {
    report.write("a.sim", program, outcome) catch _ { panic("no write fails") }
  }

  Run { outcome, printed, report: capture.bytes.utf8_lossy() }
}

pub fn report_of(
  lines: [Str],
  detail: Detail = :all,
  watched: [Text] = [],
  quiet: [Text] = [],
) -> Text {
  run(lines.join("\n"), Limits { detail }, watched, quiet).report.trim_end()
}
