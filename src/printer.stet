// Prints a run's outputs. `Console.print` would end the program on a full disk, and would ignore
// signals for as long as nothing reads the outputs. Either would lose the report.
import system { Stdout }
import tasks

const patience = 2s  // with the reader, once a signal has come

pub table Loss | message: LogLine {
  closed       | "the pipe was closed"
  unread       | "nothing was reading them"
  full         | "the disk is full"
  failed       | "they couldn't be written"
}

// Returns none if all of it was written.
pub fn print(lines: Str) -> Loss? {
  first_try = write(lines)
  match if first_try is :canceled { write_after_signal(lines) } else { first_try } {
    :done => none
    :failed(:closed) => :closed
    :failed(:full) => :full
    :failed(_) | :malformed => :failed
    :torn(_) | :canceled | :timed_out => :unread
  }
}

fn write(lines: Str) -> Stdout.write_unbuffered { Stdout.write_unbuffered(lines, patience.ms()) }

// The inner limit is the real one. Reaching the outer one would log a warning.
fn write_after_signal(lines: Str) -> Stdout.write_unbuffered {
  match tasks.uncanceled(10 * patience, () => tasks.within(patience, () => write(lines))) {
    :whole(answer) | :cut_short(answer) => answer
  }
}
