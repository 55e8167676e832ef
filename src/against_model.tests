// Runs invented simulations, and compares them with the model. `check_findings` compares what the
// machine records, and `check_report` what the command prints.
import ./captured { report_of }
import ./compiler
import ./detail { Detail }
import ./invented { Kind }
import ./machine { Machine }
import ./model { Crash, Findings, Story, Swallowed }
import ./model_report
import ./place { Address, Place }
import ./program { Program }
import ./report { Section }
import ./session { Limits }
import ./tracker { Event, Tracker }
import ./word { Word }

fn Program.lines_of(self, tracker: Tracker, place: Place) -> List<Int> {
  @lines_at(tracker.callers(place) + [place.site])
}

fn Program.lines_at(self, addresses: [Address]) -> List<Int> {
  addresses.map(address => @listing.position(@sites[address].span.at).line)
}

fn Program.story_of(
  self,
  tracker: Tracker,
  event: Event,
  causes: [Event?] = [none, none],
) -> Story {
  Story {
    symbol: event.operation.symbol,
    lines: @lines_of(tracker, event.place),
    operands: [event.left, event.right][..event.operation.arity],
    causes: causes[..event.operation.arity].map(
      cause => cause.map(birth => @story_of(tracker, birth))
    ),
  }
}

fn Program.story_behind(self, tracker: Tracker, word: Word) -> Story? {
  origin = try tracker.origin(word)
  @story_of(tracker, origin.birth, [origin.left_cause, origin.right_cause])
}

// Pauses after every `stride` steps, and after each output. It then sweeps, or at every third step
// compacts.
fn Program.findings(self, stride: Int) -> Findings {
  var machine = Machine.new(@code, @shown), findings = Findings {}
  loop {
    match machine.run(machine.steps + stride) {
      :output(output) => {
        story = @story_behind(machine.tracker, output.value)
        findings.outputs.push((output.value.value().bits(), story))
      }
      :out_of_steps => {}
      :halted => break
      :no_room(_) => panic("this machine has no limit")
      :fault(fault) => {
        findings.crash = Crash {
          lines: @lines_at(fault.callers + [fault.site]),
          index: fault.value.value().bits(),
          story: @story_behind(machine.tracker, fault.value),
        }

        break
      }
    }

    if machine.steps % 3 == 0 { machine.compact() } else { machine.sweep() }
  }

  for swallow, tally in machine.tracker.swallows {
    key = Swallowed {
      lines: @lines_of(machine.tracker, swallow.place),
      answer: if swallow.effect is :decided(_, answer) { some(answer) } else { none },
      is_nan: swallow.is_nan,
      born: @lines_of(machine.tracker, swallow.source),
    }

    findings.swallows[key] = tally.count
  }

  findings
}

fn check_findings(seed: u64) -> ignorable Findings {
  simulation = invented.simulation(seed)
  (program, expected) =
    (compiler.compile(simulation.source), model.run(simulation.routines).findings)
  for stride in [1, 1_000_000] { expect program.findings(stride) == expected }
  expected
}

test "results, origins and swallows match the model" (seed: u64) { check_findings(seed) }

test "the invented simulations reach the cases that matter" {
  runs = List.filled_by(100, seed => check_findings(u64(seed)))
  stories = runs.flat_map(run => run.outputs.filter_map(output => output.1))
  expect stories.any(story => story.causes.count(cause => cause is not none) == 2)
    and stories.any(story => story.lines.size == 3)
  expect runs.any(run => run.crash?.story is not none)
  expect runs.count(run => run.crash is none) > 60
  kinds: List<(Bool?, Bool)> = [(true, true), (false, true), (none, true), (none, false)]
  for (answer, is_nan) in kinds {
    expect runs.any(
      run => run.swallows.any((key, _) => key.answer == answer and key.is_nan == is_nan)
    )
  }
}

// Leaves out what the model doesn't know: steps, columns and excerpts.
fn without_details(line: Str) -> Text {
  if line.cut_text("a.sim:") is (lead, some(place)) { return "{lead}line {place.cut(':').0}" }
  if line.cut_text(" after ") is (lead, some(rest)) { return "{lead}.{rest.cut('.').1 else ""}" }
  (lead, some(rest)) = line.cut_text(", at step ") else return line
  "{lead}{rest[rest.find_or_end(' ')..]}"
}

fn check_report(seed: u64, kind: Kind, detail: Detail, quiet: [Text] = []) -> ignorable Text {
  simulation = invented.simulation(seed, kind)
  watched = simulation.some_variables(seed)
  expected = model.run(simulation.routines, watched, quiet)
  run = captured.run(simulation.source, Limits { detail, slice_steps: 7 }, watched, quiet)
  max_groups = if detail is :brief(count) { some(count) } else { none }

  expect run.printed == model_report.outputs(expected)
  expect run.report.lines().map(without_details) == model_report.lines(expected, max_groups)
  expect run.outcome.found_bad_values() == model_report.found_bad_values(expected)
  run.report
}

test "the outputs and the report of an invented simulation match the model" (seed: u64) {
  check_report(seed, each(Kind.plain, :must_fail), each(Detail.all, :brief(1), :brief(3)))
}

test "they match it with quiet functions too" (seed: u64) {
  quiet = invented.some_functions(seed)
  check_report(seed, each(Kind.plain, :must_fail), each(Detail.all, :brief(3)), quiet)
}

test "they match it where a run fails deep in its calls and blocks" (seed: u64) {
  quiet = each([], invented.some_functions(seed))
  check_report(seed, :reckless, each(Detail.all, :brief(1)), quiet)
}

test "those runs often fail while functions and blocks hold bad values" {
  reports = List.filled_by(400, seed => check_report(u64(seed), :reckless, :all))
  lists = reports.flat_map(report => report.lines().filter(line => line.starts_with("Held in")))
  expect lists.count(list => list.contains(" in f")) > 30
  expect lists.any(list => list.contains(" in f2, ") and list.contains(" in f0"))
}

test "quiet functions change no count of steps or outputs, and often leave something out" {
  var shortened_count = 0
  for seed in u64(0)..100 {
    report = check_report(seed, :plain, :brief(3), quiet: invented.some_functions(seed))
    expect report.lines()[0] == check_report(seed, :plain, :brief(3)).lines()[0]
    if report.contains("\nSwallows left out") { shortened_count += 1 }
  }

  expect shortened_count > 25
}

test "watching only adds its own lines to a report" (seed: u64) {
  simulation = invented.simulation(seed, each(Kind.plain, :must_fail))
  report = report_of([simulation.source], :brief(3), simulation.some_variables(seed))
  expect report.lines().filter(line => not line.trim().starts_with("watching ")).join("\n")
    == report_of([simulation.source], :brief(3))
}

test "the invented simulations reach every part of the report" {
  reports = List.filled_by(300, seed => check_report(u64(seed), :plain, :brief(1))).join("")
  for section in Section.all { expect reports.contains(section.title) }
  for part in ["Later births", "both operands", "its right operand", "] to ", "Why it failed"] {
    expect reports.contains(part)
  }

  expect reports.contains("max(-inf, inf) gave inf") or reports.contains("min(inf, -inf) gave -inf")
  expect reports.contains("\nHeld in ")
  expect reports.contains(" with p = ")
    and reports.contains(" with v")
    and reports.contains(" watching v")
  expect reports.contains("came from origin") and reports.contains("came from another birth")
}
