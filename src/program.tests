// Compiles and runs invented simulations, and compares all that's found with the model.
import ./compiler
import ./invented
import ./machine { Machine }
import ./model { Crash, Findings, Story, Swallowed }
import ./place { Address, Place }
import ./word { Word }
import ./tracker { Event, Tracker }

fn Program.lines_of(self, tracker: Tracker, place: Place) -> List<Int> {
  @lines_at(tracker.callers(place) + [place.site])
}

fn Program.lines_at(self, addresses: [Address]) -> List<Int> {
  addresses.map(address => @listing.position(@sites[address].span.at).line)
}

fn Program.story_of(
  self,
  tracker: Tracker,
  event: Event,
  causes: [Event?] = [none, none],
) -> Story {
  Story {
    symbol: event.operation.symbol,
    lines: @lines_of(tracker, event.place),
    operands: [event.left, event.right][..event.operation.arity],
    causes: causes[..event.operation.arity].map(
      cause => cause.map(birth => @story_of(tracker, birth))
    ),
  }
}

fn Program.story_behind(self, tracker: Tracker, word: Word) -> Story? {
  origin = try tracker.origin(word)
  @story_of(tracker, origin.birth, [origin.left_cause, origin.right_cause])
}

// Pauses after every `stride` steps, and after each output. It then sweeps, or at every third step
// compacts.
fn Program.findings(self, stride: Int) -> Findings {
  var machine = Machine.new(@code, @scopes), findings = Findings {}
  loop {
    match machine.run(machine.steps + stride) {
      :output(output) => {
        story = @story_behind(machine.tracker, output.value)
        findings.outputs.push((output.value.value().bits(), story))
      }
      :out_of_steps => {}
      :halted => break
      :no_room(_) => panic("this machine has no limit")
      :fault(fault) => {
        findings.crash = Crash {
          lines: @lines_at(fault.callers + [fault.site]),
          index: fault.value.value().bits(),
          story: @story_behind(machine.tracker, fault.value),
        }

        break
      }
    }

    if machine.steps % 3 == 0 { machine.compact() } else { machine.sweep() }
  }

  for swallow, tally in machine.tracker.swallows {
    key = Swallowed {
      lines: @lines_of(machine.tracker, swallow.place),
      answer: if swallow.effect is :decided(_, answer) { some(answer) } else { none },
      is_nan: swallow.is_nan,
      born: @lines_of(machine.tracker, swallow.source),
    }

    findings.swallows[key] = tally.count
  }

  findings
}

fn check_against_model(seed: u64) -> Findings {
  simulation = invented.simulation(seed)
  (program, expected) =
    (compiler.compile(simulation.source), model.run(simulation.routines).findings)
  for stride in [1, 1_000_000] { expect program.findings(stride) == expected }
  expected
}

test "results, origins and swallows match the model" (seed: u64) { _ = check_against_model(seed) }

test "the invented simulations reach the cases that matter" {
  runs = List.filled_by(100, seed => check_against_model(u64(seed)))
  stories = runs.flat_map(run => run.outputs.filter_map(output => output.1))
  expect stories.any(story => story.causes.count(cause => cause is not none) == 2)
    and stories.any(story => story.lines.size == 3)
  expect runs.any(run => run.crash?.story is not none)
  expect runs.count(run => run.crash is none) > 60
  kinds: List<(Bool?, Bool)> = [(true, true), (false, true), (none, true), (none, false)]
  for (answer, is_nan) in kinds {
    expect runs.any(
      run => run.swallows.any((key, _) => key.answer == answer and key.is_nan == is_nan)
    )
  }
}

test "the invented simulations use the whole language" {
  source = List.filled_by(20, seed => invented.simulation(u64(seed)).source).join(" ")
  for part in ["while ", "else if", "else \{", " and ", " or ", "not (", "isnan(", "isinf("] {
    expect source.contains(part)
  }

  expect source.contains("\ninf ") and source.contains("\nnan ")
  expect source.contains("(p, q, r)")
    and source.contains("return }")
    and source.contains("[ \nfloor(")
  expect source.count("break") > source.count("> 2 \{ break")
}
