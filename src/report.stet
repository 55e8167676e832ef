// Explains a run to the person who started it.
import scan { LineIndex }
import ./ledger { Counts, Family }
import ./numeral
import ./operation { Notation, Operation }
import ./place { Address }
import ./program { Program }
import ./session { Outcome }
import ./tracker { Event, Origin, Swallow, Tally }

const max_excerpt_bytes = 72

// The sections about swallowed values, most serious first.
table Section  | title: Str {
  nan_branches | "Branches decided by a NaN"
  lost_nans    | "NaNs that vanished"
  infinities   | "Infinities that decided a branch or vanished"
}

type Writer {
  file: Str,
  program: read Program,
  outcome: read Outcome,
  lines: LineIndex,
  origin_numbers: Map<Origin, Int> = Map(),
  text: Text = "",
}

pub fn write(file: Str, program: Program, outcome: Outcome) -> Text {
  var writer = Writer { file, program, outcome, lines: LineIndex.new(program.source) }
  writer.summary()
  families = outcome.ledger.oldest_first()
  if not families.is_empty() { writer.heading("Bad outputs, oldest origin first") }
  for family in families { writer.family(family) }
  for section in Section.all { writer.section(section) }
  writer.text
}

fn Writer.summary(edit self) {
  steps = counted(@outcome.machine.steps, "step")
  (bad, all) = (@outcome.ledger.bad_count, @outcome.ledger.output_count)
  @line(
    0,
    "The simulation finished after {steps}. Bad outputs: {bad.with_commas()} of {all.with_commas()}.",
  )
}

fn Writer.family(edit self, family: Family) {
  for group in family.oldest_first() {
    @line(0, "")
    @origin(0, group.earliest)
    @line(1, "it reached {@outputs(group.outputs)}")
  }

  if not family.ungrouped.is_empty() {
    @line(0, "")
    @line(0, "Later births at that operation, with those callers (--all shows their operands)")
    @line(1, "they reached {@outputs(family.ungrouped)}")
  }
}

fn section_of(swallow: Swallow) -> Section {
  if not swallow.is_nan { return :infinities }
  match swallow.effect {
    :decided(_, _) => :nan_branches
    :vanished(_) => :lost_nans
  }
}

// This is never shortened, since a branch that a NaN decided must always be reported.
fn Writer.section(edit self, section: Section) {
  swallows =
    @outcome.machine.tracker.swallows.entry_list().filter(entry => section_of(entry.key) == section)
  if not swallows.is_empty() { @heading(section.title) }
  for entry in swallows { @swallow(entry.key, entry.value) }
}

fn Writer.swallow(edit self, swallow: Swallow, tally: Tally) {
  what = match swallow.effect {
    :decided(comparison, holds) => "{formula(comparison.symbol, comparison.notation, comparison.arity, tally.left, tally.right)} was {holds}"
    :vanished(operation) => calculation(operation, tally.left, tally.right)
  }

  repeats = if tally.count == 1 { "" } else { " (the first of {tally.count.with_commas()} times)" }
  @line(0, "")
  @line(0, "{what}, at step {tally.step.with_commas()}{repeats}")
  @stack(1, swallow.place.site, @outcome.machine.tracker.callers(swallow.place))
  @cite(tally.origin)
}

// Refers to an origin by its number if it has been described already.
fn Writer.cite(edit self, origin: Origin) {
  if @origin_numbers.get(ledger.undated(origin)) is some(number) {
    @line(1, "the value came from origin {number}")
  } else {
    @line(1, "the value came from")
    @origin(2, origin)
  }
}

fn Writer.origin(edit self, depth: Size, origin: Origin) {
  number = @origin_numbers.size + 1
  @origin_numbers[ledger.undated(origin)] = number
  @event(depth, "Origin {number}:", origin.birth)
  left = if origin.birth.operation.arity == 1 { "its operand" } else { "its left operand" }
  if origin.left_cause is some(cause) { @event(depth + 1, "{left} began when", cause) }
  if origin.right_cause is some(cause) { @event(depth + 1, "its right operand began when", cause) }
}

fn Writer.event(edit self, depth: Size, lead: Str, event: Event) {
  what = calculation(event.operation, event.left, event.right)
  @line(depth, "{lead} {what}, at step {event.step.with_commas()}")
  @stack(depth + 1, event.place.site, @outcome.machine.tracker.callers(event.place))
}

fn Writer.stack(edit self, depth: Size, site: Address, callers: [Address]) {
  @line(depth, "at {@location(site)}")
  for caller in reverse callers { @line(depth, "called from {@location(caller)}") }
}

fn Writer.location(self, address: Address) -> Text {
  site = @program.sites[address]
  position = @lines.position(site.span.at)
  function = site.function.map(name => " in {name}") else ""
  "{@file}:{position.line}:{position.column}{function}: {@excerpt(address)}"
}

// A long sum keeps its end, since that's where its last operator is.
fn Writer.excerpt(self, site: Address) -> Text {
  whole = @program.excerpt(site)
  if whole.size <= max_excerpt_bytes { whole } else { "...{whole.last_bytes(max_excerpt_bytes)}" }
}

fn Writer.outputs(self, counts: Counts) -> Text {
  var names = List<Text>(), seen = Set<Text>()
  for name in counts.keys().sorted_by(name => name.site) {
    label = @excerpt(name.site)
    if not seen.has(label) { names.push(label) }
    seen.add(label)
  }

  "{counted(counts.values().sum(), "output")}: {names.join(", ")}"
}

fn Writer.heading(edit self, title: Str) { @text.add("\n== {title} ==\n") }

fn Writer.line(edit self, depth: Size, line: Str) { @text.add("{"  ".repeat(depth)}{line}\n") }

fn calculation(operation: Operation, left: u64, right: u64) -> Text {
  written = formula(operation.symbol, operation.notation, operation.arity, left, right)
  if operation.notation is :literal { return "the program wrote {written}" }
  "{written} gave {numeral.of(operation.apply(F64.from_bits(left), F64.from_bits(right)))}"
}

// Writes an operation with its operands' values, which are given as IEEE bits.
fn formula(symbol: Str, notation: Notation, arity: Int, left: u64, right: u64) -> Text {
  (a, b) = (numeral.of(F64.from_bits(left)), numeral.of(F64.from_bits(right)))
  match notation {
    :infix => "{a} {symbol} {b}"
    :prefix => "{symbol}({a})"
    :function => if arity == 1 { "{symbol}({a})" } else { "{symbol}({a}, {b})" }
    :literal => symbol
  }
}

fn counted(count: Int, noun: Str) -> Text {
  "{count.with_commas()} {noun}{if count == 1 { "" } else { "s" }}"
}
