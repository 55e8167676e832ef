// Explains a run to the person who started it.
import ./census { Census, Holding }
import ./ledger { Family }
import ./machine { Allocation, Fault }
import ./numeral
import ./operation { Notation, Operation }
import ./outputs { Indexes, Outputs }
import ./place { Address, Place }
import ./program { Program }
import ./session { Outcome }
import ./shown { Reading }
import ./spool { Spool }
import ./tracker { Event, Origin, OriginReadings, Swallow, Tally, Tracker }

const max_excerpt_bytes = 72
const brief_name_count = 12

// The sections about swallowed values, most serious first.
pub table Section | title: Str {
  nan_branches    | "Branches decided by a NaN"
  lost_nans       | "NaNs that vanished"
  infinities      | "Infinities that decided a branch or vanished"
}

// Says where things are in the simulation's text.
type Locator { file: Str, program: read Program, tracker: read Tracker }

// The number that the report gave an origin, and the step that it showed.
data Mention { number: Int, step: Int }

type Writer {
  locator: Locator,
  outcome: read Outcome,
  mentions: Map<Origin, Mention> = Map(),  // by undated origin
  origin_count: Int = 0,
  spool: Spool = Spool.new(),
}
  // Nothing that has been written is taken back.
  claim every method {
    if succeeds { (old @spool).text().is_prefix_of(@spool.text()) }
  }
  claim every method {
    if succeeds { @spool.sent == old @spool.sent + spool.written() }
  }
  claim every method { fails == spool.has_failed() }
  claim every method {
    identical(@locator, old @locator) and identical(@outcome, old @outcome)
  }

// Sends the report to standard error as it goes, since it may be far larger than memory.
pub fn write(file: Str, program: Program, outcome: Outcome) {
  claim fails == spool.has_failed()

  // Each swallow that the tracker recorded is in the report, however many there are, and however
  // the run ended. What its entry says is only tested.
  claim every swallow, tally in outcome.machine.tracker.swallows {
    if succeeds
        and (Locator { file, program, tracker: outcome.machine.tracker }).entry(
          swallow, tally,
        ) returns entry {
      spool.written().contains(entry.bytes)
    }
  }

  var writer = Writer {
    locator: Locator { file, program, tracker: outcome.machine.tracker },
    outcome,
  }

  writer.summary()
  families = outcome.ledger.oldest_first()
  if not families.is_empty() { writer.heading("Bad outputs, oldest origin first") }
  for family in families {
    invariant writer.spool.sent == spool.written()

    writer.family(family)
  }

  for section in Section.all { writer.section(section) }

  if outcome.ending is :fault(fault) { writer.fault(fault) }
  if outcome.ending is :out_of_memory(some(allocation)) { writer.shortage(allocation) }
  if outcome.ending is not :finished { writer.memory() }
  writer.spool.flush()
}

fn Writer.summary(edit self) {
  ended = match @outcome.ending {
    :finished => "finished"
    :step_limit => "reached its step limit"
    :interrupted => "was interrupted"
    :fault(_) => "failed"
    :out_of_memory(_) => "ran out of memory"
  }

  steps = counted(@outcome.machine.steps, "step")
  share =
    "{@outcome.ledger.bad_count.with_commas()} of {@outcome.ledger.output_count.with_commas()}"
  @line(0, "The simulation {ended} after {steps}. Bad outputs: {share}.")
  left_out = @outcome.machine.tracker.left_out_count
  if left_out > 0 {
    @line(0, "Swallows left out by --quiet: {left_out.with_commas()}.")
  }
}

fn Writer.fault(edit self, fault: Fault) {
  value = numeral.of(fault.value.value())
  @heading("Why it failed")
  @line(0, "")
  @line(0, match fault.misuse {
    :bad_size => "{value} can't be an array's size, which is a whole number from 0 to {machine.max_array_size.with_commas()}"
    :bad_index(size) => "{value} isn't an index of an array with {counted(size, "element")}"
  })

  @spool.add(@locator.stack(1, fault.site, fault.callers, fault.readings))
  if @outcome.machine.tracker.origin(fault.value) is some(origin) {
    @cite(origin, @locator.tracker.readings(fault.value))
  }
}

fn Writer.shortage(edit self, allocation: Allocation) {
  @heading("Why it failed")
  @line(0, "")
  @line(0, "There's no room for an array with {counted(allocation.size, "element")}")
  @line(1, "at {@locator.location(allocation.site)}")
}

fn Writer.family(edit self, family: Family) {
  for group in family.oldest_first() {
    @line(0, "")
    @origin(0, group.earliest, group.readings)
    hedge = if group.may_be_partial { "at least " } else { "" }
    @outputs("it reached {hedge}", group.outputs)
  }

  if family.ungrouped.count > 0 {
    @later_births()
    @outputs("they reached ", family.ungrouped)
  }
}

fn Writer.later_births(edit self) {
  @line(0, "")
  @line(0, "Later births at that operation, with those callers (--all shows their operands)")
}

fn Writer.memory(edit self) {
  // The census can take a while, and whoever stopped the run may not wait for it.
  @spool.flush()

  // One more name than a list shows is enough to tell that there are others.
  max_stretches = if @outcome.detail is :all { none } else { some(brief_name_count + 1) }
  var held = Census.new(
    @locator.program,
    @outcome.machine,
    @outcome.last_sites(),
    @outcome.detail.max_groups(),
    max_stretches,
  )
  if not held.holdings.is_empty() { @heading("Bad values still in memory") }
  for position in 0..held.holdings.size {
    holding = held.holdings[position]
    if holding.is_rest {
      @later_births()
      @places("  they are held in", edit held, holding)
    } else {
      @places("\nHeld in", edit held, holding)
      origin = census.origin_of(holding.earliest, @locator.tracker)
      @cite(origin, @locator.tracker.readings(holding.earliest), may_recur: false)
    }
  }
}

fn Writer.places(edit self, lead: Str, edit held: Census, holding: Holding) {
  @spool.add("{lead} {counted(holding.count, "place")}: ")
  for position in 0..holding.stretch_count {
    stretch = held.stretch(holding.first_stretch + position)
    holder = held.holders[stretch.holder]
    name = shortened(holder.name) + (holder.function.map(function => " in {function}") else "")
    written = if holder.is_array { elements(name, stretch.first, stretch.last) } else { name }
    if not @list(position, written) { return }
  }

  @spool.add("\n")
}

fn section_of(swallow: Swallow) -> Section {
  if not swallow.is_nan { return :infinities }
  match swallow.effect {
    :decided(_, _) => :nan_branches
    :vanished(_) => :lost_nans
  }
}

// This is never shortened, since a branch that a NaN decided must always be reported.
fn Writer.section(edit self, section: Section) {
  claim every swallow, tally in @outcome.machine.tracker.swallows {
    if succeeds
        and section_of(swallow) == section
        and @locator.entry(swallow, tally) returns entry {
      @spool.text().contains(entry.bytes)
    }
  }

  swallows = @outcome.machine.tracker.swallows
  if swallows.any((swallow, _) => section_of(swallow) == section) { @heading(section.title) }
  for swallow, tally in swallows {
    if section_of(swallow) == section { @swallow(swallow, tally) }
  }
}

fn Writer.swallow(edit self, swallow: Swallow, tally: Tally) {
  claim if succeeds { @spool.text().contains(@locator.entry(swallow, tally).bytes) }

  @spool.add(@locator.entry(swallow, tally))
  @cite(tally.origin, tally.origin_readings)
}

// Says what happened, how often, where, and with which callers.
fn Locator.entry(self, swallow: Swallow, tally: Tally) -> Text {
  what = match swallow.effect {
    :decided(comparison, holds) => "{formula(comparison.symbol, comparison.notation, comparison.arity, tally.left, tally.right)} was {holds}"
    :vanished(operation) => calculation(operation, tally.left, tally.right)
  }

  repeats = if tally.count == 1 { "" } else { " (the first of {tally.count.with_commas()} times)" }
  stack = @stack(1, swallow.place.site, @tracker.callers(swallow.place), tally.readings)
  "\n{what}, at step {tally.step.with_commas()}{repeats}\n{stack}"
}

// Refers to an origin by its number if it, or one that's alike, has been described already.
fn Writer.cite(edit self, origin: Origin, readings: OriginReadings, may_recur: Bool = true) {
  Mention { number, step } = @mentions.get(ledger.undated(origin)) else {
    @line(1, "the value came from")
    return @origin(2, origin, readings, may_recur)
  }

  if origin.birth.step == step { return @line(1, "the value came from origin {number}") }
  own_step = origin.birth.step.with_commas()
  @line(1, "the value came from another birth like origin {number}, at step {own_step}")
  @spool.add(@locator.joined_variables(2, origin.birth.place, readings.birth))
}

// Remembering its number takes memory, so that's only done if it may be cited again.
fn Writer.origin(
  edit self,
  depth: Size,
  origin: Origin,
  readings: OriginReadings,
  may_recur: Bool = true,
) {
  @origin_count += 1
  number = @origin_count
  if may_recur {
    @mentions[ledger.undated(origin)] = Mention { number, step: origin.birth.step }
  }

  @event(depth, "Origin {number}:", origin.birth, readings.birth)
  if origin.left_cause is some(cause) and origin.right_cause == cause {
    return @event(depth + 1, "both operands began when", cause, readings.left_cause)
  }

  left = if origin.birth.operation.arity == 1 { "its operand" } else { "its left operand" }
  if origin.left_cause is some(cause) {
    @event(depth + 1, "{left} began when", cause, readings.left_cause)
  }

  if origin.right_cause is some(cause) {
    @event(depth + 1, "its right operand began when", cause, readings.right_cause)
  }
}

fn Writer.event(edit self, depth: Size, lead: Str, event: Event, readings: [Reading]) {
  what = calculation(event.operation, event.left, event.right)
  @line(depth, "{lead} {what}, at step {event.step.with_commas()}")
  @spool.add(
    @locator.stack(depth + 1, event.place.site, @locator.tracker.callers(event.place), readings)
  )
}

fn Locator.stack(
  self,
  depth: Size,
  site: Address,
  callers: [Address],
  readings: [Reading],
) -> Text {
  var text = "", shown_count = 0
  for position, address in [site] + callers.reversed() {
    lead = if position == 0 { "at" } else { "called from" }
    text.add(indented(depth, "{lead} {@location(address)}"))
    names = @program.with_line_names(address)
    text.add(@variables(depth + 1, "with", names, readings[shown_count..]))
    shown_count += names.size
  }

  text.add(@watching(depth, site, callers, readings[shown_count..]))
  text
}

// Gives the variables of an event whose place and callers have been shown already.
fn Locator.joined_variables(self, depth: Size, place: Place, readings: [Reading]) -> Text {
  callers = @tracker.callers(place)
  names = ([place.site] + callers.reversed()).flat_map(site => @program.with_line_names(site))
  @variables(depth, "with", names, readings)
    + @watching(depth, place.site, callers, readings[names.size..])
}

fn Locator.watching(
  self,
  depth: Size,
  site: Address,
  callers: [Address],
  readings: [Reading],
) -> Text {
  @variables(depth, "watching", @program.shown.watching(site, callers), readings)
}

// Returns a line that gives each variable the reading at its position, unless there are none.
fn Locator.variables(self, depth: Size, lead: Str, names: [Str], readings: [Reading]) -> Text {
  if names.is_empty() { return "" }
  var line = "{lead} "
  for position, name in names {
    if position > 0 { line.add(", ") }
    line.add("{name} = {numeral.of(F64.from_bits(readings[position]))}")
  }

  indented(depth, line)
}

fn Locator.location(self, address: Address) -> Text {
  site = @program.sites[address]
  position = @program.listing.position(site.span.at)
  function = site.function.map(name => " in {name}") else ""
  "{@file}:{position.line}:{position.column}{function}: {@excerpt(address)}"
}

fn Locator.excerpt(self, site: Address) -> Text { shortened(@program.excerpt(site)) }

// A long sum keeps its end, since that's where its last operator is.
fn shortened(whole: Str) -> Text {
  if whole.size <= max_excerpt_bytes { whole } else { "...{whole.last_bytes(max_excerpt_bytes)}" }
}

fn Writer.outputs(edit self, lead: Str, reached: Outputs) {
  var arrays = Map<Text, Indexes>()
  for site in reached.elements.keys().sorted() {
    arrays.get_or_insert_by(@locator.excerpt(site), Indexes.new).add_all(reached.elements[site])
  }

  @spool.add("  {lead}{counted(reached.count, "output")}: ")
  var position = 0
  for name in Set.of(reached.scalars.keys().sorted().map(site => @locator.excerpt(site))) {
    if not @list(position, name) { return }
    position += 1
  }

  for array, indexes in arrays {
    for (first, last) in indexes.stretches() {
      if not @list(position, elements(array, first, last)) { return }
      position += 1
    }
  }

  @spool.add("\n")
}

// Adds a name to a list. If there are too many, it ends the line instead, and returns false.
fn Writer.list(edit self, position: Int, name: Str) -> Bool {
  if @outcome.detail is not :all and position == brief_name_count {
    @spool.add(" and others (--all lists them)\n")
    return false
  }

  if position > 0 { @spool.add(", ") }
  @spool.add(name)
  true
}

fn elements(array: Str, first: Int, last: Int) -> Text {
  if first == last { "{array}[{first}]" } else { "{array}[{first}] to {array}[{last}]" }
}

fn Writer.heading(edit self, title: Str) { @spool.add("\n== {title} ==\n") }

fn Writer.line(edit self, depth: Size, line: Str) { @spool.add(indented(depth, line)) }

fn indented(depth: Size, line: Str) -> Text { "{"  ".repeat(depth)}{line}\n" }

fn calculation(operation: Operation, left: u64, right: u64) -> Text {
  written = formula(operation.symbol, operation.notation, operation.arity, left, right)
  if operation.notation is :literal { return "the program wrote {written}" }
  "{written} gave {numeral.of(operation.apply(F64.from_bits(left), F64.from_bits(right)))}"
}

// Writes an operation with its operands' values, which are given as IEEE bits.
fn formula(symbol: Str, notation: Notation, arity: Int, left: u64, right: u64) -> Text {
  (a, b) = (numeral.of(F64.from_bits(left)), numeral.of(F64.from_bits(right)))
  match notation {
    :infix => "{a} {symbol} {b}"
    :prefix => "{symbol}({a})"
    :function => if arity == 1 { "{symbol}({a})" } else { "{symbol}({a}, {b})" }
    :literal => symbol
  }
}

fn counted(count: Int, noun: Str) -> Text {
  "{count.with_commas()} {noun}{if count == 1 { "" } else { "s" }}"
}
