// What the command should print for one of the model's runs. A place is just its line, and there
// are no steps, since those depend on how the simulation was compiled.
import ./invented
import ./model { Held, Printed, Run, Scene, Story, Swallowed, Value }

const infixes: List<Text> = ["+", "-", "*", "/", "%", "<", "<=", ">", ">=", "==", "!="]

pub fn outputs(run: Run) -> Text {
  run.printed
    .map(output => {
      subscript = output.index.map(index => "[{index}]") else ""
      "{output.label}{subscript} = {spelled(output.value.number)}\n"
    })
    .join("")
}

pub fn found_bad_values(run: Run) -> Bool {
  run.printed.any(output => not output.value.number.is_finite())
    or run.sightings.any((_, sighting) => sighting.operands.any(operand => operand.is_nan()))
}

type Page { run: read Run, is_brief: Bool, lines: List<Text> = [], told: List<Value> = [] }

pub fn lines(run: Run, max_groups: Int?) -> List<Text> {
  var page = Page { run, is_brief: max_groups is not none }
  bad = run.printed.filter(output => output.value.story is not none)
  ended = if run.bad_index is none { "finished" } else { "failed" }
  page.add(0, "The simulation {ended}. Bad outputs: {bad.size} of {run.printed.size}.")
  if run.left_out_count != 0 {
    page.add(0, "Swallows left out by --quiet: {run.left_out_count.with_commas()}.")
  }

  if not bad.is_empty() { page.heading("Bad outputs, oldest origin first") }
  for family in families(bad) { page.family(family, max_groups else bad.size) }
  page.section("Branches decided by a NaN", key => key.is_nan and key.answer is not none)
  page.section("NaNs that vanished", key => key.is_nan and key.answer is none)
  page.section("Infinities that decided a branch or vanished", key => not key.is_nan)

  if run.findings.crash is some(crash) and run.bad_index is some(index) {
    page.heading("Why it failed")
    page.add(0, "")
    size = invented.array_size
    page.add(0, "{spelled(index.number)} isn't an index of an array with {size} elements")
    page.stack(1, crash.lines, run.last_scene)
    if index.story is not none { page.cite(index) }
  }

  held = run.left.filter(place => place.value.story is not none)
  if not held.is_empty() { page.heading("Bad values still in memory") }
  for family in families(held) { page.held(family, max_groups else held.size) }
  page.lines
}

fn families(bad: [Printed]) -> List<List<Printed>> {
  var places = List<List<Int>>()
  for value in oldest_of_each_story(bad) { places.push_unique(story(value).lines) }
  places.map(place => bad.filter(output => story(output.value).lines == place))
}

fn story(value: Value) -> Story { value.story else panic("it's ordinary") }

fn oldest_of_each_story(outputs: [Printed]) -> List<Value> {
  var values = List<Value>()
  for output in outputs.sorted_by(output => output.value.time) {
    if not values.any(value => value.story == output.value.story) { values.push(output.value) }
  }

  values
}

// An output stays in its group if that's among the earliest, then and after each later output.
// A group is sure to be whole if its first output came before there were too many groups.
fn Page.family(edit self, outputs: [Printed], max_groups: Int) {
  var grouped = List<Printed>(), rest = List<Printed>(), whole = List<Story?>()
  for position, output in outputs {
    stays = every count in position + 1..=outputs.size {
      oldest_of_each_story(outputs[..count])
        .first_items(max_groups)
        .any(value => value.story == output.value.story)
    }

    if stays { grouped.push(output) } else { rest.push(output) }
    if stays and oldest_of_each_story(outputs[..position]).size <= max_groups {
      whole.push(output.value.story)
    }
  }

  for value in oldest_of_each_story(outputs).first_items(max_groups) {
    @add(0, "")
    @origin(0, value)
    names = @names(grouped.filter(output => output.value.story == value.story))
    @add(
      1,
      if whole.has(value.story) { "it reached {names}" } else { "it reached at least {names}" },
    )
  }

  if rest.is_empty() { return }
  @add(0, "")
  @add(0, "Later births at that operation, with those callers (--all shows their operands)")
  @add(1, "they reached {@names(rest)}")
}

fn Page.held(edit self, places: [Printed], max_groups: Int) {
  var rest = copy places
  for value in oldest_of_each_story(places).first_items(max_groups) {
    @add(0, "")
    @add(0, "Held in {@names(rest.filter(place => place.value.story == value.story), "place")}")
    @cite(value)
    rest.retain(place => place.value.story != value.story)
  }

  if rest.is_empty() { return }
  @add(0, "")
  @add(0, "Later births at that operation, with those callers (--all shows their operands)")
  @add(1, "they are held in {@names(rest, "place")}")
}

fn Page.names(self, outputs: [Printed], noun: Str = "output") -> Text {
  var names = List<Text>(), arrays = List<Text>()
  for output in outputs.sorted_by(output => output.offset) {
    label = if output.label.size > 72 { "...{output.label.last_bytes(72)}" } else { output.label }
    if output.index is none { names.push_unique(label) } else { arrays.push_unique(label) }
  }

  for array in arrays {
    indexes = outputs.filter(output => output.label == array).filter_map(output => output.index)
    for first in 0..invented.array_size {
      if not indexes.has(first) or indexes.has(first - 1) { continue }
      var last = first
      while indexes.has(last + 1) { last += 1 }
      names.push("{array}[{first}]" + if last > first { " to {array}[{last}]" } else { "" })
    }
  }

  count = outputs.size.with_noun(noun, "{noun}s")
  if not @is_brief or names.size <= 12 { return "{count}: {names.join(", ")}" }
  "{count}: {names[..12].join(", ")} and others (--all lists them)"
}

fn Page.section(edit self, title: Str, belongs: fn(Swallowed) -> Bool) {
  keys = @run.sightings.keys().filter(belongs)
  if not keys.is_empty() { @heading(title) }
  for key in keys {
    (first, count) = (copy @run.sightings[key], @run.findings.swallows[key])
    what = if key.answer is some(answer) {
      "{written(first.symbol, first.operands)} was {answer}"
    } else {
      worked(first.symbol, first.operands)
    }

    @add(0, "")
    @add(0, if count == 1 { what } else { "{what} (the first of {count.with_commas()} times)" })
    @stack(1, key.lines, first.scene)
    @cite(first.value)
  }
}

fn Page.cite(edit self, value: Value) {
  if @told.find_where(told => told.time == value.time) is some(position) {
    return @add(1, "the value came from origin {position + 1}")
  }

  if @told.find_where(told => told.story == value.story) is some(position) {
    @add(1, "the value came from another birth like origin {position + 1}")
    @variables(2, "with", value.scene.locals.reversed().flat_map(line => line))
    return @variables(2, "watching", value.scene.watched)
  }

  @add(1, "the value came from")
  @origin(2, value)
}

fn Page.origin(edit self, depth: Int, value: Value) {
  birth = story(value)
  @told.push(value)
  @birth(depth, "Origin {@told.size}:", birth, value.scene)
  subjects: List<Text> = if value.has_one_cause {
    ["both operands"]
  } else if birth.operands.size == 1 {
    ["its operand"]
  } else {
    ["its left operand", "its right operand"]
  }

  for side, subject in subjects {
    if birth.causes.get(side) is some(some(cause)) {
      @birth(depth + 1, "{subject} began when", cause, value.cause_scenes[side])
    }
  }
}

fn Page.birth(edit self, depth: Int, lead: Str, birth: Story, scene: Scene) {
  @add(depth, "{lead} {worked(birth.symbol, birth.operands.map(F64.from_bits))}")
  @stack(depth + 1, birth.lines, scene)
}

fn Page.stack(edit self, depth: Int, lines: [Int], scene: Scene) {
  for position, line in lines.reversed() {
    @add(depth, if position == 0 { "at line {line}" } else { "called from line {line}" })
    @variables(depth + 1, "with", scene.locals.reversed()[position])
  }

  @variables(depth, "watching", scene.watched)
}

fn Page.variables(edit self, depth: Int, lead: Str, variables: [Held]) {
  pairs = variables.map(held => "{held.name} = {spelled(held.number)}")
  if not pairs.is_empty() { @add(depth, "{lead} {pairs.join(", ")}") }
}

fn Page.heading(edit self, title: Str) {
  @add(0, "")
  @add(0, "== {title} ==")
}

fn Page.add(edit self, depth: Int, line: Str) { @lines.push("  ".repeat(depth) + line) }

fn worked(symbol: Str, operands: [F64]) -> Text {
  if operands.is_empty() { return "the program wrote {symbol}" }
  "{written(symbol, operands)} gave {spelled(model.arithmetic(symbol, operands))}"
}

fn written(symbol: Str, operands: [F64]) -> Text {
  numbers = operands.map(spelled)
  if numbers.size == 2 and infixes.has(symbol) { return numbers.join(" {symbol} ") }
  "{symbol}({numbers.join(", ")})"
}

fn spelled(number: F64) -> Text {
  if number.is_nan() { return "NaN" }
  sign = if number.bits() >> 63 == 1 { "-" } else { "" }
  if number.is_finite() { "{sign}{number.abs()}" } else { "{sign}inf" }
}
