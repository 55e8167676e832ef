// A slow and obvious account of the spec. It works out what should be found in a simulation by
// walking its tree, with each bad value's whole story stored beside it. It uses nothing of the real
// code's.
import ./invented { Action, Condition, Element, Routine, Term }

// A birth: its line and its callers' lines, its operands' bits, and the birth of each infinite one.
pub data Story { symbol: Text, lines: List<Int>, operands: List<u64>, causes: List<Story?> }

// `answer` is a branch's. A value that vanished has none.
pub data Swallowed { lines: List<Int>, answer: Bool?, is_nan: Bool, born: List<Int> }

// A bad index, which ends the run.
pub data Crash { lines: List<Int>, index: u64, story: Story? }

pub data Findings {
  outputs: List<(u64, Story?)> = [],
  swallows: Map<Swallowed, Int> = Map(),
  crash: Crash? = none,
}

pub data Held { name: Text, number: F64 }

// The variables at one moment. `locals` has a list for each caller, and then for the event's place.
pub data Scene { locals: List<List<Held>> = [], watched: List<Held> = [] }

// `has_one_cause` says that both operands of its birth came from the very same birth.
pub data Value {
  number: F64,
  story: Story?,
  time: Int = 0,
  has_one_cause: Bool = false,
  scene: Scene = Scene {},         // at its birth
  cause_scenes: List<Scene> = [],  // at the birth of each of that one's operands
}

// An output, with the offset of its statement in the source.
pub data Printed { label: Text, index: Int?, offset: Int, value: Value }

// The first time that a swallow happened.
pub data Sighting { symbol: Text, operands: List<F64>, value: Value, scene: Scene }

// The findings, and what else the report needs.
pub data Run {
  findings: Findings = Findings {},
  printed: List<Printed> = [],
  sightings: Map<Swallowed, Sighting> = Map(),
  left_out_count: Int = 0,
  bad_index: Value? = none,
  last_scene: Scene = Scene {},  // at the bad index
  left: List<Printed> = [],      // what's in memory after a bad index, in the order that it's named
}

data BadIndex { lines: List<Int>, index: Value }

type Walker {
  routines: [Routine],
  watched: [Text],
  quiet: [Text],
  running: List<Text> = [],  // the names of the functions that have yet to return
  globals: Map<Text, Value> = Map(),
  locals: Map<Text, Value> = Map(),
  elements: Map<(Text, Int), Value> = Map(),
  callers: List<Int> = [],
  // this function's parameters, and the counters of the bodies that it's in
  listed: List<Text> = [],
  waiting: List<List<Held>> = [],  // those of each caller, which no callee can change
  in_scope: List<Text> = [],       // this call's variables, as they were declared
  suspended: List<Printed> = [],   // those of each caller
  time: Int = 0,
  run: Run = Run {},
}

pub fn run(routines: [Routine], watched: [Text] = [], quiet: [Text] = []) -> Run {
  var walker = Walker { routines, watched, quiet }
  _ = walker.perform(routines[routines.size - 1].body) catch BadIndex { lines, index } {
    walker.run.findings.crash = Crash { lines, index: index.number.bits(), story: index.story }
    walker.run.bad_index = index
    walker.run.last_scene = walker.scene()
    walker.run.left = walker.memory()
    return walker.run
  }

  walker.run
}

fn Walker.memory(self) -> List<Printed> {
  var all = List<Printed>()
  for variable in @variables_in_scope() {
    // A global may have changed since the call that suspended it.
    value = @globals.get(variable.label) else variable.value
    all.push(Printed { ..variable, offset: all.size, value })
  }

  for label in invented.arrays {
    for index in 0..invented.array_size {
      all.push(Printed { label, index, offset: all.size, value: @element(label, index) })
    }
  }

  all
}

// The top level counts as the outermost call, so its variables come first, and then its blocks'.
fn Walker.variables_in_scope(self) -> List<Printed> {
  suffix = @running.last().map(function => " in {function}") else ""
  @suspended + @in_scope.map(name => Printed {
    label: name + suffix,
    index: none,
    offset: 0,
    value: @variable(name),
  })
}

fn Walker.scene(self) -> Scene {
  declared = Set.of(@watched).keys().filter(name => @globals.has(name))
  Scene {
    locals: @waiting + [@listed.map(name => Held { name, number: @variable(name).number })],
    watched: declared.map(name => Held { name, number: @globals[name].number }),
  }
}

// How a block ended.
type Flow = went_on | broke | returned(Value)

fn Walker.perform(edit self, actions: [Action]) -> Flow {
  var flow = Flow.went_on, outer = copy @in_scope
  for action in actions {
    if flow is :went_on { flow = @act(action) }
  }

  @in_scope = outer
  flow
}

fn Walker.act(edit self, action: Action) -> Flow {
  match action {
    :declare(name, term) => {
      @declare(name, @evaluate(term))
      @in_scope.push(name)
    }
    :assign(name, term) => @assign(name, @evaluate(term))
    :store(element, term) => {
      (index, value) = (@evaluate(element.index), @evaluate(term))
      @elements[(element.array, @position(element, index))] = value
    }
    :output(term, written, offset) => @output(term, written, offset)
    :discard(term) => _ = @evaluate(term)
    :choose(condition, body, otherwise) => return if @holds(condition) {
      @perform(body)
    } else {
      @perform(otherwise)
    }
    :repeat(condition, body) => while @holds(condition) {
      if @pass(body) is some(flow) { return flow }
    }
    :count(counter, line, first, limit, body) => {
      @declare(counter, @evaluate(first))
      end = @evaluate(limit)
      while @compare("<", line, [@variable(counter), end]) {
        @listed.push(counter)
        @in_scope.push(counter)
        ending = @pass(body)
        _ = @in_scope.pop()
        _ = @listed.pop()
        if ending is some(flow) { return flow }
        @assign(counter, @calculate("+", line, [@variable(counter), ordinary(1.0)]))
      }
    }
    :leave_loop => return :broke
    :leave_function(term) => return :returned(@evaluate(term else :number(0.0)))
  }

  :went_on
}

fn Walker.output(edit self, term: Term, written: Str, offset: Int) {
  printed = if term is :element(element) {
    index = @position(element, @evaluate(element.index))
    Printed { label: element.array, index, offset, value: @element(element.array, index) }
  } else {
    bare = if written.starts_with("(") { written[1..written.size - 1] } else { written }
    Printed { label: bare.words().list().join(" "), index: none, offset, value: @evaluate(term) }
  }

  @run.findings.outputs.push((printed.value.number.bits(), printed.value.story))
  @run.printed.push(printed)
}

// Runs a loop's body once. If that ends the loop, it returns how the loop ended.
fn Walker.pass(edit self, body: [Action]) -> Flow? {
  match @perform(body) {
    :went_on => none
    :broke => :went_on
    :returned(value) => :returned(value)
  }
}

fn Walker.declare(edit self, name: Text, value: Value) {
  if @callers.is_empty() { @globals[name] = value } else { @locals[name] = value }
}

fn Walker.assign(edit self, name: Text, value: Value) {
  if @locals.has(name) { @locals[name] = value } else { @globals[name] = value }
}

fn Walker.variable(self, name: Text) -> Value { @locals.get(name) else @globals[name] }

fn Walker.element(self, array: Text, position: Int) -> Value {
  @elements.get((array, position)) else ordinary(0.0)
}

fn Walker.position(self, element: Element, index: Value) -> Int {
  for position in 0..invented.array_size {
    if F64(position) == index.number { return position }
  }

  fail BadIndex { lines: @callers + [element.line], index }
}

fn Walker.holds(edit self, condition: Condition) -> Bool {
  match condition {
    :compare(symbol, line, operands) => @compare(symbol, line, @evaluate_each(operands))
    :opposite(inner) => not @holds(inner)
    :both(first, second) => @holds(first) and @holds(second)
    :either(first, second) => @holds(first) or @holds(second)
  }
}

fn Walker.evaluate(edit self, term: Term) -> Value {
  match term {
    :number(number) => ordinary(number)
    :variable(name) => @variable(name)
    :element(element) => @element(element.array, @position(element, @evaluate(element.index)))
    :apply(symbol, line, operands) => @calculate(symbol, line, @evaluate_each(operands))
    :call(level, line, arguments) => @call(level, line, @evaluate_each(arguments))
  }
}

fn Walker.call(edit self, level: Int, line: Int, arguments: [Value]) -> Value {
  routine = @routines[level]
  @waiting = @scene().locals
  suspended = @variables_in_scope()
  outer_suspended = replace(edit @suspended, suspended)
  outer_scope = replace(edit @in_scope, routine.parameters)
  outer_listed = replace(edit @listed, routine.parameters)
  outer = replace(edit @locals, Map())
  for position, name in routine.parameters { @locals[name] = arguments[position] }
  @callers.push(line)
  @running.push("f{level}")
  flow = @perform(routine.body)
  _ = @running.pop()
  _ = @callers.pop()
  @locals = outer
  @listed = outer_listed
  @in_scope = outer_scope
  @suspended = outer_suspended
  _ = @waiting.pop()
  if flow is :returned(value) { value } else { ordinary(0.0) }
}

fn Walker.evaluate_each(edit self, terms: [Term]) -> List<Value> {
  var values = List<Value>()
  for term in terms { values.push(@evaluate(term)) }
  values
}

fn ordinary(number: F64) -> Value { Value { number, story: none } }

fn Walker.compare(edit self, symbol: Str, line: Int, operands: [Value]) -> Bool {
  answer = relate(symbol, operands[0].number, operands[operands.size - 1].number)
  @swallow(symbol, operands, line, answer)
  answer
}

fn Walker.calculate(edit self, symbol: Str, line: Int, operands: [Value]) -> Value {
  @time += 1
  number = arithmetic(symbol, operands.map(operand => operand.number))
  up = operands.first_where(operand => operand.number == F64.infinity())
  down = operands.first_where(operand => operand.number == -F64.infinity())
  if (symbol == "min" or symbol == "max") and up is some(high) and down is some(low) {
    (chosen, passed_over) = if symbol == "max" { (high, low) } else { (low, high) }
    @blame(passed_over, symbol, operands, line, none)
    return chosen
  }

  has_nan = operands.any(operand => operand.number.is_nan())
  if number.is_finite() or (has_nan and not number.is_nan()) {
    @swallow(symbol, operands, line, none)
  }

  if number.is_finite() { return ordinary(number) }
  if earliest(operands, number.is_nan()) is some(heir) { return Value { ..heir, number } }

  story = Story {
    symbol,
    lines: @callers + [line],
    operands: operands.map(operand => operand.number.bits()),
    causes: operands.map(operand => operand.story),
  }

  has_one_cause = operands is [a, b] and a.story is not none and a.time == b.time
  cause_scenes = operands.map(operand => operand.scene)
  Value { number, story, time: @time, has_one_cause, scene: @scene(), cause_scenes }
}

fn Walker.swallow(edit self, symbol: Str, operands: [Value], line: Int, answer: Bool?) {
  value = earliest(operands, true) else earliest(operands, false) else return
  @blame(value, symbol, operands, line, answer)
}

fn Walker.blame(edit self, value: Value, symbol: Str, operands: [Value], line: Int, answer: Bool?) {
  is_nan_branch = answer is not none and operands.any(operand => operand.number.is_nan())
  if @running.any(name => @quiet.has(name)) and not is_nan_branch {
    @run.left_out_count += 1
    return
  }

  born = value.story?.lines else panic("a bad value has a story")
  key = Swallowed { lines: @callers + [line], answer, is_nan: value.number.is_nan(), born }
  @run.findings.swallows.increment(key)
  if not @run.sightings.has(key) {
    @run.sightings[key] = Sighting {
      symbol,
      operands: operands.map(each => each.number),
      value,
      scene: @scene(),
    }
  }
}

fn earliest(values: [Value], is_nan: Bool) -> Value? {
  alike = values.filter(value => not value.number.is_finite() and value.number.is_nan() == is_nan)
  alike.min_by(value => value.time)
}

pub fn arithmetic(symbol: Str, operands: [F64]) -> F64 {
  if operands.is_empty() {
    return if symbol == "inf" { F64.infinity() } else { F64.nan() }
  }

  (a, b) = (operands[0], operands[operands.size - 1])
  match symbol {
    "+" => a + b
    "-" => if operands.size == 1 { -a } else { a - b }
    "*" => a * b
    "/" => a / b
    "%" => a % b
    "abs" => a.abs()
    "floor" => a.floor()
    "sqrt" => a.sqrt()
    "exp" => a.exp()
    "log" => a.ln()
    "log10" => a.log10()
    "sin" => a.sin_full_range()
    "cos" => a.cos_full_range()
    "tanh" => a.tanh()
    "pow" => a.pow(b)
    "min" => if a.is_nan() or b < a { b } else { a }
    "max" => if a.is_nan() or b > a { b } else { a }
    else => panic("unknown operation")
  }
}

fn relate(symbol: Str, a: F64, b: F64) -> Bool {
  if symbol == "isnan" { return a.is_nan() }
  if symbol == "isinf" { return not a.is_nan() and not a.is_finite() }
  (symbol.contains("<") and a < b)
    or (symbol.contains(">") and a > b)
    or (if symbol == "!=" { a != b } else { symbol.contains("=") and a == b })
}
