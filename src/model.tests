// A slow and obvious account of the spec. It makes up a simulation, and works out what should be
// found by walking its tree, with each bad value's whole story stored beside it. It uses nothing of
// the real code's.
import random { Rng }

// Each operator and call is written on a line of its own, so a line number identifies it.
type Term =
  | number(F64)
  | cell(Text)
  | apply(symbol: Text, line: Int, operands: List<Term>)
  | call(level: Int, line: Int, argument: Term)

type Action =
  | assign(Text, Term)
  | output(Term)
  | branch(symbol: Text, line: Int, left: Term, right: Term, body: List<Action>)
  | twice(List<Action>)

// A function at one level can call those below it. The last level is the program itself.
data Routine { body: List<Action>, result: Term }

const top_level = 2
const numbers: List<Text> = ["0", "-0", "1", "-1", "0.1", "3", "800", "1e308", "-1e308", "5e-324"]
const cells: List<Text> = ["x", "y", "p", "c[0]", "c[1]"]
const infixes: List<Text> = ["+", "-", "*", "/", "%"]

const unaries: List<Text> = [
  "-", "abs", "floor", "sqrt", "exp", "log", "log10", "sin", "cos", "tanh",
]

const binaries: List<Text> = ["min", "max", "pow"]
const relations: List<Text> = ["<", "<=", ">", ">=", "==", "!="]

type Author { rng: Rng, source: Text = "", line: Int = 1, level: Int = 0 }

// Returns a simulation, and what running it should find.
pub fn invent(seed: u64) -> (Text, Findings) {
  var author = Author { rng: random.new(seed) }, routines = List<Routine>()
  author.source.add("let x = 1 let y = 0 let p = 2 array c[2] ")
  for level in 0..=top_level {
    author.level = level
    author.source.add(if level < top_level { "fn f{level}(p) \{ " } else { "" })
    body = author.actions(if level < top_level { 2 } else { 12 }, 2)
    author.source.add(if level < top_level { " return " } else { " x = " })
    routines.push(Routine { body, result: author.term(2) })
    author.source.add(if level < top_level { " } " } else { "" })
  }

  var walker = Walker {}
  for (name, number) in [("x", 1.0), ("y", 0.0), ("p", 2.0), ("c[0]", 0.0), ("c[1]", 0.0)] {
    walker.cells[name] = Value { number, story: none }
  }

  _ = walker.routine(routines, top_level)
  (author.source, walker.findings)
}

fn Author.pick(edit self, choices: [Text]) -> Text { choices[@rng.below(choices.size)] }

fn Author.on_new_line(edit self, text: Str) -> Int {
  @source.add("\n{text} ")
  @line += 1
  @line
}

fn Author.actions(edit self, count: Int, depth: Int) -> List<Action> {
  var actions = List<Action>()
  for _ in 0..count { actions.push(@action(depth)) }
  actions
}

fn Author.action(edit self, depth: Int) -> Action {
  match @rng.below(if depth > 0 { 6 } else { 4 }) {
    0 => {
      @source.add(" output ")
      :output(@term(1))
    }
    1..=3 => {
      name = @pick(cells)
      @source.add(" {name} = ")
      :assign(name, @term(2))
    }
    4 => {
      @source.add(" if ")
      (left, symbol) = (@term(1), @pick(relations))
      (line, right) = (@on_new_line(symbol), @term(1))
      :branch(symbol, line, left, right, @block(depth))
    }
    else => {
      @source.add(" for i in 0..2")
      :twice(@block(depth))
    }
  }
}

fn Author.block(edit self, depth: Int) -> List<Action> {
  @source.add(" \{")
  actions = @actions(2, depth - 1)
  @source.add(" }")
  actions
}

fn Author.term(edit self, depth: Int) -> Term {
  match @rng.below(if depth > 0 { 9 } else { 2 }) {
    0 => {
      text = @pick(numbers)
      @source.add(text)
      :number(text.to_float() else panic("it's a number"))
    }
    2..=4 => {
      @source.add("(")
      (left, symbol) = (@term(depth - 1), @pick(infixes))
      (line, right) = (@on_new_line(symbol), @term(depth - 1))
      @source.add(")")
      :apply(symbol, line, [left, right])
    }
    5 => @application(@pick(unaries), 1, depth)
    6 => @application(@pick(binaries), 2, depth)
    7 | 8 if @level > 0 => {
      level = @rng.below(@level)
      (line, argument) = (@on_new_line("f{level}("), @term(depth - 1))
      @source.add(")")
      :call(level, line, argument)
    }
    else => {
      name = @pick(cells)
      @source.add(name)
      :cell(name)
    }
  }
}

fn Author.application(edit self, symbol: Text, arity: Int, depth: Int) -> Term {
  line = @on_new_line("{symbol}(")
  var operands = List<Term>()
  for position in 0..arity {
    if position > 0 { @source.add(", ") }
    operands.push(@term(depth - 1))
  }

  @source.add(")")
  :apply(symbol, line, operands)
}

// A birth: its line and its callers' lines, its operands' bits, and the births of infinite ones.
pub data Story { lines: List<Int>, operands: List<u64>, causes: List<Story> }

// `answer` is a branch's. A value that vanished has none.
pub data Swallowed { lines: List<Int>, answer: Bool?, is_nan: Bool, born: List<Int> }

pub data Findings { outputs: List<(u64, Story?)> = [], swallows: Map<Swallowed, Int> = Map() }

data Value { number: F64, story: Story?, time: Int = 0 }

type Walker {
  cells: Map<Text, Value> = Map(),
  callers: List<Int> = [],
  time: Int = 0,
  findings: Findings = Findings {},
}

fn Walker.routine(edit self, routines: [Routine], level: Int) -> Value {
  @perform(routines, routines[level].body)
  @evaluate(routines, routines[level].result)
}

fn Walker.perform(edit self, routines: [Routine], actions: [Action]) {
  for action in actions {
    match action {
      :assign(name, term) => @cells[name] = @evaluate(routines, term)
      :output(term) => {
        value = @evaluate(routines, term)
        @findings.outputs.push((value.number.bits(), value.story))
      }
      :branch(symbol, line, left, right, body) => {
        (a, b) = (@evaluate(routines, left), @evaluate(routines, right))
        answer = relate(symbol, a.number, b.number)
        @swallow([a, b], line, answer)
        if answer { @perform(routines, body) }
      }
      :twice(body) => for _ in 0..2 { @perform(routines, body) }
    }
  }
}

fn Walker.evaluate(edit self, routines: [Routine], term: Term) -> Value {
  match term {
    :number(number) => Value { number, story: none }
    :cell(name) => @cells[name]
    :apply(symbol, line, terms) => {
      var operands = List<Value>()
      for operand in terms { operands.push(@evaluate(routines, operand)) }
      @calculate(symbol, line, operands)
    }
    :call(level, line, argument) => {
      parameter = @evaluate(routines, argument)
      outer = replace(edit @cells["p"], parameter)
      @callers.push(line)
      value = @routine(routines, level)
      _ = @callers.pop()
      @cells["p"] = outer
      value
    }
  }
}

fn Walker.calculate(edit self, symbol: Str, line: Int, operands: [Value]) -> Value {
  @time += 1
  number = arithmetic(symbol, operands.map(operand => operand.number))
  has_nan = operands.any(operand => operand.number.is_nan())
  if number.is_finite() or (has_nan and not number.is_nan()) { @swallow(operands, line, none) }
  if number.is_finite() { return Value { number, story: none } }
  if earliest(operands, number.is_nan()) is some(heir) { return Value { ..heir, number } }

  story = Story {
    lines: @callers + [line],
    operands: operands.map(operand => operand.number.bits()),
    causes: operands.filter_map(operand => operand.story),
  }

  Value { number, story, time: @time }
}

fn Walker.swallow(edit self, operands: [Value], line: Int, answer: Bool?) {
  value = earliest(operands, true) else earliest(operands, false) else return
  born = value.story?.lines else panic("a bad value has a story")
  lines = @callers + [line]
  @findings.swallows.increment(Swallowed { lines, answer, is_nan: value.number.is_nan(), born })
}

fn earliest(values: [Value], is_nan: Bool) -> Value? {
  alike = values.filter(value => not value.number.is_finite() and value.number.is_nan() == is_nan)
  alike.min_by(value => value.time)
}

fn arithmetic(symbol: Str, operands: [F64]) -> F64 {
  (a, b) = (operands[0], operands[operands.size - 1])
  match symbol {
    "+" => a + b
    "-" => if operands.size == 1 { -a } else { a - b }
    "*" => a * b
    "/" => a / b
    "%" => a % b
    "abs" => a.abs()
    "floor" => a.floor()
    "sqrt" => a.sqrt()
    "exp" => a.exp()
    "log" => a.ln()
    "log10" => a.log10()
    "sin" => a.sin_full_range()
    "cos" => a.cos_full_range()
    "tanh" => a.tanh()
    "pow" => a.pow(b)
    "min" => if a.is_nan() or b < a { b } else { a }
    "max" => if a.is_nan() or b > a { b } else { a }
    else => panic("unknown operation")
  }
}

fn relate(symbol: Str, a: F64, b: F64) -> Bool {
  (symbol.contains("<") and a < b)
    or (symbol.contains(">") and a > b)
    or (if symbol == "!=" { a != b } else { symbol.contains("=") and a == b })
}
