// A slow and obvious account of the spec. It works out what should be found in a simulation by
// walking its tree, with each bad value's whole story stored beside it. It uses nothing of the real
// code's.
import ./invented { Action, Routine, Term }

// A birth: its line and its callers' lines, its operands' bits, and the births of infinite ones.
pub data Story { lines: List<Int>, operands: List<u64>, causes: List<Story> }

// `answer` is a branch's. A value that vanished has none.
pub data Swallowed { lines: List<Int>, answer: Bool?, is_nan: Bool, born: List<Int> }

pub data Findings { outputs: List<(u64, Story?)> = [], swallows: Map<Swallowed, Int> = Map() }

data Value { number: F64, story: Story?, time: Int = 0 }

type Walker {
  cells: Map<Text, Value> = Map(),
  callers: List<Int> = [],
  time: Int = 0,
  findings: Findings = Findings {},
}

// Returns what running the simulation should find.
pub fn findings(routines: [Routine]) -> Findings {
  var walker = Walker {}
  for (name, number) in [("x", 1.0), ("y", 0.0), ("p", 2.0), ("c[0]", 0.0), ("c[1]", 0.0)] {
    walker.cells[name] = Value { number, story: none }
  }

  _ = walker.routine(routines, routines.size - 1)
  walker.findings
}

fn Walker.routine(edit self, routines: [Routine], level: Int) -> Value {
  @perform(routines, routines[level].body)
  @evaluate(routines, routines[level].result)
}

fn Walker.perform(edit self, routines: [Routine], actions: [Action]) {
  for action in actions {
    match action {
      :assign(name, term) => @cells[name] = @evaluate(routines, term)
      :output(term) => {
        value = @evaluate(routines, term)
        @findings.outputs.push((value.number.bits(), value.story))
      }
      :branch(symbol, line, left, right, body) => {
        (a, b) = (@evaluate(routines, left), @evaluate(routines, right))
        answer = relate(symbol, a.number, b.number)
        @swallow([a, b], line, answer)
        if answer { @perform(routines, body) }
      }
      :twice(body) => for _ in 0..2 { @perform(routines, body) }
    }
  }
}

fn Walker.evaluate(edit self, routines: [Routine], term: Term) -> Value {
  match term {
    :number(number) => Value { number, story: none }
    :cell(name) => @cells[name]
    :apply(symbol, line, terms) => {
      var operands = List<Value>()
      for operand in terms { operands.push(@evaluate(routines, operand)) }
      @calculate(symbol, line, operands)
    }
    :call(level, line, argument) => {
      parameter = @evaluate(routines, argument)
      outer = replace(edit @cells["p"], parameter)
      @callers.push(line)
      value = @routine(routines, level)
      _ = @callers.pop()
      @cells["p"] = outer
      value
    }
  }
}

fn Walker.calculate(edit self, symbol: Str, line: Int, operands: [Value]) -> Value {
  @time += 1
  number = arithmetic(symbol, operands.map(operand => operand.number))
  has_nan = operands.any(operand => operand.number.is_nan())
  if number.is_finite() or (has_nan and not number.is_nan()) { @swallow(operands, line, none) }
  if number.is_finite() { return Value { number, story: none } }
  if earliest(operands, number.is_nan()) is some(heir) { return Value { ..heir, number } }

  story = Story {
    lines: @callers + [line],
    operands: operands.map(operand => operand.number.bits()),
    causes: operands.filter_map(operand => operand.story),
  }

  Value { number, story, time: @time }
}

fn Walker.swallow(edit self, operands: [Value], line: Int, answer: Bool?) {
  value = earliest(operands, true) else earliest(operands, false) else return
  born = value.story?.lines else panic("a bad value has a story")
  lines = @callers + [line]
  @findings.swallows.increment(Swallowed { lines, answer, is_nan: value.number.is_nan(), born })
}

fn earliest(values: [Value], is_nan: Bool) -> Value? {
  alike = values.filter(value => not value.number.is_finite() and value.number.is_nan() == is_nan)
  alike.min_by(value => value.time)
}

fn arithmetic(symbol: Str, operands: [F64]) -> F64 {
  (a, b) = (operands[0], operands[operands.size - 1])
  match symbol {
    "+" => a + b
    "-" => if operands.size == 1 { -a } else { a - b }
    "*" => a * b
    "/" => a / b
    "%" => a % b
    "abs" => a.abs()
    "floor" => a.floor()
    "sqrt" => a.sqrt()
    "exp" => a.exp()
    "log" => a.ln()
    "log10" => a.log10()
    "sin" => a.sin_full_range()
    "cos" => a.cos_full_range()
    "tanh" => a.tanh()
    "pow" => a.pow(b)
    "min" => if a.is_nan() or b < a { b } else { a }
    "max" => if a.is_nan() or b > a { b } else { a }
    else => panic("unknown operation")
  }
}

fn relate(symbol: Str, a: F64, b: F64) -> Bool {
  (symbol.contains("<") and a < b)
    or (symbol.contains(">") and a > b)
    or (if symbol == "!=" { a != b } else { symbol.contains("=") and a == b })
}
