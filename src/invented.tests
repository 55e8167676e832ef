// Makes up simulations, each as text for the real code and as a tree for the model.
import random { Rng }

// Each operator and call is written on a line of its own, so a line number identifies it.
pub type Term =
  | number(F64)
  | variable(Text)
  | element(Element)
  | apply(symbol: Text, line: Int, operands: List<Term>)
  | call(level: Int, line: Int, arguments: List<Term>)

pub data Element { array: Text, line: Int, index: Term }

pub type Condition =
  | compare(symbol: Text, line: Int, operands: List<Term>)
  | opposite(Condition)
  | both(Condition, Condition)
  | either(Condition, Condition)

pub type Action =
  | declare(Text, Term)
  | assign(Text, Term)
  | store(Element, Term)
  | output(Term, written: Text, offset: Int)
  | discard(Term)
  | choose(Condition, body: List<Action>, otherwise: List<Action>)
  | repeat(Condition, body: List<Action>)
  | count(counter: Text, line: Int, first: Term, limit: Term, body: List<Action>)
  | leave_loop
  | leave_function(Term?)

// A function at one level can call those below it. The last level is the program itself.
pub data Routine { parameters: List<Text>, body: List<Action> }

pub data Simulation { source: Text, routines: List<Routine> }

pub const array_size = 3
pub const arrays: List<Text> = ["c", "d"]
const top_level = 3
const parameter_names: List<Text> = ["p", "q", "r"]  // The first hides a global.
const numbers: List<Text> = ["0", "-0", "1", "-1", "0.1", "3", "800", "1e308", "-1e308", "5e-324"]
const literals: List<Text> = ["inf", "nan"]
const sum_symbols: List<Text> = ["+", "-"]
const product_symbols: List<Text> = ["*", "/", "%"]

const unaries: List<Text> = [
  "-", "abs", "floor", "sqrt", "exp", "log", "log10", "sin", "cos", "tanh",
]

const binaries: List<Text> = ["min", "max", "pow"]
const relations: List<Text> = ["<", "<=", ">", ">=", "==", "!="]
const predicates: List<Text> = ["isnan", "isinf"]

type Author {
  rng: Rng,
  source: Text = "",
  line: Int = 1,
  level: Int = 0,
  arities: List<Size> = [],
  variables: List<Text> = [],  // those in scope
  name_count: Int = 0,
  loop_depth: Int = 0,
  is_reckless: Bool,
}

pub type Kind =
  | plain
  // If it gets to its end, it has a bad index there.
  | must_fail
  // It has more bad values, and most likely a bad index while a function or a block holds some.
  | reckless

pub fn simulation(seed: u64, kind: Kind = :plain) -> Simulation {
  var author = Author { rng: random.new(seed), is_reckless: kind is :reckless }
  var globals = List<Action>()
  for (name, value) in [("x", "1"), ("y", "0"), ("p", "2")] {
    author.source.add("let {name} = ")
    globals.push(:declare(name, author.number(value)))
    author.source.add(" ")
    author.variables.push(name)
  }

  for name in arrays { author.source.add("array {name}[{array_size}] ") }
  var routines = List<Routine>()
  for _ in 0..top_level { routines.push(author.function()) }
  var body = globals + author.actions(16, 2) + author.ending()
  if kind is :must_fail {
    line = author.on_new_line("c[{array_size}] = 0")
    element = Element { array: "c", line, index: :number(F64(array_size)) }
    body.push(:store(element, :number(0.0)))
  }

  routines.push(Routine { parameters: [], body })
  Simulation { source: author.source, routines }
}

// Picks some of its top-level variables, in any order and perhaps twice.
pub fn Simulation.some_variables(self, seed: u64) -> List<Text> {
  var rng = random.new(seed), names = List<Text>()
  for action in @routines[top_level].body {
    if action is :declare(name, _) { names.grow_by(rng.below(3), name) }
  }

  rng.shuffle(edit names)
  names
}

// Picks one to three of a simulation's functions, perhaps with repeats.
pub fn some_functions(seed: u64) -> List<Text> {
  var rng = random.new(seed)
  count = 1 + rng.below(top_level)
  List.filled_by(count, _ => "f{rng.below(top_level)}")
}

fn Author.function(edit self) -> Routine {
  parameters = copy parameter_names[..@rng.below(parameter_names.size + 1)]
  @source.add("fn f{@level}({parameters.join(", ")}) \{")
  globals = copy @variables
  @variables.extend(parameters)
  var body = @actions(2, 2)
  if has_result(@level) {
    @source.add(" return ")
    body.push(:leave_function(@term(2)))
  }

  @source.add(" } ")
  @variables = globals
  @arities.push(parameters.size)
  @level += 1
  Routine { parameters, body }
}

// Outputs every element, so that each copy that's still in an array is looked at.
fn Author.ending(edit self) -> List<Action> {
  var actions = List<Action>()
  for array in arrays {
    for position in 0..array_size {
      line = @on_new_line("output {array}[{position}]")
      element = Element { array, line, index: :number(F64(position)) }
      actions.push(:output(:element(element), array, @source.size))
    }
  }

  actions
}

// One function returns nothing, so only a statement can call it.
fn has_result(level: Int) -> Bool { level != 1 }

fn Author.pick(edit self, choices: [Text]) -> Text { choices[@rng.below(choices.size)] }

fn Author.one_in(edit self, count: Int) -> Bool { @rng.below(count) == 0 }

fn Author.new_name(edit self) -> Text {
  @name_count += 1
  "v{@name_count}"
}

fn Author.on_new_line(edit self, text: Str) -> Int {
  @source.add("\n{text} ")
  @line += 1
  @line
}

fn Author.actions(edit self, count: Int, depth: Int) -> List<Action> {
  var actions = List<Action>()
  variable_count = @variables.size
  for _ in 0..count { @action(depth, edit actions) }
  @variables.truncate(variable_count)
  actions
}

fn Author.action(edit self, depth: Int, edit actions: List<Action>) {
  kind = @rng.below(if depth > 0 { 16 } else { 12 })
  match if @is_reckless and kind < 3 { 3 } else { kind } {
    0..=2 => {
      @source.add(" output ")
      (offset, term) = (@source.size, @term(1))
      actions.push(:output(term, copy @source[offset..], offset))
    }
    3 => {
      name = @new_name()
      @source.add(" let {name} = ")
      actions.push(:declare(name, @term(2)))
      @variables.push(name)
    }
    4 if @loop_depth > 0 => {
      @source.add(" break")
      actions.push(:leave_loop)
    }
    5 if @level < top_level and depth < 2 => actions.push(@early_return())
    6 if @level > 0 => actions.push(:discard(@call(@rng.below(@level), 1)))
    7 | 8 => {
      element = @element(1)
      @source.add(" = ")
      actions.push(:store(element, @term(2)))
    }
    12 | 13 => actions.push(@choice(depth))
    14 | 15 => @any_loop(depth, edit actions)
    else => {
      name = @pick(@variables)
      @source.add(" {name} = ")
      actions.push(:assign(name, @term(2)))
    }
  }
}

fn Author.early_return(edit self) -> Action {
  if has_result(@level) {
    @source.add(" return ")
    return :leave_function(@term(1))
  }

  // A bare `return` has to end its block.
  @source.add(" if ")
  condition = @condition(0)
  @source.add(" \{ return }")
  :choose(condition, [:leave_function(none)], [])
}

fn Author.choice(edit self, depth: Int) -> Action {
  @source.add(" if ")
  (condition, body) = (@condition(1), @block(depth))
  if @one_in(2) { return :choose(condition, body, []) }
  @source.add(" else")
  otherwise: List<Action> = if @one_in(2) { [@choice(depth)] } else { @block(depth) }
  :choose(condition, body, otherwise)
}

fn Author.block(edit self, depth: Int) -> List<Action> {
  @source.add(" \{")
  actions = @actions(2, depth - 1)
  @source.add(" }")
  actions
}

fn Author.any_loop(edit self, depth: Int, edit actions: List<Action>) {
  passes = @new_name()
  @source.add(" let {passes} = 0")
  actions.push(:declare(passes, :number(0.0)))
  if @one_in(2) {
    @source.add(" while ")
    return actions.push(:repeat(@condition(1), @loop_body(passes, depth)))
  }

  counter = @new_name()
  @source.add(" for {counter} in ")
  is_plain = @one_in(2)
  first = if is_plain { @number("0") } else { @term(1) }
  line = @on_new_line("..")
  limit = if is_plain { @number("2") } else { @term(1) }
  @variables.push(counter)
  actions.push(:count(counter, line, first, limit, @loop_body(passes, depth)))
  _ = @variables.pop()
}

// The body counts its passes and breaks at the third, so the loop's own test can be anything.
fn Author.loop_body(edit self, passes: Text, depth: Int) -> List<Action> {
  add_line = @on_new_line("\{ {passes} = {passes} + 1")
  test_line = @on_new_line("if {passes} > 2 \{ break }")
  brake: List<Action> = [
    :assign(passes, :apply("+", add_line, [:variable(passes), :number(1.0)])),
    :choose(:compare(">", test_line, [:variable(passes), :number(2.0)]), [:leave_loop], []),
  ]

  @loop_depth += 1
  rest = @actions(2, depth - 1)
  @loop_depth -= 1
  @source.add(" }")
  brake + rest
}

// `and` binds tighter than `or`, so they need no parentheses.
fn Author.condition(edit self, depth: Int) -> Condition {
  var condition = @conjunction(depth)
  while @one_in(5) {
    @source.add(" or ")
    condition = :either(condition, @conjunction(depth))
  }

  condition
}

fn Author.conjunction(edit self, depth: Int) -> Condition {
  var condition = @comparison(depth)
  while @one_in(5) {
    @source.add(" and ")
    condition = :both(condition, @comparison(depth))
  }

  condition
}

fn Author.comparison(edit self, depth: Int) -> Condition {
  match @rng.below(8) {
    0 | 1 => {
      @source.add("not ")
      :opposite(@comparison(depth))
    }
    2 if depth > 0 => {
      @source.add("(")
      inner = @condition(depth - 1)
      @source.add(")")
      inner
    }
    3 => {
      symbol = @pick(predicates)
      :compare(symbol, @on_new_line("{symbol}("), @arguments(1, 1))
    }
    else => {
      (left, symbol) = (@term(1), @pick(relations))
      :compare(symbol, @on_new_line(symbol), [left, @term(1)])
    }
  }
}

fn Author.term(edit self, depth: Int) -> Term {
  match @rng.below(if depth > 0 { 9 } else { 2 }) {
    0 if @is_reckless or @one_in(8) => {
      symbol = @pick(literals)
      :apply(symbol, @on_new_line(symbol), [])
    }
    0 => @number(@pick(numbers))
    2..=4 => {
      @source.add("(")
      term = if @one_in(2) { @sum(depth) } else { @product(depth) }
      @source.add(")")
      term
    }
    5 => @application(@pick(unaries), 1, depth)
    6 => @application(@pick(binaries), 2, depth)
    7 | 8 if @level > 0 => {
      level = @rng.below(@level)
      @call(if has_result(level) { level } else { 0 }, depth - 1)
    }
    _ if @one_in(3) => :element(@element(depth))
    else => {
      name = @pick(@variables)
      @source.add(name)
      :variable(name)
    }
  }
}

fn Author.call(edit self, level: Int, depth: Int) -> Term {
  :call(level, @on_new_line("f{level}("), @arguments(@arities[level], depth))
}

fn Author.element(edit self, depth: Int) -> Element {
  array = @pick(arrays)
  element = Element { array, line: @on_new_line("{array}["), index: @index(depth) }
  @source.add("]")
  element
}

// Most computed indexes are brought into range, so that only some runs end in a fault.
fn Author.index(edit self, depth: Int) -> Term {
  if @is_reckless and (@level < top_level or @loop_depth > 0) { return @term(0) }
  if depth == 0 or @one_in(2) { return @number("{@rng.below(array_size)}") }
  if @one_in(16) { return @term(depth - 1) }
  (floor, least, abs) = (@on_new_line("floor("), @on_new_line("min("), @on_new_line("abs("))
  size = Term.apply("abs", abs, @arguments(1, depth - 1))
  @source.add(", {array_size - 1}))")
  :apply("floor", floor, [:apply("min", least, [size, :number(F64(array_size - 1))])])
}

fn Author.number(edit self, text: Str) -> Term {
  @source.add(text)
  :number(text.to_float() else panic("it's a number"))
}

// Writes a chain such as `a - b * c + d`, with no parentheses.
fn Author.sum(edit self, depth: Int) -> Term {
  var sum = @addend(depth)
  loop {
    symbol = @pick(sum_symbols)
    sum = :apply(symbol, @on_new_line(symbol), [sum, @addend(depth)])
    if not @one_in(5) { return sum }
  }
}

fn Author.addend(edit self, depth: Int) -> Term {
  if @one_in(8) { @product(depth) } else { @term(depth - 1) }
}

fn Author.product(edit self, depth: Int) -> Term {
  var product = @term(depth - 1)
  loop {
    symbol = @pick(product_symbols)
    product = :apply(symbol, @on_new_line(symbol), [product, @term(depth - 1)])
    if not @one_in(5) { return product }
  }
}

fn Author.application(edit self, symbol: Text, arity: Int, depth: Int) -> Term {
  :apply(symbol, @on_new_line("{symbol}("), @arguments(arity, depth - 1))
}

// Writes the closing parenthesis too.
fn Author.arguments(edit self, count: Int, depth: Int) -> List<Term> {
  var arguments = List<Term>()
  for position in 0..count {
    if position > 0 { @source.add(", ") }
    arguments.push(@term(depth))
  }

  @source.add(")")
  arguments
}

test "the invented simulations use the whole language" {
  source = List.filled_by(20, seed => simulation(u64(seed)).source).join(" ")
  for part in ["while ", "else if", "else \{", " and ", " or ", "not (", "isnan(", "isinf("] {
    expect source.contains(part)
  }

  expect source.contains("\ninf ") and source.contains("\nnan ")
  expect source.contains("(p, q, r)")
    and source.contains("return }")
    and source.contains("[ \nfloor(")
  expect source.count("break") > source.count("> 2 \{ break")
}
