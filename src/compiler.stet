// Turns a simulation's text into the machine's instructions. It never folds or reorders
// arithmetic, so each operation runs, and can be blamed, just as it was written.
import ./code { Array, Cell, Code, Instruction }
import ./listing { Listing }
import ./locals { Local, LocalNumber, Locals, Role }
import ./parser
import ./place { Address }
import ./program { Program, Site }
import ./scope { Scope }
import ./shown { Global, Shown, WithLine }
import ./syntax { Arm, Expression, Link, Name, Range, Span, Statement }
import ./word { Word }

type Binding =
  | global(cell: Cell, ready_from: Address)
  | local(cell: Cell, number: LocalNumber)
  | array(Array)
  | function(Function)

// `has_result` says that every way out of it returns a number.
data Function {
  name: Text,
  entry: Label,
  parameters: Frozen<List<Cell>>,
  result: Cell,
  has_result: Bool,
}

// `counters` are those of this loop and the ones around it, outermost first.
data Loop { exit: Label, counters: Frozen<List<Cell>> }

// Jumps name a label until `resolve_labels` gives them its address.
type Label = u32

type Compiler {
  instructions: List<Instruction> = [],
  sites: List<Site> = [],
  with_lines: List<WithLine> = [],
  no_cells: Frozen<List<Cell>> = Frozen.of([]),  // Those lines share one empty list.
  cells: List<Word> = [],
  array_count: Size = 0,
  constants: Map<u64, Cell> = Map(),
  labels: List<Address?> = [],
  locals: Locals = Locals.new(),
  // These say where in the text the next instruction is.
  scope: Scope<Binding> = Scope.new(),
  enclosing: Function? = none,
  loops: List<Loop> = [],  // whose bodies it's in
}

pub fn compile(source: Str) -> Program {
  var compiler = Compiler {}
  for statement in parser.parse(source) { compiler.statement(statement) }
  compiler.emit(:halt, Span { start: source.size, at: source.size, end: source.size })
  compiler.resolve_labels()
  code = Code {
    instructions: compiler.instructions,
    cells: compiler.cells,
    array_count: compiler.array_count,
  }

  var globals = List<Global>(), arrays = Map<Text, Array>()
  for name, binding in (take compiler.scope).finish() {
    if binding is :global(cell, ready_from) { globals.push(Global { name, cell, ready_from }) }
    if binding is :array(array) { arrays[name] = array }
  }

  Program {
    code,
    sites: compiler.sites,
    listing: Listing.new(source),
    globals,
    arrays,
    locals: compiler.locals,
    shown: Shown { with_lines: compiler.with_lines },
  }
}

fn Compiler.block(edit self, statements: [Statement]) {
  @scope.open_block()
  for statement in statements { @statement(statement) }
  @scope.close_block()
}

fn Compiler.statement(edit self, statement: Statement) {
  match statement {
    :declare(name, value) => @declare(name, value)
    :assign(name, value) => @evaluate_into(@variable(name), value)
    :declare_array(name, size, span) => @declare_array(name, size, span)
    :store(name, index, value, span) =>
      @emit(:store(@array(name), @evaluate_before(index, value), @evaluate(value)), span)
    :output(values) => for value in values { @output(value) }
    :choose(arms, otherwise) => @choose(arms, otherwise)
    :repeat(arm) => @repeat(arm)
    :count(range, body) => @count(range, body)
    :leave_loop(span) => {
      exit = @loops.last()?.exit else fail span.mistake("break belongs in a loop")
      @emit(:jump(exit), span)
    }
    :define(name, parameters, body) => @define(name, parameters, body)
    :perform(name, arguments, span) => @call(@function(name), name, arguments, span)
    :leave_function(value, span) => @leave_function(value, span)
  }
}

fn Compiler.declare(edit self, name: Name, value: Expression) {
  cell = @snapshot(value)
  if not @scope.is_top_level() { return @bind_local(name, cell, :variable) }
  @bind(name, :global(cell, Address(@instructions.size)))
}

fn Compiler.declare_array(edit self, name: Name, size: Expression, span: Span) {
  if not @scope.is_top_level() { fail name.mistake("an array belongs at the top level") }
  array = Array(@array_count)
  @array_count += 1
  @emit(:allocate(array, @evaluate(size)), span)
  @bind(name, :array(array))
}

// An output is named by its span. For an element that's just the array, and the run adds the index.
fn Compiler.output(edit self, value: Expression) {
  :element(name, index) = value.form else return @emit(:output(@evaluate(value)), value.span)
  (position, loaded) = (@evaluate(index), @new_cell())
  @emit(:load(loaded, @array(name), position), value.span)
  @emit(:output_element(loaded, position), name.span)
}

// The name is bound only after the body, which is what rules out recursion.
fn Compiler.define(edit self, name: Name, parameters: [Name], body: [Statement]) {
  if not @scope.is_top_level() { fail name.mistake("a function belongs at the top level") }
  (entry, end) = (@new_label(), @new_label())
  @emit(:jump(end), name.span)
  @mark(entry)

  @scope.open_block()
  var cells = List<Cell>()
  for parameter in parameters {
    cell = @new_cell()
    @bind_local(parameter, cell, :parameter)
    cells.push(cell)
  }

  has_result = syntax.has_result(body)
  @enclosing = Function {
    name: name.text,
    entry,
    parameters: Frozen.of(cells),
    result: @new_cell(),
    has_result,
  }

  @block(body)
  @emit(:leave, name.span)
  @scope.close_block()

  @mark(end)
  @bind(name, :function(@enclosing.take() else panic("functions don't nest")))
}

fn Compiler.leave_function(edit self, value: Expression?, span: Span) {
  result = @enclosing?.result else fail span.mistake("return belongs in a function")
  if value is some(expression) { @evaluate_into(result, expression) }
  @emit(:leave, span)
}

fn Compiler.call(edit self, function: Function, name: Name, arguments: [Expression], span: Span) {
  name.check_arity(function.parameters.value.size, arguments.size)

  // A call in a later argument could overwrite the parameters, so earlier ones wait elsewhere.
  waiting_count = arguments.find_last_where(argument => argument.has_call()) else 0
  var waiting = List<Cell>()
  for position, argument in arguments {
    if position < waiting_count {
      waiting.push(@snapshot(argument))
    } else {
      @evaluate_into(function.parameters.value[position], argument)
    }
  }

  for position, cell in waiting {
    @emit(:move(function.parameters.value[position], cell), span)
  }

  @emit(:call(function.entry), span)
}

fn Compiler.choose(edit self, arms: [Arm], otherwise: [Statement]) {
  end = @new_label()
  for position, arm in arms {
    next = @new_label()
    @jump_if(arm.condition, false, next)
    @block(arm.body)
    if position < arms.size - 1 or not otherwise.is_empty() {
      @emit(:jump(end), arm.condition.span)
    }

    @mark(next)
  }

  @block(otherwise)
  @mark(end)
}

// A loop's test comes after its body, so that each pass takes just one jump.
fn Compiler.repeat(edit self, arm: Arm) {
  (top, check, exit) = (@new_label(), @new_label(), @new_label())
  @emit(:jump(check), arm.condition.span)
  @loop_body(arm.body, top, Loop { exit, counters: @counters() })
  @mark(check)
  @jump_if(arm.condition, true, top)
  @mark(exit)
}

fn Compiler.count(edit self, range: Range, body: [Statement]) {
  (top, check, exit) = (@new_label(), @new_label(), @new_label())
  (counter, limit) = (@snapshot(range.first), @snapshot(range.limit))

  // The counter holds its value between passes too, so it's a local until the loop ends.
  @scope.open_block()
  @bind_local(range.counter, counter, :counter)
  @emit(:jump(check), range.span)
  @loop_body(body, top, Loop { exit, counters: Frozen.of(@counters().value + [counter]) })
  @emit(:calculate(:add, counter, counter, @constant(1.0)), range.span)
  @mark(check)
  @emit(:branch(:less, true, counter, limit, top), range.span)
  @scope.close_block()
  @mark(exit)
}

fn Compiler.loop_body(edit self, body: [Statement], top: Label, take inner: Loop) {
  @mark(top)
  @loops.push(inner)
  @block(body)
  _ = @loops.pop()
}

fn Compiler.counters(self) -> Frozen<List<Cell>> { @loops.last()?.counters else @no_cells }

// Jumps if the condition's answer is `when`, and otherwise goes on.
fn Compiler.jump_if(edit self, condition: Expression, when: Bool, target: Label) {
  match condition.form {
    :compare(comparison, operands) => {
      (left, right) = @operands(operands)
      @emit(:branch(comparison, when, left, right, target), condition.span)
    }
    :opposite(inner) => @jump_if(inner, not when, target)
    :all_of(parts) => @jump_if_joined(parts, false, when, target)
    :any_of(parts) => @jump_if_joined(parts, true, when, target)
    else =>
      fail condition.span.mistake("expected a condition, such as `x > 0`, but this is a number")
  }
}

// The first part whose answer is `decisive` settles the whole condition.
fn Compiler.jump_if_joined(
  edit self,
  parts: [Expression],
  decisive: Bool,
  when: Bool,
  target: Label,
) {
  end = @new_label()
  for part in parts[..parts.size - 1] {
    @jump_if(part, decisive, if when == decisive { target } else { end })
  }

  @jump_if(parts[parts.size - 1], when, target)
  @mark(end)
}

// Returns a cell that has the value, which may be a variable's own.
fn Compiler.evaluate(edit self, expression: Expression) -> Cell {
  match expression.form {
    :number(value) => @constant(value)
    :variable(name) => @variable(name)
    else => @snapshot(expression)
  }
}

// Like `evaluate`, but the cell will still have the value once `next` has been evaluated too.
fn Compiler.evaluate_before(edit self, expression: Expression, next: Expression) -> Cell {
  if next.has_call() { @snapshot(expression) } else { @evaluate(expression) }
}

// Returns a new cell that has the value.
fn Compiler.snapshot(edit self, expression: Expression) -> Cell {
  cell = @new_cell()
  @evaluate_into(cell, expression)
  cell
}

// Only the last instruction writes to `to`, so the expression may read it.
fn Compiler.evaluate_into(edit self, to: Cell, expression: Expression) {
  match expression.form {
    :number(_) | :variable(_) => @emit(:move(to, @evaluate(expression)), expression.span)
    :element(name, index) => @emit(:load(to, @array(name), @evaluate(index)), expression.span)
    :apply(operation, operands) => {
      (left, right) = @operands(operands)
      @emit(:calculate(operation, to, left, right), expression.span)
    }
    :call(name, arguments) => {
      function = @function(name)
      if not function.has_result {
        fail name.mistake("{name.text} doesn't always return a number")
      }

      @call(function, name, arguments, expression.span)
      @emit(:move(to, function.result), expression.span)
    }
    :chain(first, links) => @chain_into(to, first, links)
    :compare(_, _) | :opposite(_) | :all_of(_) | :any_of(_) =>
      fail expression.span.mistake("expected a number, but this is a condition")
  }
}

fn Compiler.chain_into(edit self, to: Cell, first: Expression, links: [Link]) {
  var left = @evaluate_before(first, links[0].operand)
  for position, link in links {
    right = @evaluate(link.operand)
    partial = if position == links.size - 1 { to } else { @new_cell() }
    @emit(:calculate(link.operation, partial, left, right), link.span)
    left = partial
  }
}

// Evaluates up to two operands, and stands a zero in for each that's missing.
fn Compiler.operands(edit self, operands: [Expression]) -> (Cell, Cell) {
  match operands {
    [] => (@constant(0.0), @constant(0.0))
    [only] => (@evaluate(only), @constant(0.0))
    [left, right, ..] => (@evaluate_before(left, right), @evaluate(right))
  }
}

fn Compiler.bind(edit self, name: Name, take binding: Binding) {
  if not @scope.declare(name.text, binding) { fail name.mistake("{name.text} is already declared") }
}

fn Compiler.bind_local(edit self, name: Name, cell: Cell, role: Role) {
  number = @locals.add(Local { name: name.text, cell, outer: @innermost_local() }, role)
  @bind(name, :local(cell, number))
}

// A block can only declare locals, so if any is in scope, the latest name is one.
fn Compiler.innermost_local(self) -> LocalNumber? {
  if @scope.latest() is some(:local(_, number)) { number } else { none }
}

fn Compiler.look_up(self, name: Name) -> read Binding {
  @scope.look_up(name.text) else fail name.mistake("{name.text} hasn't been declared")
}

fn Compiler.variable(self, name: Name) -> Cell {
  match @look_up(name) {
    :global(cell, _) | :local(cell, _) => cell
    :array(_) | :function(_) => fail name.mistake("{name.text} isn't a variable")
  }
}

fn Compiler.array(self, name: Name) -> Array {
  :array(array) = @look_up(name) else fail name.mistake("{name.text} isn't an array")
  array
}

fn Compiler.function(self, name: Name) -> Function {
  if @enclosing?.name == name.text { fail name.mistake("a function can't call itself") }
  :function(function) = @look_up(name) else fail name.mistake("{name.text} isn't a function")
  function
}

fn Compiler.constant(edit self, value: F64) -> Cell {
  if @constants.get(value.bits()) is some(known) { return known }
  cell = @new_cell()
  @cells[cell] = Word.ordinary(value) else panic("a number that's written in digits is finite")
  @constants[value.bits()] = cell
  cell
}

fn Compiler.new_cell(edit self) -> Cell {
  @cells.push(word.zero)
  Cell(@cells.size - 1)
}

fn Compiler.new_label(edit self) -> Label {
  @labels.push(none)
  Label(@labels.size - 1)
}

// Puts the label at the next instruction.
fn Compiler.mark(edit self, label: Label) { @labels[label] = Address(@instructions.size) }

fn Compiler.resolve_labels(edit self) {
  for edit instruction in @instructions {
    if edit instruction is :branch(_, _, _, _, target) | :jump(target) | :call(target) {
      target = @labels[target] else panic("every label is marked")
    }
  }
}

fn Compiler.emit(edit self, instruction: Instruction, span: Span) {
  @instructions.push(instruction)
  @sites.push(Site { span, function: @enclosing?.name, innermost: @innermost_local() })
  @with_lines.push(WithLine {
    parameters: @enclosing?.parameters else @no_cells,
    counters: @counters(),
  })
}
