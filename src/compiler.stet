// Turns a simulation's text into the machine's instructions. It never folds or reorders
// arithmetic, so each operation runs, and can be blamed, just as it was written.
import ./code { Cell, Code, Instruction }
import ./parser
import ./program { Program, Site }
import ./syntax { Expression, Link, Name, Span, Statement }
import ./word { Word }

type Binding = variable(Cell)

type Compiler {
  instructions: List<Instruction> = [],
  sites: List<Site> = [],
  cells: List<Word> = [],
  constants: Map<u64, Cell> = Map(),
  scopes: List<Map<Text, Binding>> = [],
}

pub fn compile(source: Str) -> Program {
  var compiler = Compiler {}
  compiler.block(parser.parse(source))
  compiler.emit(:halt, Span { start: source.size, at: source.size, end: source.size })
  code = Code { instructions: compiler.instructions, cells: compiler.cells, array_count: 0 }
  Program { code, sites: compiler.sites, source }
}

fn Compiler.block(edit self, statements: [Statement]) {
  @scopes.push(Map())
  for statement in statements { @statement(statement) }
  _ = @scopes.pop()
}

fn Compiler.statement(edit self, statement: Statement) {
  match statement {
    :declare(name, value) => @bind(name, :variable(@snapshot(value)))
    :assign(name, value) => @evaluate_into(@variable(name), value)
    :output(values) => for value in values { @emit(:output(@evaluate(value)), value.span) }
  }
}

// Returns a cell that has the value, which may be a variable's own.
fn Compiler.evaluate(edit self, expression: Expression) -> Cell {
  match expression.form {
    :number(value) => @constant(value)
    :variable(name) => @variable(name)
    else => @snapshot(expression)
  }
}

// Returns a new cell that has the value.
fn Compiler.snapshot(edit self, expression: Expression) -> Cell {
  cell = @new_cell()
  @evaluate_into(cell, expression)
  cell
}

// Only the last instruction writes to `to`, so the expression may read it.
fn Compiler.evaluate_into(edit self, to: Cell, expression: Expression) {
  match expression.form {
    :number(_) | :variable(_) => @emit(:move(to, @evaluate(expression)), expression.span)
    :apply(operation, operands) => {
      (left, right) = @operands(operands)
      @emit(:calculate(operation, to, left, right), expression.span)
    }
    :chain(first, links) => @chain_into(to, first, links)
  }
}

fn Compiler.chain_into(edit self, to: Cell, first: Expression, links: [Link]) {
  var left = @evaluate(first)
  for position, link in links {
    right = @evaluate(link.operand)
    partial = if position == links.size - 1 { to } else { @new_cell() }
    @emit(:calculate(link.operation, partial, left, right), link.span)
    left = partial
  }
}

// Evaluates up to two operands, and stands a zero in for each that's missing.
fn Compiler.operands(edit self, operands: [Expression]) -> (Cell, Cell) {
  var cells = [@constant(0.0); 2]
  for position, operand in operands { cells[position] = @evaluate(operand) }
  (cells[0], cells[1])
}

fn Compiler.bind(edit self, name: Name, binding: Binding) {
  edit scope = @scopes[@scopes.size - 1]
  if scope.has(name.text) { fail name.mistake("{name.text} is already declared") }
  scope[name.text] = binding
}

fn Compiler.look_up(self, name: Name) -> Binding {
  for scope in reverse @scopes {
    if scope.get(name.text) is some(binding) { return binding }
  }

  fail name.mistake("{name.text} hasn't been declared")
}

fn Compiler.variable(self, name: Name) -> Cell {
  :variable(cell) = @look_up(name)
  cell
}

fn Compiler.constant(edit self, value: F64) -> Cell {
  if @constants.get(value.bits()) is some(known) { return known }
  cell = @new_cell()
  @cells[cell] = Word.ordinary(value) else panic("a number that's written in digits is finite")
  @constants[value.bits()] = cell
  cell
}

fn Compiler.new_cell(edit self) -> Cell {
  @cells.push(word.zero)
  Cell(@cells.size - 1)
}

fn Compiler.emit(edit self, instruction: Instruction, span: Span) {
  @instructions.push(instruction)
  @sites.push(Site { span })
}
