// Reads a simulation's text into a tree. A line break matters only before a call, since no other
// statement can be mistaken for the rest of the one before it.
import ./operation { Comparison, Notation, Operation }
import ./scope { Scope }
import ./syntax { Arm, Block, Expression, Form, Link, Name, Range, Span, Statement }
import ./tokens { Mistake, Token }

const max_nesting = 200  // This keeps the parser and the compiler within the stack.

type Parser {
  source: Str,
  tokens: List<Token>,
  next: Size = 0,
  after_value: Size? = none,            // the token that follows the latest statement's value
  function_names: Set<Text>,            // all that the text declares
  number_functions: Set<Text> = Set(),  // those of them so far that always return a number
  hidden: Scope<()> = Scope.new(),      // those of them that a variable hides
}

pub fn parse(source: Str) -> Block {
  all = tokens.split(source)
  var parser = Parser { source, function_names: function_names(all), tokens: all }
  var statements = List<Statement>()
  while parser.peek().kind is not :end {
    statement = parser.statement() catch TooDeep(_) {
      fail Mistake { message: "this is nested too deeply", at: parser.peek().start }
    }

    statements.push(statement)
  }

  statements
}

fn function_names(all: [Token]) -> Set<Text> {
  var names = Set<Text>()
  for at in 1..all.size {
    if all[at - 1].text == "fn" { names.add(all[at].text) }
  }

  names
}

fn Parser.statement(edit self) -> Statement {
  max_depth max_nesting

  start = @peek().start
  if @eat("let") {
    name = @name()
    @demand("=")
    @declare(name)
    return :declare(name, @value())
  }

  if @eat("array") {
    return :declare_array(@name(), @subscript(), @span_from(start, start))
  }

  if @eat("output") {
    values = @expressions()
    @after_value = @next
    return :output(values)
  }

  if @eat("if") { return @choice() }
  if @eat("while") { return :repeat(@arm()) }
  if @eat("for") {
    range = @range()
    body = @block([range.counter])
    return :count(range, body)
  }

  if @eat("break") { return :leave_loop(@span_from(start, start)) }
  if @eat("fn") { return @definition() }
  if @eat("return") {
    value = if @is_at("}") { none } else { some(@value()) }
    return :leave_function(value, @span_from(start, start))
  }

  if @peek().kind is not :name { fail @expected("a statement") }
  follows_value = @is_beside_value()
  name = @name()
  if @is_at("(") {
    // The compiler can't check this, since it never sees a text such as `3 rate(2) + 1`.
    if follows_value and @returns_number(name.text) {
      fail name.mistake(
        "the result of {name.text} isn't used. Is there a missing operator before it?"
      )
    }

    :call(_, arguments) = @call(name) else fail name.mistake("the result of {name.text} isn't used")
    return :perform(name, arguments, @span_from(start, start))
  }

  index = if @is_at("[") { some(@subscript()) } else { none }
  target = @span_from(start, start)
  @demand("=")
  value = @value()
  if take index is some(position) {
    :store(name, position, value, target)
  } else {
    :assign(name, value)
  }
}

// Reads the expression that ends a statement.
fn Parser.value(edit self) -> Expression {
  value = @expression()
  @after_value = @next
  value
}

// Whether the next token directly follows a statement's value, on the line where that ends.
fn Parser.is_beside_value(self) -> Bool {
  @after_value == @next and not @source[@last_end()..@peek().start].has('\n')
}

fn Parser.returns_number(self, function: Str) -> Bool {
  operation_written(function, :function) is not none
    or (@number_functions.has(function) and @hidden.look_up(function) is none)
}

fn Parser.declare(edit self, variable: Name) {
  if @function_names.has(variable.text) { _ = @hidden.declare(variable.text, ()) }
}

// `given` are the parameters or the counter that come into scope with it.
fn Parser.block(edit self, given: [Name] = []) -> Block {
  @demand("\{")
  @hidden.open_block()
  for name in given { @declare(name) }
  var statements = List<Statement>()
  while not @eat("}") { statements.push(@statement()) }
  @hidden.close_block()
  statements
}

fn Parser.definition(edit self) -> Statement {
  name = @name()
  if is_built_in(name.text) { fail name.mistake("{name.text} is built in") }
  @demand("(")
  var parameters = List<Name>()
  while not @eat(")") {
    if not parameters.is_empty() { @demand(",") }
    parameters.push(@name())
  }

  body = @block(parameters)
  if syntax.has_result(body) { @number_functions.add(name.text) }
  :define(name, parameters, body)
}

fn Parser.choice(edit self) -> Statement {
  var arms: List<Arm> = [@arm()]
  while @eat("else") {
    if not @eat("if") { return :choose(arms, @block()) }
    arms.push(@arm())
  }

  :choose(arms, [])
}

fn Parser.arm(edit self) -> Arm { Arm { condition: @expression(), body: @block() } }

fn Parser.range(edit self) -> Range {
  counter = @name()
  @demand("in")
  first = @expression()
  at = @peek().start
  @demand("..")
  limit = @expression()
  Range { span: @span_from(counter.span.start, at), counter, first, limit }
}

// Reads one or more, with commas between them.
fn Parser.expressions(edit self) -> List<Expression> {
  var list: List<Expression> = [@expression()]
  while @eat(",") { list.push(@expression()) }
  list
}

fn Parser.expression(edit self) -> Expression {
  start = @peek().start
  first = @conjunction()
  if not @is_at("or") { return first }
  var parts: List<Expression> = [first]
  while @eat("or") { parts.push(@conjunction()) }
  Expression { form: :any_of(parts), span: @span_from(start, start) }
}

fn Parser.conjunction(edit self) -> Expression {
  start = @peek().start
  first = @comparison()
  if not @is_at("and") { return first }
  var parts: List<Expression> = [first]
  while @eat("and") { parts.push(@comparison()) }
  Expression { form: :all_of(parts), span: @span_from(start, start) }
}

fn Parser.comparison(edit self) -> Expression {
  max_depth max_nesting

  start = @peek().start
  if @eat("not") {
    return Expression { form: :opposite(@comparison()), span: @span_from(start, start) }
  }

  left = @sum()
  comparison = comparison_written(@peek().text, :infix) else return left
  at = @advance().start
  Expression { form: :compare(comparison, [left, @sum()]), span: @span_from(start, at) }
}

fn Parser.sum(edit self) -> Expression {
  @chain([:add, :subtract], (edit parser) => parser.product())
}

fn Parser.product(edit self) -> Expression {
  @chain([:multiply, :divide, :remainder], (edit parser) => parser.signed())
}

fn Parser.chain<E>(
  edit self,
  operations: [Operation],
  read_operand: fn(edit Parser) -> Expression fails E,
) -> Expression {
  start = @peek().start
  first = read_operand(edit self)
  var links = List<Link>()
  while operations.first_where(operation => @is_at(operation.symbol)) is some(operation) {
    at = @advance().start
    operand = read_operand(edit self)
    links.push(Link { operation, operand, span: @span_from(start, at) })
  }

  last = links.last() else return first
  Expression { span: last.span, form: :chain(first, links) }
}

fn Parser.signed(edit self) -> Expression {
  max_depth max_nesting

  start = @peek().start
  if @eat("(") {
    inner = @expression()
    @demand(")")
    return inner
  }

  form = if @eat("-") { negated(@signed()) } else { @term() }
  Expression { form, span: @span_from(start, start) }
}

fn negated(take operand: Expression) -> Form {
  if operand.form is :number(value) { :number(-value) } else { :apply(:negate, [operand]) }
}

fn Parser.term(edit self) -> Form {
  if @peek().kind is :number(value) {
    _ = @advance()
    return :number(value)
  }

  if operation_written(@peek().text, :literal) is some(literal) {
    _ = @advance()
    return :apply(literal, [])
  }

  if @peek().kind is not :name { fail @expected("a value") }
  name = @name()
  if @is_at("(") { return @call(name) }
  if @is_at("[") { :element(name, @subscript()) } else { :variable(name) }
}

fn Parser.subscript(edit self) -> Expression {
  @demand("[")
  index = @expression()
  @demand("]")
  index
}

fn Parser.call(edit self, name: Name) -> Form {
  @demand("(")
  arguments = if @is_at(")") { List<Expression>() } else { @expressions() }
  @demand(")")
  if comparison_written(name.text, :function) is some(comparison) {
    name.check_arity(comparison.arity, arguments.size)
    return :compare(comparison, arguments)
  }

  operation = operation_written(name.text, :function) else return :call(name, arguments)
  name.check_arity(operation.arity, arguments.size)
  :apply(operation, arguments)
}

fn is_built_in(name: Str) -> Bool {
  operation_written(name, :function) is not none or comparison_written(name, :function) is not none
}

fn operation_written(symbol: Str, notation: Notation) -> Operation? {
  Operation.all.first_where(known => known.notation == notation and known.symbol == symbol)
}

fn comparison_written(symbol: Str, notation: Notation) -> Comparison? {
  Comparison.all.first_where(known => known.notation == notation and known.symbol == symbol)
}

fn Parser.name(edit self) -> Name {
  if @peek().kind is not :name { fail @expected("a name") }
  token = @advance()
  Name { text: token.text, span: @span_from(token.start, token.start) }
}

fn Parser.peek(self) -> Token { @tokens[@next] }

fn Parser.advance(edit self) -> Token {
  @next += 1
  @tokens[@next - 1]
}

fn Parser.is_at(self, symbol: Str) -> Bool { @peek().text == symbol }

fn Parser.eat(edit self, symbol: Str) -> Bool {
  if not @is_at(symbol) { return false }
  @next += 1
  true
}

fn Parser.demand(edit self, symbol: Str) {
  if not @eat(symbol) { fail @expected("`{symbol}`") }
}

fn Parser.expected(self, what: Str) -> Mistake {
  found = if @peek().kind is :end { "the end of the file" } else { "`{@peek().text}`" }
  Mistake { message: "expected {what}, but found {found}", at: @peek().start }
}

// Returns a span that ends with the last token that was read.
fn Parser.span_from(self, start: Size, at: Size) -> Span { Span { start, at, end: @last_end() } }

fn Parser.last_end(self) -> Size {
  last = @tokens[@next - 1]
  last.start + last.text.size
}
