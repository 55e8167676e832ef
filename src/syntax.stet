// A simulation as a tree.
import ./operation { Comparison, Operation }
import ./tokens { Mistake }

// A part of the source, in byte offsets. Messages point to `at`, which is the operator if there
// is one.
pub data Span { start: Size, at: Size, end: Size }

pub data Name { text: Text, span: Span }

pub data Expression { form: Form, span: Span }

pub type Form =
  | number(F64)
  | variable(Name)
  | element(array: Name, index: Expression)
  | apply(Operation, List<Expression>)
  | call(Name, List<Expression>)
  // `a + b - c`, from left to right. It's flat so that a long sum doesn't make a deep tree.
  | chain(Expression, List<Link>)
  // The rest are conditions, which only a branch can use.
  | compare(Comparison, List<Expression>)
  | opposite(Expression)
  | all_of(List<Expression>)
  | any_of(List<Expression>)

// Its span covers the chain from the start as far as this operand.
pub data Link { operation: Operation, operand: Expression, span: Span }

pub type Block = List<Statement>

pub type Statement =
  | declare(Name, Expression)
  | assign(Name, Expression)
  | declare_array(name: Name, size: Expression, span: Span)
  | store(array: Name, index: Expression, value: Expression, span: Span)
  | output(List<Expression>)
  | choose(arms: List<Arm>, otherwise: Block)
  | repeat(Arm)
  | count(Range, Block)
  | leave_loop(Span)
  | define(name: Name, parameters: List<Name>, body: Block)
  | perform(name: Name, arguments: List<Expression>, span: Span)
  | leave_function(Expression?, Span)

pub data Arm { condition: Expression, body: Block }

// `counter in first..limit`
pub data Range { counter: Name, first: Expression, limit: Expression, span: Span }

// Whether it calls one of the simulation's own functions, which could change any global.
pub fn Expression.has_call(self) -> Bool {
  match @form {
    :number(_) | :variable(_) => false
    :call(_, _) => true
    :chain(first, links) => first.has_call() or links.any(link => link.operand.has_call())
    :element(_, inner) | :opposite(inner) => inner.has_call()
    :apply(_, parts) | :compare(_, parts) | :all_of(parts) | :any_of(parts) =>
      parts.any(part => part.has_call())
  }
}

// Whether every way out of a function with that body returns a number.
pub fn has_result(body: [Statement]) -> Bool { always_returns(body) and not has_bare_return(body) }

fn has_bare_return(block: [Statement]) -> Bool {
  block.any(statement => match statement {
    :leave_function(value, _) => value is none
    :choose(arms, otherwise) =>
      arms.any(arm => has_bare_return(arm.body)) or has_bare_return(otherwise)
    :repeat(Arm { body, .. }) | :count(_, body) => has_bare_return(body)
    else => false
  })
}

// Whether the end of the block is out of reach, judging by its `if`s and `return`s alone.
fn always_returns(block: [Statement]) -> Bool {
  block.any(statement => match statement {
    :leave_function(_, _) => true
    :choose(arms, otherwise) =>
      arms.all(arm => always_returns(arm.body)) and always_returns(otherwise)
    else => false
  })
}

pub fn Span.mistake(self, message: Str) -> Mistake { Mistake { message, at: @at } }

pub fn Name.mistake(self, message: Str) -> Mistake { @span.mistake(message) }

pub fn Name.check_arity(self, wanted: Int, given: Int) {
  if given != wanted {
    fail @mistake("{@text} takes {wanted.with_noun("argument", "arguments")}, not {given}")
  }
}
