// Makes up simulations, each as text for the real code and as a tree for the model.
import random { Rng }

// Each operator and call is written on a line of its own, so a line number identifies it.
pub type Term =
  | number(F64)
  | cell(Text)
  | apply(symbol: Text, line: Int, operands: List<Term>)
  | call(level: Int, line: Int, argument: Term)

pub type Action =
  | assign(Text, Term)
  | output(Term)
  | branch(symbol: Text, line: Int, left: Term, right: Term, body: List<Action>)
  | twice(List<Action>)

// A function at one level can call those below it. The last level is the program itself.
pub data Routine { body: List<Action>, result: Term }

const top_level = 2
const numbers: List<Text> = ["0", "-0", "1", "-1", "0.1", "3", "800", "1e308", "-1e308", "5e-324"]
const cells: List<Text> = ["x", "y", "p", "c[0]", "c[1]"]
const infixes: List<Text> = ["+", "-", "*", "/", "%"]

const unaries: List<Text> = [
  "-", "abs", "floor", "sqrt", "exp", "log", "log10", "sin", "cos", "tanh",
]

const binaries: List<Text> = ["min", "max", "pow"]
const relations: List<Text> = ["<", "<=", ">", ">=", "==", "!="]

type Author { rng: Rng, source: Text = "", line: Int = 1, level: Int = 0 }

pub data Simulation { source: Text, routines: List<Routine> }

pub fn simulation(seed: u64) -> Simulation {
  var author = Author { rng: random.new(seed) }, routines = List<Routine>()
  author.source.add("let x = 1 let y = 0 let p = 2 array c[2] ")
  for level in 0..=top_level {
    author.level = level
    author.source.add(if level < top_level { "fn f{level}(p) \{ " } else { "" })
    body = author.actions(if level < top_level { 2 } else { 12 }, 2)
    author.source.add(if level < top_level { " return " } else { " x = " })
    routines.push(Routine { body, result: author.term(2) })
    author.source.add(if level < top_level { " } " } else { "" })
  }

  Simulation { source: author.source, routines }
}

fn Author.pick(edit self, choices: [Text]) -> Text { choices[@rng.below(choices.size)] }

fn Author.on_new_line(edit self, text: Str) -> Int {
  @source.add("\n{text} ")
  @line += 1
  @line
}

fn Author.actions(edit self, count: Int, depth: Int) -> List<Action> {
  var actions = List<Action>()
  for _ in 0..count { actions.push(@action(depth)) }
  actions
}

fn Author.action(edit self, depth: Int) -> Action {
  match @rng.below(if depth > 0 { 6 } else { 4 }) {
    0 => {
      @source.add(" output ")
      :output(@term(1))
    }
    1..=3 => {
      name = @pick(cells)
      @source.add(" {name} = ")
      :assign(name, @term(2))
    }
    4 => {
      @source.add(" if ")
      (left, symbol) = (@term(1), @pick(relations))
      (line, right) = (@on_new_line(symbol), @term(1))
      :branch(symbol, line, left, right, @block(depth))
    }
    else => {
      @source.add(" for i in 0..2")
      :twice(@block(depth))
    }
  }
}

fn Author.block(edit self, depth: Int) -> List<Action> {
  @source.add(" \{")
  actions = @actions(2, depth - 1)
  @source.add(" }")
  actions
}

fn Author.term(edit self, depth: Int) -> Term {
  match @rng.below(if depth > 0 { 9 } else { 2 }) {
    0 => {
      text = @pick(numbers)
      @source.add(text)
      :number(text.to_float() else panic("it's a number"))
    }
    2..=4 => {
      @source.add("(")
      (left, symbol) = (@term(depth - 1), @pick(infixes))
      (line, right) = (@on_new_line(symbol), @term(depth - 1))
      @source.add(")")
      :apply(symbol, line, [left, right])
    }
    5 => @application(@pick(unaries), 1, depth)
    6 => @application(@pick(binaries), 2, depth)
    7 | 8 if @level > 0 => {
      level = @rng.below(@level)
      (line, argument) = (@on_new_line("f{level}("), @term(depth - 1))
      @source.add(")")
      :call(level, line, argument)
    }
    else => {
      name = @pick(cells)
      @source.add(name)
      :cell(name)
    }
  }
}

fn Author.application(edit self, symbol: Text, arity: Int, depth: Int) -> Term {
  line = @on_new_line("{symbol}(")
  var operands = List<Term>()
  for position in 0..arity {
    if position > 0 { @source.add(", ") }
    operands.push(@term(depth - 1))
  }

  @source.add(")")
  :apply(symbol, line, operands)
}
