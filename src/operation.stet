// The machine's arithmetic, as plain IEEE 754. Nothing here knows about tracking.

// How an operation is written: as `a + b`, `-a`, `sqrt(a)` or `inf`.
pub type Notation = infix | prefix | function | literal

pub table Operation | symbol: Str | notation: Notation | arity: Int {
  add               | "+"         | :infix             | 2
  subtract          | "-"         | :infix             | 2
  multiply          | "*"         | :infix             | 2
  divide            | "/"         | :infix             | 2
  remainder         | "%"         | :infix             | 2
  negate            | "-"         | :prefix            | 1
  abs               | "abs"       | :function          | 1
  floor             | "floor"     | :function          | 1
  sqrt              | "sqrt"      | :function          | 1
  exp               | "exp"       | :function          | 1
  log               | "log"       | :function          | 1
  log10             | "log10"     | :function          | 1
  sin               | "sin"       | :function          | 1
  cos               | "cos"       | :function          | 1
  tanh              | "tanh"      | :function          | 1
  pow               | "pow"       | :function          | 2
  min               | "min"       | :function          | 2
  max               | "max"       | :function          | 2
  infinity          | "inf"       | :literal           | 0
  nan               | "nan"       | :literal           | 0
}

// Operands that the operation doesn't take are ignored. min and max skip a NaN, as C's fmin and
// fmax do.
pub inline fn Operation.apply(self, left: F64, right: F64) -> F64 {
  match self {
    :add => left + right
    :subtract => left - right
    :multiply => left * right
    :divide => left / right
    :remainder => left % right
    :negate => -left
    :abs => left.abs()
    :floor => left.floor()
    :sqrt => left.sqrt()
    :exp => left.exp()
    :log => left.ln()
    :log10 => left.log10()
    :sin => left.sin_full_range()
    :cos => left.cos_full_range()
    :tanh => left.tanh()
    :pow => left.pow(right)
    :min => left.min_ignoring_nan(right)
    :max => left.max_ignoring_nan(right)
    :infinity => F64.infinity()
    :nan => F64.nan()
  }
}

// What a branch can ask.
pub table Comparison | symbol: Str | notation: Notation | arity: Int {
  less               | "<"         | :infix             | 2
  at_most            | "<="        | :infix             | 2
  greater            | ">"         | :infix             | 2
  at_least           | ">="        | :infix             | 2
  equal              | "=="        | :infix             | 2
  unequal            | "!="        | :infix             | 2
  is_nan             | "isnan"     | :function          | 1
  is_infinite        | "isinf"     | :function          | 1
}

pub inline fn Comparison.holds(self, left: F64, right: F64) -> Bool {
  match self {
    :less => left < right
    :at_most => left <= right
    :greater => left > right
    :at_least => left >= right
    :equal => left == right
    :unequal => left != right
    :is_nan => left.is_nan()
    :is_infinite => left.abs() == F64.infinity()
  }
}
