// The machine's instruction set.
//
// Every constant, variable and intermediate result has a cell of its own. Functions can't recurse,
// so theirs are fixed too, and the stack holds only the addresses of calls.
import ./operation { Comparison, Operation }
import ./place { Address }
import ./word { Word }

pub type Cell = u32
pub type Array = u32

pub type Instruction =
  | move(to: Cell, source: Cell)
  | calculate(operation: Operation, to: Cell, left: Cell, right: Cell)
  // Jumps if the comparison's answer is `when`.
  | branch(comparison: Comparison, when: Bool, left: Cell, right: Cell, target: Address)
  | jump(target: Address)
  | call(target: Address)
  | leave
  | allocate(array: Array, size: Cell)
  | load(to: Cell, array: Array, index: Cell)
  | store(array: Array, index: Cell, source: Cell)
  | output(source: Cell)
  // `index` is only for the output's name, and a load has already checked it.
  | output_element(source: Cell, index: Cell)
  | halt

// A run starts at the first instruction, and `cells` has the values that the cells start with.
pub data Code { instructions: List<Instruction>, cells: List<Word>, array_count: Size }
  where cells.all(word => word.is_ordinary())
