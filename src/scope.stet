// The names that are in scope at one point in a simulation's text, and what each of them means.

// Its names are in the order of their declarations.
data Block<T> { depth: Size, names: Map<Text, T> }

// `blocks` has each open block that has declared anything, outermost first.
pub type Scope<T> { blocks: List<Block<T>>, depth: Size = 0 }

// It starts at the top level.
pub fn Scope.new<T>() -> Scope<T> { Scope { blocks: List<Block<T>>() } }

pub fn Scope.is_top_level(self) -> Bool { @depth == 0 }

pub fn Scope.open_block(edit self) { @depth += 1 }

pub fn Scope.close_block(edit self) {
  if @blocks.last()?.depth == @depth { _ = @blocks.pop() }
  @depth -= 1
}

// Returns the names that the top level declared.
pub fn Scope.finish(take self) -> Map<Text, T> {
  require @is_top_level()

  top_level = @blocks.pop() else return Map()
  top_level.names
}

// The name hides any other that's spelled the same, until its block closes. Returns false if that
// one was in the same block.
pub fn Scope.declare(edit self, name: Str, take meaning: T) -> Bool {
  if @blocks.last()?.depth != @depth { @blocks.push(Block { depth: @depth, names: Map() }) }
  @blocks[@blocks.size - 1].names.put(name, meaning) is none
}

pub fn Scope.look_up(self, name: Str) -> read T? {
  for block in reverse @blocks {
    if block.names.get(name) is some(meaning) { return meaning }
  }

  none
}

// Of the names in scope, returns the meaning of the one that was declared last.
pub fn Scope.latest(self) -> read T? {
  block = try @blocks.last()
  block.names.value_at(block.names.size - 1)
}
