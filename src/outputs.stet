// Sets of outputs. An array's element takes one bit, since a whole array often goes bad.
import ./place { Address }

const block_size = 64

// An output statement, and the index if it printed an array's element.
pub data OutputName { site: Address, index: Int? }

// Bit b of block n stands for the index 64n + b.
pub type Indexes { blocks: Map<Int, u64> = Map() }

pub fn Indexes.new() -> Indexes { Indexes {} }

fn Indexes.add(edit self, index: Size) {
  @blocks.get_or_insert(index / block_size, 0) |= u64(1) << (index % block_size)
}

pub fn Indexes.add_all(edit self, other: Indexes) {
  for block, bits in other.blocks { @blocks.get_or_insert(block, 0) |= bits }
}

// Returns the first and last of each stretch of consecutive indexes, in order.
pub fn Indexes.runs(self) -> List<(Int, Int)> {
  var found = List<(Int, Int)>()
  for block in @blocks.keys().sorted() {
    bits = @blocks[block]
    for bit in 0..block_size {
      if ((bits >> bit) & 1) == 0 { continue }
      index = block * block_size + bit
      if edit found.last() is some(run) and index == run.1 + 1 {
        run.1 = index
      } else {
        found.push((index, index))
      }
    }
  }

  found
}

// `count` includes the repeats of a name.
pub type Outputs {
  pub readonly count: Int = 0,
  pub readonly scalars: Set<Address> = Set(),
  pub readonly elements: Map<Address, Indexes> = Map(),
}

pub fn Outputs.new() -> Outputs { Outputs {} }

pub fn Outputs.add(edit self, name: OutputName) {
  @count += 1
  if name.index is some(index) {
    @elements.get_or_insert_by(name.site, Indexes.new).add(Size(index))
  } else {
    @scalars.add(name.site)
  }
}

pub fn Outputs.add_all(edit self, other: Outputs) {
  @count += other.count
  @scalars.add_all(other.scalars)
  for site, indexes in other.elements {
    @elements.get_or_insert_by(site, Indexes.new).add_all(indexes)
  }
}
