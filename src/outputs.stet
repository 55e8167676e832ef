// Sets of outputs. An array's element takes one bit, since a whole array often goes bad.
import ./footprint
import ./place { Address }

const block_size = 64

// An output statement, and the index if it printed an array's element.
pub data OutputName { site: Address, index: Int? }

// Bit b of block n stands for the index 64n + b.
pub type Indexes { blocks: Map<Int, u64> = Map() }

pub fn Indexes.new() -> Indexes { Indexes {} }

fn Indexes.add(edit self, index: Size) {
  @blocks.get_or_insert(index / block_size, 0) |= u64(1) << (index % block_size)
}

pub fn Indexes.add_all(edit self, other: Indexes) {
  for block, bits in other.blocks { @blocks.get_or_insert(block, 0) |= bits }
}

// The first and last of each stretch of consecutive indexes, in order. A list of them could be 30
// times the size of the blocks.
pub type Stretches { blocks: List<(Int, u64)>, bits_read: Int = 0 }

pub fn Indexes.stretches(self) -> Stretches {
  var blocks = @blocks.map((block, bits) => (block, bits))
  blocks.sort_by_int(((block, _)) => block)
  Stretches { blocks }
}

pub Stretches is Iterator {
  fn next(edit self) -> (Int, Int)? {
    var stretch: (Int, Int)? = none
    while @blocks.get(@bits_read / block_size) is some((block, bits)) {
      bit = @bits_read % block_size
      (index, is_member) = (block * block_size + bit, ((bits >> bit) & 1) == 1)
      if stretch is some((first, last)) {
        if not is_member or index != last + 1 { break }
        stretch = (first, index)
      } else if is_member {
        stretch = (index, index)
      }

      @bits_read += 1
    }

    stretch
  }
}

// `count` includes the repeats of a name.
pub type Outputs {
  pub readonly count: Int = 0,
  pub readonly scalars: Set<Address> = Set(),
  pub readonly elements: Map<Address, Indexes> = Map(),
  block_count: Int = 0,
}

pub fn Outputs.new() -> Outputs { Outputs {} }

pub fn Outputs.add(edit self, name: OutputName) {
  @count += 1
  if name.index is some(index) {
    @edit_indexes(name.site, (edit indexes) => indexes.add(Size(index)))
  } else {
    @scalars.add(name.site)
  }
}

pub fn Outputs.add_all(edit self, other: Outputs) {
  @count += other.count
  @scalars.add_all(other.scalars)
  for site, more in other.elements { @edit_indexes(site, (edit indexes) => indexes.add_all(more)) }
}

fn Outputs.edit_indexes(edit self, site: Address, change: fn(edit Indexes)) {
  edit indexes = @elements.get_or_insert_by(site, Indexes.new)
  before = indexes.blocks.size
  change(edit indexes)
  @block_count += indexes.blocks.size - before
}

pub fn Outputs.bytes(self) -> Int {
  footprint.output_site * (@scalars.size + @elements.size) + footprint.index_block * @block_count
}
