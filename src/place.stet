// Where something happened: an instruction, and the calls that led to it.

// The position of an instruction in the program.
pub type Address = u32

// What the machine is doing right now. Its callers are listed outermost first.
pub data Here { site: Address, callers: [Address], step: Int }

// `chain` stands for a list of callers, so that a place is small and quick to compare.
pub data Place { site: Address, chain: Size }

// Each list of callers that has been seen, stored once.
pub type Chains { numbers: Map<List<Address>, Size> = Map(), lists: List<List<Address>> = [] }

pub fn Chains.new() -> Chains { Chains {} }

pub fn Chains.place(edit self, here: Here) -> Place {
  claim result.site == here.site

  if @numbers.get(here.callers) is some(chain) { return Place { site: here.site, chain } }
  chain = @lists.size
  @lists.push(copy here.callers)
  @numbers[copy here.callers] = chain
  Place { site: here.site, chain }
}

pub fn Chains.callers(self, place: Place) -> [Address] { @lists[place.chain] }
