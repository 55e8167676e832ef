// Where something happened: an instruction, and the calls that led to it.

// The position of an instruction in the program.
pub type Address = u32

// What the machine is doing right now. Its callers are listed outermost first.
pub data Here { site: Address, callers: [Address], step: Int }

// `chain` stands for a list of callers, so that a place is small and quick to compare.
pub data Place { site: Address, chain: Int }

// Each list of callers that's in use, stored once. A number is never given out twice.
pub type Chains {
  numbers: Map<List<Address>, Int> = Map(),
  lists: Map<Int, List<Address>> = Map(),
  pinned: Set<Int> = Set(),
  next: Int = 0,
}

pub fn Chains.new() -> Chains { Chains {} }

pub fn Chains.place(edit self, here: Here) -> Place {
  claim result.site == here.site

  if @numbers.get(here.callers) is some(chain) { return Place { site: here.site, chain } }
  chain = @next
  @next += 1
  @lists[chain] = copy here.callers
  @numbers[copy here.callers] = chain
  Place { site: here.site, chain }
}

pub fn Chains.callers(self, place: Place) -> [Address] { @lists[place.chain] }

// Keeps a place's callers for good, since the report may show them.
pub fn Chains.pin(edit self, place: Place) { @pinned.add(place.chain) }

// Whether `retain` would drop at least half of the lists, if it were given this many.
pub fn Chains.is_mostly_unused(self, used_count: Size) -> Bool {
  @lists.size > 2 * (used_count + @pinned.size)
}

// Drops each list that's neither used nor pinned. Even without recursion, a run can go through
// billions of different ones.
pub fn Chains.retain(edit self, used: Set<Int>) {
  @lists.retain((chain, _) => used.has(chain) or @pinned.has(chain))
  @numbers.retain((_, chain) => used.has(chain) or @pinned.has(chain))
}
