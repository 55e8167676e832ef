// Where something happened: an instruction, and the calls that led to it.
import ./footprint
import ./scope { Reading, Scopes }
import ./word { Word }

// The position of an instruction in the program.
pub type Address = u32

// What the machine is doing right now. Its callers are listed outermost first.
pub data Here { site: Address, callers: [Address], step: Int, cells: [Word], scopes: read Scopes }

pub spec fn Here.held(self) -> [Reading] {
  scope.readings_of(@scopes.shown(@site, @callers), @cells)
}

pub spec fn Here.runs_quietly(self) -> Bool { @scopes.runs_quietly(@site, @callers) }

pub fn Here.readings(self) -> List<Reading> {
  claim result == @held()

  var readings = List<Reading>()
  @scopes.read(@site, @callers, @cells, edit readings)
  readings
}

// `chain` stands for a list of callers, so that a place is small and quick to compare.
pub data Place { site: Address, chain: Int }

// Each list of callers that's in use, stored once. A number is never given out twice.
pub type Chains {
  numbers: Map<List<Address>, Int> = Map(),
  lists: Map<Int, List<Address>> = Map(),
  pinned: Set<Int> = Set(),
  next: Int = 0,
  bytes: Int = 0,
  pub readonly peak_bytes: Size = 0,  // Dropping lists may not give their memory back.
}
  claim every callers, chain in @numbers { @lists.get(chain) == callers }
  claim every chain, callers in @lists { chain < @next and @numbers.get(callers) == chain }
  claim every chain in @pinned { @lists.has(chain) }

pub spec fn Chains.knows(self, place: Place) -> Bool { @lists.has(place.chain) }

pub spec fn Chains.list(self, place: Place) -> [Address] { @lists.get(place.chain) else [] }

pub spec fn Chains.has_pinned(self, place: Place) -> Bool { @pinned.has(place.chain) }

// Whether the place stands for this instruction and these callers.
pub spec fn Chains.is_at(self, place: Place, site: Address, callers: [Address]) -> Bool {
  place.site == site and @knows(place) and @lists[place.chain] == callers
}

// Whether the place has the callers that it had before.
pub spec fn Chains.keeps(self, before: Chains, place: Place) -> Bool {
  @knows(place) and @lists.get(place.chain) == before.lists.get(place.chain)
}

pub spec fn Chains.keeps_all_of(self, before: Chains) -> Bool {
  every chain, callers in before.lists { @lists.get(chain) == callers }
}

pub spec fn Chains.keeps_pins_of(self, before: Chains) -> Bool {
  every chain in before.pinned {
    @pinned.has(chain) and @lists.get(chain) == before.lists.get(chain)
  }
}

pub fn Chains.new() -> Chains { Chains {} }

pub fn Chains.place(edit self, here: Here) -> Place {
  claim @is_at(result, here.site, here.callers)
  claim @keeps_all_of(old self) and @keeps_pins_of(old self)

  if @numbers.get(here.callers) is some(chain) { return Place { site: here.site, chain } }
  chain = @next
  @next += 1
  @lists[chain] = copy here.callers
  @numbers[copy here.callers] = chain
  @bytes += footprint.chain(here.callers.size)
  @peak_bytes = Size(max(@peak_bytes, @bytes))
  Place { site: here.site, chain }
}

pub fn Chains.callers(self, place: Place) -> [Address] {
  claim @is_at(place, place.site, result)

  @lists[place.chain]
}

// Keeps a place's callers for good, since the report may show them.
pub fn Chains.pin(edit self, place: Place) {
  proved require @knows(place)
  claim @has_pinned(place)
  claim @keeps_all_of(old self) and @keeps_pins_of(old self)

  @pinned.add(place.chain)
}

// Whether `retain` would drop at least half of the lists, if it were given this many.
pub fn Chains.is_mostly_unused(self, used_count: Size) -> Bool {
  @lists.size > 2 * (used_count + @pinned.size)
}

// Drops each list that's neither used nor pinned. Even without recursion, a run can go through
// billions of different ones.
pub fn Chains.retain(edit self, used: Set<Int>) {
  claim @keeps_pins_of(old self)
  claim every chain in used { @lists.get(chain) == (old @lists).get(chain) }
  claim every chain, _ in @lists { used.has(chain) or @pinned.has(chain) }

  @lists.retain((chain, _) => used.has(chain) or @pinned.has(chain))
  @numbers.retain((_, chain) => used.has(chain) or @pinned.has(chain))
  @lists.shrink_to_fit()
  @numbers.shrink_to_fit()
  @bytes = @lists.map((_, callers) => footprint.chain(callers.size)).sum()
}

// Equal callers have equal numbers, so grouping by place is grouping by instruction and callers.
pub proof fn places_are_unique(
  chains: Chains,
  a: Place,
  b: Place,
  site: Address,
  callers: [Address],
) {
  require chains.is_at(a, site, callers), chains.is_at(b, site, callers)
  claim a == b
}
