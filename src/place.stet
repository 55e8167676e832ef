// Where something happened: an instruction, and the calls that led to it.
import ./footprint
import ./quiet { Quiet }
import ./shown { Reading, Shown }
import ./word { Word }

const salt_step: u32 = 0x9E37_79B9  // It's 2^32 over the golden ratio.

// The position of an instruction in the program.
pub type Address = u32

// What the machine is doing right now. Its callers are listed outermost first.
pub data Here {
  site: Address,
  callers: [Address],
  step: Int,
  cells: [Word],
  shown: read Shown,
  quiet: read Quiet,
}

pub spec fn Here.held(self) -> [Reading] {
  shown.readings_of(@shown.variables(@site, @callers), @cells)
}

pub spec fn Here.runs_quietly(self) -> Bool { @quiet.runs_quietly(@site, @callers) }

pub fn Here.readings(self) -> List<Reading> {
  claim result == @held()

  var readings = List<Reading>()
  @shown.read(@site, @callers, @cells, edit readings)
  readings
}

// `chain` stands for a list of callers, so that a place is small and quick to compare.
pub data Place { site: Address, chain: Int }

// Where a chain's callers are kept.
data StoredChain { chain: Int, start: Size, end: Size }

// `rank` tells apart the lists that have the same hash. The first of them has 0.
data Key { hash: u64, rank: Int }

// Each list of callers that's in use, stored once. A number is never given out twice.
//
// The lists are all in one, since the memory of many small ones would never go back to the system.
pub type Chains {
  addresses: List<Address> = [],
  by_chain: Map<Int, StoredChain> = Map(),
  by_key: Map<Key, StoredChain> = Map(),
  pinned: Set<Int> = Set(),
  next: Int = 0,
  latest: StoredChain? = none,  // Most events have the same callers as the one before.
}
  claim every chain, stored in @by_chain {
    stored.chain == chain and chain < @next and stored.start <= stored.end <= @addresses.size
  }
  claim if @latest is some(stored) { @by_chain.get(stored.chain) == stored }
  claim every chain in @pinned { @by_chain.has(chain) }
  // No list is stored twice.
  claim every a, _ in @by_chain {
    every b, _ in @by_chain { a == b or @get(a) != @get(b) }
  }
  // Each has a key with its hash, and no rank is skipped, so a search can't miss it.
  claim every _, stored in @by_chain {
    any _, keyed in @by_key { keyed == stored }
  }
  claim every key, stored in @by_key {
    @by_chain.get(stored.chain) == stored and @is_key_for(key, @addresses[stored.start..stored.end])
  }

spec fn Chains.is_key_for(self, key: Key, callers: [Address]) -> Bool {
  key.hash == hash(callers)
    and key.rank >= 0
    and every rank in 0..key.rank { @by_key.has(Key { hash: key.hash, rank }) }
}

spec fn Chains.lacks(self, callers: [Address]) -> Bool {
  every chain, _ in @by_chain { @get(chain) != callers }
}

spec fn Chains.get(self, chain: Int) -> [Address]? {
  stored = try @by_chain.get(chain)
  @addresses[stored.start..stored.end]
}

pub spec fn Chains.knows(self, place: Place) -> Bool { @by_chain.has(place.chain) }

pub spec fn Chains.list(self, place: Place) -> [Address] { @get(place.chain) else [] }

pub spec fn Chains.has_pinned(self, place: Place) -> Bool { @pinned.has(place.chain) }

// Whether the place stands for this instruction and these callers.
pub spec fn Chains.is_at(self, place: Place, site: Address, callers: [Address]) -> Bool {
  place.site == site and @knows(place) and @list(place) == callers
}

// Whether the place has the callers that it had before.
pub spec fn Chains.keeps(self, before: Chains, place: Place) -> Bool {
  @knows(place) and @get(place.chain) == before.get(place.chain)
}

pub spec fn Chains.keeps_all_of(self, before: Chains) -> Bool {
  every chain, _ in before.by_chain { @get(chain) == before.get(chain) }
}

pub spec fn Chains.keeps_pins_of(self, before: Chains) -> Bool {
  every chain in before.pinned { @pinned.has(chain) and @get(chain) == before.get(chain) }
}

pub fn Chains.new() -> Chains { Chains {} }

pub fn Chains.place(edit self, here: Here) -> Place {
  claim @is_at(result, here.site, here.callers)
  claim @keeps_all_of(old self) and @keeps_pins_of(old self)

  if @latest is some(stored) and @at(stored) == here.callers {
    return Place { site: here.site, chain: stored.chain }
  }

  (key, found) = @find(here.callers)
  stored = found else {
    @next += 1
    @add(key, @next - 1, here.callers)
  }

  @latest = stored
  Place { site: here.site, chain: stored.chain }
}

inline fn Chains.at(self, stored: StoredChain) -> [Address] { @addresses[stored.start..stored.end] }

// Returns the list's key and where it's stored, or else the key that it would get.
inline fn Chains.find(self, callers: [Address]) -> (Key, StoredChain?) {
  claim if result.1 is some(stored) {
    @by_chain.get(stored.chain) == stored and @get(stored.chain) == callers
  } else {
    @lacks(callers) and @is_key_for(result.0, callers) and not @by_key.has(result.0)
  }

  var key = Key { hash: hash(callers), rank: 0 }
  while @by_key.get(key) is some(stored) {
    invariant every other, passed in @by_key {
      if other.hash == key.hash and other.rank < key.rank { @get(passed.chain) != callers }
    }

    if @at(stored) == callers { return (key, stored) }
    key.rank += 1
  }

  (key, none)
}

// No term waits for another, so a long list is hashed several callers at a time.
fn hash(callers: [Address]) -> u64 {
  var sum = u64(0), salt = u32(0)
  for caller in callers {
    salted = u64(caller ^ salt)
    sum = sum +% salted * salted
    salt = salt +% salt_step
  }

  sum
}

fn Chains.add(edit self, key: Key, chain: Int, callers: [Address]) -> ignorable StoredChain {
  proved require chain < @next and not @by_chain.has(chain) and @lacks(callers)
  proved require @is_key_for(key, callers) and not @by_key.has(key)
  claim result.chain == chain and @by_chain.get(chain) == result and @get(chain) == callers
  claim every other: Int { other == chain or @get(other) == (old self).get(other) }

  start = @addresses.size
  @addresses.extend(callers)
  stored = StoredChain { chain, start, end: @addresses.size }
  @by_chain[chain] = stored
  @by_key[key] = stored
  stored
}

pub fn Chains.bytes(self) -> Int {
  footprint.chain * @by_chain.size + footprint.caller * @addresses.size
}

pub fn Chains.callers(self, place: Place) -> [Address] {
  claim @is_at(place, place.site, result)

  @at(@by_chain[place.chain])
}

// Keeps a place's callers for good, since the report may show them.
pub fn Chains.pin(edit self, place: Place) {
  proved require @knows(place)
  claim @has_pinned(place)
  claim @keeps_all_of(old self) and @keeps_pins_of(old self)

  @pinned.add(place.chain)
}

// Whether `retain` would drop at least half of the lists, if it were given this many.
pub fn Chains.is_mostly_unused(self, used_count: Size) -> Bool {
  @by_chain.size > 2 * (used_count + @pinned.size)
}

// Drops each list that's neither used nor pinned. Even without recursion, a run can go through
// billions of different ones.
pub fn Chains.retain(edit self, used: Set<Int>) {
  claim @keeps_pins_of(old self)
  claim every chain in used { @get(chain) == (old self).get(chain) }
  claim every chain, _ in @by_chain { used.has(chain) or @pinned.has(chain) }

  var kept = Chains { next: @next }
  @by_key = Map()  // This makes room for the copy.
  for chain, stored in @by_chain {
    invariant kept.next == @next
    invariant every other: Int {
      is_copied = not _rest.has(other) and (used.has(other) or @pinned.has(other))
      kept.get(other) == if is_copied { (old self).get(other) } else { none }
    }

    if not used.has(chain) and not @pinned.has(chain) { continue }
    callers = @addresses[stored.start..stored.end]
    kept.add(kept.find(callers).0, chain, callers)
  }

  self = Chains { ..kept, pinned: replace(edit @pinned, Set()) }
}

// Equal callers have equal numbers, so grouping by place is grouping by instruction and callers.
pub proof fn places_are_unique(
  chains: Chains,
  a: Place,
  b: Place,
  site: Address,
  callers: [Address],
) {
  require chains.is_at(a, site, callers), chains.is_at(b, site, callers)
  claim a == b
}
