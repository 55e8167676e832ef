// Finds the bad values in a run's variables and arrays, and groups them as outputs are.
// The run may have stopped for lack of memory, so this keeps nothing for each element.
import ./code { Cell }
import ./ledger
import ./machine { Machine }
import ./place { Address, Place }
import ./program { Program }
import ./tracker { Origin, Tracker }
import ./word { Word }

const words_per_window_slot = 64  // So the window takes under 1/40 of what the arrays do.

// An array, or a variable as if it had one element. A function's local has that function's name.
pub data Holder { name: Str, function: Str? = none, is_array: Bool, words: [Word] }

// Consecutive elements of one holder that are all in one holding.
pub data Stretch { holder: u32, first: u32, last: u32 }

// The values whose origins differ only in their steps, or else the rest of those from one operation
// and list of callers. Its stretches are numbered from `first_stretch`, in the order of memory.
pub data Holding {
  earliest: Word,
  is_rest: Bool,
  count: Int = 0,
  first_stretch: Int = 0,
  stretch_count: Int = 0,
}

pub type Census {
  pub readonly holders: List<Holder>,    // top-level variables, locals and then arrays
  pub readonly holdings: List<Holding>,  // oldest first, with each operation's together
  holding_of: List<Int>,                 // by record
  window: List<Stretch>,                 // some consecutive stretches, since all might not fit
  window_end: Int = 0,
}

// It takes in the locals that are in scope at `sites`. It keeps `max_groups` for each operation and
// list of callers, and `max_stretches` for each holding.
pub fn Census.new(
  program: Program,
  machine: Machine,
  sites: [Address],
  max_groups: Int?,
  max_stretches: Int?,
) -> Census {
  var holders = List<Holder>()
  for global in program.globals {
    holders.push(Holder { name: global.name, is_array: false, words: only(global.cell, machine) })
  }

  for site in sites {
    function = program.sites[site].function.map(name => name[..])
    for local in program.locals.in_scope(program.sites[site].innermost) {
      holders.push(Holder {
        name: local.name,
        function,
        is_array: false,
        words: only(local.cell, machine),
      })
    }
  }

  for name, array in program.arrays {
    holders.push(Holder { name, is_array: true, words: machine.arrays[array] })
  }

  var (holdings, holding_of) = group(samples(holders, machine.tracker), machine.tracker, max_groups)
  each_stretch(holders, holding_of, (position, stretch) => {
    edit holding = holdings[position]
    holding.count += Int(stretch.last - stretch.first) + 1
    if holding.stretch_count != max_stretches { holding.stretch_count += 1 }
  })

  var total = 0
  for edit holding in holdings {
    holding.first_stretch = total
    total += holding.stretch_count
  }

  // Each filling of the window looks at all of memory, so its size limits how often that happens.
  slots = holdings.size + holders.sum(holder => holder.words.size) / words_per_window_slot
  window = List.filled(min(slots, total), Stretch { holder: 0, first: 0, last: 0 })
  Census { holders, holdings, holding_of, window }
}

fn only(cell: Cell, machine: Machine) -> [Word] { machine.cells[cell..Int(cell) + 1] }

// Stretches have to be asked for in order.
pub fn Census.stretch(edit self, number: Int) -> Stretch {
  if number >= @window_end {
    @window_end = number + @window.size
    var found = List.filled(@holdings.size, 0)
    each_stretch(@holders, @holding_of, (position, stretch) => {
      holding = @holdings[position]
      slot = holding.first_stretch + found[position] - number
      if found[position] < holding.stretch_count and 0 <= slot < @window.size {
        @window[slot] = stretch
      }

      found[position] += 1
    })
  }

  @window[number - (@window_end - @window.size)]
}

// Returns a word for each birth that's held. They're oldest first, except that those from one
// operation and list of callers stay with the oldest of them.
fn samples(holders: [Holder], tracker: Tracker) -> List<Word> {
  var words = List.filled(tracker.record_count(), word.zero)
  for holder in holders {
    for held in holder.words {
      if held.record() is some(record) { words[record] = held }
    }
  }

  words.retain(held => not held.is_ordinary())
  words.sort_by_int(held => origin_of(held, tracker).birth.step)
  var places = Map<Place, Bool>()
  for held in words { places[origin_of(held, tracker).birth.place] = true }
  words.sort_by_int(
    held => places.position(origin_of(held, tracker).birth.place) else panic("it was added")
  )
  words
}

// Returns the holdings, and the position of each record's.
fn group(samples: [Word], tracker: Tracker, max_groups: Int?) -> (List<Holding>, List<Int>) {
  var holdings = List<Holding>(), holding_of = List.filled(tracker.record_count(), 0)
  for family in samples.chunks_by(held => origin_of(held, tracker).birth.place) {
    var groups = Map<Origin, Int>(), rest: Int? = none
    for held in family {
      key = ledger.undated(origin_of(held, tracker))
      position = groups.get(key) else rest else holdings.size
      if position == holdings.size {
        is_rest = groups.size == max_groups
        holdings.push(Holding { earliest: held, is_rest })
        if is_rest { rest = position } else { groups[key] = position }
      }

      holding_of[held.record() else panic("a sample is bad")] = position
    }
  }

  (holdings, holding_of)
}

pub fn origin_of(held: Word, tracker: Tracker) -> Origin {
  tracker.origin(held) else panic("a sample is bad")
}

// Visits the stretches in the order of memory, each with the position of its holding.
fn each_stretch(holders: [Holder], holding_of: [Int], visit: fn(Int, Stretch)) {
  for number, holder in holders {
    var first = 0
    for index, held in holder.words {
      position = held.record().map(record => holding_of[record]) else {
        first = index + 1
        continue
      }

      if holder.words.get(index + 1)?.record().map(record => holding_of[record]) != position {
        visit(position, Stretch { holder: u32(number), first: u32(first), last: u32(index) })
        first = index + 1
      }
    }
  }
}
