// Says which variables the report shows with an event, and reads them.
import ./code { Cell }
import ./place { Address }
import ./word { Word }

// What a variable held just before an event. It's plain IEEE bits, so it keeps no record in use.
pub type Reading = u64

// The parameters of the function that an instruction is in, and the counters of the loops whose
// bodies hold it, outermost first. Instructions share these lists, which can be long.
pub data WithLine {
  parameters: Frozen<List<Cell>> = Frozen.of([]),
  counters: Frozen<List<Cell>> = Frozen.of([]),
}

// A variable outside any block. `ready_from` is the instruction that follows its `let`.
pub data Global { name: Text, cell: Cell, ready_from: Address }

// The top level runs from top to bottom, so its position tells whether the `let` has finished.
fn Global.is_ready(self, site: Address, callers: [Address]) -> Bool {
  @ready_from <= (callers.first() else site)
}

// `with_lines` has one for each instruction.
pub data Shown { with_lines: List<WithLine>, watched: List<Global> = [] }

// Returns the variables of an instruction's `with` line.
pub fn Shown.with_line(self, site: Address) -> List<Cell> {
  @with_lines[site].parameters.value + @with_lines[site].counters.value
}

// Returns the names in an event's `watching` line.
pub fn Shown.watching(self, site: Address, callers: [Address]) -> List<Str> {
  var names = List<Str>()
  for global in @watched {
    if global.is_ready(site, callers) { names.push(global.name) }
  }

  names
}

// Returns an event's variables, in the order that they're shown.
pub spec fn Shown.variables(self, site: Int, callers: [Address]) -> [Cell] {
  @around(site) + @around_callers(callers) + ready(@watched, site, callers)
}

spec fn ready(globals: [Global], site: Int, callers: [Address]) -> [Cell] {
  outermost = if callers.is_empty() { site } else { Int(callers[0]) }
  globals.filter(global => global.ready_from <= outermost).map(global => global.cell)
}

spec fn Shown.around(self, site: Int) -> [Cell] {
  line = @with_lines.get(site) else return []
  line.parameters.value + line.counters.value
}

// The innermost caller is the last in the list, and is shown first.
spec fn Shown.around_callers(self, callers: [Address]) -> [Cell] {
  outermost = callers.first() else return []
  @around_callers(callers[1..]) + @around(outermost)
}

pub spec fn readings_of(variables: [Cell], cells: [Word]) -> [Reading] {
  variables.map(cell => (cells.get(cell) else word.zero).value().bits())
}

// Adds an event's readings, in the order that they're shown.
pub fn Shown.read(
  self,
  site: Address,
  callers: [Address],
  cells: [Word],
  edit readings: List<Reading>,
) {
  claim readings == old readings + readings_of(@variables(site, callers), cells)

  @with_lines[site].read(cells, edit readings)
  spec own = readings
  for at, caller in reverse callers {
    invariant readings == own + readings_of(@around_callers(callers[at..]), cells)

    @with_lines[caller].read(cells, edit readings)
  }

  spec unwatched = readings
  for at, global in @watched {
    invariant readings == unwatched + readings_of(ready(@watched[..at], site, callers), cells)

    if global.is_ready(site, callers) { readings.push(cells[global.cell].value().bits()) }
  }
}

fn WithLine.read(self, cells: [Word], edit readings: List<Reading>) {
  claim readings == old readings + readings_of(@parameters.value + @counters.value, cells)

  for cell in @parameters.value { readings.push(cells[cell].value().bits()) }
  for cell in @counters.value { readings.push(cells[cell].value().bits()) }
}
