// Says which variables the report shows with an event, and reads them.
import ./code { Cell }
import ./place { Address }
import ./word { Word }

// What a variable held just before an event. It's plain IEEE bits, so it keeps no record in use.
pub type Reading = u64

// The parameters of the function that an instruction is in, and the counters of the loops whose
// bodies hold it, outermost first. Instructions share these lists, which can be long.
pub data Scope {
  parameters: Frozen<List<Cell>> = Frozen.of([]),
  counters: Frozen<List<Cell>> = Frozen.of([]),
}

// A variable outside any block. `ready_from` is the instruction that follows its `let`.
pub data Global { cell: Cell, ready_from: Address }

// The top level runs from top to bottom, so its position tells whether the `let` has finished.
fn Global.is_ready(self, site: Address, callers: [Address]) -> Bool {
  @ready_from <= (callers.first() else site)
}

pub data Scopes { by_site: List<Scope>, watched: List<Global> = [] }

// Returns the variables of an instruction's `with` line.
pub fn Scopes.locals(self, site: Address) -> List<Cell> {
  @by_site[site].parameters.value + @by_site[site].counters.value
}

// Returns the variables of an event's `watching` line.
pub fn Scopes.watching(self, site: Address, callers: [Address]) -> List<Cell> {
  @watched.filter(global => global.is_ready(site, callers)).map(global => global.cell)
}

// Adds an event's readings, in the order that they're shown.
pub fn Scopes.read(
  self,
  site: Address,
  callers: [Address],
  cells: [Word],
  edit readings: List<Reading>,
) {
  @by_site[site].read(cells, edit readings)
  for caller in reverse callers { @by_site[caller].read(cells, edit readings) }
  for global in @watched {
    if global.is_ready(site, callers) { readings.push(cells[global.cell].value().bits()) }
  }
}

fn Scope.read(self, cells: [Word], edit readings: List<Reading>) {
  for cell in @parameters.value { readings.push(cells[cell].value().bits()) }
  for cell in @counters.value { readings.push(cells[cell].value().bits()) }
}
