// Says which variables the report shows with an event, and reads them.
import ./code { Cell }
import ./place { Address }
import ./word { Word }

// What a variable held just before an event. It's plain IEEE bits, so it keeps no record in use.
pub type Reading = u64

// The parameters of the function that an instruction is in, and the counters of the loops whose
// bodies hold it, outermost first. Instructions share these lists, which can be long.
pub data Scope {
  parameters: Frozen<List<Cell>> = Frozen.of([]),
  counters: Frozen<List<Cell>> = Frozen.of([]),
}

pub data Scopes { by_site: List<Scope> }

// Returns the variables of an instruction's `with` line.
pub fn Scopes.locals(self, site: Address) -> List<Cell> {
  @by_site[site].parameters.value + @by_site[site].counters.value
}

// Adds an event's readings, in the order that they're shown.
pub fn Scopes.read(
  self,
  site: Address,
  callers: [Address],
  cells: [Word],
  edit readings: List<Reading>,
) {
  @by_site[site].read(cells, edit readings)
  for caller in reverse callers { @by_site[caller].read(cells, edit readings) }
}

fn Scope.read(self, cells: [Word], edit readings: List<Reading>) {
  for cell in @parameters.value { readings.push(cells[cell].value().bits()) }
  for cell in @counters.value { readings.push(cells[cell].value().bits()) }
}
