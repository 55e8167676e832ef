// Says which variables the report shows with an event.
import ./code { Cell }
import ./place { Address }

// The parameters of the function that an instruction is in, and the counters of the loops whose
// bodies hold it, outermost first. Instructions share these lists, which can be long.
pub data Scope {
  parameters: Frozen<List<Cell>> = Frozen.of([]),
  counters: Frozen<List<Cell>> = Frozen.of([]),
}

pub data Scopes { by_site: List<Scope> }

// Returns the variables of an instruction's `with` line.
pub fn Scopes.locals(self, site: Address) -> List<Cell> {
  @by_site[site].parameters.value + @by_site[site].counters.value
}
