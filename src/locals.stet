// The parameters, loop counters and other variables of a simulation's blocks and functions.
import ./code { Cell }

pub type LocalNumber = u32

// `outer` is the one before it that's still in scope, even if this one hides it.
pub data Local { name: Text, cell: Cell, outer: LocalNumber? }

pub type Role = parameter | counter | variable

// `shown` finds the ones that `with` lines list.
pub type Locals { by_number: List<Local> = [], shown: Map<Cell, LocalNumber> = Map() }

pub fn Locals.new() -> Locals { Locals {} }

pub fn Locals.add(edit self, take local: Local, role: Role) -> LocalNumber {
  number = LocalNumber(@by_number.size)
  if role is :parameter | :counter { @shown[local.cell] = number }
  @by_number.push(local)
  number
}

// Returns that local and those that are in scope with it, in the order of their declarations.
pub fn Locals.in_scope(self, innermost: LocalNumber?) -> List<read Local> {
  var found = List<read Local>(), next = innermost
  while next is some(number) {
    found.push(@by_number[number])
    next = @by_number[number].outer
  }

  found.reverse()
  found
}

pub fn Locals.shown_name(self, cell: Cell) -> Str { @by_number[@shown[cell]].name }

pub fn Locals.shown_names(self) -> List<Str> {
  @shown.map((_, number) => @by_number[number].name[..])
}
