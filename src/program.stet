// A compiled simulation, and what ties its instructions back to its text.
import ./code { Array, Cell, Code }
import ./listing { Listing }
import ./place { Address }
import ./quiet { Quiet }
import ./shown { Global, Shown }
import ./syntax { Span }

// `innermost` is the latest local that's in scope at the instruction.
pub data Site { span: Span, function: Text?, innermost: LocalNumber? }

// A parameter, a loop counter, or a variable of a block or a function. `outer` is the one before it
// that's still in scope, even if this one hides it.
pub data Local { name: Text, cell: Cell, outer: LocalNumber? }

pub type LocalNumber = u32

pub data Program {
  code: Code,
  sites: List<Site>,  // one for each instruction
  listing: Listing,
  shown: Shown,
  quiet: Quiet = Quiet {},
  names: Map<Cell, Text>,        // of the variables in `shown`
  variables: Map<Text, Global>,  // those outside any block, in the order of their declarations
  arrays: Map<Text, Array>,      // in that order too
  locals: List<Local>,           // by number
}

// Returns the locals that are in scope at an instruction, in the order of their declarations.
pub fn Program.locals_at(self, site: Address) -> List<read Local> {
  var found = List<read Local>(), next = @sites[site].innermost
  while next is some(number) {
    found.push(@locals[number])
    next = @locals[number].outer
  }

  found.reverse()
  found
}

pub data UnknownName { name: Text, expected: Text }

// Has each event show those top-level variables, in that order and each once.
pub fn Program.watch(edit self, names: [Text]) {
  @shown.watched = Set.of(names).map(name => {
    global = @variables.get(name)
      else fail UnknownName { name, expected: "a variable at the top level" }
    @names[global.cell] = name
    global
  })
}

// Makes those the quiet functions.
pub fn Program.make_quiet(edit self, names: [Text]) {
  if names.is_empty() { return }

  // Even an empty function has a site, where it returns.
  declared = Set.of(@sites.filter_map(site => site.function))
  if names.first_where(name => not declared.has(name)) is some(name) {
    fail UnknownName { name, expected: "a function that the simulation declares" }
  }

  named = Set.of(names)
  @quiet.by_site = @sites.map(site => site.function is some(name) and named.has(name))
}

// Returns an instruction's source on one line, without comments.
pub fn Program.excerpt(self, site: Address) -> Str { @listing.excerpt(@sites[site].span) }
