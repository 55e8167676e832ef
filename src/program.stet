// A compiled simulation, and what ties its instructions back to its text.
import ./code { Array, Code }
import ./listing { Listing }
import ./locals { LocalNumber, Locals }
import ./place { Address }
import ./quiet { Quiet }
import ./shown { Global, Shown }
import ./syntax { Span }

// `innermost` is the latest local that's in scope at the instruction.
pub data Site { span: Span, function: Text?, innermost: LocalNumber? }

pub data Program {
  code: Code,
  sites: List<Site>,  // one for each instruction
  listing: Listing,
  globals: List<Global>,     // in the order of their declarations
  arrays: Map<Text, Array>,  // in that order too
  locals: Locals,
  shown: Shown,
  quiet: Quiet = Quiet {},
}

// Returns the names in an instruction's `with` line.
pub fn Program.with_line_names(self, site: Address) -> List<Str> {
  @shown.with_line(site).map(cell => @locals.shown_name(cell))
}

// Returns the name of each variable that any `with` or `watching` line could show.
pub fn Program.shown_names(self) -> List<Str> {
  @locals.shown_names() + @shown.watched.map(global => global.name[..])
}

pub data UnknownName { name: Text, expected: Text }

// Has each event show those top-level variables, in that order and each once.
pub fn Program.watch(edit self, names: [Text]) {
  if names.is_empty() { return }

  var positions = Map<Str, Int>()
  for at, global in @globals { positions[global.name] = at }
  @shown.watched = Set.of(names).map(name => {
    at = positions.get(name) else fail UnknownName { name, expected: "a variable at the top level" }
    @globals[at]
  })
}

// Makes those the quiet functions.
pub fn Program.make_quiet(edit self, names: [Text]) {
  if names.is_empty() { return }

  // Even an empty function has a site, where it returns.
  declared = Set.of(@sites.filter_map(site => site.function))
  if names.first_where(name => not declared.has(name)) is some(name) {
    fail UnknownName { name, expected: "a function that the simulation declares" }
  }

  named = Set.of(names)
  @quiet.by_site = @sites.map(site => site.function is some(name) and named.has(name))
}

// Returns an instruction's source on one line, without comments.
pub fn Program.excerpt(self, site: Address) -> Str { @listing.excerpt(@sites[site].span) }
