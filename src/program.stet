// A compiled simulation, and what ties its instructions back to its text.
import ./code { Array, Cell, Code }
import ./listing { Listing }
import ./place { Address }
import ./scope { Global, Scopes }
import ./syntax { Span }

pub data Site { span: Span, function: Text? }

pub data Program {
  code: Code,
  sites: List<Site>,  // one for each instruction
  listing: Listing,
  scopes: Scopes,
  names: Map<Cell, Text>,        // of the variables in `scopes`
  variables: Map<Text, Global>,  // those outside any block, in the order of their declarations
  arrays: Map<Text, Array>,      // in that order too
}

pub data NotAVariable {}

// Has each event show that top-level variable, after those that are watched already.
pub fn Program.watch(edit self, name: Str) {
  global = @variables.get(name) else fail NotAVariable {}
  if @names.has(global.cell) { return }  // It has been asked for already.
  @names[global.cell] = name
  @scopes.watched.push(global)
}

pub data NotAFunction { name: Text }

// Makes those the quiet functions.
pub fn Program.quiet(edit self, names: [Text]) {
  if names.is_empty() { return }

  // Even an empty function has a site, where it returns.
  declared = Set.of(@sites.filter_map(site => site.function))
  if names.first_where(name => not declared.has(name)) is some(name) { fail NotAFunction { name } }
  named = Set.of(names)
  @scopes.quiet_by_site = @sites.map(site => site.function is some(name) and named.has(name))
}

// Returns an instruction's source on one line, without comments.
pub fn Program.excerpt(self, site: Address) -> Str { @listing.excerpt(@sites[site].span) }
