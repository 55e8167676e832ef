// A compiled simulation, and what ties its instructions back to its text.
import ./code { Array, Cell, Code }
import ./listing { Listing }
import ./place { Address }
import ./scope { Scopes }
import ./syntax { Span }

pub data Site { span: Span, function: Text? }

pub data Program {
  code: Code,
  sites: List<Site>,  // one for each instruction
  listing: Listing,
  scopes: Scopes,
  names: Map<Cell, Text>,      // of the variables in `scopes`
  variables: Map<Text, Cell>,  // those outside any block, in the order of their declarations
  arrays: Map<Text, Array>,    // in that order too
}

// Returns an instruction's source on one line, without comments.
pub fn Program.excerpt(self, site: Address) -> Str { @listing.excerpt(@sites[site].span) }
