// A compiled simulation, and what ties its instructions back to its text.
import ./code { Code }
import ./listing { Listing }
import ./place { Address }
import ./syntax { Span }

pub data Site { span: Span, function: Text? }

// There's a site for each instruction.
pub data Program { code: Code, sites: List<Site>, listing: Listing }

// Returns an instruction's source on one line, without comments.
pub fn Program.excerpt(self, site: Address) -> Str { @listing.excerpt(@sites[site].span) }
