// A compiled simulation, and what ties its instructions back to its text.
import ./code { Code }
import ./place { Address }
import ./syntax { Span }

pub data Site { span: Span, function: Text? }

// There's a site for each instruction.
pub data Program { code: Code, sites: List<Site>, source: Text }

// Returns an instruction's source on one line, without comments.
pub fn Program.excerpt(self, site: Address) -> Text {
  span = @sites[site].span
  lines = @source[span.start..span.end].lines()
  lines.flat_map(line => line.cut('#').0.words().list()).join(" ")
}
