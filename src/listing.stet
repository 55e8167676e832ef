// A simulation's text, prepared so that quoting or locating any part of it is quick, however long
// that part or its line is.
import scan { Position }
import ./syntax { Span }
import ./tokens

// Tokens with nothing between them. `start` is in the source, and `condensed_start` in the listing.
data Cluster { start: Size, condensed_start: Size, position: Position }

// `condensed` has a single space in place of each gap between tokens, comments included.
pub type Listing { condensed: Text = "", clusters: List<Cluster> = [] }

pub fn Listing.new(source: Str) -> Listing {
  var listing = Listing {}, line = 1, line_start = 0, end = 0
  for token in tokens.split(source) {
    gap = source[end..token.start]
    if not gap.is_empty() or listing.clusters.is_empty() {
      line += gap.count("\n")
      if gap.find_last('\n') is some(last) { line_start = end + last + 1 }
      listing.condensed.push(' ')

      // Only a comment can have a character of several bytes, and no token follows one on its line.
      position = Position { line, column: token.start - line_start + 1 }
      listing.clusters.push(Cluster {
        start: token.start,
        condensed_start: listing.condensed.size,
        position,
      })
    }

    listing.condensed.add(token.text)
    end = token.start + token.text.size
  }

  listing
}

pub fn Listing.size(self) -> Size { @condensed.size }

// Returns the span's text on one line, without comments.
pub fn Listing.excerpt(self, span: Span) -> Str {
  @condensed[@condensed_offset(span.start)..@condensed_offset(span.end)]
}

pub fn Listing.position(self, at: Size) -> Position {
  cluster = @cluster_at(at)
  Position { ..cluster.position, column: cluster.position.column + at - cluster.start }
}

fn Listing.condensed_offset(self, at: Size) -> Int {
  cluster = @cluster_at(at)
  cluster.condensed_start + at - cluster.start
}

// `at` has to be the start or the end of a token.
fn Listing.cluster_at(self, at: Size) -> Cluster {
  @clusters[@clusters.partition_point(cluster => cluster.start <= at) - 1]
}
