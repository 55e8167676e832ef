const parts: List<Text> = ["x", "15", "<=", "(", " ", "\t", "\n", "\r\n", "# größe # \n"]

test "excerpts and positions are those of the source" (choices: [u8; 12]) {
  source = tokens.with_line_feeds(choices.map(choice => parts[Int(choice) % parts.size]).join(""))
  (listing, all) = (Listing.new(source), tokens.split(source))
  for index, first in all {
    expect listing.position(first.start) == scan.position(source, first.start)
    for last in all[index..all.size - 1] {
      span = Span { start: first.start, at: first.start, end: last.start + last.text.size }
      lines = source[span.start..span.end].lines()
      expect listing.excerpt(span)
        == lines.flat_map(line => line.cut('#').0.words().list()).join(" ")
    }
  }
}
