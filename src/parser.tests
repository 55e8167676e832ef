// Returns the source of each step in a chain, and its operator.
fn links_of(expression: Str) -> List<Text> {
  source = "x = {expression}"
  [:assign(_, Expression { form: :chain(_, links), .. })] = parse(source) else panic("no chain")
  links.map(link => "{source[link.span.start..link.span.end]} at {Char(source[link.span.at])}")
}

fn complaint(source: Str) -> Text {
  _ = parse(source) catch mistake { return "{mistake.at}: {mistake.message}" }
  "none"
}

expect links_of("(a + b) * c / -d") == ["(a + b) * c at *", "(a + b) * c / -d at /"]
expect links_of("a * b - (c + d)  # why") == ["a * b - (c + d) at -"]
expect parse("let a = 1 a = 2\n  + 3 output a, inf").size == 3

expect complaint("let 5 = 1") == "4: expected a name, but found `5`"
expect complaint("let nan = 1") == "4: expected a name, but found `nan`"
expect complaint("x = (1") == "6: expected `)`, but found the end of the file"
expect complaint("x = 1 +") == "7: expected a value, but found the end of the file"
expect complaint("x = 1 )") == "6: expected a statement, but found `)`"
expect complaint("x = pow(2)") == "4: pow takes 2 arguments, not 1"

test "deep nesting is refused, but a long sum isn't" {
  expect complaint("x = " + each("(", "-", "abs(").repeat(5000)).ends_with("nested too deeply")
  expect complaint("if " + "not ".repeat(5000)).ends_with("nested too deeply")
  expect complaint("while 1 < 2 \{".repeat(5000)).ends_with("nested too deeply")
  expect complaint("x = 1" + " + 1".repeat(5000)) == "none"
}
