// Splits a simulation's text into tokens.

// A mistake in a simulation's text, at a byte offset.
pub data Mistake { message: Text, at: Size }

// A keyword counts as a symbol.
pub type Kind = name | number(F64) | symbol | end

pub data Token { kind: Kind, text: Str, start: Size }

const blank = ascii_set(" \t\n")
const digits = ascii_set("0123456789")
const name_bytes = ascii_set_where(c => c is 'a'..='z' | 'A'..='Z' | '0'..='9' | '_')
const single_symbols = ascii_set("+-*/%<>=,()[]\{}")
const double_symbols: List<Text> = ["<=", ">=", "==", "!=", ".."]

const keywords: List<Text> = [
  "and", "array", "break", "else", "fn", "for", "if", "in", "inf", "let", "nan", "not", "or",
  "output", "return", "while",
]

// Makes each line ending a line feed, so no other code has to know the different kinds.
pub fn with_line_feeds(text: Str) -> Text { text.replace("\r\n", "\n").replace("\r", "\n") }

// Takes what `with_line_feeds` returns. The last token is always an `end`.
pub fn split(source: Str) -> List<Token> {
  var tokens = List<Token>(), at: Size = source.skip(0, blank)
  while at < source.size {
    if source[at] == '#' {
      at += source[at..].find_or_end('\n')
    } else {
      token = token_at(source, at)
      at += token.text.size
      tokens.push(token)
    }

    at = source.skip(at, blank)
  }

  tokens.push(Token { kind: :end, text: "", start: source.size })
  tokens
}

fn token_at(source: Str, start: Size) -> Token {
  rest = source[start..]
  if digits.has(rest[0]) {
    text = rest[..number_size(rest)]
    value = text.to_float() else fail Mistake { message: "this number is too large", at: start }
    return Token { kind: :number(value), text, start }
  }

  if name_bytes.has(rest[0]) {
    text = rest[..rest.skip(0, name_bytes)]
    return Token { kind: if keywords.has(text) { :symbol } else { :name }, text, start }
  }

  if double_symbols.any(symbol => rest.starts_with(symbol)) {
    return Token { kind: :symbol, text: rest[..2], start }
  }

  if single_symbols.has(rest[0]) { return Token { kind: :symbol, text: rest[..1], start } }
  fail Mistake { message: "this character has no meaning here", at: start }
}

// A point or an `e` is part of the number only if a digit follows, so `0..n` is three tokens.
fn number_size(text: Str) -> Size {
  var end = text.skip(0, digits)
  if text.get(end) == '.' and is_digit_at(text, end + 1) { end = text.skip(end + 1, digits) }
  if text.get(end) is some('e' | 'E') {
    exponent = if text.get(end + 1) is some('+' | '-') { end + 2 } else { end + 1 }
    if is_digit_at(text, exponent) { end = text.skip(exponent, digits) }
  }

  end
}

fn is_digit_at(text: Str, at: Int) -> Bool { text.get(at) is some('0'..='9') }
