// Splits an exercise into lines, and each line into tokens.
import scan

// Something wrong with an exercise's text, as opposed to its speed.
pub data Mistake { line: Int, message: Text }

// A line that isn't blank, and how many of its tokens have been read.
pub type Line {
  pub readonly number: Int,
  pub readonly indent: Text,
  tokens: List<Text>,
  position: Size = 0,
}

const blanks = ascii_set(" \t")
const digits = ascii_set("0123456789")
const word_bytes = ascii_set_where(c => c is 'a'..='z' | 'A'..='Z' | '0'..='9' | '_')

const punctuation: List<Text> = [
  "->", "..", "==", "!=", "<=", ">=", "+=", "-=", "*=", "/=", "%=",
  "+", "-", "*", "/", "%", "^", "<", ">", "=", "(", ")", "[", "]", ",", ":", ".",
]

const keywords: List<Text> = [
  "and", "break", "by", "continue", "costs", "elif", "else", "false", "for", "function", "if", "in",
  "len", "library", "not", "or", "return", "reverse", "true", "while",
]

pub fn split(source: Str) -> List<Line> {
  var lines = List<Line>()
  for index, text in source.lines() {
    line = Line.new(index + 1, text)
    if not line.is_finished() { lines.push(line) }
  }

  lines
}

pub fn Line.new(number: Int, text: Str) -> Line {
  (code, _) = text.cut('#')
  var input = scan.new(code), tokens = List<Text>()
  indent = input.eat_while(blanks)
  while input.peek() is some(next) {
    token = read_token(edit input)
    if token.is_empty() {
      fail Mistake { line: number, message: "`{next}` isn't part of the language" }
    }

    tokens.push(token)
    input.skip_while(blanks)
  }

  Line { number, indent, tokens }
}

// Returns "" if no token comes next.
fn read_token(edit input: scan.Scanner) -> Text {
  start = input.offset()
  if not input.eat_while(digits).is_empty() {
    // The point in 1.5 belongs to the number, but those in 1..5 don't.
    has_decimals = input.rest.starts_with(".") and input.rest.get(1) is some(c) and c.is_digit()
    if has_decimals and input.eat(".") { input.skip_while(digits) }
  } else if input.eat_while(word_bytes).is_empty() {
    for mark in punctuation {
      if input.eat(mark) { break }
    }
  }

  input.text_since(start)
}

pub fn is_number(token: Str) -> Bool { token.get(0) is some(c) and c.is_digit() }

pub fn is_name(token: Str) -> Bool {
  token.get(0) is some(c) and (c.is_letter() or c == '_') and not keywords.has(token)
}

pub fn Line.is_finished(self) -> Bool { @position >= @tokens.size }

// Returns a token that hasn't been read, or "" past the end of the line.
pub fn Line.peek(self, ahead: Size = 0) -> Str {
  if @position + ahead < @tokens.size { @tokens[@position + ahead] } else { "" }
}

pub fn Line.next(edit self) -> Text {
  token: Text = @peek()
  @position += 1
  token
}

// Reads the token if it comes next.
pub fn Line.eat(edit self, token: Str) -> Bool {
  if @peek() != token { return false }
  @position += 1
  true
}

pub fn Line.need(edit self, token: Str) {
  if not @eat(token) { fail @expected("`{token}`") }
}

pub fn Line.need_name(edit self) -> Text {
  if not is_name(@peek()) { fail @expected("a name") }
  @next()
}

pub fn Line.need_end(self) {
  if not @is_finished() { fail @expected("the end of the line") }
}

pub fn Line.expected(self, wanted: Str) -> Mistake {
  found = if @is_finished() { "the line ends" } else { "found `{@peek()}`" }
  @mistake("expected {wanted}, but {found}")
}

pub fn Line.mistake(self, message: Str) -> Mistake { Mistake { line: @number, message } }
