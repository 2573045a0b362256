// A position in a worksheet's tokens, for the parsers.
import ./numbers
import ./problem { Problem, Span }
import ./ratio { Ratio }
import ./tokens { Token }

pub type Stream { tokens: List<Token>, pub readonly position: Size = 0 }

pub fn Stream.new(source: Str) -> Stream { Stream { tokens: tokens.split(source) } }

pub fn Stream.is_at_end(self) -> Bool { @position == @tokens.size }

// Inside a statement there's always a next token, since each statement ends with a `line_end`.
pub fn Stream.peek(self) -> read Token { @tokens[@position] }

// Looks past the next token. Only do that if none of those that it skips is a `line_end`.
pub fn Stream.ahead(self, count: Size) -> read Token { @tokens[@position + count] }

pub fn Stream.next(edit self) -> Token {
  @position += 1
  @tokens[@position - 1]
}

pub fn Stream.eat(edit self, text: Str) -> Bool {
  if @peek().text != text { return false }
  @position += 1
  true
}

// Says whether a `/` and a number come next.
pub fn Stream.is_at_denominator(self) -> Bool { @peek().text == "/" and @ahead(1).kind == :number }

// Says whether `operator` comes next, and then a number with a unit, with or without a sign.
pub fn Stream.has_quantity_after(self, operator: Str) -> Bool {
  if @peek().text != operator { return false }
  var count: Size = 1
  while @ahead(count).text == "-" { count += 1 }
  @ahead(count).kind == :number and @ahead(count + 1).text == "["
}

pub fn Stream.expected(self, what: Str) -> Problem {
  token = @peek()
  found = if token.kind == :line_end { "the end of the line" } else { "`{token.text}`" }
  Problem(token.at, "expected {what}, but found {found}")
}

pub fn Stream.consume(edit self, symbol: Str) {
  if not @eat(symbol) { fail @expected("`{symbol}`") }
}

pub fn Stream.name(edit self, what: Str) -> Token {
  if @peek().kind != :name { fail @expected(what) }
  @next()
}

pub fn Stream.number(edit self) -> Ratio {
  if @peek().kind != :number { fail @expected("a number") }
  token = @next()
  numbers.parse(token.text) else fail Problem(token.at, numbers.out_of_range)
}

pub fn Stream.end_statement(edit self) {
  if @peek().kind != :line_end { fail @expected("the end of the line") }
  @position += 1
}

// Covers the tokens that have been read since `position` was `first`.
pub fn Stream.span_since(self, first: Size) -> Span {
  Span { start: @tokens[first].at.start, end: @tokens[@position - 1].at.end }
}

pub fn Stream.has_name_or_unit_since(self, first: Size) -> Bool {
  @tokens[first..@position].any(token => token.kind == :name or token.text == "[")
}

// Returns the tokens since `first` on one line, without comments.
pub fn Stream.text_since(self, first: Size) -> Text {
  var text = ""
  for i in first..@position {
    if i > first and @tokens[i - 1].at.end < @tokens[i].at.start { text.add(" ") }
    text.add(@tokens[i].text)
  }

  text
}
