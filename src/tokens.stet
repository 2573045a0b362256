// Splits a worksheet into numbers, names and symbols.
import scan
import unicode
import ./problem { Problem, Span }

pub type Kind = number | name | symbol | line_end

pub data Token { kind: Kind, text: Text, at: Span }

const digits = ascii_set("0123456789")
const blanks = ascii_set(" \t")
const symbols = ascii_set("+-*/^()[],=.:")

// A line may end with LF, CR LF or a CR alone. `split` takes the text that this returns.
pub fn with_lf_ends(text: Str) -> Text { text.replace("\r\n", "\n").replace("\r", "\n") }

fn starts_name(c: Char) -> Bool { c == '_' or unicode.is_letter(c) }

fn has_digit_after(text: Str, prefix: Str) -> Bool {
  text.strip_prefix(prefix)?.get(0) is some(byte) and byte.is_digit()
}

fn skip_numeral(edit input: scan.Scanner) {
  input.skip_while(digits)
  if has_digit_after(input.rest, ".") and input.eat(".") { input.skip_while(digits) }
  for marker in ["e", "e+", "e-", "E", "E+", "E-"] {
    if has_digit_after(input.rest, marker) and input.eat(marker) { return input.skip_while(digits) }
  }
}

fn read_token(edit input: scan.Scanner, first: Char) -> Token {
  start = input.offset()
  kind: Kind = if has_digit_after(input.rest, "") or has_digit_after(input.rest, ".") {
    skip_numeral(edit input)
    :number
  } else if starts_name(first) {
    _ = input.eat_chars_while(c => starts_name(c) or c.is_digit())
    :name
  } else {
    is_symbol = input.peek_byte() is some(byte) and symbols.has(byte)
    _ = input.next()
    if not is_symbol {
      fail Problem(
        Span { start, end: input.offset() },
        "unexpected character `{first}` (U+{Int(first).hex(4).upper_ascii()})",
      )
    }

    :symbol
  }

  Token { kind, text: input.text_since(start), at: Span { start, end: input.offset() } }
}

fn line_end(offset: Size) -> Token {
  Token { kind: :line_end, text: "", at: Span { start: offset, end: offset } }
}

// Every statement is followed by one `line_end`. A statement goes on while a parenthesis is open.
pub fn split(source: Str) -> List<Token> {
  var input = scan.new(source), tokens = List<Token>(), open = List<Span>()
  loop {
    input.skip_while(blanks)
    if input.eat("#") { _ = input.eat_until('\n') }
    if input.peek() is some(first) and first != '\n' {
      token = read_token(edit input, first)
      if token.text == "(" { open.push(token.at) }
      if token.text == ")" { _ = open.pop() }
      tokens.push(token)
      continue
    }

    if open.is_empty() and tokens.last() is some(last) and last.kind != :line_end {
      tokens.push(line_end(last.at.end))
    }

    if not input.eat("\n") { break }
  }

  if open.last() is some(at) { fail Problem(at, "this `(` is never closed") }
  tokens
}
