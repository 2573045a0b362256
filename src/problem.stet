// A mistake in a worksheet, and the report that points to it.
import printf
import scan
import unicode

// A stretch of the worksheet's text, in bytes.
pub data Span { start: Size, end: Size }

// A call of a formula. `text` names it, and says what it was given.
pub data Call { at: Span, text: Text }

pub data Problem {
  at: Span,
  message: Text,
  details: List<Text> = [],
  calls: List<Call> = [],  // The calls that led here, innermost first.
}

pub fn Problem.new(at: Span, take message: Text, take details: List<Text> = []) -> Problem {
  Problem { at, message, details }
}

// The places that its report points to, in order.
pub spec fn Problem.trail(self) -> [Span] { [@at] + @calls.map(call => call.at) }

pub fn Problem.inside(take self, take call: Call) -> Problem {
  claim result.trail() == @trail() + [call.at]

  @calls.push(call)
  self
}

// Tabs become spaces so that the marks line up, and a worksheet can't send codes to the terminal.
fn printable(text: Str) -> Text { printf.replace_control_chars(text.replace("\t", "    ")) }

// Returns the line that `at` starts on, with marks below that part of it.
fn excerpt(source: Str, at: Span, line_number: Int) -> List<Text> {
  line_start = source[..at.start].find_last('\n').map(newline => newline + 1) else 0
  before = printable(source[line_start..at.start])
  rest = printable(source[at.start..].cut('\n').0.trim_end())
  marked = printable(source[at.start..at.end].cut('\n').0.trim_end())

  gutter = " ".repeat("{line_number}".size)
  indent = " ".repeat(unicode.display_width(before))
  marks = "^".repeat(max(unicode.display_width(marked), 1))
  ["  {line_number} | {before}{rest}", "  {gutter} | {indent}{marks}"]
}

pub fn Problem.report(self, file_name: Str, source: Str) -> Text {
  index = scan.LineIndex.new(source)
  file = printable(file_name)
  position = index.position(@at.start)
  var lines: List<Text> = ["{file}:{position.line}:{position.column}: error: {printable(@message)}"]
  lines.append(excerpt(source, @at, position.line))
  for detail in @details { lines.push("  {printable(detail)}") }

  for call in @calls {
    site = index.position(call.at.start)
    lines.push("{file}:{site.line}:{site.column}: in the call {printable(call.text)}")
    lines.append(excerpt(source, call.at, site.line))
  }

  lines.join("\n")
}
