// Damages a worksheet in a few places, to look for one that crashes the program.
import ./helpers { outcome }

const every_feature = """
  unit person  # who
  unit rate = 2.5e1 [L/(s*person)/100 ft^(1/2)]
  f(a, n) = -min(a, a)^n / (1 - .5
    + ln(pi))
  x = round_up(f(3 [in], 2), 1 [cm^2])
  show x * 1 [rate] in [m^2*rate], [ft^2*rate]
  """

table Scrap | text: Str {
  nothing   | ""
  line_end  | "\n"
  comment   | "#"
  open      | "("
  close     | ")"
  bracket   | "["
  slash     | "/"
  caret     | "^"
  comma     | ","
  zero      | "0"
  huge      | "1e308"
  name      | "x"
  letter    | "é"
  keyword   | " in "
}

test "a damaged worksheet gives results or a report" (edits: List<(u8, Scrap)>, end: u8?) {
  expect outcome(every_feature).starts_with("x * 1 [rate] = ")
  var pieces = every_feature.chars.map(c => "{c}")
  for (at, scrap) in edits.first_items(4) { pieces[at % pieces.size] = scrap.text }
  if end is some(size) { pieces.truncate(size) }
  text = outcome(pieces.join(""))
  expect text.is_empty() or text.contains(" = ") or text.contains(": error: ")
}
