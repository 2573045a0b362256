fn pieces(source: Str) -> Text {
  split(with_lf_ends(source))
    .map(token => if token.kind == :line_end { ";" } else { token.text })
    .join(" ")
}

test "numbers, names and symbols" {
  expect pieces("Δp_2=1.5e-3[m^2]*.5-2e") == "Δp_2 = 1.5e-3 [ m ^ 2 ] * .5 - 2 e ;"
}

test "comments and blank lines are skipped" {
  expect pieces("# top\r\n\r\na = 1 # (one\r\n\nb = 2\n") == "a = 1 ; b = 2 ;"
  expect pieces("") == ""
}

test "a statement goes on inside parentheses" {
  expect pieces("a = (1 # one\n  + 2)\nb = 3") == "a = ( 1 + 2 ) ; b = 3 ;"
  expect split("a = (1\nb = (2)") fails Problem { at: Span { start: 4, end: 5 }, .. }
}

test "a stray character is named" {
  expect split("2 × 3") fails Problem { message: "unexpected character `×` (U+00D7)", .. }
}
