test "a report marks the place, and then each call" {
  problem = Problem(Span { start: 9, end: 10 }, "bad sum", ["a detail"])
    .inside(Call { at: Span { start: 19, end: 20 }, text: "f(x: time)" })
  expect problem.report("a.air", "f(x) = x + 1\r\nshow f(2)") == """
    a.air:1:10: error: bad sum
      1 | f(x) = x + 1
        |          ^
      a detail
    a.air:2:6: in the call f(x: time)
      2 | show f(2)
        |      ^
    """
}

test "marks line up after tabs and wide letters, and control codes aren't passed on" {
  expect Problem(Span { start: 7, end: 9 }, "no").report("a", "\t风量Δ \u{1b}[31m") == """
    a:1:4: error: no
      1 |     风量Δ \u{fffd}[31m
        |         ^
    """
}

test "the end of the text gets a mark too" {
  expect Problem(Span { start: 3, end: 3 }, "no").report("a", "x =")
    == "a:1:4: error: no\n  1 | x =\n    |    ^"
}
