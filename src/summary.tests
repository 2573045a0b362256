import ./helpers { listing }
import ./parser

test "each formula gets its most general dimensions" {
  sheet = parser.parse("""
    show side(1 [cfm], v)
    side(q, v) = sqrt(q / v)
    mean(a, b) = (a + b) / 2
    lined(d) = d + 50 [mm]
    leak(c, p, n) = c * p^n
    v = 5 [m/s]
    """)
  expect list_dimensions(checker.check(sheet)) == """
    side(q, v): dim(q)^(1/2)/dim(v)^(1/2)
    mean(a, b: dim(a)): dim(a)
    lined(d: length): length
    leak(c, p, n: dimensionless): ?1*dim(c)
    v: length/time (speed)
    show side(1 [cfm], v): length

    """
}

test "a parameter doesn't hide a table, and a total settles its dimension" {
  expect listing("""
    area(flow, speed) = flow / speed
    mean(a, b) = (a + b) / 2
    table ducts: length
      main: 40 [ft]
    end
    spare(ducts) = max(ducts.length) - ducts
    show spare(1 [m]) / 0
    """)
    == """
      area(flow, speed): dim(flow)/dim(speed)
      mean(a, b: dim(a)): dim(a)
      ducts.length: length
      spare(ducts: length): length
      show spare(1 [m]) / 0: length
      """
}
